// The two kinds of value in the inputs: a lossy row's example, which is kept as text, and an engine
// parameter's default, which is skipped. Neither is parsed beyond finding where it ends.
import scan { Scanner }
import ./syntax { is_name, number_bytes, peek_token, read_token, shift, shift_bracketed, spell }

const decimal_bytes = ascii_set_where(c => number_bytes.has(c) or c == '.')

// Reads a lossy row's example, and returns it with regular spacing. An arrow in it would be another
// row's.
pub fn read_example(edit input: Scanner) -> Text {
  var again = copy input, tokens = List<Text>()
  while shift_expression_part(edit input, edit tokens) {}
  if tokens.is_empty() { fail input.error("expected a value") }
  while again.skip_to_token() is not none and again.offset() < input.offset() {
    start = again.offset()
    if read_token(edit again) is "->" | "<-" | "<->" {
      fail input.error_at(start, "an example can't have an arrow outside quotes")
    }
  }

  spell(tokens)
}

pub fn skip_default(edit input: Scanner) {
  var tokens = List<Text>()
  while shift_number(edit input, edit tokens) or shift_expression_part(edit input, edit tokens) {}
  if tokens.is_empty() { fail input.error("expected a value") }
}

// Moves a whole number to `tokens`, with its point and its suffix. A word after that can only be an
// operator, or the start of a parameter that lacks its comma.
fn shift_number(edit input: Scanner, edit tokens: List<Text>) -> Bool {
  if input.skip_to_token() is not some('0'..='9') { return false }
  tokens.push(input.eat_while(decimal_bytes))
  next = peek_token(edit input)
  is_operator = next is "and" | "or" | "xor" | "bitand" | "bitor" | "not_eq"
  if (is_name(next) and not is_operator) or next == "::" {
    fail input.error("a number can't be followed by a word")
  }

  true
}

// An expression stops at a lone `=`, which can only be the next parameter's.
fn shift_expression_part(edit input: Scanner, edit tokens: List<Text>) -> Bool {
  for comparison in ["==", "!=", "<=", ">="] {
    if input.eat_token(comparison) {
      tokens.push(comparison)
      return true
    }
  }

  is_inner_comma = peek_token(edit input) == "," and is_in_angle_brackets(input)
  shift_bracketed(edit input, edit tokens, ["(", "[", "\{"], "()[]\{}")
    or shift(edit input, edit tokens, token => {
      is_inner_comma or token is not "," | ";" | "=" | ")" | "]" | "}"
    })
}

// In a value, `<` may be a bracket or an operator. So this looks ahead for a `>` that closes one,
// as far as the next parameter's `=` or the declaration's end.
fn is_in_angle_brackets(input: Scanner) -> Bool {
  var ahead = copy input, depth = 0
  while depth >= 0 {
    match read_token(edit ahead) {
      "<" => depth += 1
      ">" => depth -= 1
      "=" | ";" | "" => return false
      else => {}
    }
  }

  true
}
