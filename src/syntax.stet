// What the three input formats share: tokens, names, brackets and lists.
import scan { Scanner }

const word_bytes = ascii_set_where(c => c is 'a'..='z' | 'A'..='Z' | '0'..='9' | '_' | '$')

// A number may have digit separators, as in 1'000.
pub const number_bytes = ascii_set_where(c => word_bytes.has(c) or c == '\'')

// Where one begins another, the longer comes first.
const long_symbols: List<Text> = ["<->", "<-", "->", "=>", "::"]

pub fn scanner(text: Str) -> Scanner {
  scan.new(text, scan.Comments { line: "//", open: "/*", close: "*/" })
}

pub fn is_name(token: Str) -> Bool {
  token.get(0) is some(first) and word_bytes.has(first) and not first.is_digit()
}

pub fn is_word_or_string(token: Str) -> Bool {
  token.get(0) is some(first) and (word_bytes.has(first) or first is '"' | '\'')
}

pub fn eat_keyword(edit input: Scanner, keyword: Str) -> Bool {
  input.eat_keyword(keyword, word_bytes)
}

pub fn read_name(edit input: Scanner) -> Text {
  if not is_name(peek_token(edit input)) { fail input.error("expected a name") }
  read_token(edit input)
}

// Skips spaces and comments, and returns the next token without consuming it.
pub fn peek_token(edit input: Scanner) -> Text {
  _ = input.skip_to_token()
  var ahead = copy input
  read_token(edit ahead)
}

// Reads a word, a quoted string or a symbol. It's empty at the end of the text.
pub fn read_token(edit input: Scanner) -> Text {
  first = input.skip_to_token() else return ""
  start = input.offset()
  if word_bytes.has(first) {
    input.skip_while(if first.is_digit() { number_bytes } else { word_bytes })
  } else if first is '"' | '\'' {
    skip_string(edit input)
  } else if not long_symbols.any(symbol => input.eat(symbol)) {
    if first is not '!'..='~' { fail input.error("unexpected character") }
    _ = input.next()
  }

  input.text_since(start)
}

pub fn skip_string(edit input: Scanner) {
  start = input.offset()
  quote = input.next()
  var is_escaped = false
  while input.next() is some(c) and c is not '\n' | '\r' {
    // Strings are repeated in the report.
    if c.is_unsafe_to_print() {
      fail input.error_at(start, "this string has a control character")
    }

    if c == quote and not is_escaped { return }
    is_escaped = c == '\\' and not is_escaped
  }

  fail input.error_at(start, "this string isn't closed")
}

// Moves the next token to `tokens`, if it passes.
pub fn shift(edit input: Scanner, edit tokens: List<Text>, passes: fn(Str) -> Bool) -> Bool {
  token = peek_token(edit input)
  if token.is_empty() or not passes(token) { return false }
  tokens.push(read_token(edit input))
  true
}

// Moves a part in brackets to `tokens`, if one of `openers` comes next. Anything goes inside it, so
// long as the `brackets`, which are given in pairs, are balanced.
pub fn shift_bracketed(
  edit input: Scanner,
  edit tokens: List<Text>,
  openers: [Str],
  brackets: Str = "<>()[]\{}",
) -> Bool {
  if not openers.has(peek_token(edit input)) { return false }
  var awaited = List<Text>()
  loop {
    token = peek_token(edit input)
    bracket = if token.size == 1 { brackets.bytes.find(token[0]) } else { none }
    if bracket is some(at) and at % 2 == 0 {
      awaited.push("{Char(brackets[at + 1])}")
    } else if token.is_empty() or bracket is not none {
      closer = awaited.pop() else panic("the part began with an opener")
      if token != closer { fail input.error("expected `{closer}`") }
    }

    tokens.push(read_token(edit input))
    if awaited.is_empty() { return true }
  }
}

// Joins tokens with regular spacing, so that a type is spelled the same in whichever file it is.
pub fn spell(tokens: [Text]) -> Text {
  var text = ""
  for at, token in tokens {
    if at > 0 and needs_space(tokens[at - 1], token) { text.add(" ") }
    text.add(token)
  }

  text
}

fn needs_space(left: Str, right: Str) -> Bool {
  left is "," | ":" | "|" | "=>"
    or right is "|" | "=>"
    or (word_bytes.has(left[0]) and word_bytes.has(right[0]))
}

// Reads a list in parentheses, whose items are separated by commas.
pub fn read_list<T>(
  edit input: Scanner,
  read_item: fn(edit Scanner) -> T fails scan.ParseError,
) -> List<T> {
  var items = List<T>()
  input.expect_token("(")
  while not input.eat_token(")") {
    items.push(read_item(edit input))
    if not input.eat_token(",") {
      input.expect_token(")")
      break
    }
  }

  items
}

// Consumes the end of a class, if it comes next.
pub fn eat_block_end(edit input: Scanner) -> Bool {
  if input.skip_to_token() is some(next) and next != '}' { return false }
  input.expect_token("}")
  _ = input.eat_token(";")
  true
}
