// What the three input formats share: names, types and expressions. A type is kept as text, with
// its spacing made regular, so that it's spelled the same whichever file it came from.
import scan { Scanner }

const word_bytes = ascii_set_where(c => c is 'a'..='z' | 'A'..='Z' | '0'..='9' | '_' | '$')

// Where one begins another, the longer comes first.
const long_symbols: List<Text> = ["<->", "<-", "->", "=>", "::"]

pub fn scanner(text: Str) -> Scanner {
  scan.new(text, scan.Comments { line: "//", open: "/*", close: "*/" })
}

pub fn is_name(token: Str) -> Bool {
  token.get(0) is some(first) and word_bytes.has(first) and not first.is_digit()
}

pub fn eat_keyword(edit input: Scanner, keyword: Str) -> Bool {
  input.eat_keyword(keyword, word_bytes)
}

pub fn read_name(edit input: Scanner) -> Text {
  if not is_name(peek_token(edit input)) { fail input.error("expected a name") }
  read_token(edit input)
}

// Skips spaces and comments, and returns the next token without consuming it.
pub fn peek_token(edit input: Scanner) -> Text {
  _ = input.skip_to_token()
  var ahead = copy input
  read_token(edit ahead)
}

// Reads a word, a quoted string or a symbol. It's empty at the end of the text.
pub fn read_token(edit input: Scanner) -> Text {
  first = input.skip_to_token() else return ""
  start = input.offset()
  if word_bytes.has(first) {
    input.skip_while(word_bytes)
  } else if first is '"' | '\'' {
    skip_string(edit input)
  } else if not long_symbols.any(symbol => input.eat(symbol)) {
    if first is not '!'..='~' { fail input.error("unexpected character") }
    _ = input.next()
  }

  input.text_since(start)
}

fn skip_string(edit input: Scanner) {
  start = input.offset()
  quote = input.next()
  var is_escaped = false
  while input.next() is some(c) and c is not '\n' | '\r' {
    // Strings are repeated in the report.
    if c.is_unsafe_to_print() {
      fail input.error_at(start, "this string has a control character")
    }

    if c == quote and not is_escaped { return }
    is_escaped = c == '\\' and not is_escaped
  }

  fail input.error_at(start, "this string isn't closed")
}

// Reads tokens for as long as they pass `belongs`. Anything goes between brackets, which
// `brackets` gives in pairs, as in "()[]".
fn read_balanced(edit input: Scanner, brackets: Str, belongs: fn(Str) -> Bool) -> List<Text> {
  var tokens = List<Text>(), awaited = List<Text>()
  loop {
    token = peek_token(edit input)
    bracket = if token.size == 1 { brackets.bytes.find(token[0]) } else { none }
    is_end = token.is_empty() or (bracket is some(at) and at % 2 == 1)
    if awaited.last() is some(closer) {
      if is_end {
        if token != closer { fail input.error("expected `{closer}`") }
        _ = awaited.pop()
      }
    } else if is_end or not belongs(token) {
      return tokens
    }

    if bracket is some(at) and at % 2 == 0 { awaited.push("{Char(brackets[at + 1])}") }
    tokens.push(read_token(edit input))
  }
}

// Reads a default value or an example, and returns it with regular spacing.
pub fn read_expression(edit input: Scanner) -> Text {
  tokens = read_balanced(edit input, "()[]\{}", token => token is not "," | ";")
  if tokens.is_empty() { fail input.error("expected a value") }
  spell(tokens)
}

pub fn read_script_type(edit input: Scanner) -> Text {
  tokens = read_balanced(edit input, "<>()[]\{}", token => {
    is_name(token) or token[0] is '"' | '\'' or token is "." | "|" | "=>" | "<" | "(" | "[" | "\{"
  })

  if tokens.is_empty() { fail input.error("expected a type") }
  spell(tokens)
}

// Reads an engine type together with any name that follows it. `const` and `&` are left out, since
// they don't change what a script can pass.
pub fn read_engine_tokens(edit input: Scanner) -> List<Text> {
  claim if succeeds { result.size > 0 }

  var tokens = read_balanced(edit input, "<>()", token => {
    is_name(token) or token is "::" | "*" | "&" | "<"
  })

  tokens.retain(token => token is not "const" | "&")
  if tokens.is_empty() { fail input.error("expected a type") }
  tokens
}

pub fn spell(tokens: [Text]) -> Text {
  var text = ""
  for at, token in tokens {
    if at > 0 and needs_space(tokens[at - 1], token) { text.add(" ") }
    text.add(token)
  }

  text
}

fn needs_space(left: Str, right: Str) -> Bool {
  left is "," | ":" | "|" | "=>"
    or right is "|" | "=>"
    or (word_bytes.has(left[0]) and word_bytes.has(right[0]))
}

// Reads a list in parentheses, whose items are separated by commas.
pub fn read_list<T>(
  edit input: Scanner,
  read_item: fn(edit Scanner) -> T fails scan.ParseError,
) -> List<T> {
  var items = List<T>()
  input.expect_token("(")
  while not input.eat_token(")") {
    items.push(read_item(edit input))
    if not input.eat_token(",") {
      input.expect_token(")")
      break
    }
  }

  items
}

// Consumes the end of a class, if it comes next.
pub fn eat_block_end(edit input: Scanner) -> Bool {
  if input.skip_to_token() is some(next) and next != '}' { return false }
  input.expect_token("}")
  _ = input.eat_token(";")
  true
}
