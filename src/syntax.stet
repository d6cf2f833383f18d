// What the three input formats share: names, types and expressions. A type is kept as text, with
// its spacing made regular, so that it's spelled the same whichever file it came from.
import scan { Scanner }
import ./unions

const word_bytes = ascii_set_where(c => c is 'a'..='z' | 'A'..='Z' | '0'..='9' | '_' | '$')

// A number may have digit separators, as in 1'000.
const number_bytes = ascii_set_where(c => word_bytes.has(c) or c == '\'')

const decimal_bytes = ascii_set_where(c => number_bytes.has(c) or c == '.')

// Where one begins another, the longer comes first.
const long_symbols: List<Text> = ["<->", "<-", "->", "=>", "::"]

pub fn scanner(text: Str) -> Scanner {
  scan.new(text, scan.Comments { line: "//", open: "/*", close: "*/" })
}

pub fn is_name(token: Str) -> Bool {
  token.get(0) is some(first) and word_bytes.has(first) and not first.is_digit()
}

pub fn eat_keyword(edit input: Scanner, keyword: Str) -> Bool {
  input.eat_keyword(keyword, word_bytes)
}

pub fn read_name(edit input: Scanner) -> Text {
  if not is_name(peek_token(edit input)) { fail input.error("expected a name") }
  read_token(edit input)
}

// Skips spaces and comments, and returns the next token without consuming it.
pub fn peek_token(edit input: Scanner) -> Text {
  _ = input.skip_to_token()
  var ahead = copy input
  read_token(edit ahead)
}

// Reads a word, a quoted string or a symbol. It's empty at the end of the text.
pub fn read_token(edit input: Scanner) -> Text {
  first = input.skip_to_token() else return ""
  start = input.offset()
  if word_bytes.has(first) {
    input.skip_while(if first.is_digit() { number_bytes } else { word_bytes })
  } else if first is '"' | '\'' {
    skip_string(edit input)
  } else if not long_symbols.any(symbol => input.eat(symbol)) {
    if first is not '!'..='~' { fail input.error("unexpected character") }
    _ = input.next()
  }

  input.text_since(start)
}

fn skip_string(edit input: Scanner) {
  start = input.offset()
  quote = input.next()
  var is_escaped = false
  while input.next() is some(c) and c is not '\n' | '\r' {
    // Strings are repeated in the report.
    if c.is_unsafe_to_print() {
      fail input.error_at(start, "this string has a control character")
    }

    if c == quote and not is_escaped { return }
    is_escaped = c == '\\' and not is_escaped
  }

  fail input.error_at(start, "this string isn't closed")
}

// Moves the next token to `tokens`, if it passes.
fn shift(edit input: Scanner, edit tokens: List<Text>, passes: fn(Str) -> Bool) -> Bool {
  token = peek_token(edit input)
  if token.is_empty() or not passes(token) { return false }
  tokens.push(read_token(edit input))
  true
}

// Moves a part in brackets to `tokens`, if one of `openers` comes next. Anything goes inside it, so
// long as the `brackets`, which are given in pairs, are balanced.
fn shift_bracketed(
  edit input: Scanner,
  edit tokens: List<Text>,
  openers: [Str],
  brackets: Str = "<>()[]\{}",
) -> Bool {
  if not openers.has(peek_token(edit input)) { return false }
  var awaited = List<Text>()
  loop {
    token = peek_token(edit input)
    bracket = if token.size == 1 { brackets.bytes.find(token[0]) } else { none }
    if bracket is some(at) and at % 2 == 0 {
      awaited.push("{Char(brackets[at + 1])}")
    } else if token.is_empty() or bracket is not none {
      closer = awaited.pop() else panic("the part began with an opener")
      if token != closer { fail input.error("expected `{closer}`") }
    }

    tokens.push(read_token(edit input))
    if awaited.is_empty() { return true }
  }
}

// Reads a lossy row's example, and returns it with regular spacing. An arrow in it would be another
// row's.
pub fn read_example(edit input: Scanner) -> Text {
  var again = copy input, tokens = List<Text>()
  while shift_expression_part(edit input, edit tokens) {}
  if tokens.is_empty() { fail input.error("expected a value") }
  while again.skip_to_token() is not none and again.offset() < input.offset() {
    start = again.offset()
    if read_token(edit again) is "->" | "<-" | "<->" {
      fail input.error_at(start, "an example can't have an arrow outside quotes")
    }
  }

  spell(tokens)
}

pub fn skip_default(edit input: Scanner) {
  var tokens = List<Text>()
  while shift_number(edit input, edit tokens) or shift_expression_part(edit input, edit tokens) {}
  if tokens.is_empty() { fail input.error("expected a value") }
}

// Moves a whole number to `tokens`, with its point and its suffix. A word after that can only be an
// operator, or the start of a parameter that lacks its comma.
fn shift_number(edit input: Scanner, edit tokens: List<Text>) -> Bool {
  if input.skip_to_token() is not some('0'..='9') { return false }
  tokens.push(input.eat_while(decimal_bytes))
  next = peek_token(edit input)
  is_operator = next is "and" | "or" | "xor" | "bitand" | "bitor" | "not_eq"
  if (is_name(next) and not is_operator) or next == "::" {
    fail input.error("a number can't be followed by a word")
  }

  true
}

// An expression stops at a lone `=`, which can only be the next parameter's.
fn shift_expression_part(edit input: Scanner, edit tokens: List<Text>) -> Bool {
  for comparison in ["==", "!=", "<=", ">="] {
    if input.eat_token(comparison) {
      tokens.push(comparison)
      return true
    }
  }

  is_inner_comma = peek_token(edit input) == "," and is_in_angle_brackets(input)
  shift_bracketed(edit input, edit tokens, ["(", "[", "\{"], "()[]\{}")
    or shift(edit input, edit tokens, token => {
      is_inner_comma or token is not "," | ";" | "=" | ")" | "]" | "}"
    })
}

// In a value, `<` may be a bracket or an operator. So this looks ahead for a `>` that closes one,
// as far as the next parameter's `=` or the declaration's end.
fn is_in_angle_brackets(input: Scanner) -> Bool {
  var ahead = copy input, depth = 0
  while depth >= 0 {
    match read_token(edit ahead) {
      "<" => depth += 1
      ">" => depth -= 1
      "=" | ";" | "" => return false
      else => {}
    }
  }

  true
}

// Only a union has members. Each is there once, in the order that they're first written.
pub data ScriptType { spelled: Text, members: List<Text> = [] }

// Reads just one type, and leaves any word that follows it.
pub fn read_script_type(edit input: Scanner) -> ScriptType {
  var tokens = List<Text>()
  loop {
    while shift(edit input, edit tokens, is_type_operator) {}
    _ = shift_bracketed(edit input, edit tokens, ["<"])  // as in <T>(item: T) => void
    has_operand = shift_bracketed(edit input, edit tokens, ["(", "[", "\{"])
      or shift(edit input, edit tokens, is_word_or_string)
    if not has_operand { fail input.error("expected a type") }
    while shift_bracketed(edit input, edit tokens, ["<", "["]) {}
    if not shift(edit input, edit tokens, token => token is "." | "|" | "=>" | "is") { break }
  }

  spelled = spell(tokens)
  members = unions.members(tokens) else return ScriptType { spelled }
  ScriptType { spelled, members: Set.of(members.map(member => spell(member))).keys() }
}

fn is_type_operator(token: Str) -> Bool {
  token is "|" | "-" | "readonly" | "keyof" | "typeof" | "unique" | "asserts" | "new"
}

fn is_word_or_string(token: Str) -> Bool {
  token.get(0) is some(first) and (word_bytes.has(first) or first is '"' | '\'')
}

// Whether the type is just one string, as `"add"` is, and `"add"[]` and `"add" | "alpha"` aren't.
pub fn is_quoted(script_type: Str) -> Bool {
  if script_type.get(0) is not some('"' | '\'') { return false }
  var input = scanner(script_type)
  skip_string(edit input) catch _ { return false }
  input.offset() == script_type.size
}

// How a parameter of an engine type gets its argument.
pub type Passing =
  | by_value
  | read_only  // a reference to const, or `&&`
  | writable   // any other reference, unless it's to a pointer
  | writable_pointer

// All that's known of a parameter's type, or a row's. It's worked out once, as the type is read.
pub data EngineType {
  spelled: Text,  // without `const` and `&`, which don't change what a script can pass
  exact: Text,    // with them, as far as they tell one function's parameter from another's in C++
  passing: Passing,
  points_to_const: Bool,  // it's a pointer, and what its last `*` points to is `const`
}

// Reads just one type, and leaves any name that follows it.
pub fn read_engine_type(edit input: Scanner) -> EngineType {
  var tokens = List<Text>()
  while shift(edit input, edit tokens, token => is_qualifier(token) or is_tag(token)) {}
  if shift(edit input, edit tokens, is_number_word) {
    while shift(edit input, edit tokens, token => is_number_word(token) or is_qualifier(token)) {}
  } else {
    _ = shift(edit input, edit tokens, token => token == "::")
    loop {
      if not shift(edit input, edit tokens, is_name) { fail input.error("expected a type") }
      _ = shift_bracketed(edit input, edit tokens, ["<"])
      if not shift(edit input, edit tokens, token => token == "::") { break }
    }
  }

  while shift(edit input, edit tokens, token => token is "*" | "&" or is_qualifier(token)) {}
  drop_pointer_qualifiers(edit tokens)
  ordered = exact_tokens(tokens)
  exact = ordered.join(" ")
  points_to_const = is_pointer_to_const(ordered)
  passing = passing_of(tokens)
  tokens.retain(token => token is not "const" | "&")
  EngineType { spelled: spell(tokens), exact, passing, points_to_const }
}

// After a `*`, `volatile` and `__restrict` change nothing for a script.
fn drop_pointer_qualifiers(edit tokens: List<Text>) {
  var follows_star = false
  tokens.retain(token => {
    if token != "&" and not is_qualifier(token) { follows_star = token == "*" }
    not (follows_star and token is "volatile" | "__restrict")
  })
}

// A bracket that's open, and whether the type that it's part of is `const`.
data Bracket { opener: Str, is_const: Bool }

// Puts each `const` after what it's about, as in `char const *`. One that's about a parameter
// itself is dropped, also in `Callback<void(const int)>`.
fn exact_tokens(tokens: [Text]) -> List<Str> {
  var exact = List<Str>(), open = List<Bracket>(), is_const = false
  for token in tokens {
    if token is "*" | "&" | "," | "(" | ")" | ">" {
      ends_parameter = token is "," | ")" and open.last()?.opener == "("
      if is_const and not ends_parameter { exact.push("const") }
      is_const = false
    }

    if token != "const" { exact.push(token) }
    match token {
      "const" => is_const = true
      "<" | "(" => open.push(Bracket { opener: token, is_const: replace(edit is_const, false) })
      ">" | ")" => is_const = (open.pop() else panic("a type's brackets are balanced")).is_const
      else => {}
    }
  }

  exact
}

// Whether the exact tokens end with `const *`, but for any `const` and `&` on the pointer itself.
fn is_pointer_to_const(exact: [Str]) -> Bool {
  last = exact.find_last_where(token => token is not "const" | "&") else return false
  exact[..last + 1] is [.., "const", "*"]
}

// A `const` before the last `*` is about what's pointed to, and a template's arguments don't count.
fn passing_of(tokens: [Text]) -> Passing {
  var depth = 0, ampersands = 0, reference = Passing.writable
  for token in tokens {
    match token {
      "<" => depth += 1
      ">" => depth -= 1
      "&" if depth == 0 => ampersands += 1
      "*" if depth == 0 => reference = :writable_pointer
      "const" if depth == 0 and ampersands == 0 => reference = :read_only
      else => {}
    }
  }

  match ampersands {
    0 => :by_value
    1 => reference
    else => :read_only
  }
}

pub fn is_pointer(engine_type: Str) -> Bool { engine_type.ends_with("*") }

fn is_qualifier(token: Str) -> Bool { token is "const" | "volatile" | "__restrict" }

fn is_tag(token: Str) -> Bool { token is "enum" | "struct" | "class" | "union" | "typename" }

// Several of these can make one type, as in `unsigned long long`.
fn is_number_word(token: Str) -> Bool {
  token is "signed" | "unsigned" | "char" | "short" | "int" | "long" | "double"
    or token is "__int8" | "__int16" | "__int32" | "__int64" | "__int128"
}

fn spell(tokens: [Text]) -> Text {
  var text = ""
  for at, token in tokens {
    if at > 0 and needs_space(tokens[at - 1], token) { text.add(" ") }
    text.add(token)
  }

  text
}

fn needs_space(left: Str, right: Str) -> Bool {
  left is "," | ":" | "|" | "=>"
    or right is "|" | "=>"
    or (word_bytes.has(left[0]) and word_bytes.has(right[0]))
}

// Reads a list in parentheses, whose items are separated by commas.
pub fn read_list<T>(
  edit input: Scanner,
  read_item: fn(edit Scanner) -> T fails scan.ParseError,
) -> List<T> {
  var items = List<T>()
  input.expect_token("(")
  while not input.eat_token(")") {
    items.push(read_item(edit input))
    if not input.eat_token(",") {
      input.expect_token(")")
      break
    }
  }

  items
}

// Consumes the end of a class, if it comes next.
pub fn eat_block_end(edit input: Scanner) -> Bool {
  if input.skip_to_token() is some(next) and next != '}' { return false }
  input.expect_token("}")
  _ = input.eat_token(";")
  true
}
