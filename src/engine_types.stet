// C++'s types, with their qualifiers and references, as the listing and the conversion table have
// them.
import scan { Scanner }
import ./syntax { is_name, shift, shift_bracketed, spell }

// How a parameter of an engine type gets its argument. Functions are sorted by this order.
pub type Passing =
  | by_value
  | read_only  // a reference to const, or `&&`
  | writable   // any other reference, unless it's to a pointer
  | writable_pointer

// All that's known of a parameter's type, or a row's. It's worked out once, as the type is read.
pub data EngineType {
  spelled: Text,  // without `const` and `&`, which don't change what a script can pass
  exact: Text,    // with them, as far as they tell one function's parameter from another's in C++
  passing: Passing,
  points_to_const: Bool,  // it's a pointer, and what its last `*` points to is `const`
}

// Reads just one type, and leaves any name that follows it.
pub fn read(edit input: Scanner) -> EngineType {
  var tokens = List<Text>()
  while shift(edit input, edit tokens, token => is_qualifier(token) or is_tag(token)) {}
  if shift(edit input, edit tokens, is_number_word) {
    while shift(edit input, edit tokens, token => is_number_word(token) or is_qualifier(token)) {}
  } else {
    _ = shift(edit input, edit tokens, token => token == "::")
    loop {
      if not shift(edit input, edit tokens, is_name) { fail input.error("expected a type") }
      _ = shift_bracketed(edit input, edit tokens, ["<"])
      if not shift(edit input, edit tokens, token => token == "::") { break }
    }
  }

  while shift(edit input, edit tokens, token => token is "*" | "&" or is_qualifier(token)) {}
  drop_pointer_qualifiers(edit tokens)
  ordered = exact_tokens(tokens)
  exact = ordered.join(" ")
  points_to_const = is_pointer_to_const(ordered)
  passing = passing_of(tokens)
  tokens.retain(token => token is not "const" | "&")
  EngineType { spelled: spell(tokens), exact, passing, points_to_const }
}

// After a `*`, `volatile` and `__restrict` change nothing for a script.
fn drop_pointer_qualifiers(edit tokens: List<Text>) {
  var follows_star = false
  tokens.retain(token => {
    if token != "&" and not is_qualifier(token) { follows_star = token == "*" }
    not (follows_star and token is "volatile" | "__restrict")
  })
}

// A bracket that's open, and whether the type that it's part of is `const`.
data Bracket { opener: Str, is_const: Bool }

// Puts each `const` after what it's about, as in `char const *`. One that's about a parameter
// itself is dropped, also in `Callback<void(const int)>`.
fn exact_tokens(tokens: [Text]) -> List<Str> {
  var exact = List<Str>(), open = List<Bracket>(), is_const = false
  for token in tokens {
    if token is "*" | "&" | "," | "(" | ")" | ">" {
      ends_parameter = token is "," | ")" and open.last()?.opener == "("
      if is_const and not ends_parameter { exact.push("const") }
      is_const = false
    }

    if token != "const" { exact.push(token) }
    match token {
      "const" => is_const = true
      "<" | "(" => open.push(Bracket { opener: token, is_const: replace(edit is_const, false) })
      ">" | ")" => is_const = (open.pop() else panic("a type's brackets are balanced")).is_const
      else => {}
    }
  }

  exact
}

// Whether the exact tokens end with `const *`, but for any `const` and `&` on the pointer itself.
fn is_pointer_to_const(exact: [Str]) -> Bool {
  last = exact.find_last_where(token => token is not "const" | "&") else return false
  exact[..last + 1] is [.., "const", "*"]
}

// A `const` before the last `*` is about what's pointed to, and a template's arguments don't count.
fn passing_of(tokens: [Text]) -> Passing {
  var depth = 0, ampersands = 0, reference = Passing.writable
  for token in tokens {
    match token {
      "<" => depth += 1
      ">" => depth -= 1
      "&" if depth == 0 => ampersands += 1
      "*" if depth == 0 => reference = :writable_pointer
      "const" if depth == 0 and ampersands == 0 => reference = :read_only
      else => {}
    }
  }

  match ampersands {
    0 => :by_value
    1 => reference
    else => :read_only
  }
}

pub fn is_pointer(engine_type: Str) -> Bool { engine_type.ends_with("*") }

fn is_qualifier(token: Str) -> Bool { token is "const" | "volatile" | "__restrict" }

fn is_tag(token: Str) -> Bool { token is "enum" | "struct" | "class" | "union" | "typename" }

// Several of these can make one type, as in `unsigned long long`.
fn is_number_word(token: Str) -> Bool {
  token is "signed" | "unsigned" | "char" | "short" | "int" | "long" | "double"
    or token is "__int8" | "__int16" | "__int32" | "__int64" | "__int128"
}
