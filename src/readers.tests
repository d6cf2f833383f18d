// Writes random declarations with every shape of type. Each has to be read back as it was written,
// or refused once it's damaged. They're made of pieces, and a bracketed part is a single piece.
import random { Rng }
import ./conversions
import ./engine
import ./helpers { pick }
import ./script
import ./script_types

// How a type is written, with a space between its pieces, and how it's spelled once it's read.
data Sample { written: Text, spelled: Text }

const engine_samples: List<(Text, Text)> = [
  ("void *", "void*"),
  ("Color", "Color"),
  ("const Color &", "Color"),
  ("Color const & &", "Color"),
  ("char const * const *", "char**"),
  ("float * __restrict", "float*"),
  ("unsigned", "unsigned"),
  ("long const unsigned long int", "long unsigned long int"),
  ("long double", "long double"),
  ("signed __int8", "signed __int8"),
  ("volatile float", "volatile float"),
  ("enum Mode", "enum Mode"),
  ("const union Bits *", "union Bits*"),
  ("const struct ui :: Pose &", "struct ui::Pose"),
  ("struct Node *", "struct Node*"),
  ("struct Pose", "struct Pose"),
  ("struct :: Pose const &", "struct::Pose"),
  ("class ui :: Vec <int>", "class ui::Vec<int>"),
  ("typename List <T> :: Item", "typename List<T>::Item"),
  (":: std :: map <int,Vec<Node*>>", "::std::map<int, Vec<Node*>>"),
  ("Callback <void(const::Hit&,int)> *", "Callback<void(::Hit, int)>*"),
]

const script_samples: List<(Text, Text)> = [
  ("void", "void"),
  ("ui . Color", "ui.Color"),
  ("number [] []", "number[][]"),
  ("readonly string []", "readonly string[]"),
  ("keyof typeof Modes", "keyof typeof Modes"),
  ("Map <string,Array<Node>> | null", "Map<string, Array<Node>> | null"),
  (`| "left" | 'right'`, `| "left" | 'right'`),
  ("- 1 | 0 . 5", "-1 | 0.5"),
  ("[number,number]", "[number, number]"),
  (`{x:number}`, `{x: number}`),
  ("(Node|null) []", "(Node | null)[]"),
  ("(ok:boolean) => () => void", "(ok: boolean) => () => void"),
  ("new () => Node", "new() => Node"),
  ("<T> (item:T) => item is Node", "<T>(item: T) => item is Node"),
]

const defaults: List<Text> = [
  "0",
  "-1.5e+3f",
  "1'000",
  "0xFF'FF'FF",
  "u8','",
  `'\''`,
  `L"a, \"b = (c;"`,
  `{}`,
  "Vec2(0, 0)",
  `[=](int a, int b) { return a < b; }`,
  "(int) kSize",
  "new Node",
  "kLow < 3",
  "kHigh > 3",
  "1 << 4",
  "256 >> 1",
  "kMode == 1 ? kA <= kB : kA >= kB || kA != 0",
  "engine->size",
  "Map<int, int>()",
  "Table<int, Vec<int>, Pair<A, B>>::kEmpty",
]

fn random_sample(edit rng: Rng, types: [(Text, Text)]) -> Sample {
  (written, spelled) = pick(edit rng, types)
  Sample { written, spelled }
}

// A declaration's text, and the types of its parameters and then of its result.
data Drawn { text: Text, types: List<Text> }

fn random_function(edit rng: Rng, named_share: F64) -> Drawn {
  modifiers =
    ["hidden", "static", "virtual", "inline", "constexpr", "extern"].filter(_ => rng.chance(0.2))
  returns = random_sample(edit rng, engine_samples)
  types = List.filled_by(rng.below(4), _ => random_sample(edit rng, engine_samples))
  parameters = types.map(it => if rng.chance(named_share) { "{it.written} p" } else { it.written })
  Drawn {
    text: "{modifiers.join(" ")} {returns.written} F ( {parameters.join(" , ")} ) const ;",
    types: (types + [returns]).map(it => copy it.spelled),
  }
}

// A method, and a constructor that a forgotten semicolon could swallow.
fn random_members(edit rng: Rng) -> Drawn {
  returns = random_sample(edit rng, script_samples)
  types = List.filled_by(rng.below(4), _ => random_sample(edit rng, script_samples))
  parameters = types.map(it => "p : {it.written}")
  Drawn {
    text: "f ( {parameters.join(" , ")} ) : {returns.written} ; constructor () ;",
    types: (types + [returns]).map(it => copy it.spelled),
  }
}

fn read_function(text: Str) -> List<Text>? {
  function = (engine.parse("class A \{ {text} }") catch _ { return none }).functions[0]
  function.parameters.map(parameter => copy parameter.spelled) + [function.returns]
}

fn read_members(text: Str) -> List<Text>? {
  method = (script.parse("class A \{ {text} }") catch _ { return none }).declarations[0]
  method.parameters.map(parameter => copy parameter.script_type.spelled) + [method.returns.spelled]
}

fn read_result(text: Str) -> script_types.ScriptType {
  script.parse("function f(): {text};").declarations[0].returns
}

fn read_row(text: Str, script_type: Str, engine_type: Str) -> conversions.Conversion? {
  rules = (helpers.analyzed("", "", text) catch _ { return none }).api.conversions
  rules.find(:to_engine, script_type, engine_type) else conversions.Conversion { cost: 0 }
}

// The text with a word too many at each place in turn, and without each comma or semicolon.
fn damaged(text: Str) -> List<Text> {
  pieces = text.words().list()
  var found = List<Text>()
  for at, piece in pieces {
    before = pieces[..at].join(" ")

    // Before these, one word could be a type or begin one, so it takes more to be too many.
    extra: Str = if piece is ")" | "::" | "|" | "[number,number]" {
      "a stray word"
    } else {
      "stray"
    }

    found.push("{before} {extra} {pieces[at..].join(" ")}")
    if piece is "," | ";" { found.push("{before} {pieces[at + 1..].join(" ")}") }
  }

  found
}

test "an engine function's types are read as they were written" (seed: u64) {
  var rng = random.new(seed)
  drawn = random_function(edit rng, 0.5)
  expect read_function(drawn.text) == drawn.types
}

test "a free function may have any result, whatever comes before it" {
  (written, spelled) = each(engine_samples)
  start = each("", "hidden", "extern", "hidden extern")
  listing = engine.parse("struct A : B \{}\n{start} {written} F(); class B \{};")
  expect listing.classes.lineage("A") == ["A", "B"]
  expect listing.functions.map(
    it => (it.kind, it.signature(), copy it.returns, it.is_hidden, it.line)
  ) == [(:free, "F()", spelled, start.starts_with("hidden"), 2)]
}

// Every parameter is named, since otherwise the extra word could be its name.
test "a damaged engine function is refused" (seed: u64) {
  var rng = random.new(seed)
  drawn = random_function(edit rng, 1.0)
  for text in damaged(drawn.text) { expect (text, read_function(text)) == (text, none) }
}

test "a default ends where the next parameter begins, which takes a comma" (seed: u64) {
  var rng = random.new(seed)
  types = List.filled_by(2 + rng.below(3), _ => random_sample(edit rng, engine_samples))
  parameters = types.map(it => {
    "{it.written}{if rng.chance(0.5) { " p" } else { "" }} = {pick(edit rng, defaults)}"
  })

  expect read_function("void F({parameters.join(", ")});")
    == types.map(it => copy it.spelled) + ["void"]
  for at in 1..parameters.size {
    text = "void F({parameters[..at].join(", ")} {parameters[at..].join(", ")});"
    expect (text, read_function(text)) == (text, none)
  }
}

test "a default that ends in a number takes a comma before any parameter" (seed: u64) {
  var rng = random.new(seed)
  number = each("7", "0.5", ".5f", "1.", "1.f", "2.e-3L", "0xFF'FFu", "0x1.Fp+2", "10_km")
  operators: List<Text> = ["+", "* -", "and", "or", "xor", "bitand", "bitor", "not_eq"]
  start = "{pick(edit rng, defaults)} {pick(edit rng, operators)} "
  first = "int a = {if rng.chance(0.5) { start } else { "" }}{number}"
  next = random_sample(edit rng, engine_samples)
  name = if rng.chance(0.5) { " b" } else { "" }
  expect read_function("void F({first}, {next.written}{name} = 0);")
    == ["int", next.spelled, "void"]
  for gap in [" ", "\n", "/* , */"] {
    text = "void F({first}{gap}{next.written}{name});"
    expect (text, read_function(text)) == (text, none)
  }
}

test "a script member's types are read as they were written, or it's damaged and refused" (
  seed: u64,
) {
  var rng = random.new(seed)
  drawn = random_members(edit rng)
  expect read_members(drawn.text) == drawn.types
  for text in damaged(drawn.text) { expect (text, read_members(text)) == (text, none) }
}

test "a union has the members that its parts would have if each were declared alone" (seed: u64) {
  var rng = random.new(seed)
  parts = List.filled_by(2 + rng.below(4), _ => random_sample(edit rng, script_samples))
  var expected = List<Text>()
  for part in parts {
    alone = read_result(part.written).members
    for member in if alone.is_empty() { [part.spelled] } else { alone } {
      expected.push_unique(member)
    }
  }

  expect read_result(parts.map(part => "({part.written})").join(" | ")).members == expected
}

test "a row's types are read as they were written, or it's damaged and refused" (seed: u64) {
  var rng = random.new(seed)
  ours = random_sample(edit rng, script_samples)
  theirs = random_sample(edit rng, engine_samples)
  row = "{ours.written} -> {theirs.written} 7 lossy"
  points_to_const = theirs.written is "char const * const *" | "const union Bits *"
  expect read_row(row, ours.spelled, theirs.spelled)
    == conversions.Conversion { cost: 7, is_lossy: true, points_to_const }
  for text in damaged(row) { expect (text, read_row(text, "", "")) == (text, none) }
}

test "an example is read as it was written, and takes in no other row" (seed: u64) {
  var rng = random.new(seed)
  example =
    each("", "-0.5", "1 or more", "[1, 2]", "a<b", "() => 1", `"a -> b"`, `f('<-', "\"<->")`)
  row = "a -> b 7 lossy {example}"
  expect read_row("{row} // c -> d 0", "a", "b").map(read => read.example else "") == example

  arrow = each("->", "<-", "<->")
  other = "{random_sample(edit rng, script_samples).written} {arrow} {random_sample(edit rng, engine_samples).written} 0"
  for text in ["{row} {other}", "{row} ({other})"] {
    expect (text, read_row(text, "a", "b")) == (text, none)
  }
}
