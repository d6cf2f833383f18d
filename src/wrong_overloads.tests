import random { Rng }
import ./findings { problems }
import ./helpers { pick, usual_rows }

test "a lossy overload is wrong if another would lose nothing" {
  expect problems("f(a: number): void", "void F(int); void F(Variant);")
    == ["F(int) but F(Variant) loses_nothing [1]", "lossy F(int) [1]"]
  expect problems("f(a: number): void", "void F(int); void F(double); void F(Variant);").is_empty()
}

test "an overload that's lossy, hidden or of no use isn't a better one" {
  rival = each("bool F(int);", "hidden bool F(Variant);", "void F(Variant);")
  expect problems("f(a: number): boolean", "bool F(float); {rival}") == ["lossy F(float) [1]"]
}

test "an overload is wrong if only another's result can be used" {
  expect problems("f(a: number): boolean", "void F(double); bool F(Variant);")
    == ["F(double) but F(Variant) usable_result [1]", "bad result F(double) [1]"]
  expect problems("f(): boolean", "void F();") == ["bad result F() [0]"]
}

test "an overload is wrong if it takes a shorter call from the full call's function" {
  declaration = "f(a: number, b?: boolean): void"
  expect problems(declaration, "void F(double); void F(Variant, bool = true);")
    == ["F(double) but F(Variant, [bool]) takes_longer_call(2) [1]"]
  expect problems(declaration, "void F(double); void F(Variant, bool);").is_empty()
}

test "a call is compared only with the full calls that begin with its members" {
  declaration = "f(a: number | string, b?: boolean): void"
  expect problems(declaration, "void F(double, bool = true); void F(Name, bool = true);").is_empty()
  expect problems(
    declaration,
    "void F(double); void F(Variant, bool = true); void F(Name, bool = true);",
  ) == ["F(double) but F(Variant, [bool]) takes_longer_call(2) [1]"]
}

test "the better function is the first full call's that could take the shorter call" {
  expect problems(
    "f(a: number, b?: Ghost | boolean | string | number): void",
    "void F(double); void F(double, bool); void F(Variant, Name = x); void F(float, double = 0);",
  )[0] == "F(double) but F(Variant, [Name]) takes_longer_call(2) [1]"
}

test "a call is moved at a count in between, even if the full call goes to its own function" {
  expect problems(
    "f(a: string, b?: number, c?: boolean): void",
    "void F(String, Variant = 0, bool = true); void F(string_view, double = 0);",
  )
    == [
      "F(String, [Variant], [bool]) but F(string_view, [double]) takes_longer_call(2) [1]",
      "F(string_view, [double]) but F(String, [Variant], [bool]) takes_longer_call(3) [2]",
    ]
}

test "members that are moved at different counts have different findings" {
  expect problems(
    `f(a: "x" | "y", b?: number, c?: boolean): void`,
    "void F(String); void F(string_view, double = 0, bool = true); void F(Key, double, bool);",
    usual_rows + `"y" -> Key 0`,
  )
    == [
      "F(String) but F(string_view, [double], [bool]) takes_longer_call(3) [1]",
      "F(String) but F(string_view, [double], [bool]) takes_longer_call(2) [1]",
    ]
}

// Overloads that compete for a number and then for booleans, each with its own number of defaults.
fn random_overloads(edit rng: Rng) -> Text {
  var listing = ""
  for first in ["double", "float", "int", "Variant"] {
    for count in 0..4 {
      if rng.chance(0.6) { continue }
      required = rng.below(count + 1)
      rest = List.filled_by(count, at => {
        ", {if rng.chance(0.8) { "bool" } else { "Node*" }}{if at < required { "" } else { " = 0" }}"
      })

      listing.add("void F({first}{rest.join("")});")
    }
  }

  listing
}

// The arguments of each call that's reported for going to the wrong overload.
fn wrong_calls(parameters: Str, listing: Str) -> List<List<Text>> {
  found = helpers.analyzed("function f({parameters}): void;", listing)
  paired = found.pairings[0]
  var wrong = List<List<Text>>()
  for problem, calls in findings.of(found.api, paired) {
    if problem.category() != :wrong_overload { continue }
    for at in calls { wrong.push(paired.calls[at].call.arguments) }
  }

  wrong
}

test "another optional parameter never hides that a call goes to the wrong overload" (seed: u64) {
  var rng = random.new(seed), parameters = "a: number"
  listing = random_overloads(edit rng)
  types: List<Text> = ["boolean", "boolean", "boolean | null", "boolean | undefined", "Ghost"]
  for at in 0..4 {
    before = wrong_calls(parameters, listing)
    parameters.add(", p{at}?: {pick(edit rng, types)}")
    after = wrong_calls(parameters, listing)
    hidden = before.filter(call => not after.has(call))
    expect (parameters, listing, hidden) == (parameters, listing, [])
  }
}
