import ./helpers

fn targets(listing: Str) -> List<Text> {
  found = helpers.analyzed("function f(a: string, b?: number, c?: boolean): void;", listing)
  found.pairings[0].targets().map(function => found.api.functions[function].signature())
}

test "default arguments let one function take every count" {
  signature = "F(String, [double], [bool], [int])"
  expect targets("void F(String, double = 0, bool = true, int = 1);")
    == [signature, signature, signature]
}

test "overloads may share the counts between them" {
  expect targets("void F(String); void F(String, double, bool = true);")
    == ["F(String)", "F(String, double, [bool])", "F(String, double, [bool])"]
}

test "nothing is bound if the first, a middle or the last count fails" {
  expect targets("void F(String, double, bool = true);").is_empty()
  expect targets("void F(String); void F(String, double, bool);").is_empty()
  expect targets("void F(String, double = 0);").is_empty()
}

test "nothing is bound if one count is ambiguous" {
  expect targets("void F(Name); void F(String, double = 0, bool = true);").is_empty()
}

fn union_targets(listing: Str) -> List<Text> {
  found = helpers.analyzed("function f(a: number | string, b?: boolean | null): void;", listing)
  found.pairings[0].targets().map(function => found.api.functions[function].signature())
}

test "members may go to different overloads, which are bound only if every call works" {
  most = "void F(double, bool = true); void F(double, Id); void F(String, bool = true);"
  expect union_targets("{most} void F(Name, Node*);") == [
    "F(double, [bool])",
    "F(String, [bool])",
    "F(double, [bool])",
    "F(double, Id)",
    "F(String, [bool])",
    "F(Name, Node*)",
  ]

  expect union_targets(most).is_empty()
  expect union_targets("{most} void F(Name, Node*); void F(Name, Sound*);").is_empty()
}

test "a pairing has each of its calls' counts once, and the full count is the highest" {
  paired = helpers.analyzed("function f(a: A | B, b?: C, c?: D | E): void;", "").pairings[0]
  expect paired.counts().keys() == [1, 2, 3]
  expect paired.full_count() == 3
}
