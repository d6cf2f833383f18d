import ./helpers

const rows = `
  number <-> double 0
  number -> float 1
  number -> int 2
  number -> huge 9223372036854775807
  `

// Calls the listing's functions with some numbers, as if they all had the same name.
fn outcome(listing: Str, count: Size, returns: Str = "void") -> Text {
  api = helpers.analyzed("", listing, rows).api
  var candidates = Set<Size>()
  for function in 0..api.functions.size { candidates.add(function) }
  call = Call {
    arguments: List.filled_by(count, _ => copy "number"),
    returns: Frozen.of(ScriptType { spelled: returns }),
  }

  match api.resolve(candidates, call).outcome {
    :works(winner) => api.functions[winner].signature()
    :bad_result(winner) => "bad result from {api.functions[winner].signature()}"
    :tie(best) => best.map(offer => api.functions[offer.function].signature()).join(" or ")
    :no_match => "no match"
  }
}

test "the lowest total cost wins" {
  expect outcome("void F(int, float); void F(float, float); void F(int, int);", 2)
    == "F(float, float)"
  expect outcome("void F(huge, huge); void F(huge, int);", 2) == "F(huge, int)"
}

test "equal totals tie" {
  expect outcome("void F(float, float); void F(int, int); void F(double, int);", 2)
    == "F(double, int) or F(float, float)"
  expect outcome("void F(int); void F(const int&);", 1) == "F(int) or F(int)"
}

test "a default argument costs nothing, and needs no conversion" {
  expect outcome("void F(float, Color = red); void F(int);", 1) == "F(float, [Color])"
  expect outcome("void F(int, int = 0); void F(int);", 1) == "F(int) or F(int, [int])"
}

test "a hidden function, a wrong count and a wrong type are passed over" {
  unfit = "hidden void F(double); void F(); void F(double, double); void F(Color);"
  expect outcome(unfit, 1) == "no match"
  expect outcome("{unfit} void F(int);", 1) == "F(int)"
}

test "the result is checked after the overload is chosen" {
  expect outcome("Color F(double); double F(int);", 1, "number") == "bad result from F(double)"
}
