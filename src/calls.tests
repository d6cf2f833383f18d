import ./helpers

fn calls_of(parameters: Str) -> List<Text> {
  paired = helpers.analyzed("function f({parameters}): void;", "").pairings[0]
  paired.calls.map(resolution => resolution.call.arguments.join(""))
}

test "calls are ordered by count, and then by members, with the first changing slowest" {
  expect calls_of("a: B | A, b: C, c?: E | D") == ["BC", "AC", "BCE", "BCD", "ACE", "ACD"]
  expect calls_of("a?: A | B | A") == ["", "A", "B"]
  expect calls_of("") == [""]
}

test "a union that has a row for arguments is passed whole" {
  expect calls_of("a: Key | Code") == ["Key | Code"]
  expect calls_of("a: Code | Key") == ["Code", "Key"]
}
