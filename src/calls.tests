import ./analysis { TooManyCalls }
import ./helpers

fn calls_of(parameters: Str) -> List<Text> {
  paired = helpers.analyzed("function f({parameters}): void;", "").pairings[0]
  paired.calls.map(resolution => resolution.call.arguments.join(""))
}

test "calls are ordered by count, and then by members, with the first changing slowest" {
  expect calls_of("a: B | A, b: C, c?: E | D") == ["BC", "AC", "BCE", "BCD", "ACE", "ACD"]
  expect calls_of("a?: A | B | A") == ["", "A", "B"]
  expect calls_of("") == [""]
}

test "a union that has a row for arguments is passed whole" {
  expect calls_of("a: Key | Code") == ["Key | Code"]
  expect calls_of("a: Code | Key") == ["Code", "Key"]
}

fn union_of(size: Size) -> Text { List.filled_by(size, at => "T{at}").join(" | ") }

test "the limit is on the calls of all the counts together" {
  expect calls_of("a: {union_of(100)}, b?: {union_of(99)}").size == 10_000
  expect calls_of("a?: {union_of(100)}, b?: {union_of(99)}") fails TooManyCalls { .. }
}

test "a repeat, a union with a row and a result add no calls" {
  expect calls_of("a: {union_of(100)}, b: {union_of(100)} | T0, c: Key | Code").size == 10_000
  expect helpers.analyzed("class A \{ readonly x: {union_of(10_001)}; }", "").pairings.size == 1
}

test "a setter is refused too, and so are more calls than an Int can count" {
  member = each("x: {union_of(10_001)}", "x({"a: A | B, ".repeat(100)}): void")
  expect helpers.analyzed("class A \{\n{member}; }", "") fails TooManyCalls { name: "x", line: 2 }
}

test "a call that ends with undefined is the shorter call, with or without a `?`" {
  last = each("b?: B", "b?: B | undefined", "b: B | undefined", "b: (undefined | B)")
  expect calls_of("a: A, {last}") == ["A", "AB"]
  expect calls_of(each("a: undefined", "a?: | undefined", "a: undefined, b?: undefined")) == [""]
}

test "undefined stays in a call that gives a later argument" {
  expect calls_of("a: A | undefined, b: B") == ["AB", "undefinedB"]
  expect calls_of(each("a: A | undefined, b: B | undefined", "a?: A | undefined, b?: B"))
    == ["", "A", "AB", "undefinedB"]
  expect calls_of("a?: A, b?: undefined, c?: C, d?: undefined") == ["", "A", "AundefinedC"]
}

test "a type that only contains undefined leaves nothing out" {
  other = each("undefined[]", "(A | undefined)[]", `"undefined"`, "(undefined)")
  expect calls_of("a: {other}") == [copy other]
}

test "a call that can be made both ways counts once for the limit" {
  last = each("b", "b?")
  expect calls_of("a: {union_of(100)}, {last}: {union_of(99)} | undefined").size == 10_000
  expect calls_of("a: {union_of(100)}, {last}: {union_of(100)} | undefined") fails TooManyCalls {
    ..,
  }

  expect calls_of("{last}: {union_of(9999)} | undefined, c?: undefined").size == 10_000
  expect calls_of("{last}: {union_of(10_000)} | undefined") fails TooManyCalls { .. }
}

test "an undefined that stays in a call counts for the limit" {
  expect calls_of("a: {union_of(9999)} | undefined, b: B").size == 10_000
  expect calls_of("a: {union_of(10_000)} | undefined, b: B") fails TooManyCalls { .. }
  expect calls_of("a?: A | undefined, ".repeat(13)).size == 8192
  expect calls_of("a?: A | undefined, ".repeat(each(14, 100))) fails TooManyCalls { .. }
}
