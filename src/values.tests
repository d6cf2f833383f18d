fn expression(text: Str) -> Text {
  var input = syntax.scanner(text)
  read_example(edit input)
}

test "a comma inside brackets or quotes doesn't end an expression" {
  expect expression("Vec2(0.5f,-1), int next") == "Vec2(0.5f, -1)"
  expect expression(`"a, \") // b\\")`) == `"a, \") // b\\"`
  expect expression("1 << 3)") == "1<<3"
}

test "a broken string or an odd character is refused" {
  expect expression("\"open\n\"") fails scan.ParseError { message: "this string isn't closed", .. }
  expect expression("\"\u{1b}\"") fails scan.ParseError {
    message: "this string has a control character",
    ..,
  }

  expect expression("é") fails scan.ParseError { message: "unexpected character", .. }
}
