fn script_type(text: Str) -> Text {
  var input = syntax.scanner(text)
  read(edit input).spelled
}

test "a script type has one spelling, and ends at a separator" {
  expect script_type("Map < string,number [ ] > , next") == "Map<string, number[]>"
  expect script_type("(a:number,b:string)=>void);") == "(a: number, b: string) => void"
  expect script_type(`"left"|"right" /* a side */ <- Side`) == `"left" | "right"`
}

test "a broken type is refused where it breaks" {
  expect script_type("Array<number);") fails scan.ParseError {
    message: "expected `>`",
    column: 13,
    ..,
  }

  expect script_type("Array<number") fails scan.ParseError { message: "expected `>`", .. }
}
