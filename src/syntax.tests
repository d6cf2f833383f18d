fn script_type(text: Str) -> Text {
  var input = scanner(text)
  read_script_type(edit input).spelled
}

fn engine_type(text: Str) -> Text {
  var input = scanner(text)
  read_engine_type(edit input).spelled
}

fn passing(text: Str) -> Passing {
  var input = scanner(text)
  read_engine_type(edit input).passing
}

fn expression(text: Str) -> Text {
  var input = scanner(text)
  read_example(edit input)
}

test "a script type has one spelling, and ends at a separator" {
  expect script_type("Map < string,number [ ] > , next") == "Map<string, number[]>"
  expect script_type("(a:number,b:string)=>void);") == "(a: number, b: string) => void"
  expect script_type(`"left"|"right" /* a side */ <- Side`) == `"left" | "right"`
}

test "an engine type loses const and &, and keeps *" {
  expect engine_type("const std :: map<int,Vec<unsigned  int>> &")
    == "std::map<int, Vec<unsigned int>>"
  expect engine_type("char const * 3") == "char*"
  expect engine_type("Callback<void(int, float)>") == "Callback<void(int, float)>"
}

test "`volatile` and `__restrict` are dropped after a `*`, and nowhere else" {
  expect engine_type("Node* const volatile* __restrict& __restrict") == "Node**"
  expect engine_type("Map<Node* volatile, volatile int>") == "Map<Node*, volatile int>"
  expect engine_type("Vec<Node*> volatile* volatile") == "Vec<Node*>volatile*"
}

test "a reference is writable unless what it refers to is const, or it's `&&`" {
  expect passing(each("const Node", "Node*", "Callback<void(int&)>")) == :by_value
  expect passing(each("const Vec<Node*>&", "long const int&", "Node* const&", "Node*&&"))
    == :read_only
  expect passing(each("volatile double&", "Vec<const Node*>&", "int& __restrict")) == :writable
  expect passing(each("Node*&", "const char*&", "char* const* volatile&")) == :writable_pointer
}

test "a comma inside brackets or quotes doesn't end an expression" {
  expect expression("Vec2(0.5f,-1), int next") == "Vec2(0.5f, -1)"
  expect expression(`"a, \") // b\\")`) == `"a, \") // b\\"`
  expect expression("1 << 3)") == "1<<3"
}

test "broken input is refused where it breaks" {
  expect script_type("Array<number);") fails scan.ParseError {
    message: "expected `>`",
    column: 13,
    ..,
  }

  expect script_type("Array<number") fails scan.ParseError { message: "expected `>`", .. }
  expect engine_type("const &") fails scan.ParseError { message: "expected a type", .. }
  expect expression("\"open\n\"") fails scan.ParseError { message: "this string isn't closed", .. }
  expect expression("\"\u{1b}\"") fails scan.ParseError {
    message: "this string has a control character",
    ..,
  }

  expect expression("é") fails scan.ParseError { message: "unexpected character", .. }
}
