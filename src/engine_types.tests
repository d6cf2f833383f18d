fn engine_type(text: Str) -> Text {
  var input = syntax.scanner(text)
  read(edit input).spelled
}

fn passing(text: Str) -> Passing {
  var input = syntax.scanner(text)
  read(edit input).passing
}

test "an engine type loses const and &, and keeps *" {
  expect engine_type("const std :: map<int,Vec<unsigned  int>> &")
    == "std::map<int, Vec<unsigned int>>"
  expect engine_type("char const * 3") == "char*"
  expect engine_type("Callback<void(int, float)>") == "Callback<void(int, float)>"
}

test "`volatile` and `__restrict` are dropped after a `*`, and nowhere else" {
  expect engine_type("Node* const volatile* __restrict& __restrict") == "Node**"
  expect engine_type("Map<Node* volatile, volatile int>") == "Map<Node*, volatile int>"
  expect engine_type("Vec<Node*> volatile* volatile") == "Vec<Node*>volatile*"
}

test "a reference is writable unless what it refers to is const, or it's `&&`" {
  expect passing(each("const Node", "Node*", "Callback<void(int&)>")) == :by_value
  expect passing(each("const Vec<Node*>&", "long const int&", "Node* const&", "Node*&&"))
    == :read_only
  expect passing(each("volatile double&", "Vec<const Node*>&", "int& __restrict")) == :writable
  expect passing(each("Node*&", "const char*&", "char* const* volatile&")) == :writable_pointer
}

test "qualifiers alone are no type" {
  expect engine_type("const &") fails scan.ParseError { message: "expected a type", .. }
}
