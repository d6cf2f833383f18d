import ./helpers { refusal }

fn described(listing: Str) -> List<Text> {
  parse(listing).functions.map(function => {
    mark = if function.is_hidden { " hidden" } else { "" }
    "{function.line}: {function.kind.name} {function.signature()} -> {function.returns}{mark}"
  })
}

test "each kind of function is read, and they come out sorted" {
  listing = `
    double Random(void);  // a comment
    class Sprite {
      explicit Sprite(const std::string& path = "a, b.png");
      virtual void MoveTo(float x, float, Vec2 by = Vec2(0, 0)) const override = 0;
      static Sprite *Load(unsigned int, std::string, const Color);
      hidden void Dump();
    };
    hidden struct Pool { long long Size(); }
    hidden void Crash();
    `
  expect described(listing) == [
    "9: free Crash() -> void hidden",
    "8: method Pool::Size() -> long long hidden",
    "1: free Random() -> double",
    "6: method Sprite::Dump() -> void hidden",
    "5: static_method Sprite::Load(unsigned int, std::string, Color) -> Sprite*",
    "4: method Sprite::MoveTo(float, float, [Vec2]) -> void",
    "3: constructor Sprite::Sprite([std::string]) -> void",
  ]
}

test "the last word of a type isn't taken for a parameter's name" {
  spelled = each("long unsigned", "char signed", "enum Mode", "struct Pose", "volatile float")
  expect parse("void F({spelled}{each("", " value")});").functions[0].spelled_types() == [spelled]
}

test "a word that isn't understood doesn't pass as part of a return type" {
  word = each("HIDDEN", "private", "friend", "typedef", "ENGINE_API", "template<class T>", "int x")
  expect refusal(parse, "class A \{ {word} void F(); }")
    == "1:11: expected a return type and a function's name"
}

test "a misspelled `hidden` doesn't turn a constructor into a method" {
  expect refusal(parse, "class A \{ hiden A(); }") == "1:11: a constructor has no return type"
}

test "constexpr and extern aren't part of a type" {
  expect described("class V \{ constexpr V(); constexpr float Size() const; } extern int F();")
    == ["1: free F() -> int", "1: method V::Size() -> float", "1: constructor V::V() -> void"]
}

test "a sized integer or a union isn't cut short" {
  spelled = each("unsigned __int64", "union Bits")
  expect parse("void F({spelled});").functions[0].spelled_types() == [spelled]
}

test "digit separators don't make a string that swallows a parameter" {
  expect described("void F(int low = 1'000, int high = 2'000);")
    == ["1: free F([int], [int]) -> void"]
}

test "a default may have a comma between angle brackets" {
  expect described("void F(Map<int, int> counts = Map<int, int>());")
    == ["1: free F([Map<int, int>]) -> void"]
}

test "a forgotten comma doesn't make the next parameter part of a default" {
  expect refusal(parse, "void F(int a = 1\nint b = 2);")
    == "2:1: a number can't be followed by a word"
  expect refusal(parse, "void F(int a = kMax\nint b = 2);") == "2:7: expected `)`"
}

test "a class may have several bases, declared before or after it" {
  classes =
    parse("class D : public C, A \{}; class C : B \{}; class A \{}; class B : A \{};").classes
  expect classes.lineage("D") == ["D", "C", "A", "B"]
  expect classes.distance("D", "A") == 1 and classes.distance("C", "A") == 2
  expect classes.distance("A", "A") == 0 and classes.distance("A", "B") is none
}

test "a broken listing is refused" {
  expect refusal(parse, "void F(int a = 1, int b);")
    == "1:1: a parameter without a default follows one with a default"
  expect refusal(parse, "F();") == "1:1: expected a return type and a function's name"
  expect refusal(parse, "void A::F();") == "1:1: expected a return type and a function's name"
  expect refusal(parse, "void hidden F();")
    == "1:1: `hidden` and `static` go before the return type"
  expect refusal(parse, "void F()\nvoid G();") == "2:1: expected `;`"
  expect refusal(parse, "class A \{ void F();") == "1:20: expected `}`"
  expect refusal(parse, "class A \{}\nclass A \{}") == "2:1: class A is declared twice"
  expect refusal(parse, each("class A;", "class A final \{}")).ends_with(": expected `\{`")
  expect refusal(parse, "class A : B \{}") == "1:1: the base class B isn't declared"
  expect refusal(parse, "class C : A \{}\nclass A : B \{} class B : A \{}")
    == "2:1: class A inherits from itself"
}

test "a `using` has to name a base with such a method" {
  (using, expected) = each(
    ("B::F", "accepted"),
    ("A::S", "accepted"),
    ("C::F", "2:1: C isn't a base of C"),
    ("X::F", "2:1: X isn't a base of C"),
    ("A::G", "2:1: A has no method G"),
    ("A::f", "2:1: A has no method f"),
    ("A::A", "2:1: A has no method A"),
    ("Id = int", "2:10: expected `::`"),
  )
  bases = `class A { A(); hidden void F(); static void S(); } class B : A { void G(); }`
  expect refusal(parse, "class C : B \{\nusing {using}; } {bases}") == expected
}

test "functions that read alike but for being hidden sort the same from either order" {
  expect described(each("hidden void F() const; void F();", "void F(); hidden void F() const;"))
    == ["1: free F() -> void", "1: free F() -> void hidden"]
}

test "one signature is sorted by result, kind, being hidden and passing, in that order" {
  in_order: List<Text> = [
    "hidden static int F(char* const&);",
    "void F(char*);",
    "void F(char* const&);",
    "void F(char*&);",
    "hidden void F(const char*);",
    "static void F(char*);",
  ]

  listing = parse("class A \{ {in_order.reversed().join("\n")} }")
  expect listing.functions.map(function => function.line) == [6, 5, 4, 3, 2, 1]
}

test "the first repeat in the file is refused, unless its whole class is repeated" {
  expect refusal(parse, "void Z(); void A();\nvoid Z(); void A();")
    == "2:1: function Z is declared twice"
  expect refusal(parse, "class A \{ A();\nexplicit A(void); }")
    == "2:1: function A::A is declared twice"
  expect refusal(parse, "class A \{ A(); }\nclass A \{\nA(); }") == "2:1: class A is declared twice"
}
