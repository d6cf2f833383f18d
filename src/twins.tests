// The constness of `void F(int) const`, in a listing with these neighbors in its class.
fn beside(neighbors: Str) -> Constness? {
  listing = engine.parse("class A \{ {neighbors}\nvoid F(int) const; }")
  listing.functions.first_where(function => function.line == 2)?.constness
}

test "twins may differ in their results, and in `const` and `&` on their parameters" {
  expect beside("int F(const int& count) noexcept;") == :ignored_twin
}

test "a function that differs in anything else is no twin" {
  neighbor = each(
    "void F(int&) const;",
    "void F(int = 0);",
    "void F(long);",
    "void f(int);",
    "static void F(int);",
    `void F(int); } class B : A {`,
  )
  expect beside(neighbor) == :lone_const
}

test "a `const` twin is kept only if all its twins are hidden" {
  expect beside("hidden void F(int);") == :kept_twin
  expect beside("hidden void F(int); void F(int&&);") == :ignored_twin
}

test "only methods that aren't static are twins" {
  listing = each(
    `class A { static void F(); static void F() const; }`,
    `class A { A(); A() const; }`,
    "void F(); void F() const;",
  )
  expect engine.parse(listing).functions.map(function => function.constness)
    == [:non_const, :lone_const]
}
