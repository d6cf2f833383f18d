// The role of `void F(int) const`, in a listing with these neighbors in its class.
fn beside(neighbors: Str) -> TwinRole? {
  listing = engine.parse("class A \{ {neighbors}\nvoid F(int) const; }")
  method = listing.functions.first_where(function => function.line == 2) else panic("it's listed")
  expect method.is_const
  method.twin_role
}

test "twins may differ in their results, and in `const` and `&` on their parameters" {
  expect beside("int F(const int& count) noexcept;") == :ignored
}

test "a function that differs in anything else is no twin" {
  neighbor = each(
    "void F(int&) const;",
    "void F(int = 0);",
    "void F(long);",
    "void f(int);",
    "static void F(int);",
    `void F(int); } class B : A {`,
  )
  expect beside(neighbor) is none
}

test "a `const` twin is kept only if all its twins are hidden" {
  expect beside("hidden void F(int);") == :kept
  expect beside("hidden void F(int); void F(int&&);") == :ignored
}

test "only methods that aren't static are twins" {
  listing = each(
    `class A { static void F(); static void F() const; }`,
    `class A { A(); A() const; }`,
    "void F(); void F() const;",
  )
  expect engine.parse(listing).functions.map(function => (function.is_const, function.twin_role))
    == [(false, none), (true, none)]
}
