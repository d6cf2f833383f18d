import ./helpers

fn found(declarations: Str, listing: Str) -> List<Text> {
  checked = helpers.analyzed(declarations, listing, "", ["U", "K2_"])
  checked.pairings.map(paired => {
    binding = paired.binding
    signatures = binding.candidates.map(id => checked.api.functions[id].signature()).join(" ")
    "{binding.declaration.use.name} {binding.receiver}.{binding.declaration.name}: {signatures}"
  })
}

test "methods, static methods, constructors and free functions are kept apart" {
  expect found(
    `function reset(): void; class A { constructor(); reset(): void; static reset(): void; a(): void; }`,
    `void reset(); class UA { UA(); void K2_Reset(); static void Reset(int); }`,
  )
    == [
      "call .reset: reset()",
      "call A.constructor: UA::UA()",
      "call A.reset: UA::K2_Reset()",
      "call A.reset: UA::Reset(int)",
      "call A.a: ",
    ]
}

test "a property finds its getter and setter" {
  expect found(
    `class A { up: V; readonly open: B; readonly length: N; isLit: B; readonly land: B; }`,
    `
      class A {
        V get_up(); void K2_SetUp(V); void Setup(V);
        B IsOpen(); B Open(); void SetOpen(B);
        N Length(); B IsLit(); void SetLit(B); B Island();
      }
      `,
  )
    == [
      "get A.up: A::get_up()",
      "set A.up: A::K2_SetUp(V)",
      "get A.open: A::IsOpen()",
      "get A.length: A::Length()",
      "get A.isLit: A::IsLit()",
      "set A.isLit: A::SetLit(B)",
      "get A.land: ",
    ]
}

test "an override replaces one overload, by whichever path that's inherited" {
  expect found(
    `class D { f(): void; }`,
    `class A { void F(int); void F(float); } class B : A { void F(int); } class C : A {} class D : C, B {}`,
  ) == ["call D.f: A::F(float) B::F(int)"]
}

test "a method of any kind shadows the inherited ones that are spelled exactly like it" {
  expect found(
    `class C { f(): void; }`,
    `class A { void F(int); void f(int); } class B : A { hidden void F(); } class C : B {}`,
  ) == ["call C.f: A::f(int) B::F()"]
  expect found(
    `class B { f(): void; static g(): void; b(): void; }`,
    `class A { void F(); static void G(); void B(); } class B : A { static void F(); void G(); B(); }`,
  ) == ["call B.f: ", "call B.g: ", "call B.b: A::B()"]
}

test "a `using` brings back what its base has, and shadows the rest" {
  (usings, expected) = each(
    ("using A::F;", "A::F(float) A::F(int)"),
    ("using C::F;", "B::F(int)"),
    ("using A::F; using C::F;", "A::F(float) B::F(int)"),
    ("void F(float); using A::F;", "A::F(int) D::F(float)"),
  )
  bases = `class A { void F(int); void F(float); } class B : A { void F(int); } class C : B {}`
  expect found(`class E { f(): void; }`, "class E : D \{} class D : C \{ {usings} } {bases}")
    == ["call E.f: {expected}"]
}

test "neither of two unrelated bases overrides the other" {
  expect found(
    `class C { f(): void; }`,
    `class A { void F(); } class B { void F(); } class C : A, B {}`,
  ) == ["call C.f: A::F() B::F()"]
}

test "an inherited declaration is bound again only where it reaches something else" {
  expect found(
    `class A { f(): void; } class B extends A {} class C extends B {} class D extends C {} class Ghost extends A {}`,
    `class A { void F(); } class B : A {} class C : B { void F(); } class D : C {}`,
  ) == ["call A.f: A::F()", "call C.f: C::F()", "call Ghost.f: "]
}

test "a script class inherits a constructor, but an engine class doesn't" {
  expect found(`class A { constructor(); } class B extends A {}`, `class A { A(); } class B : A {}`)
    == ["call A.constructor: A::A()", "call B.constructor: "]
}

test "declaring a name again replaces what's inherited" {
  expect found(
    `class A { x: N; } class B extends A { readonly x: N; }`,
    `class A {} class B : A { N GetX(); void SetX(N); }`,
  ) == ["get A.x: ", "set A.x: ", "get B.x: B::GetX()"]
}
