import ./helpers

fn report(declarations: Str, listing: Str) -> Report {
  Report.of(helpers.analyzed(declarations, listing), "a.ts", "b.h")
}

test "each unreachable function comes with its reason" {
  text = report(
    "function f(a: number): void; function g(): void; function h(a?: number): void;",
    "void F(double); void F(int); void F();\nvoid G(); void G(int = 0);\nvoid H(); void I(); hidden void J();",
  ).text
  expect text.cut_text("Bound").1 == `
     (1)
      b.h:1  F(double)  f

    Hidden (1)
      b.h:3  J()

    Unreachable (6)
      b.h:1  F()       can't take the arguments of f
      b.h:1  F(int)    another overload is cheaper for f
      b.h:2  G()       ambiguous for g
      b.h:2  G([int])  ambiguous for g
      b.h:3  H()       picked by a declaration that doesn't work: h
      b.h:3  I()       no declaration leads to it

    1 missing, 1 ambiguous, 0 wrong overload, 0 lossy, 6 unreachable

    `
}

test "a report is clean only with no finding and nothing unreachable" {
  expect report("", "").is_clean
  expect report("function f(): void;", "void F(); hidden void G();").is_clean
  expect not report("function f(): void;", "void F(); void G();").is_clean
  expect not report("function f(): number;", "int64 F();").is_clean
}
