import ./helpers { usual_rows }

// Each problem of the declaration, followed by the argument counts that have it.
pub fn problems(declaration: Str, listing: Str, rows: Str = usual_rows) -> List<Text> {
  found = helpers.analyzed("function {declaration};", listing, rows)
  paired = found.pairings[0]
  shown = found.api.functions.map(function => function.signature())
  of(found.api, paired).map((problem, calls) => {
    what = match problem {
      :no_match(reasons) => "no match {reasons.map(((_, reason)) => reason)}"
      :bad_result(function) => "bad result {shown[function]}"
      :tie(best) => "tie of {best.size}"
      :lossy(function) => "lossy {shown[function]}"
      :wrong_overload(it) => "{shown[it.picked]} but {shown[it.better]} {it.advantage}"
    }

    "{what} {calls.map(at => paired.calls[at].call.arguments.size)}"
  })
}

test "a loss counts only in the calls that pass that argument" {
  expect problems(
    "f(a?: number, b?: number, c?: number): void",
    "void F(double = 0, int = 0, double = 0);",
  ) == ["lossy F([double], [int], [double]) [2, 3]"]
  expect problems("f(): void", "int64 F(int = 0);").is_empty()
}

test "a result can be lossy" {
  expect problems("f(): number", "int64 F();") == ["lossy F() [0]"]
}

test "counts that fail in the same way share a finding" {
  declaration = "f(a?: string, b?: string, c?: string): void"
  expect problems(declaration, "") == ["no match [] [0, 1, 2, 3]"]
  expect problems(declaration, "void F(String); void F(Name, int = 0);")
    == ["no match [count, count] [0, 3]", "tie of 2 [1]", "no match [argument(1), count] [2]"]
}
