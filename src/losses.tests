import ./findings { Problem }
import ./helpers

// Ways to write a pointer to a `T`, and whether the engine can write through it.
const pointers: List<(Text, Bool)> = [
  ("T*", true),
  ("T* const", true),
  ("T* const&", true),
  ("T*&&", true),
  ("T const*", false),
  ("T const* const", false),
  ("T const* const&", false),
]

test "a write is lost just when the engine can make one, and the row's type wouldn't let it" {
  pointee = each("char", "const char*", "Vec<const int*>", "Fn<int() const>", "my_const")
  (row, row_allows) = each(pointers)
  (parameter, can_write) = each(pointers)
  found = helpers.analyzed(
    "function f(out: string): void;",
    "void F({parameter.replace("T", pointee)} out);",
    "string -> {row.replace("T", pointee)} 0",
  )
  expected: List<Problem> = if can_write and not row_allows { [:lossy(0)] } else { [] }
  expect findings.of(found.api, found.pairings[0]).keys() == expected
}
