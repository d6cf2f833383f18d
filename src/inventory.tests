import ./helpers

test "each function is listed once, however many declarations reach it" {
  found = helpers.analyzed(
    "function a(x?: number): void; function A(): void; function b(): void; function d(): void;",
    "void A(double = 0); hidden void B(); void C(); void D(); void D(int = 0);",
  )
  expect Inventory.of(found) == Inventory { bound: [0], hidden: [1], unreachable: [2, 3, 4] }
}

test "a function that takes only some of a declaration's counts is unreachable" {
  found = helpers.analyzed("function a(x?: number): void;", "void A(double);")
  expect Inventory.of(found) == Inventory { unreachable: [0] }
}
