import ./script_types
import ./syntax

fn split(script_type: Str) -> List<Text> {
  var input = syntax.scanner(script_type)
  script_types.read(edit input).members
}

test "a leading bar and parentheses are dropped, nested unions flattened and repeats counted once" {
  written = each(
    "B|A",
    "| B | A",
    "((B | A))",
    "(| B | A)",
    "((B)) | (A)",
    "| B | (A | B)",
    "(B | (B | (A))) | A",
    "B | | A",
  )
  expect split(written) == ["B", "A"]
}

test "a union may have just one member" { expect split(each("| A", "A | A", "(A | (A))")) == ["A"] }

test "a member may be any type" {
  member = each(
    "(A | B)[]",
    "Map<A | B, C>",
    `{x: A | B}`,
    "[A | B]",
    `"a | b"`,
    `"("`,
    "readonly A[]",
    "-1",
    "()",
  )
  expect split("{member} | null") == [member, "null"]
  function = each("() => void", "(a: A | B) => A | B", "(a: A) => a is A | B")
  expect split("null | ({function})") == ["null", function]
}

test "a type is no union if its bars are in brackets, or it has `=>` or `is` outside them" {
  written = each(
    "A",
    "(A)",
    "(A | null)[]",
    "((A | null)[])",
    "Array<A | B>",
    `"|"`,
    "() => A | B",
    "A | () => B",
    "(() => A | B)",
    "item is A | B",
    "(|)",
  )
  expect split(written).is_empty()
}
