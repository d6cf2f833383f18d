import ./engine
import ./helpers { refusal }
import ./script

// The script's Mesh stands for the engine's UMesh, and no script class stands for Object.
fn with_rows(rows: Str) -> Conversions {
  listing = `class Object {} class Node : Object {} class UMesh : Node {}`
  helpers.analyzed(`class Node {} class Mesh {}`, listing, rows, ["U"]).api.conversions
}

fn parameter(written: Str) -> EngineType {
  engine.parse("void F({written});").functions[0].parameters[0]
}

test "a row allows only the direction that its arrow points in" {
  rules = with_rows(`
    // Numbers
    number -> unsigned int 2 lossy -0.5  // drops the sign too
    number <- int64_t 0 lossy

    Array<string><->const std::vector<Name>& 1
    `)
  expect rules.find(:to_engine, "number", "unsigned int")
    == Conversion { cost: 2, is_lossy: true, example: "-0.5" }
  expect rules.find(:to_script, "number", "unsigned int") is none
  expect rules.find(:to_script, "number", "int64_t") == Conversion { cost: 0, is_lossy: true }
  expect rules.find(:to_engine, "number", "int64_t") is none
  expect rules.find(each(Direction.all), "Array<string>", "std::vector<Name>")
    == Conversion { cost: 1 }
}

test "conversions don't chain" {
  expect with_rows("a -> b 1\nb -> c 1").find(:to_engine, "a", "c") is none
}

test "an object converts to its bases, and never to a subclass" {
  rules = with_rows("")
  expect rules.find(:to_engine, "Mesh", "UMesh*")?.cost == 0
  expect rules.find(:to_engine, "Mesh", "Object")?.cost == 2
  expect rules.find(:to_script, "Node", "UMesh*")?.cost == 1
  expect rules.find(:to_engine, "Node", "UMesh*") is none
  expect rules.find(:to_script, "Mesh", "Node*") is none
  expect rules.find(:to_engine, "Node", "Node**") is none
}

test "a copy as a base cuts an object down, unless a row gives that very conversion" {
  rules = with_rows("Mesh -> Node 1\nMesh -> Object* 1\nMesh <- Object 1")
  expect rules.slices("Mesh", parameter("Object"))
  expect not rules.slices("Mesh", parameter(each("const Object&", "Object&")))
  expect not rules.slices("Mesh", parameter(each("Node", "Node*", "UMesh")))
}

test "the same spelling and an ignored result are free, unless a row says otherwise" {
  rules = with_rows("float -> float 1 lossy\nvoid <- Error 0 lossy")
  expect rules.find(:to_script, "float", "float") == Conversion { cost: 0 }
  expect rules.find(:to_engine, "float", "float") == Conversion { cost: 1, is_lossy: true }
  expect rules.find(:to_script, "void", "int") == Conversion { cost: 0 }
  expect rules.find(:to_script, "void", "Error") == Conversion { cost: 0, is_lossy: true }
  expect rules.find(:to_script, "int", "void") is none
}

test "a null argument converts to any pointer for free, unless a row says otherwise" {
  rules = with_rows("null -> Node* 4\nnull -> Variant 5")
  written = each("UMesh*", "char**", "Vec<int>*", "float*__restrict", "int*volatile __restrict")
  pointer = parameter(written).spelled
  expect rules.find(:to_engine, "null", pointer) == Conversion { cost: 0 }
  expect rules.find(:to_script, "null", pointer) is none
  expect rules.find(:to_engine, "null", "Node*") == Conversion { cost: 4 }
  expect rules.find(:to_engine, "null", "Variant") == Conversion { cost: 5 }
  expect rules.find(:to_engine, "null", each("Node", "Vec<Node*>", "Vec<Node*>::Item")) is none
}

test "a quoted type converts as `string` does, unless a row says otherwise" {
  rules = with_rows(`
    string <-> String 1
    string -> Name 2 lossy
    "add" -> Name 0
    `)
  quoted = each(`"add"`, `'alpha'`, `""`, `"a\" | \"b"`)
  expect rules.find(each(Direction.all), quoted, "String") == Conversion { cost: 1 }
  expect rules.find(:to_engine, quoted, "string") == Conversion { cost: 0 }
  expect rules.find(:to_script, quoted, "Name") is none
  expect rules.find(:to_engine, `"add"`, "Name") == Conversion { cost: 0 }
  expect rules.find(:to_engine, `'add'`, "Name") == Conversion { cost: 2, is_lossy: true }
}

test "a type that only begins with a string isn't quoted" {
  other = each(`"add"[]`, `"add" | "alpha"`, `"\\" | "a"`)
  expect with_rows("string -> String 0").find(:to_engine, other, "String") is none
}

fn received(rows: Str, declared: Str, engine_type: Str) -> Text? {
  returns = script.parse("function f(): {declared};").declarations[0].returns
  copy (try with_rows(rows).receive(returns, engine_type)).script_type
}

test "a union result takes its first lossless member, or else its first lossy one" {
  rows = "a <- T 0 lossy\nb <- T 0 lossy\nc <- T 9\nd <- T 0"
  expect received(rows, "x | a | c | d", "T") == "c"
  expect received(rows, "x | b | a", "T") == "b"
  expect received(rows, "x | null", "T") is none
}

test "a `void` member takes only a `void` result" {
  rows = each("", "void <- int 0")
  expect received(rows, "number | void", "void") == "void"
  expect received(rows, "number | void", "int") is none
}

test "a union is one type if it has any row, as it's spelled and in that direction" {
  expect received("Node|null <- Handle 0", "Node | null", "Handle") == "Node | null"
  expect received("Node|null <- Handle 0", "Node | null", "Node*") is none
  row = each("Node|null -> Handle 0", "null|Node <- Handle 0", "(Node|null) <- Handle 0")
  expect received(row, "Node | null", "Node*") == "Node"
}

test "`lossy` before the cost doesn't pass as part of the type" {
  expect refusal(parse, "float -> float lossy 1")
    == "1:16: expected a cost from 0 to 9223372036854775807"
}

test "a broken table is refused" {
  expect refusal(parse, "a = b 1") == "1:3: expected `->`, `<-` or `<->`"
  expect refusal(parse, "a -> b {each("", "-1", "9223372036854775808")}")
    == "1:8: expected a cost from 0 to 9223372036854775807"
  expect refusal(parse, "a -> b 1 losy") == "1:10: expected the end of the line"
  expect refusal(parse, "a -> b 1\n\na <-> b 2") == "3:1: this conversion is listed twice"
}
