import ./helpers { usual_rows }

fn told(declarations: Str, listing: Str, rows: Str = usual_rows) -> List<Text> {
  found = helpers.analyzed(declarations, listing, rows)
  found.pairings.flat_map(paired => of(found.api, paired)).map(message => {
    "{message.category.label}: {message.subject} | {message.example} | {message.details.join(" | ")}"
  })
}

test "each kind of declaration has its own kind of example" {
  expect told(
    `
      function log(text: string, tint: Color): void;
      class Box { constructor(open: boolean); static count(): number; size: number; }
      class Ghost { fade(): void; }
      `,
    `class Box {}`,
  )
    == [
      `missing: log | log("text", tint) | the engine has no such function`,
      "missing: new Box | new Box(true) | the engine has no such constructor",
      "missing: Box.count | Box.count() | the engine has no such static method",
      "missing: get Box.size | box.size | the engine has no such getter",
      "missing: set Box.size | box.size = 1 | the engine has no such setter",
      "missing: Ghost.fade | ghost.fade() | no engine class matches Ghost",
    ]
}

test "a lossy example passes the values that would be changed" {
  expect told("function f(a: number, b: number, c: string): number;", "int64 F(double, int, char);")
    == [
      `lossy: f | f(1, 2.5, "text") | picks F(double, int, char) at cost 5`
        + " | b: number -> int can't keep 2.5 | c: string -> char can't keep every value"
        + " | the result: number <- int64 can't keep 9007199254740993",
    ]
}

test "only a script class's object keeps what's written to it, and not through a pointer" {
  expect told(
    `class Node {} class Vec {} function f(a: Node, b: Vec, c: Node, d: Color): void;`,
    `class Node {} void F(Node&, Vec&, Node*&, Color&, double& unused = spare);`,
  )
    == [
      "lossy: f | f(a, b, c, d) | picks F(Node, Vec, Node*, Color, [double]) at cost 0"
        + " | c: Node -> Node*& can't keep what the engine writes"
        + " | d: Color -> Color& can't keep what the engine writes",
    ]
}

test "a missing call says why each candidate was passed over" {
  expect told("function f(a?: string): void;", "void F(); hidden void F(String); void F(int);") == [
    `missing: f with 1 argument | f("text") | F() can't take 1 argument | F(String) is hidden`
      + " | F(int) can't take string as argument 1",
  ]
}

test "an unusable result is missing, and names an overload that would do" {
  expect told("function f(a: number): boolean;", "void F(double); bool F(Variant);") == [
    "wrong overload: f | f(1) | picks F(double) at cost 0"
      + " | over F(Variant) at cost 5, whose result the script can take",
    "missing: f | f(1) | picks F(double) at cost 0 | its result, void, doesn't convert to boolean",
  ]
}

test "counts that tie between the same functions share a finding, whatever they cost" {
  expect told(
    "function f(a: number, b?: number): void;",
    "void F(int, int = 0); void F(const int&, int = 1);",
  )
    == [
      "ambiguous: f | f(1, 1) | could be F(int, [int]) at cost 4 | could be F(int, [int]) at cost 4",
    ]
}

test "null and a quoted type stand for themselves, even where a row has an example" {
  rows = usual_rows + `string -> Letter 3 lossy "ab"`
  expect told(`function f(a: "add", b: null, c: null): void;`, "void F(Letter, Id, Node*&);", rows)
    == [
      `lossy: f | f("add", null, null) | picks F(Letter, Id, Node*) at cost 4`
        + ` | a: "add" -> Letter can't keep "ab" | b: null -> Id can't keep 0`
        + " | c: null -> Node*& can't keep what the engine writes",
    ]
}

test "members are named in the order that they're written, and only if some are passed" {
  expect told(
    "function f(a: X | Y | Z | number, b?: X | number): void;",
    "void F(double, double = 0);",
  )
    == [
      "missing: f | f(a, b) | only when a is X or Y or Z | F(double, [double]) can't take X as argument 1",
      "missing: f with 2 arguments | f(1, b) | only when a is number | only when b is X"
        + " | F(double, [double]) can't take X as argument 2",
    ]
  expect told("function f(a?: number | string): void;", "void F(double); void F(String);") == [
    "missing: f with 0 arguments | f() | F(String) can't take 0 arguments | F(double) can't take 0 arguments",
  ]
}

test "a setter's parameter is called value" {
  expect told(`class A { x: number | null; }`, `class A { double GetX(); void SetX(double); }`) == [
    "missing: set A.x | a.x = null | only when value is null | A::SetX(double) can't take null as argument 1",
  ]
}

test "a lossy finding gives each loss of its calls once, by argument and then by member" {
  expect told(
    `function f(a: "x" | string, b?: number | null): number | null;`,
    "int64 F(char&, int = 0); double F(String, Node*);",
  )
    == [
      `lossy: f | f("x", 2.5) | only when b is number or left out`
        + " | picks F(char, [int]) at cost 5"
        + ` | a: "x" -> char can't keep every value`
        + ` | a: "x" -> char& can't keep what the engine writes`
        + " | a: string -> char can't keep every value"
        + " | a: string -> char& can't keep what the engine writes"
        + " | b: number -> int can't keep 2.5"
        + " | the result: number <- int64 can't keep 9007199254740993",
    ]
}

// The first call that goes to F(T, T) passes Y as b, and only a later one passes X.
test "losses follow the members as they're written, and not as they're first passed" {
  expect told(
    `class X {} class Y {} function f(a: X | Y, b: X | Y): void;`,
    `class T {} class X : T {} class Y : T {} void F(X*, X*); void F(T, T);`,
  )
    == [
      "lossy: f | f(a, b) | picks F(T, T) at cost 2"
        + " | a: X -> T can't keep what X adds | a: Y -> T can't keep what Y adds"
        + " | b: X -> T can't keep what X adds | b: Y -> T can't keep what Y adds",
    ]
}

test "the ways to declare an argument that may be left out have the same findings" {
  last = each(
    "b?: number",
    "b?: number | undefined",
    "b: number | undefined",
    "b?: number, c?: undefined",
  )
  declaration = "function f(a: string, {last}): void;"
  expect told(declaration, "void F(String, int = 0);") == [
    `lossy: f with 2 arguments | f("text", 2.5) | picks F(String, [int]) at cost 2`
      + " | b: number -> int can't keep 2.5",
  ]
  expect told(declaration, "") == [`missing: f | f("text", 1) | the engine has no such function`]
  expect told(declaration, "void F(String); void F(char, double = 0);")[0]
    == `wrong overload: f with 1 argument | f("text") | picks F(String) at cost 0`
      + " | over F(char, [double]) at cost 3, which the full call goes to"
}

test "undefined before a given argument is a member, which no default or shorter function takes" {
  expect told(
    "function f(a: number | undefined, b: string | undefined): void;",
    "void F(double = 0, String = x); void F(Name);",
  )
    == [
      `missing: f with 2 arguments | f(a, "text") | only when a is undefined`
        + " | F(Name) can't take 2 arguments | F([double], [String]) can't take undefined as argument 1",
    ]
}

test "undefined is a member only in a finding with a call that gives a later argument" {
  declaration = "function f(a?: number | undefined, b?: string): void;"
  expect told(declaration, "void F(); void F(int);")[0]
    == "lossy: f with 1 argument | f(2.5) | picks F(int) at cost 2 | a: number -> int can't keep 2.5"
  expect told(declaration, "void F(int = 0, String = x);")[0]
    == `lossy: f with 1 or 2 arguments | f(2.5, "text") | only when a is number`
      + " | picks F([int], [String]) at cost 2 | a: number -> int can't keep 2.5"
}

test "the subject has no counts if all that a call can have are in the finding" {
  expect told("function f(a?: X, b?: undefined, c?: Y): void;", "")
    == ["missing: f | f(a, b, c) | the engine has no such function"]
}

test "a buffer loses a quoted type as it does a string, but not null or an object" {
  expect told(
    `class Node {} function f(a: "x", b: null, c: Node, d: string): void;`,
    `class Node {} void F(char* const&, char*, Node*, char*&);`,
    "string -> const char* 4\nnull -> const char* 4\nNode -> const Node* 0",
  )
    == [
      `lossy: f | f("x", null, c, "text") | picks F(char*, char*, Node*, char*) at cost 12`
        + ` | a: "x" -> char* can't keep what the engine writes`
        + " | d: string -> char*& can't keep what the engine writes",
    ]
}

test "overloads that differ only in what they point to give the same finding in either order" {
  rivals = each(
    "void F(char*, double); void F(const char*, double);",
    "void F(const char*, double); void F(char*, double);",
  )
  rows = usual_rows + `
    string -> Label 0
    null -> Label 0
    string -> const char* 4
    null -> const char* 4
    `
  declaration = "function f(a: string | null, b: number): void;"
  expect told(declaration, "void F(Label, int); {rivals}", rows)[0]
    == `wrong overload: f | f("text", 2.5) | picks F(Label, int) at cost 2`
      + " | over F(char*, double) at cost 4, which loses nothing"
}
