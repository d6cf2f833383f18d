# Reviews

## 2027-01-08, at 1b3ed16

Three small bugs, all in how types are read or matched. None of them gave exit 0 for a bad binding.

**Tried, with no fault found**

- 3,000 random declarations, spelled with `?`, with `| undefined` and with both. The reports were the same.
- The limit of 10,000 calls against a brute-force count, on 400 declarations, 83 of them at 10,000 or 10,001.
- The sample with 8,000 random edits, and with each file cut short at every byte. There was no panic.
- Comments that are unclosed or hold code, odd defaults, members named like keywords, twins, `using`,
  several bases and inherited constructors.
- A link, pipes, a folder, swapped files, a listing given twice, the report as input, a byte-order mark,
  CR LF, UTF-16 and a full disk.
- 6,000 classes that each inherit up to 800 methods, which took 3 s.

### Bugs, worst first

**1. An object isn't taken by a pointer that has a qualifier after its `*`.** With an empty table:

    declare class Node {}
    declare function follow(target: Node | null): void;

    class Node {};
    void Follow(Node* __restrict target);

This should be clean. README.md says that an object converts to a pointer to its class with no row, and
the program accepts `null` for this very parameter. It exits with 1, lists `Follow` as unreachable, and
reports `missing: follow`, with `Follow(Node*__restrict) can't take Node as argument 1`. `Node* volatile`
does the same. It can also hide a tie: beside `Follow(Node& target)`, `follow(target: Node)` is bound to
that with no finding, where a plain `Node*` is ambiguous.

**2. A type whose first type argument is negative is refused, in all three files.**

    declare function steer(dirs: Array<-1 | 1>): void;

    void Steer(Dirs dirs);

    Array<-1 | 1> -> Dirs 0

This should be clean. It's ordinary TypeScript, README.md says that spacing in a type is ignored, and
with `Array< -1 | 1>` in both places it exits with 0. As written, it exits with 2, and says
``1:35: expected `)` ``. The row alone gives `1:8: expected a type`, though that's just how a finding spells
the type. In the listing, `void Pan(Clamped<-1, 1> to);` gives ``1:17: expected `)` ``.

**3. A free function whose result begins with `struct` or `class` is refused.**

    declare function root(): Node;

    struct Node* Root();

    Node <- struct Node* 0

This should be clean. It's how a C header spells it, and NOTES.md says that a tagged type just needs a
row. A method may have such a result, and so may this function if `extern` comes first. As written, it
exits with 2, and says ``1:12: expected `{` ``.

### Known gaps, for the owner to decide

Each follows from README.md or NOTES.md, and was seen. These report a binding that may well work:

- **Two optional parameters, spelled as a generator does.** `play(clip: string, loop?: boolean | undefined,
  speed?: number | undefined)` is missing against `Play(String, bool = false, double = 1)`, which is then
  unreachable. With 14 such parameters, the whole run is refused. So the last ticket's complaint still holds
  wherever an optional parameter has another after it. This is the open question in NOTES.md. The example
  reads `play("text", loop, 1)`, and only the lines below it say `undefined`.
- **`| undefined` after a union that has a row.** With the row `"a" | "b" -> Mode 0` and `F(Mode = A)`,
  `f(mode?: "a" | "b")` is clean, but `f(mode?: "a" | "b" | undefined)` is missing.
- **One row for `undefined` changes every declaration.** After `undefined <-> Variant 0`,
  `f(a?: number | undefined)` is missing against `F(double = 0)` again.
- **A copy and a move overload tie.** `SetName(const String&)` and `SetName(String&&)` are ambiguous, in two
  lines that read alike.

These exit with 0, though a script could fail or lose information:

- **A row for a `const` type also covers the one that isn't.** `string -> const char* 0` lets a string fill
  `Name(char* out)`. And `Sprite -> const Node& 1` stops `Save(Node n)` from being reported for cutting a
  Sprite down.
- **A script class that only converts by a row.** With `V -> Vec3 0` and no engine class V, passing a V to
  `Pos(Vec3& out)` isn't lossy, though the engine may be writing to a copy.
- **A subclass in place of the declared type.** `save(n: Node)` is clean against `Save(Node n)`, though a
  script may pass a Sprite.
- **An `extends` two steps up.** With `Handle -> Node* 1`, `Grip extends Handle` and `Handle extends Node`
  are clean, though no Grip converts to a Node.
- **A forgotten comma.** `F(double a = kMax double b)` is read as having one parameter.
