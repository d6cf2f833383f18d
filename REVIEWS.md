# Reviews

## 2027-01-08, at 1b3ed16

Three small bugs, all in how types are read or matched. None of them gave exit 0 for a bad binding.

**Tried, with no fault found**

- 3,000 random declarations, spelled with `?`, with `| undefined` and with both. The reports were the same.
- The limit of 10,000 calls against a brute-force count, on 400 declarations, 83 of them at 10,000 or 10,001.
- The sample with 8,000 random edits, and with each file cut short at every byte. There was no panic.
- Comments that are unclosed or hold code, odd defaults, members named like keywords, twins, `using`,
  several bases and inherited constructors.
- A link, pipes, a folder, swapped files, a listing given twice, the report as input, a byte-order mark,
  CR LF, UTF-16 and a full disk.
- 6,000 classes that each inherit up to 800 methods, which took 3 s.

### Bugs, worst first

**1. An object isn't taken by a pointer that has a qualifier after its `*`.** With an empty table:

    declare class Node {}
    declare function follow(target: Node | null): void;

    class Node {};
    void Follow(Node* __restrict target);

This should be clean. README.md says that an object converts to a pointer to its class with no row, and
the program accepts `null` for this very parameter. It exits with 1, lists `Follow` as unreachable, and
reports `missing: follow`, with `Follow(Node*__restrict) can't take Node as argument 1`. `Node* volatile`
does the same. It can also hide a tie: beside `Follow(Node& target)`, `follow(target: Node)` is bound to
that with no finding, where a plain `Node*` is ambiguous.

**2. A type whose first type argument is negative is refused, in all three files.**

    declare function steer(dirs: Array<-1 | 1>): void;

    void Steer(Dirs dirs);

    Array<-1 | 1> -> Dirs 0

This should be clean. It's ordinary TypeScript, README.md says that spacing in a type is ignored, and
with `Array< -1 | 1>` in both places it exits with 0. As written, it exits with 2, and says
``1:35: expected `)` ``. The row alone gives `1:8: expected a type`, though that's just how a finding spells
the type. In the listing, `void Pan(Clamped<-1, 1> to);` gives ``1:17: expected `)` ``.

**3. A free function whose result begins with `struct` or `class` is refused.**

    declare function root(): Node;

    struct Node* Root();

    Node <- struct Node* 0

This should be clean. It's how a C header spells it, and NOTES.md says that a tagged type just needs a
row. A method may have such a result, and so may this function if `extern` comes first. As written, it
exits with 2, and says ``1:12: expected `{` ``.

### Known gaps, for the owner to decide

Each follows from README.md or NOTES.md, and was seen. These report a binding that may well work:

- **Two optional parameters, spelled as a generator does.** `play(clip: string, loop?: boolean | undefined,
  speed?: number | undefined)` is missing against `Play(String, bool = false, double = 1)`, which is then
  unreachable. With 14 such parameters, the whole run is refused. So the last ticket's complaint still holds
  wherever an optional parameter has another after it. This is the open question in NOTES.md. The example
  reads `play("text", loop, 1)`, and only the lines below it say `undefined`.
- **`| undefined` after a union that has a row.** With the row `"a" | "b" -> Mode 0` and `F(Mode = A)`,
  `f(mode?: "a" | "b")` is clean, but `f(mode?: "a" | "b" | undefined)` is missing.
- **One row for `undefined` changes every declaration.** After `undefined <-> Variant 0`,
  `f(a?: number | undefined)` is missing against `F(double = 0)` again.
- **A copy and a move overload tie.** `SetName(const String&)` and `SetName(String&&)` are ambiguous, in two
  lines that read alike.

These exit with 0, though a script could fail or lose information:

- **A row for a `const` type also covers the one that isn't.** `string -> const char* 0` lets a string fill
  `Name(char* out)`. And `Sprite -> const Node& 1` stops `Save(Node n)` from being reported for cutting a
  Sprite down.
- **A script class that only converts by a row.** With `V -> Vec3 0` and no engine class V, passing a V to
  `Pos(Vec3& out)` isn't lossy, though the engine may be writing to a copy.
- **A subclass in place of the declared type.** `save(n: Node)` is clean against `Save(Node n)`, though a
  script may pass a Sprite.
- **An `extends` two steps up.** With `Handle -> Node* 1`, `Grip extends Handle` and `Handle extends Node`
  are clean, though no Grip converts to a Node.
- **A forgotten comma.** `F(double a = kMax double b)` is read as having one parameter.

## 2027-01-08, at 50b03f6

A second review of the same code, which looked where the first didn't. Two small bugs, of which the
first can give exit 0. The first review's bugs and gaps still stand, and aren't repeated.

**Tried, with no fault found**

- 1,500 random C++ parameter lists, against g++: which are writable references, and whether the first
  takes `null`. Also 3,000 lists with random defaults that g++ accepts, for their number of parameters.
- The 24 given cases, each with 100 other spacings and comments. The reports were the same.
- Prefixes on accessors and static properties, the largest cost, and malformed costs.
- Odd command lines, file names that aren't ASCII or UTF-8, and a closed standard output.
- A chain of 1,000 classes (6 s), and 10,000 calls overridden in 300 subclasses (5 s and 700 MB).

### Bugs, worst first

**1. A function that's declared twice is taken for two, so it can be both bound and hidden.** With an
empty table:

    declare function quit(): void;

    void Quit();
    hidden void Quit();

The listing has one function, since C++ lets a prototype be repeated. SPEC.md says that it's listed
exactly once, and NOTES.md that no call is paired with a hidden function. So `quit` should be missing,
or the listing refused, as it is for a repeated class. It exits with 0, and lists `Quit()` under both
Bound and Hidden. A repeated method does the same. Without `hidden`, as when two headers are joined,
`Quit()` is ambiguous with itself, and is listed twice as unreachable. A test in src/engine.tests
expects the two entries, but neither README.md nor NOTES.md gives that rule.

**2. A lossy row's value is changed if it's in backticks.**

    declare function tag(name: string): void;

    void Tag(Name name);

    string -> Name 1 lossy ` padded `

README.md says that the example calls use this value, and with double quotes they do. Here the finding
has ``example: tag(`padded`)``, and says that Name can't keep that, though the spaces were the point.
`` `https://example.com` `` gives ``tag(`https:)``, and `` `café` `` is refused with `unexpected
character`. Outside backticks, `1 - -1` becomes `1--1`, and `a || b` becomes `a | | b`, which no script
can write. The finding's kind and line are right.

### Known gaps, for the owner to decide

Each was seen. These exit with 0, though a call could fail, lose information or go astray:

- **One more optional parameter hides a wrong overload.** With `string -> Name 0` and `string -> String 1`,
  `play(clip: string, loop?: boolean)` is reported against `Play(Name)` and `Play(String, bool = false)`.
  Add `speed?: number` and `Play(String, bool, double)`, and it's clean. `play("text")` still goes to
  `Play(Name)`, but it's only compared with the longest call.
- **An `extends` that's met too easily.** With `H extends Node`, `follow(n: Node)` is clean against
  `Follow(Node*)` if H's only row is `H -> Node* 1 lossy`, or `H -> Node 1`, which `Follow` can't use.
  If Node is no engine class, and has just the row `Node -> NodeId 0`, it's clean against
  `Follow(NodeId)` with no row for H at all.
- **Inheritance that C++ wouldn't allow the call through.** `class C : public A, public B` gets both
  `A::F(double)` and `B::F(String)` as overloads, where g++ calls the name ambiguous without a `using`.
  An object also converts to a base that it has twice, and to one that isn't marked `public`.
- **A trailing underscore doesn't count,** though README.md only says that of inner ones. Beside
  `hidden void Update();`, `update()` is bound to `Update_()`. Without `hidden`, the two tie.

These report or refuse what may well work:

- **A `using` doesn't bring back an overload that differs just in `const` or `&`.** If A has
  `Set(const String&)`, and B has `using A::Set; hidden void Set(String&&);`, then `B.set` is missing.
  In C++ the second doesn't override the first.
- **A leading `|` defeats a union's row.** `"a" | "b" -> Mode 0` doesn't cover `| "a" | "b"`, which is how
  a formatter wraps a long union. The call goes to `F(String)`, and `F(Mode)` is unreachable.
- **Common syntax that's refused, and that README.md doesn't list as left out.** In the listing: `= default`,
  `= delete`, a `final` class, a `virtual` base, `class A;`, `float m[16]`, a function pointer and
  `Bits<1 << 8>`. In the script: `name?: string;`, `get x()`, `private constructor()`, `abstract` and
  `f<T>()`. Each gives exit 2 and its line.

And one is slow:

- **Thousands of overloads that all tie.** 3,000 of `visit(n: T | null)` against 3,000 of `Visit(T*)`, each
  with its own T, take 35 s and 2.3 GB, and print 300 MB. Without `| null` it's 3 s and 660 MB, about as
  README.md says. 500 take 0.4 s.
