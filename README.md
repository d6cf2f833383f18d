# bindcheck

A game engine is written in C++, and script authors see it through TypeScript declarations that someone
keeps by hand. The two drift apart. bindcheck compares them, and reports the calls that a script may
make but that would fail, go to the wrong overload or lose information. It also lists the engine's
functions that no script can reach. It's meant for a tools team to run as part of a build.

## Running it

The command takes three files: the script declarations, a listing of the engine's functions, and a table
of the allowed conversions between their types. These commands build it, and run it on the sample:

    stet build
    cd sample
    ../tmp/main game.d.ts engine.h conversions.txt

That prints [sample/report.txt](sample/report.txt), which begins with the problems. Here's one:

    game.d.ts:13: lossy: Sprite.setParam
      example: sprite.setParam("text", 0.5)
      picks Sprite::SetParam(String, int) at cost 3
      value: number -> int can't keep 0.5

It says that line 13 of game.d.ts lets a script pass any number to `setParam`, but the engine function
that gets the call takes an `int`. So the example's 0.5 wouldn't arrive as it was sent.

After the problems, every engine function is listed once. It's **bound** if a declaration that works
leads to it, **hidden** if the listing keeps it from scripts on purpose, and otherwise **unreachable**.
Signatures there leave out `const` and `&`, and put a parameter that has a default in square brackets.

The exit code is 0 if all is well, and 1 if there's a problem or an unreachable function, as in the
sample. It's 2 for a bad command line or input, and 3 if the report couldn't be written.

If the engine's names have prefixes that scripts leave off, give each with `--prefix`, as in
`--prefix A --prefix K2_`.

## Words that this page uses

- A **declaration** is a function, method, constructor or property in the script's file.
- An engine function's **overloads** are the others of the same name.
- A **row** is one line of the conversion table. It lets a script type convert to or from an engine type,
  at a **cost**. A **lossy** row is one that may change the value.
- A **union** is a script type with alternatives, such as `Node | null`. Each of those is a **member**.
- A **quoted type** is a script type that's just one string, such as `"add"`.
- A **call** is one way to use a declaration: a number of arguments, which is its **count**, with one
  member for each. So `follow(target: Node | null, speed?: number)` has four calls, which pass `Node`,
  `null`, `Node, number` and `null, number`. Those with the greatest count are its **full calls**.
- Of the overloads that can take a call, it **goes to** the one whose argument conversions cost least in
  total. It **works** if there's just one such overload, and the script can take its result.
- A declaration is **paired** if all its calls work, and the functions that they go to are then bound.
  Its calls may go to different functions, and a call that's lossy or goes to the wrong overload still
  works.
- A **finding** is one problem in the report. Calls with the same problem share one.

## The findings

| Finding | Meaning |
|-|-|
| missing | No function can take the call, or the script can't take the result of the one that it goes to. An `extends` that doesn't hold in the engine is also missing. |
| ambiguous | Two or more functions share the lowest cost. |
| lossy | An argument or the result goes through a lossy row, the engine may write where the script won't see it, or an object is cut down to its base class. |
| wrong overload | The call goes to the cheapest function, but another would be better in one of the three ways below. |

The examples of a wrong overload all use this table:

    number  ->  int     2 lossy 0.5
    number  ->  Variant 5
    string  ->  Name    0
    string  ->  String  1
    boolean <-> bool    0

**The call loses information, and another overload would lose none.** Here `seek(0.5)` goes to the
cheaper `Seek(int)`, though `Seek(Variant)` would keep the fraction.

    declare function seek(to: number): void;

    void Seek(int to);
    void Seek(Variant to);

**The script can't take the result, and it could take another overload's.** Here `has("text")` goes to
the cheaper `Has(Name)`, which returns nothing.

    declare function has(key: string): boolean;

    void Has(Name key);
    bool Has(String key);

**Leaving out an argument moves the call to another function.** Here `play("text", true)` goes to the
second function, which could take `play("text")` too. But that call goes to the first, which is cheaper.

    declare function play(clip: string, loop?: boolean): void;

    void Play(Name clip);
    void Play(String clip, bool loop = false);

The finding is:

    game.d.ts:1: wrong overload: play with 1 argument
      example: play("text")
      picks Play(Name) at cost 0
      over Play(String, [bool]) at cost 1, which the full call goes to

If `loop` had no default, nothing would be wrong, since only the first function could take the shorter
call. In general, a call is compared with the longer calls that begin with the same members, one count at
a time. It's moved if none of that count works by its own function, and one works by a function that
could still take it. The finding is about the greatest such count.

## The three inputs

The files are UTF-8, with ASCII names, and may have `//` comments. Lines end with LF, CR LF or CR. Text
that can't be read is refused with its line and column, and a file that isn't UTF-8 with just its name.

**The script declarations** are a part of TypeScript's .d.ts format. They have functions, and classes with
`extends`, constructors, methods and properties. Methods and properties may be `static`, properties
`readonly` and parameters optional. Each declaration ends with `;`.

    declare class Sprite {
      visible: boolean;
      moveTo(x: number, y?: number): void;
    }

**The engine listing** is a part of C++'s header format. It has functions, and classes with bases,
constructors and methods, which may be `static` or have default arguments. `hidden` before a function
or a class says that its functions are kept from scripts on purpose. A class may say `using A::F;` if A
is a base, however distant, with a method F.

    class Sprite {
      bool IsVisible() const;
      void SetVisible(bool visible);
      void MoveTo(int x, int y = 0);
      hidden void Dump();
    };

A listing that repeats a function is refused at the repeat's line. A repeat has the same class, kind,
exact name, parameter types and trailing `const`, whatever its parameter names, defaults, result and
`hidden`. As in C++, `const int` repeats `int`, `char* const` repeats `char*`, and `T const&` repeats
`const T&`. But `T`, `T&`, `const T&` and `T&&` all differ, and so do `char*` and `const char*`.

**The conversion table** has a script type, an arrow, an engine type and a whole-number cost in each row.
`->` is for arguments, `<-` for results and `<->` for both. `lossy` may be followed by a value that
wouldn't survive, which the example calls then use. That value can't have an arrow, except in single or
double quotes.

    boolean <-> bool 0
    number  ->  int  2 lossy 0.5

Types are compared by spelling, ignoring spacing, the engine's `const` and `&`, and `volatile` or
`__restrict` after a `*`. So an array needs its own row, and conversions don't chain. Five conversions
need no row, though a row overrides them:

- A type that's spelled the same on both sides costs 0.
- An object, or a pointer to one, costs 1 for each step up to a base class.
- A `void` declaration may ignore any result.
- A `null` argument converts to any pointer at cost 0.
- A quoted type converts as `string` does, both ways.

In example calls, `null` and quoted types always stand for themselves.

An argument is also lossy in three ways that change no cost:

- Its parameter is a writable reference, such as `double&`, `Node* volatile&` or `const char*&`, but
  not `const double&` or `double&&`. That's so whatever its row says. The exception is a script class's
  object that's passed to a reference that isn't to a pointer.
- Its row's engine type points to something `const`, and its parameter points to something that isn't, as
  with `string -> const char* 0` and `Name(char* out)`. Only what the last `*` points to counts. `null`
  and a script class's objects lose nothing this way, and a row without that `const` covers both pointers.
- It's an object that's passed by value as one of its engine class's bases, and no row gives that
  conversion.

## How declarations are paired

- **Names** match whatever their case and underscores, other than leading ones. So `moveTo`, `MoveTo` and
  `move_to` are one name, but `_moveTo` is another. With `--prefix A --prefix K2_`, `Pawn.jump` also
  matches `APawn::K2_Jump`.
- **A property** `x` is read by `GetX` or `IsX`, or by `X` if there's neither. Unless it's `readonly`,
  it's also written by `SetX`. `isOpen` can be written by `SetOpen`.
- **Methods are inherited** on both sides. An inherited declaration is checked again on each script
  subclass where it reaches different engine functions.
- **An engine method shadows** every inherited one that's spelled exactly like it, as in C++, even if
  it's static or hidden. What a subclass also inherits by an unshadowed path stays. `using A::F;` brings
  back every F that A has, and shadows any inherited F that no `using` in that class brings back.
- **Twins** are two methods that aren't static, with the same class, name, parameter types and number
  of defaults, of which just one is `const`. Unless either is hidden, calls ignore the `const` one, which
  is then unreachable. A `const` twin's signature ends in ` const`, and no other does.
- **An `extends`** has to hold in the engine. If the base matches an engine class, the subclass must
  convert, as an argument, to that class or a pointer to it. Otherwise it's missing, which unbinds
  nothing.

## Unions

A type with `|` outside brackets, and no `=>` or `is` outside them, is a union, and each member is
checked separately. A leading `|` and the parentheses around a union or a member are dropped, nested
unions are flattened, and a repeat counts once. `(Node | null)[]` is one type. So is a union that has
any row in the table, as it's spelled and in that direction.

An argument's members, or a setter's, may go to different overloads. If only some members have a
problem, the finding says which:

    game.d.ts:3: missing: follow
      example: follow(null, 1)
      only when target is null
      Follow(Node, [double]) can't take null as argument 1

A result takes the first member that the engine's result converts to without loss, or else the first
that it converts to at all. A `void` member takes only a `void` result.

## Leaving an argument out by `undefined`

A call that ends with `undefined` is checked as the shorter call without it, so these are the same:

    play(clip: string, loop?: boolean): void;
    play(clip: string, loop?: boolean | undefined): void;
    play(clip: string, loop: boolean | undefined): void;

A call that can be made both ways is one call, also for the limit of 10,000. The argument isn't in a
finding's count or example, and `only when` lines treat it as left out.

`undefined` is an ordinary type in a property or a result, and everywhere if the table has any row for it
as an argument. It's also one before an argument that's given, even where the engine has a default. So if
`play` also took `speed?: number`, the last two above would be missing `play("text", undefined, 1)`.

A union with its own row, such as `number | undefined`, is one type, and leaves nothing out.

## Limits

**These inputs are refused.**

- A declaration can't have more than 10,000 calls. The error gives its line.
- The script declarations can't have interfaces, enums, rest or `this` parameters, `name?: string;`,
  `get x()`, `private constructor()`, `abstract` or `f<T>()`.
- The listing can't have fields, operators, destructors, access labels, friends, templates, aliases,
  namespace blocks or macros. Nor can it have `= default`, `= delete`, `class A;`, a `final` class, a
  `virtual` or `private` base, `float m[16]`, a function pointer or `Bits<1 << 8>`.
- In all three files, a first type argument that's negative needs a space, as in `Array< -1 | 1>`.

**These may be misread.**

- A lossy row's value keeps its spacing only inside single or double quotes, and not in backticks.
- Defaults aren't parsed in full. Outside brackets, a number in one can't be followed by a separate word,
  other than an operator such as `and`, so `F(int a = 1 int b)` is refused. But a forgotten comma goes
  unnoticed if the default ends in anything else and the next parameter has none. So
  `F(int a = kMax int b)` is read as having one parameter.
- A trailing underscore doesn't count in a name, so `update` matches both `Update` and `Update_`.
- Any capital may begin a word, even in a name that's all capitals. So `SETUP` is taken for the setter of
  `up`, and with `--prefix A` the class `AABB` also answers to `ABB`.

**These can pass, though a script could fail or lose information.**

- Only the declared types are checked. A script that passes a subclass may reach another overload, or
  have its object cut down.
- Any conversion meets an `extends`, even a lossy one, or one that the called function can't use. Only the
  base that it names is checked, and only if that matches an engine class. So if a row lets
  `Handle extends Node` pass, `Grip extends Handle` can be clean though no Grip converts to a Node.
- Every base counts as public, and an object converts to a base that it has twice. Methods of one name
  from two bases count as overloads, where C++ would call the name ambiguous.
- Repeats go by spelling, so `F(unsigned)` can be bound while `F(unsigned int)` is hidden. Likewise
  `struct Node*` doesn't repeat `Node*`, nor `volatile int` `int`.
- The row `Sprite -> const Node& 1` covers a plain `Node` too, so `Save(Node n)` isn't reported for cutting
  a Sprite down.
- A script class's object isn't lossy when it's passed to a reference such as `Vec3& out`, even if it only
  converts by a row and the engine writes to a copy.

**These are reported, though they may well work.**

- A union's row covers only its very spelling. One for `A | B` doesn't cover `| A | B`,
  `A | B | undefined`, `(A | B)`, `B | A` or the `A | B` in `(A | B) | null`.
- `undefined` can't skip an argument before one that's given, and one row for `undefined` as an argument
  stops it from leaving any out.
- `F(const String&)` and `F(String&&)` are ambiguous, in two lines that read alike. Nor does a `using`
  bring back an overload that differs from the class's own just in `const` or `&`.

**These inputs are slow.** For comparison, an engine of 102,000 functions takes about a second, and a
declaration with 10,000 calls about 15 ms and 4 MB.

- An engine in which every method's name is in several classes takes about twice as long, since each
  name needs a search for what shadows it.
- Each declaration is compared with each overload of its name, so 3,000 of both under one name take about
  2 s and 700 MB. If they all tie, as they do for `null`, they take up to 35 s and 2.3 GB.
- A union result's members are tried again for each call, as far as the first that loses nothing. So
  10,000 calls whose result has 10,000 members, all of them lossy, take up to 40 s.
- Each call is compared with all the longer ones that begin like it, so 9,999 optional parameters take
  about 7 s and 2.5 GB.

## What's proved, and what's tested

The proofs start from what was read from the three files, and are about the rules on this page, with the
limits above. They hold for every run that finishes. Nothing proves that the command never panics or runs
out of memory.

**These things are proved, for every input.**

- **Nothing is skipped.** Every declaration is checked on its own class, and on each subclass that
  inherits it. Classes on which it reaches the same engine functions may share one check. Nothing is
  checked that the script doesn't declare.
- **A declaration is compared with just the functions that it could mean,** its candidates. They're
  those of the right kind and name that the engine class has or inherits, except for ignored twins and
  for shadowed or overridden methods. A property tries its second name, such as `X` in place of `GetX`,
  only if the first finds nothing.
- **A script class stands for the engine class that's spelled like it,** or else for the only one that
  matches.
- **A function is ignored as a twin** just when it's `const`, has a twin, and neither is hidden.
- **Only allowed conversions are used.** A row always decides, and for a quoted type without one, the
  row of `string` does. Otherwise just the built-in rules apply. They count as lossy only for a writable
  reference or an object that's cut down. By them, an object converts only to its own class or a base,
  at the cost of the shortest path.
- **Every choice of members is checked, at every argument count,** and no other call is. A union is kept
  whole just when the table has a row for its very spelling, in that direction. Each call is resolved by
  the types that it passes, as if they had been declared alone.
- **A call that ends with `undefined` is checked as the shorter call,** so it goes to the same function
  as if nothing had been written there. The exceptions are a setter, a union that's kept whole by its
  own row, and a table that has a row for `undefined` as an argument. No argument that's given is
  dropped or moved, and a declaration without `undefined` has just the calls that are written.
- **A paired declaration works for all those calls:** the function isn't hidden, it takes that many
  arguments, and each argument and the result convert.
- **A union result is usable just when a member can take it,** and lossy just when all that can are
  lossy. A `void` member takes only `void`.
- **A call goes to a function only if it's strictly cheaper** than every other that can take the call.
  If several share the lowest cost, the call is ambiguous between all of them, whatever their order.
  A call has no match only if no candidate can take it.
- **A call gets a finding just when it's missing, ambiguous, lossy or goes to the wrong overload.** The
  finding is of that kind, and the overload that it prefers really has the advantage that it gives.
  Writable references, buffers that the engine fills and objects that are cut down count as losses, in
  both kinds of finding. So an argument's member that works never hides that another is lossy, ties or
  fails.
- **Another optional parameter hides no wrong overload.** If a declaration gains some at its end, and has
  the same candidates, each call that went to the wrong overload still gets that kind of finding.
- **Every `extends` is checked,** and just those that fail the check are missing.
- **A listing that's accepted repeats no function,** so none can be bound while its repeat is hidden.
  Working out which parameter types are the same is only tested.
- **Every engine function is put in exactly one of the three lists,** once. It's hidden just when it's
  marked so, and otherwise bound just when a paired declaration has a call that goes to it.
- **Every finding is printed,** with its kind and its declaration's or class's line. So is each list,
  with its title, its count and a row for each of its functions.
- **The exit code can stop a build.** Once the report is written, it's 0 just when no call has a problem,
  no `extends` is missing and every function is bound or hidden, and otherwise 1. A file that's refused
  gives 2, and no report. A write that fails gives 3, unless it's to a closed pipe.

**These things are only tested.**

- Reading the three files is only tested. That includes spelling types, and splitting a union into its
  members and a property into its getter and setter. It also includes that good input isn't refused, and
  that bad input is, such as a declaration with too many calls.
- The proofs take these decisions on trust, so a mistake in one could still give a wrong report:
  - which types are quoted, and which are pointers that take `null`
  - when two names are the same, and where a prefix or Get, Is or Set comes off
  - which arguments lose what the engine writes, by a reference or a pointer, and which objects are cut down
  - whether the engine lacks an `extends`
- The wording of a finding is only tested: its subject, its example call, its `only when` lines, and the
  functions, costs, members and losses in its details. So is which calls share a finding, and which
  overload it names when several are better.
- So is the rest of the report: signatures, the reason beside each listed function, the layout, the totals,
  the findings' order, and that it has nothing more in it.
- Tests check that the report is the same, but for line numbers, for any order of the listing and the
  table, and for each way to declare an argument that may be left out. They also check that a call that can
  be made both with and without `undefined` is counted once.
- A test checks that a closed pipe stops the command at once, with the exit code 141.

## Working on it

`stet prove --thorough` checks the proofs, and `stet test --thorough --scripts` runs the tests.
[NOTES.md](NOTES.md) has the rules that must always hold, and the smaller ones that this page leaves out.

Each module in src/ begins by saying what it's for, and most have their tests beside them. The other tests
are in these places:

- src/cases/ runs the command on whole inputs, with a file for each group of rules.
- src/comparison.tests compares the printed report with a slow model (src/model.tests) on random inputs
  (src/worlds.tests), down to each example call. Those inputs have every kind of declaration, prefixes,
  several bases, `using`, twins, references, pointers to `const`, objects, unions, `null`, `undefined` and
  quoted types.
- src/readers.tests gives the readers random declarations, whole and damaged. src/repeats.tests gives the
  listing's reader functions that are the same in C++ but written differently.
- The scripts in test/ run the built program, mostly on very large inputs.
