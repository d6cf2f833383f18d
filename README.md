# bindcheck

Pairs a game engine's functions with their handwritten script declarations, and finds the calls that
would fail, pick the wrong overload or lose information.

    stet build
    cd sample
    ../tmp/main game.d.ts engine.h conversions.txt

That prints [sample/report.txt](sample/report.txt). First come the findings, such as:

    game.d.ts:13: wrong overload: Sprite.setParam
      example: sprite.setParam("text", 0.5)
      picks Sprite::SetParam(String, int) at cost 3
      over Sprite::SetParam(String, Variant) at cost 6, which loses nothing

Then every engine function is listed once, as bound, hidden or unreachable.

The exit code is 0 if all is well, 1 if there's a finding or an unreachable function, 2 for a bad
command line or input, and 3 if the report couldn't be written.

## The three inputs

They're UTF-8, with ASCII names, and may have `//` comments. Lines end with LF, CR LF or CR. Text that
can't be read is refused with its line and column, and a file that isn't UTF-8 with just its name. A
declaration with over 10,000 calls is refused with its line.

**The script declarations** are a part of TypeScript's .d.ts format: functions, and classes with
`extends`, constructors, methods and properties. Members may be `static`, properties `readonly` and
parameters optional. Each ends with `;`. There are no interfaces, enums, rest parameters or
`this` parameters.

    declare class Sprite {
      visible: boolean;
      moveTo(x: number, y?: number): void;
    }

**The engine listing** is a part of C++'s header format: functions, and classes with bases,
constructors and methods, which may be `static` or have default arguments. `hidden` before a function
or a class says that its functions are kept from scripts on purpose. A class may say `using A::F;` if A
is a base, however distant, with a method F. There are no fields, operators, destructors, access
labels, friends, templates, aliases, namespace blocks or macros.

    class Sprite {
      bool IsVisible() const;
      void SetVisible(bool visible);
      void MoveTo(int x, int y = 0);
      hidden void Dump();
    };

A listing that repeats a function is refused at the repeat's line. A repeat has the same class, kind,
exact name, parameter types and trailing `const`, whatever its parameter names, defaults, result and
`hidden`. As in C++, `const int` repeats `int`, `char* const` repeats `char*`, and `T const&` repeats
`const T&`. But `T`, `T&`, `const T&` and `T&&` all differ, and so do `char*` and `const char*`.

Defaults aren't parsed in full. Outside brackets, a number in one can't be followed by a separate word,
other than an operator such as `and`, so `F(int a = 1 int b)` is refused. But a forgotten comma goes
unnoticed if the default ends in anything else and the next parameter has none: `F(int a = kMax int b)`
is read as having one parameter.

**The conversion table** has a script type, an arrow, an engine type and a whole-number cost on each
line. `->` is for arguments, `<-` for results and `<->` for both. `lossy` may be followed by a value
that wouldn't survive, which the example calls then use. It can't have an arrow, except in single or
double quotes.

    boolean <-> bool 0
    number  ->  int  2 lossy 0.5

Types are compared by spelling, ignoring spacing, the engine's `const` and `&`, and `volatile` or
`__restrict` after a `*`. So an array needs its own row, and conversions don't chain. Five need no row,
though a row overrides them:

- A type that's spelled the same on both sides costs 0.
- An object, or a pointer to one, costs 1 for each step up to a base class.
- A `void` declaration may ignore any result.
- A `null` argument converts to any pointer at cost 0.
- A quoted type, such as `"add"`, converts as `string` does, both ways.

In example calls, `null` and quoted types always stand for themselves.

An argument is also lossy in three ways that change no cost:

- Its parameter is a writable reference, such as `double&`, `Node* volatile&` or `const char*&`, but
  not `const double&` or `double&&`. That's so whatever its row says. The exception is a script class's
  object that's passed to a reference that isn't to a pointer.
- Its row's engine type points to something `const`, and its parameter points to something that isn't, as
  with `string -> const char* 0` and `Name(char* out)`. Only what the last `*` points to counts. `null`
  and a script class's objects lose nothing this way, and a row without that `const` covers both pointers.
- It's an object that's passed by value as one of its engine class's bases, and no row gives that
  conversion.

## How declarations are paired

- **Names** match whatever their case and inner underscores: `moveTo`, `MoveTo`, `move_to`. With
  `--prefix A --prefix K2_`, `Pawn.jump` also matches `APawn::K2_Jump`. Any capital may begin a word,
  even in a name that's all capitals. So `SETUP` is taken for the setter of `up`, and with `--prefix A`
  the class `AABB` also answers to `ABB`.
- **A property** `x` is read by `GetX` or `IsX`, or by `X` if there's neither. Unless it's `readonly`,
  it's also written by `SetX`. `isOpen` can be written by `SetOpen`.
- **Methods are inherited** on both sides. An inherited declaration is checked again on each script
  subclass where it reaches different engine functions.
- **An engine method shadows** every inherited one that's spelled exactly like it, as in C++, even if
  it's static or hidden. What a subclass also inherits by an unshadowed path stays. `using A::F;` brings
  back every F that A has, and shadows any inherited F that no `using` in that class brings back.
- **Twins** are two methods that aren't static, with the same class, name, parameter types and number
  of defaults, of which just one is `const`. Unless either is hidden, calls ignore the `const` one, which
  is then unreachable. A `const` twin's signature ends in ` const`, and no other does.
- **An `extends`** has to hold in the engine. If the base matches an engine class, the subclass must
  convert, as an argument, to that class or a pointer to it. Otherwise it's missing, which unbinds
  nothing. Only the base that it names is checked, and not that base's own. So if a row lets
  `Handle extends Node` pass, `Grip extends Handle` can be clean though no Grip converts to a Node.
- **Each argument count** that a declaration allows, with each choice of union members for the
  arguments passed, is one call. It goes to the overload whose argument conversions cost least in total.
  The declaration is paired only if all its calls work.

| Finding | Meaning |
|-|-|
| missing | No function can take the call, or the script can't take the cheapest one's result. Or the engine lacks an `extends`. |
| ambiguous | Two or more functions share the lowest cost. |
| lossy | An argument or the result goes through a lossy conversion, the engine may write where the script won't see it, or an object is cut down to its base. |
| wrong overload | The cheapest function is lossy where another is lossless, or has an unusable result where another has a usable one. Or leaving out an optional argument moves the call: at some greater count, none of the calls that begin with its members works by its function, and one works by a function that could still take it. The finding is about the greatest such count. |

## Unions

A type with `|` outside brackets, and no `=>` or `is` outside them, is a union, and each member is
checked separately. A leading `|` and the parentheses around a union or a member are dropped, nested
unions are flattened, and a repeat counts once. `(Node | null)[]` is one type. So is a union that has
any row in the table, as it's spelled and in that direction.

An argument's members, or a setter's, may go to different overloads. An object is still ranked by its
declared class. If only some members have a problem, the finding says which:

    game.d.ts:3: missing: follow
      example: follow(null, 1)
      only when target is null
      Follow(Node, [double]) can't take null as argument 1

A result takes the first member that the engine's result converts to without loss, or else the first
that it converts to at all. A `void` member takes only a `void` result.

## Leaving an argument out by `undefined`

A call that ends with `undefined` is checked as the shorter call without it, so these are the same:

    play(clip: string, loop?: boolean): void;
    play(clip: string, loop?: boolean | undefined): void;
    play(clip: string, loop: boolean | undefined): void;

A call that can be made both ways is one call, also for the limit of 10,000. The argument isn't in a
finding's count or example, and `only when` lines treat it as left out.

`undefined` is still an ordinary type:

- in a property or a result
- everywhere, if the table has any row for it as an argument
- before an argument that's given, even where the engine has a default. So if `play` also took
  `speed?: number`, the last two above would be missing `play("text", undefined, 1)`.

A union with its own row, such as `number | undefined`, is still one type.

## What's proved, and what's tested

The proofs start from what was read from the three files. They hold for every run that finishes:
nothing proves that the command never panics or runs out of memory. A call means one with just the
declared types: passing a subclass in place of one isn't checked.

**Proved**

- **Nothing is skipped.** Every declaration is checked on its own class, and on each subclass that
  inherits it. Classes on which it reaches the same engine functions may share one check. Nothing is
  checked that the script doesn't declare.
- **A declaration is compared with just the functions that it could mean,** its candidates. They're
  those of the right kind and name that the engine class has or inherits, except for ignored twins and
  for shadowed or overridden methods. A property tries its second name, such as `X` in place of `GetX`,
  only if the first finds nothing.
- **A script class stands for the engine class that's spelled like it,** or else for the only one that
  matches.
- **A function is ignored as a twin** just when it's `const`, has a twin, and neither is hidden.
- **Only allowed conversions are used.** A row always decides, and for a quoted type without one, the
  row of `string` does. Otherwise just the built-in rules apply. They count as lossy only for a writable
  reference or an object that's cut down. By them, an object converts only to its own class or a base,
  at the cost of the shortest path.
- **Every choice of members is checked, at every argument count,** and no other call is. A union is kept
  whole just when the table has a row for its very spelling, in that direction. Each call is resolved by
  the types that it passes, as if they had been declared alone.
- **A call that ends with `undefined` is checked as the shorter call,** so it goes to the same function
  as if nothing had been written there. The exceptions are a setter, a union that's kept whole by its
  own row, and a table that has a row for `undefined` as an argument. No argument that's given is
  dropped or moved, and a declaration without `undefined` has just the calls that are written.
- **A paired declaration works for all those calls:** the function isn't hidden, it takes that many
  arguments, and each argument and the result convert.
- **A union result is usable just when a member can take it,** and lossy just when all that can are
  lossy. A `void` member takes only `void`.
- **A call goes to a function only if it's strictly cheaper** than every other that can take the call.
  If several share the lowest cost, the call is ambiguous between all of them, whatever their order.
  A call has no match only if no candidate can take it.
- **A call gets a finding just when it's missing, ambiguous, lossy or goes to the wrong overload.** The
  finding is of that kind, and the overload that it prefers really has the advantage that it gives.
  Writable references, buffers that the engine fills and objects that are cut down count as losses, in
  both kinds of finding. So an argument's member that works never hides that another is lossy, ties or
  fails.
- **Another optional parameter hides no wrong overload.** If a declaration gains some at its end, and has
  the same candidates, each call that went to the wrong overload still gets that kind of finding.
- **Every `extends` is checked,** and just those that fail the check are missing.
- **A listing that's accepted repeats no function,** so none can be bound while its repeat is hidden.
  Working out which parameter types are the same is only tested.
- **Every engine function is put in exactly one of the three lists,** once. It's hidden just when it's
  marked so, and otherwise bound just when a paired declaration has a call that goes to it.
- **Every finding is printed,** with its kind and its declaration's or class's line. So is each list,
  with its title, its count and a row for each of its functions.
- **The exit code can stop a build.** Once the report is written, it's 0 just when no call has a problem,
  no `extends` is missing and every function is bound or hidden, and otherwise 1. A file that's refused
  gives 2, and no report. A write that fails gives 3, unless it's to a closed pipe.

**Only tested**

- Reading the three files, which includes spelling types, and splitting a union into its members and a
  property into its getter and setter. Also that good input isn't refused, and that bad input is, such
  as a declaration with too many calls.
- That a call that can be made both with and without `undefined` is counted once, and that the whole
  report is the same for each way to declare it.
- These decisions, which the proofs take on trust, so that a mistake in one could still give a wrong report:
  - which types are quoted, and which are pointers that take `null`
  - when two names are the same, and where a prefix or Get, Is or Set comes off
  - which arguments lose what the engine writes, by a reference or a pointer, and which objects are cut down
  - whether the engine lacks an `extends`
- The wording of a finding: its subject, its example call, its `only when` lines, and the functions,
  costs, members and losses in its details. Also which calls share a finding, and which overload it
  names when several are better.
- Signatures, the reason beside each listed function, the tables' layout, the totals, the findings'
  order, and that the report has nothing more in it.
- That the whole report is the same for any order of the listing and the table, but for line numbers.
- That a closed pipe stops the command at once, with 141.

Besides examples, the tests compare the printed report with a slow model (src/model.tests) on random
inputs (src/worlds.tests). Those have every kind of declaration, prefixes, several bases, `using`,
twins, references, pointers to `const`, and objects, unions, `null`, `undefined` and quoted types as
arguments and results. Each example call is read back and compared with the model's. The tests also
shuffle the listing's classes, bases and functions and the table's rows, and run an engine of 102,000
functions, which takes about a second. The readers get random declarations, whole and damaged
(src/readers.tests), and the listing's reader gets functions that are the same in C++ but written
differently (src/repeats.tests).

Each declaration is compared with each overload of its name, so 3,000 of both under one name take
about 2 s and 700 MB. A method's name that's in several classes needs a search for what shadows it, so
an engine in which every name is takes about twice as long.

A declaration with 10,000 calls takes about 15 ms and 4 MB. A union result's members are tried again for
each call, as far as the first that loses nothing. So 10,000 calls whose result has 10,000 members, all
of them lossy, take about 40 s. Each call is compared with all the longer ones that begin like it, and
9,999 optional parameters take about 7 s and 2.5 GB.
