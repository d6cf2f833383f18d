// How the text of the listing and the table is read, and when it's refused.
import server/scenarios { CommandResult }
import ../main { refused, run_on }

test "a qualifier after a pointer's `*` doesn't stop it from matching" with scenarios {
  script = `
    declare class Node {}
    declare function follow(target: Node | null): void;
    declare function watch(target: Node): void;
    declare function find(name: string): Node;
    `
  listing = `
    class Node {};
    void Follow(Node* __restrict target);
    void Watch(Node* volatile target);
    void Watch(Node& target);
    Node* __restrict Find(const char* __restrict name);
    `
  rows = `string -> const char* 0`
  stdout = `
    game.d.ts:3: ambiguous: watch
      example: watch(target)
      could be Watch(Node) at cost 0
      could be Watch(Node*) at cost 0

    Bound (2)
      engine.h:5  Find(char*)    find
      engine.h:2  Follow(Node*)  follow

    Hidden (0)

    Unreachable (2)
      engine.h:4  Watch(Node)   ambiguous for watch
      engine.h:3  Watch(Node*)  ambiguous for watch

    0 missing, 1 ambiguous, 0 wrong overload, 0 lossy, 2 unreachable

    `
  expect run_on(script, listing, rows) == CommandResult { exit_code: 1, stdout }
}

test "a free function's result may begin with `struct` or `class`" with scenarios {
  script = `
    declare function root(): Node;
    declare function current(): World;
    declare class Timer {
      reset(): void;
    }
    `
  listing = `
    struct Node* Root();
    class World* Current(void);
    hidden struct Node* Spare();
    struct Timer {
      void Reset();
    };
    `
  rows = `
    Node <- struct Node* 0
    World <- class World* 0
    `
  stdout = `
    Bound (3)
      engine.h:2  Current()       current
      engine.h:1  Root()          root
      engine.h:5  Timer::Reset()  Timer.reset

    Hidden (1)
      engine.h:3  Spare()

    Unreachable (0)

    0 missing, 0 ambiguous, 0 wrong overload, 0 lossy, 0 unreachable

    `
  expect run_on(script, listing, rows) == CommandResult { exit_code: 0, stdout }
}

test "a parameter that follows a default with no comma is refused" with scenarios {
  script = `declare function f(a: number): void;`
  listing = `void F(int a = 1 int b);`
  rows = `number -> int 0`
  expect run_on(script, listing, rows)
    == refused("engine.h:1:18: a number can't be followed by a word")
}

test "a second row after a lossy example is refused" with scenarios {
  script = `declare function f(a: number): void;`
  listing = `
    void F(int a);
    void F(double a);
    `
  rows = `number -> int 2 lossy 0.5 number -> double 0`
  expect run_on(script, listing, rows)
    == refused("conversions.txt:1:34: an example can't have an arrow outside quotes")
}

test "two rows that differ only in a `const` are the same conversion" with scenarios {
  script = `declare function log(text: string): void;`
  listing = `void Log(const char* text);`
  rows = `
    string -> const char* 0
    string <-> char* 1
    `
  expect run_on(script, listing, rows)
    == refused("conversions.txt:2:1: this conversion is listed twice")
}
