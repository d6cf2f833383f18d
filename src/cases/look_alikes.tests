// Functions that read alike: repeats, twins, and overloads that differ in a `const` or a `&`.
import server/scenarios { CommandResult }
import ../main { refused, run_on }

const lossless_rows = `
  boolean <-> bool 0
  number <-> double 0
  string <-> String 0
  `

test "a function can't be both bound and hidden" with scenarios {
  script = `declare function quit(): void;`
  listing = `
    void Quit();
    hidden void Quit();
    `
  expect run_on(script, listing, lossless_rows)
    == refused("engine.h:2:8: function Quit is declared twice")
}

test "a repeat is refused, whatever its names, defaults and result" with scenarios {
  script = `
    declare class Label {
      show(text: string, seconds: number): void;
    }
    `
  listing = `
    class Label {
      void Show(const String& text, double seconds);
      void Show(const String& text);
      bool Show(String const& s, const double t = 1);
    };
    `
  expect run_on(script, listing, lossless_rows)
    == refused("engine.h:4:3: function Label::Show is declared twice")
}

test "overloads that differ in a reference or a `const` aren't repeats" with scenarios {
  script = `
    declare class Label {
      setText(text: string): void;
      log(text: string): void;
    }
    `
  listing = `
    class Label {
      void SetText(const String& text);
      hidden void SetText(String&& text);
      void Log(const char* text);
      hidden void Log(char* text);
      hidden void Log(const char* text) const;
    };
    `
  rows = "{lossless_rows}\nstring -> const char* 0"
  stdout = `
    Bound (2)
      engine.h:4  Label::Log(char*)       Label.log
      engine.h:2  Label::SetText(String)  Label.setText

    Hidden (3)
      engine.h:5  Label::Log(char*)
      engine.h:6  Label::Log(char*) const
      engine.h:3  Label::SetText(String)

    Unreachable (0)

    0 missing, 0 ambiguous, 0 wrong overload, 0 lossy, 0 unreachable

    `
  expect run_on(script, listing, rows) == CommandResult { exit_code: 0, stdout }
}

test "calls go to a getter and not its `const` twin, unless it's hidden" with scenarios {
  script = `
    declare class Node {
      readonly parent: Node;
      readonly root: Node;
    }
    `
  listing = `
    class Node {
      const Node* GetParent() const;
      Node* GetParent();
      hidden Node* GetRoot();
      const Node* GetRoot() const;
    };
    `
  stdout = `
    Bound (2)
      engine.h:3  Node::GetParent()      get Node.parent
      engine.h:5  Node::GetRoot() const  get Node.root

    Hidden (1)
      engine.h:4  Node::GetRoot()

    Unreachable (1)
      engine.h:2  Node::GetParent() const  calls go to its non-const twin

    0 missing, 0 ambiguous, 0 wrong overload, 0 lossy, 1 unreachable

    `
  expect run_on(script, listing, "") == CommandResult { exit_code: 1, stdout }
}

test "overloads that differ only in pointing to const tie, and are listed in file order"
    with scenarios {
  script = `
    declare function log(text: string): void;
    declare function put(text: string): void;
    `
  listing = `
    void Log(char* text);
    void Log(const char* text);
    void Put(const char* text);
    void Put(char* text);
    `
  rows = `string -> const char* 0`
  stdout = `
    game.d.ts:1: ambiguous: log
      example: log("text")
      could be Log(char*) at cost 0
      could be Log(char*) at cost 0

    game.d.ts:2: ambiguous: put
      example: put("text")
      could be Put(char*) at cost 0
      could be Put(char*) at cost 0

    Bound (0)

    Hidden (0)

    Unreachable (4)
      engine.h:1  Log(char*)  ambiguous for log
      engine.h:2  Log(char*)  ambiguous for log
      engine.h:3  Put(char*)  ambiguous for put
      engine.h:4  Put(char*)  ambiguous for put

    0 missing, 2 ambiguous, 0 wrong overload, 0 lossy, 4 unreachable

    `
  expect run_on(script, listing, rows) == CommandResult { exit_code: 1, stdout }
}
