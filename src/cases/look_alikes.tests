// Functions that read alike: repeats, twins, and overloads that differ in a `const` or a `&`.
import server/scenarios { CommandResult }
import ../main { refused, run_on }

const lossless_rows = `
  boolean <-> bool 0
  number <-> double 0
  string <-> String 0
  `

test "a function can't be both bound and hidden" with scenarios {
  script = `declare function quit(): void;`
  listing = `
    void Quit();
    hidden void Quit();
    `
  expect run_on(script, listing, lossless_rows)
    == refused("engine.h:2:8: function Quit is declared twice")
}

test "a repeat is refused, whatever its names, defaults and result" with scenarios {
  script = `
    declare class Label {
      show(text: string, seconds: number): void;
    }
    `
  listing = `
    class Label {
      void Show(const String& text, double seconds);
      void Show(const String& text);
      bool Show(String const& s, const double t = 1);
    };
    `
  expect run_on(script, listing, lossless_rows)
    == refused("engine.h:4:3: function Label::Show is declared twice")
}

test "overloads that differ in a reference or a `const` aren't repeats" with scenarios {
  script = `
    declare class Label {
      setText(text: string): void;
      log(text: string): void;
    }
    `
  listing = `
    class Label {
      void SetText(const String& text);
      hidden void SetText(String&& text);
      void Log(const char* text);
      hidden void Log(char* text);
      hidden void Log(const char* text) const;
    };
    `
  rows = "{lossless_rows}\nstring -> const char* 0"
  stdout = `
    Bound (2)
      engine.h:4  Label::Log(char*)       Label.log
      engine.h:2  Label::SetText(String)  Label.setText

    Hidden (3)
      engine.h:5  Label::Log(char*)
      engine.h:6  Label::Log(char*) const
      engine.h:3  Label::SetText(String)

    Unreachable (0)

    0 missing, 0 ambiguous, 0 wrong overload, 0 lossy, 0 unreachable

    `
  expect run_on(script, listing, rows) == CommandResult { exit_code: 0, stdout }
}

test "calls go to a getter and not its `const` twin, unless it's hidden" with scenarios {
  script = `
    declare class Node {
      readonly parent: Node;
      readonly root: Node;
    }
    `
  listing = `
    class Node {
      const Node* GetParent() const;
      Node* GetParent();
      hidden Node* GetRoot();
      const Node* GetRoot() const;
    };
    `
  stdout = `
    Bound (2)
      engine.h:3  Node::GetParent()      get Node.parent
      engine.h:5  Node::GetRoot() const  get Node.root

    Hidden (1)
      engine.h:4  Node::GetRoot()

    Unreachable (1)
      engine.h:2  Node::GetParent() const  calls go to its non-const twin

    0 missing, 0 ambiguous, 0 wrong overload, 0 lossy, 1 unreachable

    `
  expect run_on(script, listing, "") == CommandResult { exit_code: 1, stdout }
}
