// These tests run the real main on a simulated machine. Those here are about its arguments, files
// and streams. Those in cases/ give it whole inputs, with a file for each group of rules.
import server/scenarios { CommandResult, run_command, start_command, write_file }

const sample_script: [u8] = embed "../sample/game.d.ts"
const sample_engine: [u8] = embed "../sample/engine.h"
const sample_table: [u8] = embed "../sample/conversions.txt"
const sample_report: [u8] = embed "../sample/report.txt"
const operands = "game.d.ts engine.h conversions.txt"

fn with_files(declarations: [u8], listing: [u8], rows: [u8], scene: fn()) {
  scenarios.run(main, autostart: false, () => {
    write_file("game.d.ts", declarations)
    write_file("engine.h", listing)
    write_file("conversions.txt", rows)
    scene()
  })
}

fn with_sample(scene: fn()) {
  with_files(sample_script, sample_engine, sample_table, scene)
}

// Runs the command once, on files with these contents.
pub fn run_on(declarations: Str, listing: Str, rows: Str, options: Str = "") -> CommandResult {
  var ending = CommandResult {}
  with_files(declarations, listing, rows, () => { ending = run_command("{operands} {options}") })
  ending
}

pub fn refused(message: Str) -> CommandResult {
  CommandResult { exit_code: 2, stderr: "bindcheck: {message}\n" }
}

test "the sample gives its report" with scenarios {
  with_sample(() => {
    expect run_command(operands)
      == CommandResult { exit_code: 1, stdout: sample_report.utf8_lossy() }
  })
}

test "prefixes come off engine names, and a clean run exits with 0" with scenarios {
  with_sample(() => {
    write_file("game.d.ts", `class Pawn { jump(): void; }`)
    write_file("engine.h", `class APawn { void K2_Jump(); };`)
    expect run_command(operands).exit_code == 1
    expect run_command("{operands} --prefix A --prefix K2_").exit_code == 0

    write_file("engine.h", `class UPawn {}; class APawn {};`)
    expect run_command("{operands} --prefix A --prefix U")
      == refused("the script class Pawn could be APawn or UPawn")
  })
}

test "files from Windows are read" with scenarios {
  with_sample(() => {
    write_file("game.d.ts", "\u{feff}// é\r\nfunction f(a: number): void;\r\n")
    write_file("engine.h", "\u{feff}void F(int);\r\n")
    write_file("conversions.txt", "\u{feff}number -> int 1\r\n\r\n")
    expect run_command(operands).exit_code == 0
  })
}

test "the report is the same however any file ends its lines" with scenarios {
  (name, text) = each(
    ("game.d.ts", sample_script),
    ("engine.h", sample_engine),
    ("conversions.txt", sample_table),
  )
  ending = each("", " // a comment") + each("\n", "\r\n", "\r")
  with_sample(() => {
    write_file(name, text.replace("\n", ending))
    expect run_command(operands)
      == CommandResult { exit_code: 1, stdout: sample_report.utf8_lossy() }
  })
}

test "a comment ends at a lone carriage return" with scenarios {
  with_sample(() => {
    write_file("game.d.ts", "function f(): void;")
    write_file("engine.h", "void F(); // a comment\rvoid G();\n")
    expect run_command(operands).stdout.contains("engine.h:2  G()")
  })
}

test "a bad input is named, and there's no report" with scenarios {
  with_sample(() => {
    write_file("conversions.txt", "\na -> b")
    expect run_command(operands)
      == refused("conversions.txt:2:7: expected a cost from 0 to 9223372036854775807")
    write_file("engine.h", "void F()")
    expect run_command(operands) == refused("engine.h:1:9: expected `;`")
    write_file("game.d.ts", "class")
    expect run_command(operands) == refused("game.d.ts:1:6: expected a name")
    expect run_command("x y z") == refused(`"x": no such file or folder`)
    expect run_command("game.d.ts").exit_code == 2
    expect run_command("--help").stdout.contains("usage")
  })
}

test "a reader that goes away ends the tool with 141" with scenarios {
  with_sample(() => {
    process = start_command(operands)
    process.close_output()
    expect process.wait_for_exit(1m) == 141
  })
}

test "calls go to a getter and not its `const` twin, unless it's hidden" with scenarios {
  with_sample(() => {
    write_file(
      "game.d.ts",
      `
        declare class Node {
          readonly parent: Node;
          readonly root: Node;
        }
        `,
    )
    write_file(
      "engine.h",
      `
        class Node {
          const Node* GetParent() const;
          Node* GetParent();
          hidden Node* GetRoot();
          const Node* GetRoot() const;
        };
        `,
    )
    write_file("conversions.txt", "")
    stdout = `
      Bound (2)
        engine.h:3  Node::GetParent()      get Node.parent
        engine.h:5  Node::GetRoot() const  get Node.root

      Hidden (1)
        engine.h:4  Node::GetRoot()

      Unreachable (1)
        engine.h:2  Node::GetParent() const  calls go to its non-const twin

      0 missing, 0 ambiguous, 0 wrong overload, 0 lossy, 1 unreachable

      `
    expect run_command(operands) == CommandResult { exit_code: 1, stdout }
  })
}

test "a parameter that follows a default with no comma is refused" with scenarios {
  with_sample(() => {
    write_file("game.d.ts", `declare function f(a: number): void;`)
    write_file("engine.h", `void F(int a = 1 int b);`)
    write_file("conversions.txt", `number -> int 0`)
    expect run_command(operands) == refused("engine.h:1:18: a number can't be followed by a word")
  })
}

test "a second row after a lossy example is refused" with scenarios {
  with_sample(() => {
    write_file("game.d.ts", `declare function f(a: number): void;`)
    write_file(
      "engine.h",
      `
        void F(int a);
        void F(double a);
        `,
    )
    write_file("conversions.txt", `number -> int 2 lossy 0.5 number -> double 0`)
    expect run_command(operands)
      == refused("conversions.txt:1:34: an example can't have an arrow outside quotes")
  })
}

test "a function can't be both bound and hidden" with scenarios {
  with_sample(() => {
    write_file("game.d.ts", `declare function quit(): void;`)
    write_file(
      "engine.h",
      `
        void Quit();
        hidden void Quit();
        `,
    )
    write_file(
      "conversions.txt",
      `
        boolean <-> bool 0
        number <-> double 0
        string <-> String 0
        `,
    )
    expect run_command(operands) == refused("engine.h:2:8: function Quit is declared twice")
  })
}

test "a repeat is refused, whatever its names, defaults and result" with scenarios {
  with_sample(() => {
    write_file(
      "game.d.ts",
      `
        declare class Label {
          show(text: string, seconds: number): void;
        }
        `,
    )
    write_file(
      "engine.h",
      `
        class Label {
          void Show(const String& text, double seconds);
          void Show(const String& text);
          bool Show(String const& s, const double t = 1);
        };
        `,
    )
    write_file(
      "conversions.txt",
      `
        boolean <-> bool 0
        number <-> double 0
        string <-> String 0
        `,
    )
    expect run_command(operands) == refused("engine.h:4:3: function Label::Show is declared twice")
  })
}

test "overloads that differ in a reference or a `const` aren't repeats" with scenarios {
  with_sample(() => {
    write_file(
      "game.d.ts",
      `
        declare class Label {
          setText(text: string): void;
          log(text: string): void;
        }
        `,
    )
    write_file(
      "engine.h",
      `
        class Label {
          void SetText(const String& text);
          hidden void SetText(String&& text);
          void Log(const char* text);
          hidden void Log(char* text);
          hidden void Log(const char* text) const;
        };
        `,
    )
    write_file(
      "conversions.txt",
      `
        boolean <-> bool 0
        number <-> double 0
        string <-> String 0
        string -> const char* 0
        `,
    )
    stdout = `
      Bound (2)
        engine.h:4  Label::Log(char*)       Label.log
        engine.h:2  Label::SetText(String)  Label.setText

      Hidden (3)
        engine.h:5  Label::Log(char*)
        engine.h:6  Label::Log(char*) const
        engine.h:3  Label::SetText(String)

      Unreachable (0)

      0 missing, 0 ambiguous, 0 wrong overload, 0 lossy, 0 unreachable

      `
    expect run_command(operands) == CommandResult { exit_code: 0, stdout }
  })
}

test "a qualifier after a pointer's `*` doesn't stop it from matching" with scenarios {
  with_sample(() => {
    write_file(
      "game.d.ts",
      `
        declare class Node {}
        declare function follow(target: Node | null): void;
        declare function watch(target: Node): void;
        declare function find(name: string): Node;
        `,
    )
    write_file(
      "engine.h",
      `
        class Node {};
        void Follow(Node* __restrict target);
        void Watch(Node* volatile target);
        void Watch(Node& target);
        Node* __restrict Find(const char* __restrict name);
        `,
    )
    write_file("conversions.txt", `string -> const char* 0`)
    stdout = `
      game.d.ts:3: ambiguous: watch
        example: watch(target)
        could be Watch(Node) at cost 0
        could be Watch(Node*) at cost 0

      Bound (2)
        engine.h:5  Find(char*)    find
        engine.h:2  Follow(Node*)  follow

      Hidden (0)

      Unreachable (2)
        engine.h:4  Watch(Node)   ambiguous for watch
        engine.h:3  Watch(Node*)  ambiguous for watch

      0 missing, 1 ambiguous, 0 wrong overload, 0 lossy, 2 unreachable

      `
    expect run_command(operands) == CommandResult { exit_code: 1, stdout }
  })
}

test "a free function's result may begin with `struct` or `class`" with scenarios {
  with_sample(() => {
    write_file(
      "game.d.ts",
      `
        declare function root(): Node;
        declare function current(): World;
        declare class Timer {
          reset(): void;
        }
        `,
    )
    write_file(
      "engine.h",
      `
        struct Node* Root();
        class World* Current(void);
        hidden struct Node* Spare();
        struct Timer {
          void Reset();
        };
        `,
    )
    write_file(
      "conversions.txt",
      `
        Node <- struct Node* 0
        World <- class World* 0
        `,
    )
    stdout = `
      Bound (3)
        engine.h:2  Current()       current
        engine.h:1  Root()          root
        engine.h:5  Timer::Reset()  Timer.reset

      Hidden (1)
        engine.h:3  Spare()

      Unreachable (0)

      0 missing, 0 ambiguous, 0 wrong overload, 0 lossy, 0 unreachable

      `
    expect run_command(operands) == CommandResult { exit_code: 0, stdout }
  })
}
