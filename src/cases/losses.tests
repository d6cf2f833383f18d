// The ways in which a call can lose information.
import server/scenarios { CommandResult }
import ../main { run_on }
import ./tables { number_rows }

test "a writable reference and an object that's cut down are lossy" with scenarios {
  script = `
    declare class Node {}
    declare class Sprite extends Node {}
    declare function size(out: number): void;
    declare function count(out: number): void;
    declare function save(target: Sprite): void;
    declare function move(target: Sprite, copy: Node, x: number, y: number): void;
    `
  listing = `
    class Node {};
    class Sprite : public Node {};
    void Size(double& out);
    void Count(int& out);
    void Save(Node target);
    void Save(Variant target);
    void Move(Node& target, Node copy, const double& x, double&& y);
    `
  rows = "{number_rows}\nSprite -> Variant 5"
  stdout = `
    game.d.ts:3: lossy: size
      example: size(1)
      picks Size(double) at cost 0
      out: number -> double& can't keep what the engine writes

    game.d.ts:4: lossy: count
      example: count(0.5)
      picks Count(int) at cost 2
      out: number -> int can't keep 0.5
      out: number -> int& can't keep what the engine writes

    game.d.ts:5: wrong overload: save
      example: save(target)
      picks Save(Node) at cost 1
      over Save(Variant) at cost 5, which loses nothing

    game.d.ts:5: lossy: save
      example: save(target)
      picks Save(Node) at cost 1
      target: Sprite -> Node can't keep what Sprite adds

    Bound (4)
      engine.h:4  Count(int)                        count
      engine.h:7  Move(Node, Node, double, double)  move
      engine.h:5  Save(Node)                        save
      engine.h:3  Size(double)                      size

    Hidden (0)

    Unreachable (1)
      engine.h:6  Save(Variant)  another overload is cheaper for save

    0 missing, 0 ambiguous, 1 wrong overload, 3 lossy, 1 unreachable

    `
  expect run_on(script, listing, rows) == CommandResult { exit_code: 1, stdout }
}

test "a row for a pointer to const doesn't vouch for a buffer that the engine fills"
    with scenarios {
  script = `
    declare function name(out: string): void;
    declare function fill(out: string | null): void;
    declare function log(text: string): void;
    declare function send(text: string): void;
    declare function title(): string;
    `
  listing = `
    void Name(char* out);
    void Fill(char* const out);
    void Log(char const* text);
    void Send(wchar_t* text);
    char* Title();
    `
  rows = `
    string <-> const char* 0
    string -> wchar_t* 0
    `
  stdout = `
    game.d.ts:1: lossy: name
      example: name("text")
      picks Name(char*) at cost 0
      out: string -> char* can't keep what the engine writes

    game.d.ts:2: lossy: fill
      example: fill("text")
      only when out is string
      picks Fill(char*) at cost 0
      out: string -> char* can't keep what the engine writes

    Bound (5)
      engine.h:2  Fill(char*)     fill
      engine.h:3  Log(char*)      log
      engine.h:1  Name(char*)     name
      engine.h:4  Send(wchar_t*)  send
      engine.h:5  Title()         title

    Hidden (0)

    Unreachable (0)

    0 missing, 0 ambiguous, 0 wrong overload, 2 lossy, 0 unreachable

    `
  expect run_on(script, listing, rows) == CommandResult { exit_code: 1, stdout }
}

test "each member's losses are reported" with scenarios {
  script = `
    declare class Node {}
    declare class Sprite extends Node {}
    declare function setVar(key: string, value: string | number | boolean): void;
    declare function seek(to: number | bigint): void;
    declare function save(target: Node | Sprite): void;
    `
  listing = `
    class Node {};
    class Sprite : public Node {};
    void SetVar(const String& key, int value);
    void SetVar(const String& key, Variant value);
    void SetVar(const String& key, const String& value);
    void Seek(int to);
    void Save(Node target);
    `
  rows = `
    string -> String 0
    number -> int 2 lossy 0.5
    bigint -> int 1 lossy 4294967296n
    number -> Variant 5
    boolean -> Variant 5
    `
  stdout = `
    game.d.ts:3: wrong overload: setVar
      example: setVar("text", 0.5)
      only when value is number
      picks SetVar(String, int) at cost 2
      over SetVar(String, Variant) at cost 5, which loses nothing

    game.d.ts:3: lossy: setVar
      example: setVar("text", 0.5)
      only when value is number
      picks SetVar(String, int) at cost 2
      value: number -> int can't keep 0.5

    game.d.ts:4: lossy: seek
      example: seek(0.5)
      picks Seek(int) at cost 2
      to: number -> int can't keep 0.5
      to: bigint -> int can't keep 4294967296n

    game.d.ts:5: lossy: save
      example: save(target)
      only when target is Sprite
      picks Save(Node) at cost 1
      target: Sprite -> Node can't keep what Sprite adds

    Bound (5)
      engine.h:7  Save(Node)               save
      engine.h:6  Seek(int)                seek
      engine.h:5  SetVar(String, String)   setVar
      engine.h:4  SetVar(String, Variant)  setVar
      engine.h:3  SetVar(String, int)      setVar

    Hidden (0)

    Unreachable (0)

    0 missing, 0 ambiguous, 1 wrong overload, 3 lossy, 0 unreachable

    `
  expect run_on(script, listing, rows) == CommandResult { exit_code: 1, stdout }
}

test "a buffer loses to a dearer overload, and a lossy row needs no example" with scenarios {
  script = `
    declare function name(out: string): void;
    declare function press(key: string): void;
    `
  listing = `
    void Name(char* out);
    void Name(const String& text);
    void Press(char key);
    `
  rows = `
    string -> const char* 0
    string -> String 1
    string -> char 3 lossy
    `
  stdout = `
    game.d.ts:1: wrong overload: name
      example: name("text")
      picks Name(char*) at cost 0
      over Name(String) at cost 1, which loses nothing

    game.d.ts:1: lossy: name
      example: name("text")
      picks Name(char*) at cost 0
      out: string -> char* can't keep what the engine writes

    game.d.ts:2: lossy: press
      example: press("text")
      picks Press(char) at cost 3
      key: string -> char can't keep every value

    Bound (2)
      engine.h:1  Name(char*)  name
      engine.h:3  Press(char)  press

    Hidden (0)

    Unreachable (1)
      engine.h:2  Name(String)  another overload is cheaper for name

    0 missing, 0 ambiguous, 1 wrong overload, 2 lossy, 1 unreachable

    `
  expect run_on(script, listing, rows) == CommandResult { exit_code: 1, stdout }
}
