// Unions, `null` and quoted types, as arguments and as results.
import server/scenarios { CommandResult }
import ../main { refused, run_on }

test "each member of a union goes to its own overload, and null to a pointer" with scenarios {
  script = `
    declare class Node {
      parent: Node | null;
      getChild(key: | number | (string | number)): Node | null;
    }
    declare function onTick(run: (() => void) | null): void;
    `
  listing = `
    class Node {
      Node* GetParent() const;
      void SetParent(Node* parent);
      Node* GetChild(double index) const;
      Node* GetChild(const String& name) const;
    };
    void OnTick(Callback* run);
    `
  rows = `
    number <-> double 0
    string <-> String 0
    () => void -> Callback* 1
    `
  stdout = `
    Bound (5)
      engine.h:5  Node::GetChild(String)  Node.getChild
      engine.h:4  Node::GetChild(double)  Node.getChild
      engine.h:2  Node::GetParent()       get Node.parent
      engine.h:3  Node::SetParent(Node*)  set Node.parent
      engine.h:7  OnTick(Callback*)       onTick

    Hidden (0)

    Unreachable (0)

    0 missing, 0 ambiguous, 0 wrong overload, 0 lossy, 0 unreachable

    `
  expect run_on(script, listing, rows) == CommandResult { exit_code: 0, stdout }
}

test "null may be missing or ambiguous where another member works" with scenarios {
  script = `
    declare class Node {}
    declare class Sound {}
    declare function follow(target: Node | null, speed?: number): void;
    declare function attach(item: Node | Sound | null): void;
    `
  listing = `
    class Node {};
    class Sound {};
    void Follow(Node& target, double speed = 1);
    void Attach(Node* item);
    void Attach(Sound* item);
    `
  rows = `number <-> double 0`
  stdout = `
    game.d.ts:3: missing: follow
      example: follow(null, 1)
      only when target is null
      Follow(Node, [double]) can't take null as argument 1

    game.d.ts:4: ambiguous: attach
      example: attach(null)
      only when item is null
      could be Attach(Node*) at cost 0
      could be Attach(Sound*) at cost 0

    Bound (0)

    Hidden (0)

    Unreachable (3)
      engine.h:4  Attach(Node*)           picked by a declaration that doesn't work: attach
      engine.h:5  Attach(Sound*)          picked by a declaration that doesn't work: attach
      engine.h:3  Follow(Node, [double])  picked by a declaration that doesn't work: follow

    1 missing, 1 ambiguous, 0 wrong overload, 0 lossy, 3 unreachable

    `
  expect run_on(script, listing, rows) == CommandResult { exit_code: 1, stdout }
}

test "a quoted member converts as a string, or by its own row" with scenarios {
  script = `
    declare class Sprite {
      blend: "add" | "alpha";
      align(side: "left" | "middle" | "right" | "top"): void;
    }
    `
  listing = `
    class Sprite {
      const String& GetBlend() const;
      void SetBlend(const String& mode);
      void Align(Side side);
    };
    `
  rows = `
    string <-> String 0
    "left" -> Side 0
    "right" -> Side 0
    `
  stdout = `
    game.d.ts:3: missing: Sprite.align
      example: sprite.align("middle")
      only when side is "middle" or "top"
      Sprite::Align(Side) can't take "middle" as argument 1

    Bound (2)
      engine.h:2  Sprite::GetBlend()        get Sprite.blend
      engine.h:3  Sprite::SetBlend(String)  set Sprite.blend

    Hidden (0)

    Unreachable (1)
      engine.h:4  Sprite::Align(Side)  picked by a declaration that doesn't work: Sprite.align

    1 missing, 0 ambiguous, 0 wrong overload, 0 lossy, 1 unreachable

    `
  expect run_on(script, listing, rows) == CommandResult { exit_code: 1, stdout }
}

test "a union with a row or in an array is one type, and each problem has its own finding"
    with scenarios {
  script = `
    declare function print(value: number | string): void;
    declare function sum(values: (number | boolean)[]): void;
    declare function mix(a: number | boolean, b: number | boolean): void;
    `
  listing = `
    void Print(Variant value);
    void Print(double value);
    void Sum(double value);
    void Mix(double a, double b);
    void Mix(bool a, bool b);
    `
  rows = `
    number -> double 0
    boolean -> bool 0
    number | string -> Variant 3
    `
  stdout = `
    game.d.ts:2: missing: sum
      example: sum(values)
      Sum(double) can't take (number | boolean)[] as argument 1

    game.d.ts:3: missing: mix
      example: mix(1, true)
      only when a is number
      only when b is boolean
      Mix(bool, bool) can't take number as argument 1
      Mix(double, double) can't take boolean as argument 2

    game.d.ts:3: missing: mix
      example: mix(true, 1)
      only when a is boolean
      only when b is number
      Mix(bool, bool) can't take number as argument 2
      Mix(double, double) can't take boolean as argument 1

    Bound (1)
      engine.h:1  Print(Variant)  print

    Hidden (0)

    Unreachable (4)
      engine.h:5  Mix(bool, bool)      picked by a declaration that doesn't work: mix
      engine.h:4  Mix(double, double)  picked by a declaration that doesn't work: mix
      engine.h:2  Print(double)        can't take the arguments of print
      engine.h:3  Sum(double)          can't take the arguments of sum

    3 missing, 0 ambiguous, 0 wrong overload, 0 lossy, 4 unreachable

    `
  expect run_on(script, listing, rows) == CommandResult { exit_code: 1, stdout }
}

test "a union result takes a member that the engine's result converts to" with scenarios {
  script = `
    declare class Node {}
    declare class Sprite extends Node {}
    declare function id(): number | string;
    declare function size(): void | number;
    declare function find(): Sprite | null;
    `
  listing = `
    class Node {};
    class Sprite : public Node {};
    int64_t Id();
    int64_t Size();
    Node* Find();
    `
  rows = `
    number <- int64_t 0 lossy 9007199254740993
    string <- int64_t 3
    `
  stdout = `
    game.d.ts:4: lossy: size
      example: size()
      picks Size() at cost 0
      the result: number <- int64_t can't keep 9007199254740993

    game.d.ts:5: missing: find
      example: find()
      picks Find() at cost 0
      its result, Node*, doesn't convert to Sprite | null

    Bound (2)
      engine.h:3  Id()    id
      engine.h:4  Size()  size

    Hidden (0)

    Unreachable (1)
      engine.h:5  Find()  picked by a declaration that doesn't work: find

    1 missing, 0 ambiguous, 0 wrong overload, 1 lossy, 1 unreachable

    `
  expect run_on(script, listing, rows) == CommandResult { exit_code: 1, stdout }
}

test "a declaration with over 10,000 calls is refused" with scenarios {
  digit = `"0" | "1" | "2" | "3" | "4" | "5" | "6" | "7" | "8" | "9"`
  script = "declare function fits(a: {digit}, b: {digit}, c: {digit}, d: {digit}): void;\n"
    + "declare function over(a: {digit}, b: {digit}, c: {digit}, d?: {digit}): void;\n"
  listing = `
    void Fits(String a, String b, String c, String d);
    void Over(String a, String b, String c, String d = "");
    `
  rows = `string -> String 0`
  expect run_on(script, listing, rows) == refused("game.d.ts:2: over has more than 10,000 calls")
}
