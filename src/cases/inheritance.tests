// What a class inherits, what it shadows, and when an `extends` holds.
import server/scenarios { CommandResult }
import ../main { refused, run_on }
import ./tables { number_rows, scalar_rows }

test "an `extends` that the engine lacks is missing" with scenarios {
  script = `
    declare class Node {}
    declare class Sprite extends Node {}
    declare class Pawn extends Node {}
    declare class Handle extends Node {}
    declare class Ghost extends Node {}
    declare function follow(target: Node): void;
    `
  listing = `
    class Node {};
    class Sprite {};
    class Actor : public Node {};
    class Pawn : public Actor {};
    class Handle {};
    void Follow(Node* target);
    `
  rows = `Handle -> Node* 1`
  stdout = `
    game.d.ts:2: missing: Sprite extends Node
      example: sprite as Node
      Sprite doesn't convert to the engine's Node

    game.d.ts:5: missing: Ghost extends Node
      example: ghost as Node
      Ghost doesn't convert to the engine's Node

    Bound (1)
      engine.h:6  Follow(Node*)  follow

    Hidden (0)

    Unreachable (0)

    2 missing, 0 ambiguous, 0 wrong overload, 0 lossy, 0 unreachable

    `
  expect run_on(script, listing, rows) == CommandResult { exit_code: 1, stdout }
}

test "a method shadows its base's overloads" with scenarios {
  script = `
    declare class A {}
    declare class B extends A {
      f(x: number): void;
    }
    `
  listing = `
    class A {
      void F(double x);
    };
    class B : public A {
      void F(int x);
    };
    `
  stdout = `
    game.d.ts:3: lossy: B.f
      example: b.f(0.5)
      picks B::F(int) at cost 2
      x: number -> int can't keep 0.5

    Bound (1)
      engine.h:5  B::F(int)  B.f

    Hidden (0)

    Unreachable (1)
      engine.h:2  A::F(double)  no declaration leads to it

    0 missing, 0 ambiguous, 0 wrong overload, 1 lossy, 1 unreachable

    `
  expect run_on(script, listing, number_rows) == CommandResult { exit_code: 1, stdout }
}

test "a `using` brings a base's overloads back" with scenarios {
  script = `
    declare class A {}
    declare class B extends A {
      f(x: number): void;
    }
    `
  listing = `
    class A {
      void F(double x);
    };
    class B : public A {
      using A::F;
      void F(int x);
    };
    `
  stdout = `
    Bound (1)
      engine.h:2  A::F(double)  B.f

    Hidden (0)

    Unreachable (1)
      engine.h:6  B::F(int)  another overload is cheaper for B.f

    0 missing, 0 ambiguous, 0 wrong overload, 0 lossy, 1 unreachable

    `
  expect run_on(script, listing, number_rows) == CommandResult { exit_code: 1, stdout }
}

test "a `using` of a class that isn't a base is refused" with scenarios {
  script = `
    declare class A {}
    declare class B extends A {
      f(x: number): void;
    }
    `
  listing = `
    class A {
      void F(double x);
    };
    class B {
      using A::F;
    };
    `
  expect run_on(script, listing, number_rows) == refused("engine.h:5:3: A isn't a base of B")
}

test "an inherited constructor or method is checked again on each subclass" with scenarios {
  script = `
    declare class Node {
      constructor(name: string);
      update(seconds: number): void;
    }
    declare class Sprite extends Node {}
    declare class Timer extends Node {}
    `
  listing = `
    class Node {
      Node(const String& name);
      virtual void Update(double seconds);
    };
    class Sprite : public Node {
      Sprite(const String& name);
    };
    class Timer : public Node {
      void Update(int seconds);
    };
    `
  stdout = `
    game.d.ts:2: missing: new Timer
      example: new Timer("text")
      the engine has no such constructor

    game.d.ts:3: lossy: Timer.update
      example: timer.update(0.5)
      picks Timer::Update(int) at cost 2
      seconds: number -> int can't keep 0.5

    Bound (4)
      engine.h:2  Node::Node(String)      new Node
      engine.h:3  Node::Update(double)    Node.update
      engine.h:6  Sprite::Sprite(String)  new Sprite
      engine.h:9  Timer::Update(int)      Timer.update

    Hidden (0)

    Unreachable (0)

    1 missing, 0 ambiguous, 0 wrong overload, 1 lossy, 0 unreachable

    `
  expect run_on(script, listing, scalar_rows) == CommandResult { exit_code: 1, stdout }
}
