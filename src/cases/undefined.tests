// Where `undefined` leaves an argument out, and where it's an ordinary type.
import server/scenarios { CommandResult }
import ../main { run_on }
import ./tables { scalar_rows }

test "undefined leaves out an argument of a method or a constructor" with scenarios {
  script = `
    declare class Sprite {
      constructor(name: string | undefined);
      play(clip: string, loop?: boolean | undefined): void;
    }
    `
  listing = `
    class Sprite {
      Sprite();
      Sprite(const String& name);
      void Play(const String& clip, bool loop = false);
    };
    `
  stdout = `
    Bound (3)
      engine.h:4  Sprite::Play(String, [bool])  Sprite.play
      engine.h:2  Sprite::Sprite()              new Sprite
      engine.h:3  Sprite::Sprite(String)        new Sprite

    Hidden (0)

    Unreachable (0)

    0 missing, 0 ambiguous, 0 wrong overload, 0 lossy, 0 unreachable

    `
  expect run_on(script, listing, scalar_rows) == CommandResult { exit_code: 0, stdout }
}

test "a function has to take the call that undefined leaves shorter" with scenarios {
  script = `declare function fade(layer: string, seconds: undefined | number): void;`
  listing = `void Fade(const String& layer, double seconds);`
  stdout = `
    game.d.ts:1: missing: fade with 1 argument
      example: fade("text")
      Fade(String, double) can't take 1 argument

    Bound (0)

    Hidden (0)

    Unreachable (1)
      engine.h:1  Fade(String, double)  picked by a declaration that doesn't work: fade

    1 missing, 0 ambiguous, 0 wrong overload, 0 lossy, 1 unreachable

    `
  expect run_on(script, listing, scalar_rows) == CommandResult { exit_code: 1, stdout }
}

test "an argument that undefined leaves out is named as left out" with scenarios {
  script = `declare function spawn(count: number, at: boolean | string | undefined): void;`
  listing = `
    void Spawn(int count, bool atRandom = false);
    void Spawn(double count, const String& marker);
    `
  stdout = `
    game.d.ts:1: lossy: spawn
      example: spawn(0.5, true)
      only when at is boolean or left out
      picks Spawn(int, [bool]) at cost 2
      count: number -> int can't keep 0.5

    Bound (2)
      engine.h:2  Spawn(double, String)  spawn
      engine.h:1  Spawn(int, [bool])     spawn

    Hidden (0)

    Unreachable (0)

    0 missing, 0 ambiguous, 0 wrong overload, 1 lossy, 0 unreachable

    `
  expect run_on(script, listing, scalar_rows) == CommandResult { exit_code: 1, stdout }
}

test "undefined isn't in a count, an example or an `only when` line" with scenarios {
  script = `
    declare function zoom(steps?: number | undefined): void;
    declare function seek(to: number | string | undefined): void;
    `
  listing = `
    void Zoom(int steps = 1);
    void Seek(int frame = 0);
    void Seek(const String& marker);
    `
  stdout = `
    game.d.ts:1: lossy: zoom with 1 argument
      example: zoom(0.5)
      picks Zoom([int]) at cost 2
      steps: number -> int can't keep 0.5

    game.d.ts:2: lossy: seek with 1 argument
      example: seek(0.5)
      only when to is number
      picks Seek([int]) at cost 2
      to: number -> int can't keep 0.5

    Bound (3)
      engine.h:3  Seek(String)  seek
      engine.h:2  Seek([int])   seek
      engine.h:1  Zoom([int])   zoom

    Hidden (0)

    Unreachable (0)

    0 missing, 0 ambiguous, 0 wrong overload, 2 lossy, 0 unreachable

    `
  expect run_on(script, listing, scalar_rows) == CommandResult { exit_code: 1, stdout }
}

test "leaving an argument out by undefined can move the call" with scenarios {
  script = `declare function emit(name: string, delay: number | undefined): void;`
  listing = `
    void Emit(const String& name);
    void Emit(StringHash name, double delay = 0);
    `
  rows = "{scalar_rows}\nstring -> StringHash 1"
  stdout = `
    game.d.ts:1: wrong overload: emit with 1 argument
      example: emit("text")
      picks Emit(String) at cost 0
      over Emit(StringHash, [double]) at cost 1, which the full call goes to

    Bound (2)
      engine.h:1  Emit(String)                emit
      engine.h:2  Emit(StringHash, [double])  emit

    Hidden (0)

    Unreachable (0)

    0 missing, 0 ambiguous, 1 wrong overload, 0 lossy, 0 unreachable

    `
  expect run_on(script, listing, rows) == CommandResult { exit_code: 1, stdout }
}

test "undefined is an ordinary type if it has a row" with scenarios {
  script = `
    declare function store(value: number | undefined): void;
    declare function wait(seconds?: number | undefined): void;
    `
  listing = `
    void Store();
    void Store(double value);
    void Store(Nothing value);
    void Wait(double seconds = 0);
    `
  rows = "{scalar_rows}\nundefined -> Nothing 0"
  stdout = `
    game.d.ts:2: missing: wait with 1 argument
      example: wait(seconds)
      only when seconds is undefined
      Wait([double]) can't take undefined as argument 1

    Bound (2)
      engine.h:3  Store(Nothing)  store
      engine.h:2  Store(double)   store

    Hidden (0)

    Unreachable (2)
      engine.h:1  Store()         can't take the arguments of store
      engine.h:4  Wait([double])  picked by a declaration that doesn't work: wait

    1 missing, 0 ambiguous, 0 wrong overload, 0 lossy, 2 unreachable

    `
  expect run_on(script, listing, rows) == CommandResult { exit_code: 1, stdout }
}

test "a union with undefined is one type if it has a row" with scenarios {
  script = `declare function limit(fps: number | undefined): void;`
  listing = `void Limit(Optional<double> fps);`
  rows = "{scalar_rows}\nnumber | undefined -> Optional<double> 0"
  stdout = `
    Bound (1)
      engine.h:1  Limit(Optional<double>)  limit

    Hidden (0)

    Unreachable (0)

    0 missing, 0 ambiguous, 0 wrong overload, 0 lossy, 0 unreachable

    `
  expect run_on(script, listing, rows) == CommandResult { exit_code: 0, stdout }
}

test "undefined is an ordinary type in a property or a result" with scenarios {
  script = `
    declare class Label {
      text: string | undefined;
      find(word: string): number | undefined;
    }
    `
  listing = `
    class Label {
      const String& GetText() const;
      void SetText(const String& text = "");
      double Find(const String& word) const;
    };
    `
  stdout = `
    game.d.ts:2: missing: set Label.text
      example: label.text = value
      only when value is undefined
      Label::SetText([String]) can't take undefined as argument 1

    Bound (2)
      engine.h:4  Label::Find(String)  Label.find
      engine.h:2  Label::GetText()     get Label.text

    Hidden (0)

    Unreachable (1)
      engine.h:3  Label::SetText([String])  picked by a declaration that doesn't work: set Label.text

    1 missing, 0 ambiguous, 0 wrong overload, 0 lossy, 1 unreachable

    `
  expect run_on(script, listing, scalar_rows) == CommandResult { exit_code: 1, stdout }
}

test "undefined before a given argument doesn't take the engine's default" with scenarios {
  script = `
    declare function play(clip: string, loop: boolean | undefined, speed?: number): void;
    `
  listing = `void Play(const String& clip, bool loop = false, double speed = 1);`
  stdout = `
    game.d.ts:1: missing: play with 3 arguments
      example: play("text", loop, 1)
      only when loop is undefined
      Play(String, [bool], [double]) can't take undefined as argument 2

    Bound (0)

    Hidden (0)

    Unreachable (1)
      engine.h:1  Play(String, [bool], [double])  picked by a declaration that doesn't work: play

    1 missing, 0 ambiguous, 0 wrong overload, 0 lossy, 1 unreachable

    `
  expect run_on(script, listing, scalar_rows) == CommandResult { exit_code: 1, stdout }
}
