// When a call goes to the wrong overload. Those that lose information are in losses.tests.
import server/scenarios { CommandResult }
import ../main { run_on }

// A string can go to three types, each dearer than the last.
const competing_rows = `
  boolean -> bool 0
  number -> double 0
  string -> Name 0
  string -> String 1
  string -> Variant 2
  `

test "a shorter call is moved only if none of its full calls works by its function" with scenarios {
  script = `
    declare function play(clip: string, how?: boolean | number): void;
    declare function stop(clip: string, how?: boolean | number): void;
    declare function fade(to: number, how?: boolean | number): void;
    `
  listing = `
    void Play(Name clip);
    void Play(String clip, double speed = 1);
    void Play(String clip, bool loop);
    void Stop(Name clip, double seconds = 0);
    void Stop(String clip, bool now = true);
    void Fade(int to, double seconds = 0);
    void Fade(double to, bool now);
    `
  rows = `
    string -> Name 0
    string -> String 1
    boolean -> bool 0
    number -> double 0
    number -> int 2 lossy 0.5
    `
  stdout = `
    game.d.ts:1: wrong overload: play with 1 argument
      example: play("text")
      picks Play(Name) at cost 0
      over Play(String, [double]) at cost 1, which the full call goes to

    game.d.ts:3: lossy: fade
      example: fade(0.5, 1)
      only when how is number or left out
      picks Fade(int, [double]) at cost 2
      to: number -> int can't keep 0.5

    Bound (7)
      engine.h:7  Fade(double, bool)      fade
      engine.h:6  Fade(int, [double])     fade
      engine.h:1  Play(Name)              play
      engine.h:2  Play(String, [double])  play
      engine.h:3  Play(String, bool)      play
      engine.h:4  Stop(Name, [double])    stop
      engine.h:5  Stop(String, [bool])    stop

    Hidden (0)

    Unreachable (0)

    0 missing, 0 ambiguous, 1 wrong overload, 1 lossy, 0 unreachable

    `
  expect run_on(script, listing, rows) == CommandResult { exit_code: 1, stdout }
}

test "a shorter call is moved by a longer one that isn't the longest" with scenarios {
  script = `
    declare function play(clip: string, loop?: boolean, speed?: number): void;
    declare function seek(clip: string, loop?: boolean, to?: number): void;
    `
  listing = `
    void Play(Name clip);
    void Play(String clip, bool loop = false);
    void Play(String clip, bool loop, double speed);
    void Seek(Name clip);
    void Seek(String clip, bool loop);
    void Seek(String clip, bool loop, double to);
    `
  stdout = `
    game.d.ts:1: wrong overload: play with 1 argument
      example: play("text")
      picks Play(Name) at cost 0
      over Play(String, [bool]) at cost 1, which the call with 2 arguments goes to

    Bound (6)
      engine.h:1  Play(Name)                  play
      engine.h:2  Play(String, [bool])        play
      engine.h:3  Play(String, bool, double)  play
      engine.h:4  Seek(Name)                  seek
      engine.h:5  Seek(String, bool)          seek
      engine.h:6  Seek(String, bool, double)  seek

    Hidden (0)

    Unreachable (0)

    0 missing, 0 ambiguous, 1 wrong overload, 0 lossy, 0 unreachable

    `
  expect run_on(script, listing, competing_rows) == CommandResult { exit_code: 1, stdout }
}

test "a call that's moved at several counts is reported for the greatest" with scenarios {
  script = `declare function stop(clip: string, now?: boolean, fade?: number): void;`
  listing = `
    void Stop(Name clip);
    void Stop(String clip, bool now = false);
    void Stop(Variant clip, bool now = false, double fade = 1);
    `
  stdout = `
    game.d.ts:1: wrong overload: stop with 1 argument
      example: stop("text")
      picks Stop(Name) at cost 0
      over Stop(Variant, [bool], [double]) at cost 2, which the full call goes to

    game.d.ts:1: wrong overload: stop with 2 arguments
      example: stop("text", true)
      picks Stop(String, [bool]) at cost 1
      over Stop(Variant, [bool], [double]) at cost 2, which the full call goes to

    Bound (3)
      engine.h:1  Stop(Name)                       stop
      engine.h:2  Stop(String, [bool])             stop
      engine.h:3  Stop(Variant, [bool], [double])  stop

    Hidden (0)

    Unreachable (0)

    0 missing, 0 ambiguous, 2 wrong overload, 0 lossy, 0 unreachable

    `
  expect run_on(script, listing, competing_rows) == CommandResult { exit_code: 1, stdout }
}

test "a hidden class's method is missing, and an unusable result is the wrong overload"
    with scenarios {
  script = `
    declare class Pool {
      clear(): void;
    }
    declare function has(key: string): boolean;
    `
  listing = `
    hidden class Pool {
      void Clear();
    };
    void Has(Name key);
    bool Has(String key);
    `
  rows = `
    boolean <-> bool 0
    string -> Name 0
    string -> String 1
    `
  stdout = `
    game.d.ts:2: missing: Pool.clear
      example: pool.clear()
      Pool::Clear() is hidden

    game.d.ts:4: wrong overload: has
      example: has("text")
      picks Has(Name) at cost 0
      over Has(String) at cost 1, whose result the script can take

    game.d.ts:4: missing: has
      example: has("text")
      picks Has(Name) at cost 0
      its result, void, doesn't convert to boolean

    Bound (0)

    Hidden (1)
      engine.h:2  Pool::Clear()

    Unreachable (2)
      engine.h:4  Has(Name)    picked by a declaration that doesn't work: has
      engine.h:5  Has(String)  another overload is cheaper for has

    2 missing, 0 ambiguous, 1 wrong overload, 0 lossy, 2 unreachable

    `
  expect run_on(script, listing, rows) == CommandResult { exit_code: 1, stdout }
}
