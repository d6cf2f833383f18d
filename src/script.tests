import ./helpers { refusal }

fn described(text: Str) -> List<Text> {
  parse(text).declarations.map(it => {
    types = it.parameters.map(parameter => parameter.script_type.spelled).join(", ")
    "{it.line}: {it.use.name} {it.kind.name} {it.owner}.{it.name}({types}) {it.required} {it.returns.spelled}"
  })
}

test "each kind of declaration is read" {
  text = `
    export declare function wait(done: (ok: boolean) => void,): void;
    /** A picture. */
    declare class Sprite {
      constructor(path?: string);
      moveTo(x: number, y?: number): boolean;
      static load(paths: string[]): Sprite;
      static readonly count: number;
      static: boolean;
    }
    `
  expect described(text) == [
    "1: call free .wait((ok: boolean) => void) 1 void",
    "4: call constructor Sprite.constructor(string) 0 void",
    "5: call method Sprite.moveTo(number, number) 1 boolean",
    "6: call static_method Sprite.load(string[]) 1 Sprite",
    "7: get static_method Sprite.count() 0 number",
    "8: get method Sprite.static() 0 boolean",
    "8: set method Sprite.static(boolean) 1 void",
  ]
}

test "a class may extend one that's declared later" {
  expect parse(`class B extends A {} class A {}`).classes.lineage("B") == ["B", "A"]
}

test "a missing semicolon doesn't make the constructor part of a type" {
  expect refusal(parse, "class A \{ name: string\nconstructor(x: number); }") == "2:1: expected `;`"
}

test "`this` isn't counted as an argument" {
  expect refusal(parse, "function f(this: A): void;") == "1:12: `this` parameters aren't supported"
}

test "a union may have numbers in it" {
  expect described("function f(side: -1|0|0.5): void;") == ["1: call free .f(-1 | 0 | 0.5) 1 void"]
}

test "broken declarations are refused" {
  expect refusal(parse, "let x: number;") == "1:1: expected `class` or `function`"
  expect refusal(parse, "function f(a?: A, b: B): void;")
    == "1:11: a required parameter follows an optional one"
  expect refusal(parse, "function f(...all: A[]): void;")
    == "1:12: rest parameters aren't supported"
  expect refusal(parse, "function f();") == "1:13: expected `:`"
  expect refusal(parse, `class A { f(): void g(): void; }`) == "1:21: expected `;`"
  expect refusal(parse, `class A extends A {}`) == "1:1: class A inherits from itself"
}
