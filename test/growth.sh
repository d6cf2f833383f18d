#!/bin/sh
# Grows the input in one way at a time. Each run takes about a second or less, and would take
# minutes if its work went by the square of what grows.
set -eu

# Prints the text so many times, with the line's number in place of each #.
repeat() {
  awk -v count="$1" -v text="$2" 'BEGIN {
    parts = split(text, part, "#")
    for (n = 1; n <= count; n++) {
      line = part[1]
      for (p = 2; p <= parts; p++) line = line n part[p]
      print line
    }
  }'
}

expect_line() {
  code=0
  timeout 30 "$PROGRAM" script engine table > out || code=$?
  if [ "$code" -gt 1 ] || ! grep -qxF "$2" out; then
    echo "many $1: expected '$2' within 30 s, and it ended with $code"
    exit 1
  fi
}

: > table
repeat 20 'function f(a: T#): void;' > script
repeat 100000 'void F(T#);' > engine
expect_line 'engine overloads' 'Bound (20)'

repeat 100000 'function f(a: T#): void;' > script
echo 'void F(T1);' > engine
expect_line 'script overloads' '99999 missing, 0 ambiguous, 0 wrong overload, 0 lossy, 0 unreachable'

{ echo 'class A {'; repeat 100000 'f#(): void;'; echo '} class B extends A {}'; } > script
{ echo 'class A {'; repeat 100000 'void F#(int = 1 << #, int = 0);'; echo '} class B : A {}'; } > engine
expect_line methods 'Bound (100000)'

{ echo 'class A { f(): void; }'; repeat 100000 'class C# extends A {}'; } > script
{ echo 'class A { void F(); }'; repeat 100000 'class C# : A { void F(); }'; } > engine
expect_line subclasses 'Bound (100001)'

# The comments make it slow to do anything for each class that goes by its place in the file.
: > script
repeat 100000 "class C# {} struct C#* F#(); // $(repeat 250 . | tr -d '\n')" > engine
expect_line 'classes and tagged results' 'Unreachable (100000)'

repeat 100000 'function f#(a: number): void;' > script
repeat 100000 'void F#(T#);' > engine
repeat 100000 'number -> T# 1' > table
expect_line rows 'Bound (100000)'

{ echo 'class A { f(): void; }'; repeat 100000 'class C# extends A {}'; } > script
{ echo 'class A { void F(); }'; repeat 100000 'class C# : A { using A::F; void F(T#); }'; } > engine
expect_line usings '0 missing, 0 ambiguous, 0 wrong overload, 0 lossy, 100000 unreachable'

# Each diamond doubles the number of paths from the last class to the first.
echo 'class D100 { f(): void; }' > script
echo 'class D0 { void F(); } class Other { void F(); }' > engine
for n in $(seq 100); do
  echo "class L$n : D$((n - 1)) {} class R$n : D$((n - 1)) {} class D$n : L$n, R$n {}"
done >> engine
expect_line diamonds 'Bound (1)'

# The next three are at the limit of 10,000 calls.
echo 'string -> String 0' > table
{ echo 'function f(a:'; repeat 10000 '| "#"'; echo '):'; repeat 10000 '| "#"'; echo ';'; } > script
echo 'string F(String&);' > engine
expect_line 'lossy members' '  a: "10000" -> String& can'"'"'t keep what the engine writes'

for n in $(seq 50); do
  echo "function f(a:"; repeat 5000 '| "#"'; echo ', b?: string): void;'
done > script
printf 'string -> String 0\nstring -> Name 1\n' > table
echo 'void F(string); void F(Name, String = "");' > engine
expect_line 'shorter calls' '0 missing, 0 ambiguous, 50 wrong overload, 0 lossy, 0 unreachable'

{ echo 'function f('; repeat 500 'a#?: string,'; echo 'b?:'; repeat 9499 '| "#"'; echo '): void;'; } > script
{ echo 'void F('; repeat 500 'String = "",'; echo 'String = "");'; } > engine
expect_line 'optional parameters before a union' 'Bound (1)'

# Each of 2,000 counts is compared with all the greater ones, of which the last shows nothing.
{ echo 'function f(a: string,'; repeat 2000 'b#?: string,'; echo '): void;'; } > script
{
  echo 'void F(String'; repeat 1000 ', String = ""'; echo ');'
  echo 'void F(Name'; repeat 1999 ', String = ""'; echo ');'
  echo 'void F(String'; repeat 2000 ', String'; echo ');'
} > engine
expect_line 'counts' '0 missing, 0 ambiguous, 1 wrong overload, 0 lossy, 0 unreachable'

{ echo 'function f(a:'; repeat 100000 '(null | '; echo null; repeat 100000 ')'; echo '): void;'; } > script
echo 'void F(Node*);' > engine
expect_line 'nested unions' 'Bound (1)'

# The last two are at the limit of 10,000 calls too, once undefined has left its arguments out.
{ echo 'function f(a:'; repeat 5000 '| "#"'; echo ', b: string | undefined,'; repeat 500 'c#?: undefined,'; echo '): void;'; } > script
echo 'void F(String, String = "");' > engine
expect_line 'arguments left out by undefined' 'Bound (1)'

{ echo 'function f(a:'; repeat 5000 '| "#"'; echo ','; repeat 500 'b#: undefined,'; echo 'c?: string): void;'; } > script
{ echo 'void F(String,'; repeat 500 'undefined = 0,'; echo 'String = "");'; } > engine
expect_line 'undefined arguments before a given one' 'Bound (1)'
