#!/bin/sh
# Runs an engine of 2,000 classes, 11 deep, with 102,000 functions through the built program.
set -eu

awk 'BEGIN {
  for (c = 1; c <= 2000; c++) {
    print "class C" c (c > 1 ? " extends C" int(c / 2) : "") " {" > "script"
    print "class C" c (c > 1 ? " : C" int(c / 2) : "") " {" > "engine"
    if (c == 1) print "update(seconds: number): void;" > "script"
    print "void Update(double);" > "engine"
    for (m = 0; m < 10; m++) {
      n = c "x" m
      print "move" n "(x: number, y?: number): void; size" n ": number;" > "script"
      print "void Move" n "(double, double = 0); void Move" n "(int, int = 0);" > "engine"
      print "double GetSize" n "(); void SetSize" n "(int); hidden void Dump" n "();" > "engine"
    }
    print "}" > "script"
    print "}" > "engine"
  }
}'
printf 'number <-> double 0\nnumber -> int 2 lossy 0.5\n' > table

code=0
"$PROGRAM" script engine table > out || code=$?
test "$code" = 1
grep -qxF 'Bound (62000)' out
grep -qxF 'Hidden (20000)' out
grep -qxF '0 missing, 0 ambiguous, 0 wrong overload, 20000 lossy, 20000 unreachable' out
test "$(grep -c '^  engine:' out)" = 102000
