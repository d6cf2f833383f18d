#!/bin/sh
# Runs a visitor with 600 overloads, which six subclasses override. It takes a second or two.
set -eu

awk 'BEGIN {
  for (n = 0; n < 600; n++) {
    print "class N" n " {}" > "script"
    print "class N" n " {}" > "engine"
  }
  for (v = 0; v <= 6; v++) {
    print "class V" v (v ? " extends V0" : "") " {" > "script"
    print "class V" v (v ? " : V0" : "") " {" > "engine"
    for (n = 0; n < 600; n++) {
      if (v == 0) print "visit(node: N" n "): void;" > "script"
      print "void Visit(N" n "* node);" > "engine"
    }
    print "}" > "script"
    print "}" > "engine"
  }
}'
: > table

timeout 20 "$PROGRAM" script engine table > out || { echo "it ended with $?"; exit 1; }
grep -qxF 'Bound (4200)' out
