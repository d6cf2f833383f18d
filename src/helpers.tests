// Helpers that the tests of several modules share.
import random { Rng }
import scan
import ./analysis { Analysis }
import ./conversions
import ./engine
import ./names
import ./script

const rows = `
  number <-> double 0
  number -> float 1 lossy 0.1
  number -> int 2 lossy 2.5
  number -> Variant 5
  number <- int64 0 lossy 9007199254740993
  string <-> String 0
  string -> Name 0
  string -> string_view 1
  "y" -> Key 0
  string -> const char* 4
  null -> const char* 4
  Node -> const Node* 0
  string -> Label 0
  null -> Label 0
  string -> char 3 lossy
  string -> Letter 3 lossy "ab"
  null -> Id 1 lossy 0
  Key | Code -> Variant 5
  boolean <-> bool 0
  `

pub fn analyzed(declarations: Str, listing: Str) -> Analysis {
  analysis.analyze(
    script.parse(declarations),
    engine.parse(listing),
    conversions.parse(rows),
    names.Habits {},
  )
}

// Where and why a reader refuses the text, or else "accepted".
pub fn refusal<T: Owned>(parse: fn(Str) -> T fails scan.ParseError, text: Str) -> Text {
  _ = parse(text) catch e { return "{e.line}:{e.column}: {e.message}" }
  "accepted"
}

pub fn pick<T: Copy>(edit rng: Rng, items: [T]) -> T { items[rng.below(items.size)] }
