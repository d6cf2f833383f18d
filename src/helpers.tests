import ./analysis { Analysis }
import ./conversions
import ./engine
import ./names
import ./script

const rows = `
  number <-> double 0
  number -> float 1 lossy 0.1
  number -> int 2 lossy 2.5
  number -> Variant 5
  number <- int64 0 lossy 9007199254740993
  string <-> String 0
  string -> Name 0
  string -> string_view 1
  "y" -> Key 0
  string -> const char* 4
  null -> const char* 4
  Node -> const Node* 0
  string -> Label 0
  null -> Label 0
  string -> char 3 lossy
  string -> Letter 3 lossy "ab"
  null -> Id 1 lossy 0
  Key | Code -> Variant 5
  boolean <-> bool 0
  `

pub fn analyzed(declarations: Str, listing: Str) -> Analysis {
  analysis.analyze(
    script.parse(declarations),
    engine.parse(listing),
    conversions.parse(rows),
    names.Habits {},
  )
}
