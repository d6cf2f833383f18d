// Helpers that the tests of several modules share.
import random { Rng }
import scan
import ./analysis { Analysis }
import ./conversions
import ./engine
import ./names
import ./script

// The table for a test that doesn't give its own. It ends a line, so that a test can add rows.
pub const usual_rows = `
  boolean <-> bool 0

  // A number has two lossy types between its free one and a dear one that loses nothing.
  number <-> double 0
  number -> float 1 lossy 0.1
  number -> int 2 lossy 2.5
  number -> Variant 5
  number <- int64 0 lossy 9007199254740993  // a lossy result

  string <-> String 0
  string -> Name 0         // ties with String
  string -> string_view 1  // dearer than String, but loses nothing
  string -> char 3 lossy   // lossy with no example

  null -> Id 1 lossy 0     // takes null, though it's no pointer
  Key | Code -> Variant 5  // keeps this union whole

  `

// Runs the real code on the texts of the three files, as far as the analysis.
pub fn analyzed(
  declarations: Str,
  listing: Str,
  rows: Str = usual_rows,
  prefixes: [Text] = [],
) -> Analysis {
  analysis.analyze(
    script.parse(declarations),
    engine.parse(listing),
    conversions.parse(rows),
    names.Habits { prefixes },
  )
}

// Where and why a reader refuses the text, or else "accepted".
pub fn refusal<T: Owned>(parse: fn(Str) -> T fails scan.ParseError, text: Str) -> Text {
  _ = parse(text) catch e { return "{e.line}:{e.column}: {e.message}" }
  "accepted"
}

pub fn pick<T: Copy>(edit rng: Rng, items: [T]) -> T { items[rng.below(items.size)] }
