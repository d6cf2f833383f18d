// Draws functions by what they are in C++, and writes each in any of the ways that mean the same.
import random { Rng }
import ./engine
import ./helpers { pick }

// `meaning` is in words, such as "pointer to const int", and leaves out how it happens to be
// written.
data Drawn { written: Text, meaning: Text }

// Gives `usual`, but for this share of the draws.
fn usually(edit rng: Rng, usual: Str, share: F64, others: [Str]) -> Text {
  if rng.chance(share) { pick(edit rng, others) } else { usual }
}

fn random_base(edit rng: Rng) -> Drawn {
  match rng.below(6) {
    0 => {
      item = random_type(edit rng, is_parameter: false)
      Drawn { written: "Vec<{item.written}>", meaning: "Vec of ({item.meaning})" }
    }
    1 => {
      taken = random_type(edit rng, is_parameter: true)
      rest = usually(edit rng, "", 0.3, [", int"])
      Drawn { written: "Fn<void({taken.written}{rest})>", meaning: "Fn of ({taken.meaning}){rest}" }
    }
    else => Drawn { written: "int", meaning: "int" }
  }
}

// A parameter's own `const` is no part of its function's type.
fn random_type(edit rng: Rng, is_parameter: Bool) -> Drawn {
  var drawn = random_base(edit rng)
  pointers = rng.below(5) / 2
  ampersands = max(rng.below(5) - 2, 0)
  for level in 0..=pointers {
    if level > 0 {
      star = usually(edit rng, "*", 0.3, ["* volatile", "* __restrict"])
      drawn = Drawn { written: drawn.written + star, meaning: "pointer to {drawn.meaning}" }
    }

    if rng.chance(0.6) { continue }
    comes_first = level == 0 and rng.chance(0.5)
    drawn.written = if comes_first { "const {drawn.written}" } else { "{drawn.written} const" }
    if level < pointers or ampersands > 0 or not is_parameter {
      drawn.meaning = "const {drawn.meaning}"
    }
  }

  Drawn {
    written: drawn.written + "&".repeat(ampersands),
    meaning: "reference to ".repeat(ampersands) + drawn.meaning,
  }
}

fn random_function(edit rng: Rng, owner: Str) -> Drawn {
  count = if rng.chance(0.7) { 1 } else { rng.below(3) }
  types = List.filled_by(count, _ => random_type(edit rng, is_parameter: true))
  default_value = usually(edit rng, "", 0.3, [" = 0"])
  var written =
    types.map(it => it.written + usually(edit rng, "", 0.5, [" p", " q"]) + default_value)
  if written.is_empty() and rng.chance(0.5) { written.push("void") }
  modifier = usually(edit rng, "", 0.2, ["static"])
  name = usually(edit rng, "F", 0.1, ["f", "F_"])
  suffix = usually(edit rng, "", 0.1, ["const"])
  start =
    "{usually(edit rng, "", 0.3, ["hidden"])} {modifier} {usually(edit rng, "void", 0.5, ["int"])}"
  is_static = modifier == "static" and owner != ""
  Drawn {
    written: "{start} {name}({written.join(", ")}) {suffix};",
    meaning: "{owner} {is_static} {name} {types.map(it => copy it.meaning)} {suffix}",
  }
}

// How many functions are read, or the line at which the listing is refused.
fn verdict(listing: Str) -> Text {
  "{(engine.parse(listing) catch e { return "refused at line {e.line}" }).functions.size} functions"
}

test "a listing is refused at a function's line just when that function is already in it" (
  seed: u64,
) {
  var rng = random.new(seed), listing = "", known = Set<Text>()
  for owner in ["A", "B", ""] {
    end = if owner == "" { "" } else { "}" }
    if owner != "" { listing.add("class {owner} \{") }
    for _ in 0..30 {
      drawn = random_function(edit rng, owner)
      longer = "{listing}{drawn.written}\n"
      if known.has(drawn.meaning) {
        expect (longer, verdict(longer + end)) == (longer, "refused at line {known.size + 1}")
      } else {
        known.add(drawn.meaning)
        expect (longer, verdict(longer + end)) == (longer, "{known.size} functions")
        listing = longer
      }
    }

    listing.add(end)
  }
}
