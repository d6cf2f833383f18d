// Splits a script type into a union's members. It's given the type's tokens, with balanced
// brackets.

// A run of tokens, up to but not including `end`.
data Span { start: Size, end: Size }

// Returns none unless the type is a union. The members are in the order that they're written,
// without the parentheses around them, and with those of a nested union in its place.
pub fn members(tokens: [Text]) -> List<[Text]>? {
  if not tokens.has("|") { return none }
  ends = part_ends(tokens)
  var found = List<[Text]>(), is_union = false
  var waiting: List<Span> = [Span { start: 0, end: tokens.size }]
  while waiting.pop() is some(Span { start, end }) {
    if tokens[start] == "(" and ends[start] == end and end - start > 2 {
      waiting.push(Span { start: start + 1, end: end - 1 })
    } else if split_at_bars(tokens, ends, Span { start, end }) is some(pieces) {
      is_union = true
      waiting.append(pieces.reversed())
    } else {
      found.push(tokens[start..end])
    }
  }

  if is_union { found } else { none }
}

// Where each token ends, or for an opening bracket, where the part in those brackets does.
fn part_ends(tokens: [Text]) -> List<Size> {
  var ends = List<Size>(), open = List<Size>()
  for at, token in tokens {
    ends.push(at + 1)
    if token is "<" | "(" | "[" | "\{" {
      open.push(at)
    } else if token is ">" | ")" | "]" | "}" {
      ends[open.pop() else panic("the brackets are balanced")] = at + 1
    }
  }

  ends
}

// What's between the bars that are outside brackets. Returns none if the span isn't a union.
fn split_at_bars(tokens: [Text], ends: [Size], span: Span) -> List<Span>? {
  var pieces = List<Span>(), start = span.start, at = span.start
  while at < span.end {
    if tokens[at] is "=>" | "is" { return none }
    if tokens[at] == "|" {
      pieces.push(Span { start, end: at })
      start = at + 1
    }

    at = ends[at]
  }

  if pieces.is_empty() { return none }
  pieces.push(Span { start, end: span.end })
  pieces.retain(piece => piece.start < piece.end)
  if pieces.is_empty() { none } else { pieces }
}
