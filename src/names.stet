// Naming habits: which script names stand for which engine names.

// `prefixes` are those that the engine puts on names and scripts leave off, such as "K2_".
pub data Habits { prefixes: List<Text> = [] }

// Names match if their keys do, so moveTo, MoveTo and move_to are one name. Leading underscores
// stay, since `_update` is usually a different function from `update`.
pub fn key(name: Str) -> Text {
  start = name.skip(0, "_")
  name[..start] + name[start..].replace("_", "").lower_ascii()
}

// Returns what follows the first `size` bytes of a name, if a new word begins there.
fn words_after(name: Str, size: Size) -> Str? {
  rest = name[size..].trim_prefix("_")
  first = try rest.get(0)
  if first is 'A'..='Z' or name.trim_suffix(rest).ends_with("_") { rest } else { none }
}

// The key of what follows a verb such as "set". SetUp gives "up", and Setup gives none.
pub fn key_after(verb: Str, name: Str) -> Text? {
  if not name.lower_ascii().starts_with(verb) { return none }
  key(try words_after(name, verb.size))
}

// An engine name is known both with its prefix and without it.
pub fn Habits.spellings(self, name: Str) -> List<Text> {
  var found: List<Text> = [name]
  for prefix in @prefixes {
    if prefix.is_empty() or not name.starts_with(prefix) { continue }
    if words_after(name, prefix.size) is some(rest) { found.push(rest) }
  }

  found
}

pub data UnclearClass { name: Text, matches: List<Text> }

// Maps each script class to the engine class that it stands for, if there is one. Where several
// match, the one with the very same spelling wins, and without one this fails.
pub fn Habits.pair_classes(
  self,
  script_classes: [Text],
  engine_classes: [Text],
) -> Map<Text, Text> {
  var by_key = Map<Text, List<Text>>(), pairs = Map<Text, Text>()
  for class in engine_classes {
    for spelling in @spellings(class) {
      _ = by_key.get_or_insert(key(spelling), []).push_unique(class)
    }
  }

  for name in script_classes {
    matches = by_key.get(key(name)) else continue
    if matches.has(name) {
      pairs[name] = name
    } else {
      [only] = matches else fail UnclearClass { name, matches: matches.sorted() }
      pairs[name] = only
    }
  }

  pairs
}
