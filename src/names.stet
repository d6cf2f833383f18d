// Naming habits: which script names stand for which engine names.

// `prefixes` are those that the engine puts on names and scripts leave off, such as "K2_".
pub data Habits { prefixes: List<Text> = [] }

// Names match if their keys do, so moveTo, MoveTo and move_to are one name. Leading underscores
// stay, since `_update` is usually a different function from `update`.
pub fn key(name: Str) -> Text {
  start = name.skip(0, "_")
  name[..start] + name[start..].replace("_", "").lower_ascii()
}

// An engine name is known both with its prefix and without it.
pub fn Habits.engine_keys(self, name: Str) -> List<Text> {
  var keys: List<Text> = [key(name)]
  for prefix in @prefixes {
    rest = (name.strip_prefix(prefix) else continue).trim_prefix("_")
    first = rest.get(0) else continue
    starts_a_word = first is 'A'..='Z' or name.trim_suffix(rest).ends_with("_")
    if starts_a_word { _ = keys.push_unique(key(rest)) }
  }

  keys
}

pub data UnclearClass { name: Text, matches: List<Text> }

// Maps each script class to the engine class that it stands for, if there is one. Where several
// match, the one with the very same spelling wins, and without one this fails.
pub fn Habits.pair_classes(
  self,
  script_classes: [Text],
  engine_classes: [Text],
) -> Map<Text, Text> {
  var by_key = Map<Text, List<Text>>(), pairs = Map<Text, Text>()
  for class in engine_classes {
    for class_key in @engine_keys(class) { by_key.get_or_insert(class_key, []).push(class) }
  }

  for name in script_classes {
    matches = by_key.get(key(name)) else continue
    if matches.has(name) {
      pairs[name] = name
    } else {
      [only] = matches else fail UnclearClass { name, matches: matches.sorted() }
      pairs[name] = only
    }
  }

  pairs
}
