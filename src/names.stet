// Naming habits: which script names stand for which engine names.

// `prefixes` are those that the engine puts on names and scripts leave off, such as "K2_".
pub data Habits { prefixes: List<Text> = [] }

// Names match if their keys do, so moveTo, MoveTo and move_to are one name. Leading underscores
// stay, since `_update` is usually a different function from `update`.
pub fn key(name: Str) -> Text {
  start = name.skip(0, "_")
  name[..start] + name[start..].replace("_", "").lower_ascii()
}

// Returns what follows the first `size` bytes of a name, if a new word begins there.
fn words_after(name: Str, size: Size) -> Str? {
  rest = name[size..].trim_prefix("_")
  first = try rest.get(0)
  if first is 'A'..='Z' or name.trim_suffix(rest).ends_with("_") { rest } else { none }
}

// The key of what follows a verb such as "set". SetUp gives "up", and Setup gives none.
pub fn key_after(verb: Str, name: Str) -> Text? {
  if not name.lower_ascii().starts_with(verb) { return none }
  key(try words_after(name, verb.size))
}

fn without_prefix(prefix: Str, name: Str) -> Str? {
  if prefix.is_empty() or not name.starts_with(prefix) { return none }
  words_after(name, prefix.size)
}

// An engine name is known both with its prefix and without it.
pub fn Habits.spellings(self, name: Str) -> List<Text> {
  claim every spelling: Text { result.has(spelling) == @is_spelling(spelling, name) }

  var found: List<Text> = [name]
  for prefix in @prefixes {
    if without_prefix(prefix, name) is some(rest) { found.push(rest) }
  }

  found
}

pub spec fn Habits.is_spelling(self, spelling: Str, name: Str) -> Bool {
  spelling == name or any prefix in @prefixes { without_prefix(prefix, name) == spelling }
}

pub data UnclearClass { name: Text, matches: List<Text> }

// Maps each script class to the engine class that it stands for, if there is one. Where several
// match, the one with the very same spelling wins, and without one this fails.
pub fn Habits.pair_classes(
  self,
  script_classes: [Text],
  engine_classes: [Text],
) -> Map<Text, Text> {
  claim if succeeds {
    every name, class in result {
      script_classes.has(name) and engine_classes.has(class) and @answers_to(class, key(name))
    }
  }

  // No match is overlooked, and none is chosen over another but for its spelling.
  claim if succeeds {
    every name in script_classes {
      every class in engine_classes {
        if @answers_to(class, key(name)) {
          result.get(name) == if engine_classes.has(name) { name } else { class }
        }
      }
    }
  }

  by_key = @by_key(engine_classes)
  var pairs = Map<Text, Text>()
  for at, name in script_classes {
    invariant every paired, class in pairs {
      script_classes.has(paired) and engine_classes.has(class) and @answers_to(class, key(paired))
    }

    invariant every done in script_classes[..at] {
      every class in engine_classes {
        if @answers_to(class, key(done)) {
          pairs.get(done) == if engine_classes.has(done) { done } else { class }
        }
      }
    }

    matches = by_key.get(key(name)) else continue
    if matches.has(name) {
      pairs[name] = name
    } else {
      [only] = matches else fail UnclearClass { name, matches: matches.sorted() }
      pairs[name] = only
    }
  }

  pairs
}

fn Habits.by_key(self, classes: [Text]) -> Map<Text, List<Text>> {
  claim every wanted: Text {
    every class: Text {
      is_filed(result, wanted, class) == (classes.has(class) and @answers_to(class, wanted))
    }
  }

  var found = Map<Text, List<Text>>()
  for at, class in classes {
    invariant every wanted: Text {
      every other: Text {
        is_filed(found, wanted, other) == (classes[..at].has(other) and @answers_to(other, wanted))
      }
    }

    spellings = @spellings(class)
    for done, spelling in spellings {
      invariant every wanted: Text {
        every other: Text {
          is_filed(found, wanted, other)
            == ((classes[..at].has(other) and @answers_to(other, wanted))
              or (other == class and any s in spellings[..done] { key(s) == wanted }))
        }
      }

      _ = found.get_or_insert(key(spelling), []).push_unique(class)
    }
  }

  found
}

spec fn is_filed(by_key: Map<Text, List<Text>>, wanted: Str, class: Str) -> Bool {
  by_key.get(wanted) is some(classes) and classes.has(class)
}

pub spec fn Habits.answers_to(self, engine_name: Str, wanted: Str) -> Bool {
  any spelling: Text {
    @is_spelling(spelling, engine_name) and key(spelling) == wanted
  }
}
