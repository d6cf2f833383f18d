// Which classes inherit from which, in the engine or in the script declarations.
import scan { Scanner }

// `offset` is where the class is declared, for error messages.
pub data Class { name: Text, bases: List<Text>, offset: Size }

// For each class, how many steps up each of its ancestors is. A class is 0 steps from itself.
pub type Hierarchy { steps_up: Map<Text, Map<Text, Size>> }

// Fails with an error in `source` if a class is repeated, lacks a base or inherits from itself.
pub fn Hierarchy.new(classes: [Class], source: Scanner) -> Hierarchy {
  var bases = Map<Text, List<Text>>()
  for class in classes {
    if bases.has(class.name) {
      fail source.error_at(class.offset, "class {class.name} is declared twice")
    }

    bases[class.name] = class.bases
  }

  for class in classes {
    if class.bases.first_where(base => not bases.has(base)) is some(unknown) {
      fail source.error_at(class.offset, "the base class {unknown} isn't declared")
    }
  }

  var steps_up = Map<Text, Map<Text, Size>>()
  for class in classes {
    steps_up[class.name] = climb(class.name, bases)
      else fail source.error_at(class.offset, "class {class.name} inherits from itself")
  }

  Hierarchy { steps_up }
}

// Finds the fewest steps to each ancestor. Returns none if they lead back to `start`.
fn climb(start: Str, bases: Map<Text, List<Text>>) -> Map<Text, Size>? {
  var found = Map<Text, Size>(), waiting = Deque<(Text, Size)>()
  waiting.push_back((start, 0))
  while waiting.pop_front() is some((class, steps)) {
    if found.has(class) { continue }
    found[class] = steps
    for base in bases.get(class) else panic("every base is declared") {
      if base == start { return none }
      waiting.push_back((base, steps + 1))
    }
  }

  found
}

pub fn Hierarchy.classes(self) -> List<Text> { @steps_up.keys() }

// The class and then its ancestors, nearest first.
pub fn Hierarchy.lineage(self, class: Str) -> List<Text> {
  (@steps_up.get(class) else panic("the class is declared")).keys()
}

// Returns none unless `class` is `ancestor` or inherits from it.
pub fn Hierarchy.distance(self, class: Str, ancestor: Str) -> Size? {
  (try @steps_up.get(class)).get(ancestor)
}
