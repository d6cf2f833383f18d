// Which classes inherit from which, in the engine or in the script declarations.
import scan { Scanner }

// `offset` is where the class is declared, for error messages.
pub data Class { name: Text, bases: List<Text>, offset: Size }

type Bases = Map<Text, List<Text>>

// For each class, how many steps up each of its ancestors is. A class is 0 steps from itself.
pub type Hierarchy { bases: Bases, steps_up: Map<Text, Map<Text, Size>> }
  claim every class: Text { @steps_up.has(class) == @bases.has(class) }
  claim every class, ancestors in @steps_up { has_fewest_steps(@bases, class, ancestors) }

// Fails with an error in `source` if a class is repeated, lacks a base or inherits from itself.
pub fn Hierarchy.new(classes: [Class], source: Scanner) -> Hierarchy {
  claim if succeeds {
    (every name: Text {
      result.declares(name) == classes.any(class => class.name == name)
    }) and every class in classes { result.bases_of(class.name) == class.bases }
  }

  var bases = Bases()
  for class in classes {
    if bases.has(class.name) {
      fail source.error_at(class.offset, "class {class.name} is declared twice")
    }

    bases[class.name] = class.bases
  }

  for class in classes {
    if class.bases.first_where(base => not bases.has(base)) is some(unknown) {
      fail source.error_at(class.offset, "the base class {unknown} isn't declared")
    }
  }

  var steps_up = Map<Text, Map<Text, Size>>()
  for class in classes {
    steps_up[class.name] = climb(class.name, bases)
      else fail source.error_at(class.offset, "class {class.name} inherits from itself")
  }

  Hierarchy { bases, steps_up }
}

// Finds the fewest steps to each ancestor. Returns none if they lead back to `start`.
fn climb(start: Str, bases: Bases) -> Map<Text, Size>? {
  claim if result is some(ancestors) { has_fewest_steps(bases, start, ancestors) }

  var found = Map<Text, Size>(), waiting = Deque<(Text, Size)>()
  waiting.push_back((start, 0))
  while waiting.pop_front() is some((class, steps)) {
    invariant every name, count in found { leads_to(bases, start, name, count) }
    invariant every item in waiting.items() { leads_to(bases, start, item.0, item.1) }
    invariant is_within(start, 0, found, waiting.items())
    invariant is_in_order(waiting.items())
    invariant every _, count in found {
      every item in waiting.items() { count <= item.1 }
    }

    invariant every name, count in found {
      every base in direct_bases(bases, name) { is_within(base, count + 1, found, waiting.items()) }
    }

    if found.has(class) { continue }
    found[class] = steps
    its_bases = bases.get(class) else panic("every base is declared")
    for at, base in its_bases {
      invariant every done in its_bases[..at] { is_within(done, steps + 1, found, waiting.items()) }
      invariant every name, count in found {
        name == class or every done in direct_bases(bases, name) {
          is_within(done, count + 1, found, waiting.items())
        }
      }

      invariant is_in_order(waiting.items())
      invariant every item in waiting.items() { steps <= item.1 <= steps + 1 }

      if base == start { return none }
      waiting.push_back((base, steps + 1))
    }
  }

  prove every ancestor: Text {
    every steps: Size {
      if leads_to(bases, start, ancestor, steps) { is_within(ancestor, steps, found, []) }
    }
  } by {
    no_path_is_missed(bases, start, found, ancestor, steps)
  }

  found
}

pub fn Hierarchy.classes(self) -> List<Text> {
  claim every class: Text { result.has(class) == @declares(class) }

  @steps_up.keys()
}

pub fn Hierarchy.direct_bases(self, class: Str) -> [Text] {
  from self

  claim result == @bases_of(class)

  @bases.get(class) else panic("the class is declared")
}

// A script class has no other.
pub fn Hierarchy.first_base(self, class: Str) -> Str? {
  claim result == @bases_of(class).first()

  (try @bases.get(class)).first()
}

// The class and then its ancestors, nearest first.
pub fn Hierarchy.lineage(self, class: Str) -> List<Str> {
  from self

  claim every ancestor: Text {
    result.has(ancestor) == (@distance(class, ancestor) is not none)
  }

  (@steps_up.get(class) else panic("the class is declared")).map((ancestor, _) => ancestor[..])
}

// Returns none unless `class` is `ancestor` or inherits from it.
pub fn Hierarchy.distance(self, class: Str, ancestor: Str) -> Size? {
  claim if result is some(steps) { @has_path(class, ancestor, steps) }
  claim every steps: Size {
    if @has_path(class, ancestor, steps) { result is some(fewest) and fewest <= steps }
  }

  (try @steps_up.get(class)).get(ancestor)
}

pub spec fn Hierarchy.declares(self, class: Str) -> Bool { @bases.has(class) }

pub spec fn Hierarchy.bases_of(self, class: Str) -> [Text] { direct_bases(@bases, class) }

// Whether going from a declared class to a base, just so many times, can end at the ancestor.
pub spec fn Hierarchy.has_path(self, class: Str, ancestor: Str, steps: Int) -> Bool {
  @declares(class) and leads_to(@bases, class, ancestor, steps)
}

spec fn direct_bases(bases: Bases, class: Str) -> [Text] { bases.get(class) else [] }

spec fn leads_to(bases: Bases, class: Str, ancestor: Str, steps: Int) -> Bool {
  decreases max(steps, 0)

  if steps <= 0 { return steps == 0 and class == ancestor }
  any child, its_bases in bases {
    its_bases.has(ancestor) and leads_to(bases, class, child, steps - 1)
  }
}

spec fn has_fewest_steps(bases: Bases, class: Str, ancestors: Map<Text, Size>) -> Bool {
  (every ancestor, steps in ancestors { leads_to(bases, class, ancestor, steps) })
    and every ancestor: Text {
      every steps: Size {
        if leads_to(bases, class, ancestor, steps) {
          ancestors.get(ancestor) is some(fewest) and fewest <= steps
        }
      }
    }
}

// The search has found the class in so many steps or fewer, or it's about to.
spec fn is_within(class: Str, steps: Int, found: Map<Text, Size>, waiting: [(Text, Size)]) -> Bool {
  (found.get(class) is some(fewest) and fewest <= steps)
    or any item in waiting { item.0 == class and item.1 <= steps }
}

// Nearer classes wait ahead of farther ones, and none is more than a step behind another.
spec fn is_in_order(waiting: [(Text, Size)]) -> Bool {
  every i in 0..waiting.size {
    every j in 0..i { waiting[j].1 <= waiting[i].1 <= waiting[j].1 + 1 }
  }
}

proof fn no_path_is_missed(
  bases: Bases,
  start: Str,
  found: Map<Text, Size>,
  ancestor: Str,
  steps: Size,
) {
  require is_within(start, 0, found, [])
  require every name, count in found {
    every base in direct_bases(bases, name) { is_within(base, count + 1, found, []) }
  }

  claim if leads_to(bases, start, ancestor, steps) { is_within(ancestor, steps, found, []) }
  decreases steps

  if steps > 0 {
    prove every child, _ in bases {
      if leads_to(bases, start, child, steps - 1) { is_within(child, steps - 1, found, []) }
    } by {
      no_path_is_missed(bases, start, found, child, steps - 1)
    }
  }
}
