// Which inherited methods an engine class still has. As in C++, a method or a `using` shadows all
// that the class would inherit by that name, and a `using` brings back those of the base it names.
import ./engine { declares }
import ./inheritance { Steps }
import ./overloads { Api }

pub type Shadows {
  pub readonly api: read Api,
  declared: Set<(Str, Str)>,  // the class and the name of each method
  contested: Set<Str>,        // the names that are in several classes, or in a `using`
}
  claim every class: Text {
    every name: Text {
      @declared.has((class, name)) == declares(@api.functions, class, name)
    }
  }
  claim every name: Text { @contested.has(name) or is_unique(@api, name) }

pub fn Shadows.new(api: Api) -> Shadows {
  claim identical(result.api, api)

  declared = engine.declared_methods(api.functions)
  var first_owners = Map<Str, Str>(), contested = Set<Str>()
  for (_, name), _ in api.usings { contested.add(name) }

  for (class, name) in declared {
    invariant every done in declared {
      _rest.has(done) or contested.has(done.1) or first_owners.get(done.1) == done.0
    }

    if first_owners.get_or_insert(name, class) != class { contested.add(name) }
  }

  prove every class: Text {
    every name: Text {
      if declares(api.functions, class, name) {
        contested.has(name) or first_owners.get(name) == class
      }
    }
  }

  Shadows { api, declared, contested }
}

// Leaves out those of a class's and its ancestors' methods that are shadowed in it.
pub fn Shadows.unshadowed(self, class: Str, ids: [Size]) -> List<Size> {
  proved require every id in ids { is_in_lineage(@api, class, id) }
  claim every id: Size {
    result.has(id) == (ids.has(id) and has_method(@api, class, id))
  }

  var kept = List<Size>(), owners_by_name = Map<Str, Set<Str>>()
  for at, id in ids {
    invariant every other: Size {
      kept.has(other) == (ids[..at].has(other) and has_method(@api, class, other))
    }

    invariant every name, owners in owners_by_name { are_owners(@api, class, name, owners) }

    method = @api.functions[id]
    if @contested.has(method.name) {
      if not owners_by_name.has(method.name) {
        owners_by_name[method.name] = @owners(class, method.name)
      }

      if owners_by_name[method.name].has(method.owner) { kept.push(id) }
    } else {
      // Most names need no search, which would double the time that a large engine takes.
      proof unique_name_is_kept(@api, class, id)
      kept.push(id)
    }
  }

  kept
}

// The classes whose methods of this name aren't shadowed in `class`.
fn Shadows.owners(self, class: Str, name: Str) -> Set<Str> {
  claim are_owners(@api, class, name, result)

  var found = Set<Str>(), waiting: List<Str> = [class]
  proof has_its_own(@api, class, name)
  while waiting.pop() is some(next) {
    invariant every owner in found { is_unshadowed(@api, class, owner, name) }
    invariant every owner in waiting { is_unshadowed(@api, class, owner, name) }
    invariant found.has(class) or waiting.has(class)
    invariant is_closed(@api, name, found, waiting)

    if found.has(next) { continue }
    found.add(next)
    proof one_step_up(@api, class, next, name)
    for base in @sources(next, name) { waiting.push(base) }
  }

  prove every owner: Text {
    every steps: Steps {
      if comes_down(@api, class, owner, name, steps.count) { found.has(owner) }
    }
  } by {
    no_path_is_missed(@api, class, owner, name, found, steps.count)
  }

  found
}

// The bases that a class takes methods of this name from.
fn Shadows.sources(self, class: Str, name: Str) -> [Text] {
  from self

  claim every base: Text { result.has(base) == takes_from(@api, class, base, name) }

  if @api.usings.get((class, name)) is some(bases) { return bases }
  if @declared.has((class, name)) {
    []
  } else {
    @api.conversions.engine_classes.direct_bases(class)
  }
}

// Whether the class declares the method, or inherits it unshadowed.
pub spec fn has_method(api: Api, class: Str, id: Size) -> Bool {
  api.functions.get(id) is some(method) and is_unshadowed(api, class, method.owner, method.name)
}

// Whether the owner's methods of this name come down to the class by at least one path.
spec fn is_unshadowed(api: Api, class: Str, owner: Str, name: Str) -> Bool {
  opaque
  any steps: Steps { comes_down(api, class, owner, name, steps.count) }
}

spec fn comes_down(api: Api, class: Str, owner: Str, name: Str, steps: Int) -> Bool {
  decreases max(steps, 0)

  if steps <= 0 { return class == owner }
  any child: Text {
    takes_from(api, child, owner, name) and comes_down(api, class, child, name, steps - 1)
  }
}

spec fn takes_from(api: Api, class: Str, base: Str, name: Str) -> Bool {
  opaque
  if api.usings.get((class, name)) is some(bases) { return bases.has(base) }
  api.conversions.engine_classes.bases_of(class).has(base)
    and not declares(api.functions, class, name)
}

pub spec fn is_in_lineage(api: Api, class: Str, id: Size) -> Bool {
  api.functions.get(id) is some(method)
    and method.kind is :method | :static_method
    and api.conversions.engine_classes.distance(class, method.owner) is not none
}

// At most one class has methods of this name, and none has a `using` of it.
spec fn is_unique(api: Api, name: Str) -> Bool {
  every class: Text {
    not api.usings.has((class, name)) and every other: Text {
      if declares(api.functions, class, name) and declares(api.functions, other, name) {
        class == other
      }
    }
  }
}

spec fn are_owners(api: Api, class: Str, name: Str, owners: Set<Str>) -> Bool {
  every owner: Text { owners.has(owner) == is_unshadowed(api, class, owner, name) }
}

// Each base that a found class takes from is found too, or it's about to be.
spec fn is_closed(api: Api, name: Str, found: Set<Str>, waiting: [Str]) -> Bool {
  every child in found {
    every base: Text {
      if takes_from(api, child, base, name) { found.has(base) or waiting.has(base) }
    }
  }
}

proof fn is_unshadowed_at(api: Api, class: Str, owner: Str, name: Str, steps: Steps) {
  claim if comes_down(api, class, owner, name, steps.count) {
    is_unshadowed(api, class, owner, name)
  }
}

proof fn has_its_own(api: Api, class: Str, name: Str) {
  claim is_unshadowed(api, class, class, name)
}

proof fn one_step_up(api: Api, class: Str, child: Str, name: Str) {
  claim every base: Text {
    if is_unshadowed(api, class, child, name) and takes_from(api, child, base, name) {
      is_unshadowed(api, class, base, name)
    }
  }

  prove every base: Text {
    every steps: Steps {
      if comes_down(api, class, child, name, steps.count) and takes_from(api, child, base, name) {
        is_unshadowed(api, class, base, name)
      }
    }
  } by {
    is_unshadowed_at(api, class, base, name, Steps { count: max(steps.count, 0) + 1 })
  }
}

proof fn no_path_is_missed(
  api: Api,
  class: Str,
  owner: Str,
  name: Str,
  found: Set<Str>,
  steps: Int,
) {
  require found.has(class) and is_closed(api, name, found, [])
  claim if comes_down(api, class, owner, name, steps) { found.has(owner) }
  decreases max(steps, 0)

  if steps > 0 {
    prove every child: Text {
      if comes_down(api, class, child, name, steps - 1) { found.has(child) }
    } by {
      no_path_is_missed(api, class, child, name, found, steps - 1)
    }
  }
}

proof fn unique_name_is_kept(api: Api, class: Str, id: Size) {
  require is_in_lineage(api, class, id) and is_unique(api, api.functions[id].name)
  claim has_method(api, class, id)

  method = api.functions[id]
  if api.conversions.engine_classes.distance(class, method.owner) is some(steps) {
    only_the_owner_shadows(api, class, method.owner, method.name, method.owner, steps)
  }
}

proof fn only_the_owner_shadows(
  api: Api,
  class: Str,
  owner: Str,
  name: Str,
  ancestor: Str,
  steps: Size,
) {
  require is_unique(api, name) and declares(api.functions, owner, name)
  claim if api.conversions.engine_classes.has_path(class, ancestor, steps) {
    is_unshadowed(api, class, ancestor, name) or is_unshadowed(api, class, owner, name)
  }

  decreases steps

  has_its_own(api, class, name)
  if steps > 0 {
    prove every child: Text {
      if api.conversions.engine_classes.has_path(class, child, steps - 1)
          and api.conversions.engine_classes.bases_of(child).has(ancestor) {
        is_unshadowed(api, class, ancestor, name) or is_unshadowed(api, class, owner, name)
      }
    } by {
      only_the_owner_shadows(api, class, owner, name, child, steps - 1)
      one_step_up(api, class, child, name)
    }
  }
}
