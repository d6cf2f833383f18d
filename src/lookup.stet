// Finds each declaration that has to be checked, and the script classes to check it on.
import ./inheritance { Members, Steps, comes_down, has_member }
import ./name_index { Index, could_mean }
import ./names { Habits }
import ./overloads { Api }
import ./script { Declaration, Script }

// A declaration as it's used on one script class, which may have inherited it.
pub data Binding { receiver: Text, declaration: Declaration, candidates: Set<Size> }

// Returns a binding for each declaration, and another for each subclass that inherits it and
// reaches different engine functions by it than its base does. They're in the order of their lines.
pub fn bindings(declared: Script, api: Api, habits: Habits) -> List<Binding> {
  claim every binding in result { is_right(declared, api, habits, binding) }
  claim every declaration in declared.declarations {
    is_bound_on(declaration.owner, declaration, result)
  }

  // Leaving a subclass out hides nothing: another binding has just the candidates that it would.
  claim every class: Text {
    every member in declared.declarations {
      if has_member(declared, class, member) {
        any binding in result { stands_for(api, habits, binding, class, member) }
      }
    }
  }

  index = Index(api, habits)
  var found = declared.declarations.map(declaration => bind(index, declaration.owner, declaration))
  prove every declaration in declared.declarations {
    is_bound_on(declaration.owner, declaration, found)
  }

  members = Members(declared)
  classes = declared.classes.classes()
  for at, class in classes {
    invariant every binding in found { is_right(declared, api, habits, binding) }
    invariant every declaration in declared.declarations {
      is_bound_on(declaration.owner, declaration, found)
    }

    invariant every done in classes[..at] { is_covered(declared, api, habits, done, found) }

    found.append(inherited_bindings(members, index, class))
  }

  prove every class: Text { is_covered(declared, api, habits, class, found) }
  spec unsorted = found
  found.sort_by(binding => binding.declaration.line)
  prove every class: Text {
    every declaration: Declaration {
      if is_bound_on(class, declaration, unsorted) { is_bound_on(class, declaration, found) }
    }
  }

  prove every class: Text { is_covered(declared, api, habits, class, found) }
  prove every class: Text {
    every member in declared.declarations {
      every steps: Steps {
        if comes_down(declared, class, member, steps.count) {
          any binding in found { stands_for(api, habits, binding, class, member) }
        }
      }
    }
  } by {
    nothing_is_skipped(declared, api, habits, found, class, member, steps.count)
  }

  found
}

fn inherited_bindings(members: Members, index: Index, class: Str) -> List<Binding> {
  claim every binding in result { is_right(members.declared, index.api, index.habits, binding) }
  claim is_covered(members.declared, index.api, index.habits, class, result)

  declared = members.declared
  base = declared.classes.first_base(class) else return []
  var found = List<Binding>()
  usable = members.of(class)
  for at, declaration in usable {
    invariant every binding in found { is_right(declared, index.api, index.habits, binding) }
    invariant every done in usable[..at] {
      done.owner == class
        or is_bound_on(class, done, found)
        or means_the_same(index.api, index.habits, done, class, base)
    }

    if declaration.owner == class { continue }
    if index.candidates(class, declaration) != index.candidates(base, declaration) {
      found.push(bind(index, class, declaration))
    }
  }

  found
}

fn bind(index: Index, receiver: Str, declaration: Declaration) -> Binding {
  claim result.receiver == receiver and result.declaration == declaration
  claim has_all_candidates(index.api, index.habits, result, receiver)

  Binding { receiver, declaration, candidates: index.candidates(receiver, declaration) }
}

// The script really allows this use, and the candidates are all that it could mean.
pub spec fn is_right(declared: Script, api: Api, habits: Habits, binding: Binding) -> Bool {
  opaque
  declared.declarations.has(binding.declaration)
    and has_member(declared, binding.receiver, binding.declaration)
    and has_all_candidates(api, habits, binding, binding.receiver)
}

pub spec fn stands_for(
  api: Api,
  habits: Habits,
  binding: Binding,
  class: Str,
  member: Declaration,
) -> Bool {
  opaque
  binding.declaration == member and has_all_candidates(api, habits, binding, class)
}

// Each declaration that the class inherits is bound on it, or means what it does on its base.
spec fn is_covered(
  declared: Script,
  api: Api,
  habits: Habits,
  class: Str,
  found: [Binding],
) -> Bool {
  base = declared.classes.bases_of(class).first() else return true
  every member in declared.declarations {
    if member.owner != class and has_member(declared, class, member) {
      is_bound_on(class, member, found) or means_the_same(api, habits, member, class, base)
    }
  }
}

spec fn is_bound_on(class: Str, declaration: Declaration, found: [Binding]) -> Bool {
  any binding in found {
    binding.receiver == class and binding.declaration == declaration
  }
}

spec fn has_all_candidates(api: Api, habits: Habits, binding: Binding, class: Str) -> Bool {
  every id: Size {
    binding.candidates.has(id) == could_mean(api, habits, class, binding.declaration, id)
  }
}

spec fn means_the_same(
  api: Api,
  habits: Habits,
  declaration: Declaration,
  class: Str,
  other: Str,
) -> Bool {
  opaque
  every id: Size {
    could_mean(api, habits, class, declaration, id)
      == could_mean(api, habits, other, declaration, id)
  }
}

proof fn nothing_is_skipped(
  declared: Script,
  api: Api,
  habits: Habits,
  found: [Binding],
  class: Str,
  member: Declaration,
  steps: Int,
) {
  require declared.declarations.has(member) and is_bound_on(member.owner, member, found)
  require every binding in found { is_right(declared, api, habits, binding) }
  require every other: Text { is_covered(declared, api, habits, other, found) }
  claim if comes_down(declared, class, member, steps) {
    any binding in found { stands_for(api, habits, binding, class, member) }
  }

  decreases max(steps, 0)

  if steps > 0 and declared.classes.bases_of(class).first() is some(base) {
    nothing_is_skipped(declared, api, habits, found, base, member, steps - 1)
  }
}

pub proof fn nothing_is_shadowed(declared: Script, api: Api, habits: Habits, binding: Binding) {
  claim if is_right(declared, api, habits, binding) {
    every id in binding.candidates { not name_index.is_shadowed(api, binding.receiver, id) }
  }
}
