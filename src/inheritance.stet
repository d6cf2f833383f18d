// Which declarations each script class has, of its own or from its bases.
import ./engine { Kind }
import ./script { Declaration, Script }

pub type Members { pub readonly declared: read Script, by_owner: Map<Text, List<Declaration>> }
  claim every owner, members in @by_owner {
    every member in members { member.owner == owner and @declared.declarations.has(member) }
  }
  claim every member in @declared.declarations {
    @by_owner.get(member.owner) is some(members) and members.has(member)
  }

pub fn Members.new(declared: Script) -> Members {
  claim identical(result.declared, declared)

  Members { declared, by_owner: declared.declarations.group_by(member => copy member.owner) }
}

// Declaring a name again replaces all that the class would inherit by that name.
pub fn Members.of(self, class: Str) -> List<read Declaration> {
  claim every member: Declaration {
    result.has(member)
      == (@declared.declarations.has(member) and has_member(@declared, class, member))
  }

  var found = List<read Declaration>(), replaced = Set<(Kind, Str)>(), ancestor = class
  loop {
    invariant every member in found { @declared.declarations.has(member) }
    invariant every member in @declared.declarations {
      has_member(@declared, class, member)
        == (found.has(member)
          or (not replaced.has((member.kind, member.name))
            and has_member(@declared, ancestor, member)))
    }

    prove every member in @declared.declarations {
      is_own_or_inherited(@declared, ancestor, member)
    } by {
      one_step_up(@declared, ancestor, member)
    }

    @add_own(ancestor, edit found, edit replaced)
    ancestor = @declared.classes.first_base(ancestor) else return found
  }
}

fn Members.add_own(
  self,
  class: Str,
  edit found: List<read Declaration>,
  edit replaced: Set<(Kind, Str)>,
) {
  from self

  claim every member: Declaration {
    found.has(member)
      == ((old found).has(member)
        or (@declared.declarations.has(member)
          and member.owner == class
          and not (old replaced).has((member.kind, member.name))))
  }

  claim every member: Declaration {
    replaced.has((member.kind, member.name))
      == ((old replaced).has((member.kind, member.name)) or redeclares(@declared, class, member))
  }

  own = @by_owner.get(class) else return
  for member in own {
    if not replaced.has((member.kind, member.name)) { found.push(member) }
  }

  for at, member in own {
    invariant every key: (Kind, Text) {
      replaced.has(key)
        == ((old replaced).has(key)
          or any done in own[..at] { done.kind == key.0 and done.name == key.1 })
    }

    replaced.add((member.kind, member.name))
  }
}

// A count with no upper limit.
pub spec data Steps { count: Int }

// Whether a script can use the declaration on this class. A free function's class is "".
pub spec fn has_member(declared: Script, class: Str, member: Declaration) -> Bool {
  opaque
  any steps: Steps { comes_down(declared, class, member, steps.count) }
}

// The member is declared so many steps above the class, and nothing on the way down replaces it.
pub spec fn comes_down(declared: Script, class: Str, member: Declaration, steps: Int) -> Bool {
  decreases max(steps, 0)

  if steps <= 0 { return member.owner == class }
  base = declared.classes.bases_of(class).first() else return false
  not redeclares(declared, class, member) and comes_down(declared, base, member, steps - 1)
}

spec fn redeclares(declared: Script, class: Str, member: Declaration) -> Bool {
  any other in declared.declarations {
    other.owner == class and other.kind == member.kind and other.name == member.name
  }
}

spec fn is_own_or_inherited(declared: Script, class: Str, member: Declaration) -> Bool {
  has_member(declared, class, member)
    == (member.owner == class
      or (declared.classes.bases_of(class).first() is some(base)
        and not redeclares(declared, class, member)
        and has_member(declared, base, member)))
}

proof fn one_step_up(declared: Script, class: Str, member: Declaration) {
  claim is_own_or_inherited(declared, class, member)

  if member.owner == class { is_member_at(declared, class, member, Steps { count: 0 }) }
  if declared.classes.bases_of(class).first() is some(base)
      and not redeclares(declared, class, member) {
    prove every steps: Steps {
      if comes_down(declared, base, member, steps.count) { has_member(declared, class, member) }
    } by {
      is_member_at(declared, class, member, Steps { count: max(steps.count, 0) + 1 })
    }

    prove every steps: Steps {
      if steps.count > 0 and comes_down(declared, class, member, steps.count) {
        has_member(declared, base, member)
      }
    } by {
      is_member_at(declared, base, member, Steps { count: steps.count - 1 })
    }
  }
}

proof fn is_member_at(declared: Script, class: Str, member: Declaration, steps: Steps) {
  claim if comes_down(declared, class, member, steps.count) { has_member(declared, class, member) }
}
