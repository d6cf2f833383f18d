// Finds the engine functions that a declaration could mean, by name and by inheritance.
import ./engine { Function, Kind }
import ./names { Habits }
import ./overloads { Api }
import ./script { Declaration, Use }
import ./shadowing { Shadows }

// For each way to name a function, the functions that answer to it in each class.
type ByName = Map<(Kind, Use, Text), Map<Text, List<Size>>>

pub type Index {
  pub readonly api: read Api,
  pub readonly habits: read Habits,
  by_name: ByName,
  shadows: Shadows,
}
  claim identical(@shadows.api, @api)
  claim files_first(@by_name, @api.functions, @api.functions.size, @habits)

pub fn Index.new(api: Api, habits: Habits) -> Index {
  claim identical(result.api, api) and result.habits == habits

  var by_name = ByName()
  for id, function in api.functions { file(edit by_name, id, function, keys_of(function, habits)) }

  Index { api, habits, by_name, shadows: Shadows(api) }
}

fn keys_of(function: Function, habits: Habits) -> List<(Use, Text)> {
  claim every use: Use {
    every key: Text {
      result.has((use, key)) == is_named(function, habits, use, key)
    }
  }

  if function.twin_role == :ignored { return [] }
  if function.kind == :constructor { return [(:call, "constructor")] }
  var keys = List<(Use, Text)>()
  spellings = habits.spellings(function.name)
  for at, spelling in spellings {
    invariant every use: Use {
      every key: Text {
        keys.has((use, key)) == any done in spellings[..at] { gives_key(done, use, key) }
      }
    }

    keys.push((:call, names.key(spelling)))
    if names.key_after("get", spelling) is some(property) { keys.push((:get, property)) }
    if names.key_after("is", spelling) is some(property) { keys.push((:get, property)) }
    if names.key_after("set", spelling) is some(property) { keys.push((:set, property)) }
  }

  keys
}

fn file(edit by_name: ByName, id: Size, function: Function, keys: [(Use, Text)]) {
  claim every slot: Slot {
    is_filed(by_name, slot)
      == (is_filed(old by_name, slot)
        or (slot.id == id
          and slot.kind == function.kind
          and slot.owner == function.owner
          and keys.has((slot.use, slot.key))))
  }

  for (use, key) in keys {
    by_name
      .get_or_insert((function.kind, use, key), Map())
      .get_or_insert(function.owner, [])
      .push(id)
  }
}

// One name to look for, as it's seen from one script class.
data Search { receiver: Str, kind: Kind, use: Use, key: Str }

// A property has a second name to try. `length` is read by Length() only if there's no
// GetLength() or IsLength(), so that `open` means IsOpen() and not Open(). And `isOpen` is written
// by SetOpen() if there's no SetIsOpen().
pub fn Index.candidates(self, receiver: Str, declaration: Declaration) -> Set<Size> {
  claim every id: Size {
    result.has(id) == could_mean(@api, @habits, receiver, declaration, id)
  }

  key = names.key(declaration.name)
  search = Search { receiver, kind: declaration.kind, use: declaration.use, key }
  found = @visible(search)
  prove if not found.is_empty() { is_visible(@api, @habits, search, found.keys()[0]) }
  if not found.is_empty() { return found }
  match declaration.use {
    :call => found
    :get => @visible(Search { ..search, use: :call })
    :set => {
      rest = names.key_after("is", declaration.name) else return found
      @visible(Search { ..search, key: rest })
    }
  }
}

fn Index.visible(self, search: Search) -> Set<Size> {
  claim every id: Size { result.has(id) == is_visible(@api, @habits, search, id) }

  without_overridden(@api, @unshadowed(search))
}

fn Index.matching(self, search: Search) -> List<Size> {
  claim every id: Size { result.has(id) == is_match(@api, @habits, search, id) }

  Search { receiver, kind, use, key } = search
  prove every id, function in @api.functions {
    is_filed(@by_name, Slot { kind, use, key, owner: function.owner, id })
      == (function.kind == kind and is_named(function, @habits, use, key))
  }

  by_owner = @by_name.get((kind, use, key)) else return []
  var found = List<Size>()
  owners = scopes(@api, receiver, kind)
  for at, owner in owners {
    invariant every id: Size {
      found.has(id)
        == (@api.functions.get(id) is some(function)
          and function.kind == kind
          and owners[..at].has(function.owner)
          and is_named(function, @habits, use, key))
    }

    prove every id: Size {
      is_filed(@by_name, Slot { kind, use, key, owner, id })
        == (by_owner.get(owner) is some(own) and own.has(id))
    }

    if by_owner.get(owner) is some(own) { found.extend(own) }
  }

  found
}

fn Index.unshadowed(self, search: Search) -> List<Size> {
  claim every id: Size { result.has(id) == is_left(@api, @habits, search, id) }

  found = @matching(search)
  if search.kind is :free | :constructor { return found }
  class = @api.conversions.class_pairs.get(search.receiver) else return found
  @shadows.unshadowed(class, found)
}

// They come out in the order of their signatures, whatever the order of a class's bases.
fn without_overridden(api: Api, ids: [Size]) -> Set<Size> {
  proved require every id in ids { id < api.functions.size }
  claim every id: Size {
    result.has(id) == (ids.has(id) and not is_overridden(api, ids, id))
  }

  if ids.size < 2 { return Set.of(ids) }

  // Comparing every pair would take too long for a name with hundreds of overloads.
  groups = by_parameters(api, ids)
  var kept = List<Size>()
  for _, group in groups {
    invariant every id in kept { ids.has(id) and not is_overridden(api, ids, id) }
    invariant every id in ids {
      _rest.has(api.functions[id].spelled_types()) or is_overridden(api, ids, id) or kept.has(id)
    }

    keep_unless_overridden(api, group, edit kept)
  }

  kept.sort()
  Set.of(kept)
}

fn by_parameters(api: Api, ids: [Size]) -> Map<List<Str>, List<Size>> {
  proved require every id in ids { id < api.functions.size }
  claim every id in ids {
    result.get(api.functions[id].spelled_types()) is some(group) and group.has(id)
  }

  claim every types, group in result {
    every id in group { ids.has(id) and api.functions[id].spelled_types() == types }
  }

  ids.group_by(id => api.functions[id].spelled_types())
}

// The functions in a group all have the same parameter types.
fn keep_unless_overridden(api: Api, group: [Size], edit kept: List<Size>) {
  proved require every id in group { id < api.functions.size }
  proved require every id in group {
    every other in group {
      api.functions[id].spelled_types() == api.functions[other].spelled_types()
    }
  }

  claim every id: Size {
    kept.has(id) == ((old kept).has(id) or (group.has(id) and not is_overridden(api, group, id)))
  }

  for id in group {
    if not group.any(other => overrides(api, other, id)) { kept.push(id) }
  }
}

// The engine classes whose functions of this kind a script class can reach.
fn scopes(api: Api, receiver: Str, kind: Kind) -> List<Str> {
  from api

  claim every owner: Text { result.has(owner) == is_in_scope(api, receiver, kind, owner) }

  if kind == :free { return [""] }
  class = api.conversions.class_pairs.get(receiver) else return []
  if kind == :constructor { [class] } else { api.conversions.engine_classes.lineage(class) }
}

// Of two functions with the same parameter types, whether the first replaces the second.
fn overrides(api: Api, derived_id: Size, base_id: Size) -> Bool {
  proved require derived_id < api.functions.size and base_id < api.functions.size
  proved require api.functions[derived_id].spelled_types() == api.functions[base_id].spelled_types()
  claim result == is_override(api, derived_id, base_id)

  derived = api.functions[derived_id]
  base = api.functions[base_id]
  derived.owner != base.owner
    and derived.name == base.name
    and api.conversions.engine_classes.distance(derived.owner, base.owner) is not none
}

// Whether the function is one of those that the declaration could mean, on this script class.
pub spec fn could_mean(
  api: Api,
  habits: Habits,
  receiver: Str,
  declaration: Declaration,
  id: Size,
) -> Bool {
  key = names.key(declaration.name)
  first = Search { receiver, kind: declaration.kind, use: declaration.use, key }
  if any other: Size { is_visible(api, habits, first, other) } {
    return is_visible(api, habits, first, id)
  }

  match declaration.use {
    :call => false
    :get => is_visible(api, habits, Search { ..first, use: :call }, id)
    :set => names.key_after("is", declaration.name) is some(rest)
      and is_visible(api, habits, Search { ..first, key: rest }, id)
  }
}

// The function matches and isn't shadowed, and no other that's left overrides it.
spec fn is_visible(api: Api, habits: Habits, search: Search, id: Size) -> Bool {
  opaque
  is_left(api, habits, search, id) and not any other: Size {
    is_left(api, habits, search, other) and is_override(api, other, id)
  }
}

spec fn is_left(api: Api, habits: Habits, search: Search, id: Size) -> Bool {
  is_match(api, habits, search, id) and not is_shadowed(api, search.receiver, id)
}

// Whether it's a method that's shadowed in the script class's engine class.
pub spec fn is_shadowed(api: Api, receiver: Str, id: Size) -> Bool {
  opaque
  function = api.functions.get(id) else return false
  class = api.conversions.class_pairs.get(receiver) else return false
  function.kind is :method | :static_method and not shadowing.has_method(api, class, id)
}

spec fn is_overridden(api: Api, ids: [Size], id: Size) -> Bool {
  any other in ids { is_override(api, other, id) }
}

spec fn is_override(api: Api, derived_id: Size, base_id: Size) -> Bool {
  opaque
  derived = api.functions.get(derived_id) else return false
  base = api.functions.get(base_id) else return false
  derived.name == base.name
    and derived.spelled_types() == base.spelled_types()
    and derived.owner != base.owner
    and api.conversions.engine_classes.distance(derived.owner, base.owner) is not none
}

spec fn is_match(api: Api, habits: Habits, search: Search, id: Size) -> Bool {
  function = api.functions.get(id) else return false
  function.kind == search.kind
    and is_in_scope(api, search.receiver, search.kind, function.owner)
    and is_named(function, habits, search.use, search.key)
}

spec fn is_in_scope(api: Api, receiver: Str, kind: Kind, owner: Str) -> Bool {
  opaque
  class = api.conversions.class_pairs.get(receiver)
  match kind {
    :free => owner == ""
    :constructor => class == owner
    :method | :static_method =>
      class is some(own) and api.conversions.engine_classes.distance(own, owner) is not none
  }
}

spec fn is_named(function: Function, habits: Habits, use: Use, key: Str) -> Bool {
  opaque
  if function.twin_role == :ignored { return false }
  if function.kind == :constructor { return use == :call and key == "constructor" }
  any spelling: Text {
    habits.is_spelling(spelling, function.name) and gives_key(spelling, use, key)
  }
}

spec fn gives_key(spelling: Str, use: Use, key: Str) -> Bool {
  match use {
    :call => names.key(spelling) == key
    :get => names.key_after("get", spelling) == key or names.key_after("is", spelling) == key
    :set => names.key_after("set", spelling) == key
  }
}

// One place in the index.
data Slot { kind: Kind, use: Use, key: Text, owner: Text, id: Size }

spec fn is_filed(by_name: ByName, slot: Slot) -> Bool {
  by_name.get((slot.kind, slot.use, slot.key)) is some(by_owner)
    and by_owner.get(slot.owner) is some(ids)
    and ids.has(slot.id)
}

// The index has the first `count` functions under all their names, and nothing else.
spec fn files_first(by_name: ByName, functions: [Function], count: Int, habits: Habits) -> Bool {
  every slot: Slot {
    is_filed(by_name, slot)
      == (slot.id < count
        and functions.get(slot.id) is some(function)
        and function.kind == slot.kind
        and function.owner == slot.owner
        and is_named(function, habits, slot.use, slot.key))
  }
}
