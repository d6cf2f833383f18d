// Finds the engine functions that each declaration could mean, by name and by inheritance.
import ./engine { Kind }
import ./names { Habits }
import ./overloads { Api }
import ./script { Declaration, Script, Use }

// A declaration as it's used on one script class, which may have inherited it.
pub data Binding { receiver: Text, declaration: Declaration, candidates: Set<Size> }

// Returns a binding for each declaration, and another for each subclass that inherits it and
// reaches different engine functions by it than its base does. They're in the order of their lines.
pub fn bindings(declared: Script, api: Api, habits: Habits) -> List<Binding> {
  index = Index(api, habits)
  var found = declared.declarations.map(declaration => index.bind(declaration.owner, declaration))
  by_owner = declared.declarations.group_by(declaration => copy declaration.owner)
  for class in declared.classes.classes() {
    lineage = declared.classes.lineage(class)

    // Declaring a name again replaces all that the class would inherit by that name.
    var nearest = Map<(Kind, Text), Size>()
    for steps, ancestor in lineage {
      for declaration in by_owner.get(ancestor) else continue {
        is_visible = nearest.get_or_insert((declaration.kind, declaration.name), steps) == steps
        if steps == 0 or not is_visible { continue }
        if index.candidates(class, declaration) != index.candidates(lineage[1], declaration) {
          found.push(index.bind(class, declaration))
        }
      }
    }
  }

  found.sort_by(binding => binding.declaration.line)
  found
}

// The first words that make a function a property's getter or setter.
const accessor_verbs: List<(Text, Use)> = [("get", :get), ("is", :get), ("set", :set)]

// For each way to name a function, the functions that answer to it in each class.
type Index { api: read Api, by_name: Map<(Kind, Use, Text), Map<Text, List<Size>>> }

fn Index.new(api: Api, habits: Habits) -> Index {
  var index = Index { api, by_name: Map() }
  for id, function in api.functions {
    if function.kind == :constructor {
      index.add(id, :call, "constructor")
      continue
    }

    for spelling in habits.spellings(function.name) {
      index.add(id, :call, names.key(spelling))
      for (verb, use) in accessor_verbs {
        if names.key_after(verb, spelling) is some(property) { index.add(id, use, property) }
      }
    }
  }

  index
}

fn Index.add(edit self, id: Size, use: Use, key: Str) {
  function = @api.functions[id]
  @by_name
    .get_or_insert((function.kind, use, key), Map())
    .get_or_insert(function.owner, [])
    .push(id)
}

fn Index.bind(self, receiver: Str, declaration: Declaration) -> Binding {
  Binding { receiver, declaration, candidates: @candidates(receiver, declaration) }
}

// A property has a second name to try. `length` is read by Length() only if there's no
// GetLength() or IsLength(), so that `open` means IsOpen() and not Open(). And `isOpen` is written
// by SetOpen() if there's no SetIsOpen().
fn Index.candidates(self, receiver: Str, declaration: Declaration) -> Set<Size> {
  key = names.key(declaration.name)
  found = @named(receiver, declaration.kind, declaration.use, key)
  if not found.is_empty() { return found }
  match declaration.use {
    :call => found
    :get => @named(receiver, declaration.kind, :call, key)
    :set => @named(
      receiver,
      declaration.kind,
      :set,
      names.key_after("is", declaration.name) else return found,
    )
  }
}

fn Index.named(self, receiver: Str, kind: Kind, use: Use, key: Str) -> Set<Size> {
  by_owner = @by_name.get((kind, use, key)) else return Set()
  var found = List<Size>()
  for owner in scopes(@api, receiver, kind) {
    if by_owner.get(owner) is some(own) { found.extend(own) }
  }

  Set.of(found.filter(id => not found.any(other => overrides(@api, other, id))).sorted())
}

// The engine classes whose functions of this kind a script class can reach.
fn scopes(api: Api, receiver: Str, kind: Kind) -> List<Text> {
  if kind == :free { return [""] }
  class = api.conversions.class_pairs.get(receiver) else return []
  if kind == :constructor { [class] } else { api.conversions.engine_classes.lineage(class) }
}

fn overrides(api: Api, derived_id: Size, base_id: Size) -> Bool {
  derived = api.functions[derived_id]
  base = api.functions[base_id]
  derived.owner != base.owner
    and derived.name == base.name
    and derived.parameters == base.parameters
    and api.conversions.engine_classes.distance(derived.owner, base.owner) is not none
}
