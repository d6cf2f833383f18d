// Finds each declaration that has to be checked, and the script classes to check it on.
import ./engine { Kind }
import ./name_index { Index }
import ./names { Habits }
import ./overloads { Api }
import ./script { Declaration, Script }

// A declaration as it's used on one script class, which may have inherited it.
pub data Binding { receiver: Text, declaration: Declaration, candidates: Set<Size> }

// Returns a binding for each declaration, and another for each subclass that inherits it and
// reaches different engine functions by it than its base does. They're in the order of their lines.
pub fn bindings(declared: Script, api: Api, habits: Habits) -> List<Binding> {
  index = Index(api, habits)
  var found = declared.declarations.map(declaration => bind(index, declaration.owner, declaration))
  by_owner = declared.declarations.group_by(declaration => copy declaration.owner)
  for class in declared.classes.classes() {
    lineage = declared.classes.lineage(class)

    // Declaring a name again replaces all that the class would inherit by that name.
    var nearest = Map<(Kind, Text), Size>()
    for steps, ancestor in lineage {
      for declaration in by_owner.get(ancestor) else continue {
        is_nearest = nearest.get_or_insert((declaration.kind, declaration.name), steps) == steps
        if steps == 0 or not is_nearest { continue }
        if index.candidates(class, declaration) != index.candidates(lineage[1], declaration) {
          found.push(bind(index, class, declaration))
        }
      }
    }
  }

  found.sort_by(binding => binding.declaration.line)
  found
}

fn bind(index: Index, receiver: Str, declaration: Declaration) -> Binding {
  Binding { receiver, declaration, candidates: index.candidates(receiver, declaration) }
}
