// Pairs all the declarations with the engine's functions.
import ./calls
import ./conversions
import ./engine { Engine }
import ./inheritance
import ./lookup
import ./name_index
import ./names { Habits }
import ./overloads { Api }
import ./pairing { Pairing }
import ./script { Extension, Script }

pub type Analysis {
  pub readonly api: Api,
  pub readonly pairings: List<Pairing>,
  pub readonly missing_bases: List<Extension>,  // each `extends` that the engine lacks
}
  claim every paired in @pairings { pairing.is_right(@api, paired) }

pub data TooManyCalls { name: Text, line: Int }

pub fn analyze(
  declared: Script,
  listing: Engine,
  listed: conversions.Table,
  habits: Habits,
) -> Analysis {
  // The analysis is of these inputs.
  claim if succeeds {
    rules = result.api.conversions
    result.api.functions == listing.functions
      and result.api.usings == listing.usings
      and identical(rules.listed, listed)
      and identical(rules.engine_classes, listing.classes)
      and rules.class_pairs
        == habits.pair_classes(declared.classes.classes(), listing.classes.classes())
      and every class: Text {
        rules.script_classes.has(class) == declared.classes.declares(class)
      }
  }

  // Only what a script may use is checked, and against all the functions that it could mean.
  claim if succeeds {
    every paired in result.pairings {
      lookup.is_right(declared, result.api, habits, paired.binding)
    }
  }

  // Every declaration is checked on its own class.
  claim if succeeds {
    every declaration in declared.declarations {
      any paired in result.pairings {
        paired.binding.receiver == declaration.owner and paired.binding.declaration == declaration
      }
    }
  }

  // On each class that inherits it, it's checked against the functions that it could mean there.
  claim if succeeds {
    every class: Text {
      every member in declared.declarations {
        if inheritance.has_member(declared, class, member) {
          any paired in result.pairings {
            lookup.stands_for(result.api, habits, paired.binding, class, member)
          }
        }
      }
    }
  }

  // No call can go to a method that's shadowed in its class.
  claim if succeeds {
    every paired in result.pairings {
      every id in paired.binding.candidates {
        not name_index.is_shadowed(result.api, paired.binding.receiver, id)
      }
    }
  }

  // Every `extends` is checked.
  claim if succeeds {
    every extension: Extension {
      result.missing_bases.has(extension)
        == (declared.extensions.has(extension)
          and result.api.conversions.refuses_as(extension.class, extension.base))
    }
  }

  script_classes = declared.classes.classes()
  class_pairs = habits.pair_classes(script_classes, listing.classes.classes())
  api = Api(listing, listed, Set.of(script_classes), class_pairs)
  for declaration in declared.declarations {
    if calls.are_too_many(api.conversions, declaration) {
      fail TooManyCalls { name: declaration.name, line: declaration.line }
    }
  }

  bindings = lookup.bindings(declared, api, habits)
  var pairings = List<Pairing>()
  for at, binding in bindings {
    invariant pairings.size == at
      and every done in 0..at { identical(pairings[done].binding, bindings[done]) }

    pairings.push(pairing.pair(api, binding))
  }

  prove every paired in pairings {
    every id in paired.binding.candidates {
      not name_index.is_shadowed(api, paired.binding.receiver, id)
    }
  } by {
    lookup.nothing_is_shadowed(declared, api, habits, paired.binding)
  }

  missing_bases = declared.extensions.filter(extension => {
    api.conversions.refuses_as(extension.class, extension.base)
  })

  Analysis { api, pairings, missing_bases }
}
