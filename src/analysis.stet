// Pairs all the declarations with the engine's functions.
import ./conversions
import ./engine { Engine }
import ./lookup
import ./names { Habits }
import ./overloads { Api }
import ./pairing { Pairing }
import ./script { Script }

pub data Analysis { api: Api, pairings: List<Pairing> }

pub fn analyze(
  declared: Script,
  listing: Engine,
  listed: conversions.Table,
  habits: Habits,
) -> Analysis {
  claim if succeeds {
    every paired in result.pairings { pairing.is_right(result.api, paired) }
  }

  class_pairs = habits.pair_classes(declared.classes.classes(), listing.classes.classes())
  api = Api(listing, listed, class_pairs)
  var pairings = List<Pairing>()
  for binding in lookup.bindings(declared, api, habits) {
    pairings.push(pairing.pair(api, binding))
  }

  Analysis { api, pairings }
}
