// Sorts every engine function into bound, hidden or unreachable.
import ./analysis { Analysis }
import ./pairing { Pairing }

pub data Inventory { bound: List<Size> = [], hidden: List<Size> = [], unreachable: List<Size> = [] }

pub fn Inventory.of(found: Analysis) -> Inventory {
  claim every id in 0..found.api.functions.size { result.times_listed(id) == 1 }

  claim result.bound.size + result.hidden.size + result.unreachable.size == found.api.functions.size
  claim every id, function in found.api.functions {
    result.hidden.has(id) == function.is_hidden
      and result.bound.has(id) == (not function.is_hidden and is_bound(id, found.pairings))
  }

  claim result.unreachable.is_empty() == every id, function in found.api.functions {
    function.is_hidden or is_bound(id, found.pairings)
  }

  targets = all_targets(found.pairings)
  var inventory = Inventory {}
  for id, function in found.api.functions {
    invariant every other: Size {
      inventory.times_listed(other) == if other < id { 1 } else { 0 }
    }

    if function.is_hidden {
      inventory.hidden.push(id)
    } else if targets.has(id) {
      inventory.bound.push(id)
    } else {
      inventory.unreachable.push(id)
    }
  }

  inventory
}

fn all_targets(pairings: [Pairing]) -> Set<Size> {
  claim every id: Size { result.has(id) == is_bound(id, pairings) }

  var targets = Set<Size>()
  for paired in pairings { targets.extend(paired.targets()) }
  targets
}

pub spec fn is_bound(id: Size, pairings: [Pairing]) -> Bool {
  any paired in pairings { paired.binds(id) }
}

spec fn Inventory.times_listed(self, id: Size) -> Int {
  @bound.count_of(id) + @hidden.count_of(id) + @unreachable.count_of(id)
}
