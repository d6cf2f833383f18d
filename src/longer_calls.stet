// An index of a declaration's calls, which finds the longer ones that begin like a given call.
import ./pairing { Pairing }

// For each call, where the longer ones that begin with its arguments are in `Pairing.calls`.
pub type LongerCalls { positions: Positions, by_position: List<List<Size>> }

// Where the call with these arguments is.
type Positions = Map<[Text], Size>

// They're in rising order.
pub fn LongerCalls.than(self, arguments: [Text]) -> [Size] {
  from self

  @by_position[@positions.get(arguments) else panic("the pairing has this call")]
}

// Each call is linked to the next shorter one, since looking up each of its beginnings would take
// time by the cube of the number of parameters.
pub fn LongerCalls.new(paired: Pairing) -> LongerCalls {
  claim result.are_right(paired)

  var positions = Positions()
  for at, resolution in paired.calls {
    invariant every start, position in positions {
      position < at and paired.calls[position].call.arguments == start
    }

    invariant every done in paired.calls[..at] { positions.has(done.call.arguments) }

    positions[resolution.call.arguments] = at
  }

  counts = paired.counts()
  links = paired.calls.map(resolution => next_shorter(resolution.call.arguments, positions, counts))
  var by_position = List.filled(paired.calls.size, List<Size>())
  for at in 0..paired.calls.size {
    invariant by_position.size == paired.calls.size
    invariant every start, position in positions {
      every other: Size {
        by_position[position].has(other)
          == (other < at and goes_past(paired.calls[other].call.arguments, start))
      }
    }

    spec arguments = paired.calls[at].call.arguments
    var reached = at
    while links[reached] is some(shorter) {
      invariant by_position.size == paired.calls.size and reached < paired.calls.size
      invariant reached == at or goes_past(arguments, paired.calls[reached].call.arguments)
      invariant every start, position in positions {
        every other: Size {
          by_position[position].has(other)
            == ((other < at
                or (other == at and start.size >= paired.calls[reached].call.arguments.size))
              and goes_past(paired.calls[other].call.arguments, start))
        }
      }

      by_position[shorter].push(at)
      reached = shorter
    }
  }

  LongerCalls { positions, by_position }
}

// The longest of the other calls that these arguments begin with.
fn next_shorter(arguments: [Text], positions: Positions, counts: Set<Size>) -> Size? {
  claim if result is some(at) {
    any start, position in positions { position == at and goes_past(arguments, start) }
  }

  claim every start, _ in positions {
    if counts.has(start.size) and goes_past(arguments, start) {
      result is some(at)
        and any longest, position in positions { position == at and start.size <= longest.size }
    }
  }

  for count in reverse 0..arguments.size {
    if counts.has(count) and positions.get(arguments[..count]) is some(at) { return at }
  }

  none
}

pub spec fn LongerCalls.are_right(self, paired: Pairing) -> Bool {
  every resolution in paired.calls {
    arguments = resolution.call.arguments
    @positions.get(arguments) is some(position)
      and @by_position.get(position) is some(longer)
      and are_longer(paired, longer, arguments)
  }
}

pub spec fn are_longer(paired: Pairing, longer: [Size], start: [Text]) -> Bool {
  every at: Size {
    longer.has(at) == (at < paired.calls.size and goes_past(paired.calls[at].call.arguments, start))
  }
}

pub spec fn goes_past(arguments: [Text], start: [Text]) -> Bool {
  start.size < arguments.size and arguments[..start.size] == start
}
