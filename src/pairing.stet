// Pairs a declaration with engine functions, for every call that it allows.
import ./calls
import ./lookup { Binding }
import ./overloads { Api, Call, Resolution }

// `calls` has each argument count with each choice of members, from the shortest to the longest.
pub data Pairing { binding: Binding, calls: List<Resolution> }

pub fn pair(api: Api, binding: Binding) -> Pairing {
  claim identical(result.binding, binding) and is_right(api, result)

  // An author who follows a paired declaration never makes a call that the engine can't take.
  claim if result.is_complete() {
    every arguments: List<Text> {
      if calls.allows(api.conversions, binding.declaration, arguments) {
        any resolution in result.calls {
          resolution.call.arguments == arguments
            and resolution.call.returns.value == binding.declaration.returns
            and resolution.outcome is :works(function)
            and api.can_take(function, resolution.call)
            and api.can_return(function, resolution.call)
        }
      }
    }
  }

  returns = Frozen.of(binding.declaration.returns)
  var resolved = List<Resolution>()
  for arguments in take calls.argument_lists(api.conversions, binding.declaration) {
    resolved.push(api.resolve(binding.candidates, Call { arguments, returns }))
  }

  Pairing { binding, calls: resolved }
}

pub fn Pairing.is_complete(self) -> Bool { @calls.all(call => call.outcome is :works(_)) }

// The functions that the declaration is bound to, which is none of them if any call fails.
pub fn Pairing.targets(self) -> List<Size> {
  claim every function: Size { result.has(function) == @binds(function) }

  if not @is_complete() { return [] }
  @calls.filter_map(call => if call.outcome is :works(function) { function } else { none })
}

// How many arguments its calls pass.
pub fn Pairing.counts(self) -> Set<Size> {
  claim every count: Size {
    result.has(count) == any resolution in @calls { resolution.call.arguments.size == count }
  }

  var counts = Set<Size>()
  for resolution in @calls { counts.add(resolution.call.arguments.size) }
  counts
}

// How many arguments its longest calls pass.
pub fn Pairing.full_count(self) -> Size {
  claim every resolution in @calls { resolution.call.arguments.size <= result }
  claim any resolution in @calls { resolution.call.arguments.size == result }

  @calls.map(resolution => resolution.call.arguments.size).max() else panic("there's always a call")
}

// For each shorter call's arguments, the functions that its full calls work by, in their order.
pub type FullTargets = Map<[Text], List<Size>>

pub fn Pairing.full_targets(self) -> FullTargets {
  claim @are_full_targets(result)

  counts = @counts()
  full_count = @full_count()
  var found = FullTargets()
  for at, resolution in @calls {
    invariant every start: List<Text> {
      every target: Size {
        is_listed(found, start, target)
          == (counts.has(start.size)
            and start.size < full_count
            and any full in @calls[..at] { @is_full_call(full, start, target) })
      }
    }

    arguments = resolution.call.arguments
    if arguments.size != full_count { continue }
    :works(function) = resolution.outcome else continue
    spec before = found
    for count in reverse 0..full_count {
      invariant every start: List<Text> {
        every target: Size {
          is_listed(found, start, target)
            == (is_listed(before, start, target)
              or (target == function
                and counts.has(start.size)
                and count <= start.size < full_count
                and begins_with(arguments, start)))
        }
      }

      if not counts.has(count) { continue }
      edit functions = found.get_or_insert(arguments[..count], [])

      // Then it was added for the shorter counts too.
      if functions.has(function) { break }
      functions.push(function)
    }
  }

  found
}

pub spec fn Pairing.are_full_targets(self, found: FullTargets) -> Bool {
  every resolution in @calls {
    every function: Size {
      arguments = resolution.call.arguments
      is_listed(found, arguments, function)
        == (arguments.size < @full_count() and @has_full_call(arguments, function))
    }
  }
}

// Whether one of the longest calls begins with these arguments, and works by this function.
pub spec fn Pairing.has_full_call(self, arguments: [Text], function: Size) -> Bool {
  any full in @calls { @is_full_call(full, arguments, function) }
}

spec fn Pairing.is_full_call(self, full: Resolution, arguments: [Text], function: Size) -> Bool {
  full.call.arguments.size == @full_count()
    and begins_with(full.call.arguments, arguments)
    and full.outcome == :works(function)
}

spec fn begins_with(arguments: [Text], start: [Text]) -> Bool {
  start.size <= arguments.size and every at, argument in start { arguments[at] == argument }
}

spec fn is_listed(found: FullTargets, arguments: [Text], function: Size) -> Bool {
  found.get(arguments) is some(functions) and functions.has(function)
}

pub spec fn Pairing.binds(self, function: Size) -> Bool {
  (every call in @calls { call.outcome is :works(_) })
    and any call in @calls { call.outcome is :works(winner) and winner == function }
}

// The calls are just those that the declaration allows. Each is resolved by the types that it
// passes, as if they had been declared alone.
pub spec fn is_right(api: Api, pairing: Pairing) -> Bool {
  declaration = pairing.binding.declaration
  has_every_call(api, pairing) and every resolution in pairing.calls {
    calls.allows(api.conversions, declaration, resolution.call.arguments)
      and resolution.call.returns.value == declaration.returns
      and api.is_right(resolution.outcome, pairing.binding.candidates, resolution.call)
      and api.are_offers(resolution.offers, pairing.binding.candidates, resolution.call)
  }
}

spec fn has_every_call(api: Api, pairing: Pairing) -> Bool {
  opaque
  every arguments: List<Text> {
    if calls.allows(api.conversions, pairing.binding.declaration, arguments) {
      any resolution in pairing.calls { resolution.call.arguments == arguments }
    }
  }
}
