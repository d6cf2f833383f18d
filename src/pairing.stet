// Pairs a declaration with engine functions, for every call that it allows.
import ./calls
import ./lookup { Binding }
import ./overloads { Api, Call, Resolution }

// `calls` has each argument count with each choice of members, from the shortest to the longest.
pub data Pairing { binding: Binding, calls: List<Resolution> }

pub fn pair(api: Api, binding: Binding) -> Pairing {
  claim identical(result.binding, binding) and is_right(api, result)

  // An author who follows a paired declaration never makes a call that the engine can't take.
  claim if result.is_complete() {
    every arguments: List<Text> {
      if calls.allows(api.conversions, binding.declaration, arguments) {
        any resolution in result.calls {
          resolution.call.arguments == arguments
            and resolution.call.returns.value == binding.declaration.returns
            and resolution.outcome is :works(function)
            and api.can_take(function, resolution.call)
            and api.can_return(function, resolution.call)
        }
      }
    }
  }

  returns = Frozen.of(binding.declaration.returns)
  var resolved = List<Resolution>()
  for arguments in take calls.argument_lists(api.conversions, binding.declaration) {
    resolved.push(api.resolve(binding.candidates, Call { arguments, returns }))
  }

  Pairing { binding, calls: resolved }
}

pub fn Pairing.is_complete(self) -> Bool { @calls.all(call => call.outcome is :works(_)) }

// The functions that the declaration is bound to, which is none of them if any call fails.
pub fn Pairing.targets(self) -> List<Size> {
  claim every function: Size { result.has(function) == @binds(function) }

  if not @is_complete() { return [] }
  @calls.filter_map(call => if call.outcome is :works(function) { function } else { none })
}

// How many arguments its calls pass.
pub fn Pairing.counts(self) -> Set<Size> {
  claim every count: Size {
    result.has(count) == any resolution in @calls { resolution.call.arguments.size == count }
  }

  var counts = Set<Size>()
  for resolution in @calls { counts.add(resolution.call.arguments.size) }
  counts
}

// How many arguments its longest calls pass.
pub fn Pairing.full_count(self) -> Size {
  claim every resolution in @calls { resolution.call.arguments.size <= result }
  claim any resolution in @calls { resolution.call.arguments.size == result }

  @calls.map(resolution => resolution.call.arguments.size).max() else panic("there's always a call")
}

pub spec fn Pairing.binds(self, function: Size) -> Bool {
  (every call in @calls { call.outcome is :works(_) })
    and any call in @calls { call.outcome is :works(winner) and winner == function }
}

// The calls are just those that the declaration allows. Each is resolved by the types that it
// passes, as if they had been declared alone.
pub spec fn is_right(api: Api, pairing: Pairing) -> Bool {
  declaration = pairing.binding.declaration
  has_every_call(api, pairing) and every resolution in pairing.calls {
    calls.allows(api.conversions, declaration, resolution.call.arguments)
      and resolution.call.returns.value == declaration.returns
      and api.is_right(resolution.outcome, pairing.binding.candidates, resolution.call)
      and api.are_offers(resolution.offers, pairing.binding.candidates, resolution.call)
  }
}

spec fn has_every_call(api: Api, pairing: Pairing) -> Bool {
  opaque
  every arguments: List<Text> {
    if calls.allows(api.conversions, pairing.binding.declaration, arguments) {
      any resolution in pairing.calls { resolution.call.arguments == arguments }
    }
  }
}

pub spec fn adds_optional_parameters(before: Binding, after: Binding) -> Bool {
  count = before.declaration.parameters.size
  identical(after.candidates, before.candidates)
    and after.declaration.use == before.declaration.use
    and after.declaration.required == before.declaration.required
    and after.declaration.returns == before.declaration.returns
    and count <= after.declaration.parameters.size
    and after.declaration.parameters[..count] == before.declaration.parameters
}

// More optional parameters leave the calls as they were, and add only longer ones.
pub proof fn keeps_calls(api: Api, before: Pairing, after: Pairing) {
  require is_right(api, before) and is_right(api, after)
  require adds_optional_parameters(before.binding, after.binding)
  claim every resolution in before.calls {
    resolution.call.arguments.size <= before.binding.declaration.parameters.size
      and any same in after.calls { is_alike(same, resolution) }
  }

  claim every resolution in after.calls {
    if resolution.call.arguments.size <= before.binding.declaration.parameters.size {
      any same in before.calls { is_alike(same, resolution) }
    }
  }

  prove every resolution in before.calls {
    any same in after.calls { is_alike(same, resolution) }
  } by {
    has_alike(api, after, resolution)
  }

  prove every resolution in after.calls {
    if resolution.call.arguments.size <= before.binding.declaration.parameters.size {
      any same in before.calls { is_alike(same, resolution) }
    }
  } by {
    has_alike(api, before, resolution)
  }
}

proof fn has_alike(api: Api, paired: Pairing, resolution: Resolution) {
  require is_right(api, paired)
  require calls.allows(api.conversions, paired.binding.declaration, resolution.call.arguments)
  require resolution.call.returns.value == paired.binding.declaration.returns
  require api.is_right(resolution.outcome, paired.binding.candidates, resolution.call)
  claim any same in paired.calls { is_alike(same, resolution) }

  prove every same in paired.calls {
    if same.call.arguments == resolution.call.arguments { is_alike(same, resolution) }
  } by {
    prove same.call == resolution.call
  }
}

// It's the same call, and if either picks a function then so does the other.
pub spec fn is_alike(one: Resolution, other: Resolution) -> Bool {
  one.call == other.call
    and (one.outcome == other.outcome or (one.outcome is :tie(_) and other.outcome is :tie(_)))
}
