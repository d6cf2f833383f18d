// Pairs a declaration with engine functions, for every argument count that it allows.
import ./lookup { Binding }
import ./overloads { Api, Call, Resolution }
import ./script { Declaration }
import ./syntax { ScriptType }

// `calls` has a call for each argument count, from the shortest to the longest.
pub data Pairing { binding: Binding, calls: List<Resolution> }

pub fn pair(api: Api, binding: Binding) -> Pairing {
  claim identical(result.binding, binding) and is_right(api, result)

  // An author who follows a paired declaration never makes a call that the engine can't take.
  claim if result.is_complete() {
    every count in binding.declaration.required..binding.declaration.parameters.size + 1 {
      resolution = result.calls[count - binding.declaration.required]
      is_call_of(resolution.call, binding.declaration, count)
        and resolution.outcome is :works(function)
        and api.can_take(function, resolution.call)
        and api.can_return(function, resolution.call)
    }
  }

  declaration = binding.declaration
  returns = Frozen.of(declaration.returns)
  var calls = List<Resolution>()
  for count in declaration.required..declaration.parameters.size + 1 {
    calls.push(api.resolve(binding.candidates, call_with(declaration, count, returns)))
  }

  Pairing { binding, calls }
}

fn call_with(declaration: Declaration, count: Size, returns: Frozen<ScriptType>) -> Call {
  proved require returns.value == declaration.returns
  require count <= declaration.parameters.size
  claim is_call_of(result, declaration, count)

  arguments = declaration.parameters[..count].map(parameter => copy parameter.script_type.spelled)
  Call { arguments, returns }
}

pub fn Pairing.is_complete(self) -> Bool { @calls.all(call => call.outcome is :works(_)) }

// The functions that the declaration is bound to, which is none of them if any count fails.
pub fn Pairing.targets(self) -> List<Size> {
  claim every function: Size { result.has(function) == @binds(function) }

  if not @is_complete() { return [] }
  @calls.filter_map(call => if call.outcome is :works(function) { function } else { none })
}

pub spec fn Pairing.binds(self, function: Size) -> Bool {
  (every call in @calls { call.outcome is :works(_) })
    and any call in @calls { call.outcome is :works(winner) and winner == function }
}

pub spec fn is_right(api: Api, pairing: Pairing) -> Bool {
  declaration = pairing.binding.declaration
  pairing.calls.size == declaration.parameters.size - declaration.required + 1
    and every at, resolution in pairing.calls {
      is_call_of(resolution.call, declaration, declaration.required + at)
        and api.is_right(resolution.outcome, pairing.binding.candidates, resolution.call)
        and api.are_offers(resolution.offers, pairing.binding.candidates, resolution.call)
    }
}

spec fn is_call_of(call: Call, declaration: Declaration, count: Int) -> Bool {
  call.arguments.size == count
    and count <= declaration.parameters.size
    and call.returns.value == declaration.returns
    and every at, argument in call.arguments {
      argument == declaration.parameters[at].script_type.spelled
    }
}
