// What a call would lose by going to a function, in its arguments or its result.
import ./conversions { Received }
import ./engine { Function }
import ./overloads { Api, Call, Resolution }
import ./script { Parameter }

pub type Place = argument(Size) | returned

pub type Lost =
  | values(example: Text?)  // by a lossy row, which may give a value that would be changed
  | writes                  // what the engine writes to a reference
  | buffer                  // what it writes through a pointer
  | subclass_part           // what an object has beyond the base that it's copied as

// For a union, `script_type` is the member that has the loss.
pub data Loss { place: Place, script_type: Text, lost: Lost }

// Where information is lost if the call goes to this function, which has to be able to take it.
pub fn of_call(api: Api, function: Size, call: Call) -> List<Loss> {
  claim result.is_empty() == not loses_information(api, function, call)

  target = api.functions[function]
  var found = List<Loss>()
  for at, argument in call.arguments {
    invariant found.is_empty() == not any done in 0..at { loses_argument(api, target, call, done) }

    if api.argument_conversion(function, call, at) is some(conversion) and conversion.is_lossy {
      found.push(Loss {
        place: :argument(at),
        script_type: argument,
        lost: :values(conversion.example),
      })
    }

    parameter = target.parameters[at]
    if api.conversions.drops_writes(argument, parameter) {
      found.push(Loss { place: :argument(at), script_type: argument, lost: :writes })
    } else if api.conversions.drops_buffer(argument, parameter) {
      found.push(Loss { place: :argument(at), script_type: argument, lost: :buffer })
    }

    if api.conversions.slices(argument, parameter) {
      found.push(Loss { place: :argument(at), script_type: argument, lost: :subclass_part })
    }
  }

  if api.receive(function, call) is some(Received { script_type, conversion })
      and conversion.is_lossy {
    found.push(Loss { place: :returned, script_type, lost: :values(conversion.example) })
  }

  found
}

// Every loss of these calls, once each, by argument and then by member, with the result last.
pub fn of_calls(
  api: Api,
  function: Size,
  parameters: [Parameter],
  having: [read Resolution],
) -> List<Loss> {
  claim every resolution in having {
    every loss in of_call(api, function, resolution.call) { result.has(loss) }
  }

  var found = Set<Loss>()
  for resolution in having { found.extend(of_call(api, function, resolution.call)) }

  // A type that isn't a member has no rank, and needs none.
  var ranks = Map<(Size, Str), Size>()
  for at, parameter in parameters {
    for rank, member in parameter.script_type.members { ranks[(at, member)] = rank }
  }

  found.keys().sorted_by(loss => match loss.place {
    :argument(at) => (at, ranks.get((at, loss.script_type)) else 0)
    :returned => (parameters.size, 0)
  })
}

pub spec fn loses_information(api: Api, function: Size, call: Call) -> Bool {
  target = api.functions.get(function) else return false
  api.conversions.loses_result(call.returns.value, target.returns)
    or any at in 0..call.arguments.size { loses_argument(api, target, call, at) }
}

spec fn loses_argument(api: Api, target: Function, call: Call, at: Int) -> Bool {
  argument = call.arguments.get(at) else return false
  parameter = target.parameters.get(at) else return false
  api.conversions.find(:to_engine, argument, parameter.spelled)?.is_lossy == true
    or api.conversions.drops_writes(argument, parameter)
    or api.conversions.drops_buffer(argument, parameter)
    or api.conversions.slices(argument, parameter)
}
