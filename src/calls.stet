// The calls that a declaration allows: each argument count, with each choice of union members.
// A call that ends with `undefined` is the same as the shorter one without it.
import ./conversions { Conversions }
import ./script { Declaration, Parameter }

pub const most_allowed = 10_000

// The types that a parameter may be passed as, which are its members or else just its own.
pub fn choices(rules: Conversions, parameter: Parameter) -> List<Str> {
  from parameter

  claim result.size > 0
  claim every argument: Text { result.has(argument) == may_pass(rules, parameter, argument) }

  declared = parameter.script_type
  if not rules.splits(:to_engine, declared) { return [declared.spelled] }
  declared.members.map(member => member[..])
}

// Whether passing this leaves the argument out, provided that no later one is given.
pub fn leaves_out(rules: Conversions, declaration: Declaration, argument: Str) -> Bool {
  argument == "undefined" and declaration.use == :call and not rules.has_row(:to_engine, argument)
}

fn ends_left_out(rules: Conversions, declaration: Declaration, arguments: [Text]) -> Bool {
  arguments.last() is some(last) and leaves_out(rules, declaration, last)
}

// The last of the required arguments needn't be given either, if `undefined` can leave them out.
fn fewest_arguments(rules: Conversions, declaration: Declaration) -> Size {
  claim every count: Size {
    (result <= count)
      == every at in count..declaration.required { may_leave_out(rules, declaration, at) }
  }

  var count = declaration.required
  while count > 0
      and choices(rules, declaration.parameters[count - 1])
        .any(choice => leaves_out(rules, declaration, choice)) {
    count -= 1
  }

  count
}

// Counts the calls without making them, and stops as soon as they're over the limit.
pub fn are_too_many(rules: Conversions, declaration: Declaration) -> Bool {
  fewest = fewest_arguments(rules, declaration)
  var shorter = 0, starts = 1, longest = 1
  for count, parameter in declaration.parameters {
    if count >= fewest { shorter += longest }
    all = choices(rules, parameter)
    longest = starts * all.count(choice => not leaves_out(rules, declaration, choice))
    if shorter + longest > most_allowed { return true }
    starts *= all.size
  }

  false
}

// Each call's argument types. They're in the order of their counts, and then of the members as
// written, with the first argument changing slowest.
pub fn argument_lists(rules: Conversions, declaration: Declaration) -> List<List<Text>> {
  claim every arguments: List<Text> {
    result.has(arguments) == allows(rules, declaration, arguments)
  }

  // No call that a script can write goes unchecked, and none loses an argument that it gives.
  claim every written: List<Text> {
    every count: Size {
      if can_write(rules, declaration, written) and gives_just(rules, declaration, written, count) {
        result.has(written[..count])
      }
    }
  }

  // A declaration that doesn't mention `undefined` has just the calls that are written.
  claim if every parameter in declaration.parameters {
    not may_pass(rules, parameter, "undefined")
  } {
    every arguments: List<Text> {
      result.has(arguments) == can_write(rules, declaration, arguments)
    }
  }

  fewest = fewest_arguments(rules, declaration)
  var found = List<List<Text>>(), longest: List<List<Text>> = [[]]
  for count, parameter in declaration.parameters {
    invariant every arguments: List<Text> {
      longest.has(arguments)
        == (arguments.size == count and begins_call(rules, declaration, arguments))
    }

    invariant every arguments: List<Text> {
      found.has(arguments) == (arguments.size < count and allows(rules, declaration, arguments))
    }

    if count >= fewest {
      found.append(longest.filter(arguments => not ends_left_out(rules, declaration, arguments)))
    }

    longest = followed_by(longest, choices(rules, parameter))
  }

  longest.retain(arguments => not ends_left_out(rules, declaration, arguments))
  found + longest
}

// Each of the lists, followed by each of the choices in turn.
fn followed_by(take lists: List<List<Text>>, last_choices: [Str]) -> List<List<Text>> {
  claim every longer: List<Text> {
    result.has(longer)
      == (longer.size > 0
        and (old lists).has(longer[..longer.size - 1])
        and last_choices.has(longer[longer.size - 1]))
  }

  // Copying here would take time by the square of the number of parameters.
  if last_choices is [only] {
    for edit list in lists { list.push(only) }
    return lists
  }

  lists.flat_map(list => last_choices.map(last => list + [copy last]))
}

// Any required arguments that the call lacks are left out by `undefined`, and its last one isn't.
pub spec fn allows(rules: Conversions, declaration: Declaration, arguments: [Text]) -> Bool {
  begins_call(rules, declaration, arguments)
    and (every at in arguments.size..declaration.required { may_leave_out(rules, declaration, at) })
    and not (arguments.size > 0 and is_nothing(rules, declaration, arguments[arguments.size - 1]))
}

spec fn can_write(rules: Conversions, declaration: Declaration, written: [Text]) -> Bool {
  declaration.required <= written.size and begins_call(rules, declaration, written)
}

// The last argument that's given is the one that makes up this count.
spec fn gives_just(
  rules: Conversions,
  declaration: Declaration,
  written: [Text],
  count: Size,
) -> Bool {
  count <= written.size
    and (count == 0 or not is_nothing(rules, declaration, written[count - 1]))
    and every at in count..written.size { is_nothing(rules, declaration, written[at]) }
}

spec fn may_leave_out(rules: Conversions, declaration: Declaration, at: Int) -> Bool {
  is_nothing(rules, declaration, "undefined")
    and declaration.parameters.get(at) is some(parameter)
    and may_pass(rules, parameter, "undefined")
}

spec fn is_nothing(rules: Conversions, declaration: Declaration, argument: Str) -> Bool {
  declaration.use == :call
    and argument == "undefined"
    and not rules.has_row(:to_engine, "undefined")
}

spec fn begins_call(rules: Conversions, declaration: Declaration, arguments: [Text]) -> Bool {
  arguments.size <= declaration.parameters.size
    and every at, argument in arguments { may_pass(rules, declaration.parameters[at], argument) }
}

spec fn may_pass(rules: Conversions, parameter: Parameter, argument: Str) -> Bool {
  declared = parameter.script_type
  if rules.splits(:to_engine, declared) {
    declared.members.has(argument)
  } else {
    argument == declared.spelled
  }
}
