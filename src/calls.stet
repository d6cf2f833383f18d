// The calls that a declaration allows: each argument count, with each choice of union members.
import ./conversions { Conversions }
import ./script { Declaration, Parameter }

pub const most_allowed = 10_000

// The types that a parameter may be passed as, which are its members or else just its own.
pub fn choices(rules: Conversions, parameter: Parameter) -> List<Str> {
  from parameter

  claim result.size > 0
  claim every argument: Text { result.has(argument) == may_pass(rules, parameter, argument) }

  declared = parameter.script_type
  if not rules.splits(:to_engine, declared) { return [declared.spelled] }
  declared.members.map(member => member[..])
}

// Counts the calls without making them, and stops as soon as they're over the limit.
pub fn are_too_many(rules: Conversions, declaration: Declaration) -> Bool {
  var shorter = 0, longest = 1
  for count, parameter in declaration.parameters {
    if count >= declaration.required { shorter += longest }
    longest *= choices(rules, parameter).size
    if shorter + longest > most_allowed { return true }
  }

  false
}

// Each call's argument types. They're in the order of their counts, and then of the members as
// written, with the first argument changing slowest.
pub fn argument_lists(rules: Conversions, declaration: Declaration) -> List<List<Text>> {
  claim every arguments: List<Text> {
    result.has(arguments) == allows(rules, declaration, arguments)
  }

  var found = List<List<Text>>(), longest: List<List<Text>> = [[]]
  for count, parameter in declaration.parameters {
    invariant every arguments: List<Text> {
      longest.has(arguments)
        == (arguments.size == count and begins_call(rules, declaration, arguments))
    }

    invariant every arguments: List<Text> {
      found.has(arguments) == (arguments.size < count and allows(rules, declaration, arguments))
    }

    if count >= declaration.required { found.extend(longest) }
    longest = followed_by(longest, choices(rules, parameter))
  }

  found + longest
}

// Each of the lists, followed by each of the choices in turn.
fn followed_by(take lists: List<List<Text>>, last_choices: [Str]) -> List<List<Text>> {
  claim every longer: List<Text> {
    result.has(longer)
      == (longer.size > 0
        and (old lists).has(longer[..longer.size - 1])
        and last_choices.has(longer[longer.size - 1]))
  }

  // Copying here would take time by the square of the number of parameters.
  if last_choices is [only] {
    for edit list in lists { list.push(only) }
    return lists
  }

  lists.flat_map(list => last_choices.map(last => list + [copy last]))
}

pub spec fn allows(rules: Conversions, declaration: Declaration, arguments: [Text]) -> Bool {
  declaration.required <= arguments.size and begins_call(rules, declaration, arguments)
}

spec fn begins_call(rules: Conversions, declaration: Declaration, arguments: [Text]) -> Bool {
  arguments.size <= declaration.parameters.size
    and every at, argument in arguments { may_pass(rules, declaration.parameters[at], argument) }
}

spec fn may_pass(rules: Conversions, parameter: Parameter, argument: Str) -> Bool {
  declared = parameter.script_type
  if rules.splits(:to_engine, declared) {
    declared.members.has(argument)
  } else {
    argument == declared.spelled
  }
}
