// Finds the `const` methods that have a twin that isn't `const`. A static method has none.
import ./engine { Constness, Function, Kind }

// What twins share.
data Shape { kind: Kind, owner: Str, name: Str, types: List<Str>, required: Size }

fn shape_of(function: Function) -> Shape {
  Function { kind, owner, name, required, .. } = function
  Shape { kind, owner, name, types: function.spelled_types(), required }
}

pub fn mark(edit functions: List<Function>) {
  claim are_marked(functions)
  claim functions.size == (old functions).size and every at, before in old functions {
    functions[at] == Function { ..before, constness: functions[at].constness }
      and (functions[at].constness == :non_const) == (before.constness == :non_const)
  }

  for at, constness in constness_of_each(functions) { functions[at].constness = constness }
}

fn constness_of_each(functions: [Function]) -> List<Constness> {
  claim result.size == functions.size
    and every at, function in functions { is_right(result[at], function, functions) }

  non_const = non_const_shapes(functions, is_hidden: false)
  hidden = non_const_shapes(functions, is_hidden: true)
  functions.map(function => {
    if function.constness == :non_const { return Constness.non_const }
    shape = shape_of(function)
    if non_const.has(shape) and not function.is_hidden { return :ignored_twin }
    if non_const.has(shape) or hidden.has(shape) { :kept_twin } else { :lone_const }
  })
}

fn non_const_shapes(functions: [Function], is_hidden: Bool) -> Set<Shape> {
  claim every function in functions {
    result.has(shape_of(function)) == has_twin(function, functions, is_hidden)
  }

  var shapes = Set<Shape>()
  for function in functions {
    if function.kind == :method
        and function.constness == :non_const
        and function.is_hidden == is_hidden {
      shapes.add(shape_of(function))
    }
  }

  shapes
}

pub spec fn are_marked(functions: [Function]) -> Bool {
  every function in functions { is_right(function.constness, function, functions) }
}

spec fn is_right(constness: Constness, function: Function, functions: [Function]) -> Bool {
  if function.constness == :non_const { return constness == :non_const }
  is_twin = has_twin(function, functions, false) or has_twin(function, functions, true)
  is_ignored = has_twin(function, functions, false) and not function.is_hidden
  match constness {
    :non_const => false
    :lone_const => not is_twin
    :kept_twin => is_twin and not is_ignored
    :ignored_twin => is_ignored
  }
}

// Whether it has a twin that isn't `const`, and that's hidden or not as given.
spec fn has_twin(function: Function, functions: [Function], is_hidden: Bool) -> Bool {
  function.kind == :method and any twin in functions {
    twin.constness == :non_const
      and twin.is_hidden == is_hidden
      and twin.kind == function.kind
      and twin.owner == function.owner
      and twin.name == function.name
      and twin.spelled_types() == function.spelled_types()
      and twin.required == function.required
  }
}
