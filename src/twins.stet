// Finds the `const` methods that have a twin that isn't `const`. A static method has none.
import ./engine { Function, Kind, TwinRole }

// What twins share.
data Shape { kind: Kind, owner: Str, name: Str, types: List<Str>, required: Size }

fn shape_of(function: Function) -> Shape {
  Function { kind, owner, name, required, .. } = function
  Shape { kind, owner, name, types: function.spelled_types(), required }
}

pub fn mark(edit functions: List<Function>) {
  claim are_marked(functions)
  claim functions.size == (old functions).size and every at, before in old functions {
    functions[at] == Function { ..before, twin_role: functions[at].twin_role }
  }

  for at, role in role_of_each(functions) { functions[at].twin_role = role }
}

fn role_of_each(functions: [Function]) -> List<TwinRole?> {
  claim result.size == functions.size
    and every at, function in functions { is_right(result[at], function, functions) }

  non_const = non_const_shapes(functions, is_hidden: false)
  hidden = non_const_shapes(functions, is_hidden: true)
  functions.map(function => {
    if not function.is_const { return none }
    shape = shape_of(function)
    if non_const.has(shape) and not function.is_hidden { return TwinRole.ignored }
    if non_const.has(shape) or hidden.has(shape) { TwinRole.kept } else { none }
  })
}

fn non_const_shapes(functions: [Function], is_hidden: Bool) -> Set<Shape> {
  claim every function in functions {
    result.has(shape_of(function)) == has_twin(function, functions, is_hidden)
  }

  var shapes = Set<Shape>()
  for function in functions {
    if function.kind == :method and not function.is_const and function.is_hidden == is_hidden {
      shapes.add(shape_of(function))
    }
  }

  shapes
}

pub spec fn are_marked(functions: [Function]) -> Bool {
  every function in functions { is_right(function.twin_role, function, functions) }
}

spec fn is_right(role: TwinRole?, function: Function, functions: [Function]) -> Bool {
  if not function.is_const { return role is none }
  is_twin = has_twin(function, functions, false) or has_twin(function, functions, true)
  is_ignored = has_twin(function, functions, false) and not function.is_hidden
  match role {
    none => not is_twin
    some(:kept) => is_twin and not is_ignored
    some(:ignored) => is_ignored
  }
}

// Whether it has a twin that isn't `const`, and that's hidden or not as given.
spec fn has_twin(function: Function, functions: [Function], is_hidden: Bool) -> Bool {
  function.kind == :method and any twin in functions {
    not twin.is_const
      and twin.is_hidden == is_hidden
      and twin.kind == function.kind
      and twin.owner == function.owner
      and twin.name == function.name
      and twin.spelled_types() == function.spelled_types()
      and twin.required == function.required
  }
}
