// The handwritten script declarations, which are written like a TypeScript .d.ts file.
import scan { Scanner }
import ./engine { Kind }
import ./hierarchy { Hierarchy }
import ./script_types { ScriptType }
import ./syntax

pub type Use = call | get | set

pub data Parameter { name: Text, script_type: ScriptType, is_optional: Bool = false }

// One thing that a script may do. A property that can be assigned gives two, a get and a set.
pub data Declaration {
  kind: Kind,
  use: Use,
  owner: Text,  // the class, which is empty for a free function
  name: Text,
  parameters: List<Parameter>,
  required: Size,  // how many arguments a call has to pass
  returns: ScriptType,
  line: Int,
} where required <= parameters.size

// A class's `extends`, which lets a script pass the class wherever its base is declared.
pub data Extension { class: Text, base: Text, line: Int }

pub data Script { classes: Hierarchy, extensions: List<Extension>, declarations: List<Declaration> }

pub fn parse(text: Str) -> Script {
  lines = scan.LineIndex(text)
  var input = syntax.scanner(text)
  var classes = List<hierarchy.Class>(), declarations = List<Declaration>()
  var extensions = List<Extension>()
  while input.skip_to_token() is not none {
    offset = input.offset()
    _ = syntax.eat_keyword(edit input, "export")
    _ = syntax.eat_keyword(edit input, "declare")
    if syntax.eat_keyword(edit input, "function") {
      name = syntax.read_name(edit input)
      head = Head { kind: :free, owner: "", name, line: lines.line_at(offset) }
      declarations.push(read_function(edit input, head))
    } else if syntax.eat_keyword(edit input, "class") {
      name = syntax.read_name(edit input)
      var bases = List<Text>()
      if syntax.eat_keyword(edit input, "extends") {
        base = syntax.read_name(edit input)
        bases.push(base)
        extensions.push(Extension { class: name, base, line: lines.line_at(offset) })
      }

      classes.push(hierarchy.Class { name, bases, offset })
      input.expect_token("\{")
      while not syntax.eat_block_end(edit input) {
        line = lines.line_at(input.offset())
        declarations.append(read_member(edit input, name, line))
      }
    } else {
      fail input.error("expected `class` or `function`")
    }
  }

  Script { classes: Hierarchy(classes, input), extensions, declarations }
}

// What's known of a declaration once its name has been read.
data Head { kind: Kind, owner: Text, name: Text, line: Int }

fn Head.declare(self, use: Use, parameters: [Parameter], returns: ScriptType) -> Declaration {
  required = parameters.find_where(parameter => parameter.is_optional) else parameters.size
  Declaration {
    kind: @kind,
    use,
    owner: @owner,
    name: @name,
    parameters,
    required,
    returns,
    line: @line,
  }
}

fn read_member(edit input: Scanner, owner: Str, line: Int) -> List<Declaration> {
  is_static = eat_modifier(edit input, "static")
  is_readonly = eat_modifier(edit input, "readonly")
  name = syntax.read_name(edit input)
  is_function = not is_readonly and syntax.peek_token(edit input) == "("
  kind: Kind = if is_static {
    :static_method
  } else if is_function and name == "constructor" {
    :constructor
  } else {
    :method
  }

  head = Head { kind, owner, name, line }
  if is_function {
    [read_function(edit input, head)]
  } else {
    read_property(edit input, head, is_readonly)
  }
}

// A modifier has to be followed by a name, since `static: boolean` declares a property.
fn eat_modifier(edit input: Scanner, modifier: Str) -> Bool {
  var ahead = copy input
  syntax.eat_keyword(edit ahead, modifier)
    and syntax.is_name(syntax.peek_token(edit ahead))
    and syntax.eat_keyword(edit input, modifier)
}

fn read_property(edit input: Scanner, head: Head, is_readonly: Bool) -> List<Declaration> {
  script_type = read_annotation(edit input)
  input.expect_token(";")
  getter = head.declare(:get, [], script_type)
  if is_readonly { return [getter] }
  [getter, head.declare(:set, [Parameter { name: "value", script_type }], no_result())]
}

fn no_result() -> ScriptType { ScriptType { spelled: "void" } }

fn read_function(edit input: Scanner, head: Head) -> Declaration {
  start = input.offset()
  parameters = syntax.read_list(edit input, read_parameter)
  returns = if head.kind == :constructor { no_result() } else { read_annotation(edit input) }
  input.expect_token(";")
  declaration = head.declare(:call, parameters, returns)
  if parameters[declaration.required..].any(parameter => not parameter.is_optional) {
    fail input.error_at(start, "a required parameter follows an optional one")
  }

  declaration
}

fn read_parameter(edit input: Scanner) -> Parameter {
  next = syntax.peek_token(edit input)
  if next == "." { fail input.error("rest parameters aren't supported") }
  if next == "this" { fail input.error("`this` parameters aren't supported") }
  name = syntax.read_name(edit input)
  is_optional = input.eat_token("?")
  Parameter { name, script_type: read_annotation(edit input), is_optional }
}

fn read_annotation(edit input: Scanner) -> ScriptType {
  input.expect_token(":")
  script_types.read(edit input)
}
