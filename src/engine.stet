// The listing of the engine's functions, which is written like a C++ header.
import scan { Scanner }
import ./hierarchy { Hierarchy }
import ./syntax

pub type Kind = free | method | static_method | constructor

pub data Function {
  kind: Kind,
  owner: Text,  // the class, which is empty for a free function
  name: Text,
  parameters: List<Text>,  // their types
  required: Size,          // how many parameters have no default
  returns: Text,
  is_hidden: Bool,
  line: Int,
}

pub data Engine { classes: Hierarchy, functions: List<Function> }

// As in `Sprite::MoveTo(float, float, [float])`, where brackets mark a parameter with a default.
pub fn Function.signature(self) -> Text {
  shown = List.filled_by(@parameters.size, at => {
    if at < @required { "{@parameters[at]}" } else { "[{@parameters[at]}]" }
  })

  scope = if @kind == :free { "" } else { "{@owner}::" }
  "{scope}{@name}({shown.join(", ")})"
}

// The functions come out sorted, so that nothing later can depend on their order in the file.
pub fn parse(text: Str) -> Engine {
  lines = scan.LineIndex(text)
  var input = syntax.scanner(text), classes = List<hierarchy.Class>(), functions = List<Function>()
  while input.skip_to_token() is not none {
    offset = input.offset()
    is_hidden = syntax.eat_keyword(edit input, "hidden")
    if not eat_one_of(edit input, ["class", "struct"]) {
      functions.push(read_function(edit input, "", is_hidden, lines))
      continue
    }

    name = syntax.read_name(edit input)
    classes.push(hierarchy.Class { name, bases: read_bases(edit input), offset })
    input.expect_token("\{")
    while not syntax.eat_block_end(edit input) {
      functions.push(read_function(edit input, name, is_hidden, lines))
    }
  }

  functions.sort_by(function => {
    (function.signature(), function.returns[..], Int(function.kind), function.is_hidden)
  })

  Engine { classes: Hierarchy(classes, input), functions }
}

fn eat_one_of(edit input: Scanner, keywords: [Str]) -> Bool {
  keywords.any(keyword => syntax.eat_keyword(edit input, keyword))
}

fn read_bases(edit input: Scanner) -> List<Text> {
  var bases = List<Text>()
  while input.eat_token(if bases.is_empty() { ":" } else { "," }) {
    _ = syntax.eat_keyword(edit input, "public")
    bases.push(syntax.read_name(edit input))
  }

  bases
}

fn read_function(
  edit input: Scanner,
  owner: Str,
  starts_hidden: Bool,
  lines: scan.LineIndex,
) -> Function {
  start = input.offset()
  var modifiers = List<Text>()
  while is_modifier(syntax.peek_token(edit input)) { modifiers.push(syntax.read_token(edit input)) }

  // A constructor's name is read as its type.
  first = syntax.read_engine_type(edit input)
  is_constructor = first == owner and syntax.peek_token(edit input) == "("
  name: Text = if is_constructor { first } else { syntax.read_token(edit input) }
  has_name = syntax.is_name(name) and syntax.peek_token(edit input) == "("
  if first is "hidden" | "static" or (name is "hidden" | "static" and not has_name) {
    fail input.error_at(start, "`hidden` and `static` go before the return type")
  }

  if not has_name or first == "operator" or name == "operator" {
    fail input.error_at(start, "expected a return type and a function's name")
  }

  // Otherwise a misspelled `hidden` would make a method of it, and hide nothing.
  if name == owner and not is_constructor {
    fail input.error_at(start, "a constructor has no return type")
  }

  var parameters = syntax.read_list(edit input, read_parameter)
  if parameters is [only] and only.type_name == "void" { parameters.clear() }
  required = parameters.find_where(parameter => parameter.has_default) else parameters.size
  if parameters[required..].any(parameter => not parameter.has_default) {
    fail input.error_at(start, "a parameter without a default follows one with a default")
  }

  while eat_one_of(edit input, ["const", "noexcept", "override", "final"]) {}
  if input.eat_token("=") { input.expect_token("0") }
  input.expect_token(";")
  Function {
    kind: kind_of(not owner.is_empty(), is_constructor, modifiers.has("static")),
    owner,
    name,
    parameters: parameters.map(parameter => parameter.type_name),
    required,
    returns: if is_constructor { "void" } else { first },
    is_hidden: starts_hidden or modifiers.has("hidden"),
    line: lines.line_at(start),
  }
}

fn is_modifier(token: Str) -> Bool {
  token is "hidden" | "static" | "virtual" | "explicit" | "inline" | "constexpr" | "extern"
}

table kind_of(is_in_class: Bool, is_constructor: Bool, is_static: Bool) -> Kind {
  false | _     | _     => :free
  true  | true  | _     => :constructor
  true  | false | true  => :static_method
  true  | false | false => :method
}

data Parameter { type_name: Text, has_default: Bool }

fn read_parameter(edit input: Scanner) -> Parameter {
  type_name = syntax.read_engine_type(edit input)
  if syntax.is_name(syntax.peek_token(edit input)) { _ = syntax.read_name(edit input) }
  has_default = input.eat_token("=")
  if has_default { _ = syntax.read_expression(edit input) }
  Parameter { type_name, has_default }
}
