// The listing of the engine's functions, which is written like a C++ header.
import scan { Scanner }
import ./engine_types { EngineType }
import ./hierarchy { Hierarchy }
import ./syntax
import ./twins
import ./values

pub type Kind = free | method | static_method | constructor

// What becomes of a `const` method that has a twin that isn't. Calls ignore it, unless either is
// hidden.
pub type TwinRole = kept | ignored

pub data Function {
  kind: Kind,
  owner: Text,  // the class, which is empty for a free function
  name: Text,
  parameters: List<EngineType>,
  required: Size,  // how many parameters have no default
  returns: Text,
  is_hidden: Bool,
  is_const: Bool,
  twin_role: TwinRole? = none,  // set by `twins.mark`, once the whole listing has been read
  line: Int,
  offset: Size,  // where it's declared, for error messages
}

// What twins and overrides are compared by.
pub fn Function.spelled_types(self) -> List<Str> {
  @parameters.map(parameter => parameter.spelled[..])
}

// What repeats are compared by.
fn Function.exact_types(self) -> List<Str> { @parameters.map(parameter => parameter.exact[..]) }

// For a class and a method's name, the bases that the class names in a `using` of it.
pub type Usings = Map<(Text, Text), List<Text>>

pub data Engine { classes: Hierarchy, functions: List<Function>, usings: Usings }

// As in `Sprite::MoveTo(float, float, [float])`, where brackets mark a parameter with a default.
pub fn Function.signature(self) -> Text {
  shown = List.filled_by(@parameters.size, at => {
    spelled = @parameters[at].spelled
    if at < @required { "{spelled}" } else { "[{spelled}]" }
  })

  suffix = if @twin_role is none { "" } else { " const" }
  "{@full_name()}({shown.join(", ")}){suffix}"
}

fn Function.full_name(self) -> Text {
  if @kind == :free { @name } else { "{@owner}::{@name}" }
}

// The class and the name of each method.
pub fn declared_methods(functions: [Function]) -> Set<(Str, Str)> {
  claim every class: Text {
    every name: Text {
      result.has((class, name)) == declares(functions, class, name)
    }
  }

  var declared = Set<(Str, Str)>()
  for at, function in functions {
    invariant every class: Text {
      every name: Text {
        declared.has((class, name)) == declares(functions[..at], class, name)
      }
    }

    if function.kind is :method | :static_method { declared.add((function.owner, function.name)) }
  }

  declared
}

pub spec fn declares(functions: [Function], class: Str, name: Str) -> Bool {
  opaque
  any function in functions {
    function.kind is :method | :static_method and function.owner == class and function.name == name
  }
}

// The functions come out in the order of their sort keys, which is the order of the report.
pub fn parse(text: Str) -> Engine {
  claim if succeeds {
    twins.are_marked(result.functions) and are_distinct(result.functions)
  }

  lines = scan.LineIndex(text)
  var input = syntax.scanner(text), classes = List<hierarchy.Class>(), functions = List<Function>()
  var usings = List<Using>()
  while input.skip_to_token() is not none {
    offset = input.offset()
    is_hidden = syntax.eat_keyword(edit input, "hidden")
    if not eat_class_keyword(edit input) {
      functions.push(read_function(edit input, "", is_hidden, lines))
      continue
    }

    name = syntax.read_name(edit input)
    classes.push(hierarchy.Class { name, bases: read_bases(edit input), offset })
    input.expect_token("\{")
    while not syntax.eat_block_end(edit input) {
      start = input.offset()
      if syntax.eat_keyword(edit input, "using") {
        usings.push(read_using(edit input, name, start))
      } else {
        functions.push(read_function(edit input, name, is_hidden, lines))
      }
    }
  }

  checked_classes = Hierarchy(classes, input)
  checked_usings = check_usings(usings, checked_classes, functions, input)
  refuse_repeats(functions, input)

  // A twin's signature ends in ` const`, so twins have to be marked before the sort.
  twins.mark(edit functions)
  functions.sort_by(function => function.sort_key())
  Engine { classes: checked_classes, usings: checked_usings, functions }
}

// The report is sorted by signature. Functions may share one, and the later fields then keep their
// order in the file from deciding what's printed.
//
// `F(char*)` and `F(const char*)` still have the same key, so they're listed in the file's order.
// They can lose different things, so `lossless_rival` in wrong_overloads.stet breaks that tie.
data SortKey {
  signature: Text,
  returns: Str,        // Functions that read alike are listed by result, and not by line.
  kind: Int,           // A method and a static method are listed for different reasons.
  is_hidden: Bool,     // A missing call gives a different reason for a hidden function.
  passing: List<Int>,  // Naming `F(T)` or `F(T&)` as better decides which calls share a finding.
}

SortKey is Ordered

fn Function.sort_key(self) -> SortKey {
  SortKey {
    signature: @signature(),
    returns: @returns,
    kind: Int(@kind),
    is_hidden: @is_hidden,
    passing: @parameters.map(parameter => Int(parameter.passing)),
  }
}

// What a function shares with a repeat of it.
data Identity { kind: Kind, owner: Str, name: Str, exact_types: List<Str>, is_const: Bool }

fn refuse_repeats(functions: [Function], source: Scanner) {
  claim succeeds == are_distinct(functions)

  var seen = Set<Identity>()
  for function in functions {
    Function { kind, owner, name, is_const, offset, .. } = function
    if not seen.add(Identity { kind, owner, name, exact_types: function.exact_types(), is_const }) {
      fail source.error_at(offset, "function {function.full_name()} is declared twice")
    }
  }
}

spec fn are_distinct(functions: [Function]) -> Bool {
  every at, function in functions {
    every earlier in functions[..at] { not repeats(function, earlier) }
  }
}

spec fn repeats(function: Function, other: Function) -> Bool {
  function.kind == other.kind
    and function.owner == other.owner
    and function.name == other.name
    and function.exact_types() == other.exact_types()
    and function.is_const == other.is_const
}

// Leaves a keyword that begins a function's result, as in `struct Node* Root();`.
fn eat_class_keyword(edit input: Scanner) -> Bool {
  keyword = syntax.peek_token(edit input)
  keyword is "class" | "struct"
    and not begins_function(input)
    and syntax.eat_keyword(edit input, keyword)
}

// This mustn't fail for a good class, since each error counts the lines before it.
fn begins_function(input: Scanner) -> Bool {
  var ahead = copy input
  {
    _ = engine_types.read(edit ahead)
    syntax.is_name(syntax.read_token(edit ahead)) and ahead.eat_token("(")
  } catch _ {
    false
  }
}

fn read_bases(edit input: Scanner) -> List<Text> {
  var bases = List<Text>()
  while input.eat_token(if bases.is_empty() { ":" } else { "," }) {
    _ = syntax.eat_keyword(edit input, "public")
    bases.push(syntax.read_name(edit input))
  }

  bases
}

data Using { class: Text, base: Text, method: Text, offset: Size }

fn read_using(edit input: Scanner, class: Str, offset: Size) -> Using {
  base = syntax.read_name(edit input)
  input.expect_token("::")
  method = syntax.read_name(edit input)
  input.expect_token(";")
  Using { class, base, method, offset }
}

// Shadowing leaves a class at least one method of each name, so it's enough that the base or an
// ancestor of it declares one.
fn check_usings(
  usings: [Using],
  classes: Hierarchy,
  functions: [Function],
  source: Scanner,
) -> Usings {
  declared = declared_methods(functions)
  var checked = Usings()
  for using in usings {
    Using { class, base, method, offset } = using
    if base == class or classes.distance(class, base) is none {
      fail source.error_at(offset, "{base} isn't a base of {class}")
    }

    if not classes.lineage(base).any(owner => declared.has((owner, method))) {
      fail source.error_at(offset, "{base} has no method {method}")
    }

    checked.get_or_insert((class, method), []).push(base)
  }

  checked
}

fn read_function(
  edit input: Scanner,
  owner: Str,
  starts_hidden: Bool,
  lines: scan.LineIndex,
) -> Function {
  start = input.offset()
  modifiers = read_modifiers(edit input)
  Head { name, returns, is_constructor } = read_head(edit input, owner, start)
  (parameters, required) = read_parameters(edit input, start)
  is_const = read_suffixes(edit input)
  input.expect_token(";")
  Function {
    kind: kind_of(not owner.is_empty(), is_constructor, modifiers.has("static")),
    owner,
    name,
    parameters,
    required,
    returns,
    is_hidden: starts_hidden or modifiers.has("hidden"),
    is_const,
    line: lines.line_at(start),
    offset: start,
  }
}

table kind_of(is_in_class: Bool, is_constructor: Bool, is_static: Bool) -> Kind {
  false | _     | _     => :free
  true  | true  | _     => :constructor
  true  | false | true  => :static_method
  true  | false | false => :method
}

fn read_modifiers(edit input: Scanner) -> List<Text> {
  var modifiers = List<Text>()
  while is_modifier(syntax.peek_token(edit input)) { modifiers.push(syntax.read_token(edit input)) }
  modifiers
}

fn is_modifier(token: Str) -> Bool {
  token is "hidden" | "static" | "virtual" | "explicit" | "inline" | "constexpr" | "extern"
}

// What comes between a function's modifiers and its parameters.
data Head { name: Text, returns: Text, is_constructor: Bool }

// An error is given at `start`, where the function is declared.
fn read_head(edit input: Scanner, owner: Str, start: Size) -> Head {
  // A constructor's name is read as its type.
  first = engine_types.read(edit input).spelled
  is_constructor = first == owner and syntax.peek_token(edit input) == "("
  name: Text = if is_constructor { first } else { syntax.read_token(edit input) }
  has_name = syntax.is_name(name) and syntax.peek_token(edit input) == "("

  // A modifier that comes too late has been read as the type or the name.
  if first is "hidden" | "static" or (name is "hidden" | "static" and not has_name) {
    fail input.error_at(start, "`hidden` and `static` go before the return type")
  }

  // `operator bool()` and `void operator()(int)` begin as a function does, but aren't supported.
  if not has_name or first == "operator" or name == "operator" {
    fail input.error_at(start, "expected a return type and a function's name")
  }

  // Otherwise a misspelled `hidden` would make a method of it, and hide nothing.
  if name == owner and not is_constructor {
    fail input.error_at(start, "a constructor has no return type")
  }

  Head { name, returns: if is_constructor { "void" } else { first }, is_constructor }
}

// Also returns how many have no default. An error is given at `start` here too.
fn read_parameters(edit input: Scanner, start: Size) -> (List<EngineType>, Size) {
  var defaults = List<Bool>()
  parameters = syntax.read_list(edit input, (edit rest) => {
    parameter = engine_types.read(edit rest)
    if syntax.is_name(syntax.peek_token(edit rest)) { _ = syntax.read_name(edit rest) }
    has_default = rest.eat_token("=")
    if has_default { values.skip_default(edit rest) }
    defaults.push(has_default)
    parameter
  })

  // `F(void)` is another way to write `F()`.
  if parameters is [only] and only.spelled == "void" { return ([], 0) }
  required = defaults.find(true) else defaults.size
  if defaults[required..].has(false) {
    fail input.error_at(start, "a parameter without a default follows one with a default")
  }

  (parameters, required)
}

// Reads what follows the parameters, of which only `const` matters. Returns whether that's there.
fn read_suffixes(edit input: Scanner) -> Bool {
  var is_const = false
  while syntax.peek_token(edit input) is "const" | "noexcept" | "override" | "final" {
    if syntax.read_token(edit input) == "const" { is_const = true }
  }

  if input.eat_token("=") { input.expect_token("0") }
  is_const
}
