// Small random inputs for the model's tests. Their few names and types collide often.
import random { Rng }
import ./engine { Kind }
import ./helpers { pick }
import ./report { Report }

pub data Using { base: Text, method: Text }
pub data Class { name: Text, bases: List<Text>, usings: List<Using> = [] }

// The words "get" and "up" as getUp, GetUp, get_up, Getup and _get_up.
pub type Style = camel | pascal | snake | one_word | underscored
pub data Name { words: List<Text>, style: Style, has_prefix: Bool = false }

pub type Form = function | property | readonly_property

// What's written around an engine type, in a parameter or a row.
pub table Marks | before: Str | after: Str {
  bare          | ""          | ""
  constant      | "const "    | ""
  reference     | ""          | "&"
  const_before  | "const "    | "&"
  const_after   | ""          | " const&"
  rvalue        | ""          | "&&"
  const_behind  | ""          | " const"
}

// A script declaration or an engine function. A property's type is in `returns`.
pub data Member {
  kind: Kind,
  form: Form = :function,
  owner: Text,
  name: Name,
  types: List<Text>,
  marks: List<Marks> = [],
  required: Int,
  returns: Text,
  is_hidden: Bool = false,
  is_const: Bool = false,
}

// What one file declares. The free functions come first, and then each class's members.
pub data Side { classes: List<Class>, members: List<Member> }

pub data Row {
  is_result: Bool,
  script_type: Text,
  engine_type: Text,
  marks: Marks = :bare,
  cost: Int,
  is_lossy: Bool = false,
  example: Text? = none,  // no two rows have the same one
}

// Engine classes may begin with U, and functions with K2_, even if the command isn't told so.
pub data World {
  script: Side,
  engine: Side,
  rows: List<Row>,
  unions: Map<Text, List<Text>>,  // the members of each, so that the model needn't take one apart
  strips_prefixes: Bool,
}

const script_scalars: List<Text> = ["number", "string", "boolean"]
const script_literals: List<Text> = ["null", `"on"`, `'off'`]
const engine_scalars: List<Text> = ["int", "float", "String", "char*"]
const class_names: List<Text> = ["Node", "Mesh", "Item", "Lamp"]

// The two hierarchies needn't agree, and a base may be declared after its subclass.
fn random_script_classes(edit rng: Rng) -> List<Class> {
  var classes = List<Class>()
  for at, name in class_names {
    var bases = List<Text>()
    if at > 0 and rng.chance(0.9) { bases.push(class_names[max(at - 1 - rng.below(3) / 2, 0)]) }
    classes.push(Class { name, bases })
  }

  rng.shuffle(edit classes)
  classes
}

// A script class may have no engine class, or one with a prefix, or one with and one without.
fn random_engine_classes(edit rng: Rng, prefix_share: F64) -> List<Class> {
  var classes: List<Class> = [Class { name: "Mixin", bases: [] }]
  for name in class_names {
    for (prefix, share) in [("U", prefix_share), ("", 0.95 - prefix_share)] {
      if not rng.chance(share) { continue }
      var bases = classes.map(class => copy class.name).filter(_ => rng.chance(0.6))
      rng.shuffle(edit bases)
      classes.push(Class { name: "{prefix}{name}", bases })
    }
  }

  rng.shuffle(edit classes)
  classes
}

// How often a world has each feature. With them all in every world, overloads would seldom compete.
data Mix {
  kinds: List<Kind>,
  objects: F64,
  literals: F64,
  unions: F64,
  undefined: F64,
  properties: F64,
  odd_names: F64,
  prefixes: F64,
}

fn Mix.random(edit rng: Rng) -> Mix {
  Mix {
    kinds: match rng.below(8) {
      0 => [pick(edit rng, Kind.all)]
      1 | 2 => Kind.all
      else => [:method]
    },
    objects: pick(edit rng, [0.0, 0.0, 0.3, 1.0]),
    literals: pick(edit rng, [0.0, 0.3]),
    unions: pick(edit rng, [0.0, 0.3, 0.6]),
    undefined: pick(edit rng, [0.0, 0.0, 0.3]),
    properties: pick(edit rng, [0.0, 0.0, 0.4, 0.8]),
    odd_names: pick(edit rng, [0.0, 0.4]),
    prefixes: pick(edit rng, [0.0, 0.0, 0.3, 0.8]),
  }
}

// What one side's members are drawn from.
data Palette {
  mix: Mix,
  scalars: List<Text>,
  objects: List<Text>,
  literals: List<Text> = [],
  unions: List<Text> = [],
}

fn Palette.random_type(self, edit rng: Rng) -> Text {
  if not @unions.is_empty() and rng.chance(@mix.unions) { return pick(edit rng, @unions) }
  if not @literals.is_empty() and rng.chance(@mix.literals) { return pick(edit rng, @literals) }
  if not @literals.is_empty() and rng.chance(@mix.undefined / 3.0) { return "undefined" }
  pick(edit rng, if rng.chance(@mix.objects) { @objects } else { @scalars })
}

// Returns how the union is spelled, and its members.
fn Palette.random_union(self, edit rng: Rng) -> (Text, List<Text>) {
  drawn = List.filled_by(2 + rng.below(2), _ => {
    if rng.chance(@mix.undefined) { return copy "undefined" }
    if rng.chance(0.1) { copy "void" } else { @random_type(edit rng) }
  })

  rest = drawn[1..].join(" | ")
  spelled = pick(edit rng, [
    "{drawn[0]} | {rest}",
    "| {drawn[0]} | {rest}",
    "({drawn[0]} | {rest})",
    "({drawn[0]}) | ({rest})",
  ])
  var members = List<Text>()
  for member in drawn { members.push_unique(member) }
  (spelled, members)
}

fn Palette.random_member(self, edit rng: Rng, kind: Kind, owner: Str, style: Style) -> Member {
  var words = pick(edit rng, ["up", "do it"]).words().map(word => copy word)
  if rng.chance(@mix.odd_names) { words.insert(0, pick(edit rng, ["is", "is", "get", "set"])) }
  types = List.filled_by(rng.below(4), _ => @random_type(edit rng))
  Member {
    kind,
    owner,
    name: Name {
      words,
      style: if rng.chance(@mix.odd_names) { pick(edit rng, Style.all) } else { style },
    },
    required: rng.below(types.size + 1),
    types,
    returns: if kind == :constructor or rng.chance(0.2) { "void" } else { @random_type(edit rng) },
  }
}

fn Palette.random_declaration(self, edit rng: Rng, kind: Kind, owner: Str) -> Member {
  member = @random_member(edit rng, kind, owner, :camel)
  if kind is :free | :constructor or not rng.chance(@mix.properties) { return member }
  form: Form = if rng.chance(0.3) { :readonly_property } else { :property }
  Member { ..member, form, types: [], required: 0, returns: @random_type(edit rng) }
}

fn random_marks(edit rng: Rng) -> Marks {
  if rng.chance(0.5) { pick(edit rng, Marks.all) } else { :bare }
}

fn Palette.random_function(self, edit rng: Rng, kind: Kind, owner: Str) -> Member {
  var member = @random_member(edit rng, kind, owner, :snake)
  member.marks = member.types.map(_ => random_marks(edit rng))
  member.is_const = rng.chance(0.3)
  member.is_hidden = rng.chance(0.15)
  member.name.has_prefix = member.name.style != :underscored and rng.chance(@mix.prefixes)
  if rng.chance(@mix.properties) {
    verb = pick(edit rng, ["get", "is", "set", "set"])
    member.name.words.insert(0, verb)
    member.required = min(member.required, if verb == "set" { 1 } else { 0 })
  }

  member
}

fn Mix.random_side(
  self,
  edit rng: Rng,
  classes: [Class],
  most_per_class: Int,
  random_member: fn(edit Rng, Kind, Str) -> Member,
) -> Side {
  var members = List<Member>()
  if @kinds.has(:free) {
    for _ in 0..2 * most_per_class { members.push(random_member(edit rng, :free, "")) }
  }

  kinds = @kinds.filter(kind => kind != :free)
  for class in classes {
    for _ in 0..rng.below(most_per_class + 1) {
      kind = rng.choice(kinds) else break
      members.push(random_member(edit rng, kind, class.name))
    }
  }

  Side { classes, members }
}

// Follows some functions with others that are their twins, or nearly.
fn Side.add_random_twins(edit self, edit rng: Rng) {
  for at in reverse 0..@members.size {
    while rng.chance(0.2) {
      var twin = @members[at]
      twin.marks = twin.types.map(_ => random_marks(edit rng))
      twin.is_hidden = rng.chance(0.2)
      if rng.chance(0.8) { twin.is_const = not twin.is_const }
      if rng.chance(0.2) { twin.required = rng.below(twin.types.size + 1) }
      if rng.chance(0.2) { twin.returns = "void" }
      if twin.kind == :method and rng.chance(0.1) { twin.kind = :static_method }
      @members.insert(at + 1, twin)
    }
  }
}

// The marks, less a `const` that's about the parameter itself, with one way to write each type.
fn Member.exact_marks(self, at: Int) -> Marks {
  is_pointer = @types[at].ends_with("*")
  match @marks[at] {
    :constant if not is_pointer => :bare
    :const_behind => :bare
    :const_before if not is_pointer => :const_after
    other => other
  }
}

fn Member.repeats(self, other: Member) -> Bool {
  (@kind, @owner, @engine_name(), @types, @is_const)
      == (other.kind, other.owner, other.engine_name(), other.types, other.is_const)
    and List.filled_by(@types.size, at => @exact_marks(at) == other.exact_marks(at)).all(it => it)
}

// A listing with a repeat is refused, which repeats.tests covers.
fn Side.remove_repeats(edit self) {
  var kept = List<Member>()
  for member in @members {
    if not kept.any(other => member.repeats(other)) { kept.push(member) }
  }

  @members = kept
}

// A class is repeated if several paths lead to it.
fn Side.ancestors(self, name: Str) -> List<Text> {
  class = @classes.first_where(class => class.name == name) else panic("the class is declared")
  class.bases.flat_map(base => [copy base] + @ancestors(base))
}

// Each names a base, however distant, and a method that the base declares or inherits.
fn Side.add_random_usings(edit self, edit rng: Rng) {
  for at in 0..@classes.size {
    ancestors = @ancestors(@classes[at].name)
    for _ in 0..rng.below(4) {
      base = rng.choice(ancestors) else break
      owners = [copy base] + @ancestors(base)
      methods = @members.filter(member => member.is_method() and owners.has(member.owner))
      method = rng.choice(methods) else continue
      @classes[at].usings.push(Using { base, method: method.engine_name() })
    }
  }
}

// Most pairs of scalars have a row. A few other pairs do, which may override a built-in rule.
fn random_rows(edit rng: Rng, script_types: Palette, engine_types: Palette) -> List<Row> {
  var rows = List<Row>()
  for script_type in script_types.scalars
      + script_types.objects
      + script_types.literals
      + script_types.unions
      + ["void", "undefined"] {
    // A single row keeps a union whole, or makes `undefined` an ordinary type, so most have none.
    other_share = if script_types.unions.has(script_type) or script_type == "undefined" {
      pick(edit rng, [0.0, 0.0, 0.0, 0.8])
    } else {
      0.1
    }

    for engine_type in engine_types.scalars + engine_types.objects {
      are_scalars = script_scalars.has(script_type) and engine_scalars.has(engine_type)
      for is_result in [false, true] {
        if not rng.chance(if are_scalars { 0.85 } else { other_share }) { continue }
        cost = rng.below(3)
        is_lossy = rng.chance(0.25)
        example: Text? = if is_lossy and rng.chance(0.8) { "{rows.size}.5" } else { none }
        marks = if rng.chance(0.4) { Marks.constant } else { random_marks(edit rng) }
        rows.push(Row { is_result, script_type, engine_type, marks, cost, is_lossy, example })
      }
    }
  }

  rows
}

// Gives every function one name, and every declaration several counts. Nothing is lost by a row and
// no result is used, so what's most often wrong is that a shorter call is moved.
fn World.crowd(edit self, edit rng: Rng) {
  name = Name { words: ["up"], style: :camel }
  for edit row in @rows { row = Row { ..row, is_lossy: false, example: none } }
  for edit member in @engine.members { member.name = name }
  for edit member in @script.members {
    if member.form != :function { continue }
    while member.types.size < 3 { member.types.push(pick(edit rng, script_scalars)) }
    member = Member { ..member, name, required: rng.below(2), returns: "void" }
  }
}

// Vec is no class, so it only converts by being spelled the same on both sides.
pub fn World.random(edit rng: Rng) -> World {
  mix = Mix.random(edit rng)
  script_classes = random_script_classes(edit rng)
  engine_classes = random_engine_classes(edit rng, mix.prefixes)
  var script_types = Palette {
    mix,
    scalars: script_scalars,
    objects: class_names + ["Vec"],
    literals: script_literals,
  }

  unions = Map.of_pairs(List.filled_by(3, _ => script_types.random_union(edit rng)))
  script_types.unions = unions.keys()
  engine_types = Palette {
    mix,
    scalars: engine_scalars,
    objects: engine_classes.flat_map(class => [class.name, "{class.name}*"]) + ["Vec"],
  }

  var world = World {
    script: mix.random_side(edit rng, script_classes, 2, (edit draws, kind, owner) => {
      script_types.random_declaration(edit draws, kind, owner)
    }),
    engine: mix.random_side(edit rng, engine_classes, 6, (edit draws, kind, owner) => {
      engine_types.random_function(edit draws, kind, owner)
    }),
    rows: random_rows(edit rng, script_types, engine_types),
    unions,
    strips_prefixes: rng.chance(0.85),
  }

  if rng.chance(0.2) { world.crowd(edit rng) }
  world.engine.add_random_twins(edit rng)
  world.engine.remove_repeats()
  world.engine.add_random_usings(edit rng)
  world
}

fn capitalized(word: Str) -> Text { word[..1].upper_ascii() + word[1..] }

pub fn Name.spelled(self) -> Text {
  spelled: Text = match @style {
    :camel => @words[0] + @words[1..].map(word => capitalized(word)).join("")
    :pascal => @words.map(word => capitalized(word)).join("")
    :snake => @words.join("_")
    :one_word => capitalized(@words.join(""))
    :underscored => "_{@words.join("_")}"
  }

  if @has_prefix { "K2_{spelled}" } else { spelled }
}

pub fn Member.is_method(self) -> Bool { @kind is :method | :static_method }

pub fn Member.script_name(self) -> Text {
  if @kind == :constructor { "constructor" } else { @name.spelled() }
}

pub fn Member.engine_name(self) -> Text {
  if @kind == :constructor { @owner } else { @name.spelled() }
}

// Starts each member with `separator`. With a line break, member i is on line i + 2.
fn Side.write(self, extends: Str, separator: Str, write_member: fn(Member) -> Text) -> Text {
  var text = ""
  for member in @members {
    if member.kind == :free { text.add(separator + write_member(member)) }
  }

  for class in @classes {
    text.add("class {class.name}")
    if not class.bases.is_empty() { text.add(" {extends} {class.bases.join(", ")}") }
    text.add(" \{")
    for using in class.usings { text.add(" using {using.base}::{using.method};") }
    for member in @members {
      if member.owner == class.name { text.add(separator + write_member(member)) }
    }

    text.add("}")
  }

  text
}

fn write_declaration(member: Member) -> Text {
  parameters = List.filled_by(member.types.size, at => {
    "p{at}{if at < member.required { "" } else { "?" }}: {member.types[at]}"
  })

  signature = match member.form {
    :function => "{member.script_name()}({parameters.join(", ")})"
    :property => member.script_name()
    :readonly_property => "readonly {member.script_name()}"
  }

  match member.kind {
    :free => "function {signature}: {member.returns};"
    :method => "{signature}: {member.returns};"
    :static_method => "static {signature}: {member.returns};"
    :constructor => "{signature};"
  }
}

fn write_function(member: Member) -> Text {
  parameters = List.filled_by(member.types.size, at => {
    marks = member.marks[at]
    "{marks.before}{member.types[at]}{marks.after}{if at < member.required { "" } else { " = 0" }}"
  })

  mark = if member.is_hidden { "hidden " } else { "" }
  suffix = if member.is_const { " const" } else { "" }
  signature = "{member.engine_name()}({parameters.join(", ")}){suffix}"
  match member.kind {
    :free | :method => "{mark}{member.returns} {signature};"
    :static_method => "{mark}static {member.returns} {signature};"
    :constructor => "{mark}{signature};"
  }
}

fn write_row(row: Row) -> Text {
  arrow = if row.is_result { "<-" } else { "->" }
  loss = if row.is_lossy { "lossy {row.example else ""}" } else { "" }
  engine_type = "{row.marks.before}{row.engine_type}{row.marks.after}"
  "{row.script_type} {arrow} {engine_type} {row.cost} {loss}"
}

// Writes the three files, and runs the real code on them.
// `star` is written for each `*` in the listing and the table.
pub fn World.report(self, engine_separator: Str = "\n", star: Str = "*") -> Report {
  found = helpers.analyzed(
    @script.write("extends", "\n", write_declaration),
    @engine.write(":", engine_separator, write_function).replace("*", star),
    @rows.map(write_row).join("\n").replace("*", star),
    if @strips_prefixes { ["U", "K2_"] } else { [] },
  )
  Report.of(found, "script", "engine")
}

// The listing is written on one line, so that not even a line number may differ.
test "shuffling the listing and the table doesn't change the report" (seed: u64) {
  var rng = random.new(seed)
  var world = World.random(edit rng)
  before = world.report(" ")
  rng.shuffle(edit world.engine.classes)
  for edit class in world.engine.classes {
    rng.shuffle(edit class.bases)
    rng.shuffle(edit class.usings)
  }

  rng.shuffle(edit world.engine.members)
  rng.shuffle(edit world.rows)
  expect world.report(" ") == before
}

test "`volatile` and `__restrict` after each `*` don't change the report" (seed: u64) {
  var rng = random.new(seed)
  world = World.random(edit rng)
  star = pick(edit rng, ["* volatile ", "*__restrict ", "* __restrict volatile "])
  expect world.report(star: star) == world.report()
}

// A world in which no declaration or row mentions `undefined`.
fn World.without_undefined(edit rng: Rng) -> World {
  var world = World.random(edit rng)
  world.rows.retain(row => not row.script_type.contains("undefined"))
  world.script.members.retain(member => not write_declaration(member).contains("undefined"))
  world
}

test "a last parameter has the same report with `?`, with `| undefined` and with both" (seed: u64) {
  var rng = random.new(seed)
  var world = World.without_undefined(edit rng)
  before = world.report()
  for edit member in world.script.members {
    last = member.types.size - 1
    if member.required > last { continue }

    // A union's row wouldn't cover the longer spelling.
    spelled = copy member.types[last]
    if world.unions.has(spelled) and world.rows.any(row => row.script_type == spelled) { continue }
    member.types[last] = "{spelled} | undefined"
    if member.required == last and rng.chance(0.5) { member.required += 1 }
  }

  expect world.report() == before
}

test "what `undefined` means changes nothing for declarations that don't mention it" (seed: u64) {
  var rng = random.new(seed)
  var world = World.without_undefined(edit rng)
  before = world.report()
  world.rows.push(Row { is_result: false, script_type: "undefined", engine_type: "int", cost: 0 })
  expect world.report() == before
}

test "the random worlds reach every kind of finding and of declaration" {
  var rng = random.new(1), text = ""
  for _ in 0..2000 { text.add(World.random(edit rng).report().text) }
  for words in [
    "is hidden",
    "could be",
    "can't keep",
    "int& can't keep",
    "*& can't keep",
    "string -> char* can't keep what the engine writes",
    `"on" -> char* can't keep what the engine writes`,
    "what Mesh adds",
    "doesn't convert",
    "loses nothing",
    "non-const twin",
    ") const at cost",
    "whose result",
    "full call",
    "which the call with",
    "no engine class",
    "picks Mixin::",
    "*) at cost",
    "picks UNode::K2_",
    "lossy: get ",
    "lossy: set ",
    "lossy: new ",
    "lossy: doIt",
    "no such static method",
    "the engine's UNode",
    "null -> ",
    `"on" -> `,
    `'off' <- `,
    "only when p1 is null",
    "only when value is ",
    " or left out",
    " | string -> ",
    "only when p0 is undefined",
    "only when value is undefined",
    "undefined -> ",
    "undefined <- ",
  ] {
    expect text.contains(words)
  }
}
