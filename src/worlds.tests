// Small random inputs for the model's tests. Their few names and types collide often.
import random { Rng }
import ./analysis
import ./conversions
import ./engine
import ./names
import ./report { Report }
import ./script

pub data Class { name: Text, bases: List<Text> }

// A script declaration or an engine function.
pub data Member {
  owner: Text,
  name: Int,
  types: List<Text>,
  required: Int,
  returns: Text,
  is_hidden: Bool,
}

// What one file declares. The members are in the order of their classes.
pub data Side { classes: List<Class>, members: List<Member> }

pub data Row { is_result: Bool, script_type: Text, engine_type: Text, cost: Int, is_lossy: Bool }
pub data World { script: Side, engine: Side, rows: List<Row> }

const script_scalars: List<Text> = ["number", "string", "boolean"]
const engine_scalars: List<Text> = ["int", "float", "String"]
const class_names: List<Text> = ["Node", "Mesh", "Item", "Lamp"]

fn pick<T: Copy>(edit rng: Rng, items: [T]) -> T { items[rng.below(items.size)] }

// The two hierarchies needn't agree, and a base may be declared after its subclass.
fn random_script_classes(edit rng: Rng) -> List<Class> {
  var classes = List<Class>()
  for at, name in class_names {
    var bases = List<Text>()
    if at > 0 and rng.chance(0.9) { bases.push(class_names[max(at - 1 - rng.below(3) / 2, 0)]) }
    classes.push(Class { name, bases })
  }

  rng.shuffle(edit classes)
  classes
}

fn random_engine_classes(edit rng: Rng) -> List<Class> {
  var classes: List<Class> = [Class { name: "Mixin", bases: [] }]
  for name in class_names {
    if rng.chance(0.05) { continue }
    var bases = classes.map(class => copy class.name).filter(_ => rng.chance(0.6))
    rng.shuffle(edit bases)
    classes.push(Class { name, bases })
  }

  rng.shuffle(edit classes)
  classes
}

// What one side's members are drawn from.
data Palette { scalars: List<Text>, objects: List<Text>, object_share: F64 }

fn Palette.random_type(self, edit rng: Rng) -> Text {
  pick(edit rng, if rng.chance(@object_share) { @objects } else { @scalars })
}

fn Palette.random_side(self, edit rng: Rng, classes: [Class], most_per_class: Int) -> Side {
  var members = List<Member>()
  for class in classes {
    for _ in 0..rng.below(most_per_class + 1) {
      types = List.filled_by(rng.below(4), _ => @random_type(edit rng))
      members.push(Member {
        owner: class.name,
        name: rng.below(2),
        required: rng.below(types.size + 1),
        types,
        returns: if rng.chance(0.2) { "void" } else { @random_type(edit rng) },
        is_hidden: rng.chance(0.15),
      })
    }
  }

  Side { classes, members }
}

// Most pairs of scalars have a row. A few other pairs do, which may override a built-in rule.
fn random_rows(edit rng: Rng, script_types: Palette, engine_types: Palette) -> List<Row> {
  var rows = List<Row>()
  for script_type in script_types.scalars + script_types.objects + ["void"] {
    for engine_type in engine_types.scalars + engine_types.objects {
      are_scalars = script_scalars.has(script_type) and engine_scalars.has(engine_type)
      for is_result in [false, true] {
        if not rng.chance(if are_scalars { 0.85 } else { 0.1 }) { continue }
        cost = rng.below(3)
        rows.push(Row { is_result, script_type, engine_type, cost, is_lossy: rng.chance(0.25) })
      }
    }
  }

  rows
}

// Vec is no class, so it only converts by being spelled the same on both sides.
pub fn World.random(edit rng: Rng) -> World {
  script_classes = random_script_classes(edit rng)
  engine_classes = random_engine_classes(edit rng)
  object_share = pick(edit rng, [0.0, 0.0, 0.3, 1.0])
  script_types = Palette { scalars: script_scalars, objects: class_names + ["Vec"], object_share }
  engine_types = Palette {
    scalars: engine_scalars,
    objects: engine_classes.flat_map(class => [class.name, "{class.name}*"]) + ["Vec"],
    object_share,
  }

  World {
    script: script_types.random_side(edit rng, script_classes, 2),
    engine: engine_types.random_side(edit rng, engine_classes, 6),
    rows: random_rows(edit rng, script_types, engine_types),
  }
}

// Starts each member with `separator`. With a line break, member i is on line i + 2.
fn Side.write(self, extends: Str, separator: Str, write_member: fn(Member) -> Text) -> Text {
  var text = ""
  for class in @classes {
    text.add("class {class.name}")
    if not class.bases.is_empty() { text.add(" {extends} {class.bases.join(", ")}") }
    text.add(" \{")
    for member in @members {
      if member.owner == class.name { text.add(separator + write_member(member)) }
    }

    text.add("}")
  }

  text
}

fn write_declaration(member: Member) -> Text {
  parameters = List.filled_by(member.types.size, at => {
    "p{at}{if at < member.required { "" } else { "?" }}: {member.types[at]}"
  })

  "doIt{member.name}({parameters.join(", ")}): {member.returns};"
}

fn write_function(member: Member) -> Text {
  parameters = List.filled_by(member.types.size, at => {
    "{member.types[at]}{if at < member.required { "" } else { " = 0" }}"
  })

  mark = if member.is_hidden { "hidden " } else { "" }
  "{mark}{member.returns} do_it_{member.name}({parameters.join(", ")});"
}

fn write_row(row: Row) -> Text {
  arrow = if row.is_result { "<-" } else { "->" }
  loss = if row.is_lossy { "lossy" } else { "" }
  "{row.script_type} {arrow} {row.engine_type} {row.cost} {loss}"
}

// Writes the three files, and runs the real code on them.
pub fn World.report(self, engine_separator: Str = "\n") -> Report {
  found = analysis.analyze(
    script.parse(@script.write("extends", "\n", write_declaration)),
    engine.parse(@engine.write(":", engine_separator, write_function)),
    conversions.parse(@rows.map(write_row).join("\n")),
    names.Habits {},
  )
  Report.of(found, "script", "engine")
}

// The listing is written on one line, so that not even a line number may differ.
test "shuffling the listing and the table doesn't change the report" (seed: u64) {
  var rng = random.new(seed)
  var world = World.random(edit rng)
  before = world.report(" ")
  rng.shuffle(edit world.engine.classes)
  for edit class in world.engine.classes { rng.shuffle(edit class.bases) }
  rng.shuffle(edit world.engine.members)
  rng.shuffle(edit world.rows)
  expect world.report(" ") == before
}

test "the random worlds reach every kind of finding" {
  var rng = random.new(1), text = ""
  for _ in 0..200 { text.add(World.random(edit rng).report().text) }
  for words in [
    "is hidden", "could be", "can't keep", "doesn't convert", "loses nothing", "whose result",
    "full call", "no engine class", "picks Mixin::", "*) at cost",
  ] {
    expect text.contains(words)
  }
}
