// Compares the printed report with a slow model of the README's rules, on small random engines.
// Their classes are a chain, C2 : C1 : C0, and their few names collide often.
import random { Rng }
import ./analysis
import ./conversions
import ./engine
import ./names
import ./report { Report }
import ./script

// Classes, names and types are all numbers. Script type 1 is written s1, and engine type 1 e1.
data Member {
  class: Int,
  name: Int,
  types: List<Int>,
  required: Int,
  returns: Int,
  is_hidden: Bool,
}

data Row { is_result: Bool, script_type: Int, engine_type: Int, cost: Int, is_lossy: Bool }
data World { declarations: List<Member>, functions: List<Member>, rows: List<Row> }

fn random_members(edit rng: Rng, most: Int) -> List<Member> {
  var members = List<Member>()
  for class in 0..3 {
    for _ in 0..rng.below(most + 1) {
      types = List.filled_by(rng.below(4), _ => rng.below(3))
      members.push(Member {
        class,
        name: rng.below(2),
        required: rng.below(types.size + 1),
        types,
        returns: rng.below(3),
        is_hidden: rng.chance(0.15),
      })
    }
  }

  members
}

fn World.random(edit rng: Rng) -> World {
  var rows = List<Row>()
  for n in 0..18 {
    if rng.chance(0.15) { continue }
    rows.push(Row {
      is_result: n >= 9,
      script_type: n / 3 % 3,
      engine_type: n % 3,
      cost: rng.below(3),
      is_lossy: rng.chance(0.25),
    })
  }

  World { declarations: random_members(edit rng, 2), functions: random_members(edit rng, 6), rows }
}

// Starts each member with `separator`. With a line break, member i is on line i + 2.
fn write_classes(
  members: [Member],
  extends: Str,
  separator: Str,
  write: fn(Member) -> Text,
) -> Text {
  var text = ""
  for class in 0..3 {
    text.add(
      if class == 0 { "class C{class} \{" } else { "class C{class} {extends} C{class - 1} \{" }
    )
    for member in members {
      if member.class == class { text.add(separator + write(member)) }
    }

    text.add("}")
  }

  text
}

fn write_declaration(member: Member) -> Text {
  parameters = List.filled_by(member.types.size, at => {
    "p{at}{if at < member.required { "" } else { "?" }}: s{member.types[at]}"
  })

  "doIt{member.name}({parameters.join(", ")}): s{member.returns};"
}

fn write_function(member: Member) -> Text {
  parameters = List.filled_by(member.types.size, at => {
    "e{member.types[at]}{if at < member.required { "" } else { " = 0" }}"
  })

  mark = if member.is_hidden { "hidden " } else { "" }
  "{mark}e{member.returns} do_it_{member.name}({parameters.join(", ")});"
}

fn write_row(row: Row) -> Text {
  arrow = if row.is_result { "<-" } else { "->" }
  "s{row.script_type} {arrow} e{row.engine_type} {row.cost} {if row.is_lossy { "lossy" } else { "" }}"
}

fn World.report(self, engine_separator: Str) -> Text {
  found = analysis.analyze(
    script.parse(write_classes(@declarations, "extends", "\n", write_declaration)),
    engine.parse(write_classes(@functions, ":", engine_separator, write_function)),
    conversions.parse(@rows.map(write_row).join("\n")),
    names.Habits {},
  )
  Report.of(found, "script", "engine").text
}

// One function's way of taking one call.
data Fit { function: Int, cost: Int, returns: Bool, is_lossy: Bool }

fn World.row(self, is_result: Bool, script_type: Int, engine_type: Int) -> Row? {
  @rows.first_where(
    row => (row.is_result, row.script_type, row.engine_type)
      == (is_result, script_type, engine_type)
  )
}

fn World.fit(self, id: Int, declared: Member, count: Int) -> Fit? {
  function = @functions[id]
  if function.is_hidden or count < function.required or count > function.types.size { return none }
  back = @row(true, declared.returns, function.returns)
  var fit = Fit {
    function: id,
    cost: 0,
    returns: back is not none,
    is_lossy: back?.is_lossy == true,
  }

  for at in 0..count {
    row = try @row(false, declared.types[at], function.types[at])
    fit.cost += row.cost
    fit.is_lossy = fit.is_lossy or row.is_lossy
  }

  fit
}

fn World.visible(self, class: Int, name: Int) -> List<Int> {
  List.filled_by(@functions.size, id => Int(id)).filter(id => {
    base = @functions[id]
    base.class <= class and base.name == name and not @functions.any(other => {
      base.class < other.class <= class and other.name == name and other.types == base.types
    })
  })
}

data Expected { findings: Set<Text> = Set(), bound: Set<Int> = Set() }

// A finding is written as its line, its category, the class it's called on and one argument count.
fn World.judge(self, edit expected: Expected, line: Int, declared: Member, class: Int) {
  var targets = List<Int>(), full: Int? = none
  for count in reverse declared.required..declared.types.size + 1 {
    fits = @visible(class, declared.name).filter_map(id => @fit(id, declared, count))
    best = fits.filter(fit => fits.all(other => fit.cost <= other.cost))
    var categories = List<Str>()
    match best {
      [] => categories.push("missing")
      [picked] if not picked.returns => {
        categories.push("missing")
        if fits.any(fit => fit.returns) { categories.push("wrong overload") }
      }
      [picked] => {
        targets.push(picked.function)
        if count == declared.types.size { full = picked.function }
        if picked.is_lossy { categories.push("lossy") }
        is_needless_loss = picked.is_lossy and fits.any(fit => fit.returns and not fit.is_lossy)
        is_stolen = picked.function != full and fits.any(fit => fit.function == full)
        if is_needless_loss or is_stolen { categories.push("wrong overload") }
      }
      else => categories.push("ambiguous")
    }

    for category in categories { expected.findings.add("{line} {category} C{class} {count}") }
  }

  if targets.size == declared.types.size - declared.required + 1 { expected.bound.extend(targets) }
}

fn World.expected(self) -> Expected {
  var expected = Expected {}
  for at, declared in @declarations {
    @judge(edit expected, at + 2, declared, declared.class)
    for class in declared.class + 1..3 {
      if @declarations.any(other => other.class == class and other.name == declared.name) { break }
      if @visible(class, declared.name) != @visible(class - 1, declared.name) {
        @judge(edit expected, at + 2, declared, class)
      }
    }
  }

  expected
}

// Reads a heading such as "script:2: lossy: C1.doIt0 with 1 or 2 arguments".
fn World.read_finding(self, heading: Str) -> List<Text> {
  [_, line, category, subject] = heading.split(':').list() else panic("a heading has four parts")
  declared = @declarations[(line.to_int() else panic("a line is a number")) - 2]
  var counts = subject.words().filter_map(word => word.to_int())
  if counts.is_empty() {
    for count in declared.required..=declared.types.size { counts.push(count) }
  }

  counts.map(count => "{line}{category}{subject.cut('.').0} {count}")
}

test "the findings and the three lists match the model" (seed: u64) {
  var rng = random.new(seed)
  world = World.random(edit rng)
  var findings = Set<Text>(), listed = List<Text>(), section = ""
  for line in world.report("\n").lines() {
    first = line.words().first() else continue
    if first.starts_with("script:") { findings.extend(world.read_finding(line)) }
    if first is "Bound" | "Hidden" | "Unreachable" { section = first }
    if first.starts_with("engine:") { listed.push("{first} {section}") }
  }

  expected = world.expected()
  expect findings.keys().sorted() == expected.findings.keys().sorted()
  expect listed.sorted()
    == List
      .filled_by(world.functions.size, id => {
        unbound = if world.functions[id].is_hidden { "Hidden" } else { "Unreachable" }
        "engine:{id + 2} {if expected.bound.has(id) { "Bound" } else { unbound }}"
      })
      .sorted()
}

// The listing is written on one line, so that not even a line number may differ.
test "shuffling the listing and the table doesn't change the report" (seed: u64) {
  var rng = random.new(seed)
  var world = World.random(edit rng)
  before = world.report(" ")
  rng.shuffle(edit world.functions)
  rng.shuffle(edit world.rows)
  expect world.report(" ") == before
}

test "the random worlds reach every kind of finding" {
  var rng = random.new(1), text = ""
  for _ in 0..200 { text.add(World.random(edit rng).report(" ")) }
  for words in [
    "is hidden", "could be", "can't keep", "doesn't convert", "loses nothing", "whose result",
    "full call",
  ] {
    expect text.contains(words)
  }
}
