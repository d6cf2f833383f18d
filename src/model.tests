// Compares the printed report with a slow model of the README's rules, on small random worlds.
import random
import ./worlds { Member, Row, Side, World }

// The fewest steps from a class up to an ancestor, by trying every path.
fn steps_up(side: Side, name: Str, ancestor: Str) -> Int? {
  class = try side.classes.first_where(class => class.name == name)
  if name == ancestor { return 0 }
  (try class.bases.filter_map(base => steps_up(side, base, ancestor)).min()) + 1
}

fn engine_class(world: World, script_class: Str) -> Text? {
  if not world.script.classes.any(class => class.name == script_class) { return none }
  world.engine.classes.first_where(class => class.name == script_class)?.name
}

fn conversion(world: World, is_result: Bool, script_type: Str, engine_type: Str) -> Row? {
  for row in world.rows {
    if row.is_result == is_result
        and row.script_type == script_type
        and row.engine_type == engine_type {
      return row
    }
  }

  free = Row { is_result, script_type, engine_type, cost: 0, is_lossy: false }
  if script_type == engine_type or (is_result and script_type == "void") { return free }
  ours = try engine_class(world, script_type)
  theirs = engine_type.replace("*", "")
  steps = if is_result {
    steps_up(world.engine, theirs, ours)
  } else {
    steps_up(world.engine, ours, theirs)
  }

  Row { ..free, cost: try steps }
}

// One function's way of taking one call.
data Fit { function: Int, cost: Int, returns: Bool, is_lossy: Bool }

fn fit_of(world: World, id: Int, declared: Member, count: Int) -> Fit? {
  function = world.engine.members[id]
  if function.is_hidden or count < function.required or count > function.types.size { return none }
  back = conversion(world, true, declared.returns, function.returns)
  var fit = Fit {
    function: id,
    cost: 0,
    returns: back is not none,
    is_lossy: back?.is_lossy == true,
  }

  for at in 0..count {
    row = try conversion(world, false, declared.types[at], function.types[at])
    fit.cost += row.cost
    fit.is_lossy = fit.is_lossy or row.is_lossy
  }

  fit
}

fn visible(world: World, receiver: Str, declared: Member) -> List<Int> {
  class = engine_class(world, receiver) else return []
  functions = world.engine.members
  named = List.filled_by(functions.size, id => Int(id)).filter(id => {
    functions[id].name == declared.name
      and steps_up(world.engine, class, functions[id].owner) is not none
  })

  named.filter(id => not named.any(other => overrides(world, functions[other], functions[id])))
}

fn overrides(world: World, derived: Member, base: Member) -> Bool {
  (derived.name, derived.types) == (base.name, base.types)
    and (steps_up(world.engine, derived.owner, base.owner) else 0) > 0
}

data Expected { findings: Set<Text> = Set(), bound: Set<Int> = Set() }

// A finding is written as its line, its category, the class it's called on and one argument count.
// The subclasses that inherit the declaration are judged too.
fn Expected.add(edit self, world: World, line: Int, declared: Member, receiver: Str) {
  @judge(world, line, declared, receiver)
  @add_heirs(world, line, declared, receiver)
}

fn Expected.add_heirs(edit self, world: World, line: Int, declared: Member, base: Str) {
  for class in world.script.classes {
    is_replaced =
      world.script.members.any(other => other.owner == class.name and other.name == declared.name)
    if is_replaced or not class.bases.has(base) { continue }
    if visible(world, class.name, declared) != visible(world, base, declared) {
      @judge(world, line, declared, class.name)
    }

    @add_heirs(world, line, declared, class.name)
  }
}

fn Expected.judge(edit self, world: World, line: Int, declared: Member, receiver: Str) {
  var targets = List<Int>(), full: Int? = none
  for count in reverse declared.required..declared.types.size + 1 {
    fits = visible(world, receiver, declared).filter_map(id => fit_of(world, id, declared, count))
    best = fits.filter(fit => fits.all(other => fit.cost <= other.cost))
    var categories = List<Str>()
    match best {
      [] => categories.push("missing")
      [picked] if not picked.returns => {
        categories.push("missing")
        if fits.any(fit => fit.returns) { categories.push("wrong overload") }
      }
      [picked] => {
        targets.push(picked.function)
        if count == declared.types.size { full = picked.function }
        if picked.is_lossy { categories.push("lossy") }
        is_needless_loss = picked.is_lossy and fits.any(fit => fit.returns and not fit.is_lossy)
        is_stolen = picked.function != full and fits.any(fit => fit.function == full)
        if is_needless_loss or is_stolen { categories.push("wrong overload") }
      }
      else => categories.push("ambiguous")
    }

    for category in categories { @findings.add("{line} {category} {receiver} {count}") }
  }

  if targets.size == declared.types.size - declared.required + 1 { @bound.extend(targets) }
}

fn Expected.of(world: World) -> Expected {
  var expected = Expected {}
  for at, declared in world.script.members { expected.add(world, at + 2, declared, declared.owner) }
  expected
}

// Reads a heading such as "script:2: lossy: Mesh.doIt0 with 1 or 2 arguments".
fn read_finding(world: World, heading: Str) -> List<Text> {
  [_, line, category, subject] = heading.split(':').list() else panic("a heading has four parts")
  declared = world.script.members[(line.to_int() else panic("a line is a number")) - 2]
  var counts = subject.words().filter_map(word => word.to_int())
  if counts.is_empty() {
    for count in declared.required..=declared.types.size { counts.push(count) }
  }

  counts.map(count => "{line}{category}{subject.cut('.').0} {count}")
}

test "the findings and the three lists match the model" (seed: u64) {
  var rng = random.new(seed)
  world = World.random(edit rng)
  var findings = Set<Text>(), listed = List<Text>(), section = ""
  for line in world.report().text.lines() {
    first = line.words().first() else continue
    if first.starts_with("script:") { findings.extend(read_finding(world, line)) }
    if first is "Bound" | "Hidden" | "Unreachable" { section = first }
    if first.starts_with("engine:") { listed.push("{first} {section}") }
  }

  expected = Expected.of(world)
  expect findings.keys().sorted() == expected.findings.keys().sorted()
  expect listed.sorted()
    == List
      .filled_by(world.engine.members.size, id => {
        unbound = if world.engine.members[id].is_hidden { "Hidden" } else { "Unreachable" }
        "engine:{id + 2} {if expected.bound.has(id) { "Bound" } else { unbound }}"
      })
      .sorted()
}
