// Compares the printed report with a slow model of the README's rules, on small random worlds.
import random
import ./script { Use }
import ./worlds { Member, Name, Row, Side, World }

// The fewest steps from a class up to an ancestor, by trying every path.
fn steps_up(side: Side, name: Str, ancestor: Str) -> Int? {
  class = try side.classes.first_where(class => class.name == name)
  if name == ancestor { return 0 }
  (try class.bases.filter_map(base => steps_up(side, base, ancestor)).min()) + 1
}

fn engine_class(world: World, script_class: Str) -> Text? {
  if not world.script.classes.any(class => class.name == script_class) { return none }
  declared = world.engine.classes.map(class => copy class.name)
  if declared.has(script_class) { return script_class }
  if world.strips_prefixes and declared.has("U{script_class}") { "U{script_class}" } else { none }
}

fn conversion(world: World, is_result: Bool, script_type: Str, engine_type: Str) -> Row? {
  for row in world.rows {
    if row.is_result == is_result
        and row.script_type == script_type
        and row.engine_type == engine_type {
      return row
    }
  }

  free = Row { is_result, script_type, engine_type, cost: 0, is_lossy: false }
  if script_type == engine_type or (is_result and script_type == "void") { return free }
  ours = try engine_class(world, script_type)
  theirs = engine_type.replace("*", "")
  steps = if is_result {
    steps_up(world.engine, theirs, ours)
  } else {
    steps_up(world.engine, ours, theirs)
  }

  Row { ..free, cost: try steps }
}

// One function's way of taking one call.
data Fit { function: Int, cost: Int, returns: Bool, is_lossy: Bool }

fn fit_of(world: World, id: Int, declared: Member, count: Int) -> Fit? {
  function = world.engine.members[id]
  if function.is_hidden or count < function.required or count > function.types.size { return none }
  back = conversion(world, true, declared.returns, function.returns)
  var fit = Fit {
    function: id,
    cost: 0,
    returns: back is not none,
    is_lossy: back?.is_lossy == true,
  }

  for at in 0..count {
    row = try conversion(world, false, declared.types[at], function.types[at])
    fit.cost += row.cost
    fit.is_lossy = fit.is_lossy or row.is_lossy
  }

  fit
}

// One way to use a declaration, on one script class. A setter's `declared` takes the value.
data Usage { line: Int, use: Use, receiver: Text, declared: Member }

fn Usage.subject(self) -> Text {
  name = @declared.script_name()
  if @declared.kind == :free { return name }
  if @declared.kind == :constructor { return "new {@receiver}" }
  if @use == :call { "{@receiver}.{name}" } else { "{@use.name} {@receiver}.{name}" }
}

// The worlds keep each name's words, so that the model needn't take a name apart.
fn is_called(name: Name, wanted: Name) -> Bool {
  name.words == wanted.words and (name.style == :underscored) == (wanted.style == :underscored)
}

fn is_accessor(name: Name, verb: Str, property: Name) -> Bool {
  name.style is :camel | :pascal | :snake
    and property.style != :underscored
    and name.words == [copy verb] + property.words
}

// The functions that the receiver's class has, of the right kind and with a name that passes.
fn visible(world: World, usage: Usage, passes: fn(Name) -> Bool) -> List<Int> {
  functions = world.engine.members
  class = engine_class(world, usage.receiver) else "no class"
  named = List.filled_by(functions.size, id => Int(id)).filter(id => {
    function = functions[id]
    is_named = passes(function.name) and (world.strips_prefixes or not function.name.has_prefix)
    function.kind == usage.declared.kind and match function.kind {
      :free => is_named
      :constructor => function.owner == class
      :method | :static_method =>
        is_named and steps_up(world.engine, class, function.owner) is not none
    }
  })

  named.filter(id => not named.any(other => overrides(world, functions[other], functions[id])))
}

fn overrides(world: World, derived: Member, base: Member) -> Bool {
  (derived.engine_name(), derived.types) == (base.engine_name(), base.types)
    and (steps_up(world.engine, derived.owner, base.owner) else 0) > 0
}

fn candidates(world: World, usage: Usage) -> List<Int> {
  wanted = usage.declared.name
  plain = visible(world, usage, name => is_called(name, wanted))
  match usage.use {
    :call => plain
    :get => {
      getters = visible(
        world,
        usage,
        name => is_accessor(name, "get", wanted) or is_accessor(name, "is", wanted),
      )
      if getters.is_empty() { plain } else { getters }
    }
    :set => {
      setters = visible(world, usage, name => is_accessor(name, "set", wanted))
      if not setters.is_empty() or wanted.words[0] != "is" or wanted.style == :one_word {
        return setters
      }

      visible(world, usage, name => is_accessor(name, "set", Name {
        ..wanted,
        words: wanted.words[1..],
      }))
    }
  }
}

// The subclasses that inherit a declaration, and reach other functions by it than their bases do.
fn inherited_usages(world: World, base: Usage) -> List<Usage> {
  var found = List<Usage>()
  for class in world.script.classes {
    is_replaced = world.script.members.any(other => {
      other.owner == class.name
        and other.kind == base.declared.kind
        and other.script_name() == base.declared.script_name()
    })

    if is_replaced or not class.bases.has(base.receiver) { continue }
    usage = Usage { ..base, receiver: class.name }
    if candidates(world, usage) != candidates(world, base) { found.push(usage) }
    found.append(inherited_usages(world, usage))
  }

  found
}

fn usages(world: World) -> List<Usage> {
  var own = List<Usage>()
  for at, declared in world.script.members {
    use: Use = if declared.form == :function { :call } else { :get }
    usage = Usage { line: at + 2, use, receiver: declared.owner, declared }
    own.push(usage)
    if declared.form == :property {
      setter = Member { ..declared, types: [declared.returns], required: 1, returns: "void" }
      own.push(Usage { ..usage, use: :set, declared: setter })
    }
  }

  own + own.flat_map(usage => inherited_usages(world, usage))
}

data Expected { findings: Set<Text> = Set(), bound: Set<Int> = Set() }

// A finding is written as its line, its category, its subject and one argument count.
fn Expected.judge(edit self, world: World, usage: Usage) {
  declared = usage.declared
  var targets = List<Int>(), full: Int? = none
  for count in reverse declared.required..declared.types.size + 1 {
    fits = candidates(world, usage).filter_map(id => fit_of(world, id, declared, count))
    best = fits.filter(fit => fits.all(other => fit.cost <= other.cost))
    var categories = List<Str>()
    match best {
      [] => categories.push("missing")
      [picked] if not picked.returns => {
        categories.push("missing")
        if fits.any(fit => fit.returns) { categories.push("wrong overload") }
      }
      [picked] => {
        targets.push(picked.function)
        if count == declared.types.size { full = picked.function }
        if picked.is_lossy { categories.push("lossy") }
        is_needless_loss = picked.is_lossy and fits.any(fit => fit.returns and not fit.is_lossy)
        is_stolen = picked.function != full and fits.any(fit => fit.function == full)
        if is_needless_loss or is_stolen { categories.push("wrong overload") }
      }
      else => categories.push("ambiguous")
    }

    for category in categories {
      @findings.add("{usage.line} {category} {usage.subject()} {count}")
    }
  }

  if targets.size == declared.types.size - declared.required + 1 { @bound.extend(targets) }
}

fn Expected.of(world: World) -> Expected {
  var expected = Expected {}
  for usage in usages(world) { expected.judge(world, usage) }
  expected
}

// Reads a heading such as "script:2: lossy: Mesh.doIt with 1 or 2 arguments".
fn read_finding(world: World, heading: Str) -> List<Text> {
  [_, line, category, rest] = heading.split(':').list() else panic("a heading has four parts")
  declared = world.script.members[(line.to_int() else panic("a line is a number")) - 2]
  var counts = rest.words().filter_map(word => word.to_int())
  if rest.starts_with(" set ") { counts.push(1) }
  if counts.is_empty() {
    for count in declared.required..=declared.types.size { counts.push(count) }
  }

  counts.map(count => "{line}{category}{rest.cut_text(" with ").0} {count}")
}

test "the findings and the three lists match the model" (seed: u64) {
  var rng = random.new(seed)
  world = World.random(edit rng)
  var findings = Set<Text>(), listed = List<Text>(), section = ""
  for line in world.report().text.lines() {
    first = line.words().first() else continue
    if first.starts_with("script:") { findings.extend(read_finding(world, line)) }
    if first is "Bound" | "Hidden" | "Unreachable" { section = first }
    if first.starts_with("engine:") { listed.push("{first} {section}") }
  }

  expected = Expected.of(world)
  expect findings.keys().sorted() == expected.findings.keys().sorted()
  expect listed.sorted()
    == List
      .filled_by(world.engine.members.size, id => {
        unbound = if world.engine.members[id].is_hidden { "Hidden" } else { "Unreachable" }
        "engine:{id + 2} {if expected.bound.has(id) { "Bound" } else { unbound }}"
      })
      .sorted()
}
