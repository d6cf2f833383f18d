// A slow model of the README's rules, which says what the report of a random world should have. It
// calls none of the program's functions. comparison.tests holds the real report against it.
import ./script { Use }
import ./worlds { Marks, Member, Name, Row, Side, World }

// The fewest steps from a class up to an ancestor, by trying every path.
fn steps_up(side: Side, name: Str, ancestor: Str) -> Int? {
  class = try side.classes.first_where(class => class.name == name)
  if name == ancestor { return 0 }
  (try class.bases.filter_map(base => steps_up(side, base, ancestor)).min()) + 1
}

fn engine_class(world: World, script_class: Str) -> Text? {
  if not world.script.classes.any(class => class.name == script_class) { return none }
  declared = world.engine.classes.map(class => copy class.name)
  if declared.has(script_class) { return script_class }
  if world.strips_prefixes and declared.has("U{script_class}") { "U{script_class}" } else { none }
}

fn is_quoted(script_type: Str) -> Bool { script_type is `"on"` | `'off'` }

fn conversion(world: World, is_result: Bool, script_type: Str, engine_type: Str) -> Row? {
  for row in world.rows {
    if row.is_result == is_result
        and row.script_type == script_type
        and row.engine_type == engine_type {
      return row
    }
  }

  if is_quoted(script_type) {
    return Row { ..(try conversion(world, is_result, "string", engine_type)), script_type }
  }

  free = Row { is_result, script_type, engine_type, cost: 0 }
  if script_type == engine_type or (is_result and script_type == "void") { return free }
  if not is_result and script_type == "null" and engine_type.ends_with("*") { return free }
  ours = try engine_class(world, script_type)
  theirs = engine_type.replace("*", "")
  steps = if is_result {
    steps_up(world.engine, theirs, ours)
  } else {
    steps_up(world.engine, ours, theirs)
  }

  Row { ..free, cost: try steps }
}

// A type's members, or none if it's one type.
fn members(world: World, is_result: Bool, script_type: Str) -> List<Text>? {
  has_row = world.rows.any(row => row.is_result == is_result and row.script_type == script_type)
  if has_row { none } else { world.unions.get(script_type) }
}

fn result_row(world: World, script_type: Str, engine_type: Str) -> Row? {
  all = members(world, true, script_type)
    else return conversion(world, true, script_type, engine_type)
  usable = all
    .filter(member => member != "void" or engine_type == "void")
    .filter_map(member => conversion(world, true, member, engine_type))
  usable.first_where(row => not row.is_lossy) else usable.first()
}

// `at` is the argument's position, or none for the result.
pub data Loss { at: Int?, row: Row, lost: Text }

fn row_loss(at: Int?, row: Row) -> Loss { Loss { at, row, lost: row.example else "every value" } }

fn argument_losses(world: World, at: Int, row: Row, marks: Marks) -> List<Loss> {
  var found = List<Loss>()
  if row.is_lossy { found.push(row_loss(at, row)) }

  // In `const T*&`, it isn't the pointer that's const.
  is_pointer = row.engine_type.ends_with("*")
  is_writable = marks == :reference or (marks == :const_before and is_pointer)
  is_object = world.script.classes.any(class => class.name == row.script_type)
  if is_writable and not (is_object and not is_pointer) {
    written = Row { ..row, engine_type: "{row.engine_type}&" }
    found.push(Loss { at, row: written, lost: "what the engine writes" })
  }

  // A row that has `const` before a pointer's type only vouches for reading.
  if is_pointer
      and not is_writable
      and row.marks.before == "const "
      and marks.before == ""
      and row.script_type != "null"
      and not is_object {
    found.push(Loss { at, row, lost: "what the engine writes" })
  }

  if marks is :bare | :constant | :const_behind
      and not world.rows.has(row)
      and engine_class(world, row.script_type) is some(class)
      and (steps_up(world.engine, class, row.engine_type) else 0) > 0 {
    found.push(Loss { at, row, lost: "what {row.script_type} adds" })
  }

  found
}

// One function's way of taking one call.
data Fit {
  id: Int,
  function: Member,
  signature: Text,
  cost: Int,
  returns: Bool,
  losses: List<Loss>,
}

// Returns why a function can't take a call, or none if it can.
fn objection(world: World, function: Member, arguments: [Text]) -> Text? {
  count = arguments.size
  if function.is_hidden { return "is hidden" }
  if count < function.required or count > function.types.size {
    return "can't take {count} argument{if count == 1 { "" } else { "s" }}"
  }

  for at in 0..count {
    if conversion(world, false, arguments[at], function.types[at]) is none {
      return "can't take {arguments[at]} as argument {at + 1}"
    }
  }

  none
}

fn fit_of(world: World, id: Int, declared: Member, arguments: [Text]) -> Fit? {
  function = world.engine.members[id]
  if objection(world, function, arguments) is not none { return none }
  back = result_row(world, declared.returns, function.returns)
  var fit = Fit {
    id,
    function,
    signature: signature(world, function),
    cost: 0,
    returns: back is not none,
    losses: [],
  }

  for at, argument in arguments {
    row = try conversion(world, false, argument, function.types[at])
    fit.cost += row.cost
    fit.losses.append(argument_losses(world, at, row, function.marks[at]))
  }

  if back is some(row) and row.is_lossy { fit.losses.push(row_loss(none, row)) }
  fit
}

// The twins of a `const` function. One that isn't `const` gives none.
fn non_const_twins(world: World, function: Member) -> List<Member> {
  if not function.is_const or function.kind != :method { return [] }
  world.engine.members.filter(other => {
    not other.is_const
      and (other.kind, other.owner, other.engine_name())
        == (function.kind, function.owner, function.engine_name())
      and other.types == function.types
      and other.types.size - other.required == function.types.size - function.required
  })
}

fn is_ignored(world: World, function: Member) -> Bool {
  non_const_twins(world, function).any(twin => not twin.is_hidden and not function.is_hidden)
}

fn signature(world: World, function: Member) -> Text {
  var types = function.types
  for at in function.required..types.size { types[at] = "[{types[at]}]" }
  scope = if function.kind == :free { "" } else { "{function.owner}::" }
  suffix = if non_const_twins(world, function).is_empty() { "" } else { " const" }
  "{scope}{function.engine_name()}({types.join(", ")}){suffix}"
}

fn Fit.text(self) -> Text { "{@signature} at cost {@cost}" }

// One way to use a declaration, on one script class. A setter's `declared` takes the value.
pub data Usage { line: Int, use: Use, receiver: Text, declared: Member }

pub fn Usage.subject(self) -> Text {
  name = @declared.script_name()
  if @declared.kind == :free { return name }
  if @declared.kind == :constructor { return "new {@receiver}" }
  if @use == :call { "{@receiver}.{name}" } else { "{@use.name} {@receiver}.{name}" }
}

// The worlds keep each name's words, so that the model needn't take a name apart.
fn is_called(name: Name, wanted: Name) -> Bool {
  name.words == wanted.words and (name.style == :underscored) == (wanted.style == :underscored)
}

fn is_accessor(name: Name, verb: Str, property: Name) -> Bool {
  name.style is :camel | :pascal | :snake
    and property.style != :underscored
    and name.words == [copy verb] + property.words
}

// Whether a class declares the method, or inherits it unshadowed.
fn has_method(engine: Side, name: Str, method: Member) -> Bool {
  class = engine.classes.first_where(class => class.name == name) else return false
  usings = class.usings.filter(using => using.method == method.engine_name())
  shadows = not usings.is_empty() or engine.members.any(other => {
    other.owner == name and other.is_method() and other.engine_name() == method.engine_name()
  })

  method.owner == name
    or usings.any(using => has_method(engine, using.base, method))
    or (not shadows and class.bases.any(base => has_method(engine, base, method)))
}

// The functions that the receiver's class has, of the right kind and with a name that passes.
fn visible(world: World, usage: Usage, passes: fn(Name) -> Bool) -> List<Int> {
  functions = world.engine.members
  class = engine_class(world, usage.receiver) else "no class"
  named = List.filled_by(functions.size, id => Int(id)).filter(id => {
    function = functions[id]
    is_named = passes(function.name) and (world.strips_prefixes or not function.name.has_prefix)
    function.kind == usage.declared.kind
      and not is_ignored(world, function)
      and match function.kind {
        :free => is_named
        :constructor => function.owner == class
        :method | :static_method => is_named and has_method(world.engine, class, function)
      }
  })

  named.filter(id => not named.any(other => overrides(world, functions[other], functions[id])))
}

fn overrides(world: World, derived: Member, base: Member) -> Bool {
  (derived.engine_name(), derived.types) == (base.engine_name(), base.types)
    and (steps_up(world.engine, derived.owner, base.owner) else 0) > 0
}

fn candidates(world: World, usage: Usage) -> List<Int> {
  wanted = usage.declared.name
  plain = visible(world, usage, name => is_called(name, wanted))
  match usage.use {
    :call => plain
    :get => {
      getters = visible(
        world,
        usage,
        name => is_accessor(name, "get", wanted) or is_accessor(name, "is", wanted),
      )
      if getters.is_empty() { plain } else { getters }
    }
    :set => {
      setters = visible(world, usage, name => is_accessor(name, "set", wanted))
      if not setters.is_empty() or wanted.words[0] != "is" or wanted.style == :one_word {
        return setters
      }

      visible(world, usage, name => is_accessor(name, "set", Name {
        ..wanted,
        words: wanted.words[1..],
      }))
    }
  }
}

// The subclasses that inherit a declaration, and reach other functions by it than their bases do.
fn inherited_usages(world: World, base: Usage) -> List<Usage> {
  var found = List<Usage>()
  for class in world.script.classes {
    is_replaced = world.script.members.any(other => {
      other.owner == class.name
        and other.kind == base.declared.kind
        and other.script_name() == base.declared.script_name()
    })

    if is_replaced or not class.bases.has(base.receiver) { continue }
    usage = Usage { ..base, receiver: class.name }
    if candidates(world, usage) != candidates(world, base) { found.push(usage) }
    found.append(inherited_usages(world, usage))
  }

  found
}

pub fn usages(world: World) -> List<Usage> {
  var own = List<Usage>()
  for at, declared in world.script.members {
    use: Use = if declared.form == :function { :call } else { :get }
    usage = Usage { line: at + 2, use, receiver: declared.owner, declared }
    own.push(usage)
    if declared.form == :property {
      setter = Member { ..declared, types: [declared.returns], required: 1, returns: "void" }
      own.push(Usage { ..usage, use: :set, declared: setter })
    }
  }

  own + own.flat_map(usage => inherited_usages(world, usage))
}

fn Usage.choices(self, world: World, at: Int) -> List<Text> {
  members(world, false, @declared.types[at]) else [@declared.types[at]]
}

// Each choice of members for the first `count` arguments, with the first changing slowest.
fn Usage.calls_with(self, world: World, count: Int) -> List<List<Text>> {
  if count == 0 { return [[]] }
  @calls_with(world, count - 1)
    .flat_map(start => { @choices(world, count - 1).map(member => start + [member]) })
}

fn Usage.drops_undefined(self, world: World) -> Bool {
  @use == :call and not world.rows.any(row => not row.is_result and row.script_type == "undefined")
}

// Every call that a script can write, less the arguments that it leaves out by `undefined`.
fn Usage.calls(self, world: World) -> List<List<Text>> {
  var found = List<List<Text>>()
  for count in @declared.required..=@declared.types.size {
    for written in @calls_with(world, count) {
      var call = copy written
      while @drops_undefined(world) and call.last() == "undefined" { _ = call.pop() }
      found.push_unique(call)
    }
  }

  found.sorted_by(call => call.size)
}

pub fn Usage.counts(self, world: World) -> List<Int> {
  Set.of(@calls(world).map(call => Int(call.size))).keys()
}

// How a parameter gets its argument, in the order that the report has functions that read alike.
type Handover = copied | for_reading | for_writing

fn handover(function: Member, at: Int) -> Handover {
  match function.marks[at] {
    :bare | :constant | :const_behind => :copied
    :const_before if function.types[at].ends_with("*") => :for_writing
    :const_before | :const_after | :rvalue => :for_reading
    :reference => :for_writing
  }
}

// By signature, as the report has them, and then by whatever else a call could tell apart.
fn sorted_candidates(world: World, usage: Usage) -> List<Int> {
  candidates(world, usage).sorted_by(id => {
    function = world.engine.members[id]
    handovers = List.filled_by(function.types.size, at => Int(handover(function, at)))
    (signature(world, function), function.returns[..], function.is_hidden, handovers)
  })
}

fn fits(world: World, usage: Usage, arguments: [Text]) -> List<Fit> {
  sorted_candidates(world, usage).filter_map(id => fit_of(world, id, usage.declared, arguments))
}

fn cheapest(all: [Fit]) -> List<Fit> { all.filter(fit => all.all(other => fit.cost <= other.cost)) }

// The function that a call goes to, if the call works.
fn target(world: World, usage: Usage, arguments: [Text]) -> Int? {
  if cheapest(fits(world, usage, arguments)) is [only] and only.returns { only.id } else { none }
}

// What's wrong with one call. `losses` are those that its example has to show, and `ids` are the
// functions that it picks and that it should.
pub data Problem {
  arguments: List<Text> = [],
  category: Text,
  details: List<Text>,
  losses: List<Loss> = [],
  ids: List<Int> = [],
}

fn problems(world: World, usage: Usage, arguments: [Text]) -> List<Problem> {
  all = fits(world, usage, arguments)
  found: List<Problem> = match cheapest(all) {
    [] => [Problem { category: "missing", details: why_missing(world, usage, arguments) }]
    [picked] => [
      wrong_overload(world, usage, arguments, picked, all),
      fault(usage, picked),
    ].filter_map(problem => copy problem)
    best => [
      Problem {
        category: "ambiguous",
        details: best.map(fit => "could be {fit.text()}"),
        ids: best.map(fit => fit.id),
      },
    ]
  }

  found.map(problem => Problem { ..problem, arguments })
}

fn why_missing(world: World, usage: Usage, arguments: [Text]) -> List<Text> {
  functions = sorted_candidates(world, usage).map(id => copy world.engine.members[id])
  if not functions.is_empty() {
    return functions.map(function => {
      "{signature(world, function)} {objection(world, function, arguments) else "can take it"}"
    })
  }

  member: Str = match usage.use {
    :call => "method"
    :get => "getter"
    :set => "setter"
  }

  match usage.declared.kind {
    :free => ["the engine has no such function"]
    _ if engine_class(world, usage.receiver) is none => ["no engine class matches {usage.receiver}"]
    :constructor => ["the engine has no such constructor"]
    :method => ["the engine has no such {member}"]
    :static_method => ["the engine has no such static {member}"]
  }
}

fn fault(usage: Usage, picked: Fit) -> Problem? {
  var details: List<Text> = ["picks {picked.text()}"]
  if not picked.returns {
    details.push(
      "its result, {picked.function.returns}, doesn't convert to {usage.declared.returns}"
    )
    return Problem { category: "missing", details, ids: [picked.id] }
  }

  if picked.losses.is_empty() { return none }
  details.append(picked.losses.map(loss => usage.loss_text(loss)))
  Problem { category: "lossy", details, losses: picked.losses, ids: [picked.id] }
}

fn Usage.parameter(self, at: Int) -> Text {
  if @use == :set { "value" } else { "p{at}" }
}

fn Usage.loss_text(self, loss: Loss) -> Text {
  row = loss.row
  what = match loss.at {
    none => "the result: {row.script_type} <-"
    some(at) => "{@parameter(at)}: {row.script_type} ->"
  }

  "{what} {row.engine_type} can't keep {loss.lost}"
}

fn wrong_overload(
  world: World,
  usage: Usage,
  arguments: [Text],
  picked: Fit,
  all: [Fit],
) -> Problem? {
  if not picked.returns {
    better = cheapest(all.filter(fit => fit.returns))
    return passed_over(picked, try better.first(), "whose result the script can take")
  }

  lossless = cheapest(all.filter(fit => fit.returns and fit.losses.is_empty()))
    .sorted_by(fit => (fit.signature[..], writable_pointees(fit.function)))
  if not picked.losses.is_empty() and lossless.first() is some(better) {
    return Problem { ..passed_over(picked, better, "which loses nothing"), losses: picked.losses }
  }

  counts = usage.counts(world)
  for count in reverse counts.filter(count => count > arguments.size) {
    longer = usage.calls(world)
      .filter(call => call.size == count and call[..arguments.size] == arguments)
      .filter_map(call => target(world, usage, call))
    if longer.has(picked.id) { continue }
    robbed = longer.flat_map(id => all.filter(fit => fit.id == id)).first() else continue
    which: Text = if count == counts.max() {
      "the full call"
    } else {
      "the call with {count} argument{if count == 1 { "" } else { "s" }}"
    }

    return passed_over(picked, robbed, "which {which} goes to")
  }

  none
}

fn writable_pointees(function: Member) -> List<Bool> {
  List.filled_by(function.types.size, at => {
    not (function.types[at].ends_with("*") and function.marks[at].before == "const ")
  })
}

fn passed_over(picked: Fit, better: Fit, why: Str) -> Problem {
  Problem {
    category: "wrong overload",
    details: ["picks {picked.text()}", "over {better.text()}, {why}"],
    ids: [picked.id, better.id],
  }
}

// The finding for each subclass that the engine would refuse in place of its base.
pub fn missing_bases(world: World) -> List<Text> {
  var found = List<Text>(), line = 1 + world.script.members.count(member => member.kind == :free)
  for class in world.script.classes {
    if class.bases is [base]
        and engine_class(world, base) is some(wanted)
        and conversion(world, false, class.name, wanted) is none
        and conversion(world, false, class.name, "{wanted}*") is none {
      found.push(
        "script:{line}: missing: {class.name} extends {base}\n"
          + "  example: {class.name.lower_ascii()} as {base}\n"
          + "  {class.name} doesn't convert to the engine's {wanted}"
      )
    }

    line += world.script.members.count(member => member.owner == class.name)
  }

  found
}

// What the lists say of a function, from the nearest to being bound to the farthest.
pub table Standing | words: Str {
  bound            | ""
  picked           | "picked by a declaration that doesn't work: "
  tied             | "ambiguous for "
  outranked        | "another overload is cheaper for "
  unfit            | "can't take the arguments of "
}

data Mention { id: Int, standing: Standing, subject: Text }

// How each of a declaration's candidates fares in each of its calls.
fn mentions(world: World, usage: Usage) -> List<Mention> {
  is_paired = usage.calls(world).all(call => target(world, usage, call) is not none)
  usage.calls(world).flat_map(call => {
    able = fits(world, usage, call)
    best = cheapest(able)
    candidates(world, usage).map(id => {
      standing = standing_of(
        able.any(fit => fit.id == id),
        best.any(fit => fit.id == id),
        best.size,
        is_paired,
      )
      Mention { id, standing, subject: usage.subject() }
    })
  })
}

table standing_of(fits: Bool, is_cheapest: Bool, cheapest_count: Int, is_paired: Bool) -> Standing {
  false | _     | _ | _     => :unfit
  true  | false | _ | _     => :outranked
  true  | true  | 1 | true  => :bound
  true  | true  | 1 | false => :picked
  true  | true  | _ | _     => :tied
}

// A function as it's listed: under which title, and with which words and script names after it.
pub data Entry {
  place: Text,
  title: Text,
  signature: Text,
  words: Text = "",
  subjects: Set<Text> = Set(),
}

pub fn entries(world: World) -> List<Entry> {
  all = usages(world).flat_map(usage => mentions(world, usage))
  List.filled_by(world.engine.members.size, id => {
    function = world.engine.members[id]
    entry = Entry {
      place: "engine:{id + 2}",
      title: "Unreachable",
      signature: signature(world, function),
    }

    if function.is_hidden { return Entry { ..entry, title: "Hidden" } }
    if is_ignored(world, function) {
      return Entry { ..entry, words: "calls go to its non-const twin" }
    }

    own = all.filter(mention => mention.id == id)
    nearest = own.min_by(mention => Int(mention.standing))?.standing
      else return Entry { ..entry, words: "no declaration leads to it" }
    Entry {
      ..entry,
      title: if nearest == :bound { "Bound" } else { "Unreachable" },
      words: nearest.words,
      subjects: Set.of(
        own.filter(mention => mention.standing == nearest).map(mention => copy mention.subject)
      ),
    }
  })
}

// A value of the parameter's type. If the problem is a loss, it's one that would be lost.
pub fn telling_value(usage: Usage, problem: Problem, at: Int) -> Text {
  passed = problem.arguments[at]
  if passed == "null" or is_quoted(passed) { return passed }
  if problem.losses.first_where(loss => loss.at == at)?.row.example is some(value) { return value }
  match passed {
    "number" => "1"
    "string" => `"text"`
    "boolean" => "true"
    else => usage.parameter(at)
  }
}

// The finding's own details follow these.
pub fn member_lines(world: World, usage: Usage, group: [Problem]) -> List<Text> {
  var lines = List<Text>()
  for at in 0..usage.declared.types.size {
    var all = usage.choices(world, at)
    if usage.drops_undefined(world) and group.all(problem => problem.arguments.size <= at + 1) {
      all.retain(member => member != "undefined")
    }

    passed = all.filter(member => group.any(problem => problem.arguments.get(at) == member))
    if passed.is_empty() or passed == all { continue }
    ending = if group.any(problem => problem.arguments.size <= at) { " or left out" } else { "" }
    lines.push("only when {usage.parameter(at)} is {passed.join(" or ")}{ending}")
  }

  lines
}

pub fn loss_lines(world: World, usage: Usage, group: [Problem]) -> List<Text> {
  all = group.flat_map(problem => copy problem.losses)
  var ordered = List<Loss>()
  for at in 0..usage.declared.types.size {
    for member in usage.choices(world, at) {
      ordered.append(all.filter(loss => loss.at == at and loss.row.script_type == member))
    }
  }

  var lines = List<Text>()
  for loss in ordered + all.filter(loss => loss.at is none) {
    lines.push_unique(usage.loss_text(loss))
  }

  lines
}

// What a problem says, without the costs, counts, members and losses that differ between calls.
fn gist(problem: Problem) -> List<Text> {
  var lines: List<Text> = [problem.category, "{problem.ids}"]
  for detail in problem.details {
    if detail.contains(" can't keep ") { continue }
    if detail.cut_text(" at cost ") is (function, some(rest)) {
      lines.push(function + (rest.cut(',').1 else ""))
    } else if detail.cut_text(" can't take ") is (function, some(rest)) {
      lines.push(function + (rest.cut_text(" as argument").1 else ""))
    } else {
      lines.push(detail)
    }
  }

  lines
}

// The problems of a declaration's calls, grouped by the finding that they should share.
pub fn groups(world: World, usage: Usage) -> List<List<Problem>> {
  usage.calls(world).flat_map(call => problems(world, usage, call)).group_by(gist).values()
}

pub fn counts_of(group: [Problem]) -> List<Int> {
  Set.of(group.map(problem => Int(problem.arguments.size))).keys()
}
