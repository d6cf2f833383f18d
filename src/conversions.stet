// Which script types convert to and from which engine types, at what cost, and with what loss.
import scan { Scanner }
import ./engine_types { EngineType }
import ./hierarchy { Hierarchy }
import ./script_types { ScriptType }
import ./syntax
import ./values

pub type Cost = Int where it >= 0

pub data Conversion {
  cost: Cost,
  is_lossy: Bool = false,
  example: Text? = none,          // a value that a lossy conversion would change
  points_to_const: Bool = false,  // in its row, which then only vouches for reading
}

// Arguments go to the engine, and results go to the script.
pub type Direction = to_engine | to_script

// The rows are found by direction, script type and engine type.
pub type Table {
  rows: Map<(Direction, Text, Text), Conversion>,
  script_types: Set<(Direction, Text)>,  // those that have a row
}
  claim every key, _ in @rows { @script_types.has((key.0, key.1)) }
  claim every listed in @script_types {
    any key, _ in @rows { (key.0, key.1) == listed }
  }

// Reads lines such as `number -> int 2 lossy 0.5`.
pub fn parse(text: Str) -> Table {
  var parsed = Table { rows: Map(), script_types: Set() }
  for index, line in text.lines() {
    var input = syntax.scanner(line)
    if input.skip_to_token() is none { continue }
    parsed.read_row(edit input) catch e { fail scan.ParseError { ..e, line: index + 1 } }
  }

  parsed
}

fn Table.read_row(edit self, edit input: Scanner) {
  start = input.offset()
  script_type = script_types.read(edit input).spelled
  directions = read_arrow(edit input)
  engine_type = engine_types.read(edit input)
  cost = read_cost(edit input)
  is_lossy = syntax.eat_keyword(edit input, "lossy")
  has_example = is_lossy and input.skip_to_token() is not none
  example: Text? = if has_example { values.read_example(edit input) } else { none }
  if input.skip_to_token() is not none { fail input.error("expected the end of the line") }

  for direction in directions {
    key = (direction, script_type, engine_type.spelled)
    if @rows.has(key) {
      fail input.error_at(start, "this conversion is listed twice")
    }

    @rows[key] = Conversion {
      cost,
      is_lossy,
      example,
      points_to_const: engine_type.points_to_const,
    }

    @script_types.add((direction, script_type))
  }
}

fn read_arrow(edit input: Scanner) -> List<Direction> {
  if input.eat_token("<->") { return [:to_engine, :to_script] }
  if input.eat_token("->") { return [:to_engine] }
  if input.eat_token("<-") { return [:to_script] }
  fail input.error("expected `->`, `<-` or `<->`")
}

fn read_cost(edit input: Scanner) -> Cost {
  _ = input.skip_to_token()
  start = input.offset()
  if syntax.read_token(edit input).to_int() is some(cost) and cost >= 0 { return cost }
  fail input.error_at(start, "expected a cost from 0 to {Int.max_value()}")
}

pub data Conversions {
  listed: Table,
  script_classes: Set<Text>,
  engine_classes: Hierarchy,
  class_pairs: Map<Text, Text>,  // the engine class that each script class stands for
}

// Returns none if the conversion isn't allowed. A row of the table overrides the built-in rules.
// A quoted type without one converts as `string` does.
pub fn Conversions.find(
  self,
  direction: Direction,
  script_type: Str,
  engine_type: Str,
) -> Conversion? {
  spec treated_as = if script_types.is_quoted(script_type) { "string" } else { script_type }
  spec listed = @listed.rows.get((direction, script_type, engine_type))
    else @listed.rows.get((direction, treated_as, engine_type))
  claim if listed is not none { result == listed }

  // Without a row, just the built-in rules apply. They lose nothing by themselves, and cost as
  // little as they can.
  claim if listed is none and result is some(found) {
    not found.is_lossy and @is_built_in(direction, treated_as, engine_type, found.cost)
  }

  claim every cost: Size {
    if listed is none and @is_built_in(direction, treated_as, engine_type, cost) {
      result is some(found) and found.cost <= cost
    }
  }

  if @listed.rows.get((direction, script_type, engine_type)) is some(row) { return row }
  if not script_types.is_quoted(script_type) {
    return @built_in(direction, script_type, engine_type)
  }

  if @listed.rows.get((direction, "string", engine_type)) is some(row) { return row }
  @built_in(direction, "string", engine_type)
}

fn Conversions.built_in(
  self,
  direction: Direction,
  script_type: Str,
  engine_type: Str,
) -> Conversion? {
  is_free = script_type == engine_type or match direction {
    :to_engine => script_type == "null" and engine_types.is_pointer(engine_type)
    :to_script => script_type == "void"
  }

  if is_free { return Conversion { cost: 0 } }

  // An object can be used as any of its bases, at a cost of 1 for each step up.
  paired = try @class_pairs.get(script_type)
  named = engine_type.trim_suffix("*")
  steps = match direction {
    :to_engine => @engine_classes.distance(paired, named)
    :to_script => @engine_classes.distance(named, paired)
  }

  Conversion { cost: try steps }
}

// Whether the table has any row for the type in this direction.
pub fn Conversions.has_row(self, direction: Direction, script_type: Str) -> Bool {
  claim result == any key, _ in @listed.rows { key.0 == direction and key.1 == script_type }

  @listed.script_types.has((direction, script_type))
}

// Whether the type is a union whose members are checked separately. With a row, it's one type.
pub fn Conversions.splits(self, direction: Direction, declared: ScriptType) -> Bool {
  claim result
    == (declared.members.size > 0
      and not any key, _ in @listed.rows { key.0 == direction and key.1 == declared.spelled })

  not declared.members.is_empty() and not @listed.script_types.has((direction, declared.spelled))
}

// The type that a script gets an engine's result as, which for a union is one of its members.
pub data Received { script_type: Str, conversion: Conversion }

// A union takes the first member that loses nothing, or else the first that converts at all.
pub fn Conversions.receive(self, declared: ScriptType, engine_type: Str) -> Received? {
  from declared

  claim (result is not none) == @can_receive(declared, engine_type)
  claim (result is some(received) and received.conversion.is_lossy)
    == @loses_result(declared, engine_type)

  if not @splits(:to_script, declared) {
    conversion = try @find(:to_script, declared.spelled, engine_type)
    return Received { script_type: declared.spelled, conversion }
  }

  var first_lossy: Received? = none
  for at, member in declared.members {
    invariant every done in declared.members[..at] {
      not @member_takes(done, engine_type, is_lossy: false)
    }

    invariant (first_lossy is not none)
      == any done in declared.members[..at] { @member_takes(done, engine_type, is_lossy: true) }
    invariant if first_lossy is some(received) { received.conversion.is_lossy }

    if member == "void" and engine_type != "void" { continue }
    conversion = @find(:to_script, member, engine_type) else continue
    if not conversion.is_lossy { return Received { script_type: member, conversion } }
    if first_lossy is none { first_lossy = Received { script_type: member, conversion } }
  }

  first_lossy
}

// Whether the engine may write to this argument, where the script won't see it.
pub fn Conversions.drops_writes(self, script_type: Str, parameter: EngineType) -> Bool {
  match parameter.passing {
    :by_value | :read_only => false
    :writable => not @script_classes.has(script_type)
    :writable_pointer => true
  }
}

// Whether the engine may write through this pointer, where the argument's row only lets it read.
pub fn Conversions.drops_buffer(self, script_type: Str, parameter: EngineType) -> Bool {
  engine_types.is_pointer(parameter.spelled)
    and not parameter.points_to_const
    and script_type != "null"
    and not @script_classes.has(script_type)
    and @find(:to_engine, script_type, parameter.spelled)?.points_to_const == true
}

// Whether this argument is an object that's cut down to one of its bases.
pub fn Conversions.slices(self, script_type: Str, parameter: EngineType) -> Bool {
  parameter.passing == :by_value
    and @class_pairs.get(script_type) is some(class)
    and class != parameter.spelled
    and @engine_classes.distance(class, parameter.spelled) is not none
    and not @listed.rows.has((Direction.to_engine, script_type, parameter.spelled))
}

// Whether `base` matches an engine class, and `subclass` converts neither to it nor to its pointer.
pub fn Conversions.refuses_as(self, subclass: Str, base: Str) -> Bool {
  wanted = @class_pairs.get(base) else return false
  @find(:to_engine, subclass, wanted) is none and @find(:to_engine, subclass, "{wanted}*") is none
}

pub spec fn Conversions.can_receive(self, declared: ScriptType, engine_type: Str) -> Bool {
  @has_result(declared, engine_type, is_lossy: false)
    or @has_result(declared, engine_type, is_lossy: true)
}

// The result converts, but only with a loss.
pub spec fn Conversions.loses_result(self, declared: ScriptType, engine_type: Str) -> Bool {
  @has_result(declared, engine_type, is_lossy: true)
    and not @has_result(declared, engine_type, is_lossy: false)
}

// Whether the result converts to the type or one of its members, with or without a loss as given.
spec fn Conversions.has_result(
  self,
  declared: ScriptType,
  engine_type: Str,
  is_lossy: Bool,
) -> Bool {
  if not @splits(:to_script, declared) {
    return @find(:to_script, declared.spelled, engine_type)?.is_lossy == is_lossy
  }

  any member in declared.members { @member_takes(member, engine_type, is_lossy) }
}

spec fn Conversions.member_takes(self, member: Str, engine_type: Str, is_lossy: Bool) -> Bool {
  (member != "void" or engine_type == "void")
    and @find(:to_script, member, engine_type)?.is_lossy == is_lossy
}

spec fn Conversions.is_built_in(
  self,
  direction: Direction,
  script_type: Str,
  engine_type: Str,
  cost: Int,
) -> Bool {
  if cost == 0 and script_type == engine_type { return true }
  if cost == 0 and script_type == "void" and direction == :to_script { return true }
  if cost == 0
      and script_type == "null"
      and direction == :to_engine
      and engine_types.is_pointer(engine_type) {
    return true
  }

  ours = @class_pairs.get(script_type) else return false
  theirs = engine_type.strip_suffix("*") else engine_type
  match direction {
    :to_engine => @engine_classes.has_path(ours, theirs, cost)
    :to_script => @engine_classes.has_path(theirs, ours, cost)
  }
}
