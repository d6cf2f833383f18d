// Puts the findings into words, each with an example.
import ./calls
import ./findings { Category, Problem }
import ./lookup { Binding }
import ./losses { Loss, Lost }
import ./overloads { Api, Call, Mismatch, Resolution }
import ./pairing { Pairing }
import ./script { Declaration, Extension, Parameter }
import ./script_types
import ./wrong_overloads { Advantage, WrongOverload }

pub data Message {
  category: Category,
  line: Int,
  subject: Text,
  example: Text,
  details: List<Text>,
}

pub fn of(api: Api, paired: Pairing) -> List<Message> {
  proved require pairing.is_right(api, paired)
  claim result.size == findings.of(api, paired).size
  claim every message in result { is_about(message, paired.binding) }
  claim every category: Category {
    result.any(message => message.category == category)
      == findings.has_problem(api, paired, category)
  }

  counts = paired.counts()
  full_count = paired.full_count()
  findings.of(api, paired)
    .map((problem, positions) => message_of(api, paired, counts, full_count, problem, positions))
}

fn message_of(
  api: Api,
  paired: Pairing,
  counts: Set<Size>,
  full_count: Size,
  problem: Problem,
  positions: [Size],
) -> Message {
  proved require full_count == paired.full_count()
  claim result.category == problem.category() and is_about(result, paired.binding)

  having: List<read Resolution> = positions.map(at => paired.calls[at])
  longest = first_longest(having)
  shown_losses: List<Loss> = match problem {
    :lossy(picked) | :wrong_overload(WrongOverload { picked, advantage: :loses_nothing, .. }) =>
      losses.of_call(api, picked, longest.call)
    else => []
  }

  binding = paired.binding
  Message {
    category: problem.category(),
    line: binding.declaration.line,
    subject: script_name(binding) + argument_counts(counts, having),
    example: example(binding, longest.call, shown_losses),
    details: member_lines(api, binding.declaration, having)
      + details(api, paired, full_count, problem, having),
  }
}

// The calls are in their order, so the last is one of the longest.
fn first_longest(having: [read Resolution]) -> read Resolution {
  count = having[having.size - 1].call.arguments.size
  having.first_where(other => other.call.arguments.size == count)
    else panic("the last has that many")
}

pub fn of_missing_base(api: Api, extension: Extension) -> Message {
  claim result.category == :missing and result.line == extension.line

  Extension { class, base, line } = extension
  wanted = api.conversions.class_pairs.get(base) else panic("the base matches an engine class")
  Message {
    category: :missing,
    line,
    subject: "{class} extends {base}",
    example: "{instance_name(class)} as {base}",
    details: ["{class} doesn't convert to the engine's {wanted}"],
  }
}

pub spec fn is_about(message: Message, binding: Binding) -> Bool {
  message.line == binding.declaration.line
}

pub fn script_name(binding: Binding) -> Text {
  declaration = binding.declaration
  match (declaration.kind, declaration.use) {
    (:free, _) => declaration.name
    (:constructor, _) => "new {binding.receiver}"
    (_, :call) => "{binding.receiver}.{declaration.name}"
    (_, :get | :set) => "{declaration.use.name} {binding.receiver}.{declaration.name}"
  }
}

fn argument_counts(all_counts: Set<Size>, having: [read Resolution]) -> Text {
  var sizes = having.map(resolution => resolution.call.arguments.size)
  sizes.dedup()
  if sizes.size == all_counts.size { return "" }
  counts = sizes.map(size => "{size}").join(" or ")
  if counts == "1" { " with 1 argument" } else { " with {counts} arguments" }
}

fn example(binding: Binding, call: Call, shown_losses: [Loss]) -> Text {
  declaration = binding.declaration
  var values = List.filled_by(
    call.arguments.size,
    at => plain_value(declaration.parameters[at], call.arguments[at]),
  )
  for loss in shown_losses {
    if loss.place is :argument(at)
        and loss.lost is :values(some(value))
        and not has_one_value(call.arguments[at]) {
      values[at] = value
    }
  }

  class = binding.receiver
  callee = match declaration.kind {
    :free => "{declaration.name}"
    :constructor => "new {class}"
    :static_method => "{class}.{declaration.name}"
    :method => "{instance_name(class)}.{declaration.name}"
  }

  match declaration.use {
    :call => "{callee}({values.join(", ")})"
    :get => callee
    :set => "{callee} = {values[0]}"
  }
}

fn instance_name(class: Str) -> Text { class[..1].lower_ascii() + class[1..] }

fn plain_value(parameter: Parameter, script_type: Str) -> Text {
  match script_type {
    "number" => "1"
    "string" => `"text"`
    "boolean" => "true"
    _ if has_one_value(script_type) => script_type
    else => parameter.name
  }
}

fn has_one_value(script_type: Str) -> Bool {
  script_type == "null" or script_types.is_quoted(script_type)
}

// A line for each parameter of which the calls pass some members, but not all.
fn member_lines(api: Api, declaration: Declaration, having: [read Resolution]) -> List<Text> {
  count = first_longest(having).call.arguments.size
  var lines = List<Text>()
  for at, parameter in declaration.parameters {
    if not api.conversions.splits(:to_engine, parameter.script_type) { continue }

    // `undefined` is only passed as a member before another argument.
    members = calls.choices(api.conversions, parameter).filter(member => {
      at + 1 < count or not calls.leaves_out(api.conversions, declaration, member)
    })

    var passed = Set<Str>(), is_left_out = false
    for resolution in having {
      if resolution.call.arguments.get(at) is some(member) {
        passed.add(member)
      } else {
        is_left_out = true
      }
    }

    if passed.is_empty() or passed.size == members.size { continue }
    named = members.filter(member => passed.has(member)).join(" or ")
    lines.push(
      "only when {parameter.name} is {named}{if is_left_out { " or left out" } else { "" }}"
    )
  }

  lines
}

fn details(
  api: Api,
  paired: Pairing,
  full_count: Size,
  problem: Problem,
  having: [read Resolution],
) -> List<Text> {
  proved require full_count == paired.full_count()

  binding = paired.binding
  resolution = first_longest(having)
  call = resolution.call
  match problem {
    :no_match(reasons) if reasons.is_empty() => [no_candidates(api, binding)]
    :no_match(reasons) =>
      reasons.map(((function, reason)) => mismatch_text(api, function, call, reason))
    :bad_result(function) => [
      "picks {offer_text(api, resolution, function)}",
      "its result, {api.functions[function].returns}, doesn't convert to {call.returns.spelled}",
    ]
    :tie(tied) => tied.map(function => "could be {offer_text(api, resolution, function)}")
    :wrong_overload(WrongOverload { picked, better, advantage }) => [
      "picks {offer_text(api, resolution, picked)}",
      "over {offer_text(api, resolution, better)}, {advantage_text(advantage, full_count)}",
    ]
    :lossy(function) => {
      var lines: List<Text> = ["picks {offer_text(api, resolution, function)}"]
      for loss in losses.of_calls(api, function, binding.declaration.parameters, having) {
        lines.push(loss_text(api, binding, function, loss))
      }

      lines
    }
  }
}

fn no_candidates(api: Api, binding: Binding) -> Text {
  declaration = binding.declaration
  if declaration.kind != :free and not api.conversions.class_pairs.has(binding.receiver) {
    return "no engine class matches {binding.receiver}"
  }

  wanted = match (declaration.kind, declaration.use) {
    (:free, _) => "function"
    (:constructor, _) => "constructor"
    (_, :call) => "method"
    (_, :get) => "getter"
    (_, :set) => "setter"
  }

  "the engine has no such {if declaration.kind == :static_method { "static " } else { "" }}{wanted}"
}

fn mismatch_text(api: Api, id: Size, call: Call, reason: Mismatch) -> Text {
  function = api.functions[id]
  why = match reason {
    :hidden => "is hidden"
    :count => "can't take {call.arguments.size.with_noun("argument", "arguments")}"
    :argument(at) => "can't take {call.arguments[at]} as argument {at + 1}"
  }

  "{function.signature()} {why}"
}

fn offer_text(api: Api, resolution: Resolution, function: Size) -> Text {
  offer = resolution.offers.first_where(made => made.function == function)
    else panic("the function can take the call")
  "{api.functions[function].signature()} at cost {offer.cost}"
}

fn advantage_text(advantage: Advantage, full_count: Size) -> Text {
  // Only one of the longest calls is called the full call.
  claim (result == "which the full call goes to") == (advantage == :takes_longer_call(full_count))

  match advantage {
    :loses_nothing => "which loses nothing"
    :usable_result => "whose result the script can take"
    :takes_longer_call(count) if count == full_count => "which the full call goes to"
    :takes_longer_call(count) =>
      "which the call with {count.with_noun("argument", "arguments")} goes to"
  }
}

fn loss_text(api: Api, binding: Binding, id: Size, loss: Loss) -> Text {
  function = api.functions[id]
  Loss { place, script_type, lost } = loss
  conversion = match place {
    :returned => "the result: {script_type} <- {function.returns}"
    :argument(at) => {
      engine_type = function.parameters[at].spelled + if lost == :writes { "&" } else { "" }
      "{binding.declaration.parameters[at].name}: {script_type} -> {engine_type}"
    }
  }

  "{conversion} can't keep {lost_text(lost, script_type)}"
}

fn lost_text(lost: Lost, script_type: Str) -> Text {
  match lost {
    :values(example) => example else "every value"
    :writes | :buffer => "what the engine writes"
    :subclass_part => "what {script_type} adds"
  }
}
