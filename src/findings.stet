// Decides what's wrong with a pairing.
import ./losses { loses_information }
import ./overloads { Api, Call, Mismatch, Resolution }
import ./pairing { LongerCalls, Pairing }
import ./ranking { Offer }

// A problem holds no costs and no members, so that it's equal for all the calls that have it.
pub type Problem =
  | no_match(List<(Size, Mismatch)>)  // each candidate, and why it can't take the call
  | bad_result(Size)
  | tie(List<Size>)
  | lossy(Size)
  | wrong_overload(picked: Size, better: Size, Advantage)

// What the better overload has over the one that's picked.
pub type Advantage = loses_nothing | usable_result | takes_longer_call(count: Size)

pub table Category | label: Str {
  missing          | "missing"
  ambiguous        | "ambiguous"
  wrong_overload   | "wrong overload"
  lossy            | "lossy"
}

pub fn Problem.category(self) -> Category {
  match self {
    :no_match(_) | :bad_result(_) => :missing
    :tie(_) => :ambiguous
    :wrong_overload(_, _, _) => :wrong_overload
    :lossy(_) => :lossy
  }
}

// Each problem, with the positions in `Pairing.calls` of the calls that have it, in rising order.
pub type Findings = Map<Problem, List<Size>>

pub fn of(api: Api, paired: Pairing) -> Findings {
  proved require pairing.is_right(api, paired)

  // No call fails, loses information or picks the wrong overload without a finding.
  claim every at, resolution in paired.calls {
    every category: Category {
      if deserves(api, paired, resolution, category) { is_reported(result, category, at) }
    }
  }

  // Each finding lists a call, and is true of all those that it lists.
  claim are_true(api, paired, result)
  claim every category: Category {
    has_problem(api, paired, category)
      == any problem, _ in result { problem.category() == category }
  }

  longer_calls = paired.longer_calls()
  var found = Findings()
  for at, resolution in paired.calls {
    invariant are_true(api, paired, found)
    invariant every done in 0..at {
      every category: Category {
        if deserves(api, paired, paired.calls[done], category) {
          is_reported(found, category, done)
        }
      }
    }

    if wrong_overload(api, paired, longer_calls, resolution) is some(problem) {
      add(edit found, problem, at)
    }

    if fault(api, paired, resolution) is some(problem) { add(edit found, problem, at) }
  }

  prove every problem, calls in found {
    deserves(api, paired, paired.calls[calls[0]], problem.category())
  } by {
    prove calls.has(calls[0])
    prove is_true(api, paired, paired.calls[calls[0]], problem)
  }

  found
}

fn add(edit found: Findings, problem: Problem, at: Size) {
  claim is_reported(found, problem.category(), at)
  claim every category: Category {
    every other: Size {
      if is_reported(old found, category, other) { is_reported(found, category, other) }
    }
  }

  claim every other, calls in found { calls.size > 0 or (old found).get(other) == calls }
  claim every other, calls in found {
    every call in calls {
      (other == problem and call == at)
        or ((old found).get(other) is some(before) and before.has(call))
    }
  }

  found.get_or_insert(problem, []).push(at)
}

// Returns none only for a call that works and loses nothing.
fn fault(api: Api, paired: Pairing, resolution: Resolution) -> Problem? {
  proved require api.is_right(resolution.outcome, paired.binding.candidates, resolution.call)
  claim if result is some(problem) { is_true(api, paired, resolution, problem) }
  claim every category: Category {
    if category != :wrong_overload and deserves(api, paired, resolution, category) {
      result is some(problem) and problem.category() == category
    }
  }

  call = resolution.call
  match resolution.outcome {
    :works(function) => if losses.of_call(api, function, call).is_empty() {
      none
    } else {
      :lossy(function)
    }
    :bad_result(function) => :bad_result(function)
    :tie(best) => :tie(best.map(offer => offer.function))
    :no_match => :no_match(paired.binding.candidates.map(function => {
      (function, api.mismatch(function, call) else panic("no candidate can take the call"))
    }))
  }
}

fn wrong_overload(
  api: Api,
  paired: Pairing,
  longer_calls: LongerCalls,
  resolution: Resolution,
) -> Problem? {
  proved require paired.are_longer_calls(longer_calls)
  proved require paired.calls.has(resolution)
  proved require api.are_offers(resolution.offers, paired.binding.candidates, resolution.call)
  claim if result is some(problem) {
    problem.category() == :wrong_overload and is_true(api, paired, resolution, problem)
  }

  claim if deserves(api, paired, resolution, :wrong_overload) { result is not none }

  call = resolution.call
  usable = usable_offers(api, paired, resolution)
  match resolution.outcome {
    :no_match | :tie(_) => none
    :bad_result(picked) => :wrong_overload(picked, try first_cheapest(usable), :usable_result)
    :works(picked) => {
      if lossless_rival(api, call, picked, usable) is some(better) {
        return :wrong_overload(picked, better, :loses_nothing)
      }

      longer = longer_calls.than(call.arguments)
      Target { count, function } = try longer_call_rival(paired, longer, call, picked, usable)
      :wrong_overload(picked, function, :takes_longer_call(count))
    }
  }
}

// The offers whose results the script can take.
fn usable_offers(api: Api, paired: Pairing, resolution: Resolution) -> List<Offer> {
  proved require api.are_offers(resolution.offers, paired.binding.candidates, resolution.call)
  claim every function: Size {
    is_offered(function, result) == would_work(api, paired, resolution.call, function)
  }

  resolution.offers.filter(offer => api.receive(offer.function, resolution.call) is not none)
}

// The cheapest function that would lose nothing, if the picked one loses something.
fn lossless_rival(api: Api, call: Call, picked: Size, usable: [Offer]) -> Size? {
  claim if result is some(better) {
    is_offered(better, usable)
      and loses_information(api, picked, call)
      and not loses_information(api, better, call)
  }

  claim if result is none and loses_information(api, picked, call) {
    every offer in usable { loses_information(api, offer.function, call) }
  }

  if losses.of_call(api, picked, call).is_empty() { return none }
  lossless = usable.filter(offer => losses.of_call(api, offer.function, call).is_empty())

  // `F(char*)` and `F(const char*)` are sorted alike, and their order in the file mustn't choose.
  ranking.cheapest(lossless)
    .min_by(offer => {
      rival = api.functions[offer.function]
      (rival.signature(), rival.parameters.map(parameter => not parameter.points_to_const))
    })?.function
}

// A call with `count` arguments works by this function.
data Target { count: Size, function: Size }

// The first function of a longer call that could take this call, at the greatest count where
// there's one and no call works by the picked one.
fn longer_call_rival(
  paired: Pairing,
  longer: [Size],
  call: Call,
  picked: Size,
  usable: [Offer],
) -> Target? {
  proved require paired.are_longer(longer, call.arguments)
  claim if result is some(Target { count, function }) {
    is_offered(function, usable) and is_moved(paired, call, count, picked, function)
  }

  claim every count: Size {
    every offer in usable {
      if is_moved(paired, call, count, picked, offer.function) {
        result is some(rival) and count <= rival.count
      }
    }
  }

  targets = longer.filter_map(at => {
    :works(function) = paired.calls[at].outcome else return none
    Target { count: paired.calls[at].call.arguments.size, function }
  })

  prove every count: Size {
    every function: Size {
      targets.has(Target { count, function })
        == paired.has_longer_call(call.arguments, count, function)
    }
  }

  rivals =
    targets.filter(target => target.function != picked and is_offered(target.function, usable))
  if rivals.is_empty() { return none }
  kept = Set.of(targets.filter(target => target.function == picked).map(target => target.count))
  rivals.filter(rival => not kept.has(rival.count)).max_by(rival => rival.count)
}

fn first_cheapest(offers: [Offer]) -> Size? { ranking.cheapest(offers).first()?.function }

fn is_offered(function: Size, offers: [Offer]) -> Bool {
  offers.any(offer => offer.function == function)
}

// Whether any call that the declaration allows has a problem in this category.
pub spec fn has_problem(api: Api, paired: Pairing, category: Category) -> Bool {
  opaque
  any resolution in paired.calls { deserves(api, paired, resolution, category) }
}

// Whether the call has a problem in this category.
pub spec fn deserves(
  api: Api,
  paired: Pairing,
  resolution: Resolution,
  category: Category,
) -> Bool {
  match category {
    :missing => resolution.outcome is :no_match | :bad_result(_)
    :ambiguous => resolution.outcome is :tie(_)
    :lossy =>
      resolution.outcome is :works(picked) and loses_information(api, picked, resolution.call)
    :wrong_overload => any better: Size {
      any why: Advantage { is_better(api, paired, resolution, better, why) }
    }
  }
}

// Another candidate would work for the call, and has this advantage over the one that's picked.
spec fn is_better(
  api: Api,
  paired: Pairing,
  resolution: Resolution,
  better: Size,
  why: Advantage,
) -> Bool {
  call = resolution.call
  would_work(api, paired, call, better) and match why {
    :usable_result => resolution.outcome is :bad_result(_)
    :loses_nothing => resolution.outcome is :works(picked)
      and loses_information(api, picked, call)
      and not loses_information(api, better, call)
    :takes_longer_call(count) =>
      resolution.outcome is :works(picked) and is_moved(paired, call, count, picked, better)
  }
}

spec fn would_work(api: Api, paired: Pairing, call: Call, function: Size) -> Bool {
  paired.binding.candidates.has(function)
    and api.can_take(function, call)
    and api.can_return(function, call)
}

// Of the call's longer calls with this count, one works by `better` and none by `picked`.
spec fn is_moved(paired: Pairing, call: Call, count: Size, picked: Size, better: Size) -> Bool {
  paired.has_longer_call(call.arguments, count, better)
    and not paired.has_longer_call(call.arguments, count, picked)
}

// All that the problem says holds of this call.
pub spec fn is_true(api: Api, paired: Pairing, resolution: Resolution, problem: Problem) -> Bool {
  outcome = resolution.outcome
  match problem {
    :no_match(reasons) => outcome == :no_match
      and reasons.map(reason => reason.0) == paired.binding.candidates.keys()
      and every reason in reasons { api.is_true_reason(reason.1, reason.0, resolution.call) }
    :bad_result(picked) => outcome == :bad_result(picked)
    :tie(tied) => outcome is :tie(best) and tied == best.map(offer => offer.function)
    :lossy(picked) => outcome == :works(picked) and loses_information(api, picked, resolution.call)
    :wrong_overload(picked, better, why) => (outcome == :works(picked)
        or outcome == :bad_result(picked))
      and is_better(api, paired, resolution, better, why)
  }
}

pub spec fn are_true(api: Api, paired: Pairing, found: Findings) -> Bool {
  every problem, calls in found {
    calls.size > 0 and every at in calls {
      at < paired.calls.size and is_true(api, paired, paired.calls[at], problem)
    }
  }
}

pub spec fn is_reported(found: Findings, category: Category, at: Size) -> Bool {
  any problem, calls in found { problem.category() == category and calls.has(at) }
}

// Adding optional parameters to a declaration never hides that a call goes to the wrong overload.
pub proof fn more_parameters_hide_nothing(
  api: Api,
  before: Pairing,
  after: Pairing,
  call: Resolution,
) {
  require pairing.is_right(api, before) and pairing.is_right(api, after)
  require pairing.adds_optional_parameters(before.binding, after.binding)
  require before.calls.has(call) and deserves(api, before, call, :wrong_overload)
  claim any same in after.calls {
    same.call == call.call and deserves(api, after, same, :wrong_overload)
  }

  pairing.keeps_calls(api, before, after)
  prove every count: Size {
    every function: Size {
      if count <= before.binding.declaration.parameters.size {
        after.has_longer_call(call.call.arguments, count, function)
          == before.has_longer_call(call.call.arguments, count, function)
      }
    }
  }

  prove every same in after.calls {
    every better: Size {
      every why: Advantage {
        if pairing.is_alike(same, call) and is_better(api, before, call, better, why) {
          is_better(api, after, same, better, why)
        }
      }
    }
  }
}
