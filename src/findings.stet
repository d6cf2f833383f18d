// Decides what's wrong with a pairing.
import ./longer_calls { LongerCalls }
import ./losses { loses_information }
import ./overloads { Api, Mismatch, Resolution }
import ./pairing { Pairing }
import ./wrong_overloads { WrongOverload }

// A problem holds no costs and no members, so that it's equal for all the calls that have it.
pub type Problem =
  | no_match(List<(Size, Mismatch)>)  // each candidate, and why it can't take the call
  | bad_result(Size)
  | tie(List<Size>)
  | lossy(Size)
  | wrong_overload(WrongOverload)

pub table Category | label: Str {
  missing          | "missing"
  ambiguous        | "ambiguous"
  wrong_overload   | "wrong overload"
  lossy            | "lossy"
}

pub fn Problem.category(self) -> Category {
  match self {
    :no_match(_) | :bad_result(_) => :missing
    :tie(_) => :ambiguous
    :wrong_overload(_) => :wrong_overload
    :lossy(_) => :lossy
  }
}

// Each problem, with the positions in `Pairing.calls` of the calls that have it, in rising order.
pub type Findings = Map<Problem, List<Size>>

pub fn of(api: Api, paired: Pairing) -> Findings {
  proved require pairing.is_right(api, paired)

  // No call fails, loses information or picks the wrong overload without a finding.
  claim every at, resolution in paired.calls {
    every category: Category {
      if deserves(api, paired, resolution, category) { is_reported(result, category, at) }
    }
  }

  // Each finding lists a call, and is true of all those that it lists.
  claim are_true(api, paired, result)
  claim every category: Category {
    has_problem(api, paired, category)
      == any problem, _ in result { problem.category() == category }
  }

  longer_calls = LongerCalls(paired)
  var found = Findings()
  for at, resolution in paired.calls {
    invariant are_true(api, paired, found)

    // Each call so far has all the findings that it deserves.
    invariant every done in 0..at {
      every category: Category {
        if deserves(api, paired, paired.calls[done], category) {
          is_reported(found, category, done)
        }
      }
    }

    if wrong_overloads.find(api, paired, longer_calls, resolution) is some(wrong) {
      add(edit found, :wrong_overload(wrong), at)
    }

    if fault(api, paired, resolution) is some(problem) { add(edit found, problem, at) }
  }

  prove every problem, calls in found {
    deserves(api, paired, paired.calls[calls[0]], problem.category())
  }

  found
}

fn add(edit found: Findings, problem: Problem, at: Size) {
  claim is_reported(found, problem.category(), at)
  claim every category: Category {
    every other: Size {
      if is_reported(old found, category, other) { is_reported(found, category, other) }
    }
  }

  claim every other, calls in found { calls.size > 0 or (old found).get(other) == calls }
  claim every other, calls in found {
    every call in calls {
      (other == problem and call == at)
        or ((old found).get(other) is some(before) and before.has(call))
    }
  }

  found.get_or_insert(problem, []).push(at)
}

// Returns none only for a call that works and loses nothing.
fn fault(api: Api, paired: Pairing, resolution: Resolution) -> Problem? {
  proved require api.is_right(resolution.outcome, paired.binding.candidates, resolution.call)
  claim if result is some(problem) { is_true(api, paired, resolution, problem) }
  claim every category: Category {
    if category != :wrong_overload and deserves(api, paired, resolution, category) {
      result is some(problem) and problem.category() == category
    }
  }

  call = resolution.call
  match resolution.outcome {
    :works(function) => if losses.of_call(api, function, call).is_empty() {
      none
    } else {
      :lossy(function)
    }
    :bad_result(function) => :bad_result(function)
    :tie(best) => :tie(best.map(offer => offer.function))
    :no_match => :no_match(paired.binding.candidates.map(function => {
      (function, api.mismatch(function, call) else panic("no candidate can take the call"))
    }))
  }
}

// Whether any call that the declaration allows has a problem in this category.
pub spec fn has_problem(api: Api, paired: Pairing, category: Category) -> Bool {
  opaque
  any resolution in paired.calls { deserves(api, paired, resolution, category) }
}

// Whether the call has a problem in this category.
pub spec fn deserves(
  api: Api,
  paired: Pairing,
  resolution: Resolution,
  category: Category,
) -> Bool {
  match category {
    :missing => resolution.outcome is :no_match | :bad_result(_)
    :ambiguous => resolution.outcome is :tie(_)
    :lossy =>
      resolution.outcome is :works(picked) and loses_information(api, picked, resolution.call)
    :wrong_overload => wrong_overloads.has_better(api, paired, resolution)
  }
}

// All that the problem says holds of this call.
pub spec fn is_true(api: Api, paired: Pairing, resolution: Resolution, problem: Problem) -> Bool {
  outcome = resolution.outcome
  match problem {
    :no_match(reasons) => outcome == :no_match
      and reasons.map(reason => reason.0) == paired.binding.candidates.keys()
      and every reason in reasons { api.is_true_reason(reason.1, reason.0, resolution.call) }
    :bad_result(picked) => outcome == :bad_result(picked)
    :tie(tied) => outcome is :tie(best) and tied == best.map(offer => offer.function)
    :lossy(picked) => outcome == :works(picked) and loses_information(api, picked, resolution.call)
    :wrong_overload(wrong) => wrong_overloads.is_true(api, paired, resolution, wrong)
  }
}

pub spec fn are_true(api: Api, paired: Pairing, found: Findings) -> Bool {
  every problem, calls in found {
    calls.size > 0 and every at in calls {
      at < paired.calls.size and is_true(api, paired, paired.calls[at], problem)
    }
  }
}

pub spec fn is_reported(found: Findings, category: Category, at: Size) -> Bool {
  any problem, calls in found { problem.category() == category and calls.has(at) }
}
