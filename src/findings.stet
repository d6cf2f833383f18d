// Decides what's wrong with a pairing.
import ./overloads { Api, Call, Mismatch, Resolution }
import ./pairing { Pairing }
import ./ranking { Offer }

pub type Problem =
  | no_match(List<(Size, Mismatch)>)  // each candidate, and why it can't take the call
  | bad_result(Size)
  | tie(List<Offer>)
  | lossy(Size)
  | wrong_overload(picked: Size, better: Size, Advantage)

// What the better overload has over the one that's picked.
pub type Advantage = loses_nothing | usable_result | takes_full_call

// Each problem, with the positions in `Pairing.calls` of the calls that have it, in rising order.
pub type Findings = Map<Problem, List<Size>>

pub fn of(api: Api, paired: Pairing) -> Findings {
  // No call fails or loses information without a finding.
  claim every at, resolution in paired.calls { is_reported(api, resolution, at, result) }

  var found = Findings()
  for at, resolution in paired.calls {
    if wrong_overload(api, paired, resolution) is some(problem) {
      found.get_or_insert(problem, []).push(at)
    }

    if fault(api, paired, resolution) is some(problem) { found.get_or_insert(problem, []).push(at) }
  }

  found
}

// Returns none only for a call that works and loses nothing.
fn fault(api: Api, paired: Pairing, resolution: Resolution) -> Problem? {
  call = resolution.call
  match resolution.outcome {
    :works(function) => if losses(api, function, call).is_empty() { none } else { :lossy(function) }
    :bad_result(function) => :bad_result(function)
    :tie(best) => :tie(best)
    :no_match => :no_match(paired.binding.candidates.map(function => {
      (function, api.mismatch(function, call) else panic("no candidate can take the call"))
    }))
  }
}

fn wrong_overload(api: Api, paired: Pairing, resolution: Resolution) -> Problem? {
  call = resolution.call
  usable =
    resolution.offers.filter(offer => api.result_conversion(offer.function, call) is not none)
  match resolution.outcome {
    :no_match | :tie(_) => none
    :bad_result(picked) => :wrong_overload(picked, try first_cheapest(usable), :usable_result)
    :works(picked) => {
      lossless = usable.filter(offer => losses(api, offer.function, call).is_empty())
      if not is_offered(picked, lossless) and first_cheapest(lossless) is some(better) {
        return :wrong_overload(picked, better, :loses_nothing)
      }

      :works(full) = (try paired.calls.last()).outcome else return none
      if full == picked or not is_offered(full, usable) { return none }
      :wrong_overload(picked, full, :takes_full_call)
    }
  }
}

fn first_cheapest(offers: [Offer]) -> Size? { ranking.cheapest(offers).first()?.function }

fn is_offered(function: Size, offers: [Offer]) -> Bool {
  offers.any(offer => offer.function == function)
}

pub type Place = argument(Size) | returned

// `example` is a value that would be changed, if the table gives one.
pub data Loss { place: Place, example: Text? }

// Where information is lost if the call goes to this function, which has to be able to take it.
pub fn losses(api: Api, function: Size, call: Call) -> List<Loss> {
  claim result.is_empty() == not loses_information(api, function, call)

  var found = List<Loss>()
  for at in 0..call.arguments.size {
    if api.argument_conversion(function, call, at) is some(conversion) and conversion.is_lossy {
      found.push(Loss { place: :argument(at), example: conversion.example })
    }
  }

  if api.result_conversion(function, call) is some(conversion) and conversion.is_lossy {
    found.push(Loss { place: :returned, example: conversion.example })
  }

  found
}

spec fn loses_information(api: Api, function: Size, call: Call) -> Bool {
  target = api.functions.get(function) else return false
  api.conversions.find(:to_script, call.returns, target.returns)?.is_lossy == true
    or any at, argument in call.arguments {
      at < target.parameters.size
        and api.conversions.find(:to_engine, argument, target.parameters[at])?.is_lossy == true
    }
}

spec fn is_reported(api: Api, resolution: Resolution, at: Size, found: Findings) -> Bool {
  match resolution.outcome {
    :works(function) => if loses_information(api, function, resolution.call) {
      lists(found, :lossy(function), at)
    } else {
      true
    }
    :bad_result(function) => lists(found, :bad_result(function), at)
    :tie(best) => lists(found, :tie(best), at)
    :no_match => any problem, calls in found { problem is :no_match(_) and calls.has(at) }
  }
}

spec fn lists(found: Findings, problem: Problem, at: Size) -> Bool {
  found.get(problem) is some(calls) and calls.has(at)
}
