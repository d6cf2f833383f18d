// When a call goes to the wrong overload, and which would be better.
import ./longer_calls { LongerCalls, are_longer, goes_past }
import ./losses { loses_information }
import ./overloads { Api, Call, Resolution }
import ./pairing { Pairing }
import ./ranking { Offer }

// What the better overload has over the one that's picked.
pub type Advantage =
  | loses_nothing
  | usable_result
  | takes_longer_call(count: Size)  // so leaving arguments out has moved the call away from it

pub data WrongOverload { picked: Size, better: Size, advantage: Advantage }

// If a call has both a lossless rival and a longer call's, this gives the lossless one.
pub fn find(
  api: Api,
  paired: Pairing,
  longer_calls: LongerCalls,
  resolution: Resolution,
) -> WrongOverload? {
  proved require longer_calls.are_right(paired)
  proved require paired.calls.has(resolution)
  proved require api.are_offers(resolution.offers, paired.binding.candidates, resolution.call)
  claim if result is some(wrong) { is_true(api, paired, resolution, wrong) }
  claim if has_better(api, paired, resolution) { result is not none }

  call = resolution.call
  usable = usable_offers(api, paired, resolution)
  match resolution.outcome {
    :no_match | :tie(_) => none
    :bad_result(picked) => WrongOverload {
      picked,
      better: try first_cheapest(usable),
      advantage: :usable_result,
    }
    :works(picked) => {
      if lossless_rival(api, call, picked, usable) is some(better) {
        return WrongOverload { picked, better, advantage: :loses_nothing }
      }

      longer = longer_calls.than(call.arguments)
      Destination { count, function } = try longer_call_rival(paired, longer, call, picked, usable)
      WrongOverload { picked, better: function, advantage: :takes_longer_call(count) }
    }
  }
}

// The offers whose results the script can take.
fn usable_offers(api: Api, paired: Pairing, resolution: Resolution) -> List<Offer> {
  proved require api.are_offers(resolution.offers, paired.binding.candidates, resolution.call)
  claim every function: Size {
    is_offered(function, result) == would_work(api, paired, resolution.call, function)
  }

  resolution.offers.filter(offer => api.receive(offer.function, resolution.call) is not none)
}

// The cheapest function that would lose nothing, if the picked one loses something.
fn lossless_rival(api: Api, call: Call, picked: Size, usable: [Offer]) -> Size? {
  claim if result is some(better) {
    is_offered(better, usable)
      and loses_information(api, picked, call)
      and not loses_information(api, better, call)
  }

  claim if result is none and loses_information(api, picked, call) {
    every offer in usable { loses_information(api, offer.function, call) }
  }

  if losses.of_call(api, picked, call).is_empty() { return none }
  lossless = usable.filter(offer => losses.of_call(api, offer.function, call).is_empty())

  // `F(char*)` and `F(const char*)` have the same `engine.SortKey`, so they're in the file's order.
  // That mustn't choose, since calls share a finding only if they name the same rival. The pointer
  // to `const` comes first, as it never loses more.
  ranking.cheapest(lossless)
    .min_by(offer => {
      rival = api.functions[offer.function]
      (rival.signature(), rival.parameters.map(parameter => not parameter.points_to_const))
    })?.function
}

// A call with `count` arguments works by this function.
data Destination { count: Size, function: Size }

// The first function of a longer call that could take this call, at the greatest count where
// there's one and no call works by the picked one.
fn longer_call_rival(
  paired: Pairing,
  longer: [Size],
  call: Call,
  picked: Size,
  usable: [Offer],
) -> Destination? {
  proved require are_longer(paired, longer, call.arguments)
  claim if result is some(Destination { count, function }) {
    is_offered(function, usable) and is_moved(paired, call, count, picked, function)
  }

  claim every count: Size {
    every offer in usable {
      if is_moved(paired, call, count, picked, offer.function) {
        result is some(rival) and count <= rival.count
      }
    }
  }

  destinations = longer.filter_map(at => {
    :works(function) = paired.calls[at].outcome else return none
    Destination { count: paired.calls[at].call.arguments.size, function }
  })

  prove every count: Size {
    every function: Size {
      destinations.has(Destination { count, function })
        == has_longer_call(paired, call.arguments, count, function)
    }
  }

  rivals = destinations.filter(it => it.function != picked and is_offered(it.function, usable))
  if rivals.is_empty() { return none }
  kept = Set.of(destinations.filter(it => it.function == picked).map(it => it.count))
  rivals.filter(rival => not kept.has(rival.count)).max_by(rival => rival.count)
}

fn first_cheapest(offers: [Offer]) -> Size? { ranking.cheapest(offers).first()?.function }

fn is_offered(function: Size, offers: [Offer]) -> Bool {
  offers.any(offer => offer.function == function)
}

// Whether the call goes to the wrong overload.
pub spec fn has_better(api: Api, paired: Pairing, resolution: Resolution) -> Bool {
  any better: Size {
    any why: Advantage { is_better(api, paired, resolution, better, why) }
  }
}

// All that `wrong` says holds of this call.
pub spec fn is_true(
  api: Api,
  paired: Pairing,
  resolution: Resolution,
  wrong: WrongOverload,
) -> Bool {
  (resolution.outcome == :works(wrong.picked) or resolution.outcome == :bad_result(wrong.picked))
    and is_better(api, paired, resolution, wrong.better, wrong.advantage)
}

// Another candidate would work for the call, and has this advantage over the one that's picked.
spec fn is_better(
  api: Api,
  paired: Pairing,
  resolution: Resolution,
  better: Size,
  why: Advantage,
) -> Bool {
  call = resolution.call
  would_work(api, paired, call, better) and match why {
    :usable_result => resolution.outcome is :bad_result(_)
    :loses_nothing => resolution.outcome is :works(picked)
      and loses_information(api, picked, call)
      and not loses_information(api, better, call)
    :takes_longer_call(count) =>
      resolution.outcome is :works(picked) and is_moved(paired, call, count, picked, better)
  }
}

spec fn would_work(api: Api, paired: Pairing, call: Call, function: Size) -> Bool {
  paired.binding.candidates.has(function)
    and api.can_take(function, call)
    and api.can_return(function, call)
}

// Of the call's longer calls with this count, one works by `better` and none by `picked`.
spec fn is_moved(paired: Pairing, call: Call, count: Size, picked: Size, better: Size) -> Bool {
  has_longer_call(paired, call.arguments, count, better)
    and not has_longer_call(paired, call.arguments, count, picked)
}

// Whether a longer call with this count begins with these arguments, and works by this function.
spec fn has_longer_call(paired: Pairing, start: [Text], count: Size, function: Size) -> Bool {
  any longer in paired.calls {
    longer.call.arguments.size == count
      and goes_past(longer.call.arguments, start)
      and longer.outcome == :works(function)
  }
}

// Adding optional parameters to a declaration never hides that a call goes to the wrong overload.
pub proof fn more_parameters_hide_nothing(
  api: Api,
  before: Pairing,
  after: Pairing,
  call: Resolution,
) {
  require pairing.is_right(api, before) and pairing.is_right(api, after)
  require pairing.adds_optional_parameters(before.binding, after.binding)
  require before.calls.has(call) and has_better(api, before, call)
  claim any same in after.calls { same.call == call.call and has_better(api, after, same) }

  pairing.keeps_calls(api, before, after)

  // At the counts that there were before, the longer calls go where they did.
  prove every count: Size {
    every function: Size {
      if count <= before.binding.declaration.parameters.size {
        has_longer_call(after, call.call.arguments, count, function)
          == has_longer_call(before, call.call.arguments, count, function)
      }
    }
  }

  prove every same in after.calls {
    every better: Size {
      every why: Advantage {
        if pairing.is_alike(same, call) and is_better(api, before, call, better, why) {
          is_better(api, after, same, better, why)
        }
      }
    }
  }
}
