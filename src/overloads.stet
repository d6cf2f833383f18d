// Works out which engine function one call from a script goes to.
import ./conversions { Conversion, Conversions, Received }
import ./engine { Engine, Function }
import ./ranking { Offer }
import ./script_types { ScriptType }

// The script types that a call passes, and the one that it expects back, which all of a
// declaration's calls share.
pub data Call { arguments: List<Text>, returns: Frozen<ScriptType> }

// What a script can call. Everywhere, a function is named by its position in `functions`.
pub data Api { functions: List<Function>, usings: engine.Usings, conversions: Conversions }

pub fn Api.new(
  take listing: Engine,
  take listed: conversions.Table,
  take script_classes: Set<Text>,
  take class_pairs: Map<Text, Text>,
) -> Api {
  Api {
    functions: listing.functions,
    usings: listing.usings,
    conversions: Conversions {
      listed,
      script_classes,
      engine_classes: listing.classes,
      class_pairs,
    },
  }
}

pub type Outcome =
  | works(Size)
  | bad_result(Size)  // this function is the cheapest, but the script can't take its result
  | tie(List<Offer>)
  | no_match

// `offers` are from all the candidates that can take the arguments.
pub data Resolution { call: Call, offers: List<Offer>, outcome: Outcome }

// Why a function can't take a call.
pub type Mismatch = hidden | count | argument(Size)

pub fn Api.argument_conversion(self, function: Size, call: Call, at: Size) -> Conversion? {
  @conversions.find(:to_engine, call.arguments[at], @functions[function].parameters[at].spelled)
}

pub fn Api.receive(self, function: Size, call: Call) -> Received? {
  from call

  @conversions.receive(call.returns.value, @functions[function].returns)
}

pub fn Api.mismatch(self, function: Size, call: Call) -> Mismatch? {
  claim (result is none) == @can_take(function, call)
  claim if result is some(reason) { @is_true_reason(reason, function, call) }

  target = @functions[function]
  if target.is_hidden { return :hidden }
  if not target.required <= call.arguments.size <= target.parameters.size { return :count }
  for at in 0..call.arguments.size {
    if @argument_conversion(function, call, at) is none { return :argument(at) }
  }

  none
}

// A default argument costs nothing, and nor does the result, which a dispatcher can't see.
fn Api.cost(self, function: Size, call: Call) -> i128 {
  proved require @can_take(function, call)
  claim result == @total_cost(function, call, call.arguments.size)

  var total: i128 = 0
  for at in 0..call.arguments.size {
    total += (@argument_conversion(function, call, at) else panic("it can take the call")).cost
  }

  total
}

fn Api.offers(self, candidates: Set<Size>, call: Call) -> List<Offer> {
  claim @are_offers(result, candidates, call)
  claim every i in 0..result.size {
    every j in 0..i { result[i].function != result[j].function }
  }

  var offers = List<Offer>()
  for function in candidates {
    if @mismatch(function, call) is none {
      offers.push(Offer { function, cost: @cost(function, call) })
    }
  }

  offers
}

pub fn Api.resolve(self, candidates: Set<Size>, call: Call) -> Resolution {
  claim result.call == call and @is_right(result.outcome, candidates, call)
  claim @are_offers(result.offers, candidates, call)

  offers = @offers(candidates, call)
  best = ranking.cheapest(offers)
  outcome: Outcome = match best {
    [] => :no_match
    [only] if @receive(only.function, call) is none => :bad_result(only.function)
    [only] => :works(only.function)
    else => :tie(best)
  }

  Resolution { call, offers, outcome }
}

// What each outcome means. None of it mentions the order of the candidates.
pub spec fn Api.is_right(self, outcome: Outcome, candidates: Set<Size>, call: Call) -> Bool {
  match outcome {
    :works(winner) => @wins_alone(winner, candidates, call) and @can_return(winner, call)
    :bad_result(winner) => @wins_alone(winner, candidates, call) and not @can_return(winner, call)
    :tie(best) => best.size >= 2
      and best[0].function != best[1].function
      and (every offer in best {
        @is_unbeaten(offer.function, candidates, call) and @is_priced(offer, call)
      })
      and every function in candidates {
        if @is_unbeaten(function, candidates, call) {
          best.any(offer => offer.function == function)
        }
      }
    :no_match => every function in candidates { not @can_take(function, call) }
  }
}

// There's an offer from just those candidates that can take the call, each at its true cost.
pub spec fn Api.are_offers(self, offers: [Offer], candidates: Set<Size>, call: Call) -> Bool {
  (every offer in offers {
    candidates.has(offer.function) and @can_take(offer.function, call) and @is_priced(offer, call)
  })
    and every function in candidates {
      if @can_take(function, call) { offers.any(offer => offer.function == function) }
    }
}

spec fn Api.is_priced(self, offer: Offer, call: Call) -> Bool {
  offer.cost == @total_cost(offer.function, call, call.arguments.size)
}

pub spec fn Api.is_true_reason(self, reason: Mismatch, function: Size, call: Call) -> Bool {
  target = @functions.get(function) else return false
  match reason {
    :hidden => target.is_hidden
    :count => call.arguments.size < target.required or call.arguments.size > target.parameters.size
    :argument(at) => at < call.arguments.size
      and at < target.parameters.size
      and @conversions.find(:to_engine, call.arguments[at], target.parameters[at].spelled) is none
  }
}

spec fn Api.wins_alone(self, winner: Size, candidates: Set<Size>, call: Call) -> Bool {
  count = call.arguments.size
  candidates.has(winner) and @can_take(winner, call) and every other in candidates {
    if other != winner and @can_take(other, call) {
      @total_cost(winner, call, count) < @total_cost(other, call, count)
    }
  }
}

spec fn Api.is_unbeaten(self, function: Size, candidates: Set<Size>, call: Call) -> Bool {
  count = call.arguments.size
  candidates.has(function) and @can_take(function, call) and every other in candidates {
    if @can_take(other, call) {
      @total_cost(function, call, count) <= @total_cost(other, call, count)
    }
  }
}

pub spec fn Api.can_take(self, function: Size, call: Call) -> Bool {
  target = @functions.get(function) else return false
  not target.is_hidden
    and target.required <= call.arguments.size <= target.parameters.size
    and every at, argument in call.arguments {
      @conversions.find(:to_engine, argument, target.parameters[at].spelled) is not none
    }
}

pub spec fn Api.can_return(self, function: Size, call: Call) -> Bool {
  target = @functions.get(function) else return false
  @conversions.can_receive(call.returns.value, target.returns)
}

// The cost of the first `count` arguments, for a function that can take the call.
spec fn Api.total_cost(self, function: Size, call: Call, count: Int) -> Int {
  target = @functions.get(function) else return 0
  argument = call.arguments.get(count - 1) else return 0
  parameter = target.parameters.get(count - 1) else return 0
  last = @conversions.find(:to_engine, argument, parameter.spelled)?.cost else 0
  @total_cost(function, call, count - 1) + last
}
