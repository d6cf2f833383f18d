// Chooses among the engine functions that can take a call, by their costs alone.

// A function that can take a call, and the total cost of converting the arguments for it.
pub data Offer { function: Size, cost: i128 }

// Returns all the offers that share the lowest cost. More than one means that the call is
// ambiguous.
pub fn cheapest(offers: [Offer]) -> List<Offer> {
  claim result.is_empty() == offers.is_empty()
  claim every offer in result { offers.has(offer) and is_unbeaten(offer, offers) }
  claim every offer in offers {
    if is_unbeaten(offer, offers) { result.has(offer) }
  }

  best = offers.min_by(offer => offer.cost) else return []
  offers.filter(offer => offer.cost == best.cost)
}

spec fn is_unbeaten(offer: Offer, offers: [Offer]) -> Bool {
  every other in offers { offer.cost <= other.cost }
}

// Reordering the offers changes neither who wins nor how many tie.
pub proof fn order_is_ignored(offers: [Offer], reordered: [Offer]) {
  require is_permutation(offers, reordered)
  claim is_permutation(cheapest(offers), cheapest(reordered))
}
