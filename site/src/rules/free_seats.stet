// Counts the seats that a purchase takes no credit for, since its spares would give them anyway.
import ./beam { Beam }
import ./parts { Part }
import ./plan { Plan }
import ./story { tell }

// The spares are those that the offer's card lists, other than supplies.
pub fn seats_from_spares(plan: Plan, beam: Beam) -> Int {
  story = tell(plan, beam.cafe) else panic("a chain wasn't checked")
  spares = story.departures(:shelf).map(trip => trip.part).filter(part => part is not :supply(_))
  together = most_for_free(spares, beam)
  [first, second] = spares else return together
  max(together, max(most_for_free([first], beam), most_for_free([second], beam)))
}

// The most seats that a chain from these spares can gain with nothing bought. It counts even if it
// wouldn't be offered, as when a spare only frees the twin of another spare.
fn most_for_free(spares: [Part], beam: Beam) -> Int {
  var most = 0
  beam.follow(spares, chains => {
    for chain in chains {
      if chain.plan.purchases.is_empty() { most = max(most, chain.seats) }
    }

    // A chain that has to buy a supply only becomes free again if a later swap allows an exchange.
    if not beam.is_trading { chains.retain(chain => chain.plan.purchases.is_empty()) }
  })

  most
}
