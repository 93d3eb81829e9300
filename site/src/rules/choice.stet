// What the owner is after. It's saved, and it outlasts a search, which replaces the offers.
import ./build { Build }
import ./change { Change }
import ./offer { Offer }
import ./parts { Part }
import ./plan { Plan, Swap }

// He has either chosen nothing, or clicked a plan, or recorded a step and has these parts left to
// buy.
pub type Choice = best | plan(Outline) | buying(List<Part>)

// A plan as it's saved, which is only used to find its offer again. A Trade can't be read back in,
// since only its check may make one.
pub data Outline {
  trades: List<List<SavedChange>>,
  purchases: List<Part>,
  swaps: List<Swap>,
  may_exchange_supplies: Bool,
}

pub data SavedChange { seat: Size, opened: Build, build: Build, gives: List<Part> }

pub fn outline_of(plan: Plan) -> Outline {
  Plan { trades, purchases, swaps, may_exchange_supplies } = plan
  saved_trades = trades.map(trade => trade.changes().map(as_saved))
  Outline { trades: saved_trades, purchases, swaps, may_exchange_supplies }
}

fn as_saved(change: Change) -> SavedChange {
  SavedChange {
    seat: change.seat,
    opened: change.opened,
    build: change.build,
    gives: change.parts_out(),
  }
}

// Returns the first offer that's what the owner is after, or else the first of all.
pub fn Choice.among(self, offers: [Offer]) -> Offer? {
  claim if self is :buying(parts) {
    result
      == (offers.first_where(offer => is_permutation(offer.plan.purchases, parts))
        else offers.first())
  }

  at: Int? = match self {
    :best => none
    :plan(outline) => outline.find_in(offers)
    :buying(parts) => offers.find_where(offer => are_same_parts(offer.plan.purchases, parts))
  }

  offers.get(at else 0)
}

// After a new search, the same purchases may have other swaps. Unlike what's left to buy, they have
// to be listed in the same order, which only matters to a plan that buys two sizes of supply.
fn Outline.find_in(self, offers: [Offer]) -> Int? {
  first = try offers.find_where(offer => offer.plan.purchases == @purchases)
  offers.find_where(offer => offer.plan.purchases == @purchases and outline_of(offer.plan) == self)
    else first
}

fn are_same_parts(some_parts: [Part], others: [Part]) -> Bool {
  claim result == is_permutation(some_parts, others)

  (some_parts + others).all(
    part => some_parts.count(it => it == part) == others.count(it => it == part)
  )
}
