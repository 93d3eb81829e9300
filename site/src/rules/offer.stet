// An offer is a plan that has been checked against a cafe, with what it costs and what it gains.
import json { Json }
import ./cafe { Cafe, Machine }
import ./game { Game, Needs, can_play }
import ./parts { Part }
import ./plan { Plan }

part proofs/offer

// `seats` counts a machine once for each wanted game that it can newly run.
pub type Offer { pub readonly plan: Plan, pub readonly price: Int, pub readonly seats: Int }
  where seats > 0

// The brief's "seats newly able to run those games", counted a seat at a time. The code subtracts
// one total from another, which only comes to the same because no machine loses a game.
pub spec fn new_seats(before: Cafe, after: Cafe) -> Int {
  before.games.sum(game => if game.is_wanted {
    newly_able(before.machines, after.machines, game.needs)
  } else {
    0
  })
}

spec fn newly_able(before: [Machine], after: [Machine], needs: Needs) -> Int {
  range_list(0, min(before.size, after.size))
    .count(seat => can_play(after[seat].build, needs) and not can_play(before[seat].build, needs))
}

// Returns none if the plan breaks a rule or gains nothing.
pub fn appraise(plan: Plan, before: Cafe) -> Offer? {
  claim match plan.carry_out(before)?.after {
    some(after) if new_seats(before, after) > 0 => result is some(offer)
      and offer.plan == plan
      and offer.price == plan.purchases.sum(part => part.price())
      and offer.seats == new_seats(before, after)
    else => result is none
  }

  after = try plan.carry_out(before)?.after
  proof totals_differ_by_new_seats(before, after, before.games)
  seats = after.game_seats() - before.game_seats()
  if seats <= 0 { return none }
  Offer { plan, price: plan.price(), seats }
}

// This is rounded to the nearest peso, so it's for showing and not for ranking.
pub fn Offer.price_per_seat(self) -> Int {
  claim if @price >= 0 { -@seats < 2 * (result * @seats - @price) <= @seats }

  (@price * 2 + @seats) / (@seats * 2)
}

// Two ratios are compared by multiplying across, which is exact, and allows a price of nothing.
spec fn is_best_value_first(offers: [Offer]) -> Bool {
  every i in 1..offers.size {
    offers[i - 1].seats * offers[i].price >= offers[i].seats * offers[i - 1].price
  }
}

// Of two offers that are equally good value, the larger goes first.
fn Offer.outranks(self, other: Offer) -> Bool {
  (mine, theirs) = (@seats * other.price, other.seats * @price)
  mine > theirs or (mine == theirs and @seats > other.seats)
}

pub fn ranked(offers: [Offer]) -> List<Offer> {
  claim is_permutation(result, offers) and is_best_value_first(result)

  var sorted = List<Offer>()
  for done, offer in offers {
    invariant is_permutation(sorted, offers[..done]) and is_best_value_first(sorted)

    place = sorted.find_where(other => offer.outranks(other)) else sorted.size
    sorted.insert(place, offer)
  }

  sorted
}

pub type Budget = Int where it >= 0, "Enter a budget of 0 or more."

pub data Limits { budget: Budget, max_parts: Int }
pub Limits is Json

pub fn Limits.allow(self, offer: Offer) -> Bool {
  spec supplies = offer.plan.purchases.count(part => part is :supply(_))
  claim result == (offer.price <= @budget and offer.plan.purchases.size - supplies <= @max_parts)

  offer.price <= @budget and offer.plan.main_purchases().size <= @max_parts
}

pub fn shortlist(offers: [Offer], limits: Limits) -> List<Offer> {
  claim is_permutation(result, offers.filter(offer => limits.allow(offer)))
  claim is_best_value_first(result)
  claim every offer in result { offer.price <= limits.budget }

  ranked(offers.filter(offer => limits.allow(offer)))
}

// Returns the best value among the offers that buy this part and no other, apart from supplies.
pub fn best_for(part: Part, offers: [Offer]) -> Offer? {
  claim (result is none) == every offer in offers { offer.plan.main_purchases() != [part] }
  claim if result is some(best) { offers.has(best) and best.plan.main_purchases() == [part] }

  ranked(offers.filter(offer => offer.plan.main_purchases() == [part])).first()
}
