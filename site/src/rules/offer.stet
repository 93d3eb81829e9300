// An offer is a plan that has been checked against a cafe, with what it costs and what it gains.
import json { Json }
import ./cafe { Cafe, Machine }
import ./game { Game, Needs, can_play }
import ./parts { Part }
import ./plan { Plan }

part proofs/offer

// `seats` counts a machine once for each wanted game that it can newly run, and `trade_seats` of
// those come from its trades. `free_seats` is how many a purchase takes no credit for, since the
// trades and its spares would give them with nothing bought.
pub type Offer {
  pub readonly plan: Plan,
  pub readonly price: Int,
  pub readonly seats: Int,
  pub readonly trade_seats: Int,
  pub readonly free_seats: Int,
} where seats > 0
  claim @price >= 0 and 0 <= @free_seats <= @seats
  claim 0 <= @trade_seats <= @seats
  claim if @price == 0 { @free_seats == 0 } else { @free_seats >= @trade_seats }

// The brief's "seats newly able to run those games", counted a seat at a time. The code subtracts
// one total from another, which only comes to the same because no machine loses a game.
pub spec fn new_seats(before: Cafe, after: Cafe) -> Int {
  before.games.sum(game => if game.is_wanted {
    newly_able(before.machines, after.machines, game.needs)
  } else {
    0
  })
}

spec fn newly_able(before: [Machine], after: [Machine], needs: Needs) -> Int {
  range_list(0, min(before.size, after.size))
    .count(seat => can_play(after[seat].build, needs) and not can_play(before[seat].build, needs))
}

// Returns none if the plan breaks a rule, or gains nothing, or has a chain that adds nothing to its
// trades. `spares_give` is the most seats that the plan's spares could gain after the trades, with
// nothing bought. That may be in other machines, and so may be more than the chain itself gains.
pub fn appraise(plan: Plan, before: Cafe, spares_give: Size) -> Offer? {
  claim match plan.carry_out(before) {
    some(it) if new_seats(if plan.has_chain() { it.traded } else { before }, it.after) > 0 => result
        is some(offer)
      and offer.plan == plan
      and offer.price == plan.purchases.sum(part => part.price())
      and offer.seats == new_seats(before, it.after)
      and offer.trade_seats == new_seats(before, it.traded)
      and (offer.price == 0
        or offer.free_seats == min(offer.trade_seats + spares_give, offer.seats))
    else => result is none
  }

  // Whatever the spares would give, a purchase is credited with no more than it adds to the trades.
  claim if result is some(offer) and offer.price > 0 and plan.carry_out(before) is some(it) {
    offer.seats - offer.free_seats <= new_seats(it.traded, it.after)
  }

  outcome = try plan.carry_out(before)
  (traded, after) = (outcome.traded, outcome.after)
  proof totals_differ_by_new_seats(before, after, before.games)
  proof totals_differ_by_new_seats(before, traded, before.games)
  proof totals_differ_by_new_seats(traded, after, before.games)
  trade_seats = traded.game_seats() - before.game_seats()
  chain_seats = after.game_seats() - traded.game_seats()
  seats = trade_seats + chain_seats
  if seats <= 0 or (plan.has_chain() and chain_seats <= 0) { return none }
  price = plan.price()
  free_seats = if price > 0 { trade_seats + min(spares_give, chain_seats) } else { 0 }
  Offer { plan, price, seats, trade_seats, free_seats }
}

pub fn Offer.paid_seats(self) -> Int {
  claim result + @free_seats == @seats

  @seats - @free_seats
}

// This is rounded to the nearest peso, so it's for showing and not for ranking. It's none if the
// price buys no seat.
pub fn Offer.price_per_seat(self) -> Int? {
  spec paid = @seats - @free_seats
  claim match result {
    some(rate) => -paid < 2 * (rate * paid - @price) <= paid
    none => paid == 0
  }

  seats = @paid_seats()
  if seats == 0 { return none }
  (@price * 2 + seats) / (seats * 2)
}

// A free plan goes before any that costs something. Two ratios are compared by multiplying across,
// which is exact.
spec fn may_go_before(first: Offer, second: Offer) -> Bool {
  first_value = (first.seats - first.free_seats) * second.price
  second_value = (second.seats - second.free_seats) * first.price
  (first.price == 0 or second.price > 0)
    and first_value >= second_value
    and (first_value > second_value or first.seats >= second.seats)
}

spec fn is_best_value_first(offers: [Offer]) -> Bool {
  every i in 1..offers.size { may_go_before(offers[i - 1], offers[i]) }
}

// Of two offers that are equally good value, the one with more seats in all goes first.
fn Offer.outranks(self, other: Offer) -> Bool {
  (mine, theirs) = (@paid_seats() * other.price, other.paid_seats() * @price)
  mine > theirs or (mine == theirs and @seats > other.seats)
}

pub fn ranked(offers: [Offer]) -> List<Offer> {
  claim is_permutation(result, offers) and is_best_value_first(result)

  var sorted = List<Offer>()
  for done, offer in offers {
    invariant is_permutation(sorted, offers[..done]) and is_best_value_first(sorted)

    place = sorted.find_where(other => offer.outranks(other)) else sorted.size
    sorted.insert(place, offer)
  }

  sorted
}

pub type Budget = Int where it >= 0, "Enter a budget of 0 or more."

pub data Limits { budget: Budget, max_parts: Int, is_trading: Bool = false }
pub Limits is Json

pub fn Limits.allow(self, offer: Offer) -> Bool {
  spec supplies = offer.plan.purchases.count(part => part is :supply(_))
  claim result == (offer.price <= @budget and offer.plan.purchases.size - supplies <= @max_parts)

  offer.price <= @budget and offer.plan.main_purchases().size <= @max_parts
}

pub fn shortlist(offers: [Offer], limits: Limits) -> List<Offer> {
  claim is_permutation(result, offers.filter(offer => limits.allow(offer)))
  claim is_best_value_first(result)
  claim every offer in result { offer.price <= limits.budget }

  ranked(offers.filter(offer => limits.allow(offer)))
}

// Returns the best value among the offers that buy this part and no other, apart from supplies.
pub fn best_for(part: Part, offers: [Offer]) -> Offer? {
  claim (result is none) == every offer in offers { offer.plan.main_purchases() != [part] }
  claim if result is some(best) { offers.has(best) and best.plan.main_purchases() == [part] }
  claim if result is some(best) {
    every offer in offers {
      if offer.plan.main_purchases() == [part] { may_go_before(best, offer) }
    }
  }

  rivals = ranked(offers.filter(offer => offer.plan.main_purchases() == [part]))
  proof first_may_go_before_all(rivals)
  rivals.first()
}
