// What the owner can spend, and the offers that are within it.
import json { Json }
import storage
import worker
import ./rules/build { Build }
import ./rules/cafe { Cafe }
import ./rules/change { Change }
import ./rules/offer { Limits, Offer, first_to_buy, shortlist }
import ./rules/parts { Part }
import ./rules/plan { Plan, Swap }
import ./rules/search { find_offers }
import ./rules/trade_search { seats_from_trades }
import ./store

// Offers only make sense in the cafe that they were found for, so the two are kept together.
// `trade_seats` is what trades would gain there, whether or not the offers have them.
pub data Found { cafe: Cafe, is_trading: Bool, offers: List<Offer>, trade_seats: Int }

fn search_in(cafe: Cafe, is_trading: Bool) -> Found {
  Found {
    cafe,
    is_trading,
    offers: find_offers(cafe, is_trading: is_trading),
    trade_seats: seats_from_trades(cafe),
  }
}

live saved_limits = storage.slot("limits", Limits { budget: 8000, max_parts: 2 })

pub var found: Found? = none

// A Change as it's saved. `gives` is what comes out.
data Side { seat: Size, opened: Build, build: Build, gives: List<Part> }

fn side_of(change: Change) -> Side {
  Side { seat: change.seat, opened: change.opened, build: change.build, gives: change.parts_out() }
}

// A plan as it's saved, which is only used to find its offer again. A Trade can't be read back in,
// since only its check may make one.
data Outline {
  trades: List<List<Side>>,
  purchases: List<Part>,
  swaps: List<Swap>,
  may_exchange_supplies: Bool,
}

fn outline_of(plan: Plan) -> Outline {
  Plan { trades, purchases, swaps, may_exchange_supplies } = plan
  Outline {
    trades: trades.map(trade => trade.changes().map(side_of)),
    purchases,
    swaps,
    may_exchange_supplies,
  }
}

// What the owner is after. It outlasts a search, which replaces the offers.
type Choice = best | plan(Outline) | buying(List<Part>)

data Decision { choice: Choice = :best, made_at: Moment = Moment.epoch() }
Decision is Json

var opened_at = Clock.now()

// Each tab has a decision of its own, and starts with the latest that was made in any tab.
live own = storage.slot("choice", Decision {}, area: :session, shows_notice: false)

live latest =
  storage.slot("choice", Decision {}, area: :unsent, on.outside_change: recover_choice())

task start_with_latest {
  if @own.found is none { @own.set(@latest.value) }
}

// After a crash, the latest comes back a moment after the page opens. Unlike another tab's, it was
// made before then.
fn recover_choice() {
  if @latest.value.made_at < @opened_at { @own.set(@latest.value) }
}

pub live limits = @saved_limits.value
pub live is_trading = @limits.is_trading
pub live is_searching = @found?.cafe != store.cafe or @found?.is_trading != @is_trading
pub live current_offers: List<Offer> = if @is_searching { [] } else { @found?.offers else [] }

// These stay as they were during a search, so that the ranking doesn't blink.
pub live offers = shortlist(@found?.offers else [], @limits)

pub live chosen: Offer? = match @own.value.choice {
  :best => @offers.first()
  :plan(plan) => closest_to(plan, @offers)
  :buying(parts) => first_to_buy(parts, @offers)
}

pub live cheapest: Offer? = (@found?.offers else []).min_by(offer => offer.price)

task search {
  restart on store.cafe, @is_trading

  cafe = copy store.cafe
  with_trades = @is_trading
  answer = await worker.run(() => search_in(cafe, with_trades))

  // If a worker can't be started, as when the connection has dropped, the page does the work
  // itself.
  @found = answer else search_in(cafe, with_trades)
}

pub fn set_limits(limits: Limits) { @saved_limits.set(limits) }

pub fn choose(offer: Offer) { decide(:plan(outline_of(offer.plan))) }

pub fn choose_best() { decide(:best) }

pub fn choose_buying(parts: List<Part>) { decide(:buying(parts)) }

fn decide(choice: Choice) {
  decision = Decision { choice, made_at: Clock.now() }
  @own.set(decision)
  @latest.set(decision)
}

// After a new search, the same purchases may have other swaps, or may not be offered at all.
fn closest_to(plan: Outline, among: [Offer]) -> Offer? {
  if among.first_where(offer => outline_of(offer.plan) == plan) is some(same) { return same }
  among.get(among.find_where(offer => offer.plan.purchases == plan.purchases) else 0)
}

// Chooses an offer, and raises the limits if it's beyond them.
pub fn stretch_to(offer: Offer) {
  set_limits(Limits {
    ..@limits,
    budget: max(@limits.budget, offer.price),
    max_parts: max(@limits.max_parts, offer.plan.main_purchases().size),
  })

  choose(offer)
}
