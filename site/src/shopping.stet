// What the owner can spend, and the offers that are within it.
import storage
import worker
import ./rules/cafe { Cafe }
import ./rules/offer { Limits, Offer, shortlist }
import ./rules/search { find_offers }
import ./rules/trade_search { seats_from_trades }
import ./store

// Offers only make sense in the cafe that they were found for, so the two are kept together.
// `trade_seats` is what trades would gain there, whether or not the offers have them.
pub data Found { cafe: Cafe, is_trading: Bool, offers: List<Offer>, trade_seats: Int }

fn search_in(cafe: Cafe, is_trading: Bool) -> Found {
  Found {
    cafe,
    is_trading,
    offers: find_offers(cafe, is_trading: is_trading),
    trade_seats: seats_from_trades(cafe),
  }
}

live saved_limits = storage.slot("limits", Limits { budget: 8000, max_parts: 2 })

pub var found: Found? = none

pub live limits = @saved_limits.value
pub live is_trading = @limits.is_trading
pub live is_searching = @found?.cafe != store.cafe or @found?.is_trading != @is_trading
pub live current_offers: List<Offer> = if @is_searching { [] } else { @found?.offers else [] }

// These stay as they were during a search, so that the ranking doesn't blink.
pub live offers = shortlist(@found?.offers else [], @limits)

pub live cheapest: Offer? = (@found?.offers else []).min_by(offer => offer.price)

task search {
  restart on store.cafe, @is_trading

  cafe = copy store.cafe
  with_trades = @is_trading
  answer = await worker.run(() => search_in(cafe, with_trades))

  // If a worker can't be started, as when the connection has dropped, the page does the work
  // itself.
  @found = answer else search_in(cafe, with_trades)
}

pub fn set_limits(limits: Limits) { @saved_limits.set(limits) }

pub fn raise_limits_for(offer: Offer) {
  set_limits(Limits {
    ..@limits,
    budget: max(@limits.budget, offer.price),
    max_parts: max(@limits.max_parts, offer.plan.main_purchases().size),
  })
}
