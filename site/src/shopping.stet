// What the owner can spend, and the offers that are within it.
import storage
import worker
import ./rules/cafe { Cafe }
import ./rules/offer { Limits, Offer, shortlist }
import ./rules/plan { Plan }
import ./rules/search { find_offers }
import ./store

// Offers only make sense in the cafe that they were found for, so the two are kept together.
pub data Found { cafe: Cafe, offers: List<Offer> }

live saved_limits = storage.slot("limits", Limits { budget: 8000, max_parts: 2 })

pub var found: Found? = none

var choice: Plan? = none

pub live limits = @saved_limits.value
pub live is_searching = @found?.cafe != store.cafe
pub live current_offers: List<Offer> = if @is_searching { [] } else { @found?.offers else [] }

// These stay as they were during a search, so that the ranking doesn't blink.
pub live offers = shortlist(@found?.offers else [], @limits)

pub live chosen = closest_to(@choice, @offers)
pub live cheapest: Offer? = (@found?.offers else []).min_by(offer => offer.price)

task search {
  restart on store.cafe

  cafe = copy store.cafe
  answer = await worker.run(() => find_offers(cafe))

  // If a worker can't be started, as when the connection has dropped, the page does the work
  // itself.
  @found = Found { cafe, offers: answer else find_offers(cafe) }
}

pub fn set_limits(limits: Limits) { @saved_limits.set(limits) }

pub fn choose(offer: Offer) { @choice = offer.plan }

pub fn choose_best() { @choice = none }

// After a new search, the same purchases may have other swaps, or may not be offered at all.
fn closest_to(plan: Plan?, among: [Offer]) -> Offer? {
  if among.first_where(offer => offer.plan == plan) is some(same) { return same }
  among.get(among.find_where(offer => offer.plan.purchases == plan?.purchases) else 0)
}

// Chooses an offer, and raises the limits if it's beyond them.
pub fn stretch_to(offer: Offer) {
  set_limits(Limits {
    budget: max(@limits.budget, offer.price),
    max_parts: max(@limits.max_parts, offer.plan.main_purchases().size),
  })

  choose(offer)
}
