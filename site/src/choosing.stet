// The offer that's chosen. The choice is saved for each tab, and for the browser.
import json { Json }
import storage
import ./rules/choice { Choice, outline_of }
import ./rules/offer { Offer }
import ./rules/parts { Part }
import ./shopping

data Decision { choice: Choice = :best, made_at: Moment = Moment.epoch() }
Decision is Json

var opened_at = Clock.now()

// Each tab has a decision of its own, and starts with the latest that was made in any tab.
live own = storage.slot("choice", Decision {}, area: :session, shows_notice: false)

live latest =
  storage.slot("choice", Decision {}, area: :unsent, on.outside_change: recover_choice())

task start_with_latest {
  if @own.found is none { @own.set(@latest.value) }
}

// After a crash, the latest comes back a moment after the page opens. Unlike another tab's, it was
// made before then.
fn recover_choice() {
  if @latest.value.made_at < @opened_at { @own.set(@latest.value) }
}

pub live chosen: Offer? = @own.value.choice.among(shopping.offers)

pub fn choose(offer: Offer) { decide(:plan(outline_of(offer.plan))) }

pub fn choose_best() { decide(:best) }

pub fn choose_buying(parts: List<Part>) { decide(:buying(parts)) }

// Chooses an offer, and raises the limits if it's beyond them.
pub fn stretch_to(offer: Offer) {
  shopping.raise_limits_for(offer)
  choose(offer)
}

fn decide(choice: Choice) {
  decision = Decision { choice, made_at: Clock.now() }
  @own.set(decision)
  @latest.set(decision)
}
