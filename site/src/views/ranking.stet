import icons { Icon }
import ../rules/cafe { Cafe }
import ../rules/offer { Offer }
import ../rules/step { seats_opened_by, steps_of }
import ../rules/story { Story, tell }
import ./common { Names, PartName, pesos }
import ./wording { free_seats_note }

pub view Ranking(offers: List<Offer>, cafe: Cafe, chosen: Offer, on.choose: Offer) {
  live most_seats = offers.find_where(offer => offers.all(other => other.seats <= offer.seats))

  // Someone who comes from the catalog may have chosen an offer that's far down the list.
  task reveal_choice {
    if offers.find(chosen) is some(at) and at > 0 { Window.scroll_into_view("offer-{at}") }
  }

  <ol class="ranking" aria-label="Purchases, best value first">
    for at, offer in offers key at {
      story = tell(offer.plan, cafe) else panic("the offer was found for another cafe")
      <li id="offer-{at}">
        <button class="plain offer" aria-pressed={offer == chosen} on.click={on.choose(offer)}>
          <span class="rank">"{at + 1}"</span>
          <span class="about"><Basket offer={offer} story={story}/></span>
          <Figures offer={offer}/>
          <small class="small-print">
            <span class="route"><Route story={story}/></span>
            if offer.price > 0 and offer.price_per_seat() is some(rate) {
              <span class="rate">"{pesos(rate)} a seat"</span>
            }
          </small>
          if free_seats_note(offer) is some(note) {
            <small class="small-print free-seats">{note}</small>
          }
          if at == 0 or at == @most_seats {
            <span class="honors">
              if at == 0 { <span class="badge success">"Best value"</span> }
              if at == @most_seats { <span class="badge warning">"Most seats"</span> }
            </span>
          }
        </button>
      </li>
    }
  </ol>
}

// Every plan has the same trades, so only the one that has nothing else names their computers.
view Route(story: Story) {
  if not story.refits.is_empty() {
    for at, route in story.routes() key at {
      if at > 0 { " & " }
      <Names names={route} separator=" →"/>
    }
  } else if story.trades.size > 2 {
    "Among {seats_opened_by(steps_of(story)).size} computers"
  } else {
    for at, trade in story.trades key at {
      if at > 0 { ", " }
      <Names names={trade.changes().map(change => story.name_at(change.seat))} separator=" ↔"/>
    }
  }
}

view Figures(offer: Offer) {
  <span class="figures">
    <strong class="gain">"+{offer.seats.with_noun("seat", "seats")}"</strong>
    <span class="price">
      if offer.price == 0 { "Free" } else { {pesos(offer.price)} }
    </span>
  </span>
}

view Basket(offer: Offer, story: Story) {
  if not offer.plan.has_chain() {
    <span class="trades">
      <Icon name={icons.arrow_left_right}/>{story.trades.size.with_noun("trade", "trades")}
    </span>
  }
  for at, part in offer.plan.purchases key at { <PartName part={part}/> }
  for at, trip in story.departures(:shelf) key at {
    <span class="spare"><PartName part={trip.part}/><small class="muted">" (spare)"</small></span>
  }
}
