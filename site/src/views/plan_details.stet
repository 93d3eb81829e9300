// All that there is to know about the chosen offer.
import ../rules/offer { Offer }
import ../rules/step { seats_opened_by, steps_of }
import ../rules/story { Story }
import ../shopping
import ../store
import ./common { GameName, PartName, pesos }
import ./floor_plan { FloorPlan }
import ./plan_buttons { PlanButtons }
import ./swap_list { SwapList }
import ./wording { free_seats_note }

pub view PlanDetails(offer: Offer, story: Story) {
  live is_outdated =
    story.before != store.cafe or offer.plan.may_exchange_supplies != shopping.is_trading

  <article class="plan" aria-label="The chosen plan">
    <header>
      <hgroup>
        <h2>{headline(offer)}</h2>
        <p>"{extent(story)}. No seat loses a game."</p>
        if free_seats_note(offer) is some(note) { <p class="free-seats">{note}</p> }
      </hgroup>
      <PlanButtons offer={offer} story={story} is_outdated={@is_outdated}/>
    </header>
    <FloorPlan story={story}/>
    <div class="details">
      <section>
        <h3>"The swaps, in order"</h3><SwapList story={story} is_outdated={@is_outdated}/>
      </section>
      <div class="summary">
        <Receipt offer={offer}/>
        <SeatsByGame story={story}/>
      </div>
    </div>
  </article>
}

fn headline(offer: Offer) -> Text {
  price = if offer.price == 0 { "free" } else { pesos(offer.price) }
  "{offer.seats.with_noun("more seat", "more seats")} for {price}"
}

fn extent(story: Story) -> Text {
  steps = steps_of(story)
  (trades, swaps) = (story.trades.size, steps.count(step => not step.is_trade()))
  var work = List<Text>()
  if trades > 0 { work.push(trades.with_noun("trade", "trades")) }
  if swaps > 0 { work.push(swaps.with_noun("swap", "swaps")) }
  "{work.join(" and ")} in {seats_opened_by(steps).size.with_noun("computer", "computers")}"
}

view Receipt(offer: Offer) {
  <section>
    <h3>"What to buy"</h3>
    <dl class="receipt">
      for at, part in offer.plan.purchases key at {
        <div><dt><PartName part={part}/></dt><dd>{pesos(part.price())}</dd></div>
      }
      <div class="total"><dt>"Total"</dt><dd>{pesos(offer.price)}</dd></div>
    </dl>
  </section>
}

view SeatsByGame(story: Story) {
  live all_seats = story.before.machines.size

  <section>
    <h3>"Seats for each game"</h3>
    <ul class="seats">
      for game in story.before.games {
        before = story.before.seats_for(game.needs)
        after = story.after.seats_for(game.needs)
        <li>
          <GameName game={game}/>
          <span class="count" class.raised={after > before}>
            if after > before { "{before} → {after}" } else { "{before}" }
          </span>
          <span class="pips" aria-hidden="true">
            for seat in 0..@all_seats {
              <i class.had={seat < before} class.added={before <= seat < after}></i>
            }
          </span>
        </li>
      }
    </ul>
  </section>
}
