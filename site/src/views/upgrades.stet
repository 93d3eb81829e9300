// The first screen, which ranks the purchases and shows the one that's chosen.
import ../rules/story { tell }
import ../choosing
import ../shopping
import ../store
import ./common { pesos }
import ./layout { Layout }
import ./limits_bar { LimitsBar }
import ./plan_details { PlanDetails }
import ./ranking { Ranking }

view Upgrades() at "/" in Layout {
  <title>"Upgrades and Hand-Me-Downs"</title>
  <header>
    <hgroup>
      <h1>"Buy one part. Upgrade half the room."</h1>
      <p>
        "Each purchase is ranked by its whole chain of hand-me-downs. A seat counts once for each game that it can newly run."
      </p>
    </hgroup>
    if store.is_sample {
      <p class="sample-note">"This is a sample cafe. " <a href="/computers">"Make it yours"</a></p>
    }
  </header>
  <LimitsBar/>
  if shopping.found is some(found) and choosing.chosen is some(chosen) {
    <div class="results" class.stale={shopping.is_searching}>
      <Ranking
        offers={shopping.offers}
        cafe={found.cafe}
        chosen={chosen}
        on.choose={choosing.choose(value)}
      />
      story = tell(chosen.plan, found.cafe) else panic("the offer was found for another cafe")
      <PlanDetails offer={chosen} story={story}/>
    </div>
  } else if shopping.is_searching {
    <div class="empty" role="status">
      <span class="spinner"></span>"Following the hand-me-downs…"
    </div>
  } else {
    <NoOffers/>
  }
}

view NoOffers() {
  <div class="empty">
    if store.cafe.machines.is_empty() {
      <p>"There are no computers to upgrade yet."</p>
      <a class="button" href="/computers">"List your computers"</a>
    } else if not store.cafe.games.any(game => game.is_wanted) {
      <p>"Choose at least one game that customers ask for."</p>
      <a class="button" href="/games">"List the games"</a>
    } else if store.cafe.is_satisfied() {
      <p>"Every seat already runs every game that's asked for. Keep your money."</p>
    } else if shopping.cheapest is some(offer) {
      <p>
        "Nothing within these limits adds a seat. The cheapest plan that does costs {pesos(offer.price)}."
      </p>
      <button on.click={choosing.stretch_to(offer)}>"Stretch to it"</button>
    } else {
      <p>"No purchase of one or two parts was found that adds a seat for these games."</p>
    }
  </div>
}
