import ../rules/offer { Budget, Limits }
import ../shopping
import ../store
import ./common { GameName }

// The slider covers the usual budgets, and a larger one can be typed.
const slider_max = 20_000

fn set_budget(budget: Budget) { shopping.set_limits(Limits { ..shopping.limits, budget }) }

pub view LimitsBar() {
  <div class="limits">
    <div class="limit budget">
      <label for="budget">"This month's budget"</label>
      <div class="row">
        <span class="input">
          <span>"₱"</span>
          <input
            id="budget"
            inputmode="numeric"
            value={shopping.limits.budget}
            on.change={set_budget(value)}
          />
        </span>
        <input
          type="range"
          aria-label="Budget slider"
          min="0"
          max={slider_max}
          step="50"
          value={shopping.limits.budget}
          on.input={set_budget(value)}
        />
      </div>
    </div>
    <div class="limit">
      <span id="max-parts">"Parts to buy"</span>
      <div class="segmented" role="group" aria-labelledby="max-parts">
        <PartsButton max_parts={1} label="Just one"/>
        <PartsButton max_parts={2} label="One or two"/>
      </div>
    </div>
    if not store.cafe.games.is_empty() { <WantedGames/> }
    <Trading/>
  </div>
}

view PartsButton(max_parts: Int, label: Str) {
  <button
    aria-pressed={shopping.limits.max_parts == max_parts}
    on.click={shopping.set_limits(Limits { ..shopping.limits, max_parts })}
  >
    {label}
  </button>
}

view Trading() {
  live seats = shopping.found?.trade_seats else 0

  <div class="trading">
    <label class="choice">
      <input
        type="checkbox"
        checked={shopping.is_trading}
        on.change={shopping.set_limits(Limits { ..shopping.limits, is_trading: checked })}
      />
      "Trade parts between computers"
    </label>
    if not shopping.is_trading and @seats > 0 {
      <small class="trade-note" class.stale={shopping.is_searching}>
        "Trades would gain {@seats.with_noun("seat", "seats")}, with nothing bought."
      </small>
    }
  </div>
}

view WantedGames() {
  <div class="limit wanted" role="group" aria-labelledby="wanted">
    <span id="wanted">"Games that customers ask for"</span>
    <div class="choices">
      for game in store.cafe.games {
        <label class="choice">
          <input
            type="checkbox"
            checked={game.is_wanted}
            on.change={store.change(cafe => cafe.set_wanted(game.id, checked))}
          />
          <GameName game={game}/>
        </label>
      }
    </div>
  </div>
}
