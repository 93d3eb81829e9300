import ../rules/game { Game }
import ../rules/step { Step, steps_of }
import ../rules/story { Story }
import ./common { GameName, PartName }
import ./step_button { StepButton }
import ./step_wording {
  chain_title, load_after, moves_in, summary_of, title_of, trades_note, trades_title,
}

pub view SwapList(story: Story, is_outdated: Bool) {
  live steps = steps_of(story)
  live has_buttons = @steps.size > 1

  if not story.trades.is_empty() {
    <p class="stage"><strong>"{trades_title}. "</strong>{trades_note}</p>
    <ol class="swaps trades">
      for step in @steps if step.is_trade() {
        <StepItem step={step} story={story} has_button={@has_buttons} is_outdated={is_outdated}/>
      }
    </ol>
  }
  if @steps.first_where(step => not step.is_trade())?.number is some(start) {
    if not story.trades.is_empty() { <p class="stage"><strong>"{chain_title}."</strong></p> }
    <ol class="swaps" start={start}>
      for step in @steps if not step.is_trade() {
        <StepItem step={step} story={story} has_button={@has_buttons} is_outdated={is_outdated}/>
      }
    </ol>
  }
}

view StepItem(step: Step, story: Story, has_button: Bool, is_outdated: Bool) {
  <li class="swap">
    <span class="step-number" aria-hidden="true">"{step.number}"</span>
    <div class="heading">
      <h4>{title_of(step, story)}</h4>
      if step.changes is [only] { <small class="load">"Will draw {load_after(only)}"</small> }
    </div>
    for at, move in moves_in(step, story) key at {
      <p class="line move">
        <span class="verb muted">"{move.verb} "</span>
        <span><PartName part={move.part}/>" "<span class="place">{move.place}</span></span>
      </p>
    }
    if step.changes is [only] {
      games = story.new_games(only)
      if games.is_empty() {
        <p class="outcome muted">"No new game yet. This makes way for a later swap."</p>
      } else {
        <p class="line outcome">
          <span class="verb success">"Now runs "</span>
          <NewGames games={games}/>
        </p>
      }
    } else {
      for at, change in step.changes key at {
        games = story.new_games(change)
        <small class="load">{summary_of(change, story)}</small>
        if not games.is_empty() {
          <p class="named outcome">
            <span class="verb success">"{story.name_at(change.seat)} now runs "</span>
            <NewGames games={games}/>
          </p>
        }
      }
    }
    if has_button {
      <StepButton step={step} story={story} is_outdated={is_outdated}/>
    }
  </li>
}

view NewGames(games: List<Game>) {
  <span class="games">
    for game in games {
      <span>
        <GameName game={game}/>if not game.is_wanted { <small>" (not counted)"</small> }
      </span>
    }
  </span>
}
