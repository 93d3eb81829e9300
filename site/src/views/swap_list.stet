import ../rules/game { Game }
import ../rules/recording { last_number }
import ../rules/story { Story }
import ./common { GameName, PartName }
import ./jobs { Job, chain_jobs, chain_title, trade_jobs, trades_note, trades_title }
import ./step_button { StepButton }

pub view SwapList(story: Story, is_outdated: Bool) {
  if not story.trades.is_empty() {
    <p class="stage"><strong>"{trades_title}. "</strong>{trades_note}</p>
    <ol class="swaps trades">
      for job in trade_jobs(story) {
        <JobItem job={job} story={story} is_outdated={is_outdated}/>
      }
    </ol>
  }
  if not story.refits.is_empty() {
    if not story.trades.is_empty() { <p class="stage"><strong>"{chain_title}."</strong></p> }
    <ol class="swaps" start={story.trades.size + 1}>
      for job in chain_jobs(story) {
        <JobItem job={job} story={story} is_outdated={is_outdated}/>
      }
    </ol>
  }
}

view JobItem(job: Job, story: Story, is_outdated: Bool) {
  <li class="swap">
    <span class="step-number" aria-hidden="true">"{job.number}"</span>
    <div class="heading">
      <h4>{job.title}</h4>
      if job.computers is [only] { <small class="load">"Will draw {only.load()}"</small> }
    </div>
    for at, move in job.moves key at {
      <p class="line move">
        <span class="verb muted">"{move.verb} "</span>
        <span><PartName part={move.part}/>" "<span class="place">{move.place}</span></span>
      </p>
    }
    if job.computers is [only] {
      if only.new_games.is_empty() {
        <p class="outcome muted">"No new game yet. This makes way for a later swap."</p>
      } else {
        <p class="line outcome">
          <span class="verb success">"Now runs "</span>
          <NewGames games={only.new_games}/>
        </p>
      }
    } else {
      for at, computer in job.computers key at {
        <small class="load">{computer.summary()}</small>
        if not computer.new_games.is_empty() {
          <p class="named outcome">
            <span class="verb success">"{computer.name} now runs "</span>
            <NewGames games={computer.new_games}/>
          </p>
        }
      }
    }
    if last_number(story) > 1 {
      <StepButton job={job} story={story} is_outdated={is_outdated}/>
    }
  </li>
}

view NewGames(games: List<Game>) {
  <span class="games">
    for game in games {
      <span>
        <GameName game={game}/>if not game.is_wanted { <small>" (not counted)"</small> }
      </span>
    }
  </span>
}
