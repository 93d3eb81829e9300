import ../rules/build { safe_watts }
import ../rules/story { Story, Trip }
import ./common { GameName, PartName }

pub view SwapList(story: Story) {
  <ol class="swaps">
    for at, step in story.steps key at {
      new_games = story.new_games(step)
      <li class="swap">
        <div class="heading">
          <h4>"Open {story.name_of(:step(at))}"</h4>
          <small class="load">
            "Will draw {step.build.watts()} W of a safe {safe_watts(step.build.supply)} W"
          </small>
        </div>
        for i, trip in story.departures(:step(at)) key i {
          <Move verb="Take out" trip={trip} place="for {story.name_of(trip.to)}"/>
        }
        for i, trip in story.arrivals(:step(at)) key i {
          <Move verb="Put in" trip={trip} place="from {story.name_of(trip.from)}"/>
        }
        if new_games.is_empty() {
          <p class="outcome muted">"No new game yet. This makes way for a later swap."</p>
        } else {
          <p class="line outcome">
            <span class="verb success">"Now runs "</span>
            <span class="games">
              for game in new_games {
                <span>
                  <GameName game={game}/>if not game.is_wanted { <small>" (not counted)"</small> }
                </span>
              }
            </span>
          </p>
        }
      </li>
    }
  </ol>
}

view Move(verb: Str, trip: Trip, place: Str) {
  <p class="line move">
    <span class="verb muted">"{verb} "</span>
    <span><PartName part={trip.part}/>" {place}"</span>
  </p>
}
