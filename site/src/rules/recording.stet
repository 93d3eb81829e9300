// Records one numbered step of a plan, perhaps ahead of its turn. The trades are numbered from 1,
// and the chain's jobs follow them.
import ./cafe { Cafe }
import ./change { Change }
import ./parts { Part }
import ./plan { keeps_every_game, only_moves_parts }
import ./story { Place, Story, Trip, leaving }

part proofs/recording

pub data Recorded { after: Cafe, left_to_buy: List<Part> }

pub fn last_number(story: Story) -> Int { story.trades.size + story.jobs().size }

// Where a step's swaps are in the story's `refits`, if it's one of the chain's.
spec fn job_of(number: Int, story: Story) -> [Size] {
  story.jobs().get(number - story.trades.size - 1) else []
}

spec fn opens(number: Int, story: Story, seat: Int) -> Bool {
  match story.trades.get(number - 1) {
    some(trade) => trade.first.seat == seat or trade.second.seat == seat
    none => any at in job_of(number, story) { story.refits.get(at)?.change.seat == seat }
  }
}

// Each machine that the step opens was as the plan has it then, and is left as the plan has it. The
// watts and the new games that the step lists are worked out from those two builds.
spec fn is_as_listed(number: Int, story: Story, after: Cafe) -> Bool {
  match story.trades.get(number - 1) {
    some(trade) => every change in [trade.first, trade.second] {
      story.before.machines.get(change.seat)?.build == change.opened
        and after.machines.get(change.seat)?.build == change.build
    }
    none => every at in job_of(number, story) {
      story.refits.get(at) is some(step)
        and story.before.machines.get(step.change.seat)?.build == step.change.opened
        and after.machines.get(step.change.seat)?.build == step.change.build
    }
  }
}

spec fn taken_from_shop(job: [Size], trips: [Trip], model: Part) -> Int {
  trips.count(it => it.part == model and it.from == :shop and it.to is :refit(at) and job.has(at))
}

// Returns the cafe with just this step done, or none if it has to wait for an earlier one.
pub fn record_step(number: Int, story: Story) -> Recorded? {
  claim if result is some(done) { is_as_listed(number, story, done.after) }
  claim if result is some(done) {
    done.after.games == story.before.games
      and done.after.machines.size == story.before.machines.size
      and every seat, machine in story.before.machines {
        opens(number, story, seat) or done.after.machines[seat] == machine
      }
  }

  claim if result is some(done) {
    every seat, machine in story.before.machines {
      done.after.machines[seat].is_same_box_as(machine)
    }
  }

  // In whatever order the steps are done, no part is lost or doubled, and no game is lost. Every
  // machine works, as it does in any Cafe.
  claim if result is some(done) {
    keeps_every_game(story.before, done.after) and every model: Part {
      taken = taken_from_shop(job_of(number, story), story.trips, model)
      done.after.count_of(model) == story.before.count_of(model) + taken
        and done.left_to_buy.count_of(model) == leaving(story.trips, :shop, model) - taken
    }
  }

  if not steps_awaited(number, story).is_empty() { return none }
  (bought, left_to_buy) = split_purchases(positions_in(number, story), story.trips)
  Recorded { after: try make_changes(changes_in(number, story), bought, story.before), left_to_buy }
}

// Returns the numbers of the earlier steps that open one of this one's machines, or hand it a part.
pub fn steps_awaited(number: Int, story: Story) -> List<Int> {
  job = positions_in(number, story)
  givers = story.trips.filter(trip => is_in(job, trip.to)).map(trip => trip.from)
  seats = changes_in(number, story).map(change => change.seat)
  var awaited = List<Int>()
  for earlier in 1..number {
    if changes_in(earlier, story).any(change => seats.has(change.seat))
        or positions_in(earlier, story).any(at => givers.has(:refit(at))) {
      awaited.push(earlier)
    }
  }

  awaited
}

// Returns the positions of a job's swaps in the story's `refits`. A trade has none.
fn positions_in(number: Int, story: Story) -> List<Size> {
  claim result == job_of(number, story)

  if number <= story.trades.size { [] } else { story.jobs()[number - story.trades.size - 1] }
}

fn is_in(job: [Size], place: Place) -> Bool { place is :refit(at) and job.has(at) }

// Returns the purchases that this job takes from the shop, and then the rest.
fn split_purchases(job: [Size], trips: [Trip]) -> (List<Part>, List<Part>) {
  claim every model: Part {
    result.0.count_of(model) == taken_from_shop(job, trips, model)
      and result.0.count_of(model) + result.1.count_of(model) == leaving(trips, :shop, model)
  }

  var bought = List<Part>(), rest = List<Part>()
  for done, trip in trips {
    invariant every model: Part {
      bought.count_of(model) == taken_from_shop(job, trips[..done], model)
        and bought.count_of(model) + rest.count_of(model) == leaving(trips[..done], :shop, model)
    }

    if trip.from != :shop { continue }
    if is_in(job, trip.to) { bought.push(trip.part) } else { rest.push(trip.part) }
  }

  (bought, rest)
}

fn changes_in(number: Int, story: Story) -> List<Change> {
  if story.trades.get(number - 1) is some(trade) { return trade.changes() }
  positions_in(number, story).map(at => story.refits[at].change)
}

// All that's bought or taken out goes on the shelf, and all that's put in then comes off it. It's
// none if a machine isn't as its change expects, or would lose a game.
fn make_changes(changes: [Change], bought: [Part], before: Cafe) -> Cafe? {
  claim if result is some(room) {
    are_made(changes, before, room) and only_moves_parts(before, bought, room)
  }

  var after = before, owed = List<Part>()
  after.shelve(bought)
  for done, change in changes {
    invariant are_made(changes[..done], before, after)
    invariant only_moves_parts(before, bought + owed, after)

    if changes[..done].any(it => it.seat == change.seat) { return none }
    if before.machines[change.seat].build != change.opened { return none }
    if change.seats_gained(before.games) is none { return none }
    after.rebuild(change.seat, change.build)
    after.shelve(change.parts_out())
    owed.extend(change.parts_in())
  }

  if not after.use_up(owed) { return none }
  after
}
