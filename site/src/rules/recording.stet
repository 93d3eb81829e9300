// Records one numbered step of a plan, perhaps ahead of its turn. The trades are numbered from 1,
// and the chain's jobs follow them.
import ./build { Build }
import ./cafe { Cafe }
import ./game { seats_gained }
import ./parts { Part }
import ./plan { keeps_every_game, only_moves_parts }
import ./story { Place, Story, Trip, leaving, reaching }

part proofs/recording

pub data Recorded { after: Cafe, left_to_buy: List<Part> }

// What a step lists for one machine. The build that the plan gives it won't do, since that has the
// changes of earlier steps too.
data Change { seat: Size, outs: List<Part>, ins: List<Part> }

pub fn last_number(story: Story) -> Int { story.trades.size + story.jobs().size }

// Where a step's swaps are in the story's `steps`, if it's one of the chain's.
spec fn job_of(number: Int, story: Story) -> [Size] {
  story.jobs().get(number - story.trades.size - 1) else []
}

spec fn opens(number: Int, story: Story, seat: Int) -> Bool {
  match story.trades.get(number - 1) {
    some(trade) => trade.first.seat == seat or trade.second.seat == seat
    none => any at in job_of(number, story) { story.steps.get(at)?.seat == seat }
  }
}

// How many more of a model the step says to put in a machine than to take out.
spec fn listed_gain(number: Int, story: Story, seat: Int, model: Part) -> Int {
  trade =
    story.trades.get(number - 1) else return job_gain(job_of(number, story), story, seat, model)
  to_first = trade.second.gives.count_of(model) - trade.first.gives.count_of(model)
  if seat == trade.first.seat {
    to_first
  } else if seat == trade.second.seat {
    -to_first
  } else {
    0
  }
}

spec fn job_gain(job: [Size], story: Story, seat: Int, model: Part) -> Int {
  job.sum(at => if story.steps.get(at)?.seat == seat {
    reaching(story.trips, :step(at), model) - leaving(story.trips, :step(at), model)
  } else {
    0
  })
}

// Each machine that the step opens was as the plan has it then, and is left as the plan has it. The
// watts and the new games that the step lists are worked out from those two builds.
spec fn is_as_listed(number: Int, story: Story, after: Cafe) -> Bool {
  match story.trades.get(number - 1) {
    some(trade) => every side in [trade.first, trade.second] {
      story.before.machines.get(side.seat)?.build == side.opened
        and after.machines.get(side.seat)?.build == side.build
    }
    none => every at in job_of(number, story) {
      story.steps.get(at) is some(step)
        and story.before.machines.get(step.seat)?.build == step.opened
        and after.machines.get(step.seat)?.build == step.build
    }
  }
}

spec fn taken_from_shop(job: [Size], trips: [Trip], model: Part) -> Int {
  trips.count(it => it.part == model and it.from == :shop and it.to is :step(at) and job.has(at))
}

// Returns the cafe with just this step done, or none if it has to wait for an earlier one.
pub fn record_step(number: Int, story: Story) -> Recorded? {
  claim if result is some(done) { is_as_listed(number, story, done.after) }
  claim if result is some(done) {
    done.after.games == story.before.games
      and done.after.machines.size == story.before.machines.size
      and every seat, machine in story.before.machines {
        opens(number, story, seat) or done.after.machines[seat] == machine
      }
  }

  claim if result is some(done) {
    every seat, machine in story.before.machines {
      done.after.machines[seat].is_same_box_as(machine) and every model: Part {
        done.after.machines[seat].build.count_of(model)
          == machine.build.count_of(model) + listed_gain(number, story, seat, model)
      }
    }
  }

  // In whatever order the steps are done, no part is lost or doubled, and no game is lost. Every
  // machine works, as it does in any Cafe.
  claim if result is some(done) {
    keeps_every_game(story.before, done.after) and every model: Part {
      taken = taken_from_shop(job_of(number, story), story.trips, model)
      done.after.count_of(model) == story.before.count_of(model) + taken
        and done.left_to_buy.count_of(model) == leaving(story.trips, :shop, model) - taken
    }
  }

  job = positions_in(number, story)
  if not givers_to(job, story).is_empty() { return none }
  (bought, left_to_buy) = split_purchases(job, story.trips)
  Recorded { after: try make_changes(changes_in(number, story), bought, story.before), left_to_buy }
}

// Returns the numbers of the earlier steps that hand this one a part, or that open a machine in
// which its change can't be made yet.
pub fn steps_awaited(number: Int, story: Story) -> List<Int> {
  givers = givers_to(positions_in(number, story), story)
  unready = changes_in(number, story)
    .filter(change => change.made_in(story.before) is none)
    .map(change => change.seat)

  var awaited = List<Int>()
  for earlier in 1..number {
    if positions_in(earlier, story).any(at => givers.has(:step(at)))
        or changes_in(earlier, story).any(change => unready.has(change.seat)) {
      awaited.push(earlier)
    }
  }

  awaited
}

// Returns the positions of a job's swaps in the story's `steps`. A trade has none.
fn positions_in(number: Int, story: Story) -> List<Size> {
  claim result == job_of(number, story)

  if number <= story.trades.size { [] } else { story.jobs()[number - story.trades.size - 1] }
}

fn is_in(job: [Size], place: Place) -> Bool { place is :step(at) and job.has(at) }

// Returns the swaps of other jobs that hand this one a part.
fn givers_to(job: [Size], story: Story) -> List<Place> {
  story.trips
    .filter(trip => is_in(job, trip.to) and trip.from is :step(_) and not is_in(job, trip.from))
    .map(trip => trip.from)
}

// Returns the purchases that this job takes from the shop, and then the rest.
fn split_purchases(job: [Size], trips: [Trip]) -> (List<Part>, List<Part>) {
  claim every model: Part {
    result.0.count_of(model) == taken_from_shop(job, trips, model)
      and result.0.count_of(model) + result.1.count_of(model) == leaving(trips, :shop, model)
  }

  var bought = List<Part>(), rest = List<Part>()
  for done, trip in trips {
    invariant every model: Part {
      bought.count_of(model) == taken_from_shop(job, trips[..done], model)
        and bought.count_of(model) + rest.count_of(model) == leaving(trips[..done], :shop, model)
    }

    if trip.from != :shop { continue }
    if is_in(job, trip.to) { bought.push(trip.part) } else { rest.push(trip.part) }
  }

  (bought, rest)
}

fn changes_in(number: Int, story: Story) -> List<Change> {
  claim every change in result { opens(number, story, change.seat) }
  claim every seat: Int, model: Part {
    gain(result, seat, model) == listed_gain(number, story, seat, model)
  }

  if story.trades.get(number - 1) is some(trade) {
    (first, second) = (trade.first, trade.second)
    return [
      Change { seat: first.seat, outs: first.gives, ins: second.gives },
      Change { seat: second.seat, outs: second.gives, ins: first.gives },
    ]
  }

  positions_in(number, story).map(at => change_at(at, story))
}

fn change_at(at: Size, story: Story) -> Change {
  claim story.steps.get(at)?.seat == result.seat
  claim every model: Part {
    result.outs.count_of(model) == leaving(story.trips, :step(at), model)
      and result.ins.count_of(model) == reaching(story.trips, :step(at), model)
  }

  Change {
    seat: story.steps[at].seat,
    outs: story.trips.filter(trip => trip.from == :step(at)).map(trip => trip.part),
    ins: story.trips.filter(trip => trip.to == :step(at)).map(trip => trip.part),
  }
}

// Returns the machine's new build, or none if the change can't be made, or if the machine then
// wouldn't work or would lose a game.
fn Change.made_in(self, cafe: Cafe) -> Build? {
  opened = cafe.machines[@seat].build
  build = try opened.changed(@outs, @ins)
  if not build.works() or seats_gained(opened, build, cafe.games) is none { return none }
  build
}

// All that's bought or taken out goes on the shelf, and all that's put in then comes off it.
fn make_changes(changes: [Change], bought: [Part], before: Cafe) -> Cafe? {
  claim if result is some(room) {
    are_made(changes, before, room) and only_moves_parts(before, bought, room)
  }

  var after = before, owed = List<Part>()
  after.shelve(bought)
  for done, change in changes {
    invariant are_made(changes[..done], before, after)
    invariant only_moves_parts(before, bought + owed, after)

    after.rebuild(change.seat, try change.made_in(after))
    after.shelve(change.outs)
    owed.extend(change.ins)
  }

  if not after.use_up(owed) { return none }
  after
}
