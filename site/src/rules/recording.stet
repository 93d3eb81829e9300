// Records one step of a plan, perhaps ahead of its turn.
import ./cafe { Cafe }
import ./change { Change }
import ./parts { Part }
import ./plan { keeps_every_game, only_moves_parts }
import ./step { Step, steps_of }
import ./story { Story, Trip, leaving }

part proofs/recording

pub data Recorded { after: Cafe, left_to_buy: List<Part> }

spec fn taken_from_shop(step: Step, trips: [Trip], model: Part) -> Int {
  trips.count(
    it => it.part == model and it.from == :shop and it.to is :refit(at) and step.refits.has(at)
  )
}

// Returns the cafe with just this step done, or none if it has to wait for an earlier one.
pub fn record_step(step: Step, story: Story) -> Recorded? {
  // Each machine that the step opens was as the plan has it then, and is left as the plan has it.
  // The watts and the new games that the step lists are worked out from those two builds.
  claim if result is some(done) {
    every change in step.changes {
      story.before.machines.get(change.seat)?.build == change.opened
        and done.after.machines.get(change.seat)?.build == change.build
    }
  }

  claim if result is some(done) {
    done.after.games == story.before.games
      and done.after.machines.size == story.before.machines.size
      and every seat, machine in story.before.machines {
        (any change in step.changes { change.seat == seat }) or done.after.machines[seat] == machine
      }
  }

  claim if result is some(done) {
    every seat, machine in story.before.machines {
      done.after.machines[seat].is_same_box_as(machine)
    }
  }

  // In whatever order the steps are done, no part is lost or doubled, and no game is lost. Every
  // machine works, as it does in any Cafe.
  claim if result is some(done) {
    keeps_every_game(story.before, done.after) and every model: Part {
      taken = taken_from_shop(step, story.trips, model)
      done.after.count_of(model) == story.before.count_of(model) + taken
        and done.left_to_buy.count_of(model) == leaving(story.trips, :shop, model) - taken
    }
  }

  if not steps_awaited(step, story).is_empty() { return none }
  (bought, left_to_buy) = split_purchases(step, story.trips)
  Recorded { after: try make_changes(step.changes, bought, story.before), left_to_buy }
}

// Returns the numbers of the earlier steps that open one of this one's machines, or hand it a part.
pub fn steps_awaited(step: Step, story: Story) -> List<Int> {
  givers = story.trips.filter(trip => step.includes(trip.to)).map(trip => trip.from)
  var awaited = List<Int>()
  for earlier in steps_of(story) {
    if earlier.number == step.number { break }
    if step.changes.any(change => earlier.opens(change.seat))
        or givers.any(giver => earlier.includes(giver)) {
      awaited.push(earlier.number)
    }
  }

  awaited
}

// Returns the purchases that this step takes from the shop, and then the rest.
fn split_purchases(step: Step, trips: [Trip]) -> (List<Part>, List<Part>) {
  claim every model: Part {
    result.0.count_of(model) == taken_from_shop(step, trips, model)
      and result.0.count_of(model) + result.1.count_of(model) == leaving(trips, :shop, model)
  }

  var bought = List<Part>(), rest = List<Part>()
  for done, trip in trips {
    invariant every model: Part {
      bought.count_of(model) == taken_from_shop(step, trips[..done], model)
        and bought.count_of(model) + rest.count_of(model) == leaving(trips[..done], :shop, model)
    }

    if trip.from != :shop { continue }
    if step.includes(trip.to) { bought.push(trip.part) } else { rest.push(trip.part) }
  }

  (bought, rest)
}

// All that's bought or taken out goes on the shelf, and all that's put in then comes off it. It's
// none if a machine isn't as its change expects, or would lose a game.
fn make_changes(changes: [Change], bought: [Part], before: Cafe) -> Cafe? {
  claim if result is some(room) {
    are_made(changes, before, room) and only_moves_parts(before, bought, room)
  }

  var after = before, owed = List<Part>()
  after.shelve(bought)
  for done, change in changes {
    invariant are_made(changes[..done], before, after)
    invariant only_moves_parts(before, bought + owed, after)

    if changes[..done].any(it => it.seat == change.seat) { return none }
    if before.machines[change.seat].build != change.opened { return none }
    if change.seats_gained(before.games) is none { return none }
    after.rebuild(change.seat, change.build)
    after.shelve(change.parts_out())
    owed.extend(change.parts_in())
  }

  if not after.use_up(owed) { return none }
  after
}
