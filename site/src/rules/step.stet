// The numbered steps of a plan, which the owner reads and can record one at a time. The trades come
// first, and the chain is numbered on from them. No other file works out a step's number.
import ./change { Change }
import ./refit { Refit, are_whole_steps }
import ./story { Place, Story }

// There's a change for each machine that the step opens. In the chain, `refits` has the position of
// each among the story's refits, which is how its trips know it. A trade has no refits.
pub data Step { key number: Int, changes: List<Change>, refits: List<Size> }

pub fn Step.is_trade(self) -> Bool { @refits.is_empty() }

pub fn Step.opens(self, seat: Size) -> Bool { @changes.any(change => change.seat == seat) }

pub fn Step.includes(self, place: Place) -> Bool { place is :refit(at) and @refits.has(at) }

// These refits are done together, and the step has just their changes.
spec fn is_in_chain(step: Step, refits: [Refit]) -> Bool {
  step.refits.size > 0 and step.changes.size == step.refits.size and every i, at in step.refits {
    at < refits.size
      and refits[at].is_with_next == (i + 1 < step.refits.size)
      and step.changes[i] == refits[at].change
  }
}

spec fn are_numbered(steps: [Step], story: Story) -> Bool {
  every at, step in steps {
    step.number == at + 1 and match story.trades.get(at) {
      some(trade) => step.changes == [trade.first, trade.second] and step.refits.is_empty()
      none => is_in_chain(step, story.refits)
    }
  }
}

pub fn steps_of(story: Story) -> List<Step> {
  claim result.size >= story.trades.size and are_numbered(result, story)
  claim if are_whole_steps(story.refits) {
    result.flat_map(step => step.refits) == range_list(0, story.refits.size)
  }

  var steps = List<Step>()
  for done, trade in story.trades {
    invariant steps.size == done and are_numbered(steps, story)
    invariant steps.flat_map(step => step.refits).is_empty()

    steps.push(Step { number: steps.size + 1, changes: trade.changes(), refits: [] })
  }

  var together = List<Size>()
  for at, refit in story.refits {
    invariant steps.size >= story.trades.size and are_numbered(steps, story)
    invariant steps.flat_map(step => step.refits) + together == range_list(0, at)
    invariant every position in together { position < at and story.refits[position].is_with_next }

    together.push(at)
    if refit.is_with_next { continue }
    changes = together.map(position => story.refits[position].change)
    steps.push(Step { number: steps.size + 1, changes, refits: replace(edit together, []) })
  }

  steps
}

// Returns the seat of each machine that these steps open, in the order that they first do.
pub fn seats_opened_by(steps: [Step]) -> List<Size> {
  var seats = List<Size>()
  for step in steps {
    for change in step.changes {
      if not seats.has(change.seat) { seats.push(change.seat) }
    }
  }

  seats
}
