// The record of one swap. A plan's check makes these, and the owner is shown the very same ones.
import ./build { Build }
import ./change { Change, try_change }
import ./parts { Part }
import ./plan { Swap }

pub data Exchange { put_in: Part, taken_out: Part? }

// Refits that are done together make one step, in which all their parts come out before any goes
// in.
pub type Refit {
  pub readonly change: Change,
  pub readonly exchanges: List<Exchange>,
  pub readonly is_with_next: Bool,
}
  claim every model: Part {
    @change.build.count_of(model)
      == @change.opened.count_of(model) - outs(@exchanges, model) + ins(@exchanges, model)
  }
  // So all that comes out can be taken out first, as the owner is told to.
  claim every model: Part { ins(@exchanges, model) == 0 or outs(@exchanges, model) == 0 }

pub spec fn ins(exchanges: [Exchange], model: Part) -> Int {
  exchanges.count(it => it.put_in == model)
}

pub spec fn outs(exchanges: [Exchange], model: Part) -> Int {
  exchanges.count(it => it.taken_out == model)
}

// Whether the refits from `first` to `last` are all in one step.
pub spec fn are_together(refits: [Refit], first: Int, last: Int) -> Bool {
  0 <= first <= last <= refits.size and every at in first..last { refits[at].is_with_next }
}

// Every step ends, and none opens a machine twice.
pub spec fn are_whole_steps(refits: [Refit]) -> Bool {
  every at, refit in refits {
    (at + 1 < refits.size or not refit.is_with_next) and every earlier in 0..at {
      if are_together(refits, earlier, at) { refits[earlier].change.seat != refit.change.seat }
    }
  }
}

// No machine gets back a model of part that an earlier refit took out of it.
pub spec fn take_nothing_back(refits: [Refit]) -> Bool {
  every at, refit in refits {
    every earlier in 0..at {
      refits[earlier].change.seat != refit.change.seat or every model: Part {
        outs(refits[earlier].exchanges, model) == 0 or ins(refit.exchanges, model) == 0
      }
    }
  }
}

pub fn any_takes_back(refits: [Refit]) -> Bool {
  claim result == not take_nothing_back(refits)

  for at, refit in refits {
    if refits[..at].any(earlier => refit.takes_back_from(earlier)) { return true }
  }

  false
}

fn Refit.takes_back_from(self, earlier: Refit) -> Bool {
  claim result
    == (@change.seat == earlier.change.seat and any model: Part {
      outs(earlier.exchanges, model) > 0 and ins(@exchanges, model) > 0
    })

  @change.seat == earlier.change.seat
    and @exchanges.any(exchange => earlier.exchanges.any(it => it.taken_out == exchange.put_in))
}

// Returns none if the machine wouldn't work, or if one model of part would both go in and come out.
pub fn try_swap(swap: Swap, opened: Build) -> Refit? {
  claim if result is some(refit) {
    refit.change.seat == swap.seat
      and refit.change.opened == opened
      and refit.is_with_next == swap.is_with_next
      and every model: Part { ins(refit.exchanges, model) == swap.parts.count_of(model) }
  }

  (parts, sticks_out) = (swap.parts, swap.sticks_out)
  var build = opened, exchanges = List<Exchange>()
  for done, part in parts {
    invariant build.board == opened.board and build.case == opened.case
    invariant every model: Part {
      ins(exchanges, model) == parts[..done].count_of(model)
        and build.count_of(model)
          == opened.count_of(model) - outs(exchanges, model) + ins(exchanges, model)
    }

    taken_out = build.install(part, stick_out: sticks_out.get(done))
    exchanges.push(Exchange { put_in: part, taken_out })
  }

  if exchanges.any(it => it.taken_out is some(part) and parts.has(part)) { return none }
  change = try try_change(swap.seat, opened, build)
  Refit { change, exchanges, is_with_next: swap.is_with_next }
}
