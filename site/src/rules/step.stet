// The record of one swap. A plan's check makes these, and the owner is shown the very same ones.
import ./build { Build, is_complete_and_compatible }
import ./parts { Part }
import ./plan { Swap }

pub data Exchange { put_in: Part, taken_out: Part? }

// `opened` is the machine as this step finds it, and `build` as it leaves it. Steps that are done
// together make one job, in which all their parts come out before any goes in.
pub type Step {
  pub readonly seat: Size,
  pub readonly opened: Build,
  pub readonly build: Build,
  pub readonly exchanges: List<Exchange>,
  pub readonly is_with_next: Bool,
}
  claim is_complete_and_compatible(@build)
  claim @build.board == @opened.board and @build.case == @opened.case
  claim every model: Part {
    @build.count_of(model)
      == @opened.count_of(model) - outs(@exchanges, model) + ins(@exchanges, model)
  }
  // So all that comes out can be taken out first, as the owner is told to.
  claim every model: Part { ins(@exchanges, model) == 0 or outs(@exchanges, model) == 0 }

pub spec fn ins(exchanges: [Exchange], model: Part) -> Int {
  exchanges.count(it => it.put_in == model)
}

pub spec fn outs(exchanges: [Exchange], model: Part) -> Int {
  exchanges.count(it => it.taken_out == model)
}

// Whether the steps from `first` to `last` are all in one job.
pub spec fn are_together(steps: [Step], first: Int, last: Int) -> Bool {
  0 <= first <= last <= steps.size and every at in first..last { steps[at].is_with_next }
}

// Every job ends, and none opens a machine twice.
pub spec fn are_whole_jobs(steps: [Step]) -> Bool {
  every at, step in steps {
    (at + 1 < steps.size or not step.is_with_next) and every earlier in 0..at {
      if are_together(steps, earlier, at) { steps[earlier].seat != step.seat }
    }
  }
}

// No machine gets back a model of part that an earlier step took out of it.
pub spec fn take_nothing_back(steps: [Step]) -> Bool {
  every at, step in steps {
    every earlier in 0..at {
      steps[earlier].seat != step.seat or every model: Part {
        outs(steps[earlier].exchanges, model) == 0 or ins(step.exchanges, model) == 0
      }
    }
  }
}

pub fn any_takes_back(steps: [Step]) -> Bool {
  claim result == not take_nothing_back(steps)

  for at, step in steps {
    if steps[..at].any(earlier => step.takes_back_from(earlier)) { return true }
  }

  false
}

fn Step.takes_back_from(self, earlier: Step) -> Bool {
  claim result
    == (@seat == earlier.seat and any model: Part {
      outs(earlier.exchanges, model) > 0 and ins(@exchanges, model) > 0
    })

  @seat == earlier.seat
    and @exchanges.any(exchange => earlier.exchanges.any(it => it.taken_out == exchange.put_in))
}

// Returns none if the machine wouldn't work, or if one model of part would both go in and come out.
pub fn try_swap(swap: Swap, opened: Build) -> Step? {
  claim if result is some(step) {
    step.seat == swap.seat
      and step.opened == opened
      and step.is_with_next == swap.is_with_next
      and every model: Part { ins(step.exchanges, model) == swap.parts.count_of(model) }
  }

  (parts, sticks_out) = (swap.parts, swap.sticks_out)
  var build = opened, exchanges = List<Exchange>()
  for done, part in parts {
    invariant build.board == opened.board and build.case == opened.case
    invariant every model: Part {
      ins(exchanges, model) == parts[..done].count_of(model)
        and build.count_of(model)
          == opened.count_of(model) - outs(exchanges, model) + ins(exchanges, model)
    }

    taken_out = build.install(part, stick_out: sticks_out.get(done))
    exchanges.push(Exchange { put_in: part, taken_out })
  }

  if exchanges.any(it => it.taken_out is some(part) and parts.has(part)) { return none }
  if not build.works() { return none }
  Step { seat: swap.seat, opened, build, exchanges, is_with_next: swap.is_with_next }
}
