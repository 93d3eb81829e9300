// A plan is any trades, and then a shopping list and the chain of swaps that follows it. The search
// may propose any plan, since only those that pass `carry_out` are shown or saved.
import ./build { Build, is_complete_and_compatible }
import ./cafe { Cafe }
import ./game { can_play }
import ./parts { Part, Stick }
import ./power { wastes_a_supply, wastes_no_supply }
import ./refit {
  Refit, any_takes_back, are_together, are_whole_steps, ins, outs, take_nothing_back,
}
import ./trade { Trade, make_trades, trades_lead_to }

// One machine is opened, and these parts go in. The first of them takes the place of the first of
// `sticks_out`, if there's one, and so on. Machines that need each other's parts are opened
// together.
pub data Swap {
  seat: Size,
  parts: List<Part>,
  sticks_out: List<Stick> = [],
  is_with_next: Bool = false,
}

// Puts the parts in, whether or not they fit, and returns those that come out.
pub fn Swap.fit_in(self, edit build: Build) -> List<Part> {
  var displaced = List<Part>()
  for at, part in @parts {
    if build.install(part, stick_out: @sticks_out.get(at)) is some(it) { displaced.push(it) }
  }

  displaced
}

pub data Plan {
  trades: List<Trade> = [],
  purchases: List<Part>,
  swaps: List<Swap>,
  may_exchange_supplies: Bool = false,
}

pub fn Plan.price(self) -> Int { @purchases.sum(part => part.price()) }

// A power supply is in the price, but isn't one of the parts that the owner set out to buy.
pub fn Plan.main_purchases(self) -> List<Part> { @purchases.filter(part => part is not :supply(_)) }

pub fn Plan.has_chain(self) -> Bool { not @purchases.is_empty() or not @swaps.is_empty() }

pub fn Plan.parts_moved(self) -> Int { @swaps.sum(swap => swap.parts.size) }

pub fn Plan.memory_taken_out(self) -> Int {
  @swaps.sum(swap => swap.sticks_out.sum(stick => stick.gb))
}

// The rules that a plan has to keep. `traded` is the cafe as its trades leave it. Each trade
// answers for its own supplies, so the chain's are judged from there.
pub spec fn keeps_the_rules(plan: Plan, before: Cafe, traded: Cafe, after: Cafe) -> Bool {
  (every machine in after.machines { is_complete_and_compatible(machine.build) })
    and trades_lead_to(traded, plan.trades, before)
    and only_moves_parts(before, plan.purchases, after)
    and keeps_every_game(before, after)
    and keeps_every_game(traded, after)
    and wastes_no_supply(traded, plan, after)
}

pub spec fn only_moves_parts(before: Cafe, purchases: [Part], after: Cafe) -> Bool {
  // No part is lost or is in two places, and none appears that wasn't bought, not even a supply.
  parts_add_up = every model: Part {
    after.count_of(model) == before.count_of(model) + purchases.count_of(model)
  }

  boxes_stay_put = after.machines.size == before.machines.size
    and every seat, machine in before.machines { after.machines[seat].is_same_box_as(machine) }

  parts_add_up and boxes_stay_put and after.games == before.games
}

pub spec fn keeps_every_game(before: Cafe, after: Cafe) -> Bool {
  every seat, machine in before.machines {
    every game in before.games {
      if can_play(machine.build, game.needs) {
        seat < after.machines.size and can_play(after.machines[seat].build, game.needs)
      }
    }
  }
}

// The machine at a seat, once these refits are done.
pub spec fn build_after(refits: [Refit], seat: Int, first: Build) -> Build {
  last = refits.last() else return first
  if last.change.seat == seat {
    last.change.build
  } else {
    build_after(refits[..refits.size - 1], seat, first)
  }
}

// How many more of a model are outside the machines, once these refits are done.
pub spec fn freed(refits: [Refit], model: Part) -> Int {
  refits.sum(refit => outs(refit.exchanges, model) - ins(refit.exchanges, model))
}

// Each refit makes its swap in the machine as the earlier ones left it, with parts that are at hand
// once its step has taken everything out.
pub spec fn are_in_turn(refits: [Refit], plan: Plan, before: Cafe) -> Bool {
  every at, refit in refits {
    at < plan.swaps.size
      and refit.change.seat == plan.swaps[at].seat
      and refit.is_with_next == plan.swaps[at].is_with_next
      and refit.change.seat < before.machines.size
      and refit.change.opened
        == build_after(refits[..at], refit.change.seat, before.machines[refit.change.seat].build)
      and every model: Part {
        ins(refit.exchanges, model) == plan.swaps[at].parts.count_of(model)
          and (refit.is_with_next
            or before.shelf.count_of(model)
                + plan.purchases.count_of(model)
                + freed(refits[..at + 1], model)
              >= 0)
      }
  }
}

pub spec fn lead_to(after: Cafe, refits: [Refit], purchases: [Part], before: Cafe) -> Bool {
  after.machines.size == before.machines.size
    and (every seat, machine in before.machines {
      after.machines[seat].build == build_after(refits, seat, machine.build)
    })
    and every model: Part {
      after.shelf.count_of(model)
        == before.shelf.count_of(model) + purchases.count_of(model) + freed(refits, model)
    }
}

pub data Outcome { traded: Cafe, after: Cafe, refits: List<Refit> }

// Returns the cafe as the plan would leave it and the refits that lead there, or none if the plan
// breaks a rule.
pub fn Plan.carry_out(self, before: Cafe) -> Outcome? {
  claim if result is some(it) { keeps_the_rules(self, before, it.traded, it.after) }
  claim if result is some(it) { make_trades(@trades, before) == it.traded }
  claim if result is some(it) {
    it.refits.size == @swaps.size
      and are_whole_steps(it.refits)
      and are_in_turn(it.refits, self, it.traded)
      and lead_to(it.after, it.refits, @purchases, it.traded)
  }

  claim if result is some(it) { take_nothing_back(it.refits) }
  claim if result is some(it) and not @may_exchange_supplies {
    every refit in it.refits { not refit.is_with_next }
  }

  if not @may_exchange_supplies and @swaps.any(swap => swap.is_with_next) { return none }
  traded = try make_trades(@trades, before)
  (after, refits) = try @make_swaps(traded)
  if any_takes_back(refits) { return none }
  if loses_a_game(traded, after) or wastes_a_supply(traded, self, after) { return none }
  Outcome { traded, after, refits }
}

fn Plan.make_swaps(self, before: Cafe) -> (Cafe, List<Refit>)? {
  claim if result is some((room, made)) {
    only_moves_parts(before, @purchases, room)
      and made.size == @swaps.size
      and are_whole_steps(made)
      and are_in_turn(made, self, before)
      and lead_to(room, made, @purchases, before)
  }

  // The step that's under way began with the refit at `start`, and has put in the parts that are
  // owed.
  var after = before, refits = List<Refit>(), start = 0, owed = List<Part>()
  after.shelve(@purchases)
  for done, swap in @swaps {
    invariant refits.size == done and only_moves_parts(before, @purchases + owed, after)
    invariant are_in_turn(refits, self, before)
    invariant lead_to(after, refits, @purchases + owed, before)
    invariant are_together(refits, start, done) and (start < done or owed.is_empty())
    invariant start == 0 or not refits[start - 1].is_with_next
    invariant every at, refit in refits {
      every earlier in 0..at {
        if are_together(refits, earlier, at) { refits[earlier].change.seat != refit.change.seat }
      }
    }

    if refits[start..].any(refit => refit.change.seat == swap.seat) { return none }
    refits.push(try after.refit(swap))
    owed.extend(swap.parts)
    if swap.is_with_next { continue }
    if not after.use_up(owed) { return none }
    owed.clear()
    start = done + 1
  }

  if start < refits.size { return none }
  (after, refits)
}

fn loses_a_game(before: Cafe, after: Cafe) -> Bool {
  proved require after.machines.size == before.machines.size
  claim result == not keeps_every_game(before, after)

  for seat, machine in before.machines {
    build = after.machines[seat].build
    if before.games.any(
      game => game.needs.are_met_by(machine.build) and not game.needs.are_met_by(build)
    ) {
      return true
    }
  }

  false
}
