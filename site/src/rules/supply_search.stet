// Finds the exchanges of supplies that save a chain from buying one. They depend on how the room
// ends up, so they're worked out afresh each time that the chain grows.
import ./build { Build, safe_watts }
import ./cafe { Cafe }
import ./parts { Supply }
import ./plan { Plan, Swap }

// What one swap's machine draws once it's done.
data Load { seat: Size, watts: Int }

data Loads { at_first: List<Int>, after_swaps: List<Load> }

// The most that a machine draws at any time after this swap.
fn Loads.peak(self, seat: Size, swap: Size) -> Int {
  var peak = @at_first[seat]
  for at, load in @after_swaps {
    if load.seat == seat {
      peak = if at <= swap { load.watts } else { max(peak, load.watts) }
    }
  }

  peak
}

// A machine that could give up its supply, once the swap at `ready` is done.
data Giver { seat: Size, ready: Size }

// A chain whose first few swaps have been given their supplies. `added` has the swap of each giver
// that's only opened for its supply, with the position of the swap that it goes with.
data Powering {
  plan: Plan,
  added: List<(Size, Swap)> = [],
  supplies: List<Supply>,
  spares: List<Supply>,
}

// Returns the same chain for less, or none if no exchange lowers its price.
pub fn with_exchanges(plan: Plan, cafe: Cafe) -> Plan? {
  if not plan.purchases.any(part => part is :supply(_)) { return none }
  swaps =
    plan.swaps.map(it => Swap { ..it, parts: it.parts.filter(part => part is not :supply(_)) })
  start = Powering {
    plan: Plan { ..plan, purchases: plan.main_purchases(), swaps },
    supplies: cafe.machines.map(machine => machine.build.supply),
    spares: cafe.shelf.filter_map(part => if part is :supply(supply) { supply } else { none }),
  }

  (try cheapest(start, 0, loads_of(swaps, cafe), plan.price())).finish()
}

fn loads_of(swaps: [Swap], cafe: Cafe) -> Loads {
  var builds = Map<Size, Build>(), after_swaps = List<Load>()
  for swap in swaps {
    edit opened = builds.get_or_insert(swap.seat, cafe.machines[swap.seat].build)
    for at, part in swap.parts { _ = opened.install(part, stick_out: swap.sticks_out.get(at)) }
    after_swaps.push(Load { seat: swap.seat, watts: opened.watts() })
  }

  Loads { at_first: cafe.machines.map(machine => machine.build.watts()), after_swaps }
}

// Powers the swaps from `from` on, for less than `under`. Where two machines need the same giver,
// the first may do better to buy, so every choice is tried.
fn cheapest(take so_far: Powering, from: Size, loads: Loads, under: Int) -> Powering? {
  if so_far.plan.price() >= under { return none }
  for at in from..loads.after_swaps.size {
    Load { seat, watts } = loads.after_swaps[at]
    if watts <= safe_watts(so_far.supplies[seat]) { continue }
    if smallest_for(watts, so_far.spares) is some(spare) {
      so_far.spares.remove(so_far.spares.find(spare) else panic("it wasn't spare"))
      so_far.spares.push(so_far.put_in(at, spare))
      continue
    }

    var best: Powering? = none, limit = under
    for choice in take so_far.choices(at, loads) {
      better = cheapest(choice, at + 1, loads, limit) else continue
      limit = better.plan.price()
      best = better
    }

    return best
  }

  so_far
}

fn smallest_for(watts: Int, supplies: [Supply]) -> Supply? {
  supplies.filter(it => watts <= safe_watts(it)).min_by(it => it.watts)
}

// Gives a swap's machine this supply, and returns the one that it had.
fn Powering.put_in(edit self, at: Size, supply: Supply) -> Supply {
  @plan.swaps[at].parts.push(:supply(supply))
  replace(edit @supplies[@plan.swaps[at].seat], supply)
}

// Returns each exchange that would power this swap's machine, and then the purchase that would.
fn Powering.choices(self, at: Size, loads: Loads) -> List<Powering> {
  var choices = @givers(at, loads).map(giver => @after_exchange(at, giver)), paid = self
  supply = smallest_for(loads.after_swaps[at].watts, Supply.all) else panic("no supply will do")
  paid.plan.purchases.push(:supply(supply))
  paid.spares.push(paid.put_in(at, supply))
  choices.push(paid)
  choices
}

// Of the machines that have the same supply and need the same one, only the first is worth trying.
// Those that are ready soonest go first, and then those with the smallest supply that will do.
fn Powering.givers(self, at: Size, loads: Loads) -> List<Giver> {
  taker = loads.after_swaps[at].seat
  (needed, offered) = (loads.peak(taker, at), safe_watts(@supplies[taker]))
  var givers = Map<(Size, Supply, Supply?), Giver>()
  for seat, supply in @supplies {
    if safe_watts(supply) < needed { continue }
    for ready in at..loads.after_swaps.size {
      watts = loads.peak(seat, ready)
      if watts > offered { continue }
      _ = givers.get_or_insert((ready, supply, smallest_for(watts, Supply.all)), Giver {
        seat,
        ready,
      })

      break
    }
  }

  givers.values().sorted_by(giver => (giver.ready, @supplies[giver.seat].watts))
}

// A giver may only manage on the smaller supply after a later swap of its own. Every swap up to
// that one is then a single step, so that no machine is closed while it's overloaded.
fn Powering.after_exchange(self, at: Size, giver: Giver) -> Powering {
  var next = self
  smaller = next.put_in(at, @supplies[giver.seat])
  if giver.ready == at {
    next.supplies[giver.seat] = smaller
    next.added.push((at, Swap { seat: giver.seat, parts: [:supply(smaller)] }))
  } else {
    _ = next.put_in(giver.ready, smaller)
    for joined in at..giver.ready { next.plan.swaps[joined].is_with_next = true }
  }

  next
}

fn Powering.finish(take self) -> Plan {
  for (at, swap) in reverse @added {
    is_with_next = replace(edit @plan.swaps[at].is_with_next, true)
    @plan.swaps.insert(at + 1, Swap { ..swap, is_with_next })
  }

  @plan
}
