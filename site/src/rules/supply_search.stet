// Finds the exchanges of supplies that save a chain from buying one. They depend on how the room
// ends up, so they're worked out afresh each time that the chain grows.
import ./build { Build, safe_watts }
import ./cafe { Cafe }
import ./parts { Supply }
import ./plan { Plan, Swap }
import ./supplies { Supplies, cheapest_for }

// What one swap's machine draws once it's done.
data Load { seat: Size, watts: Int }

data Loads { at_first: List<Int>, after_swaps: List<Load> }

// The most that a machine draws at any time after this swap.
fn Loads.peak(self, seat: Size, swap: Size) -> Int {
  var peak = @at_first[seat]
  for at, load in @after_swaps {
    if load.seat == seat {
      peak = if at <= swap { load.watts } else { max(peak, load.watts) }
    }
  }

  peak
}

// A machine that could give up its supply, once the swap at `ready` is done.
data Giver { seat: Size, ready: Size }

// A chain whose first few swaps have been given their supplies. `inside` has each machine's.
// `added` has the swap of each giver that's only opened for its supply, with the position of the
// swap that it goes with. `joined` has the position of each swap that's now done with the next.
data Powering {
  supplies: Supplies,
  inside: List<Supply>,
  added: List<(Size, Swap)> = [],
  joined: List<Size> = [],
}

// Powers a plan that has no supplies yet, spending less than `under` on them. Returns none if no
// exchanges allow that.
pub fn with_exchanges(plan: Plan, cafe: Cafe, under: Int) -> Plan? {
  if under == 0 { return none }
  start = Powering { supplies: Supplies(cafe), inside: cafe.machines.map(it => it.build.supply) }
  (try cheapest(start, 0, loads_of(plan.swaps, cafe), under)).added_to(plan)
}

fn loads_of(swaps: [Swap], cafe: Cafe) -> Loads {
  var builds = Map<Size, Build>(), after_swaps = List<Load>()
  for swap in swaps {
    edit opened = builds.get_or_insert(swap.seat, cafe.machines[swap.seat].build)
    _ = swap.fit_in(edit opened)
    after_swaps.push(Load { seat: swap.seat, watts: opened.watts() })
  }

  Loads { at_first: cafe.machines.map(machine => machine.build.watts()), after_swaps }
}

// Powers the swaps from `from` on, for less than `under`. Where two machines need the same giver,
// the first may do better to buy, so every choice is tried.
fn cheapest(take so_far: Powering, from: Size, loads: Loads, under: Int) -> Powering? {
  if so_far.supplies.price() >= under { return none }
  for at in from..loads.after_swaps.size {
    Load { seat, watts } = loads.after_swaps[at]
    if watts <= safe_watts(so_far.inside[seat]) { continue }
    if so_far.supplies.spare_for(watts) is not none {
      so_far.supplies.take_or_buy(at, edit so_far.inside[seat], watts)
      continue
    }

    var best: Powering? = none, limit = under
    for choice in take so_far.choices(at, loads) {
      better = cheapest(choice, at + 1, loads, limit) else continue
      limit = better.supplies.price()
      best = better
    }

    return best
  }

  so_far
}

// Returns each exchange that would power this swap's machine, and then the purchase that would.
fn Powering.choices(self, at: Size, loads: Loads) -> List<Powering> {
  var choices = @givers(at, loads).map(giver => @after_exchange(at, giver, loads)), paid = self
  Load { seat, watts } = loads.after_swaps[at]
  paid.supplies.take_or_buy(at, edit paid.inside[seat], watts)
  choices.push(paid)
  choices
}

// Of the machines that have the same supply and need the same one, only the first is worth trying.
// Those that are ready soonest go first, and then those with the smallest supply that will do.
fn Powering.givers(self, at: Size, loads: Loads) -> List<Giver> {
  taker = loads.after_swaps[at].seat
  (needed, offered) = (loads.peak(taker, at), safe_watts(@inside[taker]))
  var givers = Map<(Size, Supply, Supply), Giver>()
  for seat, supply in @inside {
    if safe_watts(supply) < needed { continue }
    for ready in at..loads.after_swaps.size {
      watts = loads.peak(seat, ready)
      if watts > offered { continue }
      _ = givers.get_or_insert((ready, supply, cheapest_for(watts)), Giver { seat, ready })
      break
    }
  }

  givers.values().sorted_by(giver => (giver.ready, @inside[giver.seat].watts))
}

// A giver may only manage on the smaller supply after a later swap of its own. Every swap up to
// that one is then a single step, so that no machine is closed while it's overloaded.
fn Powering.after_exchange(self, at: Size, giver: Giver, loads: Loads) -> Powering {
  taker = loads.after_swaps[at].seat
  (smaller, larger) = (@inside[taker], @inside[giver.seat])
  var next = self
  next.inside.swap(taker, giver.seat)
  next.supplies.fit(at, larger)
  if giver.ready == at {
    next.added.push((at, Swap { seat: giver.seat, parts: [:supply(smaller)] }))
  } else {
    next.supplies.fit(giver.ready, smaller)
    for joined in at..giver.ready { next.joined.push(joined) }
  }

  next
}

fn Powering.added_to(self, take plan: Plan) -> Plan {
  var powered = @supplies.added_to(plan)
  for at in @joined { powered.swaps[at].is_with_next = true }
  for (at, swap) in reverse @added {
    is_with_next = replace(edit powered.swaps[at].is_with_next, true)
    powered.swaps.insert(at + 1, Swap { ..swap, is_with_next })
  }

  powered
}
