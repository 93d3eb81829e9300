// The part of a plan's check that keeps the owner from paying for a power supply he doesn't need.
// It goes by how the room ends up, so no order of swaps can excuse one.
import ./build { Build, can_power }
import ./cafe { Cafe }
import ./parts { Part, Supply }
import ./plan { Plan }

part proofs/power

pub spec fn wastes_no_supply(before: Cafe, plan: Plan, after: Cafe) -> Bool {
  if after.machines.size != before.machines.size { return false }
  purchases = plan.purchases
  each_change_is_needed = every seat, machine in before.machines {
    is_right_supply(machine.build, after.machines[seat].build, purchases, after.shelf)
      or (plan.may_exchange_supplies and gives_or_takes(seat, before, after))
  }

  each_purchase_is_used = every bought: Supply {
    if purchases.has(:supply(bought)) {
      not after.shelf.has(:supply(bought)) and any seat in 0..before.machines.size {
        after.machines[seat].build.supply == bought
          and not can_power(before.machines[seat].build.supply, after.machines[seat].build)
      }
    }
  }

  each_change_is_needed
    and if plan.may_exchange_supplies {
      buys_as_last_resort(before, purchases, after)
    } else {
      each_purchase_is_used
    }
}

// A supply that's exchanged may be the twin of one that's bought, so this goes by their numbers.
spec fn buys_as_last_resort(before: Cafe, purchases: [Part], after: Cafe) -> Bool {
  every bought: Supply {
    purchases.count_of(:supply(bought))
      <= range_list(0, before.machines.size).count(seat => has_to_buy(bought, seat, before, after))
  }
}

// A machine keeps its supply if that will do. It only gets one that's bought if no cheaper one
// would do, and nor would any that's left on the shelf.
spec fn is_right_supply(before: Build, after: Build, purchases: [Part], shelf: [Part]) -> Bool {
  if after.supply == before.supply { return true }
  not can_power(before.supply, after) and every other: Supply {
    if purchases.has(:supply(after.supply)) and can_power(other, after) {
      other.price >= after.supply.price and not shelf.has(:supply(other))
    }
  }
}

spec fn gives_or_takes(seat: Int, before: Cafe, after: Cafe) -> Bool {
  any other in 0..before.machines.size {
    gives_up_supply(seat, other, before, after) or gives_up_supply(other, seat, before, after)
  }
}

// The giver ends up with a smaller supply, and the taker, whose own won't do, with the giver's.
spec fn gives_up_supply(giver: Int, taker: Int, before: Cafe, after: Cafe) -> Bool {
  seats = min(before.machines.size, after.machines.size)
  if not (0 <= giver < seats and 0 <= taker < seats) { return false }
  (given, taken) = (before.machines[giver].build.supply, after.machines[taker].build)
  after.machines[giver].build.supply.watts < given.watts
    and taken.supply == given
    and not can_power(before.machines[taker].build.supply, taken)
}

// The machine ends up with this supply, since its own won't do, and nor will a cheaper one, one
// that's left on the shelf, or that of any machine which could manage on its own.
spec fn has_to_buy(bought: Supply, seat: Int, before: Cafe, after: Cafe) -> Bool {
  if not 0 <= seat < min(before.machines.size, after.machines.size) { return false }
  (own, build) = (before.machines[seat].build.supply, after.machines[seat].build)
  build.supply == bought
    and not can_power(own, build)
    and (every other: Supply {
      if can_power(other, build) {
        other.price >= bought.price and not after.shelf.has(:supply(other))
      }
    })
    and every other in after.machines {
      not (can_power(other.build.supply, build) and can_power(own, other.build))
    }
}

pub fn wastes_a_supply(before: Cafe, plan: Plan, after: Cafe) -> Bool {
  proved require after.machines.size == before.machines.size
  proved require every model: Part {
    after.count_of(model) == before.count_of(model) + plan.purchases.count_of(model)
  }

  claim result == not wastes_no_supply(before, plan, after)

  purchases = plan.purchases
  for seat, machine in before.machines {
    invariant every earlier in 0..seat {
      is_right_supply(
        before.machines[earlier].build,
        after.machines[earlier].build,
        purchases,
        after.shelf,
      ) or (plan.may_exchange_supplies and gives_or_takes(earlier, before, after))
    }

    if is_wasteful(machine.build, after.machines[seat].build, purchases, after.shelf)
        and not (plan.may_exchange_supplies and is_in_an_exchange(seat, before, after)) {
      return true
    }
  }

  if plan.may_exchange_supplies { return buys_too_many(before, purchases, after) }
  proof bought_supplies_go_somewhere(before, purchases, after)
  Supply.all.any(supply => purchases.has(:supply(supply)) and after.shelf.has(:supply(supply)))
}

fn buys_too_many(before: Cafe, purchases: [Part], after: Cafe) -> Bool {
  proved require after.machines.size == before.machines.size
  claim result == not buys_as_last_resort(before, purchases, after)

  for supply in Supply.all {
    if purchases.count(part => part == :supply(supply)) > buyers_of(supply, before, after) {
      return true
    }
  }

  false
}

fn is_in_an_exchange(seat: Size, before: Cafe, after: Cafe) -> Bool {
  proved require seat < before.machines.size == after.machines.size
  claim result == gives_or_takes(seat, before, after)

  for other in 0..before.machines.size {
    for (giver, taker) in [(Int(seat), other), (other, Int(seat))] {
      (given, taken) = (before.machines[giver].build.supply, after.machines[taker].build)
      if after.machines[giver].build.supply.watts < given.watts
          and taken.supply == given
          and not taken.can_run_on(before.machines[taker].build.supply) {
        return true
      }
    }
  }

  false
}

fn buyers_of(supply: Supply, before: Cafe, after: Cafe) -> Int {
  proved require after.machines.size == before.machines.size
  claim result
    == range_list(0, before.machines.size).count(seat => has_to_buy(supply, seat, before, after))

  var buyers = 0
  for seat, machine in before.machines {
    (own, build) = (machine.build.supply, after.machines[seat].build)
    if build.supply == supply
        and not build.can_run_on(own)
        and not has_cheaper_choice(build, after.shelf)
        and not after.machines.any(
          it => build.can_run_on(it.build.supply) and it.build.can_run_on(own)
        ) {
      buyers += 1
    }
  }

  buyers
}

fn has_cheaper_choice(build: Build, shelf: [Part]) -> Bool {
  Supply.all.any(
    other => build.can_run_on(other)
      and (other.price < build.supply.price or shelf.has(:supply(other)))
  )
}

fn is_wasteful(before: Build, after: Build, purchases: [Part], shelf: [Part]) -> Bool {
  claim result == not is_right_supply(before, after, purchases, shelf)

  if after.supply == before.supply { return false }
  if after.can_run_on(before.supply) { return true }
  purchases.has(:supply(after.supply)) and has_cheaper_choice(after, shelf)
}
