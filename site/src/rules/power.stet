// The part of a plan's check that keeps the owner from paying for a power supply he doesn't need.
// It goes by how the room ends up, so no order of swaps can excuse one.
import ./build { Build, can_power }
import ./cafe { Cafe, Machine }
import ./parts { Part, Supply }

part proofs/power

pub spec fn wastes_no_supply(before: Cafe, purchases: [Part], after: Cafe) -> Bool {
  if after.machines.size != before.machines.size { return false }
  each_change_is_needed = every seat, machine in before.machines {
    is_right_supply(machine.build, after.machines[seat].build, purchases, after.shelf)
  }

  each_purchase_is_used = every bought: Supply {
    if purchases.has(:supply(bought)) {
      not after.shelf.has(:supply(bought)) and any seat in 0..before.machines.size {
        after.machines[seat].build.supply == bought
          and not can_power(before.machines[seat].build.supply, after.machines[seat].build)
      }
    }
  }

  each_change_is_needed and each_purchase_is_used
}

// A machine keeps its supply if that will do. It only gets one that's bought if no cheaper one
// would do, and nor would any that's left on the shelf.
spec fn is_right_supply(before: Build, after: Build, purchases: [Part], shelf: [Part]) -> Bool {
  if after.supply == before.supply { return true }
  not can_power(before.supply, after) and every other: Supply {
    if purchases.has(:supply(after.supply)) and can_power(other, after) {
      other.price >= after.supply.price and not shelf.has(:supply(other))
    }
  }
}

pub fn wastes_a_supply(before: Cafe, purchases: [Part], after: Cafe) -> Bool {
  proved require after.machines.size == before.machines.size
  proved require every model: Part {
    after.count_of(model) == before.count_of(model) + purchases.count_of(model)
  }

  claim result == not wastes_no_supply(before, purchases, after)

  for seat, machine in before.machines {
    if is_wasteful(machine.build, after.machines[seat].build, purchases, after.shelf) {
      return true
    }
  }

  proof bought_supplies_go_somewhere(before, purchases, after)
  Supply.all.any(supply => purchases.has(:supply(supply)) and after.shelf.has(:supply(supply)))
}

fn is_wasteful(before: Build, after: Build, purchases: [Part], shelf: [Part]) -> Bool {
  claim result == not is_right_supply(before, after, purchases, shelf)

  if after.supply == before.supply { return false }
  if after.can_run_on(before.supply) { return true }
  purchases.has(:supply(after.supply))
    and Supply.all.any(
      other => after.can_run_on(other)
        and (other.price < after.supply.price or shelf.has(:supply(other)))
    )
}
