part of power

// A supply that's bought and isn't on the shelf is in a machine that had another before.
proof fn bought_supplies_go_somewhere(before: Cafe, purchases: [Part], after: Cafe) {
  require after.machines.size == before.machines.size
  require every model: Part {
    after.count_of(model) == before.count_of(model) + purchases.count_of(model)
  }

  claim every bought: Supply {
    if purchases.has(:supply(bought)) and not after.shelf.has(:supply(bought)) {
      any seat in 0..before.machines.size {
        after.machines[seat].build.supply == bought and before.machines[seat].build.supply != bought
      }
    }
  } by {
    one_more_is_somewhere(before.machines, after.machines, bought)
  }
}

proof fn one_more_is_somewhere(before: [Machine], after: [Machine], supply: Supply) {
  require after.size == before.size
  claim if after.sum(machine => machine.build.count_of(:supply(supply)))
      > before.sum(machine => machine.build.count_of(:supply(supply))) {
    any seat in 0..before.size {
      after[seat].build.supply == supply and before[seat].build.supply != supply
    }
  }

  if before.size > 0 {
    one_more_is_somewhere(before[..before.size - 1], after[..after.size - 1], supply)
  }
}
