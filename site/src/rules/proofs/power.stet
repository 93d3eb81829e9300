part of power

// A supply that's bought and isn't on the shelf is in a machine that had another before.
proof fn bought_supplies_go_somewhere(before: Cafe, purchases: [Part], after: Cafe) {
  require after.machines.size == before.machines.size
  require every model: Part {
    after.count_of(model) == before.count_of(model) + purchases.count_of(model)
  }

  claim every bought: Supply {
    if purchases.has(:supply(bought)) and not after.shelf.has(:supply(bought)) {
      any seat in 0..before.machines.size {
        after.machines[seat].build.supply == bought and before.machines[seat].build.supply != bought
      }
    }
  }
}
