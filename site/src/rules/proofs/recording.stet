part of recording

// How many more of a model these changes put in a machine than they take out.
spec fn gain(changes: [Change], seat: Int, model: Part) -> Int {
  changes.sum(it => if it.seat == seat {
    it.ins.count_of(model) - it.outs.count_of(model)
  } else {
    0
  })
}

// These changes have been made and no others, and they've cost no game.
spec fn are_made(changes: [Change], before: Cafe, after: Cafe) -> Bool {
  after.machines.size == before.machines.size
    and keeps_every_game(before, after)
    and every seat, machine in before.machines {
      ((any change in changes { change.seat == seat }) or after.machines[seat] == machine)
        and every model: Part {
          after.machines[seat].build.count_of(model)
            == machine.build.count_of(model) + gain(changes, seat, model)
        }
    }
}
