part of recording

// These changes have been made and no others, and they've cost no game.
spec fn are_made(changes: [Change], before: Cafe, after: Cafe) -> Bool {
  after.machines.size == before.machines.size
    and keeps_every_game(before, after)
    and (every change in changes {
      before.machines.get(change.seat)?.build == change.opened
        and after.machines.get(change.seat)?.build == change.build
    })
    and every seat, machine in before.machines {
      (any change in changes { change.seat == seat }) or after.machines[seat] == machine
    }
}
