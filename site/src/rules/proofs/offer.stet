part of offer

// Where no machine loses a game, the rise in the total is the number of seats that are newly able.
proof fn totals_differ_by_new_seats(before: Cafe, after: Cafe, games: [Game]) {
  require after.machines.size == before.machines.size
  require every seat, machine in before.machines {
    every game in games {
      if can_play(machine.build, game.needs) { can_play(after.machines[seat].build, game.needs) }
    }
  }

  claim games.sum(game => if game.is_wanted { after.seats_for(game.needs) } else { 0 })
      - games.sum(game => if game.is_wanted { before.seats_for(game.needs) } else { 0 })
    == games.sum(game => if game.is_wanted {
      newly_able(before.machines, after.machines, game.needs)
    } else {
      0
    })

  if games.last() is some(game) {
    totals_differ_by_new_seats(before, after, games[..games.size - 1])
  }
}
