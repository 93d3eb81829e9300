part of offer

// Where no machine loses a game, the rise in the total is the number of seats that are newly able.
proof fn totals_differ_by_new_seats(before: Cafe, after: Cafe, games: [Game]) {
  require after.machines.size == before.machines.size
  require every seat, machine in before.machines {
    every game in games {
      if can_play(machine.build, game.needs) { can_play(after.machines[seat].build, game.needs) }
    }
  }

  claim games.sum(game => if game.is_wanted { after.seats_for(game.needs) } else { 0 })
      - games.sum(game => if game.is_wanted { before.seats_for(game.needs) } else { 0 })
    == games.sum(game => if game.is_wanted {
      newly_able(before.machines, after.machines, game.needs)
    } else {
      0
    })

  if games.last() is some(game) {
    totals_differ_by_new_seats(before, after, games[..games.size - 1])
    counts_differ_by_newly_able(before.machines, after.machines, game.needs, before.machines.size)
  }
}

proof fn counts_differ_by_newly_able(
  before: [Machine],
  after: [Machine],
  needs: Needs,
  seats: Int,
) {
  require 0 <= seats <= before.size and after.size == before.size
  require every seat, machine in before {
    if can_play(machine.build, needs) { can_play(after[seat].build, needs) }
  }

  claim after[..seats].count(machine => can_play(machine.build, needs))
      - before[..seats].count(machine => can_play(machine.build, needs))
    == range_list(0, seats)
      .count(seat => can_play(after[seat].build, needs) and not can_play(before[seat].build, needs))

  if seats > 0 { counts_differ_by_newly_able(before, after, needs, seats - 1) }
}
