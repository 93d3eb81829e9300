part of offer

// Where no machine loses a game, the rise in the total is the number of seats that are newly able.
proof fn totals_differ_by_new_seats(before: Cafe, after: Cafe, games: [Game]) {
  require after.machines.size == before.machines.size
  require every seat, machine in before.machines {
    every game in games {
      if can_play(machine.build, game.needs) { can_play(after.machines[seat].build, game.needs) }
    }
  }

  claim games.sum(game => if game.is_wanted { after.seats_for(game.needs) } else { 0 })
    >= games.sum(game => if game.is_wanted { before.seats_for(game.needs) } else { 0 })
  claim games.sum(game => if game.is_wanted { after.seats_for(game.needs) } else { 0 })
      - games.sum(game => if game.is_wanted { before.seats_for(game.needs) } else { 0 })
    == games.sum(game => if game.is_wanted {
      newly_able(before.machines, after.machines, game.needs)
    } else {
      0
    })

  if games.last() is some(game) {
    totals_differ_by_new_seats(before, after, games[..games.size - 1])
  }
}

// The order only compares neighbors, and this carries it down the whole list.
proof fn first_may_go_before_all(offers: [Offer]) {
  require is_best_value_first(offers)
  claim every offer in offers { may_go_before(offers[0], offer) }

  if offers.size > 1 {
    last = offers.size - 1
    first_may_go_before_all(offers[..last])
  }
}
