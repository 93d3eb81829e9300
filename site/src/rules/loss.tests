import ./fixtures { ladder }

test "a cafe is like one in which the same things were removed and added again" {
  var cafe = ladder()
  cafe.shelve([:card(:amihan_15), :stick(:ddr3_2)])
  var again = copy cafe
  (machine, game) = (cafe.machines[2], cafe.games[2])
  again.remove_machine(machine.id)
  again.remove_game(game.id)
  again.discard(:card(:amihan_15))
  expect again.save_machine(none, machine.name, machine.build)
  again.save_game(none, game.name, game.needs)
  expect not has_nothing_to_lose(cafe, again)
  again.shelve([:card(:amihan_15)])
  expect has_nothing_to_lose(cafe, again)
}
