import ./sample

test "the sample's seats are counted for each game" {
  cafe = sample.cafe()
  expect cafe.games.map(game => cafe.seats_for(game.needs)) == [8, 7, 4, 2, 1, 0]
}

test "saving changes a machine in place, and doesn't bring back one that has gone" {
  var cafe = Cafe()
  build = sample.cafe().machines[0].build
  expect cafe.save_machine(none, "Door", build) and cafe.save_machine(none, "Window", build)
  expect cafe.save_machine(1, "Counter", build)
  cafe.remove_machine(2)
  expect not cafe.save_machine(2, "Corner", build)
  expect cafe.machines.map(it => "{it.id} {it.name}") == ["1 Counter"]
}

test "changing a game keeps whether it's wanted" {
  var cafe = sample.cafe()
  needs = Needs { speed: 1, graphics: 2, memory_gb: 3 }
  cafe.set_wanted(2, false)
  cafe.save_game(2, "Sipa", needs)
  cafe.remove_game(1)
  expect cafe.games[0] == Game { id: 2, name: "Sipa", needs, is_wanted: false }
  expect cafe.games.count(game => game.is_wanted) == 4
}

test "discarding a spare leaves its twin" {
  var cafe = Cafe()
  cafe.shelve([:stick(:ddr3_2), :card(:amihan_15), :stick(:ddr3_2)])
  cafe.discard(:stick(:ddr3_2))
  expect cafe.shelf == [:card(:amihan_15), :stick(:ddr3_2)]
}
