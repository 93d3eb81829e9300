import ./change { Change }
import ./fixtures {
  cafe_of, giver, needs, random_cafe, room_of, room_with_one_trade, taker, underpowered_cafe,
  varied_cafe,
}
import ./model
import ./sample { build_of }

fn told(change: Change) -> Text {
  gives = if change.parts_out().is_empty() {
    "nothing"
  } else {
    change.parts_out().map(it => it.label()).join(", ")
  }

  "PC {change.seat + 1} gives {gives}"
}

fn trades_in(cafe: Cafe) -> List<Text> {
  find_trades(cafe)
    .map(it => "{told(it.first)}; {told(it.second)}: {it.seats_gained(cafe.games) else 0}")
}

test "in the sample, two pairs exchange processors" {
  expect trades_in(sample.cafe()) == [
    "PC 3 gives Agila 200G; PC 6 gives Agila 400G: 2",
    "PC 5 gives Kalabaw Quad; PC 8 gives Kalabaw Duo: 1",
  ]
}

test "a card may go one way, and the supplies only change places if one is overloaded" {
  expect trades_in(room_with_one_trade())
    == ["PC 1 gives Habagat 45, Lakas 350 W; PC 2 gives Lakas 250 W: 3"]
  expect trades_in(room_of([giver, Build { ..taker, supply: :lakas_450 }], []))
    == ["PC 1 gives Habagat 45; PC 2 gives nothing: 3"]
  expect trades_in(room_of([giver, Build { ..taker, case: :cube }], [])) == []
  expect trades_in(room_of([Build { ..giver, processor: :agila_600 }, taker], [])) == []
}

test "an unticked game stops a trade, until it's removed" {
  var cafe = room_of(
    [
      build_of(:yakal_pro, :mid, :agila_600, [:ddr4_8, :ddr4_8], :bagyo_65, :lakas_350),
      build_of(:molave_d4, :mid, :tamaraw_4, [:ddr4_4], :habagat_45, :lakas_350),
    ],
    [],
  )

  moon_eater = cafe.games[5].id
  cafe.set_wanted(moon_eater, false)
  expect trades_in(cafe) == []
  cafe.remove_game(moon_eater)
  expect trades_in(cafe) == ["PC 1 gives Tanda 8 GB DDR4; PC 2 gives nothing: 3"]
}

test "one trade can make another possible" {
  expect trades_in(fixtures.room_with_two_trades()) == [
    "PC 1 gives nothing; PC 3 gives Amihan 15: 1",
    "PC 1 gives Amihan 15; PC 2 gives Amihan 30 Slim: 1",
  ]
}

// Either machine could be the one that runs the game.
test "of two trades that are otherwise equal, the one that exchanges processors is made" {
  builds = [
    build_of(:yakal_mini, :mid, :agila_400g, [:ddr4_4], :amihan_15, :lakas_250),
    build_of(:yakal_mini, :mid, :agila_200g, [:ddr4_4], :amihan_30, :lakas_250),
  ]

  expect trades_in(cafe_of(builds, [("Racing", needs(50, 30, 4))]))
    == ["PC 1 gives Agila 400G; PC 2 gives Agila 200G: 1"]
}

test "there's no trade without two machines, or without games" {
  expect trades_in(room_of([], [])) == [] and trades_in(room_of([giver], [])) == []
  expect trades_in(cafe_of([giver, taker], [])) == []
}

fn builds_in(cafe: Cafe) -> List<Build> {
  cafe.machines.map(it => Build {
    ..it.build,
    sticks: it.build.sticks.sorted_by(stick => stick.gb),
  })
}

test "each trade is the model's best, and they go on for as long as the model has one" {
  set_time_limit(120s)
  seed = each(0..300)
  var room = each(
    varied_cafe(seed, 2 + seed % 11),
    random_cafe(seed, 12),
    underpowered_cafe(seed, 2 + seed % 5),
  )

  for trade in find_trades(room) {
    best = model.best_trades(builds_in(room), room.games)
    room = make_trades([trade], room) else panic("the trade was refused")
    expect best.has(builds_in(room))
  }

  expect model.best_trades(builds_in(room), room.games) == []
}
