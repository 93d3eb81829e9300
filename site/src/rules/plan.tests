import ./fixtures { ladder }

const card = Part.card(:bagyo_60)
const supply = Part.supply(:lakas_450)

test "a chain hands each card down, and shelves what's left over" {
  plan = Plan {
    purchases: [card, supply],
    swaps: [
      Swap { seat: 0, parts: [card, supply] },
      Swap { seat: 1, parts: [:card(:habagat_40)] },
      Swap { seat: 2, parts: [:card(:amihan_15)] },
    ],
  }

  after = plan.carry_out(ladder()) else panic("the plan was refused")
  expect after.machines.map(it => it.build.graphics()) == [60, 40, 15]
  expect after.shelf == [:supply(:lakas_250)]
  expect plan.price() == 5600
}

fn is_refused(purchases: List<Part>, swaps: List<Swap>) -> Bool {
  Plan { purchases, swaps }.carry_out(ladder()) is none
}

test "a supply that's needed can't be left out, or left unpaid for" {
  expect is_refused([card], [Swap { seat: 0, parts: [card] }])
  expect is_refused([card], [Swap { seat: 0, parts: [card, supply] }])
}

test "a card can't go in a case that's too short, or a seat that isn't there" {
  expect is_refused([card, supply], [Swap { seat: 1, parts: [card, supply] }])
  expect is_refused([card, supply], [Swap { seat: 3, parts: [card, supply] }])
}

test "one part can't go in two machines" {
  stick = Part.stick(:ddr3_4)
  swaps: List<Swap> = [Swap { seat: 1, parts: [stick] }, Swap { seat: 2, parts: [stick] }]
  expect is_refused([stick], swaps) and not is_refused([stick, stick], swaps)
}

test "a machine can't lose a game, even an unwanted one, so that another may gain" {
  weaker = Part.card(:amihan_30)
  plan = Plan {
    purchases: [weaker],
    swaps: [Swap { seat: 0, parts: [weaker] }, Swap { seat: 1, parts: [:card(:habagat_40)] }],
  }

  var cafe = ladder()
  expect plan.carry_out(cafe) is none
  cafe.set_wanted(cafe.games[1].id, false)
  expect plan.carry_out(cafe) is none
}
