import ./fixtures { ladder }
import ./parts { Supply }
import ./plan_helpers { once_done }

const card = Part.card(:bagyo_60)
const supply = Part.supply(:lakas_450)

test "a chain hands each card down, and shelves what's left over" {
  plan = Plan {
    purchases: [card, supply],
    swaps: [
      Swap { seat: 0, parts: [card, supply] },
      Swap { seat: 1, parts: [:card(:habagat_40)] },
      Swap { seat: 2, parts: [:card(:amihan_15)] },
    ],
  }

  after = once_done(plan, ladder())
  expect after.machines.map(it => it.build.graphics()) == [60, 40, 15]
  expect after.shelf == [:supply(:lakas_250)]
  expect plan.price() == 5600
}

fn is_refused(purchases: List<Part>, swaps: List<Swap>, is_trading: Bool = false) -> Bool {
  Plan { purchases, swaps, may_exchange_supplies: is_trading }.carry_out(ladder()) is none
}

test "a supply that's needed can't be left out, or left unpaid for" {
  expect is_refused([card], [Swap { seat: 0, parts: [card] }])
  expect is_refused([card], [Swap { seat: 0, parts: [card, supply] }])
}

// Puts the card in PC 1 with one supply, after buying these supplies and finding those on the
// shelf.
fn is_allowed(put_in: Supply, bought: [Supply], spare: [Supply]) -> Bool {
  var cafe = ladder()
  cafe.shelve(spare.map(it => Part.supply(it)))
  purchases = [card] + bought.map(it => Part.supply(it))
  Plan { purchases, swaps: [Swap { seat: 0, parts: [card, :supply(put_in)] }] }.carry_out(cafe)
    is not none
}

test "a supply is only bought if no spare would do, and then it's the cheapest that will" {
  expect is_allowed(:lakas_450, [:lakas_450], [:lakas_350])
  expect is_allowed(:lakas_550, [], [:lakas_550])
  expect not is_allowed(:lakas_450, [:lakas_450], [:lakas_450])
  expect not is_allowed(:lakas_450, [:lakas_450], [:lakas_550])
  expect not is_allowed(:lakas_550, [:lakas_550], [])
  expect not is_allowed(:lakas_450, [:lakas_450, :lakas_350], [])
}

test "a supply isn't bought for a machine whose own will do" {
  small = Part.card(:amihan_15)
  expect not is_refused([small], [Swap { seat: 2, parts: [small] }])
  larger = Part.supply(:lakas_350)
  expect is_refused([small, larger], [Swap { seat: 2, parts: [small, larger] }])
}

test "a spare supply isn't hidden in another machine, so that one like it can be bought" {
  var cafe = ladder()
  cafe.shelve([supply])
  swaps: List<Swap> = [Swap { seat: 1, parts: [supply] }, Swap { seat: 0, parts: [card, supply] }]
  expect Plan { purchases: [card, supply], swaps }.carry_out(cafe) is none
}

// The ladder, with a supply in PC 3 that's far larger than it needs.
fn passes_with_giver(plan: Plan) -> Bool {
  var cafe = ladder()
  giver = copy cafe.machines[2]
  expect cafe.save_machine(giver.id, giver.name, Build { ..giver.build, supply: :lakas_450 })
  plan.carry_out(cafe) is not none
}

test "a machine only gives up its supply if that's allowed, and to one that needs it" {
  gives = Swap { seat: 2, parts: [:supply(:lakas_250)] }
  plan = Plan {
    purchases: [card],
    swaps: [Swap { seat: 0, parts: [card, supply], is_with_next: true }, gives],
    may_exchange_supplies: true,
  }

  expect passes_with_giver(plan)
  expect not passes_with_giver(Plan { ..plan, may_exchange_supplies: false })
  needless: List<Swap> = [Swap { seat: 0, parts: [supply], is_with_next: true }, gives]
  expect not passes_with_giver(Plan { ..plan, purchases: [], swaps: needless })
}

test "a supply isn't bought if an exchange is allowed, and would do" {
  plan = Plan { purchases: [card, supply], swaps: [Swap { seat: 0, parts: [card, supply] }] }
  expect passes_with_giver(plan)
  expect not passes_with_giver(Plan { ..plan, may_exchange_supplies: true })
  expect Plan { ..plan, may_exchange_supplies: true }.carry_out(ladder()) is not none
}

test "a card can't go in a case that's too short, or a seat that isn't there" {
  expect is_refused([card, supply], [Swap { seat: 1, parts: [card, supply] }])
  expect is_refused([card, supply], [Swap { seat: 3, parts: [card, supply] }])
}

test "a swap can't take out a part that it has only just put in" {
  (first, second) = (Part.card(:amihan_15), Part.card(:amihan_30))
  expect is_refused([first, second], [Swap { seat: 2, parts: [first, second] }])
  expect not is_refused(
    [first, second],
    [Swap { seat: 2, parts: [first] }, Swap { seat: 2, parts: [second] }],
  )
}

test "a part that has come out of a machine can go in another, but not back in that one" {
  (large, small) = (Part.stick(:ddr3_8), Part.stick(:ddr3_4))
  frees = Swap { seat: 2, parts: [large], sticks_out: [:ddr3_4] }
  expect is_refused([large], [frees, Swap { seat: 2, parts: [small] }])
  expect not is_refused([large], [frees, Swap { seat: 1, parts: [small] }])
}

test "a part can't be used before the swap that frees it" {
  bought = Part.card(:habagat_40)
  (frees, uses) = (Swap { seat: 1, parts: [bought] }, Swap { seat: 2, parts: [:card(:amihan_15)] })
  expect is_refused([bought], [uses, frees]) and not is_refused([bought], [frees, uses])
}

test "machines that are opened together can use each other's parts, in either order" {
  bought = Part.card(:habagat_40)
  (frees, uses) = (Swap { seat: 1, parts: [bought] }, Swap { seat: 2, parts: [:card(:amihan_15)] })
  together: List<Swap> = [Swap { ..uses, is_with_next: true }, frees]
  expect not is_refused([bought], together, is_trading: true) and is_refused([bought], together)
  expect is_refused([], together, is_trading: true)
  expect is_refused([], [together[0]], is_trading: true)
}

test "one step can't open a machine twice" {
  (first, second) = (Part.card(:amihan_15), Part.card(:amihan_30))
  expect is_refused(
    [first, second],
    [Swap { seat: 2, parts: [first], is_with_next: true }, Swap { seat: 2, parts: [second] }],
    is_trading: true,
  )
}

test "one part can't go in two machines" {
  stick = Part.stick(:ddr3_4)
  swaps: List<Swap> = [Swap { seat: 1, parts: [stick] }, Swap { seat: 2, parts: [stick] }]
  expect is_refused([stick], swaps) and not is_refused([stick, stick], swaps)
}

test "a machine can't lose a game, even an unwanted one, so that another may gain" {
  weaker = Part.card(:amihan_30)
  plan = Plan {
    purchases: [weaker],
    swaps: [Swap { seat: 0, parts: [weaker] }, Swap { seat: 1, parts: [:card(:habagat_40)] }],
  }

  var cafe = ladder()
  expect plan.carry_out(cafe) is none
  cafe.set_wanted(cafe.games[1].id, false)
  expect plan.carry_out(cafe) is none
}
