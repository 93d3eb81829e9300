import ./fixtures { ladder, room_with_one_trade }
import ./plan { Swap }
import ./trade_search { find_trades }

fn offer(price: Int, seats: Int, free_seats: Int = 0) -> Offer {
  Offer { plan: Plan { purchases: [], swaps: [] }, price, seats, trade_seats: 0, free_seats }
}

test "offers are ranked by seats for the money, exactly, and then by size" {
  offers = [offer(1000, 3), offer(333, 1), offer(0, 1), offer(666, 2), offer(0, 2)]
  expect ranked(offers).map(it => (it.price, it.seats))
    == [(0, 2), (0, 1), (666, 2), (333, 1), (1000, 3)]
  expect ranked([]).is_empty()
}

test "only paid seats count for value, but all seats break a tie" {
  offers = [
    offer(100, 9, free_seats: 9),
    offer(700, 1),
    offer(700, 3, free_seats: 2),
    offer(1400, 2),
    offer(1150, 3),
    offer(0, 1),
  ]

  expect ranked(offers).map(it => (it.price, it.seats))
    == [(0, 1), (1150, 3), (700, 3), (1400, 2), (700, 1), (100, 9)]
}

expect offer(1001, 3, free_seats: 1).price_per_seat() == 501
expect offer(1000, 3, free_seats: 3).price_per_seat() is none
expect offer(1000, 3).price_per_seat() == 333 and offer(2000, 3).price_per_seat() == 667

test "only the games that are wanted count" {
  var cafe = ladder()
  plan = Plan {
    purchases: [:card(:habagat_40)],
    swaps: [
      Swap { seat: 1, parts: [:card(:habagat_40)] },
      Swap { seat: 2, parts: [:card(:amihan_15)] },
    ],
  }

  expect appraise(plan, cafe, 0)?.seats == 2
  cafe.set_wanted(cafe.games[0].id, false)
  expect appraise(plan, cafe, 0)?.seats == 1
  cafe.set_wanted(cafe.games[1].id, false)
  expect appraise(plan, cafe, 0) is none
}

test "a chain has to add to its trades, and takes no credit for their seats" {
  (cafe, stick) = (room_with_one_trade(), Part.stick(:ddr4_4))
  trades = find_trades(cafe)
  alone = appraise(Plan { trades, purchases: [], swaps: [] }, cafe, 0)
  expect (alone?.seats, alone?.trade_seats, alone?.free_seats) == (some(3), some(3), some(0))

  plan = Plan { trades, purchases: [stick], swaps: [Swap { seat: 0, parts: [stick] }] }
  expect appraise(plan, cafe, 0)?.seats == 4 and appraise(plan, cafe, 0)?.free_seats == 3
  expect appraise(plan, cafe, 9)?.free_seats == 4
  expect appraise(Plan { ..plan, swaps: [] }, cafe, 0) is none
}

// This is here for choice.tests, since only this module can make up an offer.
pub fn offer_to_buy(purchases: List<Part>, seats: Int) -> Offer {
  Offer { ..offer(0, seats), plan: Plan { purchases, swaps: [] } }
}
