import ./fixtures { ladder }
import ./plan { Swap }

fn offer(price: Int, seats: Int) -> Offer {
  Offer { plan: Plan { purchases: [], swaps: [] }, price, seats }
}

test "offers are ranked by seats for the money, exactly, and then by size" {
  offers = [offer(1000, 3), offer(333, 1), offer(0, 1), offer(666, 2), offer(0, 2)]
  expect ranked(offers).map(it => (it.price, it.seats))
    == [(0, 2), (0, 1), (666, 2), (333, 1), (1000, 3)]
  expect ranked([]).is_empty()
}

expect offer(1000, 3).price_per_seat() == 333 and offer(2000, 3).price_per_seat() == 667

test "only the games that are wanted count" {
  var cafe = ladder()
  plan = Plan {
    purchases: [:card(:habagat_40)],
    swaps: [
      Swap { seat: 1, parts: [:card(:habagat_40)] },
      Swap { seat: 2, parts: [:card(:amihan_15)] },
    ],
  }

  expect appraise(plan, cafe)?.seats == 2
  cafe.set_wanted(cafe.games[0].id, false)
  expect appraise(plan, cafe)?.seats == 1
  cafe.set_wanted(cafe.games[1].id, false)
  expect appraise(plan, cafe) is none
}
