// The search seldom comes to these plans, since a plainer one usually beats them first. So each is
// written out, beside one that differs in just the way that matters.
import ./fixtures { cafe_of, ladder, needs }
import ./plan { Plan, Swap }
import ./plan_helpers { once_done }
import ./sample { build_of }

fn is_wasteful(plan: Plan, cafe: Cafe) -> Bool {
  has_needless_part(cafe, plan.purchases, once_done(plan, cafe))
}

// PC 1 gives up a Habagat 40 Mini, and PC 2 needs one.
test "a purchase is needless if its twin ends up on the shelf" {
  (large, small, supply) = (Part.card(:bagyo_60), Part.card(:habagat_40), Part.supply(:lakas_450))
  swaps: List<Swap> = [Swap { seat: 0, parts: [large, supply] }, Swap { seat: 1, parts: [small] }]
  expect is_wasteful(Plan { purchases: [large, small, supply], swaps }, ladder())
  expect not is_wasteful(Plan { purchases: [large, supply], swaps }, ladder())
}

// The machine has one stick, so it can't just do without it.
test "a stick is needless if the one that it replaced is on the shelf, and would do as well" {
  build = build_of(:narra_mini, :slim, :kalabaw_duo, [:ddr3_4], none, :lakas_250)
  stick = Part.stick(:ddr3_8)
  plan = Plan {
    purchases: [stick],
    swaps: [Swap { seat: 0, parts: [stick], sticks_out: [:ddr3_4] }],
  }

  expect is_wasteful(plan, cafe_of([build], [("Light", needs(0, 0, 4))]))
  expect not is_wasteful(plan, cafe_of([build], [("Large", needs(0, 0, 8))]))
}

// PC 1 hands a 4 GB stick to PC 2. Without the new one, it would be left with 2 GB.
test "a part isn't needless if it keeps a game that's unticked" {
  builds = [
    build_of(:narra_mini, :slim, :kalabaw_duo, [:ddr3_4, :ddr3_2], none, :lakas_250),
    build_of(:narra_mini, :slim, :kalabaw_quad, [:ddr3_2], none, :lakas_250),
  ]

  stick = Part.stick(:ddr3_8)
  swaps: List<Swap> = [
    Swap { seat: 0, parts: [stick], sticks_out: [:ddr3_4] },
    Swap { seat: 1, parts: [:stick(:ddr3_4)] },
  ]

  plan = Plan { purchases: [stick], swaps }
  var cafe = cafe_of(builds, [("Fast", needs(35, 0, 6)), ("Large", needs(0, 0, 6))])
  large = cafe.games[1].id
  cafe.set_wanted(large, false)
  expect not is_wasteful(plan, cafe)
  cafe.remove_game(large)
  expect is_wasteful(plan, cafe)
}
