import ./fixtures { cafe_of, room_short_of_one_supply }
import ./parts { Card, Part }
import ./plan_helpers { once_done }
import ./sample { build_of }
import ./search { find_offers }

// It draws 118 W without its card, so a Habagat 45 needs 350 W, a Bagyo 60 450 W, and a Kidlat 100
// 550 W.
fn tower(card: Card?, supply: Supply) -> Build {
  build_of(:yakal_pro, :tower, :agila_400g, [:ddr4_8], card, supply)
}

// The plan buys the first card, and puts the cards in their seats in turn. If exchanges make it
// cheaper than buying these supplies, this returns those that it still buys, and each machine's
// watts.
fn exchanged(builds: [Build], cards: [(Size, Card)], bought: [Supply]) -> (List<Part>, List<Int>)? {
  cafe = cafe_of(builds, [])
  plan = try with_exchanges(
    Plan {
      purchases: [Part.card(cards[0].1)],
      swaps: cards.map(((seat, card)) => Swap { seat, parts: [:card(card)] }),
      may_exchange_supplies: true,
    },
    cafe,
    bought.sum(it => it.price),
  )

  after = once_done(plan, cafe)
  (
    plan.purchases.filter(part => part is :supply(_)),
    after.machines.map(it => it.build.supply.watts),
  )
}

test "a spare's plan is free once an exchange replaces the supply that it bought" {
  cafe = room_short_of_one_supply()
  seats_and_prices = find_offers(cafe, is_trading: true).map(it => (it.seats, it.price))
  expect seats_and_prices.has((3, 0)) and not seats_and_prices.has((3, 950))
  expect find_offers(cafe).map(it => (it.seats, it.price)).has((3, 950))
}

test "the giver is the first that has the smallest supply that will do, and can spare it" {
  builds = [
    tower(none, :lakas_250),
    tower(:habagat_45, :lakas_350),
    tower(none, :lakas_550),
    tower(none, :lakas_350),
    tower(none, :lakas_350),
  ]

  expect exchanged(builds, [(0, :bagyo_65)], [:lakas_350]) == ([], [350, 350, 550, 250, 350])
}

test "a machine doesn't give up a supply that a later swap makes it need" {
  builds = [
    tower(:habagat_40, :lakas_250),
    build_of(:narra_mini, :mid, :kalabaw_max, [:ddr3_8], none, :lakas_350),
  ]
  expect exchanged(builds, [(0, :bagyo_65)], [:lakas_350]) == ([], [350, 250])
  expect exchanged(builds, [(0, :bagyo_65), (1, :habagat_40)], [:lakas_350]) is none

  // That's so even where it could then buy a cheaper supply than the first machine has to.
  larger = [builds[0], Build { ..builds[1], supply: :lakas_450 }]
  expect exchanged(larger, [(0, :bagyo_60)], [:lakas_450]) == ([], [450, 250])
  expect exchanged(larger, [(0, :bagyo_60), (1, :habagat_40)], [:lakas_450]) is none
}

test "a machine can give up a supply that only a later swap lets it spare" {
  builds = [tower(:bagyo_65, :lakas_350), tower(:bagyo_60, :lakas_550)]
  expect exchanged(builds, [(0, :kidlat_100)], [:lakas_550]) is none
  expect exchanged(builds, [(0, :kidlat_100), (1, :bagyo_65)], [:lakas_550]) == ([], [550, 350])
}

// PC 1 and PC 2 could each have PC 3's supply, but PC 2's would cost more to buy.
test "where there's one giver for two machines, the cheaper supply is bought" {
  builds = [
    build_of(:yakal_pro, :tower, :agila_200g, [:ddr4_8], :habagat_40, :lakas_250),
    build_of(:yakal_pro, :tower, :agila_800x, [:ddr4_8], :amihan_15, :lakas_250),
    tower(none, :lakas_450),
  ]

  cafe = cafe_of(builds, [])
  (first, second) = (Part.card(:bagyo_65), Part.card(:kidlat_80))
  plan = Plan {
    purchases: [first, second],
    swaps: [Swap { seat: 0, parts: [first] }, Swap { seat: 1, parts: [second] }],
    may_exchange_supplies: true,
  }

  both = Supply.lakas_350.price + Supply.lakas_450.price
  cheaper = with_exchanges(plan, cafe, both) else panic("no exchange was found")
  expect cheaper.purchases == [first, second, :supply(:lakas_350)]
  expect cheaper.carry_out(cafe)?.after.machines.map(it => it.build.supply.watts) == [350, 450, 250]
}

test "a spare supply is taken before any is exchanged" {
  var cafe = room_short_of_one_supply()
  cafe.shelve([:supply(:lakas_550)])
  best = find_offers(cafe, is_trading: true).first_where(it => (it.seats, it.price) == (3, 0))
  expect best?.plan.swaps == [Swap { seat: 1, parts: [:card(:habagat_45), :supply(:lakas_550)] }]
}
