import ./build { Build }
import ./fixtures {
  cafe_of, ladder, needs, random_cafe, room_with_free_slots_varied, room_with_one_trade,
  underpowered_cafe, varied_cafe, well_stocked_cafe,
}
import ./model
import ./offer { best_for, ranked }
import ./parts { Part, Supply }
import ./plan_helpers { once_done, story_of }
import ./sample { build_of }
import ./trade { make_trades }
import ./trade_search { find_trades }

fn summary(offer: Offer) -> Text {
  "{offer.plan.purchases.map(part => part.label()).join(" + ")}: {offer.seats} for {offer.price}"
}

fn summaries(cafe: Cafe) -> List<Text> { ranked(find_offers(cafe)).map(summary) }

test "each card is credited with its whole chain, and charged for its supply" {
  expect summaries(ladder()) == [
    "Amihan 15: 1 for 1200",
    "Habagat 40 Mini: 2 for 3600",
    "Bagyo 60 + Lakas 450 W: 3 for 5600",
    // This gains nothing in PC 1, but frees the only card that's short enough for PC 2.
    "Habagat 45 + Lakas 350 W: 2 for 4650",
    "Amihan 30 Slim: 1 for 2400",
    "Bagyo 65 Eco + Lakas 350 W: 3 for 7850",
    "Kidlat 80 + Lakas 350 W: 3 for 10750",
    "Kidlat 100 Trio + Lakas 550 W: 3 for 16600",
  ]
}

const short_of_two = build_of(:narra_mini, :slim, :kalabaw_duo, [:ddr3_2], none, :lakas_250)

test "two parts that gain nothing alone are offered together" {
  cafe = cafe_of([short_of_two], [("Light", needs(20, 15, 4))])
  expect summaries(cafe) == ["Tanda 2 GB DDR3 + Amihan 15: 1 for 1550"]
}

// The Amihan 15 is weaker than the old processor's graphics, but the new processor has none.
test "the cheapest card that will do goes with a processor that has no graphics" {
  cafe = cafe_of(
    [build_of(:yakal_mini, :mid, :agila_400g, [:ddr4_8], none, :lakas_250)],
    [("Chess", needs(70, 10, 1))],
  )

  expect summaries(cafe) == ["Amihan 15 + Agila 600: 1 for 5500"]
}

test "a stick is handed down from a machine that has a free slot" {
  cafe = cafe_of(
    [Build { ..short_of_two, sticks: [:ddr3_4] }, Build { ..short_of_two, sticks: [:ddr3_4] }],
    [("Large", needs(0, 0, 8))],
  )

  expect summaries(cafe).has("Tanda 8 GB DDR3: 2 for 1400")
}

test "a stick stays in its machine if there's room, and no use for it elsewhere" {
  cafe = cafe_of([Build { ..short_of_two, sticks: [:ddr3_4] }], [("Large", needs(0, 0, 8))])
  rooms = find_offers(cafe).filter_map(offer => offer.plan.carry_out(cafe)?.after)
  expect rooms.map(room => room.machines[0].build.memory_gb()) == [8, 12]
}

// The machine draws 198 W of a safe 200, and a second stick would add 3.
test "a supply isn't bought to power a stick that could have come out" {
  build = build_of(:narra_plus, :mid, :kalabaw_quad, [:ddr3_2], :habagat_40, :lakas_250)
  expect summaries(cafe_of([build], [("Light", needs(0, 0, 4))]))[0] == "Tanda 4 GB DDR3: 1 for 700"
}

test "a spare joins a purchase that needs it" {
  var cafe = cafe_of([short_of_two], [("Light", needs(20, 15, 4))])
  cafe.shelve([:card(:amihan_15)])
  expect summaries(cafe) == ["Tanda 2 GB DDR3: 1 for 350"]
}

test "a spare that helps by itself is a free offer, and flatters no purchase" {
  short_of_memory = Build { ..short_of_two, card: :amihan_15 }
  short_of_card = build_of(:molave_d4, :slim, :tamaraw_2, [:ddr4_4], none, :lakas_250)
  var cafe = cafe_of([short_of_memory, short_of_card], [("Light", needs(20, 15, 4))])
  cafe.shelve([:stick(:ddr3_2)])
  expect summaries(cafe)[0] == ": 1 for 0"
  expect find_offers(cafe)
      .filter(it => it.plan.purchases == [:card(:amihan_15)])
      .map(it => it.seats)
    == [1]
}

// Returns the seats and the free seats of each offer that buys just these parts.
fn seats_and_free(cafe: Cafe, purchases: [Part]) -> List<(Int, Int)> {
  find_offers(cafe)
    .filter(offer => offer.plan.purchases == purchases)
    .map(offer => (offer.seats, offer.free_seats))
}

// By itself, the Habagat could only free PC 1's Amihan for PC 2. That isn't offered, since the
// spare Amihan does the same, but it still isn't the stick that gains PC 2's seat.
test "seats are free even if the spare's own chain isn't offered" {
  var cafe = cafe_of(
    [
      build_of(:molave_d3, :mid, :tamaraw_2, [:ddr3_4], :amihan_15, :lakas_250),
      Build { ..short_of_two, sticks: [:ddr3_4] },
    ],
    [("Light", needs(20, 15, 4)), ("Medium", needs(35, 40, 6))],
  )

  cafe.shelve([:card(:habagat_40), :card(:amihan_15)])
  expect seats_and_free(cafe, []) == [(1, 0)]
  expect seats_and_free(cafe, [:stick(:ddr3_2)]) == [(2, 1)]
}

// The Habagat overloads either machine. It gains one seat in PC 1, with the spare supply, and two
// in PC 2, which needs a larger one.
test "a spare supply helps with the free seats, even if the offer leaves it on the shelf" {
  var cafe = cafe_of(
    [
      build_of(:narra_mini, :mid, :kalabaw_duo, [:ddr3_4], none, :lakas_250),
      build_of(:yakal_pro, :mid, :agila_800x, [:ddr4_4, :ddr4_4], :amihan_15, :lakas_250),
    ],
    [("Medium", needs(20, 40, 4)), ("Heavy", needs(70, 40, 8))],
  )
  cafe.shelve([:card(:habagat_45), :supply(:lakas_350)])
  expect seats_and_free(cafe, [:supply(:lakas_450)]) == [(2, 1)]
}

test "one purchase and a spare are still offered when two purchases would cost less" {
  other = build_of(:molave_d4, :mid, :tamaraw_2, [:ddr4_4], none, :lakas_350)
  var cafe = cafe_of(
    [Build { ..short_of_two, board: :narra_plus, sticks: [:ddr3_8] }, other],
    [("Light", needs(20, 15, 10))],
  )
  cafe.shelve([:card(:habagat_45)])
  expect summaries(cafe)
    == ["Tanda 2 GB DDR3 + Amihan 15: 1 for 1550", "Tanda 8 GB DDR4: 1 for 1950"]
}

// With a new card and processor in PC 1, its old processor would go to PC 2. Each would need a new
// supply, and PC 1's would be just like the one that PC 2 then gives up.
test "a supply isn't bought only for its twin to end up on the shelf" {
  cafe = cafe_of(
    [
      build_of(:yakal_mini, :mid, :agila_400g, [:ddr4_16, :ddr4_16], none, :lakas_250),
      build_of(:yakal_pro, :tower, :agila_200g, [:ddr4_16], :kidlat_100, :lakas_450),
    ],
    [("Fast", needs(95, 0, 20)), ("Pretty", needs(50, 65, 8))],
  )

  expect not summaries(cafe)
    .has("Bagyo 65 Eco + Agila 800X + Lakas 450 W + Lakas 550 W: 3 for 18600")
  kept = Beam(cafe, false).best_chains([:card(:bagyo_65), :processor(:agila_800x)])
  expect kept.last()?.seats == 2
  expect differences_from_model(cafe) == []
}

// PC 1 needs a supply for its new card, and PC 2 needs another for PC 1's old one.
test "a chain that needs two supplies is offered, with no needless part to go with it" {
  cafe = cafe_of(
    [
      build_of(:yakal_pro, :tower, :agila_600, [:ddr4_8], :habagat_40, :lakas_250),
      build_of(:narra_mini, :cube, :kalabaw_max, [:ddr3_8], none, :lakas_250),
    ],
    [("Medium", needs(35, 40, 8)), ("Heavy", needs(70, 60, 8))],
  )

  expect summaries(cafe)[0] == "Bagyo 60 + Lakas 450 W + Lakas 350 W: 2 for 6550"
}

test "a part isn't bought just to free one whose twin is on the shelf" {
  var cafe = cafe_of(
    [
      build_of(:yakal_pro, :tower, :agila_600, [:ddr4_8], :amihan_15, :lakas_350),
      build_of(:narra_mini, :slim, :kalabaw_duo, [:ddr3_4], none, :lakas_250),
    ],
    [("Light", needs(20, 15, 4))],
  )

  cafe.shelve([:card(:amihan_15)])
  expect summaries(cafe) == [": 1 for 0", "Amihan 30 Slim: 1 for 2400"]
}

test "there's nothing to offer without machines, or without games" {
  expect find_offers(cafe_of([], [("Light", needs(20, 15, 4))])).is_empty()
  expect find_offers(cafe_of([short_of_two], [])).is_empty()
}

// For each part that a plan puts in, this gives the plan without it.
fn shorter_plans(plan: Plan) -> List<Plan> {
  var plans = List<Plan>()
  for at, swap in plan.swaps {
    for slot, part in swap.parts {
      var shorter = plan
      _ = shorter.swaps[at].parts.remove(slot)
      if plan.purchases.find(part) is some(bought) { _ = shorter.purchases.remove(bought) }
      plans.push(shorter)
    }
  }

  plans
}

test "no offer has a part that it would gain as many seats without" {
  set_time_limit(120s)
  seed = each(0..200)
  cafe = each(varied_cafe(seed, 2 + seed % 11), underpowered_cafe(seed, 2 + seed % 5))
  for offer in find_offers(cafe, is_trading: each(false, true)) {
    shorter = shorter_plans(offer.plan).filter_map(plan => appraise(plan, cafe, 0))
    expect (summary(offer), shorter.count(it => it.seats >= offer.seats)) == (summary(offer), 0)
    shelf = once_done(offer.plan, cafe).shelf
    expect offer.plan.purchases.filter(part => shelf.has(part)) == []
  }
}

fn after_trades(cafe: Cafe, is_trading: Bool) -> Cafe {
  if not is_trading { return cafe }
  make_trades(find_trades(cafe), cafe) else panic("the trades were refused")
}

// Returns the spare whose own offer this is.
fn lone_spare(offer: Offer, cafe: Cafe) -> Part? {
  story = story_of(offer.plan, cafe)
  starts = story.trips.filter(trip => trip.from is not :refit(_) and trip.part is not :supply(_))
  if starts is [only] and only.from == :shelf { only.part } else { none }
}

// Each part's own best chains have to be there, whatever other offers do for the same money.
fn differences_from_model(cafe: Cafe, is_trading: Bool = false) -> List<Text> {
  var offers = find_offers(cafe, is_trading: is_trading), differences = List<Text>()
  offers.retain(offer => offer.plan.has_chain())
  room = after_trades(cafe, is_trading)
  own_offers = offers.filter_map(offer => {
    (spare, done) = (try lone_spare(offer, cafe), once_done(offer.plan, cafe))
    model.Done { spare, price: offer.price, room: after_trades(done, is_trading) }
  })

  for listing in model.listings(room, own_offers, may_exchange: is_trading) {
    at = offers.find_where(
      offer => (offer.price, offer.seats - offer.trade_seats) == (listing.price, listing.seats)
        and offer.plan.main_purchases().size == listing.bought.size
        and (listing.basket.size == 2 or offer.plan.swaps[0].parts[0] == listing.basket[0])
    )
    if at is some(found) {
      offers.remove(found)
    } else {
      names = listing.basket.map(part => part.label()).join(" + ")
      differences.push("missed {names}: {listing.seats} for {listing.price}")
    }
  }

  differences + offers.map(offer => "didn't expect {summary(offer)}")
}

test "in the sample, the offers are the best that any chain can do" {
  set_time_limit(120s)
  expect differences_from_model(sample.cafe()) == []
}

test "in rooms of ten, the offers are the best that any chain can do" {
  set_time_limit(120s)
  expect differences_from_model(random_cafe(each(0..30), 10)) == []
}

test "with spares and other games, the offers are the best that any chain can do" {
  set_time_limit(120s)
  seed = each(0..300)
  expect differences_from_model(varied_cafe(seed, 2 + seed % 11)) == []
}

test "where power is short, the offers are the best that any chain can do" {
  set_time_limit(120s)
  seed = each(0..100)
  expect differences_from_model(underpowered_cafe(seed, 2 + seed % 5)) == []
}

test "after the trades, the offers are the best that any chain can do" {
  set_time_limit(120s)
  seed = each(0..100)
  cafe = each(varied_cafe(seed, 2 + seed % 9), random_cafe(seed, 2 + seed % 7))
  expect differences_from_model(cafe, is_trading: true) == []
}

// Returns each chain with a spare that the owner can't match from the page, either with one offer,
// or by marking that spare's own as done and then taking one more. It knows no rule for pairs.
fn hidden_chains(cafe: Cafe, is_trading: Bool) -> List<Text> {
  offers = find_offers(cafe, is_trading: is_trading)
  room = after_trades(cafe, is_trading)
  var hidden = List<Text>(), later = Map<Int, List<Offer>>()
  for basket in model.baskets().filter(it => it.any(part => cafe.shelf.has(part))) {
    for end in model.endings(room, basket, may_exchange: is_trading) {
      if end.is_wasteful or end.seats == 0 { continue }
      seats = end.seats + room.game_seats() - cafe.game_seats()
      var is_matched = offers.any(offer => offer.seats >= seats and offer.price <= end.price)
      for at, own in offers {
        if is_matched or not basket.any(part => lone_spare(own, cafe) == part) { continue }
        if not later.has(at) {
          later[at] = find_offers(once_done(own.plan, cafe), is_trading: is_trading)
        }

        is_matched = later[at].any(
          next => own.seats + next.seats >= seats and own.price + next.price <= end.price
        )
      }

      if not is_matched {
        hidden.push("{basket.map(part => part.label()).join(" + ")}: {seats} for {end.price}")
      }
    }
  }

  hidden
}

test "with many spares, the offers are the best that any chain can do" {
  set_time_limit(120s)
  seed = each(0..300)
  expect differences_from_model(
    well_stocked_cafe(seed, 2 + seed % 5),
    is_trading: each(false, true),
  ) == []
}

test "no chain with a spare does better than the offers, taken one or two in a row" {
  set_time_limit(120s)
  seed = each(0..600)
  expect hidden_chains(well_stocked_cafe(seed, 2 + seed % 5), each(false, true)) == []
}

// The seats that the owner couldn't have had from the trades and the same spares without paying.
fn seats_bought(offer: Offer, cafe: Cafe, is_trading: Bool) -> Int {
  story = story_of(offer.plan, cafe)
  from_shelf = story.trips.filter(trip => trip.from == :shelf).map(trip => trip.part)
  spares = from_shelf.filter(part => part is not :supply(_))
  room = after_trades(cafe, is_trading)
  for_nothing = room.game_seats() + model.free_seats(room, spares, may_exchange: is_trading)
  max(0, story.after.game_seats() - for_nothing)
}

test "no purchase is ranked or priced by seats that its spares would give for nothing" {
  set_time_limit(120s)
  seed = each(0..300)
  check_ranking(well_stocked_cafe(seed, 2 + seed % 11), false)
}

test "no purchase is ranked or priced by seats that trades, and then its spares, would give" {
  set_time_limit(120s)
  seed = each(0..200)
  check_ranking(well_stocked_cafe(seed, 2 + seed % 11), true)
}

fn check_ranking(cafe: Cafe, is_trading: Bool) {
  offers = ranked(find_offers(cafe, is_trading: is_trading))
  purchases = offers[offers.count(offer => offer.price == 0)..]
  expect purchases.all(offer => offer.price > 0)

  bought = purchases.map(offer => seats_bought(offer, cafe, is_trading))
  order = List.filled_by(purchases.size, at => {
    (F64(bought[at]) / F64(purchases[at].price), purchases[at].seats)
  })

  for at, offer in purchases {
    expect at == 0 or order[at - 1] >= order[at]
    rate = if bought[at] > 0 { (F64(offer.price) / F64(bought[at])).round().to_int() } else { none }
    expect (summary(offer), offer.price_per_seat()) == (summary(offer), rate)
    if offer.plan.main_purchases() is [part] {
      expect best_for(part, offers)
        == purchases.first_where(it => it.plan.main_purchases() == [part])
    }
  }
}

// Returns each build that a part could make of this one. No plan puts in a slower processor, even
// to save power.
fn builds_with(part: Part, build: Build) -> List<Build> {
  match part {
    :processor(processor) => if processor.speed > build.processor.speed {
      [Build { ..build, processor }]
    } else {
      []
    }
    :card(card) => [Build { ..build, card }]
    :supply(supply) => [Build { ..build, supply }]
    :stick(stick) => {
      added = Build { ..build, sticks: build.sticks + [stick] }
      [added] + List.filled_by(build.sticks.size, slot => {
        var swapped = added
        _ = swapped.sticks.remove(slot)
        swapped
      })
    }
  }
}

// Unlike the model, this doesn't follow chains, or ask which parts are worth trying.
test "for one machine, no one or two parts do better than what's offered" {
  set_time_limit(120s)
  var cafe = varied_cafe(each(0..1000), 1)
  for part in copy cafe.shelf { cafe.discard(part) }
  (had, offers) = (cafe.machines[0].build, find_offers(cafe))
  for basket in model.baskets() {
    var builds: List<Build> = [had]
    for part in basket { builds = builds.flat_map(build => builds_with(part, build)) }
    for build in builds {
      supply = Supply.all.first_where(it => it.watts >= had.supply.watts and build.can_run_on(it))
        else continue
      if not Build { ..build, supply }.works() { continue }
      changed = cafe.games.filter(it => it.needs.are_met_by(build) != it.needs.are_met_by(had))
      if changed.any(game => game.needs.are_met_by(had)) { continue }
      seats = changed.count(game => game.is_wanted)
      price = basket.sum(it => it.price()) + (if supply == had.supply { 0 } else { supply.price })
      is_matched = seats == 0 or offers.any(offer => offer.seats >= seats and offer.price <= price)
      expect (basket, build, is_matched) == (basket, build, true)
    }
  }
}

// The search once missed a best chain in each of these rooms.
test "chains that are alike don't crowd out the best one" {
  set_time_limit(120s)
  (seed, machines) = each(
    (19139, 8),
    (19103, 10),
    (23683, 11),
    (22475, 19),
    (20207, 20),
    (21465, 17),
    (21731, 10),
    (21852, 14),
    (21917, 14),
    (22143, 19),
  )

  expect differences_from_model(varied_cafe(seed, machines)) == []
}

// In these rooms, the only best chain that the search follows to its end puts a stick back.
test "an offer keeps its seats and its price when a stick stays in its machine" {
  expect differences_from_model(room_with_free_slots_varied(each(15, 59, 100, 110, 142))) == []
}

// Returns each offer in its rank, with the seats that come from trades and those that are free.
fn trading_summaries(cafe: Cafe) -> List<Text> {
  ranked(find_offers(cafe, is_trading: true))
    .map(offer => "{summary(offer)}, {offer.trade_seats} traded, {offer.free_seats} free")
}

test "the trades are a free plan, and every other plan begins with them" {
  cafe = sample.cafe()
  expect trading_summaries(cafe)[..4] == [
    ": 3 for 0, 3 traded, 0 free",
    "Amihan 15: 4 for 1200, 3 traded, 3 free",
    "Habagat 45: 6 for 3700, 3 traded, 3 free",
    "Kalabaw Quad + Habagat 45: 7 for 5000, 3 traded, 3 free",
  ]
  expect differences_from_model(cafe, is_trading: true) == []
  expect find_offers(cafe).any(offer => offer.plan.purchases.has(:processor(:agila_400g)))
  for offer in find_offers(cafe, is_trading: true) {
    expect offer.plan.trades == find_trades(cafe)
    expect not offer.plan.purchases.has(:processor(:agila_400g))
  }
}

test "a spare's seats are found after the trades, and are free along with theirs" {
  offers = trading_summaries(room_with_one_trade(spares: [:stick(:ddr4_4)]))
  expect offers[..2] == [": 4 for 0, 3 traded, 0 free", ": 3 for 0, 3 traded, 0 free"]
  expect offers.has("Habagat 45 + Lakas 350 W: 6 for 4650, 3 traded, 4 free")
}

test "where there's no trade, there's no free plan for it" {
  expect trading_summaries(ladder())[0] == "Amihan 15: 1 for 1200, 0 traded, 0 free"
}
