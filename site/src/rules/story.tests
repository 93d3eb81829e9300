import ./build { Build }
import ./fixtures { cafe_of, ladder, random_cafe, room_with_free_slots_varied, varied_cafe }
import ./offer { Offer }
import ./parts { catalog }
import ./plan { Swap }
import ./plan_helpers { pile_in, piles, story_of }
import ./search { find_offers }
import ./step { steps_of }

fn trips_in(story: Story) -> List<Text> {
  story.trips.map(it => "{it.part.label()}: {story.name_of(it.from)} > {story.name_of(it.to)}")
}

test "each part's trip is told, from the shop or the shelf to where it stays" {
  var cafe = ladder()
  cafe.shelve([:supply(:lakas_450)])
  plan = Plan {
    purchases: [:card(:bagyo_60)],
    swaps: [
      Swap { seat: 0, parts: [:card(:bagyo_60), :supply(:lakas_450)] },
      Swap { seat: 1, parts: [:card(:habagat_40)] },
    ],
  }

  story = story_of(plan, cafe)
  expect trips_in(story) == [
    "Bagyo 60: the shop > PC 1",
    "Habagat 40 Mini: PC 1 > PC 2",
    "Lakas 250 W: PC 1 > the shelf",
    "Lakas 450 W: the shelf > PC 1",
    "Amihan 15: PC 2 > the shelf",
  ]
  expect story.refits.map(refit => story.new_games(refit.change).map(it => it.name).join(", "))
    == ["Heavy", "Medium"]
  expect story.routes() == [["PC 1", "PC 2"]]
  expect tell(plan, ladder()) is none
}

test "a machine that's opened twice is told as the first step left it, and is on the route once" {
  (card, stick) = (Part.card(:amihan_30), Part.stick(:ddr3_8))
  var cafe = ladder()
  cafe.shelve([stick])
  plan = Plan {
    purchases: [card],
    swaps: [
      Swap { seat: 2, parts: [stick] },
      Swap { seat: 1, parts: [card] },
      Swap { seat: 2, parts: [:card(:amihan_15)] },
    ],
  }

  story = story_of(plan, cafe)
  expect story.refits.map(refit => (refit.change.build.memory_gb(), refit.change.build.graphics()))
    == [(12, 5), (8, 30), (12, 15)]
  expect story.routes() == [["PC 2", "PC 3"]]
}

fn routes_of(swaps: List<Swap>, purchases: List<Part>) -> List<Text> {
  build = Build { ..ladder().machines[1].build, sticks: [:ddr3_2, :ddr3_4] }
  story = story_of(Plan { purchases, swaps }, cafe_of([build, build, build], []))
  story.routes().map(route => route.join(" → "))
}

test "a route never goes from a machine to the same one" {
  (card, stick, old_stick) = (Part.card(:amihan_30), Part.stick(:ddr3_8), Part.stick(:ddr3_2))
  expect routes_of([Swap { seat: 0, parts: [card, stick] }], [card, stick]) == ["PC 1"]
  apart: List<Swap> = [Swap { seat: 0, parts: [card] }, Swap { seat: 1, parts: [stick] }]
  expect routes_of(apart, [card, stick]) == ["PC 1", "PC 2"]

  onward = Swap { seat: 2, parts: [old_stick], sticks_out: [:ddr3_4] }
  both: List<Swap> = [Swap { seat: 0, parts: [card, stick] }, onward]
  expect routes_of(both, each([card, stick], [stick, card])) == ["PC 1 → PC 3"]

  end_to_end: List<Swap> = [
    Swap { seat: 0, parts: [stick] },
    Swap { ..onward, seat: 1 },
    Swap { seat: 1, parts: [stick] },
    onward,
  ]
  expect routes_of(end_to_end, [stick, stick]) == ["PC 1 → PC 2 → PC 3"]
}

test "machines that are opened together get each other's parts, and not a twin from elsewhere" {
  (card, small, large) = (Part.card(:habagat_40), Part.card(:amihan_15), Part.card(:amihan_30))
  build = ladder().machines[1].build
  cafe = cafe_of([build, Build { ..build, card: :amihan_30 }, build], [])
  plan = Plan {
    purchases: [card],
    swaps: [
      Swap { seat: 2, parts: [card] },
      Swap { seat: 0, parts: [large], is_with_next: true },
      Swap { seat: 1, parts: [small] },
    ],
    may_exchange_supplies: true,
  }

  story = story_of(plan, cafe)
  expect steps_of(story).map(step => step.refits) == [[0], [1, 2]]
  expect trips_in(story) == [
    "Habagat 40 Mini: the shop > PC 3",
    "Amihan 15: PC 3 > the shelf",
    "Amihan 15: PC 1 > PC 2",
    "Amihan 30 Slim: PC 2 > PC 1",
  ]
}

fn pick_up(edit pile: List<Text>, part: Part) {
  pile.remove(pile.find(part.label()) else panic("the part isn't there"))
}

fn carry_in_turn(offer: Offer, cafe: Cafe) {
  story = story_of(offer.plan, cafe)
  var carried = piles(cafe), bag = offer.plan.purchases.map(part => part.label())
  var taken_out = List.filled(story.refits.size, List<Text>())
  shelf = cafe.machines.size
  var seats = 0
  for trade in story.trades {
    for change in trade.changes() {
      for part in change.parts_out() { pick_up(edit carried[change.seat], part) }
    }

    for (change, other) in [(trade.first, trade.second), (trade.second, trade.first)] {
      carried[change.seat].append(other.parts_out().map(part => part.label()))
      expect carried[change.seat].sorted() == pile_in(change.build)
    }

    seats += trade.seats_gained(cafe.games) else panic("a game was lost")
  }

  expect seats == offer.trade_seats
  for step in steps_of(story) {
    for at in step.refits {
      for trip in story.departures(:refit(at)) {
        pick_up(edit carried[story.refits[at].change.seat], trip.part)
        taken_out[at].push(trip.part.label())
      }
    }

    for at in step.refits {
      refit = story.refits[at]
      for trip in story.arrivals(:refit(at)) {
        match trip.from {
          :shop => pick_up(edit bag, trip.part)
          :shelf => pick_up(edit carried[shelf], trip.part)
          :refit(other) => pick_up(edit taken_out[other], trip.part)
        }

        carried[refit.change.seat].push(trip.part.label())
      }

      expect carried[refit.change.seat].sorted() == pile_in(refit.change.build)
    }
  }

  left_over = taken_out.flat_map(pile => pile).sorted()
  expect story.arrivals(:shelf).map(trip => trip.part.label()).sorted() == left_over
  carried[shelf].append(left_over)
  expect carried.map(pile => pile.sorted()) == piles(story.after)
  expect bag.is_empty()
  names = story.routes().flat_map(route => route)
  for at in 1..names.size { expect names[at - 1] != names[at] }
  expect story.departures(:shop).sum(trip => trip.part.price()) == offer.price
  expect story.refits.sum(refit => story.new_games(refit.change).count(game => game.is_wanted))
    == offer.seats - seats
}

test "someone who does each step in its turn ends up with the cafe that was checked" {
  set_time_limit(120s)
  (seed, is_trading) = (each(0..40), each(false, true))
  var cafe = random_cafe(seed, 6)
  cafe.shelve([catalog[seed % catalog.size], :supply(:lakas_350)])
  for room in [cafe, varied_cafe(seed, 8), room_with_free_slots_varied(seed)] {
    for offer in find_offers(room, is_trading: is_trading) { carry_in_turn(offer, room) }
  }
}
