import ./fixtures { cafe_of, ladder, needs, random_cafe, room_with_two_trades, varied_cafe }
import ./offer { best_for }
import ./plan { Plan, Swap }
import ./plan_helpers { piles, story_of }
import ./sample { build_of }
import ./search { find_offers }
import ./story { Place }
import ./build { Build }

fn numbered(number: Int, story: Story) -> Step { steps_of(story)[number - 1] }

// Returns the steps that this one waits for, once it has checked that it can't be recorded.
fn holdups(number: Int, story: Story) -> List<Int> {
  expect record_step(numbered(number, story), story) is none
  steps_awaited(numbered(number, story), story)
}

fn recorded(number: Int, story: Story) -> Recorded {
  record_step(numbered(number, story), story) else panic("the step has to wait")
}

// Steps 1 and 2 are trades. Step 3 opens PC 2 and PC 5, and its card goes on to step 4, and then 5.
fn habagat_story() -> Story {
  offers = find_offers(sample.cafe(), is_trading: true)
  story_of(best_for(:card(:habagat_45), offers)?.plan else panic("it isn't offered"), sample.cafe())
}

test "a step waits for the trade in one of its machines, and not for the other trade" {
  expect holdups(3, habagat_story()) == [2]
}

test "a step ahead of its turn makes its own changes, and none of an earlier trade's" {
  traded = recorded(2, habagat_story()).after
  offer = best_for(:card(:habagat_45), find_offers(traded, is_trading: true))
  done = recorded(2, story_of(offer?.plan else panic("it isn't offered"), traded))
  var expected = traded.machines.map(it => it.build)
  expected[1] = Build { ..expected[1], card: :habagat_45, supply: :lakas_350 }
  expected[4].supply = :lakas_250
  expect done.after.machines.map(it => it.build) == expected
  expect done.after.machines[2].build.processor == :agila_200g
  expect labels(done.after.shelf) == ["Habagat 40 Mini", "Lakas 250 W"]
  expect done.left_to_buy == []
}

test "a step waits for a part that has yet to come out, even if the shelf has its twin" {
  var story = habagat_story()
  if each(false, true) { story.before.shelve([:card(:habagat_40), :card(:amihan_30)]) }
  expect holdups(4, story) == [3]
  expect holdups(5, story) == [4]
}

test "a trade waits for the one that gives it a part to trade" {
  cafe = room_with_two_trades()
  story = story_of(find_offers(cafe, is_trading: true)[0].plan, cafe)
  expect holdups(2, story) == [1]
}

test "a step waits if by itself it would leave a machine dark, overloaded or short of a game" {
  (build, first, second) = each(
    (
      build_of(:yakal_mini, :mid, :agila_200g, [:ddr4_4], none, :lakas_250),
      Swap { seat: 0, parts: [:card(:amihan_30)] },
      Swap { seat: 0, parts: [:processor(:agila_600)] },
    ),
    (
      build_of(:narra_mini, :mid, :kalabaw_duo, [:ddr3_4], :habagat_40, :lakas_250),
      Swap { seat: 0, parts: [:card(:habagat_45), :supply(:lakas_350)] },
      Swap { seat: 0, parts: [:processor(:kalabaw_max)] },
    ),
    (
      build_of(:narra_mini, :mid, :kalabaw_duo, [:ddr3_4], :amihan_15, :lakas_250),
      Swap { seat: 0, parts: [:stick(:ddr3_8)] },
      Swap { seat: 0, parts: [:stick(:ddr3_2)], sticks_out: [:ddr3_4] },
    ),
  )

  // No machine may lose a game, even one that's unticked.
  var cafe = cafe_of([build], [("Light", needs(20, 15, 4))])
  cafe.set_wanted(cafe.games[0].id, each(true, false))
  story = story_of(Plan { purchases: first.parts + second.parts, swaps: [first, second] }, cafe)
  expect recorded(1, story).left_to_buy == second.parts
  expect holdups(2, story) == [1]
}

test "of two like parts, only the one that the step takes from the shop counts as bought" {
  (stick, build) = (Part.stick(:ddr3_4), ladder().machines[2].build)
  var cafe = cafe_of([build, build, build], [])
  cafe.shelve([stick])
  swaps = List.filled_by(3, seat => Swap { seat, parts: [stick] })
  story = story_of(Plan { purchases: [stick, stick], swaps }, cafe)
  expect recorded(2, story).left_to_buy == [stick] and recorded(2, story).after.shelf == [stick]
  expect recorded(3, story).left_to_buy == [stick, stick] and recorded(3, story).after.shelf == []
}

// The slow model carries parts between piles, one for each machine and then the shelf's and the
// shop's. It shares none of the code that records a step.
data Carry { part: Part, from: Int, to: Int }

fn parts_in(build: Build) -> List<Part> {
  var parts = build.sticks.map(it => Part.stick(it))
  parts.extend([:processor(build.processor), :supply(build.supply)])
  if build.card is some(card) { parts.push(:card(card)) }
  parts
}

fn assembled(parts: [Part], box: Build) -> Build? {
  [:processor(processor)] = parts.filter(it => it is :processor(_)) else return none
  [:supply(supply)] = parts.filter(it => it is :supply(_)) else return none
  cards = parts.filter_map(part => if part is :card(it) { it } else { none })
  sticks = parts.filter_map(part => if part is :stick(it) { it } else { none })
  if cards.size > 1 { return none }
  Build { ..box, processor, sticks, card: cards.first(), supply }
}

// What one step carries, the machines that it opens, and the earlier steps that it waits for.
data Errand { carries: List<Carry>, seats: List<Size>, awaited: List<Int> = [] }

fn errands_in(story: Story) -> List<Errand> {
  shelf = story.before.machines.size
  var errands = List<Errand>(), numbers = Map<Place, Int>()
  for trade in story.trades {
    (one, other) = (trade.first.seat, trade.second.seat)
    carries = trade.first.parts_out().map(part => Carry { part, from: one, to: other })
      + trade.second.parts_out().map(part => Carry { part, from: other, to: one })
    errands.push(Errand { carries, seats: [one, other] })
  }

  for step in steps_of(story).filter(it => not it.is_trade()) {
    seats = Map.of(step.refits, at => (Place.refit(at), story.refits[at].change.seat))
    var errand = Errand { carries: [], seats: seats.values() }
    for trip in story.trips {
      (from, to) = (seats.get(trip.from), seats.get(trip.to))
      if from is none and to is none { continue }
      if numbers.get(trip.from) is some(giver) { errand.awaited.push(giver) }
      store = if trip.from == :shop { shelf + 1 } else { shelf }
      errand.carries.push(Carry { part: trip.part, from: from else store, to: to else shelf })
    }

    errands.push(errand)
    for at in step.refits { numbers[:refit(at)] = errands.size }
  }

  for at in 0..errands.size {
    for earlier in 0..at {
      if errands[earlier].seats.any(seat => errands[at].seats.has(seat)) {
        errands[at].awaited.push(earlier + 1)
      }
    }
  }

  errands
}

fn model_piles(carries: [Carry], purchases: List<Part>, cafe: Cafe) -> List<List<Text>>? {
  var heaps = cafe.machines.map(it => parts_in(it.build)) + [cafe.shelf, purchases]
  for carry in carries {
    heaps[carry.from].remove(try heaps[carry.from].find(carry.part))
  }

  for carry in carries { heaps[carry.to].push(carry.part) }
  for seat, machine in cafe.machines {
    build = try assembled(heaps[seat], machine.build)
    had = cafe.games.filter(game => game.needs.are_met_by(machine.build))
    if not build.works() or not had.all(game => game.needs.are_met_by(build)) { return none }
  }

  heaps.map(heap => labels(heap))
}

fn labels(parts: [Part]) -> List<Text> { parts.map(part => part.label()).sorted() }

test "each step of each offer is recorded, or waits, as the model says" {
  set_time_limit(120s)
  seed = each(0..40)
  cafe = each(random_cafe(seed, 10), varied_cafe(seed, 10))
  for offer in find_offers(cafe, is_trading: each(false, true)) {
    story = story_of(offer.plan, cafe)
    (steps, errands) = (steps_of(story), errands_in(story))
    expect steps.size == errands.size and record_step(steps[0], story) is not none
    for at, errand in errands {
      done = record_step(steps[at], story)
      expect Set.of(steps_awaited(steps[at], story)) == Set.of(errand.awaited)
      expect errand.awaited.is_empty() == (done is not none)
      if done is some(it) {
        expect piles(it.after) + [labels(it.left_to_buy)]
          == model_piles(errand.carries, offer.plan.purchases, cafe)
      }
    }
  }
}

test "a step that's recorded gives its machines just the watts and the new games that it lists" {
  set_time_limit(120s)
  seed = each(0..40)
  cafe = each(random_cafe(seed, 10), varied_cafe(seed, 10))
  for offer in find_offers(cafe, is_trading: each(false, true)) {
    story = story_of(offer.plan, cafe)
    for step in steps_of(story) {
      done = record_step(step, story) else continue
      for change in step.changes {
        (had, has) = (cafe.machines[change.seat].build, done.after.machines[change.seat].build)
        expect has.watts() == change.build.watts()
        expect story.new_games(change)
          == cafe.games.filter(it => it.needs.are_met_by(has) and not it.needs.are_met_by(had))
      }
    }
  }
}
