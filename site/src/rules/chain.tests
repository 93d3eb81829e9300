import ./fixtures { cafe_of, ladder, needs, random_cafe, room_with_free_slots_varied, varied_cafe }
import ./model
import ./sample { build_of }

fn only_continuation(chain: Chain, cafe: Cafe) -> Chain {
  longer = chain.continuations(cafe)
  expect longer.size == 1
  longer[0]
}

test "a card is followed from machine to machine, and its supply is bought" {
  cafe = ladder()
  var chain = Chain(cafe, [:card(:bagyo_60)])
  expect not chain.can_stop()
  for seat in 0..3 {
    chain = only_continuation(chain, cafe)
    expect chain.can_stop() and chain.seats == seat + 1 and chain.plan.swaps[seat].seat == seat
  }

  expect chain.continuations(cafe).is_empty()
  expect chain.plan.purchases == [:card(:bagyo_60), :supply(:lakas_450)]
}

test "what's on the shelf isn't bought, and the smallest supply that will do is used" {
  var cafe = ladder()
  cafe.shelve([:supply(:lakas_550), :supply(:lakas_350), :card(:bagyo_60), :supply(:lakas_450)])
  chain = only_continuation(Chain(cafe, [:card(:bagyo_60)]), cafe)
  expect chain.plan.purchases == []
  expect chain.plan.swaps[0].parts == [:card(:bagyo_60), :supply(:lakas_450)]
  expect Chain(cafe, [:card(:bagyo_60), :card(:bagyo_60)]).plan.purchases == [:card(:bagyo_60)]
}

test "a displaced supply is handed down along with the card that needs it" {
  cafe = cafe_of(
    [
      build_of(:yakal_pro, :tower, :agila_600, [:ddr4_8], :habagat_45, :lakas_350),
      build_of(:molave_d3, :mid, :tamaraw_2, [:ddr3_8], none, :lakas_250),
    ],
    [("Medium", needs(35, 45, 8))],
  )

  first = only_continuation(Chain(cafe, [:card(:bagyo_60)]), cafe)
  second = only_continuation(first, cafe)
  expect first.seats == 0 and second.seats == 1
  expect second.plan.swaps[1] == Swap { seat: 1, parts: [:card(:habagat_45), :supply(:lakas_350)] }
  expect second.plan.price() == 4200 + 1400
}

test "a faster processor that has no graphics only goes in together with a card" {
  cafe = cafe_of(
    [build_of(:yakal_mini, :mid, :agila_400g, [:ddr4_8], none, :lakas_250)],
    [("Chess", needs(70, 0, 1))],
  )

  expect Chain(cafe, [:processor(:agila_600)]).continuations(cafe).is_empty()
  both = Chain(cafe, [:processor(:agila_600), :card(:amihan_30)]).continuations(cafe)
  expect both.filter(chain => chain.can_stop()).map(chain => chain.seats) == [1]
}

test "a part isn't handed down for a game that nobody wants" {
  var cafe = ladder()
  cafe.set_wanted(cafe.games[0].id, false)
  chain = only_continuation(Chain(cafe, [:card(:habagat_40)]), cafe)
  expect chain.continuations(cafe).is_empty()
}

test "a swap that would lose a game gains nothing, even if that game is unticked" {
  before = build_of(:yakal_mini, :mid, :agila_400g, [:ddr4_8], none, :lakas_250)
  after = Build { ..before, processor: :agila_600, card: :amihan_15 }
  var cafe = cafe_of([before], [("Chess", needs(70, 0, 1)), ("Racing", needs(0, 25, 1))])
  cafe.set_wanted(cafe.games[1].id, false)
  expect seats_gained(before, after, cafe.games[..1]) == 1
  expect seats_gained(before, after, cafe.games) is none
}

test "a chain buys a supply for each machine that needs one" {
  cafe = cafe_of(
    [
      build_of(:yakal_pro, :tower, :agila_600, [:ddr4_8], :habagat_40, :lakas_250),
      build_of(:narra_mini, :cube, :kalabaw_max, [:ddr3_8], none, :lakas_250),
    ],
    [("Medium", needs(35, 40, 8))],
  )

  chain = only_continuation(Chain(cafe, [:card(:bagyo_60)]), cafe)
  expect only_continuation(chain, cafe).plan.purchases
    == [:card(:bagyo_60), :supply(:lakas_450), :supply(:lakas_350)]
}

test "a large stick replaces a smaller one, while a stick that's smaller still fills the free slot" {
  cafe = cafe_of(
    [build_of(:yakal_mini, :mid, :agila_400g, [:ddr4_8], none, :lakas_250)],
    [("Huge", needs(0, 0, 20))],
  )

  basket: List<Part> =
    each([:stick(:ddr4_4), :stick(:ddr4_16)], [:stick(:ddr4_16), :stick(:ddr4_4)])
  both = Chain(cafe, basket).continuations(cafe).filter(chain => chain.can_stop())
  expect both.map(chain => chain.loose.map(it => it.part)) == [[:stick(:ddr4_8)]]
}

// For each room that a basket can lead to, this has the lowest price and the seats that it gains.
// Rooms count as one if they only differ in their supplies, or in which stick is in which slot.
type Reach = Map<List<Build>, (Int, Int)>

fn record(edit reach: Reach, builds: [Build], price: Int, seats: Int) {
  room = builds.map(it => Build {
    ..it,
    sticks: it.sticks.sorted_by(stick => stick.gb),
    supply: :lakas_550,
  })

  edit best = reach.get_or_insert(room, (price, seats))
  best = min(best, (price, seats))
}

// The model allows this, so the comparison shows that refusing it costs no seat and no money.
fn takes_a_stick_back(plan: Plan) -> Bool {
  for at, swap in plan.swaps {
    taken_out = plan.swaps[..at].filter(it => it.seat == swap.seat).flat_map(it => it.sticks_out)
    if taken_out.any(stick => swap.parts.has(:stick(stick))) { return true }
  }

  false
}

fn follow(chain: Chain, cafe: Cafe, edit reach: Reach) {
  if chain.can_stop() and not takes_a_stick_back(chain.keep_sticks_in().plan) {
    record(edit reach, chain.builds.map(it => Build { ..it }), chain.plan.price(), chain.seats)
  }

  for next in chain.continuations(cafe) { follow(next, cafe, edit reach) }
}

// This notices a swap that's wrongly allowed or ruled out, even if no best chain has it.
fn compare_with_model(cafe: Cafe, may_exchange: Bool) {
  for basket in model.baskets() {
    var found = Reach(), expected = Reach()
    follow(Chain(cafe, basket, may_exchange_supplies: may_exchange), cafe, edit found)
    for it in model.endings(cafe, basket, may_exchange: may_exchange) {
      record(edit expected, it.builds, it.price, it.seats)
    }

    expect (basket, found) == (basket, expected)
  }
}

test "every basket leads to just the rooms that the model says, and as cheaply" {
  set_time_limit(120s)
  compare_with_model(varied_cafe(each(0..300), 4), false)
}

test "with supplies exchanged, every basket leads to the model's rooms as cheaply" {
  set_time_limit(120s)
  seed = each(0..150)
  compare_with_model(each(varied_cafe(seed, 4), random_cafe(seed, 4)), true)
}

// Returns how many chains were spared from putting a stick back.
fn check_mended(chain: Chain, cafe: Cafe) -> Int {
  var count = chain.continuations(cafe).sum(next => check_mended(next, cafe))
  mended = chain.keep_sticks_in().plan
  if not takes_a_stick_back(chain.plan) {
    expect mended == chain.plan
  } else if mended.carry_out(cafe) is some(it) {
    var reached = Reach(), expected = Reach()
    seats = it.after.game_seats() - cafe.game_seats()
    record(edit reached, it.after.machines.map(machine => machine.build), mended.price(), seats)
    record(edit expected, chain.builds.map(b => Build { ..b }), chain.plan.price(), chain.seats)
    expect reached == expected
    count += 1
  }

  count
}

test "leaving a stick in its machine leads to the same room, for the same price" {
  set_time_limit(120s)
  cafe = room_with_free_slots_varied(each(0..20))
  is_trading = each(false, true)
  baskets = model.baskets().filter(basket => basket.any(part => part is :stick(_)))
  expect baskets.sum(it => check_mended(Chain(cafe, it, may_exchange_supplies: is_trading), cafe))
    > 0
}
