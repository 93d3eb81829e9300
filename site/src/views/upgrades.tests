import test_tabs { css }
import ../rules/fixtures {
  cafe_of, ladder, needs, room_of, room_short_of_memory, room_short_of_one_supply,
  room_with_free_slots, room_with_useful_spare,
}
import ../rules/sample { build_of }
import ./page_helpers { card, choose_rank, mark_done, open_trading, open_with, saved_cafe }

with test_tabs

test "the ranking shows each purchase's chain, seats and price" {
  tab = open_with(ladder())
  expect tab.texts(css(".offer .gain"))
    == ["+1 seat", "+2 seats", "+3 seats", "+2 seats", "+1 seat", "+3 seats"]
  expect tab.texts(css(".offer .price"))
    == ["₱1,200", "₱3,600", "₱5,600", "₱4,650", "₱2,400", "₱7,850"]
  expect tab.texts(css(".offer .rate"))[2] == "₱1,867 a seat"
  expect tab.texts(css(".offer .route"))[..3] == ["PC 3", "PC 2 → PC 3", "PC 1 → PC 2 → PC 3"]
  expect tab.texts(css(".ranking li:nth-child(1) .badge")) == ["Best value"]
  expect tab.texts(css(".ranking li:nth-child(3) .badge")) == ["Most seats"]
}

test "a purchase is ranked and priced without the seats that its spare would give" {
  tab = open_with(room_with_useful_spare())
  expect tab.texts(css(".offer .part"))[..7] == [
    "Habagat 40 Mini",
    "Tanda 4 GB DDR4",
    "Tanda 4 GB DDR4",
    "Amihan 15",
    "Tanda 8 GB DDR4",
    "Tanda 4 GB DDR3",
    "Habagat 40 Mini",
  ]
  expect tab.texts(css(".offer .gain"))[..5]
    == ["+2 seats", "+3 seats", "+4 seats", "+3 seats", "+3 seats"]
  expect tab.texts(css(".offer .price"))[..5] == ["Free", "₱1,150", "₱2,350", "₱1,950", "₱700"]
  expect tab.texts(css(".offer .rate"))[..4]
    == ["₱383 a seat", "₱588 a seat", "₱650 a seat", "₱700 a seat"]
}

test "an offer's card and its plan count all its seats, and say how many are free" {
  tab = open_with(room_with_useful_spare())
  note = "2 seats are free: the spares would give that many without buying anything."
  expect tab.texts(css(".ranking li:nth-child(5) .free-seats")) == [note]
  expect tab.count(css(".free-seats")) == 1
  choose_rank(tab, 5)
  expect tab.texts(css(".plan h2, .plan .free-seats")) == ["3 more seats for ₱700", note]
  tab.type("Budget slider", "700")
  expect tab.texts(css(".ranking li:nth-child(2) :is(.price, .badge)")) == ["₱700", "Most seats"]
}

test "two spares are one free plan, if they'd gain less one after the other" {
  tab = open_with(room_short_of_memory([:stick(:ddr3_4), :stick(:ddr3_4)]))
  expect card(tab, 1) == ["Tanda 4 GB DDR3", "Tanda 4 GB DDR3", "+4 seats", "Free"]
  mark_done(tab)
  expect saved_cafe(tab).machines.map(it => it.build.sticks.map(stick => stick.gb))
    == [[2, 2, 2, 2], [4, 4]]
  expect saved_cafe(tab).shelf == []
}

test "a purchase goes with a spare, if they'd gain less one after the other" {
  tab = open_with(room_short_of_memory([:stick(:ddr3_4)]))
  (spare, note) = (
    "Tanda 4 GB DDR3",
    "2 seats are free: the spares would give that many without buying anything.",
  )

  expect card(tab, 1) == [spare, "+2 seats", "Free"]
  expect card(tab, 2) == ["Tanda 4 GB DDR3", spare, "+4 seats", "₱700", "₱350 a seat", note]
  expect card(tab, 3) == ["Tanda 2 GB DDR3", spare, "+3 seats", "₱350", "₱350 a seat", note]
}

test "a spare and a purchase that have nothing to do with each other stay separate offers" {
  var cafe = sample.cafe()
  cafe.shelve([:card(:amihan_15)])
  tab = open_with(cafe)
  expect tab.count(css(".offer")) == 17
  expect card(tab, 1) == ["Amihan 15", "+1 seat", "Free"]
  expect card(tab, 4) == ["Tanda 4 GB DDR4", "+1 seat", "₱1,150", "₱1,150 a seat"]
  for rank in 2..=17 { expect not card(tab, rank).has("Amihan 15") }
}

test "a stick stays in its computer, and isn't handed down to it" {
  tab = open_with(room_with_free_slots())
  expect card(tab, 2)[..4] == ["Tanda 4 GB DDR3", "Kidlat 80", "+4 seats", "₱700"]
  expect card(tab, 3)[..4] == ["Tanda 8 GB DDR3", "Kidlat 80", "+6 seats", "₱1,400"]
  choose_rank(tab, 2)
  expect tab.texts(css(".swap .move")).filter(move => move.contains("Tanda"))
    == ["Put in Tanda 4 GB DDR3 from the shop"]
  expect tab.texts(css(".route"))[1] == "PC 3 → PC 1 → PC 6 → PC 2"
  mark_done(tab)
  build = saved_cafe(tab).machines[0].build
  expect build.sticks.map(stick => stick.gb).sorted() == [2, 4] and build.card == :habagat_45
}

test "a spare that's no use alone gives no free seats" {
  build = build_of(:molave_d3, :mid, :tamaraw_2, [:ddr3_2], none, :lakas_250)
  tab = open_with(room_of([build], [:card(:amihan_15)]))
  expect card(tab, 1) == ["Tanda 2 GB DDR3", "Amihan 15", "+1 seat", "₱350", "₱350 a seat"]
  expect tab.count(css(".ranking li:nth-child(1) .free-seats, .plan .free-seats")) == 0
}

test "the free seats may be in another computer, and the purchase may be just a supply" {
  tab = open_with(room_short_of_one_supply())
  figures = ":is(.part, .gain, .price, .route, .rate, .free-seats, .badge)"
  expect tab.texts(css(".ranking li:nth-child(1) {figures}"))
    == ["Habagat 45", "+1 seat", "Free", "PC 1", "Best value"]
  expect tab.texts(css(".ranking li:nth-child(2) {figures}")) == [
    "Lakas 350 W",
    "Habagat 45",
    "+3 seats",
    "₱950",
    "PC 2",
    "₱475 a seat",
    "1 seat is free: the spares would give that many without buying anything.",
  ]
}

// With nothing bought, the spare Habagat could free PC 1's Amihan for PC 2.
test "an offer whose seats are all free goes last, and has no price a seat" {
  var cafe = cafe_of(
    [
      build_of(:molave_d3, :mid, :tamaraw_2, [:ddr3_4], :amihan_15, :lakas_250),
      build_of(:narra_mini, :cube, :kalabaw_max, [:ddr3_4], none, :lakas_250),
    ],
    [("Light", needs(20, 15, 4))],
  )

  cafe.shelve([:card(:habagat_40), :card(:amihan_15)])
  tab = open_with(cafe)
  expect card(tab, tab.count(css(".offer"))) == [
    "Lakas 350 W",
    "Habagat 40 Mini",
    "+1 seat",
    "₱950",
    "1 seat is free: the spares would give that many without buying anything.",
  ]
}

test "a phone shows at least three offers at once, even with their notes on free seats" {
  set_time_limit(120s)
  tab = if each(false, true) { open_with(sample.cafe()) } else { open_trading(sample.cafe()) }
  tab.resize(360, 640)
  list = tab.bounding_box(css(".ranking"))
  offers = tab.bounding_boxes(css(".offer"))
  expect list.height < 500.0 and offers.all(offer => offer.x + offer.width <= 360.0)
  for last in 2..offers.size {
    expect offers[last].y + offers[last].height - offers[last - 2].y <= list.height
  }
}

test "when nothing is within the limits, they can be stretched to the cheapest plan" {
  tab = open_with(cafe_of([ladder().machines[2].build], [("Light", needs(20, 15, 6))]))
  tab.click("Just one")
  expect tab.is_visible(
    "Nothing within these limits adds a seat. The cheapest plan that does costs ₱1,550."
  )
  tab.type("Budget slider", "0")
  tab.click("Stretch to it")
  expect tab.texts(css(".offer .part")) == ["Tanda 2 GB DDR3", "Amihan 15"]
  expect tab.value("This month's budget") == "1550"
}

test "an empty ranking says why" {
  build = ladder().machines[2].build
  (cafe, reason) = each(
    (cafe_of([], []), "There are no computers"),
    (cafe_of([build], []), "at least one game"),
    (cafe_of([build], [("Chess", needs(1, 1, 1))]), "Keep your money"),
    (cafe_of([build], [("Next year's", needs(99, 1, 1))]), "No purchase"),
  )

  expect open_with(cafe).has_text(css(".empty"), reason)
}
