import test_tabs { css, wait }
import ../rules/fixtures { cafe_of, ladder, needs, room_with_useful_spare }
import ./opening { open_with }

with test_tabs

test "the ranking shows each purchase's chain, seats and price" {
  tab = open_with(ladder())
  expect tab.texts(css(".offer .gain"))
    == ["+1 seat", "+2 seats", "+3 seats", "+2 seats", "+1 seat", "+3 seats"]
  expect tab.texts(css(".offer .price"))
    == ["₱1,200", "₱3,600", "₱5,600", "₱4,650", "₱2,400", "₱7,850"]
  expect tab.texts(css(".offer .rate"))[2] == "₱1,867 a seat"
  expect tab.texts(css(".offer .route"))[..3] == ["PC 3", "PC 2 → PC 3", "PC 1 → PC 2 → PC 3"]
  expect tab.texts(css(".ranking li:nth-child(1) .badge")) == ["Best value"]
  expect tab.texts(css(".ranking li:nth-child(3) .badge")) == ["Most seats"]
}

test "a purchase is ranked and priced without the seats that its spare would give" {
  tab = open_with(room_with_useful_spare())
  expect tab.texts(css(".offer .part"))[..7] == [
    "Habagat 40 Mini",
    "Tanda 4 GB DDR4",
    "Tanda 4 GB DDR4",
    "Amihan 15",
    "Tanda 8 GB DDR4",
    "Tanda 4 GB DDR3",
    "Habagat 40 Mini",
  ]
  expect tab.texts(css(".offer .gain"))[..5]
    == ["+2 seats", "+3 seats", "+4 seats", "+3 seats", "+3 seats"]
  expect tab.texts(css(".offer .price"))[..5] == ["Free", "₱1,150", "₱2,350", "₱1,950", "₱700"]
  expect tab.texts(css(".offer .rate"))[..4]
    == ["₱383 a seat", "₱588 a seat", "₱650 a seat", "₱700 a seat"]
}

test "the budget has to cover the power supply too, and is remembered" {
  tab = open_with(ladder())
  tab.type("Budget slider", "5600")
  expect tab.texts(css(".offer .price")).has("₱5,600")
  tab.type("This month's budget", "5,599")
  tab.press("enter")
  tab.reload()
  wait(1s)
  expect tab.texts(css(".offer .price")) == ["₱1,200", "₱3,600", "₱4,650", "₱2,400"]
}

test "a budget that isn't a sum of money changes nothing" {
  tab = open_with(ladder())
  tab.type("This month's budget", each("-5", "lots", ""))
  tab.press("enter")
  expect tab.count(css(".offer")) == 6
}

test "a power supply isn't counted as a second part" {
  tab = open_with(ladder())
  tab.click("Just one")
  expect tab.count(css(".offer")) == 6
}

test "when nothing is within the limits, they can be stretched to the cheapest plan" {
  tab = open_with(cafe_of([ladder().machines[2].build], [("Light", needs(20, 15, 6))]))
  tab.click("Just one")
  expect tab.is_visible(
    "Nothing within these limits adds a seat. The cheapest plan that does costs ₱1,550."
  )
  tab.type("Budget slider", "0")
  tab.click("Stretch to it")
  expect tab.texts(css(".offer .part")) == ["Tanda 2 GB DDR3", "Amihan 15"]
  expect tab.value("This month's budget") == "1550"
}

test "an empty ranking says why" {
  build = ladder().machines[2].build
  (cafe, reason) = each(
    (cafe_of([], []), "There are no computers"),
    (cafe_of([build], []), "at least one game"),
    (cafe_of([build], [("Chess", needs(1, 1, 1))]), "Keep your money"),
    (cafe_of([build], [("Next year's", needs(99, 1, 1))]), "No purchase"),
  )

  expect open_with(cafe).has_text(css(".empty"), reason)
}

test "a game that's unticked stops counting" {
  tab = open_with(ladder())
  tab.click("Light")
  tab.click("Medium")
  wait(1s)
  expect tab.texts(css(".offer .price")) == ["₱5,600", "₱7,850"]
  expect tab.texts(css(".offer .gain")) == ["+1 seat", "+1 seat"]
}
