import test_tabs { css }
import ../rules/fixtures { ladder }
import ./page_helpers { choose_rank, open_with }

with test_tabs

test "a plan lists its swaps, its receipt and the seats that it adds" {
  tab = open_with(ladder())
  choose_rank(tab, 3)
  expect tab.texts(css(".plan hgroup > *"))
    == ["3 more seats for ₱5,600", "3 swaps in 3 computers. No seat loses a game."]
  expect tab.texts(css(".swap h4, .swap p")) == [
    "Open PC 1",
    "Take out Habagat 40 Mini for PC 2",
    "Take out Lakas 250 W for the shelf",
    "Put in Bagyo 60 from the shop",
    "Put in Lakas 450 W from the shop",
    "Now runs Heavy",
    "Open PC 2",
    "Take out Amihan 15 for PC 3",
    "Put in Habagat 40 Mini from PC 1",
    "Now runs Medium",
    "Open PC 3",
    "Put in Amihan 15 from PC 2",
    "Now runs Light",
  ]
  expect tab.texts(css(".load"))[0] == "Will draw 303 W of a safe 360 W"
  expect tab.texts(css(".receipt dt")) == ["Bagyo 60", "Lakas 450 W", "Total"]
  expect tab.texts(css(".receipt dd")) == ["₱4,200", "₱1,400", "₱5,600"]
  expect tab.texts(css(".seats .count")) == ["2 → 3", "1 → 2", "0 → 1"]
  expect tab.count(css(".pips .had")) == 3 and tab.count(css(".pips .added")) == 3
}

test "a swap that only frees a part says so" {
  tab = open_with(ladder())
  choose_rank(tab, 4)
  expect tab.texts(css(".outcome"))[0] == "No new game yet. This makes way for a later swap."
  expect tab.texts(css(".seats .count")) == ["2 → 3", "1 → 2", "0"]
  expect tab.count(css(".pips .added")) == 2
}

test "a spare that helps comes first, for nothing" {
  var cafe = ladder()
  cafe.shelve([:card(:amihan_30)])
  tab = open_with(cafe)
  expect tab.texts(css(".plan h2")) == ["1 more seat for free"]
  expect tab.texts(css(".move")) == ["Put in Amihan 30 Slim from the shelf"]
  expect tab.texts(css(".receipt dd")) == ["₱0"]
}

test "two free plans can be told apart, and each can be chosen" {
  var cafe = ladder()
  cafe.shelve([:card(:amihan_15), :card(:amihan_30)])
  tab = open_with(cafe)
  expect tab.texts(css(".offer .spare"))[..2] == ["Amihan 15 (spare)", "Amihan 30 Slim (spare)"]
  choose_rank(tab, 2)
  expect tab.texts(css(".move")) == ["Put in Amihan 30 Slim from the shelf"]
}

test "an unticked game that a swap brings along is marked as not counted" {
  var cafe = ladder()
  cafe.save_game(none, "Extra", cafe.games[0].needs)
  cafe.set_wanted(cafe.games[3].id, false)
  tab = open_with(cafe)
  expect tab.texts(css(".plan h2")) == ["1 more seat for ₱1,200"]
  expect tab.texts(css(".games > span")) == ["Light", "Extra (not counted)"]
}
