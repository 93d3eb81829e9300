// What the page does with trades.
import test_tabs { css, wait }
import ../rules/build { Build }
import ../rules/fixtures {
  giver, room_of, room_short_of_one_supply, room_with_one_trade, room_with_two_trades, taker,
}
import ../rules/sample
import ./page_helpers {
  card, choose_rank, mark_done, open_page, open_trading, open_with, saved_cafe, trade_box,
}

with test_tabs

test "a first visit says what trades would gain, and ticking the box ranks them first" {
  tab = open_page()
  expect not tab.is_checked(trade_box) and card(tab, 1)[0] == "Bagyo 60"
  expect tab.texts(css(".trade-note")) == ["Trades would gain 3 seats, with nothing bought."]
  tab.click(trade_box)
  expect tab.is_disabled("Mark as done")
  wait(1s)
  expect tab.count(css(".trade-note")) == 0
  free = "3 seats are free: they come from trades."
  expect [1, 2, 3, 4].map(rank => card(tab, rank)) == [
    ["2 trades", "+3 seats", "Free", "3 seats come from trades."],
    ["Amihan 15", "+4 seats", "₱1,200", "₱1,200 a seat", free],
    ["Habagat 45", "+6 seats", "₱3,700", "₱1,233 a seat", free],
    ["Kalabaw Quad", "Habagat 45", "+7 seats", "₱5,000", "₱1,250 a seat", free],
  ]
  expect tab.texts(css(".route"))[0] == "PC 3 ↔ PC 6, PC 5 ↔ PC 8"
  expect tab.texts(css(".swap h4, .swap .outcome")) == [
    "Trade between PC 3 and PC 6",
    "PC 3 now runs Aswang Nights Island Drop",
    "Trade between PC 5 and PC 8",
    "PC 8 now runs Tikbalang Tactics",
  ]
  expect not tab.texts(css(".offer .part")).has("Agila 400G")
}

test "a plan with trades and an exchange of supplies is done at once, and undone at once" {
  set_time_limit(120s)
  tab = open_trading(sample.cafe())
  choose_rank(tab, 3)
  expect tab.texts(css(".plan hgroup > *")) == [
    "6 more seats for ₱3,700",
    "2 trades and 3 swaps in 7 computers. No seat loses a game.",
    "3 seats are free: they come from trades.",
  ]
  expect tab.texts(css("[aria-pressed=true] .route")) == ["PC 2 → PC 4 → PC 7"]
  expect tab.texts(css(".receipt .part")) == ["Habagat 45"]
  expect tab.texts(css(".stage strong, .step-number"))
    == ["First, the trades.", "1", "2", "Then, the chain.", "3", "4", "5"]

  mark_done(tab)
  wait(1s)
  cafe = saved_cafe(tab)
  (second, fifth) = (cafe.machines[1].build, cafe.machines[4].build)
  expect second.card == :habagat_45 and second.supply == :lakas_350
  expect fifth.processor == :kalabaw_duo and fifth.supply == :lakas_250
  expect cafe.shelf == [:supply(:lakas_250)]
  tab.click("Undo")
  expect saved_cafe(tab) == sample.cafe()
}

test "once the trades are done, the purchases are the same value, with no free seats" {
  tab = open_trading(sample.cafe())
  mark_done(tab)
  wait(1s)
  expect [1, 2, 3].map(rank => card(tab, rank)) == [
    ["Amihan 15", "+1 seat", "₱1,200", "₱1,200 a seat"],
    ["Habagat 45", "+3 seats", "₱3,700", "₱1,233 a seat"],
    ["Kalabaw Quad", "Habagat 45", "+4 seats", "₱5,000", "₱1,250 a seat"],
  ]
}

test "a trade is one step, which takes everything out first and gives both loads" {
  tab = open_trading(room_with_one_trade())
  expect card(tab, 1) == ["1 trade", "+3 seats", "Free", "3 seats come from trades."]
  expect tab.texts(css(".swap :is(h4, .move, .load)")) == [
    "Trade between PC 1 and PC 2",
    "Take out Habagat 45 from PC 1, for PC 2",
    "Take out Lakas 350 W from PC 1, for PC 2",
    "Take out Lakas 250 W from PC 2, for PC 1",
    "Put in Lakas 250 W from PC 2, into PC 1",
    "Put in Habagat 45 from PC 1, into PC 2",
    "Put in Lakas 350 W from PC 1, into PC 2",
    "PC 1 will draw 118 W of a safe 200 W, with no new game",
    "PC 2 will draw 231 W of a safe 280 W",
  ]
}

test "there's no note where there's no trade" {
  builds: List<Build> =
    each([giver, Build { ..taker, case: :cube }], [Build { ..giver, processor: :agila_600 }, taker])
  expect open_with(room_of(builds, [])).count(css(".trade-note")) == 0
}

test "free seats are told apart, when both trades and spares give them" {
  tab = open_trading(room_with_one_trade(spares: [:stick(:ddr4_4)]))
  expect card(tab, 1) == ["Tanda 4 GB DDR4", "+4 seats", "Free", "3 seats come from trades."]
  expect card(tab, 2) == ["1 trade", "+3 seats", "Free", "3 seats come from trades."]
  cards = List.filled_by(tab.count(css(".offer")), at => card(tab, at + 1))
  note =
    "4 seats are free: 3 from trades, and 1 that the spares would give without buying anything."
  expect cards.has([
    "Habagat 45",
    "Lakas 350 W",
    "Tanda 4 GB DDR4",
    "+6 seats",
    "₱4,650",
    "₱2,325 a seat",
    note,
  ])
}

test "a computer that's in two trades is counted once" {
  tab = open_trading(room_with_two_trades())
  expect tab.texts(css(".plan hgroup > *"))[..2]
    == ["2 more seats for free", "2 trades in 3 computers. No seat loses a game."]
  expect tab.texts(css(".outcome"))
    == ["PC 1 now runs Barangay Ballers", "PC 1 now runs Tikbalang Tactics"]
}

test "supplies are exchanged even where there's no trade, but only once the box is ticked" {
  tab = open_trading(room_short_of_one_supply())
  expect card(tab, 1) == ["Habagat 45", "+3 seats", "Free"]
  expect tab.texts(css(".stage, .swap h4")) == ["Open PC 2 and PC 1"]
  tab.click(trade_box)
  wait(1s)
  expect card(tab, 2)[..4] == ["Lakas 350 W", "Habagat 45", "+3 seats", "₱950"]
}

test "a trade fits a phone, even with long names" {
  set_time_limit(120s)
  var cafe = room_with_one_trade()
  for machine in copy cafe.machines {
    expect cafe.save_machine(machine.id, "Pinakamalakas{machine.id}".repeat(5), machine.build)
  }

  tab = open_trading(cafe)
  tab.resize(360, 740)
  expect tab.count(css(".trades .swap")) == 1
  for part in ["html", ".ranking", ".plan"] { expect not tab.overflows_horizontally(css(part)) }
}

test "the chain is numbered on from the trades, in the key, on the desks and in what a step awaits" {
  tab = open_trading(sample.cafe())
  choose_rank(tab, 4)
  expect card(tab, 4)[..2] == ["Kalabaw Quad", "Habagat 45"]
  expect tab.has_text(css(".plan hgroup"), "2 trades and 4 swaps in 7 computers")
  expect tab.texts(css(".key"))[..2] == ["Trades, dotted: steps 1–2", "Chain: steps 3–6"]
  desks = tab.texts(css(".desk :is(.name, .step)")).join(" ")
  expect desks.contains("PC 5 2 3 5 PC 6")
  expect tab.texts(css(".swaps:not(.trades) :is(.step-number, .awaited)")) == [
    "3", "Do step 2 first.",
    "4", "Do step 3 first.",
    "5", "Do steps 2, 3 and 4 first.",
    "6", "Do step 5 first.",
  ]
}
