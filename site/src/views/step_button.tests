import json
import test_tabs { BrowserTab, css, open_tab, wait }
import ../rules/build { Build }
import ../rules/fixtures { giver, ladder, room_of, room_with_one_trade }
import ../rules/sample { build_of }
import ../rules/cafe { Cafe }
import ./page_helpers {
  card, choose_offer_of, choose_rank, chosen_rank, open_trading, open_with, record, saved_cafe,
  trade_box,
}

with test_tabs

fn open_sample_trading() -> BrowserTab {
  tab = open_tab("/")
  tab.click(trade_box)
  wait(1s)
  tab
}

fn record_titled(tab: BrowserTab, title: Text) {
  record(tab, 1 + (tab.texts(css(".swap h4")).find(title) else panic("there's no such step")))
}

fn undo(tab: BrowserTab) {
  tab.click("Undo")
  wait(1s)
}

// Returns the cafe with the machine of this number, counting from 1, changed by hand.
fn edited(take cafe: Cafe, number: Int, change: fn(Build) -> Build) -> Cafe {
  machine = copy cafe.machines[number - 1]
  expect cafe.save_machine(machine.id, machine.name, change(machine.build))
  cafe
}

fn after_first_trade(cafe: Cafe) -> Cafe {
  half = edited(cafe, 3, it => Build { ..it, processor: :agila_400g })
  edited(half, 6, it => Build { ..it, processor: :agila_200g })
}

fn after_second_trade(cafe: Cafe) -> Cafe {
  half = edited(cafe, 5, it => Build { ..it, processor: :kalabaw_duo })
  edited(half, 8, it => Build { ..it, processor: :kalabaw_quad })
}

test "the second trade is recorded without the first, which is then a plan of one step" {
  tab = open_sample_trading()
  expect tab.texts(css(".swap button")) == ["Done", "Done"]
  tab.click("Done with step 2")
  expect tab.is_visible("Have you done this step in PC 5 and PC 8?")
  tab.click("Record this step")
  expect tab.is_disabled("Done with step 1")
  wait(1s)
  expect saved_cafe(tab) == after_second_trade(sample.cafe())
  expect tab.has_text(css(".toast"), "Recorded the step in PC 5 and PC 8.")
  expect chosen_rank(tab) == 1
  expect card(tab, 1) == ["1 trade", "+2 seats", "Free", "2 seats come from trades."]
  expect tab.texts(css(".swap h4")) == ["Trade between PC 3 and PC 6"]
  expect tab.count(css(".swap button")) == 0 and not tab.is_disabled("Mark as done")
  undo(tab)
  expect saved_cafe(tab) == sample.cafe() and tab.is_disabled("Undo")
}

test "a purchase stays chosen as its trades are recorded, and Undo takes them back one by one" {
  tab = open_sample_trading()
  choose_offer_of(tab, ["Habagat 45"])
  record(tab, 1)
  expect saved_cafe(tab) == after_first_trade(sample.cafe())
  expect chosen_rank(tab) == 3
  expect card(tab, 3) == [
    "Habagat 45",
    "+4 seats",
    "₱3,700",
    "₱1,233 a seat",
    "1 seat is free: it comes from trades.",
  ]
  expect tab.texts(css(".swap h4"))[0] == "Trade between PC 5 and PC 8"
  record(tab, 1)
  expect saved_cafe(tab) == after_second_trade(after_first_trade(sample.cafe()))
  expect chosen_rank(tab) == 2
  expect card(tab, 2) == ["Habagat 45", "+3 seats", "₱3,700", "₱1,233 a seat"]
  undo(tab)
  expect saved_cafe(tab) == after_first_trade(sample.cafe())
}

test "a purchase is recorded before its trades, which are then the choice" {
  tab = open_sample_trading()
  choose_offer_of(tab, ["Amihan 15"])
  record(tab, 3)
  expect chosen_rank(tab) == 1
  expect card(tab, 1) == ["2 trades", "+3 seats", "Free", "3 seats come from trades."]
  tab.reload()
  wait(1s)
  expect saved_cafe(tab) == edited(sample.cafe(), 7, it => Build { ..it, card: :amihan_15 })
  expect chosen_rank(tab) == 1 and card(tab, 1)[0] == "2 trades"
}

test "only the part that the step takes is bought, and the other is then the choice" {
  second = build_of(:molave_d3, :cube, :tamaraw_2, [:ddr3_4, :ddr3_4], none, :lakas_250)
  cafe = room_of([giver, second], [])
  tab = open_with(cafe)
  choose_offer_of(tab, ["Tanda 4 GB DDR4", "Amihan 15"])
  expect card(tab, chosen_rank(tab)).has("₱2,350")
  record_titled(tab, "Open PC 1")
  expect saved_cafe(tab) == edited(cafe, 1, it => Build { ..it, sticks: [:ddr4_4, :ddr4_4] })
  expect tab.value("This month's budget") == "8000"
  expect tab.texts(css(".offer .part")) == ["Habagat 40 Mini", "Amihan 30 Slim", "Amihan 15"]
  expect chosen_rank(tab) == 3
  expect card(tab, 3) == ["Amihan 15", "+1 seat", "₱1,200", "₱1,200 a seat"]
}

test "the part that a recorded step takes out goes on the shelf" {
  second = build_of(:narra_mini, :cube, :kalabaw_duo, [:ddr3_4, :ddr3_2], :amihan_30, :lakas_250)
  cafe = room_of([giver, second], [])
  tab = open_with(cafe)
  choose_offer_of(tab, ["Tanda 4 GB DDR4", "Kalabaw Quad"])
  expect card(tab, chosen_rank(tab)).has("₱2,450")
  record_titled(tab, "Open PC 2")
  var expected = edited(cafe, 2, it => Build { ..it, processor: :kalabaw_quad })
  expected.shelve([:processor(:kalabaw_duo)])
  expect saved_cafe(tab) == expected
  expect card(tab, chosen_rank(tab)) == ["Tanda 4 GB DDR4", "+3 seats", "₱1,150", "₱383 a seat"]
}

test "a step that's called off, or overtaken by another tab, isn't recorded" {
  tab = open_sample_trading()
  tab.click("Done with step 2")
  tab.click("Cancel")
  expect tab.is_visible("Make it yours") and tab.is_disabled("Undo")
  expect tab.stored(:unsent, "cafe") is none
  tab.click("Done with step 2")
  open_tab("/").click("Moon Eater")
  wait(1s)
  tab.click("Record this step")
  wait(1s)
  var expected = sample.cafe()
  expected.set_wanted(expected.games[5].id, false)
  expect saved_cafe(tab) == expected and not tab.is_checked("Moon Eater")
  expect tab.has_text(css(".toast"), "the step wasn't recorded") and tab.is_disabled("Undo")
}

test "nor is one that another tab has just recorded, even if this tab hasn't heard" {
  tab = open_sample_trading()
  choose_offer_of(tab, ["Amihan 15"])
  tab.click("Done with step 3")
  elsewhere = edited(sample.cafe(), 7, it => Build { ..it, card: :amihan_15 })
  tab.store(:unsent, "cafe", json.encode(elsewhere), is_heard: each(true, false))
  tab.click("Record this step")
  expect saved_cafe(tab) == elsewhere
  expect tab.has_text(css(".toast"), "the step wasn't recorded") and tab.is_disabled("Undo")
}

test "a step says which one it waits for, and can be recorded once that is" {
  tab = open_with(ladder())
  choose_offer_of(tab, ["Bagyo 60", "Lakas 450 W"])
  expect [1, 2, 3].map(number => tab.is_disabled("Done with step {number}")) == [false, true, true]
  expect tab.texts(css(".awaited")) == ["Do step 1 first.", "Do step 2 first."]
  record(tab, 1)
  expect chosen_rank(tab) == 1
  expect card(tab, 1) == ["Habagat 40 Mini", "+2 seats", "Free"]
  expect tab.texts(css(".swap h4")) == ["Open PC 2", "Open PC 3"]
  expect not tab.is_disabled("Done with step 1")
}

fn are_disabled(tab: BrowserTab) -> List<Bool> {
  List.filled_by(tab.count(css(".swap")), at => tab.is_disabled("Done with step {at + 1}"))
}

test "a step waits for the trade in its computer, and then gives the game and the watts it lists" {
  tab = open_trading(
    room_of(
      [
        build_of(:narra_plus, :slim, :kalabaw_quad, [:ddr3_2], :amihan_30, :lakas_250),
        build_of(:molave_d3, :tower, :tamaraw_4, [:ddr3_2], :habagat_40, :lakas_250),
        build_of(:molave_d4, :mid, :tamaraw_4, [:ddr4_4], none, :lakas_250),
        build_of(:narra_plus, :mid, :kalabaw_quad, [:ddr3_4], none, :lakas_250),
      ],
      [],
    )
  )

  choose_offer_of(tab, ["Tanda 2 GB DDR3", "Lakas 350 W"])
  expect card(tab, chosen_rank(tab)).has("₱1,300") and are_disabled(tab) == [false, false, true]
  expect tab.texts(css(".awaited")) == ["Do step 2 first."]
  record(tab, 2)
  expect tab.texts(css(".swap h4")) == ["Trade between PC 1 and PC 3", "Open PC 4"]
  expect are_disabled(tab) == [false, false]
  expect tab.texts(css(".swaps:not(.trades) :is(.load, .game)"))
    == ["Will draw 201 W of a safe 280 W", "Tikbalang Tactics"]
  record(tab, 2)
  tab.click("Computers")
  expect tab.attribute(css(".machine:nth-child(4) .desk svg"), "aria-label")
    == "Runs Jeepney Rush, Barangay Ballers, Tikbalang Tactics"
  expect tab.texts(css(".power small"))[3] == "Draws 201 W of a safe 280 W"
}

test "a step can't spoil an earlier trade, and names each step that it waits for" {
  tab = open_trading(
    room_of(
      [
        build_of(:narra_plus, :slim, :kalabaw_max, [:ddr3_8], none, :lakas_450),
        build_of(:molave_d3, :mid, :tamaraw_4, [:ddr3_4], :habagat_40, :lakas_350),
        build_of(:narra_plus, :cube, :kalabaw_quad, [:ddr3_4], :amihan_30, :lakas_350),
      ],
      [],
    )
  )

  choose_offer_of(tab, ["Habagat 40 Mini"])
  expect card(tab, chosen_rank(tab))[1..3] == ["+3 seats", "₱3,600"]
    and are_disabled(tab) == [false, false, true]
  expect tab.texts(css(".awaited")) == ["Do steps 1 and 2 first."]
  record(tab, 2)
  expect card(tab, chosen_rank(tab))[..3] == ["Amihan 30 Slim", "+3 seats", "Free"]
  expect are_disabled(tab) == [false, true]
  expect tab.texts(css(".awaited")) == ["Do step 1 first."]
}

expect do_first([1, 2]) == "Do steps 1 and 2 first."
expect do_first([1, 2, 4]) == "Do steps 1, 2 and 4 first."

test "on a phone the buttons are large enough to tap, and the question fits with long names" {
  set_time_limit(120s)
  var cafe = room_with_one_trade()
  for machine in copy cafe.machines {
    expect cafe.save_machine(machine.id, "Pinakamalakas{machine.id}".repeat(5), machine.build)
  }

  tab = open_trading(cafe)
  tab.resize(360, 740)
  choose_rank(tab, 2)
  buttons = tab.bounding_boxes(css(".swap button"))
  expect buttons.size == 2 and buttons.all(it => it.width >= 44.0 and it.height >= 44.0)
  tab.click("Done with step 1")
  for part in ["html", "dialog"] { expect not tab.overflows_horizontally(css(part)) }
  tab.click("Record this step")
  expect not tab.overflows_horizontally(css(".toast"))
}
