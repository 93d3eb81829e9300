import json
import test_tabs { css, wait }
import ../rules/fixtures { cafe_of, ladder, needs }
import ../rules/offer { best_for }
import ../rules/plan_helpers { story_of }
import ../rules/sample
import ../rules/search { find_offers }
import ./page_helpers { choose_rank, chosen_rank, mark_done, open_page, open_with, saved_cafe }

with test_tabs

test "a plan that's done is saved, and the next search starts from it" {
  tab = open_with(ladder())
  choose_rank(tab, 2)
  mark_done(tab)
  expect tab.is_disabled("Mark as done")
  tab.reload()
  wait(1s)
  expect tab.texts(css(".seats .count")) == ["3", "2", "0 → 1"]
}

test "a plan can be called off, undone and redone" {
  tab = open_with(ladder())
  tab.click("Mark as done")
  tab.click("Cancel")
  expect tab.is_disabled("Undo")
  mark_done(tab)
  tab.click("Undo")
  wait(1s)
  expect tab.texts(css(".seats .count"))[0] == "2 → 3"
  tab.click("Redo")
  wait(1s)
  expect tab.texts(css(".seats .count"))[0] == "3"
}

test "another tab's change isn't overwritten by a plan, or by Undo" {
  tab = open_with(ladder())
  tab.click("Heavy")
  wait(1s)
  tab.click("Mark as done")
  var elsewhere = ladder()
  elsewhere.remove_machine(elsewhere.machines[0].id)
  tab.store(:unsent, "cafe", json.encode(elsewhere))
  tab.click("Update my computers")
  expect tab.has_text(css(".toast"), "it wasn't applied")
  expect tab.stored(:unsent, "cafe") == json.encode(elsewhere)
  expect tab.is_disabled("Undo")
}

test "a plan that another tab has just marked as done is up to date, and is applied once" {
  tab = open_page()
  tab.click("Mark as done")
  mark_done(open_page())
  wait(1s)
  tab.click("Update my computers")
  expect tab.has_text(css(".toast"), "Your computers are up to date.") and tab.is_disabled("Undo")
  expect saved_cafe(tab).machines[0].build.card == :bagyo_60
  expect saved_cafe(tab).shelf == [:supply(:lakas_250), :supply(:lakas_250)]
}

test "a plan is copied in full" {
  tab = open_with(ladder())
  choose_rank(tab, 2)
  tab.click("Copy as a message")
  expect tab.copied() == """
    Buy Habagat 40 Mini: ₱3,600
    Total: ₱3,600

    1. Open PC 2
    Take out Amihan 15 for PC 3
    Put in Habagat 40 Mini from the shop
    Now runs Medium

    2. Open PC 3
    Put in Amihan 15 from PC 2
    Now runs Light
    """
}

test "a message has the trades, and then the chain, with its exchange of supplies" {
  offers = find_offers(sample.cafe(), is_trading: true)
  offer = best_for(:card(:habagat_45), offers) else panic("it isn't offered")
  story = story_of(offer.plan, sample.cafe())
  expect as_message(offer, story) == """
    Buy Habagat 45: ₱3,700
    Total: ₱3,700

    First, the trades. Nothing is bought for these, and you can stop after any of them.

    1. Trade between PC 3 and PC 6
    Take out Agila 200G from PC 3, for PC 6
    Take out Agila 400G from PC 6, for PC 3
    Put in Agila 400G from PC 6, into PC 3
    Put in Agila 200G from PC 3, into PC 6
    PC 3 will draw 241 W of a safe 280 W
    PC 3 now runs Aswang Nights
    PC 3 now runs Island Drop
    PC 6 will draw 98 W of a safe 200 W, with no new game

    2. Trade between PC 5 and PC 8
    Take out Kalabaw Quad from PC 5, for PC 8
    Take out Kalabaw Duo from PC 8, for PC 5
    Put in Kalabaw Duo from PC 8, into PC 5
    Put in Kalabaw Quad from PC 5, into PC 8
    PC 5 will draw 131 W of a safe 280 W, with no new game
    PC 8 will draw 166 W of a safe 200 W
    PC 8 now runs Tikbalang Tactics

    Then, the chain.

    3. Open PC 2 and PC 5
    Take out Habagat 40 Mini from PC 2, for PC 4
    Take out Lakas 250 W from PC 2, for PC 5
    Take out Lakas 350 W from PC 5, for PC 2
    Put in Habagat 45 from the shop, into PC 2
    Put in Lakas 350 W from PC 5, into PC 2
    Put in Lakas 250 W from PC 2, into PC 5
    PC 2 will draw 241 W of a safe 280 W
    PC 2 now runs Island Drop
    PC 5 will draw 131 W of a safe 200 W, with no new game

    4. Open PC 4
    Take out Amihan 30 Slim for PC 7
    Put in Habagat 40 Mini from PC 2
    Now runs Aswang Nights

    5. Open PC 7
    Put in Amihan 30 Slim from PC 4
    Now runs Barangay Ballers
    """
}

test "after a plan is done, the best buy is shown, even if the same part would help again" {
  build = ladder().machines[2].build
  tab = open_with(cafe_of([build, build], [("Light", needs(20, 15, 4))]))
  choose_rank(tab, 3)
  expect tab.texts(css(".receipt .part")) == ["Amihan 30 Slim"]
  mark_done(tab)
  wait(1s)
  expect chosen_rank(tab) == 1
}
