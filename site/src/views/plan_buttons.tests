import json
import test_tabs { css, wait }
import ../rules/fixtures { cafe_of, ladder, needs }
import ./opening { choose_rank, open_with }

with test_tabs

test "a plan that's done is saved, and the next search starts from it" {
  tab = open_with(ladder())
  choose_rank(tab, 2)
  tab.click("Mark as done")
  tab.click("Update my computers")
  expect tab.is_disabled("Mark as done")
  tab.reload()
  wait(1s)
  expect tab.texts(css(".seats .count")) == ["3", "2", "0 → 1"]
}

test "a plan can be called off, undone and redone" {
  tab = open_with(ladder())
  tab.click("Mark as done")
  tab.click("Cancel")
  expect tab.is_disabled("Undo")
  tab.click("Mark as done")
  tab.click("Update my computers")
  tab.click("Undo")
  wait(1s)
  expect tab.texts(css(".seats .count"))[0] == "2 → 3"
  tab.click("Redo")
  wait(1s)
  expect tab.texts(css(".seats .count"))[0] == "3"
}

test "another tab's change isn't overwritten by a plan, or by Undo" {
  tab = open_with(ladder())
  tab.click("Heavy")
  wait(1s)
  tab.click("Mark as done")
  var elsewhere = ladder()
  elsewhere.remove_machine(elsewhere.machines[0].id)
  tab.store(:unsent, "cafe", json.encode(elsewhere))
  tab.click("Update my computers")
  expect tab.has_text(css(".toast"), "it wasn't applied")
  expect tab.stored(:unsent, "cafe") == json.encode(elsewhere)
  expect tab.is_disabled("Undo")
}

test "a plan is copied in full" {
  tab = open_with(ladder())
  choose_rank(tab, 2)
  tab.click("Copy as a message")
  expect tab.copied() == """
    Buy Habagat 40 Mini: ₱3,600
    Total: ₱3,600

    1. Open PC 2
    Take out Amihan 15 for PC 3
    Put in Habagat 40 Mini from the shop
    Now runs Medium

    2. Open PC 3
    Put in Amihan 15 from PC 2
    Now runs Light
    """
}

test "after a plan is done, the best buy is shown, even if the same part would help again" {
  build = ladder().machines[2].build
  tab = open_with(cafe_of([build, build], [("Light", needs(20, 15, 4))]))
  choose_rank(tab, 3)
  expect tab.texts(css(".receipt .part")) == ["Amihan 30 Slim"]
  tab.click("Mark as done")
  tab.click("Update my computers")
  wait(1s)
  expect tab.texts(css("[aria-pressed=true] .rank")) == ["1"]
}
