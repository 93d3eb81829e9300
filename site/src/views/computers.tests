import test_tabs { css, wait }
import ../rules/fixtures { ladder }
import ./page_helpers { open_with }

with test_tabs

test "each computer shows its parts, its load and its games" {
  tab = open_with(ladder(), "/computers")
  expect tab.texts(css(".machine:nth-child(2) .part"))
    == ["Tamaraw 2", "Amihan 15", "Tanda 8 GB DDR3", "Lakas 250 W"]
  expect tab.texts(css(".power small"))[1] == "Draws 128 W of a safe 200 W"
  expect tab.attribute(css(".machine:nth-child(1) .desk svg"), "aria-label") == "Runs Light, Medium"
  expect tab.texts(css(".tile.lit")) == ["L", "M", "L"]
}

test "a computer can't be saved until its parts go together" {
  tab = open_with(ladder(), "/computers")
  tab.click("Add computer")
  tab.type("Processor", "tamaraw_4")
  tab.type("Graphics card", "bagyo_60")
  tab.type("Memory slot 1", "Empty")
  expect tab.texts(css(".verdict p")) == [
    "The processor needs socket T2, and the board has A4.",
    "The card is longer than the 250 mm that the case allows.",
    "It needs at least one stick of memory.",
    "It would draw 300 W, and its supply is only safe up to 200 W.",
  ]
  expect tab.is_disabled("Save")
  tab.type("Board", "molave_d3")
  tab.type("Case", "tower")
  tab.type("Memory slot 2", "ddr3_8")
  tab.type("Power supply", "lakas_450")
  tab.click("Save")
  tab.reload()
  expect tab.texts(css(".machine:nth-child(4) .part"))
    == ["Tamaraw 4", "Bagyo 60", "Tanda 8 GB DDR3", "Lakas 450 W"]
}

test "a smaller board doesn't silently drop a stick" {
  tab = open_with(ladder(), "/computers")
  tab.click("Edit PC 1")
  tab.type("Memory slot 2", "ddr4_4")
  tab.type("Memory slot 4", "ddr4_4")
  tab.type("Board", "yakal_mini")
  expect tab.texts(css(".verdict p")) == ["The board only has 2 memory slots."]
  tab.type("Memory slot 4", "Empty")
  expect tab.texts(css(".verdict p")) == ["It all fits, and draws 191 W."]
}

test "a name has to be its own, and a canceled edit leaves no trace" {
  tab = open_with(ladder(), "/computers")
  tab.click("Edit PC 1")
  tab.type("Name", " pc 2 ")
  expect tab.texts(css(".verdict p")) == ["The name PC 2 is taken."]
  tab.type("Name", " ")
  tab.press("enter")
  expect tab.texts(css(".verdict p")) == ["Give it a name."]
  tab.click("Cancel")
  tab.click("Edit PC 3")
  expect tab.value("Name") == "PC 3"
  tab.click("Save")
  expect tab.is_disabled("Undo")
}

test "a copy gets a free name, and the ranking follows the room" {
  tab = open_with(ladder(), "/computers")
  tab.click("Remove PC 1")
  tab.click("Copy PC 2")
  tab.click("Save")
  tab.click("Remove PC 3")
  tab.click("Remove PC 2")
  expect tab.texts(css(".machine h2")) == ["PC 4"]
  tab.click("Upgrades")
  wait(1s)
  expect tab.texts(css(".offer .part, .offer .route")) == ["Habagat 40 Mini", "PC 4"]
}
