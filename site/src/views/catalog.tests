import test_tabs { BrowserTab, css, wait }
import ../rules/fixtures { ladder, room_short_of_memory, room_with_useful_spare }
import ../rules/sample
import ./page_helpers { mark_done, open_trading, open_with, trade_box }

with test_tabs

test "parts are listed by their chain's value, with its supply counted" {
  tab = open_with(ladder(), "/catalog")
  expect tab.texts(css("tbody .part"))[..4]
    == ["Amihan 15", "Habagat 40 Mini", "Bagyo 60", "Habagat 45"]
  tab.type(css("[type=search]"), "270 mm")
  expect tab.texts(css("tbody :is(th, td)")).filter(text => text != "") == [
    "Bagyo 60",
    "Graphics card",
    "graphics 60, 270 mm, 2 slots, 185 W",
    "₱4,200",
    "1 PC",
    "3 seats",
    "₱1,867",
  ]
}

// Returns a part's "Chain adds" and "Per seat".
fn chain_figures(tab: BrowserTab, part: Str) -> List<Text> {
  cells = tab.texts(css("tbody :is(th, td)")).filter(text => text != "")
  row = cells.find(part) else panic("the part has no row")
  cells[row + 5..row + 7]
}

test "a part adds as much before its spare's free plan is done as after" {
  tab = open_with(room_with_useful_spare(), "/catalog")
  expect chain_figures(tab, "Tanda 4 GB DDR3") == ["1 seat", "₱700"]
  expect tab.texts(css("tbody .part"))[0] == "Tanda 4 GB DDR4"
  tab.click("Upgrades")
  expect tab.texts(css(".plan h2")) == ["2 more seats for free"]
  mark_done(tab)
  tab.click("Catalog")
  wait(1s)
  expect chain_figures(tab, "Tanda 4 GB DDR3") == ["1 seat", "₱700"]
}

test "a part whose twin is spare adds what the two gain beyond that spare" {
  tab = open_with(room_short_of_memory([:stick(:ddr3_4)]), "/catalog")
  expect chain_figures(tab, "Tanda 4 GB DDR3") == ["2 seats", "₱350"]
}

test "a row leaves out the trades' seats, and its verdicts are for the computers as they stand" {
  set_time_limit(120s)
  tab = open_trading(sample.cafe())
  tab.type("Budget slider", "0")
  tab.click("Catalog")
  expect chain_figures(tab, "Habagat 45") == ["3 seats", "₱1,233"]
  expect chain_figures(tab, "Agila 400G") == ["–", "–"]
  tab.click("Agila 400G")
  expect tab.texts(css(".fit .badge"))[2] == "Upgrade"
  tab.click("Close")
  tab.click("Habagat 45")
  tab.click("Raise the budget to ₱3,700 and see its chain")
  expect tab.is_checked(trade_box) and tab.texts(css(".plan h2")) == ["6 more seats for ₱3,700"]
}

test "the catalog is filtered to what would upgrade one computer" {
  tab = open_with(ladder(), "/catalog")
  tab.type("Computer", "Upgrades for PC 3")
  expect tab.texts(css("tbody .kind-card")) == ["Amihan 15", "Amihan 30 Slim"]
  expect tab.texts(css("tbody .kind-processor")) == ["Kalabaw Quad", "Kalabaw Max"]
  expect tab.texts(css("tbody .kind-memory"))
    == ["Tanda 2 GB DDR3", "Tanda 4 GB DDR3", "Tanda 8 GB DDR3"]
}

test "a part says why it won't go in each computer, and leads to its chain" {
  tab = open_with(ladder(), "/catalog")
  tab.click("Kidlat 80")
  expect tab.texts(css(".fit .badge")) == ["Needs a supply", "Won't work", "Won't work"]
  expect tab.texts(css(".fit small")) == [
    "It would draw 258 W, and its supply is only safe up to 200 W.",
    "The card is longer than the 200 mm that the case allows.",
    "The card is longer than the 180 mm that the case allows.",
  ]
  tab.click("Raise the budget to ₱10,750 and see its chain")
  expect tab.texts(css(".plan h2")) == ["3 more seats for ₱10,750"]
}

test "the filter goes back to all parts when its computer has gone" {
  tab = open_with(ladder(), "/computers")
  tab.click("Add computer")
  tab.click("Save")
  tab.click("Catalog")
  tab.type("Computer", "Upgrades for PC 4")
  tab.click("Undo")
  expect tab.texts(css("select[aria-label=Computer] option:checked")) == ["All parts"]
  expect tab.count(css("tbody .part")) == 28
}
