import test_tabs { css, open_tab, wait }
import ../rules/fixtures { ladder }
import ./page_helpers { card, open_with, trade_box }

with test_tabs

test "the budget has to cover the power supply too, and is remembered" {
  tab = open_with(ladder())
  tab.type("Budget slider", "5600")
  expect tab.texts(css(".offer .price")).has("₱5,600")
  tab.type("This month's budget", "5,599")
  tab.press("enter")
  tab.reload()
  wait(1s)
  expect tab.texts(css(".offer .price")) == ["₱1,200", "₱3,600", "₱4,650", "₱2,400"]
}

test "a budget that isn't a sum of money changes nothing" {
  tab = open_with(ladder())
  tab.type("This month's budget", each("-5", "lots", ""))
  tab.press("enter")
  expect tab.count(css(".offer")) == 6
}

test "a power supply isn't counted as a second part" {
  tab = open_with(ladder())
  tab.click("Just one")
  expect tab.count(css(".offer")) == 6
}

test "a game that's unticked stops counting" {
  tab = open_with(ladder())
  tab.click("Light")
  tab.click("Medium")
  wait(1s)
  expect tab.texts(css(".offer .price")) == ["₱5,600", "₱7,850"]
  expect tab.texts(css(".offer .gain")) == ["+1 seat", "+1 seat"]
}

test "limits that an earlier version saved are kept, and the box is remembered with them" {
  tab = open_tab("/")
  tab.store(:local, "limits", `{"budget":3000,"max_parts":1}`)
  tab.reload()
  wait(1s)
  expect tab.value("This month's budget") == "3000" and not tab.is_checked(trade_box)
  expect tab.attribute("Just one", "aria-pressed") == "true"
  tab.click(trade_box)
  tab.type("Budget slider", "0")
  tab.reload()
  wait(1s)
  expect tab.is_checked(trade_box) and tab.count(css(".offer")) == 1
  expect card(tab, 1) == ["2 trades", "+3 seats", "Free", "3 seats come from trades."]
}
