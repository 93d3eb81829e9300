import test_tabs { css, wait }
import ../rules/fixtures { ladder }
import ./page_helpers { choose_rank, mark_done, open_with }

with test_tabs

test "a spare supply comes off the price, and the one that it replaces takes its place" {
  tab = open_with(ladder(), "/computers")
  tab.type("Add a spare part", "450")
  tab.press("enter")
  expect tab.texts(css(".shelf .part")) == ["Lakas 450 W"]
  tab.click("Upgrades")
  wait(1s)
  choose_rank(tab, 2)
  expect tab.texts(css(".plan h2")) == ["3 more seats for ₱4,200"]
  mark_done(tab)
  tab.click("Computers")
  expect tab.texts(css(".shelf .part")) == ["Lakas 250 W"]
  expect tab.texts(css(".machine .kind-card")) == ["Bagyo 60", "Habagat 40 Mini", "Amihan 15"]
  tab.click("Discard Lakas 250 W")
  expect tab.is_visible("The shelf is bare.")
}
