import test_tabs { BrowserTab, css, open_tab, wait }
import ./views/opening { choose_offer_of, choose_rank, record }

with test_tabs

fn open_sample() -> BrowserTab {
  tab = open_tab("/")
  wait(1s)
  tab
}

fn chosen_card(tab: BrowserTab) -> List<Text> {
  tab.texts(css(".offer[aria-pressed=true] :is(.rank, .trades, .part, .gain, .price)"))
}

fn after_reload(tab: BrowserTab) -> List<Text> {
  tab.reload()
  wait(1s)
  chosen_card(tab)
}

test "a plan that's under way is still chosen after a reload, until it's marked as done" {
  tab = open_sample()
  choose_offer_of(tab, ["Tanda 4 GB DDR4", "Amihan 30 Slim"])
  expect after_reload(tab)[1..3] == ["Tanda 4 GB DDR4", "Amihan 30 Slim"]
  record(tab, 1)
  expect after_reload(tab) == ["5", "Amihan 30 Slim", "+2 seats", "₱2,400"]
  tab.click("Mark as done")
  tab.click("Update my computers")
  wait(1s)
  expect chosen_card(tab)[0] == "1" and after_reload(tab)[0] == "1"
}
