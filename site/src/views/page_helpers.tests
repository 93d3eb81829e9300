// What the tests use to open the page, to work it and to read it.
import json
import test_tabs { BrowserTab, css, open_tab, wait }
import ../rules/cafe { Cafe }

// Opens the page with whatever the browser has saved, and waits for its search.
pub fn open_page() -> BrowserTab {
  tab = open_tab("/")
  wait(1s)
  tab
}

// Opens the page with a cafe already saved, and waits for its search.
pub fn open_with(cafe: Cafe, address: Str = "/") -> BrowserTab {
  tab = open_tab(address)
  tab.store(:unsent, "cafe", json.encode(cafe))
  wait(1s)
  tab
}

pub const trade_box = "Trade parts between computers"

pub fn open_trading(cafe: Cafe) -> BrowserTab {
  tab = open_with(cafe)
  tab.click(trade_box)
  wait(1s)
  tab
}

pub fn saved_cafe(tab: BrowserTab) -> Cafe {
  json.try_decode<Cafe>(tab.stored(:unsent, "cafe") else "") else panic("no cafe is saved")
}

pub fn choose_rank(tab: BrowserTab, rank: Int) {
  tab.click(css(".ranking li:nth-child({rank}) button"))
}

pub fn choose_offer_of(tab: BrowserTab, labels: [Text]) {
  for rank in 1..=tab.count(css(".offer")) {
    if tab.texts(css(".ranking li:nth-child({rank}) .part")) == labels {
      return choose_rank(tab, rank)
    }
  }

  panic("it isn't offered")
}

pub fn record(tab: BrowserTab, number: Int) {
  tab.click("Done with step {number}")
  tab.click("Record this step")
  wait(1s)
}

// This doesn't wait for the search that follows, so that a test can look at the page meanwhile.
pub fn mark_done(tab: BrowserTab) {
  tab.click("Mark as done")
  tab.click("Update my computers")
}

// Returns an offer's parts, its figures and its note on free seats.
pub fn card(tab: BrowserTab, rank: Int) -> List<Text> {
  tab.texts(
    css(".ranking li:nth-child({rank}) :is(.trades, .part, .gain, .price, .rate, .free-seats)")
  )
}

pub fn chosen_rank(tab: BrowserTab) -> Int {
  [rank] = tab.texts(css(".offer[aria-pressed=true] .rank")) else panic("no one offer is chosen")
  rank.to_int() else panic("a rank is a number")
}
