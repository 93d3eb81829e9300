import random
import test_tabs { BrowserTab, css, open_blank_tab, open_tab, wait }
import ./rules/fixtures { ladder, room_with_one_trade, room_with_two_trades }
import ./rules/sample
import ./views/page_helpers {
  card, choose_offer_of, choose_rank, chosen_rank, mark_done, open_page, open_trading, open_with,
  record, trade_box,
}

with test_tabs

fn rank_after_reload(tab: BrowserTab) -> Int {
  tab.reload()
  wait(1s)
  chosen_rank(tab)
}

test "a plan that's under way is still chosen after a reload, until it's marked as done" {
  set_time_limit(120s)
  tab = open_with(sample.cafe())
  choose_offer_of(tab, ["Tanda 4 GB DDR4", "Amihan 30 Slim"])
  expect card(tab, rank_after_reload(tab))[..2] == ["Tanda 4 GB DDR4", "Amihan 30 Slim"]
  record(tab, 1)
  expect rank_after_reload(tab) == 5
  expect card(tab, 5) == ["Amihan 30 Slim", "+2 seats", "₱2,400", "₱1,200 a seat"]
  mark_done(tab)
  wait(1s)
  expect chosen_rank(tab) == 1 and rank_after_reload(tab) == 1
}

test "a choice that's over the budget gives way to the first offer, and comes back with the money" {
  tab = open_page()
  choose_rank(tab, 6)
  wanted = card(tab, 6)
  expect wanted[..2] == ["Tanda 4 GB DDR4", "Amihan 30 Slim"] and wanted.has("₱3,550")
  tab.type("Budget slider", "3000")
  expect chosen_rank(tab) == 1 and card(tab, 1)[..3] == ["Tanda 4 GB DDR4", "+1 seat", "₱1,150"]
  expect rank_after_reload(tab) == 1
  tab.type("Budget slider", "8000")
  expect chosen_rank(tab) == 6 and card(tab, 6) == wanted
}

type Act = choose(Int) | record_first | mark_done | tick_trades | tick_game | set_budget(Int)

fn draw_act(edit rng: random.Rng) -> Act {
  match rng.below(8) {
    0 | 1 => :record_first
    2 => :mark_done
    3 => :tick_trades
    4 => :tick_game
    5 => :set_budget(2000 + 1000 * rng.below(8))
    else => :choose(rng.below(20))
  }
}

fn perform(act: Act, tab: BrowserTab) {
  count = tab.count(css(".offer"))
  match act {
    :choose(at) => if count > 0 { choose_rank(tab, 1 + at % count) }
    :record_first => if tab.count(css(".swap button")) > 0 { record(tab, 1) }
    :mark_done => if count > 0 { mark_done(tab) }
    :tick_trades => tab.click(trade_box)
    :tick_game => tab.click("Aswang Nights")
    :set_budget(budget) => tab.type("Budget slider", "{budget}")
  }

  wait(1s)
}

test "whatever is done, a page that's reloaded or reopened chooses as one that stays open does" {
  set_time_limit(120s)
  var rng = random.new(each(0..6)), tab = open_with(room_with_two_trades())
  steady = open_tab("/", browser: "steady")
  steady.store(:unsent, "cafe", json.encode(room_with_two_trades()))
  wait(1s)
  for act in [Act.choose(1 + rng.below(9))] + List.filled_by(5, _ => draw_act(edit rng)) {
    perform(act, steady)
    perform(act, tab)
    if rng.below(2) == 0 {
      tab.reload()
    } else {
      tab.close()
      tab = open_tab("/")
    }

    wait(1s)
    pressed = css(".offer[aria-pressed=true]")
    expect tab.texts(pressed) == steady.texts(pressed)
  }
}

test "offers that buy the same parts are told apart after a reload" {
  tab = open_trading(room_with_one_trade(spares: [:stick(:ddr4_4)]))
  expect chosen_rank(tab) == 1 and card(tab, 1)[..3] == ["Tanda 4 GB DDR4", "+4 seats", "Free"]
  choose_rank(tab, 2)
  expect rank_after_reload(tab) == 2 and card(tab, 2)[..3] == ["1 trade", "+3 seats", "Free"]
}

test "a choice that an earlier version saved is still the choice" {
  giver = `"board":"yakal_mini","case":"mid","processor":"agila_400g","sticks":["ddr4_4"]`
  taker = `"board":"molave_d3","case":"mid","processor":"tamaraw_2","sticks":["ddr3_4","ddr3_4"]`
  (with_card, without) = (`,"card":"habagat_45","supply":"lakas_350"}`, `,"supply":"lakas_250"}`)
  saved = [
    `{"choice":{"plan":{"trades":[[`,
    `{"seat":0,"opened":{` + giver + with_card + `,"build":{` + giver + without,
    `,"gives":[{"card":"habagat_45"},{"supply":"lakas_350"}]},`,
    `{"seat":1,"opened":{` + taker + without + `,"build":{` + taker + with_card,
    `,"gives":[{"supply":"lakas_250"}]}]],"purchases":[],"swaps":[],"may_exchange_supplies":true}},`,
    `"made_at":"2027-01-01T09:00:00Z"}`,
  ].join("")

  tab = open_trading(room_with_one_trade(spares: [:stick(:ddr4_4)]))
  tab.store(:session, "choice", saved, is_heard: false)
  expect chosen_rank(tab) == 1 and rank_after_reload(tab) == 2
}

test "each open tab keeps its own choice, and a new tab starts with the latest" {
  set_time_limit(120s)
  (first, second) = (open_with(ladder()), open_page())
  choose_rank(first, 3)
  third = open_page()
  choose_rank(first, 4)
  wait(1s)
  expect [first, second, third].map(tab => chosen_rank(tab)) == [4, 1, 3]
  choose_rank(second, 2)
  expect [first, second, third].map(tab => rank_after_reload(tab)) == [4, 2, 3]
  expect chosen_rank(open_page()) == 2
}

test "a choice that a crash had taken is restored when it comes back" {
  tab = open_with(ladder())
  choose_rank(tab, 3)
  lost = tab.stored(:unsent, "choice") else panic("no choice is saved")
  choose_rank(tab, 2)
  wait(1s)
  tab.close()
  reopened = open_page()
  expect chosen_rank(reopened) == 2
  reopened.store(:unsent, "choice", lost)
  expect chosen_rank(reopened) == 3
}

test "a saved choice that can't be read gives way to the first offer" {
  tab = open_with(ladder())
  choose_rank(tab, 3)
  text = each("", `{"choice":"gone"}`)
  tab.store(:session, "choice", text, is_heard: false)
  tab.store(:unsent, "choice", text, is_heard: false)
  expect rank_after_reload(tab) == 1
  choose_rank(tab, 2)
  expect rank_after_reload(tab) == 2
}

test "an offer can be chosen even if that can't be saved" {
  tab = open_blank_tab()
  tab.set_storage_full(true)
  tab.visit("/")
  wait(1s)
  expect not tab.has_text(css("body"), "couldn't be saved")
  choose_rank(tab, 2)
  expect chosen_rank(tab) == 2 and tab.has_text(css("body"), "couldn't be saved")
}
