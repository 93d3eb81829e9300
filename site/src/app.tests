import json
import test_tabs { css, open_tab, wait }
import ./rules/cafe { Cafe }
import ./rules/fixtures { ladder, random_cafe }
import ./views/page_helpers {
  card, chosen_rank, mark_done, open_page, open_with, saved_cafe, trade_box,
}

with test_tabs

test "a first visit shows the sample's best buy" {
  tab = open_page()
  expect tab.texts(css("[aria-pressed=true] .part")) == ["Bagyo 60", "Lakas 450 W"]
  expect tab.texts(css("[aria-pressed=true] .gain")) == ["+5 seats"]
}

test "README.md's example runs as shown" {
  tab = open_page()
  expect tab.value("This month's budget") == "8000" and tab.count(css(".desk")) == 8
  expect chosen_rank(tab) == 1
  expect card(tab, 1) == ["Bagyo 60", "Lakas 450 W", "+5 seats", "₱5,600", "₱1,120 a seat"]
  expect tab.texts(css(".route"))[0] == "PC 1 → PC 2 → PC 4 → PC 5 → PC 7"
  expect tab.count(css(".swap")) == 5
  tab.click("Copy as a message")
  expect (tab.copied() else "").starts_with("""
    Buy Bagyo 60: ₱4,200
    Buy Lakas 450 W: ₱1,400
    Total: ₱5,600

    1. Open PC 1
    Take out Habagat 45 for PC 2
    Take out Lakas 350 W for PC 2
    Put in Bagyo 60 from the shop
    Put in Lakas 450 W from the shop
    Now runs Moon Eater
    """)

  mark_done(tab)
  wait(1s)
  expect saved_cafe(tab).machines[0].build.card == :bagyo_60
  expect saved_cafe(tab).shelf == [:supply(:lakas_250), :supply(:lakas_250)]
  expect card(tab, 1)[..3] == ["Tanda 4 GB DDR4", "+1 seat", "₱1,150"]
}

test "an unknown address leads back to the upgrades" {
  tab = open_tab("/nowhere")
  tab.click("See the upgrades")
  expect tab.address() == "/"
}

test "a room of thirty machines is ranked and drawn" {
  set_time_limit(120s)
  tab = open_with(random_cafe(1, 30))
  expect tab.count(css(".desk")) == 30
  tab.click("Jeepney Rush")
  wait(1s)
  expect tab.count(css(".desk")) == 30
  tab.click(trade_box)
  wait(1s)
  expect tab.count(css(".desk")) == 30 and tab.count(css(".trades .swap")) > 2
  expect tab.texts(css(".route"))[0] == "Among {tab.count(css(".desk.used"))} computers"
}

test "every screen fits a phone, even with long names" {
  set_time_limit(120s)
  var cafe = ladder()
  long = "Pinakamalakas".repeat(5)
  expect cafe.save_machine(cafe.machines[2].id, long, cafe.machines[2].build)
  cafe.save_game(cafe.games[0].id, long, cafe.games[0].needs)
  tab = open_with(cafe)
  tab.resize(360, 740)
  for screen in ["Computers", "Games", "Catalog", "Upgrades"] {
    tab.click(screen)
    expect not tab.overflows_horizontally(css("html"))
  }
}

// A test can't kill the browser, so this asks for the one area that outlasts that.
test "the cafe is saved where a power cut can't take it back" {
  tab = open_tab("/computers")
  tab.click("Remove PC 1")
  expect json.try_decode<Cafe>(tab.stored(:unsent, "cafe") else "")?.machines.size == 7
}

test "a cafe that an earlier version saved is carried over" {
  tab = open_tab("/computers")
  tab.store(:local, "cafe", json.encode(ladder()))
  tab.reload()
  tab.click("Remove PC 1")
  tab.reload()
  expect tab.texts(css(".machine h2")) == ["PC 2", "PC 3"]
}

test "changes that can't be saved stay on the page, and are saved once there's room" {
  tab = open_tab("/computers")
  tab.set_storage_full(true)
  tab.click("Remove PC 1")
  tab.click("Remove PC 2")
  expect tab.count(css(".machine")) == 6 and tab.has_text(css("body"), "couldn't be saved")
  tab.set_storage_full(false)
  tab.click("Remove PC 3")
  expect saved_cafe(tab).machines.size == 5
}

test "random use doesn't break the page" {
  set_time_limit(120s)
  open_with(ladder(), each("/", "/computers", "/games")).run_random_steps(40)
}
