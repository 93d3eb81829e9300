import json
import test_tabs { css, open_tab, wait }
import ./rules/cafe { Cafe }
import ./rules/fixtures { ladder, random_cafe, room_with_one_trade }
import ./rules/sample
import ./views/page_helpers { open_page, open_trading, open_with, saved_cafe, trade_box }

with test_tabs

test "a first visit shows the sample's best buy" {
  tab = open_page()
  expect tab.texts(css("[aria-pressed=true] .part")) == ["Bagyo 60", "Lakas 450 W"]
  expect tab.texts(css("[aria-pressed=true] .gain")) == ["+5 seats"]
}

test "an unknown address leads back to the upgrades" {
  tab = open_tab("/nowhere")
  tab.click("See the upgrades")
  expect tab.address() == "/"
}

test "a room of thirty machines is ranked and drawn" {
  set_time_limit(120s)
  tab = open_with(random_cafe(1, 30))
  expect tab.count(css(".desk")) == 30
  tab.click("Jeepney Rush")
  wait(1s)
  expect tab.count(css(".desk")) == 30
  tab.click(trade_box)
  wait(1s)
  expect tab.count(css(".desk")) == 30 and tab.count(css(".trades .swap")) > 2
  expect tab.texts(css(".route"))[0] == "Among {tab.count(css(".desk.used"))} computers"
}

test "every screen fits a phone, even with long names" {
  set_time_limit(120s)
  var cafe = ladder()
  long = "Pinakamalakas".repeat(5)
  expect cafe.save_machine(cafe.machines[2].id, long, cafe.machines[2].build)
  cafe.save_game(cafe.games[0].id, long, cafe.games[0].needs)
  tab = open_with(cafe)
  tab.resize(360, 740)
  for screen in ["Computers", "Games", "Catalog", "Upgrades"] {
    tab.click(screen)
    expect not tab.overflows_horizontally(css("html"))
  }
}

test "a trade fits a phone, even with long names" {
  set_time_limit(120s)
  var cafe = room_with_one_trade()
  for machine in copy cafe.machines {
    expect cafe.save_machine(machine.id, "Pinakamalakas{machine.id}".repeat(5), machine.build)
  }

  tab = open_trading(cafe)
  tab.resize(360, 740)
  expect tab.count(css(".trades .swap")) == 1
  for part in ["html", ".ranking", ".plan"] { expect not tab.overflows_horizontally(css(part)) }
}

// A test can't kill the browser, so this asks for the one area that outlasts that.
test "the cafe is saved where a power cut can't take it back" {
  tab = open_tab("/computers")
  tab.click("Remove PC 1")
  expect json.try_decode<Cafe>(tab.stored(:unsent, "cafe") else "")?.machines.size == 7
}

test "a cafe that an earlier version saved is carried over" {
  tab = open_tab("/computers")
  tab.store(:local, "cafe", json.encode(ladder()))
  tab.reload()
  tab.click("Remove PC 1")
  tab.reload()
  expect tab.texts(css(".machine h2")) == ["PC 2", "PC 3"]
}

test "changes that can't be saved stay on the page, and are saved once there's room" {
  tab = open_tab("/computers")
  tab.set_storage_full(true)
  tab.click("Remove PC 1")
  tab.click("Remove PC 2")
  expect tab.count(css(".machine")) == 6 and tab.has_text(css("body"), "couldn't be saved")
  tab.set_storage_full(false)
  tab.click("Remove PC 3")
  expect saved_cafe(tab).machines.size == 5
}

test "no editor undoes what another tab has saved, in any field" {
  set_time_limit(120s)
  (address, button, field, text) = each(
    ("/computers", "Edit PC 1", "Name", "Counter"),
    ("/computers", "Edit PC 1", "Board", "yakal_mini"),
    ("/computers", "Edit PC 1", "Case", "mid"),
    ("/computers", "Edit PC 1", "Processor", "agila_400g"),
    ("/computers", "Edit PC 1", "Graphics card", "amihan_30"),
    ("/computers", "Edit PC 1", "Memory slot 2", "ddr4_4"),
    ("/computers", "Edit PC 1", "Power supply", "lakas_550"),
    ("/games", "Edit Heavy", "Name", "Heavier"),
    ("/games", "Edit Heavy", "Processor speed", "1"),
    ("/games", "Edit Heavy", "Graphics", "1"),
    ("/games", "Edit Heavy", "Memory in GB", "1"),
  )

  tab = open_with(ladder(), address)
  tab.click(button)
  other = open_tab(address)
  other.click(button)
  other.type(field, text)
  other.click("Save")
  wait(1s)
  saved = saved_cafe(other)
  expect saved != ladder()
  tab.press_in("Name", "enter")
  expect saved_cafe(tab) == saved
}

test "an open editor doesn't bring back what another tab has removed" {
  set_time_limit(120s)
  (address, name, is_emptied) = each(
    ("/computers", "PC 1", false),
    ("/games", "Moon Eater", false),
    ("/computers", "PC 1", true),
  )

  tab = open_tab(address)
  tab.click("Edit {name}")
  other = open_tab(address)
  if is_emptied {
    other.click("Backups and starting over")
    other.click("Start with an empty cafe")
  } else {
    other.click("Remove {name}")
  }

  wait(1s)
  saved = saved_cafe(other)
  expect saved.machines.size + saved.games.size == (if is_emptied { 0 } else { 13 })
  expect tab.has_text(css(".verdict"), "changed in another tab") and tab.is_disabled("Save")
  tab.press_in("Name", "enter")
  expect saved_cafe(tab) == saved
}

// Each of these changes or removes both PC 1 and Light.
fn changed_elsewhere() -> List<Cafe> {
  (machine, game) = (ladder().machines[0], ladder().games[0])
  var renamed = ladder(), refitted = ladder(), removed = ladder()
  expect renamed.save_machine(machine.id, "Counter", machine.build)
  renamed.save_game(game.id, "Sipa", game.needs)
  expect refitted.save_machine(machine.id, machine.name, ladder().machines[1].build)
  refitted.save_game(game.id, game.name, ladder().games[1].needs)
  removed.remove_machine(machine.id)
  removed.remove_game(game.id)
  var added_again = removed
  expect added_again.save_machine(none, machine.name, machine.build)
  added_again.save_game(none, game.name, game.needs)
  [renamed, refitted, removed, added_again, Cafe(), sample.cafe()]
}

test "saving an edit undoes no change of any kind, even one that this tab hasn't heard of" {
  set_time_limit(120s)
  (address, button) = each(("/computers", "Edit PC 1"), ("/games", "Edit Light"))
  elsewhere = each(changed_elsewhere())
  tab = open_with(ladder(), address)
  tab.click(button)
  tab.type("Name", "Mine")
  tab.store(:unsent, "cafe", json.encode(elsewhere), is_heard: each(false, true))
  tab.press_in("Name", "enter")
  expect saved_cafe(tab) == elsewhere
  expect tab.has_text(css(".verdict"), "changed in another tab") and tab.is_disabled("Save")
}

test "an edit, an addition or a copy is saved beside another tab's change to something else" {
  set_time_limit(120s)
  (address, button, count) = each(
    ("/computers", "Edit PC 2", 4),
    ("/computers", "Copy PC 1", 5),
    ("/computers", "Add computer", 5),
    ("/games", "Edit Medium", 4),
    ("/games", "Add game", 5),
  )

  tab = open_with(ladder(), address)
  tab.click(button)
  tab.type("Name", "Mine")
  var elsewhere = ladder()
  elsewhere.remove_machine(ladder().machines[0].id)
  elsewhere.remove_game(ladder().games[0].id)
  tab.store(:unsent, "cafe", json.encode(elsewhere), is_heard: each(false, true))
  tab.click("Save")
  names = saved_cafe(tab).machines.map(it => it.name) + saved_cafe(tab).games.map(it => it.name)
  expect names.size == count
    and names.has("Mine")
    and not names.has("PC 1")
    and not names.has("Light")
}

test "random use doesn't break the page" {
  set_time_limit(120s)
  open_with(ladder(), each("/", "/computers", "/games")).run_random_steps(40)
}
