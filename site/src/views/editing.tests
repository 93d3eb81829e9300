// What the editors of computers and games do when another tab changes the cafe.
import json
import test_tabs { css, open_tab, wait }
import ../rules/cafe { Cafe }
import ../rules/fixtures { ladder }
import ../rules/sample
import ./page_helpers { choose_rank, mark_done, open_page, open_with, saved_cafe }

with test_tabs

test "an open editor can't put back a part that another tab has handed down" {
  tab = open_with(ladder(), "/computers")
  tab.click("Edit PC 2")
  other = open_page()
  choose_rank(other, 2)
  mark_done(other)
  wait(1s)
  expect tab.has_text(css(".verdict"), "changed in another tab") and tab.is_disabled("Save")
}

test "an open editor can't put back a need that another tab has changed" {
  tab = open_with(ladder(), "/games")
  tab.click("Edit Heavy")
  other = open_tab("/games")
  other.click("Edit Heavy")
  other.type("Graphics", "80")
  other.click("Save")
  wait(1s)
  tab.type("Name", "Heavier")
  tab.press("enter")
  expect tab.texts(css(".card:nth-child(3) strong")) == ["Speed 70", "Graphics 80", "8 GB"]
  expect tab.has_text(css(".verdict"), "changed in another tab") and tab.is_disabled("Save")
}

test "no editor undoes what another tab has saved, in any field" {
  set_time_limit(120s)
  (address, button, field, text) = each(
    ("/computers", "Edit PC 1", "Name", "Counter"),
    ("/computers", "Edit PC 1", "Board", "yakal_mini"),
    ("/computers", "Edit PC 1", "Case", "mid"),
    ("/computers", "Edit PC 1", "Processor", "agila_400g"),
    ("/computers", "Edit PC 1", "Graphics card", "amihan_30"),
    ("/computers", "Edit PC 1", "Memory slot 2", "ddr4_4"),
    ("/computers", "Edit PC 1", "Power supply", "lakas_550"),
    ("/games", "Edit Heavy", "Name", "Heavier"),
    ("/games", "Edit Heavy", "Processor speed", "1"),
    ("/games", "Edit Heavy", "Graphics", "1"),
    ("/games", "Edit Heavy", "Memory in GB", "1"),
  )

  tab = open_with(ladder(), address)
  tab.click(button)
  other = open_tab(address)
  other.click(button)
  other.type(field, text)
  other.click("Save")
  wait(1s)
  saved = saved_cafe(other)
  expect saved != ladder()
  tab.press_in("Name", "enter")
  expect saved_cafe(tab) == saved
}

test "an open editor doesn't bring back what another tab has removed" {
  set_time_limit(120s)
  (address, name, is_emptied) = each(
    ("/computers", "PC 1", false),
    ("/games", "Moon Eater", false),
    ("/computers", "PC 1", true),
  )

  tab = open_tab(address)
  tab.click("Edit {name}")
  other = open_tab(address)
  if is_emptied {
    other.click("Backups and starting over")
    other.click("Start with an empty cafe")
  } else {
    other.click("Remove {name}")
  }

  wait(1s)
  saved = saved_cafe(other)
  expect saved.machines.size + saved.games.size == (if is_emptied { 0 } else { 13 })
  expect tab.has_text(css(".verdict"), "changed in another tab") and tab.is_disabled("Save")
  tab.press_in("Name", "enter")
  expect saved_cafe(tab) == saved
}

// Each of these changes or removes both PC 1 and Light.
fn cafes_from_elsewhere() -> List<Cafe> {
  (machine, game) = (ladder().machines[0], ladder().games[0])
  var renamed = ladder(), refitted = ladder(), removed = ladder()
  expect renamed.save_machine(machine.id, "Counter", machine.build)
  renamed.save_game(game.id, "Sipa", game.needs)
  expect refitted.save_machine(machine.id, machine.name, ladder().machines[1].build)
  refitted.save_game(game.id, game.name, ladder().games[1].needs)
  removed.remove_machine(machine.id)
  removed.remove_game(game.id)
  var added_again = removed
  expect added_again.save_machine(none, machine.name, machine.build)
  added_again.save_game(none, game.name, game.needs)
  [renamed, refitted, removed, added_again, Cafe(), sample.cafe()]
}

test "saving an edit undoes no change of any kind, even one that this tab hasn't heard of" {
  set_time_limit(120s)
  (address, button) = each(("/computers", "Edit PC 1"), ("/games", "Edit Light"))
  elsewhere = each(cafes_from_elsewhere())
  tab = open_with(ladder(), address)
  tab.click(button)
  tab.type("Name", "Mine")
  tab.store(:unsent, "cafe", json.encode(elsewhere), is_heard: each(false, true))
  tab.press_in("Name", "enter")
  expect saved_cafe(tab) == elsewhere
  expect tab.has_text(css(".verdict"), "changed in another tab") and tab.is_disabled("Save")
}

test "an edit, an addition or a copy is saved beside another tab's change to something else" {
  set_time_limit(120s)
  (address, button, count) = each(
    ("/computers", "Edit PC 2", 4),
    ("/computers", "Copy PC 1", 5),
    ("/computers", "Add computer", 5),
    ("/games", "Edit Medium", 4),
    ("/games", "Add game", 5),
  )

  tab = open_with(ladder(), address)
  tab.click(button)
  tab.type("Name", "Mine")
  var elsewhere = ladder()
  elsewhere.remove_machine(ladder().machines[0].id)
  elsewhere.remove_game(ladder().games[0].id)
  tab.store(:unsent, "cafe", json.encode(elsewhere), is_heard: each(false, true))
  tab.click("Save")
  names = saved_cafe(tab).machines.map(it => it.name) + saved_cafe(tab).games.map(it => it.name)
  expect names.size == count
    and names.has("Mine")
    and not names.has("PC 1")
    and not names.has("Light")
}

test "a game that another tab unticks can still be edited, and stays unticked" {
  tab = open_tab("/games")
  tab.click("Edit Moon Eater")
  open_page().click("Moon Eater")
  wait(1s)
  expect tab.texts(css(".verdict")) == ["Runs on 0 of 8 seats"]
  tab.type("Memory in GB", "8")
  tab.click("Save")
  game = saved_cafe(tab).games[5]
  expect game.name == "Moon Eater" and game.needs.memory_gb == 8 and not game.is_wanted
}

test "an edit is saved in a cafe that has replaced its own, if that has the very same computer" {
  tab = open_tab("/computers")
  tab.click("Remove PC 8")
  tab.click("Edit PC 1")
  other = open_tab("/computers")
  other.click("Backups and starting over")
  other.click("Load the sample cafe")
  other.click("Replace my cafe")
  wait(1s)
  expect tab.texts(css(".verdict p")) == ["It all fits, and draws 241 W."]
  tab.type("Name", "Counter")
  tab.click("Save")
  expect saved_cafe(tab).machines.map(it => it.name)
    == ["Counter", "PC 2", "PC 3", "PC 4", "PC 5", "PC 6", "PC 7", "PC 8"]
}
