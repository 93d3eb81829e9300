import test_tabs { BrowserTab, css, open_tab, wait }
import ../rules/fixtures { ladder, room_of, room_with_useful_spare }
import ../rules/sample { build_of }
import ./page_helpers { open_with, saved_cafe }

with test_tabs

const menu = "Backups and starting over"

fn open_backup(tab: BrowserTab, text: Str) {
  tab.add_file("cafe.json", "application/json", text.bytes)
  tab.click(menu)
  tab.type(css("[type=file]"), "cafe.json")
}

type Way = start_over | load_sample | open_backup

fn replacement_by(way: Way) -> Cafe {
  match way {
    :start_over => Cafe()
    :load_sample => sample.cafe()
    :open_backup => room_of(
      [build_of(:molave_d3, :mid, :tamaraw_2, [:ddr3_2], none, :lakas_250)],
      [:card(:amihan_15)],
    )
  }
}

fn try_to_replace(tab: BrowserTab, way: Way) {
  if way == :open_backup { return open_backup(tab, json.encode(replacement_by(way))) }
  tab.click(menu)
  tab.click(if way == :start_over { "Start with an empty cafe" } else { "Load the sample cafe" })
}

// Each of these is one small change away from a cafe that has nothing to lose.
fn changed_cafes() -> List<Cafe> {
  first = sample.cafe()
  (machine, game) = (first.machines[0], first.games[0])
  var cafes = List.filled(8, first) + List.filled(3, Cafe())
  expect cafes[0].save_machine(machine.id, "Counter", machine.build)
  expect cafes[1].save_machine(machine.id, machine.name, first.machines[1].build)
  cafes[2].remove_machine(machine.id)
  cafes[3].save_game(game.id, "Chess", game.needs)
  cafes[4].save_game(game.id, game.name, first.games[1].needs)
  cafes[5].set_wanted(game.id, false)
  cafes[6].discard(first.shelf[0])
  cafes[7].shelve(first.shelf)
  expect cafes[8].save_machine(none, machine.name, machine.build)
  cafes[9].save_game(none, game.name, game.needs)
  cafes[10].shelve(first.shelf)
  cafes
}

// The change may come from another tab, so lately that this one hasn't heard of it.
test "a cafe that's changed in any way is only replaced once the owner agrees" {
  set_time_limit(120s)
  (way, cafe) = (each(Way.all), each(changed_cafes()))
  tab = open_tab("/games")
  tab.store(:unsent, "cafe", json.encode(cafe), is_heard: each(true, false))
  try_to_replace(tab, way)
  expect saved_cafe(tab) == cafe
  tab.click("Replace my cafe")
  expect saved_cafe(tab) == replacement_by(way)
}

test "agreeing to lose one cafe never loses another" {
  set_time_limit(120s)
  way = each(Way.all)
  elsewhere = each(changed_cafes()[1..] + [replacement_by(way)])
  tab = open_with(changed_cafes()[0], "/games")
  try_to_replace(tab, way)
  tab.store(:unsent, "cafe", json.encode(elsewhere), is_heard: each(true, false))
  tab.click("Replace my cafe")
  expect saved_cafe(tab) == elsewhere
  expect tab.has_text(css(".toast"), "it wasn't replaced")
}

test "the sample says that it's one, and can be cleared and loaded again" {
  tab = open_tab("/")
  tab.click("Make it yours")
  tab.click(menu)
  tab.click("Start with an empty cafe")
  expect tab.count(css("dialog")) == 0 and tab.count(css(".machine")) == 0
  tab.click("Upgrades")
  expect not tab.is_visible("Make it yours")
  tab.click(menu)
  tab.click("Load the sample cafe")
  expect tab.count(css("dialog")) == 0 and tab.is_visible("Make it yours")
}

test "one click doesn't lose the cafe" {
  tab = open_with(room_with_useful_spare(), "/computers")
  tab.click(menu)
  tab.click("Load the sample cafe")
  tab.reload()
  expect tab.count(css(".machine")) == 2
}

test "the question says what would go, and can be declined, or accepted and undone" {
  (way, room) = (each(Way.all), room_with_useful_spare())
  tab = open_with(room, "/computers")
  try_to_replace(tab, way)
  expect tab.has_text(
    css("dialog"),
    "Its 2 computers, 6 games and 1 spare would go. A backup keeps them",
  )
  if each(true, false) { tab.click("Cancel") } else { tab.press("escape") }
  expect tab.count(css("dialog")) == 0 and tab.is_disabled("Undo")
  if each(true, false) { tab.reload() }
  expect saved_cafe(tab) == room

  try_to_replace(tab, way)
  tab.click("Replace my cafe")
  expect saved_cafe(tab) == replacement_by(way)
  tab.click("Undo")
  expect saved_cafe(tab) == room
}

test "nothing is asked if the cafe is the sample, is empty or is like its replacement" {
  way = each(Way.all)
  var cafe = each(sample.cafe(), Cafe(), replacement_by(way))
  if each(true, false) {
    cafe.save_game(none, "Chess", ladder().games[0].needs)
    cafe.remove_game(cafe.games[cafe.games.size - 1].id)
  }

  tab = open_with(cafe, "/games")
  try_to_replace(tab, way)
  expect tab.count(css("dialog")) == 0 and saved_cafe(tab) == replacement_by(way)
}

test "nothing is asked about a backup of the same cafe, or one that's refused" {
  room = room_with_useful_spare()
  (text, news) = each(
    (json.encode(room), "Opened the backup"),
    ("hello", "isn't a backup"),
    (json.encode(room).replace("PC 2", "PC 1"), "a name of its own"),
  )

  tab = open_with(room, "/computers")
  open_backup(tab, text)
  expect tab.has_text(css(".toast"), news)
  expect tab.count(css("dialog")) == 0 and saved_cafe(tab) == room
}

test "a change in another tab, while the question is open, stays in both" {
  tab = open_with(room_with_useful_spare(), "/computers")
  try_to_replace(tab, :start_over)
  other = open_tab("/computers")
  other.click("Remove PC 2")
  wait(1s)
  tab.click("Replace my cafe")
  expect tab.has_text(
    css(".toast"),
    "The cafe has changed since you were asked, so it wasn't replaced.",
  )
  for it in [tab, other] {
    expect it.texts(css(".machine h2, .shelf .part")) == ["PC 1", "Habagat 40 Mini"]
    expect saved_cafe(it).games.size == 6
  }
}

test "a backup carries the cafe to another browser" {
  tab = open_with(ladder())
  tab.click(menu)
  tab.click("Download a backup")
  phone = open_tab("/computers", browser: "phone")
  open_backup(phone, tab.downloads()[0].text())
  expect phone.texts(css(".machine .kind-processor")) == ["Agila 600", "Tamaraw 2", "Kalabaw Duo"]
}

test "a file that isn't a sound cafe changes nothing" {
  sound = json.encode(ladder())
  tab = open_tab("/computers")
  open_backup(
    tab,
    each("hello", `{}`, sound.replace("tamaraw_2", "agila_600"), sound.replace(`"id":5`, `"id":4`)),
  )
  expect tab.has_text(css(".toast"), "isn't a backup")
  expect tab.count(css(".machine")) == 8
}

test "a backup in which two computers share a name is refused" {
  tab = open_tab("/computers")
  open_backup(tab, json.encode(ladder()).replace("PC 2", "PC 1"))
  expect tab.count(css(".machine")) == 8
  expect tab.has_text(css(".toast"), "a name of its own")
}

test "a backup is refused for any name that an editor would refuse" {
  (taken, name) = each(("PC 1", "PC 3"), ("Heavy", "Light"))
  bad = each(taken, " {taken.lower_ascii()} ", "", " ")
  tab = open_tab("/computers")
  open_backup(tab, json.encode(ladder()).replace(name, bad))
  expect tab.count(css(".machine")) == 8
}

test "a backup that has run out of ids is refused" {
  tab = open_tab("/computers")
  open_backup(tab, json.encode(ladder()).replace(`"next_id":7`, `"next_id":9223372036854775807`))
  expect tab.has_text(css(".toast"), "isn't a backup")
  tab.click(menu)
  tab.click("Add computer")
  tab.click("Save")
  expect tab.count(css(".machine")) == 9
}

test "a saved cafe that can't be read is reported" {
  tab = open_tab("/")
  tab.store(each(:unsent, :local), "cafe", "[")
  tab.reload()
  expect tab.has_text(css(".alert"), "couldn't be read")
}
