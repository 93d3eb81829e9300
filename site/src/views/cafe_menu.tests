import test_tabs { BrowserTab, css, open_tab }
import ../rules/fixtures { ladder, room_with_useful_spare }
import ./opening { open_with }

with test_tabs

const menu = "Backups and starting over"

fn open_backup(tab: BrowserTab, text: Str) {
  tab.add_file("cafe.json", "application/json", text.bytes)
  tab.click(menu)
  tab.type(css("[type=file]"), "cafe.json")
}

test "the sample says that it's one, and can be cleared and loaded again" {
  tab = open_tab("/")
  tab.click("Make it yours")
  tab.click(menu)
  tab.click("Start with an empty cafe")
  expect tab.count(css(".machine")) == 0
  tab.click("Upgrades")
  expect not tab.is_visible("Make it yours")
  tab.click(menu)
  tab.click("Load the sample cafe")
  expect tab.is_visible("Make it yours")
}

test "one click doesn't lose the cafe" {
  tab = open_with(room_with_useful_spare(), "/computers")
  tab.click(menu)
  tab.click("Load the sample cafe")
  tab.reload()
  expect tab.count(css(".machine")) == 2
}

test "a backup carries the cafe to another browser" {
  tab = open_with(ladder())
  tab.click(menu)
  tab.click("Download a backup")
  phone = open_tab("/computers", browser: "phone")
  open_backup(phone, tab.downloads()[0].text())
  expect phone.texts(css(".machine .kind-processor")) == ["Agila 600", "Tamaraw 2", "Kalabaw Duo"]
}

test "a file that isn't a sound cafe changes nothing" {
  sound = json.encode(ladder())
  tab = open_tab("/computers")
  open_backup(
    tab,
    each("hello", `{}`, sound.replace("tamaraw_2", "agila_600"), sound.replace(`"id":5`, `"id":4`)),
  )
  expect tab.has_text(css(".toast"), "isn't a backup")
  expect tab.count(css(".machine")) == 8
}

test "a backup in which two computers share a name is refused" {
  tab = open_tab("/computers")
  open_backup(tab, json.encode(ladder()).replace("PC 2", "PC 1"))
  expect tab.count(css(".machine")) == 8
  expect tab.has_text(css(".toast"), "a name of its own")
}

test "a backup is refused for any name that an editor would refuse" {
  (taken, name) = each(("PC 1", "PC 3"), ("Heavy", "Light"))
  bad = each(taken, " {taken.lower_ascii()} ", "", " ")
  tab = open_tab("/computers")
  open_backup(tab, json.encode(ladder()).replace(name, bad))
  expect tab.count(css(".machine")) == 8
}

test "a backup that has run out of ids is refused" {
  tab = open_tab("/computers")
  open_backup(tab, json.encode(ladder()).replace(`"next_id":7`, `"next_id":9223372036854775807`))
  expect tab.has_text(css(".toast"), "isn't a backup")
  tab.click(menu)
  tab.click("Add computer")
  tab.click("Save")
  expect tab.count(css(".machine")) == 9
}

test "a saved cafe that can't be read is reported" {
  tab = open_tab("/")
  tab.store(each(:unsent, :local), "cafe", "[")
  tab.reload()
  expect tab.has_text(css(".alert"), "couldn't be read")
}
