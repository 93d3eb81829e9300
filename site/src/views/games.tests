import test_tabs { css }
import ../rules/fixtures { ladder, random_cafe }
import ./page_helpers { open_with }

with test_tabs

test "each game shows its seats, and what holds the others back" {
  tab = open_with(ladder(), "/games")
  expect tab.texts(css(".reach"))
    == ["Runs on 2 of 3 seats", "Runs on 1 of 3 seats", "Runs on 0 of 3 seats"]
  expect tab.texts(css(".card:nth-child(3) .need > *")) == [
    "Speed 70", "Too much for PC 2, PC 3",
    "Graphics 60", "Too much for PC 1, PC 2, PC 3",
    "8 GB", "Too much for PC 3",
  ]
}

test "a computer's name isn't broken across lines" {
  set_time_limit(120s)
  tab = open_with(random_cafe(1, 12), "/games")
  tab.resize(390, 800)
  line = tab.bounding_box(css(".card:first-child .reach")).height
  names = tab.bounding_boxes(css(".need .name"))
  expect names.size > 30 and names.all(name => name.height < line * 1.5)
}

test "a game can't be saved half filled" {
  tab = open_with(ladder(), "/games")
  tab.click("Add game")
  expect tab.is_disabled("Save")
  tab.type("Name", "light")
  expect tab.is_visible("The name Light is taken.")
  tab.type("Name", " Sipa Stars ")
  tab.type("Graphics", each("", "-1", "2.5"))
  expect tab.is_disabled("Save")
  tab.type("Graphics", "12")
  tab.type("Processor speed", "96")
  expect tab.texts(css("dialog small"))
    == ["Nothing in the catalog is enough.", "Amihan 15 is enough."]
  tab.type("Processor speed", "35")
  expect tab.texts(css(".verdict")) == ["Runs on 2 of 3 seats"]
  tab.click("Save")
  expect tab.texts(css(".card:nth-child(4) h2, .card:nth-child(4) strong"))
    == ["Sipa Stars", "Speed 35", "Graphics 12", "8 GB"]
}

test "a game is changed in place, and one that's removed comes back with Undo" {
  tab = open_with(ladder(), "/games")
  tab.click("Edit Heavy")
  tab.type("Graphics", "40")
  tab.click("Save")
  tab.click("Remove Light")
  expect tab.texts(css(".reach")) == ["Runs on 1 of 3 seats", "Runs on 1 of 3 seats"]
  tab.click("Undo")
  expect tab.texts(css(".card h2")) == ["Light", "Medium", "Heavy"]
}
