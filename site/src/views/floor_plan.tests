import test_tabs { css }
import ../rules/fixtures { ladder }
import ../rules/sample
import ./opening { choose_rank, open_with }

with test_tabs

test "the floor plan lights the new games, and runs each cable between the right desks" {
  tab = open_with(ladder())
  choose_rank(tab, 2)
  expect tab.texts(css(".spot.used .name")) == ["Shop", "PC 2", "PC 3"]
  expect tab.texts(css(".desk .gets")) == ["Habagat 40 Mini", "Amihan 15"]
  expect tab.texts(css(".desk .step")) == ["1", "2"]
  expect tab.texts(css(".tile.lit")) == ["L", "M", "L", "M", "L"]
  expect tab.texts(css(".tile.new")) == ["M", "L"]

  // The shop spans 32 to 164, PC 2 spans 360 to 492, and PC 3 begins at 524.
  expect tab.count(css(".cable")) == 2
  expect tab.attribute(css("[data-tip='Habagat 40 Mini'] .wire"), "points")
    == "89,48 89,24 417,24 417,48"
  expect tab.attribute(css("[data-tip='Amihan 15'] .wire"), "points") == "492,106 524,106"
}

test "a desk is labeled with its upgrade, and not with the supply that was bought for it" {
  tab = open_with(sample.cafe())
  choose_rank(tab, 11)
  expect tab.texts(css(".move")).has("Put in Lakas 350 W from the shop")
  expect tab.texts(css(".desk .gets"))[..2] == ["Bagyo 65 Eco", "Habagat 45"]
}

test "a part that's left over goes to the shelf" {
  tab = open_with(ladder())
  choose_rank(tab, 3)
  expect tab.attribute(css(".leftover"), "data-tip") == "Lakas 250 W"

  // PC 1 spans 196 to 328, and the shelf spans 688 to 820.
  expect tab.attribute(css(".leftover .wire"), "points") == "253,48 253,24 745,24 745,48"
}
