import test_tabs { BrowserTab, css, wait }
import ../rules/cafe { Cafe }
import ../rules/fixtures { cafe_of, ladder, room_with_two_trades }
import ../rules/sample
import ./floor_layout { tightest }
import ./page_helpers { card, choose_rank, chosen_rank, open_page, open_trading, open_with }

with test_tabs

test "the floor plan lights the new games, and runs each cable between the right desks" {
  tab = open_with(ladder())
  choose_rank(tab, 2)
  expect tab.texts(css(".spot.used .name")) == ["Shop", "PC 2", "PC 3"]
  expect tab.texts(css(".desk .gets")) == ["Habagat 40 Mini", "Amihan 15"]
  expect tab.texts(css(".desk .step")) == ["1", "2"]
  expect tab.texts(css(".tile.lit")) == ["L", "M", "L", "M", "L"]
  expect tab.texts(css(".tile.new")) == ["M", "L"]

  // The shop spans 32 to 164, PC 2 spans 360 to 492, and PC 3 begins at 524.
  expect tab.count(css(".cable")) == 2
  expect tab.attribute(css("[data-tip='Habagat 40 Mini'] .wire"), "points")
    == "98,48 98,24 426,24 426,48"
  expect tab.attribute(css("[data-tip='Amihan 15'] .wire"), "points") == "492,106 524,106"
}

test "a desk is labeled with its upgrade, and not with the supply that was bought for it" {
  tab = open_with(sample.cafe())
  choose_rank(tab, 11)
  expect tab.texts(css(".move")).has("Put in Lakas 350 W from the shop")
  expect tab.texts(css(".desk .gets"))[..2] == ["Bagyo 65 Eco", "Habagat 45"]
}

test "a part that's left over goes to the shelf" {
  tab = open_with(ladder())
  choose_rank(tab, 3)
  expect tab.attribute(css(".leftover"), "data-tip") == "Lakas 250 W"

  // PC 1 spans 196 to 328, and the shelf spans 688 to 820.
  expect tab.attribute(css(".leftover .wire"), "points") == "262,48 262,24 754,24 754,48"
}

test "trades have cables and numbers of their own, and the key says where the chain begins" {
  tab = open_trading(sample.cafe())
  choose_rank(tab, 3)
  expect tab.texts(css(".desk.used :is(.name, .gets, .step)")) == [
    "PC 2", "Habagat 45", "3",
    "PC 3", "Agila 400G", "1",
    "PC 4", "Habagat 40 Mini", "4",
    "PC 5", "Kalabaw Duo", "2", "3",
    "PC 6", "Agila 200G", "1",
    "PC 7", "Amihan 30 Slim", "5",
    "PC 8", "Kalabaw Quad", "2",
  ]
  expect tab.texts(css(".step.trade")) == ["1", "2", "1", "2"]
  expect tab.texts(css(".key"))[..2] == ["Trades, dotted: steps 1–2", "Chain: steps 3–5"]
  expect tab.count(css(".cable.traded")) == 4 and tab.count(css(".cable")) == 9
  expect tab.count(css(".tile.new")) == 6
}

fn points_in(corners: Str) -> List<Point> {
  corners.words().list().map(corner => {
    [x, y] = corner.split(',').list().filter_map(it => it.to_int()) else panic("it isn't a point")
    Point { x, y }
  })
}

test "the cables that crowd one aisle for the sample's Habagat 45 each have room" {
  tab = open_trading(sample.cafe())
  tab.resize(each(1280, 360), 900)
  choose_rank(tab, 3)
  cables = List.filled_by(
    9,
    at => points_in(
      tab.attribute(css(".cable:nth-last-child({at + 1}) .wire"), "points") else panic("no cable")
    ),
  )

  expect tab.count(css(".cable")) == 9 and (tightest(cables) else 0) >= 10
}

test "a desk that only gives a part is lit too, and its cable leads away from it" {
  tab = open_trading(room_with_two_trades())
  expect tab.texts(css(".desk.used :is(.name, .gets, .step)"))
    == ["PC 1", "Amihan 30 Slim", "1", "2", "PC 2", "Amihan 15", "2", "PC 3", "1"]

  // PC 1 spans 196 to 328, and PC 3 spans 524 to 656.
  expect tab.attribute(css(".desk + .landmark + .cable .wire"), "points")
    == "590,48 590,24 262,24 262,48"
}

// The ladder's three machines, among 37 that already run its games.
fn large_room() -> Cafe {
  builds = ladder().machines.map(it => it.build)
  strong = sample.build_of(:yakal_pro, :mid, :agila_600, [:ddr4_8], :kidlat_80, :lakas_350)
  cafe_of(
    List.filled(20, strong) + builds.reversed() + List.filled(17, strong),
    ladder().games.map(game => (game.name[..], game.needs)),
  )
}

test "in a large room, the desks that are opened follow the steps, and the rest take little space" {
  set_time_limit(120s)
  tab = open_with(large_room())
  tab.resize(1280, 900)
  choose_rank(tab, 2)
  expect tab.texts(css(".spot .name")) == ["Shop", "PC 22", "PC 21", "Shelf"]
  expect tab.attribute(css("[data-tip='Amihan 15'] .wire"), "points") == "328,106 360,106"
  expect tab.texts(css(".untouched span"))[18..22] == ["PC 19", "PC 20", "PC 23", "PC 24"]
  expect tab.count(css(".desk")) == 40
  expect tab.bounding_box(css(".floor")).height < 350.0
}

fn add_copies(tab: BrowserTab, names: [Str]) {
  tab.click("Computers")
  for name in names {
    tab.click("Copy {name}")
    tab.click("Save")
  }

  tab.click("Upgrades")
  wait(1s)
}

test "thirteen desks are all drawn in full, but of fourteen, only those that are opened" {
  set_time_limit(120s)
  tab = open_page()
  add_copies(tab, ["PC 1", "PC 2", "PC 3", "PC 4", "PC 5"])
  expect tab.count(css(".spot.desk")) == 13 and tab.count(css(".untouched .desk")) == 0
  add_copies(tab, ["PC 6"])
  expect chosen_rank(tab) == 1 and card(tab, 1)[..3] == ["Tanda 8 GB DDR4", "+2 seats", "₱1,950"]
  expect tab.texts(css(".spot .name")) == ["Shop", "PC 6", "PC 14", "Shelf"]
  expect tab.count(css(".untouched .desk")) == 12
}
