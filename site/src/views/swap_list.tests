import test_tabs { BrowserTab, css, wait }
import ../rules/cafe { Cafe }
import ../rules/fixtures { varied_cafe }
import ../rules/plan_helpers { piles }
import ../rules/sample
import ./page_helpers { choose_rank, mark_done, open_trading, open_with, saved_cafe }

with test_tabs

// A part that has been taken out, and is waiting to go in another machine.
data Waiting { label: Text, from: Text, to: Text }

fn pick_up<T: Equal>(edit pile: List<T>, item: T) {
  _ = pile.remove(pile.find(item) else panic("the part isn't there"))
}

fn names_opened_by(line: Str) -> List<Text>? {
  names = line.strip_prefix("Open ") else try line.strip_prefix("Trade between ")
  names.split_text(" and ").list().map(name => Text(name))
}

// A line has to name its machine if more than one is open.
fn the_one(opened: [Text], named: Str?) -> Text {
  name = named else opened[0]
  expect opened.has(name) and (named is none) == (opened.size == 1)
  name
}

fn seat_of(name: Str, cafe: Cafe) -> Size {
  cafe.machines.find_where(it => it.name == name) else panic("there's no such machine")
}

// Does just what the lines say, from the top down, and returns the piles that it ends with.
fn follow(lines: [Text], receipt: [Text], cafe: Cafe) -> List<List<Text>> {
  var carried = piles(cafe), bag: List<Text> = receipt, bench = List<Waiting>()
  var opened = List<Text>(), left_over = List<Text>(), has_put_in = false
  shelf = cafe.machines.size
  for line in lines {
    if names_opened_by(line) is some(names) {
      opened = names
      has_put_in = false

      // Nothing is left lying about by the trades before this one.
      if line.starts_with("Trade ") { expect bench.is_empty() and left_over.is_empty() }
    } else if line.strip_prefix("Take out ")?.cut_text(" for ") is some((what, some(to))) {
      (label, named) = what.cut_text(" from ")
      here = the_one(opened, named?.strip_suffix(","))
      expect not has_put_in
      pick_up(edit carried[seat_of(here, cafe)], label)
      if to == "the shelf" {
        left_over.push(label)
      } else {
        bench.push(Waiting { label, from: here, to })
      }
    } else if line.strip_prefix("Put in ")?.cut_text(" from ") is some((label, some(places))) {
      (from, named) = places.cut_text(", into ")
      here = the_one(opened, named)
      match from {
        "the shop" => pick_up(edit bag, label)
        "the shelf" => pick_up(edit carried[shelf], label)
        else => pick_up(edit bench, Waiting { label, from, to: here })
      }

      carried[seat_of(here, cafe)].push(label)
      has_put_in = true
    } else {
      panic("that isn't an instruction")
    }
  }

  expect bag.is_empty() and bench.is_empty()
  carried[shelf].append(left_over)
  carried.map(pile => pile.sorted())
}

fn instructions_in(message: Str) -> List<Text> {
  lines = message.lines().map(line => line.cut_text(". ").1 else line)
  lines
    .filter(line => ["Open ", "Trade ", "Take out ", "Put in "].any(verb => line.starts_with(verb)))
    .map(line => Text(line))
}

test "the swaps on the page can be done as they're read, and lead to the cafe that's saved" {
  set_time_limit(120s)
  cafe = varied_cafe(each(0..8), 8)
  follow_each_offer(open_with(cafe), cafe)
}

test "so can trades, and the chains that come after them" {
  set_time_limit(120s)
  cafe = each(sample.cafe(), varied_cafe(0, 8), varied_cafe(1, 8), varied_cafe(2, 8))
  follow_each_offer(open_trading(cafe), cafe)
}

fn follow_each_offer(tab: BrowserTab, cafe: Cafe) {
  tab.type("This month's budget", "99999")
  tab.press("enter")
  offers = tab.count(css(".offer"))
  expect offers > 0
  for rank in 1..=offers {
    choose_rank(tab, rank)
    lines = tab.texts(css(".swap h4, .swap .move"))
    carried = follow(lines, tab.texts(css(".receipt .part")), cafe)
    tab.click("Copy as a message")
    expect instructions_in(tab.copied() else "") == lines

    mark_done(tab)
    expect piles(saved_cafe(tab)) == carried
    tab.click("Undo")
    wait(1s)
  }
}

test "a step's Done saves just what its own lines say, and one Undo takes it back" {
  set_time_limit(120s)
  cafe = each(sample.cafe(), varied_cafe(0, 8), varied_cafe(1, 8), varied_cafe(2, 8))
  tab = open_trading(cafe)
  rank = tab.count(css(".offer")) / 2 + 1
  choose_rank(tab, rank)
  lines = tab.texts(css(".swap h4, .swap .move"))
  expect not tab.is_disabled("Done with step 1")
  var number = 0
  for at, line in lines {
    opened = names_opened_by(line) else continue
    number += 1
    choose_rank(tab, rank)
    if tab.is_disabled("Done with step {number}") { continue }
    rest = lines[at + 1..]
    moves = rest[..rest.find_where(it => names_opened_by(it) is not none) else rest.size]
    bag = moves
      .filter_map(it => it.strip_prefix("Put in ")?.cut_text(" from the shop"))
      .filter_map(((label, after)) => if after is none { none } else { Text(label) })
    tab.click("Done with step {number}")
    tab.click("Record this step")
    expect piles(saved_cafe(tab))
      == follow([line] + moves.map(move => by_itself(move, opened)), bag, cafe)
    tab.click("Undo")
    wait(1s)
    expect saved_cafe(tab) == cafe
  }
}

// When a step is done by itself, a part for a machine that isn't open goes on the shelf.
fn by_itself(move: Str, opened: [Text]) -> Text {
  (what, some(to)) = move.cut_text(" for ") else return move
  if opened.has(to) { move } else { "{what} for the shelf" }
}
