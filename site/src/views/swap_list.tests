import test_tabs { css, wait }
import ../rules/cafe { Cafe }
import ../rules/fixtures { varied_cafe }
import ../rules/story { piles }
import ./opening { choose_rank, open_with, saved_cafe }

with test_tabs

// A part that has been taken out, and is waiting to go in another machine.
data Waiting { label: Text, from: Text, to: Text }

fn pick_up<T: Equal>(edit pile: List<T>, item: T) {
  _ = pile.remove(pile.find(item) else panic("the part isn't there"))
}

// Does just what the lines say, from the top down, and returns the piles that it ends with.
fn follow(lines: [Text], receipt: [Text], cafe: Cafe) -> List<List<Text>> {
  var carried = piles(cafe), bag: List<Text> = receipt, bench = List<Waiting>()
  var seat = 0, left_over = List<Text>()
  shelf = cafe.machines.size
  for line in lines {
    here = cafe.machines[seat].name
    if line.strip_prefix("Open ") is some(name) {
      seat = cafe.machines.find_where(it => it.name == name) else panic("there's no such machine")
    } else if line.strip_prefix("Take out ")?.cut_text(" for ") is some((label, some(to))) {
      pick_up(edit carried[seat], label)
      if to == "the shelf" {
        left_over.push(label)
      } else {
        bench.push(Waiting { label, from: here, to })
      }
    } else if line.strip_prefix("Put in ")?.cut_text(" from ") is some((label, some(from))) {
      match from {
        "the shop" => pick_up(edit bag, label)
        "the shelf" => pick_up(edit carried[shelf], label)
        else => pick_up(edit bench, Waiting { label, from, to: here })
      }

      carried[seat].push(label)
    } else {
      panic("that isn't an instruction")
    }
  }

  expect bag.is_empty() and bench.is_empty()
  carried[shelf].append(left_over)
  carried.map(pile => pile.sorted())
}

fn instructions_in(message: Str) -> List<Text> {
  lines = message.lines().map(line => line.cut_text(". ").1 else line)
  lines
    .filter(line => ["Open ", "Take out ", "Put in "].any(verb => line.starts_with(verb)))
    .map(line => Text(line))
}

test "the swaps on the page can be done as they're read, and lead to the cafe that's saved" {
  set_time_limit(120s)
  cafe = varied_cafe(each(0..8), 8)
  tab = open_with(cafe)
  tab.type("This month's budget", "99999")
  tab.press("enter")
  offers = tab.count(css(".offer"))
  expect offers > 0
  for rank in 1..=offers {
    choose_rank(tab, rank)
    lines = tab.texts(css(".swap h4, .swap .move"))
    carried = follow(lines, tab.texts(css(".receipt .part")), cafe)
    tab.click("Copy as a message")
    expect instructions_in(tab.copied() else "") == lines

    tab.click("Mark as done")
    tab.click("Update my computers")
    expect piles(saved_cafe(tab)) == carried
    tab.click("Undo")
    wait(1s)
  }
}
