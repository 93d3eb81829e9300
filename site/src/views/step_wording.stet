// The words for a plan's steps, which the page and the message share.
import ../rules/build { safe_watts }
import ../rules/change { Change }
import ../rules/parts { Part }
import ../rules/step { Step }
import ../rules/story { Story }

pub const trades_title = "First, the trades"
pub const trades_note = "Nothing is bought for these, and you can stop after any of them."
pub const chain_title = "Then, the chain"

pub fn names_in(step: Step, story: Story) -> List<Text> {
  step.changes.map(change => story.name_at(change.seat))
}

pub fn title_of(step: Step, story: Story) -> Text {
  "{if step.is_trade() { "Trade between" } else { "Open" }} {names_in(step, story).join(" and ")}"
}

// It's read as "Take out", the part's name, and then the place.
pub data Move { verb: Text, part: Part, place: Text }

// All that's taken out is listed before anything is put in.
pub fn moves_in(step: Step, story: Story) -> List<Move> {
  names = names_in(step, story)
  var outs = List<Move>(), ins = List<Move>()
  for i, change in step.changes {
    here: Text? = if names.size > 1 { names[i] } else { none }
    if step.is_trade() {
      other = names[1 - i]
      for part in change.parts_out() { outs.push(take_out(part, other, out_of: here)) }
      for part in change.parts_in() { ins.push(put_in(part, other, into: here)) }
    } else {
      for trip in story.departures(:refit(step.refits[i])) {
        outs.push(take_out(trip.part, story.name_of(trip.to), out_of: here))
      }

      for trip in story.arrivals(:refit(step.refits[i])) {
        ins.push(put_in(trip.part, story.name_of(trip.from), into: here))
      }
    }
  }

  outs + ins
}

// The computer is only named where a step opens more than one.
fn take_out(part: Part, to: Str, out_of: Text? = none) -> Move {
  place = if out_of is some(name) { "from {name}, for {to}" } else { "for {to}" }
  Move { verb: "Take out", part, place }
}

fn put_in(part: Part, from: Str, into: Text? = none) -> Move {
  place = if into is some(name) { "from {from}, into {name}" } else { "from {from}" }
  Move { verb: "Put in", part, place }
}

pub fn load_after(change: Change) -> Text {
  "{change.build.watts()} W of a safe {safe_watts(change.build.supply)} W"
}

// This is for a step that opens more than one computer.
pub fn summary_of(change: Change, story: Story) -> Text {
  ending = if story.new_games(change).is_empty() { ", with no new game" } else { "" }
  "{story.name_at(change.seat)} will draw {load_after(change)}{ending}"
}
