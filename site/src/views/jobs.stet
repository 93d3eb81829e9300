// The numbered steps of a plan, as both the page and the message word them.
import ../rules/build { Build, safe_watts }
import ../rules/game { Game }
import ../rules/parts { Part }
import ../rules/story { Story }
import ../rules/trade { Trade }

pub const trades_title = "First, the trades"
pub const trades_note = "Nothing is bought for these, and you can stop after any of them."
pub const chain_title = "Then, the chain"

// It's read as "Take out", the part's name, and then the place.
pub data Move { verb: Text, part: Part, place: Text }

// A computer as a job leaves it.
pub data Closed { name: Text, build: Build, new_games: List<Game> }

// All that's taken out is listed before anything is put in.
pub data Job { key number: Int, title: Text, moves: List<Move>, computers: List<Closed> }

pub fn trade_jobs(story: Story) -> List<Job> {
  List.filled_by(story.trades.size, at => trade_job(at + 1, story.trades[at], story))
}

fn trade_job(number: Int, trade: Trade, story: Story) -> Job {
  computers = trade.changes().map(change => Closed {
    name: story.before.machines[change.seat].name,
    build: change.build,
    new_games: story.new_games(change),
  })

  (first, second) = (computers[0].name, computers[1].name)
  moves = trade.first.parts_out().map(part => take_out(part, second, out_of: first))
    + trade.second.parts_out().map(part => take_out(part, first, out_of: second))
    + trade.second.parts_out().map(part => put_in(part, second, into: first))
    + trade.first.parts_out().map(part => put_in(part, first, into: second))
  Job { number, title: "Trade between {first} and {second}", moves, computers }
}

pub fn chain_jobs(story: Story) -> List<Job> {
  jobs = story.jobs()
  List.filled_by(jobs.size, at => chain_job(story.trades.size + at + 1, jobs[at], story))
}

fn chain_job(number: Int, steps: [Size], story: Story) -> Job {
  var outs = List<Move>(), ins = List<Move>(), computers = List<Closed>()
  for at in steps {
    (step, name) = (story.refits[at], story.name_of(:refit(at)))
    here: Text? = if steps.size > 1 { name } else { none }
    for trip in story.departures(:refit(at)) {
      outs.push(take_out(trip.part, story.name_of(trip.to), out_of: here))
    }

    for trip in story.arrivals(:refit(at)) {
      ins.push(put_in(trip.part, story.name_of(trip.from), into: here))
    }

    new_games = story.new_games(step.change)
    computers.push(Closed { name, build: step.change.build, new_games })
  }

  Job {
    number,
    title: "Open {computers.map(it => it.name).join(" and ")}",
    moves: outs + ins,
    computers,
  }
}

// The computer is only named where a job opens more than one.
fn take_out(part: Part, to: Str, out_of: Text? = none) -> Move {
  place = if out_of is some(name) { "from {name}, for {to}" } else { "for {to}" }
  Move { verb: "Take out", part, place }
}

fn put_in(part: Part, from: Str, into: Text? = none) -> Move {
  place = if into is some(name) { "from {from}, into {name}" } else { "from {from}" }
  Move { verb: "Put in", part, place }
}

pub fn Closed.load(self) -> Text { "{@build.watts()} W of a safe {safe_watts(@build.supply)} W" }

// This is for a job that opens more than one computer.
pub fn Closed.summary(self) -> Text {
  "{@name} will draw {@load()}{if @new_games.is_empty() { ", with no new game" } else { "" }}"
}
