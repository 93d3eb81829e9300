// Finds the trade that gains most, and then the next, until none gains a seat.
import ./build { Build }
import ./cafe { Cafe }
import ./change { try_change }
import ./game { Game, seats_gained }
import ./parts { Stick }
import ./trade { Trade, make_trades, try_trade }

data Candidate { trade: Trade, seats: Int, parts_moved: Int }

// The lowest goes first.
fn Candidate.rank(self) -> (Int, Int, Int, Int, Bool) {
  (first, second) = (@trade.first, @trade.second)
  keeps_processors = first.build.processor == first.opened.processor
  (-@seats, @parts_moved, first.seat, second.seat, keeps_processors)
}

pub fn find_trades(cafe: Cafe) -> List<Trade> {
  var builds = cafe.machines.map(machine => machine.build), trades = List<Trade>()

  // This has the best trade for each pair that has one. A trade only changes those for its own two
  // machines, so the rest aren't worked out again.
  var candidates = List<Candidate>(), is_changed = List.filled(builds.size, true)
  loop {
    candidates.retain(
      it => not is_changed[it.trade.first.seat] and not is_changed[it.trade.second.seat]
    )
    for second in 0..builds.size {
      for first in 0..second {
        if not is_changed[first] and not is_changed[second] { continue }
        if best_between(first, second, builds, cafe.games) is some(it) { candidates.push(it) }
      }
    }

    best = candidates.min_by(it => it.rank()) else return trades
    is_changed.fill(false)
    for change in best.trade.changes() {
      builds[change.seat] = change.build
      is_changed[change.seat] = true
    }

    trades.push(best.trade)
  }
}

// The trades, and the room as they leave it.
pub data Traded { trades: List<Trade>, room: Cafe }

// Unless the owner is trading, there are none, and the room is as it was.
pub fn make_best_trades(cafe: Cafe, is_trading: Bool = true) -> Traded {
  trades: List<Trade> = if is_trading { find_trades(cafe) } else { [] }
  room = make_trades(trades, cafe) else panic("a trade breaks a rule")
  Traded { trades, room }
}

pub fn seats_from_trades(cafe: Cafe) -> Int {
  make_best_trades(cafe).room.game_seats() - cafe.game_seats()
}

fn best_between(first: Size, second: Size, builds: [Build], games: [Game]) -> Candidate? {
  var found = List<Candidate>()
  for (one, other) in take mixes(builds[first], builds[second]) {
    seats = (seats_gained(builds[first], one, games) else continue)
      + (seats_gained(builds[second], other, games) else continue)
    if seats == 0 { continue }

    var mine = copy one, theirs = copy other
    if not one.can_run_on(one.supply) or not other.can_run_on(other.supply) {
      (mine.supply, theirs.supply) = (other.supply, one.supply)
    }

    trade = try_trade(
      try_change(first, builds[first], mine) else continue,
      try_change(second, builds[second], theirs) else continue,
    ) else continue
    parts_moved = trade.first.parts_out().size + trade.second.parts_out().size
    found.push(Candidate { trade, seats, parts_moved })
  }

  found.min_by(it => it.rank())
}

// Returns each way to share out two machines' processors, cards and sticks. Of those that rank the
// same, the first is chosen, so one that leaves the cards alone comes before one that doesn't.
fn mixes(one: Build, other: Build) -> List<(Build, Build)> {
  var found = stick_shares(one, other)
    .map(((mine, theirs)) => (Build { ..one, sticks: mine }, Build { ..other, sticks: theirs }))
  if one.processor != other.processor and one.board.socket == other.board.socket {
    found.append(
      found.map(
        ((mine, theirs)) => (
          Build { ..mine, processor: other.processor },
          Build { ..theirs, processor: one.processor },
        )
      )
    )
  }

  if one.card != other.card {
    found.append(
      found.map(
        ((mine, theirs)) => (Build { ..mine, card: other.card }, Build { ..theirs, card: one.card })
      )
    )
  }

  found
}

// Sticks of one model are alike, so it only matters how many of each cross over, and which way.
fn stick_shares(one: Build, other: Build) -> List<(List<Stick>, List<Stick>)> {
  var shares: List<(List<Stick>, List<Stick>)> = [(one.sticks, other.sticks)]
  if one.board.memory_type != other.board.memory_type { return shares }
  for stick in Stick.all {
    for (mine, theirs) in copy shares {
      shares.append(handovers(stick, mine, theirs))
      shares.append(handovers(stick, theirs, mine).map(((from, to)) => (to, from)))
    }
  }

  shares.filter(
    ((mine, theirs)) => 1 <= mine.size <= one.board.memory_slots
      and 1 <= theirs.size <= other.board.memory_slots
  )
}

// Returns the two lists after one such stick has gone over, after a second has, and so on.
fn handovers(
  stick: Stick,
  take from: List<Stick>,
  take to: List<Stick>,
) -> List<(List<Stick>, List<Stick>)> {
  var found = List<(List<Stick>, List<Stick>)>()
  while from.find(stick) is some(at) {
    to.push(from.remove(at))
    found.push((from, to))
  }

  found
}
