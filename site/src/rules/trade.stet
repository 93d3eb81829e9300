// A trade opens two computers, and each gets just the parts that the other gives up. The search may
// propose any trades, since only those that pass `make_trades` are shown or saved.
import ./build { Build, can_power, is_complete_and_compatible }
import ./cafe { Cafe }
import ./change { Change }
import ./game { Game, can_play, seats_gained }
import ./parts { Part }

pub type Trade { pub readonly first: Change, pub readonly second: Change }
  claim @first.seat != @second.seat
  // Whatever comes out of one machine goes in the other, and nothing else does.
  claim every model: Part {
    @first.build.count_of(model) + @second.build.count_of(model)
      == @first.opened.count_of(model) + @second.opened.count_of(model)
  }
  claim @first.build.supply == @first.opened.supply
      and @second.build.supply == @second.opened.supply
    or not can_power(@first.opened.supply, @first.build)
    or not can_power(@second.opened.supply, @second.build)

// Returns none if a part wouldn't add up, or a supply moves needlessly.
pub fn try_trade(take first: Change, take second: Change) -> Trade? {
  claim if result is some(trade) { trade.first == first and trade.second == second }

  if first.seat == second.seat { return none }
  if first.parts_in() != second.parts_out() or second.parts_in() != first.parts_out() {
    return none
  }

  if first.build.supply != first.opened.supply or second.build.supply != second.opened.supply {
    if first.build.can_run_on(first.opened.supply)
        and second.build.can_run_on(second.opened.supply) {
      return none
    }
  }

  Trade { first, second }
}

pub fn Trade.changes(self) -> List<Change> { [@first, @second] }

// The machine at a seat, once these trades are done.
pub spec fn build_after_trades(trades: [Trade], seat: Int, first: Build) -> Build {
  last = trades.last() else return first
  if last.first.seat == seat { return last.first.build }
  if last.second.seat == seat { return last.second.build }
  build_after_trades(trades[..trades.size - 1], seat, first)
}

spec fn keeps_its_games(had: Build, build: Build, games: [Game]) -> Bool {
  every game in games { can_play(build, game.needs) or not can_play(had, game.needs) }
}

spec fn is_worth_making(trade: Trade, games: [Game]) -> Bool {
  (first, second) = (trade.first, trade.second)
  keeps_its_games(first.opened, first.build, games)
    and keeps_its_games(second.opened, second.build, games)
    and any game in games {
      game.is_wanted
        and (can_play(first.build, game.needs) and not can_play(first.opened, game.needs)
          or can_play(second.build, game.needs) and not can_play(second.opened, game.needs))
    }
}

spec fn finds_it_as_left(change: Change, earlier: [Trade], before: Cafe) -> Bool {
  change.seat < before.machines.size
    and change.opened
      == build_after_trades(earlier, change.seat, before.machines[change.seat].build)
}

// Each trade finds its machines as the earlier ones left them, gains a seat and loses no game.
spec fn can_be_made(trades: [Trade], before: Cafe) -> Bool {
  every at, trade in trades {
    finds_it_as_left(trade.first, trades[..at], before)
      and finds_it_as_left(trade.second, trades[..at], before)
      and is_worth_making(trade, before.games)
  }
}

pub spec fn trades_lead_to(traded: Cafe, trades: [Trade], before: Cafe) -> Bool {
  can_be_made(trades, before)
    and traded.shelf == before.shelf
    and traded.games == before.games
    and traded.machines.size == before.machines.size
    and every seat, machine in before.machines {
      traded.machines[seat].is_same_box_as(machine)
        and traded.machines[seat].build == build_after_trades(trades, seat, machine.build)
    }
}

// An owner who stops in this room has every machine working, with all its games. He has the parts
// that he had, and none of them is left over.
pub spec fn is_safe_stop(room: Cafe, before: Cafe) -> Bool {
  room.shelf == before.shelf
    and (every model: Part { room.count_of(model) == before.count_of(model) })
    and room.machines.size == before.machines.size
    and every seat, machine in before.machines {
      is_complete_and_compatible(room.machines[seat].build)
        and keeps_its_games(machine.build, room.machines[seat].build, before.games)
    }
}

// Returns the cafe as the trades would leave it, or none if one of them breaks a rule.
pub fn make_trades(trades: [Trade], before: Cafe) -> Cafe? {
  claim (result is not none) == can_be_made(trades, before)
  claim if result is some(room) { trades_lead_to(room, trades, before) }
  claim if result is some(room) { is_safe_stop(room, before) }
  claim if trades.is_empty() { result == before }

  var room = before
  for done, trade in trades {
    invariant trades_lead_to(room, trades[..done], before) and is_safe_stop(room, before)

    gained = try trade.seats_gained(before.games)
    if gained == 0 or not room.make_trade(trade) { return none }
  }

  room
}

// Where all the trades can be made, the owner can stop after any of them.
pub proof fn can_stop_after(done: Size, trades: [Trade], before: Cafe) {
  require done <= trades.size and make_trades(trades, before) is not none
  claim make_trades(trades[..done], before) is some(room) and is_safe_stop(room, before)
}

// Returns none if either machine would lose a game.
pub fn Trade.seats_gained(self, games: [Game]) -> Int? {
  (try @first.seats_gained(games)) + (try @second.seats_gained(games))
}
