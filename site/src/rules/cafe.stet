// The room: its machines, its shelf of spare parts and the games that its customers ask for.
import json { Json }
import ./build { Build }
import ./game { Game, Needs, can_play }
import ./parts { Part }
import ./plan { Swap }
import ./refit { Refit, ins, outs, try_swap }
import ./trade { Trade }

pub data Machine { key id: Int, name: Text, build: Build }

pub spec fn Machine.is_same_box_as(self, other: Machine) -> Bool {
  @id == other.id
    and @name == other.name
    and @build.board == other.build.board
    and @build.case == other.build.case
}

// A seat is a machine's position in `machines`.
pub type Cafe {
  pub readonly machines: List<Machine>,
  pub readonly shelf: List<Part>,
  pub readonly games: List<Game>,
  next_id: Int,
}
  claim every machine in @machines { machine.build.works() }
  // Ids rise, so no two are the same. A backup is tested against all of these as it's read.
  // allow(slow-guard): A room only holds a few dozen machines.
  claim every i, machine in @machines {
    machine.id < @next_id and every earlier in 0..i { @machines[earlier].id < machine.id }
  }
  // allow(slow-guard): Games are typed in by hand.
  claim every i, game in @games {
    game.id < @next_id and every earlier in 0..i { @games[earlier].id < game.id }
  }

pub Cafe is Json

pub fn Cafe.new() -> Cafe { Cafe { machines: [], shelf: [], games: [], next_id: 1 } }

// Only a backup that was edited by hand could have used up half of them.
pub fn Cafe.has_ids_left(self) -> Bool { @next_id < Int.max_value() / 2 }

// How many of this model of part the cafe owns, wherever they are.
pub spec fn Cafe.count_of(self, model: Part) -> Int {
  @shelf.count_of(model) + @machines.sum(machine => machine.build.count_of(model))
}

pub fn Cafe.seats_for(self, needs: Needs) -> Int {
  claim result == @machines.count(machine => can_play(machine.build, needs))

  @machines.count(machine => needs.are_met_by(machine.build))
}

// The figure that upgrades raise. It counts a machine once for each wanted game that it runs.
pub fn Cafe.game_seats(self) -> Int {
  @games.sum(game => if game.is_wanted { @seats_for(game.needs) } else { 0 })
}

pub fn Cafe.is_satisfied(self) -> Bool {
  claim result == every game in @games {
    every machine in @machines { not game.is_wanted or can_play(machine.build, game.needs) }
  }

  @games.all(game => not game.is_wanted or @seats_for(game.needs) == @machines.size)
}

// Changes the machine that has this id, or adds one if there's no id. Returns false, and changes
// nothing, if the build wouldn't work or the machine has gone.
pub fn Cafe.save_machine(edit self, id: Int?, name: Str, build: Build) -> Bool {
  claim result == (build.works() and (id is none or (old @machines).any(it => it.id == id)))
  claim if not result { identical(self, old self) }
  claim if id is not none {
    @machines.map(it => it.id) == (old @machines).map(it => it.id)
  }

  if not build.works() { return false }
  if id is not none {
    seat = @machines.find_where(machine => machine.id == id) else return false
    @machines[seat] = Machine { id: @machines[seat].id, name, build }
  } else {
    @machines.push(Machine { id: @next_id, name, build })
    @next_id += 1
  }

  true
}

pub fn Cafe.remove_machine(edit self, id: Int) { @machines.retain(machine => machine.id != id) }

// Changes the game that has this id, unless it has gone, or adds one if there's no id.
pub fn Cafe.save_game(edit self, id: Int?, name: Str, needs: Needs) {
  claim if id is not none { @games.map(it => it.id) == (old @games).map(it => it.id) }

  if id is not none {
    at = @games.find_where(game => game.id == id) else return
    @games[at] = Game { ..@games[at], name, needs }
  } else {
    @games.push(Game { id: @next_id, name, needs })
    @next_id += 1
  }
}

pub fn Cafe.remove_game(edit self, id: Int) { @games.retain(game => game.id != id) }

pub fn Cafe.set_wanted(edit self, id: Int, is_wanted: Bool) {
  for edit game in @games {
    if game.id == id { game.is_wanted = is_wanted }
  }
}

pub fn Cafe.shelve(edit self, parts: [Part]) { @shelf.extend(parts) }

// Takes one such part off the shelf, and leaves any others like it.
pub fn Cafe.discard(edit self, part: Part) {
  if @shelf.find(part) is some(at) { @shelf.remove(at) }
}

// Returns false, and changes nothing, unless both machines are as the trade expects to find them.
pub fn Cafe.make_trade(edit self, trade: Trade) -> Bool {
  claim every model: Part { @count_of(model) == (old self).count_of(model) }

  (first, second) = (trade.first, trade.second)
  if @machines.get(first.seat)?.build != first.opened { return false }
  if @machines.get(second.seat)?.build != second.opened { return false }
  @machines[first.seat].build = first.build
  @machines[second.seat].build = second.build
  true
}

// Puts a swap's parts in its machine, and shelves those that come out. It's for the caller to take
// the new ones off the shelf. Returns none, and changes nothing, if the swap can't be made.
pub fn Cafe.refit(edit self, swap: Swap) -> Refit? {
  claim @games == old @games and @machines.size == old @machines.size
  claim every at, machine in old @machines { @machines[at].is_same_box_as(machine) }
  claim if result is none { identical(self, old self) }
  claim if result is some(refit) {
    refit.change.seat == swap.seat
      and refit.change.seat < @machines.size
      and refit.is_with_next == swap.is_with_next
      and refit.change.opened == (old @machines)[refit.change.seat].build
      and (every at, machine in old @machines {
        @machines[at].build
          == if at == refit.change.seat { refit.change.build } else { machine.build }
      })
      and every model: Part {
        ins(refit.exchanges, model) == swap.parts.count_of(model)
          and @count_of(model) == (old self).count_of(model) + swap.parts.count_of(model)
          and @shelf.count_of(model) == (old @shelf).count_of(model) + outs(refit.exchanges, model)
      }
  }

  if swap.seat >= @machines.size { return none }
  refit = try try_swap(swap, @machines[swap.seat].build)
  for done, exchange in refit.exchanges {
    invariant every model: Part {
      @shelf.count_of(model) == (old @shelf).count_of(model) + outs(refit.exchanges[..done], model)
    }

    if exchange.taken_out is some(displaced) { @shelf.push(displaced) }
  }

  @machines[swap.seat].build = refit.change.build
  refit
}

pub fn Cafe.rebuild(edit self, seat: Size, build: Build) {
  proved require build.works()

  @machines[seat].build = build
}

// Takes these parts off the shelf. Returns false, and changes nothing, unless they're all there.
pub fn Cafe.use_up(edit self, parts: [Part]) -> Bool {
  claim @machines == old @machines and @games == old @games
  claim if not result { identical(self, old self) }
  claim if result {
    every model: Part {
      @shelf.count_of(model) == (old @shelf).count_of(model) - parts.count_of(model)
    }
  }

  var shelf = @shelf
  for part in parts { shelf.remove(shelf.find(part) else return false) }

  @shelf = shelf
  true
}
