// The rooms that the tests share.
import random
import ./build { Build }
import ./cafe { Cafe }
import ./game { Needs }
import ./parts { Board, Card, Case, Part, Processor, Stick, Supply, catalog }
import ./sample { build_of }

pub fn cafe_of(builds: [Build], games: [(Str, Needs)]) -> Cafe {
  var cafe = Cafe()
  for (name, needs) in games { cafe.save_game(none, name, needs) }
  for seat, build in builds { expect cafe.save_machine(none, "PC {seat + 1}", build) }
  cafe
}

pub fn needs(speed: Size, graphics: Size, memory_gb: Size) -> Needs {
  Needs { speed, graphics, memory_gb }
}

// A cafe that's small enough to work out by hand. Each machine is one card short of its next game.
// Only PC 1 has the processor for Heavy, and it needs a larger supply for a card that will do.
pub fn ladder() -> Cafe {
  cafe_of(
    [
      build_of(:yakal_pro, :tower, :agila_600, [:ddr4_8], :habagat_40, :lakas_250),
      build_of(:molave_d3, :cube, :tamaraw_2, [:ddr3_8], :amihan_15, :lakas_250),
      build_of(:narra_mini, :slim, :kalabaw_duo, [:ddr3_4], none, :lakas_250),
    ],
    [("Light", needs(20, 15, 4)), ("Medium", needs(35, 40, 8)), ("Heavy", needs(70, 60, 8))],
  )
}

// A room that has the sample's games.
pub fn room_of(builds: [Build], spares: [Part]) -> Cafe {
  var cafe = cafe_of(builds, sample.cafe().games.map(game => (game.name[..], game.needs)))
  cafe.shelve(spares)
  cafe
}

// The spare gives PC 1 two seats for nothing, and a third once it has more memory.
pub fn room_with_useful_spare() -> Cafe {
  room_of(
    [
      build_of(:molave_d3, :mid, :tamaraw_2, [:ddr3_4, :ddr3_2], none, :lakas_250),
      build_of(:yakal_mini, :mid, :agila_400g, [:ddr4_4], :habagat_45, :lakas_350),
    ],
    [:card(:habagat_40)],
  )
}

// The giver has too little memory to use its card, and the taker needs both that card and the
// giver's supply.
pub const giver = build_of(:yakal_mini, :mid, :agila_400g, [:ddr4_4], :habagat_45, :lakas_350)
pub const taker = build_of(:molave_d3, :mid, :tamaraw_2, [:ddr3_4, :ddr3_4], none, :lakas_250)

pub fn room_with_one_trade(spares: [Part] = []) -> Cafe { room_of([giver, taker], spares) }

// PC 1 can't have PC 2's card until it has one to give back.
pub fn room_with_two_trades() -> Cafe {
  room_of(
    [
      build_of(:molave_d4, :mid, :tamaraw_2, [:ddr4_4, :ddr4_4], none, :lakas_250),
      build_of(:narra_mini, :mid, :kalabaw_duo, [:ddr3_4, :ddr3_2], :amihan_30, :lakas_250),
      build_of(:yakal_mini, :mid, :agila_200g, [:ddr4_4, :ddr4_4], :amihan_15, :lakas_250),
    ],
    [],
  )
}

// The spare card does most in PC 2, which would then need the supply that PC 1 has.
pub fn room_short_of_one_supply() -> Cafe {
  room_of(
    [
      build_of(:narra_mini, :mid, :kalabaw_duo, [:ddr3_2, :ddr3_2], none, :lakas_350),
      build_of(:molave_d3, :mid, :tamaraw_2, [:ddr3_4, :ddr3_4], none, :lakas_250),
    ],
    [:card(:habagat_45)],
  )
}

// Two 4 GB sticks gain most in PC 2, whose old ones then fill PC 1. One gains most in PC 1.
pub fn room_short_of_memory(spares: [Part]) -> Cafe {
  room_of(
    [
      build_of(:narra_plus, :mid, :kalabaw_quad, [:ddr3_2, :ddr3_2], :habagat_45, :lakas_350),
      build_of(:molave_d3, :mid, :tamaraw_2, [:ddr3_2, :ddr3_2], :habagat_45, :lakas_350),
    ],
    spares,
  )
}

// The spare card frees one for PC 1, which also needs more memory, and has three free slots.
pub fn room_with_free_slots() -> Cafe {
  room_of(
    [
      build_of(:narra_plus, :tower, :kalabaw_max, [:ddr3_2], :habagat_40, :lakas_350),
      build_of(:molave_d3, :tower, :tamaraw_6, [:ddr3_8], :amihan_15, :lakas_250),
      build_of(:yakal_mini, :mid, :agila_600, [:ddr4_8], :habagat_45, :lakas_350),
      build_of(:molave_d3, :mid, :tamaraw_2, [:ddr3_2], :bagyo_65, :lakas_350),
      build_of(:narra_mini, :mid, :kalabaw_duo, [:ddr3_8, :ddr3_4], :habagat_45, :lakas_350),
      build_of(:narra_plus, :mid, :kalabaw_quad, [:ddr3_8], :amihan_30, :lakas_250),
    ],
    [:card(:kidlat_80)],
  )
}

// Generated builds seldom work, so this draws them until it has enough that do.
pub fn random_cafe(seed: Int, machines: Int) -> Cafe {
  var rng = random.new(seed), builds = List<Build>()
  while builds.size < machines {
    build = Build {
      board: pick(edit rng, Board.all),
      case: pick(edit rng, Case.all),
      processor: pick(edit rng, Processor.all),
      sticks: List.filled_by(1 + rng.below(2), _ => pick(edit rng, Stick.all)),
      card: if rng.below(8) == 0 { none } else { pick(edit rng, Card.all) },
      supply: pick(edit rng, Supply.all[..3]),
    }

    if build.works() { builds.push(build) }
  }

  games = sample.cafe().games
  cafe_of(builds, games.map(game => (game.name[..], game.needs)))
}

// A room that has spares and games of its own, some of them unticked. Its boards may have any
// number of their slots filled, and most of its supplies have little to spare, so that chains need
// others.
pub fn varied_cafe(seed: Int, machines: Int) -> Cafe {
  var rng = random.new(seed), cafe = Cafe()
  while cafe.machines.size < machines {
    board = pick(edit rng, Board.all)
    sticks = Stick.all.filter(stick => stick.memory_type == board.memory_type)
    var build = Build {
      board,
      case: pick(edit rng, Case.all),
      processor: pick(edit rng, Processor.all.filter(it => it.socket == board.socket)),
      sticks: List.filled_by(1 + rng.below(board.memory_slots), _ => pick(edit rng, sticks)),
      card: if rng.below(4) == 0 { none } else { pick(edit rng, Card.all) },
      supply: pick(edit rng, Supply.all),
    }

    if rng.below(4) > 0 {
      build.supply = Supply.all.first_where(it => build.can_run_on(it)) else continue
    }

    _ = cafe.save_machine(none, "PC {cafe.machines.size + 1}", build)
  }

  // Each need is often just what some part gives, where being off by one would show.
  for number in 1..=2 + rng.below(6) {
    speed = pick(edit rng, [0, pick(edit rng, Processor.all).speed])
    graphics = pick(edit rng, [0, 5, 25] + Card.all.map(card => card.graphics))
    memory_gb = pick(edit rng, [0, 2, 4, 6, 8, 10, 12, 16, 20, 24])
    cafe.save_game(none, "Game {number}", needs(speed, graphics, memory_gb))
    cafe.set_wanted(cafe.games[number - 1].id, rng.below(4) > 0)
  }

  cafe.shelve(List.filled_by(rng.below(4), _ => pick(edit rng, catalog)))
  cafe.shelve(List.filled_by(rng.below(3), _ => Part.supply(pick(edit rng, Supply.all))))
  cafe
}

// A varied room that has up to twelve more spares, so that many of its offers use one or two.
pub fn well_stocked_cafe(seed: Int, machines: Int) -> Cafe {
  var rng = random.new(-seed), cafe = varied_cafe(seed, machines)
  cafe.shelve(List.filled_by(1 + rng.below(12), _ => pick(edit rng, catalog)))
  cafe
}

// The room with free slots, with up to three machines added or replaced. In other random rooms, a
// stick that comes out is hardly ever wanted back.
pub fn room_with_free_slots_varied(seed: Int) -> Cafe {
  room = room_with_free_slots()
  var rng = random.new(seed), builds = room.machines.map(machine => machine.build)
  for other in random_cafe(seed, 1 + rng.below(3)).machines {
    if rng.below(2) == 0 {
      builds.push(other.build)
    } else {
      builds[1 + rng.below(5)] = other.build
    }
  }

  rng.shuffle(edit builds)
  room_of(builds, room.shelf)
}

// A room whose supplies are all the smallest, and whose processors leave little power for a card.
pub fn underpowered_cafe(seed: Int, machines: Int) -> Cafe {
  var rng = random.new(seed), builds = List<Build>()
  while builds.size < machines {
    processor = pick(edit rng, Processor.all.filter(it => it.watts >= 65))
    board = pick(edit rng, Board.all.filter(it => it.socket == processor.socket))
    stick = pick(edit rng, Stick.all.filter(it => it.memory_type == board.memory_type))
    card = if rng.below(4) == 0 { none } else { pick(edit rng, Card.all) }
    build = build_of(board, pick(edit rng, Case.all), processor, [stick], card, :lakas_250)
    if build.works() { builds.push(build) }
  }

  cafe_of(builds, sample.cafe().games.map(game => (game.name[..], game.needs)))
}

fn pick<T: Copy>(edit rng: random.Rng, choices: [T]) -> T { choices[rng.below(choices.size)] }
