import random
import ./build { Build }
import ./cafe { Cafe }
import ./game { Needs }
import ./parts { Board, Card, Case, Processor, Stick, Supply }
import ./sample { build_of }

pub fn cafe_of(builds: [Build], games: [(Str, Needs)]) -> Cafe {
  var cafe = Cafe()
  for (name, needs) in games { cafe.save_game(none, name, needs) }
  for seat, build in builds { expect cafe.save_machine(none, "PC {seat + 1}", build) }
  cafe
}

pub fn needs(speed: Size, graphics: Size, memory_gb: Size) -> Needs {
  Needs { speed, graphics, memory_gb }
}

// A cafe that's small enough to work out by hand. Each machine is one card short of its next game.
// Only PC 1 has the processor for Heavy, and it needs a larger supply for a card that will do.
pub fn ladder() -> Cafe {
  cafe_of(
    [
      build_of(:yakal_pro, :tower, :agila_600, [:ddr4_8], :habagat_40, :lakas_250),
      build_of(:molave_d3, :cube, :tamaraw_2, [:ddr3_8], :amihan_15, :lakas_250),
      build_of(:narra_mini, :slim, :kalabaw_duo, [:ddr3_4], none, :lakas_250),
    ],
    [("Light", needs(20, 15, 4)), ("Medium", needs(35, 40, 8)), ("Heavy", needs(70, 60, 8))],
  )
}

// Generated builds seldom work, so this draws them until it has enough that do.
pub fn random_cafe(seed: Int, machines: Int) -> Cafe {
  var rng = random.new(seed), builds = List<Build>()
  while builds.size < machines {
    build = Build {
      board: pick(edit rng, Board.all),
      case: pick(edit rng, Case.all),
      processor: pick(edit rng, Processor.all),
      sticks: List.filled_by(1 + rng.below(2), _ => pick(edit rng, Stick.all)),
      card: if rng.below(8) == 0 { none } else { pick(edit rng, Card.all) },
      supply: pick(edit rng, Supply.all[..3]),
    }

    if build.works() { builds.push(build) }
  }

  games = sample.cafe().games
  cafe_of(builds, games.map(game => (game.name[..], game.needs)))
}

fn pick<T: Copy>(edit rng: random.Rng, choices: [T]) -> T { choices[rng.below(choices.size)] }
