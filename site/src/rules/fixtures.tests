import ./build { Build }
import ./cafe { Cafe }
import ./game { Needs }
import ./sample { build_of }

pub fn cafe_of(builds: [Build], games: [(Str, Needs)]) -> Cafe {
  var cafe = Cafe()
  for (name, needs) in games { cafe.save_game(none, name, needs) }
  for seat, build in builds { expect cafe.save_machine(none, "PC {seat + 1}", build) }
  cafe
}

pub fn needs(speed: Size, graphics: Size, memory_gb: Size) -> Needs {
  Needs { speed, graphics, memory_gb }
}

// A cafe that's small enough to work out by hand. Each machine is one card short of its next game.
// Only PC 1 has the processor for Heavy, and it needs a larger supply for a card that will do.
pub fn ladder() -> Cafe {
  cafe_of(
    [
      build_of(:yakal_pro, :tower, :agila_600, [:ddr4_8], :habagat_40, :lakas_250),
      build_of(:molave_d3, :cube, :tamaraw_2, [:ddr3_8], :amihan_15, :lakas_250),
      build_of(:narra_mini, :slim, :kalabaw_duo, [:ddr3_4], none, :lakas_250),
    ],
    [("Light", needs(20, 15, 4)), ("Medium", needs(35, 40, 8)), ("Heavy", needs(70, 60, 8))],
  )
}
