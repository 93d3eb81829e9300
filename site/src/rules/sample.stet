// The cafe that a first visit shows. It was bought a machine or two at a time, over many years.
import ./build { Build }
import ./cafe { Cafe }
import ./game { Needs }
import ./parts { Board, Card, Case, Processor, Stick, Supply }

pub fn cafe() -> Cafe {
  var sample = Cafe()
  sample.shelve([:supply(:lakas_250)])
  for (name, needs) in games { sample.save_game(none, name, needs) }
  for seat, build in builds {
    if not sample.save_machine(none, "PC {seat + 1}", build) { panic("a sample doesn't work") }
  }

  sample
}

const games: List<(Text, Needs)> = [
  ("Jeepney Rush", Needs { speed: 15, graphics: 5, memory_gb: 2 }),
  ("Barangay Ballers", Needs { speed: 20, graphics: 15, memory_gb: 4 }),
  ("Tikbalang Tactics", Needs { speed: 30, graphics: 25, memory_gb: 6 }),
  ("Aswang Nights", Needs { speed: 35, graphics: 40, memory_gb: 8 }),
  ("Island Drop", Needs { speed: 50, graphics: 45, memory_gb: 8 }),
  ("Moon Eater", Needs { speed: 55, graphics: 60, memory_gb: 16 }),
]

const builds: List<Build> = [
  build_of(:yakal_pro, :tower, :agila_600, [:ddr4_8, :ddr4_8], :habagat_45, :lakas_350),
  build_of(:molave_d4, :mid, :tamaraw_4, [:ddr4_4, :ddr4_4], :habagat_40, :lakas_250),
  build_of(:yakal_mini, :mid, :agila_200g, [:ddr4_4, :ddr4_4], :habagat_45, :lakas_350),
  build_of(:molave_d3, :mid, :tamaraw_2, [:ddr3_4, :ddr3_4], :amihan_30, :lakas_250),
  build_of(:narra_plus, :tower, :kalabaw_quad, [:ddr3_4, :ddr3_2], :amihan_15, :lakas_350),
  build_of(:yakal_mini, :slim, :agila_400g, [:ddr4_4], none, :lakas_250),
  build_of(:narra_mini, :slim, :kalabaw_duo, [:ddr3_2, :ddr3_2], none, :lakas_250),
  build_of(:narra_mini, :cube, :kalabaw_duo, [:ddr3_4, :ddr3_2], :amihan_30, :lakas_250),
]

pub fn build_of(
  board: Board,
  case: Case,
  processor: Processor,
  sticks: List<Stick>,
  card: Card?,
  supply: Supply,
) -> Build {
  Build { board, case, processor, sticks, card, supply }
}
