// The catalog. Every part in it is made up, and its prices are in whole pesos. Speed and graphics
// are scores on the same scales that games state their needs in.

pub table Socket | label: Str {
  k1             | "K1"
  t2             | "T2"
  a4             | "A4"
}

pub table MemoryType | label: Str {
  ddr3               | "DDR3"
  ddr4               | "DDR4"
}

// A machine keeps its board and its case, which decide what else can go in it.
pub table Board | label: Str   | socket: Socket | memory_type: MemoryType | memory_slots: Int {
  narra_mini    | "Narra Mini" | :k1            | :ddr3                   | 2
  narra_plus    | "Narra Plus" | :k1            | :ddr3                   | 4
  molave_d3     | "Molave D3"  | :t2            | :ddr3                   | 2
  molave_d4     | "Molave D4"  | :t2            | :ddr4                   | 2
  yakal_mini    | "Yakal Mini" | :a4            | :ddr4                   | 2
  yakal_pro     | "Yakal Pro"  | :a4            | :ddr4                   | 4
}

pub table Case | label: Str     | card_mm: Int | card_slots: Int {
  slim         | "Kubo Slim"    | 180          | 1
  cube         | "Kubo Cube"    | 200          | 2
  mid          | "Bahay Mid"    | 250          | 2
  tower        | "Bodega Tower" | 330          | 3
}

// A processor whose graphics score is 0 can't drive a screen without a card.
pub table Processor | label: Str | socket: Socket | speed: Int | graphics: Int | watts: Int
    | price: Int {
  kalabaw_duo  | "Kalabaw Duo"  | :k1 | 20 | 5  | 55  | 450
  kalabaw_quad | "Kalabaw Quad" | :k1 | 35 | 5  | 75  | 1300
  kalabaw_max  | "Kalabaw Max"  | :k1 | 45 | 5  | 95  | 1900
  tamaraw_2    | "Tamaraw 2"    | :t2 | 35 | 10 | 55  | 1400
  tamaraw_4    | "Tamaraw 4"    | :t2 | 55 | 10 | 65  | 2700
  tamaraw_6    | "Tamaraw 6"    | :t2 | 75 | 0  | 95  | 4600
  agila_200g   | "Agila 200G"   | :a4 | 30 | 15 | 45  | 1700
  agila_400g   | "Agila 400G"   | :a4 | 50 | 25 | 65  | 3400
  agila_600    | "Agila 600"    | :a4 | 70 | 0  | 65  | 4300
  agila_800x   | "Agila 800X"   | :a4 | 95 | 0  | 105 | 8200
}

pub table Card | label: Str        | graphics: Int | mm: Int | slots: Int | watts: Int | price: Int {
  amihan_15    | "Amihan 15"       | 15            | 145     | 1          | 20         | 1200
  amihan_30    | "Amihan 30 Slim"  | 30            | 160     | 1          | 35         | 2400
  habagat_40   | "Habagat 40 Mini" | 40            | 175     | 2          | 70         | 3600
  habagat_45   | "Habagat 45"      | 45            | 230     | 2          | 120        | 3700
  bagyo_60     | "Bagyo 60"        | 60            | 270     | 2          | 185        | 4200
  bagyo_65     | "Bagyo 65 Eco"    | 65            | 225     | 2          | 120        | 6900
  kidlat_80    | "Kidlat 80"       | 80            | 245     | 2          | 140        | 9800
  kidlat_100   | "Kidlat 100 Trio" | 100           | 305     | 3          | 260        | 14500
}

pub table Stick | label: Str         | memory_type: MemoryType | gb: Int | price: Int {
  ddr3_2        | "Tanda 2 GB DDR3"  | :ddr3                   | 2       | 350
  ddr3_4        | "Tanda 4 GB DDR3"  | :ddr3                   | 4       | 700
  ddr3_8        | "Tanda 8 GB DDR3"  | :ddr3                   | 8       | 1400
  ddr4_4        | "Tanda 4 GB DDR4"  | :ddr4                   | 4       | 1150
  ddr4_8        | "Tanda 8 GB DDR4"  | :ddr4                   | 8       | 1950
  ddr4_16       | "Tanda 16 GB DDR4" | :ddr4                   | 16      | 3300
}

pub table Supply | label: Str    | watts: Int | price: Int {
  lakas_250      | "Lakas 250 W" | 250        | 600
  lakas_350      | "Lakas 350 W" | 350        | 950
  lakas_450      | "Lakas 450 W" | 450        | 1400
  lakas_550      | "Lakas 550 W" | 550        | 2100
}

pub table Kind | label: Str {
  processor    | "Processor"
  card         | "Graphics card"
  memory       | "Memory"
  supply       | "Power supply"
}

// A part that can be bought, and moved from one machine to another.
pub type Part = processor(Processor) | card(Card) | stick(Stick) | supply(Supply)

pub const catalog: List<Part> = Processor.all.map(it => Part.processor(it))
  + Card.all.map(it => Part.card(it))
  + Stick.all.map(it => Part.stick(it))
  + Supply.all.map(it => Part.supply(it))

pub fn Part.kind(self) -> Kind {
  match self {
    :processor(_) => :processor
    :card(_) => :card
    :stick(_) => :memory
    :supply(_) => :supply
  }
}

pub fn Part.label(self) -> Text {
  match self {
    :processor(processor) => processor.label
    :card(card) => card.label
    :stick(stick) => stick.label
    :supply(supply) => supply.label
  }
}

pub fn Part.price(self) -> Int {
  claim result > 0

  match self {
    :processor(processor) => processor.price
    :card(card) => card.price
    :stick(stick) => stick.price
    :supply(supply) => supply.price
  }
}

// The number by which two parts of one kind are compared.
pub fn Part.strength(self) -> Int {
  match self {
    :processor(processor) => processor.speed
    :card(card) => card.graphics
    :stick(stick) => stick.gb
    :supply(supply) => supply.watts
  }
}
