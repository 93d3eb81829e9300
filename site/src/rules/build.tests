const office = Build {
  board: :narra_mini,
  case: :cube,
  processor: :kalabaw_quad,
  sticks: [:ddr3_4],
  card: none,
  supply: :lakas_250,
}

test "each mismatch is named" {
  expect office.works() and office.faults() == []
  expect Build { ..office, sticks: [] }.faults() == [:no_memory]
  expect Build { ..office, board: :molave_d3, processor: :tamaraw_6 }.faults() == [:no_graphics]
  expect Build { ..office, processor: :tamaraw_2 }.faults() == [:wrong_socket]
  expect Build { ..office, sticks: [:ddr3_4, :ddr4_4] }.faults() == [:wrong_memory_type]
  expect Build { ..office, sticks: [:ddr3_2, :ddr3_2, :ddr3_2] }.faults() == [:too_many_sticks]
  expect Build { ..office, card: :habagat_45 }.faults() == [:card_too_long, :too_little_power]
  expect Build { ..office, case: :slim, card: :habagat_40 }.faults() == [:card_too_thick]
}

test "a supply may be loaded to four fifths of its rating, and no further" {
  one_stick = Build { ..office, card: :habagat_40 }
  expect one_stick.watts() == 198 and one_stick.works()
  two_sticks = Build { ..one_stick, sticks: [:ddr3_4, :ddr3_4] }
  expect two_sticks.watts() == 201 and two_sticks.faults() == [:too_little_power]
}

test "a stick fills a free slot before it pushes out the smallest" {
  var build = office
  expect build.install(:stick(:ddr3_2)) is none
  expect build.install(:stick(:ddr3_8)) == Part.stick(:ddr3_2)
  expect build.memory_gb() == 12
}

test "a first card takes over from the processor's graphics, and displaces nothing" {
  var build = office
  expect build.graphics() == 5
  expect build.install(:card(:amihan_15)) is none
  expect build.install(:card(:amihan_30)) == Part.card(:amihan_15)
  expect build.graphics() == 30
}
