import ./parts { Supply }
import ./sample { build_of }

const slim = build_of(:molave_d3, :slim, :tamaraw_2, [:ddr3_4, :ddr3_4], none, :lakas_250)
const tower = build_of(:yakal_pro, :tower, :agila_600, [:ddr4_8], :habagat_45, :lakas_350)

test "a part is filtered by socket, slots, length and power" {
  expect fit(:processor(:tamaraw_4), slim) == :upgrade
  expect fit(:processor(:agila_400g), slim) == :misfit(:wrong_socket)
  expect fit(:processor(:agila_600), slim) == :misfit(:wrong_socket)
  expect fit(:processor(:tamaraw_6), slim) == :misfit(:no_graphics)
  expect fit(:stick(:ddr4_8), slim) == :misfit(:wrong_memory_type)
  expect fit(:card(:habagat_40), slim) == :misfit(:card_too_thick)
  expect fit(:card(:bagyo_60), slim) == :misfit(:card_too_long)
  expect fit(:card(:bagyo_60), tower) == :upgrade_with_supply
  expect fit(:supply(:lakas_250), tower) == :misfit(:too_little_power)
}

test "an equal part is no better, unless it's a stick for a free slot" {
  expect fit(:card(:habagat_45), tower) == :no_better
  expect fit(:processor(:tamaraw_2), slim) == :no_better
  expect fit(:stick(:ddr3_4), slim) == :no_better
  expect fit(:stick(:ddr4_4), tower) == :upgrade
}

test "a stick only needs a supply if there's no smaller one for it to replace" {
  build = build_of(:narra_plus, :mid, :kalabaw_quad, [:ddr3_2], :habagat_40, :lakas_250)
  expect fit(:stick(:ddr3_4), build) == :upgrade
  expect fit(:stick(:ddr3_2), build) == :upgrade_with_supply
}

test "the catalog has a supply for any build that only lacks power" (build: Build) {
  if build.faults() == [:too_little_power] {
    expect Supply.all.any(supply => build.can_run_on(supply))
  }
}
