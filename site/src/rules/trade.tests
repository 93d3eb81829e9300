import ./change { try_change }
import ./fixtures { giver, room_of, room_with_one_trade, taker }

const without_card = Build { ..giver, card: none, supply: :lakas_250 }
const with_card = Build { ..taker, card: :habagat_45, supply: :lakas_350 }

fn trade_to(first: Build, second: Build) -> Trade? {
  try_trade(try try_change(0, giver, first), try try_change(1, taker, second))
}

fn change_of(seat: Size, opened: Build, build: Build) -> Change {
  try_change(seat, opened, build) else panic("the machine wouldn't work")
}

fn card_trade() -> Trade {
  trade_to(without_card, with_card) else panic("the trade was refused")
}

test "a trade lists what each side gives, and changes just those two machines" {
  trade = card_trade()
  expect trade.first.parts_out() == [:card(:habagat_45), :supply(:lakas_350)]
  expect trade.second.parts_out() == [:supply(:lakas_250)]
  room = make_trades([trade], room_of([giver, taker, taker], [:supply(:lakas_350)]))
    else panic("the trade was refused")
  expect room.machines.map(it => it.build) == [without_card, with_card, taker]
  expect room.shelf == [:supply(:lakas_350)]
}

test "a trade can't lose a part, copy one, or leave a machine overloaded" {
  expect trade_to(without_card, Build { ..with_card, sticks: [:ddr3_4] }) is none
  expect trade_to(Build { ..without_card, supply: :lakas_350 }, with_card) is none
  expect trade_to(Build { ..giver, card: none }, Build { ..taker, card: :habagat_45 }) is none
  expect try_trade(change_of(0, giver, without_card), change_of(0, taker, with_card)) is none
}

test "supplies aren't exchanged if both machines could keep their own" {
  expect try_trade(
    change_of(0, giver, Build { ..without_card, supply: :lakas_450 }),
    change_of(1, Build { ..taker, supply: :lakas_450 }, with_card),
  ) is none
}

test "a trade only goes with the machines that it was made for" {
  expect make_trades([card_trade(), card_trade()], room_with_one_trade()) is none
  expect make_trades([card_trade()], room_of([giver], [])) is none
}

test "a trade has to gain a ticked game, and can't lose one that's unticked" {
  var cafe = room_with_one_trade()
  for game in copy cafe.games { cafe.set_wanted(game.id, false) }
  expect make_trades([card_trade()], cafe) is none

  cafe = room_with_one_trade()
  cafe.save_game(none, "Pretty", fixtures.needs(50, 45, 4))
  cafe.set_wanted(cafe.games[6].id, false)
  expect make_trades([card_trade()], cafe) is none
}
