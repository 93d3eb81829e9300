import ./offer { offer_to_buy }

test "the first offer to buy some parts buys just those, supplies too, in any order" {
  (stick, supply) = (Part.stick(:ddr4_4), Part.supply(:lakas_350))
  lists: List<List<Part>> = [[stick, stick], [stick, supply], [], [stick], [stick], []]
  offers = List.filled_by(lists.size, at => offer_to_buy(lists[at], at + 1))
  expect Choice.buying([supply, stick]).among(offers) == offers[1]
  expect Choice.buying([]).among(offers) == offers[2]
  expect Choice.buying([stick]).among(offers) == offers[3]
  expect Choice.buying([supply]).among(offers) == offers[0]
  expect Choice.buying([stick]).among([]) is none
}

test "a clicked plan that has gone gives way to one that lists the same purchases in the same order" {
  (card, small, large) = (Part.card(:bagyo_60), Part.supply(:lakas_350), Part.supply(:lakas_450))
  gone = Plan { purchases: [card, large, small], swaps: [Swap { seat: 0, parts: [card, large] }] }
  lists: List<List<Part>> = [[card], [card, small, large], gone.purchases, gone.purchases]
  offers = List.filled_by(lists.size, at => offer_to_buy(lists[at], at + 1))
  expect Choice.plan(outline_of(gone)).among(offers) == offers[2]
  expect Choice.plan(outline_of(gone)).among(offers[..2]) == offers[0]
}
