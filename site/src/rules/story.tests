import ./fixtures { ladder, random_cafe }
import ./parts { catalog }
import ./plan { Swap }
import ./search { find_offers }

test "each part's trip is told, from the shop or the shelf to where it stays" {
  var cafe = ladder()
  cafe.shelve([:supply(:lakas_450)])
  plan = Plan {
    purchases: [:card(:bagyo_60)],
    swaps: [
      Swap { seat: 0, parts: [:card(:bagyo_60), :supply(:lakas_450)] },
      Swap { seat: 1, parts: [:card(:habagat_40)] },
    ],
  }

  story = tell(plan, cafe) else panic("the plan was refused")
  expect story.trips.map(
    it => "{it.part.label()}: {story.name_of(it.from)} > {story.name_of(it.to)}"
  )
    == [
      "Bagyo 60: the shop > PC 1",
      "Habagat 40 Mini: PC 1 > PC 2",
      "Lakas 450 W: the shelf > PC 1",
      "Lakas 250 W: PC 1 > the shelf",
      "Amihan 15: PC 2 > the shelf",
    ]
  expect story.steps.map(step => story.new_games(step).map(it => it.name).join(", "))
    == ["Heavy", "Medium"]
  expect story.routes() == ["PC 1 → PC 2"]
  expect tell(plan, ladder()) is none
}

// Returns the labels of the parts in each machine, and then of those on the shelf.
fn piles(cafe: Cafe) -> List<List<Text>> {
  var all = List<List<Text>>()
  for machine in cafe.machines {
    var pile: List<Text> = [machine.build.processor.label, machine.build.supply.label]
    for stick in machine.build.sticks { pile.push(stick.label) }
    if machine.build.card is some(card) { pile.push(card.label) }
    all.push(pile)
  }

  all.push(cafe.shelf.map(part => part.label()))
  all
}

fn Story.pile_at(self, place: Place) -> Size {
  if place is :step(at) { @steps[at].seat } else { @before.machines.size }
}

test "someone who carries the parts as they're told ends up with the cafe that was checked" {
  seed = each(0..40)
  var cafe = random_cafe(seed, 6)
  cafe.shelve([catalog[seed % catalog.size], :supply(:lakas_350)])
  for offer in find_offers(cafe) {
    story = tell(offer.plan, cafe) else panic("an offer was refused")
    var carried = piles(cafe)
    for trip in story.trips {
      if trip.from != :shop {
        edit pile = carried[story.pile_at(trip.from)]
        pile.remove(pile.find(trip.part.label()) else panic("the part isn't there"))
      }

      carried[story.pile_at(trip.to)].push(trip.part.label())
    }

    expect carried.map(pile => pile.sorted()) == piles(story.after).map(pile => pile.sorted())
    expect story.departures(:shop).sum(trip => trip.part.price()) == offer.price
    expect story.departures(:shop).all(trip => trip.to != :shelf)
    expect story.steps.sum(step => story.new_games(step).size) == offer.seats
  }
}
