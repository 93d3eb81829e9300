// What the tests use to carry out a plan that should pass the check, and to read the result.
import ./build { Build }
import ./cafe { Cafe }
import ./plan { Plan }
import ./story { Story, tell }

pub fn story_of(plan: Plan, cafe: Cafe) -> Story {
  tell(plan, cafe) else panic("the plan was refused")
}

pub fn once_done(plan: Plan, cafe: Cafe) -> Cafe { story_of(plan, cafe).after }

// Returns the labels of the parts in each machine, and then of those on the shelf.
pub fn piles(cafe: Cafe) -> List<List<Text>> {
  cafe.machines.map(machine => pile_in(machine.build))
    + [cafe.shelf.map(part => part.label()).sorted()]
}

pub fn pile_in(build: Build) -> List<Text> {
  var pile: List<Text> = [build.processor.label, build.supply.label]
  for stick in build.sticks { pile.push(stick.label) }
  if build.card is some(card) { pile.push(card.label) }
  pile.sorted()
}
