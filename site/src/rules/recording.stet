// Records one numbered step of a plan, perhaps ahead of its turn. The trades are numbered from 1,
// and the chain's jobs follow them.
import ./build { Build }
import ./cafe { Cafe }
import ./game { seats_gained }
import ./parts { Part }
import ./story { Place, Story }

pub data Recorded { after: Cafe, left_to_buy: List<Part> }

// What a step lists for one machine. The build that the plan gives it won't do, since that has the
// changes of earlier steps too.
data Change { seat: Size, outs: List<Part>, ins: List<Part> }

pub fn last_number(story: Story) -> Int { story.trades.size + story.jobs().size }

// Returns the cafe with just this step done, or none if it has to wait for an earlier one.
pub fn record_step(number: Int, story: Story) -> Recorded? {
  here = places_in(number, story)
  if story.trips.any(it => here.has(it.to) and it.from is :step(_) and not here.has(it.from)) {
    return none
  }

  from_shop = story.departures(:shop)
  bought = from_shop.filter(trip => here.has(trip.to)).map(trip => trip.part)
  Recorded {
    after: try make_changes(changes_in(number, story), bought, story.before),
    left_to_buy: from_shop.filter(trip => not here.has(trip.to)).map(trip => trip.part),
  }
}

// Returns the numbers of the earlier steps that hand this one a part, or that open a machine in
// which its change can't be made yet.
pub fn steps_awaited(number: Int, story: Story) -> List<Int> {
  givers = places_in(number, story).flat_map(place => story.arrivals(place)).map(trip => trip.from)
  unready = changes_in(number, story)
    .filter(change => change.made_in(story.before) is none)
    .map(change => change.seat)

  var awaited = List<Int>()
  for earlier in 1..number {
    if places_in(earlier, story).any(place => givers.has(place))
        or changes_in(earlier, story).any(change => unready.has(change.seat)) {
      awaited.push(earlier)
    }
  }

  awaited
}

// Returns the positions of a job's swaps in the story's `steps`. A trade has none.
fn positions_in(number: Int, story: Story) -> List<Size> {
  if number <= story.trades.size { [] } else { story.jobs()[number - story.trades.size - 1] }
}

fn places_in(number: Int, story: Story) -> List<Place> {
  positions_in(number, story).map(at => Place.step(at))
}

fn changes_in(number: Int, story: Story) -> List<Change> {
  if story.trades.get(number - 1) is some(trade) {
    (first, second) = (trade.first, trade.second)
    return [
      Change { seat: first.seat, outs: first.gives, ins: second.gives },
      Change { seat: second.seat, outs: second.gives, ins: first.gives },
    ]
  }

  positions_in(number, story).map(at => Change {
    seat: story.steps[at].seat,
    outs: story.departures(:step(at)).map(trip => trip.part),
    ins: story.arrivals(:step(at)).map(trip => trip.part),
  })
}

// Returns the machine's new build, or none if the change can't be made, or if the machine then
// wouldn't work or would lose a game.
fn Change.made_in(self, cafe: Cafe) -> Build? {
  opened = cafe.machines[@seat].build
  build = try opened.changed(@outs, @ins)
  if not build.works() or seats_gained(opened, build, cafe.games) is none { return none }
  build
}

// All that's bought or taken out goes on the shelf, and all that's put in then comes off it.
fn make_changes(changes: [Change], bought: [Part], before: Cafe) -> Cafe? {
  var after = before, owed = List<Part>()
  after.shelve(bought)
  for change in changes {
    after.rebuild(change.seat, try change.made_in(after))
    after.shelve(change.outs)
    owed.extend(change.ins)
  }

  if not after.use_up(owed) { return none }
  after
}
