// A plan as it's told to the person with the screwdriver: where each part comes from, where the one
// that it displaces ends up, and what each machine gains.
import ./build { Build }
import ./cafe { Cafe }
import ./game { Game }
import ./parts { Part }
import ./plan { Plan, Swap, keeps_the_rules }

// A step is known by its position in the story's `steps`.
pub type Place = shop | shelf | step(Size)

// `next` is the position of the trip that this one sets off, by displacing another part.
pub data Trip { part: Part, from: Place, to: Place, next: Size? = none }

// `build` is the machine as this step leaves it.
pub data Step { seat: Size, name: Text, build: Build, new_games: List<Game> }

pub data Story { before: Cafe, after: Cafe, steps: List<Step>, trips: List<Trip> }

// Returns none if the plan breaks a rule in this cafe.
pub fn tell(plan: Plan, before: Cafe) -> Story? {
  claim if result is some(story) {
    story.before == before and keeps_the_rules(before, plan.purchases, story.after)
  }

  // Every part is bound for the shelf until a step takes it.
  trips = plan.purchases.map(part => Trip { part, from: :shop, to: :shelf })
  var story = Story { before, after: try plan.carry_out(before), steps: [], trips }
  for swap in plan.swaps { story.add(swap) }
  story
}

fn Story.add(edit self, swap: Swap) {
  machine = @before.machines[swap.seat]
  opened = @steps.last_where(step => step.seat == swap.seat)?.build else machine.build
  here = Place.step(@steps.size)
  var build = opened
  for part in swap.parts {
    at = @trips.find_where(trip => trip.part == part and trip.to == :shelf) else @trips.size
    if at == @trips.size { @trips.push(Trip { part, from: :shelf, to: :shelf }) }
    @trips[at].to = here
    if build.install(part) is some(displaced) {
      @trips[at].next = @trips.size
      @trips.push(Trip { part: displaced, from: here, to: :shelf })
    }
  }

  new_games =
    @before.games.filter(game => game.needs.are_met_by(build) and not game.needs.are_met_by(opened))
  @steps.push(Step { seat: swap.seat, name: machine.name, build, new_games })
}

pub fn Story.arrivals(self, place: Place) -> List<Trip> {
  @trips.filter(trip => trip.to == place).sorted_by(trip => Int(trip.part.kind()))
}

pub fn Story.departures(self, place: Place) -> List<Trip> {
  @trips.filter(trip => trip.from == place).sorted_by(trip => Int(trip.part.kind()))
}

pub fn Story.name_of(self, place: Place) -> Text {
  match place {
    :shop => "the shop"
    :shelf => "the shelf"
    :step(at) => @steps[at].name
  }
}

// For each new part or spare, other than a supply, this gives the machines that its chain goes
// through, as in "PC 1 → PC 4".
pub fn Story.routes(self) -> List<Text> {
  firsts = @trips.filter(trip => trip.from is not :step(_) and trip.part is not :supply(_))
  firsts.map(trip => @route_from(trip))
}

fn Story.route_from(self, trip: Trip) -> Text {
  if trip.next is some(at) and @trips[at].to != :shelf {
    "{@name_of(trip.to)} → {@route_from(@trips[at])}"
  } else {
    @name_of(trip.to)
  }
}
