// A plan as it's told to the person with the screwdriver: where each part comes from, where the one
// that it displaces ends up, and what each machine gains.
import ./cafe { Cafe }
import ./game { Game, can_play }
import ./parts { Part }
import ./plan { Plan, keeps_the_rules }
import ./step { Exchange, Step }

// A step is known by its position in the story's `steps`.
pub type Place = shop | shelf | step(Size)

// `next` is the position of the trip that this one sets off, by displacing another part.
pub data Trip { part: Part, from: Place, to: Place, next: Size? = none }

pub data Story { before: Cafe, after: Cafe, steps: List<Step>, trips: List<Trip> }

// Returns none if the plan breaks a rule in this cafe.
pub fn tell(plan: Plan, before: Cafe) -> Story? {
  claim match plan.carry_out(before) {
    some(it) => result is some(story)
      and story.before == before
      and story.after == it.after
      and story.steps == it.steps
    none => result is none
  }

  claim if result is some(story) { keeps_the_rules(before, plan.purchases, story.after) }

  outcome = try plan.carry_out(before)

  // Every part is bound for the shelf until a step takes it.
  var trips = plan.purchases.map(part => Trip { part, from: :shop, to: :shelf })
  for at, step in outcome.steps { add_trips(edit trips, :step(at), step.exchanges) }
  Story { before, after: outcome.after, steps: outcome.steps, trips }
}

fn add_trips(edit trips: List<Trip>, here: Place, exchanges: [Exchange]) {
  for exchange in exchanges {
    part = exchange.put_in
    at = trips.find_where(trip => trip.part == part and trip.to == :shelf) else trips.size
    if at == trips.size { trips.push(Trip { part, from: :shelf, to: :shelf }) }
    trips[at].to = here
    if exchange.taken_out is some(displaced) {
      trips[at].next = trips.size
      trips.push(Trip { part: displaced, from: here, to: :shelf })
    }
  }
}

pub fn Story.new_games(self, step: Step) -> List<Game> {
  claim result == @before.games.filter(
    game => can_play(step.build, game.needs) and not can_play(step.opened, game.needs)
  )

  @before.games.filter(
    game => game.needs.are_met_by(step.build) and not game.needs.are_met_by(step.opened)
  )
}

pub fn Story.arrivals(self, place: Place) -> List<Trip> {
  @trips.filter(trip => trip.to == place).sorted_by(trip => Int(trip.part.kind()))
}

pub fn Story.departures(self, place: Place) -> List<Trip> {
  @trips.filter(trip => trip.from == place).sorted_by(trip => Int(trip.part.kind()))
}

pub fn Story.name_of(self, place: Place) -> Text {
  match place {
    :shop => "the shop"
    :shelf => "the shelf"
    :step(at) => @before.machines[@steps[at].seat].name
  }
}

// For each new part or spare, other than a supply, this gives the machines that its chain goes
// through, as in "PC 1 → PC 4".
pub fn Story.routes(self) -> List<Text> {
  firsts = @trips.filter(trip => trip.from is not :step(_) and trip.part is not :supply(_))
  firsts.map(trip => @route_from(trip))
}

fn Story.route_from(self, trip: Trip) -> Text {
  if trip.next is some(at) and @trips[at].to != :shelf {
    "{@name_of(trip.to)} → {@route_from(@trips[at])}"
  } else {
    @name_of(trip.to)
  }
}
