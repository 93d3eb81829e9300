// A plan as it's told to the person with the screwdriver: where each part comes from, where the one
// that it displaces ends up, and what each machine gains.
import ./cafe { Cafe }
import ./game { Game, can_play }
import ./parts { Part }
import ./plan { Plan, build_after, freed, keeps_the_rules, lead_to }
import ./step { Exchange, Step, ins, outs }
import ./trade { Trade, trades_lead_to }

part proofs/story

// A step is known by its position in the story's `steps`.
pub type Place = shop | shelf | step(Size)

// `next` is the position of the trip that this one sets off, by displacing another part.
pub data Trip { part: Part, from: Place, to: Place, next: Size? = none }

// The trades lead from `before` to `traded`, and the chain's steps and trips go on from there.
pub data Story {
  before: Cafe,
  trades: List<Trade>,
  traded: Cafe,
  after: Cafe,
  steps: List<Step>,
  trips: List<Trip>,
}

spec fn leaving(trips: [Trip], place: Place, model: Part) -> Int {
  trips.count(trip => trip.from == place and trip.part == model)
}

spec fn reaching(trips: [Trip], place: Place, model: Part) -> Int {
  trips.count(trip => trip.to == place and trip.part == model)
}

// A part only goes from a step to a later one, and never back to the shop.
spec fn goes_forward(trip: Trip, steps: Int) -> Bool {
  match (trip.from, trip.to) {
    (_, :shop) | (:shelf, :shelf) => false
    (:step(earlier), :step(later)) => earlier < later < steps
    (:step(at), _) | (_, :step(at)) => at < steps
    (:shop, :shelf) => true
  }
}

// Someone who makes the trades, and then does as the trips say, never lacks a part, and ends up
// with the cafe that's saved.
pub spec fn can_be_followed(story: Story, purchases: [Part]) -> Bool {
  (before, trips) = (story.traded, story.trips)
  are_in_order = every trip in trips { goes_forward(trip, story.steps.size) }

  // What's to be taken out is inside, and the machine is then just as the check left it.
  steps_can_be_done = every at, step in story.steps {
    every model: Part {
      step.seat < before.machines.size and {
        inside = build_after(story.steps[..at], step.seat, before.machines[step.seat].build)
          .count_of(model)
        taken_out = leaving(trips, :step(at), model)
        taken_out <= inside
          and step.build.count_of(model) == inside - taken_out + reaching(trips, :step(at), model)
      }
    }
  }

  stock_adds_up = every model: Part {
    leaving(trips, :shop, model) == purchases.count_of(model)
      and leaving(trips, :shelf, model) <= before.shelf.count_of(model)
      and story.after.shelf.count_of(model)
        == before.shelf.count_of(model)
          - leaving(trips, :shelf, model)
          + reaching(trips, :shelf, model)
  }

  trades_lead_to(story.traded, story.trades, story.before)
    and are_in_order
    and steps_can_be_done
    and stock_adds_up
    and lead_to(story.after, story.steps, purchases, before)
}

// Returns none if the plan breaks a rule in this cafe.
pub fn tell(plan: Plan, before: Cafe) -> Story? {
  claim match plan.carry_out(before) {
    some(it) => result is some(story)
      and story.before == before
      and story.trades == plan.trades
      and story.traded == it.traded
      and story.after == it.after
      and story.steps == it.steps
    none => result is none
  }

  claim if result is some(story) { keeps_the_rules(plan, before, story.traded, story.after) }
  claim if result is some(story) { can_be_followed(story, plan.purchases) }

  outcome = try plan.carry_out(before)

  // Every part is bound for the shelf until a step takes it.
  var trips = plan.purchases.map(part => Trip { part, from: :shop, to: :shelf })
  for at, step in outcome.steps {
    invariant every trip in trips { goes_forward(trip, at) }
    invariant every earlier in 0..at {
      every model: Part {
        leaving(trips, :step(earlier), model) == outs(outcome.steps[earlier].exchanges, model)
          and reaching(trips, :step(earlier), model) == ins(outcome.steps[earlier].exchanges, model)
      }
    }

    invariant every model: Part {
      leaving(trips, :shop, model) == plan.purchases.count_of(model)
        and leaving(trips, :shelf, model) <= before.shelf.count_of(model)
        and reaching(trips, :shelf, model) - leaving(trips, :shelf, model)
          == plan.purchases.count_of(model) + freed(outcome.steps[..at], model)
    }

    add_trips(edit trips, at, step.exchanges)
  }

  Story {
    before,
    trades: plan.trades,
    traded: outcome.traded,
    after: outcome.after,
    steps: outcome.steps,
    trips,
  }
}

fn add_trips(edit trips: List<Trip>, at: Size, exchanges: [Exchange]) {
  proved require every model: Part { ins(exchanges, model) == 0 or outs(exchanges, model) == 0 }
  proved require every trip in trips { goes_forward(trip, at) }
  claim every trip in trips { goes_forward(trip, at + 1) }
  claim adds_trips(old trips, trips, at, exchanges)

  for done, exchange in exchanges {
    invariant every trip in trips { goes_forward(trip, at + 1) }
    invariant adds_trips(old trips, trips, at, exchanges[..done])

    prove ins(exchanges, exchange.put_in) > 0
    prove outs(exchanges[..done], exchange.put_in) == 0
    prove every model: Part {
      ins(exchanges[..done + 1], model)
          == ins(exchanges[..done], model) + Int(exchange.put_in == model)
        and outs(exchanges[..done + 1], model)
          == outs(exchanges[..done], model) + Int(exchange.taken_out == model)
    }

    add_exchange(edit trips, at, exchange)
  }
}

// The part that goes in is one that was bound for the shelf, or else one from the shelf itself.
fn add_exchange(edit trips: List<Trip>, at: Size, exchange: Exchange) {
  proved require every trip in trips { goes_forward(trip, at + 1) }
  proved require leaving(trips, :step(at), exchange.put_in) == 0
  claim every trip in trips { goes_forward(trip, at + 1) }
  claim every place: Place, model: Part {
    (goes_in, comes_out) = (Int(exchange.put_in == model), Int(exchange.taken_out == model))
    spare = if reaching(old trips, :shelf, model) == 0 { goes_in } else { 0 }
    leaving(trips, place, model)
        == leaving(old trips, place, model)
          + (if place == :shelf { spare } else if place == :step(at) { comes_out } else { 0 })
      and reaching(trips, place, model)
        == reaching(old trips, place, model)
          + (if place == :shelf {
            comes_out - goes_in + spare
          } else if place == :step(at) {
            goes_in
          } else {
            0
          })
  }

  (part, here) = (exchange.put_in, Place.step(at))
  arrival = trips.find_where(trip => trip.part == part and trip.to == :shelf) else trips.size
  if arrival == trips.size { trips.push(Trip { part, from: :shelf, to: :shelf }) }
  trips[arrival].to = here
  if exchange.taken_out is some(displaced) {
    trips[arrival].next = trips.size
    trips.push(Trip { part: displaced, from: here, to: :shelf })
  }
}

pub fn Story.new_games(self, step: Step) -> List<Game> {
  claim result == @before.games.filter(
    game => can_play(step.build, game.needs) and not can_play(step.opened, game.needs)
  )

  @before.games.filter(
    game => game.needs.are_met_by(step.build) and not game.needs.are_met_by(step.opened)
  )
}

pub fn Story.arrivals(self, place: Place) -> List<Trip> {
  claim is_permutation(result, @trips.filter(trip => trip.to == place))

  @trips.filter(trip => trip.to == place).sorted_by(trip => Int(trip.part.kind()))
}

pub fn Story.departures(self, place: Place) -> List<Trip> {
  claim is_permutation(result, @trips.filter(trip => trip.from == place))

  @trips.filter(trip => trip.from == place).sorted_by(trip => Int(trip.part.kind()))
}

pub fn Story.name_of(self, place: Place) -> Text {
  match place {
    :shop => "the shop"
    :shelf => "the shelf"
    :step(at) => @before.machines[@steps[at].seat].name
  }
}

// For each new part or spare, other than a supply, this gives the machines that its chain goes
// through, as in "PC 1 → PC 4".
pub fn Story.routes(self) -> List<Text> {
  firsts = @trips.filter(trip => trip.from is not :step(_) and trip.part is not :supply(_))
  firsts.map(trip => @route_from(trip))
}

fn Story.route_from(self, trip: Trip) -> Text {
  if trip.next is some(at) and @trips[at].to != :shelf {
    "{@name_of(trip.to)} → {@route_from(@trips[at])}"
  } else {
    @name_of(trip.to)
  }
}
