// A plan as it's told to the person with the screwdriver: where each part comes from, where the one
// that it displaces ends up, and what each machine gains.
import ./build
import ./cafe { Cafe }
import ./change { Change }
import ./game { Game, can_play }
import ./parts { Part }
import ./plan { Plan, build_after, freed, keeps_the_rules, lead_to }
import ./refit { Exchange, Refit, are_together, are_whole_steps, ins, outs, take_nothing_back }
import ./trade { Trade, trades_lead_to }

part proofs/story

// A refit is known by its position in the story's `refits`.
pub type Place = shop | shelf | refit(Size)

// `next` is the position of the trip that this one sets off, by displacing another part.
pub data Trip { part: Part, from: Place, to: Place, next: Size? = none }

// The trades lead from `before` to `traded`, and the chain's refits and trips go on from there.
pub data Story {
  before: Cafe,
  trades: List<Trade>,
  traded: Cafe,
  after: Cafe,
  refits: List<Refit>,
  trips: List<Trip>,
}

pub spec fn leaving(trips: [Trip], place: Place, model: Part) -> Int {
  trips.count(trip => trip.from == place and trip.part == model)
}

pub spec fn reaching(trips: [Trip], place: Place, model: Part) -> Int {
  trips.count(trip => trip.to == place and trip.part == model)
}

// A part only goes from a refit to a later one, or to another in the same step, and never back to
// the shop.
spec fn goes_forward(trip: Trip, refits: [Refit]) -> Bool {
  match (trip.from, trip.to) {
    (_, :shop) | (:shelf, :shelf) => false
    (:refit(from), :refit(to)) =>
      from < to < refits.size or (to < from < refits.size and are_together(refits, to, from))
    (:refit(at), _) | (_, :refit(at)) => at < refits.size
    (:shop, :shelf) => true
  }
}

spec fn changes_machine(trip: Trip, refits: [Refit]) -> Bool {
  if trip.from is :refit(from) and trip.to is :refit(to) {
    refits.get(from)?.change.seat != refits.get(to)?.change.seat
  } else {
    true
  }
}

// Someone who makes the trades, and then does as the trips say, never lacks a part, and ends up
// with the cafe that's saved.
pub spec fn can_be_followed(story: Story, purchases: [Part]) -> Bool {
  (before, trips) = (story.traded, story.trips)
  are_in_order = are_whole_steps(story.refits)
    and every trip in trips { goes_forward(trip, story.refits) }

  // What's to be taken out is inside, and the machine is then just as the check left it.
  refits_can_be_done = every at, refit in story.refits {
    every model: Part {
      refit.change.seat < before.machines.size and {
        inside = build_after(
          story.refits[..at],
          refit.change.seat,
          before.machines[refit.change.seat].build,
        ).count_of(model)
        taken_out = leaving(trips, :refit(at), model)
        taken_out <= inside
          and refit.change.build.count_of(model)
            == inside - taken_out + reaching(trips, :refit(at), model)
      }
    }
  }

  stock_adds_up = every model: Part {
    leaving(trips, :shop, model) == purchases.count_of(model)
      and leaving(trips, :shelf, model) <= before.shelf.count_of(model)
      and story.after.shelf.count_of(model)
        == before.shelf.count_of(model)
          - leaving(trips, :shelf, model)
          + reaching(trips, :shelf, model)
  }

  trades_lead_to(story.traded, story.trades, story.before)
    and are_in_order
    and refits_can_be_done
    and stock_adds_up
    and lead_to(story.after, story.refits, purchases, before)
}

// Returns none if the plan breaks a rule in this cafe.
pub fn tell(plan: Plan, before: Cafe) -> Story? {
  claim match plan.carry_out(before) {
    some(it) => result is some(story)
      and story.before == before
      and story.trades == plan.trades
      and story.traded == it.traded
      and story.after == it.after
      and story.refits == it.refits
    none => result is none
  }

  claim if result is some(story) { keeps_the_rules(plan, before, story.traded, story.after) }
  claim if result is some(story) { can_be_followed(story, plan.purchases) }

  // No machine hands a part to itself.
  claim if result is some(story) {
    every trip in story.trips { changes_machine(trip, story.refits) }
  }

  outcome = try plan.carry_out(before)

  // Every part is bound for the shelf until a refit takes it. The step that's under way began with
  // the refit at `start`, and what it puts in is only looked for once it has taken everything out.
  refits = outcome.refits
  var trips = plan.purchases.map(part => Trip { part, from: :shop, to: :shelf })
  var wanted = List<Trip>(), start: Size = 0
  for at, refit in refits {
    invariant are_together(refits, start, at) and (start < at or wanted.is_empty())
    invariant every trip in trips { goes_forward(trip, refits) and has_left(trip, at) }
    invariant every trip in wanted { is_wanted_by(trip, start, at) }
    invariant every other in 0..refits.size {
      every model: Part {
        (goes_in, comes_out) =
          (ins(refits[other].exchanges, model), outs(refits[other].exchanges, model))
        leaving(trips, :refit(other), model) == (if other < at { comes_out } else { 0 })
          and reaching(trips, :refit(other), model) + reaching(wanted, :refit(other), model)
            == (if other < at { goes_in } else { 0 })
      }
    }

    invariant every model: Part {
      leaving(trips, :shop, model) == plan.purchases.count_of(model)
        and leaving(trips, :shelf, model) <= outcome.traded.shelf.count_of(model)
        and reaching(trips, :shelf, model)
            - leaving(trips, :shelf, model)
            - leaving(wanted, :shelf, model)
          == plan.purchases.count_of(model) + freed(refits[..at], model)
    }

    take_out(edit trips, edit wanted, at, refit.exchanges)
    if refit.is_with_next { continue }
    prove every trip in wanted { leaving(trips, trip.to, trip.part) == 0 } by {
      prove reaching(wanted, trip.to, trip.part) > 0
      if trip.to is :refit(other) {
        prove other <= at
        prove reaching(wanted, :refit(other), trip.part) <= ins(refits[other].exchanges, trip.part)
        prove outs(refits[other].exchanges, trip.part) == 0
        prove leaving(trips, :refit(other), trip.part) == outs(refits[other].exchanges, trip.part)
      }
    }

    put_all_in(edit trips, wanted, start, at + 1, refits)
    wanted.clear()
    start = at + 1
  }

  prove every trip in trips { changes_machine(trip, refits) } by {
    trip_changes_machine(trip, trips, refits)
  }

  Story {
    before,
    trades: plan.trades,
    traded: outcome.traded,
    after: outcome.after,
    refits: outcome.refits,
    trips,
  }
}

// Sends each part that comes out to the shelf, and asks the shelf for each that goes in.
fn take_out(edit trips: List<Trip>, edit wanted: List<Trip>, at: Size, exchanges: [Exchange]) {
  claim are_taken_out(old trips, trips, at, exchanges)
  claim are_asked_for(old wanted, wanted, at, exchanges)

  for done, exchange in exchanges {
    invariant are_taken_out(old trips, trips, at, exchanges[..done])
    invariant are_asked_for(old wanted, wanted, at, exchanges[..done])

    var arrival = Trip { part: exchange.put_in, from: :shelf, to: :refit(at) }
    if exchange.taken_out is some(displaced) {
      arrival.next = trips.size
      trips.push(Trip { part: displaced, from: :refit(at), to: :shelf })
    }

    wanted.push(arrival)
  }
}

fn put_all_in(edit trips: List<Trip>, wanted: [Trip], start: Size, end: Size, refits: [Refit]) {
  proved require end <= refits.size and are_together(refits, start, end - 1)
  proved require every trip in trips { goes_forward(trip, refits) and has_left(trip, end) }
  proved require every trip in wanted {
    is_wanted_by(trip, start, end) and leaving(trips, trip.to, trip.part) == 0
  }

  claim every trip in trips { goes_forward(trip, refits) and has_left(trip, end) }
  claim are_put_in(old trips, trips, wanted)

  for done, arrival in wanted {
    invariant every trip in trips { goes_forward(trip, refits) and has_left(trip, end) }
    invariant are_put_in(old trips, trips, wanted[..done])

    put_in(edit trips, arrival, start)
  }
}

// The part that goes in is one that was bound for the shelf, or else one from the shelf itself. Two
// machines that exchange parts get each other's, even if there's a twin elsewhere.
fn put_in(edit trips: List<Trip>, arrival: Trip, start: Size) {
  var source = trips.find_where(
    it => it.part == arrival.part and it.to == :shelf and it.from is :refit(at) and at >= start
  )

  if source is none {
    source = trips.find_where(it => it.part == arrival.part and it.to == :shelf)
  }

  match source {
    some(at) => trips[at] = Trip { ..arrival, from: trips[at].from }
    none => trips.push(arrival)
  }
}

pub fn Story.new_games(self, change: Change) -> List<Game> {
  claim result == @before.games.filter(
    game => can_play(change.build, game.needs) and not can_play(change.opened, game.needs)
  )

  @before.games.filter(
    game => game.needs.are_met_by(change.build) and not game.needs.are_met_by(change.opened)
  )
}

pub fn Story.arrivals(self, place: Place) -> List<Trip> {
  claim is_permutation(result, @trips.filter(trip => trip.to == place))

  @trips.filter(trip => trip.to == place).sorted_by(trip => Int(trip.part.kind()))
}

pub fn Story.departures(self, place: Place) -> List<Trip> {
  claim is_permutation(result, @trips.filter(trip => trip.from == place))

  @trips.filter(trip => trip.from == place).sorted_by(trip => Int(trip.part.kind()))
}

pub fn Story.name_at(self, seat: Size) -> Text { @before.machines[seat].name }

pub fn Story.name_of(self, place: Place) -> Text {
  match place {
    :shop => "the shop"
    :shelf => "the shelf"
    :refit(at) => @name_at(@refits[at].change.seat)
  }
}

// For each new part or spare, other than a supply, this names the machines that its chain goes
// through. Two routes are told as one if either lies along the other, or the second begins where
// the first ends.
pub fn Story.routes(self) -> List<List<Text>> {
  var routes = List<List<Text>>()
  for trip in @trips {
    if trip.from is :refit(_) or trip.part is :supply(_) { continue }
    var route = @route_from(trip)
    if routes.any(other => lies_along(route, other)) { continue }
    routes.retain(other => not lies_along(other, route))
    if routes.last()?.last() == route[0] { route = routes.remove(routes.size - 1) + route[1..] }
    routes.push(route)
  }

  routes
}

fn Story.route_from(self, trip: Trip) -> List<Text> {
  var route: List<Text> = [@name_of(trip.to)]
  if trip.next is some(at) and @trips[at].to != :shelf { route.append(@route_from(@trips[at])) }
  route
}

fn lies_along(route: [Text], other: [Text]) -> Bool {
  for end in route.size..=other.size {
    if other[end - route.size..end] == route { return true }
  }

  false
}
