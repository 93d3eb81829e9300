part of story

// The trip begins before the refit at `end`.
spec fn has_left(trip: Trip, end: Int) -> Bool {
  if trip.from is :refit(at) { at < end } else { true }
}

// The trip asks the shelf for a part, for one of the refits from `start` up to `end`.
spec fn is_wanted_by(trip: Trip, start: Int, end: Int) -> Bool {
  trip.from == :shelf and trip.to is :refit(at) and start <= at < end
}

// The trips are the earlier ones, and one to the shelf for each part that these exchanges free.
spec fn are_taken_out(earlier: [Trip], trips: [Trip], at: Size, exchanges: [Exchange]) -> Bool {
  (every trip in trips {
    earlier.has(trip) or (trip.from == :refit(at) and trip.to == :shelf)
  })
    and every place: Place, model: Part {
      come_out = outs(exchanges, model)
      leaving(trips, place, model)
          == leaving(earlier, place, model) + (if place == :refit(at) { come_out } else { 0 })
        and reaching(trips, place, model)
          == reaching(earlier, place, model) + (if place == :shelf { come_out } else { 0 })
    }
}

// The trips are the earlier ones, and one from the shelf for each part that these exchanges use.
spec fn are_asked_for(earlier: [Trip], trips: [Trip], at: Size, exchanges: [Exchange]) -> Bool {
  (every trip in trips {
    earlier.has(trip) or (trip.from == :shelf and trip.to == :refit(at))
  })
    and every place: Place, model: Part {
      used = ins(exchanges, model)
      leaving(trips, place, model)
          == leaving(earlier, place, model) + (if place == :shelf { used } else { 0 })
        and reaching(trips, place, model)
          == reaching(earlier, place, model) + (if place == :refit(at) { used } else { 0 })
    }
}

// How the counts of trips change, once each part that's wanted has been found.
spec fn are_put_in(earlier: [Trip], trips: [Trip], wanted: [Trip]) -> Bool {
  every place: Place, model: Part {
    asked = leaving(wanted, :shelf, model)
    spares = max(0, asked - reaching(earlier, :shelf, model))
    leaving(trips, place, model)
        == leaving(earlier, place, model) + (if place == :shelf { spares } else { 0 })
      and reaching(trips, place, model)
        == reaching(earlier, place, model)
          + (if place == :shelf { spares - asked } else { reaching(wanted, place, model) })
  }
}

// A trip between two refits is of a model that comes out in one and goes in in the other.
proof fn trip_changes_machine(trip: Trip, trips: [Trip], refits: [Refit]) {
  require trips.has(trip) and goes_forward(trip, refits)
  require are_whole_steps(refits) and take_nothing_back(refits)
  require every at, refit in refits {
    leaving(trips, :refit(at), trip.part) == outs(refit.exchanges, trip.part)
      and reaching(trips, :refit(at), trip.part) == ins(refit.exchanges, trip.part)
  }

  claim changes_machine(trip, refits)
}
