part of story

// How the counts of trips change, once those for these exchanges in step `at` have been added.
spec fn adds_trips(earlier: [Trip], trips: [Trip], at: Size, exchanges: [Exchange]) -> Bool {
  every model: Part {
    spares = max(0, ins(exchanges, model) - reaching(earlier, :shelf, model))
    leaving(trips, :shop, model) == leaving(earlier, :shop, model)
      and leaving(trips, :shelf, model) == leaving(earlier, :shelf, model) + spares
      and reaching(trips, :shelf, model)
        == reaching(earlier, :shelf, model)
          + spares
          - ins(exchanges, model)
          + outs(exchanges, model)
      and leaving(trips, :step(at), model) == outs(exchanges, model)
      and reaching(trips, :step(at), model) == ins(exchanges, model)
      and every other in 0..at {
        leaving(trips, :step(other), model) == leaving(earlier, :step(other), model)
          and reaching(trips, :step(other), model) == reaching(earlier, :step(other), model)
      }
  }
}
