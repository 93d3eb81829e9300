// Finds the best chains that begin with each part in the catalog, and with each pair of parts.
import ./cafe { Cafe }
import ./chain { Chain }
import ./offer { Offer, appraise }
import ./parts { Part, catalog }
import ./plan { Plan }
import ./story { tell }
import ./thrift { has_needless_part }
import ./trade { Trade, make_trades }
import ./trade_search { find_trades }

// There are far too many chains to try them all in a large room. So after each swap, only `width`
// of the most promising go on, for each price that they've come to. Chains that have the same parts
// loose tend to go on alike, and `max_alike` keeps them from crowding out all the others.
data BeamLimits { width: Int, max_alike: Int }

// Few baskets have one part, or only sticks, so a wide beam costs little there. Sticks need it
// most, since a machine that has given one up may take another back.
fn beam_limits(basket: [Part]) -> BeamLimits {
  if basket.size == 1 or basket.all(part => part is :stick(_)) {
    BeamLimits { width: 32, max_alike: 8 }
  } else {
    BeamLimits { width: 16, max_alike: 4 }
  }
}

// For each part, the most seats that it can gain by itself.
type Promise = Map<Part, Int>

pub fn find_offers(cafe: Cafe, is_trading: Bool = false) -> List<Offer> {
  claim every offer in result {
    appraise(offer.plan, cafe, max(0, offer.free_seats - offer.trade_seats)) == offer
  }

  claim every offer in result {
    offer.plan.trades == result[0].plan.trades
      and (is_trading or offer.plan.trades.is_empty())
      and offer.plan.may_exchange_supplies == is_trading
  }

  trades: List<Trade> = if is_trading { find_trades(cafe) } else { [] }
  traded = make_trades(trades, cafe) else panic("a trade breaks a rule")
  var promise = Promise()
  var chains = find_chains(traded, is_trading, edit promise).map(chain => chain.plan)
  if not trades.is_empty() { chains.insert(0, Plan { purchases: [], swaps: [] }) }
  chains.map(chain => {
    spares_give = if chain.purchases.is_empty() {
      0
    } else {
      most_for_free(traded, spares_in(chain, traded), is_trading, promise)
    }

    appraise(
      Plan { ..chain, trades: copy trades, may_exchange_supplies: is_trading },
      cafe,
      spares_give,
    ) else panic("a chain wasn't checked")
  })
}

// These are the spares that the offer's card lists, other than supplies.
fn spares_in(plan: Plan, cafe: Cafe) -> List<Part> {
  story = tell(plan, cafe) else panic("a chain wasn't checked")
  story.departures(:shelf).map(trip => trip.part).filter(part => part is not :supply(_))
}

// The most seats that these spares, or just one of them, can gain with nothing bought. A chain
// counts even if it wouldn't be offered, as when a spare only frees the twin of another spare.
fn most_for_free(cafe: Cafe, spares: [Part], is_trading: Bool, promise: Promise) -> Int {
  var most = 0, beam: List<Chain> = [Chain(cafe, spares, may_exchange_supplies: is_trading)]
  if spares is [first, second] {
    most = max(
      most_for_free(cafe, [first], is_trading, promise),
      most_for_free(cafe, [second], is_trading, promise),
    )
  }

  while not beam.is_empty() {
    var longer = beam.flat_map(chain => chain.continuations(cafe))
    for chain in longer {
      if chain.plan.purchases.is_empty() { most = max(most, chain.seats) }
    }

    // A chain that has to buy a supply only becomes free again if a later swap allows an exchange.
    if not is_trading { longer.retain(chain => chain.plan.purchases.is_empty()) }
    beam = most_promising(longer, promise, beam_limits(spares))
  }

  most
}

// A supply gains nothing by itself. The weakest parts go first, so that by the time one is
// displaced, its promise is known.
const starters = catalog.filter(part => part is not :supply(_)).sorted_by(part => part.strength())

// Each part's best chains by itself. All of these are offered.
type Alone = Map<Part, List<Chain>>

fn chains_alone(cafe: Cafe, is_trading: Bool, edit promise: Promise) -> Alone {
  var alone = Alone()
  for part in starters {
    alone[part] = best_chains(cafe, [part], is_trading, promise)
    promise[part] = alone[part].last()?.seats else 0
  }

  alone
}

data Pair { basket: List<Part>, chain: Chain }

// There are hundreds of pairs, so one is only offered if nothing does as well for the money without
// buying more parts.
fn find_chains(cafe: Cafe, is_trading: Bool, edit promise: Promise) -> List<Chain> {
  alone = chains_alone(cafe, is_trading, edit promise)
  var pairs = List<Pair>()
  for at, first in starters {
    for second in starters[at..] {
      together = best_chains(cafe, [first, second], is_trading, promise)
      pairs.append(together.map(chain => Pair { basket: [first, second], chain }))
    }
  }

  pairs.sort_by(pair => {
    plan = pair.chain.plan
    (plan.main_purchases().size, plan.price(), -pair.chain.seats, work_of(plan))
  })

  var offered = alone.values().flat_map(chains => chains), known = Map<Part, List<Total>>()
  for pair in pairs {
    if offered.any(other => is_as_good(other, pair.chain)) { continue }
    if not pair.can_be_split(alone, cafe, edit known) { offered.push(pair.chain) }
  }

  offered
}

// What two offers gain and cost, one after the other.
data Total { seats: Int, price: Int }

// Two parts that gain as much apart may both want the same computer. So their pair is only left out
// if a spare's own offer and then one more really do as well. That takes another search, whose
// totals are kept in `known`.
fn Pair.can_be_split(self, alone: Alone, cafe: Cafe, edit known: Map<Part, List<Total>>) -> Bool {
  (seats, price) = (@chain.seats, @chain.plan.price())
  if seats > @basket.sum(part => seats_within(alone[part], price)) { return false }
  for spare in @basket.filter(part => cafe.shelf.has(part)) {
    if not known.has(spare) {
      known[spare] = alone[spare].flat_map(own => totals_after(own, cafe))
    }

    if known[spare].any(total => total.seats >= seats and total.price <= price) { return true }
  }

  false
}

fn seats_within(chains: [Chain], price: Int) -> Int {
  chains.filter(chain => chain.plan.price() <= price).map(chain => chain.seats).max() else 0
}

// Once a chain is marked as done, the offers that are sure to be listed are any new trades, and
// each part's own chains after those.
fn totals_after(chain: Chain, cafe: Cafe) -> List<Total> {
  is_trading = chain.plan.may_exchange_supplies
  done = chain.plan.carry_out(cafe)?.after else panic("a chain wasn't checked")
  trades: List<Trade> = if is_trading { find_trades(done) } else { [] }
  traded = make_trades(trades, done) else panic("a trade breaks a rule")
  (seats, price) = (traded.game_seats() - cafe.game_seats(), chain.plan.price())
  var promise = Promise(), totals: List<Total> = [Total { seats, price }]
  for next in chains_alone(traded, is_trading, edit promise).values().flat_map(chains => chains) {
    totals.push(Total { seats: seats + next.seats, price: price + next.plan.price() })
  }

  totals
}

fn is_as_good(chain: Chain, other: Chain) -> Bool {
  chain.seats >= other.seats and chain.plan.price() <= other.plan.price()
}

fn is_better(chain: Chain, other: Chain) -> Bool {
  chain.seats > other.seats and is_as_good(chain, other)
}

// One basket can have several best chains, since buying a supply may let it go further.
fn best_chains(cafe: Cafe, basket: [Part], is_trading: Bool, promise: Promise) -> List<Chain> {
  limits = beam_limits(basket)
  var beam: List<Chain> = [Chain(cafe, basket, may_exchange_supplies: is_trading)]
  var best = List<Chain>()
  while not beam.is_empty() {
    longer = beam.flat_map(chain => chain.continuations(cafe))
    rivals = longer.filter(chain => chain.can_stop() and not best.any(it => is_better(it, chain)))
    best = unbeaten(best + rivals.map(chain => chain.finish()), cafe)
    beam = most_promising(longer, promise, limits)
  }

  best
}

// Keeps the chains that gain more than any that's as cheap, from the cheapest up. Of two that tie,
// it keeps the one that's less work. A chain that can't be offered beats no other.
fn unbeaten(take chains: List<Chain>, cafe: Cafe) -> List<Chain> {
  chains.sort_by(chain => (chain.plan.price(), -chain.seats, work_of(chain.plan)))
  var kept = List<Chain>()
  for chain in take chains {
    if chain.seats > (kept.last()?.seats else 0) and can_be_offered(chain.plan, cafe) {
      kept.push(chain)
    }
  }

  kept
}

// Other things being equal, a stick fills a free slot, or else replaces the smallest.
fn work_of(plan: Plan) -> (Int, Int, Int) {
  (plan.parts_moved(), plan.swaps.size, plan.memory_taken_out())
}

fn can_be_offered(plan: Plan, cafe: Cafe) -> Bool {
  plan.carry_out(cafe) is some(it) and not has_needless_part(cafe, plan.purchases, it.after)
}

fn most_promising(take chains: List<Chain>, promise: Promise, limits: BeamLimits) -> List<Chain> {
  chains.retain(chain => not chain.loose.is_empty())
  chains.sort_by(chain => {
    hoped_for = chain.seats + chain.loose.sum(loose => promise.get(loose.part) else 0)
    (-hoped_for, -chain.seats, work_of(chain.plan))
  })

  var kept = List<Chain>(), counts = Map<Int, Int>()
  for chain in take chains {
    price = chain.plan.price()
    edit count = counts.get_or_insert(price, 0)
    if count == limits.width { continue }
    alike = kept.count(other => other.loose == chain.loose and other.plan.price() == price)
    if alike == limits.max_alike or kept.any(other => other.ends_like(chain)) { continue }
    count += 1
    kept.push(chain)
  }

  kept
}
