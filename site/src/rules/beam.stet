// Follows the most promising chains in one room, a swap at a time.
import ./cafe { Cafe }
import ./chain { Chain }
import ./parts { Part, catalog }
import ./plan { Plan }
import ./thrift { has_needless_part }

// `alone` has each part's best chains by itself. They're offers in their own right, and they also
// tell how much a chain can hope for from a part that it has displaced.
pub type Beam {
  pub readonly cafe: Cafe,
  pub readonly is_trading: Bool,
  pub readonly alone: Map<Part, List<Chain>>,
}

// A supply gains nothing by itself. The weakest parts go first, so that by the time one is
// displaced, its own chains are known.
pub const starters =
  catalog.filter(part => part is not :supply(_)).sorted_by(part => part.strength())

// Searches for each part by itself, which every later search in this room relies on.
pub fn Beam.new(take cafe: Cafe, is_trading: Bool) -> Beam {
  var beam = Beam { cafe, is_trading, alone: Map() }
  for part in starters { beam.alone[part] = beam.best_chains([part]) }
  beam
}

pub fn Beam.chains_alone(self) -> List<Chain> { @alone.values().flat_map(chains => chains) }

// There are far too many chains to try them all in a large room. So after each swap, only `width`
// of the most promising go on, for each price that they've come to. Chains that have the same parts
// loose tend to go on alike, and `max_alike` keeps them from crowding out all the others.
data BeamLimits { width: Int, max_alike: Int }

// Few baskets have one part, or only sticks, so a wide beam costs little there. Sticks need it
// most, since a machine that has given one up may take another back.
fn beam_limits(basket: [Part]) -> BeamLimits {
  if basket.size == 1 or basket.all(part => part is :stick(_)) {
    BeamLimits { width: 32, max_alike: 8 }
  } else {
    BeamLimits { width: 16, max_alike: 4 }
  }
}

// Shows `visit` the chains of one swap, then those of two, and so on. It may remove any that aren't
// worth going on with.
pub fn Beam.follow(self, basket: [Part], visit: fn(edit List<Chain>)) {
  limits = beam_limits(basket)
  var chains: List<Chain> = [Chain(@cafe, basket, may_exchange_supplies: @is_trading)]
  while not chains.is_empty() {
    var longer = chains.flat_map(chain => chain.continuations(@cafe))
    visit(edit longer)
    chains = @most_promising(longer, limits)
  }
}

fn Beam.most_promising(self, take chains: List<Chain>, limits: BeamLimits) -> List<Chain> {
  chains.retain(chain => not chain.loose.is_empty())
  chains.sort_by(chain => {
    hoped_for = chain.seats + chain.loose.sum(loose => @promise_of(loose.part))
    (-hoped_for, -chain.seats, work_of(chain.plan))
  })

  var kept = List<Chain>(), counts = Map<Int, Int>()
  for chain in take chains {
    price = chain.plan.price()
    edit count = counts.get_or_insert(price, 0)
    if count == limits.width { continue }
    alike = kept.count(other => other.loose == chain.loose and other.plan.price() == price)
    if alike == limits.max_alike or kept.any(other => other.ends_like(chain)) { continue }
    count += 1
    kept.push(chain)
  }

  kept
}

// The most seats that a part can gain by itself.
fn Beam.promise_of(self, part: Part) -> Int { @alone.get(part)?.last()?.seats else 0 }

// One basket can have several best chains, since buying a supply may let it go further.
pub fn Beam.best_chains(self, basket: [Part]) -> List<Chain> {
  var best = List<Chain>()
  @follow(basket, chains => {
    var rivals = List<Chain>()
    for chain in chains {
      if not chain.can_stop() or best.any(it => is_better(it, chain)) { continue }
      rivals.push(chain.keep_sticks_in())
    }

    if rivals.is_empty() { return }
    best.append(rivals)
    best = unbeaten(best, @cafe)
  })

  best
}

pub fn is_as_good(chain: Chain, other: Chain) -> Bool {
  chain.seats >= other.seats and chain.plan.price() <= other.plan.price()
}

fn is_better(chain: Chain, other: Chain) -> Bool {
  chain.seats > other.seats and is_as_good(chain, other)
}

// Keeps the chains that gain more than any that's as cheap, from the cheapest up. Of two that tie,
// it keeps the one that's less work. A chain that can't be offered beats no other.
fn unbeaten(take chains: List<Chain>, cafe: Cafe) -> List<Chain> {
  chains.sort_by(chain => (chain.plan.price(), -chain.seats, work_of(chain.plan)))
  var kept = List<Chain>()
  for chain in take chains {
    if chain.seats > (kept.last()?.seats else 0) and can_be_offered(chain.plan, cafe) {
      kept.push(chain)
    }
  }

  kept
}

// Other things being equal, a stick fills a free slot, or else replaces the smallest.
pub fn work_of(plan: Plan) -> (Int, Int, Int) {
  (plan.parts_moved(), plan.swaps.size, plan.memory_taken_out())
}

fn can_be_offered(plan: Plan, cafe: Cafe) -> Bool {
  plan.carry_out(cafe) is some(it) and not has_needless_part(cafe, plan.purchases, it.after)
}
