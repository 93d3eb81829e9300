// Decides which pairs of parts are listed. There are hundreds, so one is only listed if nothing
// does as well for the money without buying more parts.
import ./beam { Beam, is_as_good, starters, work_of }
import ./chain { Chain }
import ./parts { Part }
import ./trade_search { make_best_trades }

data Pair { basket: List<Part>, chain: Chain }

pub fn listed_pairs(beam: Beam) -> List<Chain> {
  var pairs = List<Pair>()
  for at, first in starters {
    for second in starters[at..] {
      together = beam.best_chains([first, second])
      pairs.append(together.map(chain => Pair { basket: [first, second], chain }))
    }
  }

  pairs.sort_by(pair => {
    plan = pair.chain.plan
    (plan.main_purchases().size, plan.price(), -pair.chain.seats, work_of(plan))
  })

  alone = beam.chains_alone()
  var listed = List<Chain>(), known = Map<Part, List<Total>>()
  for pair in pairs {
    if alone.any(other => is_as_good(other, pair.chain)) { continue }
    if listed.any(other => is_as_good(other, pair.chain)) { continue }
    if not pair.can_be_split(beam, edit known) { listed.push(pair.chain) }
  }

  listed
}

// What two offers gain and cost, one after the other.
data Total { seats: Int, price: Int }

// Two parts that gain as much apart may both want the same computer. So their pair is only left out
// if a spare's own offer and then one more really do as well. That takes another search, whose
// totals are kept in `known`.
fn Pair.can_be_split(self, beam: Beam, edit known: Map<Part, List<Total>>) -> Bool {
  (seats, price) = (@chain.seats, @chain.plan.price())
  if seats > @basket.sum(part => seats_within(beam.alone[part], price)) { return false }
  for spare in @basket.filter(part => beam.cafe.shelf.has(part)) {
    if not known.has(spare) {
      known[spare] = beam.alone[spare].flat_map(own => totals_after(own, beam))
    }

    if known[spare].any(total => total.seats >= seats and total.price <= price) { return true }
  }

  false
}

fn seats_within(chains: [Chain], price: Int) -> Int {
  chains.filter(chain => chain.plan.price() <= price).map(chain => chain.seats).max() else 0
}

// Once a chain is marked as done, the offers that are sure to be listed are any new trades, and
// each part's own chains after those.
fn totals_after(chain: Chain, beam: Beam) -> List<Total> {
  done = chain.plan.carry_out(beam.cafe)?.after else panic("a chain wasn't checked")
  room = make_best_trades(done, is_trading: beam.is_trading).room
  (seats, price) = (room.game_seats() - beam.cafe.game_seats(), chain.plan.price())
  var totals: List<Total> = [Total { seats, price }]
  for next in Beam(room, beam.is_trading).chains_alone() {
    totals.push(Total { seats: seats + next.seats, price: price + next.plan.price() })
  }

  totals
}
