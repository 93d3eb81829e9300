// Finds the offers for a cafe: its trades, the best chains that begin with each part in the
// catalog, and those that begin with a pair of parts.
import ./beam { Beam }
import ./cafe { Cafe }
import ./free_seats { seats_from_spares }
import ./offer { Offer, appraise }
import ./pairs { listed_pairs }
import ./plan { Plan }
import ./trade_search { Traded, make_best_trades }

pub fn find_offers(cafe: Cafe, is_trading: Bool = false) -> List<Offer> {
  claim every offer in result {
    appraise(offer.plan, cafe, max(0, offer.free_seats - offer.trade_seats)) == offer
  }

  claim every offer in result {
    offer.plan.trades == result[0].plan.trades
      and (is_trading or offer.plan.trades.is_empty())
      and offer.plan.may_exchange_supplies == is_trading
  }

  Traded { trades, room } = take make_best_trades(cafe, is_trading: is_trading)
  beam = Beam(room, is_trading)
  var chains = (beam.chains_alone() + listed_pairs(beam)).map(chain => chain.plan)
  if not trades.is_empty() { chains.insert(0, Plan { purchases: [], swaps: [] }) }
  chains.map(chain => {
    plan = Plan { ..chain, trades: copy trades, may_exchange_supplies: is_trading }
    spares_give = if chain.purchases.is_empty() { 0 } else { seats_from_spares(chain, beam) }
    appraise(plan, cafe, spares_give) else panic("a chain wasn't checked")
  })
}
