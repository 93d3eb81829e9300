// Picks the power supplies that go in with a chain's swaps. They're listed apart from the swaps, so
// that the same swaps can be powered in more than one way.
import ./build { safe_watts }
import ./cafe { Cafe }
import ./parts { Supply }
import ./plan { Plan }

// `fitted` has each supply that goes in, with the position of its swap.
pub type Supplies { spares: List<Supply>, bought: List<Supply>, fitted: List<(Size, Supply)> }

pub fn Supplies.new(cafe: Cafe) -> Supplies {
  spares = cafe.shelf.filter_map(part => if part is :supply(supply) { supply } else { none })
  Supplies { spares, bought: [], fitted: [] }
}

pub fn Supplies.price(self) -> Int { @bought.sum(supply => supply.price) }

// Returns the smallest spare that will do.
pub fn Supplies.spare_for(self, watts: Int) -> Supply? {
  @spares.filter(it => watts <= safe_watts(it)).min_by(it => it.watts)
}

pub fn cheapest_for(watts: Int) -> Supply {
  Supply.all.filter(it => watts <= safe_watts(it)).min_by(it => it.price)
    else panic("no supply will do")
}

// Gives the machine that a swap overloads a spare, or else buys it a supply. Its own becomes a
// spare.
pub fn Supplies.take_or_buy(edit self, at: Size, edit own: Supply, watts: Int) {
  spare = @spare_for(watts)
  supply = spare else cheapest_for(watts)
  if spare is none {
    @bought.push(supply)
  } else {
    @spares.remove(@spares.find(supply) else panic("it wasn't spare"))
  }

  @fit(at, supply)
  @spares.push(replace(edit own, supply))
}

pub fn Supplies.fit(edit self, at: Size, supply: Supply) { @fitted.push((at, supply)) }

// Returns the plan with these supplies among its purchases and its swaps.
pub fn Supplies.added_to(self, take plan: Plan) -> Plan {
  for supply in @bought { plan.purchases.push(:supply(supply)) }
  for (at, supply) in @fitted { plan.swaps[at].parts.push(:supply(supply)) }
  plan
}
