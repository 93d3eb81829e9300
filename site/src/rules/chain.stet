// A chain of swaps that's partly worked out, and the ways in which it can go on.
import ./build { Build }
import ./cafe { Cafe }
import ./fit { is_stronger }
import ./game { seats_gained }
import ./parts { Part, Stick, Supply }
import ./plan { Plan, Swap }
import ./supply_search { with_exchanges }

// A part that's looking for a machine. It's either from the basket that began the chain, or it's a
// hand-me-down.
pub data Loose { part: Part, is_from_basket: Bool }

// A later swap can spoil an exchange of supplies. So where `plan` has any, the chain goes on from
// `without_exchanges`, which is also what `builds` and `spare_supplies` follow.
pub type Chain {
  pub readonly plan: Plan,
  pub readonly seats: Int,
  pub readonly loose: List<Loose>,
  without_exchanges: Plan? = none,
  builds: List<Frozen<Build>>,
  spare_supplies: List<Supply>,
}

// Each part in the basket comes off the shelf if it's there, and is bought if it isn't.
pub fn Chain.new(cafe: Cafe, basket: [Part], may_exchange_supplies: Bool = false) -> Chain {
  var shelf = copy cafe.shelf, purchases = List<Part>()
  for part in basket {
    if shelf.find(part) is some(at) { shelf.remove(at) } else { purchases.push(part) }
  }

  Chain {
    plan: Plan { purchases, swaps: [], may_exchange_supplies },
    seats: 0,
    loose: basket.map(part => Loose { part, is_from_basket: true }),
    builds: cafe.machines.map(machine => Frozen.of(machine.build)),
    spare_supplies: shelf.filter_map(part => if part is :supply(supply) { supply } else { none }),
  }
}

// A chain may stop once its basket is empty. Any hand-me-downs that are left go on the shelf.
pub fn Chain.can_stop(self) -> Bool { not @loose.any(it => it.is_from_basket) }

// Mends a chain that takes a stick out of a machine and later puts it back. That stick stays in,
// and the one that took its place waits for the later swap. The room ends up the same, and no load
// changes on the way. To drop such a chain could lose its seats, since the search may have dropped
// the plainer one already. But if other sticks move in that machine meanwhile, the chain is left
// for the check to refuse. A mended chain is for offering, and not for going on from.
pub fn Chain.keep_sticks_in(take self) -> Chain {
  edit swaps = @plan.swaps
  for later in 0..swaps.size {
    for slot in 0..swaps[later].parts.size {
      :stick(stick) = swaps[later].parts[slot] else continue
      earlier = swaps[..later].find_last_where(
        it => it.seat == swaps[later].seat and it.parts.any(part => part is :stick(_))
      ) else continue
      at = swaps[earlier].sticks_out.find(stick) else continue
      if swaps[later].sticks_out.any(it => swaps[earlier].parts[at] == :stick(it)) { continue }
      swaps[earlier].sticks_out.remove(at)
      swaps[later].parts[slot] = swaps[earlier].parts.remove(at)
    }
  }

  swaps.retain(swap => not swap.parts.is_empty())
  self
}

// Whether two chains have come to the same place, as they do when only their order differs.
pub fn Chain.ends_like(self, other: Chain) -> Bool {
  @seats == other.seats and @plan.price() == other.plan.price() and @builds == other.builds
}

// Returns every chain that's one swap longer.
pub fn Chain.continuations(self, cafe: Cafe) -> List<Chain> {
  var longer = List<Chain>()
  for handful in handfuls(@loose) {
    for seat, build in @builds {
      if not handful.all(it => is_worth_trying(it.part, build)) { continue }
      for swap in swaps_for(seat, build, handful) {
        if @after_swap(swap, handful, cafe) is some(next) { longer.push(next) }
      }
    }
  }

  longer
}

// A card that's no better than the processor's own graphics still lets in a processor that has
// none.
fn is_worth_trying(part: Part, build: Build) -> Bool {
  build.has_place_for(part)
    and (is_stronger(part, build) or (part is :card(_) and build.card is none))
}

// A basket has at most two parts, and each displaces at most one, so these are all the choices.
fn handfuls(loose: [Loose]) -> List<List<Loose>> {
  match loose {
    [] => []
    [only] => [[only]]
    [first, second] => [[first], [second], [first, second]]
    else => panic("more than two parts are loose")
  }
}

// A stick may take a free slot, or free any smaller stick for another machine. The sticks are
// listed first, and the larger before the smaller, since it can replace all that the smaller can.
fn swaps_for(seat: Size, build: Build, handful: [Loose]) -> List<Swap> {
  parts = handful.map(it => it.part).sorted_by(part => (part is not :stick(_), -part.strength()))
  sticks = parts.filter_map(part => if part is :stick(stick) { stick } else { none })
  free_slots = build.board.memory_slots - build.sticks.size
  choices_of_sticks_out(sticks, build.sticks)
    .filter(sticks_out => sticks.size <= free_slots + sticks_out.size)
    .map(sticks_out => Swap { seat, parts, sticks_out })
}

// The first stick replaces nothing, or else a smaller one, and then so does the next.
fn choices_of_sticks_out(sticks_in: [Stick], inside: [Stick]) -> List<List<Stick>> {
  var choices: List<List<Stick>> = [[]]
  first = sticks_in.first() else return choices
  for smaller in Stick.all.filter(it => it.gb < first.gb) {
    at = inside.find(smaller) else continue
    for rest in choices_of_sticks_out(sticks_in[1..], inside[..at] + inside[at + 1..]) {
      choices.push([smaller] + rest)
    }
  }

  choices
}

fn Chain.after_swap(self, take swap: Swap, handful: [Loose], cafe: Cafe) -> Chain? {
  var build: Build = @builds[swap.seat], displaced = List<Part>()
  for at, part in swap.parts {
    if build.install(part, stick_out: swap.sticks_out.get(at)) is some(it) { displaced.push(it) }
  }

  if displaced.any(part => swap.parts.has(part)) { return none }

  // A new part may go where it gains nothing, to free the old one. A hand-me-down has to help.
  gained = try seats_gained(@builds[swap.seat], build, cafe.games)
  if gained == 0 and not handful.all(it => it.is_from_basket) { return none }

  var next = self
  if next.without_exchanges.take() is some(plan) { next.plan = plan }
  if not build.can_run_on(build.supply) {
    supply = try next.find_supply(build)
    next.spare_supplies.push(replace(edit build.supply, supply))
    swap.parts.push(:supply(supply))
  }

  if not build.works() { return none }
  for used in handful {
    next.loose.remove(next.loose.find(used) else panic("it wasn't loose"))
  }

  for part in displaced { next.loose.push(Loose { part, is_from_basket: false }) }
  next.builds[swap.seat] = Frozen.of(build)
  next.plan.swaps.push(swap)
  next.seats += gained
  if @plan.may_exchange_supplies and with_exchanges(next.plan, cafe) is some(cheaper) {
    next.without_exchanges = replace(edit next.plan, cheaper)
  }

  next
}

// Takes the smallest spare supply that will do, or else buys the cheapest.
fn Chain.find_supply(edit self, build: Build) -> Supply? {
  if @spare_supplies.filter(it => build.can_run_on(it)).min_by(it => it.watts) is some(spare) {
    @spare_supplies.remove(@spare_supplies.find(spare) else panic("it wasn't spare"))
    return spare
  }

  cheapest = try Supply.all.filter(it => build.can_run_on(it)).min_by(it => it.price)
  @plan.purchases.push(:supply(cheapest))
  cheapest
}
