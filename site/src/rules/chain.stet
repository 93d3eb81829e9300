// A chain of swaps that's partly worked out, and the ways in which it can go on.
import ./build { Build }
import ./cafe { Cafe }
import ./fit { is_stronger }
import ./game { seats_gained }
import ./parts { Part, Stick }
import ./plan { Plan, Swap }
import ./supplies { Supplies }
import ./supply_search { with_exchanges }

// A part that's looking for a machine. It's either from the basket that began the chain, or it's a
// hand-me-down.
pub data Loose { part: Part, is_from_basket: Bool }

// The chain grows by `swaps`, which have no supplies. `supplies` has a spare or a new one for each
// machine that they overload, and `builds` is the room as those two leave it. Exchanges of supplies
// are only in `plan`, which is made afresh after each swap, since a later swap can spoil one.
pub type Chain {
  pub readonly plan: Plan,
  pub readonly seats: Int,
  pub readonly loose: List<Loose>,
  swaps: List<Frozen<Swap>>,
  supplies: Frozen<Supplies>,
  builds: List<Frozen<Build>>,
}

// Each part in the basket comes off the shelf if it's there, and is bought if it isn't.
pub fn Chain.new(cafe: Cafe, basket: [Part], may_exchange_supplies: Bool = false) -> Chain {
  var shelf = copy cafe.shelf, purchases = List<Part>()
  for part in basket {
    if shelf.find(part) is some(at) { shelf.remove(at) } else { purchases.push(part) }
  }

  Chain {
    plan: Plan { purchases, swaps: [], may_exchange_supplies },
    seats: 0,
    loose: basket.map(part => Loose { part, is_from_basket: true }),
    swaps: [],
    supplies: Frozen.of(Supplies(cafe)),
    builds: cafe.machines.map(machine => Frozen.of(machine.build)),
  }
}

// A chain may stop once its basket is empty. Any hand-me-downs that are left go on the shelf.
pub fn Chain.can_stop(self) -> Bool { not @loose.any(it => it.is_from_basket) }

// Mends a chain that takes a stick out of a machine and later puts it back. That stick stays in,
// and the one that took its place waits for the later swap. The room ends up the same, and no load
// changes on the way. To drop such a chain could lose its seats, since the search may have dropped
// the plainer one already. But if other sticks move in that machine meanwhile, the chain is left
// for the check to refuse. A mended chain is for offering, and not for going on from.
pub fn Chain.keep_sticks_in(take self) -> Chain {
  edit swaps = @plan.swaps
  for later in 0..swaps.size {
    for slot in 0..swaps[later].parts.size {
      :stick(stick) = swaps[later].parts[slot] else continue
      earlier = swaps[..later].find_last_where(
        it => it.seat == swaps[later].seat and it.parts.any(part => part is :stick(_))
      ) else continue
      at = swaps[earlier].sticks_out.find(stick) else continue
      if swaps[later].sticks_out.any(it => swaps[earlier].parts[at] == :stick(it)) { continue }
      swaps[earlier].sticks_out.remove(at)
      swaps[later].parts[slot] = swaps[earlier].parts.remove(at)
    }
  }

  swaps.retain(swap => not swap.parts.is_empty())
  self
}

// Whether two chains have come to the same place, as they do when only their order differs.
pub fn Chain.ends_like(self, other: Chain) -> Bool {
  @seats == other.seats and @plan.price() == other.plan.price() and @builds == other.builds
}

// Returns every chain that's one swap longer.
pub fn Chain.continuations(self, cafe: Cafe) -> List<Chain> {
  var longer = List<Chain>()
  for handful in handfuls(@loose) {
    parts = in_fitting_order(handful)
    for seat, build in @builds {
      if not parts.all(part => is_worth_trying(part, build)) { continue }
      for swap in swaps_for(seat, build, parts) {
        if @after_swap(swap, handful, cafe) is some(next) { longer.push(next) }
      }
    }
  }

  longer
}

// A card that's no better than the processor's own graphics still lets in a processor that has
// none.
fn is_worth_trying(part: Part, build: Build) -> Bool {
  build.has_place_for(part)
    and (is_stronger(part, build) or (part is :card(_) and build.card is none))
}

// A basket has at most two parts, and each displaces at most one, so these are all the choices.
fn handfuls(loose: [Loose]) -> List<List<Loose>> {
  match loose {
    [] => []
    [only] => [[only]]
    [first, second] => [[first], [second], [first, second]]
    else => panic("more than two parts are loose")
  }
}

// The sticks go first, and the larger before the smaller, since it can replace all that the smaller
// can.
fn in_fitting_order(handful: [Loose]) -> List<Part> {
  handful.map(it => it.part).sorted_by(part => (part is not :stick(_), -part.strength()))
}

// A stick may take a free slot, or free any smaller stick for another machine.
fn swaps_for(seat: Size, build: Build, parts: [Part]) -> List<Swap> {
  sticks = parts.filter_map(part => if part is :stick(stick) { stick } else { none })
  if sticks.is_empty() { return [Swap { seat, parts }] }
  free_slots = build.board.memory_slots - build.sticks.size
  choices_of_sticks_out(sticks, build.sticks)
    .filter(sticks_out => sticks.size <= free_slots + sticks_out.size)
    .map(sticks_out => Swap { seat, parts, sticks_out })
}

// The first stick replaces nothing, or else a smaller one, and then so does the next.
fn choices_of_sticks_out(sticks_in: [Stick], inside: [Stick]) -> List<List<Stick>> {
  var choices: List<List<Stick>> = [[]]
  first = sticks_in.first() else return choices
  for smaller in Stick.all.filter(it => it.gb < first.gb) {
    at = inside.find(smaller) else continue
    for rest in choices_of_sticks_out(sticks_in[1..], inside[..at] + inside[at + 1..]) {
      choices.push([smaller] + rest)
    }
  }

  choices
}

// Returns none if the swap can't be made, or isn't worth making.
fn Chain.after_swap(self, take swap: Swap, handful: [Loose], cafe: Cafe) -> Chain? {
  var build: Build = @builds[swap.seat]
  displaced = swap.fit_in(edit build)
  if displaced.any(part => swap.parts.has(part)) { return none }

  // A new part may go where it gains nothing, to free the old one. A hand-me-down has to help.
  gained = try seats_gained(@builds[swap.seat], build, cafe.games)
  if gained == 0 and not handful.all(it => it.is_from_basket) { return none }

  supplies = @supplies_after(edit build)
  if not build.works() { return none }
  var builds = @builds
  builds[swap.seat] = Frozen.of(build)
  swaps = @swaps + [Frozen.of(swap)]
  Chain {
    plan: @plan_for(swaps, supplies, cafe),
    seats: @seats + gained,
    loose: @loose_after(handful, displaced),
    swaps,
    supplies,
    builds,
  }
}

// Gives the next swap's machine another supply, if it would be overloaded.
fn Chain.supplies_after(self, edit build: Build) -> Frozen<Supplies> {
  if build.can_run_on(build.supply) { return @supplies }
  var supplies: Supplies = @supplies
  watts = build.watts()
  supplies.take_or_buy(@swaps.size, edit build.supply, watts)
  Frozen.of(supplies)
}

fn Chain.loose_after(self, handful: [Loose], displaced: [Part]) -> List<Loose> {
  var loose = @loose
  for used in handful { loose.remove(loose.find(used) else panic("it wasn't loose")) }
  for part in displaced { loose.push(Loose { part, is_from_basket: false }) }
  loose
}

// The swaps get these supplies, unless exchanging some is allowed and costs less.
fn Chain.plan_for(self, swaps: [Frozen<Swap>], supplies: Supplies, cafe: Cafe) -> Plan {
  unpowered = Plan {
    purchases: @plan.main_purchases(),
    swaps: swaps.map(it => Swap { ..it }),
    may_exchange_supplies: @plan.may_exchange_supplies,
  }

  if unpowered.may_exchange_supplies
      and with_exchanges(unpowered, cafe, supplies.price()) is some(cheaper) {
    return cheaper
  }

  supplies.added_to(unpowered)
}
