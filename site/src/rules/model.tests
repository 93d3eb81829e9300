// A slow model of the trades and chains that README.md allows, which tries every one. It reads the
// catalog's figures and the cafe's fields, and must never call the code that it checks.
import ./build { Build }
import ./cafe { Cafe }
import ./game { Game }
import ./parts { Part, Stick, Supply, catalog }

// How the room stands between two swaps. `exchanged` has each seat that has got a supply in an
// exchange, with that supply, which has to be enough for it when the chain ends.
data Position {
  builds: List<Build>,
  basket: List<Part>,
  hand_me_downs: List<Part>,
  spare_supplies: List<Supply>,
  bought_supplies: List<Supply>,
  price: Int,
  may_exchange: Bool,
  buyers: List<Size> = [],
  exchanged: List<(Size, Supply)> = [],
}

pub data Ending { builds: List<Build>, price: Int, seats: Int, is_wasteful: Bool }

// `bought` leaves out supplies.
pub data Listing { basket: List<Part>, bought: List<Part>, price: Int, seats: Int }

// A spare's own offer, and the room once that's marked as done and any new trades are made. It's
// given to the model, since README.md doesn't say which of two equal chains is the offer.
pub data Done { spare: Part, price: Int, room: Cafe }

// Returns what the ranking should list. Of several pairs that tie, it has just one.
pub fn listings(cafe: Cafe, own_offers: [Done], may_exchange: Bool = false) -> List<Listing> {
  var alone = List<Listing>(), pairs = List<Listing>()
  for basket in baskets() {
    (bought, ends) = (to_buy(cafe, basket), endings(cafe, basket, may_exchange: may_exchange))
    var most = 0
    for end in ends.sorted_by(end => (end.price, -end.seats)) {
      if end.seats <= most or end.is_wasteful { continue }
      most = end.seats
      listing = Listing { basket, bought, price: end.price, seats: end.seats }
      if basket.size == 1 { alone.push(listing) } else { pairs.push(listing) }
    }
  }

  var listed = copy alone
  for pair in pairs.sorted_by(pair => (pair.bought.size, pair.price, -pair.seats)) {
    apart = pair.basket.sum(part => {
      affordable = alone.filter(it => it.basket == [part] and it.price <= pair.price)
      affordable.map(it => it.seats).max() else 0
    })

    if listed.any(it => it.price <= pair.price and it.seats >= pair.seats) { continue }
    if pair.seats > apart or not own_offers.any(it => can_match(pair, it, cafe, may_exchange)) {
      listed.push(pair)
    }
  }

  listed
}

// Whether this offer is for one of the pair's spares, and with at most one more part gains as many
// seats for no more money.
fn can_match(pair: Listing, done: Done, cafe: Cafe, may_exchange: Bool) -> Bool {
  if not pair.basket.has(done.spare) or done.price > pair.price { return false }
  var seats_left = pair.seats
  for seat, machine in cafe.machines {
    seats_left -= gain(machine.build, done.room.machines[seat].build, cafe.games)
  }

  seats_left <= 0
    or baskets().any(
      basket => basket.size == 1
        and endings(done.room, basket, may_exchange: may_exchange).any(
          end => not end.is_wasteful
            and end.seats >= seats_left
            and done.price + end.price <= pair.price
        )
    )
}

// The most that these spares, or some of them, could gain with nothing bought.
pub fn free_seats(cafe: Cafe, spares: [Part], may_exchange: Bool = false) -> Int {
  ends =
    subsets(spares).flat_map(some_spares => endings(cafe, some_spares, may_exchange: may_exchange))
  ends.filter(end => end.price == 0).map(end => end.seats).max() else 0
}

// Returns each part that isn't a supply, alone and with each other, and with a second of itself.
pub fn baskets() -> List<List<Part>> {
  parts = catalog.filter(part => part is not :supply(_))
  var all = parts.map(part => List.filled(1, part))
  for at, first in parts {
    for second in parts[at..] { all.push([first, second]) }
  }

  all
}

// Returns the room after each of the trades that could be made first. There's more than one only
// where README.md doesn't say how a tie is broken, and none if no trade gains a seat.
pub fn best_trades(builds: [Build], games: [Game]) -> List<List<Build>> {
  var found = List<((Int, Int, Int, Int, Bool), List<Build>)>()
  for a, one in builds {
    for b, other in builds {
      if b <= a { continue }
      for (mine, theirs) in trades_between(one, other) {
        if games.any(game => runs(one, game) and not runs(mine, game)) { continue }
        if games.any(game => runs(other, game) and not runs(theirs, game)) { continue }
        seats = gain(one, mine, games) + gain(other, theirs, games)
        if seats == 0 { continue }
        moved = without(parts_in(one), parts_in(mine)) + without(parts_in(other), parts_in(theirs))
        var room = builds.map(it => with_sticks(it, it.sticks))
        (room[a], room[b]) = (mine, theirs)
        found.push(((-seats, moved.size, a, b, mine.processor == one.processor), room))
      }
    }
  }

  best = found.map(it => it.0).min()
  found.filter(it => it.0 == best).map(it => it.1)
}

// Each processor, card and stick is tried in both machines.
fn trades_between(one: Build, other: Build) -> List<(Build, Build)> {
  var found = List<(Build, Build)>()
  all_sticks = one.sticks + other.sticks
  for processors in [(one.processor, other.processor), (other.processor, one.processor)] {
    for cards in [(one.card, other.card), (other.card, one.card)] {
      for sticks in subsets(all_sticks) {
        var mine = with_sticks(Build { ..one, processor: processors.0, card: cards.0 }, sticks)
        var theirs = with_sticks(
          Build { ..other, processor: processors.1, card: cards.1 },
          without(all_sticks, sticks),
        )

        if not is_enough(one.supply, mine) or not is_enough(other.supply, theirs) {
          (mine.supply, theirs.supply) = (other.supply, one.supply)
        }

        if [mine, theirs].all(it => fits_together(it) and is_enough(it.supply, it)) {
          found.push((mine, theirs))
        }
      }
    }
  }

  found
}

fn parts_in(build: Build) -> List<Part> {
  var parts = build.sticks.map(stick => Part.stick(stick))
  parts.extend([:processor(build.processor), :supply(build.supply)])
  if build.card is some(card) { parts.push(:card(card)) }
  parts
}

// Returns every way in which a chain that starts with these parts can end.
pub fn endings(cafe: Cafe, basket: [Part], may_exchange: Bool = false) -> List<Ending> {
  start = Position {
    builds: cafe.machines.map(machine => machine.build),
    basket,
    hand_me_downs: [],
    spare_supplies: cafe.shelf.filter_map(part => if part is :supply(it) { it } else { none }),
    bought_supplies: [],
    price: to_buy(cafe, basket).sum(price_of),
    may_exchange,
  }

  var seen = Set<Position>(), waiting: List<Position> = [start], found = List<Ending>()
  while waiting.pop() is some(position) {
    are_safe = position.exchanged.all(((seat, supply)) => is_enough(supply, position.builds[seat]))
    if position.basket.is_empty() and are_safe {
      var seats = 0
      for seat, build in position.builds { seats += gain(start.builds[seat], build, cafe.games) }
      found.push(Ending {
        builds: position.builds,
        price: position.price,
        seats,
        is_wasteful: wastes_a_supply(start, position) or wastes_a_part(cafe, basket, position),
      })
    }

    for next in after_one_swap(position, cafe.games) {
      if seen.has(next) { continue }
      seen.add(next)
      waiting.push(next)
    }
  }

  found
}

fn wastes_a_supply(start: Position, end: Position) -> Bool {
  for seat, build in end.builds {
    had = start.builds[seat].supply
    if end.may_exchange and end.buyers.has(seat) {
      if end.builds.any(it => is_enough(it.supply, build) and is_enough(had, it)) { return true }
    }

    if build.supply == had or end.exchanged.any(it => it.0 == seat) { continue }
    if is_enough(had, build) { return true }
    if not end.bought_supplies.has(build.supply) { continue }
    if build.supply != cheapest_supply(build) { return true }
    if end.spare_supplies.any(spare => is_enough(spare, build)) { return true }
  }

  // Each supply that's bought has to end up in a machine whose own wouldn't do.
  var needed = List<Supply>()
  for seat, build in end.builds {
    if not is_enough(start.builds[seat].supply, build) { needed.push(build.supply) }
  }

  not without(end.bought_supplies, needed).is_empty()
    or end.bought_supplies.any(supply => end.spare_supplies.has(supply))
}

// Whether a part that was bought is left over, or a machine would do as well with one of its
// changes undone, using only what's left over.
fn wastes_a_part(cafe: Cafe, basket: [Part], end: Position) -> Bool {
  left_over = without(cafe.shelf, basket) + end.hand_me_downs
  if to_buy(cafe, basket).any(part => left_over.has(part)) { return true }
  for seat, build in end.builds {
    had = cafe.machines[seat].build
    var undone = List<Build>()
    if build.processor != had.processor and left_over.has(:processor(had.processor)) {
      undone.push(Build { ..build, processor: had.processor })
    }

    if build.card != had.card and (had.card.map(card => left_over.has(:card(card))) else true) {
      undone.push(Build { ..build, card: had.card })
    }

    for added in without(build.sticks, had.sticks) {
      rest = without(build.sticks, [added])
      undone.push(Build { ..build, sticks: rest })
      for removed in without(had.sticks, build.sticks).filter(it => left_over.has(:stick(it))) {
        undone.push(Build { ..build, sticks: rest + [removed] })
      }
    }

    for other in undone.filter(it => fits_together(it) and is_enough(it.supply, it)) {
      keeps_its_games = cafe.games.all(game => runs(other, game) or not runs(had, game))
      if keeps_its_games and gain(other, build, cafe.games) == 0 { return true }
    }
  }

  false
}

fn to_buy(cafe: Cafe, basket: [Part]) -> List<Part> { without(basket, cafe.shelf) }

fn after_one_swap(position: Position, games: [Game]) -> List<Position> {
  var found = List<Position>()
  for from_basket in subsets(position.basket) {
    for handed_down in subsets(position.hand_me_downs) {
      parts = from_basket + handed_down
      if parts.is_empty() { continue }
      for seat, opened in position.builds {
        for (closed, taken_out) in refits(opened, parts) {
          if not fits_together(closed) or taken_out.any(part => parts.has(part)) { continue }
          if games.any(game => runs(opened, game) and not runs(closed, game)) { continue }
          if not handed_down.is_empty() and gain(opened, closed, games) == 0 { continue }

          var next = position
          next.builds[seat] = closed
          next.basket = without(position.basket, from_basket)
          next.hand_me_downs = without(position.hand_me_downs, handed_down) + taken_out
          found.append(powered(next, seat))
        }
      }
    }
  }

  found
}

// An overloaded machine may have any spare supply that will do. If there's none, it may have the
// cheapest new one, or exchange its own for any other machine's that will do.
fn powered(position: Position, seat: Size) -> List<Position> {
  build = position.builds[seat]
  if is_enough(build.supply, build) { return [position] }
  var paid = position, choices = position.spare_supplies.filter(spare => is_enough(spare, build))
  var exchanges = List<Position>()
  if choices.is_empty() {
    for giver, other in position.builds {
      if not position.may_exchange or not is_enough(other.supply, build) { continue }
      var next = position
      (next.builds[seat].supply, next.builds[giver].supply) = (other.supply, build.supply)
      next.exchanged.extend([(seat, other.supply), (giver, build.supply)])
      exchanges.push(next)
    }

    cheapest = cheapest_supply(build)
    paid.buyers.push(seat)
    paid.bought_supplies.push(cheapest)
    paid.price += cheapest.price
    choices.push(cheapest)
  }

  exchanges + choices.map(supply => {
    var next = paid
    next.builds[seat].supply = supply
    next.spare_supplies = without(paid.spare_supplies, [supply]) + [build.supply]
    next
  })
}

fn cheapest_supply(build: Build) -> Supply {
  enough = Supply.all.filter(supply => is_enough(supply, build))
  enough.min_by(supply => supply.price) else panic("no supply will do")
}

// Returns the build and the parts that came out, for every way in which each part can replace a
// weaker one of those that were inside, or go in an empty slot.
fn refits(opened: Build, parts: [Part]) -> List<(Build, List<Part>)> {
  part = parts.last() else return [(opened, [])]
  var found = List<(Build, List<Part>)>()
  for (build, taken_out) in refits(opened, parts[..parts.size - 1]) {
    match part {
      :processor(processor) => if processor.speed > build.processor.speed {
        found.push((Build { ..build, processor }, taken_out + [:processor(build.processor)]))
      }
      :card(card) => match build.card {
        none => found.push((Build { ..build, card }, taken_out))
        some(inside) => if card.graphics > inside.graphics {
          found.push((Build { ..build, card }, taken_out + [:card(inside)]))
        }
      }
      :stick(stick) => {
        if stick.memory_type != build.board.memory_type { continue }
        found.push((with_sticks(build, build.sticks + [stick]), taken_out))
        for inside in build.sticks.filter(it => it.gb < stick.gb) {
          sticks = without(build.sticks, [inside]) + [stick]
          found.push((with_sticks(build, sticks), taken_out + [:stick(inside)]))
        }
      }
      :supply(_) => panic("a supply doesn't start a chain")
    }
  }

  found
}

fn with_sticks(build: Build, sticks: [Stick]) -> Build {
  Build { ..build, sticks: sticks.sorted_by(stick => stick.gb) }
}

// This is all but the power.
fn fits_together(build: Build) -> Bool {
  if build.card is some(card) {
    if card.mm > build.case.card_mm or card.slots > build.case.card_slots { return false }
  }

  graphics_of(build) > 0
    and build.processor.socket == build.board.socket
    and 1 <= build.sticks.size <= build.board.memory_slots
    and build.sticks.all(stick => stick.memory_type == build.board.memory_type)
}

fn is_enough(supply: Supply, build: Build) -> Bool {
  drawn = 50 + build.processor.watts + 3 * build.sticks.size + (build.card?.watts else 0)
  drawn * 5 <= supply.watts * 4
}

fn graphics_of(build: Build) -> Int {
  if build.card is some(card) { card.graphics } else { build.processor.graphics }
}

fn runs(build: Build, game: Game) -> Bool {
  game.needs.speed <= build.processor.speed
    and game.needs.graphics <= graphics_of(build)
    and game.needs.memory_gb <= build.sticks.sum(stick => stick.gb)
}

fn gain(before: Build, after: Build, games: [Game]) -> Int {
  games.count(game => game.is_wanted and runs(after, game) and not runs(before, game))
}

fn price_of(part: Part) -> Int {
  match part {
    :processor(it) => it.price
    :card(it) => it.price
    :stick(it) => it.price
    :supply(it) => it.price
  }
}

fn subsets<T: Copy>(items: [T]) -> List<List<T>> {
  var all: List<List<T>> = [[]]
  for item in items { all.append(all.map(subset => subset + [item])) }
  all
}

// Leaves out one item for each of `others`, if there's one like it.
fn without<T: Copy + Equal>(items: [T], others: [T]) -> List<T> {
  var left: List<T> = items
  for other in others {
    if left.find(other) is some(at) { left.remove(at) }
  }

  left
}
