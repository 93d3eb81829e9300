// Keeps the search from offering a plan with a part that does nothing. Like the check of supplies,
// it goes by how the room ends up.
import ./build { Build }
import ./cafe { Cafe }
import ./game { Game }
import ./parts { Part, Stick }

pub fn has_needless_part(before: Cafe, purchases: [Part], after: Cafe) -> Bool {
  if purchases.any(part => after.shelf.has(part)) { return true }
  for seat, machine in before.machines {
    (had, build) = (machine.build, after.machines[seat].build)
    if had == build { continue }

    // An unticked game is worth nothing as a gain, but may not be lost.
    games = before.games.filter(it => it.is_wanted or it.needs.are_met_by(had))
    if with_one_change_undone(had, build, after.shelf).any(it => does_as_well(it, build, games)) {
      return true
    }
  }

  false
}

fn does_as_well(build: Build, other: Build, games: [Game]) -> Bool {
  build.works() and games.all(it => it.needs.are_met_by(build) or not it.needs.are_met_by(other))
}

// A part that came out can only be put back if it's on the shelf, or one like it is.
fn with_one_change_undone(had: Build, build: Build, shelf: [Part]) -> List<Build> {
  var builds = List<Build>()
  if build.processor != had.processor and shelf.has(:processor(had.processor)) {
    builds.push(Build { ..build, processor: had.processor })
  }

  if build.card != had.card and (had.card.map(card => shelf.has(:card(card))) else true) {
    builds.push(Build { ..build, card: had.card })
  }

  shelved = had.sticks.filter(it => has_more(it, had, build) and shelf.has(:stick(it)))
  for slot, stick in build.sticks {
    if not has_more(stick, build, had) { continue }
    rest = build.sticks[..slot] + build.sticks[slot + 1..]
    builds.append(shelved.map(it => Build { ..build, sticks: rest + [it] }))
    builds.push(Build { ..build, sticks: rest })
  }

  builds
}

fn has_more(stick: Stick, build: Build, other: Build) -> Bool {
  build.sticks.count(it => it == stick) > other.sticks.count(it => it == stick)
}
