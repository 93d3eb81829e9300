// Whether the owner would lose anything if his whole cafe were replaced.
import ./cafe { Cafe, Machine }
import ./game { Game }
import ./parts { catalog }
import ./sample

pub fn has_nothing_to_lose(cafe: Cafe, replacement: Cafe) -> Bool {
  are_alike(cafe, sample.cafe()) or are_alike(cafe, Cafe()) or are_alike(cafe, replacement)
}

// Removing something and adding it again changes its id, or its place on the shelf. Neither is work
// that the owner would miss.
fn are_alike(cafe: Cafe, other: Cafe) -> Bool {
  cafe.machines.map(it => Machine { ..it, id: 0 })
      == other.machines.map(it => Machine { ..it, id: 0 })
    and cafe.games.map(it => Game { ..it, id: 0 }) == other.games.map(it => Game { ..it, id: 0 })
    and catalog.all(
      part => cafe.shelf.count(it => it == part) == other.shelf.count(it => it == part)
    )
}
