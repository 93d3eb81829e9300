// What a game needs from a computer.
import ./build { Build }
import ./parts { Kind }

pub type Amount = Int where it >= 0, "Enter 0 or more."

pub data Needs { speed: Amount, graphics: Amount, memory_gb: Amount }

// Only the games that are wanted count toward a purchase's rank, but no machine may lose any game.
pub data Game { key id: Int, name: Text, needs: Needs, is_wanted: Bool = true }

// What it means to run a game. The claims use this, so it reads the catalog's figures for itself,
// and calls none of the code that they judge.
pub spec fn can_play(build: Build, needs: Needs) -> Bool {
  has_graphics = match build.card {
    some(card) => card.graphics >= needs.graphics
    none => build.processor.graphics >= needs.graphics
  }

  has_graphics
    and build.processor.speed >= needs.speed
    and build.sticks.sum(stick => stick.gb) >= needs.memory_gb
}

pub fn Needs.are_met_by(self, build: Build) -> Bool {
  claim result == can_play(build, self)

  build.processor.speed >= @speed
    and build.graphics() >= @graphics
    and build.memory_gb() >= @memory_gb
}

// Returns the kinds of part that keep a build from running the game.
pub fn Needs.shortfalls(self, build: Build) -> List<Kind> {
  claim result.is_empty() == can_play(build, self)
  claim result.has(:processor) == not can_play(build, Needs { ..self, graphics: 0, memory_gb: 0 })
  claim result.has(:card) == not can_play(build, Needs { ..self, speed: 0, memory_gb: 0 })
  claim result.has(:memory) == not can_play(build, Needs { ..self, speed: 0, graphics: 0 })

  var kinds = List<Kind>()
  if build.processor.speed < @speed { kinds.push(:processor) }
  if build.graphics() < @graphics { kinds.push(:card) }
  if build.memory_gb() < @memory_gb { kinds.push(:memory) }
  kinds
}

// Returns none if the machine would lose a game.
pub fn seats_gained(before: Build, after: Build, games: [Game]) -> Int? {
  claim match result {
    some(seats) => (every game in games {
      can_play(after, game.needs) or not can_play(before, game.needs)
    })
      and seats == games.count(
        game => game.is_wanted and can_play(after, game.needs) and not can_play(before, game.needs)
      )
    none => any game in games {
      can_play(before, game.needs) and not can_play(after, game.needs)
    }
  }

  var gained = 0
  for game in games {
    (ran, runs) = (game.needs.are_met_by(before), game.needs.are_met_by(after))
    if ran and not runs { return none }
    if runs and not ran and game.is_wanted { gained += 1 }
  }

  gained
}

test "a game runs when every need is met, even just" {
  build = Build {
    board: :yakal_mini,
    case: :mid,
    processor: :agila_400g,
    sticks: [:ddr4_4, :ddr4_8],
    card: :amihan_15,
    supply: :lakas_250,
  }

  expect Needs { speed: 50, graphics: 15, memory_gb: 12 }.are_met_by(build)
  expect not Needs { speed: 51, graphics: 15, memory_gb: 12 }.are_met_by(build)
  expect not Needs { speed: 50, graphics: 16, memory_gb: 12 }.are_met_by(build)
  expect not Needs { speed: 50, graphics: 15, memory_gb: 13 }.are_met_by(build)
}
