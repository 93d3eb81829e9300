// One machine before and after a step, whether that's a trade or part of a chain.
import ./build { Build, is_complete_and_compatible }
import ./game { Game, seats_gained }
import ./parts { Part }

// `opened` is the machine as the step finds it, and `build` as the step leaves it.
pub type Change { pub readonly seat: Size, pub readonly opened: Build, pub readonly build: Build }
  claim is_complete_and_compatible(@build)
  claim @build.board == @opened.board and @build.case == @opened.case

// Returns none if the machine wouldn't work, or would have another board or case.
pub fn try_change(seat: Size, take opened: Build, take build: Build) -> Change? {
  claim if result is some(it) {
    it.seat == seat and it.opened == opened and it.build == build
  }

  if not build.works() or build.board != opened.board or build.case != opened.case { return none }
  Change { seat, opened, build }
}

pub fn Change.parts_out(self) -> List<Part> {
  claim every model: Part {
    result.count_of(model) == max(0, @opened.count_of(model) - @build.count_of(model))
  }

  @opened.parts_not_in(@build)
}

pub fn Change.parts_in(self) -> List<Part> {
  claim every model: Part {
    result.count_of(model) == max(0, @build.count_of(model) - @opened.count_of(model))
  }

  @build.parts_not_in(@opened)
}

// Returns none if the machine would lose a game.
pub fn Change.seats_gained(self, games: [Game]) -> Int? { seats_gained(@opened, @build, games) }
