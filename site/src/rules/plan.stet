// A plan is a shopping list and the swaps that follow it. The search may propose any plan, since
// only those that pass `carry_out` are shown or saved.
import ./build { is_complete_and_compatible }
import ./cafe { Cafe }
import ./game { can_play }
import ./power { wastes_a_supply, wastes_no_supply }
import ./parts { Part }

// One machine is opened, and these parts go in.
pub data Swap { seat: Size, parts: List<Part> }

pub data Plan { purchases: List<Part>, swaps: List<Swap> }

pub fn Plan.price(self) -> Int { @purchases.sum(part => part.price()) }

// A power supply is in the price, but isn't one of the parts that the owner set out to buy.
pub fn Plan.main_purchases(self) -> List<Part> { @purchases.filter(part => part is not :supply(_)) }

pub fn Plan.parts_moved(self) -> Int { @swaps.sum(swap => swap.parts.size) }

// The rules that a chain of swaps has to keep.
pub spec fn keeps_the_rules(before: Cafe, purchases: [Part], after: Cafe) -> Bool {
  every_machine_works = after.machines.size == before.machines.size
    and every machine in after.machines { is_complete_and_compatible(machine.build) }

  // No part is lost or is in two places, and none appears that wasn't bought, not even a supply.
  parts_add_up = every model: Part {
    after.count_of(model) == before.count_of(model) + purchases.count_of(model)
  }

  no_game_is_lost = after.games == before.games and every seat, machine in before.machines {
    every game in before.games {
      if can_play(machine.build, game.needs) {
        seat < after.machines.size and can_play(after.machines[seat].build, game.needs)
      }
    }
  }

  boxes_stay_put = every seat, machine in before.machines {
    seat < after.machines.size and after.machines[seat].is_same_box_as(machine)
  }

  every_machine_works
    and boxes_stay_put
    and parts_add_up
    and no_game_is_lost
    and wastes_no_supply(before, purchases, after)
}

// Returns the cafe as the plan would leave it, or none if the plan breaks a rule.
pub fn Plan.carry_out(self, before: Cafe) -> Cafe? {
  claim if result is some(after) { keeps_the_rules(before, @purchases, after) }

  var after = before
  after.shelve(@purchases)
  for swap in @swaps {
    if not after.refit(swap.seat, swap.parts) { return none }
  }

  for seat, machine in before.machines {
    build = after.machines[seat].build
    if before.games.any(
      game => game.needs.are_met_by(machine.build) and not game.needs.are_met_by(build)
    ) {
      return none
    }
  }

  if wastes_a_supply(before, @purchases, after) { return none }
  after
}
