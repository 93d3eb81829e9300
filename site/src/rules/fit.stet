// The filter: whether one part is worth putting in one machine, and if not, why.
import ./build { Build, Fault, is_complete_and_compatible }
import ./parts { Part, Stick }

pub type Fit = upgrade | upgrade_with_supply | no_better | misfit(Fault)

pub fn fit(part: Part, build: Build) -> Fit {
  claim if result is :upgrade { with_part(build, part).works() }
  claim if result is :upgrade_with_supply {
    tried = with_part(build, part)
    not tried.works() and is_complete_and_compatible(Build { ..tried, supply: :lakas_550 })
  }

  claim if result is :misfit(_) { not with_part(build, part).works() }

  faults = with_part(build, part).faults()

  // A lack of power can be mended by buying a supply, unless the part is the supply.
  lasting = faults.first_where(fault => fault != :too_little_power or part is :supply(_))
  if lasting is some(fault) { return :misfit(fault) }
  if not is_stronger(part, build) { return :no_better }
  if faults.is_empty() { :upgrade } else { :upgrade_with_supply }
}

pub fn Fit.is_upgrade(self) -> Bool { self is :upgrade | :upgrade_with_supply }

pub fn with_part(take build: Build, part: Part) -> Build {
  // The claims on `fit` rely on this function, so it says what it does to the machine.
  claim result.count_of(part) >= 1
    and result.board == old build.board
    and result.case == old build.case
  claim every model: Part {
    if model.kind() != part.kind() { result.count_of(model) == (old build).count_of(model) }
  }

  stick_out = stick_out_to_save_power(part, build)
  _ = build.install(part, stick_out: stick_out)
  build
}

// Where one more stick would overload the supply, it can replace a smaller one instead.
fn stick_out_to_save_power(part: Part, build: Build) -> Stick? {
  :stick(stick) = part else return none
  if Build { ..build, sticks: build.sticks + [stick] }.can_run_on(build.supply) { return none }
  build.sticks.filter(it => it.gb < stick.gb).min_by(it => it.gb)
}

// Whether the part beats the one whose place it would take. Any stick beats an empty slot.
pub fn is_stronger(part: Part, build: Build) -> Bool {
  match part {
    :processor(processor) => processor.speed > build.processor.speed
    :card(card) => card.graphics > build.graphics()
    :stick(stick) =>
      build.sticks.size < build.board.memory_slots or build.sticks.any(other => stick.gb > other.gb)
    :supply(supply) => supply.watts > build.supply.watts
  }
}
