// What's inside one computer, and whether it all works together.
import ./parts { Board, Card, Case, Part, Processor, Stick, Supply }

// The board, the drive and the fans draw this much between them.
const base_watts = 50
const stick_watts = 3

// A cafe's machines run all day in the heat, so no supply is loaded past this share of its rating.
const max_load_percent = 80

pub data Build {
  board: Board,
  case: Case,
  processor: Processor,
  sticks: List<Stick>,
  card: Card?,
  supply: Supply,
}

// A part that has several faults is turned down for the first of them.
pub type Fault =
  | wrong_socket
  | wrong_memory_type
  | too_many_sticks
  | card_too_long
  | card_too_thick
  | no_memory
  | no_graphics
  | too_little_power

// What the brief means by "complete and compatible". The type gives every build the other parts.
pub spec fn is_complete_and_compatible(build: Build) -> Bool {
  has_memory = 1 <= build.sticks.size <= build.board.memory_slots
    and every stick in build.sticks { stick.memory_type == build.board.memory_type }
  has_graphics = match build.card {
    some(card) => card.mm <= build.case.card_mm and card.slots <= build.case.card_slots
    none => build.processor.graphics > 0
  }

  has_memory
    and has_graphics
    and build.processor.socket == build.board.socket
    and can_power(build.supply, build)
}

pub spec fn can_power(supply: Supply, build: Build) -> Bool {
  drawn = 50 + build.processor.watts + 3 * build.sticks.size + (build.card?.watts else 0)
  drawn * 5 <= supply.watts * 4
}

pub fn Build.memory_gb(self) -> Int { @sticks.sum(stick => stick.gb) }

// The screen is plugged into the card if there's one, even if the processor's graphics are better.
pub fn Build.graphics(self) -> Int { @card?.graphics else @processor.graphics }

pub fn Build.watts(self) -> Int {
  base_watts + @processor.watts + @sticks.size * stick_watts + (@card?.watts else 0)
}

pub fn safe_watts(supply: Supply) -> Int { supply.watts * max_load_percent / 100 }

pub fn Build.can_run_on(self, supply: Supply) -> Bool {
  claim result == can_power(supply, self)

  @watts() <= safe_watts(supply)
}

fn Build.has(self, fault: Fault) -> Bool {
  match fault {
    :no_memory => @sticks.is_empty()
    :no_graphics => @graphics() == 0
    :wrong_socket => @processor.socket != @board.socket
    :wrong_memory_type => @sticks.any(stick => stick.memory_type != @board.memory_type)
    :too_many_sticks => @sticks.size > @board.memory_slots
    :card_too_long => @card is some(card) and card.mm > @case.card_mm
    :card_too_thick => @card is some(card) and card.slots > @case.card_slots
    :too_little_power => not @can_run_on(@supply)
  }
}

pub fn Build.faults(self) -> List<Fault> { Fault.all.filter(fault => @has(fault)) }

pub fn Build.works(self) -> Bool {
  claim result == is_complete_and_compatible(self)

  // Whatever the rule says, no customer gets a dark screen, or a supply that's run at its limit.
  claim if result {
    @graphics() > 0 and @processor.watts + (@card?.watts else 0) < @supply.watts
  }

  not Fault.all.any(fault => @has(fault))
}

// A quick test of the socket, the slots and the case, which saves the search from trying a part.
pub fn Build.has_place_for(self, part: Part) -> Bool {
  match part {
    :processor(processor) => processor.socket == @board.socket
    :card(card) => card.mm <= @case.card_mm and card.slots <= @case.card_slots
    :stick(stick) => stick.memory_type == @board.memory_type
    :supply(_) => true
  }
}

// How many of this model of part are inside.
pub spec fn Build.count_of(self, model: Part) -> Int {
  match model {
    :processor(processor) => Int(@processor == processor)
    :card(card) => Int(@card == card)
    :stick(stick) => @sticks.count_of(stick)
    :supply(supply) => Int(@supply == supply)
  }
}

// Returns the parts that would have to come out to make the other build, in the catalog's order.
pub fn Build.parts_not_in(self, other: Build) -> List<Part> {
  claim every model: Part {
    result.count_of(model) == max(0, @count_of(model) - other.count_of(model))
  }

  var parts = List<Part>()
  if @processor != other.processor { parts.push(:processor(@processor)) }
  if @card != other.card and @card is some(card) { parts.push(:card(card)) }
  parts.append(@sticks_not_in(other))
  if @supply != other.supply { parts.push(:supply(@supply)) }
  parts
}

fn Build.sticks_not_in(self, other: Build) -> List<Part> {
  claim every model: Part {
    result.count_of(model)
      == if model is :stick(_) { max(0, @count_of(model) - other.count_of(model)) } else { 0 }
  }

  var sticks = @sticks.sorted_by(stick => Int(stick))
  for done, stick in other.sticks {
    invariant every model: Stick {
      sticks.count_of(model)
        == max(0, @sticks.count_of(model) - other.sticks[..done].count_of(model))
    }

    if sticks.find(stick) is some(at) { sticks.remove(at) }
  }

  var parts = List<Part>()
  for done, stick in sticks {
    invariant every model: Part {
      parts.count_of(model) == if model is :stick(it) { sticks[..done].count_of(it) } else { 0 }
    }

    parts.push(:stick(stick))
  }

  parts
}

// Puts a part in, whether or not it fits, and returns the one that came out for it.
pub fn Build.install(edit self, part: Part, stick_out: Stick? = none) -> Part? {
  claim @board == old @board and @case == old @case
  claim every model: Part {
    @count_of(model) + Int(result == model) == (old self).count_of(model) + Int(part == model)
  }

  match part {
    :processor(processor) => Part.processor(replace(edit @processor, processor))
    :card(card) => Part.card(try replace(edit @card, card))
    :stick(stick) => Part.stick(try @install_stick(stick, stick_out))
    :supply(supply) => Part.supply(replace(edit @supply, supply))
  }
}

// A stick takes the place of the one that's named, or else a free slot, or else the smallest's
// place.
fn Build.install_stick(edit self, stick: Stick, stick_out: Stick?) -> Stick? {
  if @sticks.find_where(other => other == stick_out) is some(slot) {
    return replace(edit @sticks[slot], stick)
  }

  if @sticks.size < @board.memory_slots {
    @sticks.push(stick)
    return none
  }

  var smallest = 0
  for slot, other in @sticks {
    if other.gb < @sticks[smallest].gb { smallest = slot }
  }

  replace(edit @sticks[smallest], stick)
}
