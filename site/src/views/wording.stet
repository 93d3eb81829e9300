// Sentences about parts, builds and games, which several screens share.
import unicode
import ../rules/build { Build, Fault, safe_watts }
import ../rules/cafe { Cafe }
import ../rules/game { Needs }
import ../rules/offer { Offer }
import ../rules/parts { Part }

pub fn specs(part: Part) -> Text {
  match part {
    :processor(it) => {
      graphics = if it.graphics == 0 { "no graphics" } else { "graphics {it.graphics}" }
      "socket {it.socket.label}, speed {it.speed}, {graphics}, {it.watts} W"
    }
    :card(it) =>
      "graphics {it.graphics}, {it.mm} mm, {it.slots.with_noun("slot", "slots")}, {it.watts} W"
    :stick(it) => "one {it.memory_type.label} stick"
    :supply(it) => "safe up to {safe_watts(it)} W"
  }
}

pub fn explain(fault: Fault, build: Build) -> Text {
  (board, case) = (build.board, build.case)
  match fault {
    :wrong_socket => "The processor needs socket {build.processor.socket.label}, and the board has {board.socket.label}."
    :wrong_memory_type => "The board only takes {board.memory_type.label}."
    :too_many_sticks => "The board only has {board.memory_slots} memory slots."
    :card_too_long => "The card is longer than the {case.card_mm} mm that the case allows."
    :card_too_thick =>
      "The card is thicker than the case's {case.card_slots.with_noun("slot", "slots")}."
    :no_memory => "It needs at least one stick of memory."
    :no_graphics => "The processor has no graphics, so it needs a card."
    :too_little_power => "It would draw {build.watts()} W, and its supply is only safe up to {safe_watts(build.supply)} W."
  }
}

pub fn reach(needs: Needs, cafe: Cafe) -> Text {
  "Runs on {cafe.seats_for(needs)} of {cafe.machines.size.with_noun("seat", "seats")}"
}

pub fn free_seats_note(offer: Offer) -> Text? {
  (traded, from_spares) = (offer.trade_seats, offer.free_seats - offer.trade_seats)
  if offer.free_seats == 0 {
    return if traded == 0 {
      none
    } else {
      "{traded.with_noun("seat comes", "seats come")} from trades."
    }
  }

  source = if traded == 0 {
    "the spares would give that many without buying anything"
  } else if from_spares == 0 {
    "{if traded == 1 { "it comes" } else { "they come" }} from trades"
  } else {
    "{traded} from trades, and {from_spares} that the spares would give without buying anything"
  }

  "{offer.free_seats.with_noun("seat is", "seats are")} free: {source}."
}

// Plans refer to computers and games by name, so two can't share one.
pub fn name_problem(name: Str, taken: [Text]) -> Text? {
  if unicode.trim(name).is_empty() { return "Give it a name." }
  twin = try taken.first_where(other => unicode.name_key(other) == unicode.name_key(name))
  "The name {twin} is taken."
}
