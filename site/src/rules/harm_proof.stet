// The harm that must never happen: text that comes back wrong, when nothing was done to spoil it.
// This takes in the writes as well as the rebuilds, and any number of faults at any steps.
import ./column
import ./controller { Progress }
import ./health { health_of }
import ./lab { Command, Lab }
import ./layout { Place, capacity }
import ./ledger { byte_of }
import ./timeline { Event, Timeline, follows }

// The two things that can: a flipped bit, and a power cut between two writes to one column.
spec fn is_hazard(before: Lab, event: Event) -> Bool {
  event is :command(:cause(:flip_bit(_)))
    or (event == :command(:cut_power) and before.controller.is_half_written())
}

// Until there has been one of those, no byte is silently wrong and no stripe is mismatched, so a
// character can be wrong only by being half written. That leaves out just the moments between two
// writes to one column.
pub proof fn nothing_is_wrong_without_a_hazard(timeline: Timeline, at: Int) {
  require 0 <= at < timeline.moments.size

  spec moments = timeline.moments
  spec now = moments[at].lab

  require every index in 1..=at { not is_hazard(moments[index - 1].lab, moments[index].event) }
  require not now.controller.is_half_written()

  claim every position in 0..now.ledger.text.size {
    now.ledger.fate_of(now.array(), position) != :wrong
  }

  claim every character in now.characters() {
    character.fate != :wrong or character.is_half_written
  }

  claim every stripe in 0..now.array().stripes.size {
    health_of(now.array(), stripe) != :mismatched
  }

  layout = now.array().layout
  prove every position in 0..capacity { is_safe(now, position) } by {
    stays_safe(timeline, at, position)
  }

  prove every stripe, held in now.array().stripes {
    every offset, bytes in held.columns { not column.is_mismatched(bytes) }
  } by {
    place = Place { stripe, offset, disk: if layout.parity_disk(stripe) == 0 { 1 } else { 0 } }
    if layout.position_at(place) is some(position) { prove is_safe(now, position) }
  }
}

// A position can only ever give what was typed, or an earlier value until that reaches its disk.
spec fn is_safe(lab: Lab, position: Int) -> Bool {
  (place, wanted) = (lab.array().layout.place_of(position), byte_of(lab.ledger.text, position))
  is_protected = lab.controller.protects(place, wanted, wanted)
    or any held in lab.ledger.earlier_values(position) {
      lab.controller.protects(place, wanted, held)
    }

  is_protected and not lab.ledger.is_flipped(position)
}

proof fn stays_safe(timeline: Timeline, at: Int, position: Int) {
  require 0 <= at < timeline.moments.size, 0 <= position < capacity

  spec moments = timeline.moments

  require every index in 1..=at { not is_hazard(moments[index - 1].lab, moments[index].event) }

  claim is_safe(moments[at].lab, position)

  decreases at

  now = moments[at].lab
  if at == 0 {
    column.zeros_are_consistent(now.array().column_at(now.array().layout.place_of(position)))
  } else {
    stays_safe(timeline, at - 1, position)
    before = moments[at - 1].lab
    prove follows(before, now, moments[at].event)
    match moments[at].event {
      :begin => {}
      :command(command) => command_is_safe(before, now, command, position)
      :step(shown) => step_is_safe(before, now, shown, position)
    }
  }
}

proof fn step_is_safe(before: Lab, now: Lab, shown: Progress, position: Int) {
  require 0 <= position < capacity, is_safe(before, position), before.steps_to(now, shown)
  claim is_safe(now, position)

  (place, wanted) =
    (before.array().layout.place_of(position), byte_of(before.ledger.text, position))
  held = held_value(before, position)
  controller.step_protects(before.controller, now.controller, shown, place, wanted, held)
}

proof fn command_is_safe(before: Lab, now: Lab, command: Command, position: Int) {
  require 0 <= position < capacity, is_safe(before, position), before.obeys_to(now, command)
  require not is_hazard(before, :command(command))
  claim is_safe(now, position)

  (place, wanted) =
    (before.array().layout.place_of(position), byte_of(before.ledger.text, position))
  held = held_value(before, position)
  match command {
    :cause(fault) =>
      controller.gap_protects(before.controller, now.controller, fault, place, wanted, held)
    :cut_power => prove now.controller.protects(place, wanted, held)
    :start(_) => {
      kept = if column.keeps(before.array().column_at(place), place.disk, wanted) {
        wanted
      } else {
        held
      }

      prove now.controller.protects(place, byte_of(now.ledger.text, position), kept)
      prove kept == byte_of(now.ledger.text, position)
        or now.ledger.earlier_values(position).has(kept)
    }
  }
}

// The value that makes a position safe.
spec fn held_value(lab: Lab, position: Int) -> u8 {
  (place, wanted) = (lab.array().layout.place_of(position), byte_of(lab.ledger.text, position))
  lab.ledger.earlier_values(position)
      .first_where(held => lab.controller.protects(place, wanted, held))
    else wanted
}
