// The harm that must never happen: text that comes back wrong, when nothing was done to spoil it.
// This takes in the writes, backups and restores as well as the rebuilds, and any number of faults
// at any steps.
import ./array { Array }
import ./column
import ./controller { Progress }
import ./health { health_of }
import ./lab { Command, Lab }
import ./layout { Place, capacity }
import ./ledger { byte_of }
import ./ledger_proof
import ./timeline { Event, Timeline, follows }

// The two things that can: a flipped bit, and a power cut between two writes to one column.
// Stopping a job isn't one of them.
spec fn is_hazard(before: Lab, event: Event) -> Bool {
  event is :command(:cause(:flip_bit(_)))
    or (event == :command(:cut_power) and before.controller.is_mid_column())
}

// Until there has been one of those, no byte is silently wrong and no stripe is mismatched, so a
// character can be wrong only by being half written. That leaves out just the moments between two
// writes to one column.
pub proof fn nothing_is_wrong_without_a_hazard(timeline: Timeline, at: Int) {
  require 0 <= at < timeline.moments.size

  spec moments = timeline.moments
  spec now = moments[at].lab

  require every index in 1..=at { not is_hazard(moments[index - 1].lab, moments[index].event) }
  require not now.controller.is_mid_column()

  claim every position in 0..now.ledger.text.size {
    now.ledger.fate_of(now.array(), position) != :wrong
  }

  claim every character in now.characters() {
    character.fate != :wrong or character.cause == :half_written
  }

  claim every stripe in 0..now.array().stripes.size {
    health_of(now.array(), stripe) != :mismatched
  }

  prove every position in 0..capacity { gives_nothing_wrong(now, position) } by {
    stays_safe(timeline, at, position)
  }

  prove every stripe, held in now.array().stripes {
    every offset, bytes in held.columns { not column.is_mismatched(bytes) }
  } by {
    prove gives_nothing_wrong(now, now.array().layout.a_position_in(stripe, offset))
  }
}

spec fn gives_nothing_wrong(lab: Lab, position: Int) -> Bool {
  place = lab.array().layout.place_of(position)
  not column.is_mismatched(lab.array().column_at(place))
    and not lab.ledger.is_flipped(position)
    and if lab.array().byte(place) is some(byte) { lab.ledger.accounts_for(position, byte) }
}

spec fn is_safe(lab: Lab, position: Int) -> Bool {
  any held: u8 { is_safe_with(lab, position, held) }
}

// A position can only ever give the byte that's bound for it, or else `held` until that reaches its
// disk. Neither is a wrong one, and nor is any that a backup has copied.
spec fn is_safe_with(lab: Lab, position: Int, held: u8) -> Bool {
  (told, place, bound) =
    (lab.ledger, lab.array().layout.place_of(position), bound_for(lab, position))
  is_protected = if lab.controller.is_about_to_wipe() {
    not lab.controller.is_mid_column()
      and lab.controller.writes_nothing_but(place, told.taped[position].byte)
      and column.keeps(lab.array().column_at(place), place.disk, held)
  } else {
    lab.controller.protects(place, bound, held)
      and if lab.is_restoring() {
        told.leftover(position).from_tape == told.differing_copy(position)
      }
  }

  is_protected
    and told.accounts_for(position, held)
    and not told.is_flipped(position)
    and not told.copying[position].is_wrong
    and not told.taped[position].is_wrong
    and if told.leftover(position).from_tape is some(copied) { not copied.is_wrong }
}

spec fn bound_for(lab: Lab, position: Int) -> u8 {
  if lab.is_restoring() {
    lab.ledger.taped[position].byte
  } else {
    byte_of(lab.ledger.text, position)
  }
}

// Between columns, the disks hold a position to one value, which isn't a wrong one.
proof fn is_kept(lab: Lab, position: Int, held: u8) {
  require 0 <= position < capacity, is_safe_with(lab, position, held)
  require not lab.controller.is_mid_column()

  spec place = lab.array().layout.place_of(position)
  spec kept = kept_value(lab, position, held)
  claim column.keeps(lab.array().column_at(place), place.disk, kept)
  claim lab.ledger.accounts_for(position, kept)
}

spec fn kept_value(lab: Lab, position: Int, held: u8) -> u8 {
  place = lab.array().layout.place_of(position)
  if column.keeps(lab.array().column_at(place), place.disk, held) {
    held
  } else {
    bound_for(lab, position)
  }
}

proof fn stays_safe(timeline: Timeline, at: Int, position: Int) {
  require 0 <= at < timeline.moments.size, 0 <= position < capacity

  spec moments = timeline.moments

  require every index in 1..=at { not is_hazard(moments[index - 1].lab, moments[index].event) }

  claim is_safe(moments[at].lab, position)

  decreases at

  now = moments[at].lab
  if at == 0 {
    column.zeros_are_consistent(now.array().column_at(now.array().layout.place_of(position)))
    prove is_safe_with(now, position, 0)
  } else {
    stays_safe(timeline, at - 1, position)
    before = moments[at - 1].lab
    prove follows(before, now, moments[at].event)
    ledger_proof.copies_of_the_tape_agree(timeline, at - 1, position)
    prove every held: u8 {
      if is_safe_with(before, position, held) { is_safe(now, position) }
    } by {
      match moments[at].event {
        :begin => {}
        :command(command) => command_is_safe(before, now, command, position, held)
        :step(shown) => step_is_safe(before, now, shown, position, held)
      }
    }
  }
}

proof fn step_is_safe(before: Lab, now: Lab, shown: Progress, position: Int, held: u8) {
  require 0 <= position < capacity,
    is_safe_with(before, position, held),
    before.steps_to(now, shown)
  claim is_safe(now, position)

  if before.controller.is_about_to_wipe() {
    wipe_is_safe(before, now, shown, position, held)
  } else if before.controller.new_copy() is not none {
    copy_is_safe(before, now, shown, position, held)
  } else {
    put_is_safe(before, now, shown, position, held)
  }
}

proof fn wipe_is_safe(before: Lab, now: Lab, shown: Progress, position: Int, held: u8) {
  require 0 <= position < capacity,
    is_safe_with(before, position, held),
    before.steps_to(now, shown)
  require before.controller.is_about_to_wipe()
  claim is_safe_with(now, position, 0)

  place = before.array().layout.place_of(position)
  controller.job_goes_on(before.controller, now.controller, shown)
  controller.wipe_protects(
    before.controller,
    now.controller,
    shown,
    place,
    before.ledger.taped[position].byte,
  )
}

proof fn copy_is_safe(before: Lab, now: Lab, shown: Progress, position: Int, held: u8) {
  require 0 <= position < capacity,
    is_safe_with(before, position, held),
    before.steps_to(now, shown)
  require before.controller.new_copy() is not none
  claim is_safe_with(now, position, held)

  place = before.array().layout.place_of(position)
  controller.job_goes_on(before.controller, now.controller, shown)
  if before.controller.new_copy() is some(copied) {
    controller.backup_goes_on(before.controller, now.controller, shown, copied)
  }

  controller.step_protects(
    before.controller,
    now.controller,
    shown,
    place,
    bound_for(before, position),
    held,
  )
  is_kept(before, position, held)
  nothing_is_guessed(before.array(), place, kept_value(before, position, held))
}

proof fn nothing_is_guessed(array: Array, place: Place, value: u8) {
  require array.layout.has(place), column.keeps(array.column_at(place), place.disk, value)
  claim if array.recoverable_byte(place) is some(byte) { byte == value }

  prove every disk, byte in array.column_at(place) {
    if byte is none { array.stripes[place.stripe].is_missing(disk) }
  }
}

proof fn put_is_safe(before: Lab, now: Lab, shown: Progress, position: Int, held: u8) {
  require 0 <= position < capacity,
    is_safe_with(before, position, held),
    before.steps_to(now, shown)
  require not before.controller.is_about_to_wipe(), before.controller.new_copy() is none
  claim is_safe_with(now, position, held)
    or is_safe_with(now, position, bound_for(before, position))

  place = before.array().layout.place_of(position)
  controller.job_goes_on(before.controller, now.controller, shown)
  controller.step_protects(
    before.controller,
    now.controller,
    shown,
    place,
    bound_for(before, position),
    held,
  )
}

proof fn command_is_safe(before: Lab, now: Lab, command: Command, position: Int, held: u8) {
  require 0 <= position < capacity,
    is_safe_with(before, position, held),
    before.obeys_to(now, command)
  require not is_hazard(before, :command(command))
  require if before.controller.tape is some(bytes) {
    bytes[position] == before.ledger.taped[position].byte
  }

  claim is_safe(now, position)

  place = before.array().layout.place_of(position)
  match command {
    :cause(fault) => {
      controller.job_outlasts_a_fault(before.controller, now.controller, fault)
      if before.controller.is_about_to_wipe() {
        column.gaps_mislead_nobody(
          now.array().column_at(place),
          before.array().column_at(place),
          place.disk,
          held,
        )
      } else {
        controller.gap_protects(
          before.controller,
          now.controller,
          fault,
          place,
          bound_for(before, position),
          held,
        )
      }

      prove is_safe_with(now, position, held)
    }
    else => {
      is_kept(before, position, held)
      prove is_safe_with(now, position, kept_value(before, position, held))
    }
  }
}
