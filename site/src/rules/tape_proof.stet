// What a backup and a restore achieve, in every timeline that the page can show.
import ./array { Array }
import ./character { Character }
import ./column
import ./controller
import ./health { health_of }
import ./lab { Lab }
import ./layout { Place, capacity, no_two_bytes_share_a_place }
import ./ledger { Leftover }
import ./timeline { Event, Timeline, follows }
import ./unwritten_proof

// Only a finished backup changes the tape, whatever else happens.
pub proof fn only_a_finished_backup_changes_the_tape(timeline: Timeline, at: Int) {
  require 0 < at < timeline.moments.size

  spec moments = timeline.moments
  spec before = moments[at - 1].lab
  spec now = moments[at].lab
  claim if now.controller.tape != before.controller.tape {
    moments[at].event is :step(shown)
      and shown.latest_change() is some(:back_up(place, byte))
      and place == now.array().layout.place_of(capacity - 1)
      and before.controller.new_copy() is some(copied)
      and now.controller.tape is some(bytes)
      and bytes == copied + [byte]
      and not now.is_busy()
  }

  prove follows(before, now, moments[at].event)
}

// A backup that nobody interrupts leaves the disks as they were. It fills the tape with what they
// give, unless some byte could only be guessed, and then it leaves the old tape.
pub proof fn a_backup_copies_the_disks(timeline: Timeline, from: Int, to: Int) {
  require 0 < from <= to < timeline.moments.size

  spec moments = timeline.moments

  require moments[from].event == :command(:start(:back_up))
  require every index in from + 1..=to { moments[index].event is :step(_) }

  spec start = moments[from - 1].lab
  spec now = moments[to].lab
  claim now.array() == start.array()
  claim if now.is_busy() {
    now.controller.tape == start.controller.tape
      and now.controller.new_copy() is some(copied)
      and is_copy_of(copied, start.array())
  } else if can_be_backed_up(start.array()) {
    now.controller.tape is some(bytes) and is_copy_of(bytes, start.array())
  } else {
    now.controller.tape == start.controller.tape
  }

  decreases to

  before = moments[to - 1].lab
  prove follows(before, now, moments[to].event)
  if from < to and moments[to].event is :step(shown) {
    a_backup_copies_the_disks(timeline, from, to - 1)
    if before.controller.new_copy() is some(copied) {
      controller.backup_goes_on(before.controller, now.controller, shown, copied)
    }
  }
}

spec fn can_be_backed_up(array: Array) -> Bool {
  every position in 0..capacity {
    array.recoverable_byte(array.layout.place_of(position)) is not none
  }
}

spec fn is_copy_of(bytes: [u8], array: Array) -> Bool {
  bytes.size <= capacity and every position, byte in bytes {
    array.recoverable_byte(array.layout.place_of(position)) == byte
  }
}

// A restore that nothing disturbs leaves exactly the tape's bytes on the disks, with every stripe
// consistent and every disk working, whatever state they were in.
pub proof fn a_restore_leaves_the_tape_on_the_disks(timeline: Timeline, from: Int, to: Int) {
  require 0 < from <= to < timeline.moments.size

  spec moments = timeline.moments
  spec array = moments[to].lab.array()

  require moments[from].event == :command(:start(:restore)), not moments[to].lab.is_busy()
  require every index in from + 1..=to { moments[index].event is :step(_) }

  claim moments[from - 1].lab.controller.tape is some(bytes)
    and every position, byte in bytes { array.byte(array.layout.place_of(position)) == byte }

  claim every stripe in 0..array.stripes.size { health_of(array, stripe) == :consistent }
  claim not array.has_failed.has(true)

  prove follows(moments[from - 1].lab, moments[from].lab, moments[from].event)
  if moments[from - 1].lab.controller.tape is some(bytes) {
    prove every position, byte in bytes {
      place = array.layout.place_of(position)
      array.byte(place) == byte and column.is_consistent(array.column_at(place))
    } by {
      stays_bound_for(timeline, from, to, position, byte)
    }

    prove every stripe, held in array.stripes {
      every offset, found in held.columns { column.is_consistent(found) }
    } by {
      place = Place {
        stripe,
        offset,
        disk: if array.layout.parity_disk(stripe) == 0 { 1 } else { 0 },
      }

      if array.layout.position_at(place) is some(position) {
        prove array.byte(place) == bytes[position]
      }
    }

    prove column.is_consistent(array.stripes[0].columns[0])
  }
}

// From the wipe on, a position's column has no gap, and has the tape's byte or is waiting for it.
proof fn stays_bound_for(timeline: Timeline, from: Int, to: Int, position: Int, byte: u8) {
  require 0 < from <= to < timeline.moments.size, 0 <= position < capacity

  spec moments = timeline.moments

  require moments[from].event == :command(:start(:restore))
  require every index in from + 1..=to { moments[index].event is :step(_) }
  require moments[from - 1].lab.controller.tape is some(bytes) and bytes[position] == byte

  spec now = moments[to].lab.controller
  spec place = now.array.layout.place_of(position)
  claim if now.is_about_to_wipe() {
    now.will_write(place) and now.writes_nothing_but(place, byte)
  } else {
    not now.array.column_at(place).has(none)
      and (now.protects(place, byte, byte)
        or (now.will_write(place) and now.protects(place, byte, 0)))
  }

  decreases to

  before = moments[to - 1].lab.controller
  prove follows(moments[to - 1].lab, moments[to].lab, moments[to].event)
  if from < to and moments[to].event is :step(shown) {
    stays_bound_for(timeline, from, to - 1, position, byte)
    controller.job_goes_on(before, now, shown)
    if before.will_write(place) { controller.step_forgets_no_byte(before, now, shown, place) }
    if before.is_about_to_wipe() {
      controller.wipe_protects(before, now, shown, place, byte)
    } else {
      held: u8 = if before.protects(place, byte, byte) { byte } else { 0 }
      controller.step_protects(before, now, shown, place, byte, held)
    }
  }
}

spec fn is_wipe(event: Event) -> Bool { event is :step(shown) and shown.latest_change() == :wipe }

// "Not restored" can't hide other harm. Such a byte is a zero, or just what the tape had for it at
// the latest wipe, which is at `from`. If there has been no wipe, no byte is called that.
pub proof fn an_unrestored_byte_is_a_restores_doing(
  timeline: Timeline,
  from: Int,
  to: Int,
  position: Int,
) {
  require 0 <= from <= to < timeline.moments.size, 0 <= position < capacity

  spec moments = timeline.moments
  spec now = moments[to].lab

  require from == 0 or is_wipe(moments[from].event)
  require every index in from + 1..=to { not is_wipe(moments[index].event) }

  spec found = now.array().byte(now.array().layout.place_of(position))
  spec tape = moments[from].lab.controller.tape
  claim if position < now.ledger.text.size
      and now.ledger.fate_of(now.array(), position) == :unrestored {
    from > 0 and tape is some(bytes) and (found == 0 or found == bytes[position])
  }

  the_wipe_is_remembered(timeline, from, to, position)
  leftover_is_from_the_wipe(timeline, to, position)
}

// Nor can it hide a mixture of bytes. When no write is running, a character that's called not
// restored is made of zeros and that tape's bytes, or is just what one earlier text had there.
pub proof fn an_unrestored_character_is_no_mixture(timeline: Timeline, from: Int, to: Int) {
  require 0 <= from <= to < timeline.moments.size

  spec moments = timeline.moments
  spec now = moments[to].lab

  require from == 0 or is_wipe(moments[from].event), not now.is_writing()
  require every index in from + 1..=to { not is_wipe(moments[index].event) }

  spec tape = moments[from].lab.controller.tape
  claim every character in now.characters() {
    if character.fate == :unrestored {
      (tape is some(bytes) and is_zeros_and_tape(character, now.array(), bytes))
        or any index in 0..to {
          character.is_left_from(now.array(), moments[index].lab.ledger.text)
        }
    }
  }

  // One that's made of zeros and that tape's bytes is never called half written instead.
  claim every character in now.characters() {
    if character.cause == :half_written
        and now.ledger.fate_at(now.array(), character.place) == :unrestored {
      tape is some(bytes) and not is_zeros_and_tape(character, now.array(), bytes)
    }
  }

  unwritten_proof.earlier_texts_are_remembered(timeline, to)
  prove every position in 0..capacity { knows_the_wipe(timeline, from, to, position) } by {
    the_wipe_is_remembered(timeline, from, to, position)
  }
}

spec fn is_zeros_and_tape(character: Character, array: Array, tape: [u8]) -> Bool {
  every position in character.position..character.position + character.wanted.size {
    found = array.byte(array.layout.place_of(position))
    found == 0 or found == tape[position]
  }
}

// Whether a restore has wiped the disks, and is still writing to them.
spec fn is_past_its_wipe(lab: Lab) -> Bool {
  lab.is_restoring() and not lab.controller.is_about_to_wipe()
}

// Whether the ledger at `to` has the tape's byte as it was at the wipe, or no trace of a restore if
// there has been none.
spec fn knows_the_wipe(timeline: Timeline, from: Int, to: Int, position: Int) -> Bool {
  now = timeline.moments[to].lab
  if from == 0 {
    now.ledger.leftover(position) == Leftover {} and not is_past_its_wipe(now)
  } else {
    timeline.moments[from].lab.controller.tape is some(bytes)
      and now.ledger.restored_from[position] == bytes[position]
  }
}

proof fn the_wipe_is_remembered(timeline: Timeline, from: Int, to: Int, position: Int) {
  require 0 <= from <= to < timeline.moments.size, 0 <= position < capacity

  spec moments = timeline.moments
  spec now = moments[to].lab

  require from == 0 or is_wipe(moments[from].event)
  require every index in from + 1..=to { not is_wipe(moments[index].event) }

  claim knows_the_wipe(timeline, from, to, position)

  decreases to

  if to > 0 {
    before = moments[to - 1].lab
    prove follows(before, now, moments[to].event)
    if from < to { the_wipe_is_remembered(timeline, from, to - 1, position) }
    the_ledger_knows_the_tape(timeline, to - 1, position)
    match moments[to].event {
      :step(shown) => controller.job_goes_on(before.controller, now.controller, shown)
      :command(:cause(fault)) =>
        controller.job_outlasts_a_fault(before.controller, now.controller, fault)
      else => {}
    }
  }
}

// The byte that the ledger excuses as the tape's is the one that it remembers from the latest wipe.
pub proof fn leftover_is_from_the_wipe(timeline: Timeline, at: Int, position: Int) {
  require 0 <= at < timeline.moments.size, 0 <= position < capacity

  spec moments = timeline.moments
  spec now = moments[at].lab
  spec byte = now.ledger.restored_from[position]
  claim if now.ledger.leftover(position).from_tape is some(copied) { copied.byte == byte }
  claim if is_past_its_wipe(now) { now.ledger.taped[position].byte == byte }

  decreases at

  if at > 0 {
    leftover_is_from_the_wipe(timeline, at - 1, position)
    before = moments[at - 1].lab
    prove follows(before, now, moments[at].event)
    match moments[at].event {
      :step(shown) => controller.job_goes_on(before.controller, now.controller, shown)
      :command(:cause(fault)) =>
        controller.job_outlasts_a_fault(before.controller, now.controller, fault)
      else => {}
    }
  }
}

// The bytes that the ledger judges are those that were copied, and a wipe always has a tape behind
// it.
pub proof fn the_ledger_knows_the_tape(timeline: Timeline, at: Int, position: Int) {
  require 0 <= at < timeline.moments.size, 0 <= position < capacity

  spec moments = timeline.moments
  spec now = moments[at].lab
  claim if now.controller.is_about_to_wipe() { now.controller.tape is not none }
  claim if now.controller.tape is some(bytes) { bytes[position] == now.ledger.taped[position].byte }
  claim if now.controller.new_copy() is some(copied) and position < copied.size {
    copied[position] == now.ledger.copying[position].byte
  }

  decreases at

  if at > 0 {
    the_ledger_knows_the_tape(timeline, at - 1, position)
    before = moments[at - 1].lab
    prove follows(before, now, moments[at].event)
    match moments[at].event {
      :step(shown) => {
        controller.job_goes_on(before.controller, now.controller, shown)
        if before.controller.new_copy() is some(copied) {
          controller.backup_goes_on(before.controller, now.controller, shown, copied)
          no_two_bytes_share_a_place(before.array().layout, copied.size)
        }
      }
      :command(:cause(fault)) =>
        controller.job_outlasts_a_fault(before.controller, now.controller, fault)
      else => {}
    }
  }
}

spec fn may_mix_bytes(event: Event) -> Bool {
  event is :command(:start(:write(_) | :restore) | :cause(:flip_bit(_)) | :cut_power | :stop_job)
}

// A restore that has ended leaves no character half written, whatever disks and blocks go missing
// and are rebuilt. It takes a flipped bit, an interruption or a later write to do that.
pub proof fn a_restore_leaves_nothing_half_written(timeline: Timeline, from: Int, to: Int) {
  require 0 < from <= to < timeline.moments.size

  spec moments = timeline.moments
  spec now = moments[to].lab

  require moments[from].event == :command(:start(:restore)), not now.is_restoring()
  require every index in from + 1..=to { not may_mix_bytes(moments[index].event) }

  claim every character in now.characters() { character.cause != :half_written }

  prove every position in 0..capacity {
    now.ledger.earlier_values(position).is_empty()
      and if now.array().byte(now.array().layout.place_of(position)) is some(found) {
        found == 0 or found == now.ledger.restored_from[position]
      }
  } by {
    stays_unmixed(timeline, from, to, position)
  }
}

// From the wipe on, a position can give nothing but a zero or the tape's byte.
proof fn stays_unmixed(timeline: Timeline, from: Int, to: Int, position: Int) {
  require 0 < from <= to < timeline.moments.size, 0 <= position < capacity

  spec moments = timeline.moments

  require moments[from].event == :command(:start(:restore))
  require every index in from + 1..=to { not may_mix_bytes(moments[index].event) }

  spec now = moments[to].lab
  spec place = now.array().layout.place_of(position)
  claim not now.is_writing()
  claim if now.controller.is_about_to_wipe() {
    now.controller.will_write(place)
      and now.controller.writes_nothing_but(place, now.ledger.taped[position].byte)
  } else {
    now.ledger.earlier_values(position).is_empty()
      and now.controller.protects(place, now.ledger.restored_from[position], 0)
  }

  decreases to

  before = moments[to - 1].lab
  prove follows(before, now, moments[to].event)
  the_ledger_knows_the_tape(timeline, to - 1, position)
  if from < to {
    stays_unmixed(timeline, from, to - 1, position)
    byte = now.ledger.restored_from[position]
    match moments[to].event {
      :step(shown) => {
        controller.job_goes_on(before.controller, now.controller, shown)
        if before.controller.is_about_to_wipe() {
          controller.wipe_protects(before.controller, now.controller, shown, place, byte)
        } else {
          controller.step_protects(before.controller, now.controller, shown, place, byte, 0)
        }
      }
      :command(:cause(fault)) => {
        controller.job_outlasts_a_fault(before.controller, now.controller, fault)
        if not before.controller.is_about_to_wipe() {
          controller.gap_protects(before.controller, now.controller, fault, place, byte, 0)
        }
      }
      else => {}
    }
  }
}
