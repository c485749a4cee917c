// Rules 4 and 5: what a backup and a restore achieve, in every timeline that the page can show.
import ./array { Array }
import ./column
import ./controller
import ./health { health_of }
import ./layout { capacity }
import ./timeline { Timeline, follows }

// Only a finished backup changes the tape, whatever else happens.
pub proof fn only_a_finished_backup_changes_the_tape(timeline: Timeline, at: Int) {
  require 0 < at < timeline.moments.size

  spec moments = timeline.moments
  spec before = moments[at - 1].lab
  spec now = moments[at].lab
  claim if now.controller.tape != before.controller.tape {
    moments[at].event is :step(shown)
      and shown.latest_change() is some(:back_up(place, byte))
      and place == now.array().layout.place_of(capacity - 1)
      and before.controller.new_copy() is some(copied)
      and now.controller.tape is some(bytes)
      and bytes == copied + [byte]
      and not now.is_busy()
  }

  prove follows(before, now, moments[at].event)
}

// A backup that nobody interrupts leaves the disks as they were. It fills the tape with what they
// give, unless some byte could only be guessed, and then it leaves the old tape.
pub proof fn a_backup_copies_the_disks(timeline: Timeline, from: Int, to: Int) {
  require 0 < from <= to < timeline.moments.size

  spec moments = timeline.moments

  require moments[from].event == :command(:start(:back_up))
  require every index in from + 1..=to { moments[index].event is :step(_) }

  spec start = moments[from - 1].lab
  spec now = moments[to].lab
  claim now.array() == start.array()
  claim if now.is_busy() {
    now.controller.tape == start.controller.tape
      and now.controller.new_copy() is some(copied)
      and is_copy_of(copied, start.array())
  } else if can_be_backed_up(start.array()) {
    now.controller.tape is some(bytes) and is_copy_of(bytes, start.array())
  } else {
    now.controller.tape == start.controller.tape
  }

  decreases to

  before = moments[to - 1].lab
  prove follows(before, now, moments[to].event)
  if from < to and moments[to].event is :step(shown) {
    a_backup_copies_the_disks(timeline, from, to - 1)
    if before.controller.new_copy() is some(copied) {
      controller.backup_goes_on(before.controller, now.controller, shown, copied)
    }
  }
}

spec fn can_be_backed_up(array: Array) -> Bool {
  every position in 0..capacity {
    array.recoverable_byte(array.layout.place_of(position)) is not none
  }
}

spec fn is_copy_of(bytes: [u8], array: Array) -> Bool {
  bytes.size <= capacity and every position, byte in bytes {
    array.recoverable_byte(array.layout.place_of(position)) == byte
  }
}

// A restore that nothing disturbs leaves exactly the tape's bytes on the disks, with every stripe
// consistent and every disk working, whatever state they were in.
pub proof fn a_restore_leaves_the_tape_on_the_disks(timeline: Timeline, from: Int, to: Int) {
  require 0 < from <= to < timeline.moments.size

  spec moments = timeline.moments
  spec array = moments[to].lab.array()

  require moments[from].event == :command(:start(:restore)), not moments[to].lab.is_busy()
  require every index in from + 1..=to { moments[index].event is :step(_) }

  claim moments[from - 1].lab.controller.tape is some(bytes)
    and every position, byte in bytes { array.byte(array.layout.place_of(position)) == byte }

  claim every stripe in 0..array.stripes.size { health_of(array, stripe) == :consistent }
  claim not array.has_failed.has(true)

  prove follows(moments[from - 1].lab, moments[from].lab, moments[from].event)
  if moments[from - 1].lab.controller.tape is some(bytes) {
    prove every position, byte in bytes {
      place = array.layout.place_of(position)
      array.byte(place) == byte and column.is_consistent(array.column_at(place))
    } by {
      stays_bound_for(timeline, from, to, position, byte)
    }

    prove every stripe, held in array.stripes {
      every offset, found in held.columns { column.is_consistent(found) }
    } by {
      position = array.layout.a_position_in(stripe, offset)
      prove array.byte(array.layout.place_of(position)) == bytes[position]
    }

    prove column.is_consistent(array.stripes[0].columns[0])
  }
}

// From the wipe on, a position's column has no gap, and has the tape's byte or is waiting for it.
proof fn stays_bound_for(timeline: Timeline, from: Int, to: Int, position: Int, byte: u8) {
  require 0 < from <= to < timeline.moments.size, 0 <= position < capacity

  spec moments = timeline.moments

  require moments[from].event == :command(:start(:restore))
  require every index in from + 1..=to { moments[index].event is :step(_) }
  require moments[from - 1].lab.controller.tape is some(bytes) and bytes[position] == byte

  spec now = moments[to].lab.controller
  spec place = now.array.layout.place_of(position)
  claim if now.is_about_to_wipe() {
    now.will_write(place) and now.writes_nothing_but(place, byte)
  } else {
    not now.array.column_at(place).has(none)
      and (now.protects(place, byte, byte)
        or (now.will_write(place) and now.protects(place, byte, 0)))
  }

  decreases to

  before = moments[to - 1].lab.controller
  if from < to and moments[to].event is :step(shown) {
    stays_bound_for(timeline, from, to - 1, position, byte)
    controller.job_goes_on(before, now, shown)
    if before.will_write(place) { controller.step_forgets_no_byte(before, now, shown, place) }
    if before.is_about_to_wipe() {
      controller.wipe_protects(before, now, shown, place, byte)
    } else {
      held: u8 = if before.protects(place, byte, byte) { byte } else { 0 }
      controller.step_protects(before, now, shown, place, byte, held)
    }
  }
}
