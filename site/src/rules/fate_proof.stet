// What each fate means. An apprentice reads "not written" or "not restored" as "nothing worse
// happened here", so neither may hide any harm, and "half written" mustn't be a false alarm. These
// claims go by the timeline, and not by what the ledger remembers of it.
import ./array { Array }
import ./character { Character, judge_all }
import ./controller
import ./health { health_of }
import ./layout { capacity }
import ./ledger { Ledger, byte_of }
import ./ledger_proof { is_latest_wipe }
import ./rebuild_proof { is_rebuild_of }
import ./timeline { Event, Moment, Timeline, follows }
import ./timeline_proof { same_job_goes_on }

// After a rebuild, a stripe is labeled lost exactly if it was missing two blocks, and a character
// exactly if it had a byte in one of them. None is still called missing.
pub proof fn losses_are_told(array: Array, end: Array, ledger: Ledger, is_writing: Bool) {
  require is_rebuild_of(array, end)
  claim every stripe in 0..array.stripes.size {
    (health_of(end, stripe) == :lost) == array.misses_two_blocks(stripe)
  }

  claim every character in judge_all(ledger, end, is_writing) {
    is_gone = any position in character.position..character.position + character.wanted.size {
      place = array.layout.place_of(position)
      array.byte(place) is none and array.misses_two_blocks(place.stripe)
    }

    character.fate != :missing
      and (character.fate == :lost) == is_gone
      and (character.found is none) == is_gone
  }
}

// Whether this moment's step has just put the text's own byte for a position on its disk.
spec fn has_just_landed(moment: Moment, position: Int) -> Bool {
  place = moment.lab.array().layout.place_of(position)
  moment.event is :step(shown)
    and shown.latest_change() is some(:write(to, _) | :refill(to, _))
    and to == place
    and moment.lab.array().byte(place) == byte_of(moment.lab.ledger.text, position)
}

// A byte that has reached its disk is never again called not written, unless a later text changes
// it. That holds whatever else happens, flipped bits and power cuts included.
pub proof fn a_landed_byte_stays_written(timeline: Timeline, from: Int, to: Int, position: Int) {
  require 0 < from <= to < timeline.moments.size, 0 <= position < capacity

  spec moments = timeline.moments
  spec now = moments[to].lab

  require has_just_landed(moments[from], position)
  require every index in from..=to {
    byte_of(moments[index].lab.ledger.text, position)
      == byte_of(moments[from].lab.ledger.text, position)
  }

  claim if position < now.ledger.text.size {
    now.ledger.fate_of(now.array(), position) != :unwritten
  }

  claim now.ledger.earlier_values(position).is_empty()

  decreases to

  prove follows(moments[to - 1].lab, now, moments[to].event)
  if from < to {
    a_landed_byte_stays_written(timeline, from, to - 1, position)
  }
}

// When no write is running, a character that's called not written holds just what one earlier text
// had in its places. The first moment's text is empty, and stands for the blank disks.
pub proof fn an_unwritten_character_is_an_old_one(timeline: Timeline, at: Int) {
  require 0 <= at < timeline.moments.size

  spec moments = timeline.moments
  spec now = moments[at].lab

  require not now.is_writing()

  claim every character in now.characters() {
    if character.fate == :unwritten {
      any index in 0..at {
        character.is_left_from(now.array(), moments[index].lab.ledger.text)
      }
    }
  }

  ledger_proof.earlier_texts_are_remembered(timeline, at)
}

// Once a write has ended, no character is "not written" unless there has been a power cut or a stop
// since that write began. Faults make no difference, and nor does anything that came before.
pub proof fn a_write_leaves_nothing_out(timeline: Timeline, from: Int, to: Int) {
  require 0 < from <= to < timeline.moments.size

  spec moments = timeline.moments

  require moments[from].event is :command(:start(:write(_))), not moments[to].lab.is_writing()
  require every index in from..=to { moments[index].event is not :command(:cut_power | :stop_job) }

  claim every character in moments[to].lab.characters() { character.fate != :unwritten }
  claim every position in 0..moments[to].lab.ledger.text.size {
    moments[to].lab.ledger.fate_of(moments[to].lab.array(), position) != :unwritten
  }

  // Nor is any "not restored" or half written, unless there has been a restore since.
  claim if has_no_restore(moments, from, to) {
    every character in moments[to].lab.characters() {
      character.fate != :unrestored and character.cause != :half_written
    }
  }

  prove every position in 0..capacity {
    moments[to].lab.ledger.earlier_values(position).is_empty()
      and if has_no_restore(moments, from, to) {
        not moments[to].lab.ledger.is_unfinished(position)
      }
  } by {
    stays_due(timeline, from, to, position)
  }
}

spec fn has_no_restore(moments: [Frozen<Moment>], from: Int, to: Int) -> Bool {
  every index in from..=to { moments[index].event != :command(:start(:restore)) }
}

// A position whose write hasn't finished is one that the controller will come to.
proof fn stays_due(timeline: Timeline, from: Int, to: Int, position: Int) {
  require 0 < from <= to < timeline.moments.size, 0 <= position < capacity

  spec moments = timeline.moments

  require moments[from].event is :command(:start(:write(_)))
  require every index in from..=to { moments[index].event is not :command(:cut_power | :stop_job) }

  spec now = moments[to].lab
  spec place = now.array().layout.place_of(position)
  spec is_due = now.is_writing() and now.controller.will_write(place)
  claim is_due or now.ledger.earlier_values(position).is_empty()
  claim if has_no_restore(moments, from, to) {
    not now.is_restoring() and (is_due or not now.ledger.is_unfinished(position))
  }

  decreases to

  before = moments[to - 1].lab
  prove follows(before, now, moments[to].event)
  if from < to { stays_due(timeline, from, to - 1, position) }
  same_job_goes_on(before, now, moments[to].event)
  if before.controller.will_write(place) {
    match moments[to].event {
      :step(shown) =>
        controller.step_forgets_no_byte(before.controller, now.controller, shown, place)
      :command(:cause(fault)) =>
        controller.fault_forgets_no_byte(before.controller, now.controller, fault, place)
      else => {}
    }
  }
}

// "Not restored" can't hide other harm. Such a byte is a zero, or just what the tape had for it at
// the latest wipe, which is at `from`. If there has been no wipe, no byte is called that.
pub proof fn an_unrestored_byte_is_a_restores_doing(
  timeline: Timeline,
  from: Int,
  to: Int,
  position: Int,
) {
  require 0 <= from <= to < timeline.moments.size, 0 <= position < capacity

  spec moments = timeline.moments
  spec now = moments[to].lab

  require is_latest_wipe(moments, from, to)

  spec found = now.array().byte(now.array().layout.place_of(position))
  spec tape = moments[from].lab.controller.tape
  claim if position < now.ledger.text.size
      and now.ledger.fate_of(now.array(), position) == :unrestored {
    from > 0 and tape is some(bytes) and (found == 0 or found == bytes[position])
  }

  ledger_proof.the_latest_wipe_is_remembered(timeline, from, to, position)
  ledger_proof.copies_of_the_tape_agree(timeline, to, position)
}

// Nor can it hide a mixture of bytes. When no write is running, a character that's called not
// restored is made of zeros and that tape's bytes, or is just what one earlier text had there.
pub proof fn an_unrestored_character_is_no_mixture(timeline: Timeline, from: Int, to: Int) {
  require 0 <= from <= to < timeline.moments.size

  spec moments = timeline.moments
  spec now = moments[to].lab

  require is_latest_wipe(moments, from, to), not now.is_writing()

  spec tape = moments[from].lab.controller.tape
  claim every character in now.characters() {
    if character.fate == :unrestored {
      (tape is some(bytes) and is_zeros_and_tape(character, now.array(), bytes))
        or any index in 0..to {
          character.is_left_from(now.array(), moments[index].lab.ledger.text)
        }
    }
  }

  // One that's made of zeros and that tape's bytes is never called half written instead.
  claim every character in now.characters() {
    if character.cause == :half_written
        and now.ledger.fate_at(now.array(), character.place) == :unrestored {
      tape is some(bytes) and not is_zeros_and_tape(character, now.array(), bytes)
    }
  }

  ledger_proof.earlier_texts_are_remembered(timeline, to)
  prove every position in 0..capacity {
    ledger_proof.remembers_wipe(moments, from, to, position)
  } by {
    ledger_proof.the_latest_wipe_is_remembered(timeline, from, to, position)
  }
}

spec fn is_zeros_and_tape(character: Character, array: Array, tape: [u8]) -> Bool {
  every position in character.position..character.position + character.wanted.size {
    found = array.byte(array.layout.place_of(position))
    found == 0 or found == tape[position]
  }
}

// A character that's called half written has several bytes, and no text so far has had in its
// places what they now hold.
pub proof fn a_half_written_character_was_never_typed(timeline: Timeline, at: Int) {
  require 0 <= at < timeline.moments.size

  spec moments = timeline.moments
  spec now = moments[at].lab
  claim every character in now.characters() {
    if character.cause == :half_written {
      character.wanted.size > 1 and every index in 0..=at {
        not character.is_left_from(now.array(), moments[index].lab.ledger.text)
      }
    }
  }

  ledger_proof.earlier_texts_are_remembered(timeline, at)
  prove every position in 0..capacity {
    if now.ledger.leftover(position).from_tape is some(copied) {
      copied.byte == now.ledger.restored_from[position]
    }
  } by {
    ledger_proof.copies_of_the_tape_agree(timeline, at, position)
  }
}

spec fn may_mix_bytes(event: Event) -> Bool {
  event is :command(:start(:write(_) | :restore) | :cause(:flip_bit(_)) | :cut_power | :stop_job)
}

// A restore that has ended leaves no character half written, whatever disks and blocks go missing
// and are rebuilt. It takes a flipped bit, an interruption or a later write to do that.
pub proof fn a_restore_leaves_nothing_half_written(timeline: Timeline, from: Int, to: Int) {
  require 0 < from <= to < timeline.moments.size

  spec moments = timeline.moments
  spec now = moments[to].lab

  require moments[from].event == :command(:start(:restore)), not now.is_restoring()
  require every index in from + 1..=to { not may_mix_bytes(moments[index].event) }

  claim every character in now.characters() { character.cause != :half_written }

  prove every position in 0..capacity {
    now.ledger.earlier_values(position).is_empty()
      and if now.array().byte(now.array().layout.place_of(position)) is some(found) {
        found == 0 or found == now.ledger.restored_from[position]
      }
  } by {
    stays_unmixed(timeline, from, to, position)
  }
}

// From the wipe on, a position can give nothing but a zero or the tape's byte.
proof fn stays_unmixed(timeline: Timeline, from: Int, to: Int, position: Int) {
  require 0 < from <= to < timeline.moments.size, 0 <= position < capacity

  spec moments = timeline.moments

  require moments[from].event == :command(:start(:restore))
  require every index in from + 1..=to { not may_mix_bytes(moments[index].event) }

  spec now = moments[to].lab
  spec place = now.array().layout.place_of(position)
  claim not now.is_writing()
  claim if now.controller.is_about_to_wipe() {
    now.controller.will_write(place)
      and now.controller.writes_nothing_but(place, now.ledger.taped[position].byte)
  } else {
    now.ledger.earlier_values(position).is_empty()
      and now.controller.protects(place, now.ledger.restored_from[position], 0)
  }

  decreases to

  before = moments[to - 1].lab
  prove follows(before, now, moments[to].event)
  ledger_proof.copies_of_the_tape_agree(timeline, to - 1, position)
  if from < to {
    stays_unmixed(timeline, from, to - 1, position)
    same_job_goes_on(before, now, moments[to].event)
    byte = now.ledger.restored_from[position]
    match moments[to].event {
      :step(shown) => {
        if before.controller.is_about_to_wipe() {
          controller.wipe_protects(before.controller, now.controller, shown, place, byte)
        } else {
          controller.step_protects(before.controller, now.controller, shown, place, byte, 0)
        }
      }
      :command(:cause(fault)) => {
        if not before.controller.is_about_to_wipe() {
          controller.gap_protects(before.controller, now.controller, fault, place, byte, 0)
        }
      }
      else => {}
    }
  }
}
