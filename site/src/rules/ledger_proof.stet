// What the ledger remembers is what happened on the timeline. The proofs of the fates and of rule 6
// rest on these lemmas.
import ./controller
import ./layout { capacity, no_two_bytes_share_a_place }
import ./ledger { Leftover }
import ./timeline { Event, Moment, Timeline, follows }
import ./timeline_proof { same_job_goes_on }

// The ledger has every text of the timeline so far, and no other.
pub proof fn earlier_texts_are_remembered(timeline: Timeline, at: Int) {
  require 0 <= at < timeline.moments.size

  spec moments = timeline.moments
  spec now = moments[at].lab
  claim every text in now.ledger.earlier_texts {
    any index in 0..at { moments[index].lab.ledger.text == text }
  }

  claim every index in 0..at {
    text = moments[index].lab.ledger.text
    text == now.ledger.text or now.ledger.earlier_texts.has(text)
  }

  decreases at

  if at > 0 {
    earlier_texts_are_remembered(timeline, at - 1)
    prove follows(moments[at - 1].lab, now, moments[at].event)
  }
}

// The ledger notes a position's byte as it goes to the tape, and again as it comes back. Each note
// has the byte that the one before it had.
pub proof fn copies_of_the_tape_agree(timeline: Timeline, at: Int, position: Int) {
  require 0 <= at < timeline.moments.size, 0 <= position < capacity

  spec moments = timeline.moments
  spec now = moments[at].lab
  spec taped = now.ledger.taped[position].byte
  spec restored = now.ledger.restored_from[position]

  // A backup's bytes are those that the ledger judges.
  claim if now.controller.new_copy() is some(copied) and position < copied.size {
    copied[position] == now.ledger.copying[position].byte
  }

  claim if now.controller.tape is some(bytes) { bytes[position] == taped }

  // A restore always has a tape behind it, and the ledger excuses no other byte as that tape's.
  claim if now.controller.is_about_to_wipe() { now.controller.tape is not none }
  claim if now.is_restoring() and not now.controller.is_about_to_wipe() { restored == taped }
  claim if now.ledger.leftover(position).from_tape is some(copied) { copied.byte == restored }

  decreases at

  if at > 0 {
    copies_of_the_tape_agree(timeline, at - 1, position)
    before = moments[at - 1].lab
    prove follows(before, now, moments[at].event)
    same_job_goes_on(before, now, moments[at].event)
    if moments[at].event is :step(shown) and before.controller.new_copy() is some(copied) {
      controller.backup_goes_on(before.controller, now.controller, shown, copied)
      no_two_bytes_share_a_place(before.array().layout, copied.size)
    }
  }
}

spec fn is_wipe(event: Event) -> Bool { event is :step(shown) and shown.latest_change() == :wipe }

// Whether the last wipe up to `to` is at `from`, which is zero if there has been none.
pub spec fn is_latest_wipe(moments: [Frozen<Moment>], from: Int, to: Int) -> Bool {
  (from == 0 or is_wipe(moments[from].event))
    and every index in from + 1..=to { not is_wipe(moments[index].event) }
}

// Whether the ledger at `to` has the tape's byte as it was at the wipe, or no trace of a restore if
// there has been none.
pub spec fn remembers_wipe(moments: [Frozen<Moment>], from: Int, to: Int, position: Int) -> Bool {
  now = moments[to].lab
  if from == 0 {
    now.ledger.leftover(position) == Leftover {}
      and (not now.is_restoring() or now.controller.is_about_to_wipe())
  } else {
    moments[from].lab.controller.tape is some(bytes)
      and now.ledger.restored_from[position] == bytes[position]
  }
}

// Later backups change the tape, but not what the ledger says that the restore began from.
pub proof fn the_latest_wipe_is_remembered(timeline: Timeline, from: Int, to: Int, position: Int) {
  require 0 <= from <= to < timeline.moments.size, 0 <= position < capacity

  spec moments = timeline.moments

  require is_latest_wipe(moments, from, to)

  claim remembers_wipe(moments, from, to, position)

  decreases to

  if to > 0 {
    (before, now) = (moments[to - 1].lab, moments[to].lab)
    prove follows(before, now, moments[to].event)
    same_job_goes_on(before, now, moments[to].event)
    copies_of_the_tape_agree(timeline, to - 1, position)
    if from < to {
      the_latest_wipe_is_remembered(timeline, from, to - 1, position)
    }
  }
}
