// An apprentice reads "not written" as "nothing happened here", so that must never hide any harm.
// These claims go by the timeline, and not by what the ledger remembers of it.
import ./layout { capacity }
import ./ledger { byte_of }
import ./tape_proof
import ./timeline { Moment, Timeline, follows }

// Whether this moment's step has just put the text's own byte for a position on its disk.
spec fn has_just_landed(moment: Moment, position: Int) -> Bool {
  place = moment.lab.array().layout.place_of(position)
  moment.event is :step(shown)
    and shown.latest_change() is some(:write(to, _) | :refill(to, _))
    and to == place
    and moment.lab.array().byte(place) == byte_of(moment.lab.ledger.text, position)
}

// A byte that has reached its disk is never again called not written, unless a later text changes
// it. That holds whatever else happens, flipped bits and power cuts included.
pub proof fn a_landed_byte_stays_written(timeline: Timeline, from: Int, to: Int, position: Int) {
  require 0 < from <= to < timeline.moments.size, 0 <= position < capacity

  spec moments = timeline.moments
  spec now = moments[to].lab

  require has_just_landed(moments[from], position)
  require every index in from..=to {
    byte_of(moments[index].lab.ledger.text, position)
      == byte_of(moments[from].lab.ledger.text, position)
  }

  claim if position < now.ledger.text.size {
    now.ledger.fate_of(now.array(), position) != :unwritten
  }

  claim now.ledger.earlier_values(position).is_empty()

  decreases to

  prove follows(moments[to - 1].lab, now, moments[to].event)
  if from < to {
    a_landed_byte_stays_written(timeline, from, to - 1, position)
  }
}

// When no write is running, a character that's called not written holds just what one earlier text
// had in its places. The first moment's text is empty, and stands for the blank disks.
pub proof fn an_unwritten_character_is_an_old_one(timeline: Timeline, at: Int) {
  require 0 <= at < timeline.moments.size

  spec moments = timeline.moments
  spec now = moments[at].lab

  require not now.is_writing()

  claim every character in now.characters() {
    if character.fate == :unwritten {
      any index in 0..at {
        character.is_left_from(now.array(), moments[index].lab.ledger.text)
      }
    }
  }

  earlier_texts_are_remembered(timeline, at)
}

// Nor is the alarm raised for nothing. A character that's called half written has several bytes,
// and no text so far has had in its places what they now hold.
pub proof fn a_half_written_character_was_never_typed(timeline: Timeline, at: Int) {
  require 0 <= at < timeline.moments.size

  spec moments = timeline.moments
  spec now = moments[at].lab
  claim every character in now.characters() {
    if character.cause == :half_written {
      character.wanted.size > 1 and every index in 0..=at {
        not character.is_left_from(now.array(), moments[index].lab.ledger.text)
      }
    }
  }

  earlier_texts_are_remembered(timeline, at)
  prove every position in 0..capacity {
    if now.ledger.leftover(position).from_tape is some(copied) {
      copied.byte == now.ledger.restored_from[position]
    }
  } by {
    tape_proof.leftover_is_from_the_wipe(timeline, at, position)
  }
}

// The ledger has every text of the timeline so far, and no other.
pub proof fn earlier_texts_are_remembered(timeline: Timeline, at: Int) {
  require 0 <= at < timeline.moments.size

  spec moments = timeline.moments
  spec now = moments[at].lab
  claim every text in now.ledger.earlier_texts {
    any index in 0..at { moments[index].lab.ledger.text == text }
  }

  claim every index in 0..at {
    text = moments[index].lab.ledger.text
    text == now.ledger.text or now.ledger.earlier_texts.has(text)
  }

  decreases at

  if at > 0 {
    earlier_texts_are_remembered(timeline, at - 1)
    prove follows(moments[at - 1].lab, now, moments[at].event)
  }
}
