// An apprentice reads "not written" as "nothing happened here", so that must never hide any harm.
// These claims go by the timeline, and not by what the ledger remembers of it.
import ./array { Array }
import ./layout { capacity }
import ./ledger { Character, byte_of }
import ./timeline { Moment, Timeline, follows }

// Whether this moment's step has just put the text's own byte for a position on its disk.
spec fn has_just_landed(moment: Moment, position: Int) -> Bool {
  place = moment.lab.array().layout.place_of(position)
  moment.event is :step(shown)
    and shown.latest_change() is some(:write(to, _) | :restore(to, _))
    and to == place
    and moment.lab.array().byte(place) == byte_of(moment.lab.ledger.text, position)
}

// A byte that has reached its disk is never again called not written, unless a later text changes
// it. That holds whatever else happens, flipped bits and power cuts included.
pub proof fn a_landed_byte_stays_written(timeline: Timeline, from: Int, to: Int, position: Int) {
  require 0 < from <= to < timeline.moments.size, 0 <= position < capacity

  spec moments = timeline.moments
  spec now = moments[to].lab

  require has_just_landed(moments[from], position)
  require every index in from..=to {
    byte_of(moments[index].lab.ledger.text, position)
      == byte_of(moments[from].lab.ledger.text, position)
  }

  claim if position < now.ledger.text.size {
    now.ledger.fate_of(now.array(), position) != :unwritten
  }

  claim now.ledger.earlier_values(position).is_empty()

  decreases to

  prove follows(moments[to - 1].lab, now, moments[to].event)
  if from < to {
    a_landed_byte_stays_written(timeline, from, to - 1, position)
  }
}

// Whether a character's places hold just what `text` had there.
spec fn is_left_from(character: Character, array: Array, text: Str) -> Bool {
  every position in character.position..character.position + character.wanted.size {
    array.byte(array.layout.place_of(position)) == byte_of(text, position)
  }
}

// When no write is running, a character that's called not written holds just what one earlier text
// had in its places. The first moment's text is empty, and stands for the blank disks.
pub proof fn an_unwritten_character_is_an_old_one(timeline: Timeline, at: Int) {
  require 0 <= at < timeline.moments.size

  spec moments = timeline.moments
  spec now = moments[at].lab

  require not now.controller.is_writing()

  claim every character in now.characters() {
    if character.fate == :unwritten {
      any index in 0..at { is_left_from(character, now.array(), moments[index].lab.ledger.text) }
    }
  }
}
