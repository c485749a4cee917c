// What comes back, a character at a time. The ledger judges each byte alone, and this puts a
// character's bytes together.
import ./array { Array }
import ./layout { Place, capacity }
import ./ledger { Fate, Ledger, byte_of }

// Why a character is lost, not restored or silently wrong. No other fate has a cause.
pub type Cause =
  | lost_stripe
  | not_on_tape
  | not_reached
  | flipped
  | miscopied
  | misrebuilt
  | half_written

// A character of the text, whose bytes begin at `position`. `found` is what the disks hold for it.
// `fate`, `cause` and `place` are those of the first of its bytes that fared worst. But one that's
// half written is wrong although none of its bytes is, since together they're from no one text, and
// aren't what a restore left.
pub data Character {
  key position: Int,
  wanted: Text,
  found: Text?,
  fate: Fate,
  cause: Cause?,
  place: Place,
}

// Whether its places hold just what `text` had there.
pub spec fn Character.is_left_from(self, array: Array, text: Str) -> Bool {
  every position in @position..@position + @wanted.size {
    array.byte(array.layout.place_of(position)) == byte_of(text, position)
  }
}

// Whether each of its places holds a zero, or what `tape` had there.
pub spec fn Character.is_left_by_restore(self, array: Array, tape: [u8]) -> Bool {
  every position in @position..@position + @wanted.size {
    found = array.byte(array.layout.place_of(position))
    found == 0 or found == tape[position]
  }
}

// Whether a character is told as the worst of its bytes, or else as half written, and is shown as
// just what the disks hold.
pub spec fn is_fair(character: Character, ledger: Ledger, array: Array, is_writing: Bool) -> Bool {
  (start, end) = (character.position, character.position + character.wanted.size)
  if not 0 <= start < end <= ledger.text.size { return false }

  is_half_written = character.cause == :half_written
  worst = if not is_half_written {
    character.fate
  } else if any position in start..end { ledger.fate_of(array, position) == :unrestored } {
    Fate.unrestored
  } else {
    Fate.unwritten
  }

  character.wanted.bytes == ledger.text.bytes[start..end]
    and (every position in start..end { Int(ledger.fate_of(array, position)) <= Int(worst) })
    and (any position in start..end {
      ledger.fate_of(array, position) == worst
        and array.layout.place_of(position) == character.place
        and is_true_cause(character.cause, ledger, array, position)
        and every other in start..position { ledger.fate_of(array, other) != worst }
    })
    and is_half_written
      == ((worst == :unwritten
          or (worst == :unrestored
            and not character.is_left_by_restore(array, ledger.restored_from)))
        and not is_writing
        and every text in ledger.earlier_texts { not character.is_left_from(array, text) })
    and (if is_half_written { character.fate == :wrong })
    and (character.found is none) == (character.fate is :missing | :lost)
    and if character.fate.is_as_typed() { character.found == character.wanted }
}

// What each cause says of a character's worst byte.
spec fn is_true_cause(cause: Cause?, ledger: Ledger, array: Array, position: Int) -> Bool {
  fate = ledger.fate_of(array, position)
  is_flipped = ledger.is_flipped(position)
  is_from_tape = ledger.leftover(position).is_from_tape(array.byte(array.layout.place_of(position)))
  match cause {
    none => fate is not :lost | :unrestored | :wrong
    some(:lost_stripe) => fate == :lost
    some(:not_on_tape) => fate == :unrestored and is_from_tape
    some(:not_reached) => fate == :unrestored and not is_from_tape
    some(:flipped) => fate == :wrong and is_flipped
    some(:miscopied) => fate == :wrong and not is_flipped and is_from_tape
    some(:misrebuilt) => fate == :wrong and not is_flipped and not is_from_tape
    some(:half_written) => fate is :unwritten | :unrestored
  }
}

// Reads the text back from the disks, and judges each character.
pub fn judge_all(ledger: Ledger, array: Array, is_writing: Bool) -> List<Character> {
  claim every character in result { is_fair(character, ledger, array, is_writing) }

  // No byte of the text is left out, and none is told twice.
  claim result.flat_map(character => character.wanted.bytes) == ledger.text.bytes
  claim every position in 0..ledger.text.size {
    any character in result {
      character.position <= position < character.position + character.wanted.size
    }
  }

  var characters = List<Character>(), start = 0
  for char in ledger.text.chars {
    invariant 0 <= start <= ledger.text.size and _rest.bytes == ledger.text.bytes[start..]
    invariant characters.flat_map(character => character.wanted.bytes) == ledger.text.bytes[..start]
    invariant every position in 0..start {
      any character in characters {
        character.position <= position < character.position + character.wanted.size
      }
    }

    wanted = "{char}"
    characters.push(character_at(ledger, array, start, wanted, is_writing))
    start += wanted.size
  }

  characters
}

fn character_at(
  ledger: Ledger,
  array: Array,
  start: Int,
  wanted: Str,
  is_writing: Bool,
) -> Character {
  proved require 0 <= start < start + wanted.size <= ledger.text.size
  proved require wanted.bytes == ledger.text.bytes[start..start + wanted.size]
  claim result.position == start and result.wanted == wanted
  claim is_fair(result, ledger, array, is_writing)

  end = start + wanted.size
  (position, worst) = worst_byte(ledger, array, start, end)
  place = array.layout.place_of(position)

  // A write that's running may be about to finish the character.
  (fate, cause) = if not is_writing and is_mixture(ledger, array, start, end, worst) {
    (Fate.wrong, some(Cause.half_written))
  } else {
    is_from_tape = ledger.leftover(position).is_from_tape(array.byte(place))
    (worst, cause_of(worst, ledger.is_flipped(position), is_from_tape))
  }

  bytes = bytes_at(array, start, end)
  prove if worst.is_as_typed() { bytes is some(held) and held == wanted.bytes }
  found = bytes.map(it => it.utf8_lossy())
  Character { position: start, wanted, found, fate, cause, place }
}

table cause_of(fate: Fate, is_flipped: Bool, is_from_tape: Bool) -> Cause? {
  :lost       | _     | _     => :lost_stripe
  :unrestored | _     | true  => :not_on_tape
  :unrestored | _     | false => :not_reached
  :wrong      | true  | _     => :flipped
  :wrong      | false | true  => :miscopied
  :wrong      | false | false => :misrebuilt
  _           | _     | _     => none
}

// Returns the first of these positions that fared worst, and its fate.
fn worst_byte(ledger: Ledger, array: Array, start: Int, end: Int) -> (Int, Fate) {
  proved require 0 <= start < end <= ledger.text.size
  claim start <= result.0 < end and result.1 == ledger.fate_of(array, result.0)
  claim every other in start..end { Int(ledger.fate_of(array, other)) <= Int(result.1) }
  claim every other in start..result.0 { ledger.fate_of(array, other) != result.1 }

  var worst_at = start, worst = ledger.fate_of(array, start)
  for position in start + 1..end {
    fate = ledger.fate_of(array, position)
    if Int(fate) > Int(worst) { (worst_at, worst) = (position, fate) }
  }

  (worst_at, worst)
}

// Returns none if any of them is missing.
fn bytes_at(array: Array, start: Int, end: Int) -> List<u8>? {
  proved require 0 <= start <= end <= capacity
  claim (result is none)
    == any position in start..end { array.byte(array.layout.place_of(position)) is none }
  claim if result is some(bytes) {
    bytes.size == end - start
      and every at, byte in bytes { array.byte(array.layout.place_of(start + at)) == byte }
  }

  var bytes = List<u8>()
  for position in start..end { bytes.push(try array.byte(array.layout.place_of(position))) }
  bytes
}

// Whether bytes that can each be excused alone are, together, neither an earlier text's nor what a
// restore left.
fn is_mixture(ledger: Ledger, array: Array, start: Int, end: Int, worst: Fate) -> Bool {
  proved require 0 <= start <= end <= capacity

  if worst is not :unwritten | :unrestored { return false }
  if worst == :unrestored and holds_zeros_or(array, ledger.restored_from, start, end) {
    return false
  }

  not ledger.earlier_texts.any(text => holds(array, text, start, end))
}

// Whether each of these positions holds a zero or the tape's byte.
fn holds_zeros_or(array: Array, tape: [u8], start: Int, end: Int) -> Bool {
  proved require 0 <= start <= end <= capacity, tape.size == capacity
  claim result == every position in start..end {
    found = array.byte(array.layout.place_of(position))
    found == 0 or found == tape[position]
  }

  for position in start..end {
    found = array.byte(array.layout.place_of(position))
    if found != 0 and found != tape[position] { return false }
  }

  true
}

// Whether the disks hold this part of a text, with zeros past its end.
fn holds(array: Array, text: Str, start: Int, end: Int) -> Bool {
  for position in start..end {
    byte = text.bytes.get(position) else 0
    if array.byte(array.layout.place_of(position)) != byte { return false }
  }

  true
}
