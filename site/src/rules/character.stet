// What comes back, a character at a time. The ledger judges each byte alone, and this puts the
// bytes of a character together.
import ./array { Array }
import ./layout { Place, capacity }
import ./ledger { Copied, Fate, Ledger, byte_of }

// A character of the text, whose bytes begin at `position`. `found` is what the disks hold for it.
// `fate`, `place`, `is_flipped` and `is_from_tape` describe the first of its bytes that fared
// worst. But one that's half written is wrong although none of its bytes is, since together they're
// from no one text, and aren't what a restore left.
pub data Character {
  key position: Int,
  wanted: Text,
  found: Text?,
  fate: Fate,
  place: Place,
  is_flipped: Bool,
  is_from_tape: Bool,
  is_half_written: Bool,
}

pub fn Character.is_miscopied(self) -> Bool {
  @fate == :wrong and @is_from_tape and not @is_flipped and not @is_half_written
}

// Whether its places hold just what `text` had there.
pub spec fn Character.is_left_from(self, array: Array, text: Str) -> Bool {
  every position in @position..@position + @wanted.size {
    array.byte(array.layout.place_of(position)) == byte_of(text, position)
  }
}

// Whether each of its places holds a zero, or what `tape` had there.
pub spec fn Character.is_left_by_restore(self, array: Array, tape: [Copied]) -> Bool {
  every position in @position..@position + @wanted.size {
    found = array.byte(array.layout.place_of(position))
    found == 0 or found == tape[position].byte
  }
}

// Whether a character is told as the worst of its bytes, or else as half written, and is shown as
// just what the disks hold.
pub spec fn is_fair(character: Character, ledger: Ledger, array: Array, is_writing: Bool) -> Bool {
  (start, end) = (character.position, character.position + character.wanted.size)
  if not 0 <= start < end <= ledger.text.size { return false }

  worst = if not character.is_half_written {
    character.fate
  } else if any position in start..end { ledger.fate_of(array, position) == :unrestored } {
    Fate.unrestored
  } else {
    Fate.unwritten
  }

  character.wanted.bytes == ledger.text.bytes[start..end]
    and (every position in start..end { Int(ledger.fate_of(array, position)) <= Int(worst) })
    and (any position in start..end {
      ledger.fate_of(array, position) == worst
        and array.layout.place_of(position) == character.place
        and ledger.is_flipped(position) == character.is_flipped
        and ledger.leftover(position).is_from_tape(array.byte(character.place))
          == character.is_from_tape
        and every other in start..position { ledger.fate_of(array, other) != worst }
    })
    and character.is_half_written
      == ((worst == :unwritten
          or (worst == :unrestored
            and not character.is_left_by_restore(array, ledger.restored_from)))
        and not is_writing
        and every text in ledger.earlier_texts { not character.is_left_from(array, text) })
    and (if character.is_half_written { character.fate == :wrong })
    and (character.found is none) == (character.fate is :missing | :lost)
    and if character.fate.is_as_typed() { character.found == character.wanted }
}

// Reads the text back from the disks, and judges each character.
pub fn judge_all(ledger: Ledger, array: Array, is_writing: Bool) -> List<Character> {
  claim every character in result { is_fair(character, ledger, array, is_writing) }

  // No byte of the text is left out, and none is told twice.
  claim result.flat_map(character => character.wanted.bytes) == ledger.text.bytes
  claim every position in 0..ledger.text.size {
    any character in result {
      character.position <= position < character.position + character.wanted.size
    }
  }

  var characters = List<Character>(), start = 0
  for char in ledger.text.chars {
    invariant 0 <= start <= ledger.text.size and _rest.bytes == ledger.text.bytes[start..]
    invariant characters.flat_map(character => character.wanted.bytes) == ledger.text.bytes[..start]
    invariant every position in 0..start {
      any character in characters {
        character.position <= position < character.position + character.wanted.size
      }
    }

    wanted = "{char}"
    characters.push(character_at(ledger, array, start, wanted, is_writing))
    start += wanted.size
  }

  characters
}

fn character_at(
  ledger: Ledger,
  array: Array,
  start: Int,
  wanted: Str,
  is_writing: Bool,
) -> Character {
  proved require 0 <= start < start + wanted.size <= ledger.text.size
  proved require wanted.bytes == ledger.text.bytes[start..start + wanted.size]
  claim result.position == start
    and result.wanted == wanted
    and is_fair(result, ledger, array, is_writing)

  var bytes = List<u8>(), worst = start
  for position in start..start + wanted.size {
    invariant start <= worst < start + wanted.size and (worst < position or worst == start)

    // `worst` is the worst so far, so its fate says whether any byte has been missing or changed.
    invariant every other in start..position {
      Int(ledger.fate_of(array, other)) <= Int(ledger.fate_of(array, worst))
    }

    invariant every other in start..worst {
      ledger.fate_of(array, other) != ledger.fate_of(array, worst)
    }

    invariant position == start
      or (bytes.size < position - start) == (ledger.fate_of(array, worst) is :missing | :lost)
    invariant if ledger.fate_of(array, worst).is_as_typed() {
      bytes == ledger.text.bytes[start..position]
    }

    if array.byte(array.layout.place_of(position)) is some(byte) { bytes.push(byte) }
    if Int(ledger.fate_of(array, position)) > Int(ledger.fate_of(array, worst)) { worst = position }
  }

  fate = ledger.fate_of(array, worst)
  prove if fate is :unwritten | :unrestored {
    (fate == :unrestored) == any position in start..start + wanted.size {
      ledger.fate_of(array, position) == :unrestored
    }
  }

  is_half_written = not is_writing
    and (fate == :unwritten
      or (fate == :unrestored
        and not holds_zeros_or(array, ledger.restored_from, start, start + wanted.size)))
    and not ledger.earlier_texts.any(text => holds(array, text, start, start + wanted.size))
  place = array.layout.place_of(worst)
  Character {
    position: start,
    wanted,
    found: if bytes.size == wanted.size { bytes.utf8_lossy() } else { none },
    fate: if is_half_written { :wrong } else { fate },
    place,
    is_flipped: ledger.is_flipped(worst),
    is_from_tape: ledger.leftover(worst).is_from_tape(array.byte(place)),
    is_half_written,
  }
}

// Whether each of these positions holds a zero or the tape's byte.
fn holds_zeros_or(array: Array, tape: [Copied], start: Int, end: Int) -> Bool {
  proved require 0 <= start <= end <= capacity, tape.size == capacity
  claim result == every position in start..end {
    found = array.byte(array.layout.place_of(position))
    found == 0 or found == tape[position].byte
  }

  for position in start..end {
    found = array.byte(array.layout.place_of(position))
    if found != 0 and found != tape[position].byte { return false }
  }

  true
}

// Whether the disks hold this part of a text, with zeros past its end.
fn holds(array: Array, text: Str, start: Int, end: Int) -> Bool {
  for position in start..end {
    byte = text.bytes.get(position) else 0
    if array.byte(array.layout.place_of(position)) != byte { return false }
  }

  true
}
