// The ledger is the apprentice's own record of what should be on the disks. It's used to judge
// what comes back, and the controller never sees it.
import ./array { Array }
import ./layout { Place, capacity }

pub type Message = Text where 1 <= it.size <= capacity

// The cases are in order of how much they matter, so a character takes the last of its bytes'.
pub table Fate | label: Str {
  intact       | "Intact"
  rebuilt      | "Rebuilt"
  unwritten    | "Not written"
  wrong        | "Silently wrong"
  missing      | "Missing"
  lost         | "Lost"
}

// Until a write has finished, the array has promised nothing, and may give back an `earlier` value.
data Entry { wanted: u8 = 0, earlier: List<u8> = [], is_rebuilt: Bool = false }

pub type Ledger {
  pub readonly text: Text = "",
  entries: List<Entry> = List.filled(capacity, Entry {}),
}
  claim @entries.size == capacity and @text.size <= capacity
  claim every position, entry in @entries { entry.wanted == byte_of(@text, position) }

// Past the end of a text, the disks should hold zeros.
pub spec fn byte_of(text: Str, position: Int) -> u8 { text.bytes.get(position) else 0 }

pub spec fn Ledger.is_unfinished(self, position: Int) -> Bool {
  not @entries[position].earlier.is_empty()
}

// A character of the text, whose bytes begin at `position`. `found` is what the disks hold for it.
// The last three fields describe whichever of its bytes fared worst.
pub data Character {
  key position: Int,
  wanted: Text,
  found: Text?,
  fate: Fate,
  place: Place,
  is_rebuilt: Bool,
}

pub fn Ledger.new() -> Ledger { Ledger {} }

// Whether a position differs from `text`, or its last write never finished.
pub spec fn Ledger.needs_writing(self, position: Int, text: Str) -> Bool {
  @is_unfinished(position) or byte_of(@text, position) != byte_of(text, position)
}

pub fn Ledger.positions_to_write(self, text: Message) -> List<Int> {
  claim every position in 0..capacity { result.has(position) == @needs_writing(position, text) }
  claim every position in result { 0 <= position < capacity }

  var positions = List<Int>()
  for position, entry in @entries {
    invariant every other in 0..capacity {
      positions.has(other) == (other < position and @needs_writing(other, text))
    }

    is_settled = entry.earlier.is_empty() and entry.wanted == (text.bytes.get(position) else 0)
    if not is_settled { positions.push(position) }
  }

  positions
}

pub fn Ledger.begin_write(edit self, text: Message) {
  for position, edit entry in @entries {
    byte = text.bytes.get(position) else 0
    if byte != entry.wanted { entry.earlier.push(replace(edit entry.wanted, byte)) }
  }

  @text = text
}

pub fn Ledger.note_write_finished(edit self, position: Int) { @entries[position].earlier = [] }

pub fn Ledger.note_rebuilt(edit self, position: Int) { @entries[position].is_rebuilt = true }

// A write or a flipped bit has replaced whatever a rebuild had put here.
pub fn Ledger.note_replaced(edit self, position: Int) { @entries[position].is_rebuilt = false }

pub fn Ledger.fate_of(self, array: Array, position: Int) -> Fate {
  require 0 <= position < @text.size
  spec byte = array.byte(array.layout.place_of(position))

  // A byte is passed as good exactly when the disks hold what was typed.
  claim (result is :intact | :rebuilt) == (byte == @text[position])
  claim (result is :missing | :lost) == (byte is none)

  // Once a write has finished, any other value is called wrong.
  claim if @entries[position].earlier.is_empty() { result != :unwritten }

  place = array.layout.place_of(position)
  entry = @entries[position]
  match array.byte(place) {
    none => if array.stripes[place.stripe].is_lost { :lost } else { :missing }
    some(found) if found == entry.wanted => if entry.is_rebuilt { :rebuilt } else { :intact }
    some(found) => if entry.earlier.has(found) { :unwritten } else { :wrong }
  }
}

// Reads the text back from the disks, and judges each character.
pub fn Ledger.characters(self, array: Array) -> List<Character> {
  var characters = List<Character>(), start = 0
  for char in @text.chars {
    wanted = "{char}"
    positions = List.filled_by(wanted.size, index => start + index)
    bytes = positions.filter_map(position => array.byte(array.layout.place_of(position)))
    worst = positions.max_by(position => Int(@fate_of(array, position)))
      else panic("a character has at least one byte")
    characters.push(Character {
      position: start,
      wanted,
      found: if bytes.size == wanted.size { bytes.utf8_lossy() } else { none },
      fate: @fate_of(array, worst),
      place: array.layout.place_of(worst),
      is_rebuilt: @entries[worst].is_rebuilt,
    })

    start += wanted.size
  }

  characters
}
