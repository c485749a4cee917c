// The ledger is the apprentice's own record of what should be on the disks, byte by byte. It gives
// each byte its fate, and the controller never sees it.
import ./array { Array }
import ./layout { Place, capacity }
import ./work { Source }

pub type Message = Text where 1 <= it.size <= capacity

// The cases are in order of how much they matter, so a character takes the last of its bytes'.
pub table Fate | label: Str {
  intact       | "Intact"
  rebuilt      | "Rebuilt"
  restored     | "Restored"
  unwritten    | "Not written"
  unrestored   | "Not restored"
  wrong        | "Silently wrong"
  missing      | "Missing"
  lost         | "Lost"
}

pub fn Fate.is_as_typed(self) -> Bool { self is :intact | :rebuilt | :restored }

// What last put a byte in its place. A write or a flipped bit leaves an ordinary one.
pub type Origin = ordinary | rebuild | restore

// A byte that a backup copied, and how its position stood at the time.
pub data Copied { byte: u8 = 0, typed: u8 = 0, is_unfinished: Bool = false, is_wrong: Bool = false }

// What a restore may have left in place of the wanted byte: another one from the tape, or the zero
// that the tape's byte has yet to replace.
pub data Leftover { from_tape: Copied? = none, is_wiped: Bool = false }

pub fn Leftover.is_from_tape(self, byte: u8?) -> Bool {
  @from_tape is some(copied) and byte == copied.byte
}

// Whether a value is there for no worse reason than that the restore didn't bring the wanted one.
pub spec fn Leftover.excuses(self, byte: u8) -> Bool {
  if @from_tape is some(copied) and byte == copied.byte { return not copied.is_wrong }
  @is_wiped and byte == 0
}

// Until the wanted byte has reached its disk, the array may give back an `earlier` value. Its write
// is unfinished for longer than that, since the parity has yet to follow.
data Entry {
  wanted: u8 = 0,
  earlier: List<u8> = [],
  leftover: Leftover = Leftover {},
  is_unfinished: Bool = false,
  origin: Origin = :ordinary,
  is_flipped: Bool = false,
}

// The first of the earlier texts is the empty one, which stands for the blank disks. `copying` is
// filled in as a backup goes along, and becomes `taped` if that finishes. `restored_from` is the
// tape's bytes as they were at the latest restore's wipe.
pub type Ledger {
  pub readonly text: Text = "",
  pub readonly earlier_texts: List<Text> = [],
  pub readonly copying: List<Copied> = List.filled(capacity, Copied {}),
  pub readonly taped: List<Copied> = List.filled(capacity, Copied {}),
  pub readonly restored_from: List<u8> = List.filled(capacity, u8(0)),
  entries: List<Entry> = List.filled(capacity, Entry {}),
}
  claim @entries.size == capacity and @text.size <= capacity
  claim @copying.size == capacity and @taped.size == capacity and @restored_from.size == capacity
  claim every position, entry in @entries { entry.wanted == byte_of(@text, position) }
  claim every entry in @entries { entry.is_unfinished or entry.earlier.is_empty() }
  claim every position, entry in @entries {
    every byte in entry.earlier {
      any text in @earlier_texts { byte_of(text, position) == byte }
    }
  }
  // Write sends again whatever is not restored.
  claim every entry in @entries {
    entry.is_unfinished
      or (not entry.leftover.is_wiped and entry.leftover.from_tape?.is_wrong != false)
  }
  claim (every copied in @copying { is_explained(copied) })
    and every copied in @taped { is_explained(copied) }

spec fn is_explained(copied: Copied) -> Bool {
  copied.byte == copied.typed or copied.is_unfinished or copied.is_wrong
}

// Past the end of a text, the disks should hold zeros.
pub spec fn byte_of(text: Str, position: Int) -> u8 { text.bytes.get(position) else 0 }

// What a position was meant to hold before the unfinished writes that haven't reached its disk.
pub spec fn Ledger.earlier_values(self, position: Int) -> [u8] { @entries[position].earlier }

pub fn Ledger.leftover(self, position: Int) -> Leftover { @entries[position].leftover }

// Whether a text has changed this position or a restore left it undone, and no write of it has
// finished since.
pub spec fn Ledger.is_unfinished(self, position: Int) -> Bool { @entries[position].is_unfinished }

pub spec fn Ledger.origin(self, position: Int) -> Origin { @entries[position].origin }

// Whether a bit has flipped, and not flipped back, since a job put the byte here.
pub fn Ledger.is_flipped(self, position: Int) -> Bool { @entries[position].is_flipped }

// Whether a value that no flipped bit made would be as typed, not restored or not written.
pub spec fn Ledger.accounts_for(self, position: Int, byte: u8) -> Bool {
  byte == byte_of(@text, position)
    or @leftover(position).excuses(byte)
    or (@earlier_values(position).has(byte) and not @leftover(position).is_from_tape(byte))
}

pub fn Ledger.new() -> Ledger { Ledger {} }

// Whether a position differs from `text`, or its last write never finished.
pub spec fn Ledger.needs_writing(self, position: Int, text: Str) -> Bool {
  @is_unfinished(position) or byte_of(@text, position) != byte_of(text, position)
}

pub fn Ledger.positions_to_write(self, text: Message) -> List<Int> {
  claim every position in 0..capacity { result.has(position) == @needs_writing(position, text) }
  claim every position in result { 0 <= position < capacity }

  var positions = List<Int>()
  for position, entry in @entries {
    invariant every other in 0..capacity {
      positions.has(other) == (other < position and @needs_writing(other, text))
    }

    is_settled = not entry.is_unfinished and entry.wanted == (text.bytes.get(position) else 0)
    if not is_settled { positions.push(position) }
  }

  positions
}

// Whether the two agree on all that backups have copied and restores have begun from.
pub spec fn Ledger.has_same_copies(self, other: Ledger) -> Bool {
  other.copying == @copying and other.taped == @taped and other.restored_from == @restored_from
}

// Whether `next` is this ledger once a write of `text` has begun.
pub spec fn Ledger.begins(self, next: Ledger, text: Str) -> Bool {
  next.text == text
    and next.earlier_texts == @earlier_texts + [@text]
    and @has_same_copies(next)
    and every position in 0..capacity {
      replaced = byte_of(@text, position)
      next.origin(position) == @origin(position)
        and next.leftover(position) == @leftover(position)
        and next.is_flipped(position) == @is_flipped(position)
        and next.is_unfinished(position) == @needs_writing(position, text)
        and next.earlier_values(position)
          == if replaced == byte_of(text, position) {
            @earlier_values(position)
          } else {
            @earlier_values(position) + [replaced]
          }
    }
}

pub fn Ledger.begin_write(edit self, text: Message) {
  claim (old self).begins(self, text)

  for position, edit entry in @entries {
    byte = text.bytes.get(position) else 0
    if byte != entry.wanted {
      entry.earlier.push(replace(edit entry.wanted, byte))
      entry.is_unfinished = true
    }
  }

  @earlier_texts.push(replace(edit @text, text))
}

// The tape's byte for a position, unless that's just what was typed.
pub fn Ledger.differing_copy(self, position: Int) -> Copied? {
  if @taped[position].byte == @entries[position].wanted { none } else { @taped[position] }
}

// Whether a position will need writing even after a restore has finished it.
pub fn Ledger.is_ahead_of_tape(self, position: Int) -> Bool {
  @taped[position].is_unfinished or @taped[position].typed != @entries[position].wanted
}

// Whether `next` has a position as it is once its byte from `source` has been written, parity and
// all.
pub spec fn Ledger.finishes(self, next: Ledger, position: Int, source: Source) -> Bool {
  next.earlier_values(position).is_empty() and match source {
    :text => next.leftover(position) == Leftover {} and not next.is_unfinished(position)
    :tape => next.leftover(position) == Leftover { from_tape: @differing_copy(position) }
      and next.is_unfinished(position) == @is_ahead_of_tape(position)
  }
}

pub fn Ledger.note_finished(edit self, position: Int, source: Source) {
  (leftover, is_unfinished) = match source {
    :text => (Leftover {}, false)
    :tape => (Leftover { from_tape: @differing_copy(position) }, @is_ahead_of_tape(position))
  }

  edit entry = @entries[position]
  entry.earlier = []
  entry.leftover = leftover
  entry.is_unfinished = is_unfinished
}

// A job has left `byte` here, which is none if a write was skipped.
pub fn Ledger.note_put(edit self, position: Int, byte: u8?, origin: Origin) {
  edit entry = @entries[position]
  if byte == entry.wanted {
    entry.earlier = []
    entry.leftover = Leftover {}
  }

  if entry.leftover.is_from_tape(byte) { entry.leftover.is_wiped = false }
  entry.origin = origin
  entry.is_flipped = false
}

pub fn Ledger.note_flipped(edit self, position: Int) {
  edit entry = @entries[position]
  entry.origin = :ordinary
  entry.is_flipped = not entry.is_flipped
}

// Whether `next` is this ledger once a backup has copied a byte. One that couldn't be read, and was
// worked out, is judged as if a rebuild had put it there.
pub spec fn Ledger.copies(self, next: Ledger, position: Int, byte: u8, is_read: Bool) -> Bool {
  typed = byte_of(@text, position)
  is_wrong =
    not @accounts_for(position, byte) or (byte != typed and is_read and @is_flipped(position))
  copied = Copied { byte, typed, is_unfinished: @is_unfinished(position), is_wrong }
  next.taped == (if position == capacity - 1 { next.copying } else { @taped })
    and next.restored_from == @restored_from
    and every other, before in @copying {
      next.copying[other] == if other == position { copied } else { before }
    }
}

pub fn Ledger.note_copied(edit self, position: Int, byte: u8, is_read: Bool) {
  require 0 <= position < capacity
  claim (old self).copies(self, position, byte, is_read)

  entry = @entries[position]
  @copying[position] = Copied {
    byte,
    typed: entry.wanted,
    is_unfinished: entry.is_unfinished,
    is_wrong: entry.judge(byte, is_read and entry.is_flipped) == :wrong,
  }

  if position == capacity - 1 { @taped = @copying }
}

// Whether `next` is this ledger once a restore has wiped the disks. No older value can come back.
pub spec fn Ledger.wipes(self, next: Ledger) -> Bool {
  next.copying == @copying and next.taped == @taped and every position, copied in @taped {
    next.restored_from[position] == copied.byte
      and next.leftover(position)
        == Leftover { from_tape: @differing_copy(position), is_wiped: copied.byte != 0 }
      and next.earlier_values(position).is_empty()
      and next.is_unfinished(position)
      and next.origin(position) == :restore
      and not next.is_flipped(position)
  }
}

pub fn Ledger.note_wiped(edit self) {
  claim (old self).wipes(self)

  @restored_from = @taped.map(copied => copied.byte)
  @entries = List.filled_by(capacity, position => Entry {
    wanted: @entries[position].wanted,
    leftover: Leftover {
      from_tape: @differing_copy(position),
      is_wiped: @taped[position].byte != 0,
    },
    is_unfinished: true,
    origin: :restore,
  })
}

fn Entry.judge(self, found: u8, is_flipped: Bool) -> Fate {
  if found == @wanted {
    return match @origin {
      :ordinary => :intact
      :rebuild => :rebuilt
      :restore => :restored
    }
  }

  if is_flipped { return :wrong }
  if @leftover.from_tape is some(copied) and found == copied.byte {
    return if copied.is_wrong { :wrong } else { :unrestored }
  }

  if @leftover.is_wiped and found == 0 { return :unrestored }
  if @earlier.has(found) { :unwritten } else { :wrong }
}

pub fn Ledger.fate_of(self, array: Array, position: Int) -> Fate {
  require 0 <= position < @text.size
  spec byte = array.byte(array.layout.place_of(position))

  // A byte is passed as good exactly when the disks hold what was typed.
  claim (result is :intact | :rebuilt | :restored) == (byte == @text[position])
  claim (result is :missing | :lost) == (byte is none)

  // It's called lost exactly when it's gone and its stripe has been reported.
  claim (result == :lost)
    == (byte is none and array.stripes[array.layout.place_of(position).stripe].is_lost)
  claim (result == :rebuilt) == (byte == @text[position] and @origin(position) == :rebuild)
  claim (result == :restored) == (byte == @text[position] and @origin(position) == :restore)

  // Any other value is called wrong, unless a restore left it or it's from before a write that
  // hasn't reached this disk, and it isn't the work of a flipped bit.
  claim (result == :unrestored)
    == (byte is some(found)
      and found != @text[position]
      and @leftover(position).excuses(found)
      and not @is_flipped(position))
  claim (result == :unwritten)
    == (byte is some(found)
      and found != @text[position]
      and @earlier_values(position).has(found)
      and not @leftover(position).excuses(found)
      and not @leftover(position).is_from_tape(found)
      and not @is_flipped(position))
  claim if result == :unwritten {
    any text in @earlier_texts { byte == byte_of(text, position) }
  }

  place = array.layout.place_of(position)
  entry = @entries[position]
  match array.byte(place) {
    none => if array.stripes[place.stripe].is_lost { :lost } else { :missing }
    some(found) => entry.judge(found, entry.is_flipped)
  }
}

// Returns none for a byte that can be read, but is parity or lies past the end of the text.
pub fn Ledger.fate_at(self, array: Array, place: Place) -> Fate? {
  require array.layout.has(place)
  claim (result == :lost) == (array.byte(place) is none and array.stripes[place.stripe].is_lost)
  claim (result is some(:missing | :lost)) == (array.byte(place) is none)
  claim if array.layout.position_at(place) is some(position) and position < @text.size {
    result == @fate_of(array, position)
  }

  if array.byte(place) is none {
    return if array.stripes[place.stripe].is_lost { :lost } else { :missing }
  }

  position = try array.layout.position_at(place)
  if position < @text.size { @fate_of(array, position) } else { none }
}
