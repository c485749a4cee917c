// What a write achieves, if it's allowed to finish.
import ./array { Array, Change, after_writes }
import ./column
import ./layout { Place }
import ./work { Operand }
import ./writing { Request }

// Writing a whole column leaves it holding the new bytes, with parity that matches, whatever it
// held before. Where there's one gap, the byte that was bound for it can be rebuilt.
pub proof fn whole_column_is_kept(array: Array, bytes: List<Operand>, changes: [Change]) {
  spec request = Request.whole_column(bytes)

  require request.fits(array.layout), writing.carries_out(changes, request, array)

  spec after = after_writes(array.column_at(bytes[0].place), bytes[0].place, changes)
  claim every byte in bytes { column.keeps(after, byte.place.disk, byte.value) }
  claim not column.is_mismatched(after)

  parity_disk = array.layout.parity_disk(bytes[0].place.stripe)
  values = bytes.map(byte => some(byte.value))
  ideal = values[..parity_disk] + [some(work.xor_all(bytes))] + values[parity_disk..]
  parity_cancels(ideal, bytes, parity_disk, work.xor_all(bytes))
  prove column.is_part_of(after, ideal)
  prove every byte in bytes { column.keeps(after, byte.place.disk, byte.value) } by {
    column.gaps_mislead_nobody(after, ideal, byte.place.disk, byte.value)
  }
}

// A column that's made of some bytes, with a parity slipped in among them, sums to both.
proof fn parity_cancels(made: [u8?], bytes: [Operand], parity_disk: Int, parity: u8) {
  require made.size == bytes.size + if 0 <= parity_disk < made.size { 1 } else { 0 }
  require parity_disk >= 0
  require every disk, byte in made {
    byte
      == if disk == parity_disk {
        parity
      } else {
        bytes[if disk < parity_disk { disk } else { disk - 1 }].value
      }
  }

  claim column.xor_of(made)
    == work.xor_all(bytes) ^ if parity_disk < made.size { parity } else { 0 }
  decreases made.size

  last = made.size - 1
  if last == parity_disk {
    parity_cancels(made[..last], bytes, parity_disk, parity)
  } else if last >= 0 {
    parity_cancels(made[..last], bytes[..bytes.size - 1], parity_disk, parity)
  }
}

// What any write does for any byte of text. Unless the parity was already mismatched, the column
// keeps a byte that's written. It goes on keeping one that isn't, whatever gaps it has.
pub proof fn write_is_safe(
  array: Array,
  request: Request,
  changes: [Change],
  place: Place,
  value: u8,
) {
  require request.fits(array.layout), writing.carries_out(changes, request, array)
  require array.layout.holds_text(place)

  spec before = array.column_at(place)
  spec after = after_writes(before, place, changes)
  claim if not column.is_mismatched(before) { not column.is_mismatched(after) }
  claim every byte in request.new_bytes() {
    if byte.place == place and not column.is_mismatched(before) {
      column.keeps(after, place.disk, byte.value)
    }
  }

  claim if not request.writes_to(place) and column.keeps(before, place.disk, value) {
    column.keeps(after, place.disk, value)
  }

  first = request.new_bytes()[0].place
  parity_disk = array.layout.parity_disk(place.stripe)
  if not first.shares_column(place) {
    prove after == before
  } else {
    match request {
      :whole_column(bytes) => {
        whole_column_is_kept(array, bytes, changes)
        prove after == after_writes(before, first, changes)
        prove bytes[if place.disk < parity_disk { place.disk } else { place.disk - 1 }].place
          == place
      }
      :one_byte(new) => one_byte_is_kept(before, after, new, parity_disk)
    }
  }
}

proof fn one_byte_is_kept(before: [u8?], after: [u8?], new: Operand, parity_disk: Int) {
  spec written_disk = new.place.disk

  require after.size == before.size,
    0 <= written_disk < before.size,
    0 <= parity_disk < before.size,
    written_disk != parity_disk
  require every disk in 0..before.size {
    disk == written_disk or disk == parity_disk or after[disk] == before[disk]
  }

  require after[written_disk] == before[written_disk].map(_ => new.value)
  require (after[parity_disk] is none) == (before[parity_disk] is none)
  require if after[parity_disk] is some(parity) {
    writing.is_new_parity(before, new, parity_disk, parity)
      or (before[written_disk] is none and column.has_other_gap(before, written_disk))
  }

  claim if not column.is_mismatched(before) { column.keeps(after, written_disk, new.value) }
  claim if before[written_disk] is not none
      and before[parity_disk] is not none
      and not column.is_mismatched(before) {
    column.xor_of(after) == column.xor_of(before)
  }

  column.two_bytes_differ(before, after, written_disk, parity_disk)
  if not column.has_other_gap(before, written_disk) {
    new_parity_is_safe(before, after, new, parity_disk, written_disk)
  }
}

// Once one byte has been written, its column gives back the new byte and its old neighbors, even if
// one disk, `gap`, is missing throughout. Parity that was consistent still is.
//
// Nothing calls this. It's here for its claims, which README.md gives as proved. It's an ordinary
// function, and not a lemma, so that they're about the page's own `write_byte` and `apply`.
pub fn written(start: Array, new: Operand, gap: Int) -> Array {
  require new.is_new()
  require start.layout.has(new.place), new.place != start.layout.parity_for(new.place)
  require every disk, byte in start.column_at(new.place) { disk == gap or byte is not none }
  spec before = start.column_at(new.place)
  spec parity_disk = start.layout.parity_disk(new.place.stripe)
  claim recovered(result.column_at(new.place), new.place.disk) == new.value
  claim every disk in 0..before.size {
    disk == new.place.disk
      or disk == parity_disk
      or recovered(result.column_at(new.place), disk) == recovered(before, disk)
  }

  claim if column.is_consistent(before) { column.is_consistent(result.column_at(new.place)) }

  changes = writing.write_byte(start, new).changes
  var array = start
  array.apply(changes[0])
  if changes.size > 1 { array.apply(changes[1]) }

  spec after = array.column_at(new.place)
  prove every disk in 0..before.size {
    disk == new.place.disk or disk == parity_disk or after[disk] == before[disk]
  }

  proof new_parity_is_safe(before, after, new, parity_disk, gap)
  array
}

// What a read of one disk's byte gives, or would give after a rebuild.
spec fn recovered(bytes: [u8?], disk: Int) -> u8 { bytes[disk] else column.xor_of(bytes) }

proof fn new_parity_is_safe(before: [u8?], after: [u8?], new: Operand, parity_disk: Int, gap: Int) {
  spec written_disk = new.place.disk

  require after.size == before.size,
    0 <= written_disk < before.size,
    0 <= parity_disk < before.size,
    written_disk != parity_disk
  require every disk, byte in before { disk == gap or byte is not none }
  require every disk in 0..before.size {
    disk == written_disk or disk == parity_disk or after[disk] == before[disk]
  }

  require after[written_disk] == before[written_disk].map(_ => new.value)
  require (after[parity_disk] is none) == (before[parity_disk] is none)
  require if after[parity_disk] is some(parity) {
    writing.is_new_parity(before, new, parity_disk, parity)
  }

  claim recovered(after, written_disk) == new.value
  claim every disk in 0..before.size {
    disk == written_disk or disk == parity_disk or recovered(after, disk) == recovered(before, disk)
  }

  claim if column.is_consistent(before) { column.is_consistent(after) }

  column.two_bytes_differ(before, after, written_disk, parity_disk)
  if before[written_disk] is some(old_byte)
      and before[parity_disk] is some(old_parity)
      and after[parity_disk] is some(parity) {
    prove if parity == old_parity ^ old_byte ^ new.value {
      column.xor_of(after) == column.xor_of(before)
    }
  }
}
