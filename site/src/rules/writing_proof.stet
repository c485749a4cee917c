// What the write of one byte achieves, if it's allowed to finish.
import ./array { Array }
import ./column
import ./work { Operand }
import ./writing

// The column gives back the new byte and its old neighbors, even if one disk, `gap`, is missing
// throughout. Parity that was consistent still is.
pub fn written(start: Array, new: writing.NewByte, gap: Int) -> Array {
  require start.layout.has(new.place), new.place != start.layout.parity_for(new.place)
  require every disk, byte in start.column_at(new.place) { disk == gap or byte is not none }
  spec before = start.column_at(new.place)
  spec parity_disk = start.layout.parity_disk(new.place.stripe)
  claim recovered(result.column_at(new.place), new.place.disk) == new.value
  claim every disk in 0..before.size {
    disk == new.place.disk
      or disk == parity_disk
      or recovered(result.column_at(new.place), disk) == recovered(before, disk)
  }

  claim if column.is_consistent(before) { column.is_consistent(result.column_at(new.place)) }

  changes = writing.write_byte(start, new).changes
  var array = start.after(changes[0])
  if changes.size > 1 { array.apply(changes[1]) }

  spec after = array.column_at(new.place)
  prove every disk in 0..before.size {
    disk == new.place.disk or disk == parity_disk or after[disk] == before[disk]
  }

  proof new_parity_is_safe(before, after, new, parity_disk, gap)
  array
}

// What a read of one disk's byte gives, or would give after a rebuild.
spec fn recovered(bytes: [u8?], disk: Int) -> u8 { bytes[disk] else column.xor_of(bytes) }

proof fn new_parity_is_safe(before: [u8?], after: [u8?], new: Operand, parity_disk: Int, gap: Int) {
  spec written_disk = new.place.disk

  require after.size == before.size,
    0 <= written_disk < before.size,
    0 <= parity_disk < before.size,
    written_disk != parity_disk
  require every disk, byte in before { disk == gap or byte is not none }
  require every disk in 0..before.size {
    disk == written_disk or disk == parity_disk or after[disk] == before[disk]
  }

  require after[written_disk] == before[written_disk].map(_ => new.value)
  require (after[parity_disk] is none) == (before[parity_disk] is none)
  require if after[parity_disk] is some(parity) {
    writing.is_new_parity(before, new, parity_disk, parity)
  }

  claim recovered(after, written_disk) == new.value
  claim every disk in 0..before.size {
    disk == written_disk or disk == parity_disk or recovered(after, disk) == recovered(before, disk)
  }

  claim if column.is_consistent(before) { column.is_consistent(after) }

  column.two_bytes_differ(before, after, written_disk, parity_disk)
  if before[written_disk] is some(old_byte)
      and before[parity_disk] is some(old_parity)
      and after[parity_disk] is some(parity) {
    prove if parity == old_parity ^ old_byte ^ new.value {
      column.xor_of(after) == column.xor_of(before)
    }
  }
}
