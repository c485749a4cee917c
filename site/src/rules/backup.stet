// The backup. Like the rebuild, it's given only the array, so it copies what the disks hold,
// whether or not that's what was typed.
import ./array { Array, Change }
import ./layout { Place, capacity }
import ./work { Operand, Work }

// A byte for each place for text, padding included. It has no parity.
pub type Tape = List<u8> where it.size == capacity

// The one change that a backup may make when it comes to a place.
pub spec fn change_at(array: Array, place: Place) -> Change {
  match array.recoverable_byte(place) {
    some(byte) => :back_up(place, byte)
    none => :abandon_backup(place.stripe)
  }
}

pub fn work_for(array: Array, position: Int) -> Work {
  require 0 <= position < capacity
  claim result.changes == [change_at(array, array.layout.place_of(position))]

  // Every byte that it uses is read from a disk that's working.
  claim result.reads_from(array) and every operand in result.operands {
    not operand.is_new() and not array.has_failed[operand.place.disk]
  }

  place = array.layout.place_of(position)
  if array.byte(place) is some(value) {
    return Work(:back_up, [Operand { place, value }], [:back_up(place, value)])
  }

  if array.missing_disks(place.stripe).size > 1 {
    return Work(:abandon_backup, [], [:abandon_backup(place.stripe)])
  }

  operands = work.read_column(array.column_at(place), place.stripe, place.offset)
  value = work.xor_all(operands)
  Work(:back_up, operands, [:back_up(place, value)])
}
