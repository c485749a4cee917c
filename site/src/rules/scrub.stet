// A scrub reads each column, and rewrites any parity that doesn't match. It can't tell which byte
// is at fault, so it trusts the text. That mends stale parity, but it makes a flipped bit final.
import ./array { Array, Change, after_writes }
import ./column
import ./layout { Place }
import ./work { Operand, Work }

// Whether these changes are the scrub of a whole column: none if it's consistent, and otherwise a
// write of parity that's the exclusive-or of the text beside it.
pub spec fn mends(changes: [Change], array: Array, stripe: Int, offset: Int) -> Bool {
  place = Place { stripe, offset, disk: array.layout.parity_disk(stripe) }
  bytes = array.column_at(place)
  text = bytes[..place.disk] + [none] + bytes[place.disk + 1..]
  not bytes.has(none)
    and if column.is_consistent(bytes) {
      changes.is_empty()
    } else {
      changes == [:write(place, column.xor_of(text))]
    }
}

// Returns none for a column with a gap, which leaves nothing to check the parity against.
pub fn work_for(array: Array, stripe: Int, offset: Int) -> Work? {
  require array.layout.has(Place { stripe, offset, disk: 0 })
  claim (result is none) == array.stripes[stripe].columns[offset].has(none)
  claim if result is some(check) {
    mends(check.changes, array, stripe, offset)
      and check.reads_from(array)
      and every operand in check.operands { not operand.is_new() }
  }

  // The sum is that of the whole column, and ends with the parity that's being checked.
  claim if result is some(check) {
    work.xor_all(check.operands) == column.xor_of(array.stripes[stripe].columns[offset])
      and check.operands.last()?.place
        == Place { stripe, offset, disk: array.layout.parity_disk(stripe) }
  }

  // Only parity is ever rewritten.
  claim if result is some(check) {
    every change in check.changes {
      change is :write(place, _) and place.disk == array.layout.parity_disk(place.stripe)
    }
  }

  place = Place { stripe, offset, disk: array.layout.parity_disk(stripe) }
  bytes = array.column_at(place)
  parity = try bytes[place.disk]
  if bytes.has(none) { return none }

  var text: List<u8?> = copy bytes
  text[place.disk] = none
  proof column.one_byte_differs(bytes, text, place.disk)

  // The parity is read last, so that the sum shows what it should be before the two are compared.
  var operands = work.read_column(text, stripe, offset)
  expected = work.xor_all(operands)
  operands.push(Operand { place, value: parity })
  changes: List<Change> = if parity == expected { [] } else { [:write(place, expected)] }
  Work(:check_parity, operands, changes)
}

// Afterward the column is consistent, and its text is as it was.
pub proof fn leaves_consistent(changes: [Change], array: Array, place: Place) {
  require array.layout.has(place), mends(changes, array, place.stripe, place.offset)

  spec before = array.column_at(place)
  spec after = after_writes(before, place, changes)
  claim column.is_consistent(after)
  claim array.layout.is_parity(place) or after[place.disk] == before[place.disk]

  disk = array.layout.parity_disk(place.stripe)
  if not changes.is_empty() {
    column.one_byte_differs(before[..disk] + [none] + before[disk + 1..], after, disk)
  }
}
