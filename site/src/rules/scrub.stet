// A scrub reads each column, and rewrites any parity that doesn't match. It can't tell which byte
// is at fault, so it trusts the text. That mends stale parity, but it makes a flipped bit final.
import ./array { Array, Change }
import ./layout { Place }
import ./work { Work }

// Returns none for a column with a gap, which leaves nothing to check the parity against.
pub fn work_for(array: Array, stripe: Int, offset: Int) -> Work? {
  // Only parity is ever rewritten.
  claim if result is some(check) {
    every change in check.changes {
      change is :write(place, _) and place.disk == array.layout.parity_disk(place.stripe)
    }
  }

  place = Place { stripe, offset, disk: array.layout.parity_disk(stripe) }
  bytes = array.column_at(place)
  parity = try bytes[place.disk]
  if bytes.has(none) { return none }

  operands = work.read_column(bytes, stripe, offset)
  difference = work.xor_all(operands)
  changes: List<Change> = if difference == 0 { [] } else { [:write(place, parity ^ difference)] }
  Work(:check_parity, operands, changes)
}
