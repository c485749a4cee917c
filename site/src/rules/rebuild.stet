// The rebuild. All that it's given is the array, in which a missing byte has no value, so it can
// only work from what survives. It keeps no notes either: each piece of work is chosen by looking
// at the disks afresh, which is why a rebuild can be interrupted or damaged at any point.
import ./array { Array, Change }
import ./layout { Place }
import ./work { Work }

// Whether a change is one that a rebuild may make to this array.
pub spec fn is_sound(array: Array, change: Change) -> Bool {
  array.allows(change) and change.is_repair()
}

pub spec fn is_over(array: Array) -> Bool {
  not array.has_failed.has(true) and array.stripes.all(it => it.is_lost or it.is_whole())
}

// Returns the next piece of work, or none once the rebuild is over.
pub fn next_work(array: Array) -> Work? {
  claim never panics except ["deep recursion"]
  claim (result is none) == is_over(array)
  claim if result is some(next) { next.changes.size == 1 and is_sound(array, next.changes[0]) }

  // Every byte that it uses is read from a disk that's working.
  claim if result is some(next) {
    next.reads_from(array) and every operand in next.operands {
      not operand.is_new() and not array.has_failed[operand.place.disk]
    }
  }

  if array.has_failed.find(true) is some(disk) { return Work(:replace, [], [:replace(disk)]) }

  stripe = try array.stripes.find_where(stripe => not stripe.is_lost and not stripe.is_whole())
  missing = array.missing_disks(stripe)
  if missing.size > 1 { return Work(:report_lost, [], [:report_lost(stripe)]) }

  recalculate_byte(array, stripe, missing[0])
}

// The first byte that a block lacks is the exclusive-or of the bytes beside it.
fn recalculate_byte(array: Array, stripe: Int, disk: Int) -> Work {
  columns = array.stripes[stripe].columns
  offset = columns.find_where(bytes => bytes[disk] is none) else panic("the block is missing")
  operands = work.read_column(columns[offset], stripe, offset)
  refill = Change.refill(Place { stripe, offset, disk }, work.xor_all(operands))
  Work(:rebuild, operands, [refill])
}
