// What a whole rebuild achieves. `Timeline.give` claims that the page's own is one of these.
import ./array { Array, Change, Stripe }
import ./column
import ./layout { Place }
import ./rebuild

// Whether `end` is what a rebuild that began at `start` has left, once it's over.
pub spec fn is_rebuild_of(start: Array, end: Array) -> Bool {
  is_under_way(start, end) and rebuild.is_over(end)
}

pub spec fn is_under_way(start: Array, now: Array) -> Bool {
  now.layout == start.layout
    and every stripe in 0..start.stripes.size { is_on_course(start, now, stripe) }
}

// A stripe with consistent parity and one missing block is rebuilt byte for byte, whatever state
// the other stripes are in.
pub proof fn one_missing_block_is_rebuilt(
  original: Stripe,
  array: Array,
  end: Array,
  stripe: Int,
  disk: Int,
) {
  require is_rebuild_of(array, end)
  require 0 <= stripe < array.stripes.size, 0 <= disk < array.layout.disk_count
  require original.is_consistent()
  require lacks_only(array.stripes[stripe], original, disk)
  claim end.stripes[stripe].columns == original.columns
  claim not end.stripes[stripe].is_lost

  damaged = array.stripes[stripe]
  prove is_repairable(array, stripe)
  prove every offset, bytes in original.columns {
    end.stripes[stripe].columns[offset] == bytes
  } by {
    column.one_byte_differs(bytes, damaged.columns[offset], disk)
  }
}

// A stripe that's missing two blocks is reported lost, and not a byte of it is guessed.
pub proof fn two_missing_blocks_are_reported(array: Array, end: Array, stripe: Int) {
  require is_rebuild_of(array, end)
  require 0 <= stripe < array.stripes.size, array.misses_two_blocks(stripe)
  claim end.stripes[stripe].is_lost
  claim end.stripes[stripe].columns == array.stripes[stripe].columns
}

// However bad the damage or the parity, a rebuild never changes a byte that survived.
pub proof fn survivors_are_left_alone(array: Array, end: Array, place: Place) {
  require is_under_way(array, end), array.layout.has(place)
  claim if array.byte(place) is some(byte) { end.byte(place) == byte }
}

// A rebuild with no controller, which makes each change at once. Tests compare the page's with it.
pub fn rebuilt(start: Array) -> Array {
  claim terminates
  claim never panics except ["deep recursion"]
  claim is_rebuild_of(start, result)

  var array = start
  while rebuild.next_work(array) is some(work) {
    decreases array.repairs_left()

    spec now = array
    array.apply(work.changes[0])
    proof stays_under_way(start, now, array, work.changes[0])
  }

  array
}

pub proof fn stays_under_way(start: Array, now: Array, next: Array, change: Change) {
  require is_under_way(start, now), rebuild.is_sound(now, change), now.becomes(next, change)
  claim is_under_way(start, next)

  prove every stripe in 0..start.stripes.size { is_on_course(start, next, stripe) } by {
    stays_on_course(start, now, next, change, stripe)
  }
}

// The two are the same, except that some or all of one disk's block is missing from `damaged`.
spec fn lacks_only(damaged: Stripe, original: Stripe, disk: Int) -> Bool {
  damaged.columns.size == original.columns.size and every offset, bytes in damaged.columns {
    bytes.size == original.columns[offset].size and every other, byte in bytes {
      byte == original.columns[offset][other] or (other == disk and byte is none)
    }
  }
}

spec fn is_repairable(array: Array, stripe: Int) -> Bool {
  not array.stripes[stripe].is_lost and not array.misses_two_blocks(stripe)
}

// Each byte is as it was, unless it was missing and is now the exclusive-or of the others.
spec fn is_partly_filled(before: [u8?], after: [u8?]) -> Bool {
  after.size == before.size and every disk, byte in before {
    after[disk] == byte or (byte is none and after[disk] == column.xor_of(before))
  }
}

// What holds of a stripe at every moment of a rebuild that began at `start`.
spec fn is_on_course(start: Array, now: Array, stripe: Int) -> Bool {
  (before, after) = (start.stripes[stripe], now.stripes[stripe])
  if is_repairable(start, stripe) {
    not after.is_lost
      and every offset, bytes in before.columns { is_partly_filled(bytes, after.columns[offset]) }
  } else {
    after.columns == before.columns and if before.is_lost { after.is_lost }
  }
}

proof fn stays_on_course(start: Array, now: Array, next: Array, change: Change, stripe: Int) {
  require start.layout == now.layout, 0 <= stripe < start.stripes.size
  require is_on_course(start, now, stripe), rebuild.is_sound(now, change), now.becomes(next, change)
  claim is_on_course(start, next, stripe)

  prove every disk in 0..now.layout.disk_count {
    if now.stripes[stripe].is_missing(disk) { start.stripes[stripe].is_missing(disk) }
  }

  prove now.misses_two_blocks(stripe) == start.misses_two_blocks(stripe)
    or start.stripes[stripe].is_lost

  if change is :refill(place, _) and place.stripe == stripe {
    prove is_repairable(start, stripe) and start.stripes[stripe].is_missing(place.disk)
    prove every disk, byte in start.column_at(place) { now.column_at(place)[disk] == byte }
  }
}
