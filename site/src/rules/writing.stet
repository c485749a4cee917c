// Writing text. The data always reaches its disk a step before the parity does, and a power cut
// between the two leaves the parity stale. That gap is known as the write hole.
import ./array { Array, Change }
import ./column
import ./layout { Layout, Place }
import ./work { Operand, Work }

// A byte of the text, and the place that it's bound for.
pub type NewByte = Operand where it.is_new

pub type Request = whole_column(List<NewByte>) | one_byte(NewByte)

// A request is for text, and one for a whole column has a byte for each disk but the parity's.
pub spec fn Request.fits(self, layout: Layout) -> Bool {
  match self {
    :one_byte(byte) => layout.holds_text(byte.place)
    :whole_column(bytes) => bytes.size == layout.disk_count - 1 and every slot, byte in bytes {
      layout.holds_text(byte.place)
        and byte.place.shares_column(bytes[0].place)
        and byte.place.disk
          == if slot < layout.parity_disk(byte.place.stripe) { slot } else { slot + 1 }
    }
  }
}

pub spec fn Request.new_bytes(self) -> [NewByte] {
  match self {
    :whole_column(bytes) => bytes
    :one_byte(byte) => [byte]
  }
}

pub spec fn Request.writes_to(self, place: Place) -> Bool {
  any byte in @new_bytes() { byte.place == place }
}

// Returns the requests that put `text` on the disks, given the positions that need writing. Past
// the end of the text, those positions are cleared to zero.
pub fn requests(layout: Layout, text: [u8], positions: [Int]) -> List<Request> {
  var found = List<Request>()
  for stripe in 0..layout.stripe_count {
    for offset in 0..layout.block_size {
      held = positions_in_column(layout, stripe, offset)
      due = held.filter(position => positions.has(position))
      if due.is_empty() { continue }

      if held.all(position => due.has(position) or position >= text.size) {
        found.push(:whole_column(held.map(position => new_byte(layout, text, position))))
      } else {
        for position in due { found.push(:one_byte(new_byte(layout, text, position))) }
      }
    }
  }

  found
}

fn positions_in_column(layout: Layout, stripe: Int, offset: Int) -> List<Int> {
  List
    .filled_by(layout.disk_count, disk => Place { stripe, offset, disk })
    .filter_map(place => layout.position_at(place))
}

fn new_byte(layout: Layout, text: [u8], position: Int) -> NewByte {
  Operand { place: layout.place_of(position), value: text.get(position) else 0, is_new: true }
}

// Whether these changes carry out a request: the new bytes first, and then any parity.
pub spec fn carries_out(changes: [Change], request: Request, array: Array) -> Bool {
  match request {
    :whole_column(bytes) => changes.size == bytes.size + 1
      and (every slot, byte in bytes { changes[slot] == :write(byte.place, byte.value) })
      and changes[bytes.size]
        == :write(array.layout.parity_for(bytes[0].place), work.xor_all(bytes))
    :one_byte(new) => carries_out_one(changes, new, array)
  }
}

spec fn carries_out_one(changes: [Change], new: Operand, array: Array) -> Bool {
  (bytes, parity_place) = (array.column_at(new.place), array.layout.parity_for(new.place))
  1 <= changes.size <= 2
    and changes[0] == :write(new.place, new.value)
    and if changes.size == 2 {
      changes[1] is :write(place, parity)
        and place == parity_place
        and is_new_parity(bytes, new, place.disk, parity)
    } else {
      bytes[parity_place.disk] is none
        or (bytes[new.place.disk] is none and column.has_other_gap(bytes, new.place.disk))
    }
}

pub fn work_for(array: Array, request: Request) -> Work {
  claim if request.fits(array.layout) { carries_out(result.changes, request, array) }

  match request {
    :whole_column(bytes) => write_column(array.layout, bytes)
    :one_byte(byte) => write_byte(array, byte)
  }
}

// When every byte of a column is new, the parity can be worked out without reading anything.
fn write_column(layout: Layout, bytes: [NewByte]) -> Work {
  var changes = bytes.map(byte => Change.write(byte.place, byte.value))
  changes.push(:write(layout.parity_for(bytes[0].place), work.xor_all(bytes)))
  Work(:write_column, bytes, changes)
}

// Whether `parity` is the old parity with the old byte swapped for the new one, or else has been
// worked out afresh from a column that has no other gap.
pub spec fn is_new_parity(bytes: [u8?], new: Operand, parity_disk: Int, parity: u8) -> Bool {
  patched = (bytes[parity_disk] else 0) ^ (bytes[new.place.disk] else 0) ^ new.value
  has_no_other_gap = every disk, byte in bytes { disk == new.place.disk or byte is not none }
  (bytes[new.place.disk] is not none and parity == patched)
    or (has_no_other_gap and parity == patched ^ column.xor_of(bytes))
}

pub fn write_byte(array: Array, new: NewByte) -> Work {
  require array.layout.has(new.place), new.place != array.layout.parity_for(new.place)
  claim carries_out_one(result.changes, new, array)

  if patch_parity(array, new) is some(patch) { return patch }
  if recalculate_parity(array, new) is some(recalculation) { return recalculation }
  Work(:write_unprotected, [new], [:write(new.place, new.value)])
}

// The usual way is to take the old byte out of the parity, and put the new one in. A mirror has no
// use for that, since it can just write the byte twice.
fn patch_parity(array: Array, new: NewByte) -> Work? {
  if array.layout == :mirror { return none }

  parity_place = array.layout.parity_for(new.place)
  old_byte = Operand { place: new.place, value: try array.byte(new.place) }
  old_parity = Operand { place: parity_place, value: try array.byte(parity_place) }
  parity = old_byte.value ^ new.value ^ old_parity.value
  changes: List<Change> = [:write(new.place, new.value), :write(parity_place, parity)]
  Work(:patch_parity, [old_byte, new, old_parity], changes)
}

// Without the old byte, the parity can be worked out afresh if the rest of the column is there.
fn recalculate_parity(array: Array, new: NewByte) -> Work? {
  require array.layout.has(new.place), new.place != array.layout.parity_for(new.place)
  spec bytes = array.column_at(new.place)
  spec parity_at = array.layout.parity_for(new.place)
  claim (result is none) == any disk, byte in bytes { byte is none and disk != new.place.disk }
  claim if result is some(found) {
    found.changes == [
      :write(new.place, new.value),
      :write(
        parity_at,
        column.xor_of(bytes)
          ^ (bytes[new.place.disk] else 0)
          ^ (bytes[parity_at.disk] else 0)
          ^ new.value,
      ),
    ]
  }

  (place, parity_place) = (new.place, array.layout.parity_for(new.place))
  var rest: List<u8?> = copy array.column_at(place)
  for disk, byte in rest {
    if byte is none and disk != place.disk { return none }
  }

  rest[place.disk] = none
  rest[parity_place.disk] = none
  proof column.two_bytes_differ(array.column_at(place), rest, place.disk, parity_place.disk)
  var operands = work.read_column(rest, place.stripe, place.offset)
  parity = work.xor_all(operands) ^ new.value
  operands.push(new)
  Work(:recalculate_parity, operands, [:write(place, new.value), :write(parity_place, parity)])
}
