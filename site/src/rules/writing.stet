// Writing the text, or the tape. The data always reaches its disk a step before the parity does,
// and a power cut between the two leaves the parity stale. That gap is known as the write hole.
import ./array { Array, Change }
import ./column
import ./layout { Layout, Place, capacity, no_two_bytes_share_a_place }
import ./work { Operand, Source, Work }

// Each operand is a new byte and the place that it's bound for.
pub type Request = whole_column(List<Operand>) | one_byte(Operand)

// A request is for text, and one for a whole column has a byte for each disk but the parity's.
pub spec fn Request.fits(self, layout: Layout) -> Bool {
  match self {
    :one_byte(byte) => byte.is_new() and layout.holds_text(byte.place)
    :whole_column(bytes) => bytes.size == layout.disk_count - 1 and every slot, byte in bytes {
      byte.is_new()
        and byte.source == bytes[0].source
        and layout.holds_text(byte.place)
        and byte.place.shares_column(bytes[0].place)
        and byte.place.disk
          == if slot < layout.parity_disk(byte.place.stripe) { slot } else { slot + 1 }
    }
  }
}

pub fn Request.source(self) -> Source? {
  match self {
    :whole_column(bytes) => bytes.first()?.source
    :one_byte(byte) => byte.source
  }
}

pub spec fn Request.new_bytes(self) -> [Operand] {
  match self {
    :whole_column(bytes) => bytes
    :one_byte(byte) => [byte]
  }
}

pub spec fn Request.writes_to(self, place: Place) -> Bool {
  any byte in @new_bytes() { byte.place == place }
}

// Each of its bytes is the text's own for that place, and either needs writing or is padding.
pub spec fn is_called_for(request: Request, layout: Layout, text: [u8], positions: [Int]) -> Bool {
  every byte in request.new_bytes() {
    layout.has(byte.place)
      and layout.position_at(byte.place) is some(position)
      and byte.value == (text.get(position) else 0)
      and (positions.has(position) or position >= text.size)
  }
}

// Returns the requests that put `text` on the disks, given the positions that need writing. Past
// the end of the text, those positions are cleared to zero.
pub fn requests(layout: Layout, source: Source, text: [u8], positions: [Int]) -> List<Request> {
  claim every request in result {
    request.fits(layout)
      and request.source() == source
      and is_called_for(request, layout, text, positions)
  }

  claim every position in 0..capacity {
    if positions.has(position) {
      any request in result { request.writes_to(layout.place_of(position)) }
    }
  }

  var found = List<Request>()
  for stripe in 0..layout.stripe_count {
    invariant covers(found, layout, positions, stripe, 0)

    for offset in 0..layout.block_size {
      found.append(requests_for_column(layout, source, text, positions, stripe, offset))
    }
  }

  found
}

// Whether there's a request for each of the positions that come before this column.
spec fn covers(
  found: [Request],
  layout: Layout,
  positions: [Int],
  stripe: Int,
  offset: Int,
) -> Bool {
  every position in 0..capacity {
    place = layout.place_of(position)
    if positions.has(position)
        and (place.stripe < stripe or (place.stripe == stripe and place.offset < offset)) {
      any request in found { request.writes_to(place) }
    }
  }
}

fn requests_for_column(
  layout: Layout,
  source: Source,
  text: [u8],
  positions: [Int],
  stripe: Int,
  offset: Int,
) -> List<Request> {
  require layout.has(Place { stripe, offset, disk: 0 })
  claim every request in result {
    request.fits(layout)
      and request.source() == source
      and is_called_for(request, layout, text, positions)
  }

  claim every position in 0..capacity {
    place = layout.place_of(position)
    if positions.has(position) and place.stripe == stripe and place.offset == offset {
      any request in result { request.writes_to(place) }
    }
  }

  held = positions_in_column(layout, stripe, offset)
  prove every position in held { layout.position_at(layout.place_of(position)) == position } by {
    no_two_bytes_share_a_place(layout, position)
  }

  due = held.filter(position => positions.has(position))
  if due.is_empty() { return [] }

  if held.all(position => due.has(position) or position >= text.size) {
    [:whole_column(held.map(position => new_byte(layout, source, text, position)))]
  } else {
    singles = due.map(position => Request.one_byte(new_byte(layout, source, text, position)))
    prove every at, position in due { singles[at].writes_to(layout.place_of(position)) }
    prove every position in due {
      any request in singles { request.writes_to(layout.place_of(position)) }
    }

    prove every position in held {
      if positions.has(position) { due.has(position) }
    }

    singles
  }
}

fn positions_in_column(layout: Layout, stripe: Int, offset: Int) -> List<Int> {
  require layout.has(Place { stripe, offset, disk: 0 })
  claim result.size == layout.disk_count - 1
  claim every slot, position in result {
    disk = if slot < layout.parity_disk(stripe) { slot } else { slot + 1 }
    0 <= position < capacity and layout.place_of(position) == Place { stripe, offset, disk }
  }

  claim every position in 0..capacity {
    place = layout.place_of(position)
    if place.stripe == stripe and place.offset == offset { result.has(position) }
  }

  var held = List<Int>()
  for disk in 0..layout.disk_count {
    invariant held.size == if disk <= layout.parity_disk(stripe) { disk } else { disk - 1 }

    if layout.position_at(Place { stripe, offset, disk }) is some(position) { held.push(position) }
  }

  held
}

fn new_byte(layout: Layout, source: Source, text: [u8], position: Int) -> Operand {
  require 0 <= position < capacity

  Operand { place: layout.place_of(position), value: text.get(position) else 0, source }
}

// Whether these changes carry out a request: the new bytes first, and then any parity.
pub spec fn carries_out(changes: [Change], request: Request, array: Array) -> Bool {
  match request {
    :whole_column(bytes) => changes.size == bytes.size + 1
      and (every slot, byte in bytes { changes[slot] == :write(byte.place, byte.value) })
      and changes[bytes.size]
        == :write(array.layout.parity_for(bytes[0].place), work.xor_all(bytes))
    :one_byte(new) => carries_out_one(changes, new, array)
  }
}

spec fn carries_out_one(changes: [Change], new: Operand, array: Array) -> Bool {
  (bytes, parity_place) = (array.column_at(new.place), array.layout.parity_for(new.place))
  1 <= changes.size <= 2
    and changes[0] == :write(new.place, new.value)
    and if changes.size == 2 {
      changes[1] is :write(place, parity)
        and place == parity_place
        and is_new_parity(bytes, new, place.disk, parity)
    } else {
      bytes[parity_place.disk] is none
        or (bytes[new.place.disk] is none and column.has_other_gap(bytes, new.place.disk))
    }
}

// Whether the work's new bytes are just those of the request.
pub spec fn is_made_of(planned: Work, request: Request) -> Bool {
  (every byte in request.new_bytes() { planned.operands.has(byte) })
    and every operand in planned.operands {
      not operand.is_new() or request.new_bytes().has(operand)
    }
}

pub fn work_for(array: Array, request: Request) -> Work {
  proved require request.fits(array.layout)
  claim carries_out(result.changes, request, array) and result.reads_from(array)
  claim is_made_of(result, request)

  match request {
    :whole_column(bytes) => write_column(array.layout, bytes)
    :one_byte(byte) => write_byte(array, byte)
  }
}

// When every byte of a column is new, the parity can be worked out without reading anything.
fn write_column(layout: Layout, bytes: [Operand]) -> Work {
  proved require every byte in bytes { byte.is_new() }

  var changes = bytes.map(byte => Change.write(byte.place, byte.value))
  changes.push(:write(layout.parity_for(bytes[0].place), work.xor_all(bytes)))
  Work(:write_column, bytes, changes)
}

// Whether `parity` is the old parity with the old byte swapped for the new one, or else has been
// worked out afresh from a column that has no other gap.
pub spec fn is_new_parity(bytes: [u8?], new: Operand, parity_disk: Int, parity: u8) -> Bool {
  patched = (bytes[parity_disk] else 0) ^ (bytes[new.place.disk] else 0) ^ new.value
  has_no_other_gap = every disk, byte in bytes { disk == new.place.disk or byte is not none }
  (bytes[new.place.disk] is not none and parity == patched)
    or (has_no_other_gap and parity == patched ^ column.xor_of(bytes))
}

pub fn write_byte(array: Array, new: Operand) -> Work {
  proved require new.is_new()
  require array.layout.has(new.place), new.place != array.layout.parity_for(new.place)
  claim carries_out_one(result.changes, new, array) and result.reads_from(array)
  claim is_made_of(result, :one_byte(new))

  if patch_parity(array, new) is some(patch) { return patch }
  if recalculate_parity(array, new) is some(recalculation) { return recalculation }
  Work(:write_unprotected, [new], [:write(new.place, new.value)])
}

// The usual way is to take the old byte out of the parity, and put the new one in. A mirror has no
// use for that, since it can just write the byte twice.
fn patch_parity(array: Array, new: Operand) -> Work? {
  proved require new.is_new()

  if array.layout == :mirror { return none }

  parity_place = array.layout.parity_for(new.place)
  old_byte = Operand { place: new.place, value: try array.byte(new.place) }
  old_parity = Operand { place: parity_place, value: try array.byte(parity_place) }
  parity = old_byte.value ^ new.value ^ old_parity.value
  changes: List<Change> = [:write(new.place, new.value), :write(parity_place, parity)]
  Work(:patch_parity, [old_byte, new, old_parity], changes)
}

// Without the old byte, the parity can be worked out afresh if the rest of the column is there.
fn recalculate_parity(array: Array, new: Operand) -> Work? {
  proved require new.is_new()
  require array.layout.has(new.place), new.place != array.layout.parity_for(new.place)
  spec bytes = array.column_at(new.place)
  spec parity_at = array.layout.parity_for(new.place)
  claim (result is none) == any disk, byte in bytes { byte is none and disk != new.place.disk }
  claim if result is some(found) {
    found.reads_from(array) and is_made_of(found, :one_byte(new))
  }

  claim if result is some(found) {
    found.changes == [
      :write(new.place, new.value),
      :write(
        parity_at,
        column.xor_of(bytes)
          ^ (bytes[new.place.disk] else 0)
          ^ (bytes[parity_at.disk] else 0)
          ^ new.value,
      ),
    ]
  }

  (place, parity_place) = (new.place, array.layout.parity_for(new.place))
  var rest: List<u8?> = copy array.column_at(place)
  for disk, byte in rest {
    if byte is none and disk != place.disk { return none }
  }

  rest[place.disk] = none
  rest[parity_place.disk] = none
  proof column.two_bytes_differ(array.column_at(place), rest, place.disk, parity_place.disk)
  var operands = work.read_column(rest, place.stripe, place.offset)
  parity = work.xor_all(operands) ^ new.value
  operands.push(new)
  Work(:recalculate_parity, operands, [:write(place, new.value), :write(parity_place, parity)])
}
