// The disks, what can be done to them, and what can go wrong with them.
import ./column
import ./layout { Layout, Place }

// A byte is at `columns[offset][disk]`, so a block is one disk's byte from every column.
pub data Stripe { columns: List<List<u8?>>, is_lost: Bool = false }

// A block is missing if any of it can't be read, which includes one that's only half rebuilt.
pub fn Stripe.is_missing(self, disk: Int) -> Bool {
  require every bytes in @columns { 0 <= disk < bytes.size }
  claim never panics
  claim result == any bytes in @columns { bytes[disk] is none }

  @columns.any(bytes => bytes[disk] is none)
}

spec fn Stripe.misses_two_of(self, disk_count: Int) -> Bool {
  any a in 0..disk_count {
    any b in 0..a { @is_missing(a) and @is_missing(b) }
  }
}

pub fn Stripe.is_whole(self) -> Bool { @columns.all(bytes => bytes.all(byte => byte is not none)) }

pub fn Stripe.is_consistent(self) -> Bool { @columns.all(bytes => column.is_consistent(bytes)) }

// What the controller can do to the disks. The last two are a backup's, and leave them as they are.
pub type Change =
  | write(Place, u8)
  | refill(Place, u8)
  | replace(disk: Int)
  | report_lost(stripe: Int)
  | wipe
  | back_up(Place, u8)
  | abandon_backup(stripe: Int)

pub spec fn Change.is_repair(self) -> Bool { self is :refill(_, _) | :replace(_) | :report_lost(_) }

// What's left of the column at `at`, once these writes have been applied to it in turn.
pub spec fn after_writes(bytes: [u8?], at: Place, changes: [Change]) -> [u8?] {
  claim result.size == bytes.size
  claim every disk, byte in bytes {
    place = Place { ..at, disk }
    is_written = any change in changes { change is :write(to, _) and to == place }
    if byte is not none and is_written {
      result[disk] is some(value) and changes.has(:write(place, value))
    } else {
      result[disk] == byte
    }
  }

  decreases changes.size

  first = changes.first() else return bytes
  after_writes(after_write(bytes, at, first), at, changes[1..])
}

pub spec fn after_write(bytes: [u8?], at: Place, change: Change) -> [u8?] {
  :write(place, value) = change else return bytes
  if not place.shares_column(at) or not 0 <= place.disk < bytes.size { return bytes }
  bytes[..place.disk] + [bytes[place.disk].map(_ => value)] + bytes[place.disk + 1..]
}

// What can go wrong. The controller notices the first two, but a flipped bit still reads as data.
pub type Fault = fail_disk(Int) | spoil_block(stripe: Int, disk: Int) | flip_bit(Place)

// This bit turns most letters into other letters, so the damage is easy to overlook.
const flipped_bit: u8 = 0b10

pub type Array {
  pub readonly layout: Layout,
  pub readonly stripes: List<Stripe>,
  pub readonly has_failed: List<Bool>,
}
  claim @stripes.size == @layout.stripe_count and @has_failed.size == @layout.disk_count
  claim every stripe in @stripes {
    stripe.columns.size == @layout.block_size
      and every bytes in stripe.columns { bytes.size == @layout.disk_count }
  }
  // A failed disk holds nothing, so no code could take a byte from it.
  claim every stripe in @stripes {
    every bytes in stripe.columns {
      every disk, has_failed in @has_failed {
        if has_failed { bytes[disk] is none }
      }
    }
  }
  // A stripe is called lost only for as long as it's missing two blocks.
  claim every stripe in @stripes {
    if stripe.is_lost { stripe.misses_two_of(@layout.disk_count) }
  }

// New disks hold zeros, whose parity is zero too.
pub fn Array.new(layout: Layout) -> Array {
  claim result.layout == layout and result.is_blank()

  zeros: List<u8?> = List.filled(layout.disk_count, some(u8(0)))
  stripe = Stripe { columns: List.filled(layout.block_size, zeros) }
  Array {
    layout,
    stripes: List.filled(layout.stripe_count, stripe),
    has_failed: List.filled(layout.disk_count, false),
  }
}

pub spec fn Array.is_blank(self) -> Bool {
  not @has_failed.has(true) and every stripe in @stripes {
    not stripe.is_lost and every bytes in stripe.columns {
      every byte in bytes { byte == 0 }
    }
  }
}

pub fn Array.byte(self, place: Place) -> u8? {
  require @layout.has(place)

  @stripes[place.stripe].columns[place.offset][place.disk]
}

pub fn Array.column_at(self, place: Place) -> [u8?] { @stripes[place.stripe].columns[place.offset] }

// Whether any stripe that can be checked disagrees with its parity.
pub fn Array.has_mismatch(self) -> Bool {
  @stripes.any(stripe => stripe.is_whole() and not stripe.is_consistent())
}

pub spec fn Array.misses_two_blocks(self, stripe: Int) -> Bool {
  @stripes[stripe].misses_two_of(@layout.disk_count)
}

pub fn Array.missing_disks(self, stripe: Int) -> List<Int> {
  claim every disk in result {
    0 <= disk < @layout.disk_count and @stripes[stripe].is_missing(disk)
  }

  claim every disk in 0..@layout.disk_count {
    if @stripes[stripe].is_missing(disk) { result.has(disk) }
  }

  claim (result.size > 1) == @misses_two_blocks(stripe)

  var disks = List<Int>()
  for disk in 0..@layout.disk_count {
    if @stripes[stripe].is_missing(disk) { disks.push(disk) }
  }

  disks
}

// A gap may be filled only with the exclusive-or of its column, and only in a stripe that's missing
// no other block. Only a stripe that's missing two may be reported lost. A backup is held to the
// same rules for a byte that it can't read.
pub spec fn Array.allows(self, change: Change) -> Bool {
  match change {
    :write(place, _) => @layout.has(place)
    :wipe => true
    :replace(disk) => 0 <= disk < @has_failed.size and @has_failed[disk]
    :report_lost(stripe) =>
      0 <= stripe < @stripes.size and not @stripes[stripe].is_lost and @misses_two_blocks(stripe)
    :refill(place, value) => @layout.has(place)
      and @byte(place) is none
      and not @has_failed[place.disk]
      and not @stripes[place.stripe].is_lost
      and not @misses_two_blocks(place.stripe)
      and value == column.xor_of(@stripes[place.stripe].columns[place.offset])
    :back_up(place, value) => @layout.has(place) and @recoverable_byte(place) == value
    :abandon_backup(stripe) => 0 <= stripe < @stripes.size and @misses_two_blocks(stripe)
  }
}

// What the surviving disks give for a place, or none if that could only be guessed.
pub spec fn Array.recoverable_byte(self, place: Place) -> u8? {
  if @byte(place) is some(byte) { return byte }
  if @misses_two_blocks(place.stripe) { none } else { column.xor_of(@column_at(place)) }
}

// Whether `after` is this array with that change made to it, and no other.
pub spec fn Array.becomes(self, after: Array, change: Change) -> Bool {
  if change == :wipe { return after.layout == @layout and after.is_blank() }

  after.layout == @layout
    and (every disk, has_failed in @has_failed {
      after.has_failed[disk] == (has_failed and change != :replace(disk))
    })
    and every stripe, before in @stripes {
      after.stripes[stripe].is_lost == (before.is_lost or change == :report_lost(stripe))
        and every offset, bytes in before.columns {
          every disk, byte in bytes {
            place = Place { stripe, offset, disk }
            after.byte(place) == match change {
              :write(to, value) if to == place and byte is not none => value
              :refill(to, value) if to == place and not @has_failed[disk] => value
              else => byte
            }
          }
        }
    }
}

// Every change that a rebuild makes lowers this, which is why a rebuild ends.
pub spec fn Array.repairs_left(self) -> Int {
  claim result >= 0

  @has_failed.count(it => it) + @stripes.sum(repairs_left_in)
}

spec fn repairs_left_in(stripe: Stripe) -> Int {
  claim result >= 0

  stripe.columns.sum(bytes => bytes.count(byte => byte is none))
    + if stripe.is_lost { 0 } else { 1 }
}

// A byte that's missing takes no ordinary write, and only a rebuild can refill it. If a write
// could fill it in, a stripe that's beyond repair might look repairable again.
pub fn Array.apply(edit self, change: Change) {
  proved require @allows(change)
  claim (old self).becomes(self, change)
  claim if change is :back_up(_, _) | :abandon_backup(_) { identical(self, old self) }
  claim if change.is_repair() { @repairs_left() < (old self).repairs_left() }

  match change {
    :write(place, value) => if @byte(place) is not none { @set(place, value) }
    :refill(place, value) => if not @has_failed[place.disk] { @set(place, value) }
    :replace(disk) => @has_failed[disk] = false
    :report_lost(stripe) => @stripes[stripe].is_lost = true
    :wipe => self = Array(@layout)
    :back_up(_, _) | :abandon_backup(_) => {}
  }
}

// Returns whether the fault names a part of this array that's still there to be damaged.
pub fn Array.can_suffer(self, fault: Fault) -> Bool {
  match fault {
    :fail_disk(disk) => 0 <= disk < @layout.disk_count and not @has_failed[disk]
    :spoil_block(stripe, disk) => @layout.has(Place { stripe, offset: 0, disk })
      and @stripes[stripe].columns.any(bytes => bytes[disk] is not none)
    :flip_bit(place) => @layout.has(place) and @byte(place) is not none
  }
}

// Whether `after` is this array with that damage done to it, and no other.
pub spec fn Array.is_damaged_to(self, after: Array, fault: Fault) -> Bool {
  after.layout == @layout
    and (every disk, has_failed in @has_failed {
      after.has_failed[disk] == (has_failed or fault == :fail_disk(disk))
    })
    and every stripe, before in @stripes {
      after.stripes[stripe].is_lost == before.is_lost and every offset, bytes in before.columns {
        every disk, byte in bytes {
          place = Place { stripe, offset, disk }
          is_erased = fault == :fail_disk(disk) or fault == :spoil_block(stripe, disk)
          after.byte(place)
            == if is_erased {
              none
            } else if fault == :flip_bit(place) {
              byte.map(it => it ^ flipped_bit)
            } else {
              byte
            }
        }
      }
    }
}

pub fn Array.suffer(edit self, fault: Fault) {
  proved require @can_suffer(fault)
  claim (old self).is_damaged_to(self, fault)

  match fault {
    :fail_disk(disk) => {
      for stripe in 0..@stripes.size {
        invariant every at, before in old @stripes {
          @stripes[at].is_lost == before.is_lost and every offset, bytes in before.columns {
            every other, byte in bytes {
              @stripes[at].columns[offset][other]
                == if at < stripe and other == disk { none } else { byte }
            }
          }
        }

        @erase_block(stripe, disk)
      }

      @has_failed[disk] = true
    }
    :spoil_block(stripe, disk) => @erase_block(stripe, disk)
    :flip_bit(place) => @set(place, @byte(place).map(byte => byte ^ flipped_bit))
  }
}

fn Array.erase_block(edit self, stripe: Int, disk: Int) {
  claim (old self).is_damaged_to(self, :spoil_block(stripe, disk))

  for edit bytes in @stripes[stripe].columns { bytes[disk] = none }
}

fn Array.set(edit self, place: Place, byte: u8?) {
  proved require byte is none or not @has_failed[place.disk]
  proved require @byte(place) is not none or not @stripes[place.stripe].is_lost

  @stripes[place.stripe].columns[place.offset][place.disk] = byte
}
