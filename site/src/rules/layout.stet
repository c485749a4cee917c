// Where each byte of the text goes. A stripe is one block from each disk. One of those blocks is
// the stripe's parity, and the others hold text. A mirror is the smallest case: with one block of
// text to a stripe, the parity is simply a copy of it.

// Every layout holds this many bytes of text, in a whole number of stripes.
pub const capacity = 24

pub table Layout | label: Str        | disk_count: Int | block_size: Int | stripe_count: Int {
  mirror         | "Mirror, 2 disks" | 2               | 4               | 6
  parity_3       | "Parity, 3 disks" | 3               | 2               | 6
  parity_4       | "Parity, 4 disks" | 4               | 2               | 4
  parity_5       | "Parity, 5 disks" | 5               | 2               | 3
}

// One byte of one disk. The offset counts from the start of its block.
pub data Place { stripe: Int, offset: Int, disk: Int }

pub fn Place.shares_column(self, other: Place) -> Bool {
  @stripe == other.stripe and @offset == other.offset
}

pub fn Layout.has(self, place: Place) -> Bool {
  0 <= place.stripe < @stripe_count
    and 0 <= place.offset < @block_size
    and 0 <= place.disk < @disk_count
}

// Parity starts on the last disk, and moves one disk to the left with each stripe.
pub fn Layout.parity_disk(self, stripe: Int) -> Int {
  require stripe >= 0
  claim 0 <= result < @disk_count

  if self == :mirror { 1 } else { @disk_count - 1 - stripe % @disk_count }
}

pub fn Layout.is_parity(self, place: Place) -> Bool { place.disk == @parity_disk(place.stripe) }

pub spec fn Layout.holds_text(self, place: Place) -> Bool { @has(place) and not @is_parity(place) }

// Returns the byte of parity that protects a place.
pub fn Layout.parity_for(self, place: Place) -> Place {
  Place { ..place, disk: @parity_disk(place.stripe) }
}

// The text fills each stripe from left to right, and steps over the parity.
pub fn Layout.place_of(self, position: Int) -> Place {
  require 0 <= position < capacity
  claim @has(result) and result.disk != @parity_disk(result.stripe)

  block = position / @block_size
  stripe = block / (@disk_count - 1)
  slot = block % (@disk_count - 1)
  disk = if slot < @parity_disk(stripe) { slot } else { slot + 1 }
  Place { stripe, offset: position % @block_size, disk }
}

// Returns which byte of the text is kept here, or none if this is parity.
pub fn Layout.position_at(self, place: Place) -> Int? {
  require @has(place)
  claim (result is none) == @is_parity(place)
  claim if result is some(position) { 0 <= position < capacity and @place_of(position) == place }

  parity_disk = @parity_disk(place.stripe)
  if place.disk == parity_disk { return none }
  slot = if place.disk < parity_disk { place.disk } else { place.disk - 1 }
  (place.stripe * (@disk_count - 1) + slot) * @block_size + place.offset
}

pub proof fn no_two_bytes_share_a_place(layout: Layout, position: Int) {
  require 0 <= position < capacity
  claim layout.position_at(layout.place_of(position)) == position
}

// Every column holds some text, so what's proved of each position's column is true of them all.
pub spec fn Layout.a_position_in(self, stripe: Int, offset: Int) -> Int {
  require @has(Place { stripe, offset, disk: 0 })
  claim 0 <= result < capacity
    and @place_of(result).shares_column(Place { stripe, offset, disk: 0 })

  // Any disk will do but the one with the parity, which has no position.
  disk = if @parity_disk(stripe) == 0 { 1 } else { 0 }
  @position_at(Place { stripe, offset, disk }) else 0
}
