// A column is the bytes at one offset of a stripe, one from each disk. It's the unit that parity
// protects: the exclusive-or of a whole column is zero, so any one byte is the exclusive-or of the
// rest. A byte that can't be read is none, and nothing remembers what it was.

// The exclusive-or of the bytes that can be read.
pub fn xor_of(column: [u8?]) -> u8 {
  decreases column.size

  last = column.last() else return 0
  xor_of(column[..column.size - 1]) ^ (last else 0)
}

pub fn is_consistent(column: [u8?]) -> Bool {
  column.all(byte => byte is not none) and xor_of(column) == 0
}

pub spec fn is_mismatched(column: [u8?]) -> Bool { not column.has(none) and xor_of(column) != 0 }

pub spec fn has_other_gap(column: [u8?], disk: Int) -> Bool {
  any other, byte in column { other != disk and byte is none }
}

// Whether a column can give nothing but `value` for this disk, either when it's read or when it's
// rebuilt. It may give nothing at all, if there are two gaps.
pub spec fn keeps(column: [u8?], disk: Int, value: u8) -> Bool {
  0 <= disk < column.size and match column[disk] {
    some(byte) => byte == value and not is_mismatched(column)
    none => has_other_gap(column, disk) or xor_of(column) == value
  }
}

// The two are the same, except that `damaged` may have more gaps.
pub spec fn is_part_of(damaged: [u8?], whole: [u8?]) -> Bool {
  damaged.size == whole.size and every disk, byte in damaged { byte is none or byte == whole[disk] }
}

// A gap can lose a byte, but can't turn it into another.
pub proof fn gaps_mislead_nobody(damaged: [u8?], whole: [u8?], disk: Int, value: u8) {
  require is_part_of(damaged, whole)
  claim if keeps(whole, disk, value) { keeps(damaged, disk, value) }
  claim if is_mismatched(damaged) { is_mismatched(whole) }

  if 0 <= disk < whole.size and not has_other_gap(damaged, disk) {
    one_byte_differs(whole, damaged, disk)
  }
}

pub proof fn zeros_are_consistent(column: [u8?]) {
  require every byte in column { byte == 0 }
  claim is_consistent(column)
  decreases column.size

  if not column.is_empty() { zeros_are_consistent(column[..column.size - 1]) }
}

// Changing one byte changes the exclusive-or by just the bits that differ.
pub proof fn one_byte_differs(before: [u8?], after: [u8?], disk: Int) {
  require before.size == after.size, 0 <= disk < before.size
  require every other in 0..before.size { other == disk or before[other] == after[other] }
  claim xor_of(after) == xor_of(before) ^ (before[disk] else 0) ^ (after[disk] else 0)
  decreases before.size

  last = before.size - 1
  if disk < last { one_byte_differs(before[..last], after[..last], disk) }
}

pub proof fn two_bytes_differ(before: [u8?], after: [u8?], a: Int, b: Int) {
  require before.size == after.size, 0 <= a < before.size, 0 <= b < before.size, a != b
  require every other in 0..before.size {
    other == a or other == b or before[other] == after[other]
  }

  claim xor_of(after)
    == xor_of(before)
      ^ (before[a] else 0)
      ^ (after[a] else 0)
      ^ (before[b] else 0)
      ^ (after[b] else 0)

  between = before[..a] + [after[a]] + before[a + 1..]
  one_byte_differs(before, between, a)
  one_byte_differs(between, after, b)
}

expect xor_of([]) == 0
expect xor_of([0b1100, none, 0b1010]) == 0b0110
expect is_consistent([0b1100, 0b0110, 0b1010])
expect not is_consistent([0b1100, 0b0111, 0b1010])
expect not is_consistent([7, none, 7])
