// A column is the bytes at one offset of a stripe, one from each disk. It's the unit that parity
// protects: the exclusive-or of a whole column is zero, so any one byte is the exclusive-or of the
// rest. A byte that can't be read is none, and nothing remembers what it was.

// The exclusive-or of the bytes that can be read.
pub fn xor_of(column: [u8?]) -> u8 {
  decreases column.size

  last = column.last() else return 0
  xor_of(column[..column.size - 1]) ^ (last else 0)
}

pub fn is_consistent(column: [u8?]) -> Bool {
  column.all(byte => byte is not none) and xor_of(column) == 0
}

// Changing one byte changes the exclusive-or by just the bits that differ.
pub proof fn one_byte_differs(before: [u8?], after: [u8?], disk: Int) {
  require before.size == after.size, 0 <= disk < before.size
  require every other in 0..before.size { other == disk or before[other] == after[other] }
  claim xor_of(after) == xor_of(before) ^ (before[disk] else 0) ^ (after[disk] else 0)
  decreases before.size

  last = before.size - 1
  if disk < last { one_byte_differs(before[..last], after[..last], disk) }
}

pub proof fn two_bytes_differ(before: [u8?], after: [u8?], a: Int, b: Int) {
  require before.size == after.size, 0 <= a < before.size, 0 <= b < before.size, a != b
  require every other in 0..before.size {
    other == a or other == b or before[other] == after[other]
  }

  claim xor_of(after)
    == xor_of(before)
      ^ (before[a] else 0)
      ^ (after[a] else 0)
      ^ (before[b] else 0)
      ^ (after[b] else 0)

  between = before[..a] + [after[a]] + before[a + 1..]
  one_byte_differs(before, between, a)
  one_byte_differs(between, after, b)
}

expect xor_of([]) == 0
expect xor_of([0b1100, none, 0b1010]) == 0b0110
expect is_consistent([0b1100, 0b0110, 0b1010])
expect not is_consistent([0b1100, 0b0111, 0b1010])
expect not is_consistent([7, none, 7])
