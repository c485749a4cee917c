fn carry_out(edit array: Array, text: Str, positions: [Int]) -> List<work.Purpose> {
  var purposes = List<work.Purpose>()
  for request in requests(array.layout, :text, text.bytes, positions) {
    next = work_for(array, request)
    purposes.push(next.purpose)
    for change in next.changes { array.apply(change) }
  }

  purposes
}

fn holding_six_letters() -> Array {
  var array = Array(:parity_4)
  _ = carry_out(edit array, "AaBbDd", [0, 1, 2, 3, 4, 5])
  array
}

fn first_column(array: Array) -> List<u8?> { array.stripes[0].columns[0] }

test "whole columns are written with their parity, and nothing is read" {
  var array = Array(:parity_4)
  expect carry_out(edit array, "AaBbDd", [0, 1, 2, 3, 4, 5]) == [:write_column, :write_column]
  expect array.stripes[0].columns == [['A', 'B', 'D', 'G'], ['a', 'b', 'd', 'g']]
}

test "the end of a short text is padded with zeros" {
  var array = Array(:parity_4)
  expect carry_out(edit array, "A", [0]) == [:write_column]
  expect first_column(array) == ['A', 0, 0, 'A']
}

test "changing one byte patches the parity" {
  var array = holding_six_letters()
  expect carry_out(edit array, "AaCbDd", [2]) == [:patch_parity]
  expect first_column(array) == ['A', 'C', 'D', 'F']
}

test "a byte for a failed disk is kept in the parity alone" {
  var array = holding_six_letters()
  array.suffer(:fail_disk(1))
  expect carry_out(edit array, "AaCbDd", [2]) == [:recalculate_parity]
  expect first_column(array) == ['A', none, 'D', 'F']
}

test "without its parity disk, a byte is written unprotected" {
  var array = holding_six_letters()
  array.suffer(:fail_disk(3))
  expect carry_out(edit array, "AaCbDd", [2]) == [:write_unprotected]
  expect first_column(array) == ['A', 'C', 'D', none]
}

test "a mirror writes each byte twice" {
  var array = Array(:mirror)
  expect carry_out(edit array, "Hi", [0, 1]) == [:write_column, :write_column]
  expect array.stripes[0].columns[..2] == [['H', 'H'], ['i', 'i']]
}

test "a whole column gets fresh parity over stale, and that covers a byte for a failed disk" {
  var array = holding_six_letters()
  array.suffer(:flip_bit(Place { stripe: 0, offset: 0, disk: 3 }))
  array.suffer(:fail_disk(1))
  expect carry_out(edit array, "PaQbTd", [0, 2, 4]) == [:write_column]
  expect first_column(array) == ['P', none, 'T', 'U']
}

test "a column is written whole only if none of its text is to be kept" {
  var array = holding_six_letters()

  // The first column keeps its "B". In the second, the "a" changes and the rest is cleared.
  expect carry_out(edit array, "PpB", [0, 1, 3, 4, 5])
    == [:patch_parity, :patch_parity, :write_column]
  expect array.stripes[0].columns == [['P', 'B', 0, 0x12], ['p', 0, 0, 'p']]
}
