// The first column holds "A", "B" and "D", and this parity. The right one is "G".
fn with_parity(parity: u8) -> Array {
  var array = Array(:parity_4)
  for disk, byte in [u8('A'), 'B', 'D', parity] {
    array.apply(:write(Place { stripe: 0, offset: 0, disk }, byte))
  }

  array
}

test "whatever the parity was, it's rewritten just when it's wrong" {
  parity = u8(each(0..256))
  rewrite = Change.write(Place { stripe: 0, offset: 0, disk: 3 }, 'G')
  expected: List<Change> = if parity == 'G' { [] } else { [rewrite] }
  expect work_for(with_parity(parity), 0, 0)?.changes == expected
}

test "a column with a gap isn't checked, since its parity is all that holds the missing byte" {
  var array = with_parity('G')
  array.suffer(:fail_disk(each(0..4)))
  expect work_for(array, 0, 0) is none
}
