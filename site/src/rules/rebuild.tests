import ./rebuild_proof

// The first column holds "A", "B" and "D", whose parity is "G".
fn sample() -> Array {
  var array = Array(:parity_4)
  for disk, byte in "ABDG".bytes {
    array.apply(:write(Place { stripe: 0, offset: 0, disk }, byte))
  }

  array
}

test "a failed disk is replaced, and its first byte is read, exclusive-ored and rebuilt" {
  var array = sample()
  array.suffer(:fail_disk(1))
  expect next_work(array)?.steps() == [:change(:replace(1))]
  array.apply(:replace(1))
  refill = Change.refill(Place { stripe: 0, offset: 0, disk: 1 }, 'B')
  expect next_work(array)?.steps()
    == [:read(0), :read(1), :xor(1), :read(2), :xor(2), :change(refill)]
}

test "any one disk comes back" {
  disk = each(0..4)
  var array = sample()
  array.suffer(:fail_disk(disk))
  expect rebuild_proof.rebuilt(array) == sample()
}

test "a spoiled block and a failed disk lose only the stripe where they meet" {
  var array = sample()
  array.suffer(:fail_disk(0))
  array.suffer(:spoil_block(2, 3))
  after = rebuild_proof.rebuilt(array)
  expect after.stripes.map(stripe => stripe.is_lost) == [false, false, true, false]
  expect after.stripes[0] == sample().stripes[0]
  expect after.missing_disks(2) == [0, 3]
}

test "a flipped bit on a survivor is passed on to the rebuilt byte" {
  var array = sample()
  array.suffer(:flip_bit(Place { stripe: 0, offset: 0, disk: 0 }))
  array.suffer(:fail_disk(2))
  expect rebuild_proof.rebuilt(array).byte(Place { stripe: 0, offset: 0, disk: 2 }) == 'F'
}

test "healthy disks need no rebuild" { expect next_work(sample()) is none }
