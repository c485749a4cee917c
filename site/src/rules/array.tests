const place = Place { stripe: 1, offset: 0, disk: 2 }

test "new disks are whole and consistent" (layout: Layout) {
  expect Array(layout).stripes.all(stripe => stripe.is_whole() and stripe.is_consistent())
}

test "a failed disk loses its block of every stripe, and stays empty once it's replaced" {
  var array = Array(:parity_4)
  array.suffer(:fail_disk(2))
  expect not array.can_suffer(:fail_disk(2))
  array.apply(:replace(2))
  for stripe in 0..4 { expect array.missing_disks(stripe) == [2] }
}

test "a spoiled block leaves the other stripes alone" {
  var array = Array(:parity_4)
  array.suffer(:spoil_block(1, 2))
  expect array.stripes.map(stripe => stripe.is_whole()) == [true, false, true, true]
}

test "a flipped bit can still be read, and shows only in the parity" {
  var array = Array(:parity_4)
  array.suffer(:flip_bit(place))
  expect array.byte(place) == 2
  expect array.stripes[1].is_whole() and not array.stripes[1].is_consistent()
}

test "a missing byte can be rebuilt but not written, and a half-rebuilt block is still missing" {
  var array = Array(:parity_4)
  array.apply(:write(Place { ..place, disk: 0 }, 7))
  array.suffer(:spoil_block(1, 2))
  array.apply(:write(place, 7))
  expect array.byte(place) is none
  array.apply(:refill(place, 7))
  expect array.byte(place) == 7
  expect array.missing_disks(1) == [2]
}

test "a fault can't name a part that isn't there" {
  array = Array(:mirror)
  expect not array.can_suffer(:fail_disk(2)) and not array.can_suffer(:fail_disk(-1))
  expect not array.can_suffer(:spoil_block(6, 0)) and not array.can_suffer(:flip_bit(place))
}
