test "parity rotates from the last disk to the first, and starts again" {
  expect [0, 1, 2, 3, 4, 5].map(stripe => Layout.parity_3.parity_disk(stripe)) == [2, 1, 0, 2, 1, 0]
}

test "a mirror keeps its copy on the second disk" {
  expect Layout.mirror.place_of(23) == Place { stripe: 5, offset: 3, disk: 0 }
}

test "the text steps over the parity block" {
  disks = [6, 7, 8, 9, 10, 11].map(position => Layout.parity_4.place_of(position).disk)
  expect disks == [0, 0, 1, 1, 3, 3]
}

test "the text fills every layout exactly" {
  for layout in Layout.all {
    expect (layout.disk_count - 1) * layout.block_size * layout.stripe_count == capacity
  }
}
