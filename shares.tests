expect share_out(30, [10, 20], [10, 20]) == [10, 20]

test "each share goes the same fraction of the way to its upper limit" {
  expect share_out(36, [10, 10, 10], [12, 20, 10]) == [11, 15, 10]
}

test "spare pixels are spread along the row, and not heaped at one end" {
  expect share_out(62, [10, 10, 10, 10, 10, 10], [11, 11, 11, 11, 11, 11])
    == [10, 11, 10, 10, 11, 10]
}
