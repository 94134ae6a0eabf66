test "a recorder's offset is taken out of its samples" {
  expect offset_of([9, 13, 8]) == 10.0 and without_offset([9, 13, 8]) == [-1.0, 3.0, -2.0]
}

test "a difference loses just the offset of the part that was fitted" {
  fitted = Run { start: 1, end: 3 }
  expect difference([0.0, 11.0, 12.0, 20.0], [0.0, 1.0, 2.0, 3.0], fitted) == [-10.0, 0.0, 0.0, 7.0]
}
