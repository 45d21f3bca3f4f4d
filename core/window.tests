test "frames are popped oldest first" {
  var window = 0b101 | only(63)
  for age in [63, 2, 0] { expect pop_oldest(edit window) == age }
  expect window == 0
}

test "sliding forgets the frames that pass the end" {
  expect slide(0b101, 0) == 0b101
  expect slide(0b101, 62) == only(62)
  expect slide(0b101, 63) == only(63)
  expect slide(0b101, each(64, 65, 128, u64.max_value())) == 0
}

expect older_than(61) == (only(62) | only(63)) and older_than(63) == 0
expect before_newest(0b10100) == older_than(2) and before_newest(0) == 0
