expect oldest(1) == 0 and oldest(0b0110) == 2 and oldest(u64.max_value()) == 63

test "sliding forgets the frames that pass the end" {
  expect slide(0b101, 0) == 0b101
  expect slide(0b101, 62) == only(62)
  expect slide(0b101, 63) == only(63)
  expect slide(0b101, each(64, 65, 128, u64.max_value())) == 0
}

expect older_than(61) == (only(62) | only(63)) and older_than(63) == 0
