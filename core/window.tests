test "frames are popped oldest first" {
  var window = 0b101 | only(63)
  for age in [63, 2, 0] { expect pop_oldest(edit window) == age }
  expect window == 0
}

test "sliding forgets the frames that pass the end" {
  expect slide(0b101, 0) == 0b101
  expect slide(0b101, 62) == only(62)
  expect slide(0b101, 63) == only(63)
  expect slide(0b101, each(64, 65, 128, u32.max_value())) == 0
}

expect not overflows(0b101, 61) and overflows(0b101, 62)
expect not overflows(u64.max_value(), 0) and not overflows(0, 1000) and overflows(1, 64)

expect older_than(61) == (only(62) | only(63)) and older_than(63) == 0
expect before_newest(0b10100) == older_than(2) and before_newest(0) == 0

test "a run goes back from each start to the first frame that isn't in the window" {
  for starts in 0..64 {
    for window in 0..64 {
      var expected: u64 = 0, is_running = false
      for age in 0..6 {
        is_running = includes(u64(window), age) and (is_running or includes(u64(starts), age))
        if is_running { expected |= only(age) }
      }

      expect runs_from(u64(starts), u64(window)) == expected
      expect runs_from(u64(starts) << 58, u64(window) << 58) == expected << 58
    }
  }
}
