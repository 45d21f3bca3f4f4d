expect distance_behind(2, 65535) == 3 and distance_behind(65535, 2) == -3
expect distance_behind(32767, 0) == 32767 and distance_behind(32768, 0) == -32768

test "only a complete frame of the base layer is a keyframe" {
  expect Frame { number: 7, layer: 0, needs: 0 }.is_keyframe()
  expect not Frame { number: 7, layer: 1, needs: 0 }.is_keyframe()
  expect not Frame { number: 7, layer: 0, needs: 1 }.is_keyframe()
}

test "a set lists its frames oldest first, across the wrap" {
  frames = Frames { newest: 1, window: 0b1101 | (1 << 63) }
  expect frames.list() == [65474, 65534, 65535, 1]
  expect frames.size() == 4 and not frames.is_empty()
}

test "a set contains just the frames that it lists" (newest: u16, window: u64) {
  frames = Frames { newest, window }
  listed = frames.list()
  for offset in -130..130 {
    number = newest +% u16.wrap(offset)
    expect frames.has(number) == listed.has(number)
  }
}
