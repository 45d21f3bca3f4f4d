import bytes

import framewindow { Viewer }

// The estimate is rounded and has some overhead, so this measures many viewers against plain words.
test "a viewer takes eight words" {
  size = bytes.memory_size([Viewer.new(0); 100])
  expect size is not none and size == bytes.memory_size([u64(0); 800])
}
