import ./frames { Frames }

fn Stream.frames(self, window: u64) -> Frames { Frames { newest: @newest, window } }

fn Stream.add_number(edit self, number: u16) -> Arrival {
  @add(Frame { number, layer: 0, needs: 1 })
}

test "a stream may begin at any number" {
  var stream = Stream.new()
  first = u16(each(0, 1, 40_000, 65_535))
  expect stream.add_number(first) == :accepted
  expect stream.frames(stream.history.arrived).list() == [first]
  expect stream.history.gaps == 0
}

test "a late frame fills its gap, across the wrap" {
  var stream = Stream.new()
  for number in [65_534, 2, 0] { expect stream.add_number(u16(number)) == :accepted }
  expect stream.frames(stream.history.arrived).list() == [65_534, 0, 2]
  expect stream.frames(stream.history.gaps).list() == [65_535, 1]
}

test "a duplicate changes nothing, even if it describes the frame differently" {
  var stream = Stream.new()
  _ = stream.add_number(5)
  before = stream
  expect stream.add(Frame { number: 5, layer: 2, needs: 0 }) == :duplicate
  expect stream == before
}

test "a frame may be 63 behind the newest, but not 64" {
  var stream = Stream.new()
  _ = stream.add_number(100)
  expect stream.add_number(37) == :accepted
  expect stream.add_number(36) == :too_old
}

test "a jump of a whole window leaves only gaps" {
  var stream = Stream.new()
  _ = stream.add(Frame { number: 0, layer: 0, needs: 0 })
  expect stream.add_number(u16(each(64, 65, 32_768))) == :accepted
  expect stream.history.arrived == 1 and stream.history.gaps == ~u64(1)
  expect stream.history.keyframes == 0
}

test "a frame's needs slide with it, until one leaves the window" {
  var stream = Stream.new()
  _ = stream.add(Frame { number: 10, layer: 2, needs: 0b1001 })
  _ = stream.add_number(69)
  expect stream.history.layer(59) == 2
  expect stream.frames(stream.history.needs(59)).list() == [6, 9]
  expect not stream.history.reaches_outside(59)

  _ = stream.add_number(70)
  expect stream.history.reaches_outside(60)
}

test "stale frames among live ones never restart the numbering" {
  var stream = Stream.new()
  for live in 1000..1003 {
    expect stream.add_number(u16(live)) == :accepted
    for stale in 0..64 { expect stream.add_number(u16(stale)) == :too_old }
  }
}
