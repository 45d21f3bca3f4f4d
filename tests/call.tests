// A stream with one viewer, for tests that spell out their frames.

import framewindow { Frame, Layer, Patience, Plan, Stream, Viewer }

pub data Call { stream: Stream, viewer: Viewer }

pub fn Call.new(max_layer: Layer) -> Call {
  Call { stream: Stream.new(), viewer: Viewer.new(max_layer) }
}

// A call whose viewer has been sent a keyframe with the number 0.
pub fn Call.started(max_layer: Layer) -> Call {
  var call = Call.new(max_layer)
  _ = call.arrive(0, needs: [])
  call
}

// A frame reaches the server. `needs` lists frame numbers.
pub fn Call.arrive(edit self, number: Int, needs: [Int], layer: Layer = 0) -> Plan {
  var mask: u64 = 0
  for needed in needs { mask |= u64(1) << (number - needed - 1) }
  expect @stream.add(Frame { number: u16.wrap(number), layer, needs: mask }) == :accepted
  @viewer.update(@stream)
}

// Base frames arrive, each of which needs the one before. Returns the last plan.
pub fn Call.chain(edit self, first: Int, last: Int) -> Plan {
  for number in first..last { _ = @arrive(number, needs: [number - 1]) }
  @arrive(last, needs: [last - 1])
}

// The 64 frames before `number` are refused as too old, so that it will restart the numbering.
pub fn Call.go_stale_before(edit self, number: Int) {
  for stale in number - 64..number {
    expect @stream.add(Frame { number: u16.wrap(stale), layer: 0, needs: 1 }) == :too_old
  }
}

pub fn Call.switch_to(edit self, max_layer: Layer) -> Plan {
  @viewer.set_max_layer(@stream, max_layer)
}

pub fn Call.set_patience(edit self, patience: Patience) -> Plan {
  @viewer.set_patience(@stream, patience)
}

pub fn Call.lose(edit self, number: u16) -> Plan { @viewer.report_lost(@stream, number) }

pub fn Call.receive(edit self, number: u16) -> Plan { @viewer.report_received(@stream, number) }
