// Times the package on a stream of three temporal layers, with and without losses.

import random

import framewindow { Frame, Stream, Viewer }

const updates = 100_000_000

// How many frames later a lost one is repaired.
const repair_delay = 6

fn frame_at(index: Size) -> Frame {
  needs = if index == 0 { 0 } else { [0b1000, 0b1, 0b10, 0b1][index % 4] }
  Frame { number: u16.wrap(index), layer: u8([0, 2, 1, 2][index % 4]), needs: u64(needs) }
}

fn arrivals(count: Size, loss: F64) -> List<Frame> {
  var rng = random.new(1)
  var timed = List.filled_by(count, index => {
    (if rng.chance(loss) { index + repair_delay } else { index }, frame_at(index))
  })

  timed.sort_by_int(((time, _)) => time)
  timed.map(((_, frame)) => frame)
}

fn time_call(viewer_count: Size, loss: F64) {
  frames = arrivals(updates / viewer_count, loss)
  var stream = Stream.new(), forwarded = 0, repairs = 0
  var viewers = List.filled_by(viewer_count, index => Viewer.new(u8(index % 3)))

  start = Clock.monotonic()
  for frame in frames {
    _ = stream.add(frame)
    for edit viewer in viewers {
      plan = viewer.update(stream)
      for _ in plan.forward() { forwarded += 1 }
      for _ in plan.repair() { repairs += 1 }
    }
  }

  each_ns = (Clock.monotonic() - start).float_seconds() * 1e9 / F64(updates)
  Console.print("{viewer_count} viewers, {loss * 100.0}% lost: {each_ns.to_fixed(1)} ns an update")
  Console.print("  {forwarded} frames forwarded, {repairs} repairs listed")
}

fn main() {
  for viewer_count in [10, 1000, 1_000_000] {
    for loss in [0.0, 0.05] { time_call(viewer_count, loss) }
  }
}
