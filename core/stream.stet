// One sender's frames, which all of its viewers share. This is where numbers become ages.

import ./frames { Frame, FrameNumber, distance_behind }
import ./history { History }
import ./window { includes, window_size }

pub type Stream {
  internal readonly newest: FrameNumber = 0,
  internal readonly history: History = History.new(),
}

pub type Arrival = accepted | duplicate | too_old

pub fn Stream.new() -> Stream { Stream {} }

// Records a frame that has fully arrived, in order or not. If it's accepted, keep its data until
// it leaves the window, and update each viewer. Otherwise discard it.
pub fn Stream.add(edit self, frame: Frame) -> Arrival {
  if @history.arrived == 0 { @newest = frame.number }

  behind = distance_behind(@newest, frame.number)
  if behind >= window_size { return :too_old }

  if behind < 0 {
    @newest = frame.number
    @history.advance(u64(-behind))
    @history.record(0, frame)
  } else {
    if includes(@history.arrived, behind) { return :duplicate }
    @history.record(behind, frame)
  }

  :accepted
}
