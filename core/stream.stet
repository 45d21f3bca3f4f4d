// One sender's frames, which all of its viewers share. This is where numbers become ages.

import ./frames { Frame, FrameNumber, distance_behind }
import ./history { History }
import ./window { includes, window_size }

// After this many frames in a row that are too old, the next such frame restarts the numbering.
// Otherwise a sender that restarted, or one stray number, could shut out 32,768 frames.
const max_stale_run = window_size

type StaleRun = Int where 0 <= it <= max_stale_run

pub type Stream {
  internal readonly newest: FrameNumber = 0,
  internal readonly history: History = History.new(),
  internal readonly stale_run: StaleRun = 0,
}

pub type Arrival = accepted | duplicate | too_old

pub fn Stream.new() -> Stream { Stream {} }

// Records a frame that has fully arrived, in order or not. If it's accepted, keep its data until
// it leaves the window, and update each viewer. Otherwise discard it.
pub fn Stream.add(edit self, frame: Frame) -> Arrival {
  claim never allocates
  claim terminates

  behind = distance_behind(@newest, frame.number)
  if @history.arrived == 0 or (behind >= window_size and @stale_run == max_stale_run) {
    @newest = frame.number
    @history.restart()
    @history.record(0, frame)
  } else if behind >= window_size {
    @stale_run += 1
    return :too_old
  } else if behind < 0 {
    @newest = frame.number
    @history.advance(u32(-behind))
    @history.record(0, frame)
  } else {
    if includes(@history.arrived, behind) { return :duplicate }
    @history.record(behind, frame)
  }

  @stale_run = 0
  :accepted
}

// The age can be past the window's end, or negative for a frame that's still to come, as all are
// until the first has arrived.
internal fn Stream.age_of(self, number: FrameNumber) -> Int {
  if @history.arrived == 0 { -1 } else { distance_behind(@newest, number) }
}
