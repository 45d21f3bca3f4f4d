// This file is only here for its proof of rule 9: fewer than 65 different numbers never restart a
// stream, however often and in whatever order they come.

import ./frames { Frame, FrameNumber }
import ./stream { Stream }

// The stream may be new, or have just accepted a frame. Each of the frames has one of `numbers`.
pub fn is_restarted_by(edit stream: Stream, frames: [Frame], numbers: [FrameNumber]) -> Bool {
  proved require stream.stale_run == 0
  proved require every frame in frames { numbers.has(frame.number) }

  claim if result { numbers.size >= 65 }

  for frame in frames {
    // Only a restart lets in a frame that's past the window's end.
    is_stale = stream.age_of(frame.number) >= 64
    if stream.add(frame) == :accepted and is_stale { return true }
  }

  false
}
