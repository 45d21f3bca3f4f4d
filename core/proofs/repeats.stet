// Proves the second half of rule 8: fewer than 65 different numbers never restart a stream, however
// often and in whatever order they come.

import ../frames { Frame, FrameNumber }
import ../stream { Stream }

// The stream may be new, or have just accepted a frame. Each of the frames has one of `numbers`.
pub fn is_restarted_by(edit stream: Stream, frames: [Frame], numbers: [FrameNumber]) -> Bool {
  proved require stream.stale_run == 0
  proved require every frame in frames { numbers.has(frame.number) }

  claim if result { numbers.size >= 65 }

  for frame in frames {
    // Each frame of the run has used up one of the numbers.
    invariant if stream.stale_run > 0 {
      run_age = stream.newest -% stream.stale_newest
      run_age < 32_768 and stream.stale_run <= count_from(run_age, stream.newest, numbers)
    }

    proof counts_more(stream.newest, frame.number, stream.newest -% stream.stale_newest, numbers)

    // Only a restart lets in a frame that's past the window's end.
    is_stale = stream.age_of(frame.number) >= 64
    if stream.add(frame) == :accepted and is_stale { return true }
  }

  false
}

// How many of the numbers are at least `age` behind `newest`.
spec fn count_from(age: u16, newest: FrameNumber, numbers: [FrameNumber]) -> Int {
  numbers.count(number => newest -% number >= age)
}

proof fn counts_more(newest: FrameNumber, added: FrameNumber, age: u16, numbers: [FrameNumber]) {
  require numbers.has(added)

  spec count = count_from(newest -% added, newest, numbers)
  claim 1 <= count <= numbers.size
  claim if newest -% added < age { count > count_from(age, newest, numbers) }
}
