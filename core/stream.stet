// One sender's frames, which all of its viewers share. This is where numbers become ages.

import ./frames { Frame, FrameNumber, distance_behind }
import ./history { History }
import ./window { includes, only, window_size }

// After a rising run of this many frames that are too old, the next one restarts the numbering.
// Otherwise a sender that restarted, or one stray number, could shut out 32,768 frames.
const max_stale_run = window_size

type StaleRun = Int where 0 <= it <= max_stale_run

pub type Stream {
  internal readonly newest: FrameNumber = 0,
  internal readonly history: History = History.new(),
  internal readonly stale_run: StaleRun = 0,
  // The newest frame of that run, unless it's empty.
  internal readonly stale_newest: FrameNumber = 0,
}

pub type Arrival = accepted | duplicate | too_old

pub fn Stream.new() -> Stream { Stream {} }

// Records a frame that has fully arrived, in order or not. If it's accepted, keep its data until
// it leaves the window, and update each viewer. Otherwise discard it.
pub fn Stream.add(edit self, frame: Frame) -> Arrival {
  claim never allocates
  claim terminates
  claim result == (old self).arrival_of(frame.number)
  claim match result {
    :accepted => @stale_run == 0
    :duplicate => self == old self
    :too_old => (@stale_run, @stale_newest) == (old self).run_after(frame.number)
  }

  // Viewers go by `position` and requesters by serials, so both move just as far as the frames do.
  spec distance = (old self).slide_for(frame.number)
  claim @history.position == old @history.position +% distance
  claim @history.newest_serial == old @history.newest_serial +% u64(distance)
  claim @newest == if distance > 0 { frame.number } else { old @newest }

  // An accepted frame is kept under its own number. The rest keep theirs until they slide out.
  claim every number: FrameNumber {
    @frame(number)
      == if result == :accepted and number == frame.number {
        frame
      } else if Int(old @newest -% number) + distance < 64 {
        (old self).frame(number)
      } else {
        none
      }
  } by {
    // When the newest number moves, every frame's age moves by the same amount.
    ages_move_together(old @newest, frame.number, number)
  }

  // This says the same in ages, which is how viewers see it.
  spec added = (old self).age_for(frame.number)
  claim @history.follows(old @history, distance, added)
  claim if result == :accepted {
    added < 64 and @history.has_frame_at(added, frame.layer, frame.needs)
  } else {
    @history == old @history
  }

  spec earliest_age = if (old self).starts_anew_at(frame.number) {
    0
  } else {
    old @history.earliest_age + distance
  }

  claim if result == :accepted {
    @history.earliest_age == min(max(earliest_age, added), 32_767)
  }

  behind = distance_behind(@newest, frame.number)
  behind_run = distance_behind(@stale_newest, frame.number)
  is_restart = behind >= window_size and behind_run < 0 and @stale_run == max_stale_run

  // This step, and those in the branches, keep the run out of the proofs about the window.
  prove @starts_anew_at(frame.number) == (@history.arrived == 0 or is_restart)
  if @history.arrived == 0 or is_restart {
    prove distance == 64 and added == 0
    @newest = frame.number
    @history.restart()
    @history.record(0, frame)
  } else if behind >= window_size {
    // A stray frame far ahead of a restarted numbering mustn't keep it from being noticed.
    if behind_run >= window_size { @stale_run = 0 }
    if @stale_run == 0 or behind_run < 0 {
      @stale_run += 1
      @stale_newest = frame.number
    }

    return :too_old
  } else if behind < 0 {
    prove distance == -behind and added == 0
    @newest = frame.number
    @history.advance(u32(-behind))
    @history.record(0, frame)
  } else {
    prove distance == 0 and added == behind
    if includes(@history.arrived, behind) { return :duplicate }
    @history.record(behind, frame)
  }

  @stale_run = 0
  :accepted
}

// The age can be past the window's end, or negative for a frame that's still to come, as all are
// until the first has arrived.
internal fn Stream.age_of(self, number: FrameNumber) -> Int {
  claim @bit_for(number) == if 0 <= result < 64 { only(result) } else { 0 }

  if @history.arrived == 0 { -1 } else { distance_behind(@newest, number) }
}

// The frame with this number, if it has arrived and is still in the window.
internal spec fn Stream.frame(self, number: FrameNumber) -> Frame? {
  age = Int(@newest -% number)
  if age >= 64 or not includes(@history.arrived, age) { return none }
  Frame { number, layer: @history.layer(age), needs: @history.mask(age) }
}

// The window's bit for this number, or 0 if it has none.
internal spec fn Stream.bit_for(self, number: FrameNumber) -> u64 {
  age = Int(@newest -% number)
  if @history.arrived != 0 and age < 64 { only(age) } else { 0 }
}

spec fn Stream.arrival_of(self, number: FrameNumber) -> Arrival {
  if @is_stale(number) and not @starts_anew_at(number) { return :too_old }
  if @frame(number) is none { :accepted } else { :duplicate }
}

// How far the window slides when this frame arrives.
internal spec fn Stream.slide_for(self, number: FrameNumber) -> u32 {
  ahead = number -% @newest
  if @starts_anew_at(number) { 64 } else if ahead <= 32_768 { u32(ahead) } else { 0 }
}

internal spec fn Stream.age_for(self, number: FrameNumber) -> Int {
  if @slide_for(number) > 0 { 0 } else { Int(@newest -% number) }
}

spec fn Stream.starts_anew_at(self, number: FrameNumber) -> Bool {
  @history.arrived == 0 or (@is_stale(number) and @run_after(number).0 == 65)
}

// The size of the run and its newest frame, once this stale one has been compared with it.
spec fn Stream.run_after(self, number: FrameNumber) -> (Int, FrameNumber) {
  if @stale_run == 0 { return (1, number) }
  match @stale_newest -% number {
    0..=63 => (@stale_run, @stale_newest)
    64..=32_767 => (1, number)
    else => (@stale_run + 1, number)
  }
}

spec fn Stream.is_stale(self, number: FrameNumber) -> Bool { 64 <= @newest -% number < 32_768 }

proof fn ages_move_together(newest: FrameNumber, added: FrameNumber, number: FrameNumber) {
  spec moved = Int(newest -% number) + Int(added -% newest)

  claim Int(added -% number) == if moved < 65_536 { moved } else { moved - 65_536 }
  claim (number == added) == (added -% number == 0)
  claim (number == added) == (newest -% number == newest -% added)
}
