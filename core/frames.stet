// Frames as callers know them, by their wrapping numbers.

import ./window { Age, includes, pop_oldest }

// Counts up by one for each frame of a stream, whatever its layer, and wraps from 65535 to 0.
pub type FrameNumber = u16

// Counts a stream's frames as their numbers do, but goes on rising through wraps and restarts, so
// that no two frames share one.
internal type Serial = u64

// Layer 0 is the base that every viewer gets, and each higher layer adds quality.
pub type Layer = u8

// Bit 0 of `needs` stands for the frame just before this one, bit 1 for the one before that, and so
// on.
pub data Frame { number: FrameNumber, layer: Layer, needs: u64 }

// A keyframe is a complete picture, from which any viewer can start.
pub fn Frame.is_keyframe(self) -> Bool { @needs == 0 and @layer == 0 }

// How far `number` is behind `newest`, by the shorter way around. It's negative if it's ahead.
internal fn distance_behind(newest: FrameNumber, number: FrameNumber) -> Int {
  claim -32_768 <= result < 32_768 and number +% u16.wrap(result) == newest

  Int(i16.wrap(newest -% number))
}

// A set of frames from one window. A loop over it gives their numbers, oldest first.
pub type Frames { internal newest: FrameNumber, internal window: u64 }

pub fn Frames.is_empty(self) -> Bool { @window == 0 }

pub fn Frames.size(self) -> Int { @window.count_ones() }

pub fn Frames.has(self, number: FrameNumber) -> Bool {
  claim result == (@newest -% number < 64 and includes(@window, Int(@newest -% number)))

  Age.of(distance_behind(@newest, number)) is some(age) and includes(@window, age)
}

pub Frames is Iterator {
  fn next(edit self) -> FrameNumber? {
    claim never allocates

    // A loop gives just the numbers that the set has, once each and oldest first.
    claim every number: FrameNumber {
      (old self).has(number) == (result == number or @has(number))
        and if @has(number) { result is some(given) and 0 < number -% given < 64 }
    }

    // This says the same in ages.
    claim if result is some(given) {
      age = Int(@newest -% given)
      age < 64 and includes(old @window, age) and every other in 0..64 {
        includes(old @window, other) == (other == age or includes(@window, other))
          and (other < age or not includes(@window, other))
      }
    }

    if @window == 0 { return none }
    age = pop_oldest(edit @window)
    @newest -% u16(age)
  }
}
