// A window is one word with a bit for each of the last 64 frames. A bit's position is its frame's
// age: bit 0 is the newest frame, and bit 63 the oldest.

pub const window_size = 64
pub const max_age = window_size - 1

pub type Age = Int where 0 <= it <= max_age

pub fn only(age: Age) -> u64 { u64(1) << age }

pub fn includes(window: u64, age: Age) -> Bool { (window & only(age)) != 0 }

pub fn pop_oldest(edit window: u64) -> Age {
  require window != 0

  claim includes(old window, result) and window == (old window & ~only(result))
  claim window < old window and window < only(result)

  age = max_age - window.leading_zeros()
  window &= ~only(age)
  age
}

// Ages every frame by a distance, and forgets those that no longer fit.
pub fn slide(window: u64, distance: u32) -> u64 {
  claim every age in 0..64 {
    includes(result, age) == (age >= distance and includes(window, age - distance))
  }

  if distance < window_size { window <<% Int(distance) } else { 0 }
}

// Whether sliding by this distance would forget any of the window's frames.
pub fn overflows(window: u64, distance: u32) -> Bool {
  claim result == any age in 0..64 { includes(window, age) and age + distance > max_age }

  kept = if distance < window_size { u64.max_value() >> Int(distance) } else { 0 }
  window > kept
}

pub fn older_than(age: Age) -> u64 { ~u64(1) <<% age }

// All the frames that are older than the window's newest, or none if it's empty.
pub fn before_newest(window: u64) -> u64 {
  claim every age in 0..64 {
    includes(result, age) == any newer in 0..64 { newer < age and includes(window, newer) }
  }

  window ^ (0 -% window)
}

// Each of `starts` that's in the window, with the unbroken run of older frames behind it. Adding a
// start sends a carry through its run, which clears it.
pub fn runs_from(starts: u64, window: u64) -> u64 {
  window & (starts | ~(window +% (starts & window)))
}
