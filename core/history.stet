// What's known of a sender's last 64 frames. It goes by their ages and holds no frame numbers, so a
// decision that's made from it can't depend on where they wrap.

import ./frames { Frame, Layer, Serial }
import ./window {
  Age, before_newest, includes, max_age, older_than, only, pop_oldest, slide, window_size,
}

// A number can't be further behind than this, or it would count as ahead.
const max_behind = 32_767

type Behind = Int where 0 <= it <= max_behind

internal type History {
  // How far the window has slid in all. Only differences matter, so it may wrap, as long as each
  // viewer looks at least once in 2^32 frames.
  pub readonly position: u32 = 0,
  // The same count in full, which a viewer has no room for.
  pub readonly newest_serial: Serial = 0,
  // The age of this numbering's earliest frame, until no number is further behind.
  pub readonly earliest_age: Behind = 0,
  pub readonly arrived: u64 = 0,
  // The missing frames, apart from those before the earliest that has ever arrived.
  pub readonly gaps: u64 = 0,
  pub readonly keyframes: u64 = 0,
  // The numbering has begun or restarted, and no keyframe has arrived since.
  pub readonly awaits_keyframe: Bool = false,
  // These are rings. A slot means something only if its frame has arrived.
  masks: [u64; window_size] = [0; window_size],
  layers: [Layer; window_size] = [0; window_size],
}
  claim (@gaps & @arrived) == 0
  // Every frame after one that has arrived is accounted for.
  claim (@arrived & before_newest(~(@arrived | @gaps))) == 0
  claim every age in 0..64 { includes(@keyframes, age) == @has_keyframe_at(age) }
  claim every age in 0..64 {
    if includes(@arrived, age) { age <= @earliest_age }
  }
  claim if @awaits_keyframe { @keyframes == 0 }

internal spec fn History.has_frame_at(self, age: Age, layer: Layer, mask: u64) -> Bool {
  includes(@arrived, age) and @layer(age) == layer and @mask(age) == mask
}

// This has the frames of `before`, older by `distance`, and any other is at the age `added`.
internal spec fn History.follows(self, before: History, distance: u32, added: Int) -> Bool {
  every age in 0..64 {
    if includes(before.arrived, age) and age + distance < 64 {
      @has_frame_at(age + distance, before.layer(age), before.mask(age))
    }
  }
    and every age in 0..64 {
      if includes(@arrived, age) and age != added {
        age >= distance and includes(before.arrived, age - distance)
      }
    }
}

// This goes by the frame as it was described, and shares nothing with the code that tracks them.
internal spec fn History.has_keyframe_at(self, age: Age) -> Bool {
  @has_frame_at(age, layer: 0, mask: 0)
}

internal spec fn History.has_keyframe_after(self, age: Age) -> Bool {
  any newer in 0..64 { newer < age and @has_keyframe_at(newer) }
}

internal spec fn History.has_latest_keyframe_at(self, age: Age) -> Bool {
  @has_keyframe_at(age) and not @has_keyframe_after(age)
}

internal fn History.new() -> History { History {} }

internal fn History.advance(edit self, distance: u32) {
  claim every age in 0..64 {
    if age >= distance {
      @mask(age) == (old self).mask(age - distance)
        and @layer(age) == (old self).layer(age - distance)
    }
  }

  @position +%= distance
  @newest_serial +%= u64(distance)
  @earliest_age = min(@earliest_age + Int(distance), max_behind)
  @arrived = slide(@arrived, distance)
  @gaps = ~slide(~@gaps, distance)
  @keyframes = slide(@keyframes, distance)
}

// Begins a numbering, which needs a keyframe. Any earlier frames are forgotten, in a way that makes
// the viewers forget them too.
internal fn History.restart(edit self) {
  @advance(window_size)
  @earliest_age = 0
  @gaps = 0
  @awaits_keyframe = true
}

internal fn History.record(edit self, age: Age, frame: Frame) {
  proved require not includes(@arrived, age)

  claim @mask(age) == frame.needs and @layer(age) == frame.layer
  claim every other in 0..64 {
    if other != age {
      @mask(other) == (old self).mask(other) and @layer(other) == (old self).layer(other)
    }
  }

  slot = @slot(age)
  @masks[slot] = frame.needs
  @layers[slot] = frame.layer

  @earliest_age = max(@earliest_age, age)
  @arrived |= only(age)
  @gaps = (@gaps | ~older_than(age)) & ~@arrived
  if frame.is_keyframe() {
    @keyframes |= only(age)
    @awaits_keyframe = false
  }
}

// The frames from before the latest keyframe, which are no longer worth showing.
internal fn History.replaced(self) -> u64 {
  claim every age in 0..64 { includes(result, age) == @has_keyframe_after(age) }

  before_newest(@keyframes)
}

internal fn History.latest_keyframe(self) -> u64 {
  claim every age in 0..64 { includes(result, age) == @has_latest_keyframe_at(age) }

  @keyframes & ~@replaced()
}

internal fn History.layer(self, age: Age) -> Layer { @layers[@slot(age)] }

// Those of `frames` that are in this layer or a lower one.
internal fn History.up_to_layer(self, frames: u64, max_layer: Layer) -> u64 {
  claim every age in 0..64 {
    includes(result, age) == (includes(frames, age) and @layer(age) <= max_layer)
  }

  var found: u64 = 0, rest = frames
  while rest != 0 {
    decreases rest
    invariant (rest & ~frames) == 0
    invariant every age in 0..64 {
      includes(found, age) == (includes(frames & ~rest, age) and @layer(age) <= max_layer)
    }

    age = pop_oldest(edit rest)
    if @layer(age) <= max_layer { found |= only(age) }
  }

  found
}

// The frames in the window that this one needs.
internal fn History.needs(self, age: Age) -> u64 {
  claim every other in 0..64 {
    includes(result, other) == (other > age and includes(@mask(age), other - age - 1))
  }

  (@mask(age) <<% 1) <<% age
}

// Whether this frame needs one that has left the window.
internal fn History.reaches_outside(self, age: Age) -> Bool {
  claim result == any bit in 0..64 { includes(@mask(age), bit) and age + bit + 1 > max_age }

  (@mask(age) >> (max_age - age)) != 0
}

// Whether any of these frames needs one that isn't among them.
internal fn History.needs_others(self, frames: u64) -> Bool {
  var rest = frames & @arrived
  while rest != 0 {
    decreases rest

    age = pop_oldest(edit rest)
    if @reaches_outside(age) or (@needs(age) & ~frames) != 0 { return true }
  }

  false
}

// A frame, with those of `candidates` that may need it directly or through each other. It may have
// left the window.
internal fn History.with_dependents(self, behind: Int, candidates: u64) -> u64 {
  claim if 0 <= behind < 64 { includes(result, behind) }

  var found: u64 = 0, rest = candidates
  if Age.of(behind) is some(age) {
    found = only(age)
    rest &= ~older_than(age)
  }

  while rest != 0 {
    decreases rest

    age = pop_oldest(edit rest)
    if (@needs(age) & found) != 0 or @may_reach(age, behind) { found |= only(age) }
  }

  found
}

// Whether this frame needs one outside the window that's no further back than `behind`. What those
// need is forgotten, so any of them may rest on the frame that's there.
fn History.may_reach(self, age: Age, behind: Int) -> Bool {
  outside = @mask(age) >> (max_age - age)
  outside != 0 and window_size + outside.trailing_zeros() <= behind
}

internal fn History.mask(self, age: Age) -> u64 { @masks[@slot(age)] }

fn History.slot(self, age: Age) -> Int { Int((@position -% u32(age)) % window_size) }

// A keyframe that was replaced stays so, since the one that replaced it leaves the window later.
internal proof fn History.revives_no_keyframe(self, before: History, distance: u32, added: Int) {
  require @follows(before, distance, added)

  claim every age in 0..64 {
    if age >= distance
        and includes(before.arrived, age - distance)
        and @has_latest_keyframe_at(age) {
      before.has_latest_keyframe_at(age - distance)
    }
  }
}
