// Merges what a stream's viewers need from its sender, so that a thousand viewers who lack one
// frame cause one request, which is repeated only if it goes unanswered.

import ./frames { FrameNumber, Frames }
import ./plan { Plan }
import ./window { only, pop_oldest, window_size }

type Asked { number: FrameNumber, at: MonotonicTime }

// Keep one for each stream.
pub type Requester {
  retry_after: Duration,
  // The latest request for each frame in the window, in a ring.
  repairs: [Asked?; window_size] = [none; window_size],
  keyframe_asked_at: MonotonicTime? = none,
}

// `retry_after` should be a little more than the round trip to the sender.
pub fn Requester.new(retry_after: Duration) -> Requester { Requester { retry_after } }

// Returns those of the plan's repairs that should be requested now, and notes that they have been.
pub fn Requester.take_repairs(edit self, plan: Plan, now: MonotonicTime) -> Frames {
  claim never allocates
  claim terminates

  var due: u64 = 0, rest = plan.decision.repair
  while rest != 0 {
    decreases rest

    age = pop_oldest(edit rest)
    number = plan.newest -% u16(age)
    edit latest = @repairs[number % window_size]
    if latest is some(asked) and asked.number == number and now - asked.at < @retry_after {
      continue
    }

    latest = Asked { number, at: now }
    due |= only(age)
  }

  Frames { newest: plan.newest, window: due }
}

// Returns whether to request a keyframe now for this plan, and notes it if so.
pub fn Requester.take_keyframe(edit self, plan: Plan, now: MonotonicTime) -> Bool {
  claim never allocates
  claim terminates

  if not plan.needs_keyframe() { return false }
  if @keyframe_asked_at is some(at) and now - at < @retry_after { return false }
  @keyframe_asked_at = now
  true
}
