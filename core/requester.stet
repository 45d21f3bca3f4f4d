// Merges what a stream's viewers need from its sender, so that a thousand viewers who lack one
// frame cause one request, which is repeated only if it goes unanswered.

import ./frames { FrameNumber, Frames, Serial }
import ./plan { Plan }
import ./window { includes, only, pop_oldest, window_size }

// How many times a frame may be requested, counting the first.
pub type MaxTries = Int where 1 <= it <= 255

type Asked { number: FrameNumber, at: MonotonicTime }

// How many times one frame has been requested.
internal data Tally { serial: Serial = 0, tries: u8 = 0 }

// Keep one for each stream.
pub type Requester {
  internal readonly retry_after: Duration,
  internal readonly max_tries: MaxTries?,
  // These two rings cover the same frames, but disagree on when two frames are the same.
  //
  // This has each frame's latest request. It goes by number, since that's all that a request tells
  // the sender, so a number that's reused still waits for its retry.
  repairs: [Asked?; window_size] = [none; window_size],
  // This has each frame's tries, if there's a limit. It goes by serial, so that a frame that reuses
  // a number gets its own tries, and an old plan can't bring back a later frame's.
  tallies: [Tally; window_size] = [Tally {}; window_size],
  internal readonly keyframe_asked_at: MonotonicTime? = none,
}

// `retry_after` should be a little more than the round trip to the sender. With `max_tries`, no
// frame is requested more often than that. Requests for a keyframe have no limit.
pub fn Requester.new(retry_after: Duration, max_tries: MaxTries? = none) -> Requester {
  claim result.retry_after == retry_after and result.keyframe_asked_at is none
  claim every number: FrameNumber { result.asked_at(number) is none }
  claim result.max_tries == max_tries
  claim every number: FrameNumber { result.tally(number) == Tally {} }

  Requester { retry_after, max_tries }
}

// Returns those of the plan's repairs that should be requested now, and notes that they have been.
pub fn Requester.take_repairs(edit self, plan: Plan, now: MonotonicTime) -> Frames {
  claim never allocates
  claim terminates
  claim every number: FrameNumber {
    is_due = plan.repair().has(number) and @is_due((old self).asked_at(number), now)
    result.has(number) == (is_due and (old self).has_try(number, plan.serial_of(number)))
      and @asked_at(number) == (old self).asked_at_after(result, now, number)
  }

  claim every number: FrameNumber {
    listed = in_window(number, plan.newest)
    is_counted = result.has(listed) and @max_tries is not none
    @tally(number).follows((old self).tally(number), plan.serial_of(listed), is_counted)
  }

  claim self == Requester { ..old self, repairs: @repairs, tallies: @tallies }

  var due: u64 = 0, rest = plan.decision.repair
  while rest != 0 {
    decreases rest
    invariant (rest & ~plan.decision.repair) == 0
    invariant has_noted(due, plan.decision.repair & ~rest, plan, old self, self, now)

    age = pop_oldest(edit rest)
    number = plan.newest -% u16(age)
    if @awaits_answer(number, now) { continue }

    edit tally = @tallies[number % window_size]
    if @max_tries is some(limit) and not tally.take_try(plan.serial_of(number), limit) { continue }

    @repairs[number % window_size] = Asked { number, at: now }
    due |= only(age)
  }

  Frames { newest: plan.newest, window: due }
}

// Returns whether to request a keyframe now for this plan, and notes it if so. Call it even if the
// plan needs none, since it also asks for one when the picture is stuck and the tries have run out.
pub fn Requester.take_keyframe(edit self, plan: Plan, now: MonotonicTime) -> Bool {
  claim never allocates
  claim terminates

  spec is_last_resort =
    plan.decision.is_stalled and (old self).are_spent(plan.decision.repair, plan, now)
  claim result
    == ((plan.needs_keyframe() or is_last_resort) and @is_due(old @keyframe_asked_at, now))
  claim self == if result { Requester { ..old self, keyframe_asked_at: now } } else { old self }

  has_reason = plan.needs_keyframe() or (plan.decision.is_stalled and @has_run_out(plan, now))
  if not has_reason { return false }
  if @keyframe_asked_at is some(at) and now - at < @retry_after { return false }
  @keyframe_asked_at = now
  true
}

// Whether each of the plan's repairs has used all its tries, and the last has gone unanswered.
fn Requester.has_run_out(self, plan: Plan, now: MonotonicTime) -> Bool {
  claim result == @are_spent(plan.decision.repair, plan, now)

  limit = @max_tries else return false
  var rest = plan.decision.repair
  while rest != 0 {
    decreases rest
    invariant (rest & ~plan.decision.repair) == 0
    invariant @are_spent(plan.decision.repair & ~rest, plan, now)

    age = pop_oldest(edit rest)
    number = plan.newest -% u16(age)
    has_try = @tallies[number % window_size].allows(plan.serial_of(number), limit)
    if has_try or @awaits_answer(number, now) { return false }
  }

  true
}

fn Requester.awaits_answer(self, number: FrameNumber, now: MonotonicTime) -> Bool {
  asked = @repairs[number % window_size] else return false
  asked.number == number and now - asked.at < @retry_after
}

// Returns whether this frame has a try left, and uses it if so. A later frame takes the tally over.
fn Tally.take_try(edit self, serial: Serial, limit: MaxTries) -> Bool {
  if not @allows(serial, limit) { return false }
  if serial > @serial { self = Tally { serial } }
  @tries += 1
  true
}

// An earlier frame has left the window and its count is forgotten, so it gets no more tries.
fn Tally.allows(self, serial: Serial, limit: MaxTries) -> Bool {
  serial > @serial or (serial == @serial and @tries < limit)
}

// When this frame was last requested, if that's still remembered.
internal spec fn Requester.asked_at(self, number: FrameNumber) -> MonotonicTime? {
  if @repairs[number % 64] is some(asked) and asked.number == number { asked.at } else { none }
}

internal spec fn Requester.is_due(self, asked_at: MonotonicTime?, now: MonotonicTime) -> Bool {
  if asked_at is some(at) { now - at >= @retry_after } else { true }
}

// Frames share a tally if their numbers are a multiple of 64 apart.
internal spec fn Requester.tally(self, number: FrameNumber) -> Tally { @tallies[number % 64] }

internal spec fn Requester.has_try(self, number: FrameNumber, serial: Serial) -> Bool {
  limit = @max_tries else return true
  tally = @tally(number)
  serial > tally.serial or (serial == tally.serial and tally.tries < limit)
}

// There's a limit, and each of these frames has no try left and no request within the retry time.
spec fn Requester.are_spent(self, frames: u64, plan: Plan, now: MonotonicTime) -> Bool {
  @max_tries is not none and every age in 0..64 {
    number = plan.newest -% u16(age)
    if includes(frames, age) {
      not @has_try(number, plan.serial_of(number)) and @is_due(@asked_at(number), now)
    }
  }
}

spec fn Tally.follows(self, before: Tally, serial: Serial, is_counted: Bool) -> Bool {
  if not is_counted { return self == before }
  @serial == serial and @tries == 1 + if before.serial == serial { Int(before.tries) } else { 0 }
}

// The one number in the window that's a multiple of 64 away from this one.
internal spec fn in_window(number: FrameNumber, newest: FrameNumber) -> FrameNumber {
  claim newest -% result < 64 and result % 64 == number % 64
  claim if newest -% number < 64 { result == number }

  newest -% ((newest -% number) % 64)
}

// A request is forgotten only when another is made for a frame a whole number of windows away.
spec fn Requester.asked_at_after(
  self,
  due: Frames,
  now: MonotonicTime,
  number: FrameNumber,
) -> MonotonicTime? {
  listed = in_window(number, due.newest)
  if due.has(number) { now } else if due.has(listed) { none } else { @asked_at(number) }
}

// Where `take_repairs` stands once it has looked at the frames in `done`.
spec fn has_noted(
  due: u64,
  done: u64,
  plan: Plan,
  before: Requester,
  after: Requester,
  now: MonotonicTime,
) -> Bool {
  every age in 0..64 {
    number = plan.newest -% u16(age)
    serial = plan.serial_of(number)
    is_due = includes(done, age)
      and before.is_due(before.asked_at(number), now)
      and before.has_try(number, serial)
    is_counted = is_due and before.max_tries is not none
    latest: Asked? = if is_due { Asked { number, at: now } } else { before.repairs[number % 64] }
    includes(due, age) == is_due
      and after.repairs[number % 64] == latest
      and after.tally(number).follows(before.tally(number), serial, is_counted)
  }
}
