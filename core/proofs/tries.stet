// Proves rule 10. The proofs count what a requester has answered, and don't take its own tallies'
// word for it.

import ../frames { Frame, FrameNumber, Serial }
import ../plan { Plan }
import ./viewer_events { Event, apply }
import ../requester { MaxTries, Requester, in_window }
import ../stream { Stream }
import ../viewer { Viewer }
import ../window { includes }

// A call of the requester. The plans may be any viewers', in any order, and the times anything.
pub type Take = repairs(Plan, MonotonicTime) | keyframe(Plan, MonotonicTime)

// The frame with this number and serial gets all of its tries, and no more. Nothing ties a plan to
// a stream, so this also counts any that has the same serial and is a multiple of 64 away.
pub fn request_frame(
  retry_after: Duration,
  limit: MaxTries,
  takes: [Take],
  number: FrameNumber,
  serial: Serial,
) -> ProofOnly<Bool> {
  claim result

  var requester = Requester.new(retry_after, limit)
  spec var requests = 0

  // A later frame has been requested, whose number is a multiple of 64 away.
  spec var is_overtaken = false

  // The frame was listed, due and within its limit, and yet wasn't requested.
  spec var was_denied = false
  for call in takes {
    // The tally is this frame's true count, until a later frame takes it over for good.
    invariant is_overtaken == (requester.tally(number).serial > serial)
    invariant if requester.tally(number).serial == serial {
      requests == requester.tally(number).tries
    }

    invariant if requester.tally(number).serial < serial { requests == 0 }

    match call {
      :keyframe(plan, now) => _ = requester.take_keyframe(plan, now)
      :repairs(plan, now) => {
        spec listed = in_window(number, plan.newest)
        spec is_owed = plan.repair().has(listed)
          and requester.is_due(requester.asked_at(listed), now)
          and requests < limit
          and not is_overtaken

        requested = requester.take_repairs(plan, now)
        spec is_same = plan.serial_of(listed) == serial
        spec is_later = plan.serial_of(listed) > serial
        spec requests += if is_same and requested.has(listed) { 1 } else { 0 }
        spec was_denied = was_denied or (is_same and is_owed and not requested.has(listed))
        spec is_overtaken = is_overtaken or (is_later and requested.has(listed))
      }
    }
  }

  proof_only(requests <= limit and not was_denied)
}

// With or without a limit, only another request within the retry time holds back a keyframe that a
// plan needs. A limit can add requests, but only for a stalled viewer.
pub fn holds_back_no_keyframe(retry_after: Duration, max_tries: MaxTries?, takes: [Take]) -> Bool {
  claim result

  var requester = Requester.new(retry_after, max_tries), requested_at: MonotonicTime? = none
  for call in takes {
    invariant requester.keyframe_asked_at == requested_at

    match call {
      :repairs(plan, now) => _ = requester.take_repairs(plan, now)
      :keyframe(plan, now) => {
        is_due = if requested_at is some(at) { now - at >= retry_after } else { true }
        may_ask = plan.needs_keyframe() or (plan.decision.is_stalled and max_tries is not none)
        if requester.take_keyframe(plan, now) {
          if not (is_due and may_ask) { return false }
          requested_at = now
        } else if is_due and plan.needs_keyframe() {
          return false
        }
      }
    }
  }

  true
}

// Whatever a requester has been through, a stalled viewer's plan never leaves it silent for longer
// than its retry time.
pub fn asks_for_something(
  edit requester: Requester,
  edit viewer: Viewer,
  stream: Stream,
  event: Event,
  now: MonotonicTime,
) -> Bool {
  proved require has_been_silent(requester, now)

  claim if viewer.is_stalled(stream.history) { result }

  spec before = viewer
  plan = apply(edit viewer, stream, event)
  proof viewer.lists_a_repair(before, stream, plan.decision)
  takes_something(edit requester, plan, now)
}

fn takes_something(edit requester: Requester, plan: Plan, now: MonotonicTime) -> Bool {
  proved require has_been_silent(requester, now)

  claim if plan.decision.is_stalled and plan.decision.repair != 0 { result }

  spec before = requester
  requested = requester.take_repairs(plan, now)
  if not requested.is_empty() { return true }

  prove every age in 0..64 {
    number = plan.newest -% u16(age)
    if includes(plan.decision.repair, age) {
      not requester.has_try(number, plan.serial_of(number))
        and requester.is_due(requester.asked_at(number), now)
    }
  }

  requester.take_keyframe(plan, now)
}

// Nothing has been requested within the retry time.
spec fn has_been_silent(requester: Requester, now: MonotonicTime) -> Bool {
  requester.is_due(requester.keyframe_asked_at, now)
    and every number: FrameNumber { requester.is_due(requester.asked_at(number), now) }
}

// A serial stands for one frame. Any two viewers' plans agree on it while the frame stays in the
// window, and a frame that enters the window has a higher one than any before it.
pub fn serials_follow_frames(
  edit stream: Stream,
  frame: Frame,
  edit viewers: [Viewer; 2],
  events: [Event; 2],
  number: FrameNumber,
) -> ProofOnly<Bool> {
  proved require stream.history.newest_serial <= u64.max_value() - 32_768

  claim result

  spec distance = stream.slide_for(frame.number)
  before = apply(edit viewers[0], stream, events[0])
  _ = stream.add(frame)
  after = apply(edit viewers[1], stream, events[1])

  spec age = Int(stream.newest -% number)
  spec serial = after.serial_of(number)
  proof_only(
    age >= 64
      or if age < distance {
        serial > before.newest_serial
      } else {
        serial == before.serial_of(number)
      }
  )
}
