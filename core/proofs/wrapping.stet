// Proves rule 2. Each proof compares a call with the same call in which every frame number is moved
// by `shift`, and so wraps somewhere else. Two new streams or requesters are alike for any shift
// and each call keeps them so, which extends the proofs to any series of calls.

import ../frames { Frame, FrameNumber, Frames }
import ../plan { Plan }
import ../requester { MaxTries, Requester, in_window }
import ../stream { Stream }
import ../viewer { Viewer }
import ./viewer_events { Event, apply }

// The newest number of an empty stream or an empty run means nothing.
spec fn are_alike(stream: Stream, moved: Stream, shift: u16) -> Bool {
  stream.history == moved.history
    and stream.stale_run == moved.stale_run
    and (stream.stale_run == 0 or moved.stale_newest == stream.stale_newest +% shift)
    and (stream.history.arrived == 0 or moved.newest == stream.newest +% shift)
}

pub fn add_to_both(edit stream: Stream, edit moved: Stream, shift: u16, frame: Frame) -> Bool {
  proved require are_alike(stream, moved, shift)

  claim result and are_alike(stream, moved, shift)

  stream.add(frame) == moved.add(Frame { ..frame, number: frame.number +% shift })
}

pub fn viewers_agree(
  viewer: Viewer,
  stream: Stream,
  moved: Stream,
  shift: u16,
  event: Event,
) -> Bool {
  proved require are_alike(stream, moved, shift)

  claim result

  var first = viewer, second = viewer
  plan = apply(edit first, stream, event)
  moved_plan = apply(edit second, moved, shifted(event, shift))

  // This keeps the numbers' arithmetic out of the search below.
  prove if event is :lost(number) | :received(number) {
    stream.age_of(number) == moved.age_of(number +% shift)
  }

  // Taking the events one at a time keeps the search short.
  prove first == second and plan.decision == moved_plan.decision by { cases event }
  first == second
    and plan.decision == moved_plan.decision
    and plan.newest == stream.newest
    and moved_plan.newest == moved.newest
    and plan.newest_serial == moved_plan.newest_serial
}

// The same decision names the same frames, in the same order.
pub fn sets_agree(frames: Frames, shift: u16) -> Bool {
  claim result

  var first = frames, second = Frames { ..frames, newest: frames.newest +% shift }
  first.next().map(number => number +% shift) == second.next() and first.window == second.window
}

pub proof fn members_agree(frames: Frames, shift: u16, number: FrameNumber) {
  claim frames.has(number)
    == Frames { ..frames, newest: frames.newest +% shift }.has(number +% shift)
}

spec fn have_asked_alike(requester: Requester, moved: Requester, shift: u16) -> Bool {
  requester.retry_after == moved.retry_after
    and requester.max_tries == moved.max_tries
    and requester.keyframe_asked_at == moved.keyframe_asked_at
    and every number: FrameNumber {
      requester.asked_at(number) == moved.asked_at(number +% shift)
    }
    and every number: FrameNumber { requester.tally(number) == moved.tally(number +% shift) }
}

pub proof fn new_ones_are_alike(retry_after: Duration, max_tries: MaxTries?, shift: u16) {
  claim are_alike(Stream.new(), Stream.new(), shift)
  claim have_asked_alike(
    Requester.new(retry_after, max_tries),
    Requester.new(retry_after, max_tries),
    shift,
  )
}

pub fn requesters_agree(
  edit requester: Requester,
  edit moved: Requester,
  shift: u16,
  plan: Plan,
  now: MonotonicTime,
) -> ProofOnly<Bool> {
  proved require have_asked_alike(requester, moved, shift)

  claim result and have_asked_alike(requester, moved, shift)

  moved_plan = Plan { ..plan, newest: plan.newest +% shift }
  due = requester.take_repairs(plan, now)
  moved_due = moved.take_repairs(moved_plan, now)
  spec repairs_agree = every number: FrameNumber {
    due.has(number) == moved_due.has(number +% shift)
  }

  prove every number: FrameNumber { due.has(number) == moved_due.has(number +% shift) }

  prove every number: FrameNumber {
    requester.asked_at(number) == moved.asked_at(number +% shift)
      and requester.tally(number) == moved.tally(number +% shift)
  } by {
    spec listed = in_window(number, plan.newest)
    prove listed +% shift == in_window(number +% shift, moved_plan.newest)
    prove plan.serial_of(listed) == moved_plan.serial_of(listed +% shift)
  }

  keyframes_agree = requester.take_keyframe(plan, now) == moved.take_keyframe(moved_plan, now)
  proof_only(repairs_agree and keyframes_agree)
}

fn shifted(event: Event, shift: u16) -> Event {
  match event {
    :lost(number) => :lost(number +% shift)
    :received(number) => :received(number +% shift)
    :update | :set_max_layer(_) | :set_patience(_) => event
  }
}
