// The answer that a viewer gives to each event.

import ./frames { FrameNumber, Frames, Serial }
import ./window { includes }

// A plan's contents, by age.
internal data Decision {
  resend: u64,
  forward: u64,
  drop: u64,
  repair: u64,
  usable: u64,
  needs_keyframe: Bool,
  // The viewer is left holding a frame that's newer than any usable one.
  is_stalled: Bool,
}

// What the server should do for one viewer. The viewer assumes that it's carried out.
pub type Plan {
  internal newest: FrameNumber,
  internal newest_serial: Serial,
  internal decision: Decision,
}

// The viewer lost these and needs them. Send them again, ahead of those in `forward`.
pub fn Plan.resend(self) -> Frames { @frames(@decision.resend) }

// Send these to the viewer, in order. They can include frames that were held earlier.
pub fn Plan.forward(self) -> Frames { @frames(@decision.forward) }

// These will never be sent to this viewer.
pub fn Plan.drop(self) -> Frames { @frames(@decision.drop) }

// The frames that never reached the server, and are worth requesting from the sender. Each stays
// listed for as long as this viewer is waiting for it.
pub fn Plan.repair(self) -> Frames { @frames(@decision.repair) }

// Whether to request a keyframe from the sender. It stays true until one is forwarded that's newer
// than the frames that the viewer has missed.
pub fn Plan.needs_keyframe(self) -> Bool { @decision.needs_keyframe }

// The frames in the window that the viewer is known to be able to show, going by its reports.
pub fn Plan.usable(self) -> Frames { @frames(@decision.usable) }

internal fn Plan.serial_of(self, number: FrameNumber) -> Serial {
  @newest_serial -% u64(@newest -% number)
}

fn Plan.frames(self, window: u64) -> Frames { Frames { newest: @newest, window } }

// The viewer's claims are about a decision. This carries them over to what a caller reads.
pub proof fn plan_lists_its_decision(plan: Plan, number: FrameNumber) {
  claim plan.resend().has(number) == plan.lists(plan.decision.resend, number)
  claim plan.forward().has(number) == plan.lists(plan.decision.forward, number)
  claim plan.drop().has(number) == plan.lists(plan.decision.drop, number)
  claim plan.repair().has(number) == plan.lists(plan.decision.repair, number)
  claim plan.usable().has(number) == plan.lists(plan.decision.usable, number)
  claim plan.needs_keyframe() == plan.decision.needs_keyframe
}

spec fn Plan.lists(self, window: u64, number: FrameNumber) -> Bool {
  age = Int(@newest -% number)
  age < 64 and includes(window, age)
}
