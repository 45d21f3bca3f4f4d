// One viewer's share of a stream, and the decisions about what to send it.
//
// These words have one meaning each, here and in the proofs. A frame is:
// - held if it has arrived, and has been neither sent nor dropped.
// - wanted if it's in the viewer's layers, is timely or of layer 0, and has no keyframe after it.
// - needed if the viewer is waiting to show it, or it holds up another needed frame. The viewer
//   waits to show its held frames and its `unshown` ones. Only needed frames are repaired or
//   resent.
// - protected if it's held and wanted, or such a frame may need it. Unlike "needed", that allows
//   for everything that a missing frame could need.
// - given up if it's dropped because of patience: it's overdue, above layer 0 and not protected.
// - dispensable if it's held, and is to be given up or has been made obsolete by a keyframe.

part proofs/viewer/consequences
part proofs/viewer/keeping
part proofs/viewer/needs
part proofs/viewer/patience
part proofs/viewer/settling
part proofs/viewer/terms
part proofs/viewer/words

import ./frames { FrameNumber, Layer }
import ./history { History }
import ./plan { Decision, Plan }
import ./stream { Stream }
import ./window {
  Age, before_newest, includes, max_age, older_than, only, overflows, pop_oldest, runs_from, slide,
}

const newer_half: u64 = 0xffff_ffff

// How far behind the newest a frame can be before it's overdue. From 63 up, none in the window is.
pub type Patience = u8

// A viewer follows one stream for life. Nothing ties the two, so always pass it the same one.
pub type Viewer {
  pub readonly max_layer: Layer,
  pub readonly patience: Patience = max_age,
  needs_keyframe: Bool = false,
  // Where the stream's history stood when the windows below were last slid.
  position: u32 = 0,
  sent: u64 = 0,
  // The sent frames, less those that the viewer reported lost and hasn't since reported received.
  received: u64 = 0,
  // The frames that have been sent again since they were last reported lost.
  resent: u64 = 0,
  // The received frames whose needs are all usable.
  usable: u64 = 0,
  // The dropped frames, which will never be sent.
  withheld: u64 = 0,
  // The withheld frames that the viewer misses, as happens just after it moves up a layer.
  stranded: u64 = 0,
  // The frames that the viewer is waiting to show, and all that those are waiting for.
  needed: u64 = 0,
}
  claim (@sent & @withheld) == 0 and (@stranded & ~@withheld) == 0
  claim (@received & ~@sent) == 0 and (@usable & ~@received) == 0

// Makes a viewer that takes the layers from 0 to `max_layer`. It may join a stream at any time.
pub fn Viewer.new(max_layer: Layer) -> Viewer {
  claim result.max_layer == max_layer and result.patience == 63

  Viewer { max_layer }
}

// Decides on the frames that the stream has gained. Call it after each one that's accepted.
pub fn Viewer.update(edit self, stream: Stream) -> Plan {
  claim never allocates
  claim terminates
  claim keeps_rules(old self, self, stream, result.decision)
  claim takes_reports(old self, self, lost: 0, received: 0)

  @catch_up(stream.history)
  @plan(stream)
}

// Changes which layers the viewer takes. Frames that were dropped stay dropped, so a new layer
// starts at its first frame that needs none of them. If it hasn't started a window later, the
// viewer needs a keyframe.
pub fn Viewer.set_max_layer(edit self, stream: Stream, max_layer: Layer) -> Plan {
  claim never allocates
  claim terminates
  claim keeps_rules(old self, self, stream, result.decision)
  claim takes_reports(old self, self, lost: 0, received: 0) and @max_layer == max_layer

  @catch_up(stream.history)
  @max_layer = max_layer
  @stranded = stream.history.up_to_layer(@stranded, max_layer)
  @plan(stream)
}

// Changes how long the viewer waits, from this plan on. Overdue frames above layer 0 are given up,
// unless a timely or base frame is waiting for them. Frames that were dropped stay dropped.
pub fn Viewer.set_patience(edit self, stream: Stream, patience: Patience) -> Plan {
  claim never allocates
  claim terminates
  claim keeps_rules(old self, self, stream, result.decision)
  claim takes_reports(old self, self, lost: 0, received: 0) and @patience == patience

  @catch_up(stream.history)
  @patience = patience
  @plan(stream)
}

// Notes that a frame didn't reach the viewer. Each report gets one resend, as soon as the frame is
// needed. Report only frames that the viewer was sent. Others are ignored, except that one that has
// left the window is taken to have been sent unless it's from before the stream's earliest.
pub fn Viewer.report_lost(edit self, stream: Stream, number: FrameNumber) -> Plan {
  claim never allocates
  claim terminates
  claim keeps_rules(old self, self, stream, result.decision)
  claim takes_reports(old self, self, lost: stream.bit_for(number), received: 0)
  claim answers_base_losses(stream.bit_for(number) & @lost(), result.decision, stream.history)

  @catch_up(stream.history)
  @mark_lost(stream.history, stream.age_of(number))
  spec passed = @passed()
  plan = @plan(stream)
  proof report_adds_no_straggler(passed, old self, self, stream, plan.decision)
  plan
}

// Notes that a lost frame has now reached the viewer. Until then it counts as unrepaired, so if
// your viewers don't acknowledge frames, call this as you resend one.
pub fn Viewer.report_received(edit self, stream: Stream, number: FrameNumber) -> Plan {
  claim never allocates
  claim terminates
  claim keeps_rules(old self, self, stream, result.decision)
  claim takes_reports(old self, self, lost: 0, received: stream.bit_for(number))

  @catch_up(stream.history)
  @mark_received(stream.age_of(number))
  @plan(stream)
}

fn Viewer.mark_lost(edit self, history: History, behind: Int) {
  spec reported = if 0 <= behind < 64 { only(behind) } else { 0 }
  claim @lost() == ((old self).lost() | (reported & @sent))
  claim (reported & @lost() & @resent) == 0
  claim every age in 0..64 {
    if includes(@passed(), age) { includes((old self).passed(), age) }
  }

  claim if old @needs_keyframe { @needs_keyframe }

  if Age.of(behind) is some(age) {
    if not includes(@sent, age) { return }
    @received &= ~only(age)
    @usable &= ~history.with_dependents(age, @usable)
    @resent &= ~only(age)
  } else if 0 < behind <= history.earliest_age {
    @usable &= ~history.with_dependents(behind, @usable)

    // It has left the window, so assume that it's needed unless a keyframe made a clean start.
    if history.keyframes == 0 or history.needs_others(~history.replaced()) {
      @needs_keyframe = true
    }
  }
}

fn Viewer.mark_received(edit self, behind: Int) {
  spec reported = if 0 <= behind < 64 { only(behind) } else { 0 }
  claim @lost() == ((old self).lost() & ~reported)

  if Age.of(behind) is some(age) { @received |= only(age) & @sent }
}

fn Viewer.catch_up(edit self, history: History) {
  claim @lost() == slide((old self).lost(), history.position -% old @position)

  distance = history.position -% @position

  // A few stranded frames are normal, and aren't worth a keyframe unless more keep coming.
  is_stuck = overflows(@stranded, distance) and (@stranded & newer_half) != 0
  if is_stuck or overflows(@needed, distance) or history.awaits_keyframe { @needs_keyframe = true }

  @position = history.position
  @sent = slide(@sent, distance)
  @received = slide(@received, distance)
  @resent = slide(@resent, distance)
  @usable = slide(@usable, distance)
  @withheld = slide(@withheld, distance)
  @stranded = slide(@stranded, distance)
  @needed = slide(@needed, distance)
}

fn Viewer.plan(edit self, stream: Stream) -> Plan {
  claim may_send(result.decision.forward, stream.history, @sent, @max_layer)
  claim answers_base_losses(@lost() & ~(old @resent), result.decision, stream.history)
  claim @lost() == (old self).lost()

  decision = @decide_quickly(stream.history) else @decide(stream.history)
  Plan { newest: stream.newest, newest_serial: stream.history.newest_serial, decision }
}

// A shortcut for the usual case, in which only the newest frame is unsettled, and it isn't a
// keyframe and needn't be held. It does what `decide` would, or else nothing.
inline fn Viewer.decide_quickly(edit self, history: History) -> Decision? {
  claim if result is some(decision) and decision.forward != 0 {
    decision.forward == 1 and is_ready(0, history, @sent, @max_layer)
  }

  claim if result is some(decision) { is_sound(decision, (old self).so_far(), self, history) } by {
    // These parts of `is_sound` are found only one at a time.
    if result is some(made) {
      prove is_recorded(made, old @sent, old @withheld, self)
      prove may_send(made.forward, history, @sent, @max_layer)
      prove holds_nothing_back(made.drop, (old self).passed(), self, history)
      prove tracks_needs(made, self, history)
      prove serves_wanted_frames((old self).held(history), made, self, history)
    }
  }

  claim if result is none { self == old self }
  claim @lost() == (old self).lost() and (result is none or (@lost() & history.arrived) == 0)

  newest = only(0)
  if @unsettled(history) != newest or includes(@sent | history.keyframes, 0) { return none }

  forward = if history.layer(0) <= @max_layer { newest } else { 0 }
  if forward != 0 and (history.reaches_outside(0) or (history.needs(0) & ~@usable) != 0) {
    return none
  }

  proof usable_frames_were_sent(history.needs(0), @usable, @received, @sent)
  drop = newest & ~forward
  @sent |= forward
  @received |= forward
  @usable |= forward
  @withheld |= drop
  @needed = 0
  Decision {
    resend: 0,
    forward,
    drop,
    repair: 0,
    usable: @usable,
    needs_keyframe: @needs_keyframe,
    is_stalled: false,
  }
}

fn Viewer.decide(edit self, history: History) -> Decision {
  claim is_sound(result, (old self).so_far(), self, history)
  claim @lost() == (old self).lost()
  claim if old @needs_keyframe { @needs_keyframe or has_new_keyframe(history, old @sent) }
  claim answers_base_losses(@lost() & ~(old @resent), result, history) by {
    resends_base_losses(old @resent, result, self, history)
  }

  before = self
  if (history.latest_keyframe() & ~@sent) != 0 { @start_afresh(history) }
  expired = @settle(history)
  spec settled = self
  @drop_abandoned(history)
  proof abandons_by_rules(before.so_far(), settled, self, history)
  @find_needed(history, expired)
  @resent |= @lost() & @needed
  proof keeps_only_what_helps(settled, self, history)

  Decision {
    resend: @resent & ~before.resent,
    forward: @sent & ~before.sent,
    drop: @withheld & ~before.withheld,
    repair: @needed & ~history.arrived,
    usable: @usable,
    needs_keyframe: @needs_keyframe,
    is_stalled: (@held(history) & ~before_newest(@usable)) != 0,
  }
}

// A keyframe is about to be sent, which answers the viewer's request, unless it's so late that a
// frame after it is already stranded.
fn Viewer.start_afresh(edit self, history: History) {
  @stranded &= ~history.replaced()
  if @stranded == 0 { @needs_keyframe = false }
}

// Sends or withholds each frame that needn't be held, and finds those that have become usable. A
// frame only needs older ones, so one pass from the oldest releases a whole chain. Returns the
// expired frames, which can't become usable because they rest on one that has left the window.
fn Viewer.settle(edit self, history: History) -> u64 {
  claim has_settled_by_rules(old self, self, history)
  claim @lost() == (old self).lost()
  claim if old @needs_keyframe { @needs_keyframe }

  dispensable = @dispensable(history)
  passed = @passed()
  var expired: u64 = 0, rest = @unsettled(history)
  proof explains_none(self, dispensable, history)
  while rest != 0 {
    decreases rest
    invariant Progress { viewer: self, rest, expired }.is_sound(old self, history)

    spec before = Progress { viewer: self, rest, expired }
    age = pop_oldest(edit rest)
    @settle_frame(history, age, dispensable, passed, edit expired)
    proof progress_stays_sound(old self, before, age, self, expired, history)
  }

  proof progress_ends_by_rules(old self, self, expired, history)
  expired
}

fn Viewer.settle_frame(
  edit self,
  history: History,
  age: Age,
  dispensable: u64,
  passed: u64,
  edit expired: u64,
) {
  proved require includes(history.arrived, age), not includes(@withheld | @usable | expired, age)
  proved require @has_left_unusable(expired)
  proved require if includes(dispensable, age) {
    includes(history.replaced(), age) or is_too_late(age, @patience, history)
  }

  claim is_settled(age, passed, self, history)
  claim changes_only(age, old self, self) and gains_at_most(age, old expired, expired)
  claim @has_left_unusable(expired)
  claim @lost() == (old self).lost()
  claim if @sent != old @sent { is_ready(age, history, old @sent, @max_layer) }
  claim if includes(dispensable, age) and not includes(old @sent, age) { includes(@withheld, age) }
  claim if includes(@withheld, age) {
    is_explained(age, dispensable, passed, old expired, self, history)
  }

  is_held = not includes(@sent, age)
  needs = history.needs(age)

  // A straggler can't be sent, but nobody will miss it, so it's dropped as if it were dispensable.
  is_straggler = includes(passed, age) and history.layer(age) > 0 and history.reaches_outside(age)
  if is_held and (history.layer(age) > @max_layer or includes(dispensable, age) or is_straggler) {
    @withheld |= only(age)
  } else if history.reaches_outside(age) or (needs & expired) != 0 {
    expired |= only(age)
    if is_held {
      @strand(age)
      @needs_keyframe = true
    }
  } else {
    spec before = self
    if is_held { @try_to_send(history, age, needs) }
    @try_to_show(age, needs)
    proof misses_bit(needs, age, before, self)
    proof misses_bit(expired, age, before, self)
  }
}

fn Viewer.try_to_send(edit self, history: History, age: Age, needs: u64) {
  proved require not includes(@sent | @withheld, age)

  spec is_sent = (needs & ~(old @sent)) == 0
  spec is_stranded = not is_sent and (needs & old @withheld) != 0
  claim changes_only(age, old self, self)
  claim includes(@sent, age) == is_sent and includes(@withheld, age) == is_stranded
  claim includes(@stranded, age) == is_stranded
  claim @lost() == (old self).lost()

  if (needs & ~@sent) == 0 {
    @sent |= only(age)
    @received |= only(age)
  } else if (needs & @withheld) != 0 {
    @strand(age)

    // A higher layer usually starts again by itself, so `catch_up` gives it a window to do so.
    if history.layer(age) == 0 and not includes(history.replaced(), age) { @needs_keyframe = true }
  }
}

fn Viewer.try_to_show(edit self, age: Age, needs: u64) {
  claim gains_at_most(age, old @usable, @usable)
  claim if (needs & ~(old @usable)) == 0 and includes(@received, age) { includes(@usable, age) }

  if (needs & ~@usable) == 0 and includes(@received, age) { @usable |= only(age) }
}

fn Viewer.strand(edit self, age: Age) {
  proved require not includes(@sent, age)

  @withheld |= only(age)
  @stranded |= only(age)
}

// Drops the frames that were being kept only for one that `settle` has just dropped.
fn Viewer.drop_abandoned(edit self, history: History) {
  claim (old @withheld & ~@withheld) == 0
  claim (@withheld & ~(old @withheld) & ~history.arrived) == 0
  claim @withheld == (old @withheld | (old self).dispensable(history))

  @withheld |= @dispensable(history)
}

// The held frames that the viewer wants neither for their own sake nor for another's.
fn Viewer.dispensable(self, history: History) -> u64 {
  claim are_dispensable(result, self, history)
  claim leaves_just(@protected(history), result, self, history)

  held = @held(history)

  // This is only for speed. With the default patience nothing is overdue, so unless a keyframe has
  // replaced a held frame, the work below would find nothing.
  if @patience >= max_age and (held & history.replaced()) == 0 { return 0 }

  late = @too_late(history, held)
  given_up = if late == 0 { 0 } else { late & ~@protected(history) }
  spec protected = @protected(history)
  prove every age in 0..64 {
    includes(given_up, age)
      == (includes(held, age)
        and is_too_late(age, @patience, history)
        and not includes(protected, age))
  }

  obsolete = @obsolete(history, held & ~given_up)
  proof both_are_dispensable(given_up, obsolete, protected, self, history)
  given_up | obsolete
}

// The held frames that are wanted for their own sake, and all that they may be waiting for. A
// missing frame may need any that's older.
fn Viewer.protected(self, history: History) -> u64 {
  claim has_possible_needs(result, @usable, history)
  claim is_chain(result, @held(history), @max_layer, @patience, history)
  claim every age in 0..64 {
    if includes(@held(history), age) and is_wanted(age, @max_layer, @patience, history) {
      includes(result, age)
    }
  }

  needed = @with_unmet_needs(history, @wanted(history, @held(history)))
  needed | before_newest(needed & ~history.arrived)
}

// Those of `held` from before the latest keyframe that none after it may need. A missing frame from
// before the keyframe may need any that's older.
fn Viewer.obsolete(self, history: History, held: u64) -> u64 {
  spec protected = @protected(history)
  proved require (held & ~@held(history)) == 0
  proved require every age in 0..64 {
    if includes(held & ~history.replaced(), age) and history.layer(age) <= @max_layer {
      includes(protected, age)
    }
  }

  claim (result & ~(held & history.replaced())) == 0
  claim are_unneeded(result, held, @max_layer, history)
  claim every age in 0..64 {
    if includes(held & ~result, age) and history.layer(age) <= @max_layer {
      includes(protected, age)
    }
  }

  replaced = history.replaced()
  if (held & replaced) == 0 { return 0 }

  needed = @with_unmet_needs(history, history.up_to_layer(held & ~replaced, @max_layer))
  missing = needed & replaced & ~history.arrived
  obsolete = held & replaced & ~needed & ~before_newest(missing)
  proof stays_within(needed, protected, @usable, history, 64)
  proof spares_needs(obsolete, held, needed, missing, protected, self, history)
  obsolete
}

fn Viewer.find_needed(edit self, history: History, expired: u64) {
  claim (@held(history) & ~@needed) == 0
  claim needs_only_what_matters(self, history) and needs_all_that_matters(self, history)
  claim asks_if_frozen(self, history)
  claim if old @needs_keyframe { @needs_keyframe }

  unshown = @unshown(history)
  if (unshown & expired) != 0 { @needs_keyframe = true }
  @ask_if_frozen(history, @held(history) | unshown)
  @needed = @with_unmet_needs(history, @held(history) | (unshown & ~expired))
  spec known = @needed
  @need_bursts(history)
  proof bursts_need_nothing(known, @needed, @usable, history)
}

// The sent frames that are still worth making usable: those that the viewer has but can't show, and
// lost ones that are of layer 0 or newer than anything it can show, unless they're too late.
fn Viewer.unshown(self, history: History) -> u64 {
  claim every age in 0..64 {
    includes(@held(history) | result, age) == is_waiting_to_show(age, self, history)
  }

  lost = history.up_to_layer(@lost(), 0) | (@lost() & ~before_newest(@usable))
  @wanted(history, (@received & ~@usable) | lost)
}

// The viewer is frozen if it's waiting to show an overdue base frame, and can show nothing newer.
fn Viewer.ask_if_frozen(edit self, history: History, to_show: u64) {
  proved require every age in 0..64 {
    includes(to_show, age) == is_waiting_to_show(age, self, history)
  }

  claim asks_if_frozen(self, history)
  claim if old @needs_keyframe { @needs_keyframe }

  if @patience >= max_age { return }
  frozen = history.up_to_layer(to_show & @overdue() & ~before_newest(@usable), 0)
  if frozen != 0 { @needs_keyframe = true }
}

// These frames, and all the unusable ones that they need, directly or not.
fn Viewer.with_unmet_needs(self, history: History, frames: u64) -> u64 {
  claim (frames & ~result) == 0 and has_unmet_needs_of(result, result, @usable, history)
  claim every age in 0..64 {
    if includes(result, age) {
      includes(frames, age) or holds_up(age, result, @usable, history)
    }
  }

  var needed = frames, rest = frames & history.arrived
  while rest != 0 {
    decreases rest | ~needed
    invariant (rest & ~(needed & history.arrived)) == 0
    invariant has_unmet_needs_of(needed, needed & ~rest, @usable, history)
    invariant every age in 0..64 {
      if includes(needed, age) {
        includes(frames, age) or holds_up(age, needed, @usable, history)
      }
    }

    spec queued = rest
    age = pop_oldest(edit rest)
    found = history.needs(age) & ~@usable & ~needed
    proof fewer_unvisited(queued, rest, needed, found)
    needed |= found
    rest |= found & history.arrived
  }

  needed
}

// Nobody knows what a missing frame needs, so it's taken to need the gap just before it. Finding
// out would take a round trip for each frame of a burst. The guess isn't worth making once the
// viewer needs a keyframe, as it does if the burst runs to the end of the window.
fn Viewer.need_bursts(edit self, history: History) {
  claim every age in 0..64 {
    if includes(old @needed, age) {
      includes(@needed, age)
    } else {
      not includes(@needed, age) or is_in_burst(age, @needed, history)
    }
  }

  guessed = runs_from(@needed, history.gaps) & ~@needed
  if includes(guessed, max_age) { @needs_keyframe = true }
  if not @needs_keyframe { @needed |= guessed }
}

// Those of `frames` that the viewer wants for their own sake.
fn Viewer.wanted(self, history: History, frames: u64) -> u64 {
  claim every age in 0..64 {
    includes(result, age)
      == (includes(frames, age) and is_wanted(age, @max_layer, @patience, history))
  }

  if frames == 0 { return 0 }
  in_layers = history.up_to_layer(frames & ~history.replaced(), @max_layer)
  in_layers & ~@too_late(history, in_layers)
}

// Those of `frames` that are overdue and above layer 0.
fn Viewer.too_late(self, history: History, frames: u64) -> u64 {
  claim every age in 0..64 {
    includes(result, age) == (includes(frames, age) and is_too_late(age, @patience, history))
  }

  overdue = frames & @overdue()
  overdue & ~history.up_to_layer(overdue, 0)
}

fn Viewer.overdue(self) -> u64 {
  claim every age in 0..64 { includes(result, age) == (age > @patience) }

  if @patience < max_age { older_than(@patience) } else { 0 }
}

// The frames that are older than a usable one, and that the last plan wasn't waiting for.
fn Viewer.passed(self) -> u64 { before_newest(@usable) & ~@needed }

fn Viewer.unsettled(self, history: History) -> u64 { history.arrived & ~@usable & ~@withheld }

fn Viewer.held(self, history: History) -> u64 { history.arrived & ~@sent & ~@withheld }

fn Viewer.lost(self) -> u64 { @sent & ~@received }
