// The terms that a viewer's claims are written in.

part of viewer

// What each of a viewer's five calls claims, whatever the event.
spec fn keeps_rules(before: Viewer, after: Viewer, stream: Stream, decision: Decision) -> Bool {
  after.position == stream.history.position
    and is_sound(decision, before.so_far_in(stream), after, stream.history)
    and misses_no_keyframe(before, stream.history, decision)
}

// What a viewer's earlier plans have sent, dropped and passed.
spec data SoFar { sent: u64, withheld: u64, passed: u64 }

spec fn Viewer.so_far(self) -> SoFar {
  SoFar { sent: @sent, withheld: @withheld, passed: @passed() }
}

// The same, in the ages of a stream that may have moved on.
spec fn Viewer.so_far_in(self, stream: Stream) -> SoFar {
  lag = @lag(stream)
  SoFar { sent: slide(@sent, lag), withheld: slide(@withheld, lag), passed: @passed_in(stream) }
}

// What's claimed of every decision, and of the viewer that it leaves.
spec fn is_sound(decision: Decision, earlier: SoFar, viewer: Viewer, history: History) -> Bool {
  undecided = history.arrived & ~earlier.sent & ~earlier.withheld
  is_recorded(decision, earlier.sent, earlier.withheld, viewer)
    and may_send(decision.forward, history, viewer.sent, viewer.max_layer)
    and holds_nothing_back(decision.drop, earlier.passed, viewer, history)
    and repairs_just_what_matters(decision, viewer, history)
    and tracks_needs(decision, viewer, history)
    and reports_keyframe_and_stall(decision, viewer, history)
    and asks_if_frozen(viewer, history)
    and gives_up_nothing_wanted(earlier.withheld, earlier.passed, viewer, history)
    and serves_wanted_frames(undecided, decision, viewer, history)
}

// The frame has arrived, is in the viewer's layers, and needs only frames that are sent.
spec fn is_ready(age: Age, history: History, sent: u64, max_layer: Layer) -> Bool {
  includes(history.arrived, age)
    and history.layer(age) <= max_layer
    and not history.reaches_outside(age)
    and (history.needs(age) & ~sent) == 0
}

spec fn may_send(frames: u64, history: History, sent: u64, max_layer: Layer) -> Bool {
  every age in 0..64 {
    if includes(frames, age) { is_ready(age, history, sent, max_layer) }
  }
}

// The frame is overdue and above layer 0.
spec fn is_too_late(age: Age, patience: Patience, history: History) -> Bool {
  age > patience and history.layer(age) > 0
}

// The frame is in the viewer's layers, is timely or of layer 0, and has no keyframe after it.
spec fn is_wanted(age: Age, max_layer: Layer, patience: Patience, history: History) -> Bool {
  history.layer(age) <= max_layer
    and not is_too_late(age, patience, history)
    and not history.has_keyframe_after(age)
}

// A missing frame may need any that's older.
spec fn may_need(newer: Age, age: Age, history: History) -> Bool {
  newer < age and (includes(history.needs(newer), age) or not includes(history.arrived, newer))
}

// There's a reason for each frame that was just dropped, is still held, or can't be shown yet.
spec fn holds_nothing_back(dropped: u64, passed: u64, viewer: Viewer, history: History) -> Bool {
  every age in 0..64 {
    if includes(dropped | (history.arrived & ~viewer.withheld), age) {
      includes(history.arrived, age) and is_settled(age, passed, viewer, history)
    }
  }
}

spec fn is_settled(age: Age, passed: u64, viewer: Viewer, history: History) -> Bool {
  needs = history.needs(age)
  if includes(viewer.withheld, age) {
    may_drop(age, passed, viewer, history)
  } else if includes(viewer.sent, age) {
    could_show = not history.reaches_outside(age) and (needs & ~viewer.usable) == 0
    includes(viewer.usable, age) or not (could_show and includes(viewer.received, age))
  } else {
    history.layer(age) <= viewer.max_layer
      and not history.reaches_outside(age)
      and (needs & ~viewer.sent) != 0
      and (needs & viewer.withheld) == 0
  }
}

// A wanted frame is dropped only for lack of one that it needs. That costs a keyframe, unless it's
// a straggler, or is above layer 0 and needs a dropped frame.
spec fn may_drop(age: Age, passed: u64, viewer: Viewer, history: History) -> Bool {
  needs = history.needs(age)
  if not is_wanted(age, viewer.max_layer, viewer.patience, history) {
    true
  } else if history.reaches_outside(age) {
    viewer.needs_keyframe or is_straggler(age, passed, history)
  } else {
    ((needs & viewer.withheld) != 0 and (viewer.needs_keyframe or history.layer(age) > 0))
      or ((needs & viewer.sent & ~viewer.usable) != 0 and viewer.needs_keyframe)
  }
}

// The frame can't be sent, since it needs one that has left the window. But nobody will miss it,
// since it's above layer 0 and the picture had `passed` it.
spec fn is_straggler(age: Age, passed: u64, history: History) -> Bool {
  history.reaches_outside(age) and history.layer(age) > 0 and includes(passed, age)
}

// Rule 9. Each frame that's forwarded may help a wanted one that was `undecided` before this plan.
// Each that's left held may help a wanted one that's held too. Each that's needed, and so repaired
// or resent, may help a wanted one that's held, or was sent and isn't usable.
spec fn serves_wanted_frames(
  undecided: u64,
  decision: Decision,
  viewer: Viewer,
  history: History,
) -> Bool {
  held = viewer.held(history)
  unusable = held | (viewer.sent & ~viewer.usable)
  all_may_help(decision.forward, undecided, viewer.max_layer, viewer.patience, history)
    and all_may_help(held, held, viewer.max_layer, viewer.patience, history)
    and all_may_help(viewer.needed, unusable, viewer.max_layer, viewer.patience, history)
}

spec fn all_may_help(
  frames: u64,
  waiting: u64,
  max_layer: Layer,
  patience: Patience,
  history: History,
) -> Bool {
  every age in 0..64 {
    if includes(frames, age) { may_help(age, waiting, max_layer, patience, history) }
  }
}

// The frame is a wanted one of `waiting`, or one of those may need it, directly or through others.
spec fn may_help(
  age: Age,
  waiting: u64,
  max_layer: Layer,
  patience: Patience,
  history: History,
) -> Bool {
  decreases age

  (includes(waiting, age) and is_wanted(age, max_layer, patience, history)) or any newer in 0..age {
    may_need(newer, age, history) and may_help(newer, waiting, max_layer, patience, history)
  }
}

// Rule 9, of the frames that have been dropped since the `earlier` ones. If one is wanted, or a
// held frame may be waiting for it, then it's lost for a reason that has nothing to do with
// patience. `holds_nothing_back` adds that no held frame is known to need a dropped one.
spec fn gives_up_nothing_wanted(
  earlier: u64,
  passed: u64,
  viewer: Viewer,
  history: History,
) -> Bool {
  opaque

  every age in 0..64 {
    if includes(viewer.withheld & ~earlier, age) {
      if includes(viewer.stranded, age) or is_straggler(age, passed, history) {
        is_doomed(age, earlier, passed, viewer, history)
      } else {
        history.layer(age) > viewer.max_layer
          or history.has_keyframe_after(age)
          or (is_too_late(age, viewer.patience, history)
            and not is_behind_gap(age, viewer, history))
      }
    }
  }
}

// The frame needs one that has left the window, was dropped earlier, was sent and isn't usable, is
// above the viewer's layers, or is doomed in its turn, as a stranded one or a straggler is.
spec fn is_doomed(age: Age, earlier: u64, passed: u64, viewer: Viewer, history: History) -> Bool {
  history.reaches_outside(age) or any other in 0..64 {
    includes(history.needs(age), other)
      and (includes(earlier | (viewer.sent & ~viewer.usable) | viewer.stranded, other)
        or (includes(viewer.withheld, other)
          and (history.layer(other) > viewer.max_layer or is_straggler(other, passed, history))))
  }
}

// A held frame is waiting for a missing one that's newer than this, and so may need it.
spec fn is_behind_gap(age: Age, viewer: Viewer, history: History) -> Bool {
  any missing in 0..64 {
    missing < age and not includes(history.arrived, missing) and any held in 0..64 {
      includes(viewer.held(history), held)
        and history.layer(held) <= viewer.max_layer
        and includes(history.needs(held) & ~viewer.sent, missing)
    }
  }
}

// The viewer counts as sent and as withheld just what its plans have forwarded and dropped, decides
// no frame twice, and resends only what it has sent.
spec fn keeps_record(before: Viewer, after: Viewer, history: History, decision: Decision) -> Bool {
  distance = history.position -% before.position
  after.position == history.position
    and is_recorded(decision, slide(before.sent, distance), slide(before.withheld, distance), after)
}

spec fn is_recorded(decision: Decision, sent: u64, withheld: u64, after: Viewer) -> Bool {
  grew_by(sent, after.sent, decision.forward)
    and grew_by(withheld, after.withheld, decision.drop)
    and (decision.resend & ~after.sent) == 0
    and decision.usable == after.usable
}

spec fn grew_by(before: u64, after: u64, added: u64) -> Bool {
  (before & added) == 0 and after == (before | added)
}

// A sent frame counts as lost from when it's reported lost until it's reported received.
spec fn takes_reports(before: Viewer, after: Viewer, lost: u64, received: u64) -> Bool {
  distance = after.position -% before.position
  newly_lost = lost & slide(before.sent, distance)
  after.lost() == ((slide(before.lost(), distance) | newly_lost) & ~received)
}

// Rule 7, of these lost frames. It doesn't go by what the viewer is thought to need.
spec fn answers_base_losses(lost: u64, decision: Decision, history: History) -> Bool {
  every age in 0..64 {
    is_base = includes(history.arrived, age) and history.layer(age) == 0
    if includes(lost, age) and is_base and not history.has_keyframe_after(age) {
      includes(decision.resend, age) or decision.needs_keyframe
    }
  }
}

// Just the needed frames are repaired, and none but those is resent.
spec fn repairs_just_what_matters(decision: Decision, viewer: Viewer, history: History) -> Bool {
  decision.repair == (viewer.needed & ~history.arrived)
    and (decision.resend & ~(viewer.needed & viewer.sent & ~viewer.received)) == 0
    and needs_only_what_matters(viewer, history)
    and needs_all_that_matters(viewer, history)
}

// The last two reasons each name a newer needed frame, so a chain of them ends at one that the
// viewer is waiting to show.
spec fn needs_only_what_matters(viewer: Viewer, history: History) -> Bool {
  every age in 0..64 {
    if includes(viewer.needed, age) {
      is_waiting_to_show(age, viewer, history)
        or holds_up(age, viewer.needed, viewer.usable, history)
        or is_in_burst(age, viewer.needed, history)
    }
  }
}

spec fn needs_all_that_matters(viewer: Viewer, history: History) -> Bool {
  has_unmet_needs_of(viewer.needed, viewer.needed, viewer.usable, history) and every age in 0..64 {
    if includes(history.arrived, age) and is_waiting_to_show(age, viewer, history) {
      includes(viewer.needed, age) or viewer.needs_keyframe
    }
  }
}

// The viewer is waiting to show this frame for its own sake.
spec fn is_waiting_to_show(age: Age, viewer: Viewer, history: History) -> Bool {
  if not includes(viewer.sent, age) {
    return includes(history.arrived, age) and not includes(viewer.withheld, age)
  }

  not includes(viewer.usable, age)
    and is_wanted(age, viewer.max_layer, viewer.patience, history)
    and (includes(viewer.received, age)
      or history.layer(age) == 0
      or not includes(before_newest(viewer.usable), age))
}

// The frame can't be shown, and one of `frames` is known to need it.
spec fn holds_up(age: Age, frames: u64, usable: u64, history: History) -> Bool {
  not includes(usable, age) and any newer in 0..64 {
    includes(frames, newer)
      and includes(history.arrived, newer)
      and includes(history.needs(newer), age)
  }
}

// The frame is missing, and so is the next, which is one of `frames`.
spec fn is_in_burst(age: Age, frames: u64, history: History) -> Bool {
  age > 0 and includes(history.gaps, age) and includes(history.gaps & frames, age - 1)
}

spec fn has_unmet_needs_of(needed: u64, frames: u64, usable: u64, history: History) -> Bool {
  every age in 0..64 {
    if holds_up(age, frames, usable, history) { includes(needed, age) }
  }
}

// Once a needed frame has left the window or a numbering has begun, every plan asks for a keyframe
// until a new one comes.
spec fn misses_no_keyframe(before: Viewer, history: History, decision: Decision) -> Bool {
  distance = history.position -% before.position
  is_owed = before.needs_keyframe or overflows(before.needed, distance) or history.awaits_keyframe
  not is_owed or decision.needs_keyframe or has_new_keyframe(history, slide(before.sent, distance))
}

// Every frame that's held, resent or listed for repair counts as needed.
spec fn tracks_needs(decision: Decision, after: Viewer, history: History) -> Bool {
  (after.held(history) & ~after.needed) == 0
    and (decision.resend & ~after.needed) == 0
    and (decision.repair & ~after.needed) == 0
}

// The plan tells a requester whether its viewer needs a keyframe, and whether it's stalled.
spec fn reports_keyframe_and_stall(decision: Decision, viewer: Viewer, history: History) -> Bool {
  decision.needs_keyframe == viewer.needs_keyframe
    and decision.is_stalled == viewer.is_stalled(history)
}

// Rule 9: the picture isn't left stuck at an overdue base frame with no keyframe on its way.
// `reports_keyframe_and_stall` carries the viewer's request over to its plan.
spec fn asks_if_frozen(viewer: Viewer, history: History) -> Bool {
  every age in 0..64 {
    is_waiting = includes(history.arrived & ~viewer.withheld, age)
      and not (includes(viewer.sent, age) and history.has_keyframe_after(age))
    can_move_on = any newer in 0..64 { newer <= age and includes(viewer.usable, newer) }
    if is_waiting and history.layer(age) == 0 and age > viewer.patience and not can_move_on {
      viewer.needs_keyframe
    }
  }
}

// The viewer holds a frame that's newer than any it can show.
internal spec fn Viewer.is_stalled(self, history: History) -> Bool {
  any age in 0..64 { includes(@held(history), age) and not @can_show_newer(age) }
}

spec fn Viewer.can_show_newer(self, age: Age) -> Bool {
  any newer in 0..64 { newer < age and includes(@usable, newer) }
}

spec fn has_new_keyframe(history: History, sent: u64) -> Bool {
  any age in 0..64 {
    history.has_latest_keyframe_at(age) and not includes(sent, age)
  }
}

// How far the stream has slid since the viewer last looked.
internal spec fn Viewer.lag(self, stream: Stream) -> u32 { stream.history.position -% @position }

internal spec fn Viewer.has_sent(self, stream: Stream, age: Age) -> Bool {
  includes(slide(@sent, @lag(stream)), age)
}

// What the viewer had passed at its last plan. All that it held or listed for repair was needed.
spec fn Viewer.passed_in(self, stream: Stream) -> u64 {
  before_newest(slide(@usable, @lag(stream))) & ~slide(@needed, @lag(stream))
}

internal spec fn Viewer.has_withheld(self, stream: Stream, age: Age) -> Bool {
  includes(slide(@withheld, @lag(stream)), age)
}

internal spec fn Viewer.is_owed_keyframe(self, stream: Stream) -> Bool {
  @needs_keyframe or overflows(@needed, @lag(stream))
}
