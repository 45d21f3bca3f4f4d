// The terms that a viewer's claims are written in, and their lemmas. None of this is compiled.

part of viewer

// The frame has arrived, is in the viewer's layers, and needs only frames that are sent.
spec fn is_ready(age: Age, history: History, sent: u64, max_layer: Layer) -> Bool {
  includes(history.arrived, age)
    and history.layer(age) <= max_layer
    and not history.reaches_outside(age)
    and (history.needs(age) & ~sent) == 0
}

spec fn may_send(frames: u64, history: History, sent: u64, max_layer: Layer) -> Bool {
  every age in 0..64 {
    if includes(frames, age) { is_ready(age, history, sent, max_layer) }
  }
}

// There's a reason for each frame that was just dropped, is still held, or can't be shown yet.
spec fn holds_nothing_back(dropped: u64, viewer: Viewer, history: History) -> Bool {
  every age in 0..64 {
    if includes(dropped | (history.arrived & ~viewer.withheld), age) {
      includes(history.arrived, age) and is_settled(age, viewer, history)
    }
  }
}

spec fn is_settled(age: Age, viewer: Viewer, history: History) -> Bool {
  needs = history.needs(age)
  is_in_layers = history.layer(age) <= viewer.max_layer
  could_show = not history.reaches_outside(age) and (needs & ~viewer.usable) == 0
  if includes(viewer.withheld, age) {
    is_beyond_repair = history.reaches_outside(age) or (needs & viewer.sent & ~viewer.usable) != 0
    not is_in_layers
      or includes(history.replaced(), age)
      or (needs & viewer.withheld) != 0
      or (is_beyond_repair and viewer.needs_keyframe)
  } else if includes(viewer.sent, age) {
    includes(viewer.usable, age) or not (could_show and includes(viewer.received, age))
  } else {
    is_in_layers
      and not history.reaches_outside(age)
      and (needs & ~viewer.sent) != 0
      and (needs & viewer.withheld) == 0
  }
}

spec fn Viewer.has_given_up_on(self, frames: u64) -> Bool {
  (frames & (@usable | ~(@sent | @withheld))) == 0
}

spec fn changes_only(age: Age, before: Viewer, after: Viewer) -> Bool {
  gains_at_most(age, before.sent, after.sent)
    and gains_at_most(age, before.received, after.received)
    and gains_at_most(age, before.usable, after.usable)
    and gains_at_most(age, before.withheld, after.withheld)
    and after.max_layer == before.max_layer
    and (after.needs_keyframe or not before.needs_keyframe)
}

spec fn gains_at_most(age: Age, before: u64, after: u64) -> Bool {
  after == before or after == (before | only(age))
}

// The viewer counts as sent and as withheld just what its plans have forwarded and dropped, decides
// no frame twice, and resends only what it has sent.
spec fn keeps_record(before: Viewer, after: Viewer, history: History, decision: Decision) -> Bool {
  distance = history.position -% before.position
  after.position == history.position
    and is_recorded(decision, slide(before.sent, distance), slide(before.withheld, distance), after)
}

spec fn is_recorded(decision: Decision, sent: u64, withheld: u64, after: Viewer) -> Bool {
  grew_by(sent, after.sent, decision.forward)
    and grew_by(withheld, after.withheld, decision.drop)
    and (decision.resend & ~after.sent) == 0
    and decision.usable == after.usable
}

spec fn grew_by(before: u64, after: u64, added: u64) -> Bool {
  (before & added) == 0 and after == (before | added)
}

// A sent frame counts as lost from when it's reported lost until it's reported received.
spec fn takes_reports(before: Viewer, after: Viewer, lost: u64, received: u64) -> Bool {
  distance = after.position -% before.position
  newly_lost = lost & slide(before.sent, distance)
  after.lost() == ((slide(before.lost(), distance) | newly_lost) & ~received)
}

// Just the needed frames are repaired, and none but those is resent.
spec fn repairs_just_what_matters(decision: Decision, viewer: Viewer, history: History) -> Bool {
  decision.repair == (viewer.needed & ~history.arrived)
    and (decision.resend & ~(viewer.needed & viewer.sent & ~viewer.received)) == 0
    and needs_only_what_matters(viewer, history)
    and needs_all_that_matters(viewer, history)
}

// The last two reasons each name a newer needed frame, so a chain of them ends at an awaited one.
spec fn needs_only_what_matters(viewer: Viewer, history: History) -> Bool {
  every age in 0..64 {
    if includes(viewer.needed, age) {
      is_awaited(age, viewer, history)
        or holds_up(age, viewer.needed, viewer.usable, history)
        or is_in_burst(age, viewer.needed, history)
    }
  }
}

spec fn needs_all_that_matters(viewer: Viewer, history: History) -> Bool {
  has_unmet_needs_of(viewer.needed, viewer.needed, viewer.usable, history) and every age in 0..64 {
    if includes(history.arrived, age) and is_awaited(age, viewer, history) {
      includes(viewer.needed, age) or viewer.needs_keyframe
    }
  }
}

// The viewer is waiting to show this frame for its own sake.
spec fn is_awaited(age: Age, viewer: Viewer, history: History) -> Bool {
  if not includes(viewer.sent, age) {
    return includes(history.arrived, age) and not includes(viewer.withheld, age)
  }

  not includes(viewer.usable, age)
    and history.layer(age) <= viewer.max_layer
    and not includes(history.replaced(), age)
    and (includes(viewer.received, age) or not includes(before_newest(viewer.usable), age))
}

// The frame can't be shown, and one of `frames` is known to need it.
spec fn holds_up(age: Age, frames: u64, usable: u64, history: History) -> Bool {
  not includes(usable, age) and any newer in 0..64 {
    includes(frames, newer)
      and includes(history.arrived, newer)
      and includes(history.needs(newer), age)
  }
}

// The frame is missing, and so is the next, which is one of `frames`.
spec fn is_in_burst(age: Age, frames: u64, history: History) -> Bool {
  age > 0 and includes(history.gaps, age) and includes(history.gaps & frames, age - 1)
}

spec fn has_unmet_needs_of(needed: u64, frames: u64, usable: u64, history: History) -> Bool {
  every age in 0..64 {
    if holds_up(age, frames, usable, history) { includes(needed, age) }
  }
}

// Once a needed frame has left the window, every plan asks for a keyframe until a new one comes.
spec fn misses_no_keyframe(
  before: Viewer,
  after: Viewer,
  history: History,
  decision: Decision,
) -> Bool {
  distance = history.position -% before.position
  is_owed = before.needs_keyframe or overflows(before.needed, distance)
  tracks_needs(decision, after, history)
    and (not is_owed
      or decision.needs_keyframe
      or has_new_keyframe(history, slide(before.sent, distance)))
}

// Every frame that's held, resent or listed for repair counts as needed.
spec fn tracks_needs(decision: Decision, after: Viewer, history: History) -> Bool {
  (after.held(history) & ~after.needed) == 0
    and (decision.resend & ~after.needed) == 0
    and (decision.repair & ~after.needed) == 0
    and decision.needs_keyframe == after.needs_keyframe
}

spec fn has_new_keyframe(history: History, sent: u64) -> Bool {
  any age in 0..64 {
    history.has_latest_keyframe_at(age) and not includes(sent, age)
  }
}

// How far the stream has slid since the viewer last looked.
internal spec fn Viewer.lag(self, stream: Stream) -> u32 { stream.history.position -% @position }

internal spec fn Viewer.has_sent(self, stream: Stream, age: Age) -> Bool {
  includes(slide(@sent, @lag(stream)), age)
}

internal spec fn Viewer.has_withheld(self, stream: Stream, age: Age) -> Bool {
  includes(slide(@withheld, @lag(stream)), age)
}

internal spec fn Viewer.is_owed_keyframe(self, stream: Stream) -> Bool {
  @needs_keyframe or overflows(@needed, @lag(stream))
}

internal proof fn Viewer.falls_behind(self, before: Stream, after: Stream, distance: u32) {
  require after.history.position == before.history.position +% distance
  require @lag(before) + distance <= u32.max_value()

  claim @lag(after) == @lag(before) + distance
  claim every age in 0..64 {
    @has_sent(after, age) == (age >= distance and @has_sent(before, age - distance))
      and @has_withheld(after, age) == (age >= distance and @has_withheld(before, age - distance))
  }
}

// Restates what a viewer's calls claim of whole words.
internal proof fn Viewer.frame_by_frame(self, before: Viewer, stream: Stream, decision: Decision) {
  require keeps_record(before, self, stream.history, decision)
  require may_send(decision.forward, stream.history, @sent, @max_layer)

  claim every age in 0..64 {
    @has_sent(stream, age) == (before.has_sent(stream, age) or includes(decision.forward, age))
      and @has_withheld(stream, age)
        == (before.has_withheld(stream, age) or includes(decision.drop, age))
      and not (@has_sent(stream, age) and @has_withheld(stream, age))
      and not (before.has_sent(stream, age) and includes(decision.forward, age))
      and not (before.has_withheld(stream, age) and includes(decision.drop, age))
  }

  claim every age in 0..64 {
    every bit in 0..64 {
      if includes(decision.forward, age) and includes(stream.history.mask(age), bit) {
        age + bit + 1 < 64 and @has_sent(stream, age + bit + 1)
      }
    }
  }
}

// Rule 4 from the viewer's side: none of the reasons in `is_settled` can keep back a frame that it
// wants and could show.
pub proof fn showable_frame_is_forwarded(
  before: Viewer,
  after: Viewer,
  stream: Stream,
  decision: Decision,
  age: Age,
) {
  spec history = stream.history

  require keeps_record(before, after, history, decision)
  require holds_nothing_back(decision.drop, after, history)

  spec is_new = includes(history.arrived, age)
    and not before.has_sent(stream, age)
    and not before.has_withheld(stream, age)
  spec is_wanted = history.layer(age) <= after.max_layer and not history.has_keyframe_after(age)
  spec could_show =
    not history.reaches_outside(age) and (history.needs(age) & ~decision.usable) == 0
  claim if is_new and is_wanted and could_show { includes(decision.forward, age) }

  usable_needs_are_met(history.needs(age), after)
}

proof fn usable_needs_are_met(needs: u64, viewer: Viewer) {
  claim if (needs & ~viewer.usable) == 0 {
    (needs & ~viewer.sent) == 0
      and (needs & viewer.withheld) == 0
      and (needs & viewer.sent & ~viewer.usable) == 0
  }
}

// There's never a reason to hold or drop the latest keyframe.
internal proof fn Viewer.gets_latest_keyframe(
  self,
  before: Viewer,
  stream: Stream,
  decision: Decision,
) {
  require keeps_record(before, self, stream.history, decision)
  require holds_nothing_back(decision.drop, self, stream.history)
  require misses_no_keyframe(before, self, stream.history, decision)

  claim every age in 0..64 {
    if stream.history.has_latest_keyframe_at(age) {
      not includes(decision.drop, age) and (@has_sent(stream, age) or @has_withheld(stream, age))
    }
  }

  claim if before.is_owed_keyframe(stream) and not decision.needs_keyframe {
    any age in 0..64 {
      stream.history.has_latest_keyframe_at(age)
        and (includes(decision.forward, age) or before.has_withheld(stream, age))
    }
  }
}

proof fn may_send_one_more(before: u64, sent: u64, age: Age, history: History, max_layer: Layer) {
  require may_send(sent & ~before, history, sent, max_layer)

  claim if is_ready(age, history, sent, max_layer) {
    may_send((sent | only(age)) & ~before, history, sent | only(age), max_layer)
  }

  // Without this, the claim is proved only by a long search.
  prove every other in 0..64 {
    if is_ready(age, history, sent, max_layer) and includes((sent | only(age)) & ~before, other) {
      is_ready(other, history, sent | only(age), max_layer)
    }
  } by {
    one_more_bit(before, sent, age, other, history.needs(other))
  }
}

proof fn one_more_bit(before: u64, sent: u64, age: Age, other: Age, needs: u64) {
  claim if includes((sent | only(age)) & ~before, other) {
    other == age or includes(sent & ~before, other)
  }

  claim if (needs & ~sent) == 0 { (needs & ~(sent | only(age))) == 0 }
}

proof fn usable_frames_were_sent(needs: u64, usable: u64, received: u64, sent: u64) {
  require (usable & ~received) == 0, (received & ~sent) == 0

  claim if (needs & ~usable) == 0 { (needs & ~(sent | 1)) == 0 }
}

// A frame is unvisited if it's queued or hasn't been found yet.
proof fn fewer_unvisited(queued: u64, rest: u64, needed: u64, found: u64) {
  require (queued & ~needed) == 0, (rest & ~queued) == 0, rest != queued, (found & needed) == 0

  claim ((rest | found) | ~(needed | found)) < (queued | ~needed)
}

// A frame only needs older ones, so what's decided of a newer one can't unsettle it.
proof fn stays_settled(older: Age, age: Age, before: Viewer, after: Viewer, history: History) {
  require older > age, changes_only(age, before, after), is_settled(older, before, history)

  claim is_settled(older, after, history)

  spec needs = history.needs(older)
  misses_bit(needs, age, before, after)
  misses_bit(only(older), age, before, after)
}

proof fn misses_bit(frames: u64, age: Age, before: Viewer, after: Viewer) {
  require (frames & only(age)) == 0, changes_only(age, before, after)

  claim (frames & after.sent) == (frames & before.sent)
  claim (frames & after.received) == (frames & before.received)
  claim (frames & after.usable) == (frames & before.usable)
  claim (frames & after.withheld) == (frames & before.withheld)
  claim (frames & ~after.sent) == (frames & ~before.sent)
  claim (frames & ~after.usable) == (frames & ~before.usable)
  claim (frames & after.sent & ~after.usable) == (frames & before.sent & ~before.usable)
  claim after.has_given_up_on(frames) == before.has_given_up_on(frames)
}
