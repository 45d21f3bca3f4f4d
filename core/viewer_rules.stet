// The terms that a viewer's claims are written in, and their lemmas. None of this is compiled.

part of viewer

// The frame has arrived, is in the viewer's layers, and needs only frames that are sent.
spec fn is_ready(age: Age, history: History, sent: u64, max_layer: Layer) -> Bool {
  includes(history.arrived, age)
    and history.layer(age) <= max_layer
    and not history.reaches_outside(age)
    and (history.needs(age) & ~sent) == 0
}

spec fn may_send(frames: u64, history: History, sent: u64, max_layer: Layer) -> Bool {
  every age in 0..64 {
    if includes(frames, age) { is_ready(age, history, sent, max_layer) }
  }
}

// The viewer counts as sent and as withheld just what its plans have forwarded and dropped, decides
// no frame twice, and resends only what it has sent.
spec fn keeps_record(before: Viewer, after: Viewer, history: History, decision: Decision) -> Bool {
  distance = history.position -% before.position
  after.position == history.position
    and is_recorded(decision, slide(before.sent, distance), slide(before.withheld, distance), after)
}

spec fn is_recorded(decision: Decision, sent: u64, withheld: u64, after: Viewer) -> Bool {
  grew_by(sent, after.sent, decision.forward)
    and grew_by(withheld, after.withheld, decision.drop)
    and (decision.resend & ~after.sent) == 0
}

spec fn grew_by(before: u64, after: u64, added: u64) -> Bool {
  (before & added) == 0 and after == (before | added)
}

// Once a needed frame has left the window, every plan asks for a keyframe until a new one comes.
spec fn misses_no_keyframe(
  before: Viewer,
  after: Viewer,
  history: History,
  decision: Decision,
) -> Bool {
  distance = history.position -% before.position
  is_owed = before.needs_keyframe or overflows(before.needed, distance)
  tracks_needs(decision, after, history)
    and (not is_owed
      or decision.needs_keyframe
      or has_new_keyframe(history, slide(before.sent, distance)))
}

// Every frame that's held, resent or listed for repair counts as needed.
spec fn tracks_needs(decision: Decision, after: Viewer, history: History) -> Bool {
  (after.held(history) & ~after.needed) == 0
    and (decision.resend & ~after.needed) == 0
    and (decision.repair & ~after.needed) == 0
    and decision.needs_keyframe == after.needs_keyframe
}

spec fn has_new_keyframe(history: History, sent: u64) -> Bool {
  (history.latest_keyframe() & ~sent) != 0
}

proof fn may_send_one_more(before: u64, sent: u64, age: Age, history: History, max_layer: Layer) {
  require may_send(sent & ~before, history, sent, max_layer)

  claim if is_ready(age, history, sent, max_layer) {
    may_send((sent | only(age)) & ~before, history, sent | only(age), max_layer)
  }

  // Without this, the claim is proved only by a long search.
  prove every other in 0..64 {
    if is_ready(age, history, sent, max_layer) and includes((sent | only(age)) & ~before, other) {
      is_ready(other, history, sent | only(age), max_layer)
    }
  } by {
    one_more_bit(before, sent, age, other, history.needs(other))
  }
}

proof fn one_more_bit(before: u64, sent: u64, age: Age, other: Age, needs: u64) {
  claim if includes((sent | only(age)) & ~before, other) {
    other == age or includes(sent & ~before, other)
  }

  claim if (needs & ~sent) == 0 { (needs & ~(sent | only(age))) == 0 }
}

proof fn grew_by_difference(before: u64, after: u64) {
  require (before & ~after) == 0

  claim grew_by(before, after, after & ~before)
}

proof fn usable_frames_were_sent(needs: u64, usable: u64, received: u64, sent: u64) {
  require (usable & ~received) == 0, (received & ~sent) == 0

  claim if (needs & ~usable) == 0 { (needs & ~(sent | 1)) == 0 }
}

// A frame is unvisited if it's queued or hasn't been found yet.
proof fn fewer_unvisited(queued: u64, rest: u64, needed: u64, found: u64) {
  require (queued & ~needed) == 0, (rest & ~queued) == 0, rest != queued, (found & needed) == 0

  claim ((rest | found) | ~(needed | found)) < (queued | ~needed)
}
