// The lemmas about finding the needed frames, and resending those that are lost.

part of viewer

// The loop in `with_unmet_needs` ends. A frame is unvisited if it's queued or hasn't been found.
proof fn fewer_unvisited(queued: u64, rest: u64, needed: u64, found: u64) {
  require (queued & ~needed) == 0, (rest & ~queued) == 0, rest != queued, (found & needed) == 0

  claim ((rest | found) | ~(needed | found)) < (queued | ~needed)
}

// The frames of a burst are missing, so they add no known needs.
proof fn bursts_need_nothing(known: u64, needed: u64, usable: u64, history: History) {
  require has_unmet_needs_of(known, known, usable, history)
  require every age in 0..64 {
    if includes(known, age) {
      includes(needed, age)
    } else {
      not includes(needed, age) or is_in_burst(age, needed, history)
    }
  }

  claim has_unmet_needs_of(needed, needed, usable, history)

  prove every age in 0..64 {
    if includes(needed, age) and includes(history.arrived, age) { includes(known, age) }
  }
}

// The viewer is waiting to show each lost base frame with no keyframe after it. So resending the
// needed losses that haven't been `resent` keeps rule 7.
proof fn resends_base_losses(resent: u64, decision: Decision, viewer: Viewer, history: History) {
  spec unanswered = viewer.lost() & ~resent

  require decision.resend == (unanswered & viewer.needed)
  require decision.needs_keyframe == viewer.needs_keyframe, needs_all_that_matters(viewer, history)

  claim answers_base_losses(unanswered, decision, history)

  prove every age in 0..64 {
    if includes(unanswered, age)
        and history.layer(age) == 0
        and not history.has_keyframe_after(age) {
      is_waiting_to_show(age, viewer, history)
    }
  }
}
