// The proof that a held frame is dropped for a keyframe or for patience only if none that's kept
// needs it.

part of viewer

// These are held frames that are too late or have a keyframe after them, which no other that's held
// and in the viewer's layers needs.
spec fn are_dispensable(frames: u64, viewer: Viewer, history: History) -> Bool {
  held = viewer.held(history)
  (frames & ~held) == 0
    and are_unneeded(frames, held, viewer.max_layer, history)
    and every age in 0..64 {
      if includes(frames, age) {
        includes(history.replaced(), age) or is_too_late(age, viewer.patience, history)
      }
    }
}

// No other held frame in the viewer's layers needs one of these.
spec fn are_unneeded(frames: u64, held: u64, max_layer: Layer, history: History) -> Bool {
  every age in 0..64 {
    if includes(held & ~frames, age) and history.layer(age) <= max_layer {
      every other in 0..64 {
        not (includes(history.needs(age), other) and includes(frames, other))
      }
    }
  }
}

// Of the held frames in the viewer's layers, these leave only frames that are waited for. They take
// none of those, unless a keyframe replaces it.
spec fn leaves_just(protected: u64, frames: u64, viewer: Viewer, history: History) -> Bool {
  opaque

  every age in 0..64 {
    if includes(frames, age) {
      includes(history.replaced(), age) or not includes(protected, age)
    } else if includes(viewer.held(history), age) and history.layer(age) <= viewer.max_layer {
      includes(protected, age)
    } else {
      true
    }
  }
}

// Every frame that one of these may need is usable, or among them.
spec fn has_possible_needs(frames: u64, usable: u64, history: History) -> Bool {
  every age in 0..64 {
    every newer in 0..64 {
      if includes(frames, newer) and may_need(newer, age, history) {
        includes(frames, age) or includes(usable, age)
      }
    }
  }
}

// The frames that patience gives up can be dropped together with those that a keyframe replaces.
proof fn both_are_dispensable(
  given_up: u64,
  obsolete: u64,
  protected: u64,
  viewer: Viewer,
  history: History,
) {
  spec held = viewer.held(history)

  require has_possible_needs(protected, viewer.usable, history)
  require every age in 0..64 {
    includes(given_up, age)
      == (includes(held, age)
        and is_too_late(age, viewer.patience, history)
        and not includes(protected, age))
  }

  require (obsolete & ~(held & ~given_up & history.replaced())) == 0
  require are_unneeded(obsolete, held & ~given_up, viewer.max_layer, history)
  require every age in 0..64 {
    if includes(held & ~given_up & ~obsolete, age) and history.layer(age) <= viewer.max_layer {
      includes(protected, age)
    }
  }

  claim are_dispensable(given_up | obsolete, viewer, history)
  claim leaves_just(protected, given_up | obsolete, viewer, history)

  share_no_frame(given_up, ~held)
  prove every age in 0..64 {
    if includes(given_up, age) { not includes(viewer.usable, age) }
  }

  prove are_unneeded(given_up | obsolete, held, viewer.max_layer, history)
}

// Each frame that isn't obsolete is needed or is older than a missing one, and so are its needs.
proof fn spares_needs(
  obsolete: u64,
  held: u64,
  needed: u64,
  missing: u64,
  protected: u64,
  viewer: Viewer,
  history: History,
) {
  spec behind = before_newest(missing)

  require has_possible_needs(protected, viewer.usable, history)
  require has_unmet_needs_of(needed, needed, viewer.usable, history)
  require (missing & (history.arrived | ~needed)) == 0
  require (held & ~viewer.held(history)) == 0, (obsolete & (needed | behind | ~held)) == 0
  require every age in 0..64 {
    if includes(needed, age) { includes(protected, age) }
  }

  require every age in 0..64 {
    if includes(held & ~obsolete, age) and history.layer(age) <= viewer.max_layer {
      includes(needed, age) or includes(behind, age)
    }
  }

  claim are_unneeded(obsolete, held, viewer.max_layer, history)
  claim every age in 0..64 {
    if includes(held & ~obsolete, age) and history.layer(age) <= viewer.max_layer {
      includes(protected, age)
    }
  }

  prove every age in 0..64 {
    if includes(held, age) {
      includes(history.arrived, age) and not includes(viewer.usable, age)
    }
  }

  prove every age in 0..64 {
    if includes(obsolete, age) {
      includes(held, age) and not includes(needed, age) and not includes(behind, age)
    }
  }

  prove every age in 0..64 {
    if includes(obsolete, age) { not holds_up(age, needed, viewer.usable, history) }
  }

  prove every age in 0..64 {
    if includes(missing, age) {
      includes(protected, age) and not includes(history.arrived, age)
    }
  }

  prove every age in 0..64 {
    if includes(behind, age) and includes(held, age) { includes(protected, age) }
  }

  prove every age in 0..64 {
    every other in 0..64 {
      if includes(behind, age) and other > age { includes(behind, other) }
    }
  }
}

// A chain of needs that starts among the `closed` frames never leaves them.
proof fn stays_within(chain: u64, closed: u64, usable: u64, history: History, count: Int) {
  require 0 <= count <= 64, has_possible_needs(closed, usable, history)
  require every age in 0..64 {
    if includes(chain, age) {
      includes(closed, age) or holds_up(age, chain, usable, history)
    }
  }

  decreases count
  claim every age in 0..count {
    if includes(chain, age) { includes(closed, age) }
  }

  if count > 0 { stays_within(chain, closed, usable, history, count - 1) }
}

// What `settle` claims of its drops is still true once `drop_abandoned` has added its own.
proof fn abandons_by_rules(earlier: SoFar, before: Viewer, after: Viewer, history: History) {
  spec dispensable = before.dispensable(history)
  spec protected = before.protected(history)
  spec passed = earlier.passed

  require after == Viewer { ..before, withheld: before.withheld | dispensable }
  require holds_nothing_back(before.withheld & ~earlier.withheld, passed, before, history)
  require gives_up_nothing_wanted(earlier.withheld, passed, before, history)

  claim holds_nothing_back(after.withheld & ~earlier.withheld, passed, after, history)
  claim gives_up_nothing_wanted(earlier.withheld, passed, after, history)

  abandons_with_reason(earlier.withheld, passed, dispensable, before, after, history)
  abandons_nothing_wanted(earlier.withheld, passed, dispensable, protected, before, after, history)
}

// `drop_abandoned` has a reason for each frame that it drops, and leaves the others settled.
proof fn abandons_with_reason(
  earlier: u64,
  passed: u64,
  dispensable: u64,
  before: Viewer,
  after: Viewer,
  history: History,
) {
  require are_dispensable(dispensable, before, history)
  require after == Viewer { ..before, withheld: before.withheld | dispensable }
  require holds_nothing_back(before.withheld & ~earlier, passed, before, history)

  claim holds_nothing_back(after.withheld & ~earlier, passed, after, history)

  prove every age in 0..64 {
    if includes(history.arrived, age) and is_settled(age, passed, before, history) {
      is_settled(age, passed, after, history)
    }
  } by {
    stays_settled_without(dispensable, passed, age, before, after, history)
  }
}

// Dropping dispensable frames unsettles no other, since none that is still held needs them.
proof fn stays_settled_without(
  dropped: u64,
  passed: u64,
  age: Age,
  before: Viewer,
  after: Viewer,
  history: History,
) {
  require are_dispensable(dropped, before, history)
  require after == Viewer { ..before, withheld: before.withheld | dropped }
  require includes(history.arrived, age), is_settled(age, passed, before, history)

  claim is_settled(age, passed, after, history)

  if includes(after.held(history), age) { share_no_frame(history.needs(age), dropped) }
}
