// The proof of the loop in `Viewer.settle`. It says why each frame so far was sent, held or
// dropped, and that deciding one more leaves those reasons standing.

part of viewer

// Those of `frames` that aren't left in `rest` are older than all that are, and are settled.
spec fn has_settled(frames: u64, rest: u64, viewer: Viewer, history: History) -> Bool {
  opaque

  every done in 0..64 {
    if includes(frames, done) and not includes(rest, done) {
      rest < only(done) and is_settled(done, viewer, history)
    }
  }
}

// This is what `settle` knows, as it goes, of the frames that it has dropped.
spec fn explains_drops(
  start: Viewer,
  viewer: Viewer,
  rest: u64,
  dispensable: u64,
  expired: u64,
  history: History,
) -> Bool {
  opaque

  (start.sent & ~viewer.sent) == 0
    and ((start.withheld | dispensable) & ~rest & ~viewer.withheld) == 0
    and (start.withheld & rest) == 0
    and (dispensable & viewer.sent) == 0
    and every age in 0..64 {
      if includes(viewer.withheld & ~start.withheld, age) {
        is_explained(age, dispensable, expired, viewer, history)
      }
    }
}

spec fn is_explained(
  age: Age,
  dispensable: u64,
  expired: u64,
  viewer: Viewer,
  history: History,
) -> Bool {
  if includes(dispensable, age) or history.layer(age) > viewer.max_layer {
    return not includes(viewer.stranded, age)
  }

  history.reaches_outside(age)
    or (includes(viewer.stranded, age) and (history.needs(age) & (viewer.withheld | expired)) != 0)
}

// Each of these frames was sent or dropped, and none is usable.
spec fn Viewer.has_left_unusable(self, frames: u64) -> Bool {
  (frames & (@usable | ~(@sent | @withheld))) == 0
}

// At most this one frame has joined each window, and any request for a keyframe stands.
spec fn changes_only(age: Age, before: Viewer, after: Viewer) -> Bool {
  gains_at_most(age, before.sent, after.sent)
    and gains_at_most(age, before.received, after.received)
    and gains_at_most(age, before.usable, after.usable)
    and gains_at_most(age, before.withheld, after.withheld)
    and gains_at_most(age, before.stranded, after.stranded)
    and after.max_layer == before.max_layer
    and after.patience == before.patience
    and (after.needs_keyframe or not before.needs_keyframe)
}

spec fn gains_at_most(age: Age, before: u64, after: u64) -> Bool {
  after == before or after == (before | only(age))
}

// A frame that was ready stays so, because `sent` only grows.
proof fn may_send_one_more(before: u64, sent: u64, age: Age, history: History, max_layer: Layer) {
  require may_send(sent & ~before, history, sent, max_layer)

  claim if is_ready(age, history, sent, max_layer) {
    may_send((sent | only(age)) & ~before, history, sent | only(age), max_layer)
  }

  // Without this, the claim is proved only by a long search.
  prove every other in 0..64 {
    if is_ready(age, history, sent, max_layer) and includes((sent | only(age)) & ~before, other) {
      is_ready(other, history, sent | only(age), max_layer)
    }
  } by {
    one_more_bit(before, sent, age, other, history.needs(other))
  }
}

// Extends `has_settled` to the oldest queued frame.
proof fn settles_one_more(
  frames: u64,
  queued: u64,
  age: Age,
  before: Viewer,
  after: Viewer,
  history: History,
) {
  spec rest = queued & ~only(age)

  require has_settled(frames, queued, before, history), includes(queued, age), rest < only(age)
  require changes_only(age, before, after), is_settled(age, after, history)

  claim has_settled(frames, rest, after, history)

  prove every done in 0..64 {
    if includes(frames, done) and not includes(rest, done) {
      rest < only(done) and is_settled(done, after, history)
    }
  } by {
    if done != age {
      pops_in_order(queued, age, done)
      stays_settled(done, age, before, after, history)
    }
  }
}

// A frame only needs older ones, so what's decided of a newer one can't unsettle it.
proof fn stays_settled(older: Age, age: Age, before: Viewer, after: Viewer, history: History) {
  require older > age, changes_only(age, before, after), is_settled(older, before, history)

  claim is_settled(older, after, history)

  spec needs = history.needs(older)
  misses_bit(needs, age, before, after)
  misses_bit(only(older), age, before, after)
}

// A change to one frame can't be seen in a set that doesn't have it.
proof fn misses_bit(frames: u64, age: Age, before: Viewer, after: Viewer) {
  require (frames & only(age)) == 0, changes_only(age, before, after)

  claim (frames & after.sent) == (frames & before.sent)
  claim (frames & after.received) == (frames & before.received)
  claim (frames & after.usable) == (frames & before.usable)
  claim (frames & after.withheld) == (frames & before.withheld)
  claim (frames & ~after.sent) == (frames & ~before.sent)
  claim (frames & ~after.usable) == (frames & ~before.usable)
  claim (frames & after.sent & ~after.usable) == (frames & before.sent & ~before.usable)
  claim after.has_left_unusable(frames) == before.has_left_unusable(frames)
}

// With nothing left in the queue, every frame is settled, including those that were never in it.
proof fn has_settled_all(before: Viewer, after: Viewer, history: History) {
  require has_settled(before.unsettled(history), 0, after, history)
  require (before.usable & ~after.usable) == 0, (before.withheld & ~after.withheld) == 0
  require (after.withheld & ~before.withheld & ~before.unsettled(history)) == 0

  claim holds_nothing_back(after.withheld & ~before.withheld, after, history)

  prove every age in 0..64 {
    if includes(before.usable, age) { is_settled(age, after, history) }
  }
}

// `explains_drops` holds before the loop begins.
proof fn explains_none(viewer: Viewer, dispensable: u64, history: History) {
  require (dispensable & ~viewer.held(history)) == 0

  claim explains_drops(viewer, viewer, viewer.unsettled(history), dispensable, 0, history)
}

// Extends `explains_drops` to one more frame.
proof fn explains_one_more(
  start: Viewer,
  before: Viewer,
  after: Viewer,
  age: Age,
  queued: u64,
  dispensable: u64,
  expired_before: u64,
  expired: u64,
  history: History,
) {
  require explains_drops(start, before, queued, dispensable, expired_before, history)
  require changes_only(age, before, after), (expired_before & ~expired) == 0
  require not includes(before.withheld, age), includes(queued, age)
  require if includes(dispensable, age) and not includes(before.sent, age) {
    includes(after.withheld, age)
  }

  require if includes(after.withheld, age) {
    is_explained(age, dispensable, expired_before, after, history)
  }

  claim explains_drops(start, after, queued & ~only(age), dispensable, expired, history)

  prove (dispensable & before.sent) == 0
  prove ((start.withheld | dispensable) & ~(queued & ~only(age)) & ~after.withheld) == 0
  prove every done in 0..64 {
    if includes(after.withheld & ~start.withheld, done) {
      is_explained(done, dispensable, expired, after, history)
    }
  } by {
    meets_more(history.needs(done), before.withheld | expired_before, after.withheld | expired)
    meets_more(history.needs(done), after.withheld | expired_before, after.withheld | expired)
  }
}

proof fn excuses_one_more(
  passed: u64,
  earlier: u64,
  age: Age,
  before: Viewer,
  after: Viewer,
  history: History,
) {
  require excuses_only_stragglers(passed, before.withheld & ~earlier, before, history)
  require changes_only(age, before, after)
  require if includes(after.withheld, age) and is_missed(age, passed, after, history) {
    after.needs_keyframe
  }

  claim excuses_only_stragglers(passed, after.withheld & ~earlier, after, history)
}
