// The proof of the loop in `Viewer.settle`. It says why each frame so far was sent, held or
// dropped, and that deciding one more leaves those reasons standing.

part of viewer

// What `settle` claims.
spec fn has_settled_by_rules(before: Viewer, after: Viewer, history: History) -> Bool {
  forward = after.sent & ~before.sent
  (before.sent & ~after.sent) == 0
    and (before.withheld & ~after.withheld) == 0
    and may_send(forward, history, after.sent, after.max_layer)
    and holds_nothing_back(after.withheld & ~before.withheld, before.passed(), after, history)
    and all_may_help(forward, before.held(history), after.max_layer, after.patience, history)
    and gives_up_nothing_wanted(before.withheld, before.passed(), after, history)
}

// Where the loop stands between two frames.
spec data Progress { viewer: Viewer, rest: u64, expired: u64 }

// The loop's invariant. Its last three parts say why each frame so far was sent, held or dropped.
spec fn Progress.is_sound(self, start: Viewer, history: History) -> Bool {
  unsettled = start.unsettled(history)
  @viewer.max_layer == start.max_layer
    and @viewer.patience == start.patience
    and @keeps_to_queue(start, unsettled)
    and @viewer.has_left_unusable(@expired)
    and may_send(@viewer.sent & ~start.sent, history, @viewer.sent, start.max_layer)
    and has_settled(unsettled, start.passed(), @rest, @viewer, history)
    and explains_drops(start, @viewer, @rest, start.dispensable(history), @expired, history)
}

// Only frames of the `queue` have been dropped, those that are left are still unsettled, and no
// frame has stopped being usable.
spec fn Progress.keeps_to_queue(self, start: Viewer, queue: u64) -> Bool {
  (@rest & ~queue) == 0
    and (@rest & (@viewer.withheld | @viewer.usable | @expired)) == 0
    and (start.usable & ~@viewer.usable) == 0
    and (@viewer.withheld & ~start.withheld & ~queue) == 0
}

// Settling the oldest frame that's left keeps the invariant, given what `settle_frame` claims.
proof fn progress_stays_sound(
  start: Viewer,
  before: Progress,
  age: Age,
  after: Viewer,
  expired: u64,
  history: History,
) {
  spec rest = before.rest & ~only(age)
  spec sent = before.viewer.sent
  spec dispensable = start.dispensable(history)
  spec passed = start.passed()

  require before.is_sound(start, history), includes(before.rest, age), rest < only(age)
  require is_settled(age, passed, after, history), after.has_left_unusable(expired)
  require changes_only(age, before.viewer, after), gains_at_most(age, before.expired, expired)
  require if after.sent != sent { is_ready(age, history, sent, start.max_layer) }
  require if includes(dispensable, age) and not includes(sent, age) {
    includes(after.withheld, age)
  }

  require if includes(after.withheld, age) {
    is_explained(age, dispensable, passed, before.expired, after, history)
  }

  claim Progress { viewer: after, rest, expired }.is_sound(start, history)

  queue_shrinks(start, start.unsettled(history), before, age, after, expired)
  may_send_one_more(start.sent, sent, age, history, start.max_layer)
  explains_one_more(
    start, before.viewer, after, age, before.rest, dispensable, before.expired, expired, history,
  )
  settles_one_more(
    start.unsettled(history),
    passed,
    before.rest,
    age,
    before.viewer,
    after,
    history,
  )
}

// With no frame left, the invariant gives all that `settle` claims.
proof fn progress_ends_by_rules(start: Viewer, after: Viewer, expired: u64, history: History) {
  spec dispensable = start.dispensable(history)
  spec protected = start.protected(history)

  require Progress { viewer: after, rest: 0, expired }.is_sound(start, history)

  claim has_settled_by_rules(start, after, history)

  has_settled_all(start, after, history)
  sends_only_what_helps(dispensable, protected, expired, start, after, history)
  settles_nothing_wanted(dispensable, protected, expired, start, after, history)
}

// Those of `frames` that aren't left in `rest` are older than all that are, and are settled.
spec fn has_settled(frames: u64, passed: u64, rest: u64, viewer: Viewer, history: History) -> Bool {
  opaque

  every done in 0..64 {
    if includes(frames, done) and not includes(rest, done) {
      rest < only(done) and is_settled(done, passed, viewer, history)
    }
  }
}

// This is what `settle` knows, as it goes, of the frames that it has dropped.
spec fn explains_drops(
  start: Viewer,
  viewer: Viewer,
  rest: u64,
  dispensable: u64,
  expired: u64,
  history: History,
) -> Bool {
  opaque

  (start.sent & ~viewer.sent) == 0
    and ((start.withheld | dispensable) & ~rest & ~viewer.withheld) == 0
    and (start.withheld & rest) == 0
    and (dispensable & viewer.sent) == 0
    and every age in 0..64 {
      if includes(viewer.withheld & ~start.withheld, age) {
        is_explained(age, dispensable, start.passed(), expired, viewer, history)
      }
    }
}

// A dropped frame is stranded just if the viewer misses it, and then it lacks one that it needs.
spec fn is_explained(
  age: Age,
  dispensable: u64,
  passed: u64,
  expired: u64,
  viewer: Viewer,
  history: History,
) -> Bool {
  if includes(dispensable, age)
      or history.layer(age) > viewer.max_layer
      or is_straggler(age, passed, history) {
    return not includes(viewer.stranded, age)
  }

  includes(viewer.stranded, age)
    and (history.reaches_outside(age) or (history.needs(age) & (viewer.withheld | expired)) != 0)
}

// Each of these frames was sent or dropped, and none is usable.
spec fn Viewer.has_left_unusable(self, frames: u64) -> Bool {
  (frames & (@usable | ~(@sent | @withheld))) == 0
}

// At most this one frame has joined each window, and any request for a keyframe stands.
spec fn changes_only(age: Age, before: Viewer, after: Viewer) -> Bool {
  gains_at_most(age, before.sent, after.sent)
    and gains_at_most(age, before.received, after.received)
    and gains_at_most(age, before.usable, after.usable)
    and gains_at_most(age, before.withheld, after.withheld)
    and gains_at_most(age, before.stranded, after.stranded)
    and after.max_layer == before.max_layer
    and after.patience == before.patience
    and (after.needs_keyframe or not before.needs_keyframe)
}

spec fn gains_at_most(age: Age, before: u64, after: u64) -> Bool {
  after == before or after == (before | only(age))
}

// Extends `keeps_to_queue` to one more frame.
proof fn queue_shrinks(
  start: Viewer,
  queue: u64,
  before: Progress,
  age: Age,
  after: Viewer,
  expired: u64,
) {
  spec rest = before.rest & ~only(age)

  require before.keeps_to_queue(start, queue), includes(before.rest, age)
  require changes_only(age, before.viewer, after), gains_at_most(age, before.expired, expired)

  claim Progress { viewer: after, rest, expired }.keeps_to_queue(start, queue)
}

// A frame that was ready stays so, because `sent` only grows.
proof fn may_send_one_more(before: u64, sent: u64, age: Age, history: History, max_layer: Layer) {
  require may_send(sent & ~before, history, sent, max_layer)

  claim if is_ready(age, history, sent, max_layer) {
    may_send((sent | only(age)) & ~before, history, sent | only(age), max_layer)
  }

  // Without this, the claim is proved only by a long search.
  prove every other in 0..64 {
    if is_ready(age, history, sent, max_layer) and includes((sent | only(age)) & ~before, other) {
      is_ready(other, history, sent | only(age), max_layer)
    }
  } by {
    one_more_bit(before, sent, age, other, history.needs(other))
  }
}

// Extends `has_settled` to the oldest queued frame.
proof fn settles_one_more(
  frames: u64,
  passed: u64,
  queued: u64,
  age: Age,
  before: Viewer,
  after: Viewer,
  history: History,
) {
  spec rest = queued & ~only(age)

  require has_settled(frames, passed, queued, before, history),
    includes(queued, age),
    rest < only(age)
  require changes_only(age, before, after), is_settled(age, passed, after, history)

  claim has_settled(frames, passed, rest, after, history)

  prove every done in 0..64 {
    if includes(frames, done) and not includes(rest, done) {
      rest < only(done) and is_settled(done, passed, after, history)
    }
  } by {
    if done != age {
      pops_in_order(queued, age, done)
      stays_settled(done, age, passed, before, after, history)
    }
  }
}

// A frame only needs older ones, so what's decided of a newer one can't unsettle it.
proof fn stays_settled(
  older: Age,
  age: Age,
  passed: u64,
  before: Viewer,
  after: Viewer,
  history: History,
) {
  require older > age, changes_only(age, before, after), is_settled(older, passed, before, history)

  claim is_settled(older, passed, after, history)

  spec needs = history.needs(older)
  misses_bit(needs, age, before, after)
  misses_bit(only(older), age, before, after)
}

// A change to one frame can't be seen in a set that doesn't have it.
proof fn misses_bit(frames: u64, age: Age, before: Viewer, after: Viewer) {
  require (frames & only(age)) == 0, changes_only(age, before, after)

  claim (frames & after.sent) == (frames & before.sent)
  claim (frames & after.received) == (frames & before.received)
  claim (frames & after.usable) == (frames & before.usable)
  claim (frames & after.withheld) == (frames & before.withheld)
  claim (frames & ~after.sent) == (frames & ~before.sent)
  claim (frames & ~after.usable) == (frames & ~before.usable)
  claim (frames & after.sent & ~after.usable) == (frames & before.sent & ~before.usable)
  claim after.has_left_unusable(frames) == before.has_left_unusable(frames)
}

// With nothing left in the queue, every frame is settled, including those that were never in it.
proof fn has_settled_all(before: Viewer, after: Viewer, history: History) {
  require has_settled(before.unsettled(history), before.passed(), 0, after, history)
  require (before.usable & ~after.usable) == 0, (before.withheld & ~after.withheld) == 0
  require (after.withheld & ~before.withheld & ~before.unsettled(history)) == 0

  claim holds_nothing_back(after.withheld & ~before.withheld, before.passed(), after, history)

  prove every age in 0..64 {
    if includes(before.usable, age) { is_settled(age, before.passed(), after, history) }
  }
}

// `explains_drops` holds before the loop begins.
proof fn explains_none(viewer: Viewer, dispensable: u64, history: History) {
  require (dispensable & ~viewer.held(history)) == 0

  claim explains_drops(viewer, viewer, viewer.unsettled(history), dispensable, 0, history)
}

// Extends `explains_drops` to one more frame.
proof fn explains_one_more(
  start: Viewer,
  before: Viewer,
  after: Viewer,
  age: Age,
  queued: u64,
  dispensable: u64,
  expired_before: u64,
  expired: u64,
  history: History,
) {
  require explains_drops(start, before, queued, dispensable, expired_before, history)
  require changes_only(age, before, after), (expired_before & ~expired) == 0
  require not includes(before.withheld, age), includes(queued, age)
  require if includes(dispensable, age) and not includes(before.sent, age) {
    includes(after.withheld, age)
  }

  require if includes(after.withheld, age) {
    is_explained(age, dispensable, start.passed(), expired_before, after, history)
  }

  claim explains_drops(start, after, queued & ~only(age), dispensable, expired, history)

  prove (dispensable & before.sent) == 0
  prove ((start.withheld | dispensable) & ~(queued & ~only(age)) & ~after.withheld) == 0
  prove every done in 0..64 {
    if includes(after.withheld & ~start.withheld, done) {
      is_explained(done, dispensable, start.passed(), expired, after, history)
    }
  } by {
    meets_more(history.needs(done), before.withheld | expired_before, after.withheld | expired)
    meets_more(history.needs(done), after.withheld | expired_before, after.withheld | expired)
  }
}

// A call's claims go by what the viewer had passed at its last plan. A report of a loss leaves it
// `fewer` of those, so each frame that's then dropped as a straggler is one by the claims too.
proof fn report_adds_no_straggler(
  fewer: u64,
  before: Viewer,
  after: Viewer,
  stream: Stream,
  decision: Decision,
) {
  spec passed = before.passed_in(stream)
  spec earlier = before.so_far_in(stream).withheld

  require every age in 0..64 {
    if includes(fewer, age) { includes(passed, age) }
  }

  require holds_nothing_back(decision.drop, fewer, after, stream.history)
  require gives_up_nothing_wanted(earlier, fewer, after, stream.history)

  claim holds_nothing_back(decision.drop, passed, after, stream.history)
  claim gives_up_nothing_wanted(earlier, passed, after, stream.history)
}
