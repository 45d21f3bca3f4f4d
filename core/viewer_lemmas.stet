// The lemmas behind a viewer's claims. None of this is compiled.

part of viewer

internal proof fn Viewer.falls_behind(self, before: Stream, after: Stream, distance: u32) {
  require after.history.position == before.history.position +% distance
  require @lag(before) + distance <= u32.max_value()

  claim @lag(after) == @lag(before) + distance
  claim every age in 0..64 {
    @has_sent(after, age) == (age >= distance and @has_sent(before, age - distance))
      and @has_withheld(after, age) == (age >= distance and @has_withheld(before, age - distance))
  }
}

// Restates what a viewer's calls claim of whole words.
internal proof fn Viewer.frame_by_frame(self, before: Viewer, stream: Stream, decision: Decision) {
  require keeps_record(before, self, stream.history, decision)
  require may_send(decision.forward, stream.history, @sent, @max_layer)

  claim every age in 0..64 {
    @has_sent(stream, age) == (before.has_sent(stream, age) or includes(decision.forward, age))
      and @has_withheld(stream, age)
        == (before.has_withheld(stream, age) or includes(decision.drop, age))
      and not (@has_sent(stream, age) and @has_withheld(stream, age))
      and not (before.has_sent(stream, age) and includes(decision.forward, age))
      and not (before.has_withheld(stream, age) and includes(decision.drop, age))
  }

  claim every age in 0..64 {
    every bit in 0..64 {
      if includes(decision.forward, age) and includes(stream.history.mask(age), bit) {
        age + bit + 1 < 64 and @has_sent(stream, age + bit + 1)
      }
    }
  }
}

proof fn usable_needs_are_met(needs: u64, viewer: Viewer) {
  claim if (needs & ~viewer.usable) == 0 {
    (needs & ~viewer.sent) == 0
      and (needs & viewer.withheld) == 0
      and (needs & viewer.sent & ~viewer.usable) == 0
  }
}

// There's never a reason to hold or drop the latest keyframe.
internal proof fn Viewer.gets_latest_keyframe(
  self,
  before: Viewer,
  stream: Stream,
  decision: Decision,
) {
  require keeps_record(before, self, stream.history, decision)
  require holds_nothing_back(decision.drop, self, stream.history)
  require misses_no_keyframe(before, self, stream.history, decision)

  claim every age in 0..64 {
    if stream.history.has_latest_keyframe_at(age) {
      not includes(decision.drop, age) and (@has_sent(stream, age) or @has_withheld(stream, age))
    }
  }

  claim if before.is_owed_keyframe(stream) and not decision.needs_keyframe {
    any age in 0..64 {
      stream.history.has_latest_keyframe_at(age)
        and (includes(decision.forward, age) or before.has_withheld(stream, age))
    }
  }

  // Without these, the claims are proved only by a long search, if at all.
  spec history = stream.history
  prove every age in 0..64 {
    if history.has_latest_keyframe_at(age) {
      not includes(decision.drop, age) and (includes(@sent, age) or includes(@withheld, age))
    }
  } by {
    prove not includes(history.replaced(), age)
    prove if includes(decision.drop, age) { includes(@withheld, age) }
    prove if includes(decision.drop, age) or not includes(@withheld, age) {
      is_settled(age, self, history)
    }
  }
}

// The oldest held frame can only be waiting for a missing one.
internal proof fn Viewer.lists_a_repair(self, history: History, decision: Decision) {
  require holds_nothing_back(decision.drop, self, history)
  require repairs_just_what_matters(decision, self, history), tracks_needs(decision, self, history)

  claim if @is_stalled(history) { decision.is_stalled and decision.repair != 0 }

  if @held(history) != 0 {
    spec oldest = oldest_of(@held(history))
    prove is_settled(oldest, self, history)
    spec missing = oldest_of(history.needs(oldest) & ~@sent)
    prove missing > oldest and not includes(@held(history), missing)
    prove not includes(history.arrived, missing)
    prove holds_up(missing, @needed, @usable, history)
    prove includes(@needed, missing)
    prove includes(decision.repair, missing)
  }
}

proof fn may_send_one_more(before: u64, sent: u64, age: Age, history: History, max_layer: Layer) {
  require may_send(sent & ~before, history, sent, max_layer)

  claim if is_ready(age, history, sent, max_layer) {
    may_send((sent | only(age)) & ~before, history, sent | only(age), max_layer)
  }

  // Without this, the claim is proved only by a long search.
  prove every other in 0..64 {
    if is_ready(age, history, sent, max_layer) and includes((sent | only(age)) & ~before, other) {
      is_ready(other, history, sent | only(age), max_layer)
    }
  } by {
    one_more_bit(before, sent, age, other, history.needs(other))
  }
}

proof fn one_more_bit(before: u64, sent: u64, age: Age, other: Age, needs: u64) {
  claim if includes((sent | only(age)) & ~before, other) {
    other == age or includes(sent & ~before, other)
  }

  claim if (needs & ~sent) == 0 { (needs & ~(sent | only(age))) == 0 }
}

proof fn usable_frames_were_sent(needs: u64, usable: u64, received: u64, sent: u64) {
  require (usable & ~received) == 0, (received & ~sent) == 0

  claim if (needs & ~usable) == 0 { (needs & ~(sent | 1)) == 0 }
}

// A frame is unvisited if it's queued or hasn't been found yet.
proof fn fewer_unvisited(queued: u64, rest: u64, needed: u64, found: u64) {
  require (queued & ~needed) == 0, (rest & ~queued) == 0, rest != queued, (found & needed) == 0

  claim ((rest | found) | ~(needed | found)) < (queued | ~needed)
}

proof fn settles_one_more(
  frames: u64,
  queued: u64,
  age: Age,
  before: Viewer,
  after: Viewer,
  history: History,
) {
  spec rest = queued & ~only(age)

  require has_settled(frames, queued, before, history), includes(queued, age), rest < only(age)
  require changes_only(age, before, after), is_settled(age, after, history)

  claim has_settled(frames, rest, after, history)

  prove every done in 0..64 {
    if includes(frames, done) and not includes(rest, done) {
      rest < only(done) and is_settled(done, after, history)
    }
  } by {
    if done != age {
      pops_in_order(queued, age, done)
      stays_settled(done, age, before, after, history)
    }
  }
}

proof fn pops_in_order(queued: u64, age: Age, done: Age) {
  spec rest = queued & ~only(age)

  require includes(queued, age), done != age

  claim includes(rest, done) == includes(queued, done)
  claim if queued < only(done) { done > age and rest < only(done) }
}

proof fn has_settled_all(before: Viewer, after: Viewer, history: History) {
  require has_settled(before.unsettled(history), 0, after, history)
  require (before.usable & ~after.usable) == 0, (before.withheld & ~after.withheld) == 0
  require (after.withheld & ~before.withheld & ~before.unsettled(history)) == 0

  claim holds_nothing_back(after.withheld & ~before.withheld, after, history)

  prove every age in 0..64 {
    if includes(before.usable, age) { is_settled(age, after, history) }
  }
}

// A frame only needs older ones, so what's decided of a newer one can't unsettle it.
proof fn stays_settled(older: Age, age: Age, before: Viewer, after: Viewer, history: History) {
  require older > age, changes_only(age, before, after), is_settled(older, before, history)

  claim is_settled(older, after, history)

  spec needs = history.needs(older)
  misses_bit(needs, age, before, after)
  misses_bit(only(older), age, before, after)
}

proof fn misses_bit(frames: u64, age: Age, before: Viewer, after: Viewer) {
  require (frames & only(age)) == 0, changes_only(age, before, after)

  claim (frames & after.sent) == (frames & before.sent)
  claim (frames & after.received) == (frames & before.received)
  claim (frames & after.usable) == (frames & before.usable)
  claim (frames & after.withheld) == (frames & before.withheld)
  claim (frames & ~after.sent) == (frames & ~before.sent)
  claim (frames & ~after.usable) == (frames & ~before.usable)
  claim (frames & after.sent & ~after.usable) == (frames & before.sent & ~before.usable)
  claim after.has_given_up_on(frames) == before.has_given_up_on(frames)
}

proof fn stays_settled_without(
  dropped: u64,
  age: Age,
  before: Viewer,
  after: Viewer,
  history: History,
) {
  require are_dispensable(dropped, before, history)
  require after == Viewer { ..before, withheld: before.withheld | dropped }
  require includes(history.arrived, age), is_settled(age, before, history)

  claim is_settled(age, after, history)

  if includes(after.held(history), age) { share_no_frame(history.needs(age), dropped) }
}

proof fn share_no_frame(first: u64, second: u64) {
  require every age in 0..64 { not (includes(first, age) and includes(second, age)) }

  claim (first & second) == 0
}

// A chain of needs that starts among the `closed` frames never leaves them.
proof fn stays_within(chain: u64, closed: u64, usable: u64, history: History, count: Int) {
  require 0 <= count <= 64, has_possible_needs(closed, usable, history)
  require every age in 0..64 {
    if includes(chain, age) {
      includes(closed, age) or holds_up(age, chain, usable, history)
    }
  }

  decreases count
  claim every age in 0..count {
    if includes(chain, age) { includes(closed, age) }
  }

  if count > 0 { stays_within(chain, closed, usable, history, count - 1) }
}

proof fn both_are_dispensable(
  given_up: u64,
  obsolete: u64,
  waited_for: u64,
  viewer: Viewer,
  history: History,
) {
  spec held = viewer.held(history)

  require has_possible_needs(waited_for, viewer.usable, history)
  require every age in 0..64 {
    includes(given_up, age)
      == (includes(held, age)
        and is_too_late(age, viewer.patience, history)
        and not includes(waited_for, age))
  }

  require (obsolete & ~(held & ~given_up & history.replaced())) == 0
  require are_unneeded(obsolete, held & ~given_up, viewer.max_layer, history)
  require every age in 0..64 {
    if includes(held & ~given_up & ~obsolete, age) and history.layer(age) <= viewer.max_layer {
      includes(waited_for, age)
    }
  }

  claim are_dispensable(given_up | obsolete, viewer, history)
  claim leaves_just(waited_for, given_up | obsolete, viewer, history)

  share_no_frame(given_up, ~held)
  prove every age in 0..64 {
    if includes(given_up, age) { not includes(viewer.usable, age) }
  }

  prove are_unneeded(given_up | obsolete, held, viewer.max_layer, history)
}

// Each frame that isn't obsolete is needed or is older than a missing one, and so are its needs.
proof fn spares_needs(
  obsolete: u64,
  held: u64,
  needed: u64,
  missing: u64,
  waited_for: u64,
  viewer: Viewer,
  history: History,
) {
  spec behind = before_newest(missing)

  require has_possible_needs(waited_for, viewer.usable, history)
  require has_unmet_needs_of(needed, needed, viewer.usable, history)
  require (missing & (history.arrived | ~needed)) == 0
  require (held & ~viewer.held(history)) == 0, (obsolete & (needed | behind | ~held)) == 0
  require every age in 0..64 {
    if includes(needed, age) { includes(waited_for, age) }
  }

  require every age in 0..64 {
    if includes(held & ~obsolete, age) and history.layer(age) <= viewer.max_layer {
      includes(needed, age) or includes(behind, age)
    }
  }

  claim are_unneeded(obsolete, held, viewer.max_layer, history)
  claim every age in 0..64 {
    if includes(held & ~obsolete, age) and history.layer(age) <= viewer.max_layer {
      includes(waited_for, age)
    }
  }

  prove every age in 0..64 {
    if includes(held, age) {
      includes(history.arrived, age) and not includes(viewer.usable, age)
    }
  }

  prove every age in 0..64 {
    if includes(obsolete, age) {
      includes(held, age) and not includes(needed, age) and not includes(behind, age)
    }
  }

  prove every age in 0..64 {
    if includes(obsolete, age) { not holds_up(age, needed, viewer.usable, history) }
  }

  prove every age in 0..64 {
    if includes(missing, age) {
      includes(waited_for, age) and not includes(history.arrived, age)
    }
  }

  prove every age in 0..64 {
    if includes(behind, age) and includes(held, age) { includes(waited_for, age) }
  }

  prove every age in 0..64 {
    every other in 0..64 {
      if includes(behind, age) and other > age { includes(behind, other) }
    }
  }
}

// The frames of a burst are missing, so they add no known needs.
proof fn bursts_need_nothing(known: u64, needed: u64, usable: u64, history: History) {
  require has_unmet_needs_of(known, known, usable, history)
  require every age in 0..64 {
    if includes(known, age) {
      includes(needed, age)
    } else {
      not includes(needed, age) or is_in_burst(age, needed, history)
    }
  }

  claim has_unmet_needs_of(needed, needed, usable, history)

  prove every age in 0..64 {
    if includes(needed, age) and includes(history.arrived, age) { includes(known, age) }
  }
}

proof fn explains_none(viewer: Viewer, unwanted: u64, history: History) {
  require (unwanted & ~viewer.held(history)) == 0

  claim explains_drops(viewer, viewer, viewer.unsettled(history), unwanted, 0, history)
}

proof fn explains_one_more(
  start: Viewer,
  before: Viewer,
  after: Viewer,
  age: Age,
  queued: u64,
  unwanted: u64,
  expired_before: u64,
  expired: u64,
  history: History,
) {
  require explains_drops(start, before, queued, unwanted, expired_before, history)
  require changes_only(age, before, after), (expired_before & ~expired) == 0
  require not includes(before.withheld, age), includes(queued, age)
  require if includes(unwanted, age) and not includes(before.sent, age) {
    includes(after.withheld, age)
  }

  require if includes(after.withheld, age) {
    is_explained(age, unwanted, expired_before, after, history)
  }

  claim explains_drops(start, after, queued & ~only(age), unwanted, expired, history)

  prove (unwanted & before.sent) == 0
  prove ((start.withheld | unwanted) & ~(queued & ~only(age)) & ~after.withheld) == 0
  prove every done in 0..64 {
    if includes(after.withheld & ~start.withheld, done) {
      is_explained(done, unwanted, expired, after, history)
    }
  } by {
    meets_more(history.needs(done), before.withheld | expired_before, after.withheld | expired)
    meets_more(history.needs(done), after.withheld | expired_before, after.withheld | expired)
  }
}

proof fn excuses_one_more(
  passed: u64,
  earlier: u64,
  age: Age,
  before: Viewer,
  after: Viewer,
  history: History,
) {
  require excuses_only_stragglers(passed, before.withheld & ~earlier, before, history)
  require changes_only(age, before, after)
  require if includes(after.withheld, age) and is_missed(age, passed, after, history) {
    after.needs_keyframe
  }

  claim excuses_only_stragglers(passed, after.withheld & ~earlier, after, history)
}

proof fn meets_more(frames: u64, fewer: u64, more: u64) {
  require (fewer & ~more) == 0

  claim if (frames & fewer) != 0 { (frames & more) != 0 }
}

proof fn settles_nothing_wanted(
  unwanted: u64,
  waited_for: u64,
  expired: u64,
  before: Viewer,
  after: Viewer,
  history: History,
) {
  require has_possible_needs(waited_for, before.usable, history)
  require are_dispensable(unwanted, before, history),
    leaves_just(waited_for, unwanted, before, history)
  require after.max_layer == before.max_layer, after.patience == before.patience
  require (after.withheld & ~before.withheld & ~before.unsettled(history)) == 0
  require after.has_given_up_on(expired)
  require explains_drops(before, after, 0, unwanted, expired, history)

  claim gives_up_nothing_wanted(before.withheld, after, history)

  prove every age in 0..64 {
    if includes(unwanted, age) {
      history.has_keyframe_after(age) or not is_behind_gap(age, after, history)
    }
  } by {
    spares_what_may_be_needed(age, unwanted, waited_for, before, after, history)
  }

  prove every age in 0..64 {
    if includes(after.withheld & ~before.withheld & after.stranded, age) {
      is_doomed(age, before.withheld, after, history)
    }
  } by {
    prove is_explained(age, unwanted, expired, after, history)
    if not history.reaches_outside(age) {
      spec blocking = history.needs(age) & (after.withheld | expired)
      spec other = oldest_of(blocking)
      prove includes(history.needs(age), other)
      prove includes(before.held(history) & ~unwanted, age)
      prove not includes(unwanted, other)
      prove if includes(after.withheld & ~before.withheld, other) {
        is_explained(other, unwanted, expired, after, history)
      }

      prove includes(before.withheld | (after.sent & ~after.usable) | after.stranded, other)
        or (includes(after.withheld, other)
          and (history.layer(other) > after.max_layer or history.reaches_outside(other)))
    }
  }
}

spec fn oldest_of(frames: u64) -> Age {
  claim if frames != 0 { includes(frames, result) }
  claim every age in 0..64 {
    if includes(frames, age) { age <= result }
  }

  if frames == 0 { 0 } else { max_age - frames.leading_zeros() }
}

proof fn spares_what_may_be_needed(
  age: Age,
  unwanted: u64,
  waited_for: u64,
  before: Viewer,
  after: Viewer,
  history: History,
) {
  require has_possible_needs(waited_for, before.usable, history)
  require leaves_just(waited_for, unwanted, before, history),
    (unwanted & ~before.held(history)) == 0
  require after.max_layer == before.max_layer
  require (before.sent & ~after.sent) == 0, ((before.withheld | unwanted) & ~after.withheld) == 0
  require includes(unwanted, age)

  claim history.has_keyframe_after(age) or not is_behind_gap(age, after, history)

  prove every held in 0..64 {
    if includes(after.held(history), held) and history.layer(held) <= after.max_layer {
      includes(waited_for, held)
    }
  }

  prove every missing in 0..64 {
    if not includes(after.sent, missing) { not includes(before.usable, missing) }
  }

  prove every missing in 0..64 {
    if missing < age and not includes(history.arrived, missing) and includes(waited_for, missing) {
      includes(waited_for, age)
    }
  }
}

proof fn abandons_nothing_wanted(
  earlier: u64,
  unwanted: u64,
  waited_for: u64,
  before: Viewer,
  after: Viewer,
  history: History,
) {
  require has_possible_needs(waited_for, before.usable, history)
  require are_dispensable(unwanted, before, history),
    leaves_just(waited_for, unwanted, before, history)
  require after == Viewer { ..before, withheld: before.withheld | unwanted }
  require gives_up_nothing_wanted(earlier, before, history)

  claim gives_up_nothing_wanted(earlier, after, history)

  prove every age in 0..64 {
    if includes(unwanted, age) {
      history.has_keyframe_after(age) or not is_behind_gap(age, after, history)
    }
  } by {
    spares_what_may_be_needed(age, unwanted, waited_for, before, after, history)
  }

  prove every age in 0..64 {
    if includes(unwanted, age) { not includes(after.stranded, age) }
  }

  prove every age in 0..64 {
    if is_behind_gap(age, after, history) { is_behind_gap(age, before, history) }
  }

  prove every age in 0..64 {
    if is_doomed(age, earlier, before, history) { is_doomed(age, earlier, after, history) }
  }
}

// Each link of a chain is newer than the last, so it ends at a wanted frame.
proof fn chain_may_help(
  chain: u64,
  waiting: u64,
  max_layer: Layer,
  patience: Patience,
  history: History,
  count: Int,
) {
  require 0 <= count <= 64, is_chain(chain, waiting, max_layer, patience, history)

  decreases count
  claim every age in 0..count {
    if includes(chain, age) { may_help(age, waiting, max_layer, patience, history) }
  }

  if count > 0 {
    chain_may_help(chain, waiting, max_layer, patience, history, count - 1)
  }
}

proof fn sends_only_what_helps(
  unwanted: u64,
  waited_for: u64,
  expired: u64,
  before: Viewer,
  after: Viewer,
  history: History,
) {
  spec forward = after.sent & ~before.sent
  spec held = before.held(history)

  require is_chain(waited_for, held, before.max_layer, before.patience, history)
  require leaves_just(waited_for, unwanted, before, history)
  require explains_drops(before, after, 0, unwanted, expired, history)
  require may_send(forward, history, after.sent, before.max_layer)

  claim all_may_help(forward, held, before.max_layer, before.patience, history)

  prove every age in 0..64 {
    if includes(forward, age) { includes(waited_for, age) }
  }

  chain_may_help(waited_for, held, before.max_layer, before.patience, history, 64)
}

proof fn keeps_only_what_helps(
  unwanted: u64,
  waited_for: u64,
  before: Viewer,
  after: Viewer,
  history: History,
) {
  spec held = after.held(history)
  spec unusable = held | (after.sent & ~after.usable)

  require is_chain(waited_for, before.held(history), before.max_layer, before.patience, history)
  require are_dispensable(unwanted, before, history),
    leaves_just(waited_for, unwanted, before, history)
  require after.max_layer == before.max_layer, after.patience == before.patience
  require after.sent == before.sent, after.withheld == (before.withheld | unwanted)
  require every age in 0..64 {
    if includes(before.held(history), age) { history.layer(age) <= before.max_layer }
  }

  require needs_only_what_matters(after, history)

  claim all_may_help(held, held, after.max_layer, after.patience, history)
  claim all_may_help(after.needed, unusable, after.max_layer, after.patience, history)

  prove every age in 0..64 {
    includes(held, age) == (includes(before.held(history), age) and not includes(unwanted, age))
  }

  chain_may_help(waited_for, held, after.max_layer, after.patience, history, 64)
  needed_frames_join_chain(waited_for, after, history)
  chain_may_help(waited_for | after.needed, unusable, after.max_layer, after.patience, history, 64)
}

proof fn needed_frames_join_chain(chain: u64, viewer: Viewer, history: History) {
  spec held = viewer.held(history)
  spec unusable = held | (viewer.sent & ~viewer.usable)

  require is_chain(chain, held, viewer.max_layer, viewer.patience, history)
  require every age in 0..64 {
    if includes(held, age) { includes(chain, age) }
  }

  require needs_only_what_matters(viewer, history)

  claim is_chain(chain | viewer.needed, unusable, viewer.max_layer, viewer.patience, history)

  prove every age in 0..64 {
    if age > 0 and is_in_burst(age, viewer.needed, history) {
      includes(chain | viewer.needed, age - 1) and may_need(age - 1, age, history)
    }
  }
}
