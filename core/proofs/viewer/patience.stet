// The proof of rule 9: first that patience gives up nothing that's wanted, and then that all that's
// sent, held or needed may help a wanted frame.

part of viewer

// `settle` gives up nothing wanted, going by the reasons that it had for its drops.
proof fn settles_nothing_wanted(
  dispensable: u64,
  protected: u64,
  expired: u64,
  before: Viewer,
  after: Viewer,
  history: History,
) {
  spec passed = before.passed()

  require has_possible_needs(protected, before.usable, history)
  require are_dispensable(dispensable, before, history),
    leaves_just(protected, dispensable, before, history)
  require after.max_layer == before.max_layer, after.patience == before.patience
  require (after.withheld & ~before.withheld & ~before.unsettled(history)) == 0
  require after.has_left_unusable(expired)
  require explains_drops(before, after, 0, dispensable, expired, history)

  claim gives_up_nothing_wanted(before.withheld, passed, after, history)

  prove every age in 0..64 {
    if includes(dispensable, age) {
      history.has_keyframe_after(age) or not is_behind_gap(age, after, history)
    }
  } by {
    spares_what_may_be_needed(age, dispensable, protected, before, after, history)
  }

  prove every age in 0..64 {
    if includes(after.withheld & ~before.withheld & after.stranded, age) {
      is_doomed(age, before.withheld, passed, after, history)
    }
  } by {
    prove is_explained(age, dispensable, passed, expired, after, history)
    if not history.reaches_outside(age) {
      spec blocking = history.needs(age) & (after.withheld | expired)
      spec other = oldest_of(blocking)
      prove includes(history.needs(age), other)
      prove includes(before.held(history) & ~dispensable, age)
      prove not includes(dispensable, other)
      prove if includes(after.withheld & ~before.withheld, other) {
        is_explained(other, dispensable, passed, expired, after, history)
      }

      prove includes(before.withheld | (after.sent & ~after.usable) | after.stranded, other)
        or (includes(after.withheld, other)
          and (history.layer(other) > after.max_layer or is_straggler(other, passed, history)))
    }
  }
}

// `drop_abandoned` gives up nothing wanted, and spoils no reason for an earlier drop.
proof fn abandons_nothing_wanted(
  earlier: u64,
  passed: u64,
  dispensable: u64,
  protected: u64,
  before: Viewer,
  after: Viewer,
  history: History,
) {
  require has_possible_needs(protected, before.usable, history)
  require are_dispensable(dispensable, before, history),
    leaves_just(protected, dispensable, before, history)
  require after == Viewer { ..before, withheld: before.withheld | dispensable }
  require gives_up_nothing_wanted(earlier, passed, before, history)

  claim gives_up_nothing_wanted(earlier, passed, after, history)

  prove every age in 0..64 {
    if includes(dispensable, age) {
      history.has_keyframe_after(age) or not is_behind_gap(age, after, history)
    }
  } by {
    spares_what_may_be_needed(age, dispensable, protected, before, after, history)
  }

  prove every age in 0..64 {
    if includes(dispensable, age) { not includes(after.stranded, age) }
  }

  prove every age in 0..64 {
    if is_behind_gap(age, after, history) { is_behind_gap(age, before, history) }
  }

  prove every age in 0..64 {
    if is_doomed(age, earlier, passed, before, history) {
      is_doomed(age, earlier, passed, after, history)
    }
  }
}

// A frame isn't given up while a held one is waiting for a newer one that's missing.
proof fn spares_what_may_be_needed(
  age: Age,
  dispensable: u64,
  protected: u64,
  before: Viewer,
  after: Viewer,
  history: History,
) {
  require has_possible_needs(protected, before.usable, history)
  require leaves_just(protected, dispensable, before, history),
    (dispensable & ~before.held(history)) == 0
  require after.max_layer == before.max_layer
  require (before.sent & ~after.sent) == 0, ((before.withheld | dispensable) & ~after.withheld) == 0
  require includes(dispensable, age)

  claim history.has_keyframe_after(age) or not is_behind_gap(age, after, history)

  prove every held in 0..64 {
    if includes(after.held(history), held) and history.layer(held) <= after.max_layer {
      includes(protected, held)
    }
  }

  prove every missing in 0..64 {
    if not includes(after.sent, missing) { not includes(before.usable, missing) }
  }

  prove every missing in 0..64 {
    if missing < age and not includes(history.arrived, missing) and includes(protected, missing) {
      includes(protected, age)
    }
  }
}

// Each frame that `settle` forwards may help a wanted one.
proof fn sends_only_what_helps(
  dispensable: u64,
  protected: u64,
  expired: u64,
  before: Viewer,
  after: Viewer,
  history: History,
) {
  spec forward = after.sent & ~before.sent
  spec held = before.held(history)

  require is_chain(protected, held, before.max_layer, before.patience, history)
  require leaves_just(protected, dispensable, before, history)
  require explains_drops(before, after, 0, dispensable, expired, history)
  require may_send(forward, history, after.sent, before.max_layer)

  claim all_may_help(forward, held, before.max_layer, before.patience, history)

  prove every age in 0..64 {
    if includes(forward, age) { includes(protected, age) }
  }

  chain_may_help(protected, held, before.max_layer, before.patience, history, 64)
}

// Each frame that a plan leaves held or needed may help a wanted one.
proof fn keeps_only_what_helps(before: Viewer, after: Viewer, history: History) {
  spec dispensable = before.dispensable(history)
  spec protected = before.protected(history)
  spec held = after.held(history)
  spec unusable = held | (after.sent & ~after.usable)

  require after.max_layer == before.max_layer, after.patience == before.patience
  require after.sent == before.sent, after.withheld == (before.withheld | dispensable)
  require every age in 0..64 {
    if includes(before.held(history), age) { history.layer(age) <= before.max_layer }
  }

  require needs_only_what_matters(after, history)

  claim all_may_help(held, held, after.max_layer, after.patience, history)
  claim all_may_help(after.needed, unusable, after.max_layer, after.patience, history)

  prove every age in 0..64 {
    includes(held, age) == (includes(before.held(history), age) and not includes(dispensable, age))
  }

  chain_may_help(protected, held, after.max_layer, after.patience, history, 64)
  needed_frames_join_chain(protected, after, history)
  chain_may_help(protected | after.needed, unusable, after.max_layer, after.patience, history, 64)
}

// Each of these frames is a wanted one of `waiting`, or another of them may need it.
spec fn is_chain(
  frames: u64,
  waiting: u64,
  max_layer: Layer,
  patience: Patience,
  history: History,
) -> Bool {
  every age in 0..64 {
    if includes(frames, age) {
      (includes(waiting, age) and is_wanted(age, max_layer, patience, history))
        or any newer in 0..64 { includes(frames, newer) and may_need(newer, age, history) }
    }
  }
}

// Each link of a chain is newer than the last, so it ends at a wanted frame.
proof fn chain_may_help(
  chain: u64,
  waiting: u64,
  max_layer: Layer,
  patience: Patience,
  history: History,
  count: Int,
) {
  require 0 <= count <= 64, is_chain(chain, waiting, max_layer, patience, history)

  decreases count
  claim every age in 0..count {
    if includes(chain, age) { may_help(age, waiting, max_layer, patience, history) }
  }

  if count > 0 {
    chain_may_help(chain, waiting, max_layer, patience, history, count - 1)
  }
}

// A chain that has all the held frames is still a chain with the needed ones added.
proof fn needed_frames_join_chain(chain: u64, viewer: Viewer, history: History) {
  spec held = viewer.held(history)
  spec unusable = held | (viewer.sent & ~viewer.usable)

  require is_chain(chain, held, viewer.max_layer, viewer.patience, history)
  require every age in 0..64 {
    if includes(held, age) { includes(chain, age) }
  }

  require needs_only_what_matters(viewer, history)

  claim is_chain(chain | viewer.needed, unusable, viewer.max_layer, viewer.patience, history)

  prove every age in 0..64 {
    if age > 0 and is_in_burst(age, viewer.needed, history) {
      includes(chain | viewer.needed, age - 1) and may_need(age - 1, age, history)
    }
  }
}
