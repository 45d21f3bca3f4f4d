// What follows from the claims of a viewer's calls: rules 4 and 7, and then the facts that
// ../whole_call.stet and ../tries.stet build on.

part of viewer

// Rule 4 from the viewer's side: none of the reasons in `is_settled` can keep back a frame that it
// wants and could show.
pub proof fn showable_frame_is_forwarded(
  before: Viewer,
  after: Viewer,
  stream: Stream,
  decision: Decision,
  age: Age,
) {
  spec history = stream.history

  require keeps_record(before, after, history, decision)
  require holds_nothing_back(decision.drop, before.passed_in(stream), after, history)

  spec is_new = includes(history.arrived, age)
    and not before.has_sent(stream, age)
    and not before.has_withheld(stream, age)
  spec could_show =
    not history.reaches_outside(age) and (history.needs(age) & ~decision.usable) == 0
  claim if is_new and is_wanted(age, after.max_layer, after.patience, history) and could_show {
    includes(decision.forward, age)
  }

  usable_needs_are_met(history.needs(age), after)
}

// Rule 7: whatever the reason for dropping a base frame with no keyframe after it, that plan asks
// for one.
pub proof fn dropped_base_frame_gets_request(
  before: Viewer,
  after: Viewer,
  stream: Stream,
  decision: Decision,
  age: Age,
) {
  spec history = stream.history

  require keeps_record(before, after, history, decision)
  require holds_nothing_back(decision.drop, before.passed_in(stream), after, history)
  require reports_keyframe_and_stall(decision, after, history)

  spec is_missed =
    includes(decision.drop, age) and history.layer(age) == 0 and not history.has_keyframe_after(age)
  claim if is_missed { decision.needs_keyframe }
}

// While a viewer isn't called, what it has sent and dropped ages along with the stream.
internal proof fn Viewer.falls_behind(self, before: Stream, after: Stream, distance: u32) {
  require after.history.position == before.history.position +% distance
  require @lag(before) + distance <= u32.max_value()

  claim @lag(after) == @lag(before) + distance
  claim every age in 0..64 {
    @has_sent(after, age) == (age >= distance and @has_sent(before, age - distance))
      and @has_withheld(after, age) == (age >= distance and @has_withheld(before, age - distance))
  }
}

// Restates what a viewer's calls claim of whole words.
internal proof fn Viewer.frame_by_frame(self, before: Viewer, stream: Stream, decision: Decision) {
  require keeps_record(before, self, stream.history, decision)
  require may_send(decision.forward, stream.history, @sent, @max_layer)

  claim every age in 0..64 {
    @has_sent(stream, age) == (before.has_sent(stream, age) or includes(decision.forward, age))
      and @has_withheld(stream, age)
        == (before.has_withheld(stream, age) or includes(decision.drop, age))
      and not (@has_sent(stream, age) and @has_withheld(stream, age))
      and not (before.has_sent(stream, age) and includes(decision.forward, age))
      and not (before.has_withheld(stream, age) and includes(decision.drop, age))
  }

  claim every age in 0..64 {
    every bit in 0..64 {
      if includes(decision.forward, age) and includes(stream.history.mask(age), bit) {
        age + bit + 1 < 64 and @has_sent(stream, age + bit + 1)
      }
    }
  }
}

// There's never a reason to hold or drop the latest keyframe.
internal proof fn Viewer.gets_latest_keyframe(
  self,
  before: Viewer,
  stream: Stream,
  decision: Decision,
) {
  require keeps_record(before, self, stream.history, decision)
  require holds_nothing_back(decision.drop, before.passed_in(stream), self, stream.history)
  require misses_no_keyframe(before, stream.history, decision)

  claim every age in 0..64 {
    if stream.history.has_latest_keyframe_at(age) {
      not includes(decision.drop, age) and (@has_sent(stream, age) or @has_withheld(stream, age))
    }
  }

  claim if before.is_owed_keyframe(stream) and not decision.needs_keyframe {
    any age in 0..64 {
      stream.history.has_latest_keyframe_at(age)
        and (includes(decision.forward, age) or before.has_withheld(stream, age))
    }
  }

  // Without these, the claims are proved only by a long search, if at all.
  spec history = stream.history
  prove every age in 0..64 {
    if history.has_latest_keyframe_at(age) {
      not includes(decision.drop, age) and (includes(@sent, age) or includes(@withheld, age))
    }
  } by {
    prove if includes(decision.drop, age) { includes(@withheld, age) }
    prove if includes(decision.drop, age) or not includes(@withheld, age) {
      is_settled(age, before.passed_in(stream), self, history)
    }
  }
}

// A stalled viewer's plan lists a repair, since the oldest held frame can only be waiting for a
// missing one.
internal proof fn Viewer.lists_a_repair(self, before: Viewer, stream: Stream, decision: Decision) {
  spec history = stream.history
  spec passed = before.passed_in(stream)

  require holds_nothing_back(decision.drop, passed, self, history)
  require repairs_just_what_matters(decision, self, history), tracks_needs(decision, self, history)
  require reports_keyframe_and_stall(decision, self, history)

  claim if @is_stalled(history) { decision.is_stalled and decision.repair != 0 }

  if @held(history) != 0 {
    spec oldest = oldest_of(@held(history))
    prove is_settled(oldest, passed, self, history)
    spec missing = oldest_of(history.needs(oldest) & ~@sent)

    // What it lacks is older than any held frame, so it can't be one.
    prove missing > oldest and not includes(@held(history), missing)
    prove not includes(history.arrived, missing)
    prove holds_up(missing, @needed, @usable, history)
    prove includes(@needed, missing)
    prove includes(decision.repair, missing)
  }
}
