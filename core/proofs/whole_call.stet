// Proves rules 1 and 3, and parts of 4 and 8, over a call of any length. It plays a server that
// uses the package as a caller does, and checks each frame that it sends against a Ledger.

import ../frames { Frame, FrameNumber, Frames, Layer }
import ./ledger { Ledger }
import ../plan { Plan }
import ./viewer_events { Event, apply }
import ../stream { Stream }
import ../viewer { Viewer }
import ../window { includes }

// A stream's position wraps at 2^32, and one frame can move it by 32,768.
const max_unseen = 131_071

// Some frames arrive, and then the viewer is called.
pub data Turn { frames: List<Frame>, event: Event } where frames.size <= max_unseen

// The viewer joins after the `earlier` frames.
pub fn serve(earlier: [Frame], max_layer: Layer, turns: [Turn]) {
  var stream = Stream.new(), ledger: ProofOnly<Ledger> = proof_only(Ledger {})
  for frame in earlier {
    invariant matches_stream(ledger, stream) and ledger.sent == [] and ledger.dropped == []

    add(edit stream, edit ledger, frame)
  }

  var viewer = Viewer.new(max_layer)
  _ = carry_out(edit viewer, stream, edit ledger, :update)
  for turn in turns {
    // This is what carries the claims about one call over to any number of them.
    invariant matches_stream(ledger, stream) and matches_viewer(ledger, viewer, stream)

    for unseen, frame in turn.frames {
      invariant viewer.lag(stream) <= unseen * 32_768

      add_while_watched(edit stream, edit ledger, frame, viewer)
    }

    _ = carry_out(edit viewer, stream, edit ledger, turn.event)
  }
}

// Reporting a frame from before all of the present numbering's does just what an update would.
// The viewer is any that matches the ledger, as `serve` shows that every real one does.
pub fn ignores_report(frames: [Frame], viewer: Viewer, number: FrameNumber) -> ProofOnly<Bool> {
  claim result

  var stream = Stream.new(), ledger: ProofOnly<Ledger> = proof_only(Ledger {})
  for frame in frames {
    // This ties the stream's `earliest_age` to the frames that it has really accepted.
    invariant matches_stream(ledger, stream)

    add(edit stream, edit ledger, frame)
  }

  spec must_ignore =
    matches_viewer(ledger, viewer, stream) and ledger.place_of(number) < ledger.earliest_place
  spec age = stream.age_of(number)
  prove if must_ignore { age < 0 or age > stream.history.earliest_age }
  prove if must_ignore and 0 <= age < 64 { not viewer.has_sent(stream, age) }

  var reporter = viewer, other = viewer
  is_ignored = reporter.report_lost(stream, number) == other.update(stream) and reporter == other
  proof_only(is_ignored or not must_ignore)
}

// The requirements of these two are what this file proves.
fn forward(edit ledger: ProofOnly<Ledger>, number: FrameNumber, max_layer: Layer) {
  proved require ledger.may_forward(ledger.place_of(number), max_layer)

  ledger = proof_only(Ledger { ..ledger, sent: ledger.sent + [ledger.place_of(number)] })
}

fn discard(edit ledger: ProofOnly<Ledger>, number: FrameNumber) {
  proved require ledger.is_undecided(ledger.place_of(number))

  ledger = proof_only(Ledger { ..ledger, dropped: ledger.dropped + [ledger.place_of(number)] })
}

fn add(edit stream: Stream, edit ledger: ProofOnly<Ledger>, frame: Frame) {
  proved require matches_stream(ledger, stream)

  claim matches_stream(ledger, stream)
  claim ledger.sent == old ledger.sent and ledger.dropped == old ledger.dropped

  if stream.add(frame) == :accepted { ledger = proof_only(ledger.with_accepted(frame)) }
}

fn add_while_watched(
  edit stream: Stream,
  edit ledger: ProofOnly<Ledger>,
  frame: Frame,
  viewer: Viewer,
) {
  proved require matches_stream(ledger, stream), matches_viewer(ledger, viewer, stream)
  proved require viewer.lag(stream) + 32_768 <= u32.max_value()

  claim matches_stream(ledger, stream)
  claim matches_viewer(ledger, viewer, stream)
  claim viewer.lag(stream) <= viewer.lag(old stream) + 32_768

  spec before = stream
  prove every age in 0..64 {
    if viewer.has_withheld(stream, age) { includes(stream.history.arrived, age) }
  }

  if stream.add(frame) == :accepted { ledger = proof_only(ledger.with_accepted(frame)) }
  spec distance = before.slide_for(frame.number)
  proof viewer.falls_behind(before, stream, distance)
  proof stream.history.revives_no_keyframe(before.history, distance, before.age_for(frame.number))
}

fn carry_out(
  edit viewer: Viewer,
  stream: Stream,
  edit ledger: ProofOnly<Ledger>,
  event: Event,
) -> Plan {
  proved require matches_stream(ledger, stream), matches_viewer(ledger, viewer, stream)

  claim matches_stream(ledger, stream)
  claim matches_viewer(ledger, viewer, stream)
  claim viewer.lag(stream) == 0
  claim viewer.max_layer
    == if event is :set_max_layer(layer) { layer } else { old viewer.max_layer }
  claim viewer.patience
    == if event is :set_patience(patience) { patience } else { old viewer.patience }

  // Rule 3: the request stands until a plan forwards a frame of layer 0 that needs nothing.
  claim if (old viewer).is_owed_keyframe(stream) {
    result.needs_keyframe() or forwards_keyframe(result, ledger)
  }

  // Rule 8: from the first frame or a restart, it stands until the stream has accepted a keyframe.
  claim if old ledger.awaits_keyframe { result.needs_keyframe() }

  spec before = viewer
  plan = apply(edit viewer, stream, event)
  proof viewer.frame_by_frame(before, stream, plan.decision)
  proof viewer.gets_latest_keyframe(before, stream, plan.decision)
  forward_all(edit ledger, plan.forward(), viewer.max_layer)
  discard_all(edit ledger, plan.drop())
  plan
}

fn forward_all(edit ledger: ProofOnly<Ledger>, frames: Frames, max_layer: Layer) {
  proved require are_undecided(frames, ledger)
  proved require every entry in ledger.accepted {
    if has_place(frames, ledger, entry.place) {
      entry.layer <= max_layer and every bit in 0..64 {
        needed = entry.place - bit - 1
        if includes(entry.needs, bit) {
          ledger.sent.has(needed) or has_place(frames, ledger, needed)
        }
      }
    }
  }

  claim ledger == Ledger { ..old ledger, sent: ledger.sent }
  claim has_gained(old ledger.sent, ledger.sent, frames.window, 0, ledger.newest_place)
  claim every place in ledger.sent { (old ledger.sent).has(place) or ledger.has_accepted(place) }

  for number in copy frames {
    invariant ledger == Ledger { ..old ledger, sent: ledger.sent }
    invariant has_gained(
      old ledger.sent,
      ledger.sent,
      frames.window,
      _rest.window,
      ledger.newest_place,
    )

    forward(edit ledger, number, max_layer)
  }
}

fn discard_all(edit ledger: ProofOnly<Ledger>, frames: Frames) {
  proved require are_undecided(frames, ledger)

  claim ledger == Ledger { ..old ledger, dropped: ledger.dropped }
  claim has_gained(old ledger.dropped, ledger.dropped, frames.window, 0, ledger.newest_place)
  claim every place in ledger.dropped {
    (old ledger.dropped).has(place) or ledger.has_accepted(place)
  }

  for number in copy frames {
    invariant ledger == Ledger { ..old ledger, dropped: ledger.dropped }
    invariant has_gained(
      old ledger.dropped,
      ledger.dropped,
      frames.window,
      _rest.window,
      ledger.newest_place,
    )

    discard(edit ledger, number)
  }
}

// The window holds just the frames of the ledger's last 64 places.
spec fn matches_stream(ledger: Ledger, stream: Stream) -> Bool {
  history = stream.history
  ledger.newest == stream.newest
    and (ledger.accepted.size == 0) == (history.arrived == 0)
    and ledger.awaits_keyframe == history.awaits_keyframe
    and history.earliest_age == min(ledger.newest_place - ledger.earliest_place, 32_767)
    and every entry in ledger.accepted {
      age = ledger.newest_place - entry.place
      age >= 64 or (age >= 0 and history.has_frame_at(age, entry.layer, entry.needs))
    }
    and every age in 0..64 {
      if includes(history.arrived, age) {
        any entry in ledger.accepted { entry.place == ledger.newest_place - age }
      }
    }
}

// The viewer's windows say what the ledger does of the last 64 places, and it hasn't dropped the
// latest keyframe.
spec fn matches_viewer(ledger: Ledger, viewer: Viewer, stream: Stream) -> Bool {
  every place in ledger.sent { ledger.has_accepted(place) }
    and every place in ledger.dropped { ledger.has_accepted(place) }
    and every age in 0..64 {
      viewer.has_sent(stream, age) == ledger.sent.has(ledger.newest_place - age)
        and viewer.has_withheld(stream, age) == ledger.dropped.has(ledger.newest_place - age)
        and not (viewer.has_withheld(stream, age) and stream.history.has_latest_keyframe_at(age))
    }
}

spec fn forwards_keyframe(plan: Plan, ledger: Ledger) -> Bool {
  any entry in ledger.accepted {
    entry.layer == 0 and entry.needs == 0 and has_place(plan.forward(), ledger, entry.place)
  }
}

spec fn has_place(frames: Frames, ledger: Ledger, place: Int) -> Bool {
  age = ledger.newest_place - place
  0 <= age < 64 and includes(frames.window, age)
}

spec fn are_undecided(frames: Frames, ledger: Ledger) -> Bool {
  frames.newest == ledger.newest and every age in 0..64 {
    if includes(frames.window, age) { ledger.is_undecided(ledger.newest_place - age) }
  }
}

// The list has gained the places of the window's frames, apart from those that are still in `rest`.
spec fn has_gained(before: [Int], after: [Int], window: u64, rest: u64, newest: Int) -> Bool {
  every place in before { after.has(place) }
    and every place in after { before.has(place) or 0 <= newest - place < 64 }
    and every age in 0..64 {
      is_gained = includes(window, age) and not includes(rest, age)
      after.has(newest - age) == (before.has(newest - age) or is_gained)
        and (includes(window, age) or not includes(rest, age))
    }
}
