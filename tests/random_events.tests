// Judges the package's answers on long runs of disorderly events.

import framewindow { Frame, MaxTries, Requester }
import ./call { Call }
import ./plain { PlainPlan }
import ./trial { Step, Trial }

fn Trial.is_overdue(self, number: Int) -> Bool { number < @plain.newest - @plain.patience }

fn Trial.is_too_late(self, number: Int) -> Bool {
  @is_overdue(number) and @plain.frames[number].layer > 0
}

test "every decision matches the plain version's, whose numbers never wrap" (seed: u64) {
  is_impatient = each(false, true)
  for trouble in [0.01, 0.05, 0.25] {
    var trial = Trial.new(seed, trouble, is_impatient)
    for _ in 0..300 {
      step = trial.step()
      expect step.actual == step.expected
    }
  }
}

// This goes only by the frames and the package's plans, in case both versions share a mistake.
test "no frame is decided twice, or sent without all that it needs" (seed: u64) {
  var trial = Trial.new(seed, trouble: 0.1, is_impatient: each(false, true))
  for _ in 0..300 {
    plan = trial.step().actual
    for number in plan.drop + plan.forward {
      expect not trial.sent.has(number) and not trial.dropped.has(number)
    }

    for index, number in plan.forward {
      frame = trial.plain.frames[number]
      expect frame.layer <= trial.plain.max_layer
      for needed in frame.needs {
        expect trial.sent.has(needed) or plan.forward[..index].has(needed)
        expect not trial.dropped.has(needed) and not plan.drop.has(needed)
      }
    }

    expect (plan.resend + plan.usable).all(n => trial.sent.has(n) or plan.forward.has(n))
    expect not plan.repair.any(number => trial.plain.frames.has(number))
  }
}

// What a decoder could show after the latest plan, given all that it was ever sent and didn't
// report lost.
fn Trial.showable(self) -> Set<Int> {
  var shown = Set<Int>()
  for number in (@sent.difference(@lost).keys() + @latest.forward).sorted() {
    if @plain.frames[number].needs.all(needed => shown.has(needed)) { shown.add(number) }
  }

  shown
}

test "a decoder could show every usable frame, however late a loss is reported" (seed: u64) {
  var trial = Trial.new(seed, trouble: 0.05, is_impatient: each(false, true))
  for _ in 0..300 {
    plan = trial.step().actual
    showable = trial.showable()
    expect plan.usable.filter(number => not showable.has(number)) == []
  }
}

test "a request ends only at a keyframe that's newer than all the viewer has missed" (seed: u64) {
  var trial = Trial.new(seed, trouble: 0.25, is_impatient: each(false, true))
  var was_asking = false, missed = List<Int>()
  for _ in 0..300 {
    step = trial.step()
    plan = step.actual
    frames = trial.plain.frames

    // A viewer that has just joined has missed nothing, and nor has one in a layer that it left.
    missed.retain(n => trial.dropped.has(n) and frames[n].layer <= trial.plain.max_layer)
    if was_asking and not plan.needs_keyframe {
      expect missed.filter(number => number > trial.plain.keyframe) == []
    }

    in_layers = plan.drop.filter(n => frames[n].layer <= trial.plain.max_layer)
    missed.extend(in_layers.filter(n => not trial.is_too_late(n) and not step.stragglers.has(n)))
    was_asking = plan.needs_keyframe
  }
}

// The frames that may be keeping the viewer from showing one that it wants, from the latest
// keyframe on. A missing frame could need any before it. The search passes over the `ignored` ones.
fn Trial.may_matter(self, ignored: Set<Int>) -> Set<Int> {
  var found = Set<Int>(), is_any_missing = false
  for number in reverse @plain.oldest()..@plain.newest + 1 {
    if ignored.has(number) { continue }
    if is_any_missing { found.add(number) }
    if @plain.frames.get(number) is some(frame) {
      is_wanted = frame.layer <= @plain.max_layer and not @is_too_late(number)
      if number >= @plain.keyframe and is_wanted { found.add(number) }
      if found.has(number) { found.extend(frame.needs) }
    } else if found.has(number) {
      is_any_missing = true
    }
  }

  found
}

test "nothing is repaired or resent that couldn't help the viewer's picture" (seed: u64) {
  var trial = Trial.new(seed, trouble: 0.25, is_impatient: each(false, true))
  for _ in 0..300 {
    plan = trial.step().actual
    may_matter = trial.may_matter(ignored: trial.dropped.union(Set.of(plan.drop + plan.usable)))
    expect (plan.repair + plan.resend).filter(number => not may_matter.has(number)) == []
  }
}

// The frames that rest on one that's above the viewer's layer, was dropped by an earlier plan or is
// outside the window.
fn Trial.doomed(self) -> Set<Int> {
  var found = Set<Int>()
  for number in @plain.oldest()..=@plain.newest {
    frame = @plain.frames.get(number) else continue
    if @latest.usable.has(number) { continue }
    needs_doomed = frame.needs.any(needed => needed < @plain.oldest() or found.has(needed))
    if needs_doomed or frame.layer > @plain.max_layer or @dropped.has(number) { found.add(number) }
  }

  found
}

test "no plan drops a timely or base frame from the keyframe on that could still be shown" (
  seed: u64,
) {
  var trial = Trial.new(seed, trouble: 0.25, is_impatient: each(false, true))
  for _ in 0..300 {
    plan = trial.step().actual
    doomed = trial.doomed()
    wanted = plan.drop.filter(n => n >= trial.plain.keyframe and not trial.is_too_late(n))
    expect wanted.filter(number => not doomed.has(number)) == []
  }
}

test "no frame is forwarded that couldn't help a timely or base frame" (seed: u64) {
  var trial = Trial.new(seed, trouble: 0.1, is_impatient: true)
  for _ in 0..300 {
    plan = trial.step().actual

    // Dropped frames aren't ignored here, on purpose. What a frame waits for can include one that
    // was dropped before it arrived.
    may_matter = trial.may_matter(ignored: trial.sent)
    expect plan.forward.filter(number => not may_matter.has(number)) == []
  }
}

test "a picture is never left frozen past the viewer's patience with no request" (seed: u64) {
  var trial = Trial.new(seed, trouble: 0.05, is_impatient: true)
  for _ in 0..300 {
    plan = trial.step().actual
    first_unshown =
      max(trial.plain.keyframe, (plan.usable.last() else trial.plain.oldest() - 1) + 1)
    for number in first_unshown..=trial.plain.newest {
      frame = trial.plain.frames.get(number) else continue
      if frame.layer == 0 and trial.is_overdue(number) { expect plan.needs_keyframe }
    }
  }
}

// The viewer's twin never gets the stragglers, so this doesn't take the plain version's word.
test "stragglers are only dropped, and never cost a keyframe" (seed: u64) {
  var trial = Trial.new(seed, trouble: 0.05, is_impatient: each(false, true))
  for _ in 0..300 {
    last = trial.step().actual
    shown = last.usable.last() else continue
    if not trial.rng.chance(0.1) { continue }

    var call = Call { stream: trial.stream, viewer: trial.viewer, start: Clock.monotonic() }
    var twin = copy call, late = List<Int>()
    for number in max(trial.plain.first, trial.plain.oldest())..shown {
      if trial.plain.frames.has(number) or last.repair.has(number) { continue }
      inside = number - trial.plain.oldest()
      needs = (u64(1) << (inside + trial.rng.below(64 - inside))) | (u64(1) << trial.rng.below(64))
      frame = Frame { number: u16.wrap(number), layer: u8(1 + trial.rng.below(3)), needs }
      expect call.stream.add(frame) == :accepted
      late.push(number)
    }

    expected = trial.read(twin.viewer.update(twin.stream))
    plan = call.viewer.update(call.stream)
    expect trial.read(plan) == PlainPlan { ..expected, drop: (expected.drop + late).sorted() }

    var previous = shown
    for number in trial.plain.newest + 1..=trial.plain.newest + 64 {
      expect call.arrive(number, [previous]).needs_keyframe
        == twin.arrive(number, [previous]).needs_keyframe
      previous = number
    }
  }
}

test "each request is made at once, and again only when its time is up" (seed: u64) {
  check_requests(seed, retry_after: 100ms, max_tries: none)
}

test "a frame gets just its tries, and then a stalled viewer gets a keyframe" (seed: u64) {
  check_requests(seed, retry_after: each(0ms, 100ms), max_tries: each(1, 3))
}

fn check_requests(seed: u64, retry_after: Duration, max_tries: MaxTries?) {
  var trial = Trial.new(seed, trouble: 0.25), requester = Requester.new(retry_after, max_tries)
  var now = Clock.monotonic(), repair_due = Map<Int, MonotonicTime>(), keyframe_due = now
  var tries = Map<Int, Int>()
  for _ in 0..300 {
    newest = trial.plain.newest
    Step { plan, expected, .. } = trial.step()

    // The retry time can't tell two laps apart, so a long jump takes as long as a retry.
    now += if trial.plain.newest - newest > 1000 { retry_after } else { 10ms * trial.rng.below(4) }

    var due = expected.repair.filter(number => now >= (repair_due.get(number) else now))
    if max_tries is some(limit) { due.retain(number => (tries.get(number) else 0) < limit) }
    expect trial.unwrap(requester.take_repairs(plan, now)) == due
    for number in due {
      repair_due[number] = now + retry_after
      tries.increment(number)
    }

    has_run_out = max_tries is some(limit)
      and expected.repair.all(number => tries.get(number) == limit and now >= repair_due[number])
    is_stalled = trial.plain.held().any(held => expected.usable.all(usable => usable < held))
    is_keyframe_due =
      (expected.needs_keyframe or (is_stalled and has_run_out)) and now >= keyframe_due
    expect requester.take_keyframe(plan, now) == is_keyframe_due
    if is_keyframe_due { keyframe_due = now + retry_after }
  }
}
