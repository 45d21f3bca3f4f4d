// Runs the package beside the plain version on long runs of disorderly events.

import random { Rng }

import framewindow { Frame, Frames, MaxTries, Plan, Requester, Stream, Viewer }
import ./call { Call }
import ./plain { PlainCall, PlainPlan }

// `trouble` is how often each kind of thing goes wrong. Calm runs matter too, since only they let
// a loss travel the whole window.
data Trial {
  rng: Rng,
  trouble: F64,
  // Whether the viewer's patience is changed. If so, most frames are in the usual three layers.
  is_impatient: Bool,
  stream: Stream,
  viewer: Viewer,
  plain: PlainCall,
  // The package's latest plan, which is the one that a test is judging.
  latest: PlainPlan = PlainPlan {},
  // What the plans before that one have forwarded and dropped for the present viewer.
  sent: Set<Int> = Set(),
  dropped: Set<Int> = Set(),
  // Those of `sent` that it has reported lost, and not since reported received.
  lost: Set<Int> = Set(),
}

// What came of one event.
data Step {
  plan: Plan,
  // The same plan, in numbers that never wrap.
  actual: PlainPlan,
  // The plain version's plan, and the frames that it dropped as stragglers.
  expected: PlainPlan,
  stragglers: List<Int>,
}

fn Trial.new(seed: u64, trouble: F64, is_impatient: Bool = false) -> Trial {
  var rng = random.new(seed)
  first = (rng.choice([0, 32_768, 65_536]) else 0) - rng.below(200)
  var trial = Trial {
    rng,
    trouble,
    is_impatient,
    stream: Stream.new(),
    viewer: Viewer.new(2),
    plain: PlainCall.new(2, first),
  }

  trial.add_frame(first)
  trial
}

fn Trial.is_troubled(edit self, factor: F64 = 1.0) -> Bool { @rng.chance(@trouble * factor) }

fn Trial.add_frame(edit self, number: Int) {
  var layer = if @is_troubled(2.0) { @rng.below(4) } else { 0 }
  var distances: List<Int> = [1 + @rng.below(3)]
  if @is_impatient and not @is_troubled(2.0) {
    layer = [0, 2, 1, 2][number.floor_mod(4)]
    distances = [[4, 1, 2, 1][number.floor_mod(4)]]
  }

  if @is_troubled() { distances.push(1 + @rng.below(8)) }
  if @is_troubled(0.3) { distances.push(1 + @rng.below(64)) }
  if @rng.chance(if @plain.needs_keyframe or @plain.sent.is_empty() { 0.2 } else { 0.005 }) {
    distances = []
  }

  @add(number, layer, distances)
}

fn Trial.add(edit self, number: Int, layer: Int, distances: [Int]) {
  var needs: u64 = 0
  for distance in distances { needs |= u64(1) << (distance - 1) }
  arrival = @stream.add(Frame { number: u16.wrap(number), layer: u8(layer), needs })
  expected = @plain.add(number, layer, distances)
  expect arrival.name == expected.name
}

// Sends about as many rising stale frames as it takes to restart the numbering, among copies and
// strays. The last often reaches to the end of the window, where the old numbering's frames would
// be if any were left.
fn Trial.jump_back(edit self) {
  last = @plain.newest - 64 - @rng.below(if @rng.chance(0.5) { 3 } else { 32_000 })
  earlier = if @rng.chance(0.7) { 64 } else { 62 + @rng.below(2) }
  for number in last - earlier..last {
    @add_frame(number)
    if @rng.chance(0.1) { @add_frame(number - @rng.below(3)) }
    if @rng.chance(0.005) { @add_frame(number - 62 - @rng.below(4)) }
  }

  if @rng.chance(0.5) { @add(last, 0, [62 + @rng.below(3)]) } else { @add_frame(last) }
}

fn Trial.replace_viewer(edit self) {
  max_layer = @rng.below(4)
  @viewer = Viewer.new(u8(max_layer))
  @plain = @plain.with_new_viewer(max_layer)
  @sent = Set()
  @dropped = Set()
  @lost = Set()
}

fn Trial.recent_number(edit self) -> Int {
  reach = if @rng.chance(0.7) { 8 } else { 72 }
  @plain.newest + 1 - @rng.below(reach)
}

fn Trial.next_number(edit self) -> Int {
  if @rng.chance(0.1) and @rng.choice(@plain.needed.keys()) is some(number) { return number }
  if @is_troubled() { return @recent_number() }
  if @is_troubled() { return @plain.newest + 2 + @rng.below(3) }
  if @is_troubled(0.05) { return @plain.newest + 1 + @rng.below(130) }
  if @is_troubled(0.01) { return @plain.newest + 1 + @rng.below(32_768) }
  @plain.newest + 1
}

// Gives both versions some frames and then one event, and has each decide.
fn Trial.step(edit self) -> Step {
  @sent.extend(@latest.forward)
  @dropped.extend(@latest.drop)

  // The viewer doesn't always look after each frame.
  new_frames = if @is_troubled() { @rng.below(4) } else { 1 }
  for _ in 0..new_frames { @add_frame(@next_number()) }
  if @is_troubled(0.1) { @jump_back() }
  if @is_troubled(0.1) { @replace_viewer() }

  @plain.look()
  plan = @give_event()
  @latest = @read(plan)
  stragglers = @plain.stragglers()
  expected = @plain.decide()
  Step { plan, actual: @latest, expected, stragglers }
}

fn Trial.give_event(edit self) -> Plan {
  if @is_troubled() {
    number = @recent_number() - if @rng.chance(0.1) { @rng.below(200) } else { 0 }
    if @sent.has(number) { @lost.add(number) }
    @plain.report_lost(number)
    @viewer.report_lost(@stream, u16.wrap(number))
  } else if @is_troubled(2.0) {
    number = @recent_number()
    _ = @lost.swap_remove(number)
    _ = @plain.lost.swap_remove(number)
    @viewer.report_received(@stream, u16.wrap(number))
  } else if @is_troubled(0.3) {
    max_layer = @rng.below(4)
    @plain.set_max_layer(max_layer)
    @viewer.set_max_layer(@stream, u8(max_layer))
  } else if @is_impatient and @rng.chance(if @plain.patience >= 63 { 0.3 } else { 0.03 }) {
    @plain.patience = @rng.choice([0, 1, 2, 4, 8, 16, 62, 63, 64, @rng.below(256)]) else 0
    @viewer.set_patience(@stream, u8(@plain.patience))
  } else {
    @viewer.update(@stream)
  }
}

fn Trial.is_overdue(self, number: Int) -> Bool { number < @plain.newest - @plain.patience }

fn Trial.is_too_late(self, number: Int) -> Bool {
  @is_overdue(number) and @plain.frames[number].layer > 0
}

fn Trial.unwrap(self, frames: Frames) -> List<Int> {
  (copy frames).map(number => @plain.newest - (@plain.newest - Int(number)).floor_mod(65_536))
}

fn Trial.read(self, plan: Plan) -> PlainPlan {
  PlainPlan {
    resend: @unwrap(plan.resend()),
    forward: @unwrap(plan.forward()),
    drop: @unwrap(plan.drop()),
    repair: @unwrap(plan.repair()),
    usable: @unwrap(plan.usable()),
    needs_keyframe: plan.needs_keyframe(),
  }
}

test "every decision matches the plain version's, whose numbers never wrap" (seed: u64) {
  is_impatient = each(false, true)
  for trouble in [0.01, 0.05, 0.25] {
    var trial = Trial.new(seed, trouble, is_impatient)
    for _ in 0..300 {
      step = trial.step()
      expect step.actual == step.expected
    }
  }
}

// This goes only by the frames and the package's plans, in case both versions share a mistake.
test "no frame is decided twice, or sent without all that it needs" (seed: u64) {
  var trial = Trial.new(seed, trouble: 0.1, is_impatient: each(false, true))
  for _ in 0..300 {
    plan = trial.step().actual
    for number in plan.drop + plan.forward {
      expect not trial.sent.has(number) and not trial.dropped.has(number)
    }

    for index, number in plan.forward {
      frame = trial.plain.frames[number]
      expect frame.layer <= trial.plain.max_layer
      for needed in frame.needs {
        expect trial.sent.has(needed) or plan.forward[..index].has(needed)
        expect not trial.dropped.has(needed) and not plan.drop.has(needed)
      }
    }

    expect (plan.resend + plan.usable).all(n => trial.sent.has(n) or plan.forward.has(n))
    expect not plan.repair.any(number => trial.plain.frames.has(number))
  }
}

// What a decoder could show after the latest plan, given all that it was ever sent and didn't
// report lost.
fn Trial.showable(self) -> Set<Int> {
  var shown = Set<Int>()
  for number in (@sent.difference(@lost).keys() + @latest.forward).sorted() {
    if @plain.frames[number].needs.all(needed => shown.has(needed)) { shown.add(number) }
  }

  shown
}

test "a decoder could show every usable frame, however late a loss is reported" (seed: u64) {
  var trial = Trial.new(seed, trouble: 0.05, is_impatient: each(false, true))
  for _ in 0..300 {
    plan = trial.step().actual
    showable = trial.showable()
    expect plan.usable.filter(number => not showable.has(number)) == []
  }
}

test "a request ends only at a keyframe that's newer than all the viewer has missed" (seed: u64) {
  var trial = Trial.new(seed, trouble: 0.25, is_impatient: each(false, true))
  var was_asking = false, missed = List<Int>()
  for _ in 0..300 {
    step = trial.step()
    plan = step.actual
    frames = trial.plain.frames

    // A viewer that has just joined has missed nothing, and nor has one in a layer that it left.
    missed.retain(n => trial.dropped.has(n) and frames[n].layer <= trial.plain.max_layer)
    if was_asking and not plan.needs_keyframe {
      expect missed.filter(number => number > trial.plain.keyframe) == []
    }

    in_layers = plan.drop.filter(n => frames[n].layer <= trial.plain.max_layer)
    missed.extend(in_layers.filter(n => not trial.is_too_late(n) and not step.stragglers.has(n)))
    was_asking = plan.needs_keyframe
  }
}

// The frames that may be keeping the viewer from showing one that it wants, from the latest
// keyframe on. A missing frame could need any before it. The search passes over the `ignored` ones.
fn Trial.may_matter(self, ignored: Set<Int>) -> Set<Int> {
  var found = Set<Int>(), is_any_missing = false
  for number in reverse @plain.oldest()..@plain.newest + 1 {
    if ignored.has(number) { continue }
    if is_any_missing { found.add(number) }
    if @plain.frames.get(number) is some(frame) {
      is_wanted = frame.layer <= @plain.max_layer and not @is_too_late(number)
      if number >= @plain.keyframe and is_wanted { found.add(number) }
      if found.has(number) { found.extend(frame.needs) }
    } else if found.has(number) {
      is_any_missing = true
    }
  }

  found
}

test "nothing is repaired or resent that couldn't help the viewer's picture" (seed: u64) {
  var trial = Trial.new(seed, trouble: 0.25, is_impatient: each(false, true))
  for _ in 0..300 {
    plan = trial.step().actual
    may_matter = trial.may_matter(ignored: trial.dropped.union(Set.of(plan.drop + plan.usable)))
    expect (plan.repair + plan.resend).filter(number => not may_matter.has(number)) == []
  }
}

// The frames that rest on one that's above the viewer's layer, was dropped by an earlier plan or is
// outside the window.
fn Trial.doomed(self) -> Set<Int> {
  var found = Set<Int>()
  for number in @plain.oldest()..=@plain.newest {
    frame = @plain.frames.get(number) else continue
    if @latest.usable.has(number) { continue }
    needs_doomed = frame.needs.any(needed => needed < @plain.oldest() or found.has(needed))
    if needs_doomed or frame.layer > @plain.max_layer or @dropped.has(number) { found.add(number) }
  }

  found
}

test "no plan drops a timely or base frame from the keyframe on that could still be shown" (
  seed: u64,
) {
  var trial = Trial.new(seed, trouble: 0.25, is_impatient: each(false, true))
  for _ in 0..300 {
    plan = trial.step().actual
    doomed = trial.doomed()
    wanted = plan.drop.filter(n => n >= trial.plain.keyframe and not trial.is_too_late(n))
    expect wanted.filter(number => not doomed.has(number)) == []
  }
}

test "no frame is forwarded that couldn't help a timely or base frame" (seed: u64) {
  var trial = Trial.new(seed, trouble: 0.1, is_impatient: true)
  for _ in 0..300 {
    plan = trial.step().actual

    // Dropped frames aren't ignored here, on purpose. What a frame waits for can include one that
    // was dropped before it arrived.
    may_matter = trial.may_matter(ignored: trial.sent)
    expect plan.forward.filter(number => not may_matter.has(number)) == []
  }
}

test "a picture is never left frozen past the viewer's patience with no request" (seed: u64) {
  var trial = Trial.new(seed, trouble: 0.05, is_impatient: true)
  for _ in 0..300 {
    plan = trial.step().actual
    first_unshown =
      max(trial.plain.keyframe, (plan.usable.last() else trial.plain.oldest() - 1) + 1)
    for number in first_unshown..=trial.plain.newest {
      frame = trial.plain.frames.get(number) else continue
      if frame.layer == 0 and trial.is_overdue(number) { expect plan.needs_keyframe }
    }
  }
}

// The viewer's twin never gets the stragglers, so this doesn't take the plain version's word.
test "stragglers are only dropped, and never cost a keyframe" (seed: u64) {
  var trial = Trial.new(seed, trouble: 0.05, is_impatient: each(false, true))
  for _ in 0..300 {
    last = trial.step().actual
    shown = last.usable.last() else continue
    if not trial.rng.chance(0.1) { continue }

    var call = Call { stream: trial.stream, viewer: trial.viewer }
    var twin = copy call, late = List<Int>()
    for number in max(trial.plain.first, trial.plain.oldest())..shown {
      if trial.plain.frames.has(number) or last.repair.has(number) { continue }
      inside = number - trial.plain.oldest()
      needs = (u64(1) << (inside + trial.rng.below(64 - inside))) | (u64(1) << trial.rng.below(64))
      frame = Frame { number: u16.wrap(number), layer: u8(1 + trial.rng.below(3)), needs }
      expect call.stream.add(frame) == :accepted
      late.push(number)
    }

    expected = trial.read(twin.viewer.update(twin.stream))
    plan = call.viewer.update(call.stream)
    expect trial.read(plan) == PlainPlan { ..expected, drop: (expected.drop + late).sorted() }

    var previous = shown
    for number in trial.plain.newest + 1..=trial.plain.newest + 64 {
      expect call.arrive(number, [previous]).needs_keyframe()
        == twin.arrive(number, [previous]).needs_keyframe()
      previous = number
    }
  }
}

test "each request is made at once, and again only when its time is up" (seed: u64) {
  check_requests(seed, retry_after: 100ms, max_tries: none)
}

test "a frame gets just its tries, and then a stalled viewer gets a keyframe" (seed: u64) {
  check_requests(seed, retry_after: each(0ms, 100ms), max_tries: each(1, 3))
}

fn check_requests(seed: u64, retry_after: Duration, max_tries: MaxTries?) {
  var trial = Trial.new(seed, trouble: 0.25), requester = Requester.new(retry_after, max_tries)
  var now = Clock.monotonic(), repair_due = Map<Int, MonotonicTime>(), keyframe_due = now
  var tries = Map<Int, Int>()
  for _ in 0..300 {
    newest = trial.plain.newest
    Step { plan, expected, .. } = trial.step()

    // The retry time can't tell two laps apart, so a long jump takes as long as a retry.
    now += if trial.plain.newest - newest > 1000 { retry_after } else { 10ms * trial.rng.below(4) }

    var due = expected.repair.filter(number => now >= (repair_due.get(number) else now))
    if max_tries is some(limit) { due.retain(number => (tries.get(number) else 0) < limit) }
    expect trial.unwrap(requester.take_repairs(plan, now)) == due
    for number in due {
      repair_due[number] = now + retry_after
      tries.increment(number)
    }

    has_given_up = max_tries is some(limit)
      and expected.repair.all(number => tries.get(number) == limit and now >= repair_due[number])
    is_stalled = trial.plain.held().any(held => expected.usable.all(usable => usable < held))
    is_keyframe_due =
      (expected.needs_keyframe or (is_stalled and has_given_up)) and now >= keyframe_due
    expect requester.take_keyframe(plan, now) == is_keyframe_due
    if is_keyframe_due { keyframe_due = now + retry_after }
  }
}
