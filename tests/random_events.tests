// Runs the package beside the plain version on long runs of disorderly events.

import random { Rng }

import framewindow { Frame, Frames, Plan }
import ./call { Call }
import ./plain { PlainCall, PlainFrame, PlainPlan }

// `trouble` is how often each kind of thing goes wrong. Calm runs matter too, since only they let
// a loss travel the whole window.
data Trial { rng: Rng, trouble: F64, call: Call, plain: PlainCall }

fn Trial.new(seed: u64, trouble: F64) -> Trial {
  var rng = random.new(seed)
  first = (rng.choice([0, 32_768, 65_536]) else 0) - rng.below(200)
  var trial = Trial { rng, trouble, call: Call.new(2), plain: PlainCall.new(2, first) }
  trial.add_frame(first)
  trial
}

fn Trial.is_troubled(edit self, factor: F64 = 1.0) -> Bool { @rng.chance(@trouble * factor) }

fn Trial.add_frame(edit self, number: Int) {
  var layer = if @is_troubled(2.0) { @rng.below(4) } else { 0 }
  var distances: List<Int> = [1 + @rng.below(3)]
  if @is_troubled() { distances.push(1 + @rng.below(8)) }
  if @is_troubled(0.3) { distances.push(1 + @rng.below(64)) }
  if @rng.chance(if @plain.needs_keyframe or @plain.sent.is_empty() { 0.2 } else { 0.005 }) {
    distances = []
  }

  var needs: u64 = 0
  for distance in distances { needs |= u64(1) << (distance - 1) }
  arrival = @call.stream.add(Frame { number: u16.wrap(number), layer: u8(layer), needs })
  frame = PlainFrame { layer, needs: distances.map(distance => number - distance) }
  expect @plain.add(number, frame) == (arrival == :accepted)
}

fn Trial.recent_number(edit self) -> Int {
  reach = if @rng.chance(0.7) { 8 } else { 72 }
  @plain.newest + 1 - @rng.below(reach)
}

fn Trial.next_number(edit self) -> Int {
  if @rng.chance(0.1) and @rng.choice(@plain.needed.keys()) is some(number) { return number }
  if @is_troubled() { return @recent_number() }
  if @is_troubled() { return @plain.newest + 2 + @rng.below(3) }
  if @is_troubled(0.05) { return @plain.newest + 1 + @rng.below(130) }
  if @is_troubled(0.01) { return @plain.newest + 1 + @rng.below(32_768) }
  @plain.newest + 1
}

// Gives one event to both versions, and returns the package's plan.
fn Trial.step(edit self) -> Plan {
  // The viewer doesn't always look after each frame.
  new_frames = if @is_troubled() { @rng.below(4) } else { 1 }
  for _ in 0..new_frames { @add_frame(@next_number()) }
  @plain.look()

  if @is_troubled() {
    number = @recent_number()
    @plain.report_lost(number)
    @call.lose(u16.wrap(number))
  } else if @is_troubled(2.0) {
    number = @recent_number()
    _ = @plain.lost.swap_remove(number)
    @call.receive(u16.wrap(number))
  } else if @is_troubled(0.3) {
    max_layer = @rng.below(4)
    @plain.set_max_layer(max_layer)
    @call.switch_to(u8(max_layer))
  } else {
    @call.viewer.update(@call.stream)
  }
}

fn Trial.unwrap(self, frames: Frames) -> List<Int> {
  (copy frames).map(number => @plain.newest - (@plain.newest - Int(number)).floor_mod(65_536))
}

fn Trial.read(self, plan: Plan) -> PlainPlan {
  PlainPlan {
    resend: @unwrap(plan.resend()),
    forward: @unwrap(plan.forward()),
    drop: @unwrap(plan.drop()),
    repair: @unwrap(plan.repair()),
    usable: @unwrap(plan.usable()),
    needs_keyframe: plan.needs_keyframe(),
  }
}

test "every decision matches the plain version's, whose numbers never wrap" (seed: u64) {
  for trouble in [0.01, 0.05, 0.25] {
    var trial = Trial.new(seed, trouble)
    for _ in 0..300 {
      plan = trial.step()
      expected = trial.plain.decide()
      expect trial.read(plan) == expected
    }
  }
}

// This goes only by the frames and the package's plans, in case both versions share a mistake.
test "no frame is decided twice, or sent without all that it needs" (seed: u64) {
  var trial = Trial.new(seed, trouble: 0.1), sent = Set<Int>(), dropped = Set<Int>()
  for _ in 0..300 {
    step = trial.step()
    _ = trial.plain.decide()
    plan = trial.read(step)
    for number in plan.drop + plan.forward {
      expect not sent.has(number) and not dropped.has(number)
    }

    dropped.extend(plan.drop)

    for number in plan.forward {
      frame = trial.plain.frames[number]
      expect frame.layer <= trial.plain.max_layer
      expect frame.needs.all(needed => sent.has(needed) and not dropped.has(needed))
      sent.add(number)
    }

    expect (plan.resend + plan.usable).all(number => sent.has(number))
    expect not plan.repair.any(number => trial.plain.frames.has(number))
  }
}
