// Gives the package and the plain version the same long run of disorderly events.

import random { Rng }

import framewindow { Frame, Frames, Plan, Stream, Viewer }
import ./plain { PlainCall, PlainPlan }

// `trouble` is how often each kind of thing goes wrong. Calm runs matter too, since only they let
// a loss travel the whole window.
pub data Trial {
  rng: Rng,
  trouble: F64,
  // Whether the viewer's patience is changed. If so, most frames are in the usual three layers.
  is_impatient: Bool,
  stream: Stream,
  viewer: Viewer,
  plain: PlainCall,
  // The package's latest plan, which is the one that a test is judging.
  latest: PlainPlan = PlainPlan {},
  // What the plans before that one have forwarded and dropped for the present viewer.
  sent: Set<Int> = Set(),
  dropped: Set<Int> = Set(),
  // Those of `sent` that it has reported lost, and not since reported received.
  lost: Set<Int> = Set(),
}

// What came of one event.
pub data Step {
  plan: Plan,
  // The same plan, in numbers that never wrap.
  actual: PlainPlan,
  // The plain version's plan, and the frames that it dropped as stragglers.
  expected: PlainPlan,
  stragglers: List<Int>,
}

pub fn Trial.new(seed: u64, trouble: F64, is_impatient: Bool = false) -> Trial {
  var rng = random.new(seed)
  first = (rng.choice([0, 32_768, 65_536]) else 0) - rng.below(200)
  var trial = Trial {
    rng,
    trouble,
    is_impatient,
    stream: Stream.new(),
    viewer: Viewer.new(2),
    plain: PlainCall.new(2, first),
  }

  trial.add_frame(first)
  trial
}

fn Trial.is_troubled(edit self, factor: F64 = 1.0) -> Bool { @rng.chance(@trouble * factor) }

fn Trial.add_frame(edit self, number: Int) {
  var layer = if @is_troubled(2.0) { @rng.below(4) } else { 0 }
  var distances: List<Int> = [1 + @rng.below(3)]
  if @is_impatient and not @is_troubled(2.0) {
    layer = [0, 2, 1, 2][number.floor_mod(4)]
    distances = [[4, 1, 2, 1][number.floor_mod(4)]]
  }

  if @is_troubled() { distances.push(1 + @rng.below(8)) }
  if @is_troubled(0.3) { distances.push(1 + @rng.below(64)) }
  if @rng.chance(if @plain.needs_keyframe or @plain.sent.is_empty() { 0.2 } else { 0.005 }) {
    distances = []
  }

  @add(number, layer, distances)
}

fn Trial.add(edit self, number: Int, layer: Int, distances: [Int]) {
  var needs: u64 = 0
  for distance in distances { needs |= u64(1) << (distance - 1) }
  arrival = @stream.add(Frame { number: u16.wrap(number), layer: u8(layer), needs })
  expected = @plain.add(number, layer, distances)
  expect arrival.name == expected.name
}

// Sends about as many rising stale frames as it takes to restart the numbering, among copies and
// strays. The last often reaches to the end of the window, where the old numbering's frames would
// be if any were left.
fn Trial.jump_back(edit self) {
  last = @plain.newest - 64 - @rng.below(if @rng.chance(0.5) { 3 } else { 32_000 })
  earlier = if @rng.chance(0.7) { 64 } else { 62 + @rng.below(2) }
  for number in last - earlier..last {
    @add_frame(number)
    if @rng.chance(0.1) { @add_frame(number - @rng.below(3)) }
    if @rng.chance(0.005) { @add_frame(number - 62 - @rng.below(4)) }
  }

  if @rng.chance(0.5) { @add(last, 0, [62 + @rng.below(3)]) } else { @add_frame(last) }
}

fn Trial.replace_viewer(edit self) {
  max_layer = @rng.below(4)
  @viewer = Viewer.new(u8(max_layer))
  @plain = @plain.with_new_viewer(max_layer)
  @sent = Set()
  @dropped = Set()
  @lost = Set()
}

fn Trial.recent_number(edit self) -> Int {
  reach = if @rng.chance(0.7) { 8 } else { 72 }
  @plain.newest + 1 - @rng.below(reach)
}

fn Trial.next_number(edit self) -> Int {
  if @rng.chance(0.1) and @rng.choice(@plain.needed.keys()) is some(number) { return number }
  if @is_troubled() { return @recent_number() }
  if @is_troubled() { return @plain.newest + 2 + @rng.below(3) }
  if @is_troubled(0.05) { return @plain.newest + 1 + @rng.below(130) }
  if @is_troubled(0.01) { return @plain.newest + 1 + @rng.below(32_768) }
  @plain.newest + 1
}

// Gives both versions some frames and then one event, and has each decide.
pub fn Trial.step(edit self) -> Step {
  @sent.extend(@latest.forward)
  @dropped.extend(@latest.drop)

  // The viewer doesn't always look after each frame.
  new_frames = if @is_troubled() { @rng.below(4) } else { 1 }
  for _ in 0..new_frames { @add_frame(@next_number()) }
  if @is_troubled(0.1) { @jump_back() }
  if @is_troubled(0.1) { @replace_viewer() }

  @plain.look()
  plan = @give_event()
  @latest = @read(plan)
  stragglers = @plain.stragglers()
  expected = @plain.decide()
  Step { plan, actual: @latest, expected, stragglers }
}

fn Trial.give_event(edit self) -> Plan {
  if @is_troubled() {
    number = @recent_number() - if @rng.chance(0.1) { @rng.below(200) } else { 0 }
    if @sent.has(number) { @lost.add(number) }
    @plain.report_lost(number)
    @viewer.report_lost(@stream, u16.wrap(number))
  } else if @is_troubled(2.0) {
    number = @recent_number()
    _ = @lost.swap_remove(number)
    _ = @plain.lost.swap_remove(number)
    @viewer.report_received(@stream, u16.wrap(number))
  } else if @is_troubled(0.3) {
    max_layer = @rng.below(4)
    @plain.set_max_layer(max_layer)
    @viewer.set_max_layer(@stream, u8(max_layer))
  } else if @is_impatient and @rng.chance(if @plain.patience >= 63 { 0.3 } else { 0.03 }) {
    @plain.patience = @rng.choice([0, 1, 2, 4, 8, 16, 62, 63, 64, @rng.below(256)]) else 0
    @viewer.set_patience(@stream, u8(@plain.patience))
  } else {
    @viewer.update(@stream)
  }
}

pub fn Trial.unwrap(self, frames: Frames) -> List<Int> {
  (copy frames).map(number => @plain.newest - (@plain.newest - Int(number)).floor_mod(65_536))
}

pub fn Trial.read(self, plan: Plan) -> PlainPlan {
  PlainPlan {
    resend: @unwrap(plan.resend()),
    forward: @unwrap(plan.forward()),
    drop: @unwrap(plan.drop()),
    repair: @unwrap(plan.repair()),
    usable: @unwrap(plan.usable()),
    needs_keyframe: plan.needs_keyframe(),
  }
}
