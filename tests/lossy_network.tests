// A whole call, in which a sender and three viewers answer the server's requests over links that
// lose and reorder messages. It judges by what the viewers' own decoders could show.

import random { Rng }

import framewindow { Frame, MaxTries, Patience, Plan, Requester, Stream, Viewer }

// Time is counted in frames, and messages name a frame by its place in the call.
const first_number = 65_300
const frame_time = 33ms
const retry_after = frame_time * 7
const lossy_frames = 500
const calm_frames = 200

type Message =
  | to_server(Int)
  | repair_request(Int)
  | keyframe_request
  | to_viewer(Int, Int)
  | loss_report(Int, Int)
  | receipt(Int, Int)

data Screen { viewer: Viewer, got: Set<Int> = Set() }

data Network {
  rng: Rng,
  loss: F64,
  start: MonotonicTime,
  repairs_only_base: Bool = false,
  tick: Int = 0,
  in_flight: Map<Int, List<Message>> = Map(),
  encoded: List<Frame> = [],
  since_keyframe: Int = 0,
  first_arrival: Int? = none,
  stream: Stream = Stream.new(),
  requester: Requester = Requester.new(retry_after),
  tries: Map<Int, Int> = Map(),
  // This includes the requests that were lost on their way.
  keyframe_tries: Int = 0,
  screens: List<Screen> = List.filled_by(3, layer => Screen { viewer: Viewer.new(u8(layer)) }),
}

fn Network.post(edit self, message: Message) {
  var delivered = message
  if @rng.chance(@loss) {
    match message {
      // A viewer notices its losses, and repeats its reports until they get through.
      :to_viewer(who, index) => delivered = :loss_report(who, index)
      :loss_report(_, _) | :receipt(_, _) => {}
      else => return
    }
  }

  arrival = @tick + 1 + @rng.below(3)
  @in_flight.get_or_insert(arrival, []).push(delivered)
}

// The usual three temporal layers, which repeat every four frames.
fn Network.encode(edit self) {
  phase = @since_keyframe % 4
  layer = u8([0, 2, 1, 2][phase])
  needs = u64(if @since_keyframe == 0 { 0 } else { [0b1000, 0b1, 0b10, 0b1][phase] })
  @encoded.push(Frame { number: u16.wrap(first_number + @tick), layer, needs })
  @since_keyframe += 1
  @post(:to_server(@tick))
}

fn index_of(number: u16) -> Int { Int(number -% first_number) }

fn Network.carry_out(edit self, who: Int, plan: Plan) {
  now = @start + frame_time * @tick
  for number in plan.resend() { @post(:to_viewer(who, index_of(number))) }
  for number in plan.forward() { @post(:to_viewer(who, index_of(number))) }
  for number in @requester.take_repairs(plan, now) {
    @tries.increment(index_of(number))
    @post(:repair_request(index_of(number)))
  }

  if @requester.take_keyframe(plan, now) {
    @keyframe_tries += 1
    @post(:keyframe_request)
  }
}

fn Network.deliver(edit self, message: Message) {
  match message {
    :to_server(index) => if @stream.add(@encoded[index]) == :accepted {
      if @first_arrival is none { @first_arrival = index }
      for who in 0..@screens.size { @carry_out(who, @screens[who].viewer.update(@stream)) }
    }
    :repair_request(index) => if @encoded[index].layer == 0 or not @repairs_only_base {
      @post(:to_server(index))
    }
    :keyframe_request => @since_keyframe = 0
    :to_viewer(who, index) => {
      expect not @screens[who].got.has(index)
      @screens[who].got.add(index)
      @post(:receipt(who, index))
    }
    :loss_report(who, index) => {
      @carry_out(who, @screens[who].viewer.report_lost(@stream, @encoded[index].number))
    }
    :receipt(who, index) => {
      @carry_out(who, @screens[who].viewer.report_received(@stream, @encoded[index].number))
    }
  }
}

fn Network.set_patience(edit self, patience: Patience) {
  for who in 0..@screens.size {
    @carry_out(who, @screens[who].viewer.set_patience(@stream, patience))
  }
}

fn Network.run(edit self, frames: Int) {
  for _ in 0..frames {
    @encode()
    for message in @in_flight.swap_remove(@tick) else [] { @deliver(message) }
    @tick += 1
  }
}

// The frames of its layers that a viewer can't show. The last few are still on their way.
fn Network.unshown(self, screen: Screen) -> List<Int> {
  var shown = List<Bool>(), unshown = List<Int>()
  for index, frame in @encoded[..@tick - 10] {
    var can_show = screen.got.has(index)
    for back in 1..=4 {
      if ((frame.needs >> (back - 1)) & 1) == 1 and not shown[index - back] { can_show = false }
    }

    shown.push(can_show)
    if not can_show and frame.layer <= screen.viewer.max_layer { unshown.push(index) }
  }

  unshown
}

fn lossy_then_calm(seed: u64, loss: F64, patience: Patience? = none) -> Network {
  var network = Network { rng: random.new(seed), loss, start: Clock.monotonic() }
  if patience is some(frames) { network.set_patience(frames) }
  network.run(lossy_frames)
  network.loss = 0.0
  network.run(calm_frames)
  network
}

test "however bad the losses were, every picture comes back once they stop" (seed: u64) {
  patience: Patience? = each(none, 16)
  for loss in [0.2, 0.6, 1.0] {
    network = lossy_then_calm(seed, loss, patience)
    recovered_by = lossy_frames + 100
    for screen in network.screens {
      expect network.unshown(screen).all(index => index < recovered_by)
    }

    expect not network.encoded[recovered_by..].any(frame => frame.is_keyframe())
  }
}

test "light losses are repaired without a keyframe, and cost no base frame" {
  network = lossy_then_calm(u64(each(0..20)), loss: 0.05)

  // Only a start that's out of order costs a request.
  expect network.keyframe_tries == if network.first_arrival == 0 { 0 } else { 1 }
  for screen in network.screens {
    expect network.unshown(screen).all(index => network.encoded[index].layer > 0)
  }
}

// Five minutes with 2% lost, and a sender that repairs only the base layer.
fn long_call(seed: u64, patience: Patience, max_tries: MaxTries? = none) -> Network {
  var network = Network {
    rng: random.new(seed),
    loss: 0.02,
    start: Clock.monotonic(),
    repairs_only_base: true,
    requester: Requester.new(retry_after, max_tries),
  }

  network.set_patience(patience)
  network.run(9000)
  network
}

fn Network.keyframes_requested(self) -> Int { @encoded.count(frame => frame.is_keyframe()) - 1 }

// A round trip here takes about four frames.
test "four round trips of patience cost no keyframe, where the default or too little costs many" {
  seed = u64(each(0..5))
  expect long_call(seed, patience: 16).keyframes_requested() == 0
  expect long_call(seed, patience: 63).keyframes_requested() >= 25
  expect long_call(seed, patience: 4).keyframes_requested() >= 85
}

test "five tries cost no keyframe, where one costs some" {
  var with_one = 0
  for seed in u64(0)..5 {
    expect long_call(seed, patience: 16, max_tries: 5).keyframes_requested() == 0
    with_one += long_call(seed, patience: 16, max_tries: 1).keyframes_requested()
  }

  expect with_one >= 5
}

test "a limit saves requests for the frames that a sender won't repair" {
  seed = u64(each(0..5))
  unlimited = long_call(seed, patience: 63).tries.values()
  limited = long_call(seed, patience: 63, max_tries: 5).tries.values()
  expect unlimited.any(tries => tries > 5) and limited.max() == 5
  expect limited.sum() < unlimited.sum()
}
