// The harness for tests that spell out their frames.

import framewindow {
  Arrival, Frame, FrameNumber, Frames, Layer, Patience, Plan, Requester, Stream, Viewer,
}

// A stream with its requester and one viewer. The package sees each number with `shift` added, and
// a test never does.
pub data Call {
  stream: Stream = Stream.new(),
  requester: Requester = Requester.new(retry_after: 200ms),
  viewer: Viewer,
  start: MonotonicTime,
  shift: u16 = 0,
  latest_plan: Plan? = none,
}

// What a plan tells the server to do.
pub data Answer {
  resend: List<Int> = [],
  forward: List<Int> = [],
  drop: List<Int> = [],
  repair: List<Int> = [],
  needs_keyframe: Bool = false,
}

// What the sender is asked for because of a plan.
pub data Request { frames: List<Int> = [], keyframe: Bool = false }

// A test that makes a call is run again with numbers that wrap at frame 2, and at frame 6.
pub fn Call.new(max_layer: Layer = 2, patience: Patience? = none) -> Call {
  shift = u16(each(0, 65_534, 65_530))
  var call = Call { viewer: Viewer.new(max_layer), start: Clock.monotonic(), shift }
  if patience is some(frames) { _ = call.set_patience(frames) }
  call
}

// A call whose viewer has been sent a keyframe with the number 0.
pub fn Call.started(max_layer: Layer = 2, patience: Patience? = none) -> Call {
  var call = Call.new(max_layer, patience)
  expect call.arrive(0, needs: []) == Answer { forward: [0] }
  call
}

// A call that has had the keyframe `first`, and a chain of frames up to `last`. The test is run
// with the first two arriving in either order.
pub fn Call.running(first: Int, last: Int) -> Call {
  var call = Call.new()
  is_reordered = each(false, true)
  if is_reordered { _ = call.arrive(first + 1, needs: [first]) }
  expect not call.arrive(first, needs: []).needs_keyframe
  expect not call.chain(if is_reordered { first + 2 } else { first + 1 }, last).needs_keyframe
  call
}

// A frame reaches the server, and no viewer is told. `needs` lists frame numbers.
pub fn Call.add(edit self, number: Int, needs: [Int], layer: Layer = 0) -> Arrival {
  var mask: u64 = 0
  for needed in needs { mask |= u64(1) << (number - needed - 1) }
  @stream.add(Frame { number: @shifted(number), layer, needs: mask })
}

// A frame is accepted, and the viewer is updated.
pub fn Call.arrive(edit self, number: Int, needs: [Int], layer: Layer = 0) -> Answer {
  expect @add(number, needs, layer) == :accepted
  @update()
}

// Base frames arrive, each of which needs the one before. Returns the last answer.
pub fn Call.chain(edit self, first: Int, last: Int) -> Answer {
  for number in first..last { _ = @arrive(number, needs: [number - 1]) }
  @arrive(last, needs: [last - 1])
}

// A frame of the usual three layers arrives. They repeat every four frames, from keyframe 0.
pub fn Call.arrive_layered(edit self, number: Int) -> Answer {
  if number == 0 { return @arrive(0, needs: []) }
  @arrive(number, [number - [4, 1, 2, 1][number % 4]], u8([0, 2, 1, 2][number % 4]))
}

// The frames from 0 to `last` arrive in three layers. Returns the answer at each, and an empty one
// for those left out.
pub fn Call.run_layered(edit self, last: Int, without: [Int] = []) -> List<Answer> {
  var answers = List<Answer>()
  for number in 0..=last {
    answers.push(if without.has(number) { Answer {} } else { @arrive_layered(number) })
  }

  answers
}

// A frame arrives in one of two chains, which share only keyframe 0. The multiples of `period` are
// in `sparse_layer`, which is 0 or 1, and the rest are in the other.
pub fn Call.arrive_in_two_chains(
  edit self,
  number: Int,
  period: Int,
  sparse_layer: Layer,
) -> Answer {
  match number % period {
    0 => @arrive(number, needs: [number - period], layer: sparse_layer)
    1 => @arrive(number, needs: [max(number - 2, 0)], layer: 1 - sparse_layer)
    else => @arrive(number, needs: [number - 1], layer: 1 - sparse_layer)
  }
}

// The 64 frames before `number` are refused as too old, so that it will restart the numbering.
pub fn Call.go_stale_before(edit self, number: Int) {
  for stale in number - 64..number { expect @add(stale, needs: [stale - 1]) == :too_old }
}

pub fn Call.update(edit self) -> Answer { @answer(@viewer.update(@stream)) }

pub fn Call.update_other(edit self, edit viewer: Viewer) -> Answer {
  @answer(viewer.update(@stream))
}

pub fn Call.switch_to(edit self, max_layer: Layer) -> Answer {
  @answer(@viewer.set_max_layer(@stream, max_layer))
}

pub fn Call.set_patience(edit self, patience: Patience) -> Answer {
  @answer(@viewer.set_patience(@stream, patience))
}

// Another viewer of the same layers joins, and its first call sets this patience.
pub fn Call.join(edit self, patience: Patience) -> Answer {
  var joiner = Viewer.new(@viewer.max_layer)
  @answer(joiner.set_patience(@stream, patience))
}

pub fn Call.lose(edit self, number: Int) -> Answer {
  @answer(@viewer.report_lost(@stream, @shifted(number)))
}

pub fn Call.receive(edit self, number: Int) -> Answer {
  @answer(@viewer.report_received(@stream, @shifted(number)))
}

// The plan behind the latest answer, whichever viewer's that was.
pub fn Call.plan(self) -> Plan { @latest_plan else panic("no viewer has been called") }

pub fn Call.usable(self) -> List<Int> { @unshifted(@plan().usable()) }

// Gives the requester the latest plan. It sees only the plans that a test gives it.
pub fn Call.request(edit self, at: Duration) -> Request { @request_for(@plan(), at) }

pub fn Call.request_for(edit self, plan: Plan, at: Duration) -> Request {
  repairs = @requester.take_repairs(plan, @start + at)
  keyframe = @requester.take_keyframe(plan, @start + at)
  Request { frames: @unshifted(repairs), keyframe }
}

// The server's timer updates the viewer, and gives the requester that plan.
pub fn Call.tick(edit self, at: Duration) -> Request {
  _ = @update()
  @request(at)
}

fn Call.answer(edit self, plan: Plan) -> Answer {
  @latest_plan = plan
  Answer {
    resend: @unshifted(plan.resend()),
    forward: @unshifted(plan.forward()),
    drop: @unshifted(plan.drop()),
    repair: @unshifted(plan.repair()),
    needs_keyframe: plan.needs_keyframe(),
  }
}

fn Call.shifted(self, number: Int) -> FrameNumber { u16.wrap(number) +% @shift }

fn Call.unshifted(self, frames: Frames) -> List<Int> {
  listed = (copy frames).map(number => Int(number -% @shift))
  expect frames.size() == listed.size and frames.is_empty() == listed.is_empty()
  listed
}

pub fn numbers(first: Int, last: Int, step: Int = 1) -> List<Int> {
  List.filled_by((last - first) / step + 1, index => first + index * step)
}
