import framewindow { Frames, Layer, MaxTries, Plan, Requester, Viewer }
import ./call { Call }

// A call whose requester is given every plan. Its frames are counted from `first`.
data Server { call: Call, requester: Requester, first: Int, start: MonotonicTime }

// A plan, and what the sender was asked because of it.
data Outcome { plan: Plan, requested: List<Int>, requested_keyframe: Bool }

// Keyframe 0 has been forwarded. Each test is run again with numbers that wrap at frames 2 and 6.
fn Server.new(max_tries: MaxTries?, max_layer: Layer = 0, retry_after: Duration = 100ms) -> Server {
  var server = Server {
    call: Call.new(max_layer),
    requester: Requester.new(retry_after, max_tries),
    first: each(0, 65_534, 65_530),
    start: Clock.monotonic(),
  }

  _ = server.arrive_keyframe(0, at: 0ms)
  server
}

fn Server.numbers(self, frames: Frames) -> List<Int> {
  (copy frames).map(number => Int(number -% u16.wrap(@first)))
}

fn Server.carry_out(edit self, plan: Plan, at: Duration) -> Outcome {
  repairs = @requester.take_repairs(plan, @start + at)
  requested_keyframe = @requester.take_keyframe(plan, @start + at)
  Outcome { plan, requested: @numbers(repairs), requested_keyframe }
}

// The frame needs the one before it.
fn Server.arrive(edit self, number: Int, at: Duration, layer: Layer = 0) -> Outcome {
  @carry_out(@call.arrive(@first + number, needs: [@first + number - 1], layer), at)
}

fn Server.arrive_keyframe(edit self, number: Int, at: Duration) -> Outcome {
  @carry_out(@call.arrive(@first + number, needs: []), at)
}

fn Server.update(edit self, at: Duration) -> Outcome {
  @carry_out(@call.viewer.update(@call.stream), at)
}

fn Server.update_other(edit self, edit viewer: Viewer, at: Duration) -> Outcome {
  @carry_out(viewer.update(@call.stream), at)
}

fn Outcome.is_silent(self) -> Bool { @requested == [] and not @requested_keyframe }

test "a limit is from 1 to 255" {
  expect [0, 1, 255, 256].filter(limit => MaxTries.of(limit) is not none) == [1, 255]
}

test "a frame that's out of tries is still listed, and is forwarded if it comes" {
  var server = Server.new(max_tries: 3)
  expect server.arrive(2, at: 0ms).requested == [1]
  for ms in 50..=1000 by 50 {
    outcome = server.update(at: 1ms * ms)
    expect outcome.requested == if ms is 100 | 200 { [1] } else { [] }
    expect server.numbers(outcome.plan.repair()) == [1]
  }

  plan = server.arrive(1, at: 1s).plan
  expect server.numbers(plan.forward()) == [1, 2] and not plan.needs_keyframe()
}

test "a frame is requested just as often as the limit, or for ever with none" {
  max_tries: MaxTries? = each(none, 255, 1)
  var server = Server.new(max_tries)
  expect server.arrive(2, at: 0ms).requested == [1]
  for earlier in 1..300 {
    requested = server.update(at: 100ms * earlier).requested
    expect requested == if earlier < (max_tries else 300) { [1] } else { [] }
  }
}

test "each frame has its own tries" {
  var server = Server.new(max_tries: 2)
  expect server.arrive(2, at: 0ms).requested == [1]
  expect server.arrive(4, at: 100ms).requested == [1, 3]
  expect server.update(at: 200ms).requested == [3]
  expect server.update(at: 300ms).requested == []
}

test "viewers share a frame's tries, and one that joins brings none back" {
  var server = Server.new(max_tries: 2), second = Viewer.new(0), third = Viewer.new(0)
  expect server.arrive(2, at: 0ms).requested == [1]
  expect server.update_other(edit second, at: 0ms).requested == []
  expect server.update_other(edit second, at: 100ms).requested == [1]
  expect server.update(at: 100ms).requested == []
  expect server.update(at: 200ms).requested == []
  expect server.update_other(edit second, at: 200ms).requested == []

  joined = server.update_other(edit third, at: 300ms)
  expect server.numbers(joined.plan.repair()) == [1] and joined.requested == []
}

test "a frame's count outlasts a time when nobody is waiting for it" {
  var server = Server.new(max_tries: 2, max_layer: 1), second = Viewer.new(1)
  expect server.arrive(2, at: 0ms, layer: 1).requested == [1]
  moved_down = server.carry_out(server.call.switch_to(0), at: 50ms)
  expect moved_down.plan.repair().is_empty() and moved_down.requested == []
  expect server.update_other(edit second, at: 100ms).requested == [1]
  expect server.update_other(edit second, at: 200ms).requested == []
}

test "a viewer that waits for a frame again brings no tries back" {
  var server = Server.new(max_tries: 1, max_layer: 1)
  expect server.arrive(2, at: 0ms, layer: 1).requested == [1]
  expect server.carry_out(server.call.switch_to(0), at: 50ms).plan.repair().is_empty()

  plan = server.call.arrive(server.first + 3, needs: [server.first + 1])
  expect server.numbers(plan.repair()) == [1]
  expect server.carry_out(plan, at: 100ms).requested == []
}

test "the frame a window later has its own tries" {
  var server = Server.new(max_tries: 1)
  expect server.arrive(2, at: 0ms).requested == [1]
  keyframe = server.arrive_keyframe(64, at: 100ms)
  expect keyframe.requested == [] and not keyframe.requested_keyframe
  expect server.arrive(66, at: 200ms).requested == [65]
  expect server.update(at: 300ms).requested == []
}

test "requests for a keyframe have no limit" {
  var server = Server.new(max_tries: 1)
  for number in 2..=70 {
    outcome = server.arrive(number, at: 100ms * (number - 2))
    expect outcome.requested == if number == 2 { [1] } else { [] }
    expect outcome.requested_keyframe == (number >= 3)
    expect outcome.plan.needs_keyframe() == (number >= 65)
  }
}

test "requests for a keyframe use up no tries" {
  var server = Server.new(max_tries: 3)
  for earlier in 0..5 {
    outcome = if earlier == 0 { server.arrive(70, at: 0ms) } else { server.update(100ms * earlier) }
    expect outcome.requested_keyframe
    expect outcome.requested == if earlier < 3 { [69] } else { [] }
  }
}

test "tries run out with no retry time, and time doesn't bring them back" {
  var server = Server.new(max_tries: 2, retry_after: 0ms)
  expect server.arrive(2, at: 0ms).requested == [1]
  expect server.update(at: 0ms).requested == [1]
  expect server.update(at: 0ms).requested == []
  expect server.update(at: 1h).requested == []
}

// After 65,536 laps, the 32-bit position that viewers go by has wrapped too.
test "a frame that reuses a number some laps later has its own tries" {
  laps = each(1, 2, 32_768, 65_536)
  var server = Server.new(max_tries: 1)
  expect server.arrive(2, at: 0ms).requested == [1]

  // These plans list nothing, so a server might not show them to its requester.
  later = laps * 65_536
  for number in 32_768..=later by 32_768 {
    _ = server.call.arrive(server.first + number, needs: [])
  }

  expect server.arrive(later + 2, at: 1h).requested == [1]
  expect server.update(at: 2h).requested == []
}

test "a frame that reuses a number after a restart has its own tries, once the retry is due" {
  var server = Server.new(max_tries: 1)
  expect server.arrive(2, at: 0ms).requested == [1]
  _ = server.arrive_keyframe(1000, at: 10ms)

  server.call.go_stale_before(server.first + 2)
  expect server.arrive(2, at: 99ms).requested == []
  expect server.update(at: 100ms).requested == [1]
  expect server.update(at: 200ms).requested == []
}

test "a frame keeps its count to the end of the window" {
  var server = Server.new(max_tries: 2)
  expect server.arrive(2, at: 0ms).requested == [1]
  _ = server.call.chain(server.first + 3, server.first + 64)
  expect server.update(at: 100ms).requested == [1]
  expect server.update(at: 200ms).requested == []
}

test "an old plan brings back no tries, for its own frame or the one a window later" {
  var server = Server.new(max_tries: 1)
  early = server.arrive(2, at: 0ms)
  expect early.requested == [1]
  _ = server.arrive_keyframe(64, at: 100ms)
  expect server.arrive(66, at: 200ms).requested == [65]

  expect server.carry_out(early.plan, at: 300ms).requested == []
  expect server.update(at: 400ms).requested == []
}

test "a still picture gets a keyframe once its tries have run out, until it can move on" {
  max_tries: MaxTries? = each(5, none)
  var server = Server.new(max_tries, max_layer: 2, retry_after: 200ms)
  for ms in 0..=1400 by 100 {
    outcome = if ms == 0 { server.arrive(2, at: 0ms) } else { server.update(at: 1ms * ms) }
    has_run_out = max_tries is not none and ms >= 1000
    expect outcome.requested == if ms % 200 == 0 and not has_run_out { [1] } else { [] }
    expect outcome.requested_keyframe == (ms % 200 == 0 and has_run_out)
    expect not outcome.plan.needs_keyframe()
  }

  is_repaired = each(true, false)
  answer = if is_repaired {
    server.arrive(1, at: 1600ms)
  } else {
    server.arrive_keyframe(3, 1600ms)
  }

  expect server.numbers(answer.plan.forward()) == if is_repaired { [1, 2] } else { [3] }
  expect answer.is_silent()
  for ms in 1700..=5000 by 100 { expect server.update(at: 1ms * ms).is_silent() }
}

test "that keyframe waits until every listed frame's last try has had its time" {
  var server = Server.new(max_tries: 1, max_layer: 2, retry_after: 200ms)
  expect server.arrive(2, at: 0ms).requested == [1]
  expect server.arrive(4, at: 100ms).requested == [3]
  expect server.update(at: each(200ms, 299ms)).is_silent()
  expect server.update(at: 300ms).requested_keyframe
}

test "a held frame of any layer gets that keyframe, unless the viewer can show a newer one" {
  var server = Server.new(max_tries: 1, max_layer: 2, retry_after: 200ms)
  _ = server.arrive(1, at: 0ms, layer: 2)
  expect server.arrive(3, at: 0ms, layer: 2).requested == [2]

  has_moved_on = each(false, true)
  if has_moved_on {
    plan = server.call.arrive(server.first + 4, needs: [server.first])
    expect server.carry_out(plan, at: 0ms).is_silent()
  }

  for ms in 100..=5000 by 100 {
    outcome = server.update(at: 1ms * ms)
    expect server.numbers(outcome.plan.repair()) == [2] and outcome.requested == []
    expect outcome.requested_keyframe == (ms % 200 == 0 and not has_moved_on)
  }
}

test "that keyframe shares its retry time with one that a plan needs" {
  var server = Server.new(max_tries: 1)
  _ = server.arrive(2, at: 0ms)
  expect server.update(at: 100ms).requested_keyframe

  outcome = server.arrive(70, at: 199ms)
  expect outcome.plan.needs_keyframe() and not outcome.requested_keyframe
  expect server.update(at: 200ms).requested_keyframe
}

test "a frame that reuses a number isn't taken to have run out" {
  var server = Server.new(max_tries: 1)
  _ = server.arrive(2, at: 0ms)
  for number in [32_768, 65_536] { _ = server.arrive_keyframe(number, at: 1s) }

  plan = server.call.arrive(server.first + 2, needs: [server.first + 1])
  expect not server.requester.take_keyframe(plan, server.start + 1h)
}
