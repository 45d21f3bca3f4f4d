import framewindow { Layer, MaxTries, Requester, Viewer }
import ./call { Call, Request }

// Keyframe 0 has been forwarded.
fn limited(max_tries: MaxTries?, max_layer: Layer = 0, retry_after: Duration = 100ms) -> Call {
  Call { ..Call.started(max_layer), requester: Requester.new(retry_after, max_tries) }
}

test "a limit is from 1 to 255" {
  expect [0, 1, 255, 256].filter(limit => MaxTries.of(limit) is not none) == [1, 255]
}

test "a setting that's refused and passed on means no limit" {
  var call = limited(MaxTries.of(each(0, 256)), max_layer: 2, retry_after: 200ms)
  _ = call.arrive(2, needs: [1])
  expect call.request(at: 0ms) == Request { frames: [1] }
  for ms in 100..=60_000 by 100 {
    expect call.tick(at: 1ms * ms) == Request { frames: if ms % 200 == 0 { [1] } else { [] } }
  }
}

test "a frame that's out of tries is still listed, and is forwarded if it comes" {
  var call = limited(max_tries: 3)
  _ = call.arrive(2, needs: [1])
  expect call.request(at: 0ms).frames == [1]
  for ms in 50..=1000 by 50 {
    expect call.update().repair == [1]
    expect call.request(at: 1ms * ms).frames == if ms is 100 | 200 { [1] } else { [] }
  }

  plan = call.arrive(1, needs: [0])
  expect plan.forward == [1, 2] and not plan.needs_keyframe
}

test "a frame is requested just as often as the limit, or for ever with none" {
  max_tries: MaxTries? = each(none, 255, 1)
  var call = limited(max_tries)
  _ = call.arrive(2, needs: [1])
  expect call.request(at: 0ms).frames == [1]
  for earlier in 1..300 {
    requested = call.tick(at: 100ms * earlier).frames
    expect requested == if earlier < (max_tries else 300) { [1] } else { [] }
  }
}

test "each frame has its own tries" {
  var call = limited(max_tries: 2)
  _ = call.arrive(2, needs: [1])
  expect call.request(at: 0ms).frames == [1]
  _ = call.arrive(4, needs: [3])
  expect call.request(at: 100ms).frames == [1, 3]
  expect call.tick(at: 200ms).frames == [3]
  expect call.tick(at: 300ms).frames == []
}

test "viewers share a frame's tries, and one that joins brings none back" {
  var call = limited(max_tries: 2), second = Viewer.new(0), third = Viewer.new(0)
  _ = call.arrive(2, needs: [1])
  expect call.request(at: 0ms).frames == [1]
  expect call.request_for(second.update(call.stream), at: 0ms).frames == []
  expect call.request_for(second.update(call.stream), at: 100ms).frames == [1]
  expect call.tick(at: 100ms).frames == []
  expect call.tick(at: 200ms).frames == []
  expect call.request_for(second.update(call.stream), at: 200ms).frames == []

  expect call.update_other(edit third).repair == [1]
  expect call.request(at: 300ms).frames == []
}

test "a frame's count outlasts a time when nobody is waiting for it" {
  var call = limited(max_tries: 2, max_layer: 1), second = Viewer.new(1)
  _ = call.arrive(2, needs: [1], layer: 1)
  expect call.request(at: 0ms).frames == [1]
  expect call.switch_to(0).repair.is_empty()
  expect call.request(at: 50ms).frames == []
  expect call.request_for(second.update(call.stream), at: 100ms).frames == [1]
  expect call.request_for(second.update(call.stream), at: 200ms).frames == []
}

test "a viewer that waits for a frame again brings no tries back" {
  var call = limited(max_tries: 1, max_layer: 1)
  _ = call.arrive(2, needs: [1], layer: 1)
  expect call.request(at: 0ms).frames == [1]
  expect call.switch_to(0).repair.is_empty()
  _ = call.request(at: 50ms)

  expect call.arrive(3, needs: [1]).repair == [1]
  expect call.request(at: 100ms).frames == []
}

test "the frame a window later has its own tries" {
  var call = limited(max_tries: 1)
  _ = call.arrive(2, needs: [1])
  expect call.request(at: 0ms).frames == [1]
  _ = call.arrive(64, needs: [])
  expect call.request(at: 100ms) == Request {}
  _ = call.arrive(66, needs: [65])
  expect call.request(at: 200ms).frames == [65]
  expect call.tick(at: 300ms).frames == []
}

test "requests for a keyframe have no limit" {
  var call = limited(max_tries: 1)
  for number in 2..=70 {
    expect call.arrive(number, needs: [number - 1]).needs_keyframe == (number >= 65)
    request = call.request(at: 100ms * (number - 2))
    expect request.frames == if number == 2 { [1] } else { [] }
    expect request.keyframe == (number >= 3)
  }
}

test "requests for a keyframe use up no tries" {
  var call = limited(max_tries: 3)
  _ = call.arrive(70, needs: [69])
  for earlier in 0..5 {
    request = if earlier == 0 { call.request(at: 0ms) } else { call.tick(at: 100ms * earlier) }
    expect request.keyframe
    expect request.frames == if earlier < 3 { [69] } else { [] }
  }
}

test "tries run out with no retry time, and time doesn't bring them back" {
  var call = limited(max_tries: 2, retry_after: 0ms)
  _ = call.arrive(2, needs: [1])
  expect call.request(at: 0ms).frames == [1]
  expect call.tick(at: 0ms).frames == [1]
  expect call.tick(at: 0ms).frames == []
  expect call.tick(at: 1h).frames == []
}

// After 65,536 laps, the 32-bit position that viewers go by has wrapped too.
test "a frame that reuses a number some laps later has its own tries" {
  laps = each(1, 2, 32_768, 65_536)
  var call = limited(max_tries: 1)
  _ = call.arrive(2, needs: [1])
  expect call.request(at: 0ms).frames == [1]

  // These plans list nothing, so a server might not show them to its requester.
  later = laps * 65_536
  for number in 32_768..=later by 32_768 { _ = call.arrive(number, needs: []) }

  _ = call.arrive(later + 2, needs: [later + 1])
  expect call.request(at: 1h).frames == [1]
  expect call.tick(at: 2h).frames == []
}

test "a frame that reuses a number after a restart has its own tries, once the retry is due" {
  var call = limited(max_tries: 1)
  _ = call.arrive(2, needs: [1])
  expect call.request(at: 0ms).frames == [1]
  _ = call.arrive(1000, needs: [])
  _ = call.request(at: 10ms)

  call.go_stale_before(2)
  _ = call.arrive(2, needs: [1])
  expect call.request(at: 99ms).frames == []
  expect call.tick(at: 100ms).frames == [1]
  expect call.tick(at: 200ms).frames == []
}

test "a frame keeps its count to the end of the window" {
  var call = limited(max_tries: 2)
  _ = call.arrive(2, needs: [1])
  expect call.request(at: 0ms).frames == [1]
  _ = call.chain(3, 64)
  expect call.tick(at: 100ms).frames == [1]
  expect call.tick(at: 200ms).frames == []
}

test "an old plan brings back no tries, for its own frame or the one a window later" {
  var call = limited(max_tries: 1)
  _ = call.arrive(2, needs: [1])
  expect call.request(at: 0ms).frames == [1]
  early = call.plan()
  _ = call.arrive(64, needs: [])
  _ = call.request(at: 100ms)
  _ = call.arrive(66, needs: [65])
  expect call.request(at: 200ms).frames == [65]

  expect call.request_for(early, at: 300ms).frames == []
  expect call.tick(at: 400ms).frames == []
}

test "an old plan's frame whose count is forgotten costs a keyframe, unless there's no limit" {
  max_tries: MaxTries? = each(2, none)
  var call = limited(max_tries, max_layer: 2, retry_after: 200ms)
  _ = call.arrive(2, needs: [1])
  expect call.request(at: 0ms) == Request { frames: [1] }
  early = call.plan()

  _ = call.arrive(64, needs: [])
  expect call.request(at: 100ms) == Request {}
  _ = call.arrive(66, needs: [65])
  expect call.request(at: 100ms) == Request { frames: [65] }

  expected = if max_tries is none { Request { frames: [1] } } else { Request { keyframe: true } }
  expect call.request_for(early, at: 200ms) == expected
}

test "a still picture gets a keyframe once its tries have run out, until it can move on" {
  max_tries: MaxTries? = each(5, none)
  var call = limited(max_tries, max_layer: 2, retry_after: 200ms)
  _ = call.arrive(2, needs: [1])
  for ms in 0..=1400 by 100 {
    request = if ms == 0 { call.request(at: 0ms) } else { call.tick(at: 1ms * ms) }
    has_run_out = max_tries is not none and ms >= 1000
    expect request.frames == if ms % 200 == 0 and not has_run_out { [1] } else { [] }
    expect request.keyframe == (ms % 200 == 0 and has_run_out)
    expect not call.plan().needs_keyframe()
  }

  is_repaired = each(true, false)
  plan = if is_repaired { call.arrive(1, needs: [0]) } else { call.arrive(3, needs: []) }
  expect plan.forward == if is_repaired { [1, 2] } else { [3] }
  expect call.request(at: 1600ms) == Request {}
  for ms in 1700..=5000 by 100 { expect call.tick(at: 1ms * ms) == Request {} }
}

test "a stalled viewer's keyframe waits until every listed frame's last try has had its time" {
  var call = limited(max_tries: 1, max_layer: 2, retry_after: 200ms)
  _ = call.arrive(2, needs: [1])
  expect call.request(at: 0ms).frames == [1]
  _ = call.arrive(4, needs: [3])
  expect call.request(at: 100ms).frames == [3]
  expect call.tick(at: each(200ms, 299ms)) == Request {}
  expect call.tick(at: 300ms).keyframe
}

test "a held frame of any layer stalls a viewer, unless it can show a newer one" {
  var call = limited(max_tries: 1, max_layer: 2, retry_after: 200ms)
  _ = call.arrive(1, needs: [0], layer: 2)
  _ = call.request(at: 0ms)
  _ = call.arrive(3, needs: [2], layer: 2)
  expect call.request(at: 0ms).frames == [2]

  has_moved_on = each(false, true)
  if has_moved_on {
    _ = call.arrive(4, needs: [0])
    expect call.request(at: 0ms) == Request {}
  }

  for ms in 100..=5000 by 100 {
    expect call.update().repair == [2]
    expect call.request(at: 1ms * ms) == Request { keyframe: ms % 200 == 0 and not has_moved_on }
  }
}

test "a stalled viewer's keyframe shares its retry time with one that a plan needs" {
  var call = limited(max_tries: 1)
  _ = call.arrive(2, needs: [1])
  _ = call.request(at: 0ms)
  expect call.tick(at: 100ms).keyframe

  expect call.arrive(70, needs: [69]).needs_keyframe
  expect not call.request(at: 199ms).keyframe
  expect call.tick(at: 200ms).keyframe
}

test "a frame that reuses a number isn't taken to have run out" {
  var call = limited(max_tries: 1)
  _ = call.arrive(2, needs: [1])
  _ = call.request(at: 0ms)
  for number in [32_768, 65_536] {
    _ = call.arrive(number, needs: [])
    _ = call.request(at: 1s)
  }

  // The repairs aren't taken first, since that would start the new frame's count.
  _ = call.arrive(2, needs: [1])
  expect not call.requester.take_keyframe(call.plan(), call.start + 1h)
}
