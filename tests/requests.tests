import framewindow { Requester, Viewer }
import ./call { Call }

test "viewers that lack the same frame cause one request" {
  var call = Call.started(0), other = Viewer.new(1), requester = Requester.new(100ms)
  now = Clock.monotonic()
  _ = call.arrive(2, needs: [1])
  expect requester.take_repairs(call.arrive(4, needs: [3], layer: 1), now).list() == [1]
  expect requester.take_repairs(other.update(call.stream), now).list() == [3]
}

test "each repair is retried on its own schedule, across the wrap" {
  var call = Call.new(0), requester = Requester.new(100ms)
  start = Clock.monotonic()
  expect requester.take_repairs(call.arrive(-1, needs: [-2]), start).list() == [65_534]
  plan = call.arrive(1, needs: [0])
  expect requester.take_repairs(plan, start + 99ms).list() == [0]
  expect requester.take_repairs(plan, start + 100ms).list() == [65_534]
  expect requester.take_repairs(plan, start + 199ms).list() == [0]
}

test "a request doesn't hide one for the frame a window later" {
  var call = Call.started(0), requester = Requester.new(100ms)
  now = Clock.monotonic()
  expect requester.take_repairs(call.arrive(2, needs: [1]), now).list() == [1]
  _ = call.arrive(64, needs: [])
  expect requester.take_repairs(call.arrive(66, needs: [65]), now).list() == [65]
}

test "a whole window of repairs is requested once, wherever the numbers wrap" {
  var call = Call.new(0), requester = Requester.new(100ms)
  first = each(-64..=0)
  start = Clock.monotonic()
  _ = call.arrive(first, needs: [])
  plan = call.arrive(first + 63, needs: [first + 62])
  expect requester.take_repairs(plan, start).size() == 62
  expect requester.take_repairs(plan, start + 99ms).is_empty()
  expect requester.take_repairs(plan, start + 100ms).list() == plan.repair().list()
}

test "a keyframe is requested again until one comes" {
  var call = Call.started(0), requester = Requester.new(100ms)
  start = Clock.monotonic()
  plan = call.arrive(64, needs: [0])
  expect requester.take_keyframe(plan, start)
  expect not requester.take_keyframe(plan, start + 99ms)
  expect requester.take_keyframe(plan, start + 100ms)
  expect not requester.take_keyframe(call.arrive(65, needs: []), start + 1s)
}
