import framewindow { Viewer }
import ./call { Call }

test "viewers that lack the same frame cause one request" {
  var call = Call.started(0), other = Viewer.new(1)
  _ = call.arrive(2, needs: [1])
  _ = call.arrive(4, needs: [3], layer: 1)
  expect call.request(at: 0ms).frames == [1]
  _ = call.update_other(edit other)
  expect call.request(at: 0ms).frames == [3]
}

test "each repair is retried on its own schedule, across the wrap" {
  var call = Call.new(0)
  _ = call.arrive(-1, needs: [-2])
  expect call.request(at: 0ms).frames == [65_534]
  _ = call.arrive(1, needs: [0])
  expect call.request(at: 199ms).frames == [0]
  expect call.request(at: 200ms).frames == [65_534]
  expect call.request(at: 399ms).frames == [0]
}

test "a request doesn't hide one for the frame a window later" {
  var call = Call.started(0)
  _ = call.arrive(2, needs: [1])
  expect call.request(at: 0ms).frames == [1]
  _ = call.arrive(64, needs: [])
  _ = call.arrive(66, needs: [65])
  expect call.request(at: 0ms).frames == [65]
}

test "a whole window of repairs is requested once, wherever the numbers wrap" {
  var call = Call.new(0)
  first = each(-64..=0)
  _ = call.arrive(first, needs: [])
  plan = call.arrive(first + 63, needs: [first + 62])
  expect call.request(at: 0ms).frames.size == 62
  expect call.request(at: 199ms).frames.is_empty()
  expect call.request(at: 200ms).frames == plan.repair
}

test "a keyframe is requested again until one comes" {
  var call = Call.started(0)
  _ = call.arrive(64, needs: [0])
  expect call.request(at: 0ms).keyframe
  expect not call.request(at: 199ms).keyframe
  expect call.request(at: 200ms).keyframe
  _ = call.arrive(65, needs: [])
  expect not call.request(at: 1s).keyframe
}
