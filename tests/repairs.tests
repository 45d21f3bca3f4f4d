import framewindow { Viewer }
import ./call { Call }

test "a loss isn't repaired until a frame that the viewer wants needs it" {
  var call = Call.started(1)
  expect call.arrive(2, needs: [0]).repair.is_empty()
  expect call.arrive(3, needs: [1], layer: 2).repair.is_empty()
  expect call.arrive(4, needs: [1], layer: 1).repair == [1]
  expect call.arrive(5, needs: [2]).repair == [1]
  expect call.arrive(1, needs: [0], layer: 1).repair.is_empty()
}

test "each viewer of a stream judges a loss for itself" {
  var call = Call.started(0), other = Viewer.new(1)
  expect call.arrive(2, needs: [1], layer: 1).repair.is_empty()
  expect call.update_other(edit other).repair == [1]
}

test "a burst is repaired all at once, up to its last needed frame" {
  var call = Call.started(0)
  _ = call.arrive(2, needs: [0])
  expect call.arrive(7, needs: [5]).repair == [3, 4, 5]
}

test "a repaired frame can show that an earlier loss matters" {
  var call = Call.started(0)
  _ = call.arrive(2, needs: [1], layer: 1)
  expect call.arrive(4, needs: [3]).repair == [3]
  expect call.arrive(3, needs: [1]).repair == [1]
}

test "a stream's first keyframe is repaired, without the frames that never came before it" {
  var call = Call.new(0)
  expect call.arrive(0, needs: [-1]).repair == [65_535]
  expect call.arrive(-1, needs: []).forward == [65_535, 0]
}

test "a burst is repaired all at once even if the frame after it was the first to arrive" {
  var call = Call.new(0)
  _ = call.arrive(5, needs: [4])
  expect call.arrive(0, needs: []).repair == [1, 2, 3, 4]
}

test "nothing is repaired for a frame that also needs a withheld one" {
  var call = Call.started(0)
  _ = call.arrive(1, needs: [0], layer: 1)
  expect call.arrive(3, needs: [1, 2]).repair.is_empty()
}

test "a keyframe ends the repairs before it" {
  var call = Call.started(0)
  _ = call.arrive(2, needs: [1])
  expect call.arrive(3, needs: []).repair.is_empty()
}
