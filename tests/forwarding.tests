import framewindow { Viewer }
import ./call { Call }

test "a frame is forwarded once, as soon as it arrives" {
  var call = Call.new(0)
  expect call.update().forward.is_empty()
  expect call.arrive(65_535, needs: []).forward == [65_535]
  expect call.arrive(65_536, needs: [65_535]).forward == [0]
  expect call.update().forward.is_empty()
}

test "a frame above the viewer's layer is dropped, and so is all that needs it" {
  var call = Call.started(1)
  expect call.arrive(1, needs: [0], layer: 2).drop == [1]
  expect call.arrive(2, needs: [0, 1], layer: 1).drop == [2]
  expect call.arrive(3, needs: [2], layer: 1).drop == [3]
  expect call.arrive(4, needs: [0], layer: 1).forward == [4]
}

test "frames are held until all that they need has arrived, and then released in order" {
  var call = Call.started(0)
  held = call.chain(3, 4)
  expect held.forward.is_empty() and held.drop.is_empty()
  expect call.arrive(2, needs: [1]).forward.is_empty()
  expect call.arrive(1, needs: [0]).forward == [1, 2, 3, 4]
}

test "a held frame is dropped if what it needs turns out to be above the viewer's layer" {
  var call = Call.started(0)
  _ = call.arrive(2, needs: [1])
  plan = call.arrive(1, needs: [0], layer: 1)
  expect plan.drop == [1, 2] and plan.forward.is_empty()
}

test "a frame may need one that's 63 back, but not 64" {
  var call = Call.started(0)
  expect call.arrive(63, needs: [0]).forward == [63]
  expect call.arrive(64, needs: [0]).drop == [64]
}

test "a keyframe replaces the frames before it, whether they're held or late" {
  var call = Call.started(0)
  _ = call.arrive(2, needs: [1])
  plan = call.arrive(3, needs: [])
  expect plan.forward == [3] and plan.drop == [2]
  expect call.arrive(1, needs: [0]).drop == [1]
}

test "a viewer that joins starts from the latest keyframe in the window" {
  var call = Call.started(0), late = Viewer.new(0)
  _ = call.arrive(1, needs: [])
  _ = call.chain(2, 3)
  expect call.update_other(edit late).forward == [1, 2, 3]
}

test "no frame from before a restart stands in for one that the new numbering needs" {
  var call = Call.started(0)
  _ = call.chain(1, 200)
  call.go_stale_before(100)
  reach = each(1..=64)
  plan = call.arrive(100, needs: [100 - reach])
  expect plan.forward.is_empty() and call.usable().is_empty()
  expect plan.repair.has(100 - reach) == (reach < 64)
  expect plan.needs_keyframe
}
