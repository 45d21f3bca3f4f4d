// A straggler is a late frame above layer 0 that the picture has passed, and that needs one that
// has left the window.

import ./call { Answer, Call }

test "a straggler is dropped, and costs no keyframe" {
  var call = Call.new(patience: each(none, 8))
  _ = call.run_layered(64, without: [1])
  expect call.arrive_layered(1) == Answer { drop: [1] }
  for number in 65..=200 {
    expect call.arrive_layered(number) == Answer { forward: [number] }
  }
}

test "a straggler costs no keyframe when it's overdue, and a missing frame may need it" {
  var call = Call.new(patience: 16)
  _ = call.run_layered(64, without: [1, 62])
  expect call.arrive_layered(1) == Answer { drop: [1], repair: [62] }
}

test "a frame that was listed for repair is no straggler, and costs a keyframe" {
  var call = Call.new()
  expect call.run_layered(64, without: [2])[64].repair == [2]
  expect call.arrive_layered(2) == Answer { drop: [2, 3], needs_keyframe: true }
}

test "a frame that was held is no straggler, and costs a keyframe" {
  var call = Call.started(1)
  _ = call.arrive(2, needs: [0, 1], layer: 1)
  _ = call.arrive(3, needs: [0])
  expect not call.chain(4, 63).needs_keyframe

  plan = call.chain(64, 64)
  expect plan.drop == [2] and plan.needs_keyframe
}

test "a frame of layer 0 is no straggler, and costs a keyframe" {
  var call = Call.new()
  _ = call.run_layered(64, without: [1])
  expect call.arrive(1, needs: [0]) == Answer { drop: [1], needs_keyframe: true }
}

test "a frame that the picture only passes in the same plan is no straggler, and costs a keyframe" {
  var call = Call.started(1)
  _ = call.chain(1, 63)
  _ = call.add(65, needs: [63])
  had_passed = each(true, false)
  if had_passed { _ = call.update() }

  plan = call.arrive(64, needs: [0], layer: 1)
  expect plan.drop == [64] and plan.needs_keyframe != had_passed
}

test "a frame is no straggler if the same call reports the loss of the one that passed it" {
  var call = Call.running(0, 63)
  _ = call.arrive(65, needs: [63])
  expect call.add(64, needs: [0], layer: 1) == :accepted
  expect call.lose(65) == Answer { resend: [65], drop: [64], needs_keyframe: true }
}

test "a frame that needs a straggler is treated like any that needs a dropped frame" {
  var call = Call.new()
  _ = call.run_layered(64, without: [61])
  expect call.arrive(61, needs: [0], layer: 2) == Answer { drop: [61] }

  layer = u8(each(0, 2))
  expect call.arrive(65, [61], layer) == Answer { drop: [65], needs_keyframe: layer == 0 }
}

test "stragglers that keep coming don't pass for a layer that's stuck" {
  var call = Call.started(1)
  _ = call.chain(1, 64)
  for number in 66..300 by 2 {
    expect not call.arrive(number, needs: [number - 2]).needs_keyframe
    plan = call.arrive(number - 1, needs: [number - 64], layer: 1)
    expect plan.drop.size == 1 and not plan.needs_keyframe
  }
}

test "a straggler doesn't keep a late keyframe from ending a request" {
  var call = Call.new(1)
  expect call.arrive(3, needs: [], layer: 1).needs_keyframe
  expect call.arrive(2, needs: [-62], layer: 1).drop == [2]
  expect not call.arrive(1, needs: []).needs_keyframe
}
