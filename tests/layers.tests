import ./call { Answer, Call }

test "moving down drops the held frames above the new layer, and ends their repairs" {
  var call = Call.started(1)
  _ = call.arrive(2, needs: [1], layer: 1)
  plan = call.switch_to(0)
  expect plan.drop == [2] and plan.repair.is_empty()
}

test "a layer that can start from the base needs no keyframe" {
  var call = Call.started(0)
  _ = call.arrive(1, needs: [0], layer: 1)
  expect call.switch_to(2).forward.is_empty()
  expect call.arrive(2, needs: [1], layer: 2).drop == [2]
  expect call.arrive(3, needs: [0], layer: 2).forward == [3]
  _ = call.arrive(4, needs: [0])
  expect not call.chain(5, 200).needs_keyframe
}

test "after a move up, only a dropped base frame costs a keyframe at once" {
  var call = Call.started(0)
  above = call.arrive(1, needs: [0], layer: 1)
  expect above.drop == [1] and not above.needs_keyframe
  expect not call.switch_to(1).needs_keyframe

  stranded = call.arrive(2, needs: [1], layer: 1)
  expect stranded.drop == [2] and not stranded.needs_keyframe
  base = call.arrive(3, needs: [0])
  expect base.forward == [3] and not base.needs_keyframe

  missed = call.arrive(4, needs: [2])
  expect missed.drop == [4] and missed.needs_keyframe
}

// Layer 1 is a chain of its own, so a viewer can only begin it at a keyframe.
test "a layer that never starts gets a keyframe a window later, however sparse it is" {
  var call = Call.started(0)
  period = each(2..64)
  for number in 1..=period {
    _ = call.arrive_in_two_chains(number, period, sparse_layer: 1)
  }

  _ = call.switch_to(1)

  deadline = 2 * period + 64
  for number in period + 1..=deadline {
    plan = call.arrive_in_two_chains(number, period, sparse_layer: 1)
    expect plan.forward.has(number) == (number % period != 0)
    expect plan.needs_keyframe == (number == deadline)
  }
}

test "moving down cancels a stuck layer's keyframe only if the viewer leaves that layer" {
  var call = Call.started(0)
  max_layer = u8(each(0, 1))
  for number in 1..=68 {
    if number == 3 { _ = call.switch_to(2) }
    if number == 60 { _ = call.switch_to(max_layer) }
    plan = call.arrive_in_two_chains(number, period: 2, sparse_layer: 1)
    expect plan.needs_keyframe == (number == 68 and max_layer == 1)
  }
}

test "one frame that's dropped after a move up costs a keyframe if it jumps out of the newest 32" {
  var call = Call.started(0)
  expect call.arrive(1, needs: [0], layer: 1) == Answer { drop: [1] }
  expect call.switch_to(1) == Answer {}
  expect call.arrive(2, needs: [1], layer: 1) == Answer { drop: [2] }

  middle = each(33, 34)
  expect call.arrive(middle, needs: [0]) == Answer { forward: [middle] }
  expect call.arrive(66, needs: [middle]) == Answer { forward: [66], needs_keyframe: middle == 33 }
}
