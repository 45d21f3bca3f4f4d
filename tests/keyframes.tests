import framewindow { Viewer }
import ./call { Call }

test "a keyframe is requested from when a needed frame leaves the window until one arrives" {
  var call = Call.started(0)
  expect not call.chain(2, 64).needs_keyframe

  plan = call.chain(65, 65)
  expect plan.needs_keyframe and plan.repair.is_empty() and plan.drop.size == 64
  expect call.chain(66, 300).needs_keyframe
  expect not call.arrive(301, needs: []).needs_keyframe
  expect not call.chain(302, 400).needs_keyframe
}

test "a lost keyframe can be repaired at the last moment" {
  var call = Call.started(0)
  _ = call.chain(2, 64)
  plan = call.arrive(1, needs: [])
  expect plan.forward.size == 64 and not plan.needs_keyframe
}

test "a repair is too late once what it needs has left the window" {
  var call = Call.started(0)
  newest = each(63, 64)
  _ = call.chain(2, newest)
  expect call.arrive(1, needs: [0]).needs_keyframe == (newest == 64)
}

test "a needed frame is missed even if one jump takes everything that needed it" {
  var call = Call.started(0)
  _ = call.arrive(2, needs: [1])
  expect call.arrive(each(66, 1000, 32_770), needs: [], layer: 1).needs_keyframe
}

test "an outage longer than the window gets a keyframe, and not a flood of repairs" {
  var call = Call.started(0)
  plan = call.arrive(90, needs: [89])
  expect plan.needs_keyframe and plan.repair == [89]
}

test "a loss that nothing needs leaves quietly" {
  var call = Call.started(2)
  _ = call.arrive(2, needs: [0])
  expect not call.chain(3, 200).needs_keyframe
}

test "a viewer that joins with no keyframe in the window requests one at once" {
  var call = Call.started(0), late = Viewer.new(0)
  _ = call.chain(1, 64)
  plan = call.update_other(edit late)
  expect plan.needs_keyframe and plan.forward.is_empty()
}

test "a complete frame of a higher layer doesn't answer a request for a keyframe" {
  var call = Call.started(1)
  _ = call.arrive(64, needs: [0])
  plan = call.arrive(65, needs: [], layer: 1)
  expect plan.forward == [65] and plan.needs_keyframe
}

test "a loss from before a keyframe is still repaired for a frame after it" {
  var call = Call.started(0)
  _ = call.arrive(2, needs: [])
  expect call.arrive(3, needs: [1, 2]).repair == [1]
  expect call.arrive(1, needs: [0]).forward == [1, 3]
}

test "the picture comes back after one stray number far ahead" {
  var call = Call.started(0)
  _ = call.arrive(20_000, needs: [])
  for number in 1..=64 { expect call.add(number, needs: [number - 1]) == :too_old }

  plan = call.arrive(65, needs: [64])
  expect plan.forward.is_empty() and plan.repair == [64]
  expect call.chain(66, 128).needs_keyframe
  expect call.arrive(129, needs: []).forward == [129]
}

test "a late keyframe doesn't replace the frames that a later one is waiting for" {
  var call = Call.started(0)
  _ = call.chain(2, 4)
  _ = call.arrive(6, needs: [3, 5])
  plan = call.arrive(5, needs: [])
  expect plan.forward == [5] and plan.drop == [4]
  expect plan.repair == [1]
  expect call.arrive(1, needs: [0]).forward == [1, 2, 3, 6]
}

test "a late keyframe doesn't replace needed frames that arrived since the viewer last looked" {
  var call = Call.started(0)
  _ = call.arrive(2, needs: [0])
  _ = call.arrive(5, needs: [3, 4])
  _ = call.add(1, needs: [0])
  _ = call.add(3, needs: [1])
  expect call.arrive(4, needs: []).forward == [1, 3, 4, 5]
}

test "a late keyframe doesn't answer a request that's for the frames after it" {
  var call = Call.started(0)
  _ = call.chain(2, 59)
  _ = call.arrive(61, needs: [59, 60])
  expect call.chain(62, 65).needs_keyframe

  plan = call.arrive(60, needs: [])
  expect plan.forward == [60] and plan.needs_keyframe
  expect not call.arrive(66, needs: []).needs_keyframe
}

test "a frame from before a keyframe is dropped once nothing after it is waiting" {
  var call = Call.started(1)
  _ = call.arrive(3, needs: [])
  _ = call.arrive(5, needs: [2, 4], layer: 1)
  expect call.arrive(2, needs: [1]).repair == [1, 4]

  plan = if each(true, false) { call.switch_to(0) } else { call.arrive(4, needs: [3], layer: 2) }
  expect plan.drop.has(5) and plan.drop.has(2) and plan.repair.is_empty()
  _ = call.arrive(6, needs: [3])
  expect not call.chain(7, 200).needs_keyframe
}

test "a burst from before a keyframe can be repaired in any order for a frame after it" {
  var call = Call.started(0)
  _ = call.arrive(4, needs: [])
  _ = call.arrive(5, needs: [3])
  expect call.arrive(2, needs: [1]).repair == [1, 3]
  _ = call.arrive(3, needs: [2])
  expect call.arrive(1, needs: [0]).forward == [1, 2, 3, 5]
}

test "a keyframe that was sent doesn't replace needed frames that arrive together" {
  var call = Call.started(0)
  _ = call.arrive(2, needs: [0])
  _ = call.arrive(4, needs: [])
  _ = call.arrive(5, needs: [3, 4])
  _ = call.add(3, needs: [1])
  expect call.arrive(1, needs: [0]).forward == [1, 3, 5]
}

test "a viewer that joins also gets what the frames after its keyframe need" {
  var call = Call.started(0), late = Viewer.new(0)
  _ = call.chain(1, 2)
  _ = call.arrive(3, needs: [])
  _ = call.arrive(4, needs: [1, 3])
  plan = call.update_other(edit late)
  expect plan.forward == [0, 1, 3, 4] and plan.drop == [2]
}

test "a keyframe is requested as soon as a base frame with none after it is dropped" {
  var call = Call.started(2)
  _ = call.arrive(2, needs: [])
  late = call.arrive(1, needs: [0])
  expect late.drop == [1] and not late.needs_keyframe

  missed = call.arrive(3, needs: [1])
  expect missed.drop == [3] and missed.needs_keyframe
  next = call.arrive(4, needs: [3])
  expect next.drop == [4] and next.needs_keyframe

  fresh = call.arrive(5, needs: [])
  expect fresh.forward == [5] and not fresh.needs_keyframe
}

test "a base frame that needs a dropped one costs no keyframe if there's one after it" {
  var call = Call.started(1)
  _ = call.arrive(1, needs: [0], layer: 2)
  _ = call.arrive(3, needs: [])
  _ = call.arrive(4, needs: [2], layer: 1)
  plan = call.arrive(2, needs: [1])
  expect plan.drop == [2, 4] and not plan.needs_keyframe
}

test "a keyframe from before a dropped base frame doesn't end the request" {
  var call = Call.started(0)
  _ = call.arrive(2, needs: [1])
  _ = call.arrive(11, needs: [2])
  missed = call.arrive(65, needs: [11], layer: 1)
  expect missed.drop == [2, 11, 65] and missed.needs_keyframe

  plan = call.arrive(10, needs: [])
  expect plan.forward == [10] and plan.needs_keyframe
}

test "a keyframe from before a base frame that needed a dropped one doesn't end the request" {
  var call = Call.started(0)
  _ = call.arrive(1, needs: [0], layer: 1)
  expect call.arrive(3, needs: [1]).needs_keyframe

  plan = call.arrive(2, needs: [])
  expect plan.forward == [2] and plan.needs_keyframe
}
