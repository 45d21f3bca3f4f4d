import ./call { Answer, Call, numbers }

test "a loss makes its dependents unusable until it's received" {
  var call = Call.started(0)
  _ = call.chain(1, 3)
  _ = call.arrive(4, needs: [1])
  plan = call.lose(2)
  expect plan.resend == [2] and plan.repair.is_empty()
  expect call.usable() == [0, 1, 4]
  _ = call.receive(2)
  expect call.usable() == [0, 1, 2, 3, 4]
  expect not call.chain(5, 200).needs_keyframe
}

test "each report gets one resend, and new frames go on being forwarded" {
  var call = Call.started(0)
  expect call.lose(0).resend == [0]
  plan = call.arrive(1, needs: [0])
  expect plan.resend.is_empty() and plan.forward == [1] and call.usable().is_empty()
  expect call.lose(0).resend == [0]
}

test "higher layers' losses that the picture has passed aren't resent until something needs them" {
  var call = Call.started(1)
  for number in 1..=2 { _ = call.arrive(number, needs: [number - 1], layer: 1) }
  _ = call.arrive(3, needs: [0])
  expect call.lose(2).resend.is_empty()
  expect call.lose(1).resend.is_empty()
  expect call.arrive(4, needs: [2]).resend == [1, 2]
}

test "a loss isn't resent twice because it stopped being needed for a while" {
  var call = Call.started()
  _ = call.arrive(1, needs: [0], layer: 1)
  expect call.lose(1) == Answer { resend: [1] }

  // Frame 1 is above layer 0, so it isn't needed from when 2 passes it until 3 comes.
  expect call.arrive(2, needs: [0]) == Answer { forward: [2] }
  expect call.arrive(3, needs: [1], layer: 1) == Answer { forward: [3] }
  expect call.lose(1) == Answer { resend: [1] }
}

test "a loss isn't resent after a keyframe, or after the viewer has left its layer" {
  var call = Call.started(1)
  _ = call.arrive(1, needs: [0], layer: 1)
  _ = call.arrive(2, needs: [1], layer: 1)
  _ = if each(true, false) { call.arrive(3, needs: []) } else { call.switch_to(0) }
  expect call.lose(1).resend.is_empty()
}

test "a resend that's never received ends in a keyframe, with nothing forwarded till then" {
  var call = Call.started(0)
  _ = call.lose(0)
  expect not call.chain(1, 63).needs_keyframe
  plan = call.chain(64, 64)
  expect plan.needs_keyframe and plan.drop == [64]
  _ = call.arrive(65, needs: [])
  expect call.usable() == [65]
}

test "a loss that's reported too late needs a keyframe" {
  var call = Call.started(0)
  _ = call.chain(1, 40_000)
  behind = each(64, 65, 1000, 32_767, 32_768)
  expect call.lose(40_000 - behind).needs_keyframe == (behind < 32_768)
}

test "a harmless loss costs a keyframe once it has left the window, at any patience or layer" {
  var call = if each(true, false) { Call.new(patience: 16) } else { Call.new(max_layer: 0) }
  newest = each(64, 65)
  _ = call.run_layered(newest)
  plan = call.lose(1)
  expect plan.resend == [] and plan.needs_keyframe == (newest == 65)
}

test "a loss gets a keyframe and no resend once what it needs has left the window" {
  var call = Call.started(0)
  newest = each(63, 64)
  _ = call.chain(1, newest)
  plan = call.lose(1)
  expect plan.resend.is_empty() == (newest == 64) and plan.needs_keyframe == (newest == 64)
}

test "a keyframe makes up for a loss that's reported too late, unless a frame reaches behind it" {
  var call = Call.started(0)
  _ = call.chain(1, 70)
  _ = call.arrive(71, needs: [])
  _ = call.arrive(72, needs: [71])
  expect not call.lose(6).needs_keyframe
  _ = call.arrive(73, needs: [70])
  expect call.lose(6).needs_keyframe
}

test "a loss that's reported too late still makes its dependents unusable" {
  var call = Call.started(0)
  _ = call.chain(1, 70)
  _ = call.lose(each(6, 1))
  expect call.usable().is_empty()

  _ = call.arrive(71, needs: [])
  plan = call.arrive(72, needs: [70, 71])
  expect call.usable() == [71] and plan.needs_keyframe
}

test "a loss that's reported too late leaves usable the frames that are known to skip over it" {
  var call = Call.started(0)
  _ = call.chain(1, 6)
  _ = call.arrive(7, needs: [5])
  _ = call.chain(8, 70)
  _ = call.lose(6)
  expect call.usable().size == 64
}

test "reports about frames that weren't sent change nothing" {
  var call = Call.started(0)
  _ = call.arrive(1, needs: [0], layer: 1)
  _ = call.arrive(3, needs: [2])
  number = each(1, 2, 3, 4, 30_000)
  plan = if each(true, false) { call.lose(number) } else { call.receive(number) }
  expect plan.resend.is_empty() and plan.forward.is_empty() and not plan.needs_keyframe
  expect call.usable() == [0] and plan.repair == [2]
}

test "a report from before the first frame is ignored, whatever its number" {
  var call = Call.new(0)
  expect not call.lose(each(0, 100, 65_000)).needs_keyframe
}

// Base frames are 32 apart, and the rest are a chain of their own in layer 1.
fn sparse_call(last: Int) -> Call {
  var call = Call.started()
  for number in 1..=last {
    _ = call.arrive_in_two_chains(number, period: 32, sparse_layer: 0)
  }

  call
}

test "a lost base frame is resent at once, even if the viewer can show newer ones" {
  var call = sparse_call(34)
  expect call.lose(32) == Answer { resend: [32] }
  expect call.update() == Answer {}
  expect call.receive(32) == Answer {}
  for number in 35..=100 {
    plan = call.arrive_in_two_chains(number, period: 32, sparse_layer: 0)
    expect plan == Answer { forward: [number] }
  }
}

test "a base frame costs a keyframe if it's still lost when what it needs leaves the window" {
  var call = sparse_call(63)
  if each(true, false) {
    expect call.lose(32) == Answer { resend: [32] }
    expect call.arrive(64, needs: [63], layer: 1).needs_keyframe
  } else {
    expect not call.arrive(64, needs: [63], layer: 1).needs_keyframe
    expect call.lose(32) == Answer { needs_keyframe: true }
  }
}

test "a lost base frame isn't resent if there's a keyframe after it" {
  var call = sparse_call(34)
  _ = call.arrive(35, needs: [])
  expect call.lose(32) == Answer {}
}

test "a lost frame of a higher layer isn't resent once the picture has passed it" {
  var call = Call.new()
  _ = call.run_layered(4)
  expect call.lose(1) == Answer {}
}

test "a report of a frame from before the stream's earliest changes nothing" {
  var call = Call.running(0, 80)
  expect call.lose(each(60_000, 65_535)) == Answer {}
  expect call.usable() == numbers(17, 80)
  expect call.arrive(81, needs: [80]) == Answer { forward: [81] }
}

test "a late report of the stream's earliest frame still counts" {
  var call = Call.running(0, 80)
  plan = call.lose(0)
  expect plan.needs_keyframe and call.usable().is_empty()
}

test "after a restart, the earliest frame is that of the new numbering" {
  var call = Call.running(0, 1000)
  call.go_stale_before(64)
  _ = call.arrive(64, needs: [])
  _ = call.chain(65, 200)
  expect not call.lose(63).needs_keyframe
  expect call.lose(64).needs_keyframe
}

test "a number from before the earliest frame counts once the stream has come round to it" {
  var call = Call.running(0, 65_536 + 80)
  expect call.lose(each(32_849, 60_000, 65_535)).needs_keyframe
}
