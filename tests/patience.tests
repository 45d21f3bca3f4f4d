import framewindow { Patience, Viewer }
import ./call { Answer, Call, numbers }

test "a loss is given up once all that it holds up is overdue, and costs no keyframe" {
  var call = Call.new(patience: 8)
  for number, answer in call.run_layered(100, without: [2]) {
    expect answer.repair == if 3 <= number <= 11 { [2] } else { [] }
    expect answer.drop == if number == 12 { [3] } else { [] }
    expect not answer.needs_keyframe
  }
}

test "with the default patience or more, a loss is waited for until it leaves the window" {
  var call = Call.new(patience: each(none, 63, 64, 255))
  for number, answer in call.run_layered(66, without: [2]) {
    expect answer.repair == if 3 <= number <= 65 { [2] } else { [] }
    expect answer.needs_keyframe == (number == 66)
  }
}

test "an overdue repair is forwarded while a timely frame needs it" {
  var call = Call.new(patience: 8)
  _ = call.run_layered(11, without: [2])
  expect call.arrive_layered(2) == Answer { forward: [2, 3] }
}

test "an overdue repair that no timely frame needs is dropped, even if it could be shown" {
  var call = Call.new(patience: 8)
  _ = call.run_layered(12, without: [2])
  expect call.arrive_layered(2) == Answer { drop: [2] }
}

test "an overdue frame that reaches outside the window costs no keyframe" {
  patience: Patience? = each(8, none)
  var call = Call.started(patience: patience)

  // The viewer can show nothing newer than frame 1, so that's no straggler.
  expect call.arrive(64, needs: [63], layer: 3) == Answer { drop: [64] }
  plan = call.arrive(1, needs: [0], layer: 2)
  expect plan == Answer { drop: [1], needs_keyframe: patience is none }
}

test "a chain of overdue frames is kept for the timely one at its end" {
  var call = Call.new(patience: 8)
  _ = call.run_layered(0)
  for number in 1..=30 {
    if number == 3 { continue }
    answer = call.arrive(number, needs: [max(number - 2, 0)], layer: u8(number % 2))
    expect answer.repair == if number >= 5 { [3] } else { [] }
    expect answer.drop == [] and not answer.needs_keyframe
  }

  expect call.arrive(3, needs: [1], layer: 1) == Answer { forward: numbers(3, 29, step: 2) }
}

test "an overdue frame is kept for as long as a missing one may need it" {
  var call = Call.new(patience: 8)
  answers = call.run_layered(12, without: [2, 10])
  expect answers.all(answer => answer.drop == []) and answers[12].repair == [2, 10]
  expect call.arrive_layered(10) == Answer { forward: [10, 11], drop: [3] }
}

test "an overdue frame that's kept for a missing one is forwarded once it can be" {
  var call = Call.new(patience: 8)
  _ = call.run_layered(12, without: [2, 10])
  expect call.arrive_layered(2) == Answer { forward: [2, 3], repair: [10] }
}

test "an overdue frame is dropped by the plan that drops the frame it was kept for" {
  var call = Call.new(patience: 8)
  _ = call.run_layered(12, without: [2, 10])
  expect call.arrive(10, needs: [3], layer: 3) == Answer { drop: [3, 10, 11] }
}

test "a keyframe replaces a kept overdue frame, even while a frame after the keyframe is missing" {
  var call = Call.new(patience: 8)
  _ = call.run_layered(12, without: [2, 10])
  _ = call.arrive(15, needs: [14], layer: 2)
  plan = call.arrive(13, needs: [])
  expect plan == Answer { forward: [13], drop: [3, 11], repair: [14] }
}

test "a base frame from before a keyframe goes with the overdue frame that it was kept for" {
  var call = Call.started(1)
  _ = call.arrive(2, needs: [1])
  _ = call.arrive(4, needs: [2], layer: 1)
  expect call.arrive(3, needs: []).repair == [1]
  _ = call.arrive(5, needs: [3])

  plan = call.set_patience(0)
  expect plan.drop == [2, 4] and plan.repair.is_empty() and not plan.needs_keyframe
}

test "an overdue frame is kept for an overdue base frame" {
  var call = Call.started(1)
  _ = call.set_patience(2)
  _ = call.arrive(2, needs: [1], layer: 1)
  _ = call.arrive(3, needs: [2])
  _ = call.arrive(4, needs: [0])
  expect call.chain(5, 20).repair == [1]
  expect call.arrive(1, needs: [0], layer: 1).forward == [1, 2, 3]
}

test "a viewer that joins gets the base layer, and only the recent frames above it" {
  var call = Call.new(patience: 8)
  _ = call.run_layered(41)
  forward = numbers(0, 32, step: 4) + numbers(34, 41)
  drop = numbers(0, 41).filter(number => not forward.has(number))
  expect call.join(patience: 6) == Answer { forward, drop }
}

test "a viewer that joins also gets the overdue frames, if a missing one may need them" {
  var call = Call.new()
  if each(true, false) {
    _ = call.run_layered(60, without: [58])
    expect call.join(patience: 16) == Answer { forward: numbers(0, 57) + [60], repair: [58] }
  } else {
    _ = call.run_layered(60)
    forward = numbers(0, 40, step: 4) + numbers(44, 60)
    drop = numbers(0, 60).filter(number => not forward.has(number))
    expect call.join(patience: 16) == Answer { forward, drop }
  }
}

test "a patience applies at once, and what it drops stays dropped" {
  var call = Call.new(patience: none)
  _ = call.run_layered(20, without: [2])
  expect call.set_patience(8) == Answer { drop: [3] }
  expect call.set_patience(63) == Answer {}
  expect call.arrive(21, needs: [3]) == Answer { drop: [21], needs_keyframe: true }
}

test "with no patience, only the newest frame is timely" {
  var call = Call.new(patience: 0)
  answers = call.run_layered(4, without: [2])
  expect answers[3] == Answer { repair: [2] }
  expect answers[4] == Answer { forward: [4], drop: [3] }
}

test "a frame that was needed at the last call costs a keyframe if it has left by the next" {
  var call = Call.new(patience: 8)
  last = each(11, 12)
  _ = call.run_layered(last, without: [2])
  expect call.arrive(66, needs: [8]).needs_keyframe == (last == 11)
}

test "patience outlasts a restart, and affects no other viewer" {
  var call = Call.new(2), other = Viewer.new(2)
  _ = call.set_patience(0)
  _ = call.arrive(1000, needs: [])
  call.go_stale_before(100)
  _ = call.arrive(100, needs: [])
  _ = call.arrive(102, needs: [101], layer: 1)
  expect call.arrive(103, needs: [100]).drop == [102]

  plan = call.update_other(edit other)
  expect plan.drop.is_empty() and plan.repair == [101]
  expect call.viewer.patience == 0 and other.patience == 63
}

test "an overdue loss is resent while a timely frame needs it" {
  var call = Call.new(patience: 8)
  _ = call.run_layered(11)
  expect call.lose(2) == Answer { resend: [2] }
}

test "an overdue loss that no timely frame needs isn't resent, and costs no keyframe" {
  var call = Call.new(patience: 8)
  _ = call.run_layered(12)
  expect call.lose(2) == Answer {}
  for number in 13..=100 {
    expect call.arrive_layered(number) == Answer { forward: [number] }
  }
}

test "a resend that's never received costs no keyframe once it's overdue" {
  var call = Call.new(patience: 8)
  _ = call.run_layered(11)
  _ = call.lose(2)
  for number in 12..=100 {
    expect call.arrive_layered(number) == Answer { forward: [number] }
  }
}

test "a loss that was passed over is resent when a new frame needs it, or with more patience" {
  var call = Call.new(patience: 8)
  _ = call.run_layered(12)
  _ = call.lose(2)
  plan = if each(true, false) { call.arrive(13, [3], layer: 2) } else { call.set_patience(9) }
  expect plan.resend == [2]
}

test "a frozen picture asks for a keyframe early, and a repair doesn't end the request" {
  var call = Call.new(patience: 8)
  answers = call.run_layered(17, without: [4])
  for number, answer in answers {
    expect answer.drop == if number == 14 { [5] } else if number == 16 { [6, 7] } else { [] }
    expect answer.needs_keyframe == (number == 17)
  }

  expect answers[17].repair == [4]
  expect call.arrive_layered(4) == Answer { forward: [4] + numbers(8, 17), needs_keyframe: true }
  expect call.arrive(18, needs: []) == Answer { forward: [18] }
}

test "more patience doesn't end a frozen picture's request for a keyframe" {
  var call = Call.new(patience: 8)
  _ = call.run_layered(17, without: [4])
  expect call.set_patience(255) == Answer { repair: [4], needs_keyframe: true }
}

test "a lost base frame is resent, and costs a keyframe once it's overdue" {
  var call = Call.new(patience: 8)
  _ = call.run_layered(12)
  expect call.lose(4) == Answer { resend: [4] }
  expect call.arrive_layered(13) == Answer { forward: [13], needs_keyframe: true }
}

test "an overdue base frame costs no keyframe while the viewer can show a newer one" {
  var call = Call.started(0)
  _ = call.set_patience(2)
  _ = call.arrive(2, needs: [1])
  _ = call.arrive(3, needs: [0])
  plan = call.chain(4, 64)
  expect plan.repair == [1] and plan.drop.is_empty() and not plan.needs_keyframe
}

test "a frozen viewer stops guessing at a burst, as any does that needs a keyframe" {
  var call = Call.started(0)
  _ = call.set_patience(2)
  expect call.chain(4, 6).repair == [1, 2, 3]
  plan = call.chain(7, 7)
  expect plan.needs_keyframe and plan.repair == [3]
}

test "a late keyframe doesn't end the request while the picture after it is frozen" {
  var call = Call.started(0)
  _ = call.set_patience(2)
  expect call.chain(3, 6).needs_keyframe
  plan = call.arrive(1, needs: [])
  expect plan.forward == [1] and plan.needs_keyframe
}
