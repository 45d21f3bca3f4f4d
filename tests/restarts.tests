import framewindow { Viewer }
import ./call { Call }

// A base frame is refused as too old, and costs no keyframe.
fn refuse(edit call: Call, number: Int, is_keyframe: Bool = false) {
  expect call.add(number, needs: if is_keyframe { [] } else { [number - 1] }) == :too_old
  plan = call.update()
  expect plan.forward.is_empty() and not plan.needs_keyframe
}

// After 0 to 1000, the sender has started again at 0. The stream will notice at 64.
fn about_to_restart() -> Call {
  var call = Call.running(0, 1000)
  for number in 0..64 { refuse(edit call, number, is_keyframe: number == 0) }
  call
}

test "a restart costs a keyframe at once, even for a viewer that joins after it" {
  var call = about_to_restart(), late = Viewer.new(0)
  noticed = call.arrive(64, needs: [63])
  for plan in [noticed, call.update_other(edit late)] {
    expect plan.forward.is_empty() and plan.repair == [63] and plan.needs_keyframe
  }

  answered = call.arrive(65, needs: [])
  for plan in [answered, call.update_other(edit late)] {
    expect plan.forward == [65] and plan.drop == [64]
    expect not plan.needs_keyframe
  }
}

test "a restart costs a keyframe even if its frames are above the viewer's layer, or can be shown" {
  var call = about_to_restart(), late = Viewer.new(0)
  layer = u8(each(1, 3))
  for number in 64..300 {
    plan = call.arrive(number, needs: [], layer)
    expect plan.forward.has(number) == (layer == 1) and plan.needs_keyframe
  }

  expect call.update_other(edit late).needs_keyframe
}

test "a restart that's noticed at a keyframe costs no other" {
  var call = about_to_restart()
  plan = call.arrive(64, needs: [])
  expect plan.forward == [64] and not plan.needs_keyframe
  expect not call.chain(65, 200).needs_keyframe
}

test "a stream's first frame needs a keyframe just as a restart does" {
  var call = Call.new(2)
  first = call.arrive(1, needs: [0])
  expect first.repair == [0] and first.needs_keyframe

  plan = call.arrive(0, needs: [])
  expect plan.forward == [0, 1] and not plan.needs_keyframe
}

test "no burst is guessed at after a restart, until a keyframe comes, even a late one" {
  var call = about_to_restart()
  _ = call.arrive(64, needs: [63])
  expect call.arrive(68, needs: [67]).repair == [63, 67]

  plan = call.arrive(63, needs: [])
  expect plan.forward == [63, 64] and plan.repair == [65, 66, 67]
  expect not plan.needs_keyframe
}

test "a keyframe that's too late for one viewer ends a restart's request only for the others" {
  var call = about_to_restart(), low = Viewer.new(0)
  _ = call.arrive(64, needs: [], layer: 3)
  expect call.arrive(65, needs: [64], layer: 1).drop == [65]
  expect call.update_other(edit low).needs_keyframe

  expect call.arrive(63, needs: []).needs_keyframe
  expect not call.update_other(edit low).needs_keyframe
}

test "copies of old frames don't pass for a restart" {
  var call = Call.running(0, 200)
  different = each(1, 10, 64)
  for index in 0..200 {
    number = index % different
    refuse(edit call, number, is_keyframe: number == 0)
  }

  plan = call.arrive(201, needs: [200])
  expect plan.forward == [201] and not plan.needs_keyframe
}

test "a restart is noticed despite copies and a stale frame before it, wherever numbers wrap" {
  first = each(0, 65_500)
  var call = Call.running(first, first + 1000)
  refuse(edit call, first + 900)
  for index in 0..128 { refuse(edit call, first + index / 2, is_keyframe: index < 2) }
  expect call.arrive(first + 64, needs: [first + 63]).needs_keyframe
}

test "a frame up to 63 behind a run's newest changes nothing, and nor does a duplicate" {
  var call = about_to_restart()
  refuse(edit call, each(63, 62, 0))
  expect call.add(1000, needs: [999]) == :duplicate
  expect call.arrive(64, needs: [63]).needs_keyframe
}

test "a frame that's 64 behind a run's newest is the first of a new run" {
  var call = about_to_restart()
  refuse(edit call, -1)
  for number in 64..127 { refuse(edit call, number) }
  expect call.arrive(127, needs: [126]).needs_keyframe
}

test "a run counts frames, however far apart their numbers are" {
  var call = Call.running(0, 1000)
  for number in 0..640 by 10 { refuse(edit call, number) }
  expect call.arrive(640, needs: [639]).needs_keyframe
}
