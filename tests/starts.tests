import framewindow { Viewer }
import ./call { Answer, Call }

test "a stream that begins without a keyframe needs one at once, even for a viewer that joins" {
  var call = Call.new(), joiner = Viewer.new(0)
  expect call.update() == Answer {}

  blank = Answer { repair: [99], needs_keyframe: true }
  expect call.arrive(100, needs: [99]) == blank
  expect call.update_other(edit joiner) == blank

  started = Answer { forward: [101], drop: [100] }
  expect call.arrive(101, needs: []) == started
  expect call.update_other(edit joiner) == started
}

test "a stream needs a first keyframe even if its frames so far are above the viewer's layer" {
  var call = Call.new()
  _ = call.switch_to(0)
  for number in 1..=3 {
    expect call.arrive_layered(number) == Answer { drop: [number], needs_keyframe: true }
  }

  expect call.arrive_layered(0) == Answer { forward: [0] }
}

test "no burst is guessed at until the first keyframe comes, even a late one" {
  var call = Call.new()
  expect call.arrive(5, needs: [4]) == Answer { repair: [4], needs_keyframe: true }
  expect call.arrive_layered(0) == Answer { forward: [0], repair: [1, 2, 3, 4] }
}
