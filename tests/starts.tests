import framewindow { Viewer }
import ./layered { Answer, Layered }

test "a stream that begins without a keyframe needs one at once, even for a viewer that joins" {
  var call = Layered.new(), joiner = Viewer.new(0)
  expect call.update() == Answer {}

  blank = Answer { repair: [99], needs_keyframe: true }
  expect call.arrive_as(100, needs: [99], layer: 0) == blank
  expect call.read(joiner.update(call.call.stream)) == blank

  started = Answer { forward: [101], drop: [100] }
  expect call.arrive_as(101, needs: [], layer: 0) == started
  expect call.read(joiner.update(call.call.stream)) == started
}

test "so it does if its first frames are above the viewer's layer" {
  var call = Layered.new()
  _ = call.call.switch_to(0)
  for number in 1..=3 {
    expect call.arrive(number) == Answer { drop: [number], needs_keyframe: true }
  }

  expect call.arrive(0) == Answer { forward: [0] }
}

test "no burst is guessed at until the first keyframe comes, even a late one" {
  var call = Layered.new()
  expect call.arrive_as(5, needs: [4], layer: 0) == Answer { repair: [4], needs_keyframe: true }
  expect call.arrive(0) == Answer { forward: [0], repair: [1, 2, 3, 4] }
}
