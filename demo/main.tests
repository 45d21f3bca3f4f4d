import system { FakeStdout }

test "the demo repairs, resends, falls back on a keyframe, and gives up on a late frame" {
  var stdout = FakeStdout.new()
  with Console = edit stdout { main() }
  expect stdout.out.utf8_lossy().trim() == """
    -- Frame 65535 is lost on its way in, which matters only to Bob.
    frame 65534 arrives (layer 0)
      forward to Ann: 65534
      forward to Bob: 65534
    frame 0 arrives (layer 1)
      drop for Ann: 0
      ask the sender for: 65535
    frame 65535 arrives (layer 1)
      drop for Ann: 65535
      forward to Bob: 65535
      forward to Bob: 0
    -- Frame 1 is lost on its way to Ann.
    frame 1 arrives (layer 0)
      forward to Ann: 1
      forward to Bob: 1
    Ann didn't get 1
      resend to Ann: 1
    Ann got 1, and can show [65534, 1]
    -- Frame 2 is never repaired, because the sender is cut off for a while.
    frame 3 arrives (layer 0)
      ask the sender for: 2
    frame 90 arrives (layer 0)
      ask the sender for: 89
      ask the sender for a keyframe
    frame 91 arrives (layer 0)
      forward to Ann: 91
      drop for Ann: 90
      forward to Bob: 91
      drop for Bob: 90
    -- Frame 92 is too late for Bob, so he goes on without it or a keyframe.
    Bob now has a patience of 1
    frame 93 arrives (layer 1)
      drop for Ann: 93
      ask the sender for: 92
    frame 94 arrives (layer 0)
      forward to Ann: 94
      forward to Bob: 94
    frame 95 arrives (layer 0)
      forward to Ann: 95
      forward to Bob: 95
      drop for Bob: 93
    frame 92 arrives (layer 1)
      drop for Ann: 92
      drop for Bob: 92
    """
}
