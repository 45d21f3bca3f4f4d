import system { FakeStdout }

test "the demo repairs, resends, and falls back on a keyframe" {
  var stdout = FakeStdout.new()
  with Console = edit stdout { main() }
  expect stdout.out.utf8_lossy().trim() == """
    -- Frame 65535 is lost on its way in, which matters only to Bob.
    frame 65534 arrives (layer 0)
      forward to Ann: 65534
      forward to Bob: 65534
    frame 0 arrives (layer 1)
      drop for Ann: 0
      ask the sender for: 65535
    frame 65535 arrives (layer 1)
      drop for Ann: 65535
      forward to Bob: 65535
      forward to Bob: 0
    -- Frame 1 is lost on its way to Ann.
    frame 1 arrives (layer 0)
      forward to Ann: 1
      forward to Bob: 1
    Ann didn't get 1
      resend to Ann: 1
    Ann got 1, and can show [65534, 1]
    -- Frame 2 is never repaired, because the sender is cut off for a while.
    frame 3 arrives (layer 0)
      ask the sender for: 2
    frame 90 arrives (layer 0)
      ask the sender for: 89
      ask the sender for a keyframe
    frame 91 arrives (layer 0)
      forward to Ann: 91
      drop for Ann: 90
      forward to Bob: 91
      drop for Bob: 90
    """
}
