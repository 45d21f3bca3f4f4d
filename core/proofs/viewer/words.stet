// Small facts about windows, which the prover finds quickly only when they stand alone.

part of viewer

// Names a frame of a window that isn't empty.
spec fn oldest_of(frames: u64) -> Age {
  claim if frames != 0 { includes(frames, result) }
  claim every age in 0..64 {
    if includes(frames, age) { age <= result }
  }

  if frames == 0 { 0 } else { max_age - frames.leading_zeros() }
}

// Turns a fact about each frame into one about whole words.
proof fn share_no_frame(first: u64, second: u64) {
  require every age in 0..64 { not (includes(first, age) and includes(second, age)) }

  claim (first & second) == 0
}

// Frames that overlap a set overlap any larger one.
proof fn meets_more(frames: u64, fewer: u64, more: u64) {
  require (fewer & ~more) == 0

  claim if (frames & fewer) != 0 { (frames & more) != 0 }
}

// Taking a frame from the queue leaves the others, and all stay newer than those that are done.
proof fn pops_in_order(queued: u64, age: Age, done: Age) {
  spec rest = queued & ~only(age)

  require includes(queued, age), done != age

  claim includes(rest, done) == includes(queued, done)
  claim if queued < only(done) { done > age and rest < only(done) }
}

// Sending a frame adds just that one, and leaves met needs met.
proof fn one_more_bit(before: u64, sent: u64, age: Age, other: Age, needs: u64) {
  claim if includes((sent | only(age)) & ~before, other) {
    other == age or includes(sent & ~before, other)
  }

  claim if (needs & ~sent) == 0 { (needs & ~(sent | only(age))) == 0 }
}

// Needs that are usable were sent, and not dropped.
proof fn usable_needs_are_met(needs: u64, viewer: Viewer) {
  claim if (needs & ~viewer.usable) == 0 {
    (needs & ~viewer.sent) == 0
      and (needs & viewer.withheld) == 0
      and (needs & viewer.sent & ~viewer.usable) == 0
  }
}

// Needs that are usable are among the sent frames, once the newest has been sent too.
proof fn usable_frames_were_sent(needs: u64, usable: u64, received: u64, sent: u64) {
  require (usable & ~received) == 0, (received & ~sent) == 0

  claim if (needs & ~usable) == 0 { (needs & ~(sent | 1)) == 0 }
}
