// What a server could write down about a whole call, from just the frames that it gave and the
// answers that it got. It has no windows and forgets nothing. Only whole_call.stet's proofs use it.

import ../frames { Frame, FrameNumber, Layer }
import ../window { includes }

// A frame's place is its number with no wrapping, so no two frames of a call share one.
internal spec data Entry { place: Int, layer: Layer, needs: u64 }

internal spec data Ledger {
  newest: FrameNumber = 0,
  newest_place: Int = 0,
  // The lowest place that has been accepted since the numbering began or restarted.
  earliest_place: Int = 0,
  accepted: List<Entry> = [],
  // The numbering has begun or restarted, and no keyframe has been accepted from then on.
  awaits_keyframe: Bool = false,
  // The places of the frames that one viewer's plans have forwarded and dropped.
  sent: List<Int> = [],
  dropped: List<Int> = [],
}

// Whether sending this frame now keeps rule 1, and rule 4's limits.
internal spec fn Ledger.may_forward(self, place: Int, max_layer: Layer) -> Bool {
  @is_undecided(place) and every entry in @accepted {
    if entry.place == place { entry.layer <= max_layer and @has_sent_needs_of(entry) }
  }
}

internal spec fn Ledger.has_sent_needs_of(self, entry: Entry) -> Bool {
  every bit in 0..64 {
    if includes(entry.needs, bit) { @sent.has(entry.place - bit - 1) }
  }
}

// The server has this frame among its last 64, and hasn't yet forwarded or dropped it.
internal spec fn Ledger.is_undecided(self, place: Int) -> Bool {
  place > @newest_place - 64
    and not @sent.has(place)
    and not @dropped.has(place)
    and @has_accepted(place)
}

internal spec fn Ledger.has_accepted(self, place: Int) -> Bool {
  any entry in @accepted { entry.place == place }
}

// A number stands for the latest frame that could have it.
internal spec fn Ledger.place_of(self, number: FrameNumber) -> Int {
  @newest_place - Int(@newest -% number)
}

// A frame that isn't late is ahead, so a restarted numbering goes on most of a lap later.
internal spec fn Ledger.with_accepted(self, frame: Frame) -> Ledger {
  var next = self
  if @accepted.size == 0 or @newest -% frame.number >= 64 {
    next.newest = frame.number
    next.newest_place += Int(frame.number -% @newest)
  }

  // Only a restart lets in a frame that's this far behind.
  is_first = @accepted.size == 0 or 64 <= @newest -% frame.number < 32_768
  if is_first { next.awaits_keyframe = true }
  if frame.layer == 0 and frame.needs == 0 { next.awaits_keyframe = false }

  entry = Entry { place: next.place_of(frame.number), layer: frame.layer, needs: frame.needs }
  next.earliest_place = if is_first { entry.place } else { min(@earliest_place, entry.place) }
  Ledger { ..next, accepted: @accepted + [entry] }
}
