// One viewer's share of a stream, and the decisions about what to send it.

import ./frames { Layer }
import ./history { History }
import ./plan { Decision, Plan }
import ./stream { Stream }
import ./window { Age, includes, only, overflows, pop_oldest, runs_from, slide }

const newer_half: u64 = 0xffff_ffff

// A viewer follows one stream for life. Nothing ties the two, so always pass it the same one.
pub type Viewer {
  pub readonly max_layer: Layer,
  needs_keyframe: Bool = false,
  // Where the stream's history stood when the windows below were last slid.
  position: u64 = 0,
  sent: u64 = 0,
  // Frames that will never be sent. One that has arrived, and is neither sent nor withheld, is
  // held.
  withheld: u64 = 0,
  // The withheld frames that the viewer wanted, as happens just after it moves up a layer.
  stranded: u64 = 0,
  // The frames that the viewer is waiting to show, and all that those are waiting for.
  needed: u64 = 0,
}

// Makes a viewer that takes the layers from 0 to `max_layer`. It may join a stream at any time.
pub fn Viewer.new(max_layer: Layer) -> Viewer { Viewer { max_layer } }

// Decides on the frames that the stream has gained. Call it after each one that's accepted.
pub fn Viewer.update(edit self, stream: Stream) -> Plan {
  @catch_up(stream.history)
  @plan(stream)
}

// Changes which layers the viewer takes. Frames that were dropped stay dropped, so a new layer
// starts at its first frame that needs none of them. If it hasn't started a window later, the
// viewer needs a keyframe.
pub fn Viewer.set_max_layer(edit self, stream: Stream, max_layer: Layer) -> Plan {
  @catch_up(stream.history)
  @max_layer = max_layer
  @stranded = stream.history.up_to_layer(@stranded, max_layer)
  @plan(stream)
}

fn Viewer.catch_up(edit self, history: History) {
  distance = history.position -% @position

  // A few stranded frames are normal, and aren't worth a keyframe unless more keep coming.
  is_stuck = overflows(@stranded, distance) and (@stranded & newer_half) != 0
  if is_stuck or overflows(@needed, distance) { @needs_keyframe = true }

  @position = history.position
  @sent = slide(@sent, distance)
  @withheld = slide(@withheld, distance)
  @stranded = slide(@stranded, distance)
  @needed = slide(@needed, distance)
}

fn Viewer.plan(edit self, stream: Stream) -> Plan {
  Plan { newest: stream.newest, decision: @decide(stream.history) }
}

fn Viewer.decide(edit self, history: History) -> Decision {
  before = self
  if (history.latest_keyframe() & ~@sent) != 0 { @start_afresh() }
  @settle(history)
  @needed = @find_needed(history)

  Decision {
    forward: @sent & ~before.sent,
    drop: @withheld & ~before.withheld,
    repair: @needed & ~history.arrived,
    needs_keyframe: @needs_keyframe,
  }
}

// A keyframe is about to be sent, so nothing that the viewer lacked before it matters.
fn Viewer.start_afresh(edit self) {
  @needs_keyframe = false
  @stranded = 0
  @needed = 0
}

// Sends or withholds each frame that needn't be held. A frame only needs older ones, so one pass
// from the oldest releases a whole chain.
fn Viewer.settle(edit self, history: History) {
  obsolete = history.replaced() & ~@needed
  var rest = @held(history)
  while rest != 0 {
    age = pop_oldest(edit rest)
    needs = history.needs(age)
    if history.layer(age) > @max_layer or includes(obsolete, age) {
      @withheld |= only(age)
    } else if history.reaches_outside(age) {
      @strand(age)
      @needs_keyframe = true
    } else if (needs & @withheld) != 0 {
      @strand(age)
    } else if (needs & ~@sent) == 0 {
      @sent |= only(age)
    }
  }
}

fn Viewer.strand(edit self, age: Age) {
  @withheld |= only(age)
  @stranded |= only(age)
}

fn Viewer.find_needed(self, history: History) -> u64 {
  var needed = @held(history), rest = needed
  while rest != 0 { needed |= history.needs(pop_oldest(edit rest)) & ~@sent }

  // Nobody knows what a missing frame needs, so it's taken to need the gap just before it. Finding
  // out would take a round trip for each frame of a burst.
  needed | runs_from(needed, history.gaps)
}

fn Viewer.held(self, history: History) -> u64 { history.arrived & ~@sent & ~@withheld }
