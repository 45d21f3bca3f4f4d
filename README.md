# framewindow

A Stet package for a video call server. It decides which frames to forward to each viewer, which to drop, and which losses are worth repairing, from the frames' numbers, layers and dependencies. It never sees a picture, and uses no clock or network.

A viewer takes eight words. Seven are sliding windows, with a bit for each of the last 64 frames.

## Using it

Add it with `stet add DIR video/framewindow`, where DIR is this folder.

```stet
import video/framewindow { Frame, Requester, Stream, Viewer }

fn main() {
  var stream = Stream.new(), requester = Requester.new(retry_after: 200ms, max_tries: 5)
  var viewer = Viewer.new(max_layer: 1)

  for frame in [
    Frame { number: 65_534, layer: 0, needs: 0 },  // A keyframe.
    Frame { number: 0, layer: 1, needs: 0b1 },  // This needs 65535, which is late.
    Frame { number: 65_535, layer: 0, needs: 0b1 },
  ] {
    if stream.add(frame) != :accepted { continue }
    plan = viewer.update(stream)
    for number in plan.resend() { Console.print("resend {number}") }
    for number in plan.forward() { Console.print("forward {number}") }

    now = Clock.monotonic()
    for number in requester.take_repairs(plan, now) { Console.print("ask for {number}") }
    if requester.take_keyframe(plan, now) { Console.print("ask for a keyframe") }
  }
}
```

That prints `forward 65534`, `ask for 65535`, `forward 65535` and `forward 0`. demo/main.stet adds a second viewer, a viewer's own losses and a patience. Build it with `stet build demo/main.stet -o tmp/demo`.

A **Frame** has three fields:
- `number` is 16 bits, counts every frame of the stream, and wraps.
- `layer` is 0 for the base quality. A viewer takes every layer up to its `max_layer`.
- `needs` has bit 0 set if the frame needs the one just before it, bit 1 for the one before that, and so on. A frame of layer 0 that needs nothing is a *keyframe*.

Keep a **Stream** and a **Requester** for each sender, and a **Viewer** for each person watching that stream. A viewer must always be given the same stream, and nothing checks that. If a sender restarts its numbering, make all three anew, since a stream can't always tell. Any other restart, or one stray number far ahead, can have 64 good frames refused, even a keyframe.

| Call | When |
|-|-|
| `stream.add(frame)` | A whole frame has arrived, in any order. It's `:accepted`, a `:duplicate` or `:too_old`. |
| `viewer.update(stream)` | After each accepted frame, and on a timer if you want retries while the sender is quiet. |
| `viewer.report_lost(stream, number)` | The viewer says that a frame didn't reach it. Report only frames that it was sent, since a late report of any other can freeze its picture until a keyframe comes. |
| `viewer.report_received(stream, number)` | That frame has now reached it. If viewers don't say so, call this as you resend, or the loss will end in a keyframe. |
| `viewer.set_max_layer(stream, layer)` | The viewer's bandwidth has changed. |
| `viewer.set_patience(stream, frames)` | You know how late a frame can be and still be worth showing. For a viewer that joins, make this its first call. |

Each of the viewer's calls returns a **Plan**, which you have to carry out.

| Part | Meaning |
|-|-|
| `resend()`, then `forward()` | Send these to the viewer. They may be up to 63 frames old, so keep each accepted frame's data, say at `number % 64`. |
| `drop()` | These will never be sent to it. A frame that's neither forwarded nor dropped is held until what it needs arrives, or it leaves the window. |
| `repair()`, `needs_keyframe()` | What the viewer is still waiting for from the sender. The Requester merges these across viewers, and says when to ask and ask again. |
| `usable()` | The frames in the window that the viewer can show, going by its reports. After a loss, it leaves out any that it can't be sure of because they need a frame that has left the window. |

Each set of frames can be looped over, oldest first, and has `has(number)`, `size()` and `is_empty()`.

A frame can only be sent or repaired while all that it needs is among the last 64 frames. So one that reaches 4 back may be 59 late, and one that reaches 64 back always costs a keyframe.

If a stream's first arrival isn't a keyframe, every plan needs one at once, even if the start is merely reordered. A loss is requested only once a frame that the viewer wants needs it. So one that only frames above the viewer's layer reveal isn't, even if the picture is still. NOTES.md has the finer rules.

## Choosing a patience

A viewer's *patience* is 0 to 255 frames. A frame is *overdue* if it's more than that behind the stream's newest, and otherwise it's *timely*. A new viewer has 63, and at that or more it waits for everything until it leaves the window. With less:
- Overdue frames above layer 0 are given up, which in itself costs no keyframe. They aren't sent, repaired or resent unless a timely or base frame needs them, or may. So a viewer that joins usually gets the base layer, and of the rest only the recent frames and what those need. If one of those is waiting for a missing frame, it also gets the overdue ones before that.
- The base layer is never given up. If the picture is frozen at an overdue base frame, the viewer asks for a keyframe without waiting for the window to pass. Only a frame that has reached the server counts, since a missing one's layer is unknown.

**A patience should cover about four round trips, and the furthest that a higher layer reaches back.** At 30 frames a second, with a round trip of 130 ms, that's 16.

Too little costs keyframes. The viewer asks for one before a repair has had time to come, or drops a frame that a later one turns out to need. Too much costs some too, since a missing frame may need any that's older, so each new loss can keep an old one waiting.

These are the keyframes requested in ten simulated calls of five minutes each, with three viewers, 2% lost on every link, a round trip of about four frames, and a sender that repairs only the base layer (tests/lossy_network.tests):

| Patience | 4 | 8 | 12 | 16 | 24 | 32 | 48 | 63 |
|-|-|-|-|-|-|-|-|-|
| Keyframes in a call | 93 to 112 | 4 to 14 | 1 to 3 | 0 to 1 | 0 to 2 | 0 to 4 | 3 to 13 | 27 to 38 |

Two of the calls begin out of order, which costs each a keyframe at any patience or limit on tries.

## Limiting tries

`Requester.new(retry_after: 200ms)` repeats a request for as long as any viewer is waiting. With updates on a timer and a still picture, that can be forever. `Requester.new(retry_after: 200ms, max_tries: 5)` asks for each frame at most five times, counting the first. A limit is from 1 to 255, and `MaxTries.of(n)` checks one that comes from a setting. It refuses by returning `none`, which means no limit if you pass it on.

- All of a stream's viewers share a frame's count. Neither time nor a new viewer brings tries back, but a later frame that reuses the number has its own.
- Only the requests stop. Plans go on listing the frame in `repair()`, and if it comes after all, it's handled as usual.
- If the viewer is left holding a frame newer than any it can show, the requester asks for a keyframe instead. It does so once every frame that the plan lists has used all its tries, the last at least the retry time ago. The plan itself may need none, so give every plan to `take_keyframe`.
- Requests for a keyframe have no limit, use up no tries, and all share one retry time.

**Too few tries cost keyframes,** since a request or its answer can be lost too. **Five is a good start.** These are the same ten calls as above, with a patience of 16:

| Limit | 1 | 2 | 3 | 4 | 5 | None |
|-|-|-|-|-|-|-|
| Keyframes in all ten calls | 18 | 4 | 3 | 2 | 2 | 2 |

## Speed

An update takes about 5 to 8 ns for each viewer with 10 to 1,000 viewers, and about 5 to 20 ns with a million, depending on the machine and its load. That's with up to 5% of frames lost (bench/main.stet). With a whole window of frames held, it takes about 400 ns, or 1,400 ns if they're overdue.

## What's proved

The proofs assume these, and nothing checks them:
- A viewer is always given the same stream, it's called at least once in every 131,071 frames, and its plans are carried out.
- A requester is only given plans from one stream. If one with a limit is kept for a new stream, it can refuse frames that it has never asked for.
- Two frames with the same number are the same frame, until the numbers wrap or the stream notices a restart. Noticing takes 65 rising numbers that are too old. So a stream misses a restart that goes back by less than about 128, or somewhat more if frames are lost, reordered or stale. Viewers are then sent frames that they can't show.

Given those, these are proved:

- **Dependencies.** A frame is forwarded only if it was accepted, is in the viewer's layers, and all that it needs was forwarded to that viewer before it. No frame is forwarded twice, or both forwarded and dropped. That's proved of the numbers that you give and get, over a call of any length, with wraps, restarts and a viewer that joins late (core/proofs/whole_call.stet). After a restart every frame counts as new, even if its number was used before.
- **Numbers.** A stream accepts, refuses and restarts just as NOTES.md says, and keeps each frame under its own number until it leaves the window. A report changes whether that one frame counts as lost, and no other. Reporting the loss of a number that's older than every frame since the stream began or last restarted does just what an update would. A loop over a set gives just the numbers that it `has`, oldest first.
- **Wrapping.** Adding any amount to every frame number, so that they wrap somewhere else, changes no answer of a stream, a viewer, a requester or `has` (core/proofs/wrapping.stet).
- **Forwarding at once.** A frame that's in the viewer's layers, is timely or of layer 0, has no keyframe after it and needs only `usable()` frames is forwarded by the next call, unless it was forwarded or dropped before. A frame is held only while it needs one that hasn't been sent, and none that was dropped.
- **Dropping.** A frame is dropped only if it's above the viewer's layer, has a keyframe after it, is overdue and above layer 0, or needs a frame that was dropped, has left the window, or was sent and isn't usable. For those last two, the plan asks for a keyframe, unless the frame is a *straggler*: it's above layer 0 and needs one that has left the window, and the last plan had a newer usable frame and neither held this one nor listed it for repair.
- **Repairs.** A frame is listed for repair or resent only if it's *needed*, and every needed frame that hasn't arrived is listed.
  - A viewer is *waiting to show* its held frames. It's also waiting to show the sent frames in its layers that aren't usable and have no keyframe after them, apart from those above layer 0 that are overdue, or are lost and have a usable frame after them. All of those are needed, though a sent one may be left out if the plan asks for a keyframe.
  - So is each frame in the window that a needed one depends on, if it isn't usable.
  - Nothing else is, except that a missing frame may be needed because the next one is missing and needed.
  - When a sent frame of layer 0 is reported lost, and it's in the window with no keyframe after it, that plan resends it or asks for a keyframe.
- **Keyframes.** When a frame that was needed at the viewer's last call leaves the window, every plan asks for a keyframe until one forwards a frame of layer 0 that needs nothing. The same holds from any plan that drops a frame of layer 0 with no keyframe after it.
- **Patience.** Only `set_patience` changes it. Here a *wanted* frame is one that's timely or of layer 0, is in the viewer's layers and has no keyframe after it.
  - A frame is forwarded, held, resent or listed for repair only if it's wanted, or a wanted one may need it, directly or through others. A missing frame may need any that's older. A wanted frame counts here if no earlier plan has forwarded or dropped it. For a repair or a resend, it also counts if it was sent and isn't usable.
  - A wanted frame is dropped only if it rests on one that's above the viewer's layers, was dropped by an earlier plan, has left the window, or was sent and isn't usable. So it's never dropped because the same plan gave up on what it needs.
  - No plan drops a frame while it still holds one that needs it. While a held frame needs a missing one, no frame before the missing one is dropped just for being overdue.
  - A plan asks for a keyframe if it leaves the viewer waiting to show an overdue frame of layer 0, with no usable frame after it. A missing frame doesn't count.
- **Starts and restarts.** From a stream's first frame, or a restart that it notices, until it accepts a keyframe, every plan asks for one, even for a viewer that joins meanwhile. Fewer than 65 different numbers never restart a stream, however often they're repeated (core/proofs/repeats.stet).
- **Requests.** A requester asks for just what a plan lists, apart from anything that it asked for within `retry_after`, and any frame that has no try left. It adds a keyframe just when the plan leaves its viewer holding a frame newer than any usable one, and each listed frame has no try left and no request within `retry_after`. It forgets a request only when it makes another for a frame that's a multiple of 64 away.
- **Tries.** These hold for any number of viewers' plans, given in any order and at any times, until the stream has moved by 2^64 frames (core/proofs/tries.stet). A number that's reused after a lap or a noticed restart is a new frame.
  - No frame is requested more times than the limit.
  - The limit holds back no frame that still has tries, with one exception: a frame in an old plan, once a later one a multiple of 64 away has been requested. By then the old one has left the window.
  - With or without a limit, a keyframe that a plan needs is requested unless one was within the retry time.
  - A requester never stops asking while its viewer holds a frame newer than any usable one. If it has asked for nothing within the retry time, that viewer's plan gets a request for a frame or a keyframe.
- No call panics. Every call that changes a stream, a viewer or a requester ends, and none of them allocates.

## What's only tested

Long random runs, with restarts, late viewers and a patience that changes, compare every decision with a plain version that has no bits and no wrapping. Others judge the plans by what a viewer could show. Only they and the examples check these:
- That `usable()` leaves out a frame whose dependency was lost, however late that's reported. It's proved to hold only sent frames that aren't lost, and all of those whose dependencies it holds. The proofs of forwarding at once, dropping, repairs, keyframes and patience take its word for what a viewer can show.
- That a frame is forwarded while one that it needs is being resent. The proofs would also allow dropping it and asking for a keyframe.
- That any other needed loss is resent, that none is resent twice for one report, and that a whole burst of missing frames is repaired at once.
- Which frames before a keyframe are kept for a later frame's sake, and for how long.
- That dropping an overdue frame or a straggler costs no keyframe, then or later.
- That a keyframe which arrives too late to help doesn't end a request.
- When else a keyframe is requested, as for a higher layer that's stuck or a late report, and that none is requested for no reason.

Other tests check that pictures recover in simulated calls that lose and reorder frames on both links, what a patience or a limit on tries saves and costs in such a call, a set's `size()` and `is_empty()`, and a viewer's size.
