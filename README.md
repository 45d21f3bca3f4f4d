# framewindow

This is a Stet package for a video call server. A video frame can be shown only if the earlier frames that it needs have arrived, and frames get lost both on the way to the server and on the way to each viewer. The package tells the server which frames to forward to each viewer, which to drop, which to send again, and what to request from the sender.

It goes only by the frames' numbers, layers and dependencies. It never sees a picture, and it uses no clock or network. It remembers a *window* of the last 64 frames, takes eight words for each viewer, and allocates nothing for a frame.

## A first program

In your own project, run `stet add DIR video/framewindow`, where DIR is this folder. Put this in src/main.stet, and run `stet run src/main.stet`.

```stet
import video/framewindow { Frame, Requester, Stream, Viewer }

fn main() {
  var stream = Stream.new(), requester = Requester.new(retry_after: 200ms, max_tries: 5)
  var viewer = Viewer.new(max_layer: 1)

  for frame in [
    Frame { number: 65_534, layer: 0, needs: 0 },  // A keyframe.
    Frame { number: 0, layer: 1, needs: 0b1 },  // This needs 65535, which is late.
    Frame { number: 65_535, layer: 0, needs: 0b1 },
  ] {
    if stream.add(frame) != :accepted { continue }
    plan = viewer.update(stream)
    for number in plan.resend() { Console.print("resend {number}") }
    for number in plan.forward() { Console.print("forward {number}") }

    now = Clock.monotonic()
    for number in requester.take_repairs(plan, now) { Console.print("ask for {number}") }
    if requester.take_keyframe(plan, now) { Console.print("ask for a keyframe") }
  }
}
```

Frame 0 is *held* until the late frame comes, so the program prints:

```text
forward 65534
ask for 65535
forward 65535
forward 0
```

For a longer example with two viewers, run `stet run demo/main.stet` in this folder.

## Using it in a server

Describe each frame with a **Frame**, which has three fields:
- `number` counts every frame of the stream. It has 16 bits, and wraps.
- `layer` is 0 for a *base* frame, and each higher layer adds quality. A viewer takes every layer up to its `max_layer`.
- `needs` has bit 0 set if the frame needs the one just before it, bit 1 for the one before that, and so on. A base frame that needs nothing is a *keyframe*.

Keep a **Stream** and a **Requester** for each sender, and a **Viewer** for each person watching that stream.

| Call | When to make it |
|-|-|
| `stream.add(frame)` | A whole frame has arrived, in any order. It's `:accepted`, a `:duplicate` or `:too_old`. |
| `viewer.update(stream)` | A frame has been accepted. Also call it on a timer if you want retries while the sender is quiet. |
| `viewer.report_lost(stream, number)` | The viewer says that a frame it was sent didn't reach it. |
| `viewer.report_received(stream, number)` | That frame has now reached it. If viewers don't say so, call this as you resend, or the loss will end in a keyframe. |
| `viewer.set_max_layer(stream, layer)` | The viewer's bandwidth has changed. |
| `viewer.set_patience(stream, frames)` | You know how late a frame can be and still be worth showing. For a viewer that joins, make this its first call. |

Each of the viewer's calls returns a **Plan**, which you have to carry out.

| Part | What it means |
|-|-|
| `resend()`, then `forward()` | Send these to the viewer. They may be up to 63 frames old, so keep each accepted frame's data, say at `number % 64`. |
| `drop()` | These will never be sent to it. |
| `repair()`, `needs_keyframe()` | The viewer is still waiting for these from the sender. |
| `usable()` | These are the frames in the window that the viewer is known to be able to show, going by its reports. |

You can loop over each set of frames, oldest first, or call its `has(number)`, `size()` and `is_empty()`.

Give every plan to the requester's `take_repairs` and `take_keyframe`, even a plan that needs no keyframe. They merge what all the viewers need, and say what to ask the sender for now. A request is repeated after `retry_after`, which should be a little more than a round trip.

## Choosing a patience

A viewer's *patience* is 0 to 255 frames, and a frame is *overdue* if it's further than that behind the newest. A new viewer has 63, so it waits for each frame until that leaves the window.

With less, the viewer gives up overdue frames above layer 0, unless a frame that it still wants may need them. That costs no keyframe in itself, and usually spares a viewer that joins many old frames. A viewer never gives up a base frame. If its picture is frozen at an overdue base frame that has reached the server, it asks for a keyframe early.

**A patience should cover about four round trips, and the furthest that a higher layer reaches back.** At 30 frames a second, with a round trip of 130 ms, that's 16. With too little, the viewer asks for a keyframe before a repair can come, or drops a frame that a later one needs. With too much, each new loss can keep an old one waiting until it leaves the window.

These figures are from ten simulated calls of five minutes (tests/lossy_network.tests). Each has three viewers, 2% lost on every link, a round trip of about four frames, and a sender that repairs only the base layer. Two of them begin out of order, which always costs a keyframe.

| Patience | 4 | 8 | 12 | 16 | 24 | 32 | 48 | 63 |
|-|-|-|-|-|-|-|-|-|
| Keyframes in a call | 93 to 112 | 4 to 14 | 1 to 3 | 0 to 1 | 0 to 2 | 0 to 4 | 3 to 13 | 27 to 38 |

## Choosing a limit on tries

Without `max_tries`, a requester repeats a request for as long as any viewer is waiting, which can be forever if the picture is still. With a limit of 1 to 255, it asks for each frame at most that many times, for all viewers together. Plans go on listing a frame that has run out, and it's handled as usual if it comes.

A viewer is *stalled* if it holds a frame newer than any it can show. The requester asks for a keyframe for it once every frame that its plan lists has used all its tries, the last at least `retry_after` ago. Requests for a keyframe have no limit, use no tries, and all share one retry time.

**Five tries is a good start.** Too few cost keyframes, since a request or its answer can be lost too. These are the same ten calls, with a patience of 16:

| Limit | 1 | 2 | 3 | 4 | 5 | None |
|-|-|-|-|-|-|-|
| Keyframes in all ten calls | 18 | 4 | 3 | 2 | 2 | 2 |

## Limits that a server must know

- **Keep each viewer and requester with one stream.** Otherwise a viewer can be sent frames that it can't show, and a requester can refuse frames that it has never asked for.
- **If a sender restarts its numbering, make the stream, its viewers and its requester anew.** A stream misses a step back of less than about 128, or somewhat more if frames are lost, reordered or stale, and viewers are then sent frames that they can't show. Any other restart, or one stray number far ahead, can have 64 good frames refused, even a keyframe.
- **Report only frames that the viewer was sent.** A late report of any other can stop its picture until a keyframe comes.
- **Check a limit that comes from a setting.** `MaxTries.of(n)` refuses a bad one by returning `none`, which means no limit if you pass it on.
- **A frame can be sent or repaired only while all that it needs is in the window.** So one that reaches 4 back may be 59 late, and one that reaches 64 back is never sent.
- **A stream whose first arrival isn't a keyframe asks for one at once,** even if its start is merely reordered.
- **A loss is requested only once a frame that the viewer wants needs it.** One that only frames above the viewer's layer reveal isn't, even if the picture is still.

NOTES.md has the finer rules.

## Speed

With up to 5% of frames lost, an update takes about 5 to 8 ns for each of 10 to 1,000 viewers, and about 5 to 20 ns with a million, depending on the machine (bench/main.stet). With a whole window of frames held, it takes about 400 ns, or 1,400 ns if they're overdue.

## What's proved

The proofs assume these things, and nothing checks them:
- Each viewer and requester stays with one stream, which moves by fewer than 2^64 frames.
- A viewer is called at least once in every 131,071 frames, and its plans are carried out.
- Two frames with the same number are the same frame, until the numbers wrap or the stream notices a restart.

Given those, the following is proved. A viewer *wants* a frame that's in its layers and has no keyframe after it, unless the frame is overdue and above layer 0.

- **A frame is forwarded only after all that it needs was forwarded to the same viewer.** It's never forwarded twice, after being dropped, or from above the viewer's layer.
- **Wrapping changes no decision.** Adding any amount to every frame number gives the same answers.
- **When a needed frame leaves the window, plans ask for a keyframe until one is forwarded.** They also ask when a wanted base frame is dropped, when the picture is frozen at an overdue base frame that has arrived, and from a start or a noticed restart until the stream has had a keyframe.
- **A wanted frame is forwarded as soon as all that it needs is usable,** unless it was dropped before. It's dropped only if it rests on a frame that's above the viewer's layer, was dropped earlier, has left the window, or was sent and isn't usable.
- **Nothing is forwarded, held, resent or repaired unless it's wanted, or a wanted frame may need it.** A missing frame may need any that's older.
- **Losses that matter are answered.** A plan lists every missing frame that's known to hold up one that the viewer is waiting to show, or else asks for a keyframe. When a wanted base frame was sent, and is reported lost while it's in the window, it's resent or the plan asks for a keyframe.
- **A requester asks for what the plans need, as often as its retry time and its limit allow, and no more often.** The limit never holds back a keyframe, and the requester never stops asking for a stalled viewer. With a limit, it may skip an old plan's frame that has since left the window.
- **Frames aren't mixed up.** A stream keeps each under its own number, and fewer than 65 different numbers never pass for a restart. A report of a loss marks only its own frame, and one from before the stream's earliest frame is ignored.
- **No call panics.** Every call that changes a stream, a viewer or a requester ends, and allocates nothing.

## What's only tested

Long random runs compare every decision with a plain version that has no bits and no wrapping, and judge the plans by what a viewer could show. Only those runs and the examples check these things:
- A frame stops being `usable()` when one that it needs is lost, however late that's reported. The proofs take that set's word for what a viewer can show.
- A frame is still forwarded while one that it needs is being resent.
- Other needed losses are resent too, each report gets just one resend, and a burst of missing frames is repaired all at once.
- The right frames from before a keyframe are kept for a later frame's sake, and a keyframe that comes too late to help doesn't end a request.
- A stuck higher layer or a late report gets a keyframe.
- No keyframe is requested without a reason. For example, giving up an overdue frame costs none.

Other tests check that pictures recover in simulated calls that lose and reorder frames, what a patience or a limit costs there, a set's `size()` and `is_empty()`, and a viewer's size.
