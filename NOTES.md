# Notes

## Rules that must always hold
1. A viewer is never sent a frame unless it was first sent every frame that this one needs.
2. Wrapping frame numbers changes no decision.
3. When a frame that a viewer needs leaves the window unrepaired, a keyframe (a fresh complete frame) is requested.
4. A frame that a viewer wants and could show is forwarded at once, and only once. None above its layer is forwarded.
5. A loss is repaired only if it may be keeping a viewer from showing something.
6. A viewer costs a few words, and no frame causes an allocation. Viewers share their stream's masks and layers, which don't count toward those words.
7. A plan that drops a base frame with no keyframe after it asks for a keyframe. If such a frame was sent, and is reported lost while it's in the window, that plan resends it or asks for one.
8. From a stream's first frame, and after a noticed restart, every plan asks for a keyframe until the stream has accepted one. Fewer than 65 different numbers never restart a stream, however often they're repeated.
9. Patience never gives up a timely frame, a base frame or anything that those are waiting for. An overdue frame above layer 0 is sent or resent only if one of those needs it, or may. A *frozen* viewer, which is left waiting to show an overdue base frame and can show nothing newer, asks for a keyframe.
10. A missing frame is never requested more times than the limit on tries, however many viewers are waiting for it. The limit never holds back a keyframe, and a requester never stops asking for a *stalled* viewer, which holds a frame newer than any it can show.

A *base* frame is one of layer 0. A frame is *overdue* if it's more than the viewer's patience behind the stream's newest, and otherwise it's *timely*. A viewer *wants* a frame that's in its layers, is timely or a base frame, and has no keyframe after it.

## Other rules

### Numbers
- A frame that's 1 to 32,768 ahead of the newest is new, and one that's 64 or more behind is too old. The first description of a frame is the one that counts.
- A stream notices a restart at the 65th frame of a rising run of too-old frames. Each is compared with the run's newest, allowing for the wrap. If it's ahead, it joins the run, and if it's 64 or more behind, it starts the run anew. Any other changes nothing. An accepted frame ends the run, and a duplicate of a frame in the window doesn't.

### Keyframes
- A keyframe replaces the frames before it. Those not yet sent are dropped, and none is repaired. The exception is a frame that a wanted one after the keyframe is waiting for, or may be, since a missing frame from before the keyframe could need any that's older. It's dropped when that wait ends.
- A viewer that joins starts from the latest keyframe in the window, with the same exception. With none there, it needs one as soon as a frame that it wants reaches outside the window. Before the stream's first frame, it needs none.
- Whatever made a viewer need a keyframe, only forwarding one ends the request. Repairs and resends go on meanwhile. A late keyframe doesn't end it if a frame after it that the viewer wants has already been dropped, unless that was a straggler.

### Drops
- A frame that needs one that has left the window is dropped, and costs a keyframe if the viewer wants it, even if its other needs could be repaired. The exception is a *straggler*, which costs none, now or later. That's a frame above layer 0 that the last plan neither held nor listed for repair, when that plan had a newer usable frame which this call's report hasn't spoiled.
- A dropped frame stays dropped, even if the viewer then moves up a layer. Whatever it was dropped for, the frames that need it are dropped too. Apart from rule 7, the wanted ones cost a keyframe only if one of them leaves the window, and one was among the newest 32 frames at the viewer's call before. After a jump of more than 32, that can be the same frame.

### Losses
- A lost frame stays needed until a keyframe replaces it or the viewer stops waiting for all that it holds up, even once the picture has moved on. So with a patience of 63 or more, an unrepaired loss that held up only one frame of a high layer still costs a keyframe. At any patience, so does a frame that was needed at the viewer's last call and has left the window by the next.
- When a missing frame is needed, so is the unbroken run of missing frames just before it, unless the viewer needs a keyframe anyway. If that run reaches the end of the window, the viewer needs a keyframe at once.
- A forwarded frame counts as received until the viewer reports it lost. It's resent if the viewer is waiting to show it, or one that needs it. Frames that need it are still forwarded meanwhile.
- A viewer waits to show its held frames, and the wanted ones that it has received but can't show. It waits to show a lost frame that it wants if it's a base frame, or if the viewer can show nothing newer. If it's still waiting when the frame or one that it needs leaves the window, it needs a keyframe.
- A loss that's reported after its frame has left the window costs a keyframe at any layer or patience, unless the window has one that no later frame reaches behind. Every later frame that has also left the window is taken to need it, so whatever rests on those is no longer usable or forwarded. But a report is ignored if its number, allowing for the wrap, is older than every frame that the stream has accepted since it began or last restarted.

### Patience
- A patience applies from the plan of the call that sets it, outlasts a restart, and affects no other viewer.
- An overdue frame above layer 0 that hasn't been sent is dropped, even if it has only just arrived or could be shown. It's kept only if a wanted frame that's still to be sent is waiting for it or for a newer missing one, directly or through others.
- A kept frame is treated like a timely one, and is dropped by the plan in which the wait ends, unless that plan forwards it. A frame counts as still to be sent at the start of the plan that drops it, so that plan can forward what it was waiting for.
- A viewer doesn't wait to show an overdue frame above layer 0 that was sent and isn't usable, unless more patience makes it timely again. What only such frames need isn't repaired or resent, and leaves the window without a keyframe.

### Requests
- The retry time goes by a frame's number alone, but its tries are its own. So a frame that reuses a number, a lap later or after a noticed restart, has all its tries, and waits for the retry of any request that was just made for that number.
- A requester may be given plans in any order. With a limit, an old plan's frame counts as having run out of tries once a later frame has been requested whose number is a multiple of 64 away.
