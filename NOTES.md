# Notes

## Rules that must always hold
1. A viewer is never sent a frame unless it was first sent every frame that this one needs.
2. Wrapping frame numbers changes no decision.
3. When a frame that a viewer needs leaves the window unrepaired, a keyframe (a fresh complete frame) is requested.
4. A frame that a viewer wants and could show is forwarded at once, and only once. None above its layer is forwarded.
5. A loss is repaired only if it may be keeping a viewer from showing something.
6. A viewer costs a few words, and no frame causes an allocation. Viewers share their stream's masks and layers, which don't count toward those words.
7. A plan that drops a frame of layer 0 with no keyframe after it asks for a keyframe.
8. From a stream's first frame, and after a noticed restart, every plan asks for a keyframe until the stream has accepted one.
9. Fewer than 65 different numbers never restart a stream, however often they're repeated.
10. An overdue frame above layer 0 is sent or resent only if a timely or base frame needs it, or may.
11. Patience never gives up on a timely frame or a base frame, nor on anything that such a frame is waiting for.
12. A viewer that's left waiting to show an overdue base frame, and can show nothing newer, asks for a keyframe.
13. A missing frame is never requested more times than its requester's limit on tries, however many viewers are waiting for it.
14. A limit on tries never holds back a request for a keyframe.
15. A requester never stops asking while its viewer holds a frame newer than any it can show.
16. A lost base frame in the window, with no keyframe after it, is resent when it's reported, or that plan asks for a keyframe.

A frame is *overdue* if it's more than the viewer's patience behind the stream's newest, and otherwise it's *timely*. An overdue frame above layer 0 isn't wanted for its own sake, so in these notes a viewer "wants" or "needs" one only for the sake of another.

## Other rules
- Both links lose frames. One that never reached the server is requested from the sender, and one that never reached a viewer is resent by the server.
- A loss that only frames above a viewer's layer reveal isn't requested for that viewer, even if the picture is still.
- A frame that's 1 to 32,768 ahead of the newest is new, and one that's 64 or more behind is too old. The first description of a frame is the one that counts.
- Only rising numbers count toward a restart. The first too-old frame since the last accepted one starts a run, and each later one is compared with the run's newest, allowing for the wrap. If it's ahead, it joins the run. If it's the same or up to 63 behind, it changes nothing. If it's 64 or more behind, it starts the run anew.
- The 65th frame of a run restarts the numbering, and the rest are refused as too old. An accepted frame ends the run, and a duplicate of a frame in the window doesn't.
- A step back of less than about 128 never makes a run that long, and looks like old frames and duplicates. Nor may a longer one, if its frames are lost or reordered, or follow a stale frame that's up to 63 ahead of them. So a server that knows of a restart should make the stream, the viewers and the requester anew.
- Any other restart, or one stray number far ahead, can have 64 good frames refused, even a keyframe.
- A plan from before a stream's first frame needs no keyframe. After that, a start costs a request unless the first frame to arrive is a keyframe, even if it's merely reordered. So does a restart, unless the 65th frame of its run is one. A viewer's request after a start or a restart ends as any other does, so it can outlast the stream's wait.
- A restart that goes back too little to notice, and a viewer that's given the wrong stream, are the server's to avoid. Either can have frames forwarded without their needs.
- A lost frame stays needed until a keyframe replaces it or the viewer gives up on all that it holds up, even once the picture has moved on. So with a patience of 63 or more, an unrepaired loss that held up only one frame of a high layer still costs a keyframe.
- A loss that could be repaired still costs a keyframe if the frame that's waiting for it also needs one that has since left the window.
- A keyframe replaces the frames before it. Those not yet sent are dropped, and none is repaired. The exception is a frame that a wanted one after the keyframe is waiting for, or may be, since a missing frame from before the keyframe could need any that's older. It's dropped when that wait ends.
- A viewer that joins starts from the latest keyframe in the window, with the same exception. With no keyframe there, it needs a keyframe as soon as a frame that it wants reaches outside the window.
- A late keyframe doesn't end a request if a frame after it that the viewer wants has already been dropped, unless that was a straggler.
- A frame that needs one that has left the window is dropped, and costs a keyframe if the viewer wants it. The exception is a *straggler*: it's above layer 0, the viewer could already show a newer frame, and its last plan neither held this one nor listed it for repair. That drop asks for no keyframe, now or later. A frame that needs it is treated like any that needs a dropped frame.
- A viewer could already show a frame if it was usable at its last plan, and no loss that this call reports has spoiled it.
- When a missing frame is needed, so is the unbroken run of missing frames just before it, unless the viewer needs a keyframe anyway. If that run reaches the end of the window, the viewer needs a keyframe at once.
- A forwarded frame counts as received until the viewer reports it lost. It's resent if the viewer is waiting to show it, or one that needs it. Frames that need it are still forwarded meanwhile.
- A viewer waits to show a lost frame with no keyframe after it if it's of layer 0, or if it's timely and the viewer can show nothing newer. If it's still waiting when the frame or one that it needs leaves the window, it needs a keyframe.
- A server should report only frames that the viewer was sent. A report is ignored if its number, allowing for the wrap, is older than every frame that the stream has accepted since it began or last restarted.
- Any other loss that's reported after its frame has left the window costs a keyframe, unless the window has one that no later frame reaches behind. Every later frame that has also left the window is taken to need it, so whatever rests on those is no longer usable or forwarded, even if the loss was harmless.
- A dropped frame stays dropped, even if the viewer then moves up a layer. Apart from rule 7, wanted frames that are dropped because of it cost a keyframe only if one of them leaves the window, and one was among the newest 32 frames at the viewer's call before. After a jump of more than 32, that can be the same frame.
- A viewer's patience is 0 to 255 frames, and starts at 63. It applies from the plan of the call that sets it, outlasts a restart, and affects no other viewer.
- An overdue frame above layer 0 that hasn't been sent is dropped, even if it has only just arrived or could be shown. That drop asks for no keyframe, now or later. A later frame that needs it is treated like any that needs a dropped frame.
- Such a frame is kept if one that's still to be sent is waiting for it, directly or through others. That one must be timely or of layer 0, be in the viewer's layers, and have no keyframe after it. If it's waiting for a missing frame, all that are older than the missing one are kept too.
- A kept frame is treated like a timely one: it's forwarded once it can be, its needs are repaired, and a keyframe can replace it. It's dropped by the plan in which the wait ends, unless that plan forwards it. A frame counts as still to be sent at the start of the plan that drops it, so that plan can forward what it was waiting for.
- A viewer doesn't wait to show an overdue frame above layer 0 that was sent and isn't usable. It waits again if more patience makes that frame timely.
- What only such frames needed isn't repaired or resent, and leaves the window without a keyframe. But a frame that was needed at the viewer's last call costs one if it has left by the next, whatever the patience.
- Rule 12 goes by frames that have arrived, since a missing one's layer is unknown. Repairs and resends go on, and the request ends as any other does, so neither a repair nor more patience ends it.
- A loss that's reported after its frame has left the window is treated the same at any patience, since its layer is forgotten.
- A Requester's retry time goes by a frame's number alone. So if a restart reuses a number that was just requested, the new request waits for that one's retry.
- A Requester has a limit of 1 to 255 tries, or none, from when it's made. A refused setting, if passed on, means no limit. Each request for a frame is a try. One that the retry time holds back isn't, and nor is a request for a keyframe.
- All of a stream's viewers share a frame's count, and nothing brings its tries back. Plans go on listing a frame that has run out, and it's handled as usual if it comes.
- A Requester also asks for a keyframe if a plan leaves its viewer holding a frame newer than any usable one, and every frame that the plan lists for repair has used all its tries, the last at least the retry time ago. That doesn't make the plan itself need one. All requests for a keyframe share one retry time, so such a request can be the one that a later plan's has to wait for.
- A frame that reuses a number, a lap later or after a noticed restart, has its own tries.
- A Requester may be given plans in any order. With a limit, an old plan's frame isn't requested once a later frame has been whose number is a multiple of 64 away. It has left the window by then and its count is forgotten, so it counts as having run out.
