# Reviews

## 2027-01-07

I read the spec, the code and the claims, and asked what each claim permits. I tried each gap that README.md and NOTES.md name, the edges of the window, late keyframes and reports, skipped updates and restarts, and ran the README's example from another project. After the fixes, four minutes of random runs found nothing more.

### Bugs, all fixed
The plain version in the tests shared every one. Frame 0 is a keyframe, and a frame needs the one before it unless it says otherwise.

| Input | The right answer | What it did |
|-|-|-|
| 0 to 70 are sent, and 6 is reported lost. Then come keyframe 71, and 72, which needs 70. | 7 to 70 aren't usable, and 72 costs a keyframe. | It called them all usable, forwarded 72, and never asked again. |
| 1 is missing and keyframe 60 is late. 61 needs 59. At 65 a keyframe is requested, and then 60 arrives. | The request stands, since 61 to 65 are still lost. | It stopped asking until frame 130. |
| A viewer joins, or catches up, after 0 to 2, keyframe 3, and 4, which needs 1. | It gets 0, 1, 3 and 4 (rule 4). | It got only 3, and all that needed 4 was dropped. |
| 2 is held for the missing 1, and kept past keyframe 3 because 5 needs it. Then 5 is dropped. | 2 is dropped too (rule 5). | It kept asking for 1, and then for a needless keyframe. |
| A stream's first arrivals are 5 and then 0. | 1 to 4 are repaired at once (NOTES.md). | It asked for only 4. |

### Gaps that the owner has since decided
NOTES.md has each as a rule or a limit.

| What the review found | The decision |
|-|-|
| A sender that restarts up to 127 numbers back isn't noticed. Its keyframe is refused, and the frames after it are forwarded as if they followed the old ones. | It's the server's to avoid. |
| A viewer that's given the wrong stream gets frames without their needs. | It's the server's to avoid. |
| A frame that needed a dropped one waited 64 frames for its keyframe, even in the base layer. | The base layer asks at once (rule 7). |
| A noticed restart could freeze the picture for 128 frames. | It asks as soon as it's noticed (rule 8). |
| 65 stale frames in a row passed for a restart, even if they were copies of one. | Only rising numbers count (rule 9). |
| Three keyframes aren't strictly needed: for a lost high-layer frame that the picture has passed, for a repairable loss whose dependent also needs a frame that has since left the window, and for a single frame that was dropped after a move up, if it leaves the window in a jump of more than 32. | They stay. |

Two named gaps seem harmless. A request for a restarted number waits one retry. A viewer that isn't called while the numbers move by 2^32 takes old frames for new ones, but that needs at least 131,072 frames without a call.

### What the claims still permit
Only tests would catch code that:
- drops any frame before a keyframe, or holds one and repairs its needs for no purpose.
- ends a request at a keyframe that's too late, or asks for a keyframe in every plan.
- leaves a lost frame's dependents in `usable()`, or never resends anything.

## 2027-01-08

**I found no bug.** I read the code and the claims, looking hardest at patience and the limit on tries, which are new since the last review. From another project I ran the README's example, and tried the edges of the window, the wrap, the layers and the retry time, old plans, restarts and the gaps below.

I also played 6,680 random calls of 400 frames, with three viewers, six patterns of dependencies, losses, copies, late reports, joins, and changes of layer and patience. A separate checker judged what was forwarded, resent, called usable and requested. A third of the calls only reordered and repeated frames, so each viewer had to get its layers in full with no keyframe. None failed.

### Gaps for the owner to decide
README.md or NOTES.md allows each, but they could hurt a user. The worst are first. Frame 0 is a keyframe, and a frame needs the one before it unless it says otherwise. In *three layers*, each multiple of 4 is in layer 0 and reaches 4 back, the other even frames are in layer 1 and reach 2 back, and the odd ones are in layer 2. The viewer takes every layer.

| Input | What it does |
|-|-|
| The limit is 5, and the retry time 200 ms. 0 and 2 arrive, and then the picture is still, with an update every 100 ms. | It asks for 1 five times in 800 ms. For the rest of an hour it asks for nothing, not even a keyframe, at a patience of 0, 16 or 63. So a second's outage can leave a shared screen out of date until more frames come. |
| The limit is 5. 0 to 64, 66 and 65 arrive. A minute later the sender restarts, and the server makes a new stream and viewer but keeps its requester. 0 and 2 to 69 arrive. | It never asks for 1, and needs a keyframe at 65. With no limit, or a new requester, it asks at once. After a five-minute call, only 54 of the next one's 200 losses were requested. **NOTES.md's advice leads here,** since it says to "make a new stream and new viewers". README.md rightly says all three. |
| Three layers, and a patience of 16. 2, 14, 26 and every twelfth frame after them are never repaired. | Each loss keeps the earlier ones waiting, so it needs a keyframe at 66, just as with the default patience. Losses 20 apart cost none. |
| Three layers, and a patience of 16. 0 to 64 arrive without 1 and 62, and then 1. | It needs a keyframe, although no frame needs 1, since the missing 62 might. With 62 there, it needs none. |
| Three layers, and a patience of 16. 0 to 65 are sent, and 1 is reported lost. | It needs a keyframe, although no frame needs 1. The same report a frame earlier costs nothing. |
| Three layers. 0 to 60 arrive without 58, and a viewer joins with a patience of 16. | It's sent 59 frames at once, including every overdue one. With 58 there, it's sent 28. |
| Each multiple of 32 is in layer 0 and reaches 32 back. The rest are in layer 1, and need the last of those. The patience is 16, and 32 never arrives. | The picture freezes at 31, but it needs no keyframe until 81, when 64 is overdue. The missing 32 doesn't count, since its layer is unknown. |
| A setting of 0 or 256 is passed straight on, as `Requester.new(200ms, MaxTries.of(n))`. | That compiles and means no limit, since a refused number and no limit are both `none`. |

The gap about an old plan seems harmless, since the frame that it doesn't request has left the window. The benchmark took 9 to 12 ns an update with 10 to 1,000 viewers, where README.md says 5 to 8, but that was one run on one machine.

## 2027-01-08, second review

**I found no bug.** I read the code and the viewer's claims, and looked where the last review hadn't: recovery from outages, other shapes of stream, and odd reports. From another project I ran these, and none failed:
- Every stream of five frames in two layers, in every order, for a viewer of each layer with a patience of 0, 1 and 63. That's 23.6 million runs, in which a separate checker judged what was forwarded, held and requested.
- 8,000 calls with a sender that answers, outages of up to 150 frames, reordering by up to 40, 9,663 jumps in numbering, and changes of layer and patience. The eight shapes included spatial layers, independent layers and references up to 63 back. Within 105 frames of the trouble's end, a decoder could show everything again, and the keyframes had stopped.
- In the same calls, a twin of each viewer, whose higher layers were renumbered up to 255 and which got a redundant call after every plan. No decision differed. Keeping data at `number % 64` always gave the right number.

### Gaps for the owner to decide
README.md or NOTES.md allows each, and the worst are first. The frames and *three layers* are as in the last review. The viewer takes every layer and has the default patience unless it says otherwise.

| Input | What it does |
|-|-|
| Three layers, and a viewer of layer 0. 0 to 80 arrive, and then it reports 1 lost, which it was never sent. | It needs a keyframe, and drops 84 and every later frame until one comes, although it could show them. A viewer that reports gaps in the numbers late can so freeze its own picture, and cost everyone a keyframe. Reporting 60,000, which the stream never had, does the same to a plain chain. |
| Three layers, and a viewer of layer 0. 0 to 7 arrive without 4, and then the picture is still. | In 1,000 updates it asks for nothing, although 5 and 6 need 4, so it stays out of date until more frames come. If only 1 to 3 arrive, it has no picture at all and asks for nothing. |
| 0 to 1,000 arrive, and the sender restarts with keyframe 0 without the server knowing. | It refuses 0 to 63 and asks for nothing, however long they take. It needs another keyframe at 64. **NOTES.md says that "a restart at a keyframe costs no other",** but that's true only if the keyframe is the 65th frame, and not the sender's first. |
| After a restart the server makes everything anew, as README.md says. 0 to 2 arrive, then a late 5,000 from the old numbering, and then 3 onward, with a keyframe at 7. | It needs a keyframe from 5,000 on, but refuses 3 to 66, including that keyframe. |
| 0 is in layer 1 and needs nothing, and 1 is the keyframe. Each later frame needs the one 2 back, and is in that one's layer. 1 arrives just before 0. | It drops 0 and all of layer 1, and needs no keyframe until 66. In the other order it forwards everything. |
| A stream's first frames are 100 onward, and the sender repairs nothing. | It asks only for 99, and has no picture and needs no keyframe until 163. With a patience of 16, that's 117. |
| 0 to 5 are sent. Two reports cross, so 5 is reported received and then lost. The viewer doesn't acknowledge the second copy. | It resends 5. At 68 it needs a keyframe and starts dropping every frame, although the viewer has missed none. |
| Each multiple of 32 is in layer 0 and reaches 32 back. The rest are a chain of their own in layer 1. 32 is reported lost at 34. | It never resends 32, since the picture has moved on. When 64 needs it, it's too late, so 64 is dropped and costs a keyframe. |
