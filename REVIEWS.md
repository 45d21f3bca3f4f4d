# Reviews

## 2027-01-07

I read the spec, the code and the claims, and asked what each claim permits. I tried each gap that README.md and NOTES.md name, the edges of the window, late keyframes and reports, skipped updates and restarts, and ran the README's example from another project. After the fixes, four minutes of random runs found nothing more.

### Bugs, all fixed
The plain version in the tests shared every one. Frame 0 is a keyframe, and a frame needs the one before it unless it says otherwise.

| Input | The right answer | What it did |
|-|-|-|
| 0 to 70 are sent, and 6 is reported lost. Then come keyframe 71, and 72, which needs 70. | 7 to 70 aren't usable, and 72 costs a keyframe. | It called them all usable, forwarded 72, and never asked again. |
| 1 is missing and keyframe 60 is late. 61 needs 59. At 65 a keyframe is requested, and then 60 arrives. | The request stands, since 61 to 65 are still lost. | It stopped asking until frame 130. |
| A viewer joins, or catches up, after 0 to 2, keyframe 3, and 4, which needs 1. | It gets 0, 1, 3 and 4 (rule 4). | It got only 3, and all that needed 4 was dropped. |
| 2 is held for the missing 1, and kept past keyframe 3 because 5 needs it. Then 5 is dropped. | 2 is dropped too (rule 5). | It kept asking for 1, and then for a needless keyframe. |
| A stream's first arrivals are 5 and then 0. | 1 to 4 are repaired at once (NOTES.md). | It asked for only 4. |

### Gaps that the owner has since decided
NOTES.md has each as a rule or a limit.

| What the review found | The decision |
|-|-|
| A sender that restarts up to 127 numbers back isn't noticed. Its keyframe is refused, and the frames after it are forwarded as if they followed the old ones. | It's the server's to avoid. |
| A viewer that's given the wrong stream gets frames without their needs. | It's the server's to avoid. |
| A frame that needed a dropped one waited 64 frames for its keyframe, even in the base layer. | The base layer asks at once (rule 7). |
| A noticed restart could freeze the picture for 128 frames. | It asks as soon as it's noticed (rule 8). |
| 65 stale frames in a row passed for a restart, even if they were copies of one. | Only rising numbers count (rule 9). |
| Three keyframes aren't strictly needed: for a lost high-layer frame that the picture has passed, for a repairable loss whose dependent also needs a frame that has since left the window, and for a single frame that was dropped after a move up, if it leaves the window in a jump of more than 32. | They stay. |

Two named gaps seem harmless. A request for a restarted number waits one retry. A viewer that isn't called while the numbers move by 2^32 takes old frames for new ones, but that needs at least 131,072 frames without a call.

### What the claims still permit
Only tests would catch code that:
- drops any frame before a keyframe, or holds one and repairs its needs for no purpose.
- ends a request at a keyframe that's too late, or asks for a keyframe in every plan.
- leaves a lost frame's dependents in `usable()`, or never resends anything.
