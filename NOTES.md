# Notes

## Open questions
- **Which link loses frames?** The spec doesn't say, so both do. A frame that never reached the server is requested from the sender, and one that never reached a viewer is resent by the server.
- **Is a frame still "needed" once the picture has moved on without it?** It's taken to be, until a keyframe replaces it. So an unrepaired loss that held up only one frame of a high layer still costs a keyframe.
- **May viewers share state?** It's assumed that they may. The masks and layers of the last 64 frames are kept once for each sender, and don't count toward a viewer's few words.

## Rules that must always hold
1. A viewer is never sent a frame unless it was first sent every frame that this one needs.
2. Wrapping frame numbers changes no decision.
3. When a frame that a viewer needs leaves the window unrepaired, a keyframe (a fresh complete frame) is requested.
4. A frame that a viewer wants and could show is forwarded at once, and only once. None above its layer is forwarded.
5. A loss is repaired only if it may be keeping a viewer from showing something.
6. A viewer costs a few words, and no frame causes an allocation.
