# Notes
## Open questions
- **Should a take with malformed frames still be converted?** Today it isn't: the caller gets the
  place of every malformed frame, and no text. Dropping such a frame would change the frame count,
  and filling it in would deliver motion that nobody performed.
- **What is an "end joint"?** It could be a joint with no joints below it, such as a toe, or BVH's
  `End Site` marker. Both can be removed: joints by name, and End Sites all at once.
- **What is the tolerance?** The spec gives none, so it's 0.1 mm, which is about the accuracy of an
  optical stage.

## Rules that must always hold
1. A converted take has as many frames as the original.
2. The joints that remain are in their original order, and only those that I named are gone.
3. In every frame, each joint is within 0.1 mm of where it was. Nothing is mirrored.
4. No joint spins between frames: of the angles that give the same pose, the ones nearest the
   previous frame's are written.
5. A malformed frame is never delivered, and I'm told where each one is.
6. No file, however damaged, crashes the exporter.
