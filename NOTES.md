# Notes
## Open questions
- **Is the nearest choice of angles enough near gimbal lock?** The spec asks for it, and for no
  spin, and there the two can disagree. Today the nearest wins, with no warning. The poses are
  right, but a client who edits or filters one curve will see it swing.
  - A ZXY joint that's still at Y = 90, with 0.01 degrees of noise, is delivered in XYZ with X and Z
    moving up to 90 degrees a frame, in ways that cancel. They can wind through several turns in ten
    seconds. The library could warn or refuse, so that another order is chosen.
  - Even with no change of order, ZXY rows that go smoothly from `0 90 0` to `120 90 0` and then
    `120 89 0` end as `60 90 60` and `120 89 0`. Keeping the source's angles would avoid that jump,
    but they aren't the nearest.
- **Do any of your files mix the two styles of brace on one line?** In
  `JOINT a { OFFSET 0 0 0 End Site`, with a `{` beginning the next line, all that follows `JOINT` is
  the name. Such a file is refused, unless the line's braces balance and it has no channels, as in
  `JOINT a { OFFSET 0 0 0 } JOINT b`, which is read as one joint. A name could stop at a `{` that's
  followed by `OFFSET`, but then no name could have that in it.

## Rules that must always hold
1. A converted take has as many frames as the original.
2. The joints that remain are in their original order, and only those that I named are gone.
3. In every frame, each joint is within the tolerance, 0.1 mm, of where it was. Nothing is mirrored.
4. No joint spins between frames: of the angles that give the same pose, the ones nearest the
   previous frame's are written.
5. A take with malformed frames is refused, and I'm told where each one is.
6. No file, however damaged, crashes the exporter.

## Other rules
Reading
- A frame is one line, which may end with LF, CR LF or CR. A last row needs no line ending.
- Blank lines are skipped, so a wiped row shows only as a wrong count, and later frames are numbered
  one too low.
- The work on a take has no limit, so every malformed row costs memory.
- A take whose number of rows isn't its `Frames:` is refused, and its bad rows are listed too.
- A fault in the header is reported alone, and a malformed frame once, at its first fault.
- Frames, lines and columns count from 1. Columns count bytes.
- A message shows up to 120 bytes of a joint's name, or 40 of a quoted word, with `?` for each
  control code.
- A number more than a billion from zero is refused, whether it's read or would be written. Beyond
  that, a float has too few decimals to keep a joint in place.
- Keywords and channel names may be in either case. A byte order mark is dropped.
- A joint's name runs to the end of its line if the next line that isn't blank begins with `{`, after
  any indentation. Otherwise it stops at a `{`. It may have spaces, and its bytes are kept whatever
  their encoding.
- There may be several roots. A joint may have any of the six channels in any order, but none twice.
- A joint is moved by its position channels before it's rotated, wherever they're listed.
- The frame time may be 0, but not negative. Its value never changes. It has to be on the line of
  `Frame Time:`, with nothing after it.

Converting
- A joint's position channels are written first, as X, Y and Z. A joint with one or two rotation
  channels gets all three, and one with none gets none.
- Angles may go past 180 or 360 degrees, so that a joint that keeps turning never jumps back.
- The first frame's angles are those nearest its own original angles about the same axes.
- A middle angle within 0.0002 degrees of a right angle is written as that right angle. The other
  two then share their change equally. If the take would then be refused, the whole take is
  converted without that margin, and only a problem that's still there is reported.
- If a joint's angles would pass a billion degrees, the first frame in which one does is reported.
- Angles are rounded to six decimals, and lengths to about a nanometre. Numbers are written with no
  exponent and no trailing zeros, lines end with LF, and the tree is indented by up to 64 tabs.

Removing
- "End joints" means both joints, which are removed by name, and End Sites, which go all at once.
- Names have to match exactly, and every joint with that name goes. A name that no joint has is
  refused, since it's probably misspelled.
- A root can't be removed, and nor can the last joints that have channels, if the take has frames.
- A joint that loses all that was below it gets an End Site at its first child's offset, unless End
  Sites are being left out. If that offset is all zeros and the take has frames, the End Site is at
  the child's position in the first frame, with 0 for any channel that it lacks.
