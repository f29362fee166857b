# Notes
## Rules that must always hold
1. A converted take has as many frames as the original.
2. The joints that remain are in their original order, and only those that I named are gone.
3. Each joint and End Site is within the tolerance, 0.1 mm, of where it was: in every frame and
   both kinds of player, or in the rest pose if the take has no frames. Nothing is mirrored.
4. No joint spins between frames: of the angles that give the same pose, the ones nearest the
   previous frame's are written, even near gimbal lock, where they can swing.
5. A take with malformed frames is refused, and I'm told where each one is.
6. No file, however damaged, crashes the exporter.
7. Writing a nearly right angle as a right angle is never why a take is refused.
8. Every delivered joint that swings is listed, and no other.
9. Listing swings never changes the text or refuses a take.
10. Each joint gets an order from its own list, even if that has just one. No other on that list
    would swing in fewer frames, and no earlier one in as few.
11. If I ask for one order, no time is spent on choosing.
12. When I ask for N decimals, no delivered offset, position or angle has more than N.
13. If I don't ask, no time is spent on rounding to fewer.
14. A take that has at most N decimals, converted with `keep` in its own unit, is never refused for
    rounding to N. The one exception is that rule 4 comes first: joints don't spin, even if that
    takes a rounded angle past a billion degrees and gets the take refused.

## Other rules
These are the ones that neither SPEC.md nor README.md gives.

Reading
- A frame is one line, which may end with LF, CR LF or CR.
- A take whose number of rows isn't its `Frames:` has that reported first, and then its bad rows. A
  fault in the header is reported alone.
- Frames, lines and columns count from 1. Columns count bytes.
- A message shows up to 120 bytes of a joint's name, or 40 of a quoted word, with `?` for each
  control code. A label, and so the small caller's report, shows a name in the same way.
- A number more than a billion from zero is refused, whether it's read or would be written. Beyond
  that, a float has too few decimals to keep a joint in place.
- Keywords and channel names may be in either case. A byte order mark is dropped.
- A joint's name runs to the end of its line if the next line that isn't blank begins with `{`,
  after any indentation. Otherwise it stops at a `{`. It may have spaces, and its bytes are kept
  whatever their encoding.
- That holds where styles of brace are mixed. In `JOINT a { OFFSET 0 0 0 End Site`, with a `{`
  beginning the next line, all that follows `JOINT` is the name, so the file is a bad header.
- A line that has a whole joint and then begins another node, as `JOINT a { OFFSET 0 0 0 } JOINT b`
  does, is never one name, since that would lose a joint. Its names stop at a `{`.
- There may be several roots. A joint may have any of the six channels in any order, but none twice.
- The frame time may be 0, but not negative. It has to be on the line of `Frame Time:`, with nothing
  after it.

Converting
- A joint's position channels are written as X, Y and Z. A joint with one or two rotation channels
  gets all three, and one with none gets none.
- The nearest angles are those with the smallest sum of the squares of the three changes. They may
  go past 180 or 360 degrees, so that a joint that keeps turning never jumps back.
- The first frame's angles are those nearest its own original angles about the same axes.
- In gimbal lock, the first and the last angles share their change equally.
- If a take is refused both with the margin and without it, the problem without it is reported.
- If a joint's angles would pass a billion degrees, the first frame in which one does is reported.
- Only a take with no frames is measured in its rest pose.
- A refusal for drift names the first node, in the tree's order, that either kind of player moves
  too far, in the first frame that has one.
- Unless I ask for fewer decimals, lengths are rounded to about a nanometre. Numbers are written
  with no exponent, no trailing zeros and no `-0`, lines end with LF, and the tree is indented by up
  to 64 tabs.

Fewer decimals
- A setting outside 0 to 6 is a `std::logic_error`. The small caller exits with 2 unless each
  `--decimals` has one such digit after it, and the last one wins.
- A number is rounded from the digits that would be written without the setting. That includes the
  offset of an End Site that a removal adds.
- Rule 7 is only about the margin. Rounding treats a nearly right angle like any other number.
- A pose in gimbal lock is kept by rounding the first angle and having the last make up for it,
  before rule 4 applies. That only matters where both are exact halves.

Choosing orders
- Repeats in a list are harmless. A list for a joint that's removed, or has no rotation channels,
  does nothing.
- If the text and the removals are sound, the first name that no joint in the source has is refused
  as an unknown joint. That comes before a number that would be too large, and before drift.
- An empty list or an unknown entry is a `std::logic_error`, and the small caller exits with 2, even
  if no joint would use that list.
- A joint that rotates gets one order for the whole take. The size of its steps never breaks a tie.
- If every order on a joint's list would pass a billion degrees, the take is refused with the first
  one's problem.
- Every joint chooses again if the take is converted without the margin. Drift plays no other part
  in the choice.
- A joint's first order is the first on its list once `keep` and `any` are spelled out.

Removing
- Names have to match exactly, and every joint with that name goes. A name that no joint has is
  refused, since it's probably misspelled.
- A root can't be removed, and nor can the last joints that have channels, if the take has frames.
- An End Site that's placed by a child's position in the first frame has 0 for any channel that the
  child lacks. In a take with no frames, it stays at the child's offset.

Swings
- A turn is from 0 to 180 degrees. The first frame never swings, and a swing counts even if the
  source had it too.
- A step that's within a billionth of a degree of five times the turn is a tie, and isn't a swing.
- Joints that share a name have an entry each. The small caller shows the step with one decimal.
