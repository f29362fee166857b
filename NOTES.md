# Notes
## Rules that must always hold
1. A converted take has as many frames as the original.
2. The joints that remain are in their original order, and only those that I named are gone.
3. Each joint and End Site is within the tolerance, 0.1 mm, of where it was: in every frame and
   both kinds of player, or in the rest pose if the take has no frames. Nothing is mirrored.
4. No joint spins between frames: of the angles that give the same pose, the ones nearest the
   previous frame's are written, even near gimbal lock, where they can swing.
5. A take with malformed frames is refused, and I'm told where each one is.
6. No file, however damaged, crashes the exporter.
7. Writing a nearly right angle as a right angle is never why a take is refused.
8. Every delivered joint that swings is listed, and no other.
9. Listing swings never changes the text or refuses a take.
10. Each joint gets an order from its own list. No other on that list would swing in fewer frames,
    and no earlier one in as few. Rules 3 and 4 hold with any mix of orders.
11. Asking for one order gives it to every joint, and no time is spent on choosing.
12. When I ask for N decimals, no delivered offset, position or angle has more than N.
13. If I don't ask, no time is spent on rounding to fewer.
14. A take that has at most N decimals, converted with `keep` in its own unit, is never refused for
    rounding to N. The one exception is that rule 4 comes first: joints don't spin, even if that
    takes a rounded angle past a billion degrees and gets the take refused.

## Other rules
Reading
- A frame is one line, which may end with LF, CR LF or CR. A last row needs no line ending.
- Blank lines are skipped, so a wiped row shows only as a wrong count, and later frames are numbered
  one too low.
- The work on a take has no limit, so every malformed row costs memory.
- A take whose number of rows isn't its `Frames:` is refused, and its bad rows are listed too.
- A fault in the header is reported alone, and a malformed frame once, at its first fault.
- Frames, lines and columns count from 1. Columns count bytes.
- A message shows up to 120 bytes of a joint's name, or 40 of a quoted word, with `?` for each
  control code.
- A number more than a billion from zero is refused, whether it's read or would be written. Beyond
  that, a float has too few decimals to keep a joint in place.
- Keywords and channel names may be in either case. A byte order mark is dropped.
- A joint's name runs to the end of its line if the next line that isn't blank begins with `{`,
  after any indentation. Otherwise it stops at a `{`. It may have spaces, and its bytes are kept
  whatever their encoding.
- That holds where styles of brace are mixed. In `JOINT a { OFFSET 0 0 0 End Site`, with a `{`
  beginning the next line, all that follows `JOINT` is the name, so the file is a bad header.
- A line that has a whole joint and then begins another node, as `JOINT a { OFFSET 0 0 0 } JOINT b`
  does, is never one name, since that would lose a joint. Its names stop at a `{`.
- There may be several roots. A joint may have any of the six channels in any order, but none twice.
- A joint is moved by its position channels before it's rotated, wherever they're listed.
- The frame time may be 0, but not negative. Its value never changes. It has to be on the line of
  `Frame Time:`, with nothing after it.

Converting
- A joint's position channels are written first, as X, Y and Z. A joint with one or two rotation
  channels gets all three, and one with none gets none.
- Angles may go past 180 or 360 degrees, so that a joint that keeps turning never jumps back.
- The first frame's angles are those nearest its own original angles about the same axes.
- A middle angle within 0.0002 degrees of a right angle is written as that right angle. The other
  two then share their change equally. If the take would then be refused, the whole take is
  converted without that margin, and only a problem that's still there is reported.
- If a joint's angles would pass a billion degrees, the first frame in which one does is reported.
- Unless I ask for fewer, angles are rounded to six decimals, and lengths to about a nanometre.
  Numbers are written with no exponent, no trailing zeros and no `-0`, lines end with LF, and the
  tree is indented by up to 64 tabs.

The tolerance
- A move of up to 0.100001 mm counts as within it. The drift is given as it's measured, so it can be
  that much too.
- Only a take with no frames is measured in its rest pose.
- A refusal names the first node, in the tree's order, that either kind of player moves too far, in
  the first frame that has one.

Fewer decimals
- The setting is a whole number from 0 to 6. Any other is a `std::logic_error`. The small caller
  exits with 2 unless each `--decimals` has one such digit after it, and the last one wins.
- It covers every offset, position and angle, and an End Site that a removal adds, but not the frame
  time. Each is the number that would be written without it, rounded from those digits to the
  nearest, with an exact half going away from zero. The next five points are the only exceptions.
- Rule 3: drift is measured on the rounded take, which is refused if it's beyond the tolerance,
  even if only one kind of player would see the move.
- Rule 4: if other angles with N decimals give the same pose as the rounded ones, and are nearer the
  previous frame's, they're written instead. That mostly happens where a middle angle rounds to a
  right angle, and it can leave later frames flipped, or whole turns away.
- Rule 7: if the rounded take would be refused, it's tried without the 0.0002 degree margin. The
  rule is about that margin: rounding treats a nearly right angle like any other number.
- Rules 8 and 10: swings are found in the rounded angles, so a joint can get another order.
- Rule 14: if a middle angle is already a right angle, and N decimals can hold the pose exactly,
  that pose is kept. The first angle is rounded and the last makes up for it, before rule 4 applies.
  That only matters where both are exact halves. Any other pose has each angle rounded alone.

Choosing orders
- A list of orders is best first, and repeats are harmless. An entry is one of the six orders, in
  the target's axes, or `keep`, or `any`, which is short for `xyz,xzy,yxz,yzx,zxy,zyx`.
- `keep` is the joint's order in the source, with each axis carried to where the new up axis puts
  it. After only one or two rotation channels come the target's remaining axes, alphabetically.
- A joint's own list replaces the general one for every joint with exactly that name, but not for
  those below. If a name is given twice, the last wins. Naming a joint that's removed, or has no
  rotation channels, does nothing.
- If the text and the removals are sound, the first name that no joint in the source has is refused
  as an unknown joint. That comes before a number that would be too large, and before drift.
- An empty list or an unknown entry is a `std::logic_error`, and the small caller exits with 2, even
  if no joint would use that list.
- A joint that rotates gets one order for the whole take. The size of its steps never breaks a tie.
- An order in which a joint's angles would pass a billion degrees is passed over. If all on its list
  would, the take is refused with the first one's problem.
- Swings are counted in the angles that would be written, so every joint chooses again if the take
  is converted without the margin. Drift plays no other part in the choice.
- A converted take lists each delivered joint that rotates, in the tree's order, with its name, its
  order, and whether that was the first on its list, once `keep` and `any` are spelled out.
- For each joint that didn't get its first, the small caller prints a line on standard error, after
  the drift and before any swings. It shows the name as a refusal would.

Removing
- "End joints" means both joints, which are removed by name, and End Sites, which go all at once.
- Names have to match exactly, and every joint with that name goes. A name that no joint has is
  refused, since it's probably misspelled.
- A root can't be removed, and nor can the last joints that have channels, if the take has frames.
- A joint that loses all that was below it gets an End Site at its first child's offset, unless End
  Sites are being left out. If that offset is all zeros and the take has frames, the End Site is at
  the child's position in the first frame, with 0 for any channel that it lacks.

Swings
- A joint's step in a frame is the largest change, up or down, of any of its three written angles
  since the previous frame. Its turn is the angle, from 0 to 180 degrees, of the single rotation
  between those two written poses, relative to its parent.
- It swings in a frame when its step is over 10 degrees, and also over five times its turn. The
  first frame never swings. A swing counts even if the source had it too.
- A step that's within a billionth of a degree of five times the turn is a tie, and isn't a swing.
- The list is in the tree's order, with one entry for each joint, even where two share a name. An
  entry has the name, the first frame that swings, how many do, and the largest step in those.
- The small caller prints each entry on standard error, after the line with the drift, and still
  exits with 0. It shows the name as a refusal would, and the step with one decimal.
