# Reviews
## 2027-01-07, after "Let me ask for fewer decimals" (307294e)
One small bug, and four things for the owner to decide. I saw no joint delivered out of place in a
take with frames, no crash and no slow case.

Below, "the root" is this take, with the rows that are given, and `Frames:` set to match. The
commands are the small caller's arguments.
```
HIERARCHY
ROOT Hips
{
  OFFSET 0 0 0
  CHANNELS 3 Zrotation Xrotation Yrotation
  End Site
  {
    OFFSET 10 0 0
  }
}
MOTION
Frames: 1
Frame Time: 0.008333
0 0 0
```

### Bug: a joint that would move exactly 0.1 mm is sometimes refused
- **Input:** the root, with Hips at `OFFSET 0 90.01 0`, and `cm y cm y keep --decimals 1`. It's the
  same with `cm y m y keep --decimals 3`.
- **Right answer:** the take, with Hips at `0 90 0` (or `0 0.9 0` in metres). It moves exactly
  0.1 mm, which is within the tolerance, and README.md refuses a take only "if rounding would move a
  joint further". With `50.01` in place of `90.01`, it is delivered, with a drift of 0.100000 mm.
- **What it did:** exit 1, and `frame 1: Hips would move 0.100 mm, which is over 0.1`.

It's minor: the take's largest drift has to be just 0.1 mm, and one more decimal gets it delivered.

### For the owner to decide
Each follows NOTES.md, so I don't count it as a bug.
1. **Should a take with no frames be held to the tolerance?** samples/leg.bvh with `Frames: 0` and
   no rows, and `cm y m y keep --decimals 0`, is delivered with the knee and its End Site both at
   `0 0 0`. The leg has no length left, and the drift is given as 0. A client who's sent a bare
   skeleton gets no warning.
2. **Should a take that already has N decimals be refused at N?** In gimbal lock it can be. The root
   with its End Site at `100 0 0` and the rows `0 90 0` and `0.01 90 0`, with
   `cm y cm y keep --decimals 2`, is refused for 0.175 mm. Without the setting, the second row is
   `0.005 90 0.005`, and both halves round up. The source's own row has no drift, and is as near the
   previous frame's as two decimals allow.
3. **Should the calmest order win even if it gets the take refused?** The root with the rows
   `0 89 0` and `40 89 -40` is delivered with no drift by `cm y cm y keep --decimals 0`. With
   `keep,any`, it's refused for 0.624 mm. So a longer list can lose a take, and the message doesn't
   say why.
4. **May rounding change angles far from gimbal lock?** The root with the rows `0 89.996 0`,
   `60 89.996 -60`, `120 89.996 -120` and `120 45 -120` keeps those rows with `cm y cm y keep`. With
   `--decimals 2`, the last is `-60 135 60`. The pose is right and rule 4 asks for it, but the
   ticket asks for today's number, rounded, and nothing says that the curves differ.

NOTES.md's open question stands too: samples/leg.bvh in `xyz` is refused with 0 or 1 decimals.

README.md's "Limits", which the owner has settled, are as it says. The one that delivers a wrong
number without warning is the cut-off file: samples/leg.bvh, cut before its last digit, gives -4
for -45.

### What I tried
- 10,000 random takes against a player of my own, each with and without `--decimals`. They mixed
  units, up axes, orders, channels, roots and removals, with many angles at or near right angles. I
  compared places, twist, rounded digits, swings, chosen orders and refusals. Converting a result
  again changed nothing.
- Odd numbers and frame times, numbers at a billion, names in several encodings or like keywords,
  odd line endings, a take twice over, and good and bad values of `--decimals`.
- From C++: 400,000 damaged takes on eight threads, decimals out of range, and another rounding
  mode.
- Ten minutes of 61 joints, calm and wild, with `any` and `--decimals` (4 to 13 s, up to about
  600 MB), a chain of 200,000 joints (1 s), and three million malformed rows (3.5 s, 770 MB).

### What's called proved
README.md called it proved that a joint's rounded angles are those that it would have had without
the setting. The claims only start from the angles after the change of unit and up axis. In a
scratch copy I had that step round the source's angles too, and every claim was still proved.
README.md now says that this part is only tested.

## 2027-01-07, a second look at the same code (4a0872f)
One more small bug, and three more things for the owner to decide. I looked where the review above
didn't, and its findings still stand, since no code has changed. "The root" is as above.

### Bug: with fewer decimals, a joint can be delivered out of place for one kind of player
Some programs add a position channel to the joint's offset, and others put it in the offset's place.
cpp/reference.hpp says so, and `expect_same_poses` in cpp/motion_tests.cpp holds both to 0.1 mm.
- **Input:** the root, with Hips at `OFFSET 0 90.04 0`, `CHANNELS 3 Xposition Yposition Zposition`
  and the row `0 90.06 0`, and `cm y cm y keep --decimals 1`.
- **Right answer:** a refusal, by rule 3. In the second kind of player Hips moves 0.4 mm, as
  cpp/reference.hpp confirms. With `OFFSET 0 0 0`, which is the same take to that player, it is
  refused for 0.400 mm.
- **What it did:** exit 0, with `OFFSET 0 90 0`, the row `0 90.1 0` and a drift of 0.000000 mm.

It's rare. I made 200 bodies of 22 joints, each with six channels and with positions that aren't its
offset. In inches with three decimals, 96 were delivered, and one of those moved too far.

The opposite is common, though safe. Of 200 such bodies whose bones' positions repeat their offsets,
188 were refused, and 187 of those were within 0.1 mm in the second kind of player.

Neither README.md nor NOTES.md says which kind the tolerance is for. If the owner only means the
first, this is a rule that's missing from them.

### For the owner to decide
Each follows NOTES.md, so I don't count it as a bug.
1. **Should a slow flip count as a swing?** Give the root 81 rows, from `2 0 80` to `2 0 100` in
   steps of 0.25, which is a turn of 30 degrees a second at 120 frames a second. With
   `cm y cm y xyz,zxy`, it gets XYZ, and two of its curves run through 157 degrees in a turn of 20.
   No step is over 10 degrees, so nothing is listed, and the calm ZXY is passed over. With only
   every fourth row, it gets ZXY. So the higher the frame rate, the more flips go unreported.
2. **Should a removal leave a bone with no length, without a warning?** It still can, in two ways.
   - The first child is a helper at `OFFSET 0 0 0`, with only rotations. A hand has such a Base,
     with Index below it at `8 0 0`, and then Thumb at `2 0 2`. With all three removed, the hand's
     End Site is at `0 0 0`.
   - The offset is nearly zero. In samples/leg.bvh, give the knee `OFFSET 0 0.000001 0` and a
     `Yposition` of -40 in place of its rotation, and remove it. The End Site is at `0 0.000001 0`.
     With an offset of exactly zero, it's at `0 -40 0`.
3. **Should one long prop cost every joint its margin?** Give the root the rows `0 0 89.9999` and
   `0.0001 0 90`. With `cm y cm y xyz`, both are `0 90 0`. Add a second ZXY root that holds
   `0 0 89.99981`, with its End Site at `3100 0 0`, and Hips swings by 90 degrees. The swing is
   listed, but nothing points to the prop. It takes a bone of about 30 metres.

### What I tried, with nothing else found
- The ticket's "as it is today, and no slower". Without the setting, 5,000 random takes gave the
  same text, messages and exit codes as the code before the ticket (56741ac). A take of 20,000
  frames took the same time, within the noise.
- 8,000 random trees, each in a random layout, with a bad word in the header (checking its line and
  column), and with removals against a model of my own. Those with frames were also tried with a
  header line lost, doubled, swapped or joined to the next.
- Every byte at the start, middle and end of a name, terminal codes in labels, counts that overflow,
  and lengths between all units against exact fractions.
- From C++: failing each allocation of a call in turn (`std::bad_alloc`, and no leak), 300,000 calls
  and 2,000 threads without growth, floating-point traps, a 32 KB stack, text beside unreadable
  pages, and enums out of range. README.md's examples compile as C++17, 20 and 23, and run in a
  shared library.
- Lines and columns past 2^32 in a 4.3 GB text, a name and a number of 100 MB each (2 s at most),
  and 20,000 joints with a list of orders for each (3 s).

The issue left out the check of what README.md calls proved, so I didn't do it again.
