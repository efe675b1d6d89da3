# Reviews

## 2027-01-09, second review, at 5e658b2
This looks where the review below didn't: lines whose gaps vary, faded lines that never make the
driver sure, a far first dash, and changes of speed. The code is the same, so bugs 1 to 3 below
still stand, and these are numbered on from them. Cases were run through a separate package on the
simulated truck, with README's rig, 10 ft / 30 ft, a first dash asked for at 100 ft, 5,400 mm/s and
a sensor that doesn't misread, unless they say otherwise. Each bug also shows with the truck's own
misreadings. Distances are in feet.

### Bugs, worst first
**4. Up to ten whole old dashes in a row are missed, where the gaps vary by up to 2 ft.**
- Input: whole old dashes at 100, 142, 182, 223 and 261, and then every 38 ft. There's no patch,
  none is worn away, and every gap is from 28 to 32 ft.
- Right: a dash on each, by rule 5 in NOTES.md. SPEC.md asks for unevenly spaced dashes, and
  README.md names lines whose gaps are all up to 2 ft out. A plain 38 ft line is painted exactly.
- Got: the ten from 261 to 603 start at 263.9, 301.9, 340.8, 379.5, 417.8, 455.7, 493.6, 531.4,
  568.9 and 606.3, which is 2.9 to 4.8 ft late. `is_locked()` is true throughout.
- It happens in the middle of a job too. Take whole dashes every 40 ft from 100 to 260, every 38 ft
  to 640, and then every 42 ft. Those at 682, 724, 766 and 808 are painted at 678.8, 719.5, 760.5
  and 799.7, so the last is 8.3 ft early.
- With cycles of 38.5, 38.5 and then 41.5 ft, three are 2.6 to 2.7 ft early.

**5. One small patch throws a line that has just been found, if its second dash lost its front.**
- Input: `:on_old_line`, and an exact 40 ft line from 100. The second dash is only 142–150, the one
  at 180 is worn away, and the rest are whole. One patch lies at 193–196, in a gap.
- Right: dashes at 180, 220, 260 and 300, as there are without the patch. See rule 2. README.md's
  one rule for a driver that's looking only lets a patch pass for a dash if it can hold a whole one
  and starts within 5 ft of its place. This one is 3 ft long, and starts 13 ft from it.
- Got: 180, 224.8, 263.8 and 302.6. So three whole old dashes are missed, with `is_locked()` true.
- With the second dash at 144–150, those at 180, 260 and 340 gone and the patch at 197–200, five
  are 7.9 to 12.9 ft late: 227.9, 269.2, 310.4, 351.7 and 392.9. Two of those miss whole old dashes
  altogether. Without the patch, all five are exact.

**6. On an even line whose dashes are a little worn, one patch moves several dashes, even far into
the job.**
- Input: an exact 40 ft line from 100, where each dash has lost its last 3 in. After 30 of them,
  those at 1300, 1340 and 1380 are worn away. One patch lies at 1296–1301.
- Right: at most the dash at 1300 moves, by rule 2. Without the patch, all are exact. No dash is
  whole, so README.md would call the driver still looking, though it has been locked and exact since
  140. But the patch is too short for the limit that it gives there.
- Got: 1298.0, 1337.7, 1377.5 and 1417.2. So four are 2 to 2.8 ft early, and the last misses an old
  dash that's there. Unlike bug 1, the cycle and the wheel are exact.
- A patch at 1307–1314 puts the two after it 2 ft late. If the old dashes are whole, it moves none.

**7. Painting starts long before the first dash that was asked for, if there's an old line.**
- Input: `:after(feet(500))`, and whole old dashes every 40 ft from 20.
- Right: nothing before 500, or before the old dash nearest to it. README.md says that the driver
  "starts that far ahead of the paint gun", and `:on_old_line` is the way to start at once.
- Got: eleven dashes from 60 to 470, and then the one at 500. Just two marks, at 30–40 and 70–80,
  start it too, and it then paints the bare road from 110 on.
- README.md adds that it "still locks onto any old line that it meets". If that's meant to override
  the start, this is only a gap in README.md.

### Known gaps that could hurt, for the owner to decide
- **A line with under half of each dash left is never found,** which only NOTES.md says. With the
  first 4.9 ft left of each of 30 dashes, `:on_old_line` paints nothing. A first dash asked for at
  120 paints a second line in all of its gaps. Nor is a line found if every other dash is gone.
- **A worn front moves its dash, even on a line that the driver is sure of,** which NOTES.md says.
  After four whole dashes, one that's left at 262.4–270 is painted at 262.4–272.4.
- **A flick of the hold switch can cost most of a long dash.** On 30 ft / 10 ft, a hold over
  190–190.5 leaves 190.5–210 unpainted, and nothing counts it.
- **A release afresh can lose its first dash, well under the top speed.** On 6 ft / 3 ft, whose top
  speed is 6,858 mm/s, a hold over 203–203.5 leaves out the dash at 204.5. It's counted.
- **A coarse wheel makes misreadings count for more.** With pulses 100 mm apart and the truck's own
  misreadings, dashes on an exact line were up to 1 ft out. README.md says a few inches.

### Tried, with nothing else found
- 8,000 drawn jobs whose speed kept changing between 1.2 and 11 m/s, with margins, holds, all three
  releases and changes of pattern. To within 2 in, no paint lacked beads, no beads strayed and no
  paint landed in a held stretch. The 2,685 with no margin sprayed and counted exactly what the
  driver did before margins were added, at 4e26595.
- 8,000 changes of pattern where the old line changes too, over 9 patterns with the sensor 6 to
  30 ft ahead. Three put the new pattern's first dash 5 in late, and the rest were within 4 in.
- 8,000 releases that begin a new line, at any phase of the old one.
- 15,000 lines over 7 patterns, with missing dashes, uneven gaps, or dashes up to 6 in too long or
  short. Besides bug 4, a driver that's sure can miss a dash that's both out of place and a few
  inches too long. On 3 ft / 9 ft, with gaps up to 6 in out, that reached 1.5 ft.
- 4,000 flaked lines with one patch, after three whole dashes. It never moved a second dash by 6 in.
- 600 exact lines each with six stops, 20 m/s, valves of 250 to 400 ms, a bead gun 40 ft behind, and
  pulses 0.1 mm apart.

## 2027-01-09, at aa0cc2d
Tried through a separate package that imports this one, on the simulated truck. Cases use README's
rig, 10 ft / 30 ft, a first dash asked for at 100 ft and 5,400 mm/s, unless they say otherwise.
Distances are in feet.

### Bugs, worst first
**1. One patch throws a line that the driver is sure of, if its cycle is a few inches out.**
- Input: whole old dashes every 40 ft 3 in, at 100, 140.25, 180.5, 220.75 and 261. Those at 301.25,
  341.5 and 381.75 are worn away, and the line goes on at 422 and 462.25. One patch lies at 297–301.
- Right: only the dash at 301.25 moves. Without the patch, the four from there start at 301.0,
  341.1, 381.3 and 422.0. The first old dash is just where it was expected, so README.md calls the
  driver sure, and says that "from then on, a patch moves only the dash nearest to it". None of its
  three limits applies. See also rule 2 in NOTES.md.
- Got: 299.5, 339.4, 379.4 and 419.3. So four dashes are 1.8 to 2.7 ft early, and the last misses
  an old dash that's whole. `is_locked()` is true throughout.
- It also happens on an exact 40 ft line with the wheel calibrated 0.5% long (61,013 pulses to
  1,005 ft), with the same patch and the same three dashes gone. They start at 298.7, 338.3 and
  378.0, against 299.5, 339.3 and 379.2 without the patch.
- On lines 2 to 12 in out, I saw it at various places up to the 17th dash. On a 42 ft line it
  happened at each of the 4th to the 40th, where I stopped.

**2. On an even line whose gaps are 2 ft out, worn-away dashes are put back in the wrong place.**
- Input: whole old dashes every 42 ft from 100, with no patch. After 40 of them, the four at 1780,
  1822, 1864 and 1906 are worn away, and the line goes on at 1948 and 1990.
- Right: dashes at those six places, by rule 5. README.md names lines that are 2 ft out, and
  bridging up to 8 dashes. Neither it nor NOTES.md limits the cycle that's bridged, and a 41 ft 3 in
  line is bridged within an inch.
- Got: 1779.2, 1820.5, 1861.8, 1903.0, 1944.2 and 1987.5. The last two miss whole old dashes by 3.8
  and 2.5 ft, while `is_locked()` is true. With 8 gone, the worst is 7.5 ft. A 38 ft line errs the
  other way, and one of 41 ft 6 in by 3 in for each dash.

**3. Nothing is painted at the minimum speed, or up to 8% above it.**
- Input: speed up from rest to a steady 900, 950 or 975 mm/s, with `min_speed: 900`, as far as 232.
- Right: four dashes. Rule 5 says that paint and beads land "from the minimum speed to the top
  speed".
- Got: no paint, no beads and none counted as left out. At 976 mm/s all four are painted. With
  pulses 30 mm apart, nothing is painted at 1,170 mm/s. The only hint was "with two pulses to spare"
  in README's list of proofs, where I've now given the figure.

### Known gaps that could hurt, for the owner to decide
- **A margin stops at a held stretch** (the open question in NOTES.md). With a 6 in margin and a
  hold over 146–183, the beads end at 146.0 and start at 183.0, so a drifted valve leaves both ends
  dark.
- **Dashes that are missed below the minimum speed aren't counted.** At 800 mm/s as far as 390,
  eight get nothing, and `dashes_left_out` is 0.
- **A stop in a dash leaves a hole, and paint with no beads.** Braking from 2,000 mm/s at 101 and
  setting off again leaves 106.4–109.6 unpainted, and 105.5–106.4 without beads. A margin doesn't
  help.
- **The first dash on a found line can be late,** which only NOTES.md says. With `:on_old_line` it's
  1.4 ft late for 20 ft / 20 ft, and 3.2 ft late for 10 ft / 30 ft with a 7 ft margin. For
  30 ft / 10 ft it's 6.4 ft late and the next is 1.4 ft late too, though NOTES.md says one dash.
- **A hold over an old dash's front moves the new one.** Locked, with a hold over 240–302, the old
  dash at 300–310 is painted at 302–312, and not trimmed to 302–310. Only NOTES.md says so.
- **The two parts of a patch that a hold cuts needn't be a cycle apart** to move the rhythm, as
  README.md has it. With a patch at 179.5–194, a hold over 184–188 and the old dashes at 220, 260
  and 300 worn away, those are put back 1.5 to 1.9 ft late. The owner has accepted cut patches.
- **The guns don't stop where the old line does.** After three old dashes, a driver made with
  `:on_old_line` was still painting 670 ft past the last.

### Tried, with nothing else found
- README's example, the demo and the bench.
- 20,000 drawn jobs at a steady speed, with drawn valves, margins, worn lines, changes of pattern,
  holds and all three releases, many at README's least sensor lead. To within 2 in, no paint lacked
  beads, no beads strayed and nothing landed in a held stretch. The paint and bead totals were
  exact.
- 20,000 drawn jobs with extreme lengths, delays and calls, with no panic.
- 30,000 drawn jobs each, over 17 patterns with exact cycles: finding a line from any phase, one
  patch on a sure line, one patch at the very start, and holds on an old line. Where the dash is
  twice the gap, the third old dash can be missed too, and sometimes the fourth. Also 30,000 with a
  patch beside a hold, on three patterns.
- Worn lines of 600 dashes, in 7 patterns with the sensor 6 to 30 ft ahead. As many dashes were
  painted or counted as left out as the old line had.
