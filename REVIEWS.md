# Reviews

## 2027-01-09, at aa0cc2d
Tried through a separate package that imports this one, on the simulated truck. Cases use README's
rig, 10 ft / 30 ft, a first dash asked for at 100 ft and 5,400 mm/s, unless they say otherwise.
Distances are in feet.

### Bugs, worst first
**1. One patch throws a line that the driver is sure of, if its cycle is a few inches out.**
- Input: whole old dashes every 40 ft 3 in, at 100, 140.25, 180.5, 220.75 and 261. Those at 301.25,
  341.5 and 381.75 are worn away, and the line goes on at 422 and 462.25. One patch lies at 297–301.
- Right: only the dash at 301.25 moves. Without the patch, the four from there start at 301.0,
  341.1, 381.3 and 422.0. The first old dash is just where it was expected, so README.md calls the
  driver sure, and says that "from then on, a patch moves only the dash nearest to it". None of its
  three limits applies. See also rule 2 in NOTES.md.
- Got: 299.5, 339.4, 379.4 and 419.3. So four dashes are 1.8 to 2.7 ft early, and the last misses
  an old dash that's whole. `is_locked()` is true throughout.
- It also happens on an exact 40 ft line with the wheel calibrated 0.5% long (61,013 pulses to
  1,005 ft), with the same patch and the same three dashes gone. They start at 298.7, 338.3 and
  378.0, against 299.5, 339.3 and 379.2 without the patch.
- On lines 2 to 12 in out, I saw it at various places up to the 17th dash. On a 42 ft line it
  happened at each of the 4th to the 40th, where I stopped.

**2. On an even line whose gaps are 2 ft out, worn-away dashes are put back in the wrong place.**
- Input: whole old dashes every 42 ft from 100, with no patch. After 40 of them, the four at 1780,
  1822, 1864 and 1906 are worn away, and the line goes on at 1948 and 1990.
- Right: dashes at those six places, by rule 5. README.md names lines that are 2 ft out, and
  bridging up to 8 dashes. Neither it nor NOTES.md limits the cycle that's bridged, and a 41 ft 3 in
  line is bridged within an inch.
- Got: 1779.2, 1820.5, 1861.8, 1903.0, 1944.2 and 1987.5. The last two miss whole old dashes by 3.8
  and 2.5 ft, while `is_locked()` is true. With 8 gone, the worst is 7.5 ft. A 38 ft line errs the
  other way, and one of 41 ft 6 in by 3 in for each dash.

**3. Nothing is painted at the minimum speed, or up to 8% above it.**
- Input: speed up from rest to a steady 900, 950 or 975 mm/s, with `min_speed: 900`, as far as 232.
- Right: four dashes. Rule 5 says that paint and beads land "from the minimum speed to the top
  speed".
- Got: no paint, no beads and none counted as left out. At 976 mm/s all four are painted. With
  pulses 30 mm apart, nothing is painted at 1,170 mm/s. The only hint was "with two pulses to spare"
  in README's list of proofs, where I've now given the figure.

### Known gaps that could hurt, for the owner to decide
- **A margin stops at a held stretch** (the open question in NOTES.md). With a 6 in margin and a
  hold over 146–183, the beads end at 146.0 and start at 183.0, so a drifted valve leaves both ends
  dark.
- **Dashes that are missed below the minimum speed aren't counted.** At 800 mm/s as far as 390,
  eight get nothing, and `dashes_left_out` is 0.
- **A stop in a dash leaves a hole, and paint with no beads.** Braking from 2,000 mm/s at 101 and
  setting off again leaves 106.4–109.6 unpainted, and 105.5–106.4 without beads. A margin doesn't
  help.
- **The first dash on a found line can be late,** which only NOTES.md says. With `:on_old_line` it's
  1.4 ft late for 20 ft / 20 ft, and 3.2 ft late for 10 ft / 30 ft with a 7 ft margin. For
  30 ft / 10 ft it's 6.4 ft late and the next is 1.4 ft late too, though NOTES.md says one dash.
- **A hold over an old dash's front moves the new one.** Locked, with a hold over 240–302, the old
  dash at 300–310 is painted at 302–312, and not trimmed to 302–310. Only NOTES.md says so.
- **The two parts of a patch that a hold cuts needn't be a cycle apart** to move the rhythm, as
  README.md has it. With a patch at 179.5–194, a hold over 184–188 and the old dashes at 220, 260
  and 300 worn away, those are put back 1.5 to 1.9 ft late. The owner has accepted cut patches.
- **The guns don't stop where the old line does.** After three old dashes, a driver made with
  `:on_old_line` was still painting 670 ft past the last.

### Tried, with nothing else found
- README's example, the demo and the bench.
- 20,000 drawn jobs at a steady speed, with drawn valves, margins, worn lines, changes of pattern,
  holds and all three releases, many at README's least sensor lead. To within 2 in, no paint lacked
  beads, no beads strayed and nothing landed in a held stretch. The paint and bead totals were
  exact.
- 20,000 drawn jobs with extreme lengths, delays and calls, with no panic.
- 30,000 drawn jobs each, over 17 patterns with exact cycles: finding a line from any phase, one
  patch on a sure line, one patch at the very start, and holds on an old line. Where the dash is
  twice the gap, the third old dash can be missed too, and sometimes the fourth. Also 30,000 with a
  patch beside a hold, on three patterns.
- Worn lines of 600 dashes, in 7 patterns with the sensor 6 to 30 ft ahead. As many dashes were
  painted or counted as left out as the old line had.
