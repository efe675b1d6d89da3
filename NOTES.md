# Notes

## Rules that always hold
README.md gives the figures for other patterns, and the limits of these rules, which the owner has
accepted.

1. With no old markings, the last dash of the day is as exactly placed as the first.
2. Paint and beads land on the old dashes, and worn-away dashes are put back. That holds from two
   wheel pulses in 128 ms above the minimum speed, where the guns open, to the top speed. The
   exceptions are where a hold trims dashes or holds them back, and before the place asked for the
   first. On 10 ft / 30 ft, it means these:
   - Once a line of whole dashes is found, with none missing, no patch and every gap within 2 ft of
     the pattern's, every dash is painted on.
   - Once five dashes in a row of an even line have passed the sensor, up to 8 that are worn away or
     hidden are put back within 6 in, and the next is painted on. The line's cycle may be 2 ft from
     the pattern's, and its dashes a foot short at the far end.
   - One bright patch never throws the line off its rhythm, however early in the job it comes. After
     those five dashes, it moves only the dash nearest to it. When the sensor is too close for the
     speed to tell an uneven gap from a patch, this rule wins.
3. Neither gun is told to spray while the truck's measured speed is below the minimum.
4. A pattern change never cuts or stretches a dash, and dashes never run together.
5. The totals are what came out of the guns, bead margins included.
6. The driver's memory doesn't grow with the road. Even so, the hold switch is never refused. Past
   that memory, more may be held back, but never less.
7. At any steady speed, neither gun sprays through a gap, and going too fast never leaves a dash
   with paint and no beads. The limits for a coarse wheel or a very quick valve don't lower the top
   speed.
8. Leaving a dash out never moves another. Nor does trimming one or holding it back.
9. No paint or beads land in a held stretch, beyond the inch or two that any dash's end may be out,
   and nothing that the sensor sees there changes any command.
10. The beads run from a margin before each dash's paint to a margin after it, short of any held
    stretch. The paint gets no margin, and a dash that's left out or held back gets nothing.
11. A pattern whose gap is four bead margins or less is refused, and a refused request changes
    nothing.
12. No dash starts more than half a dash before the place asked for the first, unless a release
    begins a new line.

## Other rules
Neither SPEC.md nor README.md gives these.

### Marks and locks
- A speck is only joined to a mark across a hole of up to three times its own length.
- The two marks that take a new lock must be a cycle apart to within the gate, with no dash of the
  present rhythm between them. The second counts once half a dash of it is seen, so it can be a long
  pale stretch. If the driver is sure of its own rhythm, the lock only moves that when both marks
  are out of place.
- After one mark that's out of place, the rhythm follows it if the next mark is out of place too. If
  the driver isn't sure of the line, a scrap that fits either way doesn't clear the doubt. A mark
  that's longer than a dash and fits either way never does.
- The four marks that measure a line are among the last five, and are nearly whole dashes. Only
  their fronts count, so a line whose fronts have all worn off alike, by up to a tenth of a dash, is
  taken to start there. A pattern change starts the count again.
- The lock outlasts 9 missing dashes if the sensor finishes with a mark of the tenth before that's
  planned. On a measured line, a longer mark that covers a dash's place counts as that dash.

### Planning, and changes of pattern
- A dash is planned when the sensor is well past it, if no valve has had to open for it by then. So
  with short dashes, a change can wait for the few between the sensor and the guns.
- The gap before a new pattern's first dash is still the old pattern's. Until that dash is planned,
  marks are judged by the old pattern, even those of the new line that the sensor is crossing.
- A pattern change drops the lock. Asking for the pattern in force only calls off a waiting change.
  While the guns wait for an old line, a change applies at once.
- A pattern can change with a dash that's too early for the place asked for. Whether it's too early
  goes by its own pattern's length, and by its start before any hold trims it.
- A dash that's held back stops counting toward the 16 unfinished dashes at once.

### Speed
- The guns close about 64 ms after a steadily braking truck falls below the minimum, and up to
  128 ms after a dead stop, plus their delays.
- The gap after a dash that's missed below the minimum speed is measured from that dash. If the top
  speed is under the minimum, a dash that's above the top speed still counts as left out.
- The truck doesn't reverse, so every wheel pulse counts as forward.

### Holds and margins
- If an empty held stretch parts a dash exactly in half, the first half is painted.
- A dash that has passed gets nothing if a hold begins before its start, which takes a sensor that's
  too close for the speed. Neither that nor a stub that's too short counts as left out.
- The gap after a dash that a hold cut short is measured from the cut, or from the start of a stub
  that was dropped.
- At a release afresh, the half gap is that of the new line's pattern.
- A release that begins a new line first plans the old rhythm's dashes that start before the
  stretch. So a change that's still waiting applies to them too. If 16 dashes are already
  unfinished, they're held back instead.
- Where a hold shortens a bead margin, the dash is judged when a valve has to open for what's left.
  But the bead valve's gap still counts as two whole margins shorter.
- Whether a dash is trimmed or held back, or a stub is too short, goes by its paint alone.
- If a pattern is too fine for the rig and its gap is too short for the margin too, the refusal is
  about the gap.
