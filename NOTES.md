# Notes

## Rules that always hold
README.md gives the figures for other patterns, and the limits of these rules, which the owner has
accepted.

1. With no old markings, the last dash of the day is as exactly placed as the first.
2. Paint and beads land on the old dashes, and worn-away dashes are put back. That holds from two
   wheel pulses in 128 ms above the minimum speed, where the guns open, to the top speed. The
   exceptions are where a hold trims dashes or holds them back, and before the place asked for the
   first. On 10 ft / 30 ft, it means these:
   - Once a line of whole dashes is found, with none missing, no patch and every gap within 2 ft of
     the pattern's, every dash is painted on.
   - Once five dashes in a row of an even line have passed the sensor, up to 8 that are worn away or
     hidden are put back within 6 in, and the next is painted on. The line's cycle may be 2 ft from
     the pattern's, and its dashes a foot short at the far end.
   - One bright patch never throws the line off its rhythm, however early in the job it comes. After
     those five dashes, it moves only the dash nearest to it. When the sensor is too close for the
     speed to tell an uneven gap from a patch, this rule wins.
3. Neither gun is told to spray while the truck's measured speed is below the minimum.
4. A pattern change never cuts or stretches a dash, and dashes never run together.
5. The totals are what came out of the guns, bead margins included.
6. The driver's memory doesn't grow with the road. Even so, the hold switch is never refused. Past
   that memory, more may be held back, but never less.
7. At any steady speed, neither gun sprays through a gap, and going too fast never leaves a dash
   with paint and no beads. The limits for a coarse wheel or a very quick valve don't lower the top
   speed.
8. Leaving a dash out never moves another. Nor does trimming one or holding it back.
9. No paint or beads land in a held stretch, beyond the inch or two that any dash's end may be out,
   and nothing that the sensor sees there changes any command.
10. The beads run from a margin before each dash's paint to a margin after it, short of any held
    stretch. The paint gets no margin, and a dash that's left out or held back gets nothing.
11. A pattern whose gap is four bead margins or less is refused, and a refused request changes
    nothing.
12. No dash starts more than half a dash before the place asked for the first, unless a release
    begins a new line.

## Other rules
- A mark is a run of bright road, with holes of less than a third of a dash (and half a gap).
  A speck is only joined across a hole of up to three times its own length.
- A mark under a fifth of a dash long is ignored. So is one that's longer than a dash by more than
  the gate, which is half a dash or a quarter of a gap, whichever is less.
- Two marks a cycle apart, give or take the gate, take a new lock. Each has to be at least half a
  dash long, with no dash of the present rhythm between them. If the driver is sure of its own
  rhythm, the lock only moves that when both marks are out of place.
- A lock is taken once half a dash of the second mark is seen. So a long pale stretch can be that
  mark, and if the sensor isn't far enough ahead for the speed, that one new dash starts late.
- On an even line, a mark that's out of place moves only its own dash. The rhythm follows it if the
  next mark is out of place too. Until then, worn-away dashes are put back where they were due.
  Whatever is left of an old dash in its place clears the doubt. If the driver isn't sure of the
  line, a scrap that fits either way doesn't. A mark that's longer than a dash and fits either way
  never does.
- Four of the last five marks measure a line, if they're nearly whole dashes whose fronts are evenly
  spaced to within 25 mm. So a line whose fronts have all worn off alike, by up to a tenth of a
  dash, is taken to start there. A pattern change starts the count again.
- After four missing dashes of a measured line, and until it's measured again, a mark within 150 mm
  of a dash's place passes for that dash, and can move the rhythm by 50 mm.
- A dash keeps its pattern's length, and only the gaps give way. If an old dash's front has worn
  off by less than half the gate, the new one starts on what's left, and so runs past the old end.
  Where the line's cycle is shorter than the pattern's, so does a front that an uneven gap could
  have put there.
- After 9 missing dashes in a row the lock is dropped, unless the sensor finishes with a mark of the
  tenth before that's planned. The guns then carry on at the exact pattern. They don't stop where
  the old line does. On a measured line, a longer mark that covers a dash's place counts as that
  dash.
- Until it has locked onto a line that's out of phase, the driver paints in its own rhythm, so a
  dash or two can fall in that line's gaps. Starting with `:on_old_line` avoids that at the start.
- A dash that's too early for the place asked for keeps its place in the rhythm, and a pattern can
  change with it. It goes by its own pattern's length, and by its start before any hold trims it.
- A pattern change waits for the next dash that isn't planned yet. The gap before that dash is still
  the old pattern's.
- A pattern change drops the lock. Asking for the pattern in force only calls off a waiting change.
  While the guns wait for an old line, a change applies at once.
- Until a change takes effect, marks are judged by the old pattern, even those of the new line that
  the sensor is already crossing.
- A dash is planned when a valve has to open for it or for its whole bead margin, or when the sensor
  is well past it if that's sooner. So with short dashes, a change can wait for the few between the
  sensor and the guns.
- The speed is the average of the last 128 ms. So the guns close about 64 ms after a steadily
  braking truck falls below the minimum, and up to 128 ms after a dead stop, plus their delays.
- Below the minimum speed both guns close together, so the last of the paint may get no beads. The
  rhythm carries on, and at speed each gun sprays whatever is left of the dash that it's on.
  For the bead gun, that may be only a margin.
- A dash that's missed below the minimum speed wasn't left out, so the next one's gap is measured
  from it. If the top speed is under the minimum, a dash that's above the top speed still counts.
- A dash that's left out or held back stops counting toward the 16 unfinished dashes at once. So
  where those would have held up the planning of a later dash, it's planned on time instead.
- If an empty held stretch parts a dash exactly in half, the first half is painted.
- A dash that has passed gets nothing if a hold begins before its start, which takes a sensor that's
  too close for the speed. Neither that nor a stub that's too short counts as left out.
- The gap after a dash that a hold cut short is measured from the cut, or from the start of a stub
  that was dropped.
- An old dash whose front is held counts as one whose front has worn off. So if that's by less than
  half the gate, a locked driver starts a whole dash at the release, and runs past the old end.
- At a release afresh, the half gap is that of the new line's pattern.
- A release that begins a new line first plans the old rhythm's dashes that start before the
  stretch. So a change that's still waiting applies to them too. If 16 dashes are already
  unfinished, they're held back instead.
- A bead margin ends at the first held stretch that it meets, even an empty one, and doesn't go on
  past it. The dash is judged when a valve has to open for what's left, but the bead valve's gap
  still counts as two whole margins shorter.
- A margin has no say in whether a dash is trimmed or held back, or a stub is too short.
- If a pattern is too fine for the rig and its gap is too short for the margin too, the refusal is
  about the gap.
- Paint and bead totals are each valve's flow times how long it sprayed, allowing for its delays.
- The truck doesn't reverse, so every wheel pulse counts as forward.
- There are no solid lines, so a pattern needs a gap.
