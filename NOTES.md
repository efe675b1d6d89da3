# Notes

## Open questions
- **How much does it take to move the rhythm?** The spec only rules out an isolated patch. Here it
  takes two marks, each at least half a dash long and one cycle apart, with no dash of the present
  rhythm between them.
- **Which dash boundary does a pattern change wait for?** Here, the start of the next dash that
  isn't planned yet. The gap before that dash is still the old pattern's.
- **Can the truck reverse?** Wheel pulses have no direction here, so every pulse counts as forward.
- **Are solid lines wanted?** The spec speaks only of dashes, so a pattern needs a gap.

## Rules that always hold
1. With no old markings, the last dash of the day is as exactly placed as the first.
2. One bright patch never throws the line off its rhythm.
3. Neither gun is told to spray while the truck is below the minimum speed.
4. A pattern change never cuts or stretches a dash, and dashes never run together.
5. Paint and beads land on the old dashes at any working speed, and worn-away dashes are put back.
6. The totals are what came out of the guns.
7. The driver's memory doesn't grow with the road.
