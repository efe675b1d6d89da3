# stripe
A driver for the paint and bead guns of a road striping truck, as a Stet package.

It watches faded dashes through a reflectance sensor ahead of the guns, and locks onto their rhythm
with a phase-locked loop over distance. It puts back dashes that have worn away, and opens each slow
valve early by its delay at the current speed, so that fresh paint and glass beads land on the old
line. It uses integers only, and remembers just the 16 latest dashes that it has planned, the 16
latest for the guns, 16 held stretches, five old marks, and 128 ms of wheel pulses.

```text
 90 ft  old |  === ==  ==                                                                     == = ====|
      paint |  ##########                              ##########                             #########|

180 ft  old |=                              = ==== ==           =======             = == = =           |
      paint |#                              ##########                              ##########         |
```
That's from demo/main.stet. The dash at 132 ft was gone, and the mark at 231 ft is only a patch.

    stet build demo/main.stet -o tmp/demo && tmp/demo

## Using it
Add the package to your project with `stet add PATH/TO/THIS/FOLDER county/stripe`. Lengths are in
micrometers (`feet`, `inches` and `millimeters` convert), times in milliseconds, and speeds in mm/s.

```stet
import county/stripe { Calibration, Driver, Pattern, Rig, Valve, feet, inches }
import county/stripe/road { Road, Wear }
import county/stripe/truck { Truck }

fn main() {
  rig = Rig {
    wheel: Calibration { pulses: 61_013, distance: feet(1000) },
    sensor_lead: feet(10),  // The sensor is ahead of the paint gun,
    bead_trail: inches(12),  // and the bead gun is behind it.
    paint: Valve { open_delay: 80, close_delay: 50, flow: 210_000 },  // microliters a second
    beads: Valve { open_delay: 120, close_delay: 90, flow: 150_000 },  // milligrams a second
    min_speed: 900,
    bright_from: 300,  // The lowest reflectance that counts as paint.
  }

  pattern = Pattern { dash: feet(10), gap: feet(30) }
  var driver = Driver(rig, pattern, :on_old_line)

  var old_road = Road.bare()
  old_road.add_line(pattern, feet(25), count: 132, Wear { unevenness: feet(1), missing: 10, flaked: 20 })
  var truck = Truck(rig, old_road)

  // On a real truck, this is the body of a 1 ms timer, which reads the sensors and sets the valves.
  while driver.position() < feet(5280) {
    reading = truck.advance(wanted_speed: 5400)
    commands = driver.tick(reading)
    truck.obey(commands)
  }

  Console.print("{driver.totals().paint_microliters / 1000} mL of paint")
}
```

| Call | What it does |
|-|-|
| `Driver(rig, pattern, first_dash)` | Makes a driver. With `:on_old_line` its guns wait for the old line's second dash. With `:after(length)` it starts that far ahead of the paint gun, or where an old line's rhythm has it. See "Where painting starts". |
| `tick(reading)` | Takes one millisecond's wheel pulses (up to 255) and reflectance, and returns the commands for both valves. |
| `request(pattern)` | Changes the pattern at the start of the next dash that isn't planned yet. |
| `hold()` | Turns the hold switch on, to stop the line across a junction or a driveway. |
| `release(resume)` | Turns it off, and goes on `:in_step`, `:on_old_line` or `:afresh`. |
| `is_held()`, `is_waiting()` | Say whether the switch is on, and whether the guns are waiting for an old line. |
| `totals()` | Returns the paint and beads that have left the guns, the length painted, and how many dashes were left out for too high a speed. |
| `rig.top_speed(pattern)` | Returns the highest speed at which that pattern is painted, or none if the valves have no delays. It needs no driver. |
| `is_locked()`, `pattern()`, `position()` | Say whether it's following an old line, in what pattern, and how far it has gone. |

`Driver` and `request` fail with `TooFine` if over 15 cycles would lie between the sensor and the
bead gun, and with `GapTooShort` if the gap is four bead margins or less. A refused request changes
nothing. A length must be under 2^32 micrometers (4.29 km), and a dash, a gap and a calibration
above 0. Making one that isn't is a panic, so check any that an operator types.

The sensor must see a fifth of a dash before a valve has to open for it or its bead margin, or that
dash is placed by prediction alone. The driver doesn't enforce that limit on the truck's speed.

## Where painting starts
With `:after(length)`, **no dash starts more than half a dash before that place.** An old line
that's found before then still gives the rhythm, even if it ends again, so the first dash can come
up to a cycle later. The dashes before that point get no paint or beads, and don't count as left
out. A release that begins a new line starts it as usual, even before that place.

## Following an old line
A pattern's *gate* is half a dash or a quarter of a gap, whichever is less. Its *play* is two fifths
of that. The two rules below are for any pattern whose gate is a foot or more, and a wheel whose
pulses are up to 5 mm apart. A dash is *painted on* if the new one starts within 50 mm of it.

| Dash / gap | Gate | Play | A tenth of a dash | Sight for an uneven line |
|-|-:|-:|-:|-:|
| 10 ft / 30 ft | 5 ft | 2 ft | 12 in | 8 ft 4 in |
| 15 ft / 25 ft | 6 ft 3 in | 2 ft 6 in | 18 in | 10 ft 4 in |
| 3 ft / 9 ft | 18 in | 7 in | 3.6 in | 2 ft 9 in |

**On a line of whole dashes,** with none missing and no patch, whose gaps are all within the play of
the pattern's, in any order, every dash is painted on once the line is found.

That takes a sensor with enough *sight*, which is how far it's past a dash's start when a valve has
to open for that dash or its margin. It needs four plays and 4 in, or two plays and a fifth of a
dash if that's more. On 10 ft / 30 ft, the rig above has that up to 6.3 m/s, or 5.5 with a 6 in
margin. With less, two long gaps after a run of short ones can cost a dash. The first of those could
be a patch, so the second dash goes in the old rhythm unless its edge is seen in time.

**On an even line** whose cycle is within the play of the pattern's, and whose dashes are whole or
up to a tenth short at the far end, once five in a row have passed the sensor, the line is
*measured*:
- Up to 8 in a row that are worn away or hidden are put back within 6 in of their places, and the
  next old dash is painted on.
- That still holds with one patch, except for the dash nearest to it. That one may move by a quarter
  of a dash, plus however far the line's cycle is from the pattern's.

The patch may come among the five, and may join one old dash. But if it joins two into one mark,
both are hidden, and they count toward the 8 and not the five. The limits for a worn front after a
patch, and for a patch that a hold cuts, apply here too. Misreadings can spoil one of the five edges
at no cost. If they spoil two, or one and the patch another, it takes more dashes to measure the
line. A patch that adds an inch to the front of the fifth can, very rarely, leave the end of a
second long hole just over 6 in out, if only one old dash parts it from the first.

## Choosing a bead margin
A bead valve that drifts leaves the ends of each dash with no beads, and so dark at night. Give the
rig a *bead margin*, as in `Rig { ..rig, bead_margin: inches(6) }`, and the beads start that far
before each dash's paint and end that far after it. It's zero unless it's given, and the rig above
has none. The paint and the length painted get no margin, but the bead total counts it.

**Take the most that the bead valve may open late or close early, multiply by your highest working
speed, and add an inch or two** for the driver's own error. At 5,400 mm/s, 20 ms is 108 mm, or about
4 in, so 6 in will do. Don't go wider than you need:
- Each dash takes two margins more of beads. For 6 in, that's a tenth more on a 10 ft dash.
- The bead valve's gap is two margins shorter, which can lower the top speed. See the table below.
- Every gap must be over four margins, so 6 in rules out a 2 ft gap.
- The bead valve opens a margin sooner. If that makes it the first to open, the dash is planned and
  judged then, when the sensor has seen less of the old one. Moving the bead gun back by the margin,
  or the sensor forward, makes up for that.

**A margin stops at a held stretch,** so the end of a dash that's beside one has less to spare, or
nothing.

## Holding the guns
Call `hold()` as the sensor reaches a side road, and `release` as it leaves. A *held stretch* runs
between those two places, and reaches on forever until the release. Nothing is sprayed in it, and
the sensor's readings there count as bare road. Holding while held, or releasing while not, does
nothing.

- A dash is *trimmed* to an unbroken part outside all held stretches that's at least half its
  length. Even an empty stretch parts it. With no such part it's *held back*, which isn't counted as
  left out. Either way it keeps its whole place in the rhythm, and a pattern can change with it.
- A trimmed dash is judged for speed when the first valve would have to open for that part, by that
  part's length. Gaps are measured between the parts that pass.
- If a hold begins within a dash that has already passed, both guns stop where the stretch starts,
  and that dash gets nothing more.

| Release | How the line goes on |
|-|-|
| `:in_step` | The rhythm carries on, as across worn-away dashes. A driver that was waiting for an old line still waits. |
| `:on_old_line` | The guns wait for the second old dash past the stretch. |
| `:afresh` | A whole dash starts at the stretch's end, or half a gap past its start if that's later. The driver still locks onto any old line that it meets. |

The last two begin a new line in the pattern last asked for, and forget the lock and all earlier
marks. The old rhythm's dashes are finished up to the stretch's start, and get nothing past it. The
position and the totals carry on.

A hold has four limits:
- **How far ahead the sensor must be.** For the valves to stop and start cleanly, its lead must be
  what the truck covers in the longest of the four delays, and a ninth more, plus 2 in. For the rig
  above that's 31 in at 5.4 m/s, and its 10 ft are enough up to 22 m/s. If the bead margin is longer
  than the bead gun's trail, add the difference. With less, a dash can start late after a release,
  or lack its paint or its beads, and one that's dropped can leave its front margin's beads. And a
  gun that's less than its closing delay behind the sensor sprays into the stretch, by the
  difference. For that rig's paint gun, the delay is 270 mm at 5.4 m/s. The driver doesn't enforce
  this.
- **The driver remembers 16 held stretches.** It forgets one once the dashes beside it have been
  judged, so any 16 within the sensor's lead plus a dash are kept exactly. The switch is never
  refused. If there's no place for a stretch, it's joined to the one before at its release, and the
  road between them is held too.
- **A stub that's too short for a valve is dropped.** If a hold leaves too little of a dash that has
  passed for a valve to close at that speed, and the paint gun hasn't reached it, neither gun sprays
  it, so that it can't be left with no beads. On the rig above, that takes over 15 m/s.
- **Hold across the whole of a pale junction.** A stretch within one long bright patch cuts it into
  two marks. If they start a cycle apart, they pass for two old dashes, and can take the lock.

## Top speed
Valves can't follow a dash or a gap that's over too soon. So a pattern has a *top speed* on a rig.
Take its dash over the longer closing delay, and each valve's gap over its opening delay. The bead
valve's gap is two bead margins shorter than the pattern's, or nothing if that leaves none. The top
speed is nine tenths of the least, rounded down. A delay of zero sets no limit. On the rig above:

| Dash / gap | Top speed in mm/s | In mph | With a 6 in margin, in mm/s |
|-|-:|-:|-:|
| 10 ft / 30 ft | 30,480 | 68.1 | 30,480 |
| 3 ft / 9 ft | 9,144 | 20.4 | 9,144 |
| 6 ft / 3 ft | 6,858 | 15.3 | 4,572 |
| 2 ft / 6 ft | 6,096 | 13.6 | 6,096 |
| 2 ft / 2 ft | 4,572 | 10.2 | refused |

Each dash is judged once, when the first valve would have to open for it. If the measured speed is
then above its pattern's top speed, it's *left out*: neither valve is told to open for any of it,
and `totals().dashes_left_out` goes up by one. It keeps its place in the rhythm. A dash that passes
is never cut short because the truck speeds up.

If a dash starts less than its pattern's gap after the last one that wasn't left out, that shorter
gap is used for its top speed. So on an uneven line, or at a change of pattern, a dash can be left
out below the speed in the table.

**The spare tenth can't cover every rig and pattern.** Past either of these limits, a dash that
passed can still lose its paint or its beads, or run into the one before, and it isn't counted.
- **Speeding up.** The truck mustn't gain more than a ninth of the top speed between a dash's being
  judged and the last valve's closing for it. Count from 64 ms earlier, since the measured speed
  lags by that much. At 1 m/s², the rig above is within that for dashes of 18 in or more with gaps
  of 12 in or more. A 1 ft / 3 ft line can lose a dash's beads as the truck passes its top speed.
  With the bead gun 10 ft behind, a 2 ft / 2 ft line can get beads through a gap. With a 6 in
  margin, the rig above is within it for those dashes and any gap that's accepted.
- **Measuring.** Even at a steady speed, the tenth has to cover the driver's own error. With delays
  up to 128 ms, it's enough for a tenth of the dash and of the gap to exceed four wheel pulses and a
  millisecond's travel. With pulses 30 mm apart, a 1 ft dash can lose its beads near its top speed.
  The gap that counts is the bead valve's, of which an uneven line can leave almost nothing. A valve
  with next to no opening delay may then join two margins.

## One patch on an even line
A measured line is safe from one patch, by the rule above. This is what holds sooner, or on a line
that's too worn to measure.

The driver is *sure* of a line once it's measured, or once it has seen a whole old dash just where
it expected one, within 50 mm at both ends and in its length. (That's less for a dash under 250 mm
or a gap under 500.) That can be the first dash of a run or of a new pattern. **One dash says
nothing about the cycle, so until the line is measured, being sure only helps if its cycle is
exactly the pattern's,** as the wheel counts it. On such a line, a patch then moves only the dash
nearest to it, by a quarter of a dash at most, even if others are worn away. It takes two marks to
move the rhythm. On any other, a real dash can be one of those two.

A patch that's within 50 mm of a dash's place passes for that dash, so it can shift the worn-away
dashes after it by 25 mm, and 3 mm more for each. After four missing dashes of a measured line, and
until it's measured again, one within 150 mm does, and shifts them up to twice as far.

That has three limits:
- If the next old dash after the patch has lost its front, the two can look like an uneven line. Its
  new dash may then be late too, by up to twice what has worn off.
- A change of pattern ends being sure. So a patch that's long enough to hold the new pattern's first
  dash is taken for it. It can move that dash by a quarter, and the ones after it too until the line
  is found.
- A wheel whose pulses are over 50 mm apart seldom measures a dash well enough to make it sure.

Until it's sure, and where a line resumes out of step after a junction, it's still *looking*. A
patch may make it find the line one dash later, or two if it joins an old dash into a mark too long
to count. Meanwhile a dash may be painted on the patch. Finding takes two old dashes in a row, so
each further one that's worn away or hidden under the patch delays it more.

While it's looking, it goes by one rule: **a mark that's long enough to hold a whole dash, and
starts a cycle after the last mark, is taken for an old dash.** That's give or take the gate. The
rule's limit is a patch that long in the place of a worn-away dash. It passes for an uneven dash,
and if the rest are all there, up to four new ones can miss before the driver is back on the line.

**Just after a line is found, a worn front and a patch can pass for an uneven line,** however small
the patch. On 10 ft / 30 ft, take a second dash that has lost 2 ft of its front, a third that's
gone, and a 3 ft patch in the gap after that. The next two dashes are 4 to 5 ft late. With more worn
away, five have been up to 14 ft late.

## What's proved
The proofs are about the dashes that the driver plans and the commands that it gives, in the
distances that its wheel measures. Where the spray really lands is only tested. They hold for any
rig and any driving unless they say otherwise, and for calls that return. Overflow is checked at run
time.

A dash is first *planned*, which fixes its place. Later it's *judged* for speed, and either *passes*
or is left out.

### Where painting starts
- **No dash that's planned or passes starts more than half a dash before the place asked for,**
  unless nothing is left of it to spray. That holds until a release begins a new line. Every other
  dash is planned whole, and the rhythm steps past both kinds alike.

### Keeping the rhythm
- **No drift.** The position is the exact distance for all the pulses so far, rounded down once. On
  a road with no markings, dash n is planned exactly n cycles after the first.
- **One patch changes no dash on that road,** whatever its size, as long as it's unbroken.
- **One patch never throws an even old line of exactly the pattern's cycle.** A dash is planned for
  every old one, worn away or not, and starts within 50 mm of it. If the patch starts within half a
  gap of an old dash, that one can be out by a quarter of a dash more. The proof needs all of these:
  - The first new dash is asked for exactly on the first old one, which is ahead of the sensor.
  - Dashes are at least 750 mm long, and gaps no shorter. Each old one is whole or gone, and of any
    three in a row, one is there and at least half a dash from the patch.
  - The wheel is calibrated exactly and counts in steps of up to 5 mm, and the truck keeps to 7 m/s.
  - The sensor's lead is at least a fifth of a dash, plus 12 mm for each millisecond of the longer
    opening delay, plus whatever the bead margin exceeds the bead gun's trail by.

  The rig above meets them on a whole 10 ft / 30 ft line, with a patch of up to 60 ft anywhere, even
  on the first dash, and a margin of up to 4 ft.

Those three are proved for a whole run, but only with no hold, no pattern change and a sensor that
never misreads. **They don't cover an old line whose cycle differs from the pattern's,** even by a
few inches or through the wheel's calibration. So for a whole run, the two rules under "Following an
old line" are only tested.

The next five hold on any road, but are proved only of one mark or one dash at a time. A *mark* is
a run of bright road, and it's *in place* if it's within 50 mm of where a dash was expected.
The rhythm's *trim* is how far its cycle is from the pattern's, and is never more than the play.
- **An uneven dash is painted on, and leaves no lag.** If the driver is locked, with no doubt and no
  change waiting, and the sensor is on a fifth or more of an old dash whose gap is within the play,
  the new one is planned on its front. That goes by where the rhythm had the dash before, and gives
  way if it would crowd that one or be too late for the guns. If the old dash proves whole, the
  rhythm or a doubt then has it within 50 mm. Neither is proved after a hole of four or more, until
  the line is measured again.
- **Only four marks that are evenly spaced, to within 25 mm, can measure a line.** That sets the
  rhythm on the last of them, and only if it's locked. The cycle is read from two separate pairs. If
  both are right to within 6 mm, so is the rhythm's, unless it's within 9 mm of the pattern's and
  the line's is within 12. If just one is, the other can't take it farther out than that, or than it
  was. Both are for a cycle within the play. Judging how even four marks are, and choosing the best
  four, is only tested. The next two rules are about marks that don't measure the line.
- **One mark barely moves a line that the driver is sure of.** The first that's out of place moves
  its own dash by a quarter and the trim at most, the rhythm by 25 mm and the cycle by 3 mm. After a
  hole of four or more, those 25 mm are 50 here and below, and the 3 are 6. It can leave a *doubt*,
  which is a second rhythm that's kept in case the mark was a real dash.
  - Worn-away dashes after it go where they were due. An old dash in place clears the doubt, and so
    does a fifth of one. Either moves the rhythm by 25 mm at most.
  - A whole old dash in place makes a driver that's painting sure, unless its own front edge raised
    a doubt. A first lock keeps that rhythm, if either of its two marks lies within one of its
    dashes.
  - If the mark moves a new pattern's first dash, it can move the later ones as far.
  - It isn't proved that the driver stays sure. A real dash that's over 50 mm out counts as that
    first mark too. A second one can move the rhythm, and end its being sure.
- **On any line, a mark's pull is limited.** A new lock needs two marks a cycle apart, give or take
  half a dash. Otherwise a mark moves the rhythm by a fifth of a dash at most, or if it's nearly a
  whole dash, by nine eighths of the gate if that's more. It moves a dash that's planned while the
  sensor is on it by a quarter and the trim. While a locked driver has a doubt, add the gate, and an
  eighth of a dash for each dash since it arose. A doubt can stay open for any time. A mark under a
  fifth of a dash long, or over a dash and the gate, moves nothing when it ends, unless its front
  edge has raised a doubt.
- **Small holes don't break up a mark.** A hole of a third of a dash, or half a gap if that's less,
  always parts two marks. A narrower one never does, if the bright road on each side is at least a
  third of that width.

### Speed, valves and totals
- **The speed** is the distance of the last 128 ms of pulses over that time, rounded down.
- **The guns close below the minimum speed,** as it's measured. To open, they need two wheel pulses
  more than that in 128 ms. So the rig above starts painting at 976 mm/s, and not at its 900.
- **Valves are told early.** Above that speed, a gun turns on exactly when its opening delay, at the
  measured speed, would bring its spray onto a dash that passed. It turns off when its closing delay
  would bring the spray to the end. Each dash is planned by the time that a valve has to open for
  it, unless 16 are still unfinished.
- **The beads are aimed a margin past each end of a dash, and the paint isn't.** A margin is never
  longer than the rig's. It's only shorter at held road, or where a hold has left nothing of its
  dash.
- **A dash is left out exactly when it's too fast,** by the rules under "Top speed". It's judged
  once, as the first valve would have to open for it or its margin. The guns only open for dashes
  that pass, and the totals count the others. Leaving one out moves no other, though it frees one of
  those 16 places.
- **The totals** are each valve's flow times how long it sprayed, rounded down once, and the
  distance covered while the paint sprayed. They're worked out from the commands that `tick`
  returned and the rig's delays, so they don't show a valve that has drifted.

### Holds
- **The guns are never aimed at a held stretch,** however often the switch is flicked. No dash or
  margin reaches into one, or across an empty one. While the switch is on, a gun is off once its
  closing delay, at the measured speed, would bring its spray to the stretch's start.
- **A dash is trimmed by the rule** under "Holding the guns", and is only held back if no release
  could leave half of it in one piece. If a dash has already passed, a hold ends it at the stretch's
  start, and only drops a stub that's too short for a valve. That no other road counts as held is
  proved for the first 16 holds of a run, and only tested after that.
- **The sensor has no say while the switch is on.** Whatever it reads, a tick returns the same
  commands and leaves the driver the same.
- **A release keeps the position and the totals.** In step, it keeps the rhythm and the planned
  dashes too. A new line has the pattern last asked for, no lock and no marks, and waits or is due
  where the table says. The line before it ends by the stretch's start.

### Patterns and memory
- **A pattern is refused exactly when** its gap is four margins or less, or it's too fine. A refused
  request changes nothing.
- **Patterns change between dashes.** A request applies to the next dash that's planned. Until then
  it changes nothing, unless the guns are waiting for an old line. A tick never changes a planned
  dash. Each that it plans is whole, unless it's too early to be sprayed at all, and starts at least
  half a gap after the one before in its line.
- **Fixed memory.** A tick never allocates or loops forever, and no dash is forgotten before it's
  left out or held back, or both guns are done with it.

## What's only tested
Most of this is tested on the simulated truck, and none of it on a real one.
- Where the spray really lands: on a bare road, within 25 mm from 1.1 to 11 m/s, and within 30 mm
  while speeding up or braking. Bead margins are tested to within 50 mm.
- That a 6 in margin covers a bead valve that's 20 ms out at each end, at 5.4 m/s.
- That the top speed is low enough for the valves. At a steady speed, each dash gets all of its
  paint and beads or none, and no gap is sprayed. That's on drawn rigs with delays up to 200 ms and
  5 mm pulses, with dashes and gaps of 8 in to 6 ft, on bare road and on uneven lines with a change
  of pattern, with and without a bead margin. The limits of the spare tenth aren't proved either.
- That no spray lands over 2 in inside a held stretch. That's with a sensor 4 to 30 ft ahead, on
  worn lines, at up to 9 m/s with stops, changes of pattern, bursts of 40 holds, and bead margins
  of up to 5 ft.
- That the lead given above is enough, and that a new line first finishes the old rhythm's dashes.
  Drawn rigs with up to 16 holds, on bare road at a steady speed, match a slow model within 10 mm,
  with and without a bead margin.
- That after 16 holds, the driver only forgets stretches that it no longer needs.
- The two rules under "Following an old line", on drawn lines of the table's three patterns, at 4 to
  6.5 m/s, and the second to 7, with a sensor that doesn't misread. Patches are up to two dashes
  long.
- That the dashes before the place asked for aren't counted as left out.
- Finding an old line, following one that's flaked, and bridging more than 2 missing dashes. Lines
  whose gaps are all up to 2 ft out are found at their second dash.
- What one patch does to a whole run outside the proof's conditions: with a sensor that misreads,
  with more dashes worn away, after a pattern change, and while the driver is still looking. That's
  on drawn even lines of the pattern's own cycle, with patches up to two dashes long. Misreadings
  alone can start a dash a few inches early.
- The same on even lines whose dashes have lost up to 45% at the front and 30% at the back, after a
  whole first one.
- The limit of four missed dashes, on 10 ft / 30 ft, 15 ft / 25 ft and 3 ft / 9 ft lines at 5.4 m/s.
  A miss is a dash that's over 75 mm out.
- Covering a worn line. With gaps uneven by a foot, 15% of dashes gone and 30% of the rest flaked
  off, every dash is repainted and at least 98% of the remaining old paint is covered.
- That the totals match what the simulated guns sprayed.

bench/main.stet repaints 100 miles of that worn line. Half of its 13,200 dashes start within 5 mm of
where the old ones were laid, and 90% within 0.3 m. A tick takes under 20 ns on one 64-bit core.
