# stripe
This Stet package drives the paint and bead guns of a road striping truck, so that a crew can
repaint a faded broken line with the new dashes on top of the old ones.

A sensor ahead of the guns watches the old dashes, and the driver locks onto their rhythm. It puts
back dashes that have worn away, and opens each slow valve early by its delay at the current speed.
It also totals the paint and beads that were used. It uses only integers and a fixed amount of
memory. The package comes with a simulated truck and road, and has never been run on a real truck.

```text
 90 ft  old |  === ==  ==                                                                     == = ====|
      paint |  ##########                              ##########                             #########|

180 ft  old |=                              = ==== ==           =======             = == = =           |
      paint |#                              ##########                              ##########         |
```
In that picture, the dash at 132 ft was gone, and the mark at 231 ft is only a patch. To see all of
it, run this in the package's folder:

    stet run demo/main.stet

If you're new here, read as far as [What's only tested](#whats-only-tested). The rest is for looking
things up: [How it behaves](#how-it-behaves), its [Limits](#limits), and
[The proofs and tests in full](#the-proofs-and-tests-in-full).

## Repainting a line
Make a project, and add this package to it:

    stet new repaint tool empty
    cd repaint
    stet add PATH/TO/THIS/FOLDER county/stripe

Replace src/main.stet with this program, which repaints a mile of worn line on the simulated truck.
Lengths are in micrometers (`feet`, `inches` and `millimeters` convert), times are in milliseconds,
and speeds are in mm/s.

```stet
import county/stripe { Calibration, Driver, Pattern, Rig, Valve, feet, inches }
import county/stripe/road { Road, Wear }
import county/stripe/truck { Truck }

fn main() {
  rig = Rig {
    wheel: Calibration { pulses: 61_013, distance: feet(1000) },
    sensor_lead: feet(10),  // The sensor is ahead of the paint gun,
    bead_trail: inches(12),  // and the bead gun is behind it.
    paint: Valve { open_delay: 80, close_delay: 50, flow: 210_000 },  // microliters a second
    beads: Valve { open_delay: 120, close_delay: 90, flow: 150_000 },  // milligrams a second
    min_speed: 900,
    bright_from: 300,  // The lowest reflectance that counts as paint.
  }

  pattern = Pattern { dash: feet(10), gap: feet(30) }
  var driver = Driver(rig, pattern, :on_old_line)

  var old_road = Road.bare()
  old_road.add_line(pattern, feet(25), count: 132, Wear { unevenness: feet(1), missing: 10, flaked: 20 })
  var truck = Truck(rig, old_road)

  // On a real truck, this is the body of a 1 ms timer, which reads the sensors and sets the valves.
  while driver.position() < feet(5280) {
    reading = truck.advance(wanted_speed: 5400)
    commands = driver.tick(reading)
    truck.obey(commands)
  }

  Console.print("{driver.totals().paint_microliters / 1000} mL of paint")
}
```

`stet run src/main.stet` then prints `15531 mL of paint`. The figures on this page are for that rig,
unless they say otherwise.

| Call | What it does |
|-|-|
| `Driver(rig, pattern, first_dash)` | Makes a driver. With `:on_old_line` its guns wait for the old line's second dash. With `:after(length)` it starts that far ahead of the paint gun, or where an old line's rhythm has it. |
| `tick(reading)` | Takes one millisecond's wheel pulses (up to 255) and reflectance, and returns the commands for both valves. |
| `request(pattern)` | Changes the pattern at the start of the next dash that isn't planned yet. |
| `hold()` | Turns the hold switch on, to stop the line across a junction or a driveway. |
| `release(resume)` | Turns it off, and goes on `:in_step`, `:on_old_line` or `:afresh`. |
| `is_held()`, `is_waiting()` | Say whether the switch is on, and whether the guns are waiting for an old line. |
| `totals()` | Returns the paint and beads that have left the guns, the length painted, and how many dashes were left out for too high a speed. |
| `rig.top_speed(pattern)` | Returns the highest speed at which that pattern is painted, or none if the valves have no delays. It needs no driver. |
| `is_locked()`, `pattern()`, `position()` | Say whether it's following an old line, in what pattern, and how far it has gone. |

## What's proved
The proofs are about the dashes that the driver plans and the commands that it gives, in the
distances that its wheel measures. This list is a summary, and
[the full one](#the-proofs-and-tests-in-full) gives each proof's conditions.
- On a road with no markings, the dashes never drift, and one unbroken bright patch changes none of
  them.
- On an even old line of exactly the pattern's cycle, with one patch, every dash starts within 50 mm
  of its old one, except the one beside the patch. That proof has conditions on the rig, the speed
  and the line. Like the first, it's for a run with no hold, no change of pattern and a sensor that
  never misreads.
- The guns close below the minimum speed, as the wheel measures it.
- Each valve is told early by its own delay, and the beads are aimed a margin past the paint.
- A dash is left out exactly when it comes above its top speed, and that moves no other dash.
- A pattern changes only between dashes.
- The guns are never aimed at a stretch that the crew has held, and the sensor has no say there.
- No dash starts more than half a dash before the place asked for the first, unless a release begins
  a new line.
- The totals follow from the commands that were given and the rig's delays.
- A tick never allocates memory or loops forever.

## What's only tested
These are tested on the simulated truck, and aren't proved.
- The spray really lands where it's aimed, to within 30 mm on a bare road.
- The driver finds an old line, and follows one that's uneven, flaked or not quite the pattern's
  cycle. Only what it does with one mark at a time is proved there.
- It puts back as many as 8 missing dashes in a row. The proof above covers only 2.
- The top speed is low enough for the valves, and they stop in time for a held stretch.
- The totals match what the guns really sprayed.

## How it behaves
A pattern's *cycle* is a dash and a gap. A *mark* is a run of bright road, which may be an old dash
or just a patch. A dash is first *planned*, which fixes its place. Later it's *judged* for speed,
and either *passes* or is left out.

### Where painting starts
With `:after(length)`, **no dash starts more than half a dash before that place.** An old line
that's found before then still gives the rhythm, even if it ends again, so the first dash can come
up to a cycle later. The dashes before that point get no paint or beads, and don't count as left
out. A release that begins a new line starts it as usual, even before that place.

### Following an old line
A pattern's *gate* is half a dash or a quarter of a gap, whichever is less. Its *play* is two fifths
of that. The two rules below are for any pattern whose gate is a foot or more, and a wheel whose
pulses are up to 5 mm apart. A dash is *painted on* if the new one starts within 50 mm of it.

| Dash / gap | Gate | Play | A tenth of a dash | Sight for an uneven line |
|-|-:|-:|-:|-:|
| 10 ft / 30 ft | 5 ft | 2 ft | 12 in | 8 ft 4 in |
| 15 ft / 25 ft | 6 ft 3 in | 2 ft 6 in | 18 in | 10 ft 4 in |
| 3 ft / 9 ft | 18 in | 7 in | 3.6 in | 2 ft 9 in |

**On a line of whole dashes,** with none missing and no patch, whose gaps are all within the play of
the pattern's, in any order, every dash is painted on once the line is found. That takes a sensor
with the table's [sight](#how-far-ahead-the-sensor-must-be).

**On an even line** whose cycle is within the play of the pattern's, and whose dashes are whole or
up to a tenth short at the far end, once five in a row have passed the sensor, the line is
*measured*:
- Up to 8 in a row that are worn away or hidden are put back within 6 in of their places, and the
  next old dash is painted on.
- That still holds with one patch, except for the dash nearest to it. That one may move by a quarter
  of a dash, plus however far the line's cycle is from the pattern's.

The patch may come among the five, and may join one old dash.

### One patch on an even line
A measured line is safe from one patch, by the rule above. This is what holds sooner, or on a line
that's too worn to measure.

The driver is *sure* of a line once it's measured, or once it has seen a whole old dash just where
it expected one, within 50 mm at both ends and in its length. (That's less for a dash under 250 mm
or a gap under 500.) That can be the first dash of a run or of a new pattern. On a line of exactly
the pattern's cycle, a patch then moves only the dash nearest to it, by a quarter of a dash at most,
even if others are worn away. It takes two marks to move the rhythm.

Until it's sure, and where a line resumes out of step after a junction, it's still *looking*. It
then goes by one rule: **a mark that's long enough to hold a whole dash, and starts a cycle after
the last mark, is taken for an old dash.** That's give or take the gate.

### Choosing a bead margin
A bead valve that drifts leaves the ends of each dash with no beads, and so dark at night. Give the
rig a *bead margin*, as in `Rig { ..rig, bead_margin: inches(6) }`, and the beads start that far
before each dash's paint and end that far after it. It's zero unless it's given, and the example's
rig has none. The paint and the length painted get no margin, but the bead total counts it.

**Take the most that the bead valve may open late or close early, multiply by your highest working
speed, and add an inch or two** for the driver's own error. At 5,400 mm/s, 20 ms is 108 mm, or about
4 in, so 6 in will do. Don't go wider than you need:
- Each dash takes two margins more of beads. For 6 in, that's a tenth more on a 10 ft dash.
- The bead valve's gap is two margins shorter, which can lower the top speed. See the table below.
- Every gap must be over four margins, so 6 in rules out a 2 ft gap.
- The bead valve opens a margin sooner. If that makes it the first to open, the dash is planned and
  judged then, when the sensor has seen less of the old one. Moving the bead gun back by the margin,
  or the sensor forward, makes up for that.

### Holding the guns
Call `hold()` as the sensor reaches a side road, and `release` as it leaves. A *held stretch* runs
between those two places, and reaches on forever until the release. Nothing is sprayed in it, and
the sensor's readings there count as bare road. Holding while held, or releasing while not, does
nothing.

- A dash is *trimmed* to an unbroken part outside all held stretches that's at least half its
  length. Even an empty stretch parts it. With no such part it's *held back*, which isn't counted as
  left out. Either way it keeps its whole place in the rhythm, and a pattern can change with it.
- A trimmed dash is judged for speed when the first valve would have to open for that part, by that
  part's length. Gaps are measured between the parts that pass.
- If a hold begins within a dash that has already passed, both guns stop where the stretch starts,
  and that dash gets nothing more.

| Release | How the line goes on |
|-|-|
| `:in_step` | The rhythm carries on, as across worn-away dashes. A driver that was waiting for an old line still waits. |
| `:on_old_line` | The guns wait for the second old dash past the stretch. |
| `:afresh` | A whole dash starts at the stretch's end, or half a gap past its start if that's later. The driver still locks onto any old line that it meets. |

The last two begin a new line in the pattern last asked for, and forget the lock and all earlier
marks. The old rhythm's dashes are finished up to the stretch's start, and get nothing past it. The
position and the totals carry on.

### Top speed
Valves can't follow a dash or a gap that's over too soon. So a pattern has a *top speed* on a rig.
Take its dash over the longer closing delay, and each valve's gap over its opening delay. The bead
valve's gap is two bead margins shorter than the pattern's, or nothing if that leaves none. The top
speed is nine tenths of the least, rounded down. A delay of zero sets no limit.

| Dash / gap | Top speed in mm/s | In mph | With a 6 in margin, in mm/s |
|-|-:|-:|-:|
| 10 ft / 30 ft | 30,480 | 68.1 | 30,480 |
| 3 ft / 9 ft | 9,144 | 20.4 | 9,144 |
| 6 ft / 3 ft | 6,858 | 15.3 | 4,572 |
| 2 ft / 6 ft | 6,096 | 13.6 | 6,096 |
| 2 ft / 2 ft | 4,572 | 10.2 | refused |

Each dash is judged once, when the first valve would have to open for it. If the measured speed is
then above its pattern's top speed, it's *left out*: neither valve is told to open for any of it,
and `totals().dashes_left_out` goes up by one. It keeps its place in the rhythm. A dash that passes
is never cut short because the truck speeds up.

If a dash starts less than its pattern's gap after the last one that wasn't left out, that shorter
gap is used for its top speed.

## Limits
The examples here are at 5.4 m/s on a 10 ft / 30 ft line, unless they say otherwise.

### Finding a line, and losing it
- **A line with under half of each dash left is never found.** Nor is one on which every other
  dash is gone, because finding takes two old dashes in a row, each at least half a dash long. Guns
  that wait for the old line then paint nothing. Otherwise the driver keeps its own rhythm, and may
  paint a second line in the old one's gaps.
- **Until a line is found, a dash or two can fall in its gaps.** Starting with `:on_old_line` avoids
  that at the start. Where the dash is twice the gap, the third old dash can be missed too, and
  sometimes the fourth.
- **The first dashes on a line that's just been found can be late,** since the sensor has to see
  half of the second old dash first. With `:on_old_line`, the first is 1.4 ft late on 20 ft / 20 ft,
  and 3.2 ft late on 10 ft / 30 ft with a 7 ft margin. On 30 ft / 10 ft it's 6.4 ft late, and the
  next is 1.4 ft late.
- **The guns don't stop where the old line does.** After 9 missing dashes in a row, the driver drops
  its lock and carries on at the exact pattern. Use the hold switch to stop them.

### Worn and uneven lines
- **A worn or held front can move its dash,** even when the driver is sure of the line. A new dash
  keeps its pattern's length. So if less than half the gate is missing from an old one's front, the
  new one starts on what's left, and runs past the old end. An old dash at 300–310 ft that's worn or
  held as far as 302 is painted at 302–312. Where the line's cycle is shorter than the pattern's,
  that also goes for any front that an uneven gap could have put there.
- **A dash that's both out of place and a few inches too long is taken for a patch** by a driver
  that's sure, and so can be missed. On 3 ft / 9 ft, with gaps up to 6 in out, that has reached
  1.5 ft.
- **Misreadings can start a dash a few inches early.** A coarse wheel makes them count for more.
  With pulses 100 mm apart, dashes on an exact line have been about a foot out.
- **Misreadings can delay measuring a line.** They can spoil one of its five edges at no cost. If
  they spoil two, or one and a patch another, it takes more dashes.

### Patches
These apply to a line that the driver is sure of, or has measured.
- **Until the line is measured, being sure only helps if its cycle is exactly the pattern's,** as
  the wheel counts it, because one dash says nothing about the cycle. On any other line, a real dash
  can be one of the two marks that move the rhythm.
- **A patch that's within 50 mm of a dash's place passes for that dash.** So it can shift the
  worn-away dashes after it by 25 mm, and 3 mm more for each. After four missing dashes of a
  measured line, and until it's measured again, one within 150 mm does, and shifts them up to twice
  as far.
- **A patch and then a worn front can look like an uneven line.** If the next old dash after the
  patch has lost its front, its new dash may be late too, by up to twice what has worn off.
- **A change of pattern ends being sure.** So a patch that's long enough to hold the new pattern's
  first dash is taken for it. It can move that dash by a quarter, and the ones after it too until
  the line is found.
- **A coarse wheel is seldom sure.** With pulses over 50 mm apart, it rarely measures a dash well
  enough.
- **A patch that joins two old dashes into one mark hides both.** They count toward the 8 that are
  put back, and not the five that measure the line.
- **A patch that adds an inch to the front of the fifth dash** can, very rarely, leave the end of a
  second long hole just over 6 in out, if only one old dash parts it from the first.

These apply while it's still looking, or has only just found the line.
- **A patch can delay finding the line** by one dash, or two if it joins an old dash into a mark too
  long to count. Meanwhile a dash may be painted on the patch. Each further old dash that's worn
  away or hidden under the patch delays it more.
- **A dash-long patch in the place of a worn-away dash passes for an uneven dash.** If the rest are
  all there, up to four new ones can miss before the driver is back on the line.
- **Just after a line is found, a worn front and a patch can pass for an uneven line,** however
  small the patch. Take a second dash that has lost 2 ft of its front, a third that's gone, and a
  3 ft patch in the gap after that. The next two dashes are 4 to 5 ft late. With more worn away,
  five have been up to 14 ft late.

### How far ahead the sensor must be
The driver doesn't enforce any of these.
- **To follow an old line,** the sensor must see a fifth of a dash before a valve has to open for it
  or its bead margin. Otherwise that dash is placed by prediction alone.
- **To follow an uneven line,** it needs enough *sight*, which is how far it's past a dash's start
  when a valve has to open for that dash or its margin. That's four plays and 4 in, or two plays and
  a fifth of a dash if that's more. The example's rig has it up to 6.3 m/s, or 5.5 with a 6 in
  margin. With less, two long gaps after a run of short ones can cost a dash. The first of those
  could be a patch, and the rule for patches wins, so the second dash goes in the old rhythm unless
  its edge is seen in time.
- **For a hold to stop and start the valves cleanly,** its lead must be what the truck covers in the
  longest of the four delays, and a ninth more, plus 2 in. For the example's rig that's 31 in, and
  its 10 ft are enough up to 22 m/s. If the bead margin is longer than the bead gun's trail, add the
  difference. With less, a dash can start late after a release, or lack its paint or its beads, and
  one that's dropped can leave its front margin's beads. And a gun that's less than its closing
  delay behind the sensor sprays into the stretch, by the difference. For that rig's paint gun, the
  delay is 270 mm.

### Going slowly, and stopping
- **Painting starts a little above the minimum speed.** The guns need two more wheel pulses in
  128 ms to open, so the example's rig starts at 976 mm/s, and not at its 900.
- **Stopping in a dash leaves a hole, and some paint with no beads.** Both guns close together below
  the minimum speed, when the bead gun is still behind. Back at speed, each sprays whatever is left
  of its dash, which for the bead gun may be only a margin. Braking from 2 m/s a foot into a dash
  leaves 3.2 ft unpainted, and the 11 in before that without beads. A bead margin doesn't help.
- **Dashes that are missed below the minimum speed aren't counted** in `dashes_left_out`.

### Going fast
**A dash can be left out below its pattern's top speed,** if it follows a short gap. That happens on
an uneven line, at a change of pattern, and at a release afresh. On 6 ft / 3 ft, a 6 in hold that's
released afresh can lose the new line's first dash, which is counted.

**The top speed's spare tenth can't cover every rig and pattern.** Past either of these limits, a
dash that passed can still lose its paint or its beads, or run into the one before, and it isn't
counted.
- **Speeding up.** The truck mustn't gain more than a ninth of the top speed between a dash's being
  judged and the last valve's closing for it. Count from 64 ms earlier, since the measured speed
  lags by that much. At 1 m/s², the example's rig is within that for dashes of 18 in or more with
  gaps of 12 in or more. A 1 ft / 3 ft line can lose a dash's beads as the truck passes its top
  speed. With the bead gun 10 ft behind, a 2 ft / 2 ft line can get beads through a gap. With a 6 in
  margin, the example's rig is within it for those dashes and any gap that's accepted.
- **Measuring.** Even at a steady speed, the tenth has to cover the driver's own error. With delays
  up to 128 ms, it's enough for a tenth of the dash and of the gap to exceed four wheel pulses and a
  millisecond's travel. With pulses 30 mm apart, a 1 ft dash can lose its beads near its top speed.
  The gap that counts is the bead valve's, of which an uneven line can leave almost nothing. A valve
  with next to no opening delay may then join two margins.

### The hold switch
- **A flick of the switch can cost most of a long dash,** if that dash has already passed. On
  30 ft / 10 ft, a 6 in hold that's 10 ft into a dash leaves the rest unpainted, and nothing counts
  it.
- **A bead margin stops at a held stretch,** so the end of a dash that's beside one has less to
  spare, or nothing. A valve that has drifted can leave that end dark.
- **Hold across the whole of a pale junction.** A stretch within one long bright patch cuts it into
  two marks, even on a measured line. If they start a cycle apart, they pass for two old dashes, and
  can take the lock. Nearer together, they can still move the rhythm. A 4 ft hold within a 14.5 ft
  patch on an old dash has put the three worn-away dashes after it 1.5 to 1.9 ft late.
- **The driver remembers 16 held stretches.** It forgets one once the dashes beside it have been
  judged, so any 16 within the sensor's lead plus a dash are kept exactly. The switch is never
  refused. If there's no place for a stretch, it's joined to the one before at its release, and the
  road between them is held too.
- **A stub that's too short for a valve is dropped.** If a hold leaves too little of a dash that has
  passed for a valve to close at that speed, and the paint gun hasn't reached it, neither gun sprays
  it, so that it can't be left with no beads. On the example's rig, that takes over 15 m/s.

### Rigs and patterns
- **Some patterns are refused.** `Driver` and `request` fail with `TooFine` if over 15 cycles would
  lie between the sensor and the bead gun, and with `GapTooShort` if the gap is four bead margins or
  less. A refused request changes nothing.
- **Check any number that an operator types.** A length must be under 2^32 micrometers (4.29 km),
  and a dash, a gap and a calibration must be above 0, so there are no solid lines. Making one that
  isn't is a panic.
- **The driver's memory is fixed.** It keeps the 16 latest dashes that it has planned, the 16 latest
  for the guns, 16 held stretches, five old marks, and 128 ms of wheel pulses.

## The proofs and tests in full
The proofs hold for any rig and any driving unless they say otherwise, and for calls that return.
Overflow is checked at run time. To check them, run `stet prove --thorough`, and to run the tests,
`stet test --thorough`. Everything below is proved, as far as [The tests](#the-tests).

### The first dash
- **No dash that's planned or passes starts more than half a dash before the place asked for,**
  unless nothing is left of it to spray. That holds until a release begins a new line. Every other
  dash is planned whole, and the rhythm steps past both kinds alike.

### Keeping the rhythm
- **No drift.** The position is the exact distance for all the pulses so far, rounded down once. On
  a road with no markings, dash n is planned exactly n cycles after the first.
- **One patch changes no dash on that road,** whatever its size, as long as it's unbroken.
- **One patch never throws an even old line of exactly the pattern's cycle.** A dash is planned for
  every old one, worn away or not, and starts within 50 mm of it. If the patch starts within half a
  gap of an old dash, that one can be out by a quarter of a dash more. The proof needs all of these:
  - The first new dash is asked for exactly on the first old one, which is ahead of the sensor.
  - Dashes are at least 750 mm long, and gaps no shorter. Each old one is whole or gone, and of any
    three in a row, one is there and at least half a dash from the patch.
  - The wheel is calibrated exactly and counts in steps of up to 5 mm, and the truck keeps to 7 m/s.
  - The sensor's lead is at least a fifth of a dash, plus 12 mm for each millisecond of the longer
    opening delay, plus whatever the bead margin exceeds the bead gun's trail by.

  The example's rig meets them on a whole 10 ft / 30 ft line, with a patch of up to 60 ft anywhere,
  even on the first dash, and a margin of up to 4 ft.

Those three are proved for a whole run, but only with no hold, no pattern change and a sensor that
never misreads. **They don't cover an old line whose cycle differs from the pattern's,** even by a
few inches or through the wheel's calibration. So for a whole run, the two rules under "Following an
old line" are only tested.

The next five hold on any road, but are proved only of one mark or one dash at a time. A mark is
*in place* if it's within 50 mm of where a dash was expected. The rhythm's *cycle offset* is how far
its cycle is from the pattern's, and is never more than the play.
- **An uneven dash is painted on, and leaves no lag.** If the driver is locked, with no doubt and no
  change waiting, and the sensor is on a fifth or more of an old dash whose gap is within the play,
  the new one is planned on its front. That goes by where the rhythm had the dash before, and gives
  way if it would crowd that one or be too late for the guns. If the old dash proves whole, the
  rhythm or a doubt then has it within 50 mm. Neither is proved after a hole of four or more, until
  the line is measured again.
- **Only four marks that are evenly spaced, to within 25 mm, can measure a line.** That sets the
  rhythm on the last of them, and only if it's locked. The cycle is read from two separate pairs. If
  both are right to within 6 mm, so is the rhythm's, unless it's within 9 mm of the pattern's and
  the line's is within 12. If just one is, the other can't take it farther out than that, or than it
  was. Both are for a cycle within the play. Judging how even four marks are, and choosing the best
  four, is only tested. The next two rules are about marks that don't measure the line.
- **One mark barely moves a line that the driver is sure of.** The first that's out of place moves
  its own dash by a quarter and the cycle offset at most, the rhythm by 25 mm and the cycle by 3 mm.
  After a hole of four or more, those 25 mm are 50 here and below, and the 3 are 6. It can leave a
  *doubt*, which is a second rhythm that's kept in case the mark was a real dash.
  - Worn-away dashes after it go where they were due. An old dash in place clears the doubt, and so
    does a fifth of one. Either moves the rhythm by 25 mm at most.
  - A whole old dash in place makes a driver that's painting sure, unless its own front edge raised
    a doubt. A first lock keeps that rhythm, if either of its two marks lies within one of its
    dashes.
  - If the mark moves a new pattern's first dash, it can move the later ones as far.
  - It isn't proved that the driver stays sure. A real dash that's over 50 mm out counts as that
    first mark too. A second one can move the rhythm, and end its being sure.
- **On any line, a mark's pull is limited.** A new lock needs two marks a cycle apart, give or take
  half a dash. Otherwise a mark moves the rhythm by a fifth of a dash at most, or if it's nearly a
  whole dash, by nine eighths of the gate if that's more. It moves a dash that's planned while the
  sensor is on it by a quarter and the cycle offset. While a locked driver has a doubt, add the
  gate, and an eighth of a dash for each dash since it arose. A doubt can stay open for any time. A
  mark under a fifth of a dash long, or over a dash and the gate, moves nothing when it ends, unless
  its front edge has raised a doubt.
- **Small holes don't break up a mark.** A hole of a third of a dash, or half a gap if that's less,
  always parts two marks. A narrower one never does, if the bright road on each side is at least a
  third of that width.

### Speed, valves and totals
- **The speed** is the distance of the last 128 ms of pulses over that time, rounded down.
- **The guns close below the minimum speed,** as it's measured. To open, they need two wheel pulses
  more than that in 128 ms.
- **Valves are told early.** Above that speed, a gun turns on exactly when its opening delay, at the
  measured speed, would bring its spray onto a dash that passed. It turns off when its closing delay
  would bring the spray to the end. Each dash is planned by the time that a valve has to open for
  it, unless 16 are still unfinished.
- **The beads are aimed a margin past each end of a dash, and the paint isn't.** A margin is never
  longer than the rig's. It's only shorter at held road, or where a hold has left nothing of its
  dash.
- **A dash is left out exactly when it's too fast,** by the rules under "Top speed". It's judged
  once, as the first valve would have to open for it or its margin. The guns only open for dashes
  that pass, and the totals count the others. Leaving one out moves no other, though it frees one of
  those 16 places.
- **The totals** are each valve's flow times how long it sprayed, rounded down once, and the
  distance covered while the paint sprayed. They're worked out from the commands that `tick`
  returned and the rig's delays, so they don't show a valve that has drifted.

### Held stretches
- **The guns are never aimed at a held stretch,** however often the switch is flicked. No dash or
  margin reaches into one, or across an empty one. While the switch is on, a gun is off once its
  closing delay, at the measured speed, would bring its spray to the stretch's start.
- **A dash is trimmed by the rule** under "Holding the guns", and is only held back if no release
  could leave half of it in one piece. If a dash has already passed, a hold ends it at the stretch's
  start, and only drops a stub that's too short for a valve. That no other road counts as held is
  proved for the first 16 holds of a run, and only tested after that.
- **The sensor has no say while the switch is on.** Whatever it reads, a tick returns the same
  commands and leaves the driver the same.
- **A release keeps the position and the totals.** In step, it keeps the rhythm and the planned
  dashes too. A new line has the pattern last asked for, no lock and no marks, and waits or is due
  where the table of releases says. The line before it ends by the stretch's start.

### Patterns and memory
- **A pattern is refused exactly when** its gap is four margins or less, or it's too fine. A refused
  request changes nothing.
- **Patterns change between dashes.** A request applies to the next dash that's planned. Until then
  it changes nothing, unless the guns are waiting for an old line. A tick never changes a planned
  dash. Each that it plans is whole, unless it's too early to be sprayed at all, and starts at least
  half a gap after the one before in its line.
- **Fixed memory.** A tick never allocates or loops forever, and no dash is forgotten before it's
  left out or held back, or both guns are done with it.

### The tests
These are only tested, most of them on the simulated truck.
- Where the spray really lands: on a bare road, within 25 mm from 1.1 to 11 m/s, and within 30 mm
  while speeding up or braking. Bead margins are tested to within 50 mm.
- That a 6 in margin covers a bead valve that's 20 ms out at each end, at 5.4 m/s.
- That the top speed is low enough for the valves. At a steady speed, each dash gets all of its
  paint and beads or none, and no gap is sprayed. That's on drawn rigs with delays up to 200 ms and
  5 mm pulses, with dashes and gaps of 8 in to 6 ft, on bare road and on uneven lines with a change
  of pattern, with and without a bead margin. The limits of the spare tenth aren't proved either.
- That no spray lands over 2 in inside a held stretch. That's with a sensor 4 to 30 ft ahead, on
  worn lines, at up to 9 m/s with stops, changes of pattern, bursts of 40 holds, and bead margins
  of up to 5 ft.
- That the lead given for a hold is enough, and that a new line first finishes the old rhythm's
  dashes. Drawn rigs with up to 16 holds, on bare road at a steady speed, match a slow model within
  10 mm, with and without a bead margin.
- That after 16 holds, the driver only forgets stretches that it no longer needs.
- The two rules under "Following an old line", on drawn lines of the table's three patterns, at 4 to
  6.5 m/s, and the second to 7, with a sensor that doesn't misread. Patches are up to two dashes
  long.
- That the dashes before the place asked for aren't counted as left out.
- Finding an old line, following one that's flaked, and bridging more than 2 missing dashes. Lines
  whose gaps are all up to 2 ft out are found at their second dash.
- What one patch does to a whole run outside the proof's conditions: with a sensor that misreads,
  with more dashes worn away, after a pattern change, and while the driver is still looking. That's
  on drawn even lines of the pattern's own cycle, with patches up to two dashes long.
- The same on even lines whose dashes have lost up to 45% at the front and 30% at the back, after a
  whole first one.
- The limit of four missed dashes, on 10 ft / 30 ft, 15 ft / 25 ft and 3 ft / 9 ft lines at 5.4 m/s.
  A miss is a dash that's over 75 mm out.
- Covering a worn line. With gaps uneven by a foot, 15% of dashes gone and 30% of the rest flaked
  off, every dash is repainted and at least 98% of the remaining old paint is covered.
- That the totals match what the simulated guns sprayed.

bench/main.stet repaints 100 miles of that worn line. Half of its 13,200 dashes start within 5 mm of
where the old ones were laid, and 90% within 0.3 m. A tick takes about 20 ns on one 64-bit core.
