// Putting back the dashes of an even line that are worn away or hidden, even with a patch among
// them, and letting the line go when too many are.
import random
import stripe { Driver, FirstDash, Pattern, Rig, feet, inches, millimeters }
import ../road { Road, Stretch }
import ../truck { Truck, county_rig }
import ./helpers/lines { at, even_dashes, expect_on, long_line, road_of, span, whole }
import ./helpers/patches { patch_at }
import ./helpers/patterns { highway, plays }
import ./helpers/runs { Job, Run, noisy_job }

// An even old line, whose dashes have each lost `worn_off` at the far end, or are gone.
data Line { pattern: Pattern = highway, first: Int = feet(100), cycle: Int, worn_off: List<Int?> }

fn left(count: Size, worn_off: Int = 0) -> List<Int?> { List.filled(count, some(worn_off)) }
fn gone(count: Size) -> List<Int?> { List.filled(count, none) }

fn Line.place(self, number: Int) -> Stretch {
  start = @first + number * @cycle
  Stretch { start, end: start + @pattern.dash }
}

fn Line.remains(self) -> List<Stretch> {
  var bright = List<Stretch>()
  for number, worn_off in @worn_off {
    dash = @place(number)
    if worn_off is some(length) { bright.push(Stretch { ..dash, end: dash.end - length }) }
  }

  bright
}

// Expects a whole new dash on each old one from `from` on, and within 6 in of each that's gone. The
// one beside a patch may move by a quarter of a dash, and how far the cycle is from the pattern's.
fn Line.expect_repainted(self, edit run: Run, from: Int = 0, beside_patch: Int? = none) {
  count = @worn_off.size
  run.drive_to(@place(count - 1).end + @pattern.gap / 3)
  painted = run.truck.paint.sprayed
  expect painted.count(dash => from == 0 or dash.start > @place(from).start - @cycle / 2)
    == count - from
  for n, dash in painted.last_items(count - from) {
    number = from + n
    leeway = if number == beside_patch {
      @pattern.dash / 4 + (@cycle - @pattern.cycle()).abs() + millimeters(50)
    } else if @worn_off[number] is none {
      inches(6)
    } else {
      millimeters(50)
    }

    expect (dash.start - @place(number).start).abs() <= leeway
    expect (dash.length() - @pattern.dash).abs() <= millimeters(50)
  }

  expect_on(run.truck.beads.sprayed, painted, within_mm: 50)
  expect run.driver.totals().dashes_left_out == 0
}

test "four worn-away dashes are put back on a 42 ft line" {
  line = Line { cycle: feet(42), worn_off: left(40) + gone(4) + left(2) }
  var run = Run(bright: line.remains())
  line.expect_repainted(edit run)
}

test "eight worn-away dashes are put back on a 38 ft line, after only five old ones" {
  line = Line { cycle: feet(38), worn_off: left(5) + gone(8) + left(2) }
  var run = Run(bright: line.remains())
  line.expect_repainted(edit run)
}

test "a patch moves only the nearest dash, on a cycle that's 3 in out" {
  line = Line { cycle: at(40.25), worn_off: left(5) + gone(3) + left(2) }
  var run = Run(bright: line.remains() + span(297.0, 301.0))
  line.expect_repainted(edit run, beside_patch: 5)
  expect (run.truck.paint.sprayed[5].start - at(301.25)).abs() <= at(2.75)
}

test "a patch moves only the nearest dash, on a line whose dashes have each lost 3 in" {
  line = Line { cycle: feet(40), worn_off: left(30, inches(3)) + gone(3) + left(2, inches(3)) }
  var run = Run(bright: line.remains() + span(1296.0, 1301.0))
  line.expect_repainted(edit run, beside_patch: 30)
  expect (run.truck.paint.sprayed[30].start - feet(1300)).abs() <= at(2.5)
}

test "eight dashes that a pale stretch hides are put back" {
  line = Line { cycle: feet(each(38, 42)), worn_off: left(15, feet(1)) }
  pale = Stretch { start: line.place(5).start - feet(10), end: line.place(12).end + feet(10) }
  var run = Run(bright: line.remains() + [pale])
  line.expect_repainted(edit run)
}

test "a measured cycle carries the line across a hold" {
  line = Line { cycle: feet(42), worn_off: left(12) + gone(1) + left(2) }
  var run = Run(bright: line.remains())
  run.hold(feet(295), feet(590))
  run.expect_painted(
    to: feet(705),
    [0, 1, 2, 3, 4, 12, 13, 14][..].map(number => line.place(number)),
  )
}

test "a dash that a patch has joined doesn't count as a ninth missing one" {
  line = Line { cycle: feet(42), worn_off: left(5) + gone(8) + left(1) + gone(2) + left(2) }
  patch = each(span(640.0, 645.0), span(657.0, 665.0))
  rig = Rig { ..county_rig, sensor_lead: feet(each(10, 30)) }
  var run = Run(Job { rig }, line.remains() + patch)
  line.expect_repainted(edit run, beside_patch: 13)
}

test "a patch that passes for a dash leaves no error to add up over hole after hole" {
  hole = gone(8) + left(1, each(0, feet(1)))
  off = each(-1, 1)
  line = Line { cycle: feet(40) + millimeters(4 * off), worn_off: left(5) + hole + hole + hole }
  start = line.place(5).start - millimeters(30 * off)
  var run = Run(bright: line.remains() + [Stretch { start, end: start + feet(10) }])
  line.expect_repainted(edit run, beside_patch: 5)
}

test "past the end of a measured line, its cycle lasts until the lock is dropped" {
  var run = Run(bright: long_line)
  run.expect_painted(to: feet(790), whole(List.filled_by(15, n => 100 + 42 * n) + [728, 768]))
  expect not run.driver.is_locked()
}

test "a line that's measured below the minimum speed is bridged once the guns open" {
  var run = Run(Job { speed: 800 }, long_line + whole([436, 478]))
  run.drive_to(feet(285))
  run.job.speed = 5400
  run.expect_painted(to: feet(495), whole([310, 352, 394, 436, 478]))
}

test "up to 8 worn-away dashes are put back, at the old line's own spacing" {
  // Its cycle is 8 inches too long, so the pattern's would be nearly 2 m out by the far side.
  old_dashes = even_dashes(Pattern { dash: feet(10), gap: feet(30) + inches(8) }, feet(20), 60)
  missing = each(1, 4, 8)
  var driver = Driver(county_rig, highway, :after(feet(20)))
  var truck = Truck(county_rig, road_of(old_dashes[..45] + old_dashes[45 + missing..]))
  for dash in old_dashes[2..] {
    truck.drive(edit driver, to: dash.end + feet(5), speed: 5000)
    expect driver.is_locked()
  }

  expect_on(truck.paint.sprayed[40..], old_dashes[40..], within_mm: 60)
}

test "8 worn-away dashes are put back even if only the front is left of the one before them" {
  old_dashes = even_dashes(Pattern { dash: feet(10), gap: feet(30) + inches(8) }, feet(20), 54)
  front = Stretch { start: old_dashes[39].start, end: old_dashes[39].start + feet(3) }
  bright = old_dashes[..39] + [front, old_dashes[48]] + old_dashes[51..]
  painted = noisy_job.paint(bright, to: old_dashes[53].end + feet(5))
  expect_on(painted[40..], old_dashes[40..], within_mm: 60)
}

// Draws a part of a dash that's at least a quarter of it, and is often at one of its ends.
fn draw_scrap(edit rng: random.Rng, dash: Stretch) -> Stretch {
  worn_off = rng.below(dash.length() * 3 / 4)
  front = worn_off * rng.below(3) / 2
  Stretch { start: dash.start + front, end: dash.end - (worn_off - front) }
}

test "the lock outlasts 8 missing dashes and not 10, whatever is left of those on each side" (
  seed: u64,
) {
  var rng = random.new(seed)
  dash = feet(rng.between(3, 20))
  pattern = Pattern { dash, gap: feet(rng.between(9, 30)) }
  missing = each(8, 10)
  old_dashes = even_dashes(pattern, feet(20), missing + 6)
  scraps = [draw_scrap(edit rng, old_dashes[3]), draw_scrap(edit rng, old_dashes[missing + 4])]
  var driver = Driver(county_rig, pattern, :after(feet(20)))
  var truck = Truck(county_rig, road_of(old_dashes[..3] + scraps))
  truck.drive(edit driver, to: old_dashes[missing + 5].start, speed: u16(rng.between(3000, 9000)))
  expect driver.is_locked() == (missing == 8)
}

test "after the old line ends, the driver goes back to the exact pattern" {
  old_dashes = even_dashes(Pattern { dash: feet(10), gap: feet(30) + inches(8) }, feet(20), 20)
  var driver = Driver(county_rig, highway, :after(feet(20)))
  var truck = Truck(county_rig, road_of(old_dashes))
  truck.drive(edit driver, to: feet(5000), speed: 5000)
  expect not driver.is_locked()
  beyond = truck.paint.sprayed[29..120]
  expect_on(beyond, even_dashes(highway, beyond[0].start, beyond.size), within_mm: 25)
}

test "a long pale stretch is bridged like missing dashes" {
  var patched = Road.bare()
  patched.add_line(highway, feet(20), count: 12)
  patched.add_patch(patch_at(feet(165), feet(200)))
  expect_on(noisy_job.paint(patched.bright, to: feet(480)), patched.dashes, within_mm: 40)
}

// Draws five dashes in a row, and then holes of up to eight with a dash or two after each. The
// cycle is often at its limit, or so near the pattern's that the sensor can hardly tell.
fn draw_even_line(edit rng: random.Rng, pattern: Pattern, play: Int) -> Line {
  most = [play, play, millimeters(60), millimeters(15)][rng.below(4)]
  off = [-most, most, rng.between(-most, most), rng.between(-most, most)][rng.below(4)]
  var slots = left(5)
  for _ in 0..2 {
    slots += gone(min(rng.between(1, 12), 8)) + left(rng.between(1, 2))
  }

  most_worn = rng.below(2) * pattern.dash / 10
  Line {
    pattern,
    first: feet(60),
    cycle: pattern.cycle() + off,
    worn_off: slots.map(slot => slot.map(_ => min(rng.between(0, 2 * most_worn), most_worn))),
  }
}

// Draws a patch of up to two dashes' length, often just where it would pass for a dash. It stops
// short of joining a second old dash, since hiding two takes a line outside the rule's counts.
fn Line.draw_patch(self, edit rng: random.Rng) -> Stretch {
  dash = @pattern.dash
  most = [@cycle / 2, dash, millimeters(150)][rng.below(3)]
  start = @place(rng.below(@worn_off.size)).start + rng.between(-most, most)
  end = start + [dash, rng.between(dash / 10, 2 * dash)][rng.below(2)]
  hole = dash / 3 + millimeters(50)
  second = @remains().filter(other => other.end + hole > start).get(1)
  Stretch { start, end: min(end, (second?.start else end + hole) - hole) }
}

test "after five dashes of any even line, up to eight are put back, with a patch anywhere or none" (
  seed: u64,
) {
  var rng = random.new(seed)
  (pattern, play) = each(plays)
  line = draw_even_line(edit rng, pattern, play)
  patch = if rng.below(4) > 0 { some(line.draw_patch(edit rng)) } else { none }
  places = List.filled_by(line.worn_off.size, n => line.place(n))
  beside_patch = if patch is some(bright) {
    places.find_min_by(dash => max(dash.start - bright.end, bright.start - dash.end))
  } else {
    none
  }

  first = [
    FirstDash.on_old_line,
    :after(line.first),
    :after(feet(20) + rng.below(feet(40))),
  ][rng.below(3)]
  bright = line.remains() + [patch][..].filter_map(stretch => stretch)
  var run = Run(Job { pattern, first, speed: u16(rng.between(4000, 7000)) }, bright)
  line.expect_repainted(edit run, from: 5, beside_patch)
}
