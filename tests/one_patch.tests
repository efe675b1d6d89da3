// One patch on an even old line, from the very start of a run, of a pattern or of a resumed line.
import random
import stripe { FirstDash, Pattern, feet, inches, millimeters }
import ../road { Stretch }
import ./helpers/lines { even_dashes, expect_on }
import ./helpers/patterns { dotted, highway, long_dashes }
import ./helpers/runs { Change, Job, noisy_job }

const patch_job = Job { ..noisy_job, speed: 5400 }
const waiting_job = Job { ..patch_job, first: :on_old_line }
const changing_job = Job { ..patch_job, change: Change { at: feet(150), pattern: long_dashes } }

// The patch starts half a foot past `foot`.
fn patch_past(foot: Int, length_feet: Int) -> Stretch {
  start = feet(foot) + inches(6)
  Stretch { start, end: start + feet(length_feet) }
}

// Expects a dash on each wanted one, except that one may be up to a quarter of its length away.
fn expect_on_but(painted: [Stretch], wanted: [Stretch], moved: Int) {
  expect painted.size == wanted.size
  for n, dash in wanted {
    leeway = if n == moved { dash.length() / 4 / 1000 } else { 0 }
    expect_on([painted[n]], [dash], within_mm: 50 + leeway)
    expect (painted[n].length() - dash.length()).abs() <= millimeters(50)
  }
}

test "a patch just before the second old dash moves no other" {
  old_line = even_dashes(highway, feet(20), 7)
  expect_on_but(patch_job.repaint(old_line + [patch_past(55, 2)], old_line), old_line, moved: 1)
}

test "guns that wait for the old line spend at most one dash on that patch" {
  old_line = even_dashes(highway, feet(20), 7)
  painted = waiting_job.repaint(old_line + [patch_past(55, 2)], old_line)
  expect painted.size <= 6 and painted[0].start >= feet(55)
  expect_on(painted.last_items(5), old_line[2..], within_mm: 50)
}

test "a patch where the second old dash has worn away moves no other" {
  old_line = even_dashes(highway, feet(20), 7)
  bright = old_line[..1] + old_line[2..] + [patch_past(each(64, 55), 6)]
  expect_on_but(patch_job.repaint(bright, old_line), old_line, moved: 1)
}

test "a patch just before a new pattern's second dash moves no other" {
  old_line = even_dashes(highway, feet(20), 4) + even_dashes(long_dashes, feet(180), 6)
  painted = changing_job.repaint(old_line + [patch_past(214, 2)], old_line)
  expect_on_but(painted, old_line, moved: 5)
}

// The driver can't tell this patch from a new line that starts a little late.
test "a dash-long patch in place of a new pattern's first dash moves the rest until the line is found" {
  old_line = even_dashes(highway, feet(20), 4) + even_dashes(long_dashes, feet(180), 7)
  bright = old_line[..4] + even_dashes(long_dashes, feet(182), 1) + old_line[7..]
  painted = changing_job.repaint(bright, old_line)

  // Finding it takes two old dashes in a row, so the first of those is missed too.
  expect_on(
    painted,
    old_line[..4] + even_dashes(long_dashes, feet(182), 4) + old_line[8..],
    within_mm: 50,
  )
}

// Nor can it tell these two marks from a line with a gap that's 4 ft long, and one that's 1 ft
// short.
test "the first worn front after a patch can draw its dash, but no later one" {
  old_line = even_dashes(highway, feet(20), 9)
  worn = Stretch { start: feet(183), end: feet(190) }
  bright = old_line[..3] + [Stretch { start: feet(144), end: feet(154) }, worn] + old_line[6..]
  wanted = old_line[..4] + even_dashes(highway, worn.start, 1) + old_line[5..]
  expect_on(patch_job.repaint(bright, old_line), wanted, within_mm: 50)
}

// Nor these from a line whose gaps are long, before it's sure of anything.
test "just after a line is found, a worn front and a patch can pass for an uneven line" {
  old_line = even_dashes(highway, feet(100), 8)
  worn = Stretch { start: feet(142), end: feet(150) }
  bright = [old_line[0], worn, Stretch { start: feet(193), end: feet(196) }] + old_line[3..]
  painted = waiting_job.repaint(bright, old_line)
  expect old_line[2..].map(dash => is_on(painted, dash)) == [true, false, false, true, true, true]
}

test "after a junction, a patch just before the second old dash delays the find by one" {
  old_line = even_dashes(highway, feet(20), 4) + even_dashes(highway, feet(275), 6)
  painted = patch_job.repaint(old_line + [patch_past(310, 2)], old_line)
  expect_on(painted.last_items(3), old_line.last_items(3), within_mm: 50)
}

test "after a small shift, a patch that joins the second old dash delays the find by only one" {
  old_line = even_dashes(highway, feet(20), 2) + even_dashes(highway, feet(183) + inches(6), 5)
  painted = patch_job.repaint(old_line + [patch_past(219, 1)], old_line)
  expect_on(painted.last_items(3), old_line.last_items(3), within_mm: 50)
}

// Draws a patch of up to two dashes' length, most often a short one, around one of these dashes.
fn draw_patch(edit rng: random.Rng, near: [Stretch]) -> Stretch {
  dash = near[rng.below(near.size)]
  length = rng.between(dash.length() / 10, dash.length() * (1 + rng.below(4)) / 2)
  start = dash.start + rng.between(-3 * dash.length() / 2, 2 * dash.length())
  Stretch { start, end: start + length }
}

fn distance(a: Stretch, b: Stretch) -> Int { max(max(a.start - b.end, b.start - a.end), 0) }

fn is_on(painted: [Stretch], dash: Stretch) -> Bool {
  painted.any(other => (other.start - dash.start).abs() <= millimeters(50))
}

// Expects the patch to have moved none of the dashes for `old_line` but the nearest. Misreadings
// can move a dash by a couple of inches, so it may also be where it's painted without the patch.
fn expect_only_nearest_moved(
  painted: [Stretch],
  clean: [Stretch],
  old_line: [Stretch],
  patch: Stretch,
) {
  expect_on(clean, old_line, within_mm: 75)
  wanted = List.filled_by(old_line.size, n => if is_on(painted, clean[n]) {
    clean[n]
  } else {
    old_line[n]
  })

  nearest = old_line.find_min_by(dash => distance(dash, patch)) else panic("there's no old line")
  expect_on_but(painted, wanted, moved: nearest)
}

fn expect_to_hold(job: Job, bright: [Stretch], old_line: [Stretch], patch: Stretch) {
  painted = job.repaint(bright + [patch], old_line)
  expect_only_nearest_moved(painted, clean: job.repaint(bright, old_line), old_line, patch)
}

// Wears away any of the four dashes after the first.
fn draw_survivors(edit rng: random.Rng, old_line: [Stretch]) -> List<Stretch> {
  var left = copy old_line[..1]
  for dash in old_line[1..5] {
    if rng.below(3) > 0 { left.push(dash) }
  }

  left + old_line[5..]
}

test "from a run's first dash, a patch moves only the nearest, whichever others are worn away" (
  seed: u64,
) {
  var rng = random.new(seed)
  pattern = each(highway, long_dashes, dotted)

  // The sensor starts 10 ft ahead, so it may see all of the first old dash, a part, or none. The
  // truck needs the first 3 ft to get over its minimum speed.
  first = rng.between(feet(3), feet(20))
  old_line = even_dashes(pattern, first, 7)
  patch = draw_patch(edit rng, near: old_line[..4])
  job = Job { ..patch_job, first: :after(first), pattern }
  expect_to_hold(job, draw_survivors(edit rng, old_line), old_line, patch)
}

test "from a new pattern's first dash, a patch moves only the nearest" (seed: u64) {
  var rng = random.new(seed)
  (pattern, next) =
    each((highway, long_dashes), (long_dashes, highway), (highway, dotted), (dotted, highway))
  before = even_dashes(pattern, feet(20), 3)
  after = even_dashes(next, feet(20) + 3 * pattern.cycle(), 7)
  patch = draw_patch(edit rng, near: before[2..] + after[..3])
  change = Change { at: before[2].start + feet(1), pattern: next }
  job = Job { ..patch_job, pattern, change }
  expect_to_hold(job, before + draw_survivors(edit rng, after), before + after, patch)
}

// Returns what wear has left of a dash: all of it, nothing, or at least a quarter.
fn draw_remains(edit rng: random.Rng, dash: Stretch) -> Stretch? {
  if rng.below(3) == 0 { return none }
  front = rng.below(2) * rng.below(dash.length() * 45 / 100)
  back = rng.below(2) * rng.below(dash.length() * 30 / 100)
  Stretch { start: dash.start + front, end: dash.end - back }
}

test "from a whole first dash, a patch leaves the rhythm alone, however the others are worn" (
  seed: u64,
) {
  var rng = random.new(seed)
  pattern = each(highway, long_dashes, dotted)
  old_line = even_dashes(pattern, feet(20), 10)
  remains = List.filled_by(10, n => if n == 0 {
    some(old_line[0])
  } else {
    draw_remains(edit rng, old_line[n])
  })

  // The driver is only sure once it has seen a whole dash, so the patch mustn't join the first.
  drawn = draw_patch(edit rng, near: old_line[1..5])
  start = max(drawn.start, old_line[0].end + pattern.dash / 2)
  patch = Stretch { start, end: start + drawn.length() }
  painted =
    Job { ..patch_job, pattern }.repaint(remains.filter_map(part => part) + [patch], old_line)
  nearest = old_line.find_min_by(dash => distance(dash, patch)) else panic("there's no old line")
  next_seen = remains.find_where(part => part is some(left) and left.start > patch.end)

  expect painted.size == old_line.size
  for n, dash in old_line {
    late = painted[n].start - dash.start
    worn_off = (remains[n]?.start else dash.start) - dash.start

    // A dash may start on a worn front. The first one after the patch can't be told from an uneven
    // dash, so it may go on the patch's beat if its front is nearer to that.
    latest = if n == next_seen { 2 * worn_off } else { min(worn_off, pattern.dash / 4) }

    // Misreadings can move any dash by a couple of inches.
    leeway = millimeters(75) + if n == nearest { pattern.dash / 4 } else { 0 }
    expect -leeway <= late <= latest + leeway
  }
}

// How the driver comes to an old line that it has to look for.
type Approach = waiting | out_of_phase | after_junction

test "a patch delays finding a line by a dash, or two if it makes one too long, and no more" (
  seed: u64,
) {
  var rng = random.new(seed)
  approach = each(Approach.all)
  job = if approach is :waiting { waiting_job } else { patch_job }
  before = even_dashes(highway, feet(20), if approach is :after_junction { 2 } else { 0 })

  // In steps of 3 inches, the line is either on the driver's own rhythm or plainly off it.
  old_line = even_dashes(highway, feet(160) + inches(3 * rng.below(160)), 7)
  patch = draw_patch(edit rng, near: [Stretch { start: feet(140), end: feet(150) }] + old_line[..3])

  // A patch joins a dash across 40 inches, or a little more if the sensor misreads.
  is_too_long = old_line.any(dash => {
    joined = max(dash.end, patch.end) - min(dash.start, patch.start)
    distance(dash, patch) < inches(44) and joined > inches(178)
  })

  clean = job.repaint(before + old_line, old_line)
  painted = job.repaint(before + old_line + [patch], old_line)
  due = old_line.find_where(dash => is_on(clean, dash)) else panic("the clean line wasn't found")
  found = old_line.find_where(dash => is_on(painted, dash)) else panic("the line wasn't found")
  expect found <= due + if is_too_long { 2 } else { 1 }

  // Once it's found, it's held.
  held = old_line[max(found, due)..]
  expect_only_nearest_moved(painted.last_items(held.size), clean.last_items(held.size), held, patch)
}

test "a line that shifts within the gate is held from its third dash, whatever joins the second" (
  seed: u64,
) {
  var rng = random.new(seed)
  pattern = each(highway, long_dashes, dotted)

  // Much over 5 ft late, the sensor hasn't seen a fifth of a long dash when a valve has to open.
  most = min(min(pattern.dash / 2, pattern.gap / 4), feet(5)) - millimeters(100)
  first = feet(20) + 3 * pattern.cycle() + each(-1, 1) * rng.between(millimeters(150), most)
  shifted = even_dashes(pattern, first, 5)
  spill = rng.below(most)
  start = shifted[1].start - rng.below(2) * spill
  patch = Stretch { start, end: start + pattern.dash + spill }
  before = even_dashes(pattern, feet(20), each(1, 3))
  painted = Job { ..patch_job, pattern }.repaint(before + shifted + [patch], shifted)

  // Misreadings can move any dash by a couple of inches.
  expect_on(painted.last_items(3), shifted[2..], within_mm: 100)
}

// Comes to a line whose dash number `gone` has worn away, with a patch `shift` from its place.
// Returns the dashes that weren't painted on, counting from that one.
fn missed_after_long_patch(
  approach: Approach,
  pattern: Pattern,
  phase: Int,
  gone: Int,
  shift: Int,
  length: Int,
) -> List<Int> {
  first: FirstDash = if approach is :waiting { :on_old_line } else { :after(feet(20)) }
  before = even_dashes(pattern, feet(20), if approach is :after_junction { 3 } else { 0 })
  old_line = even_dashes(pattern, feet(20) + 3 * pattern.cycle() + phase, gone + 10)
  start = old_line[gone].start + shift
  patch = Stretch { start, end: start + length }
  bright = before + old_line[..gone] + old_line[gone + 1..] + [patch]
  painted = Job { ..patch_job, first, pattern }.repaint(bright, old_line)

  // Misreadings can move a dash by a couple of inches, with or without a patch.
  var missed = List<Int>()
  for n, dash in old_line[gone..] {
    if not painted.any(other => (other.start - dash.start).abs() <= millimeters(75)) {
      missed.push(n)
    }
  }

  missed
}

test "a long patch in a worn-away dash's place makes at most four dashes miss" (seed: u64) {
  var rng = random.new(seed)
  pattern = each(highway, long_dashes, dotted)
  gate = min(pattern.dash / 2, pattern.gap / 4)
  missed = missed_after_long_patch(
    each(Approach.all),
    pattern,
    phase: rng.below(pattern.cycle()),
    gone: rng.below(4),
    shift: rng.between(-2 * gate, 2 * gate),
    length: pattern.dash + rng.between(-millimeters(50), gate + millimeters(100)),
  )

  expect missed.size <= 4
}

// Drawn patches hardly ever hit this. The patch is just near enough to pair with the first old
// dash, and the wheel's steps then put the third just too far from it to fit, and the fourth not.
test "at the very edge of the rule, four dashes in a row do miss, and no later one" {
  approach = each(Approach.all)
  var most = 0
  for phase in 12..20 {
    for step in -4..=4 {
      missed = missed_after_long_patch(
        approach,
        highway,
        phase: feet(phase),
        gone: 1,
        shift: -feet(5) + millimeters(step),
        length: feet(10),
      )

      expect missed.all(n => n < 4)
      most = max(most, missed.size)
    }
  }

  expect most == 4
}
