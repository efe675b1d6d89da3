// A bright patch that comes while the driver is still looking for a line, or has only just found
// one.
import random
import stripe { FirstDash, Pattern, feet, inches, millimeters }
import ../road { Road, Stretch }
import ./helpers/lines { even_dashes, expect_on }
import ./helpers/patches {
  distance, draw_patch, expect_only_nearest_moved, is_on, patch_at, patch_job, patch_past,
}
import ./helpers/patterns { dotted, highway, long_dashes }
import ./helpers/runs { Job, noisy_job }

const waiting_job = Job { ..patch_job, first: :on_old_line }

test "on a bare road, a patch of any size in any place changes nothing at all" {
  var patched = Road.bare()
  patched.add_patch(patch_at(feet(2 * each(30..50)), feet(each(1, 3, 6, 10, 14, 25, 90))))
  expect noisy_job.paint(patched.bright, to: feet(280)) == noisy_job.paint([], to: feet(280))
}

test "guns that wait for the old line spend at most one dash on a patch just before its second" {
  old_line = even_dashes(highway, feet(20), 7)
  painted = waiting_job.repaint(old_line + [patch_past(55, 2)], old_line)
  expect painted.size <= 6 and painted[0].start >= feet(55)
  expect_on(painted.last_items(5), old_line[2..], within_mm: 50)
}

// Before it's sure of anything, the driver can't tell these marks from a line whose gaps are long.
test "just after a line is found, a worn front and a patch can pass for an uneven line" {
  old_line = even_dashes(highway, feet(100), 8)
  worn = Stretch { start: feet(142), end: feet(150) }
  bright = [old_line[0], worn, Stretch { start: feet(193), end: feet(196) }] + old_line[3..]
  painted = waiting_job.repaint(bright, old_line)
  expect old_line[2..].map(dash => is_on(painted, dash)) == [true, false, false, true, true, true]
}

test "after a junction, a patch just before the second old dash delays the find by one" {
  old_line = even_dashes(highway, feet(20), 4) + even_dashes(highway, feet(275), 6)
  painted = patch_job.repaint(old_line + [patch_past(310, 2)], old_line)
  expect_on(painted.last_items(3), old_line.last_items(3), within_mm: 50)
}

test "after a small shift, a patch that joins the second old dash delays the find by only one" {
  old_line = even_dashes(highway, feet(20), 2) + even_dashes(highway, feet(183) + inches(6), 5)
  painted = patch_job.repaint(old_line + [patch_past(219, 1)], old_line)
  expect_on(painted.last_items(3), old_line.last_items(3), within_mm: 50)
}

// How the driver comes to an old line that it has to look for.
type Approach = waiting | out_of_phase | after_junction

test "a patch delays finding a line by a dash, or two if it makes one too long, and no more" (
  seed: u64,
) {
  var rng = random.new(seed)
  approach = each(Approach.all)
  job = if approach is :waiting { waiting_job } else { patch_job }
  before = even_dashes(highway, feet(20), if approach is :after_junction { 2 } else { 0 })

  // In steps of 3 inches, the line is either on the driver's own rhythm or plainly off it.
  old_line = even_dashes(highway, feet(160) + inches(3 * rng.below(160)), 7)
  patch = draw_patch(edit rng, near: [Stretch { start: feet(140), end: feet(150) }] + old_line[..3])

  // A patch joins a dash across 40 inches, or a little more if the sensor misreads.
  is_too_long = old_line.any(dash => {
    joined = max(dash.end, patch.end) - min(dash.start, patch.start)
    distance(dash, patch) < inches(44) and joined > inches(178)
  })

  clean = job.repaint(before + old_line, old_line)
  painted = job.repaint(before + old_line + [patch], old_line)
  due = old_line.find_where(dash => is_on(clean, dash)) else panic("the clean line wasn't found")
  found = old_line.find_where(dash => is_on(painted, dash)) else panic("the line wasn't found")
  expect found <= due + if is_too_long { 2 } else { 1 }

  // Once it's found, it's held.
  held = old_line[max(found, due)..]
  expect_only_nearest_moved(painted.last_items(held.size), clean.last_items(held.size), held, patch)
}

test "a line that shifts within the gate is held from its third dash, whatever joins the second" (
  seed: u64,
) {
  var rng = random.new(seed)
  pattern = each(highway, long_dashes, dotted)

  // Much over 5 ft late, the sensor hasn't seen a fifth of a long dash when a valve has to open.
  most = min(min(pattern.dash / 2, pattern.gap / 4), feet(5)) - millimeters(100)
  first = feet(20) + 3 * pattern.cycle() + each(-1, 1) * rng.between(millimeters(150), most)
  shifted = even_dashes(pattern, first, 5)
  spill = rng.below(most)
  start = shifted[1].start - rng.below(2) * spill
  patch = Stretch { start, end: start + pattern.dash + spill }
  before = even_dashes(pattern, feet(20), each(1, 3))
  painted = Job { ..patch_job, pattern }.repaint(before + shifted + [patch], shifted)

  // Misreadings can move any dash by a couple of inches.
  expect_on(painted.last_items(3), shifted[2..], within_mm: 100)
}

// Comes to a line whose dash number `gone` has worn away, with a patch `shift` from its place.
// Returns the dashes that weren't painted on, counting from that one.
fn missed_after_long_patch(
  approach: Approach,
  pattern: Pattern,
  phase: Int,
  gone: Int,
  shift: Int,
  length: Int,
) -> List<Int> {
  first: FirstDash = if approach is :waiting { :on_old_line } else { :after(feet(20)) }
  before = even_dashes(pattern, feet(20), if approach is :after_junction { 3 } else { 0 })
  old_line = even_dashes(pattern, feet(20) + 3 * pattern.cycle() + phase, gone + 10)
  start = old_line[gone].start + shift
  patch = Stretch { start, end: start + length }
  bright = before + old_line[..gone] + old_line[gone + 1..] + [patch]
  painted = Job { ..patch_job, first, pattern }.repaint(bright, old_line)

  // Misreadings can move a dash by a couple of inches, with or without a patch.
  var missed = List<Int>()
  for n, dash in old_line[gone..] {
    if not painted.any(other => (other.start - dash.start).abs() <= millimeters(75)) {
      missed.push(n)
    }
  }

  missed
}

test "a long patch in a worn-away dash's place makes at most four dashes miss" (seed: u64) {
  var rng = random.new(seed)
  pattern = each(highway, long_dashes, dotted)
  gate = min(pattern.dash / 2, pattern.gap / 4)
  missed = missed_after_long_patch(
    each(Approach.all),
    pattern,
    phase: rng.below(pattern.cycle()),
    gone: rng.below(4),
    shift: rng.between(-2 * gate, 2 * gate),
    length: pattern.dash + rng.between(-millimeters(50), gate + millimeters(100)),
  )

  expect missed.size <= 4
}

// Drawn patches hardly ever hit this. The patch is just near enough to pair with the first old
// dash, and the wheel's steps then put the third just too far from it to fit, and the fourth not.
test "a long patch at the very edge of the gate does make four dashes miss, and no later one" {
  approach = each(Approach.all)
  var most = 0
  for phase in 12..20 {
    for step in -4..=4 {
      missed = missed_after_long_patch(
        approach,
        highway,
        phase: feet(phase),
        gone: 1,
        shift: -feet(5) + millimeters(step),
        length: feet(10),
      )

      expect missed.all(n => n < 4)
      most = max(most, missed.size)
    }
  }

  expect most == 4
}
