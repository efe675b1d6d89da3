// Making bright patches, and telling which dashes they have moved.
import random
import stripe { feet, inches, millimeters }
import ../../road { Stretch }
import ./lines { expect_on }
import ./runs { Job, noisy_job }

pub const patch_job = Job { ..noisy_job, speed: 5400 }

pub fn patch_at(start: Int, length: Int) -> Stretch { Stretch { start, end: start + length } }

// The patch starts half a foot past `foot`.
pub fn patch_past(foot: Int, length_feet: Int) -> Stretch {
  start = feet(foot) + inches(6)
  Stretch { start, end: start + feet(length_feet) }
}

// Draws a patch of up to two dashes' length, most often a short one, around one of these dashes.
pub fn draw_patch(edit rng: random.Rng, near: [Stretch]) -> Stretch {
  dash = near[rng.below(near.size)]
  length = rng.between(dash.length() / 10, dash.length() * (1 + rng.below(4)) / 2)
  start = dash.start + rng.between(-3 * dash.length() / 2, 2 * dash.length())
  Stretch { start, end: start + length }
}

// Wears away any of the four dashes after the first.
pub fn draw_survivors(edit rng: random.Rng, old_line: [Stretch]) -> List<Stretch> {
  var left = copy old_line[..1]
  for dash in old_line[1..5] {
    if rng.below(3) > 0 { left.push(dash) }
  }

  left + old_line[5..]
}

pub fn distance(a: Stretch, b: Stretch) -> Int { max(max(a.start - b.end, b.start - a.end), 0) }

pub fn is_on(painted: [Stretch], dash: Stretch) -> Bool {
  painted.any(other => (other.start - dash.start).abs() <= millimeters(50))
}

// Expects a dash on each wanted one, except that one may be up to a quarter of its length away.
pub fn expect_on_but(painted: [Stretch], wanted: [Stretch], moved: Int) {
  expect painted.size == wanted.size
  for n, dash in wanted {
    leeway = if n == moved { dash.length() / 4 / 1000 } else { 0 }
    expect_on([painted[n]], [dash], within_mm: 50 + leeway)
    expect (painted[n].length() - dash.length()).abs() <= millimeters(50)
  }
}

// Expects the patch to have moved none of the dashes for `old_line` but the nearest. Misreadings
// can move a dash by a couple of inches, so it may also be where it's painted without the patch.
pub fn expect_only_nearest_moved(
  painted: [Stretch],
  clean: [Stretch],
  old_line: [Stretch],
  patch: Stretch,
) {
  expect_on(clean, old_line, within_mm: 75)
  wanted = List.filled_by(old_line.size, n => if is_on(painted, clean[n]) {
    clean[n]
  } else {
    old_line[n]
  })

  nearest = old_line.find_min_by(dash => distance(dash, patch)) else panic("there's no old line")
  expect_on_but(painted, wanted, moved: nearest)
}

pub fn expect_to_hold(job: Job, bright: [Stretch], old_line: [Stretch], patch: Stretch) {
  painted = job.repaint(bright + [patch], old_line)
  expect_only_nearest_moved(painted, clean: job.repaint(bright, old_line), old_line, patch)
}
