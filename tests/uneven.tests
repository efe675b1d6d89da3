// Lines of whole dashes whose gaps vary.
import random
import stripe { FirstDash, Pattern, Rig, feet, inches }
import ../road { Stretch, Wear }
import ../truck { county_rig }
import ./helpers/lines { expect_on, overlap, whole, worn_line }
import ./helpers/patterns { dotted, highway, long_dashes, plays }
import ./helpers/runs { Job, Run, noisy_job }

// Returns these starts, and then one every `cycle` as far as `last`.
fn and_every(starts: [Int], cycle: Int, last: Int) -> List<Int> {
  from = starts[starts.size - 1]
  starts + List.filled_by((last - from) / cycle, n => from + (n + 1) * cycle)
}

test "gaps of 32, 30, 31 and then 28 ft leave no dash missed" {
  old_line = whole(and_every([100, 142, 182, 223, 261], 38, last: 679))
  var run = Run(bright: old_line)
  run.expect_painted(to: feet(694), old_line)
}

test "going from a 38 ft cycle to a 42 ft one leaves no dash missed" {
  old_line =
    whole(and_every(and_every(and_every([100], 40, last: 260), 38, last: 640), 42, last: 892))
  var run = Run(bright: old_line)
  run.expect_painted(to: feet(907), old_line)
}

// Gaps come in runs, often at their limits, since the worst is a change from one even line to
// another.
fn draw_uneven_line(edit rng: random.Rng, pattern: Pattern, play: Int) -> List<Stretch> {
  var dashes = List<Stretch>(), start = feet(60)
  for _ in 0..5 {
    usual = [-play, play, 0, rng.between(-play, play)][rng.below(4)]
    jitter = inches([0, 0, 1, 4][rng.below(4)])
    for _ in 0..rng.between(1, 5) {
      dashes.push(Stretch { start, end: start + pattern.dash })
      start += pattern.cycle() + (usual + rng.between(-jitter, jitter)).clamp(-play, play)
    }
  }

  dashes
}

test "every dash of a found line is painted on, with its gaps in any order up to README's play" (
  seed: u64,
) {
  var rng = random.new(seed)
  (pattern, play) = each(plays)
  lead = if pattern == long_dashes { 12 } else { 10 }
  old_line = draw_uneven_line(edit rng, pattern, play)
  waits = rng.below(2) == 0
  first: FirstDash = if waits { :on_old_line } else { :after(old_line[0].start) }
  rig = Rig { ..county_rig, sensor_lead: feet(if rng.below(4) == 0 { 30 } else { lead }) }
  var run = Run(Job { pattern, first, speed: u16(rng.between(4000, 6500)), rig }, old_line)
  run.expect_painted(to: old_line[old_line.size - 1].end + feet(3), old_line[Int(waits)..])
}

// At 9 m/s, the dash at 428 is due before the sensor gets to the old one at 436. It has to go
// there, since the mark at 394 could have been a patch in a worn-away dash's place.
test "with too little lead for the speed, two long gaps after short ones cost one dash" {
  old_line = [200, 238, 276, 314, 352, 394, 436, 478, 520]
  var run = Run(Job { first: :after(feet(200)), speed: 9000 }, whole(old_line))
  run.expect_painted(to: feet(540), whole(old_line.map(start => if start == 436 {
    428
  } else {
    start
  })))
}

test "each unevenly spaced dash is painted on, whether it's longer or shorter than the sensor's lead" {
  pattern = each(highway, dotted)
  old_road = worn_line(pattern, 40, Wear { unevenness: pattern.dash / 8 }, seed: each(0..3))
  to = old_road.dashes[39].end + feet(4)
  painted = Job { ..noisy_job, speed: u16(each(2500, 9000)), pattern }.paint(old_road.bright, to)
  expect_on(painted[2..], old_road.dashes[2..], within_mm: 45)
}

test "on short lines whose gaps are uneven by 2 ft, 98.4% of the old paint is covered" {
  var covered = 0, bright = 0
  for seed in 0..40 {
    old_road = worn_line(highway, 10, Wear { unevenness: feet(2) }, seed)
    painted =
      Job { ..noisy_job, speed: 5400 }.paint(old_road.bright, to: old_road.dashes[9].end + feet(5))
    covered += old_road.bright.sum(part => painted.sum(dash => overlap(part, dash)))
    bright += old_road.bright.sum(part => part.length())
  }

  expect 1000 * covered >= 984 * bright
}
