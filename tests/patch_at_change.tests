// A bright patch near a change of pattern, which ends the driver's being sure of the line.
import random
import stripe { feet }
import ./helpers/lines { even_dashes, expect_on }
import ./helpers/patches {
  draw_patch, draw_survivors, expect_on_but, expect_to_hold, patch_job, patch_past,
}
import ./helpers/patterns { dotted, highway, long_dashes }
import ./helpers/runs { Change, Job }

const changing_job = Job { ..patch_job, change: Change { at: feet(150), pattern: long_dashes } }

test "a patch just before a new pattern's second dash moves no other" {
  old_line = even_dashes(highway, feet(20), 4) + even_dashes(long_dashes, feet(180), 6)
  painted = changing_job.repaint(old_line + [patch_past(214, 2)], old_line)
  expect_on_but(painted, old_line, moved: 5)
}

// The driver can't tell this patch from a new line that starts a little late.
test "a dash-long patch in place of a new pattern's first dash moves the rest until the line is found" {
  old_line = even_dashes(highway, feet(20), 4) + even_dashes(long_dashes, feet(180), 7)
  bright = old_line[..4] + even_dashes(long_dashes, feet(182), 1) + old_line[7..]
  painted = changing_job.repaint(bright, old_line)

  // Finding it takes two old dashes in a row, so the first of those is missed too.
  expect_on(
    painted,
    old_line[..4] + even_dashes(long_dashes, feet(182), 4) + old_line[8..],
    within_mm: 50,
  )
}

test "from a new pattern's first dash, a patch moves only the nearest" (seed: u64) {
  var rng = random.new(seed)
  (pattern, next) =
    each((highway, long_dashes), (long_dashes, highway), (highway, dotted), (dotted, highway))
  before = even_dashes(pattern, feet(20), 3)
  after = even_dashes(next, feet(20) + 3 * pattern.cycle(), 7)
  patch = draw_patch(edit rng, near: before[2..] + after[..3])
  change = Change { at: before[2].start + feet(1), pattern: next }
  job = Job { ..patch_job, pattern, change }
  expect_to_hold(job, before + draw_survivors(edit rng, after), before + after, patch)
}
