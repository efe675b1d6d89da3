// Laws about whole journeys, each stated on a function that makes the real calls. The package's
// users can't import this file.
part laws/holes, laws/even_line
part laws/even_line/tick, laws/even_line/wheel, laws/even_line/sensor, laws/even_line/tracking
part laws/even_line/loop, laws/even_line/survey, laws/even_line/guns

import ./core/holds { Holds }
import ./core/judge { Event, Judge, Reach, passing }
import ./core/marks { Mark, MarkFinder }
import ./core/plan { Dash, Plan }
import ./core/rhythm {
  Doubt, Placing, Rhythm, are_on_cycle, centered, centered_is_nearest, error_from, error_of,
  has_only_exact_rows, shift_for,
}
import ./core/survey { Survey }
import ./core/units { Position }
import ./core/wheel { Calibration, Wheel }
import ./stripe { Driver, Length, Pattern, Reading, Rig, Valve, feet }
import ./truck { county_rig }

// While the switch is on, the sensor's reading has no say in a tick's commands, or in anything that
// the driver keeps for later ones.
pub fn ignores_held_road(
  driver: Driver,
  reading: Reading,
  other_reflectance: u16,
) -> ProofOnly<Bool> {
  proved require driver.is_held()

  claim result

  var one = copy driver, other = copy driver
  commands = one.tick(reading)
  other_commands = other.tick(Reading { ..reading, reflectance: other_reflectance })
  proof_only(commands == other_commands and identical(one, other))
}

// On a road with no markings, dash n is planned exactly n cycles after the first, however the truck
// is driven. That holds even if the road has one bright patch, of any size and in any place. It's
// under the sensor during the ticks patch_from..patch_to, which may be none.
pub fn cross_unmarked_road(
  rig: Rig,
  pattern: Pattern,
  first: Length,
  readings: [Reading],
  patch_from: Int,
  patch_to: Int,
) -> Driver {
  proved require every tick, reading in readings {
    (reading.reflectance >= rig.bright_from) == (patch_from <= tick < patch_to)
  }

  claim if succeeds { is_on_pattern(result, pattern, first) }

  var driver = Driver(rig, pattern, :after(first))
  for tick, reading in readings {
    invariant driver.rig == rig and is_on_pattern(driver, pattern, first)
    invariant driver.rhythm.trust.lock is :free and driver.rhythm.requested is none
    invariant driver.rhythm.doubt is none and driver.asked_start == first
    invariant driver.rhythm.earliest <= driver.rhythm.beat.next

    // It takes a stray mark and a second one to lock, and the patch can only be one at a time.
    invariant driver.rhythm.stray is none or driver.marks.current is none
    invariant if tick <= patch_from { driver.marks.current is none }
    invariant if tick <= max(patch_from, patch_to) { driver.rhythm.stray is none }

    _ = driver.tick(reading)
  }

  driver
}

spec fn is_on_pattern(driver: Driver, pattern: Pattern, first: Int) -> Bool {
  cycle = pattern.dash + pattern.gap
  count = driver.plan.count
  driver.pattern() == pattern
    and driver.rhythm.beat.next == first + count * cycle
    and every n in max(count - plan.capacity, 0)..count {
      driver.plan.get(n) is some(dash)
        and dash.start == first + n * cycle
        and dash.end == dash.start + pattern.dash
    }
}
