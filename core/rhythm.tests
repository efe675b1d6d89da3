// These show that the claims' limits on a doubt are reached, and so aren't idly loose.

const meter = 1_000_000

// Its gate is 1.5 m.
const line = Pattern { dash: 3 * meter, gap: 9 * meter }

fn mark_at(start: Int, length: Int = line.dash) -> Mark { Mark { start, end: start + length } }

// Locks onto a second mark that's `late` for the first.
fn locked(first_dash: FirstDash, first: Mark, late: Int, sensor_start: Int = 0) -> Rhythm {
  var rhythm = Rhythm(line, first_dash, sensor_start)
  rhythm.follow(first)
  _ = rhythm.plan_dash(reach: first.end, sensor: first.end, under_sensor: none)
  rhythm.try_lock(mark_at(first.start + line.cycle() + late, line.dash / 2))
  rhythm
}

fn Rhythm.doubt_distance(self) -> Int? { @doubt.map(doubt => doubt.beat.next - @beat.next) }

test "the end of the mark that took a lock can move the phase by the whole gate" {
  late = each(-1_500_000, 1_500_000)
  var rhythm = locked(:on_old_line, mark_at(12 * meter), late)
  expect rhythm.beat.next == 24 * meter and rhythm.doubt_distance() == late
  rhythm.follow(mark_at(24 * meter + late))
  expect rhythm.beat.next == 24 * meter + late and rhythm.beat.cycle_offset == 0
}

test "a doubted beat can part from the rhythm by an eighth of a dash with each dash" {
  var rhythm = locked(:after(12 * meter), mark_at(12 * meter), late: 1_500_000)
  for age in 0..=8 {
    expect rhythm.doubt_distance() == 1_500_000 + age * line.dash / 8
    _ = rhythm.plan_dash(reach: rhythm.beat.next, sensor: rhythm.beat.next, under_sensor: none)
  }
}

test "a mark outside the gate takes no lock, though the sensor missed half of the first old dash" {
  seen = mark_at(13_500_000, line.dash / 2)
  rhythm = locked(:after(12 * meter), seen, late: 1_500_000, sensor_start: seen.start)
  expect rhythm.trust is :free_sure and rhythm.beat.next == 24 * meter
}
