test "position and speed match a wheel that keeps every pulse" (
  calibration: Calibration,
  bursts: List<(u8, u8)>,
) {
  var wheel = Wheel(calibration), all = List<Int>()
  for (pulses, ticks) in bursts {
    for _ in 0..ticks {
      wheel.roll(pulses)
      all.push(pulses)
    }

    expect wheel.position == all.sum() * calibration.distance / calibration.pulses
    expect wheel.speed()
      == all.last_items(128).sum() * calibration.distance / calibration.pulses / 128
  }
}

test "pulses of a third of a millimeter add up to whole meters" {
  var wheel = Wheel(Calibration { pulses: 3, distance: 1000 })
  for _ in 0..3000 { wheel.roll(1) }
  expect wheel.position == 1_000_000
}

test "a doubted pulse doesn't count toward a speed" {
  var wheel = Wheel(Calibration { pulses: 1, distance: 1000 })
  for _ in 0..128 { wheel.roll(1) }
  expect wheel.reaches(1000, doubted: 0) and not wheel.reaches(1001, doubted: 0)
  expect wheel.reaches(992, doubted: 1) and not wheel.reaches(993, doubted: 1)
}
