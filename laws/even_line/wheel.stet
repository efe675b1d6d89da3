// Why the wheel of a truck that keeps to 7 m/s never moves more than the blur in a tick.
part of proved

spec fn most_pulses(calibration: Calibration) -> Int {
  blur * calibration.pulses / calibration.distance
}

// No tick has moved the wheel more than 12 mm.
spec fn is_slow(wheel: Wheel) -> Bool {
  every pulses in wheel.log { pulses <= most_pulses(wheel.calibration) }
}

proof fn slow_wheel_is_under_limit(wheel: Wheel) {
  require is_slow(wheel)

  claim wheel.recent_pulses * wheel.calibration.distance <= 128 * blur * wheel.calibration.pulses

  spec most = most_pulses(wheel.calibration)
  spec latest = wheel.log[max(wheel.log.size - 128, 0)..]
  prove latest.sum() <= latest.size * most
  prove wheel.recent_pulses <= 128 * most
}

// The wheel is less than a pulse behind the truck.
proof fn pulses_fit_move(calibration: Calibration, traveled: Int, moved: Int) {
  require calibration.distance <= 5000 * calibration.pulses, traveled >= 0, 0 <= moved <= 7000

  spec before = traveled * calibration.pulses / calibration.distance
  spec after = (traveled + moved) * calibration.pulses / calibration.distance

  claim after - before <= most_pulses(calibration)
  claim traveled + moved - 5000
    <= after * calibration.distance / calibration.pulses
    <= traveled + moved
}
