// Why the guns keep up with the plan on an even old line, so that it has room when a dash is due.
part of proved

spec fn OldLine.is_keeping_up(self, dash_number: Int, nozzle: Int) -> Bool {
  nozzle < @start(dash_number + 1) - @pattern.gap / 4
}

spec fn OldLine.has_trials_in_place(self, log: [Event]) -> Bool {
  opaque
  every n, event in log {
    event is :tried(trial) and @is_keeping_up(n, trial.dash.end + trial.dash.back_margin)
  }
}

proof fn trials_stay_in_place(
  line: OldLine,
  before: Judge,
  after: Judge,
  planned: Plan,
  holds: Holds,
  reach: Reach,
  sensor: Int,
  speed: Int,
) {
  require is_ordinary(line.pattern),
    line.is_repainted(planned),
    4 * before.bead_margin < line.pattern.gap
  require line.has_trials_in_place(before.log),
    after.has_reviewed(before, planned, holds, reach, sensor, speed)
  require holds.since is none,
    holds.log.size == 0,
    before.held_back == 0,
    before.log.size == before.passed.count + before.left_out

  claim line.has_trials_in_place(after.log)
  claim after.held_back == 0 and after.log.size == after.passed.count + after.left_out
}

// A gun that has gone from `was_at` to `nozzle` has either moved on to its next dash, or is short
// of the end of its own and its margin, or is waiting for one that hasn't been judged.
proof fn gun_keeps_up(
  line: OldLine,
  before: Judge,
  after: Judge,
  planned: Plan,
  was_on: Int,
  number: Int,
  was_at: Int,
  nozzle: Int,
) {
  require is_ordinary(line.pattern), line.is_repainted(planned), line.has_trials_in_place(after.log)
  require before.left_out <= after.left_out, was_at <= nozzle <= was_at + blur
  require planned.count - after.left_out - plan.capacity <= number <= after.passed.count
  require number >= 0, after.log.size <= planned.count
  require line.is_keeping_up(was_on + before.left_out, was_at),
    line.is_keeping_up(planned.count, nozzle)
  require nozzle < (planned.get(after.log.size)?.start else nozzle + 1)
  require number > was_on
    or (number == was_on
      and if after.passed.get(number) is some(dash) { nozzle < dash.end + dash.back_margin })

  claim line.is_keeping_up(number + after.left_out, nozzle)

  passed_dash_is_behind(line, after.log, after.paint, after.beads, after.bead_margin, number)
  prove if number > was_on {
    line.start(was_on + before.left_out + 2) <= line.start(number + after.left_out + 1)
  }
}

// A dash that passed is no farther along the line than if all that were left out came before it.
proof fn passed_dash_is_behind(
  line: OldLine,
  log: [Event],
  paint: Valve,
  beads: Valve,
  margin: Int,
  number: Int,
) {
  require line.has_trials_in_place(log)

  spec passed = passing(log, paint, beads, margin)

  claim if 0 <= number < passed.size {
    line.is_keeping_up(
      number + log.size - passed.size,
      passed[number].end + passed[number].back_margin,
    )
  }

  if log.size > 0 {
    passed_dash_is_behind(line, log[..log.size - 1], paint, beads, margin, number)
  }
}
