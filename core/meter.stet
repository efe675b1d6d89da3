// Counts what comes out of a gun. That isn't what was commanded, since a valve opens and closes
// after different delays, and doesn't move at all for a command that's shorter than its delay.
import ./gun { Valve }

// How far the truck went in one millisecond, and the command that the valve was given at its end.
pub data Tick { moved: Int, is_on: Bool }

pub type Meter {
  pub readonly valve: Valve,
  is_spraying: Bool = false,
  // How many milliseconds the valve has been disobeying its command.
  lag: Size = 0,
  pub readonly milliseconds: Int = 0,
  pub readonly length: Int = 0,
  // Every tick so far, which only proofs keep.
  pub readonly log: ProofOnly<List<Tick>> = proof_only([]),
}
  claim @is_spraying == is_spraying_after(@log, @valve)
  claim @lag == held_for(@log, not @is_spraying)
  claim @milliseconds == sprayed_time(@log, @valve) and @length == sprayed_length(@log, @valve)

// Counts the latest ticks in a row that gave this command.
pub spec fn held_for(log: [Tick], is_on: Bool) -> Int {
  claim result >= 0

  last = log.last() else return 0
  if last.is_on == is_on { held_for(log[..log.size - 1], is_on) + 1 } else { 0 }
}

// A valve starts closed, and follows a command once that has been held for the whole of its delay.
pub spec fn is_spraying_after(log: [Tick], valve: Valve) -> Bool {
  claim if result { log.any(tick => tick.is_on) }

  if log.size == 0 or held_for(log, false) > valve.close_delay { return false }
  held_for(log, true) > valve.open_delay or is_spraying_after(log[..log.size - 1], valve)
}

pub spec fn sprayed_time(log: [Tick], valve: Valve) -> Int {
  // Nothing is counted for a gun that was never told to spray.
  claim 0 <= result <= log.size
  claim if result > 0 { log.any(tick => tick.is_on) }

  if log.size == 0 { return 0 }
  before = log[..log.size - 1]
  sprayed_time(before, valve) + Int(is_spraying_after(before, valve))
}

pub spec fn sprayed_length(log: [Tick], valve: Valve) -> Int {
  last = log.last() else return 0
  before = log[..log.size - 1]
  sprayed_length(before, valve) + if is_spraying_after(before, valve) { last.moved } else { 0 }
}

pub fn Meter.new(valve: Valve) -> Meter { Meter { valve } }

// Counts the millisecond that has just passed, in which the truck went `moved`, and then takes the
// new command.
pub fn Meter.record(edit self, moved: Int, is_on: Bool) {
  claim @log == old @log + [Tick { moved, is_on }]

  if @is_spraying {
    @milliseconds += 1
    @length += moved
  }

  delay = if is_on { @valve.open_delay } else { @valve.close_delay }
  if is_on != @is_spraying and @lag < delay { @lag += 1 } else { (@is_spraying, @lag) = (is_on, 0) }
  @log = proof_only(@log + [Tick { moved, is_on }])
}

// Works from the whole time, so that it only rounds once.
pub fn Meter.material(self) -> Int { Int(i128(@milliseconds) * @valve.flow / 1000) }
