// Counts what comes out of a gun. That isn't what was commanded, since a valve opens and closes
// after different delays, and doesn't move at all for a command that's shorter than its delay.
import ./gun { Valve }

pub type Meter {
  is_spraying: Bool = false,
  // How many milliseconds the valve has been disobeying its command.
  lag: Size = 0,
  pub readonly milliseconds: Int = 0,
  pub readonly length: Int = 0,
}

pub fn Meter.new() -> Meter { Meter {} }

// Counts the millisecond that has just passed, in which the truck went `moved`, and then takes the
// new command.
pub fn Meter.record(edit self, valve: Valve, moved: Int, is_on: Bool) {
  if @is_spraying {
    @milliseconds += 1
    @length += moved
  }

  delay = if is_on { valve.open_delay } else { valve.close_delay }
  if is_on != @is_spraying and @lag < delay { @lag += 1 } else { (@is_spraying, @lag) = (is_on, 0) }
}

// Works from the whole time, so that it only rounds once.
pub fn Meter.material(self, valve: Valve) -> Int { Int(i128(@milliseconds) * valve.flow / 1000) }
