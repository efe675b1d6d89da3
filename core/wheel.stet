// Turns the measuring wheel's pulses into a position and a speed.
import ./units { Length, Position, Speed }

// Speed is the mean over this many ticks of a millisecond. A longer window would be smoother, but
// slower to notice braking.
pub const window = 128

// The wheel gives `pulses` pulses over a measured `distance`. As a ratio, that's exact even when
// one pulse isn't a whole number of micrometers.
pub data Calibration { pulses: u32, distance: Length } where pulses > 0 and distance > 0

pub type Wheel {
  pub readonly calibration: Calibration,
  pub readonly total_pulses: Int = 0,
  pub readonly position: Position = 0,
  // The fraction of a micrometer that `position` leaves out, times calibration.pulses.
  carry: Size = 0,
  // A ring of each tick's pulses, and their sum.
  history: [u8; window] = [0; window],
  oldest: Slot = 0,
  pub readonly recent_pulses: Size = 0,
  // Every tick's pulses, which only proofs keep.
  pub readonly log: ProofOnly<List<Int>> = proof_only([]),
}
  // The position is the exact distance, rounded down once, however far the wheel has rolled.
  claim @position * @calibration.pulses + @carry == @total_pulses * @calibration.distance
  claim @carry < @calibration.pulses
  claim @recent_pulses == @history.sum(pulses => Int(pulses))

  // The ring holds the end of the log. Before the first tick, the wheel stood still.
  claim @recent_pulses == latest_pulses(@log)
  claim every ticks in 0..window {
    @pulses_ago(ticks) == if ticks < @log.size { @log[@log.size - 1 - ticks] } else { 0 }
  }

// Adds up the pulses of the last 128 ms.
pub spec fn latest_pulses(log: [Int]) -> Int { log[max(log.size - 128, 0)..].sum() }

type Slot = Int where 0 <= it < window

pub fn Wheel.new(calibration: Calibration) -> Wheel { Wheel { calibration } }

// Takes one tick's pulses.
pub fn Wheel.roll(edit self, pulses: u8) {
  claim @total_pulses == old @total_pulses + pulses
  claim @log == old @log + [Int(pulses)]
  claim @pulses_ago(0) == pulses
  claim every ticks in 1..window { @pulses_ago(ticks) == (old self).pulses_ago(ticks - 1) }

  scaled = @carry + Int(pulses) * @calibration.distance
  @position += scaled / @calibration.pulses
  @carry = scaled % @calibration.pulses
  @total_pulses += pulses

  @recent_pulses = @recent_pulses - @history[@oldest] + pulses
  @history[@oldest] = pulses
  @oldest = (@oldest + 1) % window
  @log = proof_only(@log + [Int(pulses)])
}

spec fn Wheel.pulses_ago(self, ticks: Int) -> Int {
  @history[(@oldest - 1 - ticks).floor_mod(window)]
}

pub fn Wheel.speed(self) -> Speed {
  // It's the distance of the last 128 ms over that time, rounded down.
  spec scaled_distance = latest_pulses(@log) * @calibration.distance

  claim result * 128 * @calibration.pulses <= scaled_distance
  claim scaled_distance < (result + 1) * 128 * @calibration.pulses

  @recent_pulses * @calibration.distance / (Int(@calibration.pulses) * window)
}

// Says whether the window's mean speed reaches `speed`, even if `doubted` of its pulses are left
// out.
pub fn Wheel.reaches(self, speed: u16, doubted: u8) -> Bool {
  (@recent_pulses - doubted) * @calibration.distance >= Int(speed) * window * @calibration.pulses
}
