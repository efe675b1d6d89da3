// Times one slow valve, so that its spray starts and stops at the ends of each planned dash.
import ./plan { Plan }
import ./units { Position, Speed }

pub data Valve {
  // The milliseconds from a command until the spray on the road starts, or stops.
  open_delay: u16,
  close_delay: u16,
  // What it passes in a second: microliters of paint, or milligrams of beads.
  flow: u32,
}

pub type Gun {
  pub readonly valve: Valve,
  pub readonly sprays_margins: Bool,
  // The number of the dash that it's spraying or waiting for.
  pub readonly dash_number: Int = 0,
  // Whether the valve is being told to open.
  pub readonly is_on: Bool = false,
} where dash_number >= 0

pub fn Gun.new(valve: Valve, sprays_margins: Bool = false) -> Gun { Gun { valve, sprays_margins } }

pub spec data Target { start: Int, end: Int }

// Returns the road that it's spraying or waiting for, or none if that dash isn't planned yet.
pub spec fn Gun.target(self, plan: Plan) -> Target? {
  dash = try plan.get(@dash_number)
  if @sprays_margins {
    Target { start: dash.start - dash.front_margin, end: dash.end + dash.back_margin }
  } else {
    Target { start: dash.start, end: dash.end }
  }
}

// Returns where the spray would start, if the valve were told to open now.
pub fn Gun.opening_point(self, nozzle: Position, speed: Speed) -> Position {
  nozzle + speed * @valve.open_delay
}

// Decides this tick's command.
pub fn Gun.steer(edit self, plan: Plan, nozzle: Position, speed: Speed, may_spray: Bool) {
  spec dash = (old self).target(plan)

  claim @is_on
    == (may_spray
      and dash is some(d)
      and (old @is_on or nozzle + speed * @valve.open_delay >= d.start)
      and nozzle + speed * @valve.close_delay < d.end
      and d.start < d.end)
  claim @dash_number
    == old @dash_number
      + Int(dash is some(d) and (nozzle + speed * @valve.close_delay >= d.end or d.start >= d.end))

  next = plan.get(@dash_number) else {
    @is_on = false
    return
  }

  target = if @sprays_margins { next.with_margins() } else { next }
  if nozzle + speed * @valve.close_delay >= target.end or target.is_empty() {
    @is_on = false
    @dash_number += 1
    return
  }

  // Once it's on it stays on, or a wobble in the measured speed would make the valve chatter.
  @is_on = may_spray and (@is_on or @opening_point(nozzle, speed) >= target.start)
}
