// Drawn holds on a bare road at a steady speed, against a slow model that knows them all in
// advance.
import random
import stripe { Calibration, Driver, Pattern, Resume, Rig, Valve, feet, inches }
import ../road { Stretch }
import ../truck { Truck, county_rig }
import ./helpers/lines { expect_on }

data Hold { start: Int, end: Int, resume: Resume }

// A rig, a pattern and a speed, with every hold of the day.
data Model { rig: Rig, pattern: Pattern, speed: Int, holds: List<Hold> }

data Outcome { sprayed: List<Stretch> = [], beads: List<Stretch> = [], left_out: Int = 0 }

const first = feet(160)

// Returns where each whole dash starts, and where its line ends.
fn Model.dashes(self, until: Int) -> List<(Int, Int)> {
  var dashes = List<(Int, Int)>(), next: Int? = first
  for hold in @holds.filter(hold => hold.resume is not :in_step) {
    for start in (next else hold.start)..hold.start by @pattern.cycle() {
      dashes.push((start, hold.start))
    }

    next = if hold.resume is :afresh { max(hold.end, hold.start + @pattern.gap / 2) } else { none }
  }

  for start in (next else until)..until by @pattern.cycle() {
    dashes.push((start, Int.max_value()))
  }

  dashes
}

// Returns the unbroken parts of some road that are outside every held stretch.
fn Model.parts(self, start: Int, end: Int) -> List<Stretch> {
  var parts: List<Stretch> = [Stretch { start, end }]
  for hold in @holds {
    parts = parts.flat_map(
      piece => [
        Stretch { start: piece.start, end: min(piece.end, hold.start) },
        Stretch { start: max(piece.start, hold.end), end: piece.end },
      ][..].filter(side => side.length() > 0)
    )
  }

  parts
}

// Returns the unbroken road that's within a margin of this paint, and isn't held.
fn Model.beads_for(self, paint: Stretch) -> Stretch {
  around = @parts(paint.start - @rig.bead_margin, paint.end + @rig.bead_margin)
  around.first_where(piece => piece.end > paint.start) else panic("the paint is held")
}

// Where the paint gun is when the first valve has to be told to open.
fn Model.first_opening(self, paint: Stretch) -> Int {
  min(
    paint.start - @speed * @rig.paint.open_delay,
    @beads_for(paint).start + @rig.bead_trail - @speed * @rig.beads.open_delay,
  )
}

fn Model.is_too_short(self, length: Int) -> Bool {
  9 * length < 10 * @speed * max(@rig.paint.close_delay, @rig.beads.close_delay)
}

// Works out the dashes that start before `until`.
fn Model.outcome(self, until: Int) -> Outcome {
  var outcome = Outcome {}
  for (start, line_end) in @dashes(until) {
    end = start + @pattern.dash
    for piece in @parts(start, min(end, line_end)) {
      // A hold that begins after a part was judged has no say in the verdict.
      judged_at = @first_opening(piece) + @rig.sensor_lead
      length = if piece.end < judged_at { piece.length() } else { end - piece.start }
      if 2 * length < @pattern.dash { continue }
      gap = min(@pattern.gap, piece.start - (outcome.sprayed.last()?.end else -feet(100)))
      if @is_too_short(length)
          or 9 * gap < 10 * @speed * @rig.paint.open_delay
          or 9 * (gap - 2 * @rig.bead_margin) < 10 * @speed * @rig.beads.open_delay {
        outcome.left_out += 1
      } else {
        outcome.sprayed.push(
          if @is_too_short(piece.length()) { Stretch { ..piece, end: piece.start } } else { piece }
        )
      }

      break
    }
  }

  sprayed = outcome.sprayed.filter(piece => piece.length() > 0)
  Outcome { ..outcome, sprayed, beads: sprayed.map(piece => @beads_for(piece)) }
}

fn draw_valve(edit rng: random.Rng) -> Valve {
  Valve { open_delay: u16(rng.between(20, 150)), close_delay: u16(rng.between(20, 150)), flow: 1 }
}

// A pulse is a millimeter and the speed is whole meters a second, so both are measured exactly. The
// sensor is at least as far ahead as README.md asks.
fn draw_model(edit rng: random.Rng, has_margin: Bool) -> Model {
  speed = 1000 * rng.between(2, 8)
  (paint, beads) = (draw_valve(edit rng), draw_valve(edit rng))
  longest = max(max(paint.open_delay, paint.close_delay), max(beads.open_delay, beads.close_delay))
  spare = inches(2) + rng.below(feet(rng.between(1, 20)))
  bead_trail = inches(rng.between(0, 60))
  pattern = Pattern { dash: inches(rng.between(18, 200)), gap: inches(rng.between(18, 200)) }
  bead_margin = if has_margin { rng.below(pattern.gap / 4) } else { 0 }
  rig = Rig {
    ..county_rig,
    wheel: Calibration { pulses: 1, distance: 1000 },
    sensor_lead: speed * longest * 10 / 9 + max(bead_margin - bead_trail, 0) + spare,
    bead_trail,
    bead_margin,
    paint,
    beads,
  }

  Model { rig, pattern, speed, holds: [] }
}

test "what's sprayed and left out is what the rules say, for up to 16 holds" (seed: u64) {
  var rng = random.new(seed)
  var model = draw_model(edit rng, has_margin: each(false, true))
  var driver = Driver(model.rig, model.pattern, :after(first)), truck = Truck(model.rig)
  speed = u16(model.speed)
  truck.drive(edit driver, to: first - model.rig.sensor_lead - feet(5), speed)
  for _ in 0..rng.between(1, 16) {
    truck.drive(edit driver, truck.position + rng.below(model.pattern.cycle()), speed)
    start = driver.position() + model.rig.sensor_lead
    driver.hold()
    truck.drive(
      edit driver,
      truck.position + max(rng.between(-model.pattern.dash / 4, model.pattern.dash), 0),
      speed,
    )
    resume: Resume = match rng.below(8) {
      0 => :on_old_line
      1..=3 => :afresh
      else => :in_step
    }

    driver.release(resume)
    model.holds.push(Hold { start, end: driver.position() + model.rig.sensor_lead, resume })
  }

  // A last hold ends the job, so that both guns can finish it.
  truck.drive(edit driver, truck.position + 2 * model.pattern.cycle(), speed)
  until = driver.position() + model.rig.sensor_lead
  driver.hold()
  model.holds.push(Hold { start: until, end: Int.max_value(), resume: :in_step })
  truck.drive(edit driver, until + feet(10), speed)

  wanted = model.outcome(until)
  expect_on(truck.paint.sprayed, wanted.sprayed, within_mm: 10)
  expect_on(truck.beads.sprayed, wanted.beads, within_mm: 10)
  expect driver.totals().dashes_left_out == wanted.left_out
}
