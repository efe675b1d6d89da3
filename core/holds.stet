// Remembers where the hold switch was on, and works out what that leaves of a dash.
import ./plan { Dash }
import ./units { Position }

pub const capacity = 16

pub data Stretch { start: Position, end: Position }

pub type Holds {
  // Where the sensor was when the switch went on, or none if it's off.
  pub readonly since: Position? = none,
  // The latest stretches that were released, in the order of the road.
  stretches: [Stretch; capacity] = [Stretch { start: 0, end: 0 }; capacity],
  count: Count = 0,
  // The end of the last stretch that was forgotten. All the road before it counts as held.
  forgotten_to: Position = Int.min_value(),
}

type Count = Int where 0 <= it <= capacity

pub fn Holds.new() -> Holds { Holds {} }

pub fn Holds.is_on(self) -> Bool { @since is not none }

pub fn Holds.begin(edit self, at: Position) {
  require @since is none

  @since = at
}

// Ends the stretch. No dash that's still to be trimmed starts before `needed_from`.
pub fn Holds.end(edit self, at: Position, needed_from: Position) {
  start = @since.take() else panic("the switch is off")
  if @count == capacity and @stretches[0].end <= needed_from { @forget_oldest() }
  if @count == capacity {
    // With no place for this stretch, the road since the one before it is held too.
    @stretches[capacity - 1].end = at
  } else {
    @stretches[@count] = Stretch { start, end: at }
    @count += 1
  }
}

fn Holds.forget_oldest(edit self) {
  require @count == capacity

  @forgotten_to = @stretches[0].end
  for at in 1..capacity { @stretches[at - 1] = @stretches[at] }
  @count -= 1
}

// Returns the first unbroken part of a dash that's outside every stretch, and is at least half of
// its pattern's length. While the switch is on, its stretch reaches on forever.
pub fn Holds.trim(self, dash: Dash) -> Dash? {
  var start = max(dash.start, @forgotten_to)
  for stretch in @stretches[..@count] {
    if part_of(dash, start, stretch.start) is some(found) { return found }
    start = max(start, stretch.end)
  }

  part_of(dash, start, @since else dash.end)
}

fn part_of(dash: Dash, start: Position, limit: Position) -> Dash? {
  end = min(dash.end, limit)
  if 2 * (end - start) >= dash.pattern.dash { Dash { ..dash, start, end } } else { none }
}
