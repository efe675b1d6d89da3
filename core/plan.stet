// A row of dashes, which keeps those that have yet to be judged or finished.
import ./pattern { Pattern }
import ./units { Length, Position }

pub const capacity = 16

// A dash keeps its own pattern, since the driver's may have been changed by the time it's sprayed.
pub data Dash { start: Position, end: Position, pattern: Pattern }

pub fn Dash.is_empty(self) -> Bool { @end <= @start }

// Returns what lies before `at`. That's empty if the cut would leave less than `shortest`.
fn Dash.before(self, at: Position, shortest: Length) -> Dash {
  if @end <= at { return self }
  start = min(@start, at)
  Dash { ..self, start, end: if at - start < shortest { start } else { at } }
}

// This fills a plan's places until they're used.
const no_dash = Dash { start: 0, end: 0, pattern: Pattern { dash: 1, gap: 1 } }

// A ring of the latest dashes, which are numbered from 0 in the order of the road.
pub type Plan { dashes: [Dash; capacity] = [no_dash; capacity], pub readonly count: Int = 0 }
  where count >= 0

pub fn Plan.new() -> Plan { Plan {} }

// Says whether a dash can be added without forgetting the one with this number.
pub fn Plan.has_room(self, oldest_needed: Int) -> Bool { @count - capacity < oldest_needed }

pub fn Plan.add(edit self, dash: Dash) {
  claim @count == old @count + 1 and @get(old @count) == dash
  claim every number in max(@count - capacity, 0)..old @count {
    @get(number) == (old self).get(number)
  }

  @dashes[@count % capacity] = dash
  @count += 1
}

// Takes away whatever lies past `at`. Each dash keeps its number, even if nothing is left of it.
pub fn Plan.cut(edit self, at: Position, shortest: Length = 0) {
  claim @count == old @count
  claim every number in max(@count - capacity, 0)..@count {
    @get(number) is some(dash)
      and (old self).get(number) is some(was)
      and dash == cut_dash(was, at, shortest)
  }

  for edit dash in @dashes { dash = dash.before(at, shortest) }
}

// A dash that runs past a cut ends there, unless that leaves too little of it.
pub spec fn cut_dash(dash: Dash, at: Position, shortest: Int) -> Dash {
  if dash.end <= at { return dash }
  if dash.start >= at { return Dash { ..dash, start: at, end: at } }
  Dash { ..dash, end: if at - dash.start >= shortest { at } else { dash.start } }
}

// Returns none if that dash isn't planned yet.
pub fn Plan.get(self, number: Int) -> Dash? {
  require number >= 0 and number >= @count - capacity

  if number < @count { @dashes[number % capacity] } else { none }
}
