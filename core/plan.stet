// A row of dashes, which keeps those that have yet to be judged or finished.
import ./pattern { Pattern }
import ./units { Length, Position }

pub const capacity = 16

// A dash keeps its own pattern, since the driver's may have been changed by the time it's sprayed.
pub data Dash {
  start: Position,
  end: Position,
  pattern: Pattern,
  // How far its beads run past each end. These are set as it's trimmed, since a hold can shorten
  // either.
  front_margin: Length = 0,
  back_margin: Length = 0,
}

pub fn Dash.is_empty(self) -> Bool { @end <= @start }

pub spec fn Dash.has_margins_within(self, margin: Int) -> Bool {
  @front_margin <= margin and @back_margin <= margin
}

// Says whether it starts more than half a dash before this place.
pub spec fn Dash.is_well_before(self, place: Int) -> Bool { 2 * @start < 2 * place - @pattern.dash }

// Returns all the road that gets this dash's beads.
pub fn Dash.with_margins(self) -> Dash {
  Dash { start: @start - @front_margin, end: @end + @back_margin, pattern: @pattern }
}

// Returns what lies before `at`. That's empty, with no margins, if the cut would leave less than
// `shortest`.
fn Dash.before(self, at: Position, shortest: Length) -> Dash {
  if @end <= at {
    return Dash { ..self, back_margin: min(@back_margin, at - @end) }
  }

  start = min(@start, at)
  if start == at or at - start < shortest { return Dash { start, end: start, pattern: @pattern } }
  Dash { ..self, end: at, back_margin: 0 }
}

// This fills a plan's places until they're used.
const no_dash = Dash { start: 0, end: 0, pattern: Pattern { dash: 1, gap: 1 } }

// A ring of the latest dashes, which are numbered from 0 in the order of the road.
pub type Plan { dashes: [Dash; capacity] = [no_dash; capacity], pub readonly count: Int = 0 }
  where count >= 0

pub fn Plan.new() -> Plan { Plan {} }

// Says whether a dash can be added without forgetting the one with this number.
pub fn Plan.has_room(self, oldest_needed: Int) -> Bool { @count - capacity < oldest_needed }

pub fn Plan.add(edit self, dash: Dash) {
  claim @count == old @count + 1 and @get(old @count) == dash
  claim every number in max(@count - capacity, 0)..old @count {
    @get(number) == (old self).get(number)
  }

  @dashes[@count % capacity] = dash
  @count += 1
}

// Takes away whatever lies past `at`. Each dash keeps its number, even if nothing is left of it.
pub fn Plan.cut(edit self, at: Position, shortest: Length = 0) {
  claim @count == old @count
  claim every number in max(@count - capacity, 0)..@count {
    @get(number) is some(dash)
      and (old self).get(number) is some(was)
      and dash == cut_dash(was, at, shortest)
  }

  for edit dash in @dashes { dash = dash.before(at, shortest) }
}

// A dash or a margin that runs past a cut ends there, unless that leaves too little of the dash.
pub spec fn cut_dash(dash: Dash, at: Position, shortest: Int) -> Dash {
  if dash.end + dash.back_margin <= at { return dash }
  if dash.end <= at { return Dash { ..dash, back_margin: at - dash.end } }
  if dash.start >= at { return Dash { start: at, end: at, pattern: dash.pattern } }
  if at - dash.start >= shortest { return Dash { ..dash, end: at, back_margin: 0 } }
  Dash { start: dash.start, end: dash.start, pattern: dash.pattern }
}

// Says whether nothing is left of any dash that starts well before this place.
pub spec fn Plan.keeps_to(self, place: Int) -> Bool {
  every number in max(@count - capacity, 0)..@count {
    @get(number) is some(dash) and (dash.is_empty() or not dash.is_well_before(place))
  }
}

// Returns none if that dash isn't planned yet.
pub fn Plan.get(self, number: Int) -> Dash? {
  require number >= 0 and number >= @count - capacity

  if number < @count { @dashes[number % capacity] } else { none }
}
