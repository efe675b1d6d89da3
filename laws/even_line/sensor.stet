// What the sensor makes of an even old line with one patch: every mark is an old dash, seen up to
// 12 mm early at each end, except for one that has the patch in it.
part of proved

// The road from the last old dash that the sensor finished, which is slot 0, and starts at `base`.
// At first that's a cycle before the line.
pub spec data Scene {
  pattern: Pattern,
  base: Int,
  patch: Mark,
  has_passed_dash: Bool,
  has_passed_patch: Bool,
}

// Which of the next three slots still have their old dash.
pub spec data Present { first: Bool, second: Bool, third: Bool }

pub spec fn Present.has(self, slot: Int) -> Bool {
  (slot == 1 and @first) or (slot == 2 and @second) or (slot == 3 and @third)
}

pub spec fn is_ordinary(pattern: Pattern) -> Bool { 750_000 <= pattern.dash <= pattern.gap }

pub spec fn Scene.cycle(self) -> Int { @pattern.dash + @pattern.gap }
pub spec fn Scene.gate(self) -> Int { min(@pattern.dash / 2, @pattern.gap / 4) }
pub spec fn Scene.hole(self) -> Int { @pattern.dash / 3 }
pub spec fn Scene.start(self, slot: Int) -> Int { @base + times(slot, @cycle()) }
pub spec fn Scene.end(self, slot: Int) -> Int { @start(slot) + @pattern.dash }

pub spec fn Scene.past_dash(self, slot: Int) -> Scene {
  Scene { ..self, base: @start(slot), has_passed_dash: true }
}

pub spec fn Scene.past_patch(self) -> Scene { Scene { ..self, has_passed_patch: true } }

pub spec fn Scene.is_on(self, present: Present, slot: Int, at: Int) -> Bool {
  present.has(slot) and @start(slot) <= at < @end(slot)
}

pub spec fn Scene.is_bright(self, present: Present, at: Int) -> Bool {
  @patch.start <= at < @patch.end
    or @is_on(present, 1, at)
    or @is_on(present, 2, at)
    or @is_on(present, 3, at)
}

// Says whether a slot has an old dash that the patch can't join.
pub spec fn Scene.is_clear(self, present: Present, slot: Int) -> Bool {
  room = @hole() + blur
  present.has(slot) and (@patch.end + room <= @start(slot) or @patch.start >= @end(slot) + room)
}

pub spec fn Scene.has_clear_dash(self, present: Present) -> Bool {
  @is_clear(present, 1) or @is_clear(present, 2) or @is_clear(present, 3)
}

pub spec fn is_seen_edge(seen: Int, edge: Int) -> Bool { edge - blur <= seen < edge }

// Returns the slot whose old dash a mark starts with, or 0 if there's none.
pub spec fn Scene.slot_of(self, mark: Mark) -> Int {
  if is_seen_edge(mark.start, @start(1)) { return 1 }
  if is_seen_edge(mark.start, @start(2)) { return 2 }
  if is_seen_edge(mark.start, @start(3)) { 3 } else { 0 }
}

// Says whether a mark is so far just an old dash, which the sensor is on or has barely left.
pub spec fn Scene.is_crossing(self, mark: Mark, sensor: Int) -> Bool {
  slot = @slot_of(mark)
  slot > 0 and mark.end < @end(slot) and sensor < @end(slot) + @hole()
}

// Says whether a mark that has just ended was an old dash and no more.
pub spec fn Scene.is_old_dash(self, mark: Mark, sensor: Int) -> Bool {
  end = @end(@slot_of(mark))
  @slot_of(mark) > 0 and is_seen_edge(mark.end, end) and (sensor - end - @hole()).abs() <= blur
}

// All that the rhythm needs to know about the mark that's under the sensor.
pub spec fn Scene.allows(self, current: Mark?, sensor: Int) -> Bool {
  bare_from = @end(0) + @hole() - blur
  sensor < @end(3) + @hole()
    and (sensor >= bare_from or not @has_passed_dash)
    and if current is some(mark) {
      mark.end <= sensor
        and (mark.start >= bare_from or not @has_passed_dash)
        and (@is_crossing(mark, sensor) or (not @has_passed_patch and @allows_patch(mark, sensor)))
    }
}

pub spec fn Scene.allows_patch(self, mark: Mark, sensor: Int) -> Bool {
  is_in_gate = mark.start <= @start(1) + @gate() + blur
  could_be_dash = mark.end - mark.start <= @pattern.dash + @gate()
  if @has_passed_dash and @slot_of(mark) == 0 {
    is_seen_edge(mark.start, @patch.start)
      and if is_in_gate and could_be_dash { sensor < max(mark.end + blur, @end(1)) + @hole() }
  }
}

// A mark grows to where the sensor is. If it has fallen behind, it catches up within a ninth of a
// dash of the next old one's start.
pub spec fn Scene.allows_growth(self, before: Mark?, from: Int, after: Mark?, to: Int) -> Bool {
  mark = after else return true
  earlier = before else return mark.start == from and mark.end == to
  mark == earlier
    or (mark.start == earlier.start
      and mark.end == to
      and (earlier.end == from
        or from <= @start(1) + @pattern.dash / 9 + 1
        or mark.start >= @start(1) - blur
        or mark.end >= @start(2) - blur
        or not @has_passed_dash))
}

// What's known of the finder when the wheel has put the sensor at `sensor`, and it's really at
// `at`.
pub spec fn Scene.is_sensed(
  self,
  present: Present,
  finder: MarkFinder,
  sensor: Int,
  at: Int,
) -> Bool {
  bare_from = @end(0) + @hole() - blur
  sensor <= at <= sensor + blur
    and (if @has_passed_dash { sensor >= bare_from })
    and (if @has_passed_patch { at >= @patch.end })
    and (every slot in 1..=3 {
      if @is_clear(present, slot) and at >= @start(slot) {
        @is_on_dash(present, slot, finder, sensor, at)
      }
    })
    and if finder.current is some(mark) {
      0 < finder.credit <= finder.peak_credit <= @hole()
        and mark.end <= sensor
        and (finder.credit == finder.peak_credit) == (mark.end == sensor)
        and (if @has_passed_dash { mark.start >= bare_from })
        and (if @is_on(present, 1, at) { finder.credit >= min(@hole(), 3 * (sensor - @start(1))) })
        and (@is_on_dash(present, @slot_of(mark), finder, sensor, at)
          or @is_on_patch(mark, finder.credit, sensor, at))
    } else {
      not (@is_on(present, 1, at) or @is_on(present, 2, at) or @is_on(present, 3, at))
        and if @has_passed_dash { not (@patch.start <= at < @patch.end) }
    }
}

pub spec fn Scene.is_on_dash(
  self,
  present: Present,
  slot: Int,
  finder: MarkFinder,
  sensor: Int,
  at: Int,
) -> Bool {
  mark = finder.current else return false
  present.has(slot)
    and is_seen_edge(mark.start, @start(slot))
    and at >= @start(slot)
    and if at < @end(slot) {
      mark.end == sensor and finder.credit == min(@hole(), 3 * (sensor - mark.start))
    } else {
      is_seen_edge(mark.end, @end(slot)) and finder.credit + sensor == mark.end + @hole()
    }
}

pub spec fn Scene.is_on_patch(self, mark: Mark, credit: Int, sensor: Int, at: Int) -> Bool {
  not @has_passed_patch
    and at >= @patch.start
    and (every slot in 1..=3 {
      if @patch.end + @hole() + blur <= @start(slot) {
        sensor + credit <= max(@patch.end, @end(slot - 1)) + @hole()
      }
    })
    and if @has_passed_dash and @slot_of(mark) == 0 {
      is_seen_edge(mark.start, @patch.start)
        and if at < @patch.end { mark.end == sensor } else { mark.end >= @patch.end - blur }
    }
}

pub proof fn sensed_is_allowed(
  scene: Scene,
  present: Present,
  finder: MarkFinder,
  sensor: Int,
  at: Int,
) {
  require is_ordinary(scene.pattern), scene.has_clear_dash(present)
  require scene.is_sensed(present, finder, sensor, at)

  claim scene.allows(finder.current, sensor)
}

// One tick moves the sensor from `from` to `to`, and really from `was_at` to `at`.
pub proof fn scan_keeps_sensed(
  scene: Scene,
  present: Present,
  before: MarkFinder,
  after: MarkFinder,
  from: Position,
  to: Position,
  was_at: Int,
  at: Int,
  is_bright: Bool,
) {
  require is_ordinary(scene.pattern), scene.has_clear_dash(present)
  require scene.is_sensed(present, before, from, was_at)
  require from < to <= at <= from + blur, was_at <= at, is_bright == scene.is_bright(present, at)
  require before.scanned(from, to, is_bright, scene.pattern) returns _
  require after == before.scanned(from, to, is_bright, scene.pattern)

  claim scene.allows_growth(before.current, from, after.current, to)
  claim if before.current is some(mark) and after.current is none {
    if scene.is_old_dash(mark, to) {
      every next: Present {
        scene.past_dash(scene.slot_of(mark)).is_sensed(next, after, to, at)
      }
    } else {
      not scene.has_passed_patch and scene.past_patch().is_sensed(present, after, to, at)
    }
  } else {
    scene.is_sensed(present, after, to, at)
  }
}
