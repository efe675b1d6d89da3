// Remembers where the hold switch was on, and works out what that leaves of a dash.
import ./plan { Dash }
import ./units { Length, Position }

pub const capacity = 16

pub data Stretch { start: Position, end: Position }

pub type Holds {
  // Where the sensor was when the switch went on, or none if it's off.
  pub readonly since: Position? = none,
  // The latest stretches that were released, in the order of the road.
  stretches: [Stretch; capacity] = [Stretch { start: 0, end: 0 }; capacity],
  count: Count = 0,
  // The end of the last stretch that was forgotten. All the road before it counts as held.
  forgotten_to: Position = Int.min_value(),
  // Every stretch that was released, which only proofs keep.
  pub readonly log: ProofOnly<List<Stretch>> = proof_only([]),
}
  // However often the switch is flicked, all the road that was held still counts as held.
  claim every held in @log {
    held.end <= @forgotten_to or any at in 0..@count {
      @stretches[at].start <= held.start and held.end <= @stretches[at].end
    }
  }

  // And nothing else does, while there's room for every stretch.
  claim if @log.size <= capacity {
    @stretches[..@count] == @log and @forgotten_to == Int.min_value()
  }

  claim every at in 0..@count { @stretches[at].start <= @stretches[at].end <= @latest() }
  claim every at in 0..@count {
    every later in at + 1..@count { @stretches[at].end <= @stretches[later].start }
  }
  claim every at in 0..@count { @forgotten_to <= @stretches[at].start }
  claim @forgotten_to <= @latest()
  claim every held in @log { held.end <= @latest() }

// Where the switch last moved.
pub spec fn Holds.latest(self) -> Int { @since else @log.last()?.end else Int.min_value() }

// Says whether a dash and its margins are outside every stretch that was ever held, and aren't
// parted by an empty one.
pub spec fn Holds.is_clear(self, dash: Dash) -> Bool {
  start = dash.start - dash.front_margin
  end = dash.end + dash.back_margin
  end <= (@since else end) and every held in @log { held.end <= start or end <= held.start }
}

// Says whether none of this road counts as held, going by what's remembered.
spec fn Holds.is_free(self, start: Int, end: Int) -> Bool {
  @forgotten_to <= start
    and end <= (@since else end)
    and every at in 0..@count { @stretches[at].end <= start or end <= @stretches[at].start }
}

type Count = Int where 0 <= it <= capacity

pub fn Holds.new() -> Holds { Holds {} }

pub fn Holds.is_on(self) -> Bool { @since is not none }

pub fn Holds.begin(edit self, at: Position) {
  require @since is none
  proved require @latest() <= at

  claim identical(self, Holds { ..old self, since: at })

  @since = at
}

// Ends the stretch. No dash that's still to be trimmed starts before `needed_from`.
pub fn Holds.end(edit self, at: Position, needed_from: Position) {
  proved require @latest() <= at

  claim @since is none
    and old @since is some(from)
    and @log == old @log + [Stretch { start: from, end: at }]

  // If there's a place for this stretch, no other road that's still needed comes to count as held.
  claim if old @count < capacity or old @stretches[0].end <= needed_from {
    every from: Int {
      every to: Int {
        if needed_from <= from and (old self).is_free(from, to) { @is_free(from, to) }
      }
    }
  }

  // Nor does any road past it.
  claim every from: Int {
    if at <= from { @is_free(from, Int.max_value()) }
  }

  start = @since.take() else panic("the switch is off")
  if @count == capacity and @stretches[0].end <= needed_from {
    @forgotten_to = @stretches[0].end
    for n in 1..capacity { @stretches[n - 1] = @stretches[n] }

    @count -= 1
  }

  if @count == capacity {
    // With no place for this stretch, the road since the one before it is held too.
    @stretches[capacity - 1].end = at
  } else {
    @stretches[@count] = Stretch { start, end: at }
    @count += 1
  }

  @log = proof_only(@log + [Stretch { start, end: at }])
}

// Returns the first unbroken part of a dash that's outside every stretch, and is at least half of
// its pattern's length. While the switch is on, its stretch reaches on forever. The part gets a
// bead margin at each end, as far as the nearest stretch.
pub fn Holds.trim(self, dash: Dash, margin: Length = 0) -> Dash? {
  claim never panics
  claim terminates
  claim if result is some(left) {
    @is_clear(left)
      and dash.start <= left.start
      and left.end <= dash.end
      and 2 * (left.end - left.start) >= dash.pattern.dash
      and left.pattern == dash.pattern
  }

  // No such part is overlooked, and none of the one that's returned is lost.
  claim every from in dash.start..dash.end {
    every to in from..=dash.end {
      if 2 * (to - from) >= dash.pattern.dash and @is_free(from, to) {
        result is some(left) and left.start <= from and (to <= left.end or left.end <= from)
      }
    }
  }

  // Each margin is whole, unless any more of it would be held.
  claim if result is some(left) {
    left.has_margins_within(margin)
      and (left.front_margin == margin
        or not @is_free(left.start - left.front_margin - 1, left.end))
      and (left.back_margin == margin or not @is_free(left.start, left.end + left.back_margin + 1))
  }

  claim if @since is none and @log.size == 0 and dash.end - dash.start == dash.pattern.dash {
    result is some(left) and left.start == dash.start and left.end == dash.end
  }

  var free_from = @forgotten_to
  for stretch in @stretches[..@count] {
    if part_of(dash, margin, free_from, stretch.start) is some(found) { return found }
    free_from = stretch.end
  }

  part_of(dash, margin, free_from, if @since is some(at) { at } else { i128(dash.end) + margin })
}

fn part_of(dash: Dash, margin: Length, free_from: Position, free_to: i128) -> Dash? {
  start = max(dash.start, free_from)
  end = Int(min(i128(dash.end), free_to))
  if 2 * (i128(end) - start) < dash.pattern.dash { return none }
  Dash {
    ..dash,
    start,
    end,
    front_margin: Int(min(i128(start) - free_from, margin)),
    back_margin: Int(min(free_to - end, margin)),
  }
}
