// A claim can't call a method that edits, so these make each call on a copy.
part of rhythm

pub data Placing { rhythm: Rhythm, dash: Dash? }

pub fn Rhythm.after_follow(self, finished: Mark?) -> Rhythm {
  var rhythm = self
  if finished is some(mark) { rhythm.follow(mark) }
  rhythm
}

pub fn Rhythm.after_measure(self, finished: Mark?) -> Rhythm {
  var rhythm = self
  if finished is some(mark) { rhythm.measure(mark) }
  rhythm
}

pub fn Rhythm.after_try_lock(self, under_sensor: Mark?) -> Rhythm {
  var rhythm = self
  if under_sensor is some(mark) { rhythm.try_lock(mark) }
  rhythm
}

pub fn Rhythm.after_place(self, reach: Position, sensor: Position, under_sensor: Mark?) -> Placing {
  var rhythm = self
  dash = rhythm.place(reach, sensor, under_sensor)
  Placing { rhythm, dash }
}

// Says whether a rhythm has this pattern, and has learned nothing from any mark.
pub spec fn Rhythm.is_new(self, pattern: Pattern) -> Bool {
  @pattern == pattern
    and @requested is none
    and @lock is not :locked
    and @stray is none
    and @doubt is none
    and not @is_steady
    and @survey == Survey()
}

// Lets a claim in another module compare all the rest of a rhythm.
pub spec fn Rhythm.without_request(self) -> Rhythm { Rhythm { ..self, requested: none } }
