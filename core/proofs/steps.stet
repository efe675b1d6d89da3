// A claim can't call a method that edits, so these make each call on a copy.
part of rhythm

pub data Placing { rhythm: Rhythm, dash: Dash? }

pub fn Rhythm.after_follow(self, finished: Mark?) -> Rhythm {
  var rhythm = self
  if finished is some(mark) { rhythm.follow(mark) }
  rhythm
}

pub fn Rhythm.after_confirm_hidden_dash(self, finished: Mark?) -> Rhythm {
  var rhythm = self
  if finished is some(mark) { rhythm.confirm_hidden_dash(mark) }
  rhythm
}

pub fn Rhythm.after_measure(self, finished: Mark?) -> Rhythm {
  var rhythm = self
  if finished is some(mark) { rhythm.measure(mark) }
  rhythm
}

pub fn Rhythm.after_try_lock(self, under_sensor: Mark?) -> Rhythm {
  var rhythm = self
  if under_sensor is some(mark) { rhythm.try_lock(mark) }
  rhythm
}

pub fn Rhythm.after_plan_dash(
  self,
  reach: Position,
  sensor: Position,
  under_sensor: Mark?,
) -> Placing {
  var rhythm = self
  dash = rhythm.plan_dash(reach, sensor, under_sensor)
  Placing { rhythm, dash }
}
