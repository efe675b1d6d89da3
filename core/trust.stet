// How far a rhythm trusts the old line.

// A rhythm that's waiting places no dashes. A free one steps by exactly the pattern's cycle, and a
// locked one follows an old line.
pub type Lock = waiting | free | locked

// A rhythm is sure once a whole old dash has lain just where it was expected, or the line has been
// measured, and until two marks disagree with it. A measured one is adrift once a long hole has let
// the measurement's own error add up, and until it's measured again.
pub table Trust | lock: Lock | is_sure: Bool | knows_cycle: Bool {
  waiting       | :waiting   | false         | false
  free_unsure   | :free      | false         | false
  free_sure     | :free      | true          | false
  locked_unsure | :locked    | false         | false
  locked_sure   | :locked    | true          | false
  measured      | :locked    | true          | true
  adrift        | :locked    | true          | true
}
