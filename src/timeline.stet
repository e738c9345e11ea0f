// Moves among the moments of a replay, in either direction.
must only panic explicitly

import ./machine { Position }
import ./playhead { Playhead }
import ./snapshots { Limits, Snapshots }

pub type Timeline { pub readonly here: Playhead, snapshots: Snapshots }

pub fn Timeline.new(take first: Playhead, limits: Limits = Limits {}) -> Timeline {
  Timeline { here: first, snapshots: Snapshots.new(first, limits) }
}

pub fn Timeline.step(edit self) { _ = @snapshots.step(edit @here) }

pub fn Timeline.back(edit self) {
  if @here.steps > 0 { @seek(@here.steps - 1) }
}

// Goes to the first moment that isn't before `goal`, or else the last.
pub fn Timeline.go_to(edit self, goal: Position) {
  @here = @snapshots.latest(kept => kept.machine.position.is_before(goal))
  while @here.machine.position.is_before(goal) and @snapshots.step(edit @here) is none {}
}

// Goes to the moment that's that many steps after the first.
fn Timeline.seek(edit self, steps: Int) {
  nearest = @snapshots.latest(kept => kept.steps <= steps)
  if not (nearest.steps <= @here.steps <= steps) { @here = nearest }
  while @here.steps < steps and @snapshots.step(edit @here) is none {}
}
