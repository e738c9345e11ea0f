// Moves among the moments of a replay, in either direction.
must only panic explicitly

import ./machine { Position }
import ./playhead { Playhead }
import ./snapshots { Limits, Snapshots }
import ./stops { Stops }

// The moments from `start` up to `end`, and the stops among them, all counted in steps.
data Stretch { start: Size = 0, end: Size = 0, found: List<Size> = [] }

pub type Timeline {
  pub readonly here: Playhead,
  pub readonly stops: Stops = Stops.new(),
  snapshots: Snapshots,
  searched: Stretch = Stretch {},  // kept so that a series of `reverse`s searches each moment once
}

pub fn Timeline.new(take first: Playhead, limits: Limits = Limits {}) -> Timeline {
  Timeline { here: first, snapshots: Snapshots.new(first, limits) }
}

pub fn Timeline.set_stops(edit self, take stops: Stops) {
  @stops = stops
  @searched = Stretch {}
}

pub fn Timeline.step(edit self) { _ = @snapshots.step(edit @here) }

pub fn Timeline.back(edit self) {
  if @here.steps > 0 { @seek(@here.steps - 1) }
}

// Goes to the first moment that isn't before `goal`, or else the last.
pub fn Timeline.go_to(edit self, goal: Position) {
  @here = @snapshots.latest(kept => kept.machine.position.is_before(goal))
  while @here.machine.position.is_before(goal) and @snapshots.step(edit @here) is none {}
}

// Goes to the nearest stop after this moment, or else the last moment.
pub fn Timeline.to_next_stop(edit self) {
  // A stop is only known once its step has run, so a copy goes ahead.
  var scout = copy @here
  _ = @snapshots.step(edit scout)
  match pass_stop(edit scout, edit @snapshots, @stops, Int.max_value()) {
    some(stop) => @seek(stop)
    none => @here = scout
  }
}

// Goes to the nearest stop before this moment, or else the first moment.
pub fn Timeline.to_previous_stop(edit self) {
  // The stretches between snapshots are searched from the latest to the earliest, each forwards.
  var end = @here.steps, stop: Int? = none
  while stop is none and end > 0 {
    if not (@searched.start < end <= @searched.end) { @search_before(end) }
    stop = @searched.found.last_where(steps => steps < end)
    end = @searched.start
  }

  @seek(stop else 0)
}

// Searches a stretch that reaches up to `end`.
fn Timeline.search_before(edit self, end: Size) {
  var scout = copy @snapshots.latest(kept => kept.steps < end)
  var stretch = Stretch { start: scout.steps, end }
  while pass_stop(edit scout, edit @snapshots, @stops, end) is some(stop) {
    if stretch.found.size >= @snapshots.limits.stops { stretch = Stretch { start: stop, end } }
    stretch.found.push(stop)
  }

  @searched = stretch
}

// Runs through the first stop from the scout's moment on, and returns that stop's count of steps.
// With no stop, it runs to `end` or the last moment.
fn pass_stop(edit scout: Playhead, edit snapshots: Snapshots, stops: Stops, end: Int) -> Size? {
  values = stops.watches.map(watched => watched.thing.value(scout))
  while scout.steps < end {
    scout.skip(stops, min(end - 1, snapshots.before_next(scout)))
    steps = scout.steps
    is_break = stops.breaks.has(scout.machine.position.address)
    if snapshots.step(edit scout) is not none { break }
    if is_break { return steps }
    for index, watched in stops.watches {
      if watched.thing.value(scout) != values[index] { return steps }
    }
  }

  none
}

// Goes to the moment that's that many steps after the first.
fn Timeline.seek(edit self, steps: Int) {
  nearest = @snapshots.latest(kept => kept.steps <= steps)
  if not (nearest.steps <= @here.steps <= steps) { @here = nearest }
  while @here.steps < steps and @snapshots.step(edit @here) is none {}
}
