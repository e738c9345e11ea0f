// Moves among the moments of a replay, in either direction.
must only panic explicitly

part proofs/timeline

import ./machine { Position, is_later }
import ./playhead { Playhead }
import ./program { Address }
import ./proofs/moments { positions_rise, moment }
import ./snapshots { Limits, Snapshots }
import ./stops { Lookout, Stops }
import ./things { Named, Thing }

// The moments from `start` up to `end`, and the stops among them, all counted in steps.
data Stretch { start: Size = 0, end: Size = 0, found: List<Size> = [] }

pub type Timeline {
  pub readonly here: Playhead,
  pub readonly stops: Stops = Stops.new(),
  snapshots: Snapshots,
  searched: Stretch = Stretch {},  // kept so that a series of `reverse`s searches each moment once
  max_found: Size,                 // the most stops that `searched` remembers
}
  claim @here.is_same_run(@snapshots.first) and @stops.is_for(@here.program.code)
  claim @searched.is_true_of(@stops, @snapshots.first)

// Tests use smaller limits.
pub fn Timeline.new(
  take first: Playhead,
  limits: Limits = Limits {},
  max_found: Size = 4096,
) -> Timeline {
  proved require first.steps == 0
  claim result.here.is_same_run(first) and result.here.steps == 0

  Timeline { here: first, snapshots: Snapshots.new(first, limits), max_found }
}

pub fn Timeline.clear_stops(edit self) {
  claim identical(@here, old @here) and @stops.watches.all.is_empty() and @stops.breaks.is_empty()

  @stops = Stops.new()
  @searched = Stretch {}
}

pub fn Timeline.add_watch(edit self, take named: Named) {
  claim identical(@here, old @here) and @stops.breaks == old @stops.breaks
  claim every thing: Thing {
    @stops.watches.is_watched(thing)
      == (thing == named.thing or (old @stops.watches).is_watched(thing))
  }

  @stops.add_watch(named, @here.program.code)
  @searched = Stretch {}
}

pub fn Timeline.add_break(edit self, address: Address) {
  claim identical(@here, old @here) and identical(@stops.watches, old @stops.watches)
  claim every other: Address {
    @stops.breaks.has(other) == (other == address or (old @stops.breaks).has(other))
  }

  @stops.add_break(address)
  @searched = Stretch {}
}

pub fn Timeline.step(edit self) {
  claim @has_only_moved(old self)
  claim @here.steps == old @here.steps + Int(not (old @here).is_last())

  _ = @snapshots.step(edit @here)
}

pub fn Timeline.back(edit self) {
  claim @has_only_moved(old self) and @here.steps == max(old @here.steps - 1, 0)

  if @here.steps > 0 { @seek(@here.steps - 1) }
}

// Goes to the first moment that isn't before `goal`, or else the last.
pub fn Timeline.go_to(edit self, goal: Position) {
  claim @has_only_moved(old self)
  claim @here.is_last() or not is_later(goal, @here.machine.position)
  claim every earlier in 0..@here.steps {
    moment(@here.program, @here.events(), earlier) is some(state)
      and is_later(goal, state.machine.position)
  } by {
    positions_rise(@here.program, @here.events(), earlier, @here.steps - 1)
  }

  @here = @snapshots.latest(kept => kept.machine.position.is_before(goal))
  while @here.machine.position.is_before(goal) and @snapshots.step(edit @here) is none {
    invariant @here.steps == 0
      or (moment(@here.program, @here.events(), @here.steps - 1) is some(state)
        and is_later(goal, state.machine.position))
  }
}

// Goes to the nearest stop after this moment, or else the last moment.
pub fn Timeline.to_next_stop(edit self) {
  claim @has_only_moved(old self)
  claim if (old @here).is_last() {
    @here.steps == old @here.steps
  } else {
    @here.steps > old @here.steps
  }

  claim @is_stop(@here.steps) or @here.is_last()
  claim every passed in old @here.steps + 1..@here.steps { not @is_stop(passed) }

  // A stop is only known once its step has run, so a copy goes ahead.
  var scout = copy @here
  _ = @snapshots.step(edit scout)
  found = pass_stop(edit scout, edit @snapshots, @stops, Int.max_value())
  proof positions_rise(@here.program, @here.events(), @here.steps + 1, scout.steps)
  match found {
    some(stop) => @seek(stop)
    none => @here = scout
  }
}

// Goes to the nearest stop before this moment, or else the first moment.
pub fn Timeline.to_previous_stop(edit self) {
  claim @has_only_moved(old self) and @here.steps <= max(old @here.steps - 1, 0)
  claim @is_stop(@here.steps) or @here.steps == 0
  claim every passed in @here.steps + 1..old @here.steps { not @is_stop(passed) }

  // The stretches between snapshots are searched from the latest to the earliest, each forwards.
  var end = @here.steps, stop: Size? = none
  while stop is none and end > 0 {
    invariant @has_only_moved(old self) and identical(@here, old @here) and end <= @here.steps
    invariant if stop is some(found) { found < @here.steps and @is_stop(found) }
    invariant every passed in (if stop is some(found) { found + 1 } else { end })..@here.steps {
      not @is_stop(passed)
    }

    if not (@searched.start < end <= @searched.end) { @search_before(end) }
    stop = @searched.found.last_where(steps => steps < end)
    end = @searched.start
  }

  @seek(stop else 0)
}

// Searches a stretch that reaches up to `end`.
fn Timeline.search_before(edit self, end: Size) {
  proved require 0 < end <= @here.steps
  claim @has_only_moved(old self) and identical(@here, old @here)
  claim @searched.start < end == @searched.end

  var scout = copy @snapshots.latest(kept => kept.steps < end)
  var stretch = Stretch { start: scout.steps, end }
  while pass_stop(edit scout, edit @snapshots, @stops, end) is some(stop) {
    invariant stretch.end == end and stretch.start < end and stretch.start <= scout.steps <= end
    invariant Stretch { ..stretch, end: scout.steps }.is_true_of(@stops, @snapshots.first)

    if stretch.found.size >= @max_found { stretch = Stretch { start: stop, end } }
    stretch.found.push(stop)
  }

  proof positions_rise(@here.program, @here.events(), scout.steps + 1, @here.steps)
  @searched = stretch
}

// Runs through the first stop from the scout's moment on, and returns that stop's count of steps.
// With no stop, it runs to `end` or the last moment.
fn pass_stop(edit scout: Playhead, edit snapshots: Snapshots, stops: Stops, end: Int) -> Size? {
  proved require scout.is_same_run(snapshots.first) and stops.is_for(scout.program.code)
  claim scout.is_same_run(old scout) and identical(snapshots.first, old snapshots.first)
  claim old scout.steps <= scout.steps <= max(old scout.steps, end)
  claim every passed in old scout.steps..(result else scout.steps) {
    not stops.is_stop(scout.program, scout.events(), passed)
  }

  claim match result {
    some(stop) => old scout.steps <= stop
      and scout.steps == stop + 1
      and stops.is_stop(scout.program, scout.events(), stop)
    none => scout.steps >= end or scout.is_last()
  }

  var lookout = Lookout.new(stops, scout)
  while scout.steps < end {
    invariant old scout.steps <= scout.steps <= max(old scout.steps, end)
    invariant identical(lookout.stops, stops) and lookout.has_values_of(scout.machine)
    invariant every passed in old scout.steps..scout.steps {
      not stops.is_stop(scout.program, scout.events(), passed)
    }

    scout.skip(stops, min(end - 1, snapshots.before_next(scout)))
    steps = scout.steps
    spec here = scout.machine
    lookout.note(scout)
    if snapshots.step(edit scout) is not none { break }
    if lookout.saw_stop(proof_only(here), scout) { return steps }
  }

  none
}

// Goes to the moment that's that many steps after the first.
fn Timeline.seek(edit self, steps: Size) {
  claim @has_only_moved(old self)
  claim if moment(@here.program, @here.events(), steps) is not none { @here.steps == steps } by {
    positions_rise(@here.program, @here.events(), @here.steps + 1, steps)
  }

  nearest = @snapshots.latest(kept => kept.steps <= steps)
  if not (nearest.steps <= @here.steps <= steps) { @here = nearest }
  while @here.steps < steps and @snapshots.step(edit @here) is none {}
}
