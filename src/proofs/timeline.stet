// The terms that the claims about a move use.
part of timeline

spec fn Timeline.is_stop(self, steps: Int) -> Bool {
  @stops.is_stop(@here.program, @here.events(), steps)
}

spec fn Timeline.has_only_moved(self, earlier: Timeline) -> Bool {
  @here.is_same_run(earlier.here) and identical(@stops, earlier.stops)
}

spec fn Stretch.is_true_of(self, stops: Stops, run: Playhead) -> Bool {
  (every index in 1..@found.size { @found[index - 1] < @found[index] })
    and (every steps in @found {
      @start <= steps < @end and stops.is_stop(run.program, run.events(), steps)
    })
    and every steps in @start..@end {
      if stops.is_stop(run.program, run.events(), steps) { @found.has(steps) }
    }
}
