import ./event_log
import ./helpers { assembled, recorded }

test "however long the run, there are few snapshots, and no moment is far from one" {
  program = assembled("again: add r1, 1 / jump again")
  log = recorded(program, slices: [1500]).log
  limits = Limits { interval: 4, recent: 3, spread: each(7, 8) }
  var playhead = Playhead.new(program, event_log.parse(log))
  var snapshots = Snapshots.new(playhead, limits)
  while snapshots.step(edit playhead) is none {
    expect snapshots.spread.size < limits.spread and snapshots.recent.size <= limits.recent

    longest_gap = max(limits.interval, 2 * playhead.steps / limits.spread)
    for steps in 0..=playhead.steps {
      gap = steps - snapshots.latest(kept => kept.steps <= steps).steps
      is_recent = playhead.steps - steps <= (limits.recent - 1) * limits.interval
      expect 0 <= gap < if is_recent { limits.interval } else { longest_gap }
    }
  }
}
