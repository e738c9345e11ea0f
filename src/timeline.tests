import random
import ./event_log
import ./helpers { random_run }

// The snapshots are thinned out and replaced many times in a short run.
const few = Limits { interval: 2, recent: 3, spread: 6 }

// The slow model keeps every moment.
fn every_moment(first: Playhead) -> List<Playhead> {
  var moments: List<Playhead> = [first], playhead = copy first
  while playhead.step() is none { moments.push(playhead) }
  moments
}

test "any series of moves agrees with a list of every moment" (seed: Int) {
  (program, log) = random_run(seed, 150)
  moments = every_moment(Playhead.new(program, event_log.parse(log)))
  last = moments.size - 1
  var timeline = Timeline.new(moments[0], few), index = 0, rng = random.stream(seed, 2)
  for _ in 0..60 {
    match rng.below(3) {
      0 => {
        timeline.step()
        index = min(index + 1, last)
      }
      1 => {
        timeline.back()
        index = max(index - 1, 0)
      }
      else => {
        goal = Position {
          branches: rng.below(moments[last].machine.position.branches + 2),
          address: u16(rng.below(30)),
        }

        timeline.go_to(goal)
        index = moments.find_where(moment => not moment.machine.position.is_before(goal)) else last
      }
    }

    expect timeline.here.steps == index
    expect timeline.here.output_size == moments[index].output_size
    expect timeline.here.machine.position == moments[index].machine.position
    expect timeline.here.machine.checksums() == moments[index].machine.checksums()
  }
}
