import random
import ./event_log
import ./helpers { random_run }
import ./things { Named, Thing }

// Its snapshots are thinned out and replaced many times in a short run, and it remembers few stops.
fn cramped_timeline(first: Playhead) -> Timeline {
  Timeline.new(first, Limits { interval: 2, recent: 3, spread: 6 }, max_found: 3)
}

// The slow model keeps every moment.
fn every_moment(first: Playhead) -> List<Playhead> {
  var moments: List<Playhead> = [first], playhead = copy first
  while playhead.step() is none { moments.push(playhead) }
  moments
}

// Returns whether each moment is a stop. The stack is at word 20 or 1020, and most stores go to the
// first 33.
fn set_random_stops(
  edit timeline: Timeline,
  edit rng: random.Rng,
  moments: [Playhead],
) -> List<Bool> {
  timeline.clear_stops()
  var is_stop = List.filled(moments.size, false)
  for _ in 0..rng.below(3) {
    thing: Thing = match rng.below(7) {
      0 => :register(u8(rng.below(6)))
      1 => :register(15)
      2 => :word(rng.below(34))
      3 => :word(19 + 1000 * rng.below(2))
      4 => :output
      5 => :interrupts
      else => {
        address = u16(rng.below(27))
        timeline.add_break(address)
        for index, moment in moments {
          if moment.machine.position.address == address { is_stop[index] = true }
        }

        continue
      }
    }

    timeline.add_watch(Named { thing, spelling: "" })
    for index in 1..moments.size {
      if thing.value_text(moments[index - 1]) != thing.value_text(moments[index]) {
        is_stop[index - 1] = true
      }
    }
  }

  is_stop
}

// Continues from the first moment to the last, and reverses all the way back.
fn check_visits(edit timeline: Timeline, is_stop: [Bool], last: Int) {
  for index in 1..=last {
    if index < last and not is_stop[index] { continue }
    timeline.to_next_stop()
    expect timeline.here.steps == index
  }

  for index in reverse 0..last {
    if index > 0 and not is_stop[index] { continue }
    timeline.to_previous_stop()
    expect timeline.here.steps == index
  }
}

test "continue and reverse each visit every stop, and nothing else" (seed: Int) {
  (program, log) = random_run(seed, 150)
  moments = every_moment(Playhead.new(program, event_log.parse(log)))
  var timeline = cramped_timeline(moments[0]), rng = random.stream(seed, 2)
  for _ in 0..4 {
    is_stop = set_random_stops(edit timeline, edit rng, moments)
    check_visits(edit timeline, is_stop, last: moments.size - 1)
  }
}

test "with many words watched, continue and reverse stop at each change to memory" (seed: Int) {
  (program, log) = random_run(seed, 150)
  moments = every_moment(Playhead.new(program, event_log.parse(log)))
  var timeline = cramped_timeline(moments[0])

  // Most of the stores, copies and pushes go to these.
  words = List.filled_by(70, at => at) + List.filled_by(30, at => 990 + at)
  for address in words {
    timeline.add_watch(Named { thing: :word(address), spelling: "" })
  }

  last = moments.size - 1
  is_stop = List.filled_by(last, index => words.any(address => {
    thing: Thing = :word(address)
    thing.value(moments[index]) != thing.value(moments[index + 1])
  }))

  check_visits(edit timeline, is_stop, last)
}

test "any series of moves agrees with a list of every moment" (seed: Int) {
  (program, log) = random_run(seed, 150)
  moments = every_moment(Playhead.new(program, event_log.parse(log)))
  last = moments.size - 1
  var timeline = cramped_timeline(moments[0]), index = 0, rng = random.stream(seed, 2)
  var is_stop = set_random_stops(edit timeline, edit rng, moments)
  for _ in 0..60 {
    match rng.below(6) {
      0 => {
        timeline.step()
        index = min(index + 1, last)
      }
      1 => {
        timeline.back()
        index = max(index - 1, 0)
      }
      2 => {
        timeline.to_next_stop()
        index = if is_stop[index + 1..].find(true) is some(gap) { index + 1 + gap } else { last }
      }
      3 => {
        timeline.to_previous_stop()
        index = is_stop[..index].find_last_where(is_one => is_one) else 0
      }
      4 => is_stop = set_random_stops(edit timeline, edit rng, moments)
      else => {
        goal = Position {
          branches: rng.below(moments[last].machine.position.branches + 2),
          address: u16(rng.below(30)),
        }

        timeline.go_to(goal)
        index = moments.find_where(moment => not moment.machine.position.is_before(goal)) else last
      }
    }

    expect timeline.here.steps == index
    expect timeline.here.output_size == moments[index].output_size
    expect timeline.here.machine.position == moments[index].machine.position
    expect timeline.here.machine.checksums() == moments[index].machine.checksums()
  }
}
