import ./event_log { Action }
import ./helpers { assembled, busy, random_run, recorded }
import ./machine { Position }
import ./recorder { Settings }

// Steps to the last moment, and compares it with where the replayer stops.
fn end_like_replay(program: Program, bytes: [u8]) -> End {
  log = event_log.parse(bytes)
  var machine = Machine.new(), output_size = 0
  outcome = replayer.replay(edit machine, program, log, progress => {
    if progress is :printed(_) { output_size += 1 }
  })

  expected: End = match outcome {
    :reproduced(ending) => :finished(ending)
    :departed(departure) => :departed(departure.reason)
  }

  var playhead = Playhead.new(program, log), steps = 0
  while playhead.step() is none { steps += 1 }

  expect playhead.step() == expected
  expect playhead.steps == steps and playhead.output_size == output_size
  expect playhead.machine.position == machine.position
  expect playhead.machine.registers == machine.registers
  expect playhead.machine.memory.image() == machine.memory.image()
  expect playhead.machine.checksums() == machine.checksums()
  expected
}

test "the last moment is where a replay stops" (seed: Int) {
  (program, log) = random_run(seed, 300)
  _ = end_like_replay(program, log)
}

test "that holds for each reason for a departure" {
  interrupted = ".on timer, 2 / enable / jump 1 / halt"
  (original, changed, reason) = each(
    ("nop / halt", "input r1, noise", "unlogged_input"),
    ("input r1, sensor", "input r1, noise", "unlogged_input"),
    ("nop / halt", "trap", "ended"),
    ("halt", "trap", "ended"),
    ("nop / halt", "jump 0", "went_past"),
    ("input r1, noise", "nop", "no_input"),
    (interrupted, "enable / jump 1", "no_handler"),
    (interrupted, ".on timer, 0 / nop / jump 1", "masked"),
    ("nop / jump 0", "add r1, 1 / jump 0", "state_differs"),
    ("nop / halt", "mov r1, 1 / halt", "state_differs"),
    ("halt", "nop", "kept_running"),
  )
  log = recorded(assembled(original), Settings { ..busy, branches_per_checkpoint: 100 }).log
  end = end_like_replay(assembled(changed), log)
  expect "{end}".starts_with("departed({reason}")
}

test "that holds for events that share a moment, as no recording's do" {
  agrees: Action = :checkpoint(Machine.new().checksums())
  var writer = event_log.Writer.new(0)
  actions: List<Action> = [agrees, :input(:noise, 1), :interrupt(:timer)]
  for action in [agrees, each(actions), each(actions), :finish(none, Machine.new().checksums())] {
    writer.add(Event { position: Position { branches: 0, address: 0 }, action })
  }

  _ = end_like_replay(assembled(".on timer, 0 / input r1, noise / halt"), writer.take_bytes())
}
