// The main promise, about the real recorder, log and replayer.
import ../event_log
import ../machine { Ending, Machine, can_branch, ends_with, is_later }
import ../playhead { Playhead }
import ../program { Program }
import ../recorder { Recorder, Settings }
import ../replayer
import ./moments

// Records for each of the numbers of cycles in turn, and replays the log's bytes.
pub fn replays_exactly(program: Program, settings: Settings, slices: [Size]) -> ProofOnly<Bool> {
  // The log is accepted, and the replay doesn't depart from it. It has the recording's ending
  // and whole final state. Both machines have printed what the recorder handed out, and
  // `replay` claims that it passes that on.
  claim succeeds and result

  var recorder = Recorder.new(program, settings), ending: Ending? = none
  var log = List<u8>(), output = List<u8>()
  for cycles in slices {
    // However the run is sliced, the pieces add up to the log so far.
    invariant log == recorder.log.taken and not event_log.is_finished(recorder.log.events)

    // The same goes for the output.
    invariant output == recorder.machine.printed

    if ending is none { ending = recorder.run(cycles, edit output) }
    log.append(recorder.take_log())
  }

  recorder.finish(ending)
  log.append(recorder.take_log())

  var machine = Machine.new()
  outcome = replayer.replay(edit machine, program, event_log.parse(log), _ => {})
  proof_only(
    outcome == :reproduced(ending)
      and identical(machine, recorder.machine)
      and machine.printed == output
  )
}

// A replay of any log with any program comes to an end, unless printing waits forever.
pub fn replay_ends(program: Program, log: event_log.Log) -> replayer.Outcome {
  claim terminates

  var machine = Machine.new()
  replayer.replay(edit machine, program, log, _ => {})
}

// Compares any moment that the debugger can be at with the place where the real replayer stops.
pub fn is_within_replay(here: Playhead, log: event_log.Log) -> ProofOnly<Bool> {
  proved require here.events() == log.listed()

  // It's never past that place. It's the last moment just when it's there, and has the same state.
  claim succeeds and result

  var machine = Machine.new()
  _ = replayer.replay(edit machine, here.program, log, _ => {})
  proof moments.is_last_or_earlier(here.program, here.events(), here.steps)
  proof_only(
    if can_branch(machine) {
      if here.is_last() {
        identical(here.machine, machine)
      } else {
        is_later(machine.position, here.machine.position)
      }
    },
  )
}
