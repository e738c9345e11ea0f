// Drives a recording until it ends, runs out of cycles, gets a signal or loses its output.
must only panic explicitly

import io
import sockets
import tasks
import unix
import ./event_log
import ./machine { Ending }
import ./recorder { Recorder }
import ./saving

// The output and the log are written after each slice, which takes a few milliseconds.
pub const slice_cycles = 1 << 20

// How long the output's reader is waited for after a signal. A write that has begun gets 2s more.
const reader_grace = 1s

// Why a recording stopped. With none of these, it ran out of cycles.
pub data Outcome {
  ending: Ending? = none,
  signal: unix.SignalKind? = none,
  output_error: io.Error? = none,
}

// Prints the output and saves the log as it goes.
pub fn run_and_save(edit recording: Recorder, max_cycles: Size?, log: Path) -> Outcome {
  proved require recording.log.events.is_empty()

  sockets.receive_signals([:int, :term, :hup], signals => {
    var outcome = Outcome {}
    io.save_with(log, add_to_log => {
      outcome = run_to_end(edit recording, max_cycles, signals, add_to_log)

      // Another file may have taken the name during the run.
      saving.refuse_unless_log(log)
    })

    // A short run spends most of its time saving, and a signal that isn't read would be dropped.
    outcome.signal = outcome.signal else signals.next(wait: 0s)
    outcome
  })
}

// A hang is a failure worth replaying too, so the log is finished whatever stops the run.
fn run_to_end(
  edit recording: Recorder,
  max_cycles: Size?,
  signals: sockets.SignalQueue,
  add_to_log: fn([u8]) fails io.Error,
) -> Outcome {
  proved require recording.log.events.is_empty()
  claim if succeeds { event_log.is_finished(recording.log.events) }

  var outcome = Outcome {}, cycles_left = max_cycles, output = List<u8>()
  while outcome == Outcome {} and cycles_left != 0 {
    cycles = min(slice_cycles, cycles_left else slice_cycles)
    cycles_left = cycles_left.map(left => Size(left - cycles))
    outcome.ending = recording.run(cycles, edit output)
    add_to_log(recording.take_log())
    (_, signal) = tasks.race(
      () => io.write_stdout(output) catch e { outcome.output_error = e },
      () => signal_after_grace(signals),
    )
    output.clear()
    outcome.signal = signal else signals.next(wait: 0s)
  }

  recording.finish(outcome.ending)
  add_to_log(recording.take_log())
  outcome
}

// Returns some time after a signal. If it's canceled first, it still returns one that has come.
fn signal_after_grace(signals: sockets.SignalQueue) -> unix.SignalKind? {
  signal = try signals.next()
  _ = tasks.sleep(reader_grace)
  signal
}
