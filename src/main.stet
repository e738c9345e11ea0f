// The command line, and its four commands.
must only panic explicitly

import cli
import io
import ./commands
import ./debugger { Debugger }
import ./devices
import ./diagnostics { Refusal, say }
import ./event_log { Log }
import ./loading { load_program, with_program_and_log }
import ./machine { Ending, Machine }
import ./messages
import ./printer { Printer }
import ./program { Program }
import ./record_loop
import ./recorder { Recorder }
import ./replayer
import ./saving { refuse_overwriting, refuse_unless_image, refuse_unless_log, save_memory }

// Records a simulated program's inputs and interrupts, and replays them exactly.
type Command =
  | record(program: cli.File, log: cli.File, RecordOptions)  // run with noisy devices, and log them
  | replay(program: cli.File, log: cli.File, ReplayOptions)  // run again from the log alone
  | show(program: cli.File, log: cli.File)  // list the log's events, with their source lines
  | debug(program: cli.File, log: cli.File)  // move through a replay, by commands on standard input

data RecordOptions {
  seed: Int?,                                // repeat the devices' noise from an earlier run
  max_cycles: Size?,                         // stop after this many instructions
  timer_period: devices.Period = 1000,       // the average cycles between timer interrupts
  checksum_every: recorder.Interval = 1000,  // the taken branches between state checksums
  memory: cli.File?,                         // save the final memory here
}

data ReplayOptions {
  memory: cli.File?,  // save the memory here, as it is when the replay stops
}

Command is cli.Cli
RecordOptions is cli.Cli
ReplayOptions is cli.Cli

const exit_program_failed: u8 = 1
const exit_refused: u8 = 2
const exit_departed: u8 = 3

// A file is only ever saved whole, and only by `record` and `replay`, whose claims say which.
claim never uses files except [files.read, io.save, io.save_with]
claim never uses files except [files.read, record, replay]

// It's public for the tests in end_to_end/.
pub fn main() -> u8 {
  command = cli.read<Command>("irr") catch e { return cli.report(e) }
  explain_failure(() => run(command))
}

// Returns the work's exit code. If it fails, this says why, and adds the note to that line.
fn explain_failure(work: fn() -> u8 fails Refusal | io.Error, note: Str = "") -> u8 {
  work() catch failure {
    message = match failure {
      Refusal(refusal) => refusal.message
      io.Error(error) => error.unquoted()
    }

    say(message + note)
    exit_refused
  }
}

fn run(command: Command) -> u8 {
  match command {
    :record(source, log, options) => record(source.path(), log.path(), options)
    :replay(source, log, options) => replay(source.path(), log.path(), options)
    :show(source, log) => show(source.path(), log.path())
    :debug(source, log) => debug(source.path(), log.path())
  }
}

fn record(source: Path, log: Path, options: RecordOptions) -> u8 {
  // Nothing is saved without a check that it isn't the program.
  claim before io.save_with(saved, _, _) { io.is_same_file(saved, source) returned false }
  claim before io.save(saved, _, _) {
    io.is_same_file(saved, source) returned false and io.is_same_file(saved, log) returned false
  }

  // Nor without a check that it would only replace a file of its own kind.
  claim before io.save_with(saved, _, _) { refuse_unless_log(saved) returned _ }
  claim before io.save(saved, _, _) { refuse_unless_image(saved) returned _ }

  program = load_program(source)
  refuse_overwriting(log, source)
  refuse_unless_log(log)
  seed = options.seed else Random.below(1_000_000_000)
  var recording = Recorder.new(program, recorder.Settings {
    seed,
    timer_period: options.timer_period,
    branches_per_checkpoint: options.checksum_every,
  })

  outcome = record_loop.run_and_save(edit recording, options.max_cycles, log) catch failure {
    // With no log, the seed is the only way back to a rare failure.
    return explain_failure(() => fail failure, note: " (recording with seed {seed})")
  }

  // This returns, and gives what follows 5s, in case standard error has stalled too.
  if outcome.signal is some(signal) { Signals.exit_with_signal(signal) }

  summary = messages.ending_at(outcome.ending, recording.machine.position, program)
  say("recorded with seed {seed}: {summary}")
  if outcome.output_error is some(error) { say(error.unquoted()) }
  if options.memory is some(file) {
    save_memory(recording.machine.memory, file.path(), source, log)
  }

  if outcome.output_error is none { exit_code_for(outcome.ending) } else { exit_refused }
}

fn replay(source: Path, log: Path, options: ReplayOptions) -> u8 {
  claim io.save_with never called
  claim before io.save(saved, _, _) {
    io.is_same_file(saved, source) returned false and io.is_same_file(saved, log) returned false
  }

  claim before io.save(saved, _, _) { refuse_unless_image(saved) returned _ }

  with_program_and_log(source, log, loaded => {
    var machine = Machine.new()
    exit_code = replay_and_report(edit machine, loaded.program, loaded.log)
    if options.memory is some(file) { save_memory(machine.memory, file.path(), source, log) }
    exit_code
  })
}

// Prints the program's output, and then says how the replay ended.
fn replay_and_report(edit machine: Machine, program: Program, log: Log) -> u8 {
  var output = Printer.new()
  outcome = replayer.replay(edit machine, program, log, progress => match progress {
    :printed(byte) => output.add([byte])
    :still_running => output.flush_if_due()
  })

  output.flush()

  match outcome {
    :reproduced(ending) => {
      say("replayed: {messages.ending_at(ending, machine.position, program)}")
      exit_code_for(ending)
    }
    :departed(departure) => {
      for line in messages.explain(departure, machine.position, program) { say(line) }
      exit_departed
    }
  }
}

fn show(source: Path, log: Path) -> u8 {
  claim never uses files except [files.read]

  with_program_and_log(source, log, loaded => {
    var output = Printer.new()
    for event in loaded.log.events() {
      output.add("{messages.event_text(event, loaded.program)}\n")
    }

    output.flush()
    0
  })
}

fn debug(source: Path, log: Path) -> u8 {
  claim never uses files except [files.read]

  with_program_and_log(source, log, loaded => {
    var session = Debugger.new(loaded.program, loaded.text, loaded.log)
    var input = io.stdin(), exit_code: u8 = 0
    while input.read_line() is some(line_bytes) {
      line = line_bytes.utf8_lossy()
      if line.is_blank() { continue }
      command = commands.parse(line, loaded.program) catch mistake {
        say("'{line}': {mistake.message}")
        exit_code = exit_refused
        continue
      }

      if command is :quit { break }
      session.obey(command, answer => io.with_stdout(print => print(answer)))
    }

    exit_code
  })
}

fn exit_code_for(ending: Ending?) -> u8 {
  if ending is none | some(:halted) { 0 } else { exit_program_failed }
}
