// Reads the program and the log that a command names.
must only panic explicitly

import io
import ./assembler
import ./diagnostics { Refusal, say }
import ./event_log { Log }
import ./program { Program }

// A program, the text that it came from, and a log to go with it.
pub data Loaded { program: read Program, text: Str, log: Log }

pub fn load_program(source: Path) -> Program { assemble(io.read_text(source), source) }

// Loads both, runs the command on them and returns its exit code. They can't be returned instead,
// since a Log borrows the bytes of its file.
pub fn with_program_and_log(
  source: Path,
  log_path: Path,
  command: fn(Loaded) -> u8 fails Refusal | io.Error,
) -> u8 {
  text = io.read_text(source)
  program = assemble(text, source)
  bytes = io.read(log_path)
  log = event_log.parse(bytes) catch e { fail Refusal { message: "{log_path}: {e.message}" } }

  // Another program's log is allowed, since that's how a change is examined.
  if log.fingerprint != program.fingerprint() { say("the log was recorded with another program") }
  command(Loaded { program, text, log })
}

fn assemble(text: Str, source: Path) -> Program {
  assembler.assemble(text) catch assembler.Error(e) {
    fail Refusal { message: "{source}:{e.line_number}: {e.message}" }
  }
}
