// What the tests in this folder share. They run the real main on a simulated computer.
import server/scenarios { CommandResult, run_command, write_file }
import ../helpers { as_lines }
import ../main

pub const logger: Str = embed "../../examples/logger.asm"
pub const greeter = "output \"hi\"\nstore sp, [1]\nhalt\n"

pub fn with_tool(scene: fn()) {
  files: List<(Str, [u8])> = [
    ("logger.asm", logger),
    ("hi.asm", greeter),
    ("forever.asm", "again: output 'y'\njump again\n"),
    ("bad.asm", "nop\nleap\n"),
  ]
  scenarios.run(main.main, autostart: false, files: files, scene)
}

pub fn refused(message: Str) -> CommandResult {
  CommandResult { exit_code: 2, stderr: "irr: {message}\n" }
}

// With this seed, the timer lands between the logger's load and its store.
pub const record_failure = "record logger.asm log --seed 7"

// The logger's line where a test makes its change.
pub const second_nop = "nop                     ; ...and"

// Each departure that isn't for a checksum or an unlogged input, and a change that causes it.
pub table Change | recorded: Str                        | replayed: Str               | reason: Str {
  ends_early     | "nop\nhalt"                          | "trap"                      | "the program reached a trap, which it didn't do here when it was recorded"
  skips_event    | "nop\nhalt"                          | "jump 0"                    | "the program branched past the next event without reaching it"
  drops_input    | "input r1, noise"                    | "nop"                       | "the program doesn't ask for input here"
  is_shorter     | "input r1, noise"                    | ""                          | "the program doesn't ask for input here"
  runs_on        | "halt"                               | "nop"                       | "the program doesn't end here"
  drops_handler  | ".on timer, 2\nenable\njump 1\nhalt" | "enable\njump 1"            | "the program has no handler for the interrupt"
  masks          | ".on timer, 2\nenable\njump 1\nhalt" | ".on timer, 0\nnop\njump 1" | "the program has interrupts masked here"
}

// Saves the source as p.asm, and records it in p.log.
pub fn record_source(source: Str, options: Str = "") -> CommandResult {
  write_file("p.asm", as_lines(source))
  run_command("record p.asm p.log --seed 1 {options}")
}
