// These tests run the real main on a simulated computer.
import file_details
import server/scenarios {
  CommandResult, check_all_or_nothing, check_concurrent, main_host, read_file, read_file_bytes,
  run_command, start_command, write_file,
}
import unix
import ./helpers { as_lines, events_in }
import ./record_loop { slice_cycles }

const logger: Str = embed "../examples/logger.asm"
const greeter = "output \"hi\"\nstore sp, [1]\nhalt\n"

fn with_tool(scene: fn()) {
  files: List<(Str, [u8])> = [
    ("logger.asm", logger),
    ("hi.asm", greeter),
    ("forever.asm", "again: output 'y'\njump again\n"),
    ("bad.asm", "nop\nleap\n"),
  ]
  scenarios.run(main, autostart: false, files: files, scene)
}

fn refused(message: Str) -> CommandResult {
  CommandResult { exit_code: 2, stderr: "irr: {message}\n" }
}

test "recording prints the output, and saves the log and the memory" with scenarios {
  with_tool(() => {
    expect run_command("record hi.asm log --seed 5 --memory ram") == CommandResult {
      stdout: "hi",
      stderr: "irr: recorded with seed 5: the program halted at branch 0, address 3 (line 3)\n",
    }

    expect read_file_bytes("log")?.size == 28
    expect read_file_bytes("ram") == [0, 0, 0, 0, 0, 0x40] + List.filled(65_530, u8(0))
  })
}

test "a program that never ends is stopped after --max-cycles" with scenarios {
  with_tool(() => {
    expect run_command("record forever.asm log --seed 5 --max-cycles 5") == CommandResult {
      stdout: "yyy",
      stderr: "irr: recorded with seed 5: the program was stopped at branch 2, address 1 (line 2)\n",
    }
  })
}

test "every byte of a long run's output is printed once, and replayed" with scenarios {
  with_tool(() => {
    write_file(
      "bytes.asm",
      "next: output r1\nadd r1, 1\nwait: add r2, 0x100000\nbne r2, 0, wait\n"
        + "blt r1, 256, next\nhalt\n",
    )
    for command in ["record bytes.asm log", "replay bytes.asm log"] {
      process = start_command(command)
      expect process.wait_for_exit(1m) == 0
      expect process.stdout_bytes() == List.filled_by(256, byte => u8(byte))
    }
  })
}

test "--checksum-every sets where the checkpoints are" with scenarios {
  with_tool(() => {
    _ = run_command("record forever.asm log --max-cycles 15 --checksum-every 3")
    events = events_in(read_file_bytes("log") else panic("there's no log"))
    expect events.map(event => event.position.branches) == [3, 6, 7]
  })
}

test "with no seed, each run is different, and names the seed that repeats it" with scenarios {
  with_tool(() => {
    write_file("noise.asm", "input r1, noise\nhalt\n")
    _ = run_command("record noise.asm other")
    message = run_command("record noise.asm first").stderr
    (seed, _) = message.trim_prefix("irr: recorded with seed ").cut(':')
    _ = run_command("record noise.asm again --seed {seed}")
    expect read_file_bytes("again") == read_file_bytes("first")
    expect read_file_bytes("other") != read_file_bytes("first")
  })
}

test "however the disk fails, a run names the seed that repeats it" with scenarios {
  fault = each(scenarios.DiskFault.full, :error, :error_after(1), :error_after(2), :error_after(3))
  with_tool(() => {
    scenarios.set_disk_fault(fault)
    ran = run_command("record logger.asm log --memory ram")
    expect ran.exit_code == 2 and ran.stdout != ""
    (_, some(rest)) = ran.stderr.cut_text("seed ") else panic("it names no seed")
    seed = rest[..rest.skip(0, ascii_set("0123456789"))]

    scenarios.set_disk_fault(:ok)
    expect run_command("record logger.asm again --seed {seed}").stdout == ran.stdout
  })
}

table Finish | source: Str | exit_code: Int | words: Str {
  halts      | "halt"      | 0              | "halted"
  traps      | "trap"      | 1              | "reached a trap"
  divides    | "div r1, 0" | 1              | "divided by zero"
  pops       | "pop r1"    | 1              | "used an address outside memory"
  is_empty   | ""          | 1              | "ran outside its instructions"
  resumes    | "resume"    | 1              | "resumed outside a handler"
}

test "each ending has its words and its exit code, and any other is a departure" with scenarios {
  finish = each(Finish.all)
  with_tool(() => {
    write_file("end.asm", finish.source)
    for command in ["record end.asm log", "replay end.asm log"] {
      ran = run_command(command)
      expect ran.exit_code == finish.exit_code
      expect ran.stderr.contains(": the program {finish.words} at branch 0, address 0")
    }

    for other in Finish.all.filter(other => other != finish) {
      write_file("other.asm", other.source)
      expect run_command("replay other.asm log").exit_code == 3
    }
  })
}

test "the log is finished and saved when the output's reader goes away" with scenarios {
  with_tool(() => {
    process = start_command("record forever.asm log --max-cycles 100")
    process.close_output()
    expect process.wait_for_exit(1m) == 2
    expect events_in(read_file_bytes("log") else panic("there's no log")).size == 1
  })
}

test "a recording stops soon after its output's reader goes away" with scenarios {
  with_tool(() => {
    process = start_command("record forever.asm log --max-cycles {3 * slice_cycles}")
    process.close_output()
    expect process.wait_for_exit(1m) == 2
    expect process.stderr().contains("was stopped at branch {slice_cycles / 2}, ")
  })
}

// Computing takes no simulated time, so test/run.sh sends the signals that come in mid-run.
test "a signal that comes during the save lets it finish, and then ends the command"
    with scenarios {
  (signal, exit_code) = each((unix.SignalKind.int, 130), (:term, 143), (:hup, 129))
  with_tool(() => {
    scenarios.set_disk_fault(:slow(1s))
    process = start_command("record hi.asm log --memory before")
    expect scenarios.becomes_true(1m, () => process.stdout() == "hi")
    process.signal(signal)
    expect process.wait_for_exit(1m) == exit_code

    scenarios.set_disk_fault(:ok)
    replayed = run_command("replay hi.asm log --memory after")
    expect replayed.exit_code == 0 and replayed.stdout == "hi"
    expect read_file_bytes("after") is some(after) and after == read_file_bytes("before")
  })
}

test "mistakes in the command line or the program" with scenarios {
  with_tool(() => {
    expect run_command("record bad.asm log") == refused("bad.asm:2: there's no instruction 'leap'")
    expect run_command("record none.asm log") == refused("none.asm: no such file or folder")
    expect run_command("record hi.asm log --checksum-every 0").exit_code == 2
    expect run_command("record hi.asm log --timer-period 0").exit_code == 2
    expect read_file_bytes("log") is none
  })
}

test "recording doesn't overwrite the program, or its own log" with scenarios {
  with_tool(() => {
    expect run_command("record hi.asm ./hi.asm")
      == refused("saving ./hi.asm would overwrite hi.asm")
    expect run_command("record hi.asm log --memory hi.asm").exit_code == 2
    expect read_file("hi.asm") == greeter

    expect run_command("record hi.asm new --memory new").exit_code == 2
    expect read_file_bytes("new")?.size == 28
  })
}

test "the program isn't overwritten through a link, or by a replay" with scenarios {
  with_tool(() => {
    main_host().run_function(() => file_details.make_symlink("hi.asm", "alias"))
    expect run_command("record hi.asm alias") == refused("saving alias would overwrite hi.asm")
    expect run_command("record alias hi.asm") == refused("saving hi.asm would overwrite alias")
    expect run_command("record hi.asm log --memory alias").exit_code == 2
    expect run_command("replay hi.asm log --memory hi.asm").exit_code == 2
    expect read_file("hi.asm") == greeter
  })
}

test "another program isn't lost to a wildcard, swapped arguments or --memory" with scenarios {
  other = "IRRL: output \"b\"\nhalt\n"
  with_tool(() => {
    write_file("b.asm", other)
    write_file("run.log", "")
    no_log = refused("b.asm: this isn't a log, so it won't be replaced")
    expect run_command("record hi.asm b.asm --seed 2") == no_log
    expect run_command("record run.log b.asm") == no_log
    for command in ["record", "replay"] {
      ran = run_command("{command} hi.asm run.log --memory b.asm")
      expect ran.exit_code == 2 and ran.stdout == "hi"
      expect ran.stderr.ends_with("irr: b.asm: this isn't a memory file, so it won't be replaced\n")
    }

    expect read_file("b.asm") == other
    ran = run_command("record b.asm run.log")
    expect ran.exit_code == 0 and ran.stdout == "b" and ran.stderr.contains("halted")
  })
}

// Each place on a command line that names a file to save.
table Saver     | command: Str {
  record_log    | "record hi.asm FILE"
  record_memory | "record hi.asm log --memory FILE"
  replay_memory | "replay hi.asm log --memory FILE"
}

// Saves over a file of the user's, which has to be replaced just if it looks like the new one.
fn check_saving_over(contents: [u8]) {
  saver = each(Saver.all)
  name = each("mine", "alias")
  with_tool(() => {
    _ = run_command("record hi.asm log --memory ram")
    write_file("mine", contents)
    main_host().run_function(() => file_details.make_symlink("mine", "alias"))
    is_log = saver == :record_log
    is_same_kind = if is_log { contents.starts_with("IRRL\u{1}") } else { contents.size == 65_536 }

    ran = run_command(saver.command.replace("FILE", name))
    if is_same_kind or contents.is_empty() {
      expect ran.exit_code == 0
      expect read_file_bytes("mine") == read_file_bytes(if is_log { "log" } else { "ram" })
    } else {
      expect read_file_bytes("mine") == contents
      expect ran.exit_code == 2 and ran.stderr.contains("irr: {name}: ")
      expect ran.stdout == if is_log { "" } else { "hi" }
    }
  })
}

test "a file is replaced only by its own kind, however it begins" (rest: List<u8>) with scenarios {
  set_time_limit(120s)
  check_saving_over(concat([each("", "IRRL", "IRRL\u{1}"), rest]))
}

test "a file is replaced only by its own kind, whatever its size" with scenarios {
  contents = concat([each("IRRL\u{1}", "IRRL:"), "\n".repeat(131_072)])
  check_saving_over(contents[..each(0, 1, 4, 5, 65_535, 65_536, 65_537, 131_072)])
}

test "whatever fails, there's a whole log or none" with scenarios {
  with_tool(() => check_all_or_nothing("record hi.asm log --seed 1"))
}

test "whatever fails, an earlier log is kept or wholly replaced" with scenarios {
  with_tool(() => {
    _ = run_command("record forever.asm log --max-cycles 5")
    check_all_or_nothing("record hi.asm log --seed 1")
  })
}

test "an existing log and memory file are replaced" with scenarios {
  with_tool(() => {
    write_file("log", "IRRL\u{1}" + "old".repeat(30_000))
    write_file("ram", "x".repeat(65_536))
    expect run_command("record hi.asm log --memory ram").exit_code == 0
    expect read_file_bytes("log")?.size == 28 and read_file_bytes("ram")?.size == 65_536
    expect read_file_bytes("ram")?.first() == 0
  })
}

test "two recordings to one name leave one whole log" with scenarios {
  with_tool(() => {
    check_concurrent("record hi.asm log --seed 1", "record forever.asm log --seed 1 --max-cycles 5")
  })
}

// With this seed, the timer lands between the logger's load and its store.
const record_failure = "record logger.asm log --seed 7"

test "the rare failure is replayed" with scenarios {
  with_tool(() => {
    recorded = run_command("{record_failure} --memory before")
    expect recorded.exit_code == 1 and recorded.stdout.ends_with(" lost a sample\n")
    expect run_command("replay logger.asm log --memory after") == CommandResult {
      exit_code: 1,
      stdout: recorded.stdout,
      stderr: "irr: replayed: the program reached a trap at branch 29621, address 44 (line 42)\n",
    }

    expect read_file_bytes("after") == read_file_bytes("before")
  })
}

// Replays the failure with one piece of the logger changed, and returns the explanation's lines.
fn explanation_with(original: Str, replacement: Str) -> List<Text> {
  _ = run_command(record_failure)
  write_file("changed.asm", logger.replace(original, replacement))
  replayed = run_command("replay changed.asm log")
  expect replayed.exit_code == 3
  lines = replayed.stderr.lines().map(line => "{line.trim_prefix("irr: ")}")
  expect lines[0] == "the log was recorded with another program"
  copy lines[1..]
}

const second_nop = "nop                     ; ...and"

test "a changed program is told where it departs" with scenarios {
  with_tool(() => {
    expect explanation_with(second_nop, "store r4, [9] ;") == [
      "replay stopped at branch 2000, address 6 (line 17): the checksums differ for memory",
      "the log's next event is at branch 2000, address 6 (line 17): checkpoint",
      "the checksums last matched at branch 1000, address 1 (line 11)",
    ]
    expect explanation_with("div r2, 110", "div r2, 100")[0]
      .ends_with("the checksums differ for registers and output")
  })
}

test "a program that asks for input that the log doesn't hold is told so" with scenarios {
  with_tool(() => {
    expect explanation_with(second_nop, "input r5, noise ;") == [
      "replay stopped at branch 979, address 16 (line 29): "
        + "the program asks for noise input that the log doesn't hold",
      "the log's next event is at branch 1000, address 1 (line 11): checkpoint",
      "there was no earlier checkpoint",
    ]
  })
}

test "after a departure, --memory saves the memory as it was where the replay stopped"
    with scenarios {
  with_tool(() => {
    write_file("changed.asm", "mov r1, 7\nstore r1, [0]\ninput r2, noise\nstore r1, [1]\nhalt\n")
    _ = run_command("record hi.asm log")
    expect run_command("replay changed.asm log --memory ram").exit_code == 3
    expect read_file_bytes("ram") == [7] + List.filled(65_535, u8(0))
  })
}

test "a replay whose output's reader goes away ends as other filters do" with scenarios {
  with_tool(() => {
    _ = run_command("record hi.asm log")
    process = start_command("replay hi.asm log")
    process.close_output()
    expect process.wait_for_exit(1m) == 141
  })
}

test "a log that can't be trusted is refused before anything runs" with scenarios {
  with_tool(() => {
    _ = run_command("record hi.asm log")
    whole = read_file_bytes("log") else panic("there's no log")
    write_file("short", whole[..20])
    expect run_command("replay hi.asm short") == refused("short: the log is damaged or cut short")
    expect run_command("replay hi.asm hi.asm") == refused("hi.asm: this isn't a log")

    expect run_command("replay hi.asm log --memory log").exit_code == 2
    expect read_file_bytes("log") == whole
  })
}

test "show lists the events, and so the unlucky interrupt" with scenarios {
  with_tool(() => {
    _ = run_command(record_failure)
    shown = run_command("show logger.asm log")
    expect shown.exit_code == 0 and shown.stderr == ""

    lines = shown.stdout.lines()
    expect lines.size == events_in(read_file_bytes("log") else panic("there's no log")).size
    expect lines.has("branch 550, address 45 (line 44): sensor input 2569")
    expect lines.has("branch 3780, address 14 (line 27): timer interrupt")
    expect lines.last() == "branch 29621, address 44 (line 42): the program reached a trap"
  })
}

test "show names the serial line and its device" with scenarios {
  with_tool(() => {
    write_file("serial.asm", ".on serial, 2\nenable\njump 1\ninput r1, serial\nhalt\n")
    _ = run_command("record serial.asm log --timer-period 10")
    lines = run_command("show serial.asm log").stdout.lines()
    expect lines[0].ends_with("(line 3): serial interrupt")
    expect lines[1].contains("(line 4): serial input ")
  })
}

table Change    | recorded: Str                        | replayed: Str               | reason: Str {
  ends_early    | "nop\nhalt"                          | "trap"                      | "the program reached a trap, which it didn't do here when it was recorded"
  skips_event   | "nop\nhalt"                          | "jump 0"                    | "the program branched past the next event without reaching it"
  drops_input   | "input r1, noise"                    | "nop"                       | "the program doesn't ask for input here"
  is_shorter    | "input r1, noise"                    | ""                          | "the program doesn't ask for input here"
  runs_on       | "halt"                               | "nop"                       | "the program doesn't end here"
  drops_handler | ".on timer, 2\nenable\njump 1\nhalt" | "enable\njump 1"            | "the program has no handler for the interrupt"
  masks         | ".on timer, 2\nenable\njump 1\nhalt" | ".on timer, 0\nnop\njump 1" | "the program has interrupts masked here"
}

test "each other kind of departure is explained" with scenarios {
  change = each(Change.all)
  with_tool(() => {
    write_file("old.asm", change.recorded)
    write_file("new.asm", change.replayed)
    _ = run_command("record old.asm log --timer-period 10")
    replayed = run_command("replay new.asm log")
    expect replayed.exit_code == 3 and replayed.stderr.lines()[1].ends_with(": {change.reason}")
  })
}

test "debug starts silently, steps to the ending, and prints none of the output" with scenarios {
  with_tool(() => {
    _ = run_command("record hi.asm log")
    expect run_command("debug hi.asm log") == CommandResult {}
    expect run_command("debug hi.asm log", input: "step 9\r\n \nstep 2\nprint [1] output")
      == CommandResult {
        stdout: """
          branch 0, address 1 (line 1): output "hi"
          branch 0, address 2 (line 2): store sp, [1]
          branch 0, address 3 (line 3): the program halted
          branch 0, address 3 (line 3): the program halted
          [1] = 16384
          output = 2

          """,
      }
  })
}

test "debug answers before it waits, and ends at quit with its input open" with scenarios {
  with_tool(() => {
    _ = run_command("record hi.asm log")
    process = start_command("debug hi.asm log")
    process.type_text("print sp\n")
    expect scenarios.becomes_true(1m, () => process.stdout() == "sp = 16384\n")
    process.type_text("quit\nleap\n")
    expect process.wait_for_exit(1m) == 0 and process.stderr() == ""
  })
}

test "debug quotes a bad command, and reads the next" with scenarios {
  with_tool(() => {
    _ = run_command("record hi.asm log")
    input = concat(["step 1 2\n", [0xff], "\nprint output\n"])
    expect run_command("debug hi.asm log", input: input) == CommandResult {
      exit_code: 2,
      stdout: "output = 0\n",
      stderr: "irr: 'step 1 2': expected the line to end\nirr: '\u{fffd}': there's no such command\n",
    }
  })
}

test "debug refuses the files that replay does, in the same words" with scenarios {
  files = each("bad.asm log", "none.asm none", "hi.asm none", "hi.asm hi.asm", "hi.asm short")
  with_tool(() => {
    _ = run_command("record hi.asm log")
    write_file("short", "IRRL")
    debugged = run_command("debug {files}", input: "step\n")
    expect debugged == run_command("replay {files}") and debugged.exit_code == 2
  })
}

test "debug warns of a changed program, and ends with replay's reason" with scenarios {
  change = each(Change.all)
  with_tool(() => {
    write_file("old.asm", change.recorded)
    write_file("new.asm", change.replayed)
    _ = run_command("record old.asm log --timer-period 10")
    replayed = run_command("replay new.asm log").stderr.lines().map(line => "{line}")
    (place, _) = replayed[1].trim_prefix("irr: replay stopped at ").cut(':')
    debugged = run_command("debug new.asm log", input: "step 1000\n")
    expect debugged.exit_code == 0 and debugged.stderr == "{replayed[0]}\n"
    expect debugged.stdout.lines().last() == "{place}: departs: {change.reason}"
  })
}

test "debug ends as replay does when its output's reader goes away" with scenarios {
  with_tool(() => {
    _ = run_command("record hi.asm log")
    process = start_command("debug hi.asm log")
    process.close_output()
    process.type_text("step\n")
    expect process.wait_for_exit(1m) == 141 and process.stderr() == ""
  })
}

test "debug goes back, and to a moment by its place" with scenarios {
  with_tool(() => {
    _ = run_command("record forever.asm log --max-cycles 5")
    input = "back 3\ngoto 9 0\nback 2\nprint output\ngoto 0 2\nback 9\n"
    expect run_command("debug forever.asm log", input: input).stdout == """
      branch 0, address 0 (line 1): again: output 'y'
      branch 2, address 1 (line 2): the program was stopped
      branch 2, address 0 (line 1): again: output 'y'
      branch 1, address 1 (line 2): jump again
      output = 2
      branch 1, address 0 (line 1): again: output 'y'
      branch 0, address 1 (line 2): jump again
      branch 0, address 0 (line 1): again: output 'y'

      """
  })
}

test "a watch finds the logger's lost sample" with scenarios {
  with_tool(() => {
    _ = run_command(record_failure)
    input = "continue\nprint r4 [waiting] [taken] interrupts output\nwatch [waiting]\n"
      + "reverse 2\ngoto 3700 0\ncontinue 3\nreverse 2\nprint r1\n"
    expect run_command("debug logger.asm log", input: input) == CommandResult {
      stdout: """
        branch 29621, address 44 (line 42): the program reached a trap
        r4 = 60
        [waiting] = 0
        [taken] = 61
        interrupts = masked
        output = 75
        branch 29620, address 15 (line 28): store r1, [waiting]
          [waiting]: 1 -> 0
        branch 29348, address 49 (line 48): store r10, [waiting]
          [waiting]: 0 -> 1
        branch 3700, address 6 (line 17): filter: sub r3, 1
        branch 3781, address 49 (line 48): store r10, [waiting]
          [waiting]: 1 -> 2
        branch 3782, address 15 (line 28): store r1, [waiting]
          [waiting]: 2 -> 0
        branch 4194, address 49 (line 48): store r10, [waiting]
          [waiting]: 0 -> 1
        branch 3782, address 15 (line 28): store r1, [waiting]
          [waiting]: 2 -> 0
        branch 3781, address 49 (line 48): store r10, [waiting]
          [waiting]: 1 -> 2
        r1 = 1

        """,
    }
  })
}

test "a break stops where an interrupt lands, and again after it" with scenarios {
  with_tool(() => {
    _ = run_command(record_failure)
    input = "goto 3780 13\nwatch interrupts\nstep 3\nprint interrupts\nback 2\nclear\n"
      + "break 27\ncontinue\nback\nreverse\nclear\nbreak tick\nreverse\n"
    expect run_command("debug logger.asm log", input: input) == CommandResult {
      stdout: """
        branch 3780, address 13 (line 26): load r1, [waiting]
        branch 3780, address 14 (line 27): timer interrupt
          interrupts: enabled -> in a handler
        branch 3781, address 45 (line 44): tick:   input r10, sensor
        branch 3781, address 46 (line 45): store r10, [sample]
        interrupts = in a handler
        branch 3781, address 45 (line 44): tick:   input r10, sensor
        branch 3780, address 14 (line 27): timer interrupt
          interrupts: enabled -> in a handler
        branch 3782, address 14 (line 27): sub r1, 1
        branch 3781, address 53 (line 52): resume
        branch 3780, address 14 (line 27): timer interrupt
        branch 3376, address 45 (line 44): tick:   input r10, sensor

        """,
    }
  })
}

test "debug never gets past a departure" with scenarios {
  with_tool(() => {
    _ = run_command(record_failure)
    write_file("fixed.asm", logger.replace(second_nop, "enable ;").replace("nop", "disable"))
    input = "continue\nstep\ngoto 29621 44\nwatch interrupts\nback 2\nprint [1]\n"
    expect run_command("debug fixed.asm log", input: input) == CommandResult {
      stdout: """
        branch 3780, address 14 (line 27): departs: the program has interrupts masked here
        branch 3780, address 14 (line 27): departs: the program has interrupts masked here
        branch 3780, address 14 (line 27): departs: the program has interrupts masked here
        branch 3780, address 13 (line 26): load r1, [waiting]
        branch 3780, address 12 (line 25): disable                     ; The fix is `disable` here...
          interrupts: enabled -> masked
        [1] = 1

        """,
      stderr: """
        irr: the log was recorded with another program

        """,
    }
  })
}

test "bad commands answer and change nothing" with scenarios {
  with_tool(() => {
    _ = run_command(record_failure)
    input = "step\nbreak 12\nwatch [16384]\nprint r1 r16\nstep 0\nleap\n\nstep\nquit\nstep\n"
    expect run_command("debug logger.asm log", input: input) == CommandResult {
      exit_code: 2,
      stdout: """
        branch 0, address 1 (line 11): idle:   load r1, [waiting]
        branch 0, address 2 (line 12): beq r1, 0, idle

        """,
      stderr: """
        irr: 'watch [16384]': word 16384 is outside memory
        irr: 'print r1 r16': expected a register, a word in brackets, output or interrupts
        irr: 'step 0': expected a count of at least 1
        irr: 'leap': there's no such command

        """,
    }
  })
}

const calls = """
          mov r1, -1
  again:  call greet
          store r0, [5]   ; It's 0 already.
          jump again

  greet:  output "hi"
          ret

  """

test "watches see calls and output, but not a store of the same value" with scenarios {
  with_tool(() => {
    write_file("calls.asm", calls)
    expect run_command("record calls.asm log --seed 1 --max-cycles 10").stdout == "hihi"
    input = "back\nwatch [16383]\nwatch sp\nwatch r15\nwatch [5]\nwatch output\ncontinue 99\n"
      + "continue\nprint\nclear\nbreak 6\nreverse 99\ngoto 1 0\ngoto 1 7\n"
    expect run_command("debug calls.asm log", input: input) == CommandResult {
      stdout: """
        branch 0, address 0 (line 1): mov r1, -1
        branch 0, address 1 (line 2): again:  call greet
          [16383]: 0 -> 2
          sp: 16384 -> 16383
        branch 1, address 4 (line 6): greet:  output "hi"
          output: 0 -> 1
        branch 1, address 5 (line 6): greet:  output "hi"
          output: 1 -> 2
        branch 1, address 6 (line 7): ret
          sp: 16383 -> 16384
        branch 3, address 1 (line 2): again:  call greet
          sp: 16384 -> 16383
        branch 4, address 4 (line 6): greet:  output "hi"
          output: 2 -> 3
        branch 4, address 5 (line 6): greet:  output "hi"
          output: 3 -> 4
        branch 4, address 6 (line 7): the program was stopped
        branch 4, address 6 (line 7): the program was stopped
        r1 = 4294967295
        r2 = 0
        r3 = 0
        r4 = 0
        r5 = 0
        r6 = 0
        r7 = 0
        r8 = 0
        r9 = 0
        r10 = 0
        r11 = 0
        r12 = 0
        r13 = 0
        r14 = 0
        r15 = 16383
        branch 4, address 4 (line 6): greet:  output "hi"
        branch 1, address 4 (line 6): greet:  output "hi"
        branch 0, address 0 (line 1): mov r1, -1
        branch 1, address 4 (line 6): greet:  output "hi"
        branch 2, address 2 (line 3): store r0, [5]   ; It's 0 already.

        """,
    }
  })
}

test "README.md's way back to the logger's bug" with scenarios {
  with_tool(() => {
    _ = run_command(record_failure)
    changes = run_command("debug logger.asm log", input: "continue\nwatch [waiting]\nreverse 999\n")
    expect changes.stdout.count("2 -> 0") == 1

    input = "watch [waiting]\ngoto 3782 15\nwatch interrupts\nreverse 3\nprint r1\n"
    expect run_command("debug logger.asm log", input: input).stdout == """
      branch 3782, address 15 (line 28): store r1, [waiting]
        [waiting]: 2 -> 0
      branch 3781, address 53 (line 52): resume
        interrupts: in a handler -> enabled
      branch 3781, address 49 (line 48): store r10, [waiting]
        [waiting]: 1 -> 2
      branch 3780, address 14 (line 27): timer interrupt
        interrupts: enabled -> in a handler
      r1 = 1

      """
  })
}

// Lines are separated by " / ".
fn record_source(source: Str, options: Str = "") -> CommandResult {
  write_file("p.asm", as_lines(source))
  run_command("record p.asm p.log --seed 1 {options}")
}

fn storing(text: Str, start: Int) -> Text {
  List.filled_by(text.size, at => "mov r5, {text[at]} / store r5, [{start + at}]").join(" / ")
}

fn printing(start: Int, count: Int) -> Text {
  List.filled_by(count, at => "load r5, [{start + at}] / output r5").join(" / ")
}

test "copy moves a buffer and its registers, can be a label, and is replayed" with scenarios {
  with_tool(() => {
    recorded = record_source("""
      {storing("abcd", 100)} / {storing("z", 203)}
      mov r1, 200 / mov r2, 100 / mov r3, 3 / call copy
      {printing(200, 4)} / {printing(100, 4)}
      bne r1, 203, wrong / bne r2, 103, wrong / bne r3, 0, wrong
      output " ok\\n" / halt
      wrong: trap
      copy: copy r1, r2, r3 / ret
      """)
    for ran in [recorded, run_command("replay p.asm p.log")] {
      expect ran.exit_code == 0 and ran.stdout == "abczabcd ok\n" and ran.stderr.contains("halted")
    }
  })
}

test "overlapping buffers are copied from the lowest word up" with scenarios {
  with_tool(() => {
    ran = record_source("""
      {storing("abcde", 10)} / mov r1, 12 / mov r2, 10 / mov r3, 3 / copy r1, r2, r3
      {printing(10, 5)} / output 32
      {storing("abcde", 20)} / mov r1, 20 / mov r2, 22 / mov r3, 3 / copy r1, r2, r3
      {printing(20, 5)} / halt
      """)
    expect ran.exit_code == 0 and ran.stdout == "ababa cdede"
  })
}

test "a copy fails only at a word that's outside memory" with scenarios {
  at_the_edge = """
    mov r1, 99999 / mov r2, -1 / copy r1, r2, r3
    bne r1, 99999, wrong / bne r2, -1, wrong / bne r3, 0, wrong
    {storing("xy", 0)} / mov r1, 16382 / mov r2, 0 / mov r3, 2 / copy r1, r2, r3
    {printing(16_382, 2)} / mov r3, 1 / copy r2, r1, r3 / output "!" / halt
    wrong: trap
    """
  too_long = "mov r1, 16380 / mov r3, -1 / output 'a' / copy r1, r2, r3 / output 'b' / halt"
  with_tool(() => {
    for (source, output) in [(at_the_edge[..], "xy"), (too_long[..], "a")] {
      for ran in [record_source(source), run_command("replay p.asm p.log")] {
        expect ran.exit_code == 1 and ran.stdout == output and ran.stderr.contains("outside memory")
      }
    }
  })
}

test "each word of a copy takes one cycle, and so does a copy of nothing" with scenarios {
  source = `copy r1, r2, r3 / mov r1, 50 / mov r3, 5 / copy r1, r2, r3 / output "abcdef" / halt`
  with_tool(() => {
    ran = record_source(source, "--max-cycles 10")
    expect ran.exit_code == 0 and ran.stdout == "ab" and ran.stderr.contains("stopped")
  })
}

test "a copy's registers are checked before anything runs" with scenarios {
  with_tool(() => {
    expect record_source(`output "a" / copy r1, r2, r3 / copy sp, r2, r15 / halt`)
      == refused("p.asm:3: expected three different registers")
    expect record_source(`output "a" / copy r1, r2, r3 / copy r1, r0, r3 / halt`)
      == refused("p.asm:3: r0 is always 0, and can't be written")
  })
}

const interrupted_copy = """
  .on timer, tick
  mov r1, 101 / mov r2, 100 / mov r3, 5 / store sp, [100] / enable
  copy r1, r2, r3
  halt
  tick: disable / resume
  """

test "debug takes a step for each word of a copy, and stops at each, both ways" with scenarios {
  with_tool(() => {
    expect record_source(interrupted_copy, "--timer-period 7").exit_code == 0
    input = "watch r3\ngoto 0 5\nstep 99\nclear\nwatch [104]\nreverse\nclear\nwatch r2\n"
      + "reverse\nclear\nbreak 7\nreverse 2\ncontinue\nprint r1 r2 r3\n"
    expect run_command("debug p.asm p.log", input: input).stdout == """
      branch 0, address 5 (line 7): copy r1, r2, r3
        r3: 5 -> 4
      branch 1, address 5 (line 7): copy r1, r2, r3
        r3: 4 -> 3
      branch 2, address 5 (line 7): copy r1, r2, r3
        r3: 3 -> 2
      branch 3, address 5 (line 7): timer interrupt
      branch 4, address 7 (line 9): tick: disable
      branch 4, address 8 (line 10): resume
      branch 5, address 5 (line 7): copy r1, r2, r3
        r3: 2 -> 1
      branch 6, address 5 (line 7): copy r1, r2, r3
        r3: 1 -> 0
      branch 6, address 6 (line 8): the program halted
      branch 5, address 5 (line 7): copy r1, r2, r3
        [104]: 0 -> 16384
      branch 2, address 5 (line 7): copy r1, r2, r3
        r2: 102 -> 103
      branch 1, address 5 (line 7): copy r1, r2, r3
      branch 0, address 5 (line 7): copy r1, r2, r3
      branch 1, address 5 (line 7): copy r1, r2, r3
      r1 = 102
      r2 = 101
      r3 = 4

      """
  })
}

fn polling(passes: Int) -> Text {
  "mov r2, {passes} / poll: input r1, serial / sub r2, 1 / bne r2, 0, poll / output \"done\" / halt"
}

test "a wait's log is tiny, but has each of its reads, and no more" with scenarios {
  with_tool(() => {
    recorded = record_source(polling(600), "--timer-period 1000000")
    expect recorded.exit_code == 0 and recorded.stdout == "done"
    expect recorded.stderr.contains("halted at branch 599")
    expect read_file_bytes("p.log")?.size == 13 + 8 + 15  // the frame, one repeat and the ending
    expect run_command("replay p.asm p.log").exit_code == 0
    expect run_command("show p.asm p.log").stdout
      == List.filled_by(600, pass => "branch {pass}, address 1 (line 2): serial input 0\n").join("")
        + "branch 599, address 8 (line 6): the program halted\n"

    write_file("q.asm", as_lines(polling(300)))
    fewer = run_command("replay q.asm p.log")
    expect fewer.exit_code == 3 and fewer.stdout == "done"
    expect fewer.stderr.contains("next event is at branch 300, address 1 (line 2): serial input 0")

    write_file("q.asm", as_lines(polling(601)))
    more = run_command("replay q.asm p.log")
    expect more.exit_code == 3 and more.stdout == ""
    expect more.stderr.contains("stopped at branch 600, address 1 (line 2): the program branched")

    input = "goto 400 1\nprint r2\nback 3\nprint r2\n"
    expect run_command("debug p.asm p.log", input: input).stdout == """
      branch 400, address 1 (line 2): poll: input r1, serial
      r2 = 200
      branch 399, address 3 (line 4): bne r2, 0, poll
      branch 399, address 2 (line 3): sub r2, 1
      branch 399, address 1 (line 2): poll: input r1, serial
      r2 = 201

      """
  })
}
