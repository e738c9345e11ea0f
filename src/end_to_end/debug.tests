// `debug`: its commands, and their answers.
import server/scenarios { CommandResult, run_command, start_command, write_file }
import ./tool { Change, logger, record_failure, second_nop, with_tool }

test "debug starts silently, steps to the ending, and prints none of the output" with scenarios {
  with_tool(() => {
    _ = run_command("record hi.asm log")
    expect run_command("debug hi.asm log") == CommandResult {}
    expect run_command("debug hi.asm log", input: "step 9\r\n \nstep 2\nprint [1] output")
      == CommandResult {
        stdout: """
          branch 0, address 1 (line 1): output "hi"
          branch 0, address 2 (line 2): store sp, [1]
          branch 0, address 3 (line 3): the program halted
          branch 0, address 3 (line 3): the program halted
          [1] = 16384
          output = 2

          """,
      }
  })
}

test "debug answers before it waits, and ends at quit with its input open" with scenarios {
  with_tool(() => {
    _ = run_command("record hi.asm log")
    process = start_command("debug hi.asm log")
    process.type_text("print sp\n")
    expect scenarios.becomes_true(1m, () => process.stdout() == "sp = 16384\n")
    process.type_text("quit\nleap\n")
    expect process.wait_for_exit(1m) == 0 and process.stderr() == ""
  })
}

test "debug quotes a bad command, and reads the next" with scenarios {
  with_tool(() => {
    _ = run_command("record hi.asm log")
    input = concat(["step 1 2\n", [0xff], "\nprint output\n"])
    expect run_command("debug hi.asm log", input: input) == CommandResult {
      exit_code: 2,
      stdout: "output = 0\n",
      stderr: "irr: 'step 1 2': expected the line to end\nirr: '\u{fffd}': there's no such command\n",
    }
  })
}

test "debug refuses the files that replay does, in the same words" with scenarios {
  files = each("bad.asm log", "none.asm none", "hi.asm none", "hi.asm hi.asm", "hi.asm short")
  with_tool(() => {
    _ = run_command("record hi.asm log")
    write_file("short", "IRRL")
    debugged = run_command("debug {files}", input: "step\n")
    expect debugged == run_command("replay {files}") and debugged.exit_code == 2
  })
}

test "debug warns of a changed program, and ends with replay's reason" with scenarios {
  change = each(Change.all)
  with_tool(() => {
    write_file("old.asm", change.recorded)
    write_file("new.asm", change.replayed)
    _ = run_command("record old.asm log --timer-period 10")
    replayed = run_command("replay new.asm log").stderr.lines().map(line => "{line}")
    (place, _) = replayed[1].trim_prefix("irr: replay stopped at ").cut(':')
    debugged = run_command("debug new.asm log", input: "step 1000\n")
    expect debugged.exit_code == 0 and debugged.stderr == "{replayed[0]}\n"
    expect debugged.stdout.lines().last() == "{place}: departs: {change.reason}"
  })
}

test "debug ends as replay does when its output's reader goes away" with scenarios {
  with_tool(() => {
    _ = run_command("record hi.asm log")
    process = start_command("debug hi.asm log")
    process.close_output()
    process.type_text("step\n")
    expect process.wait_for_exit(1m) == 141 and process.stderr() == ""
  })
}

test "debug goes back, and to a moment by its place" with scenarios {
  with_tool(() => {
    _ = run_command("record forever.asm log --max-cycles 5")
    input = "back 3\ngoto 9 0\nback 2\nprint output\ngoto 0 2\nback 9\n"
    expect run_command("debug forever.asm log", input: input).stdout == """
      branch 0, address 0 (line 1): again: output 'y'
      branch 2, address 1 (line 2): the program was stopped
      branch 2, address 0 (line 1): again: output 'y'
      branch 1, address 1 (line 2): jump again
      output = 2
      branch 1, address 0 (line 1): again: output 'y'
      branch 0, address 1 (line 2): jump again
      branch 0, address 0 (line 1): again: output 'y'

      """
  })
}

test "a watch finds the logger's lost sample" with scenarios {
  with_tool(() => {
    _ = run_command(record_failure)
    input = "continue\nprint r4 [waiting] [taken] interrupts output\nwatch [waiting]\n"
      + "reverse 2\ngoto 3700 0\ncontinue 3\nreverse 2\nprint r1\n"
    expect run_command("debug logger.asm log", input: input) == CommandResult {
      stdout: """
        branch 29621, address 44 (line 42): the program reached a trap
        r4 = 60
        [waiting] = 0
        [taken] = 61
        interrupts = masked
        output = 75
        branch 29620, address 15 (line 28): store r1, [waiting]
          [waiting]: 1 -> 0
        branch 29348, address 49 (line 48): store r10, [waiting]
          [waiting]: 0 -> 1
        branch 3700, address 6 (line 17): filter: sub r3, 1
        branch 3781, address 49 (line 48): store r10, [waiting]
          [waiting]: 1 -> 2
        branch 3782, address 15 (line 28): store r1, [waiting]
          [waiting]: 2 -> 0
        branch 4194, address 49 (line 48): store r10, [waiting]
          [waiting]: 0 -> 1
        branch 3782, address 15 (line 28): store r1, [waiting]
          [waiting]: 2 -> 0
        branch 3781, address 49 (line 48): store r10, [waiting]
          [waiting]: 1 -> 2
        r1 = 1

        """,
    }
  })
}

test "a break stops where an interrupt lands, and again after it" with scenarios {
  with_tool(() => {
    _ = run_command(record_failure)
    input = "goto 3780 13\nwatch interrupts\nstep 3\nprint interrupts\nback 2\nclear\n"
      + "break 27\ncontinue\nback\nreverse\nclear\nbreak tick\nreverse\n"
    expect run_command("debug logger.asm log", input: input) == CommandResult {
      stdout: """
        branch 3780, address 13 (line 26): load r1, [waiting]
        branch 3780, address 14 (line 27): timer interrupt
          interrupts: enabled -> in a handler
        branch 3781, address 45 (line 44): tick:   input r10, sensor
        branch 3781, address 46 (line 45): store r10, [sample]
        interrupts = in a handler
        branch 3781, address 45 (line 44): tick:   input r10, sensor
        branch 3780, address 14 (line 27): timer interrupt
          interrupts: enabled -> in a handler
        branch 3782, address 14 (line 27): sub r1, 1
        branch 3781, address 53 (line 52): resume
        branch 3780, address 14 (line 27): timer interrupt
        branch 3376, address 45 (line 44): tick:   input r10, sensor

        """,
    }
  })
}

test "debug never gets past a departure" with scenarios {
  with_tool(() => {
    _ = run_command(record_failure)
    write_file("fixed.asm", logger.replace(second_nop, "enable ;").replace("nop", "disable"))
    input = "continue\nstep\ngoto 29621 44\nwatch interrupts\nback 2\nprint [1]\n"
    expect run_command("debug fixed.asm log", input: input) == CommandResult {
      stdout: """
        branch 3780, address 14 (line 27): departs: the program has interrupts masked here
        branch 3780, address 14 (line 27): departs: the program has interrupts masked here
        branch 3780, address 14 (line 27): departs: the program has interrupts masked here
        branch 3780, address 13 (line 26): load r1, [waiting]
        branch 3780, address 12 (line 25): disable                     ; The fix is `disable` here...
          interrupts: enabled -> masked
        [1] = 1

        """,
      stderr: """
        irr: the log was recorded with another program

        """,
    }
  })
}

test "bad commands answer and change nothing" with scenarios {
  with_tool(() => {
    _ = run_command(record_failure)
    input = "step\nbreak 12\nwatch [16384]\nprint r1 r16\nstep 0\nleap\n\nstep\nquit\nstep\n"
    expect run_command("debug logger.asm log", input: input) == CommandResult {
      exit_code: 2,
      stdout: """
        branch 0, address 1 (line 11): idle:   load r1, [waiting]
        branch 0, address 2 (line 12): beq r1, 0, idle

        """,
      stderr: """
        irr: 'watch [16384]': word 16384 is outside memory
        irr: 'print r1 r16': expected a register, a word in brackets, output or interrupts
        irr: 'step 0': expected a count of at least 1
        irr: 'leap': there's no such command

        """,
    }
  })
}

const calls = """
          mov r1, -1
  again:  call greet
          store r0, [5]   ; It's 0 already.
          jump again

  greet:  output "hi"
          ret

  """

test "watches see calls and output, but not a store of the same value" with scenarios {
  with_tool(() => {
    write_file("calls.asm", calls)
    expect run_command("record calls.asm log --seed 1 --max-cycles 10").stdout == "hihi"
    input = "back\nwatch [16383]\nwatch sp\nwatch r15\nwatch [5]\nwatch output\ncontinue 99\n"
      + "continue\nprint\nclear\nbreak 6\nreverse 99\ngoto 1 0\ngoto 1 7\n"
    expect run_command("debug calls.asm log", input: input) == CommandResult {
      stdout: """
        branch 0, address 0 (line 1): mov r1, -1
        branch 0, address 1 (line 2): again:  call greet
          [16383]: 0 -> 2
          sp: 16384 -> 16383
        branch 1, address 4 (line 6): greet:  output "hi"
          output: 0 -> 1
        branch 1, address 5 (line 6): greet:  output "hi"
          output: 1 -> 2
        branch 1, address 6 (line 7): ret
          sp: 16383 -> 16384
        branch 3, address 1 (line 2): again:  call greet
          sp: 16384 -> 16383
        branch 4, address 4 (line 6): greet:  output "hi"
          output: 2 -> 3
        branch 4, address 5 (line 6): greet:  output "hi"
          output: 3 -> 4
        branch 4, address 6 (line 7): the program was stopped
        branch 4, address 6 (line 7): the program was stopped
        r1 = 4294967295
        r2 = 0
        r3 = 0
        r4 = 0
        r5 = 0
        r6 = 0
        r7 = 0
        r8 = 0
        r9 = 0
        r10 = 0
        r11 = 0
        r12 = 0
        r13 = 0
        r14 = 0
        r15 = 16383
        branch 4, address 4 (line 6): greet:  output "hi"
        branch 1, address 4 (line 6): greet:  output "hi"
        branch 0, address 0 (line 1): mov r1, -1
        branch 1, address 4 (line 6): greet:  output "hi"
        branch 2, address 2 (line 3): store r0, [5]   ; It's 0 already.

        """,
    }
  })
}

test "README.md's way back to the logger's bug" with scenarios {
  with_tool(() => {
    _ = run_command(record_failure)
    changes = run_command("debug logger.asm log", input: "continue\nwatch [waiting]\nreverse 999\n")
    expect changes.stdout.count("2 -> 0") == 1

    input = "watch [waiting]\ngoto 3782 15\nwatch interrupts\nreverse 3\nprint r1\n"
    expect run_command("debug logger.asm log", input: input).stdout == """
      branch 3782, address 15 (line 28): store r1, [waiting]
        [waiting]: 2 -> 0
      branch 3781, address 53 (line 52): resume
        interrupts: in a handler -> enabled
      branch 3781, address 49 (line 48): store r10, [waiting]
        [waiting]: 1 -> 2
      branch 3780, address 14 (line 27): timer interrupt
        interrupts: enabled -> in a handler
      r1 = 1

      """
  })
}
