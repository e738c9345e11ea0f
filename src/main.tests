// These tests run the real main on a simulated computer.
import server/scenarios {
  CommandResult, check_all_or_nothing, read_file, read_file_bytes, run_command, start_command,
}
import ./helpers { events_in }

const logger: Str = embed "../examples/logger.asm"
const greeter = "output \"hi\"\nstore sp, [1]\nhalt\n"

fn with_tool(scene: fn()) {
  files: List<(Str, [u8])> = [
    ("logger.asm", logger),
    ("hi.asm", greeter),
    ("forever.asm", "again: output 'y'\njump again\n"),
    ("bad.asm", "nop\nleap\n"),
  ]
  scenarios.run(main, autostart: false, files: files, scene)
}

fn refused(message: Str) -> CommandResult {
  CommandResult { exit_code: 2, stderr: "irr: {message}\n" }
}

test "recording prints the output, and saves the log and the memory" with scenarios {
  with_tool(() => {
    expect run_command("record hi.asm log --seed 5 --memory ram") == CommandResult {
      stdout: "hi",
      stderr: "irr: recorded with seed 5: the program halted at branch 0, address 3 (line 3)\n",
    }

    expect read_file_bytes("log")?.size == 28
    expect read_file_bytes("ram") == [0, 0, 0, 0, 0, 0x40] + List.filled(65_530, u8(0))
  })
}

test "a program that never ends is stopped after --max-cycles" with scenarios {
  with_tool(() => {
    expect run_command("record forever.asm log --seed 5 --max-cycles 5") == CommandResult {
      stdout: "yyy",
      stderr: "irr: recorded with seed 5: the program was stopped at branch 2, address 1 (line 2)\n",
    }
  })
}

test "the log is finished and saved when the output's reader goes away" with scenarios {
  with_tool(() => {
    process = start_command("record forever.asm log --max-cycles 100")
    process.close_output()
    expect process.wait_for_exit(1m) == 2
    expect events_in(read_file_bytes("log") else panic("there's no log")).size == 1
  })
}

test "mistakes in the command line or the program" with scenarios {
  with_tool(() => {
    expect run_command("record bad.asm log") == refused("bad.asm:2: there's no instruction 'leap'")
    expect run_command("record none.asm log") == refused("none.asm: no such file or folder")
    expect run_command("record hi.asm log --checksum-every 0").exit_code == 2
    expect run_command("record hi.asm log --timer-period 0").exit_code == 2
    expect read_file_bytes("log") is none
  })
}

test "recording doesn't overwrite the program, or its own log" with scenarios {
  with_tool(() => {
    expect run_command("record hi.asm ./hi.asm")
      == refused("saving ./hi.asm would overwrite hi.asm")
    expect run_command("record hi.asm log --memory hi.asm").exit_code == 2
    expect read_file("hi.asm") == greeter

    expect run_command("record hi.asm new --memory new").exit_code == 2
    expect read_file_bytes("new")?.size == 28
  })
}

test "whatever fails, there's a whole log or none" with scenarios {
  with_tool(() => check_all_or_nothing("record hi.asm log --seed 1"))
}
