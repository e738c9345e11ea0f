// `record`: its options, its endings, and what stops it.
import unix
import server/scenarios { CommandResult, read_file_bytes, run_command, start_command, write_file }
import ../helpers { events_in }
import ../record_loop { slice_cycles }
import ./tool { refused, with_tool }

test "recording prints the output, and saves the log and the memory" with scenarios {
  with_tool(() => {
    expect run_command("record hi.asm log --seed 5 --memory ram") == CommandResult {
      stdout: "hi",
      stderr: "irr: recorded with seed 5: the program halted at branch 0, address 3 (line 3)\n",
    }

    expect read_file_bytes("log")?.size == 28
    expect read_file_bytes("ram") == [0, 0, 0, 0, 0, 0x40] + List.filled(65_530, u8(0))
  })
}

test "a program that never ends is stopped after --max-cycles" with scenarios {
  with_tool(() => {
    expect run_command("record forever.asm log --seed 5 --max-cycles 5") == CommandResult {
      stdout: "yyy",
      stderr: "irr: recorded with seed 5: the program was stopped at branch 2, address 1 (line 2)\n",
    }
  })
}

test "every byte of a long run's output is printed once, and replayed" with scenarios {
  with_tool(() => {
    write_file(
      "bytes.asm",
      "next: output r1\nadd r1, 1\nwait: add r2, 0x100000\nbne r2, 0, wait\n"
        + "blt r1, 256, next\nhalt\n",
    )
    for command in ["record bytes.asm log", "replay bytes.asm log"] {
      process = start_command(command)
      expect process.wait_for_exit(1m) == 0
      expect process.stdout_bytes() == List.filled_by(256, byte => u8(byte))
    }
  })
}

test "--checksum-every sets where the checkpoints are" with scenarios {
  with_tool(() => {
    _ = run_command("record forever.asm log --max-cycles 15 --checksum-every 3")
    events = events_in(read_file_bytes("log") else panic("there's no log"))
    expect events.map(event => event.position.branches) == [3, 6, 7]
  })
}

test "with no seed, each run is different, and names the seed that repeats it" with scenarios {
  with_tool(() => {
    write_file("noise.asm", "input r1, noise\nhalt\n")
    _ = run_command("record noise.asm other")
    message = run_command("record noise.asm first").stderr
    (seed, _) = message.trim_prefix("irr: recorded with seed ").cut(':')
    _ = run_command("record noise.asm again --seed {seed}")
    expect read_file_bytes("again") == read_file_bytes("first")
    expect read_file_bytes("other") != read_file_bytes("first")
  })
}

test "however the disk fails, a run names the seed that repeats it" with scenarios {
  fault = each(scenarios.DiskFault.full, :error, :error_after(1), :error_after(2), :error_after(3))
  with_tool(() => {
    scenarios.set_disk_fault(fault)
    ran = run_command("record logger.asm log --memory ram")
    expect ran.exit_code == 2 and ran.stdout != ""
    (_, some(rest)) = ran.stderr.cut_text("seed ") else panic("it names no seed")
    seed = rest[..rest.skip(0, ascii_set("0123456789"))]

    scenarios.set_disk_fault(:ok)
    expect run_command("record logger.asm again --seed {seed}").stdout == ran.stdout
  })
}

table Finish | source: Str | exit_code: Int | words: Str {
  halts      | "halt"      | 0              | "halted"
  traps      | "trap"      | 1              | "reached a trap"
  divides    | "div r1, 0" | 1              | "divided by zero"
  pops       | "pop r1"    | 1              | "used an address outside memory"
  is_empty   | ""          | 1              | "ran outside its instructions"
  resumes    | "resume"    | 1              | "resumed outside a handler"
}

test "each ending has its words and its exit code, and any other is a departure" with scenarios {
  finish = each(Finish.all)
  with_tool(() => {
    write_file("end.asm", finish.source)
    for command in ["record end.asm log", "replay end.asm log"] {
      ran = run_command(command)
      expect ran.exit_code == finish.exit_code
      expect ran.stderr.contains(": the program {finish.words} at branch 0, address 0")
    }

    for other in Finish.all.filter(other => other != finish) {
      write_file("other.asm", other.source)
      expect run_command("replay other.asm log").exit_code == 3
    }
  })
}

test "the log is finished and saved when the output's reader goes away" with scenarios {
  with_tool(() => {
    process = start_command("record forever.asm log --max-cycles 100")
    process.close_output()
    expect process.wait_for_exit(1m) == 2
    expect events_in(read_file_bytes("log") else panic("there's no log")).size == 1
  })
}

test "a recording stops soon after its output's reader goes away" with scenarios {
  with_tool(() => {
    process = start_command("record forever.asm log --max-cycles {3 * slice_cycles}")
    process.close_output()
    expect process.wait_for_exit(1m) == 2
    expect process.stderr().contains("was stopped at branch {slice_cycles / 2}, ")
  })
}

// Computing takes no simulated time, so test/run.sh sends the signals that come in mid-run.
test "a signal that comes during the save lets it finish, and then ends the command"
    with scenarios {
  (signal, exit_code) = each((unix.SignalKind.int, 130), (:term, 143), (:hup, 129))
  with_tool(() => {
    scenarios.set_disk_fault(:slow(1s))
    process = start_command("record hi.asm log --memory before")
    expect scenarios.becomes_true(1m, () => process.stdout() == "hi")
    process.signal(signal)
    expect process.wait_for_exit(1m) == exit_code

    scenarios.set_disk_fault(:ok)
    replayed = run_command("replay hi.asm log --memory after")
    expect replayed.exit_code == 0 and replayed.stdout == "hi"
    expect read_file_bytes("after") is some(after) and after == read_file_bytes("before")
  })
}

test "mistakes in the command line or the program" with scenarios {
  with_tool(() => {
    expect run_command("record bad.asm log") == refused("bad.asm:2: there's no instruction 'leap'")
    expect run_command("record none.asm log") == refused("none.asm: no such file or folder")
    expect run_command("record hi.asm log --checksum-every 0").exit_code == 2
    expect run_command("record hi.asm log --timer-period 0").exit_code == 2
    expect read_file_bytes("log") is none
  })
}
