// `replay`, with the same program and with a changed one.
import server/scenarios { CommandResult, read_file_bytes, run_command, start_command, write_file }
import ./tool { Change, logger, record_failure, refused, second_nop, with_tool }

test "the rare failure is replayed" with scenarios {
  with_tool(() => {
    recorded = run_command("{record_failure} --memory before")
    expect recorded.exit_code == 1 and recorded.stdout.ends_with(" lost a sample\n")
    expect run_command("replay logger.asm log --memory after") == CommandResult {
      exit_code: 1,
      stdout: recorded.stdout,
      stderr: "irr: replayed: the program reached a trap at branch 29621, address 44 (line 42)\n",
    }

    expect read_file_bytes("after") == read_file_bytes("before")
  })
}

// Replays the failure with one piece of the logger changed, and returns the explanation's lines.
fn explanation_with(original: Str, replacement: Str) -> List<Text> {
  _ = run_command(record_failure)
  write_file("changed.asm", logger.replace(original, replacement))
  replayed = run_command("replay changed.asm log")
  expect replayed.exit_code == 3
  lines = replayed.stderr.lines().map(line => "{line.trim_prefix("irr: ")}")
  expect lines[0] == "the log was recorded with another program"
  copy lines[1..]
}

test "a changed program is told where it departs" with scenarios {
  with_tool(() => {
    expect explanation_with(second_nop, "store r4, [9] ;") == [
      "replay stopped at branch 2000, address 6 (line 17): the checksums differ for memory",
      "the log's next event is at branch 2000, address 6 (line 17): checkpoint",
      "the checksums last matched at branch 1000, address 1 (line 11)",
    ]
    expect explanation_with("div r2, 110", "div r2, 100")[0]
      .ends_with("the checksums differ for registers and output")
  })
}

test "a program that asks for input that the log doesn't hold is told so" with scenarios {
  with_tool(() => {
    expect explanation_with(second_nop, "input r5, noise ;") == [
      "replay stopped at branch 979, address 16 (line 29): "
        + "the program asks for noise input that the log doesn't hold",
      "the log's next event is at branch 1000, address 1 (line 11): checkpoint",
      "there was no earlier checkpoint",
    ]
  })
}

test "after a departure, --memory saves the memory as it was where the replay stopped"
    with scenarios {
  with_tool(() => {
    write_file("changed.asm", "mov r1, 7\nstore r1, [0]\ninput r2, noise\nstore r1, [1]\nhalt\n")
    _ = run_command("record hi.asm log")
    expect run_command("replay changed.asm log --memory ram").exit_code == 3
    expect read_file_bytes("ram") == [7] + List.filled(65_535, u8(0))
  })
}

test "a replay whose output's reader goes away ends as other filters do" with scenarios {
  with_tool(() => {
    _ = run_command("record hi.asm log")
    process = start_command("replay hi.asm log")
    process.close_output()
    expect process.wait_for_exit(1m) == 141
  })
}

test "a log that can't be trusted is refused before anything runs" with scenarios {
  with_tool(() => {
    _ = run_command("record hi.asm log")
    whole = read_file_bytes("log") else panic("there's no log")
    write_file("short", whole[..20])
    expect run_command("replay hi.asm short") == refused("short: the log is damaged or cut short")
    expect run_command("replay hi.asm hi.asm") == refused("hi.asm: this isn't a log")

    expect run_command("replay hi.asm log --memory log").exit_code == 2
    expect read_file_bytes("log") == whole
  })
}

test "each other kind of departure is explained" with scenarios {
  change = each(Change.all)
  with_tool(() => {
    write_file("old.asm", change.recorded)
    write_file("new.asm", change.replayed)
    _ = run_command("record old.asm log --timer-period 10")
    replayed = run_command("replay new.asm log")
    expect replayed.exit_code == 3 and replayed.stderr.lines()[1].ends_with(": {change.reason}")
  })
}
