// A loop that waits on a device, in each command.
import server/scenarios { read_file_bytes, run_command, write_file }
import ../helpers { as_lines }
import ./tool { record_source, with_tool }

fn polling(passes: Int) -> Text {
  "mov r2, {passes} / poll: input r1, serial / sub r2, 1 / bne r2, 0, poll / output \"done\" / halt"
}

test "a wait's log is tiny, but has each of its reads, and no more" with scenarios {
  with_tool(() => {
    recorded = record_source(polling(600), "--timer-period 1000000")
    expect recorded.exit_code == 0 and recorded.stdout == "done"
    expect recorded.stderr.contains("halted at branch 599")
    expect read_file_bytes("p.log")?.size == 13 + 8 + 15  // the frame, one repeat and the ending
    expect run_command("replay p.asm p.log").exit_code == 0
    expect run_command("show p.asm p.log").stdout
      == List.filled_by(600, pass => "branch {pass}, address 1 (line 2): serial input 0\n").join("")
        + "branch 599, address 8 (line 6): the program halted\n"

    write_file("q.asm", as_lines(polling(300)))
    fewer = run_command("replay q.asm p.log")
    expect fewer.exit_code == 3 and fewer.stdout == "done"
    expect fewer.stderr.contains("next event is at branch 300, address 1 (line 2): serial input 0")

    write_file("q.asm", as_lines(polling(601)))
    more = run_command("replay q.asm p.log")
    expect more.exit_code == 3 and more.stdout == ""
    expect more.stderr.contains("stopped at branch 600, address 1 (line 2): the program branched")

    input = "goto 400 1\nprint r2\nback 3\nprint r2\n"
    expect run_command("debug p.asm p.log", input: input).stdout == """
      branch 400, address 1 (line 2): poll: input r1, serial
      r2 = 200
      branch 399, address 3 (line 4): bne r2, 0, poll
      branch 399, address 2 (line 3): sub r2, 1
      branch 399, address 1 (line 2): poll: input r1, serial
      r2 = 201

      """
  })
}
