// `show`, which lists a log's events.
import server/scenarios { read_file_bytes, run_command, write_file }
import ../helpers { events_in }
import ./tool { record_failure, with_tool }

test "show lists the events, and so the unlucky interrupt" with scenarios {
  with_tool(() => {
    _ = run_command(record_failure)
    shown = run_command("show logger.asm log")
    expect shown.exit_code == 0 and shown.stderr == ""

    lines = shown.stdout.lines()
    expect lines.size == events_in(read_file_bytes("log") else panic("there's no log")).size
    expect lines.has("branch 550, address 45 (line 44): sensor input 2569")
    expect lines.has("branch 3780, address 14 (line 27): timer interrupt")
    expect lines.last() == "branch 29621, address 44 (line 42): the program reached a trap"
  })
}

test "show names the serial line and its device" with scenarios {
  with_tool(() => {
    write_file("serial.asm", ".on serial, 2\nenable\njump 1\ninput r1, serial\nhalt\n")
    _ = run_command("record serial.asm log --timer-period 10")
    lines = run_command("show serial.asm log").stdout.lines()
    expect lines[0].ends_with("(line 3): serial interrupt")
    expect lines[1].contains("(line 4): serial input ")
  })
}
