// The `copy` instruction, in each command.
import server/scenarios { run_command }
import ./tool { record_source, refused, with_tool }

fn storing(text: Str, start: Int) -> Text {
  List.filled_by(text.size, at => "mov r5, {text[at]} / store r5, [{start + at}]").join(" / ")
}

fn printing(start: Int, count: Int) -> Text {
  List.filled_by(count, at => "load r5, [{start + at}] / output r5").join(" / ")
}

test "copy moves a buffer and its registers, can be a label, and is replayed" with scenarios {
  with_tool(() => {
    recorded = record_source("""
      {storing("abcd", 100)} / {storing("z", 203)}
      mov r1, 200 / mov r2, 100 / mov r3, 3 / call copy
      {printing(200, 4)} / {printing(100, 4)}
      bne r1, 203, wrong / bne r2, 103, wrong / bne r3, 0, wrong
      output " ok\\n" / halt
      wrong: trap
      copy: copy r1, r2, r3 / ret
      """)
    for ran in [recorded, run_command("replay p.asm p.log")] {
      expect ran.exit_code == 0 and ran.stdout == "abczabcd ok\n" and ran.stderr.contains("halted")
    }
  })
}

test "overlapping buffers are copied from the lowest word up" with scenarios {
  with_tool(() => {
    ran = record_source("""
      {storing("abcde", 10)} / mov r1, 12 / mov r2, 10 / mov r3, 3 / copy r1, r2, r3
      {printing(10, 5)} / output 32
      {storing("abcde", 20)} / mov r1, 20 / mov r2, 22 / mov r3, 3 / copy r1, r2, r3
      {printing(20, 5)} / halt
      """)
    expect ran.exit_code == 0 and ran.stdout == "ababa cdede"
  })
}

test "a copy fails only at a word that's outside memory" with scenarios {
  at_the_edge = """
    mov r1, 99999 / mov r2, -1 / copy r1, r2, r3
    bne r1, 99999, wrong / bne r2, -1, wrong / bne r3, 0, wrong
    {storing("xy", 0)} / mov r1, 16382 / mov r2, 0 / mov r3, 2 / copy r1, r2, r3
    {printing(16_382, 2)} / mov r3, 1 / copy r2, r1, r3 / output "!" / halt
    wrong: trap
    """
  too_long = "mov r1, 16380 / mov r3, -1 / output 'a' / copy r1, r2, r3 / output 'b' / halt"
  with_tool(() => {
    for (source, output) in [(at_the_edge[..], "xy"), (too_long[..], "a")] {
      for ran in [record_source(source), run_command("replay p.asm p.log")] {
        expect ran.exit_code == 1 and ran.stdout == output and ran.stderr.contains("outside memory")
      }
    }
  })
}

test "each word of a copy takes one cycle, and so does a copy of nothing" with scenarios {
  source = `copy r1, r2, r3 / mov r1, 50 / mov r3, 5 / copy r1, r2, r3 / output "abcdef" / halt`
  with_tool(() => {
    ran = record_source(source, "--max-cycles 10")
    expect ran.exit_code == 0 and ran.stdout == "ab" and ran.stderr.contains("stopped")
  })
}

test "a copy's registers are checked before anything runs" with scenarios {
  with_tool(() => {
    expect record_source(`output "a" / copy r1, r2, r3 / copy sp, r2, r15 / halt`)
      == refused("p.asm:3: expected three different registers")
    expect record_source(`output "a" / copy r1, r2, r3 / copy r1, r0, r3 / halt`)
      == refused("p.asm:3: r0 is always 0, and can't be written")
  })
}

const interrupted_copy = """
  .on timer, tick
  mov r1, 101 / mov r2, 100 / mov r3, 5 / store sp, [100] / enable
  copy r1, r2, r3
  halt
  tick: disable / resume
  """

test "debug takes a step for each word of a copy, and stops at each, both ways" with scenarios {
  with_tool(() => {
    expect record_source(interrupted_copy, "--timer-period 7").exit_code == 0
    input = "watch r3\ngoto 0 5\nstep 99\nclear\nwatch [104]\nreverse\nclear\nwatch r2\n"
      + "reverse\nclear\nbreak 7\nreverse 2\ncontinue\nprint r1 r2 r3\n"
    expect run_command("debug p.asm p.log", input: input).stdout == """
      branch 0, address 5 (line 7): copy r1, r2, r3
        r3: 5 -> 4
      branch 1, address 5 (line 7): copy r1, r2, r3
        r3: 4 -> 3
      branch 2, address 5 (line 7): copy r1, r2, r3
        r3: 3 -> 2
      branch 3, address 5 (line 7): timer interrupt
      branch 4, address 7 (line 9): tick: disable
      branch 4, address 8 (line 10): resume
      branch 5, address 5 (line 7): copy r1, r2, r3
        r3: 2 -> 1
      branch 6, address 5 (line 7): copy r1, r2, r3
        r3: 1 -> 0
      branch 6, address 6 (line 8): the program halted
      branch 5, address 5 (line 7): copy r1, r2, r3
        [104]: 0 -> 16384
      branch 2, address 5 (line 7): copy r1, r2, r3
        r2: 102 -> 103
      branch 1, address 5 (line 7): copy r1, r2, r3
      branch 0, address 5 (line 7): copy r1, r2, r3
      branch 1, address 5 (line 7): copy r1, r2, r3
      r1 = 102
      r2 = 101
      r3 = 4

      """
  })
}
