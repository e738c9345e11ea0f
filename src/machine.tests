import ./helpers { assembled }

// Steps past output and unmasking, to the first input or ending.
fn run(source: Str) -> (Machine, Exit) {
  code = assembled(source).code
  var machine = Machine.new()
  loop {
    if machine.step(code) is some(exit) and exit is :wants_input(_) | :ended(_) {
      return (machine, exit)
    }
  }
}

fn r1_after(source: Str) -> u32 { run(source).0.registers[1] }

test r1_after {
  "mov r1, -1 / add r1, 3"                         => 2
  "sub r1, 1"                                      => 0xffff_ffff
  "mov r1, 0x10001 / mul r1, r1"                   => 0x2_0001
  "mov r1, -1 / div r1, 2"                         => 0x7fff_ffff
  "mov r1, 17 / rem r1, 5"                         => 2
  "mov r1, 12 / bit_and r1, 10"                    => 8
  "mov r1, 12 / bit_or r1, 10"                     => 14
  "mov r1, 12 / bit_xor r1, 10"                    => 6
  "mov r1, 3 / shl r1, 31"                         => 0x8000_0000
  "mov r1, 3 / shl r1, 32"                         => 0
  "mov r1, -1 / shr r1, 31"                        => 1
  "mov r1, -1 / shr r1, 32"                        => 0
  "mov r2, 9 / store r2, [r2 + 1] / load r1, [10]" => 9
  "push 4 / push 5 / pop r1 / pop r1"              => 4
  "call f / add r1, 1 / halt / f: mov r1, 6 / ret" => 7
  "mov r1, -1 / blt r1, 1, end / mov r1, 0 / end: halt" => 0
}

fn ending_of(source: Str) -> Text {
  (machine, exit) = run(source)
  :ended(ending) = exit else return "waiting"
  "{ending.name} at {machine.position}"
}

test ending_of {
  ""                                    => "outside_program at branch 0, address 0"
  "nop / trap"                          => "trapped at branch 0, address 1"
  "div r1, 0"                           => "divided_by_zero at branch 0, address 0"
  "rem r1, r2"                          => "divided_by_zero at branch 0, address 0"
  "load r1, [16383] / load r1, [16384]" => "outside_memory at branch 0, address 1"
  "store r1, [-1]"                      => "outside_memory at branch 0, address 0"
  "pop r1"                              => "outside_memory at branch 0, address 0"
  "ret"                                 => "outside_memory at branch 0, address 0"
  "f: call f"                           => "outside_memory at branch 16384, address 0"
  "push 2 / ret"                        => "outside_program at branch 0, address 1"
  "resume"                              => "not_in_handler at branch 0, address 0"
  "a: add r1, 1 / bne r1, 5, a / halt"  => "halted at branch 4, address 2"
  "input r1, sensor"                    => "waiting"
}

// Copies among the words 1 to 5, at the start of memory, and a 9 at its end.
fn after_copy(to: Int, from: Int, count: Int) -> Text {
  fill = List.filled_by(5, at => "mov r4, {at + 1} / store r4, [{at}]").join(" / ")
  (machine, exit) = run(
    "{fill} / push 9 / mov r1, {to} / mov r2, {from} / mov r3, {count} / copy r1, r2, r3 / halt"
  )
  words = [0, 1, 2, 3, 4, 16_383].map(at => "{machine.memory.words[at]}").join("")
  "{words} {machine.registers[1..4]} {exit} at branch {machine.position.branches}"
}

test after_copy {
  3, 0, 1       => "123159 [4, 1, 0] ended(halted) at branch 0"
  2, 0, 3       => "121219 [5, 3, 0] ended(halted) at branch 2"
  0, 2, 3       => "345459 [3, 5, 0] ended(halted) at branch 2"
  1, 1, 2       => "123459 [3, 3, 0] ended(halted) at branch 1"
  99_999, -1, 0 => "123459 [99999, 4294967295, 0] ended(halted) at branch 0"
  16_382, 0, 2  => "123452 [16384, 2, 0] ended(halted) at branch 1"
  16_382, 0, 3  => "123452 [16384, 2, 1] ended(outside_memory) at branch 2"
  0, 16_382, -1 => "093459 [2, 16384, 4294967293] ended(outside_memory) at branch 2"
  -1, 0, 2      => "123459 [4294967295, 0, 2] ended(outside_memory) at branch 0"
  0, -1, 2      => "123459 [0, 4294967295, 2] ended(outside_memory) at branch 0"
}

// The addresses are near one end of memory or the other, so that buffers overlap and run off it.
test "a copy ends as a loop of load and store does" (to: u8, from: u8, count: u8) {
  (to_start, from_start) = each((0, 0), (0, 16_200), (16_200, 0), (16_200, 16_200))
  setup = """
    fill: add r4, 1 / store r4, [r4] / push r4 / blt r4, 500, fill
    mov r1, {to_start + to} / mov r2, {from_start + from} / mov r3, {count}
    """
  by_hand = """
    again: beq r3, 0, done / load r4, [r2] / store r4, [r1]
    add r1, 1 / add r2, 1 / sub r3, 1 / jump again
    """
  (copied, exit) = run("{setup} / copy r1, r2, r3 / halt")
  (looped, loop_exit) = run("{setup} / {by_hand} / done: halt")
  expect exit == loop_exit and copied.registers[1..4] == looped.registers[1..4]
  expect copied.memory.words[..] == looped.memory.words[..]
  expect copied.checksums().memory == looped.checksums().memory
}

test "a handler resumes at the interrupted instruction, and both transfers count as branches" {
  code = assembled("enable / input r1, serial / resume").code
  var machine = Machine.new()
  expect not machine.accepts_interrupts()
  expect machine.step(code) == :unmasked and machine.accepts_interrupts()

  machine.interrupt(2)
  expect machine.position == Position { branches: 1, address: 2 }
  expect not machine.accepts_interrupts()

  expect machine.step(code) == :unmasked
  expect machine.position == Position { branches: 2, address: 1 }

  expect machine.step(code) == :wants_input(:serial)
  machine.give_input(code, 9)
  expect machine.registers[1] == 9 and machine.position.address == 2
}

test "each checksum covers its own part of the state" {
  start = Machine.new().checksums()
  for source in ["mov r14, 1", "enable", "store sp, [5]", "output 0"] {
    sums = run(source).0.checksums()
    expect (sums.registers != start.registers) == (source is "mov r14, 1" | "enable")
    expect (sums.memory != start.memory) == (source == "store sp, [5]")
    expect (sums.output != start.output) == (source == "output 0")
  }
}

test "the registers' checksum covers every bit of every register" {
  start = Machine.new()
  var seen = Set.of([start.checksums().registers])
  for register in 0..16 {
    for bit in 0..32 {
      var changed = copy start
      changed.registers[register] ^= u32(1) << bit
      seen.add(changed.checksums().registers)
    }
  }

  expect seen.size == 1 + 16 * 32
}

test "the registers' checksum covers the mask, and where a handler will resume" {
  var machine = Machine.new(), seen = Set<u32>()
  for is_enabled in [false, true] {
    machine.is_enabled = is_enabled
    machine.interrupted_at = none
    seen.add(machine.checksums().registers)
    for address in 0..65_536 {
      machine.interrupted_at = u16(address)
      seen.add(machine.checksums().registers)
    }
  }

  expect seen.size == 2 * (1 + 65_536)
}

test "the output's checksum covers every byte, and their order" {
  outputs = ["", "a", "b", "A", "aa", "ab", "ba", "bb", "abc", "bbc", "acc", "abd"]
  sums = outputs.map(text => run("output \"{text}\"").0.checksums().output)
  expect Set.of(sums).size == outputs.size
  expect Set.of(List.filled_by(256, byte => run("output {byte}").0.checksums().output)).size == 256
}

// A saved log only replays while its checksums are worked out in the same way. These values came
// from Python's zlib.crc32, and from FNV-1a and SplitMix64 written out there.
test "the checksums of a known state" {
  var (machine, _) = run("mov r1, 7 / push 9 / output \"hi\" / enable")
  machine.interrupt(0)
  expect machine.checksums()
    == Checksums { registers: 0xbe10_1ebf, memory: 0xa6f6_8130, output: 0x683a_f69a }
}
