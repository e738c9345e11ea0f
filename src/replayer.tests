import random
import ./helpers { assembled, busy, events_in, random_instruction, random_program, recorded }
import ./plain_machine
import ./recorder { Settings }

data Replayed { outcome: Outcome, output: List<u8>, machine: Machine }

fn replayed(program: Program, log: [u8]) -> Replayed {
  var machine = Machine.new(), output = List<u8>()
  outcome = replay(edit machine, program, event_log.parse(log), progress => {
    if progress is :printed(byte) { output.push(byte) }
  })

  Replayed { outcome, output, machine }
}

// The handler prints the pass, and how far through it the loop had got.
const counting_loop = """
  .on timer, tick
  enable
  pass: add r1, 1 / mov r2, 1 / mov r2, 0 / jump pass
  tick: output r1 / output r2 / store r1, [r1] / resume
  """

test "a replay has the recording's output and memory" (seed: Int) {
  program = assembled(counting_loop)
  recording = recorded(program, Settings { ..busy, seed })
  again = replayed(program, recording.log)
  expect again.outcome == :reproduced(none)
  expect again.output == recording.output and again.output.size > 50
  expect again.machine.memory.image() == recording.machine.memory.image()
}

test "an interrupt inside a loop lands on the pass and the instruction that the log gives" {
  pass = each(1, 2, 200)
  (address, seen) = each((1, [pass - 1, 0]), (2, [pass, 0]), (3, [pass, 1]), (4, [pass, 0]))
  var writer = event_log.Writer.new(0)
  writer.add(Event {
    position: Position { branches: pass - 1, address: u16(address) },
    action: :interrupt(:timer),
  })

  writer.add(Event {
    position: Position { branches: 300, address: 1 },
    action: :finish(none, Machine.new().checksums()),
  })

  output = replayed(assembled(counting_loop), writer.take_bytes()).output
  expect output == [u8(seen[0]), u8(seen[1])]
}

// Records one program, and replays another.
fn departure(original: Str, changed: Str) -> Text {
  again = replayed(assembled(changed), recorded(assembled(original)).log)
  :departed(found) = again.outcome else return "none"
  if found.reason is :state_differs(_, _) { return "state at {again.machine.position}" }
  "{found.reason} at {again.machine.position}"
}

test "input that the log doesn't hold stops the replay" {
  asked = "unlogged_input(noise) at branch 0, address"
  expect departure("nop / halt", "input r1, noise / halt") == "{asked} 0"
  expect departure("nop / halt", "nop / input r1, noise") == "{asked} 1"
  expect departure("input r1, sensor / halt", "input r1, noise / halt") == "{asked} 0"
  expect departure("nop / input r1, noise / halt", "input r1, noise / nop / halt") == "{asked} 0"
}

test departure {
  "mov r1, 2 / halt", "add r1, 2 / halt" => "none"
  "mov r1, 2 / halt", "mov r1, 3 / halt" => "state at branch 0, address 1"
  "output 1 / halt", "output 2 / halt"   => "state at branch 0, address 1"
  "input r1, noise / halt", "nop / halt" => "no_input at branch 0, address 0"
  "nop / halt", "trap / halt"            => "ended(trapped) at branch 0, address 0"
  "halt", "trap"                         => "ended(trapped) at branch 0, address 0"
  "trap", "output 1 / halt"              => "kept_running at branch 0, address 0"
  "nop / halt", "a: jump a"              => "went_past at branch 1, address 0"
}

test "an interrupt isn't forced on a program that can't take it" {
  original = ".on timer, 2 / enable / a: jump a / halt"
  log = recorded(assembled(original), Settings { ..busy, branches_per_checkpoint: 1000 }).log
  expect replayed(assembled(original.replace("enable", "nop")), log).outcome
    is :departed(Departure { reason: :masked, .. })
  expect replayed(assembled(original.replace("timer", "serial")), log).outcome
    is :departed(Departure { reason: :no_handler, .. })
}

test "a change is found at the first checkpoint after it takes effect" {
  pass = each(1, 10, 11, 57)
  original = """
    next: add r1, 1 / bne r1, {pass}, skip / store r0, [7]
    skip: jump next
    """
  changed = assembled(original.replace("store r0", "store r1"))
  :departed(found) =
    replayed(changed, recorded(assembled(original)).log).outcome else panic("the change was missed")

  // Each earlier pass takes two branches, and there's a checkpoint every ten.
  last_good = 2 * (pass - 1) / 10 * 10
  expect found.next_event.position.branches == last_good + 10
  expect found.last_match?.branches == if last_good > 0 { some(last_good) } else { none }
  expect found.reason is :state_differs(logged, now)
    and logged.memory != now.memory
    and logged.registers == now.registers
}

// Records and replays the program, and compares both runs with the plain machine's.
fn check_all_agree(program: Program, settings: Settings, cycles: Size) {
  recording = recorded(program, settings, [cycles])
  again = replayed(program, recording.log)
  plain = plain_machine.run(program, events_in(recording.log), cycles)

  expect again.outcome == :reproduced(plain.ending) and recording.ending == plain.ending
  expect again.output == plain.output and recording.output == plain.output
  for machine in [again.machine, recording.machine] {
    expect machine.position == Position { branches: plain.branches, address: u16(plain.address) }
    expect machine.registers.map(value => Int(value)) == plain.registers
    expect machine.memory.image() == plain.image()
  }
}

test "random firmware replays exactly" (seed: Int, period: u8, interval: u8) {
  settings = Settings {
    seed,
    timer_period: Int(period) % 40 + 1,
    branches_per_checkpoint: Int(interval) + 1,
  }

  check_all_agree(random_program(seed), settings, 600)
}

test "the random firmware is interrupted often, and ends in many ways" {
  var interrupts = 0, endings = Set<Ending?>()
  for seed in 0..200 {
    recording = recorded(random_program(seed), Settings { ..busy, seed }, [600])
    interrupts += events_in(recording.log).count(event => event.action is :interrupt(_))
    endings.add(recording.ending)
  }

  expect interrupts > 200 * 20 and endings.size >= 5
}

test "the random firmware is often interrupted at a copy" {
  var interrupts = 0
  for seed in 0..200 {
    program = random_program(seed)
    interrupts += events_in(recorded(program, Settings { ..busy, seed }, [600]).log)
      .count(event => {
        event.action is :interrupt(_) and program.code[event.position.address].op == :copy
      })
  }

  expect interrupts > 200
}

// The handler prints how far the copy has got, and changes a word that it may not have reached.
const interrupted_copy = """
  .on timer, tick
  enable
  again: mov r1, 3 / mov r2, 0 / mov r3, 40 / copy r1, r2, r3 / jump again
  tick: output r3 / add r4, 1 / store r4, [20] / resume
  """

test "an interrupt inside a copy is replayed at the same word" (seed: Int, interval: u8) {
  settings = Settings { ..busy, seed, branches_per_checkpoint: Int(interval) + 1 }
  check_all_agree(assembled(interrupted_copy), settings, 600)
}

test "any program at all replays exactly" (program: Program, settings: Settings, cycles: u8) {
  check_all_agree(program, settings, cycles)
}

test "a changed program departs, or else has the same output and memory" (seed: Int, index: u8) {
  original = random_program(seed)
  var changed = copy original, rng = random.stream(seed, 1)
  changed.code[Int(index) % original.code.size] = random_instruction(edit rng, original.code.size)

  recording = recorded(original, Settings { ..busy, seed }, [600])
  again = replayed(changed, recording.log)
  if again.outcome is :reproduced(ending) {
    expect ending == recording.ending and again.output == recording.output
    expect again.machine.memory.image() == recording.machine.memory.image()
  }
}

// How many times a replay says that it's still running, and how many branches it takes.
fn reports_in(program: Program, log: [u8]) -> (Int, Int) {
  var machine = Machine.new(), reports = 0
  _ = replay(edit machine, program, event_log.parse(log), progress => {
    if progress is :still_running { reports += 1 }
  })

  (reports, machine.position.branches)
}

test "a replay reports every 256 branches, however many events the log has" (
  seed: Int,
  period: u16,
  interval: u16,
) {
  program = random_program(seed)
  settings = Settings {
    seed,
    timer_period: Int(period) + 1,
    branches_per_checkpoint: Int(interval) + 1,
  }

  (reports, branches) = reports_in(program, recorded(program, settings, [5000]).log)
  expect reports == branches / 256
}

test "a report isn't missed when it's an interrupt's branch that makes it due" {
  // Each pass is an interrupt and a `resume`, so the jump decides which takes the even counts.
  program = assembled(".on timer, 3 / {each("nop", "jump 1")} / enable / halt / resume")
  log = recorded(program, Settings { ..busy, timer_period: 1 }, [1000]).log
  expect events_in(log).count(event => event.action is :interrupt(_)) > 900

  (reports, branches) = reports_in(program, log)
  expect reports == branches / 256
}
