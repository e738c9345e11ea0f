import random
import ./helpers { assembled, busy, events_in, recorded }

const echo = """
  .on timer, tick / .on serial, receive
  enable
  idle: input r1, sensor / jump idle
  tick: output '.' / resume
  receive: input r2, serial / output r2 / resume
  """

test "a program with no outside influences logs only its end" {
  recording = recorded(assembled(`output "hi" / halt`))
  expect recording.output == "hi".bytes and recording.ending == :halted
  expect events_in(recording.log).map(event => event.action)
    == [:finish(:halted, recording.machine.checksums())]
}

test "an input is logged at its instruction, with the value that the program got" {
  recording = recorded(assembled("nop / input r1, noise / halt"))
  event = events_in(recording.log)[0]
  expect "{event.position}" == "branch 0, address 1"
  expect event.action == :input(:noise, recording.machine.registers[1])
}

test "every interrupt is logged" {
  recording = recorded(assembled(echo))
  events = events_in(recording.log)
  ticks = events.count(event => event.action == :interrupt(:timer))
  expect 35 <= ticks <= 65 and ticks == recording.output.count(byte => byte == '.')

  letters = events.count(event => event.action == :interrupt(:serial))
  expect letters > 10 and letters == recording.output.size - ticks
}

test "a masked interrupt waits, and arrives once, as soon as it's allowed" {
  source = """
    .on timer, tick
    wait: add r1, 1 / bne r1, 100, wait
    enable / disable / halt
    tick: resume
    """
  settings = Settings { ..busy, timer_period: 50 }
  interrupts = events_in(recorded(assembled(source), settings).log)
    .filter(event => event.action is :interrupt(_))
  expect interrupts.map(event => "{event.position}") == ["branch 99, address 3"]
}

fn interrupts_in(log: [u8]) -> List<Text> {
  events_in(log).filter_map(event => {
    if event.action is :interrupt(line) { some("{line} at {event.position}") } else { none }
  })
}

// Both lines have been raised by the time that this unmasks them.
const both_wait = """
  wait: add r1, 1 / bne r1, 500, wait
  enable / halt
  handler: resume
  """

test "the timer goes first if both wait, and the serial line isn't forgotten" (seed: Int) {
  program = assembled(".on serial, handler / .on timer, handler / {both_wait}")
  log = recorded(program, Settings { ..busy, seed, timer_period: 200 }, [2000]).log
  expect interrupts_in(log)[0] == "timer at branch 499, address 3"
  expect interrupts_in(log).any(text => text.starts_with("serial"))
}

test "a line with no handler never interrupts, and doesn't hold up the other" (seed: Int) {
  line = each(Line.all)
  program = assembled(".on {line}, handler / {both_wait}")
  log = recorded(program, Settings { ..busy, seed, timer_period: 200 }, [2000]).log
  expect interrupts_in(log)[0] == "{line} at branch 499, address 3"
  expect interrupts_in(log).all(text => text.starts_with(line.name))
}

test "checkpoints come at every multiple of the interval" (interval: u8, seed: Int) {
  every_nth = Int(interval) % 20 + 1
  settings = Settings { ..busy, seed, branches_per_checkpoint: every_nth }
  recording = recorded(assembled(echo), settings)
  last = recording.machine.position.branches
  counts = events_in(recording.log)
    .filter(event => event.action is :checkpoint(_) and event.position.branches < last)
    .map(event => event.position.branches)
  expect counts == List.filled_by((last - 1) / every_nth, index => (index + 1) * every_nth)
}

test "a seed gives the same run, however it's sliced or checked" (seed: Int, slices: List<u8>) {
  program = assembled(echo)
  sizes: List<Size> = slices.map(slice => Size(slice))
  settings = Settings { ..busy, seed }
  whole = recorded(program, settings, [sizes.sum()])
  expect recorded(program, settings, sizes).log == whole.log

  finer = recorded(program, Settings { ..settings, branches_per_checkpoint: 1 }, sizes)
  expect events_in(finer.log).filter(event => event.action is not :checkpoint(_))
    == events_in(whole.log).filter(event => event.action is not :checkpoint(_))
}

test "different seeds give different runs" {
  program = assembled(echo)
  expect recorded(program).output != recorded(program, Settings { ..busy, seed: 2 }).output
}

// The copy starts after four cycles.
const long_copy = """
  .on timer, tick
  mov r1, 8000 / mov r2, 0 / mov r3, 8000 / enable / copy r1, r2, r3 / halt
  tick: resume
  """

// The cycles at which the devices raise a line, in a run of that many.
fn times_raised(line: Line, settings: Settings, cycles: Int) -> List<Int> {
  var devices = Devices.new(settings.seed, settings.timer_period), times = List<Int>()
  while devices.now < cycles - 1 {
    devices.pass_time(1)
    if devices.acknowledge(line) { times.push(devices.now) }
  }

  times
}

test "an interrupt lands in a copy as soon as it's raised" (seed: Int, period: u8) {
  line = each(Line.all)
  program = assembled(long_copy.replace("timer", line.name))
  settings = Settings { ..busy, seed, timer_period: Int(period) + 8 }
  landed = events_in(recorded(program, settings, [1000]).log)
    .filter(event => event.action is :interrupt(_))

  // One that's raised before the `enable` has run waits for it.
  var expected = times_raised(line, settings, 1000).map(time => max(time, 4))
  expected.dedup()

  // A word takes a cycle and a branch, and an interrupt takes a cycle and two branches.
  expect landed.size == expected.size
  for earlier, event in landed {
    expect event.position.address == 4
    expect 4 + event.position.branches - earlier == expected[earlier]
  }
}

test "a masked interrupt waits for the whole of a copy" {
  program = assembled(long_copy.replace("enable / copy r1, r2, r3", "copy r1, r2, r3 / enable"))
  expect interrupts_in(recorded(program, busy, [9000]).log)[0] == "timer at branch 7999, address 5"
}

test "after a handler, a copy carries on from its registers" {
  (handler, expected) = each(
    ("nop", [8100, 100, 0]),
    ("mov r1, 7 / mov r2, 3 / mov r3, 2 / disable", [9, 5, 0]),
    ("mov r1, -1 / mov r2, -1 / mov r3, 0 / disable", [0xffff_ffff, 0xffff_ffff, 0]),
  )
  source = long_copy.replace("r3, 8000", "r3, 100").replace("tick: ", "tick: {handler} / ")
  recording = recorded(assembled(source))
  expect recording.ending == :halted and not interrupts_in(recording.log).is_empty()
  expect recording.machine.registers[1..4].map(value => Int(value)) == expected
}

// A loop that waits for a serial byte. It has up to four reads, each in line or in a routine, and
// each followed by a delay of its own.
fn waiting_loop(edit rng: random.Rng) -> Text {
  var source = ".on timer, tick / {if rng.chance(0.5) { "enable" } else { "nop" }} / "
  if rng.chance(0.5) { source.add("input r1, serial / ") }
  source.add("poll: ")
  for index in 0..rng.between(1, 4) {
    source.add(if rng.chance(0.5) { "input r1, serial / " } else { "call read / " })
    source.add("bne r1, 0, got / mov r2, {rng.between(1, 3)} / ")
    source.add("delay{index}: sub r2, 1 / bne r2, 0, delay{index} / ")
  }

  source + "jump poll / got: output r1 / jump poll / read: input r1, serial / ret / tick: resume"
}

test "a wait costs next to nothing, whatever its loop looks like" (seed: Int) {
  var rng = random.new(seed)
  settings = Settings { seed, timer_period: 3000, branches_per_checkpoint: 3000 }
  recording = recorded(assembled(waiting_loop(edit rng)), settings, [15_000])
  events = events_in(recording.log)
  others = events.count(event => event.action != :input(:serial, 0))

  // Of a thousand reads or more, only the few around each other event take any room.
  expect events.size - others >= 1000
  expect recording.log.size <= 13 + 64 * others
}
