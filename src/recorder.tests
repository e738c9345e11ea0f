import ./helpers { assembled, busy, events_in, recorded }

const echo = """
  .on timer, tick / .on serial, receive
  enable
  idle: input r1, sensor / jump idle
  tick: output '.' / resume
  receive: input r2, serial / output r2 / resume
  """

test "a program with no outside influences logs only its end" {
  recording = recorded(assembled(`output "hi" / halt`))
  expect recording.output == "hi".bytes and recording.ending == :halted
  expect events_in(recording.log).map(event => event.action)
    == [:finish(:halted, recording.machine.checksums())]
}

test "an input is logged at its instruction, with the value that the program got" {
  recording = recorded(assembled("nop / input r1, noise / halt"))
  event = events_in(recording.log)[0]
  expect "{event.position}" == "branch 0, address 1"
  expect event.action == :input(:noise, recording.machine.registers[1])
}

test "every interrupt is logged" {
  recording = recorded(assembled(echo))
  events = events_in(recording.log)
  ticks = events.count(event => event.action == :interrupt(:timer))
  expect 35 <= ticks <= 65 and ticks == recording.output.count(byte => byte == '.')

  letters = events.count(event => event.action == :interrupt(:serial))
  expect letters > 10 and letters == recording.output.size - ticks
}

test "a masked interrupt waits, and arrives once, as soon as it's allowed" {
  source = """
    .on timer, tick
    wait: add r1, 1 / bne r1, 100, wait
    enable / disable / halt
    tick: resume
    """
  settings = Settings { ..busy, timer_period: 50 }
  interrupts = events_in(recorded(assembled(source), settings).log)
    .filter(event => event.action is :interrupt(_))
  expect interrupts.map(event => "{event.position}") == ["branch 99, address 3"]
}

fn interrupts_in(log: [u8]) -> List<Text> {
  events_in(log).filter_map(event => {
    if event.action is :interrupt(line) { some("{line} at {event.position}") } else { none }
  })
}

// Both lines have been raised by the time that this unmasks them.
const both_wait = """
  wait: add r1, 1 / bne r1, 500, wait
  enable / halt
  handler: resume
  """

test "the timer goes first if both wait, and the serial line isn't forgotten" (seed: Int) {
  program = assembled(".on serial, handler / .on timer, handler / {both_wait}")
  log = recorded(program, Settings { ..busy, seed, timer_period: 200 }, [2000]).log
  expect interrupts_in(log)[0] == "timer at branch 499, address 3"
  expect interrupts_in(log).any(text => text.starts_with("serial"))
}

test "a line with no handler never interrupts, and doesn't hold up the other" (seed: Int) {
  line = each(Line.all)
  program = assembled(".on {line}, handler / {both_wait}")
  log = recorded(program, Settings { ..busy, seed, timer_period: 200 }, [2000]).log
  expect interrupts_in(log)[0] == "{line} at branch 499, address 3"
  expect interrupts_in(log).all(text => text.starts_with(line.name))
}

test "checkpoints come at every multiple of the interval" (interval: u8, seed: Int) {
  every_nth = Int(interval) % 20 + 1
  settings = Settings { ..busy, seed, branches_per_checkpoint: every_nth }
  recording = recorded(assembled(echo), settings)
  last = recording.machine.position.branches
  counts = events_in(recording.log)
    .filter(event => event.action is :checkpoint(_) and event.position.branches < last)
    .map(event => event.position.branches)
  expect counts == List.filled_by((last - 1) / every_nth, index => (index + 1) * every_nth)
}

test "a seed gives the same run, however it's sliced or checked" (seed: Int, slices: List<u8>) {
  program = assembled(echo)
  sizes: List<Size> = slices.map(slice => Size(slice))
  settings = Settings { ..busy, seed }
  whole = recorded(program, settings, [sizes.sum()])
  expect recorded(program, settings, sizes).log == whole.log

  finer = recorded(program, Settings { ..settings, branches_per_checkpoint: 1 }, sizes)
  expect events_in(finer.log).filter(event => event.action is not :checkpoint(_))
    == events_in(whole.log).filter(event => event.action is not :checkpoint(_))
}

test "different seeds give different runs" {
  program = assembled(echo)
  expect recorded(program).output != recorded(program, Settings { ..busy, seed: 2 }).output
}
