import ./helpers { assembled, busy, events_in, recorded }

const echo = """
  .on timer, tick / .on serial, receive
  enable
  idle: input r1, sensor / jump idle
  tick: output '.' / resume
  receive: input r2, serial / output r2 / resume
  """

test "a program with no outside influences logs only its end" {
  recording = recorded(assembled(`output "hi" / halt`))
  expect recording.output == "hi".bytes and recording.ending == :halted
  expect events_in(recording.log).map(event => event.action)
    == [:finish(:halted, recording.machine.checksums())]
}

test "an input is logged at its instruction, with the value that the program got" {
  recording = recorded(assembled("nop / input r1, noise / halt"))
  event = events_in(recording.log)[0]
  expect "{event.position}" == "branch 0, address 1"
  expect event.action == :input(:noise, recording.machine.registers[1])
}

test "every interrupt is logged" {
  recording = recorded(assembled(echo))
  events = events_in(recording.log)
  ticks = events.count(event => event.action == :interrupt(:timer))
  expect 35 <= ticks <= 65 and ticks == recording.output.count(byte => byte == '.')

  letters = events.count(event => event.action == :interrupt(:serial))
  expect letters > 10 and letters == recording.output.size - ticks
}

test "a masked interrupt waits, and arrives once, as soon as it's allowed" {
  source = """
    .on timer, tick
    wait: add r1, 1 / bne r1, 100, wait
    enable / disable / halt
    tick: resume
    """
  settings = Settings { ..busy, timer_period: 50 }
  interrupts = events_in(recorded(assembled(source), settings).log)
    .filter(event => event.action is :interrupt(_))
  expect interrupts.map(event => "{event.position}") == ["branch 99, address 3"]
}

test "checkpoints come at every multiple of the interval" (interval: u8, seed: Int) {
  every_nth = Int(interval) % 20 + 1
  settings = Settings { ..busy, seed, branches_per_checkpoint: every_nth }
  recording = recorded(assembled(echo), settings)
  last = recording.machine.position.branches
  counts = events_in(recording.log)
    .filter(event => event.action is :checkpoint(_) and event.position.branches < last)
    .map(event => event.position.branches)
  expect counts == List.filled_by((last - 1) / every_nth, index => (index + 1) * every_nth)
}

test "a seed gives the same run, however it's sliced or checked" (seed: Int, slices: List<u8>) {
  program = assembled(echo)
  sizes: List<Size> = slices.map(slice => Size(slice))
  settings = Settings { ..busy, seed }
  whole = recorded(program, settings, [sizes.sum()])
  expect recorded(program, settings, sizes).log == whole.log

  finer = recorded(program, Settings { ..settings, branches_per_checkpoint: 1 }, sizes)
  expect events_in(finer.log).filter(event => event.action is not :checkpoint(_))
    == events_in(whole.log).filter(event => event.action is not :checkpoint(_))
}

test "different seeds give different runs" {
  program = assembled(echo)
  expect recorded(program).output != recorded(program, Settings { ..busy, seed: 2 }).output
}
