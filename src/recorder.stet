// Runs a program against the devices, and logs all that they do to it.
part proofs/recorder

import ./devices { Devices, Period }
import ./event_log { Action, Event, is_finished, last_position }
import ./machine { Ending, Exit, Machine, after_steps, ends_with, is_later }
import ./program { Device, Line, Program }
import ./proofs/history { adds_action, adds_steps, after_events, is_history }

pub type Interval = Int where it >= 1

pub data Settings { seed: Int, timer_period: Period, branches_per_checkpoint: Interval }

pub type Recorder {
  pub readonly machine: Machine,
  pub readonly program: read Program,
  devices: Devices,
  pub readonly log: event_log.Writer,
  branches_per_checkpoint: Interval,
  next_checkpoint: Int,
}
  // The log has all that the devices did to the machine, and nothing else.
  claim is_history(@log.events, @program, @machine)
  claim not is_later(last_position(@log.events), @machine.position)

pub fn Recorder.new(program: Program, settings: Settings) -> Recorder {
  claim result.log.events.is_empty() and result.log.taken.is_empty()
  claim identical(result.program, program) and result.machine.printed.is_empty()

  Recorder {
    machine: Machine.new(),
    program,
    devices: Devices.new(settings.seed, settings.timer_period),
    log: event_log.Writer.new(program.fingerprint()),
    branches_per_checkpoint: settings.branches_per_checkpoint,
    next_checkpoint: settings.branches_per_checkpoint,
  }
}

// Runs for that many more cycles, unless the program ends first.
pub fn Recorder.run(edit self, cycles: Size, edit output: List<u8>) -> Ending? {
  proved require not is_finished(@log.events)
  claim not is_finished(@log.events) and @log.taken == old @log.taken
  claim old @machine.printed + output[old output.size..] == @machine.printed
  claim (old output).is_prefix_of(output)
  claim if result is some(ending) { ends_with(@machine, @program.code, ending) }
  claim never uses Machine.step except [Recorder.run_undisturbed]

  var cycles_left = cycles
  while cycles_left > 0 {
    @log_checkpoint_if_due()
    if @deliver_interrupt() { continue }

    match @run_undisturbed(edit cycles_left) {
      some(:wants_input(device)) => @deliver_input(device)
      some(:wrote(byte)) => output.push(byte)
      some(:ended(ending)) => return ending
      some(:unmasked) | none => {}
    }
  }

  none
}

// Ends the log. `ending` is what `run` last returned.
pub fn Recorder.finish(edit self, ending: Ending?) {
  proved require not is_finished(@log.events)
  proved require if ending is some(how) { ends_with(@machine, @program.code, how) }
  claim identical(after_events(Machine.new(), @program, @log.events), some(@machine))
  claim @log.events.last() is some(event)
    and event.action is :finish(logged, _)
    and logged == ending

  proof adds_action(@log.events, @program, @machine, :finish(ending, @machine.checksums()))
  @log.add(@event(:finish(ending, @machine.checksums())))
}

// The next piece of the log.
pub fn Recorder.take_log(edit self) -> List<u8> { @log.take_bytes() }

fn Recorder.log_checkpoint_if_due(edit self) {
  proved require not is_finished(@log.events)
  claim not is_finished(@log.events)

  if @machine.position.branches < @next_checkpoint { return }
  proof adds_action(@log.events, @program, @machine, :checkpoint(@machine.checksums()))
  @log.add(@event(:checkpoint(@machine.checksums())))
  @next_checkpoint = @next_checkpoint.checked_add(@branches_per_checkpoint)
    else panic("2^62 branches would take a century")
}

// Runs until the machine or a device needs attention, or `cycles` have been used up.
inline fn Recorder.run_undisturbed(edit self, edit cycles: Size) -> Exit? {
  proved require not @has_allowed_interrupt()
  claim @machine.printed == old @machine.printed + machine.bytes_written(result)

  // Each step, and so each word of a copy, is one cycle for the devices too.
  claim identical(@machine, after_steps(old @machine, @program.code, old cycles - cycles))
  claim @devices.now == old @devices.now + old cycles - cycles
  claim every line: Line {
    @devices.is_waiting(line) == (old @devices).is_waiting_after(line, old cycles - cycles)
  }

  // No step starts while an interrupt that's allowed is waiting.
  claim every taken in 0..old cycles - cycles {
    every line: Line {
      not ((old @devices).is_waiting_after(line, taken)
        and allows(after_steps(old @machine, @program.code, taken), @program, line))
    }
  }

  allowed = min(cycles, @devices.quiet_cycles())
  var unused: Size = allowed
  exit = @machine.run_for(@program.code, edit unused, @next_checkpoint)
  proof adds_steps(@log.events, @program, old @machine, @machine)
  @devices.pass_time(allowed - unused)
  cycles -= allowed - unused
  exit
}

// Returns whether the machine took one. The timer has priority.
fn Recorder.deliver_interrupt(edit self) -> Bool {
  proved require not is_finished(@log.events)
  claim not is_finished(@log.events)
  claim result == (old self).has_allowed_interrupt() and (result or not @has_allowed_interrupt())

  // A line is only lowered by entering its handler.
  claim every line: Line {
    if (old @devices).is_waiting(line) and not @devices.is_waiting(line) {
      @program.handlers[Int(line)] == @machine.position.address
        and @machine.interrupted_at == old @machine.position.address
    }
  }

  if not @machine.accepts_interrupts() { return false }
  for line in Line.all {
    if @program.handler(line) is some(handler) and @devices.acknowledge(line) {
      proof adds_action(@log.events, @program, @machine, :interrupt(line))
      @log.add(@event(:interrupt(line)))
      @machine.interrupt(handler)
      return true
    }
  }

  false
}

fn Recorder.deliver_input(edit self, device: Device) {
  proved require not is_finished(@log.events) and @machine.wanted_input(@program.code) == device
  claim not is_finished(@log.events)

  value = @devices.read(device)
  proof adds_action(@log.events, @program, @machine, :input(device, value))
  @log.add(@event(:input(device, value)))
  @machine.give_input(@program.code, value)
}

fn Recorder.event(self, action: Action) -> Event { Event { position: @machine.position, action } }
