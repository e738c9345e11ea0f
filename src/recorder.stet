// Runs a program against the devices, and logs all that they do to it.
import ./devices { Devices, Period }
import ./event_log { Action, Event, is_finished, last_position }
import ./machine { Ending, Machine, is_later }
import ./program { Line, Program }

pub type Interval = Int where it >= 1

pub data Settings { seed: Int, timer_period: Period, branches_per_checkpoint: Interval }

pub type Recorder {
  pub readonly machine: Machine,
  program: read Program,
  devices: Devices,
  pub readonly log: event_log.Writer,
  branches_per_checkpoint: Interval,
  next_checkpoint: Int,
}
  claim not is_later(last_position(@log.events), @machine.position)

pub fn Recorder.new(program: Program, settings: Settings) -> Recorder {
  claim result.log.events.is_empty()

  Recorder {
    machine: Machine.new(),
    program,
    devices: Devices.new(settings.seed, settings.timer_period),
    log: event_log.Writer.new(program.fingerprint()),
    branches_per_checkpoint: settings.branches_per_checkpoint,
    next_checkpoint: settings.branches_per_checkpoint,
  }
}

// Runs for that many more cycles, unless the program ends first.
pub fn Recorder.run(edit self, cycles: Size, edit output: List<u8>) -> Ending? {
  proved require not is_finished(@log.events)
  claim not is_finished(@log.events)

  var cycles_left = cycles
  while cycles_left > 0 {
    @log_checkpoint_if_due()
    if @deliver_interrupt() { continue }

    allowed = min(cycles_left, @devices.quiet_cycles())
    var unused: Size = allowed
    exit = @machine.run_for(@program.code, edit unused, @next_checkpoint)
    @devices.pass_time(allowed - unused)
    cycles_left -= allowed - unused

    match exit {
      some(:wants_input(device)) => {
        value = @devices.read(device)
        @log_here(:input(device, value))
        @machine.give_input(@program.code, value)
      }
      some(:wrote(byte)) => output.push(byte)
      some(:ended(ending)) => return ending
      some(:unmasked) | none => {}
    }
  }

  none
}

// Ends the log. `ending` is what `run` last returned.
pub fn Recorder.finish(edit self, ending: Ending?) {
  proved require not is_finished(@log.events)

  @log_here(:finish(ending, @machine.checksums()))
}

// The next piece of the log.
pub fn Recorder.take_log(edit self) -> List<u8> { @log.take_bytes() }

fn Recorder.log_checkpoint_if_due(edit self) {
  proved require not is_finished(@log.events)
  claim not is_finished(@log.events)

  if @machine.position.branches < @next_checkpoint { return }
  @log_here(:checkpoint(@machine.checksums()))
  @next_checkpoint += @branches_per_checkpoint
}

// Returns whether the machine took one. The timer has priority.
fn Recorder.deliver_interrupt(edit self) -> Bool {
  proved require not is_finished(@log.events)
  claim not is_finished(@log.events)

  if not @machine.accepts_interrupts() { return false }
  for line in Line.all {
    if @program.handler(line) is some(handler) and @devices.acknowledge(line) {
      @log_here(:interrupt(line))
      @machine.interrupt(handler)
      return true
    }
  }

  false
}

fn Recorder.log_here(edit self, action: Action) {
  proved require not is_finished(@log.events)

  @log.add(Event { position: @machine.position, action })
}
