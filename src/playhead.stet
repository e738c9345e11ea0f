// A replay that's paused at a moment, and goes on one step at a time. A copy of it is a snapshot.
must only panic explicitly

import ./event_log { Event, Events, Log }
import ./machine { Ending, Machine }
import ./program { Line, Program }
import ./replayer { Reason }
import ./stops { Stops }

// Why the last moment has no step.
pub type End = finished(Ending?) | departed(Reason)

pub type Playhead {
  pub readonly program: read Program,
  pub readonly machine: Machine,
  pub readonly steps: Int = 0,  // since the first moment
  pub readonly output_size: Int = 0,
  next_event: Event,
  later_events: Events,
}

pub fn Playhead.new(program: Program, log: Log) -> Playhead {
  var events = log.events()
  next_event = take_event(edit events)
  var first = Playhead { program, machine: Machine.new(), next_event, later_events: events }
  first.pass_checkpoints()
  first
}

// Runs one instruction or enters a handler. At the last moment it changes nothing, and says why.
pub inline fn Playhead.step(edit self) -> End? {
  if @machine.position.is_before(@next_event.position) {
    match @machine.step(@program.code) {
      some(:wants_input(device)) => return :departed(:unlogged_input(device))
      some(:ended(ending)) => return :departed(:ended(ending))
      some(:wrote(_)) => @output_size += 1
      some(:unmasked) | none => {}
    }
  } else if @perform_event() is some(end) {
    return end
  }

  @steps += 1
  if @machine.position == @next_event.position { @pass_checkpoints() }
  none
}

// A faster way to take the steps that plainly aren't stops. It goes no further than `end` steps
// from the first moment, and leaves the log's events to `step`.
pub fn Playhead.skip(edit self, stops: Stops, end: Int) {
  code = @program.code
  goal = @next_event.position
  var steps = @steps
  while steps < end and @machine.position.is_before(goal) and stops.rules_out(@machine, code) {
    match @machine.step(code) {
      some(:wants_input(_) | :ended(_)) => break
      some(:wrote(_)) => @output_size += 1
      some(:unmasked) | none => {}
    }

    steps += 1
  }

  @steps = steps
  @pass_checkpoints()
}

fn Playhead.perform_event(edit self) -> End? {
  if @machine.position != @next_event.position { return :departed(:went_past) }
  replayer.perform(edit @machine, @program, @next_event.action) catch reason {
    return :departed(reason)
  }

  if @next_event.action is :finish(ending, _) { return :finished(ending) }
  @next_event = take_event(edit @later_events)
  none
}

// A checkpoint isn't a step, so those that agree are passed on arrival. One that doesn't is left
// for `step` to report.
fn Playhead.pass_checkpoints(edit self) {
  while @machine.position == @next_event.position
      and @next_event.action is :checkpoint(logged)
      and logged == @machine.checksums() {
    @next_event = take_event(edit @later_events)
  }
}

fn take_event(edit events: Events) -> Event {
  events.next() else panic("a parsed log ends with a finish")
}

// The interrupt that the log has at this moment.
pub fn Playhead.interrupt(self) -> Line? {
  :interrupt(line) = @next_event.action else return none
  if @machine.position == @next_event.position { line } else { none }
}
