// A replay that's paused at a moment, and goes on one step at a time. A copy of it is a snapshot.
must only panic explicitly

part proofs/playhead

import ./event_log { Event, Events, Log }
import ./machine { Ending, Machine }
import ./memory { WordAddress }
import ./program { Line, Program }
import ./proofs/history { after_action }
import ./proofs/moments { State, agrees, moment, past_checkpoints }
import ./replayer { Reason }
import ./stops { Stops }

// Why the last moment has no step.
pub type End = finished(Ending?) | departed(Reason)

pub type Playhead {
  pub readonly program: read Program,
  pub readonly machine: Machine,
  pub readonly steps: Size = 0,  // since the first moment
  pub readonly output_size: Size = 0,
  upcoming: Upcoming,
}
  // However it got here, its whole state is the one that the program and the log give.
  claim identical(
    moment(@program, @upcoming.all, @steps),
    some(State { machine: @machine, followed: @upcoming.index() }),
  )
  claim @output_size == @machine.printed.size
  claim @machine.position.branches <= @steps
  claim not agrees(@upcoming.event, @machine)

pub fn Playhead.new(program: Program, log: Log) -> Playhead {
  claim result.steps == 0 and identical(result.program, program) and result.events() == log.listed()

  machine = Machine.new()
  var upcoming = Upcoming.new(log)
  upcoming.pass_checkpoints(machine)
  Playhead { program, machine, upcoming }
}

// Runs one instruction or one word of a `copy`, or enters a handler. At the last moment it changes
// nothing, and says why.
pub inline fn Playhead.step(edit self) -> End? {
  claim @is_same_run(old self)
  claim (result is not none) == (old self).is_last()
  claim if result is none { @steps == old @steps + 1 } else { identical(self, old self) }
  claim every address: WordAddress {
    (old @machine).word_to_change(@program.code) == address
      or @machine.memory.words[address] == old @machine.memory.words[address]
  }

  if @machine.position.is_before(@upcoming.event.position) {
    match @machine.step(@program.code) {
      some(:wants_input(device)) => return :departed(:unlogged_input(device))
      some(:ended(ending)) => return :departed(:ended(ending))
      some(:wrote(_)) => @output_size += 1
      some(:unmasked) | none => {}
    }
  } else if @upcoming.perform(edit @machine, @program) is some(end) {
    return end
  }

  @steps += 1
  if @machine.position == @upcoming.event.position { @upcoming.pass_checkpoints(@machine) }
  none
}

// A faster way to take the steps that plainly aren't stops. It goes no further than `end` steps
// from the first moment, and leaves the log's events to `step`.
pub inline fn Playhead.skip(edit self, stops: Stops, end: Int) {
  claim @is_same_run(old self) and old @steps <= @steps <= max(old @steps, end)
  claim if stops.is_for(@program.code) {
    every skipped in old @steps..@steps { not stops.is_stop(@program, @events(), skipped) }
  }

  claim if stops.is_for(@program.code) { not stops.is_changed(old @machine, @machine) }

  code = @program.code
  goal = @upcoming.event.position
  var steps: Size = @steps

  // Leaving the largest count to `step` saves a check for overflow on each pass.
  last = min(end, 1 << 56)
  while steps < last and @machine.position.is_before(goal) and stops.rules_out(@machine, code) {
    invariant identical(
      moment(@program, @upcoming.all, steps),
      some(State {
        machine: @machine,
        followed: past_checkpoints(@machine, @upcoming.all, @upcoming.index()),
      }),
    )
    invariant if stops.is_for(code) {
      every skipped in @steps..steps { not stops.is_stop(@program, @upcoming.all, skipped) }
    }

    invariant if stops.is_for(code) { not stops.is_changed(old @machine, @machine) }
    invariant @output_size == @machine.printed.size
    invariant @machine.position.branches <= steps

    match @machine.step(code) {
      some(:wants_input(_) | :ended(_)) => break
      some(:wrote(_)) => @output_size += 1
      some(:unmasked) | none => {}
    }

    steps += 1
  }

  @steps = steps
  @upcoming.pass_checkpoints(@machine)
}

// The interrupt that the log has at this moment.
pub fn Playhead.interrupt(self) -> Line? {
  :interrupt(line) = @upcoming.event.action else return none
  if @machine.position == @upcoming.event.position { line } else { none }
}

// The log's next event, and the rest.
type Upcoming { event: Event, later: Events, all: ProofOnly<List<Event>> }
  claim @later.remaining().size < @all.size
  claim @all[@all.size - @later.remaining().size - 1..] == [@event] + @later.remaining()

fn Upcoming.new(log: Log) -> Upcoming {
  claim result.all == log.listed() and result.index() == 0

  var later = log.events()
  event = later.next() else panic("a parsed log ends with a finish")
  Upcoming { event, later, all: proof_only(log.listed()) }
}

fn Upcoming.advance(edit self) {
  claim @all == old @all and @index() == (old self).index() + 1

  @event = @later.next() else panic("a parsed log ends with a finish")
}

fn Upcoming.perform(edit self, edit machine: Machine, program: Program) -> End? {
  proved require not agrees(@event, machine)

  spec event = old @event
  spec is_step =
    (old machine).position == event.position and event.action is :input(_, _) | :interrupt(_)
  spec next = after_action(old machine, program, event.action)
  claim if result is none {
    is_step
      and identical(next, some(machine))
      and @all == old @all
      and @index() == (old self).index() + 1
  } else {
    (not is_step or next is none) and identical(self, old self) and identical(machine, old machine)
  }

  if machine.position != @event.position { return :departed(:went_past) }
  replayer.perform(edit machine, program, @event.action) catch reason { return :departed(reason) }
  if @event.action is :finish(ending, _) { return :finished(ending) }
  @advance()
  none
}

// A checkpoint isn't a step, so those that agree are passed on arrival. One that doesn't is left
// for `step` to report.
fn Upcoming.pass_checkpoints(edit self, machine: Machine) {
  claim @all == old @all and @index() == past_checkpoints(machine, @all, (old self).index())

  while machine.position == @event.position
      and @event.action is :checkpoint(logged)
      and logged == machine.checksums() {
    invariant past_checkpoints(machine, @all, @index())
      == past_checkpoints(machine, @all, (old self).index())

    @advance()
  }
}
