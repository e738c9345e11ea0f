// Runs a program with a log in place of the devices.
must only panic explicitly

part proofs/replayer

import ./event_log { Action, Event, Log }
import ./machine {
  BranchCount, Checksums, Ending, Machine, Position, can_branch, distance, ends_with, is_later,
  leads_on, leads_to, state_at, towards,
}
import ./program { Device, Line, Program }
import ./proofs/history {
  adds_event, after_event, after_events, after_trying, can_happen, final_state,
}

// How a program can turn out not to be doing what the log's next event says.
pub type Reason =
  | unlogged_input(Device)
  | ended(Ending)
  | went_past
  | no_input
  | no_handler
  | masked
  | state_differs(logged: Checksums, found: Checksums)
  | kept_running

pub data Departure {
  reason: Reason,
  next_event: Event,
  last_match: Position?,  // the last checkpoint that agreed
}

pub type Outcome = reproduced(Ending?) | departed(Departure)

// What a replay tells its listener as it goes. `still_running` comes every 256 branches, whatever
// the program does, so that's at least once in 17 million instructions.
pub type Progress = printed(u8) | still_running

const branches_per_report = 256

// Leaves `machine` where the replay stopped.
pub fn replay<E>(
  edit machine: Machine,
  program: Program,
  log: Log,
  listener: fn(Progress) fails E,
) -> Outcome fails E uses nothing {
  // It fails as soon as `listener` does, and only then.
  claim fails == call_listener failed
  claim before call_listener(_, _) { call_listener never failed }

  // If the log's events can happen to this program, the replay succeeds, and ends where they lead.
  claim if succeeds and after_events(old machine, program, log.listed()) is some(last) {
    identical(machine, last)
      and log.listed().last() is some(event)
      and event.action is :finish(ending, _)
      and result == :reproduced(ending)
  }

  // It then prints every byte that the machine does, once and in order.
  claim output_byte.calls.size == machine.printed.size - old machine.printed.size
  claim before output_byte(byte, _) {
    if after_events(old machine, program, log.listed()) is some(last) {
      last.printed.get(old machine.printed.size + output_byte.calls.size) == byte
    }
  }

  // With any program, it follows the events in order, and stops at the first that doesn't fit.
  claim before follow(_, _, event, _) {
    follow never returned some(_) and log.listed().get(follow.calls.size) == event
  }

  claim if succeeds {
    match result {
      :reproduced(_) => follow never returned some(_) and follow.calls.size == log.listed().size
      :departed(departure) => {
        index = follow.calls.size - 1
        (any follow(_, _, _, _) returned some(reason) { reason == departure.reason })
          and log.listed().get(index) == departure.next_event
          and departure.last_match == last_checkpoint(log.listed(), index)
      }
    }
  }

  // It makes nothing up. The machine ends where the events that it followed lead, or after a
  // departure, where its own instructions lead from there.
  claim if succeeds and can_branch(machine) {
    match result {
      :reproduced(ending) => {
        identical(after_events(old machine, program, log.listed()), some(machine))
          and log.listed().last() is some(event)
          and event.action is :finish(logged, _)
          and logged == ending
      }
      :departed(_) => {
        after_events(old machine, program, log.listed()[..follow.calls.size - 1]) is some(last)
          and leads_to(last, machine, program.code)
      }
    }
  }

  // It stops in one exact state, which is the debugger's last moment too.
  claim if succeeds and can_branch(machine) {
    identical(machine, final_state(old machine, program, log.listed()))
  }

  // What it says of a departure is true of the log's event, and of the machine where it stopped.
  claim if succeeds and result is :departed(departure) {
    is_true_of(departure.reason, departure.next_event, machine, program)
  }

  claim never panics except [Machine.branch]

  var last_match: Position? = none
  for event in log.events() {
    invariant call_listener never failed
    invariant follow never returned some(_) and follow.calls.size <= log.listed().size
    invariant _rest.remaining() == log.listed()[follow.calls.size..]
    invariant last_match == last_checkpoint(log.listed(), follow.calls.size)
    invariant output_byte.calls.size == machine.printed.size - old machine.printed.size
    invariant not _rest.remaining().is_empty() and _rest.remaining().last() == log.listed().last()
    invariant if after_events(old machine, program, log.listed()) is some(last) {
      identical(after_events(machine, program, _rest.remaining()), some(last))
    }

    invariant if can_branch(machine) {
      identical(
        after_events(old machine, program, log.listed()[..follow.calls.size]),
        some(machine),
      )
    }

    invariant if can_branch(machine) {
      identical(
        final_state(machine, program, _rest.remaining()),
        final_state(old machine, program, log.listed()),
      )
    }

    proof adds_event(old machine, program, log.listed()[..follow.calls.size], event)
    if follow(edit machine, program, event, listener) is some(reason) {
      return :departed(Departure { reason, next_event: event, last_match })
    }

    if event.action is :checkpoint(_) { last_match = event.position }
    if event.action is :finish(ending, _) { return :reproduced(ending) }
  }

  panic("a parsed log ends with a finish")
}

// Runs up to the event, and makes it happen, or else returns why it can't.
inline fn follow<E>(
  edit machine: Machine,
  program: Program,
  event: Event,
  listener: fn(Progress) fails E,
) -> Reason? fails E {
  claim fails == call_listener failed
  claim before call_listener(_, _) { call_listener never failed }
  claim if succeeds and after_event(old machine, program, event) is some(next) {
    result is none and identical(machine, next)
  }

  claim if can_branch(machine) { can_branch(old machine) }
  claim if succeeds and can_branch(machine) {
    match result {
      none => identical(after_event(old machine, program, event), some(machine))
      some(_) => leads_to(old machine, machine, program.code)
    }
  }

  claim if succeeds and can_branch(machine) {
    identical(machine, after_trying(old machine, program, event))
      and (result is none) == can_happen(old machine, program, event)
  }

  claim output_byte.calls.size == machine.printed.size - old machine.printed.size
  claim before output_byte(byte, _) {
    if after_event(old machine, program, event) is some(next) {
      next.printed.get(old machine.printed.size + output_byte.calls.size) == byte
    }
  }

  // An interrupt or an input happens only as it was logged, and at exactly its position.
  claim before Machine.interrupt(interrupted, handler) {
    interrupted.position == event.position
      and event.action is :interrupt(line)
      and program.handlers[Int(line)] == handler
  }

  claim before Machine.give_input(reader, _, value) {
    reader.position == event.position
      and event.action is :input(device, logged)
      and value == logged
      and reader.wanted_input(program.code) == device
  }

  // No event is skipped, and none happens twice.
  claim if succeeds and result is none {
    match event.action {
      :input(_, _) => Machine.give_input.calls.size == 1
      :interrupt(_) => Machine.interrupt.calls.size == 1
      :checkpoint(logged) | :finish(_, logged) => {
        machine.position == event.position and machine.checksums() == logged
      }
    }
  }

  claim if succeeds and result is some(reason) { is_true_of(reason, event, machine, program) }

  var quiet_until = last_quiet_branch(machine.position.branches)
  while machine.position.is_before(event.position) {
    decreases max(distance(machine.position, event.position), 0)
    invariant machine.position.branches <= quiet_until
    invariant output_byte.calls.size == machine.printed.size - old machine.printed.size
    invariant if can_branch(machine) { leads_to(old machine, machine, program.code) }
    invariant if can_branch(machine) {
      identical(
        towards(event.position, machine, program.code),
        towards(event.position, old machine, program.code),
      )
    }

    invariant if state_at(event.position, old machine, program.code) is some(arrived) {
      identical(state_at(event.position, machine, program.code), some(arrived))
    }

    spec earlier = machine
    stop = machine.run_until(program.code, event.position, quiet_until)
    proof if can_branch(machine) { leads_on(old machine, earlier, machine, program.code) }
    match stop {
      some(:wrote(byte)) => output_byte(byte, listener)
      some(:unmasked) | none => {}
      some(:wants_input(device)) => return :unlogged_input(device)
      some(:ended(ending)) => return :ended(ending)
    }

    if machine.position.branches > quiet_until {
      call_listener(:still_running, listener)
      quiet_until = last_quiet_branch(machine.position.branches)
    }
  }

  if machine.position != event.position { return :went_past }
  perform(edit machine, program, event.action) catch reason { return reason }

  // Entering a handler is a branch too.
  if machine.position.branches > quiet_until { call_listener(:still_running, listener) }
  none
}

// Makes an event happen to a machine that's at its position.
pub fn perform(edit machine: Machine, program: Program, action: Action) fails Reason {
  match action {
    :input(device, value) => {
      wanted = machine.wanted_input(program.code) else fail :no_input
      if wanted != device { fail :unlogged_input(wanted) }
      machine.give_input(program.code, value)
    }
    :interrupt(line) => {
      handler = program.handler(line) else fail :no_handler
      if not machine.accepts_interrupts() { fail :masked }
      machine.interrupt(handler)
    }
    :checkpoint(logged) => check_state(machine, logged)
    :finish(ending, logged) => {
      check_state(machine, logged)
      if ending is some(expected) { check_ending(machine, program, expected) }
    }
  }
}

// A report is due at each multiple of `branches_per_report`. This is the count just before the
// next, which unlike the multiple itself can't overflow.
inline fn last_quiet_branch(branches: BranchCount) -> BranchCount {
  branches - branches % branches_per_report + (branches_per_report - 1)
}

// A claim can't name a closure's calls, but it can name these two. This one gets only the output.
inline fn output_byte<E>(byte: u8, listener: fn(Progress) fails E) fails E {
  call_listener(:printed(byte), listener)
}

// This one gets everything that the listener is told.
inline fn call_listener<E>(progress: Progress, listener: fn(Progress) fails E) fails E {
  listener(progress)
}

fn check_state(machine: Machine, logged: Checksums) fails Reason {
  found = machine.checksums()
  if found != logged { fail :state_differs(logged, found) }
}

// Tries the next instruction on a copy, so that a program that doesn't end goes no further.
fn check_ending(machine: Machine, program: Program, expected: Ending) fails Reason {
  claim if ends_with(machine, program.code, expected) { succeeds }
  claim if fails :unlogged_input(device) { machine.wanted_input(program.code) == device }
  claim never fails :state_differs(_, _)

  var trial = copy machine
  match trial.step(program.code) {
    some(:ended(ending)) => if ending != expected { fail :ended(ending) }
    some(:wants_input(device)) => fail :unlogged_input(device)
    some(:wrote(_) | :unmasked) | none => fail :kept_running
  }
}
