// What a list of events says about a run. The recorder proves that its log leads to its machine,
// and the replayer that it goes where a log leads. None of this runs.
import ./event_log { Action, Event }
import ./machine { Machine, ends_with, state_at }
import ./program { Address, Code, Program }

// The state that the events lead to, or none if one of them can't happen.
pub spec fn after_events(start: Machine, program: Program, events: [Event]) -> Machine? {
  first = events.first() else return start
  after_events(try after_event(start, program, first), program, events[1..])
}

pub spec fn after_event(start: Machine, program: Program, event: Event) -> Machine? {
  after_action(try state_at(event.position, start, program.code), program, event.action)
}

pub spec fn after_action(here: Machine, program: Program, action: Action) -> Machine? {
  match action {
    :input(device, value) => {
      if here.wanted_input(program.code) != device { return none }
      with_input(here, program.code, value)
    }
    :interrupt(line) => interrupted(here, try program.handlers[Int(line)])
    :checkpoint(sums) | :finish(none, sums) => if here.checksums() == sums { here } else { none }
    :finish(some(ending), sums) => {
      if here.checksums() == sums and ends_with(here, program.code, ending) { here } else { none }
    }
  }
}

fn with_input(machine: Machine, code: Code, value: u32) -> Machine {
  require machine.wanted_input(code) is not none
  claim never panics

  var next = copy machine
  next.give_input(code, value)
  next
}

fn interrupted(machine: Machine, handler: Address) -> Machine? {
  claim never panics

  if not machine.accepts_interrupts() or machine.position.branches == Int.max_value() {
    return none
  }

  var next = copy machine
  next.interrupt(handler)
  next
}
