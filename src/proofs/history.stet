// What a list of events says about a run. The recorder proves that its log leads to its machine,
// and the replayer that it goes where a log leads.
import ../event_log { Action, Event }
import ../machine { Machine, ends_with, is_same_or_later, leads_to, state_at, towards }
import ../program { Address, Code, Program }

// The state that the events lead to, or none if one of them can't happen.
pub spec fn after_events(start: Machine, program: Program, events: [Event]) -> Machine? {
  claim if result is some(last) { start.printed.is_prefix_of(last.printed) }

  first = events.first() else return start
  after_events(try after_event(start, program, first), program, events[1..])
}

pub spec fn after_event(start: Machine, program: Program, event: Event) -> Machine? {
  after_action(try state_at(event.position, start, program.code), program, event.action)
}

pub spec fn after_action(here: Machine, program: Program, action: Action) -> Machine? {
  match action {
    :input(device, value) => {
      if here.wanted_input(program.code) != device { return none }
      with_input(here, program.code, value)
    }
    :interrupt(line) => interrupted(here, try program.handlers[Int(line)])
    :checkpoint(sums) | :finish(none, sums) => if here.checksums() == sums { here } else { none }
    :finish(some(ending), sums) => {
      if here.checksums() == sums and ends_with(here, program.code, ending) { here } else { none }
    }
  }
}

// The state in which a replay of these events stops.
pub spec fn final_state(start: Machine, program: Program, events: [Event]) -> Machine {
  claim is_same_or_later(result, start)

  event = events.first() else return start
  next = after_trying(start, program, event)
  if not can_happen(start, program, event) or event.action is :finish(_, _) { return next }
  final_state(next, program, events[1..])
}

// The state after the event, or if it can't happen, the state in which that turns out.
pub spec fn after_trying(start: Machine, program: Program, event: Event) -> Machine {
  opaque

  claim is_same_or_later(result, start)

  here = towards(event.position, start, program.code)
  if here.position == event.position {
    after_action(here, program, event.action) else here
  } else {
    here
  }
}

pub spec fn can_happen(start: Machine, program: Program, event: Event) -> Bool {
  opaque

  here = towards(event.position, start, program.code)
  here.position == event.position and after_action(here, program, event.action) is not none
}

// Whether these are all the events that a run met on its way to this state.
pub spec fn is_history(events: [Event], program: Program, machine: Machine) -> Bool {
  after_events(Machine.new(), program, events) is some(last)
    and leads_to(last, machine, program.code)
}

pub proof fn adds_steps(events: [Event], program: Program, earlier: Machine, later: Machine) {
  require is_history(events, program, earlier), leads_to(earlier, later, program.code)
  claim is_history(events, program, later)

  if after_events(Machine.new(), program, events) is some(last) {
    machine.leads_on(last, earlier, later, program.code)
  }
}

pub proof fn adds_action(events: [Event], program: Program, here: Machine, action: Action) {
  require is_history(events, program, here)
  claim identical(
    after_events(Machine.new(), program, events + [Event { position: here.position, action }]),
    after_action(here, program, action),
  )

  adds_event(Machine.new(), program, events, Event { position: here.position, action })
}

pub proof fn adds_event(start: Machine, program: Program, events: [Event], event: Event) {
  decreases events.size
  claim if after_events(start, program, events) is some(last) {
    identical(after_events(start, program, events + [event]), after_event(last, program, event))
  }

  if events.first() is some(first) and after_event(start, program, first) is some(next) {
    adds_event(next, program, events[1..], event)
  }
}

fn with_input(machine: Machine, code: Code, value: u32) -> Machine {
  require machine.wanted_input(code) is not none
  claim never panics

  var next = copy machine
  next.give_input(code, value)
  next
}

fn interrupted(machine: Machine, handler: Address) -> Machine? {
  claim never panics

  if not machine.accepts_interrupts() or machine.position.branches == Int.max_value() {
    return none
  }

  var next = copy machine
  next.interrupt(handler)
  next
}
