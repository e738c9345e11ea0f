// What the moments of a replay are, for the claims about the debugger. None of this runs.
import ./event_log { Event }
import ./history { after_action }
import ./machine { Machine, is_later, stepped }
import ./program { Program }

// `followed` counts the events that have happened.
pub spec data State { machine: Machine, followed: Int }

// The state after that many steps, or none if the last moment comes sooner.
pub spec fn moment(program: Program, events: [Event], steps: Int) -> State? {
  if steps <= 0 { return arrival(Machine.new(), events, 0) }
  after_step(try moment(program, events, steps - 1), program, events)
}

pub spec fn after_step(state: State, program: Program, events: [Event]) -> State? {
  event = try events.get(state.followed)
  here = state.machine
  if is_later(event.position, here.position) {
    next = stepped(here, program.code)
    if not is_later(next.position, here.position) { return none }
    return arrival(next, events, state.followed)
  }

  if event.position != here.position or event.action is :checkpoint(_) | :finish(_, _) {
    return none
  }

  arrival(try after_action(here, program, event.action), events, state.followed + 1)
}

spec fn arrival(machine: Machine, events: [Event], followed: Int) -> State {
  State { machine, followed: past_checkpoints(machine, events, followed) }
}

pub spec fn past_checkpoints(machine: Machine, events: [Event], followed: Int) -> Int {
  decreases max(events.size - followed, 0)
  claim result >= followed
  claim not (events.get(result) is some(event) and agrees(event, machine))

  if events.get(followed) is some(event) and agrees(event, machine) {
    past_checkpoints(machine, events, followed + 1)
  } else {
    followed
  }
}

pub spec fn agrees(event: Event, machine: Machine) -> Bool {
  event.position == machine.position and event.action == :checkpoint(machine.checksums())
}
