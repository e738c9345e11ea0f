// What the moments of a replay are, for the claims about the debugger.
import ../event_log { Event }
import ../machine { Machine, is_later, stepped }
import ../program { Program }
import ./history { adds_action, adds_steps, after_action, final_state, is_history }

// `followed` counts the events that have happened.
pub spec data State { machine: Machine, followed: Int }

// The state after that many steps, or none if the last moment comes sooner.
pub spec fn moment(program: Program, events: [Event], steps: Int) -> State? {
  claim if result is some(state) {
    not (events.get(state.followed) is some(event) and agrees(event, state.machine))
  }

  if steps <= 0 { return arrival(Machine.new(), events, 0) }
  after_step(try moment(program, events, steps - 1), program, events)
}

pub spec fn after_step(state: State, program: Program, events: [Event]) -> State? {
  claim if result is some(next) { is_later(next.machine.position, state.machine.position) }

  event = try events.get(state.followed)
  here = state.machine
  if is_later(event.position, here.position) {
    next = stepped(here, program.code)
    if not is_later(next.position, here.position) { return none }
    return arrival(next, events, state.followed)
  }

  if event.position != here.position or event.action is :checkpoint(_) | :finish(_, _) {
    return none
  }

  arrival(try after_action(here, program, event.action), events, state.followed + 1)
}

spec fn arrival(machine: Machine, events: [Event], followed: Int) -> State {
  State { machine, followed: past_checkpoints(machine, events, followed) }
}

pub spec fn past_checkpoints(machine: Machine, events: [Event], followed: Int) -> Int {
  decreases max(events.size - followed, 0)
  claim result >= followed
  claim not (events.get(result) is some(event) and agrees(event, machine))

  if events.get(followed) is some(event) and agrees(event, machine) {
    past_checkpoints(machine, events, followed + 1)
  } else {
    followed
  }
}

pub spec fn agrees(event: Event, machine: Machine) -> Bool {
  event.position == machine.position and event.action == :checkpoint(machine.checksums())
}

// Whether the log's first events lead to this state, and a replay goes on from it to its usual end.
spec fn is_on_replay(state: State, program: Program, events: [Event]) -> Bool {
  0 <= state.followed <= events.size
    and is_history(events[..state.followed], program, state.machine)
    and identical(
      final_state(state.machine, program, events[state.followed..]),
      final_state(Machine.new(), program, events),
    )
}

// No moment is missing before another, and each has a later position than the one before.
pub proof fn positions_rise(program: Program, events: [Event], earlier: Int, later: Int) {
  decreases max(later - earlier, 0)
  claim if 0 <= earlier < later and moment(program, events, later) is some(second) {
    moment(program, events, earlier) is some(first)
      and is_later(second.machine.position, first.machine.position)
  }

  if earlier < later { positions_rise(program, events, earlier, later - 1) }
}

// The last moment is where a replay stops, and every other comes before it.
pub proof fn is_last_or_earlier(program: Program, events: [Event], steps: Size) {
  claim if moment(program, events, steps) is some(state) {
    last = final_state(Machine.new(), program, events)
    if moment(program, events, steps + 1) is none {
      identical(state.machine, last)
    } else {
      is_later(last.position, state.machine.position)
    }
  }

  is_replayed(program, events, steps)
  is_replayed(program, events, steps + 1)
}

proof fn is_replayed(program: Program, events: [Event], steps: Int) {
  decreases max(steps, 0)
  claim if moment(program, events, steps) is some(state) { is_on_replay(state, program, events) }

  if steps <= 0 {
    passes_checkpoints(Machine.new(), program, events, 0)
  } else if moment(program, events, steps - 1) is some(earlier) {
    is_replayed(program, events, steps - 1)
    steps_like_replay(earlier, program, events)
  }
}

proof fn steps_like_replay(earlier: State, program: Program, events: [Event]) {
  require is_on_replay(earlier, program, events)
  claim if after_step(earlier, program, events) is some(state) {
    is_on_replay(state, program, events)
  }

  followed = earlier.followed
  if events.get(followed) is some(event) and after_step(earlier, program, events) is some(state) {
    if is_later(event.position, earlier.machine.position) {
      adds_steps(events[..followed], program, earlier.machine, state.machine)
      passes_checkpoints(state.machine, program, events, followed)
    } else {
      adds_action(events[..followed], program, earlier.machine, event.action)
      prove events[..followed + 1] == events[..followed] + [event]
      passes_checkpoints(state.machine, program, events, followed + 1)
    }
  }
}

proof fn passes_checkpoints(machine: Machine, program: Program, events: [Event], followed: Int) {
  require is_on_replay(State { machine, followed }, program, events)
  decreases events.size - followed
  claim is_on_replay(arrival(machine, events, followed), program, events)

  if events.get(followed) is some(event) and agrees(event, machine) {
    adds_action(events[..followed], program, machine, event.action)
    prove events[..followed + 1] == events[..followed] + [event]
    passes_checkpoints(machine, program, events, followed + 1)
  }
}
