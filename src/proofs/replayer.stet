// What it means for a report of a departure to be true.
part of replayer

spec fn is_true_of(reason: Reason, event: Event, machine: Machine, program: Program) -> Bool {
  is_there = machine.position == event.position
  is_short = is_later(event.position, machine.position)
  wanted = machine.wanted_input(program.code)
  match reason {
    :unlogged_input(device) => {
      is_logged = event.action is :input(logged, _) and logged == device
      wanted == device and (is_short or (is_there and not is_logged))
    }
    :ended(ending) => {
      is_other = event.action is :finish(some(logged), _) and logged != ending
      (is_short or (is_there and is_other))
        and if can_branch(machine) { ends_with(machine, program.code, ending) }
    }
    :went_past => is_later(machine.position, event.position)
    :no_input => is_there and event.action is :input(_, _) and wanted is none
    :no_handler => {
      is_there and event.action is :interrupt(line) and program.handlers[Int(line)] is none
    }
    :masked => is_there and event.action is :interrupt(_) and not machine.accepts_interrupts()
    :state_differs(logged, found) => {
      is_there
        and event.action is :checkpoint(sums) | :finish(_, sums)
        and logged == sums
        and found == machine.checksums()
        and found != logged
    }
    :kept_running => {
      is_there
        and event.action is :finish(some(_), _)
        and every ending: Ending { not ends_with(machine, program.code, ending) }
    }
  }
}

// Where the last checkpoint is, among that many of the first events.
spec fn last_checkpoint(events: [Event], count: Int) -> Position? {
  event = try events.get(count - 1)
  if event.action is :checkpoint(_) { event.position } else { last_checkpoint(events, count - 1) }
}
