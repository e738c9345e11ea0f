// Where a machine's own instructions take it, for the claims about a run.
part of machine

pub spec fn is_later(later: Position, earlier: Position) -> Bool { distance(earlier, later) > 0 }

// It's at least the number of steps between the two.
pub spec fn distance(from: Position, to: Position) -> Int {
  (to.branches - from.branches) * 65_536 + to.address - from.address
}

// It would take centuries for this to be false, and the next branch would then panic.
pub spec fn can_branch(machine: Machine) -> Bool { machine.position.branches < Int.max_value() }

// A branch count that can't grow is left alone, so that this is defined for every machine.
pub fn stepped(machine: Machine, code: Code) -> Machine {
  claim never panics
  claim is_same_or_later(result, machine) and machine.printed.is_prefix_of(result.printed)

  var next = copy machine
  if machine.position.branches < Int.max_value() { _ = next.step(code) }
  next
}

pub spec fn after_steps(machine: Machine, code: Code, count: Int) -> Machine {
  if count <= 0 { machine } else { stepped(after_steps(machine, code, count - 1), code) }
}

// The state in which the machine reaches `goal` with no input or interrupt, if it does.
pub spec fn state_at(goal: Position, machine: Machine, code: Code) -> Machine? {
  decreases max(distance(machine.position, goal), 0)
  claim if result is some(arrived) {
    arrived.position == goal
      and is_same_or_later(arrived, machine)
      and machine.printed.is_prefix_of(arrived.printed)
  }

  if machine.position == goal { return machine }
  next = stepped(machine, code)
  is_on_its_way = is_later(goal, machine.position) and is_later(next.position, machine.position)
  if is_on_its_way { state_at(goal, next, code) } else { none }
}

// Where the machine's instructions take it: to `goal`, just past it, or to one that can't run.
pub spec fn towards(goal: Position, machine: Machine, code: Code) -> Machine {
  decreases max(distance(machine.position, goal), 0)
  claim is_same_or_later(result, machine)

  next = stepped(machine, code)
  is_on_its_way = is_later(goal, machine.position) and is_later(next.position, machine.position)
  if is_on_its_way { towards(goal, next, code) } else { machine }
}

pub spec fn leads_to(earlier: Machine, later: Machine, code: Code) -> Bool {
  identical(state_at(later.position, earlier, code), some(later))
}

// Whether the next instruction ends the run in this way.
pub fn ends_with(machine: Machine, code: Code, ending: Ending) -> Bool {
  claim never panics

  var next = copy machine
  machine.position.branches < Int.max_value() and next.step(code) == :ended(ending)
}

pub spec fn bytes_written(exit: Exit?) -> [u8] {
  if exit is some(:wrote(byte)) { [byte] } else { [] }
}

pub spec fn is_same_or_later(later: Machine, earlier: Machine) -> Bool {
  identical(later, earlier) or is_later(later.position, earlier.position)
}

pub proof fn leads_on(first: Machine, second: Machine, third: Machine, code: Code) {
  require leads_to(first, second, code), leads_to(second, third, code)
  decreases max(distance(first.position, second.position), 0)
  claim leads_to(first, third, code)

  if first.position != second.position { leads_on(stepped(first, code), second, third, code) }
}

// Counting steps and running to a position are two ways to get the same state.
proof fn steps_lead_on(machine: Machine, code: Code, count: Int) {
  claim leads_to(machine, after_steps(machine, code, count), code)

  if count > 0 {
    steps_lead_on(machine, code, count - 1)
    before = after_steps(machine, code, count - 1)
    leads_on(machine, before, stepped(before, code), code)
  }
}
