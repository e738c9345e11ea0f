// When an interrupt is allowed, for the claim that it isn't kept waiting.
part of recorder

spec fn Recorder.has_allowed_interrupt(self) -> Bool {
  any line: Line {
    @devices.is_waiting(line) and allows(@machine, @program, line)
  }
}

spec fn allows(machine: Machine, program: Program, line: Line) -> Bool {
  machine.is_enabled and machine.interrupted_at is none and program.handlers[Int(line)] is not none
}
