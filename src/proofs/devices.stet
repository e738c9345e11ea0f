// When an interrupt is waiting, for the recorder's claims.
part of devices

pub spec fn Devices.is_waiting(self, line: Line) -> Bool { @is_raised[Int(line)] }

// Whether the line will be raised once that many cycles have passed, if it isn't acknowledged.
pub spec fn Devices.is_waiting_after(self, line: Line, cycles: Int) -> Bool {
  @is_waiting(line) or @next_due[Int(line)] <= @now + cycles
}
