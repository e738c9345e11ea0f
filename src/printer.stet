// Gathers standard output into large writes, but doesn't hold it back for long. The library's own
// buffer does neither: on a terminal it writes each piece by itself, and elsewhere only when full.
must only panic explicitly

import io

const max_pending = 1 << 16
const write_interval = 50ms

pub type Printer { pending: List<u8> = [], written_at: MonotonicTime }

pub fn Printer.new() -> Printer { Printer { written_at: Clock.monotonic() } }

pub inline fn Printer.add(edit self, bytes: [u8]) {
  @pending.extend(bytes)
  if @pending.size >= max_pending { @flush() }
}

// Call this often while there's nothing to add.
pub fn Printer.flush_if_due(edit self) {
  if not @pending.is_empty() and Clock.monotonic() - @written_at >= write_interval { @flush() }
}

pub fn Printer.flush(edit self) {
  io.with_stdout(print => print(@pending))
  @pending.clear()
  @written_at = Clock.monotonic()
}
