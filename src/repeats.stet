// The reads of a loop that's waiting on a device, in a form that doesn't grow as the wait goes on.
// waits.stet decides when to use one.
must only panic explicitly

part proofs/repeats

import ./event_log { Event, is_in_order }
import ./machine { Position, distance, is_later }

// The low four bits of its tag hold the size of a pass.
pub const max_pass_size = 16

// With this much room left, no count of passes can overflow the count of branches.
const max_first_branch = Int.max_value() - (1 << 48)

// `count` reads in all. Each pass has the reads of the one before, `span` branches later, and the
// last pass may be cut short.
pub type Repeat {
  pub readonly first_pass: List<Event>,
  pub readonly span: u32,
  pub readonly count: u16,
}
  claim is_repeatable(@first_pass, @span, @count)

// Returns none unless that makes a series of reads that are in order.
pub fn Repeat.of(take first_pass: List<Event>, span: u32, count: u16) -> Repeat? {
  claim never panics
  claim (result is not none) == is_repeatable(first_pass, span, count)
  claim if result is some(made) {
    made.first_pass == first_pass and made.span == span and made.count == count
  }

  if not (1 <= first_pass.size <= min(count, max_pass_size)) { return none }
  var previous = first_pass[0].position
  for read in first_pass {
    if read.action is not :input(_, _) or read.position.is_before(previous) { return none }
    if read.position.branches > max_first_branch { return none }
    previous = read.position
  }

  if delayed(first_pass[0], span).position.is_before(previous) { return none }
  Repeat { first_pass, span, count }
}

pub inline fn Repeat.get(self, index: u16) -> Event {
  claim never panics

  pass_size = u16(@first_pass.size)
  delayed(@first_pass[index % pass_size], Int(@span) * Int(index / pass_size))
}

pub fn Repeat.last(self) -> Event { @get(@count - 1) }

inline fn delayed(event: Event, branches: Int) -> Event {
  position = Position { ..event.position, branches: event.position.branches + branches }
  Event { ..event, position }
}
