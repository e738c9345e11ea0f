// The reads of a loop that's waiting on a device, in a form that doesn't grow as the wait goes on.
must only panic explicitly

part proofs/repeats

import ./event_log { Event, is_in_order }
import ./machine { Position, distance, is_later }

pub const max_pass_size = 16
const max_count = 65_535

// This many reads take more bytes than a repeat's own numbers ever do, and about as long to handle.
const min_saved = 4

// With this much room left, no count of passes can overflow the count of branches.
const max_first_branch = Int.max_value() - (1 << 48)

// `count` reads in all. Each pass has the reads of the one before, `span` branches later, and the
// last pass may be cut short.
pub type Repeat {
  pub readonly first_pass: List<Event>,
  pub readonly span: u32,
  pub readonly count: u16,
}
  claim is_repeatable(@first_pass, @span, @count)

// Returns none unless that makes a series of reads that are in order.
pub fn Repeat.of(take first_pass: List<Event>, span: u32, count: u16) -> Repeat? {
  claim never panics
  claim (result is not none) == is_repeatable(first_pass, span, count)
  claim if result is some(made) {
    made.first_pass == first_pass and made.span == span and made.count == count
  }

  if not (1 <= first_pass.size <= min(count, max_pass_size)) { return none }
  var previous = first_pass[0].position
  for read in first_pass {
    if read.action is not :input(_, _) or read.position.is_before(previous) { return none }
    if read.position.branches > max_first_branch { return none }
    previous = read.position
  }

  if delayed(first_pass[0], span).position.is_before(previous) { return none }
  Repeat { first_pass, span, count }
}

pub inline fn Repeat.get(self, index: u16) -> Event {
  claim never panics

  pass_size = u16(@first_pass.size)
  delayed(@first_pass[index % pass_size], Int(@span) * Int(index / pass_size))
}

pub fn Repeat.last(self) -> Event { @get(@count - 1) }

// Finds a repeat that stands for the first of these reads, if there's one that's worth having.
pub fn find(reads: [Event]) -> Repeat? {
  proved require reads.size <= max_count and is_in_order(reads)
  claim if result is some(repeat) { repeat.reads_from(0).is_prefix_of(reads) }

  for pass_size in 1..=min(max_pass_size, reads.size - min_saved) {
    span = try u32.of(reads[pass_size].position.branches - reads[0].position.branches)
    var count = pass_size
    while count < reads.size and follows(reads[count], reads[count - pass_size], span) {
      count += 1
    }

    // A short one may be only part of a longer pass.
    if count == reads.size or count > pass_size + max_pass_size {
      repeat = try Repeat.of(copy reads[..pass_size], span, u16(count))
      prove every index in 0..count { repeat.get(u16(index)) == reads[index] } by {
        gives_read(repeat, reads[..count], u16(index))
      }

      return repeat
    }
  }

  none
}

inline fn follows(later: Event, earlier: Event, span: u32) -> Bool {
  later.position.branches - earlier.position.branches == span
    and later.position.address == earlier.position.address
    and later.action == earlier.action
}

inline fn delayed(event: Event, branches: Int) -> Event {
  position = Position { ..event.position, branches: event.position.branches + branches }
  Event { ..event, position }
}
