// Decides which reads the log's writer shortens into Repeats. A wait is a series of reads that each
// got the same value from the same device, with no other event among them.
//
// Three cut-offs keep the time spent on reads with no pattern small. A read meets them in turn:
//
//   1. `Detector.should_hold` says whether the writer holds it back, or writes it at once.
//   2. When the wait ends, `is_search_due` says at which of the held reads to look for a repeat.
//   3. `find` looks, and takes a repeat only if it's long enough.
//
// A read that misses any of them is written by itself. So the numbers here trade a log's size
// against a recording's speed, and it reads back the same whatever they are.
must only panic explicitly

part proofs/waits

import ./event_log { Event, is_in_order }
import ./program { Device }
import ./repeats { Repeat, max_pass_size }

// ## 1. Which reads are held

// A longer wait is written as several repeats, so that the reads that are held stay in the cache.
pub const max_held = 4096

// A read that's written by itself has a tag and three varints.
const min_read_bytes = 4

// A shorter wait says little about its loop, since another event may have cut it off too soon for
// a pattern to show. This is four of the longest passes.
const min_held_to_judge = 64

// After a wait with no pattern, this many reads go unheld for each that it had. So only a fifth
// of such a loop's reads are held, and at most 16,384 of a real wait that follows are missed.
const unheld_per_wasted = 4

pub type Detector {
  last_device: Device = :serial,
  last_value: u32 = 0,
  unheld_left: u16 = 0,  // the reads that still have to go by before another is held
}

pub fn Detector.new() -> Detector { Detector {} }

// Call this for every read, in order.
pub inline fn Detector.should_hold(edit self, device: Device, value: u32) -> Bool {
  if @unheld_left > 0 {
    @unheld_left -= 1
  } else if value == @last_value and device == @last_device {
    return true
  }

  @last_device = device
  @last_value = value
  false
}

// Learns from the bytes that the held reads came to. If they saved nothing, holding was wasted.
pub fn Detector.note_written(edit self, held: Size, bytes: Int) {
  proved require held <= max_held

  if held >= min_held_to_judge and bytes >= held * min_read_bytes {
    @unheld_left = u16(held * unheld_per_wasted)
  }
}

// ## 2. Where a repeat is looked for

// `singles` counts the held reads that have been written by themselves since the last repeat. Most
// loops repeat from their first read, or after a few on the way in. Beyond those the gaps grow, so
// that a pattern that starts late is still found, but `max_held` reads with none cost six searches.
pub inline fn is_search_due(singles: Int) -> Bool { singles is 0 | 1 | 4 | 32 | 256 | 1024 }

// ## 3. Which repeats are taken

// A repeat has to stand for this many reads beyond its first pass. They take more bytes than its
// own numbers ever do, so no log is larger for it, and they take about as long to handle.
const min_saved = 4

// Finds a repeat that stands for the first of these reads, if there's one that's long enough.
pub fn find(reads: [Event]) -> Repeat? {
  proved require reads.size <= max_held and is_in_order(reads)
  claim if result is some(repeat) { repeat.reads_from(0).is_prefix_of(reads) }

  for pass_size in 1..=min(max_pass_size, reads.size - min_saved) {
    span = try u32.of(reads[pass_size].position.branches - reads[0].position.branches)
    var count = pass_size
    while count < reads.size and follows(reads[count], reads[count - pass_size], span) {
      count += 1
    }

    // A pattern that breaks off may be only part of a longer pass, unless it outlasted any pass.
    if count == reads.size or count > pass_size + max_pass_size {
      repeat = try Repeat.of(copy reads[..pass_size], span, u16(count))
      prove every index in 0..count { repeat.get(u16(index)) == reads[index] } by {
        gives_read(repeat, reads[..count], u16(index))
      }

      return repeat
    }
  }

  none
}

inline fn follows(later: Event, earlier: Event, span: u32) -> Bool {
  later.position.branches - earlier.position.branches == span
    and later.position.address == earlier.position.address
    and later.action == earlier.action
}
