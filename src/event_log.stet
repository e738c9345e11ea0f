// The log's format. Fixed-size numbers are little-endian, and a varint is LEB128.
//
//   header   "IRRL", a version byte, and the program's fingerprint in 4 bytes
//   events   each a tag byte, the branches taken since the last event and the address as varints,
//            and then what the tag calls for
//   trailer  the CRC-32 of all that came before
//
// A tag's high four bits are the kind of event, and its low four say which one.
//
//   0x0n  input from Device n         the value, as a varint
//   0x1n  interrupt on Line n
//   0x20  checkpoint                  checksums of the registers, memory and output, 4 bytes each
//   0x3n  the program's Ending n      the same checksums
//   0x40  the recording was stopped   the same checksums
//
// A log's last event is one of the last two kinds, and no other is.
//
// In place of a series of inputs there may be a Repeat. That's the tag 0x5n, its count and its span
// as varints, and then the n + 1 events of its first pass. The next event's branches are counted
// from its last read.
must only panic explicitly

part event_log/reader, event_log/writer, proofs/event_log

import crc
import cursor
import leb128
import ./machine { BranchCount, Checksums, Ending, Position, is_later }
import ./program { Device, Line }
import ./repeats { Repeat }
import ./waits

const magic = "IRRL"
const version: u8 = 1
const header_size = 9
const trailer_size = 4
const repeat_tag: u8 = 0x50

// Where a run starts, so the first event's branches are counted from here.
const start = Position { branches: 0, address: 0 }

// How every log begins. A program can begin with the magic, but not with the version after it.
pub const signature: List<u8> = concat([magic, [version]])

pub type Action =
  | input(Device, u32)
  | interrupt(Line)
  | checkpoint(Checksums)
  | finish(Ending?, Checksums)  // none if the program was still running

pub data Event { position: Position, action: Action }

fn tag_of(action: Action) -> u8 {
  match action {
    :input(device, _) => u8(Int(device))
    :interrupt(line) => u8(0x10 + Int(line))
    :checkpoint(_) => 0x20
    :finish(some(ending), _) => u8(0x30 + Int(ending))
    :finish(none, _) => 0x40
  }
}
