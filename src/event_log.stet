// The binary log. Fixed-size numbers are little-endian, and a varint is LEB128.
//
//   header   "IRRL", a version byte, and the program's fingerprint in 4 bytes
//   events   each a tag byte, the branches taken since the last event and the address as varints,
//            and then what the tag calls for
//   trailer  the CRC-32 of all that came before
//
// A tag's high four bits are the kind of event, and its low four say which one.
//
//   0x0n  input from Device n         the value, as a varint
//   0x1n  interrupt on Line n
//   0x20  checkpoint                  checksums of the registers, memory and output, 4 bytes each
//   0x3n  the program's Ending n      the same checksums
//   0x40  the recording was stopped   the same checksums
//
// A log's last event is one of the last two kinds, and no other is.
//
// In place of a series of inputs there may be a Repeat. That's the tag 0x5n, its count and its span
// as varints, and then the n + 1 events of its first pass. The next event's branches are counted
// from its last read.
must only panic explicitly

part proofs/event_log

import crc
import cursor
import leb128
import ./machine { BranchCount, Checksums, Ending, Position, is_later }
import ./program { Device, Line }
import ./repeats { Repeat }

const magic = "IRRL"
const version: u8 = 1
const header_size = 9
const trailer_size = 4
const repeat_tag: u8 = 0x50

// A longer wait is written as several repeats, so that the reads that are held stay in the cache.
const max_held = 4096
const long_hold = 64
const min_read_size = 4

// How every log begins. A program can begin with the magic, but not with the version after it.
pub const signature: List<u8> = concat([magic, [version]])

pub type Action =
  | input(Device, u32)
  | interrupt(Line)
  | checkpoint(Checksums)
  | finish(Ending?, Checksums)  // none if the program was still running

pub data Event { position: Position, action: Action }

pub table Unreadable | message: Str {
  not_a_log          | "this isn't a log"
  other_version      | "the log is in a format that this version doesn't know"
  damaged            | "the log is damaged or cut short"
  malformed          | "the log has an event that no recording could make"
}

// Builds a log a piece at a time, so that a long one needn't be held in memory.
pub type Writer {
  pending: List<u8>,
  branches: BranchCount = 0,  // at the last event that has been encoded
  held: List<Event> = [],     // the reads since then, which all got the same as the one before
  last_read: (Device, u32) = (:serial, 0),
  reads_to_pass: u16 = 0,  // that won't be held, since the last to be held had no pattern
  crc_of_taken: u32 = 0,
  fingerprint: ProofOnly<u32>,
  entries: ProofOnly<List<Entry>> = proof_only([]),
  pub readonly events: ProofOnly<List<Event>> = proof_only([]),
  pub readonly taken: ProofOnly<List<u8>> = proof_only([]),
}
  claim @taken + @pending == log_bytes(@fingerprint, @entries)
  claim @events == events_of(@entries) + @held and is_in_order(@events)
  claim @branches == last_position(events_of(@entries)).branches
  claim @held.size <= max_held and every read in @held { read.action is :input(_, _) }
  claim @crc_of_taken == crc.crc32_of(0, @taken)

pub fn Writer.new(fingerprint: u32) -> Writer {
  claim result.events.is_empty() and result.taken.is_empty()

  Writer {
    pending: concat([magic, [version], fingerprint.le_bytes()]),
    fingerprint: proof_only(fingerprint),
  }
}

pub inline fn Writer.add(edit self, event: Event) {
  require event.position.branches >= @branches
  proved require not is_finished(@events) and not is_later(last_position(@events), event.position)
  claim @events == old @events + [event] and @taken == old @taken

  var is_waiting = false
  if event.action is :input(device, value) {
    is_waiting = @reads_to_pass == 0 and (device, value) == @last_read
    @last_read = (device, value)
    if @reads_to_pass > 0 { @reads_to_pass -= 1 }
  }

  if not @held.is_empty() and (not is_waiting or @held.size == max_held) { @encode_held() }
  @events = proof_only(@events + [event])
  if is_waiting {
    @held.push(event)
    return
  }

  proof appends(@entries, [:event(event)], 0)
  @entries = proof_only(@entries + [:event(event)])
  put_event(edit @pending, event, @branches)
  @branches = event.position.branches
  if event.action is :finish(_, _) { @pending.put_le32(crc.crc32(@crc_of_taken, @pending)) }
}

fn Writer.encode_held(edit self) {
  proved require not @held.is_empty()
  claim @held.is_empty() and @events == old @events and @taken == old @taken

  earlier_size = @pending.size
  added = put_reads(edit @pending, @held, @branches)

  // Holding reads takes time, which is wasted on a loop that has no pattern.
  if @held.size >= long_hold and @pending.size - earlier_size >= @held.size * min_read_size {
    @reads_to_pass = u16(4 * @held.size)
  }

  proof appends(@entries, added, 0)
  @entries = proof_only(@entries + added)
  @branches = @held[@held.size - 1].position.branches
  @held.clear()
}

// The bytes that have been encoded since the last call.
pub fn Writer.take_bytes(edit self) -> List<u8> {
  claim @taken == old @taken + result and @events == old @events

  // The pieces of a finished log make a file that's accepted, and is read as the same events.
  claim if is_finished(@events) and @taken.size <= max_size {
    is_log(@taken) and events_in(@taken) == @events
  } by {
    log_reads_back(@taken, @fingerprint, @entries)
  }

  @taken = proof_only(@taken + @pending)
  @crc_of_taken = crc.crc32(@crc_of_taken, @pending)
  replace(edit @pending, [])
}

// Writes the reads as repeats where it can, and otherwise one by one.
fn put_reads(
  edit out: List<u8>,
  reads: [Event],
  earlier_branches: BranchCount,
) -> ProofOnly<List<Entry>> {
  proved require reads.size <= max_held and is_in_order(reads)
  proved require every read in reads { earlier_branches <= read.position.branches }
  claim out == old out + entries_bytes(result, earlier_branches) and events_of(result) == reads

  spec var entries = List<Entry>()
  var done = 0, branches = earlier_branches, singles = 0
  while done < reads.size {
    invariant 0 <= singles <= done <= reads.size and events_of(entries) == reads[..done]
    invariant out == old out + entries_bytes(entries, earlier_branches)
    invariant branches == branches_after(entries, earlier_branches)

    // Reads with no pattern are searched less and less often, which keeps them as quick to log.
    if singles is 0 | 1 | 4 | 32 | 256 | 1024 and repeats.find(reads[done..]) is some(repeat) {
      proof appends(entries, [:repeat(repeat)], earlier_branches)
      spec entries = entries + [:repeat(repeat)]
      put_repeat(edit out, repeat, branches)
      done += repeat.count
      singles = 0
    } else {
      proof appends(entries, [:event(reads[done])], earlier_branches)
      spec entries = entries + [:event(reads[done])]
      put_event(edit out, reads[done], branches)
      done += 1
      singles += 1
    }

    branches = reads[done - 1].position.branches
  }

  proof_only(entries)
}

fn put_repeat(edit out: List<u8>, repeat: Repeat, earlier_branches: BranchCount) {
  require earlier_branches <= repeat.first_pass[0].position.branches
  claim out == old out + repeat_bytes(repeat, earlier_branches)

  out.push(repeat_tag + u8(repeat.first_pass.size - 1))
  leb128.put(edit out, repeat.count)
  leb128.put(edit out, repeat.span)
  var branches = earlier_branches
  for read in repeat.first_pass {
    put_event(edit out, read, branches)
    branches = read.position.branches
  }
}

inline fn put_event(edit out: List<u8>, event: Event, earlier_branches: BranchCount) {
  require earlier_branches <= event.position.branches
  claim out == old out + event_bytes(event, earlier_branches)

  out.push(tag_of(event.action))
  leb128.put(edit out, u64(event.position.branches - earlier_branches))
  leb128.put(edit out, event.position.address)
  match event.action {
    :input(_, value) => leb128.put(edit out, value)
    :interrupt(_) => {}
    :checkpoint(sums) | :finish(_, sums) => {
      out.put_le32(sums.registers)
      out.put_le32(sums.memory)
      out.put_le32(sums.output)
    }
  }
}

fn tag_of(action: Action) -> u8 {
  match action {
    :input(device, _) => u8(Int(device))
    :interrupt(line) => u8(0x10 + Int(line))
    :checkpoint(_) => 0x20
    :finish(some(ending), _) => u8(0x30 + Int(ending))
    :finish(none, _) => 0x40
  }
}

// A log whose every event has been checked. They stay encoded, which is several times smaller.
pub type Log { pub readonly fingerprint: u32, encoded_events: [u8] }
  claim is_whole(cursor.new(@encoded_events), start)

const start = Position { branches: 0, address: 0 }

pub fn parse(bytes: [u8]) -> Log fails Unreadable {
  claim succeeds == is_log(bytes)
  claim if succeeds { result.listed() == events_in(bytes) }

  if not bytes.starts_with(magic) { fail :not_a_log }
  if bytes.size < header_size + trailer_size { fail :damaged }
  if bytes[magic.size] != version { fail :other_version }
  end = bytes.size - trailer_size
  if bytes.load_le32(end) != crc.crc32(0, bytes[..end]) { fail :damaged }

  encoded_events = bytes[header_size..end]
  var input = cursor.new(encoded_events), previous = start
  loop {
    invariant is_whole(input, previous) == is_whole(cursor.new(encoded_events), start)

    if is_at_repeat(input) {
      repeat = read_repeat(edit input, previous.branches) catch _ { fail :malformed }
      if repeat.first_pass[0].position.is_before(previous) { fail :malformed }
      previous = repeat.last().position
      continue
    }

    event = read_event(edit input, previous.branches) catch _ { fail :malformed }
    if event.position.is_before(previous) { fail :malformed }
    if event.action is :finish(_, _) { break }
    previous = event.position
  }

  if not input.is_at_end() { fail :malformed }
  Log { fingerprint: bytes.load_le32(magic.size + 1), encoded_events }
}

pub type Events {
  input: cursor.Cursor,
  branches: BranchCount = 0,  // at the last event before `input`
  repeat: Repeat? = none,     // if that has reads still to come
  reads_taken: u16 = 0,       // from `repeat`
}
  claim (@input.is_at_end() and @repeat is none)
    or is_whole(@input, Position { branches: @branches, address: 0 })
  claim if @repeat is some(repeat) { @reads_taken < repeat.count }

pub fn Log.events(self) -> Events {
  claim result.remaining() == @listed() and not @listed().is_empty()

  Events { input: cursor.new(@encoded_events) }
}

pub Events is Iterator {
  fn next(edit self) -> Event? {
    claim never panics
    claim match result {
      some(event) => {
        (old self).remaining() == [event] + @remaining()
          and (event.action is :finish(_, _)) == @remaining().is_empty()
      }
      none => (old self).remaining().is_empty()
    }

    if @repeat is none and is_at_repeat(@input) { @start_repeat() }
    if @repeat is some(repeat) {
      read = repeat.get(@reads_taken)
      @reads_taken += 1
      if @reads_taken == repeat.count { @repeat = none }
      return read
    }

    if @input.is_at_end() { return none }
    event = read_event(edit @input, @branches) catch _ { panic("parse has checked every event") }
    @branches = event.position.branches
    event
  }
}

fn Events.start_repeat(edit self) {
  proved require @repeat is none and is_at_repeat(@input)
  claim never panics
  claim @repeat is not none and @remaining() == (old self).remaining()

  repeat = read_repeat(edit @input, @branches) catch _ { panic("parse has checked every event") }
  @branches = repeat.last().position.branches
  @reads_taken = 0
  @repeat = repeat
}

inline fn is_at_repeat(input: cursor.Cursor) -> Bool {
  input.rest.first() is some(tag) and repeat_tag <= tag < repeat_tag + repeats.max_pass_size
}

fn read_repeat(edit input: cursor.Cursor, earlier_branches: BranchCount) -> Repeat {
  claim never panics
  claim if succeeds { input.rest.size < old input.rest.size }
  claim every repeat: Repeat {
    if earlier_branches <= repeat.first_pass[0].position.branches
        and (old input.rest).starts_with(repeat_bytes(repeat, earlier_branches)) {
      succeeds
        and identical(result, repeat)
        and old input.rest == repeat_bytes(repeat, earlier_branches) + input.rest
    }
  }

  pass_size = input.u8() % 16 + 1
  count = u16.of(input.varint()) else fail Unreadable.malformed
  span = u32.of(input.varint()) else fail Unreadable.malformed
  first_pass = read_events(edit input, pass_size, earlier_branches)
  Repeat.of(first_pass, span, count) else fail Unreadable.malformed
}

fn read_events(edit input: cursor.Cursor, count: u8, earlier_branches: BranchCount) -> List<Event> {
  claim never panics
  claim if succeeds { input.rest.size <= old input.rest.size }
  claim every wanted: List<Event> {
    if wanted.size == count and starts_with_events(old input.rest, wanted, earlier_branches) {
      succeeds
        and result == wanted
        and old input.rest == events_bytes(wanted, earlier_branches) + input.rest
    }
  }

  var events = List<Event>(), branches = earlier_branches
  while events.size < count {
    invariant every wanted: List<Event> {
      if wanted.size == count and starts_with_events(old input.rest, wanted, earlier_branches) {
        left = wanted[events.size..]
        events == wanted[..events.size]
          and starts_with_events(input.rest, left, branches)
          and input.rest[events_bytes(left, branches).size..]
            == (old input.rest)[events_bytes(wanted, earlier_branches).size..]
      }
    }

    event = read_event(edit input, branches)
    branches = event.position.branches
    events.push(event)
  }

  events
}

inline fn read_event(edit input: cursor.Cursor, earlier_branches: BranchCount) -> Event {
  claim never panics
  claim if succeeds { input.rest.size < old input.rest.size }
  claim every event: Event {
    if earlier_branches <= event.position.branches
        and (old input.rest).starts_with(event_bytes(event, earlier_branches)) {
      succeeds
        and result == event
        and old input.rest == event_bytes(event, earlier_branches) + input.rest
    }
  }

  tag = input.u8()
  taken = Int.of(input.varint()) else fail Unreadable.malformed
  branches = earlier_branches.checked_add(taken) else fail Unreadable.malformed
  address = u16.of(input.varint()) else fail Unreadable.malformed
  Event { position: Position { branches, address }, action: read_action(edit input, tag) }
}

inline fn read_action(edit input: cursor.Cursor, tag: u8) -> Action {
  claim every action: Action {
    if tag == tag_of(action) and (old input.rest).starts_with(action_bytes(action)) {
      succeeds and result == action and old input.rest == action_bytes(action) + input.rest
    }
  }

  which = tag % 16
  match tag {
    0x00..=0x0f => {
      device = Device.all.get(which) else fail Unreadable.malformed
      :input(device, u32.of(input.varint()) else fail Unreadable.malformed)
    }
    0x10..=0x1f => :interrupt(Line.all.get(which) else fail Unreadable.malformed)
    0x20 => :checkpoint(read_checksums(edit input))
    0x30..=0x3f => {
      ending = Ending.all.get(which) else fail Unreadable.malformed
      :finish(ending, read_checksums(edit input))
    }
    0x40 => :finish(none, read_checksums(edit input))
    else => fail Unreadable.malformed
  }
}

fn read_checksums(edit input: cursor.Cursor) -> Checksums {
  claim every sums: Checksums {
    if (old input.rest).starts_with(checksums_bytes(sums)) {
      succeeds and result == sums and old input.rest == checksums_bytes(sums) + input.rest
    }
  }

  Checksums { registers: input.le32(), memory: input.le32(), output: input.le32() }
}
