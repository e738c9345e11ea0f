// What a log's bytes mean, for the claims on its reader and its writer.
part of event_log

// The most bytes that a list can hold.
pub const max_size = 1 << 48

// ## What's read

// Whether the header and the trailer are right, and the events between them are whole.
pub spec fn is_log(bytes: [u8]) -> Bool {
  end = bytes.size - trailer_size
  header_size <= end
    and bytes.size <= max_size
    and bytes.starts_with(magic)
    and bytes[magic.size] == version
    and bytes.load_le32(end) == crc.crc32_of(0, bytes[..end])
    and is_whole(cursor.new(bytes[header_size..end]), start)
}

pub spec fn events_in(bytes: [u8]) -> [Event] {
  if not is_log(bytes) { return [] }
  events_from(cursor.new(bytes[header_size..bytes.size - trailer_size]), 0)
}

pub spec fn Log.listed(self) -> [Event] { events_from(cursor.new(@encoded_events), 0) }

pub spec fn Events.remaining(self) -> [Event] {
  later = events_from(@input, @branches)
  if @repeat is some(repeat) { repeat.reads_from(@reads_taken) + later } else { later }
}

// Whether the events that are left can be read, are in order, and stop at the first finish.
spec fn is_whole(input: cursor.Cursor, previous: Position) -> Bool {
  decreases input.rest.size

  if is_at_repeat(input) {
    (repeat, rest) = first_repeat(input, previous.branches) else return false
    return not is_later(previous, repeat.first_pass[0].position)
      and is_whole(rest, repeat.last().position)
  }

  (event, rest) = first_event(input, previous.branches) else return false
  not is_later(previous, event.position)
    and if event.action is :finish(_, _) {
      rest.is_at_end()
    } else {
      is_whole(rest, event.position)
    }
}

spec fn events_from(input: cursor.Cursor, earlier_branches: BranchCount) -> [Event] {
  decreases input.rest.size

  if is_at_repeat(input) {
    (repeat, rest) = first_repeat(input, earlier_branches) else return []
    return repeat.reads_from(0) + events_from(rest, repeat.last().position.branches)
  }

  (event, rest) = first_event(input, earlier_branches) else return []
  [event] + events_from(rest, event.position.branches)
}

fn first_event(input: cursor.Cursor, earlier_branches: BranchCount) -> (Event, cursor.Cursor)? {
  claim never panics
  claim if result is some((_, rest)) { rest.rest.size < input.rest.size }

  var after = copy input
  event = read_event(edit after, earlier_branches) catch _ { return none }
  (event, after)
}

fn first_repeat(input: cursor.Cursor, earlier_branches: BranchCount) -> (Repeat, cursor.Cursor)? {
  claim never panics
  claim if result is some((_, rest)) { rest.rest.size < input.rest.size }

  var after = copy input
  repeat = read_repeat(edit after, earlier_branches) catch _ { return none }
  (repeat, after)
}

// A log's events are in order and stop at the run's end, even once its repeats are written out.
pub proof fn is_read_in_order(bytes: [u8]) {
  require is_log(bytes)
  claim is_in_order(events_in(bytes)) and is_finished(events_in(bytes))

  rest_is_in_order(cursor.new(bytes[header_size..bytes.size - trailer_size]), start)
}

proof fn rest_is_in_order(input: cursor.Cursor, previous: Position) {
  require is_whole(input, previous)
  decreases input.rest.size

  spec events = events_from(input, previous.branches)
  claim is_in_order(events) and is_finished(events) and not is_later(previous, events[0].position)

  if is_at_repeat(input) {
    if first_repeat(input, previous.branches) is some((repeat, rest)) {
      repeats.is_always_in_order(repeat)
      rest_is_in_order(rest, repeat.last().position)
    }
  } else if first_event(input, previous.branches) is some((event, rest))
      and event.action is not :finish(_, _) {
    rest_is_in_order(rest, event.position)
  }
}

// The header, the trailer and the events are all covered, in a log of any length.
pub proof fn changed_byte_is_refused(bytes: [u8], at: Int, byte: u8) {
  require is_log(bytes), 0 <= at < bytes.size, byte != bytes[at]
  claim not is_log(bytes.with_item_at(at, byte))

  end = bytes.size - trailer_size

  // Either the checksum's input changes, or the stored checksum does, and never both.
  if at < end { crc.crc32_shows_change(0, bytes[..end], at, byte) }
}

// ## What's written

pub spec fn is_finished(events: [Event]) -> Bool {
  events.last() is some(event) and event.action is :finish(_, _)
}

pub spec fn last_position(events: [Event]) -> Position {
  if events.last() is some(event) { event.position } else { start }
}

pub spec fn is_in_order(events: [Event]) -> Bool {
  every i in 1..events.size {
    events[i - 1].action is not :finish(_, _)
      and not is_later(events[i - 1].position, events[i].position)
  }
}

// How the writer chose to encode one event, or a series of reads.
type Entry = event(Event) | repeat(Repeat)

spec fn Entry.events(self) -> [Event] {
  claim not result.is_empty()

  match self {
    :event(event) => [event]
    :repeat(repeat) => repeat.reads_from(0)
  }
}

spec fn events_of(entries: [Entry]) -> [Event] {
  claim result.is_empty() == entries.is_empty()

  first = entries.first() else return []
  first.events() + events_of(entries[1..])
}

spec fn branches_after(entries: [Entry], earlier_branches: Int) -> Int {
  if entries.is_empty() { earlier_branches } else { last_position(events_of(entries)).branches }
}

spec fn log_bytes(fingerprint: u32, entries: [Entry]) -> [u8] {
  body = header(fingerprint) + entries_bytes(entries, 0)
  if is_finished(events_of(entries)) { body + word_bytes(crc.crc32_of(0, body)) } else { body }
}

spec fn header(fingerprint: u32) -> [u8] { magic.bytes + [version] + word_bytes(fingerprint) }

spec fn entries_bytes(entries: [Entry], earlier_branches: Int) -> [u8] {
  first = entries.first() else return []
  bytes = match first {
    :event(event) => event_bytes(event, earlier_branches)
    :repeat(repeat) => repeat_bytes(repeat, earlier_branches)
  }

  bytes + entries_bytes(entries[1..], last_position(first.events()).branches)
}

spec fn repeat_bytes(repeat: Repeat, earlier_branches: Int) -> [u8] {
  [u8(repeat_tag + repeat.first_pass.size - 1)]
    + leb128.encoding(repeat.count)
    + leb128.encoding(repeat.span)
    + events_bytes(repeat.first_pass, earlier_branches)
}

spec fn events_bytes(events: [Event], earlier_branches: Int) -> [u8] {
  first = events.first() else return []
  event_bytes(first, earlier_branches) + events_bytes(events[1..], first.position.branches)
}

spec fn starts_with_events(bytes: [u8], events: [Event], earlier_branches: Int) -> Bool {
  is_in_order(events)
    and (events.is_empty() or earlier_branches <= events[0].position.branches)
    and bytes.starts_with(events_bytes(events, earlier_branches))
}

spec fn event_bytes(event: Event, earlier_branches: Int) -> [u8] {
  [tag_of(event.action)]
    + leb128.encoding(max(event.position.branches - earlier_branches, 0))
    + leb128.encoding(event.position.address)
    + action_bytes(event.action)
}

spec fn action_bytes(action: Action) -> [u8] {
  match action {
    :input(_, value) => leb128.encoding(value)
    :interrupt(_) => []
    :checkpoint(sums) | :finish(_, sums) => checksums_bytes(sums)
  }
}

spec fn checksums_bytes(sums: Checksums) -> [u8] {
  word_bytes(sums.registers) + word_bytes(sums.memory) + word_bytes(sums.output)
}

spec fn word_bytes(word: u32) -> [u8] {
  [u8.wrap(word), u8.wrap(word >> 8), u8.wrap(word >> 16), u8.wrap(word >> 24)]
}

proof fn appends(entries: [Entry], more: [Entry], earlier_branches: Int) {
  claim events_of(entries + more) == events_of(entries) + events_of(more)
  claim entries_bytes(entries + more, earlier_branches)
    == entries_bytes(entries, earlier_branches)
      + entries_bytes(more, branches_after(entries, earlier_branches))

  if entries.first() is some(first) {
    appends(entries[1..], more, last_position(first.events()).branches)
  }
}

// ## What's written is read back

proof fn entries_read_back(input: cursor.Cursor, entries: [Entry], previous: Position) {
  spec events = events_of(entries)

  require is_in_order(events), is_finished(events), not is_later(previous, events[0].position)
  require input.rest == entries_bytes(entries, previous.branches)
  decreases entries.size

  claim is_whole(input, previous) and events_from(input, previous.branches) == events

  match entries[0] {
    :event(event) => if entries.size > 1
        and first_event(input, previous.branches) is some((_, rest)) {
      entries_read_back(rest, entries[1..], event.position)
    }
    :repeat(repeat) => if first_repeat(input, previous.branches) is some((_, rest)) {
      entries_read_back(rest, entries[1..], repeat.last().position)
    }
  }
}

proof fn log_reads_back(bytes: [u8], fingerprint: u32, entries: [Entry]) {
  require bytes == log_bytes(fingerprint, entries), bytes.size <= max_size
  require is_in_order(events_of(entries)), is_finished(events_of(entries))
  claim is_log(bytes) and events_in(bytes) == events_of(entries)

  end = bytes.size - trailer_size
  entries_read_back(cursor.new(bytes[header_size..end]), entries, start)
}
