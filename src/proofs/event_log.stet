// What a log's bytes mean, for the claims on its reader and its writer. None of this runs.
part of event_log

// Whether the header and the trailer are right, and the events between them are whole.
pub spec fn is_log(bytes: [u8]) -> Bool {
  end = bytes.size - trailer_size
  header_size <= end
    and bytes.size <= 1 << 48
    and bytes.starts_with(magic)
    and bytes[magic.size] == version
    and bytes.load_le32(end) == crc.crc32_of(0, bytes[..end])
    and is_whole(cursor.new(bytes[header_size..end]), start)
}

pub spec fn events_in(bytes: [u8]) -> [Event] {
  if not is_log(bytes) { return [] }
  events_from(cursor.new(bytes[header_size..bytes.size - trailer_size]), 0)
}

pub spec fn Log.listed(self) -> [Event] { events_from(cursor.new(@encoded_events), 0) }

pub spec fn Events.remaining(self) -> [Event] { events_from(@input, @branches) }

// Whether the events that are left can be read, are in order, and stop at the first finish.
spec fn is_whole(input: cursor.Cursor, previous: Position) -> Bool {
  decreases input.rest.size

  (event, rest) = first_event(input, previous.branches) else return false
  not is_later(previous, event.position)
    and if event.action is :finish(_, _) {
      rest.is_at_end()
    } else {
      is_whole(rest, event.position)
    }
}

spec fn events_from(input: cursor.Cursor, earlier_branches: BranchCount) -> [Event] {
  decreases input.rest.size

  (event, rest) = first_event(input, earlier_branches) else return []
  [event] + events_from(rest, event.position.branches)
}

fn first_event(input: cursor.Cursor, earlier_branches: BranchCount) -> (Event, cursor.Cursor)? {
  claim never panics
  claim if result is some((_, rest)) { rest.rest.size < input.rest.size }

  var after = copy input
  event = read_event(edit after, earlier_branches) catch _ { return none }
  (event, after)
}
