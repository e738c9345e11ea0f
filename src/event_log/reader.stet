// Checks a log's bytes, and turns them back into events.
part of event_log

pub table Unreadable | message: Str {
  not_a_log          | "this isn't a log"
  other_version      | "the log is in a format that this version doesn't know"
  damaged            | "the log is damaged or cut short"
  malformed          | "the log has an event that no recording could make"
}

// A log whose every event has been checked. They stay encoded, which is several times smaller.
pub type Log { pub readonly fingerprint: u32, encoded_events: [u8] }
  claim is_whole(cursor.new(@encoded_events), start)

pub fn parse(bytes: [u8]) -> Log fails Unreadable {
  claim succeeds == is_log(bytes)
  claim if succeeds { result.listed() == events_in(bytes) }

  if not bytes.starts_with(magic) { fail :not_a_log }
  if bytes.size < header_size + trailer_size { fail :damaged }
  if bytes[magic.size] != version { fail :other_version }
  end = bytes.size - trailer_size
  if bytes.load_le32(end) != crc.crc32(0, bytes[..end]) { fail :damaged }

  encoded_events = bytes[header_size..end]
  var input = cursor.new(encoded_events), previous = start
  loop {
    invariant is_whole(input, previous) == is_whole(cursor.new(encoded_events), start)

    if is_at_repeat(input) {
      repeat = read_repeat(edit input, previous.branches) catch _ { fail :malformed }
      if repeat.first_pass[0].position.is_before(previous) { fail :malformed }
      previous = repeat.last().position
      continue
    }

    event = read_event(edit input, previous.branches) catch _ { fail :malformed }
    if event.position.is_before(previous) { fail :malformed }
    if event.action is :finish(_, _) { break }
    previous = event.position
  }

  if not input.is_at_end() { fail :malformed }
  Log { fingerprint: bytes.load_le32(magic.size + 1), encoded_events }
}

pub type Events {
  input: cursor.Cursor,
  branches: BranchCount = 0,  // at the last event before `input`
  repeat: Repeat? = none,     // if that has reads still to come
  reads_taken: u16 = 0,       // from `repeat`
}
  claim (@input.is_at_end() and @repeat is none)
    or is_whole(@input, Position { branches: @branches, address: 0 })
  claim if @repeat is some(repeat) { @reads_taken < repeat.count }

pub fn Log.events(self) -> Events {
  claim result.remaining() == @listed() and not @listed().is_empty()

  Events { input: cursor.new(@encoded_events) }
}

pub Events is Iterator {
  fn next(edit self) -> Event? {
    claim never panics
    claim match result {
      some(event) => {
        (old self).remaining() == [event] + @remaining()
          and (event.action is :finish(_, _)) == @remaining().is_empty()
      }
      none => (old self).remaining().is_empty()
    }

    if @repeat is none and is_at_repeat(@input) { @start_repeat() }
    if @repeat is some(repeat) {
      read = repeat.get(@reads_taken)
      @reads_taken += 1
      if @reads_taken == repeat.count { @repeat = none }
      return read
    }

    if @input.is_at_end() { return none }
    event = read_event(edit @input, @branches) catch _ { panic("parse has checked every event") }
    @branches = event.position.branches
    event
  }
}

fn Events.start_repeat(edit self) {
  proved require @repeat is none and is_at_repeat(@input)
  claim never panics
  claim @repeat is not none and @remaining() == (old self).remaining()

  repeat = read_repeat(edit @input, @branches) catch _ { panic("parse has checked every event") }
  @branches = repeat.last().position.branches
  @reads_taken = 0
  @repeat = repeat
}

inline fn is_at_repeat(input: cursor.Cursor) -> Bool {
  input.rest.first() is some(tag) and repeat_tag <= tag < repeat_tag + repeats.max_pass_size
}

fn read_repeat(edit input: cursor.Cursor, earlier_branches: BranchCount) -> Repeat {
  claim never panics
  claim if succeeds { input.rest.size < old input.rest.size }
  claim every repeat: Repeat {
    if earlier_branches <= repeat.first_pass[0].position.branches
        and (old input.rest).starts_with(repeat_bytes(repeat, earlier_branches)) {
      succeeds
        and identical(result, repeat)
        and old input.rest == repeat_bytes(repeat, earlier_branches) + input.rest
    }
  }

  pass_size = input.u8() % 16 + 1
  count = u16.of(input.varint()) else fail Unreadable.malformed
  span = u32.of(input.varint()) else fail Unreadable.malformed
  first_pass = read_events(edit input, pass_size, earlier_branches)
  Repeat.of(first_pass, span, count) else fail Unreadable.malformed
}

fn read_events(edit input: cursor.Cursor, count: u8, earlier_branches: BranchCount) -> List<Event> {
  claim never panics
  claim if succeeds { input.rest.size <= old input.rest.size }
  claim every wanted: List<Event> {
    if wanted.size == count and starts_with_events(old input.rest, wanted, earlier_branches) {
      succeeds
        and result == wanted
        and old input.rest == events_bytes(wanted, earlier_branches) + input.rest
    }
  }

  var events = List<Event>(), branches = earlier_branches
  while events.size < count {
    invariant every wanted: List<Event> {
      if wanted.size == count and starts_with_events(old input.rest, wanted, earlier_branches) {
        left = wanted[events.size..]
        events == wanted[..events.size]
          and starts_with_events(input.rest, left, branches)
          and input.rest[events_bytes(left, branches).size..]
            == (old input.rest)[events_bytes(wanted, earlier_branches).size..]
      }
    }

    event = read_event(edit input, branches)
    branches = event.position.branches
    events.push(event)
  }

  events
}

inline fn read_event(edit input: cursor.Cursor, earlier_branches: BranchCount) -> Event {
  claim never panics
  claim if succeeds { input.rest.size < old input.rest.size }
  claim every event: Event {
    if earlier_branches <= event.position.branches
        and (old input.rest).starts_with(event_bytes(event, earlier_branches)) {
      succeeds
        and result == event
        and old input.rest == event_bytes(event, earlier_branches) + input.rest
    }
  }

  tag = input.u8()
  taken = Int.of(input.varint()) else fail Unreadable.malformed
  branches = earlier_branches.checked_add(taken) else fail Unreadable.malformed
  address = u16.of(input.varint()) else fail Unreadable.malformed
  Event { position: Position { branches, address }, action: read_action(edit input, tag) }
}

inline fn read_action(edit input: cursor.Cursor, tag: u8) -> Action {
  claim every action: Action {
    if tag == tag_of(action) and (old input.rest).starts_with(action_bytes(action)) {
      succeeds and result == action and old input.rest == action_bytes(action) + input.rest
    }
  }

  which = tag % 16
  match tag {
    0x00..=0x0f => {
      device = Device.all.get(which) else fail Unreadable.malformed
      :input(device, u32.of(input.varint()) else fail Unreadable.malformed)
    }
    0x10..=0x1f => :interrupt(Line.all.get(which) else fail Unreadable.malformed)
    0x20 => :checkpoint(read_checksums(edit input))
    0x30..=0x3f => {
      ending = Ending.all.get(which) else fail Unreadable.malformed
      :finish(ending, read_checksums(edit input))
    }
    0x40 => :finish(none, read_checksums(edit input))
    else => fail Unreadable.malformed
  }
}

fn read_checksums(edit input: cursor.Cursor) -> Checksums {
  claim every sums: Checksums {
    if (old input.rest).starts_with(checksums_bytes(sums)) {
      succeeds and result == sums and old input.rest == checksums_bytes(sums) + input.rest
    }
  }

  Checksums { registers: input.le32(), memory: input.le32(), output: input.le32() }
}
