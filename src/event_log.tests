import random

const sums = Checksums { registers: 1, memory: 2, output: 0x0403_0201 }
const sum_bytes: List<u8> = [1, 0, 0, 0, 2, 0, 0, 0, 1, 2, 3, 4]

fn at(branches: Int, address: u16, action: Action) -> Event {
  Event { position: Position { branches, address }, action }
}

const sample: List<Event> = [
  at(0, 3, :input(:noise, 300)),
  at(200, 1, :interrupt(:serial)),
  at(201, 9, :checkpoint(sums)),
  at(201, 9, :finish(:trapped, sums)),
]

// Takes the bytes after each event, so the trailer has to cover pieces that are long gone.
fn written(events: [Event]) -> List<u8> {
  var writer = Writer.new(7), bytes = List<u8>()
  for event in events {
    writer.add(event)
    bytes.append(writer.take_bytes())
  }

  bytes
}

// A log with the right header and trailer, whatever is between them.
fn sealed(events: [u8]) -> List<u8> {
  var bytes = concat(["IRRL", [1, 7, 0, 0, 0], events])
  bytes.put_le32(crc.crc32(0, bytes))
  bytes
}

test "the format, worked by hand" {
  expect written(sample) == sealed(concat([
    [0x02, 0, 3, 0xac, 0x02],
    [0x11, 0xc8, 0x01, 1],
    [0x20, 1, 9],
    sum_bytes,
    [0x31, 0, 9],
    sum_bytes,
  ]))
}

// Saved logs depend on the order in which these are declared.
test "the numbers in tags" {
  expect Device.all == [:sensor, :serial, :noise] and Line.all == [:timer, :serial]
  expect Ending.all
    == [:halted, :trapped, :divided_by_zero, :outside_memory, :outside_program, :not_in_handler]
}

test "events are read as they were written" (steps: List<(u32, u16, Action)>, ending: Ending?) {
  var events = List<Event>(), branches = 0
  for (gap, address, action) in steps {
    if action is :finish(_, _) { continue }
    branches += Int(gap) + 1
    events.push(at(branches, address, action))
  }

  events.push(at(Int.max_value(), 65_535, :finish(ending, sums)))
  bytes = written(events)
  log = parse(bytes)
  expect log.fingerprint == 7 and log.events().list() == events
}

test "a log that's cut short, or has any bit flipped, is refused" {
  whole = written(sample)
  for index in 0..whole.size {
    expect parse(whole[..index]) fails :not_a_log | :damaged
    for bit in 0..8 {
      var bytes = copy whole
      bytes[index] ^= u8(1) << bit
      reason: Unreadable = match index {
        0..=3 => :not_a_log
        4 => :other_version
        else => :damaged
      }

      expect refusal(bytes) == reason
    }
  }
}

fn refusal(bytes: [u8]) -> Unreadable? {
  _ = parse(bytes) catch reason { return reason }
  none
}

test "impossible events are refused, even with a good trailer" {
  stop = concat([[0x40, 0, 5], sum_bytes])
  expect refusal(sealed(stop)) is none
  expect refusal(sealed([])) == :malformed
  expect refusal(sealed(stop + stop)) == :malformed

  most_branches = concat([[0x10], [u8(0xff); 8], [0x7f, 0]])
  impossible: List<List<u8>> = [
    [0x03, 0, 0, 0],                             // no such device
    [0x12, 0, 0],                                // no such line
    [0x60, 0, 0],                                // no such kind
    [0x10, 0, 6],                                // later than the next event
    [0x10, 0, 0x80, 0x80, 0x04],                 // a 17-bit address
    [0x00, 0, 0, 0x80, 0x80, 0x80, 0x80, 0x10],  // a 33-bit value
    most_branches + [0x10, 1, 0],
    concat([[0x10], [u8(0x80); 9], [1, 0]]),  // 2^63 branches
  ]
  for event in impossible { expect refusal(sealed(event + stop)) == :malformed }
}

test "any events that are accepted can be listed" (events: List<u8>) {
  bytes = sealed(concat([events, [0x40, 1, 5], sum_bytes]))
  log = parse(bytes) catch reason {
    expect reason == :malformed
    return
  }

  expect log.events().last()?.action is some(:finish(_, _))
}

// Five reads, by a loop that has two in each pass of three branches.
const repeat_bytes: List<u8> = [0x51, 5, 3, 0x01, 10, 4, 0, 0x01, 1, 2, 0]

const repeated_reads: List<Event> = [
  at(10, 4, :input(:serial, 0)),
  at(11, 2, :input(:serial, 0)),
  at(13, 4, :input(:serial, 0)),
  at(14, 2, :input(:serial, 0)),
  at(16, 4, :input(:serial, 0)),
]

test "a repeat, worked by hand" {
  bytes = sealed(concat([repeat_bytes, [0x40, 1, 0], sum_bytes]))
  expect parse(bytes).events().list() == repeated_reads + [at(17, 0, :finish(none, sums))]
}

test "impossible repeats are refused, even with a good trailer" {
  stop = concat([[0x40, 1, 5], sum_bytes])
  read: List<u8> = [0x01, 0, 4, 0]
  expect refusal(sealed(concat([[0x50, 3, 1], read, stop]))) is none
  expect refusal(sealed(concat([[0x50, 3, 1], read]))) == :malformed

  impossible: List<List<u8>> = [
    concat([[0x50, 0, 1], read]),                               // no reads
    concat([[0x51, 1, 1], read, read]),                         // less than a pass
    concat([[0x50, 0x80, 0x80, 0x04, 1], read]),                // a 17-bit count
    concat([[0x50, 3, 0x80, 0x80, 0x80, 0x80, 0x10], read]),    // a 33-bit span
    [0x50, 3, 1, 0x10, 0, 4],                                   // an interrupt
    concat([[0x50, 3, 1, 0x50, 3, 1], read]),                   // another repeat
    concat([[0x51, 4, 1], read, [0x01, 0, 3, 0]]),              // out of order in a pass
    concat([[0x51, 4, 1], read, [0x01, 1, 5, 0]]),              // and from one pass to the next
    concat([[0x10, 0, 5, 0x50, 3, 1], read]),                   // before the last event
    concat([[0x50, 3, 1], read, [0x10, 0, 3]]),                 // later than the next event
    concat([[0x50, 3, 1, 0x01], [u8(0xff); 8], [0x7f, 4, 0]]),  // 2^63 branches
  ]
  for repeat in impossible { expect refusal(sealed(repeat + stop)) == :malformed }
}

test "a wait is written as a repeat" {
  first = at(9, 2, :input(:serial, 7))
  reads = List.filled_by(9, i => at(10 + 3 * (i / 2) + i % 2, u16(4 - i % 2 * 2), first.action))
  expect written([first] + reads + [at(23, 0, :finish(none, sums))]) == sealed(concat([
    [0x01, 9, 2, 7],
    [0x51, 9, 3, 0x01, 1, 4, 7, 0x01, 1, 2, 7],
    [0x40, 1, 0],
    sum_bytes,
  ]))
}

// A log as the versions from before repeats wrote it.
fn written_plainly(events: [Event]) -> List<u8> {
  var bytes = List<u8>(), branches = 0
  for event in events {
    put_event(edit bytes, event, branches)
    branches = event.position.branches
  }

  sealed(bytes)
}

fn check_reads_back(events: [Event]) {
  bytes = written(events)
  plain = written_plainly(events)
  expect parse(bytes).events().list() == events and parse(plain).events().list() == events
  expect bytes.size <= plain.size
}

// Loops that each go on for a while, and now and then differ in just one thing.
fn random_waits(edit rng: random.Rng) -> List<Event> {
  var events = List<Event>(), position = Position { branches: 0, address: 0 }
  for _ in 0..rng.between(1, 5) {
    gaps = List.filled_by(rng.between(1, 20), _ => [0, 1, 1, 2, 200, 1 << 31][rng.below(6)])
    for index in 0..rng.below(100) {
      var gap = gaps[index % gaps.size], address: u16 = 5, action: Action = :input(:serial, 0)
      match rng.below(200) {
        0 => gap += 1
        1 => address = 6
        2 => action = :input(:serial, 1)
        3 => action = :input(:sensor, 0)
        4 => action = :interrupt(:timer)
        else => {}
      }

      if gap == 0 { address = position.address + 1 }
      position = Position { branches: position.branches + gap, address }
      events.push(Event { position, action })
    }
  }

  events + [Event { position, action: :finish(none, sums) }]
}

test "each read of a wait comes back as it was, and no log is larger for it" (seed: Int) {
  var rng = random.new(seed)
  check_reads_back(random_waits(edit rng))
}

test "that holds for the longest waits, the longest gaps and the last branches" {
  (first, gap) = each((0, 1), (0, (1 << 32) - 1), (0, 1 << 32), (Int.max_value() - 70_000, 1))
  count = each(4095, 4096, 4097, 4100, 70_000)
  reads = List.filled_by(count, index => at(first + index * gap, 0, :input(:serial, 0)))
  check_reads_back(reads + [at(Int.max_value(), 1, :finish(none, sums))])
}

test "a wait is still short after reads that had no pattern" (seed: Int) {
  var rng = random.new(seed), events = List<Event>(), branches = 0
  for index in 0..10_000 {
    branches += if index < 100 { rng.between(1, 100) } else { 1 }
    events.push(at(branches, 0, if index == 100 { :interrupt(:timer) } else { :input(:serial, 0) }))
  }

  events.push(at(branches, 1, :finish(none, sums)))
  check_reads_back(events)
  expect written(events).size <= 2100
}
