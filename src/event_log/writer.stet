// Turns a recording's events into a log's bytes.
part of event_log

// Builds a log a piece at a time, so that a long one needn't be held in memory.
pub type Writer {
  pending: List<u8>,
  branches: BranchCount = 0,  // at the last event that has been encoded
  held: List<Event> = [],     // the reads since then, which may make repeats
  detector: waits.Detector = waits.Detector.new(),
  crc_of_taken: u32 = 0,
  fingerprint: ProofOnly<u32>,
  entries: ProofOnly<List<Entry>> = proof_only([]),
  pub readonly events: ProofOnly<List<Event>> = proof_only([]),
  pub readonly taken: ProofOnly<List<u8>> = proof_only([]),
}
  claim @taken + @pending == log_bytes(@fingerprint, @entries)
  claim @events == events_of(@entries) + @held and is_in_order(@events)
  claim @branches == last_position(events_of(@entries)).branches
  claim @held.size <= waits.max_held and every read in @held { read.action is :input(_, _) }
  claim @crc_of_taken == crc.crc32_of(0, @taken)

pub fn Writer.new(fingerprint: u32) -> Writer {
  claim result.events.is_empty() and result.taken.is_empty()

  Writer {
    pending: concat([magic, [version], fingerprint.le_bytes()]),
    fingerprint: proof_only(fingerprint),
  }
}

pub inline fn Writer.add(edit self, event: Event) {
  require event.position.branches >= @branches
  proved require not is_finished(@events) and not is_later(last_position(@events), event.position)
  claim @events == old @events + [event] and @taken == old @taken

  is_waiting = event.action is :input(device, value) and @detector.should_hold(device, value)
  if not @held.is_empty() and (not is_waiting or @held.size == waits.max_held) { @encode_held() }
  @events = proof_only(@events + [event])
  if is_waiting {
    @held.push(event)
    return
  }

  proof appends(@entries, [:event(event)], 0)
  @entries = proof_only(@entries + [:event(event)])
  put_event(edit @pending, event, @branches)
  @branches = event.position.branches
  if event.action is :finish(_, _) { @pending.put_le32(crc.crc32(@crc_of_taken, @pending)) }
}

fn Writer.encode_held(edit self) {
  proved require not @held.is_empty()
  claim @held.is_empty() and @events == old @events and @taken == old @taken

  earlier_size = @pending.size
  added = put_reads(edit @pending, @held, @branches)
  @detector.note_written(@held.size, @pending.size - earlier_size)
  proof appends(@entries, added, 0)
  @entries = proof_only(@entries + added)
  @branches = @held[@held.size - 1].position.branches
  @held.clear()
}

// The bytes that have been encoded since the last call.
pub fn Writer.take_bytes(edit self) -> List<u8> {
  claim @taken == old @taken + result and @events == old @events

  // The pieces of a finished log make a file that's accepted, and is read as the same events.
  claim if is_finished(@events) and @taken.size <= max_size {
    is_log(@taken) and events_in(@taken) == @events
  } by {
    log_reads_back(@taken, @fingerprint, @entries)
  }

  @taken = proof_only(@taken + @pending)
  @crc_of_taken = crc.crc32(@crc_of_taken, @pending)
  replace(edit @pending, [])
}

// Writes the reads as repeats where it can, and otherwise one by one.
fn put_reads(
  edit out: List<u8>,
  reads: [Event],
  earlier_branches: BranchCount,
) -> ProofOnly<List<Entry>> {
  proved require reads.size <= waits.max_held and is_in_order(reads)
  proved require every read in reads { earlier_branches <= read.position.branches }
  claim out == old out + entries_bytes(result, earlier_branches) and events_of(result) == reads

  spec var entries = List<Entry>()
  var done = 0, branches = earlier_branches, singles = 0
  while done < reads.size {
    invariant 0 <= singles <= done <= reads.size and events_of(entries) == reads[..done]
    invariant out == old out + entries_bytes(entries, earlier_branches)
    invariant branches == branches_after(entries, earlier_branches)

    if waits.is_search_due(singles) and waits.find(reads[done..]) is some(repeat) {
      proof appends(entries, [:repeat(repeat)], earlier_branches)
      spec entries = entries + [:repeat(repeat)]
      put_repeat(edit out, repeat, branches)
      done += repeat.count
      singles = 0
    } else {
      proof appends(entries, [:event(reads[done])], earlier_branches)
      spec entries = entries + [:event(reads[done])]
      put_event(edit out, reads[done], branches)
      done += 1
      singles += 1
    }

    branches = reads[done - 1].position.branches
  }

  proof_only(entries)
}

fn put_repeat(edit out: List<u8>, repeat: Repeat, earlier_branches: BranchCount) {
  require earlier_branches <= repeat.first_pass[0].position.branches
  claim out == old out + repeat_bytes(repeat, earlier_branches)

  out.push(repeat_tag + u8(repeat.first_pass.size - 1))
  leb128.put(edit out, repeat.count)
  leb128.put(edit out, repeat.span)
  var branches = earlier_branches
  for read in repeat.first_pass {
    put_event(edit out, read, branches)
    branches = read.position.branches
  }
}

inline fn put_event(edit out: List<u8>, event: Event, earlier_branches: BranchCount) {
  require earlier_branches <= event.position.branches
  claim out == old out + event_bytes(event, earlier_branches)

  out.push(tag_of(event.action))
  leb128.put(edit out, u64(event.position.branches - earlier_branches))
  leb128.put(edit out, event.position.address)
  match event.action {
    :input(_, value) => leb128.put(edit out, value)
    :interrupt(_) => {}
    :checkpoint(sums) | :finish(_, sums) => {
      out.put_le32(sums.registers)
      out.put_le32(sums.memory)
      out.put_le32(sums.output)
    }
  }
}
