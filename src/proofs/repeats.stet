// Which reads a repeat stands for, and why the one that's found stands for the right ones.
part of repeats

pub spec fn is_repeatable(first_pass: [Event], span: u32, count: u16) -> Bool {
  1 <= first_pass.size <= min(count, max_pass_size)
    and (every read in first_pass {
      read.action is :input(_, _) and read.position.branches <= max_first_branch
    })
    and is_in_order(first_pass)
    and distance(first_pass[0].position, first_pass[first_pass.size - 1].position) <= span * 65_536
}

// The reads from that one on.
pub spec fn Repeat.reads_from(self, from: Size) -> [Event] {
  decreases max(@count - from, 0)
  claim result.size == max(@count - from, 0)
  claim every index in 0..result.size { result[index] == @get(u16(from + index)) }

  if from >= @count { [] } else { [@get(u16(from))] + @reads_from(from + 1) }
}

spec fn has_period(reads: [Event], pass_size: Int, span: u32) -> Bool {
  every index in max(pass_size, 0)..reads.size {
    pass_size >= 1 and follows(reads[index], reads[index - pass_size], span)
  }
}

proof fn gives_read(repeat: Repeat, reads: [Event], index: u16) {
  spec pass_size = repeat.first_pass.size

  require repeat.first_pass.is_prefix_of(reads), has_period(reads, pass_size, repeat.span)
  require index < reads.size
  decreases index

  claim repeat.get(index) == reads[index]

  if index >= pass_size { gives_read(repeat, reads, u16(index - pass_size)) }
}

pub proof fn is_always_in_order(repeat: Repeat) { claim is_in_order(repeat.reads_from(0)) }
