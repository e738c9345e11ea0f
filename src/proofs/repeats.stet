// Which reads a repeat stands for.
part of repeats

pub spec fn is_repeatable(first_pass: [Event], span: u32, count: u16) -> Bool {
  1 <= first_pass.size <= min(count, max_pass_size)
    and (every read in first_pass {
      read.action is :input(_, _) and read.position.branches <= max_first_branch
    })
    and is_in_order(first_pass)
    and distance(first_pass[0].position, first_pass[first_pass.size - 1].position) <= span * 65_536
}

// The reads from that one on.
pub spec fn Repeat.reads_from(self, from: Size) -> [Event] {
  decreases max(@count - from, 0)
  claim result.size == max(@count - from, 0)
  claim every index in 0..result.size { result[index] == @get(u16(from + index)) }

  if from >= @count { [] } else { [@get(u16(from))] + @reads_from(from + 1) }
}

pub proof fn is_always_in_order(repeat: Repeat) { claim is_in_order(repeat.reads_from(0)) }
