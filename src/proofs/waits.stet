// Why the repeat that's found stands for the right reads.
part of waits

spec fn has_period(reads: [Event], pass_size: Int, span: u32) -> Bool {
  every index in max(pass_size, 0)..reads.size {
    pass_size >= 1 and follows(reads[index], reads[index - pass_size], span)
  }
}

proof fn gives_read(repeat: Repeat, reads: [Event], index: u16) {
  spec pass_size = repeat.first_pass.size

  require repeat.first_pass.is_prefix_of(reads), has_period(reads, pass_size, repeat.span)
  require index < reads.size
  decreases index

  claim repeat.get(index) == reads[index]

  if index >= pass_size { gives_read(repeat, reads, u16(index - pass_size)) }
}
