test "the running sum is the sum of what memory holds" (stores: List<(WordAddress, u32)>) {
  var memory = Memory.new()
  for (address, value) in stores { memory.store(address, value) }

  var sum = u64(0)
  for address in 0..word_count { sum +%= u64(memory.words[address]) *% weight(address) }
  expect memory.weighted_sum == sum
}

test "the checksum depends on where a value is, and not on what was there before" {
  var first = Memory.new(), second = Memory.new()
  first.store(0, 7)
  second.store(1, 7)
  expect first.checksum() != second.checksum()

  second.store(1, 0)
  second.store(0, 7)
  expect first.checksum() == second.checksum()
}

test "the image has every word, lowest byte first" {
  var memory = Memory.new()
  memory.store(word_count - 1, 0x0403_0201)
  expect memory.image() == List.filled(65_532, u8(0)) + [1, 2, 3, 4]
}

test "the checksum covers every word, and every bit of one" {
  var memory = Memory.new()
  empty = memory.checksum()
  for address in 0..word_count {
    memory.store(address, u32(1) << (address % 32))
    expect memory.checksum() != empty
    memory.store(address, 0)
  }
}
