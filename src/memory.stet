// The machine's data memory. Its checksum is kept up to date by each store, so taking one costs the
// same however much memory a program uses, and a recording can afford one at every branch.
import splitmix

pub const word_count = 1 << 14
pub const image_size = 4 * word_count
pub type WordAddress = Int where 0 <= it < word_count

// `weighted_sum` adds up each word times its address's weight, and wraps.
pub type Memory { pub readonly words: Box<[u32; word_count]>, pub readonly weighted_sum: u64 }

pub fn Memory.new() -> Memory {
  Memory { words: Box.of([u32(0); word_count]), weighted_sum: 0 }
}

pub inline fn Memory.store(edit self, address: WordAddress, value: u32) {
  @weighted_sum +%= (u64(value) -% u64(@words[address])) *% weight(address)
  @words[address] = value
}

// A weight is odd, so that no change to a single word can leave the sum as it was.
fn weight(address: WordAddress) -> u64 { splitmix.mix(u64(address) +% splitmix.increment) | 1 }

pub fn Memory.checksum(self) -> u32 { u32.wrap(splitmix.mix(@weighted_sum)) }

// Every word, lowest byte first.
pub fn Memory.image(self) -> List<u8> {
  var bytes = List<u8>()
  for address in 0..word_count { bytes.put_le32(@words[address]) }
  bytes
}
