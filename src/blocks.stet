// Works on short windows a block of words at a time. In a simd function, a block is a vector or
// two.
import ./lanes { nibble_maximums }
import ./layout { block_size }
import ./pages { reach }

pub const blocks_in_reach = reach / block_size

// Returns a block of a window, with zeros past the window's size.
pub inline fn block_of(words: [u32], size: Int, number: Int) -> [u32; block_size] {
  require words.size == reach, 0 <= size <= reach, 0 <= number < blocks_in_reach

  var block = [u32(0); block_size]
  for k in 0..block_size {
    word = words[number * block_size + k]
    block[k] = if i32(number * block_size + k) < i32(size) { word } else { 0 }
  }

  block
}

// Merges two blocks of short lanes. Going between words and bytes takes no instructions.
pub inline fn block_maximums(a: [u32; block_size], b: [u32; block_size]) -> [u32; block_size] {
  var bytes = [u8(0); 4 * block_size], words = [u32(0); block_size]
  for k in 0..4 * block_size {
    shift = 8 * (k % 4)
    bytes[k] = nibble_maximums(u8.wrap(a[k / 4] >> shift), u8.wrap(b[k / 4] >> shift))
  }

  for k in 0..block_size { words[k] = bytes.load_le32(4 * k) }
  words
}

// Returns how many words two blocks start with that are equal.
pub inline fn words_in_common(a: [u32; block_size], b: [u32]) -> Int {
  require b.size == block_size

  var differing: u16 = 0
  for k in 0..block_size {
    differing |= if a[k] != b[k] { u16(1) << k } else { 0 }
  }

  differing.trailing_zeros()
}
