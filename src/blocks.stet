// Works on short windows a block of words at a time. In a simd function, a block is a vector or
// two.
import ./lanes { Width, has_maximums, lane_maximums, merging_gives_maximums, nibble_maximums }
import ./layout { block_size }
import ./pages { reach }

pub const blocks_in_reach = reach / block_size

// Returns a block of a window, with zeros past the window's size.
pub inline fn block_of(words: [u32], size: Int, number: Int) -> [u32; block_size] {
  require words.size == reach, 0 <= size <= reach, 0 <= number < blocks_in_reach

  claim every k in 0..block_size {
    result[k] == if number * block_size + k < size { words[number * block_size + k] } else { 0 }
  }

  var block = [u32(0); block_size]
  for k in 0..block_size {
    word = words[number * block_size + k]
    block[k] = if i32(number * block_size + k) < i32(size) { word } else { 0 }
  }

  block
}

// Merges two blocks of short lanes. Going between words and bytes takes no instructions.
pub inline fn short_block_maximums(
  a: [u32; block_size],
  b: [u32; block_size],
) -> [u32; block_size] {
  claim every k in 0..block_size { has_maximums(:bits4, result[k], a[k], b[k]) }

  var bytes = [u8(0); 4 * block_size], words = [u32(0); block_size]
  for k in 0..4 * block_size {
    invariant every done in 0..k {
      bytes[done] == merged_byte(a[done / 4], b[done / 4], done % 4)
    }

    shift = 8 * (k % 4)
    bytes[k] = nibble_maximums(u8.wrap(a[k / 4] >> shift), u8.wrap(b[k / 4] >> shift))
  }

  for k in 0..block_size {
    words[k] = bytes.load_le32(4 * k)
    proof merged_bytes_make_a_word(a[k], b[k], words[k])
  }

  words
}

// Returns how many words two blocks start with that are equal.
pub inline fn words_in_common(a: [u32; block_size], b: [u32]) -> Int {
  require b.size == block_size

  claim 0 <= result <= block_size and every k in 0..result { a[k] == b[k] }

  var differing: u16 = 0
  for k in 0..block_size {
    invariant every done in 0..block_size {
      has_bit32(differing, done) == (done < k and a[done] != b[done])
    }

    differing |= if a[k] != b[k] { u16(1) << k } else { 0 }
  }

  differing.trailing_zeros()
}

spec fn merged_byte(a: u32, b: u32, number: Int) -> u8 {
  require 0 <= number < 4

  nibble_maximums(u8.wrap(a >> (8 * number)), u8.wrap(b >> (8 * number)))
}

proof fn merged_bytes_make_a_word(a: u32, b: u32, word: u32) {
  require every number in 0..4 { u8.wrap(word >> (8 * number)) == merged_byte(a, b, number) }

  claim has_maximums(:bits4, word, a, b)

  prove word == lane_maximums(a, b, Width.bits4.top_bits, 3) by bits

  merging_gives_maximums(a, b, :bits4)
}
