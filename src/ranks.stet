// Counts the marks below any position of a bitmap, in constant time. The collector marks the ticks
// of held events, and these counts are the ticks' new numbers.

// totals has the number of marks in all the words before each one.
pub type Ranks { pub readonly words: List<u64>, totals: List<Int> }
  claim @totals.size == @words.size
  claim every at, total in @totals { total == marks_below(@words, 64 * at) }

// Returns a bitmap with no marks, for the positions up to and including `last`.
pub fn blank_bitmap(last: Size) -> List<u64> {
  claim last < 64 * result.size
    and every position in 0..64 * result.size { not is_marked(result, position) }

  List.filled(last / 64 + 1, u64(0))
}

pub fn mark(edit bitmap: [u64], position: Size) {
  claim every other in 0..64 * bitmap.size {
    is_marked(bitmap, other) == (other == position or is_marked(old bitmap, other))
  }

  bitmap[position / 64] |= u64(1) << (position % 64)
}

pub fn Ranks.of(take bitmap: List<u64>) -> Ranks {
  claim result.words == bitmap

  var totals = List<Int>(), total = 0
  for at, word in bitmap {
    // The running total is the rank at the start of this word.
    invariant totals.size == at and total == marks_below(bitmap, 64 * at)

    proof counts_within_word(bitmap, at, 64)
    totals.push(total)
    total += word.count_ones()
  }

  Ranks { words: bitmap, totals }
}

pub fn Ranks.below(self, position: Size) -> Int {
  require position < 64 * @words.size

  claim result == marks_below(@words, position)

  proof counts_within_word(@words, position / 64, position % 64)
  lower_bits = (u64(1) << (position % 64)) - 1
  @totals[position / 64] + (@words[position / 64] & lower_bits).count_ones()
}

pub fn is_marked(bitmap: [u64], position: Int) -> Bool {
  0 <= position < 64 * bitmap.size and (bitmap[position / 64] >> (position % 64)) & 1 == 1
}

pub spec fn marks_below(bitmap: [u64], position: Int) -> Int {
  if position <= 0 { return 0 }
  marks_below(bitmap, position - 1) + Int(is_marked(bitmap, position - 1))
}

// This is the idea behind renumbering, which proofs/order.stet proves of the real plan. A held tick
// is marked at the position just below it, and a counter has reached that tick exactly when the
// counter's rank has reached the tick's.
pub proof fn ranks_keep_order(ranks: Ranks, held: Size, counter: Size) {
  require held < 64 * ranks.words.size, counter < 64 * ranks.words.size
  require is_marked(ranks.words, held - 1)

  claim (counter >= held) == (ranks.below(counter) >= ranks.below(held))

  if counter >= held {
    // Ranks never fall, so a counter that had reached the tick still has.
    counts_rise(ranks.words, held, counter)
  } else {
    // One that fell short still does, since the tick's own mark is between them.
    counts_rise(ranks.words, counter, held - 1)
  }
}

pub proof fn counts_rise(bitmap: [u64], low: Int, high: Int) {
  require 0 <= low <= high

  claim marks_below(bitmap, low) <= marks_below(bitmap, high)

  if low < high { counts_rise(bitmap, low, high - 1) }
}

spec fn ones_below(word: u64, bit: Int) -> Int {
  if 0 <= bit < 64 { (word & ((u64(1) << bit) - 1)).count_ones() } else { word.count_ones() }
}

proof fn counts_within_word(bitmap: [u64], at: Int, bit: Int) {
  require 0 <= at < bitmap.size, 0 <= bit <= 64

  claim marks_below(bitmap, 64 * at + bit)
    == marks_below(bitmap, 64 * at) + ones_below(bitmap[at], bit)

  if bit > 0 {
    counts_within_word(bitmap, at, bit - 1)
    one_more_bit(bitmap[at], bit)
  }
}

proof fn one_more_bit(word: u64, bit: Int) {
  require 1 <= bit <= 64

  claim ones_below(word, bit) == ones_below(word, bit - 1) + Int((word >> (bit - 1)) & 1 == 1)
}
