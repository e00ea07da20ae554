// Counts the marks below any position of a bitmap, in constant time. The collector marks the ticks
// of held events, and these counts are the ticks' new numbers.

// totals has the number of marks in all the words before each one.
pub type Ranks { words: List<u64>, totals: List<Int> }

// Returns a bitmap with no marks, for the positions up to and including `last`.
pub fn blank_bitmap(last: Size) -> List<u64> { List.filled(last / 64 + 1, u64(0)) }

pub fn mark(edit bitmap: [u64], position: Size) {
  bitmap[position / 64] |= u64(1) << (position % 64)
}

pub fn Ranks.of(take bitmap: List<u64>) -> Ranks {
  var totals = List<Int>(), total = 0
  for word in bitmap {
    totals.push(total)
    total += word.count_ones()
  }

  Ranks { words: bitmap, totals }
}

// Returns the number of marks at lower positions.
pub fn Ranks.below(self, position: Size) -> Int {
  lower_bits = (u64(1) << (position % 64)) - 1
  @totals[position / 64] + (@words[position / 64] & lower_bits).count_ones()
}
