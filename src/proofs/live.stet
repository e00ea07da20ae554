// Lemmas about listing the live lanes.
part of live

spec fn LiveLanes.lists_below(self, layout: Layout, lanes: [Lane], end: Int) -> Bool {
  lanes.size == marks_below(@marks.words, end)
    and (every at, lane in lanes {
      @has_mark(lane) and layout.is_lane(lane) and @place_of(lane) == at
    })
    and every lane: Lane {
      if @has_mark(lane) and layout.is_lane(lane) and @position_of(lane) < end {
        lanes.get(@place_of(lane)) == lane
      }
    }
}

spec fn bits_from(word: u64, bit: Int) -> u64 {
  if 0 <= bit < 64 { word & (u64.max_value() <<% bit) } else { 0 }
}

proof fn lowest_bit_from(word: u64, from: Int) {
  require 0 <= from <= 64

  spec rest = bits_from(word, from)
  spec next = rest.trailing_zeros()
  claim from <= next <= 64 and every bit in 0..64 {
    if from <= bit < next { (word >> bit) & 1 == 0 }
  }

  claim if rest != 0 {
    next < 64 and (word >> next) & 1 == 1 and rest & (rest - 1) == bits_from(word, next + 1)
  } else {
    next == 64
  }
}

proof fn no_marks_between(bitmap: [u64], low: Int, high: Int) {
  require 0 <= low <= high, every position in low..high { not is_marked(bitmap, position) }

  claim marks_below(bitmap, high) == marks_below(bitmap, low)

  if low < high { no_marks_between(bitmap, low, high - 1) }
}

proof fn skip_to_next_mark(live: LiveLanes, layout: Layout, lanes: [Lane], at: Int, done: Int) {
  require 0 <= at < live.marks.words.size, 0 <= done <= 64
  require live.lists_below(layout, lanes, 64 * at + done)

  spec rest = bits_from(live.marks.words[at], done)
  spec next = 64 * at + rest.trailing_zeros()
  claim live.lists_below(layout, lanes, next)
  claim if rest != 0 {
    is_marked(live.marks.words, next)
      and rest & (rest - 1) == bits_from(live.marks.words[at], rest.trailing_zeros() + 1)
  }

  lowest_bit_from(live.marks.words[at], done)
  no_marks_between(live.marks.words, 64 * at + done, next)
}

// The list is in the layout's order.
pub proof fn places_keep_order(live: LiveLanes, a: Lane, b: Lane) {
  require live.has_mark(a), live.has_mark(b)

  claim (live.place_of(a) < live.place_of(b)) == a.precedes(b)
}
