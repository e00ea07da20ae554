// Lemmas about a lane's bits.
part of lanes

pub proof fn merging_gives_maximums(a: u32, b: u32, width: Width) {
  claim has_maximums(width, lane_maximums(a, b, width.top_bits, u8(width.bits - 1)), a, b)

  prove every lane: Lane {
    if lane.width == width and lane.is_aligned() {
      lane.tick_in(lane_maximums(a, b, width.top_bits, u8(width.bits - 1)))
        == max(lane.tick_in(a), lane.tick_in(b))
    }
  } by {
    every_lane_gets_its_maximum(a, b, width, lane.shift)
  }
}

pub proof fn lowering_gives_minimums(a: u32, b: u32, width: Width) {
  spec lowered = lane_minimums(a, b, width.top_bits, u8(width.bits - 1))
  claim has_minimums(width, lowered, a, b)

  prove every lane: Lane {
    if lane.width == width and lane.is_aligned() {
      lane.tick_in(lowered) == min(lane.tick_in(a), lane.tick_in(b))
    }
  } by {
    every_lane_gets_its_maximum(a, b, width, lane.shift)
    other_tick_is_left(lane, a, b, lane_maximums(a, b, width.top_bits, u8(width.bits - 1)))
  }
}

proof fn other_tick_is_left(lane: Lane, a: u32, b: u32, chosen: u32) {
  claim if lane.tick_in(chosen) == lane.tick_in(a) {
    lane.tick_in(a ^ b ^ chosen) == lane.tick_in(b)
  }

  claim if lane.tick_in(chosen) == lane.tick_in(b) {
    lane.tick_in(a ^ b ^ chosen) == lane.tick_in(a)
  }
}

pub proof fn full_word_has_every_tick(lane: Lane) {
  require lane.is_aligned()

  claim lane.tick_in(u32.max_value()) == lane.width.largest
}

pub proof fn masks_are_apart(width: Width, a: Shift, b: Shift) {
  require a % width.bits == 0, b % width.bits == 0

  claim ((width.largest <<% a) & (width.largest <<% b) != 0) == (a == b)
}

pub proof fn setting_a_lane(word: u32, lane: Lane, tick: u32, other: Lane) {
  require lane.is_aligned(),
    other.is_aligned(),
    other.width == lane.width,
    tick <= lane.width.largest

  claim other.tick_in((word & ~lane.mask()) | lane.counter(tick).value())
    == if other.shift == lane.shift { tick } else { other.tick_in(word) }

  spec changed = (word & ~lane.mask()) | lane.counter(tick).value()
  counter_fits_lane(lane, tick)
  masks_are_apart(lane.width, lane.shift, other.shift)
  if other.shift == lane.shift {
    // This lane has just the new tick's bits.
    tick_is_under_mask(lane, changed, lane.counter(tick).value())
  } else {
    // The other lane's bits are untouched. Without this step, the proof takes a long search.
    tick_is_under_mask(other, changed, word)
  }
}

pub proof fn tick_is_under_mask(lane: Lane, a: u32, b: u32) {
  claim (lane.tick_in(a) == lane.tick_in(b)) == (a & lane.mask() == b & lane.mask())
}

pub proof fn counter_fits_lane(lane: Lane, tick: u32) {
  require lane.is_aligned(), tick <= lane.width.largest

  spec counter = lane.counter(tick)
  claim counter.word() == lane.word and counter.value() & ~lane.mask() == 0
  claim lane.tick_in(counter.value()) == tick and lane.has(counter) == (tick > 0)
}

pub proof fn counter_has_a_tick(lane: Lane, counter: Counter) {
  require lane.has(counter)

  claim lane.tick_in(counter.value()) >= 1
}

// Comparing the bits of a lane and those below it compares its ticks.
pub proof fn low_bits_compare_ticks(lane: Lane, tick: u32, word: u32) {
  require lane.is_aligned(), 1 <= tick <= lane.width.largest

  spec value = tick <<% lane.shift
  spec tops = lane.width.top_bits & (value | (u32(0) -% value))
  spec mask = tops ^ (tops -% 1)
  claim mask == lane.mask() | (lane.mask() -% 1) and value <= mask
  claim (word & mask >= value) == (lane.tick_in(word) >= tick)
}

// Among counters that are each in one lane, a lane's are a range of numbers.
pub proof fn range_compares_ticks(lane: Lane, tick: u32, its_lane: Lane, value: u32) {
  require lane.is_aligned(), 1 <= tick <= lane.width.largest
  require its_lane.is_aligned(), its_lane.width == lane.width, value & ~its_lane.mask() == 0

  claim (tick <<% lane.shift <= value <= lane.mask() | (lane.mask() -% 1))
    == (its_lane.shift == lane.shift and lane.tick_in(value) >= tick)

  spec through = lane.mask() | (lane.mask() -% 1)
  low_bits_compare_ticks(lane, tick, value)
  masks_are_apart(lane.width, lane.shift, its_lane.shift)
  tick_is_under_mask(lane, value, 0)
  low_mask_is_a_limit(lane, value)
  bits_stay_in_mask(value, its_lane.mask(), lane.mask())
}

proof fn low_mask_is_a_limit(lane: Lane, value: u32) {
  require lane.is_aligned()

  spec through = lane.mask() | (lane.mask() -% 1)
  claim (value <= through) == (value & through == value)
  claim value & ~lane.mask() != 0 or value <= through
}

pub proof fn bits_stay_in_mask(value: u32, mask: u32, other: u32) {
  claim if value & ~mask == 0 and mask & other == 0 { value & other == 0 }
}

// A change to one lane's tick that stays in range, up or down, doesn't carry into the others.
pub proof fn adding_to_a_lane(word: u32, lane: Lane, less: u32, more: u32) {
  require lane.is_aligned(), 0 <= lane.tick_in(word) - less + more <= lane.width.largest

  spec tick = u32(lane.tick_in(word) - less + more)
  spec changed = word +% ((more -% less) <<% lane.shift)
  claim every other: Lane {
    if other.width == lane.width and other.is_aligned() {
      other.tick_in(changed) == if other.shift == lane.shift { tick } else { other.tick_in(word) }
    }
  }

  adding_a_difference(word, lane, tick)
  prove every other: Lane {
    if other.width == lane.width and other.is_aligned() {
      other.tick_in((word & ~lane.mask()) | lane.counter(tick).value())
        == if other.shift == lane.shift { tick } else { other.tick_in(word) }
    }
  } by {
    setting_a_lane(word, lane, tick, other)
  }
}

proof fn adding_a_difference(word: u32, lane: Lane, tick: u32) {
  require lane.is_aligned(), tick <= lane.width.largest

  claim word +% ((tick -% lane.tick_in(word)) <<% lane.shift)
    == (word & ~lane.mask()) | (tick <<% lane.shift)
}
