// Packs a clock's counters into 32-bit words. Each counter has a lane, which is a run of bits in
// one word. All the lanes of a word are equally wide, so two clocks merge a word at a time.
part proofs/lanes

// top_bits has the highest bit of each lane in a word, and largest is the most that a lane holds.
pub table Width | bits: Int | top_bits: u32 | largest: u32 {
  bits1         | 1         | 0xffff_ffff   | 0x1
  bits2         | 2         | 0xaaaa_aaaa   | 0x3
  bits4         | 4         | 0x8888_8888   | 0xf
  bits8         | 8         | 0x8080_8080   | 0xff
  bits16        | 16        | 0x8000_8000   | 0xffff
  bits32        | 32        | 0x8000_0000   | 0xffff_ffff
}

pub type Shift = u8 where it < 32

// Returns the narrowest width that holds a counter.
pub fn Width.holding(counter: u32) -> Width {
  claim counter <= result.largest
  claim every width: Width {
    if counter <= width.largest { result.bits <= width.bits }
  }

  match counter {
    0..=0x1 => :bits1
    0x2..=0x3 => :bits2
    0x4..=0xf => :bits4
    0x10..=0xff => :bits8
    0x100..=0xffff => :bits16
    else => :bits32
  }
}

pub data Lane { word: u32, shift: Shift, width: Width }

// Returns the lane's bits within its word.
pub inline fn Lane.mask(self) -> u32 { @width.largest <<% @shift }

pub spec fn Lane.is_aligned(self) -> Bool { @shift % @width.bits == 0 }

pub spec fn Lane.precedes(self, other: Lane) -> Bool {
  @word < other.word or @word == other.word and @shift < other.shift
}

pub spec fn Lane.overlaps(self, other: Lane) -> Bool {
  @word == other.word and @mask() & other.mask() != 0
}

// Whether a counter is in this lane. Its lowest bit decides.
pub spec fn Lane.has(self, counter: Counter) -> Bool {
  counter.word() == @word
    and counter.value() != 0
    and @shift <= counter.value().trailing_zeros() < @shift + @width.bits
}

// Returns the tick that a counter has in this lane, as a clock of one word.
pub spec fn Lane.tick_from(self, counter: Counter) -> u32 {
  if counter.word() == @word { @tick_in(counter.value()) } else { 0 }
}

// Whether a counter is in this lane, at a tick or after it.
pub spec fn Lane.is_reached_by(self, counter: Counter, tick: Int) -> Bool {
  @has(counter) and @tick_in(counter.value()) >= tick
}

// Returns the lane's counter, given its word.
pub inline fn Lane.tick_in(self, word: u32) -> u32 { (word >> @shift) & @width.largest }

pub inline fn Lane.counter(self, tick: u32) -> Counter {
  require tick <= @width.largest

  Counter.of(@word, tick <<% @shift)
}

// Says that the first few events of one lane have happened. It's like a clock of a single word,
// which is zero in the other lanes. The high half is the word's index and the low half is its
// value, so a lane's counters are ordered as numbers, and no other lane's come between them.
pub data Counter { bits: u64 }

// Says nothing, since every clock has reached it.
pub const no_counter = Counter { bits: 0 }

pub inline fn Counter.of(word: u32, value: u32) -> Counter {
  Counter { bits: (u64(word) << 32) | u64(value) }
}

pub inline fn Counter.word(self) -> u32 { u32(@bits >> 32) }

pub inline fn Counter.value(self) -> u32 { u32.wrap(@bits) }

// Returns the index of the word after the counter's, or 0 for no_counter.
pub inline fn Counter.end(self) -> u32 { u32((@bits + 0xffff_ffff) >> 32) }

// Whether a word has the larger of a's and b's ticks in each lane of a width.
pub spec fn has_maximums(width: Width, merged: u32, a: u32, b: u32) -> Bool {
  every lane: Lane {
    if lane.width == width and lane.is_aligned() {
      lane.tick_in(merged) == max(lane.tick_in(a), lane.tick_in(b))
    }
  }
}

// Whether a word has the smaller of a's and b's ticks in each lane of a width.
pub spec fn has_minimums(width: Width, lowered: u32, a: u32, b: u32) -> Bool {
  every lane: Lane {
    if lane.width == width and lane.is_aligned() {
      lane.tick_in(lowered) == min(lane.tick_in(a), lane.tick_in(b))
    }
  }
}

// Returns the larger of a's and b's counters in each lane.
pub inline fn lane_maximums(a: u32, b: u32, top_bits: u32, top_shift: Shift) -> u32 {
  // With a's top bits set and b's cleared, no lane borrows from the next. A top bit survives if
  // the rest of a's lane is at least the rest of b's.
  rest_wins = (a | top_bits) -% (b & ~top_bits)
  wins = ((a & ~b) | (~(a ^ b) & rest_wins)) & top_bits

  // Spread each top bit over its lane.
  from_a = wins | (wins -% (wins >> top_shift))
  (a & from_a) | (b & ~from_a)
}

// Returns the smaller of a's and b's counters in each lane, which is whichever isn't the larger.
pub inline fn lane_minimums(a: u32, b: u32, top_bits: u32, top_shift: Shift) -> u32 {
  a ^ b ^ lane_maximums(a, b, top_bits, top_shift)
}

// Like lane_maximums, for a byte of 4-bit lanes. Processors have a vector instruction for max on
// bytes.
pub inline fn nibble_maximums(a: u8, b: u8) -> u8 {
  claim result >> 4 == max(a >> 4, b >> 4) and result & 0xf == max(a & 0xf, b & 0xf)

  (max(a, b) & 0xf0) | max(a & 0xf, b & 0xf)
}

// Returns a word of 4-bit lanes, raised to the value of a counter.
pub inline fn nibble_raised(word: u32, value: u32) -> u32 {
  claim every shift in [0, 4, 8, 12, 16, 20, 24, 28] {
    if value & ~(u32(0xf) << shift) == 0 {
      result == lane_maximums(word, value, Width.bits4.top_bits, 3)
    }
  }

  mask = u32(0xf) << (value.trailing_zeros() & 28)
  (word & ~mask) | max(word & mask, value)
}

pub proof fn every_lane_gets_its_maximum(a: u32, b: u32, width: Width, shift: Shift) {
  require shift % width.bits == 0

  spec merged = lane_maximums(a, b, width.top_bits, u8(width.bits - 1))
  claim (merged >> shift) & width.largest
    == max((a >> shift) & width.largest, (b >> shift) & width.largest)
}
