// Packs a clock's counters into 64-bit words. Each counter has a lane, which is a run of bits in
// one word. All the lanes of a word are equally wide, so two clocks merge a word at a time.
//
// A row is the words of one clock. It may stop short of the layout, and the counters past its end
// are zero. So adding a lane never touches the rows that already exist.

// top_bits has the highest bit of each lane in a word, and largest is the most that a lane holds.
pub table Width | bits: Int | top_bits: u64         | largest: u64 {
  bits1         | 1         | 0xffff_ffff_ffff_ffff | 0x1
  bits2         | 2         | 0xaaaa_aaaa_aaaa_aaaa | 0x3
  bits4         | 4         | 0x8888_8888_8888_8888 | 0xf
  bits8         | 8         | 0x8080_8080_8080_8080 | 0xff
  bits16        | 16        | 0x8000_8000_8000_8000 | 0xffff
  bits32        | 32        | 0x8000_0000_8000_0000 | 0xffff_ffff
  bits64        | 64        | 0x8000_0000_0000_0000 | 0xffff_ffff_ffff_ffff
}

pub type Shift = u8 where it < 64

// Returns the narrowest width that holds a counter.
pub fn Width.holding(counter: u64) -> Width {
  claim counter <= result.largest
  claim every width: Width {
    if counter <= width.largest { result.bits <= width.bits }
  }

  match counter {
    0..=0x1 => :bits1
    0x2..=0x3 => :bits2
    0x4..=0xf => :bits4
    0x10..=0xff => :bits8
    0x100..=0xffff => :bits16
    0x1_0000..=0xffff_ffff => :bits32
    else => :bits64
  }
}

pub data Lane { word: u32, shift: Shift, width: Width }

// Returns the lane's bits within its word.
pub fn Lane.mask(self) -> u64 { @width.largest <<% @shift }

pub fn Lane.get(self, row: [u64]) -> u64 {
  if @word < row.size { (row[@word] >> @shift) & @width.largest } else { 0 }
}

pub fn Lane.set(self, edit row: [u64], counter: u64) {
  require @word < row.size, counter <= @width.largest

  row[@word] = (row[@word] & ~@mask()) | (counter <<% @shift)
}

// Says how each word of a row is divided into lanes.
pub type Layout {
  // These have an item for each word. They repeat what its Width says, in a form that vectorizes.
  top_bits: List<u64> = [],
  top_shifts: List<Shift> = [],

  // For each width, the next lane of a word that isn't full yet.
  spare: [Lane?; 7] = [none; 7],
}
  claim every width: Width {
    if @spare[Int(width)] is some(lane) { lane.width == width }
  }

pub fn Layout.new() -> Layout { Layout {} }

pub fn Layout.word_count(self) -> Size { @top_bits.size }

pub fn Layout.width_of(self, word: Size) -> Width { Width.all[Int(@top_shifts[word]).bit_width()] }

// Returns a lane that this layout has never returned before, so it's zero in every row.
pub fn Layout.add_lane(edit self, width: Width) -> Lane {
  claim result.width == width

  lane = @spare[Int(width)] else @add_word(width)
  end = lane.shift + width.bits
  @spare[Int(width)] = if end < 64 { Lane { ..lane, shift: u8(end) } } else { none }
  lane
}

fn Layout.add_word(edit self, width: Width) -> Lane {
  word = u32(@word_count())
  @top_bits.push(width.top_bits)
  @top_shifts.push(u8(width.bits - 1))
  Lane { word, shift: 0, width }
}

// Raises each counter of a row to the other row's, where that's larger.
pub fn Layout.merge(self, edit row: [u64], other: [u64]) {
  require other.size <= row.size, other.size <= @word_count()

  size = other.size
  merge_words(edit row[..size], other, @top_bits[..size], @top_shifts[..size])
}

simd fn merge_words(edit row: [u64], other: [u64], top_bits: [u64], top_shifts: [Shift]) {
  require other.size == row.size, top_bits.size == row.size, top_shifts.size == row.size

  for i in 0..row.size {
    row[i] = lane_maximums(row[i], other[i], top_bits[i], top_shifts[i])
  }
}

// Returns the larger of a's and b's counters in each lane.
inline fn lane_maximums(a: u64, b: u64, top_bits: u64, top_shift: Shift) -> u64 {
  // With a's top bits set and b's cleared, no lane borrows from the next. A top bit survives if
  // the rest of a's lane is at least the rest of b's.
  rest_wins = (a | top_bits) -% (b & ~top_bits)
  wins = ((a & ~b) | (~(a ^ b) & rest_wins)) & top_bits

  // Spread each top bit over its lane.
  from_a = wins | (wins -% (wins >> top_shift))
  (a & from_a) | (b & ~from_a)
}

pub proof fn every_lane_gets_its_maximum(a: u64, b: u64, width: Width, shift: Shift) {
  require shift % width.bits == 0

  spec merged = lane_maximums(a, b, width.top_bits, u8(width.bits - 1))
  claim (merged >> shift) & width.largest
    == max((a >> shift) & width.largest, (b >> shift) & width.largest)
}
