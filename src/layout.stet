// Says how each word of a clock is divided into lanes, and how far each lane has counted. Lanes are
// only added at the end, or in a word's spare room, so adding one never touches a stored clock.
import ./lanes { Counter, Lane, Shift, Width, lane_maximums }

// A task starts in a short lane, which is enough for most.
pub const short_width = Width.bits4

// The tables grow by this many words at a time. Words that aren't in use yet have short lanes.
const table_step = 64

// Words are merged and compared in blocks of this many. The tables always have at least a
// block to spare.
pub const block_size = 16

pub type Layout {
  // The words before this one have been dropped, and the tables start with it.
  pub readonly first: u32 = 0,

  // These have an item for each word. They repeat what its Width says, in a form that vectorizes.
  top_bits: List<u32> = [],
  top_shifts: List<Shift> = [],

  // The clock that has reached every event so far.
  latest: List<u32> = [],

  // No more events are counted in the words before this one, since some row has left them out.
  pub readonly first_open: u32 = 0,

  // From this word on, every lane is short.
  pub readonly first_all_short: u32 = 0,

  // The first tick of the next short lane. No later word is in use.
  next_short: Counter = Counter { bits: 1 },

  // For each width, the next lane of a word that isn't full yet.
  spare: [Lane?; 6] = [none; 6],
}
  claim every width: Width {
    if @spare[Int(width)] is some(lane) { lane.width == width }
  }

pub fn Layout.new() -> Layout {
  var layout = Layout {}
  layout.grow()
  layout
}

// Returns the index of the word after the last.
pub fn Layout.end(self) -> u32 { @next_short.word() + u32(@next_short.value() > 1) }

pub fn Layout.word_count(self) -> Size { @end() - @first }

// Returns a word's place in a table that starts at the layout's first word.
pub inline fn Layout.offset(self, word: u32) -> Int { Int(word) - Int(@first) }

// Drops the words before one that's still needed. If there's none, it drops all that are full.
pub fn Layout.drop_before(edit self, needed: u32?) {
  word = needed else @next_short.word()
  count = @offset(word)
  @top_bits.remove_range(0, count)
  @top_shifts.remove_range(0, count)
  @latest.remove_range(0, count)
  @first = word
  @close_before(word)
}

pub inline fn Layout.latest_word(self, word: u32) -> u32 { @latest[@offset(word)] }

pub inline fn Layout.latest_words(self, first: u32, count: Size) -> [u32] {
  @latest[@offset(first)..@offset(first) + count]
}

// Closes the lanes before a word, so that a clock that has all of their events always will.
pub inline fn Layout.close_before(edit self, word: u32) { @first_open = max(@first_open, word) }

// Returns the lane that holds a bit of a word.
pub inline fn Layout.lane_at(self, word: u32, bit: Shift) -> Lane {
  top_shift = @top_shifts[@offset(word)]
  Lane { word, shift: bit & ~top_shift, width: Width.all[top_shift.bit_width()] }
}

pub inline fn Layout.lane_of(self, counter: Counter) -> Lane {
  require counter.value() != 0

  @lane_at(counter.word(), u8(counter.value().trailing_zeros()))
}

// Returns the bits of a counter's lane and of those below it. Comparing just those bits of a word
// with the counter's value compares their ticks, since the value is zero in the lower lanes.
pub inline fn Layout.mask_through_lane(self, counter: Counter) -> u32 {
  value = counter.value()
  tops = @top_bits[@offset(counter.word())] & (value | (u32(0) -% value))
  tops ^ (tops -% 1)
}

// Returns the first tick of a new short lane if one is wanted, or else no_counter. That's hard to
// predict, so this doesn't branch on it.
pub inline fn Layout.take_short_lane(edit self, is_wanted: Bool) -> Counter {
  taken = Counter { bits: @next_short.bits & (u64(0) -% u64(is_wanted)) }

  // The tick moves up four bits, and from a word's last lane it carries into the word's index.
  step = u64(taken.value())
  @next_short.bits += 15 * step + (step >> 28)
  taken
}

pub fn Layout.add_short_lane(edit self) -> Lane {
  first = @take_short_lane(true)
  @grow_past(first.word())
  @lane_of(first)
}

// Returns an open lane that this layout has never returned before, in `lowest_word` or later.
pub fn Layout.add_lane(edit self, width: Width, lowest_word: u32 = 0) -> Lane {
  claim result.width == width

  spare = @spare[Int(width)]
  lane = if spare is some(next) and next.word >= max(lowest_word, @first_open) {
    next
  } else {
    @add_word(width)
  }

  end = lane.shift + width.bits
  @spare[Int(width)] = if end < 32 { Lane { ..lane, shift: u8(end) } } else { none }
  lane
}

fn Layout.add_word(edit self, width: Width) -> Lane {
  word = @end()
  @next_short = Counter.of(word + 1, 1)
  if width != short_width { @first_all_short = word + 1 }
  @grow_past(word)
  @top_bits[@offset(word)] = width.top_bits
  @top_shifts[@offset(word)] = u8(width.bits - 1)
  Lane { word, shift: 0, width }
}

inline fn Layout.grow_past(edit self, word: u32) {
  if @offset(word) + block_size >= @latest.size { @grow() }
}

fn Layout.grow(edit self) {
  @top_bits.grow_by(table_step, short_width.top_bits)
  @top_shifts.grow_by(table_step, u8(short_width.bits - 1))
  @latest.grow_by(table_step, 0)
}

// Counts more events in a lane, which has to have room for them.
pub inline fn Layout.count_events(edit self, events: Counter) {
  @grow_past(events.word())
  @latest[@offset(events.word())] += events.value()
}

// Returns a word of a clock, raised to a counter in that word.
pub inline fn Layout.raised(self, word: u32, counter: Counter) -> u32 {
  at = @offset(counter.word())
  lane_maximums(word, counter.value(), @top_bits[at], @top_shifts[at])
}

// Raises each counter of a clock's words to the other's, where that's larger. Both start at
// `first`.
pub fn Layout.merge(self, first: u32, edit words: [u32], other: [u32]) {
  require other.size <= words.size

  start = @offset(first)
  end = start + other.size
  merge_words(edit words[..other.size], other, @top_bits[start..end], @top_shifts[start..end])
}

// Returns the larger of two blocks' counters. Both start at `first`.
pub inline fn Layout.block_maximums(
  self,
  first: u32,
  a: [u32; block_size],
  b: [u32; block_size],
) -> [u32; block_size] {
  start = @offset(first)
  top_bits = @top_bits[start..start + block_size]
  top_shifts = @top_shifts[start..start + block_size]
  var block = [u32(0); block_size]
  for k in 0..block_size {
    block[k] = lane_maximums(a[k], b[k], top_bits[k], top_shifts[k])
  }

  block
}

simd fn merge_words(edit words: [u32], other: [u32], top_bits: [u32], top_shifts: [Shift]) {
  require other.size == words.size, top_bits.size == words.size, top_shifts.size == words.size

  for i in 0..words.size {
    words[i] = lane_maximums(words[i], other[i], top_bits[i], top_shifts[i])
  }
}
