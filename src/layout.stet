// Says how each word of a clock is divided into lanes, and how far each lane has counted. Lanes are
// only added at the end, or in a word's spare room, so adding one never touches a stored clock.
import ./lanes {
  Counter, Lane, Shift, Width, has_maximums, has_minimums, lowering_gives_minimums, lane_maximums,
  lane_minimums, merging_gives_maximums, no_counter, masks_are_apart, setting_a_lane,
}

// A task starts in a short lane, which is enough for most.
pub const short_width = Width.bits4

// The tables grow by this many words at a time. Words that aren't in use yet have short lanes.
const table_step = 64

// Words are merged and compared in blocks of this many. The tables always have at least a
// block to spare.
pub const block_size = 16

pub type Layout {
  // The words before this one have been dropped, and the tables start with it.
  pub readonly first: u32 = 0,

  // These have an item for each word. They repeat what its Width says, in a form that vectorizes.
  top_bits: List<u32> = [],
  top_shifts: List<Shift> = [],

  // The clock that has reached every event so far.
  latest: List<u32> = [],

  // No more events are counted in the words before this one, since some row has left them out.
  pub readonly first_open: u32 = 0,

  // From this word on, every lane is short.
  pub readonly first_all_short: u32 = 0,

  // The first tick of the next short lane. No later word is in use.
  next_short: Counter = Counter { bits: 1 },

  // For each width, the next lane of a word that isn't full yet.
  spare: [Lane?; 6] = [none; 6],
}
  claim @top_bits.size == @latest.size and @top_shifts.size == @latest.size
  claim every at, top_shift in @top_shifts {
    width = width_with(top_shift)
    top_shift == width.bits - 1
      and @top_bits[at] == width.top_bits
      and (@first + at < @first_all_short or width == short_width)
  }
  claim @first <= @first_open <= @next_short.word() and @first_all_short <= @next_short.word()
  claim @next_short.value() & 0x1111_1111 != 0
    and @next_short.value() & (@next_short.value() - 1) == 0
  claim every width: Width {
    if @spare[Int(width)] is some(lane) {
      lane.width == width
        and lane.is_aligned()
        and lane.word < @next_short.word()
        and (lane.word < @first or @width_of(lane.word) == width)
    }
  }

  // A lane stays in use, just as it is, until its word is dropped.
  claim every pub method {
    every lane: Lane {
      if (old self).is_in_use(lane) and lane.word >= @first { @is_in_use(lane) }
    }
  }

  // A closed word stays closed, and no event is counted in it.
  claim every pub method {
    @first_open >= old @first_open
      and every word in @first..old @first_open { @latest_of(word) == (old self).latest_of(word) }
  }

spec fn width_with(top_shift: Shift) -> Width {
  match top_shift {
    0 => :bits1
    1 => :bits2
    3 => :bits4
    7 => :bits8
    15 => :bits16
    else => :bits32
  }
}

pub spec fn Layout.width_of(self, word: Int) -> Width {
  if @top_shifts.get(word - @first) is some(top_shift) {
    width_with(top_shift)
  } else {
    short_width
  }
}

pub spec fn Layout.latest_of(self, word: Int) -> u32 { @latest.get(word - @first) else 0 }

// Returns how many events a lane has counted.
pub spec fn Layout.last_tick(self, lane: Lane) -> u32 { lane.tick_in(@latest_of(lane.word)) }

// Whether a lane is one of those that the layout's words are divided into.
pub spec fn Layout.is_lane(self, lane: Lane) -> Bool {
  lane.word >= @first and lane.width == @width_of(lane.word) and lane.is_aligned()
}

// Returns the one lane that has a counter.
pub spec fn Layout.lane_for(self, counter: Counter) -> Lane {
  claim if counter.word() >= @first and counter.value() != 0 {
    every lane: Lane { (lane == result) == (@is_lane(lane) and lane.has(counter)) }
  }

  width = @width_of(counter.word())
  bit = counter.value().trailing_zeros() % 32
  Lane { word: counter.word(), shift: u8(bit - bit % width.bits), width }
}

// Returns a counter's tick in its lane.
pub spec fn Layout.tick_of(self, counter: Counter) -> u32 {
  @lane_for(counter).tick_in(counter.value())
}

// Whether a counter names an event that has been recorded, in a word that hasn't been dropped.
pub spec fn Layout.has_counted(self, counter: Counter) -> Bool {
  counter.word() >= @first
    and counter.value() != 0
    and @tick_of(counter) <= @last_tick(@lane_for(counter))
}

// Whether a counter names such an event, or says nothing.
pub spec fn Layout.is_recorded(self, counter: Counter) -> Bool {
  counter.word() < @first or counter.value() == 0 or @has_counted(counter)
}

// Whether a lane has been given out, or passed over.
pub spec fn Layout.is_in_use(self, lane: Lane) -> Bool {
  is_spare =
    @spare[Int(lane.width)] is some(next) and next.word == lane.word and next.shift <= lane.shift
  is_reached = lane.word < @next_short.word()
    or lane.word == @next_short.word() and lane.shift < @next_short.value().trailing_zeros()
  @is_lane(lane) and is_reached and not is_spare
}

// Whether a counter says nothing, or is a tick of one lane that's in use.
pub spec fn Layout.is_whole(self, counter: Counter) -> Bool {
  lane = @lane_for(counter)
  counter == no_counter
    or counter.value() != 0
      and @is_in_use(lane)
      and counter == Counter.of(lane.word, @tick_of(counter) <<% lane.shift)
}

// Whether a counter has no bits outside one lane. That doesn't matter once its word is dropped.
pub spec fn Layout.is_in_one_lane(self, counter: Counter) -> Bool {
  counter.word() < @first or counter.value() & ~@lane_for(counter).mask() == 0
}

// Whether a lane is in use now, and wasn't in an earlier layout.
pub spec fn Layout.has_added(self, earlier: Layout, lane: Lane) -> Bool {
  @is_in_use(lane) and not earlier.is_in_use(lane) and lane.word >= @first_open
}

// Whether nothing has changed since an earlier layout, except that more of it may be closed.
pub spec fn Layout.has_only_closed(self, earlier: Layout) -> Bool {
  @first == earlier.first
    and @first_open >= earlier.first_open
    and @first_all_short == earlier.first_all_short
    and @top_bits == earlier.top_bits
    and @top_shifts == earlier.top_shifts
    and @latest == earlier.latest
    and @next_short == earlier.next_short
    and @spare == earlier.spare
}

pub proof fn lanes_never_overlap(layout: Layout, a: Lane, b: Lane) {
  require layout.is_lane(a), layout.is_lane(b)

  claim a.overlaps(b) == (a == b)

  if a.word == b.word { masks_are_apart(a.width, a.shift, b.shift) }
}

pub fn Layout.new() -> Layout {
  claim every word: u32 { result.latest_of(word) == 0 }
  claim result.first == 0 and every lane: Lane { not result.is_in_use(lane) }

  var layout = Layout {}
  layout.grow()
  layout
}

// Returns the index of the word after the last.
pub fn Layout.end(self) -> u32 { @next_short.word() + u32(@next_short.value() > 1) }

pub fn Layout.word_count(self) -> Size { @end() - @first }

// Returns a word's place in a table that starts at the layout's first word.
pub inline fn Layout.offset(self, word: u32) -> Int { Int(word) - Int(@first) }

// Drops the words before the oldest that's live. If there's none, it drops all that are full.
pub fn Layout.drop_before(edit self, oldest_live: u32?) {
  claim if oldest_live is some(word) { @first == word }
  claim @first >= old @first
  claim every word: u32 {
    if word >= @first {
      @width_of(word) == (old self).width_of(word)
        and @latest_of(word) == (old self).latest_of(word)
    }
  }

  word = oldest_live else @next_short.word()
  @close_before(word)
  count = @offset(word)
  @top_bits.remove_range(0, count)
  @top_shifts.remove_range(0, count)
  @latest.remove_range(0, count)
  @first = word
}

pub inline fn Layout.latest_word(self, word: u32) -> u32 { @latest[@offset(word)] }

pub inline fn Layout.latest_words(self, first: u32, count: Size) -> [u32] {
  @latest[@offset(first)..@offset(first) + count]
}

// Closes the lanes before a word, so that a clock that has all of their events always will.
pub inline fn Layout.close_before(edit self, word: u32) {
  require word <= @next_short.word()

  @first_open = max(@first_open, word)
}

// Returns the lane that holds a bit of a word.
pub inline fn Layout.lane_at(self, word: u32, bit: Shift) -> Lane {
  claim @is_lane(result)
    and result.word == word
    and result.shift <= bit < result.shift + result.width.bits

  top_shift = @top_shifts[@offset(word)]
  Lane { word, shift: bit & ~top_shift, width: Width.all[top_shift.bit_width()] }
}

pub inline fn Layout.lane_of(self, counter: Counter) -> Lane {
  require counter.value() != 0

  claim every lane: Lane { (lane == result) == (@is_lane(lane) and lane.has(counter)) }

  @lane_at(counter.word(), u8(counter.value().trailing_zeros()))
}

// Returns the bits of a counter's lane and of those below it. Comparing just those bits of a word
// with the counter's value compares their ticks, since the value is zero in the lower lanes.
pub inline fn Layout.mask_through_lane(self, counter: Counter) -> u32 {
  spec own_tops =
    @width_of(counter.word()).top_bits & (counter.value() | (u32(0) -% counter.value()))
  claim result == own_tops ^ (own_tops -% 1)

  value = counter.value()
  tops = @top_bits[@offset(counter.word())] & (value | (u32(0) -% value))
  tops ^ (tops -% 1)
}

// Returns the first tick of a new short lane if one is wanted, or else no_counter. That's hard to
// predict, so this doesn't branch on it.
pub inline fn Layout.take_short_lane(edit self, is_wanted: Bool) -> Counter {
  spec lane = Lane {
    word: result.word(),
    shift: u8(result.value().trailing_zeros() % 32),
    width: short_width,
  }

  claim if is_wanted {
    result == lane.counter(1) and @has_added(old self, lane)
  } else {
    result == no_counter and self == old self
  }

  proof next_short_lane(@next_short)
  taken = Counter { bits: @next_short.bits & (u64(0) -% u64(is_wanted)) }

  // The tick moves up four bits, and from a word's last lane it carries into the word's index.
  step = u64(taken.value())
  @next_short.bits += 15 * step + (step >> 28)
  taken
}

proof fn next_short_lane(first: Counter) {
  require first.value() & 0x1111_1111 != 0 and first.value() & (first.value() - 1) == 0

  spec shift = first.value().trailing_zeros()
  spec next = first.bits + 15 * u64(first.value()) + (u64(first.value()) >> 28)
  claim shift < 32 and shift % 4 == 0 and first == Counter.of(first.word(), u32(1) <<% shift)
  claim first.bits & 0xffff_ffff_ffff_ffff == first.bits
  claim if next < 1 << 64 {
    Counter { bits: next }
      == if shift == 28 {
        Counter.of(first.word() + 1, 1)
      } else {
        Counter.of(first.word(), u32(1) <<% (shift + 4))
      }
  }
}

pub fn Layout.add_short_lane(edit self) -> Lane {
  claim result.width == short_width and @has_added(old self, result)

  first = @take_short_lane(true)
  @grow_past(first.word())
  @lane_of(first)
}

// Returns an open lane that this layout has never returned before, in `lowest_word` or later.
pub fn Layout.add_lane(edit self, width: Width, lowest_word: u32 = 0) -> Lane {
  claim result.width == width and @has_added(old self, result) and @first == old @first
  claim every word: u32 { @latest_of(word) == (old self).latest_of(word) }
  claim every lane: Lane {
    if (old self).is_in_use(lane) and lane.word <= lowest_word { lane.precedes(result) }
  }

  spare = @spare[Int(width)]
  lane = if spare is some(next) and next.word >= max(lowest_word, @first_open) {
    next
  } else {
    @add_word(width)
  }

  end = lane.shift + width.bits
  @spare[Int(width)] = if end < 32 { Lane { ..lane, shift: u8(end) } } else { none }
  lane
}

fn Layout.add_word(edit self, width: Width) -> Lane {
  word = @end()
  @next_short = Counter.of(word + 1, 1)
  if width != short_width { @first_all_short = word + 1 }
  @grow_past(word)
  at = @offset(word)
  @top_bits[at] = width.top_bits
  @top_shifts[at] = u8(width.bits - 1)
  Lane { word, shift: 0, width }
}

inline fn Layout.grow_past(edit self, word: u32) {
  if @offset(word) + block_size >= @latest.size { @grow() }
}

fn Layout.grow(edit self) {
  @top_bits.grow_by(table_step, short_width.top_bits)
  @top_shifts.grow_by(table_step, u8(short_width.bits - 1))
  @latest.grow_by(table_step, 0)
}

// Counts more events in a lane, which has to have room for them.
pub inline fn Layout.count_events(edit self, events: Counter) {
  proved require events.word() >= @first_open

  @grow_past(events.word())
  @latest[@offset(events.word())] += events.value()
}

// Says how many events an open lane has counted.
pub fn Layout.set_last_tick(edit self, lane: Lane, tick: u32) {
  proved require lane.word >= @first_open and @is_lane(lane)

  claim @last_tick(lane) == tick
  claim every word: u32 {
    @width_of(word) == (old self).width_of(word)
      and (word == lane.word or @latest_of(word) == (old self).latest_of(word))
  }

  claim every other: Lane {
    if other != lane and @is_lane(other) { @last_tick(other) == (old self).last_tick(other) }
  }

  prove every other: Lane {
    if other.word == lane.word and @is_lane(other) and tick <= lane.width.largest {
      other.tick_in((@latest_of(lane.word) & ~lane.mask()) | lane.counter(tick).value())
        == if other == lane { tick } else { @last_tick(other) }
    }
  } by {
    setting_a_lane(@latest_of(lane.word), lane, tick, other)
  }

  edit word = @latest[@offset(lane.word)]
  word = (word & ~lane.mask()) | lane.counter(tick).value()
}

// Returns a word of a clock, raised to a counter in that word.
pub inline fn Layout.raised(self, word: u32, counter: Counter) -> u32 {
  claim has_maximums(@width_of(counter.word()), result, word, counter.value())

  proof merging_gives_maximums(word, counter.value(), @width_of(counter.word()))
  at = @offset(counter.word())
  lane_maximums(word, counter.value(), @top_bits[at], @top_shifts[at])
}

// Raises each counter of a clock's words to the other's, where that's larger. Both start at
// `first`.
pub fn Layout.merge(self, first: u32, edit words: [u32], other: [u32]) {
  require other.size <= words.size

  claim every at, word in words {
    if at < other.size {
      has_maximums(@width_of(first + at), word, (old words)[at], other[at])
    } else {
      word == (old words)[at]
    }
  }

  prove every at, word in other {
    width = @width_of(first + at)
    has_maximums(
      width,
      lane_maximums(words[at], word, width.top_bits, u8(width.bits - 1)),
      words[at],
      word,
    )
  } by {
    merging_gives_maximums(words[at], word, @width_of(first + at))
  }

  start = @offset(first)
  end = start + other.size
  raise_words(edit words[..other.size], other, @top_bits[start..end], @top_shifts[start..end])
}

// Returns the larger of two blocks' counters. Both start at `first`.
pub inline fn Layout.block_maximums(
  self,
  first: u32,
  a: [u32; block_size],
  b: [u32; block_size],
) -> [u32; block_size] {
  claim every k in 0..block_size { has_maximums(@width_of(first + k), result[k], a[k], b[k]) }

  start = @offset(first)
  top_bits = @top_bits[start..start + block_size]
  top_shifts = @top_shifts[start..start + block_size]
  var block = [u32(0); block_size]
  for k in 0..block_size {
    proof merging_gives_maximums(a[k], b[k], @width_of(first + k))
    block[k] = lane_maximums(a[k], b[k], top_bits[k], top_shifts[k])
  }

  block
}

// Returns the smaller of each counter, given two values of one word.
pub inline fn Layout.minimums(self, word: u32, a: u32, b: u32) -> u32 {
  claim has_minimums(@width_of(word), result, a, b)

  proof lowering_gives_minimums(a, b, @width_of(word))
  lane_minimums(a, b, @top_bits[@offset(word)], @top_shifts[@offset(word)])
}

// Lowers each counter of a clock's words to the other's, where that's smaller. Both start at
// `first`.
pub simd fn Layout.lower(self, first: u32, edit words: [u32], other: [u32]) {
  require other.size == words.size

  claim every at, word in words {
    has_minimums(@width_of(first + at), word, (old words)[at], other[at])
  }

  start = @offset(first)
  top_bits = @top_bits[start..start + words.size]
  top_shifts = @top_shifts[start..start + words.size]
  for i in 0..words.size {
    proof lowering_gives_minimums(words[i], other[i], @width_of(first + i))
    words[i] = lane_minimums(words[i], other[i], top_bits[i], top_shifts[i])
  }
}

// Returns how many words a clock starts with in which no counter is below the other's. Both start
// at `first`.
pub fn Layout.words_covering(self, first: u32, words: [u32], other: [u32]) -> Size {
  start = @offset(first)
  for i, word in words {
    if lane_maximums(word, other[i], @top_bits[start + i], @top_shifts[start + i]) != word {
      return i
    }
  }

  words.size
}

simd fn raise_words(edit words: [u32], other: [u32], top_bits: [u32], top_shifts: [Shift]) {
  require other.size == words.size, top_bits.size == words.size, top_shifts.size == words.size

  claim every i, word in words {
    word == lane_maximums((old words)[i], other[i], top_bits[i], top_shifts[i])
  }

  for i in 0..words.size {
    words[i] = lane_maximums(words[i], other[i], top_bits[i], top_shifts[i])
  }
}
