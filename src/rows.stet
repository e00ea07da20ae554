// Stores the words of every clock. A task shares its row with the events and messages that it
// makes, and gets a new one when it learns something.
//
// A row only stores a window of its clock's words. Lanes are in order of age, so a clock tends to
// have reached every event of the oldest lanes, and none of the newest. The words before the window
// are the layout's latest, and those after it are zero. In its page, the window is followed by a
// header, which has the indexes of its first word and of the word after its last.
//
// Room for patches may follow that. A patch is one more counter that the clock has reached. Each
// user knows how many of them apply to it, so one can be added without disturbing the others.
part proofs/reaches, proofs/merges

import ./blocks { block_of, blocks_in_reach, short_block_maximums, words_in_common }
import ./lanes {
  Counter, Lane, bits_stay_in_mask, has_maximums, masks_are_apart, merging_gives_maximums,
  tick_is_under_mask, low_bits_compare_ticks, range_compares_ticks, nibble_raised, no_counter,
}
import ./layout { Layout, block_size }
import ./pages { Pages, reach }

const header_size = 2

// A window keeps at least this many words. Without them, a few tasks that hear from each other at
// every step would keep closing each other's lanes.
pub const shortest_window = 8

// A comparison may read all of a row's patches, so there are few.
pub const most_patches = 16

// The address of a row's header, above a byte that says how many of its patches apply.
pub data Row { bits: u64 }

// The row whose counters are all zero.
pub const empty_row = Row { bits: 0 }

pub inline fn Row.header(self) -> Size { Int(@bits >> 8) }

pub inline fn Row.patch_count(self) -> u8 { u8.wrap(@bits) }

// Whether a row has the same words as another, and all of its patches.
pub inline fn Row.includes(self, other: Row) -> Bool {
  @header() == other.header() and @patch_count() >= other.patch_count()
}

// Returns the row with as many patches whose header is at another address.
pub fn Row.at(self, header: Size) -> Row { Row { bits: (u64(header) << 8) | u64(@patch_count()) } }

inline fn Row.patch_address(self, number: u8) -> Size { @header() + header_size + 2 * Int(number) }

// One counter is kept beside the row, which may lag behind it, so that recording an event doesn't
// copy the row. An event's counter names the event.
pub data VectorClock { row: Row, counter: Counter }

pub type Rows {
  pages: Pages,

  // How many words have been merged outside the fast path for short windows.
  pub words_merged: Int = 0,
}

spec fn Rows.word_at(self, address: Int) -> u32 { @pages.words.get(address) else 0 }

pub spec fn Rows.first_of(self, row: Row) -> u32 { @word_at(row.header()) }

pub spec fn Rows.end_of(self, row: Row) -> u32 { @word_at(row.header() + 1) }

// A row's words are from the address of its window's start up to its limit.
spec fn Rows.start_of(self, row: Row) -> Int { row.header() - (@end_of(row) - @first_of(row)) }

spec fn Row.limit(self) -> Int { @header() + header_size + 2 * @patch_count() }

// Returns a word that's in a row's window or after it.
spec fn Rows.word_of(self, row: Row, word: Int) -> u32 {
  if word < @end_of(row) { @word_at(row.header() - (@end_of(row) - word)) } else { 0 }
}

// Returns any word of a row, without its patches.
pub spec fn Rows.full_word(self, layout: Layout, row: Row, word: Int) -> u32 {
  if word < @first_of(row) { layout.latest_of(word) } else { @word_of(row, word) }
}

pub spec fn Rows.patch_of(self, row: Row, number: Int) -> Counter {
  at = row.header() + header_size + 2 * number
  Counter.of(@word_at(at + 1), @word_at(at))
}

// What a clock means: it has reached a lane's tick if its row has left that word out, or if its
// window, a patch or its own counter has.
pub spec fn Rows.knows(self, clock: VectorClock, lane: Lane, tick: Int) -> Bool {
  lane.word < @first_of(clock.row)
    or lane.tick_in(@word_of(clock.row, lane.word)) >= tick
    or (any number in 0..clock.row.patch_count() {
      lane.is_reached_by(@patch_of(clock.row, number), tick)
    })
    or lane.is_reached_by(clock.counter, tick)
}

pub spec fn Rows.is_well_formed(self, layout: Layout, clock: VectorClock) -> Bool {
  @first_of(clock.row) <= @end_of(clock.row)
    and clock.row.patch_count() <= most_patches
    and layout.is_in_one_lane(clock.counter)
    and every number in 0..clock.row.patch_count() {
      layout.is_in_one_lane(@patch_of(clock.row, number))
    }
}

// Whether a counter names a tick of one of the layout's lanes.
pub spec fn is_event(layout: Layout, event: Counter) -> Bool {
  event.word() >= layout.first and event.value() != 0 and layout.is_in_one_lane(event)
}

pub spec fn Rows.knows_event(self, layout: Layout, clock: VectorClock, event: Counter) -> Bool {
  @knows(clock, layout.lane_for(event), layout.tick_of(event))
}

// Whether a clock is well formed, and the pages are keeping all of its row.
pub spec fn Rows.can_merge(self, layout: Layout, clock: VectorClock) -> Bool {
  @pages.is_sound()
    and @is_well_formed(layout, clock)
    and every address in @start_of(clock.row)..clock.row.limit() { @pages.is_kept(address) }
}

// Whether a clock has reached just those recorded events that either of two earlier clocks had.
pub spec fn Rows.knows_both(
  self,
  layout: Layout,
  clock: VectorClock,
  earlier: Rows,
  a: VectorClock,
  b: VectorClock,
) -> Bool {
  every lane: Lane {
    every tick in 1..=layout.last_tick(lane) {
      if layout.is_lane(lane) {
        @knows(clock, lane, tick) == (earlier.knows(a, lane, tick) or earlier.knows(b, lane, tick))
      }
    }
  }
}

// Whether the pages are sound, and the empty row's header hasn't been overwritten.
pub spec fn Rows.has_empty_row(self) -> Bool {
  @pages.is_sound() and @first_of(empty_row) == 0 and @end_of(empty_row) == 0
}

// Whether the words after a row's header have room for some patches, clear of the rows that were in
// use earlier.
pub spec fn Rows.has_room(self, earlier: Rows, row: Row, patches: Int) -> Bool {
  @pages.spares_kept_words(
    earlier.pages,
    row.header() + header_size,
    row.header() + header_size + 2 * patches,
  )
}

// Whether nothing has been written since but the first few of a row's patches.
pub spec fn Rows.has_only_patched(self, earlier: Rows, row: Row, patches: Int) -> Bool {
  @pages.has_only_written(
    earlier.pages,
    row.header() + header_size,
    row.header() + header_size + 2 * patches,
  )
}

// Whether the rows that were in use earlier are untouched.
pub spec fn Rows.keeps_rows(self, earlier: Rows) -> Bool {
  @pages.spares_kept_words(earlier.pages, 0, 0)
}

pub fn Rows.new() -> Rows { Rows { pages: Pages.new() } }

pub fn Rows.word_count(self) -> Int { @pages.words_in_use() }

pub fn Rows.capacity(self) -> Size { @pages.words.size }

pub fn Rows.close_page(edit self) { @pages.close_page() }

// Adds a user to a row.
pub inline fn Rows.share(edit self, row: Row) -> Row {
  @pages.share(row.header())
  row
}

// Takes a user from a row.
pub inline fn Rows.release(edit self, row: Row) { @pages.release(row.header()) }

pub inline fn Rows.first(self, row: Row) -> u32 { @pages.words[row.header()] }

pub inline fn Rows.end(self, row: Row) -> u32 { @pages.words[row.header() + 1] }

pub inline fn Rows.window(self, row: Row) -> [u32] {
  @pages.words[row.header() - Int(@end(row) - @first(row))..row.header()]
}

// Returns the part of a row's window that the layout hasn't dropped, and the word that it starts
// at.
pub inline fn Rows.window_within(self, layout: Layout, row: Row) -> (u32, [u32]) {
  first = max(@first(row), layout.first)
  (first, @window(row).last_items(@end(row).saturating_sub(first)))
}

// Returns a new row, which has one user.
pub fn Rows.add(edit self, layout: Layout, first: u32, window: [u32], patch_room: u8 = 0) -> Row {
  proved require first <= layout.first_open

  claim result.patch_count() == 0 and @first_of(result) == first
  claim every word: u32 {
    word < first or @word_of(result, word) == (window.get(word - first) else 0)
  }

  claim if (old @pages).is_sound() { @has_room(old self, result, patch_room) }

  start = @pages.allocate(window.size + header_size + 2 * Int(patch_room))
  @pages.words[start..start + window.size].copy_from(window)
  @write_header(layout, start + window.size, first, first + u32(window.size))
}

// Every row is made here, or is a copy of one that was.
inline fn Rows.write_header(edit self, _layout: Layout, header: Size, first: u32, end: u32) -> Row {
  // The row says that it has every event of the words before `first`, so there can't be any more.
  proved require first <= _layout.first_open

  claim result.header() == header
    and result.patch_count() == 0
    and @first_of(result) == first
    and @end_of(result) == end
  claim @pages.has_only_written(old @pages, header, header + header_size)

  @pages.words[header] = first
  @pages.words[header + 1] = end
  Row { bits: u64(header) << 8 }
}

// Returns a row with one more patch, for the same user. The row has to have room that's still
// unused.
pub inline fn Rows.patch(edit self, row: Row, counter: Counter) -> Row {
  claim if row.patch_count() < most_patches {
    result.header() == row.header() and result.patch_count() == row.patch_count() + 1
  }

  claim @patch_of(row, row.patch_count()) == counter
    and @pages.has_only_written(old @pages, row.limit(), row.limit() + 2)

  at = row.patch_address(row.patch_count())
  @pages.words[at + 1] = counter.word()
  @pages.words[at] = counter.value()
  Row { bits: row.bits + 1 }
}

pub inline fn Rows.patch_at(self, row: Row, number: u8) -> Counter {
  at = row.patch_address(number)
  Counter.of(@pages.words[at + 1], @pages.words[at])
}

// Whether bringing a counter into a row's window would more than double it, and take more words
// than a full set of patches.
pub inline fn Rows.is_far_from(self, layout: Layout, row: Row, counter: Counter) -> Bool {
  gap = Int(counter.word()) - Int(max(@end(row), layout.first))
  gap > Int(@end(row) - @first(row)) + 2 * most_patches
}

// Returns the latest of a row's patches, and of one more counter, in each lane that's still there.
pub fn Rows.patches_with(self, layout: Layout, row: Row, counter: Counter) -> List<Counter> {
  var counters = @counters_of(VectorClock { row, counter })
  counters.retain(patch => patch.end() > layout.first)
  counters.sort_by(patch => ~patch.bits)
  counters.dedup_by(patch => layout.lane_of(patch))
  counters
}

// Returns a clock's patches, and the counter beside its row.
pub fn Rows.counters_of(self, clock: VectorClock) -> List<Counter> {
  claim result.has(clock.counter)
    and every number in 0..clock.row.patch_count() { result.has(@patch_of(clock.row, number)) }

  List.filled_by(clock.row.patch_count(), n => @patch_at(clock.row, u8(n))) + [clock.counter]
}

// Returns a new row that has another's window, these patches and room for more, and one user.
pub fn Rows.with_patches(edit self, row: Row, patches: [Counter], patch_room: u8) -> Row {
  require patches.size + patch_room <= most_patches

  size = @window(row).size
  start = @pages.allocate(size + header_size + 2 * (patches.size + Int(patch_room)))
  @pages.words.copy_items(row.header() - size, start, size + header_size)
  var patched = empty_row.at(start + size)
  for counter in patches { patched = @patch(patched, counter) }
  patched
}

// Returns a new row that has all that two clocks know, no patches, and one user. It leaves out no
// more words from `first_kept` on than they did.
pub inline fn Rows.merge(
  edit self,
  edit layout: Layout,
  a: VectorClock,
  b: VectorClock,
  patch_room: u8 = 0,
  first_kept: u32 = u32.max_value(),
) -> Row {
  claim layout.has_only_closed(old layout)
  claim if (old self).can_merge(old layout, a) and (old self).can_merge(old layout, b) {
    @knows_both(old layout, VectorClock { row: result, counter: no_counter }, old self, a, b)
      and @keeps_rows(old self)
  }

  first = max(max(@first(a.row), @first(b.row)), layout.first)
  var end = max(max(@end(a.row), @end(b.row)), max(max(a.counter.end(), b.counter.end()), first))
  if a.row.patch_count() | b.row.patch_count() != 0 {
    end = max(end, max(@end_of_patches(a.row), @end_of_patches(b.row)))
  }

  size = Int(end - first)
  start = @pages.allocate(size + header_size + 2 * Int(patch_room))
  spec window = Window { start, first, size }
  spec allocated = self
  spec is_sound = (old self).can_merge(layout, a) and (old self).can_merge(layout, b)
  proof {
    if is_sound {
      allocating_makes_ready(old self, self, layout, window, a)
      allocating_makes_ready(old self, self, layout, window, b)
    }
  }

  droppable = if size > reach or first < layout.first_all_short {
    @merge_any(layout, start, first, size, a, b)
  } else {
    @merge_short(layout, start, first, size, a, b)
  }

  spec filled = self
  complete = min(droppable, Int(first_kept.saturating_sub(first)))
  layout.close_before(first + u32(complete))
  row = @write_header(layout, start + size, first + u32(complete), end)
  proof {
    if is_sound {
      header_completes_merge(
        old self,
        allocated,
        filled,
        self,
        old layout,
        window,
        a,
        b,
        complete,
        row,
      )
    }
  }

  row
}

// Fills a window of short lanes that's within reach, and returns how many words it can leave out.
// A window's size is hard to predict, so this merges all the words in reach, without a branch.
inline fn Rows.merge_short(
  edit self,
  layout: Layout,
  start: Size,
  first: u32,
  size: Size,
  a: VectorClock,
  b: VectorClock,
) -> Int {
  proved require size <= reach
    and first >= layout.first_all_short
    and first >= layout.first
    and first + size <= u32.max_value()

  spec window = Window { start, first, size }
  spec is_ready = (old self).is_ready(layout, window, a) and (old self).is_ready(layout, window, b)
  claim if is_ready { @has_filled(old self, layout, window, a, b, result) }

  first_block = @merge_short_blocks(start, first, a.row, b.row)
  spec merged = self
  @raise_short(proof_only(layout), start, first, size, a.counter)
  @raise_short(proof_only(layout), start, first, size, b.counter)
  spec raised = self
  proof {
    if is_ready { rows_are_unchanged(old self, raised, layout, window, a, b) }
  }

  if a.row.patch_count() | b.row.patch_count() != 0 {
    @apply_patches(layout, start, first, size, a.row, b.row)
  }

  proof {
    if is_ready {
      raising_fills_window(old self, merged, raised, self, layout, window, a, b)
    }
  }

  // Only the first block is checked, so a long run of complete words takes a few merges to drop.
  min(
    words_in_common(first_block, layout.latest_words(first, block_size)),
    max(size - shortest_window, 0),
  )
}

// Fills the words in reach with the larger of two rows' short counters, and returns the first
// block.
inline fn Rows.merge_short_blocks(
  edit self,
  start: Size,
  first: u32,
  a: Row,
  b: Row,
) -> [u32; block_size] {
  claim @pages.has_only_written(old @pages, start, start + reach)
  claim every k in 0..block_size { result[k] == @word_at(start + k) }
  claim every at in 0..reach {
    has_maximums(
      :bits4,
      @word_at(start + at),
      (old self).word_of(a, first + at),
      (old self).word_of(b, first + at),
    )
  }

  a_size = Int(max(@end(a), first) - first)
  b_size = Int(max(@end(b), first) - first)
  var blocks = [[u32(0); block_size]; blocks_in_reach]
  a_words = @pages.words[a.header() - a_size..a.header() - a_size + reach]
  b_words = @pages.words[b.header() - b_size..b.header() - b_size + reach]
  for n in 0..blocks_in_reach {
    invariant every done in 0..n {
      every k in 0..block_size {
        has_maximums(
          :bits4,
          blocks[done][k],
          @word_of(a, first + done * block_size + k),
          @word_of(b, first + done * block_size + k),
        )
      }
    }

    blocks[n] = short_block_maximums(block_of(a_words, a_size, n), block_of(b_words, b_size, n))
  }

  edit window = @pages.words[start..start + reach]
  for n in 0..blocks_in_reach {
    invariant every at in 0..n * block_size {
      window[at] == blocks[at / block_size][at % block_size]
    }

    for k in 0..block_size { window[n * block_size + k] = blocks[n][k] }
  }

  blocks[0]
}

// Like `raise`, with no branch. A counter from before the window goes where the header will be.
inline fn Rows.raise_short(
  edit self,
  layout: ProofOnly<Layout>,
  start: Size,
  first: u32,
  size: Size,
  counter: Counter,
) {
  proved require first >= layout.first_all_short
    and first >= layout.first
    and first + size <= u32.max_value()

  claim @pages.has_only_written(old @pages, start, start + size + 1)
  claim if layout.is_in_one_lane(counter) {
    @has_raised(old self, layout, Window { start, first, size }, counter)
  }

  proof {
    if layout.is_in_one_lane(counter) and counter.word() >= first {
      raising_a_short_lane(layout, @word_at(start + counter.word() - first), counter)
    }
  }

  edit word = @pages.words[start + min(Int(counter.word() -% first), size)]
  word = nibble_raised(word, counter.value())
}

// Like merge_short, for a window of any size, whose lanes may have any widths.
simd fn Rows.merge_any(
  edit self,
  layout: Layout,
  start: Size,
  first: u32,
  size: Size,
  a: VectorClock,
  b: VectorClock,
) -> Int {
  spec window = Window { start, first, size }
  spec is_ready = (old self).is_ready(layout, window, a) and (old self).is_ready(layout, window, b)
  claim if is_ready { @has_filled(old self, layout, window, a, b, result) }

  if size <= block_size {
    @merge_block(layout, start, first, a.row, b.row)
  } else {
    @merge_words(layout, start, first, size, a.row, b.row)
  }

  spec merged = self
  @words_merged += size
  @raise(layout, start, first, a.counter)
  @raise(layout, start, first, b.counter)
  spec raised = self
  proof {
    if is_ready { rows_are_unchanged(old self, raised, layout, window, a, b) }
  }

  if a.row.patch_count() | b.row.patch_count() != 0 {
    @apply_patches(layout, start, first, size, a.row, b.row)
  }

  proof {
    if is_ready {
      raising_fills_window(old self, merged, raised, self, layout, window, a, b)
    }
  }

  words = @pages.words[start..start + max(size - shortest_window, 0)]
  words.common_prefix(layout.latest_words(first, words.size)).size
}

fn Rows.end_of_patches(self, row: Row) -> u32 {
  claim @has_patches_before(row, result)

  var end: u32 = 0
  for number in 0..row.patch_count() { end = max(end, @patch_at(row, number).end()) }
  end
}

fn Rows.apply_patches(
  edit self,
  layout: Layout,
  start: Size,
  first: u32,
  size: Size,
  a: Row,
  b: Row,
) {
  spec window = Window { start, first, size }
  claim if (old self).can_patch(window, a) and (old self).can_patch(window, b) {
    @pages.has_only_written(old @pages, start, window.limit())
      and @has_patched(old self, layout, window, a, b)
  }

  @raise_to_patches(layout, start, first, size, a)
  prove if (old self).can_patch(window, a) and (old self).can_patch(window, b) {
    every number in 0..b.patch_count() { @patch_of(b, number) == (old self).patch_of(b, number) }
  }

  @raise_to_patches(layout, start, first, size, b)
}

inline fn Rows.raise_to_patches(
  edit self,
  layout: Layout,
  start: Size,
  first: u32,
  _size: Size,
  row: Row,
) {
  spec window = Window { start, first, size: _size }
  claim if (old self).can_patch(window, row) {
    @has_applied(old self, layout, window, row, row.patch_count())
  }

  for number in 0..row.patch_count() {
    invariant if (old self).can_patch(window, row) {
      @has_applied(old self, layout, window, row, number)
    }

    prove if (old self).can_patch(window, row) {
      @patch_of(row, number) == (old self).patch_of(row, number)
    }

    @raise(layout, start, first, @patch_at(row, number))
  }
}

// Makes the window at `start` reach a counter.
inline fn Rows.raise(edit self, layout: Layout, start: Size, first: u32, counter: Counter) {
  claim @pages.has_only_written(old @pages, start, start + counter.word() - first + 1)
  claim every lane: Lane {
    if layout.is_lane(lane) and lane.word >= first {
      @tick_at(start, first, lane)
        == max((old self).tick_at(start, first, lane), lane.tick_from(counter))
    }
  }

  if counter.end() <= first { return }
  edit word = @pages.words[start + Int(counter.word() - first)]
  word = layout.raised(word, counter)
}

// Like merge_words, for a window that fits in a block, as when there are only a few long tasks.
inline fn Rows.merge_block(edit self, layout: Layout, start: Size, first: u32, a: Row, b: Row) {
  claim @pages.has_only_written(old @pages, start, start + block_size)
  claim @has_larger_words(old self, layout, Window { start, first, size: block_size }, a, b)

  block = layout.block_maximums(first, @first_block(a, first), @first_block(b, first))
  @pages.words[start..start + block_size].copy_from(block)
}

inline fn Rows.first_block(self, row: Row, first: u32) -> [u32; block_size] {
  claim every k in 0..block_size { result[k] == @word_of(row, first + k) }

  size = Int(@end(row).saturating_sub(first))
  block_of(@pages.words[row.header() - size..row.header() - size + reach], size, 0)
}

// Fills a window at `start` with the larger of two rows' counters.
fn Rows.merge_words(
  edit self,
  layout: Layout,
  start: Size,
  first: u32,
  size: Size,
  a: Row,
  b: Row,
) {
  spec window = Window { start, first, size }
  claim if (old self).can_copy(window, a) and (old self).can_copy(window, b) {
    @pages.has_only_written(old @pages, start, start + size)
      and @has_larger_words(old self, layout, window, a, b)
  }

  (longer, shorter) = if @end(a) >= @end(b) { (a, b) } else { (b, a) }
  copied = Int(@end(longer).saturating_sub(first))
  @pages.words.copy_items(longer.header() - copied, start, copied)
  @pages.words[start + copied..start + size].fill(0)

  spec can_copy = (old self).can_copy(window, a) and (old self).can_copy(window, b)
  prove if can_copy {
    @pages.has_only_written(old @pages, start, start + size) and every at in 0..size {
      @word_at(start + at) == (old self).word_of(longer, first + at)
    }
  }

  merged = Int(@end(shorter).saturating_sub(first))
  source = shorter.header() - merged
  @pages.words.edit_split(max(start, source), (edit low, edit high) => {
    if source < start {
      layout.merge(first, edit high[..merged], low[source..source + merged])
    } else {
      layout.merge(first, edit low[start..start + merged], high[..merged])
    }
  })

  prove if can_copy {
    every at in 0..size {
      has_maximums(
        layout.width_of(first + at),
        @word_at(start + at),
        (old self).word_of(longer, first + at),
        (old self).word_of(shorter, first + at),
      )
    }
  }
}

// Whether an event is before a row's window, so that the row has reached it.
pub inline fn Rows.has_completed(self, row: Row, event: Counter) -> Bool {
  event.word() < @first(row)
}

// Whether a clock has reached an event. It reads just one lane, the event's, and doesn't branch.
pub inline fn Rows.reaches(self, layout: Layout, clock: VectorClock, event: Counter) -> Bool {
  claim if @is_well_formed(layout, clock) and is_event(layout, event) {
    result == @knows_event(layout, clock, event)
  }

  row = clock.row
  (first, end) = (@first(row), @end(row))
  mask = layout.mask_through_lane(event)

  // If the event's word isn't in the window, this reads some other word and ignores it.
  word = @pages.words[row.header() - Int(end - event.word().clamp(first, end))]
  in_window = (event.word() < end) & (word & mask >= event.value())

  // A counter has reached the event if it's at most this far above it.
  range = u64(mask - event.value())
  patches = @pages.words[row.patch_address(0)..row.patch_address(0) + 2 * most_patches]
  in_patches = counters_within(patches, event, range) & ((u32(1) << row.patch_count()) - 1) != 0
  proof {
    if @is_well_formed(layout, clock) and is_event(layout, event) {
      event_is_a_tick(layout, event)
      low_bits_compare_ticks(layout.lane_for(event), layout.tick_of(event), word)
      prove in_window
          == (layout.lane_for(event).tick_in(@word_of(row, event.word())) >= layout.tick_of(event))
        or event.word() < first
      prove every counter: Counter {
        if layout.is_in_one_lane(counter) {
          (counter.bits -% event.bits <= range)
            == layout.lane_for(event).is_reached_by(counter, layout.tick_of(event))
        }
      } by {
        range_holds_later_ticks(layout, event, counter)
      }

      prove every k in 0..most_patches {
        @patch_of(row, k) == Counter.of(patches[2 * k + 1], patches[2 * k])
      }

      some_low_bit(counters_within(patches, event, range), row.patch_count())
      prove in_patches
        == any number in 0..row.patch_count() { @patch_of(row, number).bits -% event.bits <= range }
    }
  }

  (event.word() < first) | in_window | in_patches | (clock.counter.bits -% event.bits <= range)
}

// Returns a bit for each patch that's from `low` to `range` above it.
inline fn counters_within(patches: [u32], low: Counter, range: u64) -> u32 {
  require patches.size == 2 * most_patches

  claim every k in 0..most_patches {
    has_bit32(result, k)
      == (Counter.of(patches[2 * k + 1], patches[2 * k]).bits -% low.bits <= range)
  }

  var found: u16 = 0
  for k in 0..most_patches {
    counter = Counter.of(patches[2 * k + 1], patches[2 * k])
    found |= if counter.bits -% low.bits <= range { u16(1) << k } else { 0 }
  }

  found
}

// Returns one word of a clock, with its patches and its counter. Every bit is set in a word that
// the row has left out as complete.
pub fn Rows.clock_word(self, layout: Layout, clock: VectorClock, word: u32) -> u32 {
  claim every lane: Lane {
    every tick in 1..=lane.width.largest {
      if @is_well_formed(layout, clock) and layout.is_lane(lane) and lane.word == word {
        (lane.tick_in(result) >= tick) == @knows(clock, lane, tick)
      }
    }
  }

  prove every lane: Lane {
    if layout.is_lane(lane) { lane.tick_in(u32.max_value()) == lane.width.largest }
  }

  prove every lane: Lane {
    every counter: Counter {
      if layout.is_lane(lane) and layout.is_in_one_lane(counter) {
        lane.has(counter) or lane.tick_from(counter) == 0
      }
    }
  } by {
    counter_has_one_tick(layout, counter, lane)
  }

  row = clock.row
  if word < @first(row) { return u32.max_value() }

  var value = if word < @end(row) { @window(row)[word - @first(row)] } else { 0 }
  for number in 0..row.patch_count() {
    invariant every lane: Lane {
      every tick in 1..=lane.width.largest {
        if layout.is_lane(lane) and lane.word == word {
          (lane.tick_in(value) >= tick)
            == (lane.tick_in(@word_of(row, word)) >= tick or @patches_have(row, number, lane, tick))
        }
      }
    }

    patch = @patch_at(row, number)
    if patch.word() == word { value = layout.raised(value, patch) }
  }

  if clock.counter.word() == word { layout.raised(value, clock.counter) } else { value }
}

// Returns how many words a row takes in its page, without any unused room.
pub fn Rows.size_of(self, row: Row) -> Size {
  @window(row).size + header_size + 2 * Int(row.patch_count())
}

// Returns a copy of a row, which has one user.
pub fn Rows.duplicate(edit self, row: Row) -> Row {
  (size, window_size) = (@size_of(row), @window(row).size)
  start = @pages.allocate(size)
  @pages.words.copy_items(row.header() - window_size, start, size)
  row.at(start + window_size)
}

// Like `duplicate`, for a row that's stored elsewhere.
pub fn Rows.copy_of(edit self, source: Rows, row: Row) -> Row {
  if row == empty_row { return @share(row) }
  (size, window_size) = (source.size_of(row), source.window(row).size)
  (start, from) = (@pages.allocate(size), row.header() - window_size)
  @pages.words[start..start + size].copy_from(source.pages.words[from..from + size])
  row.at(start + window_size)
}

pub fn Rows.header_bits(self, row: Row) -> u64 {
  u64(@pages.words[row.header()]) | (u64(@pages.words[row.header() + 1]) << 32)
}

// Stores a number in a row's header, and returns what was there. The row can't be read until that's
// put back.
pub fn Rows.swap_header(edit self, row: Row, bits: u64) -> u64 {
  previous = @header_bits(row)
  @pages.words[row.header()] = u32.wrap(bits)
  @pages.words[row.header() + 1] = u32(bits >> 32)
  previous
}
