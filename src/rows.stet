// Stores the words of every clock. A task shares its row with the events and messages that it
// makes, and gets a new one when it learns something.
//
// A row only stores a window of its clock's words. Lanes are in order of age, so a clock tends to
// have reached every event of the oldest lanes, and none of the newest. The words before the window
// are the layout's latest, and those after it are zero. In its page, the window is followed by a
// header, which has the indexes of its first word and of the word after its last.
//
// Room for patches may follow that. A patch is one more counter that the clock has reached. Each
// user knows how many of them apply to it, so one can be added without disturbing the others.
//
// This file stores rows and says what they mean. Each other job has a part in rows/.
part rows/patches, rows/compare, rows/move
part rows/merge, rows/merge_short, rows/merge_any
part proofs/reaches, proofs/merges

import ./blocks { block_of, blocks_in_reach, short_block_maximums, words_in_common }
import ./lanes {
  Counter, Lane, bits_stay_in_mask, has_maximums, masks_are_apart, merging_gives_maximums,
  tick_is_under_mask, low_bits_compare_ticks, range_compares_ticks, nibble_raised, no_counter,
}
import ./layout { Layout, block_size }
import ./pages { Pages, reach }

const header_size = 2

// A window keeps at least this many words. Without them, a few tasks that hear from each other at
// every step would keep closing each other's lanes.
pub const shortest_window = 8

// A comparison may read all of a row's patches, so there are few.
pub const most_patches = 16

// The address of a row's header, above a byte that says how many of its patches apply.
pub data Row { bits: u64 }

// The row whose counters are all zero.
pub const empty_row = Row { bits: 0 }

pub inline fn Row.header(self) -> Size { Int(@bits >> 8) }

pub inline fn Row.patch_count(self) -> u8 { u8.wrap(@bits) }

// Whether a row has the same words as another, and all of its patches.
pub inline fn Row.includes(self, other: Row) -> Bool {
  @header() == other.header() and @patch_count() >= other.patch_count()
}

// Returns the row with as many patches whose header is at another address.
pub fn Row.at(self, header: Size) -> Row { Row { bits: (u64(header) << 8) | u64(@patch_count()) } }

inline fn Row.patch_address(self, number: u8) -> Size { @header() + header_size + 2 * Int(number) }

// One counter is kept beside the row, which may lag behind it, so that recording an event doesn't
// copy the row. An event's counter names the event.
pub data VectorClock { row: Row, counter: Counter }

pub type Rows {
  pages: Pages,

  // How many words have been merged outside the fast path for short windows.
  pub words_merged: Int = 0,
}

spec fn Rows.word_at(self, address: Int) -> u32 { @pages.words.get(address) else 0 }

pub spec fn Rows.first_of(self, row: Row) -> u32 { @word_at(row.header()) }

pub spec fn Rows.end_of(self, row: Row) -> u32 { @word_at(row.header() + 1) }

// A row's words are from the address of its window's start up to its limit.
spec fn Rows.start_of(self, row: Row) -> Int { row.header() - (@end_of(row) - @first_of(row)) }

spec fn Row.limit(self) -> Int { @header() + header_size + 2 * @patch_count() }

// Returns a word that's in a row's window or after it.
spec fn Rows.word_of(self, row: Row, word: Int) -> u32 {
  if word < @end_of(row) { @word_at(row.header() - (@end_of(row) - word)) } else { 0 }
}

// Returns any word of a row, without its patches.
pub spec fn Rows.full_word(self, layout: Layout, row: Row, word: Int) -> u32 {
  if word < @first_of(row) { layout.latest_of(word) } else { @word_of(row, word) }
}

pub spec fn Rows.patch_of(self, row: Row, number: Int) -> Counter {
  at = row.header() + header_size + 2 * number
  Counter.of(@word_at(at + 1), @word_at(at))
}

// What a clock means: it has reached a lane's tick if its row has left that word out, or if its
// window, a patch or its own counter has.
pub spec fn Rows.knows(self, clock: VectorClock, lane: Lane, tick: Int) -> Bool {
  lane.word < @first_of(clock.row)
    or lane.tick_in(@word_of(clock.row, lane.word)) >= tick
    or (any number in 0..clock.row.patch_count() {
      lane.is_reached_by(@patch_of(clock.row, number), tick)
    })
    or lane.is_reached_by(clock.counter, tick)
}

pub spec fn Rows.is_well_formed(self, layout: Layout, clock: VectorClock) -> Bool {
  @first_of(clock.row) <= @end_of(clock.row)
    and clock.row.patch_count() <= most_patches
    and layout.is_in_one_lane(clock.counter)
    and every number in 0..clock.row.patch_count() {
      layout.is_in_one_lane(@patch_of(clock.row, number))
    }
}

// Whether a counter names a tick of one of the layout's lanes.
pub spec fn is_event(layout: Layout, event: Counter) -> Bool {
  event.word() >= layout.first and event.value() != 0 and layout.is_in_one_lane(event)
}

pub spec fn Rows.knows_event(self, layout: Layout, clock: VectorClock, event: Counter) -> Bool {
  @knows(clock, layout.lane_for(event), layout.tick_of(event))
}

// Whether the pages are sound, and the empty row's header hasn't been overwritten.
pub spec fn Rows.has_empty_row(self) -> Bool {
  @pages.is_sound() and @first_of(empty_row) == 0 and @end_of(empty_row) == 0
}

// Whether the words after a row's header have room for some patches, clear of the rows that were in
// use earlier.
pub spec fn Rows.has_room(self, earlier: Rows, row: Row, patches: Int) -> Bool {
  @pages.spares_kept_words(
    earlier.pages,
    row.header() + header_size,
    row.header() + header_size + 2 * patches,
  )
}

// Whether nothing has been written since but the first few of a row's patches.
pub spec fn Rows.has_only_patched(self, earlier: Rows, row: Row, patches: Int) -> Bool {
  @pages.has_only_written(
    earlier.pages,
    row.header() + header_size,
    row.header() + header_size + 2 * patches,
  )
}

// Whether the rows that were in use earlier are untouched.
pub spec fn Rows.keeps_rows(self, earlier: Rows) -> Bool {
  @pages.spares_kept_words(earlier.pages, 0, 0)
}

pub fn Rows.new() -> Rows { Rows { pages: Pages.new() } }

pub fn Rows.word_count(self) -> Int { @pages.words_in_use() }

pub fn Rows.capacity(self) -> Size { @pages.words.size }

pub fn Rows.close_page(edit self) { @pages.close_page() }

// Adds a user to a row.
pub inline fn Rows.share(edit self, row: Row) -> Row {
  @pages.share(row.header())
  row
}

// Takes a user from a row.
pub inline fn Rows.release(edit self, row: Row) { @pages.release(row.header()) }

pub inline fn Rows.first(self, row: Row) -> u32 { @pages.words[row.header()] }

pub inline fn Rows.end(self, row: Row) -> u32 { @pages.words[row.header() + 1] }

pub inline fn Rows.window(self, row: Row) -> [u32] {
  @pages.words[row.header() - Int(@end(row) - @first(row))..row.header()]
}

// Returns the part of a row's window that the layout hasn't dropped, and the word that it starts
// at.
pub inline fn Rows.window_within(self, layout: Layout, row: Row) -> (u32, [u32]) {
  first = max(@first(row), layout.first)
  (first, @window(row).last_items(@end(row).saturating_sub(first)))
}

// Returns how many words a row takes in its page, without any unused room.
pub fn Rows.size_of(self, row: Row) -> Size {
  @window(row).size + header_size + 2 * Int(row.patch_count())
}

// Returns a new row, which has one user.
pub fn Rows.add(edit self, layout: Layout, first: u32, window: [u32], patch_room: u8 = 0) -> Row {
  proved require first <= layout.first_open

  claim result.patch_count() == 0 and @first_of(result) == first
  claim every word: u32 {
    word < first or @word_of(result, word) == (window.get(word - first) else 0)
  }

  claim if (old @pages).is_sound() { @has_room(old self, result, patch_room) }

  start = @pages.allocate(window.size + header_size + 2 * Int(patch_room))
  @pages.words[start..start + window.size].copy_from(window)
  @write_header(layout, start + window.size, first, first + u32(window.size))
}

// Every row is made here, or is a copy of one that was.
inline fn Rows.write_header(edit self, _layout: Layout, header: Size, first: u32, end: u32) -> Row {
  // The row says that it has every event of the words before `first`, so there can't be any more.
  proved require first <= _layout.first_open

  claim result.header() == header
    and result.patch_count() == 0
    and @first_of(result) == first
    and @end_of(result) == end
  claim @pages.has_only_written(old @pages, header, header + header_size)

  @pages.words[header] = first
  @pages.words[header + 1] = end
  Row { bits: u64(header) << 8 }
}
