// Stores the words of every clock. A task shares its row with the events and messages that it
// makes, and gets a new one when it learns something.
//
// A row only stores a window of its clock's words. Lanes are in order of age, so a clock tends to
// have reached every event of the oldest lanes, and none of the newest. The words before the window
// are the layout's latest, and those after it are zero. In its page, the window is followed by a
// header, which has the indexes of its first word and of the word after its last.
import hint
import ./blocks { block_maximums, block_of, blocks_in_reach, words_in_common }
import ./lanes { Counter, nibble_raised, no_counter }
import ./layout { Layout, block_size }
import ./pages { Pages, reach }

const header_size = 2

// A window keeps at least this many words. Without them, a few tasks that hear from each other at
// every step would keep closing each other's lanes.
pub const shortest_window = 8

// The address of a row's header.
pub data Row { header: Size }

// The row whose counters are all zero.
pub const empty_row = Row { header: 0 }

// One counter is kept beside the row, which may lag behind it, so that recording an event doesn't
// copy the row. An event's counter names the event.
pub data VectorClock { row: Row, counter: Counter }

pub const blank_clock = VectorClock { row: empty_row, counter: no_counter }

pub type Rows {
  pages: Pages,

  // How many words have been merged outside the fast path for short windows.
  pub readonly words_merged: Int = 0,
}

pub fn Rows.new() -> Rows { Rows { pages: Pages.new() } }

pub fn Rows.word_count(self) -> Int { @pages.words_in_use() }

// Adds a user to a row.
pub inline fn Rows.share(edit self, row: Row) -> Row {
  @pages.share(row.header)
  row
}

// Takes a user from a row.
pub inline fn Rows.release(edit self, row: Row) { @pages.release(row.header) }

pub inline fn Rows.first(self, row: Row) -> u32 { @pages.words[row.header] }

pub inline fn Rows.end(self, row: Row) -> u32 { @pages.words[row.header + 1] }

pub inline fn Rows.window(self, row: Row) -> [u32] {
  @pages.words[row.header - Int(@end(row) - @first(row))..row.header]
}

// Returns a new row, which has one user. The layout has to be closed before `first`.
pub fn Rows.add(edit self, first: u32, window: [u32]) -> Row {
  start = @pages.allocate(window.size + header_size)
  @pages.words[start..start + window.size].copy_from(window)
  @write_header(start + window.size, first, first + u32(window.size))
}

inline fn Rows.write_header(edit self, header: Size, first: u32, end: u32) -> Row {
  @pages.words[header] = first
  @pages.words[header + 1] = end
  Row { header }
}

// Returns a new row that has all that two clocks know, and one user.
pub inline fn Rows.merge(edit self, edit layout: Layout, a: VectorClock, b: VectorClock) -> Row {
  (a_end, b_end) = (@end(a.row), @end(b.row))
  first = max(max(@first(a.row), @first(b.row)), layout.first)
  end = max(max(a_end, b_end), max(max(a.counter.end(), b.counter.end()), first))
  size = Int(end - first)
  if size > reach or first < layout.first_all_short {
    return @merge_any(edit layout, a, b, first, end)
  }

  // A window's size is hard to predict, so this merges all the words in reach, without a branch.
  start = @pages.allocate(size + header_size)
  a_size = Int(max(a_end, first) - first)
  b_size = Int(max(b_end, first) - first)
  var blocks = [[u32(0); block_size]; blocks_in_reach]
  a_words = @pages.words[a.row.header - a_size..a.row.header - a_size + reach]
  b_words = @pages.words[b.row.header - b_size..b.row.header - b_size + reach]
  for n in 0..blocks_in_reach {
    blocks[n] = block_maximums(block_of(a_words, a_size, n), block_of(b_words, b_size, n))
  }

  edit window = @pages.words[start..start + reach]
  for n in 0..blocks_in_reach {
    for k in 0..block_size { window[n * block_size + k] = blocks[n][k] }
  }

  // A counter from before the window goes where the header will be.
  for counter in [a.counter, b.counter] {
    edit word = @pages.words[start + min(Int(counter.word() -% first), size)]
    word = nibble_raised(word, counter.value())
  }

  // Only the first block is checked, so a long run of complete words takes a few merges to drop.
  complete = min(
    words_in_common(blocks[0], layout.latest_words(first, block_size)),
    max(size - shortest_window, 0),
  )
  layout.close_before(first + u32(complete))
  @write_header(start + size, first + u32(complete), end)
}

// Merges into a window of any size, whose lanes may have any widths.
fn Rows.merge_any(
  edit self,
  edit layout: Layout,
  a: VectorClock,
  b: VectorClock,
  first: u32,
  end: u32,
) -> Row {
  hint.no_inline()
  size = Int(end - first)
  start = @pages.allocate(size + header_size)
  @merge_words(layout, start, first, size, a.row, b.row)
  for counter in [a.counter, b.counter] {
    if counter.end() <= first { continue }
    edit word = @pages.words[start + Int(counter.word() - first)]
    word = layout.raised(word, counter)
  }

  window = @pages.words[start..start + max(size - shortest_window, 0)]
  complete = window.common_prefix(layout.latest_words(first, window.size)).size
  layout.close_before(first + u32(complete))
  @write_header(start + size, first + u32(complete), end)
}

// Fills a window at `start` with the larger of two rows' counters.
fn Rows.merge_words(
  edit self,
  layout: Layout,
  start: Size,
  first: u32,
  size: Size,
  a: Row,
  b: Row,
) {
  (longer, shorter) = if @end(a) >= @end(b) { (a, b) } else { (b, a) }
  copied = Int(@end(longer).saturating_sub(first))
  @pages.words.copy_items(longer.header - copied, start, copied)
  @pages.words[start + copied..start + size].fill(0)

  merged = Int(@end(shorter).saturating_sub(first))
  source = shorter.header - merged
  @pages.words.edit_split(max(start, source), (edit low, edit high) => {
    if source < start {
      layout.merge(first, edit high[..merged], low[source..source + merged])
    } else {
      layout.merge(first, edit low[start..start + merged], high[..merged])
    }
  })

  @words_merged += size
}

// Whether a clock has reached an event. It reads just one lane, the event's.
pub fn Rows.reaches(self, layout: Layout, clock: VectorClock, event: Counter) -> Bool {
  first = @first(clock.row)
  if event.word() < first { return true }
  mask = layout.lane_of(event).mask()
  if event.bits <= clock.counter.bits <= event.bits | u64(mask) { return true }
  word = @window(clock.row).get(event.word() - first) else return false
  word & mask >= event.value()
}

// Overwrites a row's header with the row that replaces it, after which it can't be read.
pub fn Rows.forward(edit self, row: Row, replacement: Row) {
  @pages.words[row.header] = u32.wrap(replacement.header)
  @pages.words[row.header + 1] = u32(replacement.header >> 32)
}

pub fn Rows.replacement(self, row: Row) -> Row {
  Row { header: Int(@pages.words[row.header]) | (Int(@pages.words[row.header + 1]) << 32) }
}
