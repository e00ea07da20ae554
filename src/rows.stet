// Stores the words of every clock. A task shares its row with the events and messages that it
// makes, and gets a new one when it learns something.
//
// A row may stop short of the layout, and the counters past its end are zero. In its page, its
// words are followed by a header, which has their number.
import ./lanes { Counter, no_counter }
import ./layout { Layout }
import ./pages { Pages }

const header_size = 2

// The address of a row's header.
pub data Row { header: Size }

// The row whose counters are all zero.
pub const empty_row = Row { header: 0 }

// One counter is kept beside the row, which may lag behind it, so that recording an event doesn't
// copy the row. An event's counter names the event.
pub data VectorClock { row: Row, counter: Counter }

pub const blank_clock = VectorClock { row: empty_row, counter: no_counter }

pub type Rows {
  pages: Pages,

  // How many words have been merged.
  pub readonly words_written: Int = 0,
}

pub fn Rows.new() -> Rows { Rows { pages: Pages.new() } }

pub fn Rows.word_count(self) -> Int { @pages.words_in_use() }

// Adds a user to a row.
pub inline fn Rows.share(edit self, row: Row) -> Row {
  @pages.share(row.header)
  row
}

// Takes a user from a row.
pub inline fn Rows.release(edit self, row: Row) { @pages.release(row.header) }

// Returns the index of the word after a row's last.
pub inline fn Rows.end(self, row: Row) -> u32 { @pages.words[row.header + 1] }

pub fn Rows.words(self, row: Row) -> [u32] { @pages.words[row.header - Int(@end(row))..row.header] }

// Returns a new row, which has one user.
pub fn Rows.add(edit self, words: [u32]) -> Row {
  start = @pages.allocate(words.size + header_size)
  @pages.words[start..start + words.size].copy_from(words)
  @write_header(start + words.size, u32(words.size))
}

inline fn Rows.write_header(edit self, header: Size, end: u32) -> Row {
  @pages.words[header + 1] = end
  Row { header }
}

// Returns a new row that has all that two clocks know, and one user.
pub fn Rows.merge(edit self, layout: Layout, a: VectorClock, b: VectorClock) -> Row {
  end = max(max(@end(a.row), @end(b.row)), max(a.counter.end(), b.counter.end()))
  start = @pages.allocate(Int(end) + header_size)
  @merge_words(layout, start, end, a.row, b.row)
  for counter in [a.counter, b.counter] {
    if counter == no_counter { continue }
    edit word = @pages.words[start + Int(counter.word())]
    word = layout.raised(word, counter)
  }

  @write_header(start + Int(end), end)
}

// Fills the words from `start` with the larger of two rows' counters.
fn Rows.merge_words(edit self, layout: Layout, start: Size, size: Size, a: Row, b: Row) {
  (longer, shorter) = if @end(a) >= @end(b) { (a, b) } else { (b, a) }
  copied = Int(@end(longer))
  @pages.words.copy_items(longer.header - copied, start, copied)
  @pages.words[start + copied..start + size].fill(0)

  merged = Int(@end(shorter))
  source = shorter.header - merged
  @pages.words.edit_split(max(start, source), (edit low, edit high) => {
    if source < start {
      layout.merge(edit high[..merged], low[source..source + merged])
    } else {
      layout.merge(edit low[start..start + merged], high[..merged])
    }
  })

  @words_written += size
}

// Whether a clock has reached an event. It reads just one lane, the event's.
pub fn Rows.reaches(self, layout: Layout, clock: VectorClock, event: Counter) -> Bool {
  mask = layout.lane_of(event).mask()
  if event.bits <= clock.counter.bits <= event.bits | u64(mask) { return true }
  word = @words(clock.row).get(event.word()) else return false
  word & mask >= event.value()
}

// Overwrites a row's header with the row that replaces it, after which it can't be read.
pub fn Rows.forward(edit self, row: Row, replacement: Row) {
  @pages.words[row.header] = u32.wrap(replacement.header)
  @pages.words[row.header + 1] = u32(replacement.header >> 32)
}

pub fn Rows.replacement(self, row: Row) -> Row {
  Row { header: Int(@pages.words[row.header]) | (Int(@pages.words[row.header + 1]) << 32) }
}
