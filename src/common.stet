// Works out what all of some clocks have reached, by keeping the smallest of their ticks in each
// lane. Thousands of tasks may share one long row, so like a collection, this reads each row once.
import ./lanes { Counter }
import ./layout { Layout }
import ./rows { Row, Rows, VectorClock }

// It has an item for each of the layout's words.
pub type CommonPast { words: List<u32> }

// A value for one of the words.
data Entry { word: u32, value: u32 }

// With no clocks, the result has every event.
pub fn CommonPast.of(rows: Rows, layout: Layout, take clocks: List<VectorClock>) -> CommonPast {
  // Any order gives the same answer. In this one a row's users are together, with the fewest
  // patches first, and no row ends before the last one did.
  clocks.sort_by_int(clock => Int(clock.row.bits))
  clocks.sort_by_int(clock => rows.end(clock.row))

  var past = CommonPast { words: List.filled(layout.word_count(), u32.max_value()) }
  for at, clock in clocks { past.lower_to(rows, layout, clock, clocks.get(at - 1)) }

  past
}

pub inline fn CommonPast.has(self, layout: Layout, event: Counter) -> Bool {
  @words[layout.offset(event.word())] & layout.mask_through_lane(event) >= event.value()
}

// Lowers each tick to a clock's. None is above the last clock's, so few of them need a look.
fn CommonPast.lower_to(
  edit self,
  rows: Rows,
  layout: Layout,
  clock: VectorClock,
  last: VectorClock?,
) {
  if last is some(earlier) and clock.row.includes(earlier.row) {
    if @lowered(rows, layout, clock, earlier.counter) is some(entry) { @put(layout, entry) }
    return
  }

  // Where either clock has a counter, the rows don't tell the whole story.
  var counters = counters_of(rows, clock), end = layout.end()
  if last is some(earlier) {
    counters += counters_of(rows, earlier)
    end = rows.end(earlier.row)
  }

  entries = counters.filter_map(counter => @lowered(rows, layout, clock, counter))
  @lower_to_row(rows, layout, clock.row, end)
  for entry in entries { @put(layout, entry) }
}

// Returns a clock's patches, and the counter beside its row.
fn counters_of(rows: Rows, clock: VectorClock) -> List<Counter> {
  List.filled_by(clock.row.patch_count(), n => rows.patch_at(clock.row, u8(n))) + [clock.counter]
}

// Returns a counter's word as it would be if it were lowered to a clock's, if there is such a word.
inline fn CommonPast.lowered(
  self,
  rows: Rows,
  layout: Layout,
  clock: VectorClock,
  counter: Counter,
) -> Entry? {
  if counter.end() <= layout.first { return none }
  word = counter.word()
  value = layout.minimums(word, @words[layout.offset(word)], rows.clock_word(layout, clock, word))
  Entry { word, value }
}

inline fn CommonPast.put(edit self, layout: Layout, entry: Entry) {
  @words[layout.offset(entry.word)] = entry.value
}

// Lowers the words to a row's, throughout its window and from there up to `end`.
fn CommonPast.lower_to_row(edit self, rows: Rows, layout: Layout, row: Row, end: u32) {
  first = max(rows.first(row), layout.first)
  window = rows.window(row).last_items(rows.end(row).saturating_sub(first))
  start = layout.offset(first)
  layout.lower(first, edit @words[start..start + window.size], window)
  @words[start + window.size..max(layout.offset(end), start + window.size)].fill(0)
}
