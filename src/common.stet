// Works out what all of some clocks have reached, by keeping the smallest of their ticks in each
// lane. Thousands of tasks may share one long row, so like a collection, this reads each row once.
import ./lanes { Counter }
import ./layout { Layout }
import ./rows { Row, Rows, VectorClock }

// It has an item for each of the layout's words.
pub type CommonPast { words: List<u32> }

// With no clocks, the result has every event.
pub fn CommonPast.of(rows: Rows, layout: Layout, take clocks: List<VectorClock>) -> CommonPast {
  // Any order gives the same answer. This one keeps each row's users together, and no row ends
  // before the last one did.
  clocks.sort_by_int(clock => clock.row.header())
  clocks.sort_by_int(clock => rows.end(clock.row))

  var past = CommonPast { words: List.filled(layout.word_count(), u32.max_value()) }
  for at, clock in clocks {
    // A clock's counters can be ahead of its row, so what they reach is put back afterward.
    kept = past.lowered(layout, counters_of(rows, layout, clock))
    if clocks.get(at - 1) is some(last) {
      past.lower_after(rows, layout, last, clock.row)
    } else {
      past.lower_before(rows, layout, layout.end(), clock.row)
    }

    past.raise(layout, kept)
  }

  past
}

pub inline fn CommonPast.has(self, layout: Layout, event: Counter) -> Bool {
  @words[layout.offset(event.word())] & layout.mask_through_lane(event) >= event.value()
}

// Returns a clock's patches and the counter beside its row, apart from any that say nothing.
fn counters_of(rows: Rows, layout: Layout, clock: VectorClock) -> List<Counter> {
  var counters = List.filled_by(clock.row.patch_count(), n => rows.patch_at(clock.row, u8(n)))
  counters.push(clock.counter)
  counters.retain(counter => counter.end() > layout.first)
  counters
}

// Lowers each counter to the common past's tick in its lane.
fn CommonPast.lowered(self, layout: Layout, take counters: List<Counter>) -> List<Counter> {
  for edit counter in counters {
    word = counter.word()
    counter = Counter.of(word, layout.minimums(word, @words[layout.offset(word)], counter.value()))
  }

  counters
}

fn CommonPast.raise(edit self, layout: Layout, counters: [Counter]) {
  for counter in counters {
    edit word = @words[layout.offset(counter.word())]
    word = layout.raised(word, counter)
  }
}

// Lowers the words to a row's, given a clock that they're already within. They can only be ahead of
// that clock's own row where its counters are.
fn CommonPast.lower_after(edit self, rows: Rows, layout: Layout, last: VectorClock, row: Row) {
  for counter in counters_of(rows, layout, last) {
    word = counter.word()
    if word < rows.first(row) { continue }
    stored = rows.window(row).get(word - rows.first(row)) else 0
    @words[layout.offset(word)] = layout.minimums(word, @words[layout.offset(word)], stored)
  }

  if row.header() != last.row.header() { @lower_before(rows, layout, rows.end(last.row), row) }
}

// Lowers the words to a row's, throughout its window and from there up to `end`.
fn CommonPast.lower_before(edit self, rows: Rows, layout: Layout, end: u32, row: Row) {
  first = max(rows.first(row), layout.first)
  window = rows.window(row).last_items(rows.end(row).saturating_sub(first))
  start = layout.offset(first)
  layout.lower(first, edit @words[start..start + window.size], window)
  @words[start + window.size..max(layout.offset(end), start + window.size)].fill(0)
}
