// Works out what all of some clocks have reached, by keeping the smallest of their ticks in each
// lane. Thousands of tasks may share one long row, so like a collection, this reads each row once.
part proofs/common

import ./lanes { Counter, Lane, full_word_has_every_tick, low_bits_compare_ticks }
import ./layout { Layout }
import ./rows { Row, Rows, VectorClock, empty_row, event_is_a_tick, is_event }

// It has an item for each of the layout's words.
pub type CommonPast { words: List<u32> }

// A value for one of the words.
data Entry { word: u32, value: u32 }

pub spec fn CommonPast.tick_in(self, layout: Layout, lane: Lane) -> u32 {
  lane.tick_in(@words.get(lane.word - layout.first) else 0)
}

// Whether a lane is in one of the words that it has.
pub spec fn CommonPast.covers(self, layout: Layout, lane: Lane) -> Bool {
  layout.is_lane(lane) and lane.word - layout.first < @words.size
}

// Whether it has just the ticks that all of some clocks have reached.
pub spec fn CommonPast.is_common_to(
  self,
  rows: Rows,
  layout: Layout,
  clocks: [VectorClock],
) -> Bool {
  every lane: Lane {
    every tick in 1..=lane.width.largest {
      if @covers(layout, lane) {
        (@tick_in(layout, lane) >= tick) == every clock in clocks { rows.knows(clock, lane, tick) }
      }
    }
  }
}

// Whether an event is a tick of a lane that it covers.
pub spec fn CommonPast.can_tell(self, layout: Layout, event: Counter) -> Bool {
  lane = layout.lane_for(event)
  @covers(layout, lane) and 1 <= layout.tick_of(event) <= lane.width.largest
}

pub spec fn CommonPast.has_event(self, layout: Layout, event: Counter) -> Bool {
  @tick_in(layout, layout.lane_for(event)) >= layout.tick_of(event)
}

// Puts each row's users together, with the fewest patches first, so that no row ends before the
// last one did.
pub fn sort_by_row(edit clocks: [VectorClock], rows: Rows) {
  claim every clock: VectorClock { clocks.has(clock) == (old clocks).has(clock) }

  clocks.sort_by_int(clock => Int(clock.row.bits))
  clocks.sort_by_int(clock => rows.end(clock.row))
}

// With no clocks, the result has every event. Any order gives the same answer, but it's quickest
// after `sort_by_row`.
pub fn CommonPast.of(rows: Rows, layout: Layout, clocks: [VectorClock]) -> CommonPast {
  spec are_well_formed = every clock in clocks { rows.is_well_formed(layout, clock) }
  claim if are_well_formed { result.is_common_to(rows, layout, clocks) }

  var past = CommonPast { words: List.filled(layout.word_count(), u32.max_value()) }
  prove every lane: Lane {
    if past.covers(layout, lane) { past.tick_in(layout, lane) == lane.width.largest }
  } by {
    full_word_has_every_tick(lane)
  }

  for at, clock in clocks {
    invariant if are_well_formed { past.is_common_to(rows, layout, clocks[..at]) }

    past.lower_to(rows, layout, clock, clocks.get(at - 1))
  }

  past
}

// Returns how many words of the layout and the rows `CommonPast.of` goes through, for clocks that
// are sorted by row.
pub fn words_to_read(rows: Rows, layout: Layout, clocks: [VectorClock]) -> Int {
  var words: Int = layout.word_count(), last = empty_row
  for clock in clocks {
    if clock.row.header() != last.header() { words += rows.window(clock.row).size }
    last = clock.row
  }

  words
}

pub inline fn CommonPast.has(self, layout: Layout, event: Counter) -> Bool {
  claim if is_event(layout, event) {
    @can_tell(layout, event) and result == @has_event(layout, event)
  }

  proof {
    if is_event(layout, event) {
      event_is_a_tick(layout, event)
      low_bits_compare_ticks(
        layout.lane_for(event),
        layout.tick_of(event),
        @words.get(event.word() - layout.first) else 0,
      )
    }
  }

  @words[layout.offset(event.word())] & layout.mask_through_lane(event) >= event.value()
}

// Lowers each tick to a clock's. None is above the last clock's, so few of them need a look.
fn CommonPast.lower_to(
  edit self,
  rows: Rows,
  layout: Layout,
  clock: VectorClock,
  last: VectorClock?,
) {
  claim @words.size == old @words.size
  spec is_ready = (old self).is_ready(rows, layout, clock, last)
  claim every lane: Lane {
    if is_ready and @covers(layout, lane) {
      (old self).lowers_to(rows, layout, clock, lane, @tick_in(layout, lane))
    }
  }

  if last is some(earlier) and clock.row.includes(earlier.row) {
    if @lowered(rows, layout, clock, earlier.counter) is some(entry) { @put(layout, entry) }
    return
  }

  // Where either clock has a counter, the rows don't tell the whole story.
  var counters = rows.counters_of(clock), end = layout.end()
  if last is some(earlier) {
    counters += rows.counters_of(earlier)
    end = rows.end(earlier.row)
  }

  entries = counters.filter_map(counter => @lowered(rows, layout, clock, counter))
  prove every counter in counters {
    if counter.word() >= layout.first and counter.value() != 0 {
      any entry in entries { entry.word == counter.word() }
    }
  }

  prove every entry in entries { not is_ready or @is_lowered_by(rows, layout, clock, entry) }
  @lower_to_row(rows, layout, clock.row, end)
  prove every lane: Lane {
    if is_ready and @covers(layout, lane) and not any entry in entries { entry.word == lane.word } {
      (old self).lowers_to(rows, layout, clock, lane, @tick_in(layout, lane))
    }
  } by {
    rows_decide_other_words(old self, self, rows, layout, clock, last, end, lane)
  }

  for done, entry in entries {
    invariant @words.size == old @words.size
    invariant every lane: Lane {
      if is_ready
          and @covers(layout, lane)
          and not any at in done..entries.size { entries[at].word == lane.word } {
        (old self).lowers_to(rows, layout, clock, lane, @tick_in(layout, lane))
      }
    }

    @put(layout, entry)
  }
}

// Returns a counter's word as it would be if it were lowered to a clock's, if there is such a word.
inline fn CommonPast.lowered(
  self,
  rows: Rows,
  layout: Layout,
  clock: VectorClock,
  counter: Counter,
) -> Entry? {
  claim if counter.word() >= layout.first and counter.value() != 0 {
    result is some(entry) and entry.word == counter.word()
  }

  claim if result is some(entry) and rows.is_well_formed(layout, clock) {
    @is_lowered_by(rows, layout, clock, entry)
  }

  if counter.end() <= layout.first { return none }
  word = counter.word()
  value = layout.minimums(word, @words[layout.offset(word)], rows.clock_word(layout, clock, word))
  Entry { word, value }
}

inline fn CommonPast.put(edit self, layout: Layout, entry: Entry) {
  @words[layout.offset(entry.word)] = entry.value
}

// Lowers the words to a row's, throughout its window and from there up to `end`.
fn CommonPast.lower_to_row(edit self, rows: Rows, layout: Layout, row: Row, end: u32) {
  claim @words.size == old @words.size
  claim if rows.first_of(row) <= rows.end_of(row) {
    @has_lowered_to_row(old self, rows, layout, row, end)
  }

  (first, window) = rows.window_within(layout, row)
  start = layout.offset(first)
  layout.lower(first, edit @words[start..start + window.size], window)
  @words[start + window.size..max(layout.offset(end), start + window.size)].fill(0)
}

// Like CommonPast, but it works out just the words that it's asked about, from every clock. So its
// cost doesn't depend on the length of the layout or the rows.
pub type CommonWords { found: Map<u32, u32> = Map() }

pub fn CommonWords.new() -> CommonWords { CommonWords {} }

pub spec fn CommonWords.are_common_to(
  self,
  rows: Rows,
  layout: Layout,
  clocks: [VectorClock],
) -> Bool {
  every word, value in @found { is_common_word(rows, layout, clocks, word, value) }
}

spec fn is_common_word(
  rows: Rows,
  layout: Layout,
  clocks: [VectorClock],
  word: u32,
  value: u32,
) -> Bool {
  every lane: Lane {
    every tick in 1..=lane.width.largest {
      if layout.is_lane(lane) and lane.word == word {
        (lane.tick_in(value) >= tick) == every clock in clocks { rows.knows(clock, lane, tick) }
      }
    }
  }
}

// Whether every clock has reached an event. It has to be given the same clocks each time.
pub fn CommonWords.has(
  edit self,
  rows: Rows,
  layout: Layout,
  clocks: [VectorClock],
  event: Counter,
) -> Bool {
  spec is_ready = (old self).are_common_to(rows, layout, clocks)
    and every clock in clocks { rows.is_well_formed(layout, clock) }
  claim if is_ready { @are_common_to(rows, layout, clocks) }
  claim if is_ready and is_event(layout, event) {
    result == every clock in clocks { rows.knows_event(layout, clock, event) }
  }

  value =
    @found.get_or_insert_by(event.word(), () => common_word(rows, layout, clocks, event.word()))
  proof {
    if is_event(layout, event) {
      event_is_a_tick(layout, event)
      low_bits_compare_ticks(layout.lane_for(event), layout.tick_of(event), value)
    }
  }

  value & layout.mask_through_lane(event) >= event.value()
}

fn common_word(rows: Rows, layout: Layout, clocks: [VectorClock], word: u32) -> u32 {
  spec are_well_formed = every clock in clocks { rows.is_well_formed(layout, clock) }
  claim if are_well_formed { is_common_word(rows, layout, clocks, word, result) }

  var value = u32.max_value()
  prove every lane: Lane {
    if layout.is_lane(lane) { lane.tick_in(value) == lane.width.largest }
  }

  for at, clock in clocks {
    invariant if are_well_formed { is_common_word(rows, layout, clocks[..at], word, value) }

    value = layout.minimums(word, value, rows.clock_word(layout, clock, word))
  }

  value
}
