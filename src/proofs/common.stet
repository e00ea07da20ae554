// What it means to lower the common past to one more clock.
part of common

// Whether a clock has reached every tick that it has.
spec fn CommonPast.is_within(self, rows: Rows, layout: Layout, clock: VectorClock) -> Bool {
  every lane: Lane {
    every tick in 1..=lane.width.largest {
      if @covers(layout, lane) and @tick_in(layout, lane) >= tick { rows.knows(clock, lane, tick) }
    }
  }
}

// Whether a lane's new tick is the smaller of its present one and a clock's.
spec fn CommonPast.lowers_to(
  self,
  rows: Rows,
  layout: Layout,
  clock: VectorClock,
  lane: Lane,
  new_tick: u32,
) -> Bool {
  every tick in 1..=lane.width.largest {
    (new_tick >= tick) == (@tick_in(layout, lane) >= tick and rows.knows(clock, lane, tick))
  }
}

spec fn CommonPast.is_lowered_by(
  self,
  rows: Rows,
  layout: Layout,
  clock: VectorClock,
  entry: Entry,
) -> Bool {
  every lane: Lane {
    if @covers(layout, lane) and lane.word == entry.word {
      @lowers_to(rows, layout, clock, lane, lane.tick_in(entry.value))
    }
  }
}

spec fn CommonPast.is_ready(
  self,
  rows: Rows,
  layout: Layout,
  clock: VectorClock,
  last: VectorClock?,
) -> Bool {
  rows.is_well_formed(layout, clock)
    and @words.size == layout.word_count()
    and if last is some(earlier) {
      rows.is_well_formed(layout, earlier) and @is_within(rows, layout, earlier)
    } else {
      true
    }
}

spec fn CommonPast.has_lowered_to_row(
  self,
  earlier: CommonPast,
  rows: Rows,
  layout: Layout,
  row: Row,
  end: Int,
) -> Bool {
  every lane: Lane {
    was = earlier.tick_in(layout, lane)
    if @covers(layout, lane) {
      @tick_in(layout, lane)
        == if rows.first_of(row) <= lane.word < max(rows.end_of(row), end) {
          min(was, lane.tick_in(rows.full_word(layout, row, lane.word)))
        } else {
          was
        }
    }
  }
}

// Whether one of a clock's patches, or the counter beside its row, is in a lane.
spec fn has_counter_in(rows: Rows, clock: VectorClock, lane: Lane) -> Bool {
  lane.has(clock.counter)
    or any number in 0..clock.row.patch_count() { lane.has(rows.patch_of(clock.row, number)) }
}

// Past the end of both rows, a lane that has none of the clocks' counters is zero already.
proof fn rows_decide_other_words(
  was: CommonPast,
  now: CommonPast,
  rows: Rows,
  layout: Layout,
  clock: VectorClock,
  last: VectorClock?,
  end: Int,
  lane: Lane,
) {
  require was.is_ready(rows, layout, clock, last),
    now.words.size == was.words.size,
    now.covers(layout, lane)
  require now.has_lowered_to_row(was, rows, layout, clock.row, end),
    not has_counter_in(rows, clock, lane)
  require if last is some(earlier) {
    end == rows.end_of(earlier.row) and not has_counter_in(rows, earlier, lane)
  } else {
    end == layout.end()
  }

  claim was.lowers_to(rows, layout, clock, lane, now.tick_in(layout, lane))

  if last is some(earlier) and lane.word >= end { prove not rows.knows(earlier, lane, 1) }
}
