// What each stage of a merge has done to the new row's window.
part of rows

// The address of a window that's being filled, the index of its first word, and its number of
// words.
spec data Window { start: Int, first: Int, size: Int }

// A merge writes nothing at this address or after it.
spec fn Window.limit(self) -> Int { @start + max(@size + header_size, reach) }

spec fn Window.has(self, layout: Layout, lane: Lane) -> Bool {
  layout.is_lane(lane) and @first <= lane.word < @first + @size
}

spec fn is_before(counter: Counter, word: Int) -> Bool {
  counter.word() + Int(counter.value() != 0) <= word
}

spec fn Rows.tick_at(self, start: Int, first: Int, lane: Lane) -> u32 {
  lane.tick_in(@word_at(start + lane.word - first))
}

spec fn Rows.has_patches_before(self, row: Row, word: Int) -> Bool {
  every number in 0..row.patch_count() { is_before(@patch_of(row, number), word) }
}

// Whether a row is stored clear of the window, and has all of its words from the window's first on.
spec fn Rows.can_copy(self, window: Window, row: Row) -> Bool {
  @first_of(row) <= min(@end_of(row), window.first)
    and @end_of(row) <= window.first + window.size
    and (row.limit() <= window.start or window.limit() <= @start_of(row))
}

spec fn Rows.can_patch(self, window: Window, row: Row) -> Bool {
  (row.limit() <= window.start or window.limit() <= row.header())
    and @has_patches_before(row, window.first + window.size)
}

spec fn Rows.is_ready(self, layout: Layout, window: Window, clock: VectorClock) -> Bool {
  @is_well_formed(layout, clock)
    and @can_copy(window, clock.row)
    and @can_patch(window, clock.row)
    and is_before(clock.counter, window.first + window.size)
}

spec fn Rows.has_larger_words(
  self,
  earlier: Rows,
  layout: Layout,
  window: Window,
  a: Row,
  b: Row,
) -> Bool {
  every lane: Lane {
    if window.has(layout, lane) {
      @tick_at(window.start, window.first, lane) == max(
        lane.tick_in(earlier.word_of(a, lane.word)),
        lane.tick_in(earlier.word_of(b, lane.word)),
      )
    }
  }
}

spec fn Rows.has_raised(
  self,
  earlier: Rows,
  layout: Layout,
  window: Window,
  counter: Counter,
) -> Bool {
  every lane: Lane {
    if window.has(layout, lane) {
      @tick_at(window.start, window.first, lane)
        == max(earlier.tick_at(window.start, window.first, lane), lane.tick_from(counter))
    }
  }
}

// Whether any of a row's first few patches has a tick.
spec fn Rows.patches_have(self, row: Row, count: Int, lane: Lane, tick: Int) -> Bool {
  any number in 0..count { lane.tick_from(@patch_of(row, number)) >= tick }
}

spec fn Rows.has_applied(
  self,
  earlier: Rows,
  layout: Layout,
  window: Window,
  row: Row,
  count: Int,
) -> Bool {
  @pages.has_only_written(earlier.pages, window.start, window.limit()) and every lane: Lane {
    every tick: u32 {
      if window.has(layout, lane) {
        (@tick_at(window.start, window.first, lane) >= tick)
          == (earlier.tick_at(window.start, window.first, lane) >= tick
            or earlier.patches_have(row, count, lane, tick))
      }
    }
  }
}

spec fn Rows.has_patched(
  self,
  earlier: Rows,
  layout: Layout,
  window: Window,
  a: Row,
  b: Row,
) -> Bool {
  every lane: Lane {
    every tick: u32 {
      if window.has(layout, lane) {
        (@tick_at(window.start, window.first, lane) >= tick)
          == (earlier.tick_at(window.start, window.first, lane) >= tick
            or earlier.patches_have(a, a.patch_count(), lane, tick)
            or earlier.patches_have(b, b.patch_count(), lane, tick))
      }
    }
  }
}

// Whether the window has just the ticks that either clock had, and every event of its first
// `complete` words.
spec fn Rows.has_filled(
  self,
  earlier: Rows,
  layout: Layout,
  window: Window,
  a: VectorClock,
  b: VectorClock,
  complete: Int,
) -> Bool {
  0 <= complete <= window.size
    and @pages.has_only_written(earlier.pages, window.start, window.limit())
    and (every lane: Lane {
      every tick: u32 {
        if window.has(layout, lane) and tick > 0 {
          (@tick_at(window.start, window.first, lane) >= tick)
            == (earlier.knows(a, lane, tick) or earlier.knows(b, lane, tick))
        }
      }
    })
    and every lane: Lane {
      if window.has(layout, lane) and lane.word < window.first + complete {
        @tick_at(window.start, window.first, lane) >= layout.last_tick(lane)
      }
    }
}

// Whether a row reads just as it did.
spec fn Rows.has_same_row(self, earlier: Rows, row: Row) -> Bool {
  @first_of(row) == earlier.first_of(row)
    and @end_of(row) == earlier.end_of(row)
    and (every word: u32 {
      word < @first_of(row) or @word_of(row, word) == earlier.word_of(row, word)
    })
    and every number in 0..row.patch_count() {
      @patch_of(row, number) == earlier.patch_of(row, number)
    }
}

proof fn allocating_makes_ready(
  earlier: Rows,
  rows: Rows,
  layout: Layout,
  window: Window,
  clock: VectorClock,
) {
  require earlier.can_merge(layout, clock),
    rows.pages.spares_kept_words(earlier.pages, window.start, window.limit())
  require earlier.first_of(clock.row) <= window.first,
    earlier.end_of(clock.row) <= window.first + window.size
  require earlier.has_patches_before(clock.row, window.first + window.size),
    is_before(clock.counter, window.first + window.size)

  claim rows.has_same_row(earlier, clock.row) and rows.is_ready(layout, window, clock)

  prove every address in earlier.start_of(clock.row)..clock.row.limit() {
    rows.word_at(address) == earlier.word_at(address)
      and not (window.start <= address < window.limit())
  }

  spec meeting = max(window.start, earlier.start_of(clock.row))
  prove meeting >= clock.row.limit() or earlier.pages.is_kept(meeting)
}

proof fn rows_are_unchanged(
  earlier: Rows,
  rows: Rows,
  layout: Layout,
  window: Window,
  a: VectorClock,
  b: VectorClock,
) {
  require earlier.is_ready(layout, window, a), earlier.is_ready(layout, window, b)
  require rows.pages.has_only_written(earlier.pages, window.start, window.limit())

  claim rows.has_same_row(earlier, a.row) and rows.has_same_row(earlier, b.row)
  claim rows.can_patch(window, a.row) and rows.can_patch(window, b.row)
}

// A counter that's in one lane is zero in the others.
proof fn counter_has_one_tick(layout: Layout, counter: Counter, lane: Lane) {
  require layout.is_in_one_lane(counter), layout.is_lane(lane)

  claim lane.has(counter) or lane.tick_from(counter) == 0

  if counter.word() == lane.word and counter.value() != 0 and not lane.has(counter) {
    spec its_lane = layout.lane_for(counter)
    masks_are_apart(lane.width, lane.shift, its_lane.shift)
    bits_stay_in_mask(counter.value(), its_lane.mask(), lane.mask())
    tick_is_under_mask(lane, counter.value(), 0)
  }
}

proof fn raising_a_short_lane(layout: Layout, word: u32, counter: Counter) {
  require layout.is_in_one_lane(counter),
    counter.word() >= max(layout.first, layout.first_all_short)

  claim layout.width_of(counter.word()) == :bits4
    and has_maximums(:bits4, nibble_raised(word, counter.value()), word, counter.value())

  merging_gives_maximums(word, counter.value(), :bits4)
}

proof fn raising_fills_window(
  earlier: Rows,
  merged: Rows,
  raised: Rows,
  rows: Rows,
  layout: Layout,
  window: Window,
  a: VectorClock,
  b: VectorClock,
) {
  require earlier.is_ready(layout, window, a), earlier.is_ready(layout, window, b)
  require merged.has_larger_words(earlier, layout, window, a.row, b.row)
  require every lane: Lane {
    if window.has(layout, lane) {
      raised.tick_at(window.start, window.first, lane) == max(
        merged.tick_at(window.start, window.first, lane),
        max(lane.tick_from(a.counter), lane.tick_from(b.counter)),
      )
    }
  }

  require raised.has_same_row(earlier, a.row), raised.has_same_row(earlier, b.row)
  require rows.has_patched(raised, layout, window, a.row, b.row)
  require rows.pages.has_only_written(earlier.pages, window.start, window.limit()), window.size >= 0

  claim rows.has_filled(earlier, layout, window, a, b, 0)
  claim every lane: Lane {
    if window.has(layout, lane) {
      rows.tick_at(window.start, window.first, lane)
        >= merged.tick_at(window.start, window.first, lane)
    }
  }

  prove every lane: Lane {
    every counter: Counter {
      if layout.is_lane(lane) and layout.is_in_one_lane(counter) {
        lane.has(counter) or lane.tick_from(counter) == 0
      }
    }
  } by {
    counter_has_one_tick(layout, counter, lane)
  }
}

proof fn header_completes_merge(
  earlier: Rows,
  allocated: Rows,
  filled: Rows,
  rows: Rows,
  layout: Layout,
  window: Window,
  a: VectorClock,
  b: VectorClock,
  complete: Int,
  row: Row,
) {
  require allocated.has_same_row(earlier, a.row), allocated.has_same_row(earlier, b.row)
  require allocated.is_ready(layout, window, a), allocated.is_ready(layout, window, b)
  require window.first == max(max(earlier.first_of(a.row), earlier.first_of(b.row)), layout.first)
  require filled.has_filled(allocated, layout, window, a, b, complete)
  require row.header() == window.start + window.size, row.patch_count() == 0
  require rows.first_of(row) == window.first + complete,
    rows.end_of(row) == window.first + window.size
  require rows.pages.has_only_written(filled.pages, row.header(), row.header() + header_size)

  claim rows.knows_both(layout, VectorClock { row, counter: no_counter }, earlier, a, b)

  prove every lane: Lane {
    every tick: u32 {
      allocated.knows(a, lane, tick) == earlier.knows(a, lane, tick)
        and allocated.knows(b, lane, tick) == earlier.knows(b, lane, tick)
    }
  }
}
