// Reads what a clock has reached.
part of rows

// Whether an event is before a row's window, so that the row has reached it.
pub inline fn Rows.has_completed(self, row: Row, event: Counter) -> Bool {
  event.word() < @first(row)
}

// Whether a clock has reached an event. It reads just one lane, the event's, and doesn't branch.
pub inline fn Rows.reaches(self, layout: Layout, clock: VectorClock, event: Counter) -> Bool {
  claim if @is_well_formed(layout, clock) and is_event(layout, event) {
    result == @knows_event(layout, clock, event)
  }

  row = clock.row
  (first, end) = (@first(row), @end(row))
  mask = layout.mask_through_lane(event)

  // If the event's word isn't in the window, this reads some other word and ignores it.
  word = @pages.words[row.header() - Int(end - event.word().clamp(first, end))]
  in_window = (event.word() < end) & (word & mask >= event.value())

  // A counter has reached the event if it's at most this far above it.
  range = u64(mask - event.value())
  patches = @pages.words[row.patch_address(0)..row.patch_address(0) + 2 * most_patches]
  in_patches = counters_within(patches, event, range) & ((u32(1) << row.patch_count()) - 1) != 0
  proof {
    if @is_well_formed(layout, clock) and is_event(layout, event) {
      event_is_a_tick(layout, event)
      low_bits_compare_ticks(layout.lane_for(event), layout.tick_of(event), word)
      prove in_window
          == (layout.lane_for(event).tick_in(@word_of(row, event.word())) >= layout.tick_of(event))
        or event.word() < first
      prove every counter: Counter {
        if layout.is_in_one_lane(counter) {
          (counter.bits -% event.bits <= range)
            == layout.lane_for(event).is_reached_by(counter, layout.tick_of(event))
        }
      } by {
        range_holds_later_ticks(layout, event, counter)
      }

      prove every k in 0..most_patches {
        @patch_of(row, k) == Counter.of(patches[2 * k + 1], patches[2 * k])
      }

      some_low_bit(counters_within(patches, event, range), row.patch_count())
      prove in_patches
        == any number in 0..row.patch_count() { @patch_of(row, number).bits -% event.bits <= range }
    }
  }

  (event.word() < first) | in_window | in_patches | (clock.counter.bits -% event.bits <= range)
}

// Returns a bit for each patch that's from `low` to `range` above it.
inline fn counters_within(patches: [u32], low: Counter, range: u64) -> u32 {
  require patches.size == 2 * most_patches

  claim every k in 0..most_patches {
    has_bit32(result, k)
      == (Counter.of(patches[2 * k + 1], patches[2 * k]).bits -% low.bits <= range)
  }

  var found: u16 = 0
  for k in 0..most_patches {
    counter = Counter.of(patches[2 * k + 1], patches[2 * k])
    found |= if counter.bits -% low.bits <= range { u16(1) << k } else { 0 }
  }

  found
}

// Returns one word of a clock, with its patches and its counter. Every bit is set in a word that
// the row has left out as complete.
pub fn Rows.clock_word(self, layout: Layout, clock: VectorClock, word: u32) -> u32 {
  claim every lane: Lane {
    every tick in 1..=lane.width.largest {
      if @is_well_formed(layout, clock) and layout.is_lane(lane) and lane.word == word {
        (lane.tick_in(result) >= tick) == @knows(clock, lane, tick)
      }
    }
  }

  prove every lane: Lane {
    if layout.is_lane(lane) { lane.tick_in(u32.max_value()) == lane.width.largest }
  }

  prove every lane: Lane {
    every counter: Counter {
      if layout.is_lane(lane) and layout.is_in_one_lane(counter) {
        lane.has(counter) or lane.tick_from(counter) == 0
      }
    }
  } by {
    counter_has_one_tick(layout, counter, lane)
  }

  row = clock.row
  if word < @first(row) { return u32.max_value() }

  var value = if word < @end(row) { @window(row)[word - @first(row)] } else { 0 }
  for number in 0..row.patch_count() {
    invariant every lane: Lane {
      every tick in 1..=lane.width.largest {
        if layout.is_lane(lane) and lane.word == word {
          (lane.tick_in(value) >= tick)
            == (lane.tick_in(@word_of(row, word)) >= tick or @patches_have(row, number, lane, tick))
        }
      }
    }

    patch = @patch_at(row, number)
    if patch.word() == word { value = layout.raised(value, patch) }
  }

  if clock.counter.word() == word { layout.raised(value, clock.counter) } else { value }
}
