// Merges two clocks into a new row. `merge_short` or `merge_any` fills its window, and both use the
// steps here to raise that to the clocks' patches.
part of rows

// Whether a clock is well formed, and the pages are keeping all of its row.
pub spec fn Rows.can_merge(self, layout: Layout, clock: VectorClock) -> Bool {
  @pages.is_sound()
    and @is_well_formed(layout, clock)
    and every address in @start_of(clock.row)..clock.row.limit() { @pages.is_kept(address) }
}

// Whether a clock has reached just those recorded events that either of two earlier clocks had.
pub spec fn Rows.knows_both(
  self,
  layout: Layout,
  clock: VectorClock,
  earlier: Rows,
  a: VectorClock,
  b: VectorClock,
) -> Bool {
  every lane: Lane {
    every tick in 1..=layout.last_tick(lane) {
      if layout.is_lane(lane) {
        @knows(clock, lane, tick) == (earlier.knows(a, lane, tick) or earlier.knows(b, lane, tick))
      }
    }
  }
}

// Returns a new row that has all that two clocks know, no patches, and one user. It leaves out no
// more words from `first_kept` on than they did.
pub inline fn Rows.merge(
  edit self,
  edit layout: Layout,
  a: VectorClock,
  b: VectorClock,
  patch_room: u8 = 0,
  first_kept: u32 = u32.max_value(),
) -> Row {
  claim layout.has_only_closed(old layout)
  claim if (old self).can_merge(old layout, a) and (old self).can_merge(old layout, b) {
    @knows_both(old layout, VectorClock { row: result, counter: no_counter }, old self, a, b)
      and @keeps_rows(old self)
  }

  first = max(max(@first(a.row), @first(b.row)), layout.first)
  var end = max(max(@end(a.row), @end(b.row)), max(max(a.counter.end(), b.counter.end()), first))
  if a.row.patch_count() | b.row.patch_count() != 0 {
    end = max(end, max(@end_of_patches(a.row), @end_of_patches(b.row)))
  }

  size = Int(end - first)
  start = @pages.allocate(size + header_size + 2 * Int(patch_room))
  spec window = Window { start, first, size }
  spec allocated = self
  spec is_sound = (old self).can_merge(layout, a) and (old self).can_merge(layout, b)
  proof {
    if is_sound {
      allocating_makes_ready(old self, self, layout, window, a)
      allocating_makes_ready(old self, self, layout, window, b)
    }
  }

  droppable = if size > reach or first < layout.first_all_short {
    @merge_any(layout, start, first, size, a, b)
  } else {
    @merge_short(layout, start, first, size, a, b)
  }

  spec filled = self
  complete = min(droppable, Int(first_kept.saturating_sub(first)))
  layout.close_before(first + u32(complete))
  row = @write_header(layout, start + size, first + u32(complete), end)
  proof {
    if is_sound {
      header_completes_merge(
        old self,
        allocated,
        filled,
        self,
        old layout,
        window,
        a,
        b,
        complete,
        row,
      )
    }
  }

  row
}

fn Rows.end_of_patches(self, row: Row) -> u32 {
  claim @has_patches_before(row, result)

  var end: u32 = 0
  for number in 0..row.patch_count() { end = max(end, @patch_at(row, number).end()) }
  end
}

fn Rows.apply_patches(
  edit self,
  layout: Layout,
  start: Size,
  first: u32,
  size: Size,
  a: Row,
  b: Row,
) {
  spec window = Window { start, first, size }
  claim if (old self).can_patch(window, a) and (old self).can_patch(window, b) {
    @pages.has_only_written(old @pages, start, window.limit())
      and @has_patched(old self, layout, window, a, b)
  }

  @raise_to_patches(layout, start, first, size, a)
  prove if (old self).can_patch(window, a) and (old self).can_patch(window, b) {
    every number in 0..b.patch_count() { @patch_of(b, number) == (old self).patch_of(b, number) }
  }

  @raise_to_patches(layout, start, first, size, b)
}

inline fn Rows.raise_to_patches(
  edit self,
  layout: Layout,
  start: Size,
  first: u32,
  _size: Size,
  row: Row,
) {
  spec window = Window { start, first, size: _size }
  claim if (old self).can_patch(window, row) {
    @has_applied(old self, layout, window, row, row.patch_count())
  }

  for number in 0..row.patch_count() {
    invariant if (old self).can_patch(window, row) {
      @has_applied(old self, layout, window, row, number)
    }

    prove if (old self).can_patch(window, row) {
      @patch_of(row, number) == (old self).patch_of(row, number)
    }

    @raise(layout, start, first, @patch_at(row, number))
  }
}

// Makes the window at `start` reach a counter.
inline fn Rows.raise(edit self, layout: Layout, start: Size, first: u32, counter: Counter) {
  claim @pages.has_only_written(old @pages, start, start + counter.word() - first + 1)
  claim every lane: Lane {
    if layout.is_lane(lane) and lane.word >= first {
      @tick_at(start, first, lane)
        == max((old self).tick_at(start, first, lane), lane.tick_from(counter))
    }
  }

  if counter.end() <= first { return }
  edit word = @pages.words[start + Int(counter.word() - first)]
  word = layout.raised(word, counter)
}
