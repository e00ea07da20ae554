// Merges the windows that are too long for `merge_short`, or have lanes of other widths.
part of rows

// Like merge_short, for a window of any size, whose lanes may have any widths.
simd fn Rows.merge_any(
  edit self,
  layout: Layout,
  start: Size,
  first: u32,
  size: Size,
  a: VectorClock,
  b: VectorClock,
) -> Int {
  spec window = Window { start, first, size }
  spec is_ready = (old self).is_ready(layout, window, a) and (old self).is_ready(layout, window, b)
  claim if is_ready { @has_filled(old self, layout, window, a, b, result) }

  if size <= block_size {
    @merge_block(layout, start, first, a.row, b.row)
  } else {
    @merge_words(layout, start, first, size, a.row, b.row)
  }

  spec merged = self
  @words_merged += size
  @raise(layout, start, first, a.counter)
  @raise(layout, start, first, b.counter)
  spec raised = self
  proof {
    if is_ready { rows_are_unchanged(old self, raised, layout, window, a, b) }
  }

  if a.row.patch_count() | b.row.patch_count() != 0 {
    @apply_patches(layout, start, first, size, a.row, b.row)
  }

  proof {
    if is_ready {
      raising_fills_window(old self, merged, raised, self, layout, window, a, b)
    }
  }

  words = @pages.words[start..start + max(size - shortest_window, 0)]
  words.common_prefix(layout.latest_words(first, words.size)).size
}

// Like merge_words, for a window that fits in a block, as when there are only a few long tasks.
inline fn Rows.merge_block(edit self, layout: Layout, start: Size, first: u32, a: Row, b: Row) {
  claim @pages.has_only_written(old @pages, start, start + block_size)
  claim @has_larger_words(old self, layout, Window { start, first, size: block_size }, a, b)

  block = layout.block_maximums(first, @first_block(a, first), @first_block(b, first))
  @pages.words[start..start + block_size].copy_from(block)
}

inline fn Rows.first_block(self, row: Row, first: u32) -> [u32; block_size] {
  claim every k in 0..block_size { result[k] == @word_of(row, first + k) }

  size = Int(@end(row).saturating_sub(first))
  block_of(@pages.words[row.header() - size..row.header() - size + reach], size, 0)
}

// Fills a window at `start` with the larger of two rows' counters.
fn Rows.merge_words(
  edit self,
  layout: Layout,
  start: Size,
  first: u32,
  size: Size,
  a: Row,
  b: Row,
) {
  spec window = Window { start, first, size }
  claim if (old self).can_copy(window, a) and (old self).can_copy(window, b) {
    @pages.has_only_written(old @pages, start, start + size)
      and @has_larger_words(old self, layout, window, a, b)
  }

  (longer, shorter) = if @end(a) >= @end(b) { (a, b) } else { (b, a) }
  copied = Int(@end(longer).saturating_sub(first))
  @pages.words.copy_items(longer.header() - copied, start, copied)
  @pages.words[start + copied..start + size].fill(0)

  spec can_copy = (old self).can_copy(window, a) and (old self).can_copy(window, b)
  prove if can_copy {
    @pages.has_only_written(old @pages, start, start + size) and every at in 0..size {
      @word_at(start + at) == (old self).word_of(longer, first + at)
    }
  }

  merged = Int(@end(shorter).saturating_sub(first))
  source = shorter.header() - merged
  @pages.words.edit_split(max(start, source), (edit low, edit high) => {
    if source < start {
      layout.merge(first, edit high[..merged], low[source..source + merged])
    } else {
      layout.merge(first, edit low[start..start + merged], high[..merged])
    }
  })

  prove if can_copy {
    every at in 0..size {
      has_maximums(
        layout.width_of(first + at),
        @word_at(start + at),
        (old self).word_of(longer, first + at),
        (old self).word_of(shorter, first + at),
      )
    }
  }
}
