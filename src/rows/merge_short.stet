// Merges the common kind of window, which is short and has only short lanes.
part of rows

// Fills a window of short lanes that's within reach, and returns how many words it can leave out.
// A window's size is hard to predict, so this merges all the words in reach, without a branch.
inline fn Rows.merge_short(
  edit self,
  layout: Layout,
  start: Size,
  first: u32,
  size: Size,
  a: VectorClock,
  b: VectorClock,
) -> Int {
  proved require size <= reach
    and first >= layout.first_all_short
    and first >= layout.first
    and first + size <= u32.max_value()

  spec window = Window { start, first, size }
  spec is_ready = (old self).is_ready(layout, window, a) and (old self).is_ready(layout, window, b)
  claim if is_ready { @has_filled(old self, layout, window, a, b, result) }

  first_block = @merge_short_blocks(start, first, a.row, b.row)
  spec merged = self
  @raise_short(proof_only(layout), start, first, size, a.counter)
  @raise_short(proof_only(layout), start, first, size, b.counter)
  spec raised = self
  proof {
    if is_ready { rows_are_unchanged(old self, raised, layout, window, a, b) }
  }

  if a.row.patch_count() | b.row.patch_count() != 0 {
    @apply_patches(layout, start, first, size, a.row, b.row)
  }

  proof {
    if is_ready {
      raising_fills_window(old self, merged, raised, self, layout, window, a, b)
    }
  }

  // Only the first block is checked, so a long run of complete words takes a few merges to drop.
  min(
    words_in_common(first_block, layout.latest_words(first, block_size)),
    max(size - shortest_window, 0),
  )
}

// Fills the words in reach with the larger of two rows' short counters, and returns the first
// block.
inline fn Rows.merge_short_blocks(
  edit self,
  start: Size,
  first: u32,
  a: Row,
  b: Row,
) -> [u32; block_size] {
  claim @pages.has_only_written(old @pages, start, start + reach)
  claim every k in 0..block_size { result[k] == @word_at(start + k) }
  claim every at in 0..reach {
    has_maximums(
      :bits4,
      @word_at(start + at),
      (old self).word_of(a, first + at),
      (old self).word_of(b, first + at),
    )
  }

  a_size = Int(max(@end(a), first) - first)
  b_size = Int(max(@end(b), first) - first)
  var blocks = [[u32(0); block_size]; blocks_in_reach]
  a_words = @pages.words[a.header() - a_size..a.header() - a_size + reach]
  b_words = @pages.words[b.header() - b_size..b.header() - b_size + reach]
  for n in 0..blocks_in_reach {
    invariant every done in 0..n {
      every k in 0..block_size {
        has_maximums(
          :bits4,
          blocks[done][k],
          @word_of(a, first + done * block_size + k),
          @word_of(b, first + done * block_size + k),
        )
      }
    }

    blocks[n] = short_block_maximums(block_of(a_words, a_size, n), block_of(b_words, b_size, n))
  }

  edit window = @pages.words[start..start + reach]
  for n in 0..blocks_in_reach {
    invariant every at in 0..n * block_size {
      window[at] == blocks[at / block_size][at % block_size]
    }

    for k in 0..block_size { window[n * block_size + k] = blocks[n][k] }
  }

  blocks[0]
}

// Like `raise`, with no branch. A counter from before the window goes where the header will be.
inline fn Rows.raise_short(
  edit self,
  layout: ProofOnly<Layout>,
  start: Size,
  first: u32,
  size: Size,
  counter: Counter,
) {
  proved require first >= layout.first_all_short
    and first >= layout.first
    and first + size <= u32.max_value()

  claim @pages.has_only_written(old @pages, start, start + size + 1)
  claim if layout.is_in_one_lane(counter) {
    @has_raised(old self, layout, Window { start, first, size }, counter)
  }

  proof {
    if layout.is_in_one_lane(counter) and counter.word() >= first {
      raising_a_short_lane(layout, @word_at(start + counter.word() - first), counter)
    }
  }

  edit word = @pages.words[start + min(Int(counter.word() -% first), size)]
  word = nibble_raised(word, counter.value())
}
