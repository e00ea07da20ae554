// Rewrites rows in a plan's new layout. Rows of about the same age mostly agree, so each is made
// from the one before, by translating just the counters that differ.
import ./layout { Layout }
import ./plan { Plan }
import ./rows { Row, Rows, empty_row, shortest_window }

// Words are compared this many at a time.
const block_size = 32

pub type Translator {
  pub new_layout: Layout,

  // These have an item for each old word. live_bits covers its live lanes.
  words: List<OldWord>,
  live_bits: List<u32>,

  // All the words of the last row, where its window starts, and each live lane's rank in it.
  source: List<u32>,
  source_first: u32,
  ranks: List<u32>,

  // Its translation, which is complete before `first` and zero from `end` on, and the row where
  // that's stored.
  packed: List<u32>,
  first: Size = 0,
  end: Size = 0,
  stored: Row = empty_row,

  // The first changed_count of these are the live lanes whose ranks are out of date.
  changed: List<u32>,
  changed_count: Size = 0,
}

// live_tops has the top bit of each of a word's live lanes, whose moves start at first_move.
type OldWord { top_bits: u32 = 0, live_tops: u32 = 0, first_move: u32 = 0 }

pub fn Translator.new(plan: Plan, old_layout: Layout, take new_layout: Layout) -> Translator {
  size = old_layout.word_count()
  var words = List.filled(size, OldWord {}), live_bits = List.filled(size, u32(0))
  for index, move in reverse plan.moves {
    edit word = words[old_layout.offset(move.from.word)]
    word.top_bits = move.from.width.top_bits
    word.live_tops |= move.from.mask() & word.top_bits
    word.first_move = u32(index)
    live_bits[old_layout.offset(move.from.word)] |= move.from.mask()
  }

  Translator {
    words,
    live_bits,
    source: List.filled(size, u32(0)),
    source_first: old_layout.first,
    ranks: List.filled(plan.moves.size, u32(0)),
    packed: List.filled(new_layout.word_count(), u32(0)),
    changed: List.filled(plan.moves.size + 1, u32(0)),
    new_layout,
  }
}

// Returns a row's translation, with a user for the caller, who has to keep it until the last row is
// done. Rows have to come in order of their ends. Neighbors whose translations are equal become one
// row.
pub fn Translator.translate(
  edit self,
  plan: Plan,
  layout: Layout,
  edit rows: Rows,
  row: Row,
) -> Row {
  claim @new_layout.has_only_closed(old @new_layout)

  first = max(rows.first(row), layout.first)
  complete = layout.latest_words(@source_first, first.saturating_sub(@source_first))
  @read_words(layout.offset(@source_first), complete)
  @read_words(
    layout.offset(first),
    rows.window(row).last_items(rows.end(row).saturating_sub(first)),
  )
  @source_first = first
  if not @update_ranks(plan, layout) and row.patch_count() == 0 { return rows.share(@stored) }

  while @end > 0 and @packed[@end - 1] == 0 { @end -= 1 }
  last_first = max(@end - shortest_window, 0)
  @first = min(@first, last_first)
  while @first < last_first and @packed[@first] == @new_layout.latest_word(u32(@first)) {
    @first += 1
  }

  @new_layout.close_before(u32(@first))
  @stored = if @end == 0 and row.patch_count() == 0 {
    rows.share(empty_row)
  } else {
    rows.add(@new_layout, u32(@first), @packed[@first..@end], row.patch_count())
  }

  var patched = @stored
  for number in 0..row.patch_count() {
    patched = rows.patch(patched, plan.moved(layout, rows.patch_at(row, number)))
  }

  patched
}

// Takes the source's words from an offset on, and lists the lanes that change.
simd fn Translator.read_words(edit self, offset: Size, words: [u32]) {
  var at: Size = 0
  while at + block_size <= words.size {
    start = offset + at
    block = words[at..at + block_size]
    source = @source[start..start + block_size]
    live_bits = @live_bits[start..start + block_size]
    var differing: u32 = 0
    for k in 0..block_size {
      differing |= if (block[k] ^ source[k]) & live_bits[k] != 0 { u32(1) << k } else { 0 }
    }

    while differing != 0 {
      @read_word(start + differing.trailing_zeros(), block[differing.trailing_zeros()])
      differing &= differing - 1
    }

    at += block_size
  }

  for rest in at..words.size { @read_word(offset + rest, words[rest]) }
}

inline fn Translator.read_word(edit self, at: Size, value: u32) {
  word = @words[at]
  difference = replace(edit @source[at], value) ^ value

  // Adding to the rest of a lane carries into its top bit, unless the rest is zero.
  var tops = (((difference & ~word.top_bits) +% ~word.top_bits) | difference) & word.live_tops
  while tops != 0 {
    // The number of lanes is hard to predict, so they're listed four at a time.
    for _ in 0..4 {
      lower_tops = word.live_tops & (tops -% 1) & ~tops
      @changed[@changed_count] = word.first_move + u32(lower_tops.count_ones())
      @changed_count += Int(tops != 0)
      tops &= tops -% 1
    }
  }
}

// Brings the translation up to date with the source, and returns whether any rank changed.
fn Translator.update_ranks(edit self, plan: Plan, layout: Layout) -> Bool {
  var changes: u32 = 0
  for index in @changed[..@changed_count] {
    move = plan.moves[index]
    rank = plan.rank(move, @source[layout.offset(move.from.word)])

    // A column's new counter is the sum of its lanes' ranks. This wraps if the rank has fallen.
    change = rank -% replace(edit @ranks[index], rank)
    @packed[move.to.word] +%= change <<% move.to.shift
    @first = min(@first, move.to.word)
    @end = max(@end, Int(move.to.word) + 1)
    changes |= change
  }

  @changed_count = 0
  changes != 0
}
