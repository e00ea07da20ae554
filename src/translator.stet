// Rewrites rows in a plan's new layout. Rows of about the same age mostly agree, so each is made
// from the one before, by translating just the counters that differ.
part proofs/translator, proofs/clocks

import ./columns { Link, are_pieces }
import ./lanes { Counter, Lane, adding_to_a_lane, no_counter, tick_is_under_mask }
import ./layout { Layout }
import ./plan {
  Move, Plan, changing_one_rank, counter_keeps_order, held_tick_stays, pieces_have_held_ends,
  moves_are_in_order, rank_is_a_count, sum_fits, sum_keeps_order, sum_stays_level,
}
import ./rows { Row, Rows, VectorClock, empty_row, shortest_window }

// Words are compared this many at a time, so that a u32 has a bit for each.
const batch_size = 32

pub type Translator {
  pub new_layout: Layout,

  // No row leaves out this new word, or a later one.
  first_kept: u32,

  // These have an item for each old word. live_bits covers its live lanes.
  words: List<OldWord>,
  live_bits: List<u32>,

  // All the words of the last row, where its window starts, and each live lane's rank in it.
  source: List<u32>,
  source_first: u32,
  ranks: List<u32>,

  // Its translation, which is complete before `first` and zero from `end` on, and the row where
  // that's stored.
  packed: List<u32>,
  first: Size = 0,
  end: Size = 0,
  stored: Row = empty_row,

  // The first changed_count of these are the live lanes whose ranks are out of date.
  changed: List<u32>,
  changed_count: Size = 0,
}

// live_tops has the top bit of each of a word's live lanes, whose moves start at first_move.
type OldWord { top_bits: u32 = 0, live_tops: u32 = 0, first_move: u32 = 0 }

pub fn Translator.new(
  plan: Plan,
  old_layout: Layout,
  take new_layout: Layout,
  first_kept: u32,
) -> Translator {
  proved require plan.is_sound()
    and old_layout == plan.columns.layout
    and new_layout == plan.new_layout

  claim result.new_layout == new_layout and result.is_in_step(plan, 0)
  claim every rows: Rows {
    if rows.has_empty_row() { result.has_stored(rows) }
  }

  proof moves_are_in_order(plan)
  size = old_layout.word_count()
  var words = List.filled(size, OldWord {}), live_bits = List.filled(size, u32(0))
  for index, move in reverse plan.moves {
    invariant have_tables_from(plan, words, live_bits, index)

    proof tabulating_one_more(plan, words, live_bits, index)
    edit word = words[old_layout.offset(move.from.word)]
    word.top_bits = move.from.width.top_bits
    word.live_tops |= move.from.mask() & word.top_bits
    word.first_move = u32(index)
    live_bits[old_layout.offset(move.from.word)] |= move.from.mask()
  }

  prove every lane: Lane {
    plan.sum_in(List.filled(plan.moves.size, u32(0)), lane, plan.moves.size) == 0
  } by {
    sum_stays_level(plan, List.filled(plan.moves.size, u32(0)), lane, 0, plan.moves.size)
  }

  prove every at, move in plan.moves {
    plan.rank_of(move, old_layout.last_tick(move.from)) >= 0
  } by {
    rank_is_a_count(plan, at, 0)
  }

  Translator {
    words,
    live_bits,
    source: List.filled(size, u32(0)),
    source_first: old_layout.first,
    ranks: List.filled(plan.moves.size, u32(0)),
    packed: List.filled(new_layout.word_count(), u32(0)),
    changed: List.filled(plan.moves.size + 1, u32(0)),
    new_layout,
    first_kept,
  }
}

// Whether a row is one that a real clock could have, and is stored soundly.
pub spec fn can_translate(plan: Plan, rows: Rows, row: Row) -> Bool {
  layout = plan.columns.layout
  rows.can_merge(layout, VectorClock { row, counter: no_counter })
    and rows.has_empty_row()
    and plan.is_possible(plan.moves.map(move => row_tick(rows, layout, row, move.from)))
}

// Whether a new row's words have reached just the held events that an old row's had, and are zero
// in any lane that a new task could be given. Its patches have moved like any other counters.
pub spec fn is_translation(plan: Plan, old_rows: Rows, old_row: Row, rows: Rows, row: Row) -> Bool {
  (was, now) = (plan.columns.layout, plan.new_layout)
  (every event: Counter {
    moved = plan.destination(was, event)
    if plan.roots.holds(event) {
      (row_tick(rows, now, row, now.lane_for(moved)) >= now.tick_of(moved))
        == (row_tick(old_rows, was, old_row, was.lane_for(event)) >= was.tick_of(event))
    }
  })
    and (every lane: Lane {
      if now.is_lane(lane) and not now.is_in_use(lane) { row_tick(rows, now, row, lane) == 0 }
    })
    and row.patch_count() == old_row.patch_count()
    and every number in 0..row.patch_count() {
      rows.patch_of(row, number) == plan.destination(was, old_rows.patch_of(old_row, number))
    }
}

// Whether a clock's row has all of a column's earlier lanes, wherever the clock has reached any
// event of a later one. That's why a comparison needs no links.
pub spec fn has_earlier_lanes(
  layout: Layout,
  links: [Link],
  rows: Rows,
  clock: VectorClock,
) -> Bool {
  every earlier: Lane {
    every later: Lane {
      if are_pieces(layout, links, earlier, later) and rows.knows(clock, later, 1) {
        has_earlier_lane(layout, rows, clock.row, earlier, later)
      }
    }
  }
}

// It may be in a patch, unless the later lane is in the row's words.
spec fn has_earlier_lane(layout: Layout, rows: Rows, row: Row, earlier: Lane, later: Lane) -> Bool {
  row_tick(rows, layout, row, earlier) >= layout.last_tick(earlier)
    or row_tick(rows, layout, row, later) == 0 and any number in 0..row.patch_count() {
      earlier.is_reached_by(rows.patch_of(row, number), layout.last_tick(earlier))
    }
}

// Whether a clock's counters are at recorded events, and its row has their earlier lanes.
pub spec fn is_real_clock(plan: Plan, rows: Rows, clock: VectorClock) -> Bool {
  layout = plan.columns.layout
  layout.is_recorded(clock.counter)
    and (every number in 0..clock.row.patch_count() {
      layout.is_recorded(rows.patch_of(clock.row, number))
    })
    and has_earlier_lanes(layout, plan.old_links, rows, clock)
}

// Whether a whole clock, read as a comparison reads it, has reached just the held events that it
// had before. There's no exception for a counter that's dropped, or a column that's left in pieces.
// It also has those pieces in order, as the next repacking will need if it joins them.
pub spec fn keeps_clock(
  plan: Plan,
  old_rows: Rows,
  old_clock: VectorClock,
  rows: Rows,
  row: Row,
) -> Bool {
  (was, now) = (plan.columns.layout, plan.new_layout)
  clock = VectorClock { row, counter: plan.destination(was, old_clock.counter) }
  has_earlier_lanes(now, plan.new_links, rows, clock) and every event: Counter {
    if plan.roots.holds(event) {
      rows.knows_event(now, clock, plan.destination(was, event))
        == old_rows.knows_event(was, old_clock, event)
    }
  }
}

spec fn row_tick(rows: Rows, layout: Layout, row: Row, lane: Lane) -> u32 {
  lane.tick_in(rows.full_word(layout, row, lane.word))
}

// Returns a row's translation, with a user for the caller, who has to keep it until the last row is
// done. Rows have to come in order of their ends. Neighbors whose translations are equal become one
// row.
pub fn Translator.translate(
  edit self,
  plan: Plan,
  layout: Layout,
  edit rows: Rows,
  row: Row,
) -> Row {
  spec is_ready = layout == plan.columns.layout
    and can_translate(plan, old rows, row)
    and (old self).is_in_step(plan, (old rows).end_of(row))
    and (old self).has_stored(old rows)
  claim @new_layout.has_only_closed(old @new_layout)
  claim if is_ready {
    is_translation(plan, old rows, row, rows, result) and rows.keeps_rows(old rows)
  }

  // No user of the row loses any order, whichever counter it keeps beside it.
  claim every counter: Counter {
    clock = VectorClock { row, counter }
    if is_ready and is_real_clock(plan, old rows, clock) {
      keeps_clock(plan, old rows, clock, rows, result)
    }
  } by {
    translation_keeps_clock(plan, old rows, VectorClock { row, counter }, rows, result)
  }

  claim if is_ready {
    @is_in_step(plan, (old rows).end_of(row)) and @has_stored(rows)
  }

  @read_row(plan, layout, rows, row)
  has_changed = @update_ranks(plan, layout)
  proof {
    if is_ready { sums_are_a_translation(self, plan, rows, row) }
  }

  if not has_changed and row.patch_count() == 0 { return rows.share(@stored) }

  @store(edit rows, row.patch_count())
  spec unpatched = rows
  var patched = @stored
  for number in 0..row.patch_count() {
    invariant if is_ready {
      patched.header() == @stored.header()
        and patched.patch_count() == number
        and rows.has_only_patched(unpatched, @stored, number)
        and every done in 0..number {
          rows.patch_of(patched, done) == plan.destination(layout, (old rows).patch_of(row, done))
        }
    }

    prove if is_ready {
      rows.patch_of(row, number) == (old rows).patch_of(row, number)
    }

    patched = rows.patch(patched, plan.moved(layout, rows.patch_at(row, number)))
  }

  prove if is_ready {
    every word: u32 {
      rows.full_word(@new_layout, @stored, word) == unpatched.full_word(@new_layout, @stored, word)
        and rows.full_word(plan.new_layout, patched, word) == @packed_word(word)
    }
  }

  patched
}

// Makes a row the source.
inline fn Translator.read_row(edit self, plan: Plan, layout: Layout, rows: Rows, row: Row) {
  claim @new_layout == old @new_layout
    and @packed == old @packed
    and @ranks == old @ranks
    and @first == old @first
    and @end == old @end
    and @stored == old @stored
  claim if (old self).is_in_step(plan, rows.end_of(row))
      and layout == plan.columns.layout
      and rows.first_of(row) <= rows.end_of(row) {
    @lists_changes(plan) and @has_source_ends(plan, rows.end_of(row)) and every move in plan.moves {
      @source_tick(plan, move) == row_tick(rows, layout, row, move.from)
    }
  }

  proof {
    if plan.is_sound() { moves_are_in_order(plan) }
  }

  (first, window) = rows.window_within(layout, row)
  complete = layout.latest_words(@source_first, first.saturating_sub(@source_first))
  @read_words(proof_only(plan), layout.offset(@source_first), complete)
  @read_words(proof_only(plan), layout.offset(first), window)
  @source_first = first
}

// Stores the translation as a new row, without the words at either end that it can leave out.
inline fn Translator.store(edit self, edit rows: Rows, patch_room: u8) {
  claim @new_layout.has_only_closed(old @new_layout)
  claim self
    == Translator { ..old self, new_layout: @new_layout, first: @first, end: @end, stored: @stored }
  claim if (old self).has_packed_ends() and (old rows).has_empty_row() {
    @has_packed_ends() and @has_stored(rows) and rows.has_room(old rows, @stored, patch_room)
  }

  while @end > 0 and @packed[@end - 1] == 0 { @end -= 1 }

  last_first = min(max(@end - shortest_window, 0), Int(@first_kept))
  @first = min(@first, last_first)
  while @first < last_first and @packed[@first] == @new_layout.latest_word(u32(@first)) {
    invariant if (old self).has_packed_ends() { @has_packed_ends() }

    @first += 1
  }

  @new_layout.close_before(u32(@first))
  @stored = if @end == 0 and patch_room == 0 {
    rows.share(empty_row)
  } else {
    rows.add(@new_layout, u32(@first), @packed[@first..@end], patch_room)
  }
}

// Takes the source's words from an offset on, and lists the lanes that change.
simd fn Translator.read_words(edit self, plan: ProofOnly<Plan>, offset: Size, words: [u32]) {
  claim @has_only_read(old self)
  claim if (old self).lists_changes(plan) { @has_read(old self, plan, offset, words, words.size) }

  var at: Size = 0
  while at + batch_size <= words.size {
    invariant @has_only_read(old self) and at <= words.size
    invariant if (old self).lists_changes(plan) { @has_read(old self, plan, offset, words, at) }

    start = offset + at
    batch = words[at..at + batch_size]
    source = @source[start..start + batch_size]
    live_bits = @live_bits[start..start + batch_size]
    var differing: u32 = 0
    for k in 0..batch_size {
      invariant every done in 0..batch_size {
        has_bit32(differing, done)
          == (done < k and (batch[done] ^ source[done]) & live_bits[done] != 0)
      }

      differing |= if (batch[k] ^ source[k]) & live_bits[k] != 0 { u32(1) << k } else { 0 }
    }

    spec before = self
    proof {
      if (old self).lists_changes(plan) {
        unflagged_words_are_read(self, plan, start, batch, differing)
      }
    }

    while differing != 0 {
      invariant @has_only_read(old self)
      invariant if (old self).lists_changes(plan) {
        @has_read_batch(before, plan, start, batch, differing)
      }

      proof clearing_lowest_bit(differing)
      @read_word(plan, start + differing.trailing_zeros(), batch[differing.trailing_zeros()])
      differing &= differing - 1
    }

    at += batch_size
  }

  for rest in at..words.size {
    invariant @has_only_read(old self)
    invariant if (old self).lists_changes(plan) { @has_read(old self, plan, offset, words, rest) }

    @read_word(plan, offset + rest, words[rest])
  }
}

inline fn Translator.read_word(edit self, plan: ProofOnly<Plan>, at: Size, value: u32) {
  claim @has_only_read(old self) and @source == (old @source).with_item_at(at, value)
  claim if (old self).lists_changes(plan) { @lists_changes(plan) }

  word = @words[at]
  difference = replace(edit @source[at], value) ^ value

  // Adding to the rest of a lane carries into its top bit, unless the rest is zero.
  var tops = (((difference & ~word.top_bits) +% ~word.top_bits) | difference) & word.live_tops
  spec was_listing = (old self).lists_changes(plan)
  prove every move in plan.moves {
    if was_listing
        and offset_of(plan, move) == at
        and move.from.tick_in(value) != move.from.tick_in((old @source)[at]) {
      has_bit32(tops, top_of(move.from))
    }
  } by {
    changed_lane_sets_top(move.from, (old @source)[at], value, word.live_tops)
  }

  while tops != 0 {
    invariant if was_listing { @lists_changes_but(plan, at, tops) }

    // The number of lanes is hard to predict, so they're listed four at a time.
    for _ in 0..4 {
      invariant if was_listing { @lists_changes_but(plan, at, tops) }

      proof clearing_lowest_bit(tops)
      spec earlier = self
      lower_tops = word.live_tops & (tops -% 1) & ~tops
      @changed[@changed_count] = word.first_move + u32(lower_tops.count_ones())
      @changed_count += Int(tops != 0)
      prove every place in 0..earlier.changed_count { @changed[place] == earlier.changed[place] }
      prove tops == 0 or @is_listed(word.first_move + lower_tops.count_ones())
      tops &= tops -% 1
    }
  }
}

// Brings the translation up to date with the source, and returns whether any rank changed.
fn Translator.update_ranks(edit self, plan: Plan, layout: Layout) -> Bool {
  spec is_ready = (old self).lists_changes(plan)
    and (old self).has_sums(plan)
    and (old self).has_possible_source(plan)
    and layout == plan.columns.layout
  claim @has_only_summed(old self) and @changed_count == 0 and (result or @packed == old @packed)
  claim if is_ready { @has_sums(plan) and @lists_changes(plan) }

  var changes: u32 = 0
  for done, index in @changed[..@changed_count] {
    invariant @has_only_summed(old self) and (changes != 0 or @packed == old @packed)
    invariant if is_ready { @has_sums(plan) }
    invariant if is_ready {
      every at, move in plan.moves {
        @ranks[at] == plan.rank_of(move, @source_tick(plan, move))
          or any place in done..@changed_count { @changed[place] == at }
      }
    }

    spec earlier = self
    move = plan.moves[index]
    rank = plan.rank(move, @source[layout.offset(move.from.word)])

    // A column's new counter is the sum of its lanes' ranks. This wraps if the rank has fallen.
    change = rank -% replace(edit @ranks[index], rank)
    @packed[move.to.word] +%= change <<% move.to.shift
    @first = min(@first, move.to.word)
    @end = max(@end, Int(move.to.word) + 1)
    changes |= change
    proof {
      if is_ready { one_rank_updates_sums(earlier, self, plan, index, rank) }
    }
  }

  @changed_count = 0
  changes != 0
}
