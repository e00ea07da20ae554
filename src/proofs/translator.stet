// What a translator keeps true between rows, and while it reads and sums one.
part of translator

spec fn offset_of(plan: Plan, move: Move) -> Int { move.from.word - plan.columns.layout.first }

spec fn top_of(lane: Lane) -> Int { lane.shift + lane.width.bits - 1 }

spec fn bits_below(bit: Int) -> u32 {
  if 0 <= bit < 32 { (u32(1) << bit) - 1 } else { 0 }
}

spec fn Translator.source_tick(self, plan: Plan, move: Move) -> u32 {
  move.from.tick_in(@source.get(offset_of(plan, move)) else 0)
}

spec fn Translator.packed_word(self, word: Int) -> u32 { @packed.get(word) else 0 }

// Whether a word's entry leads from a lane's top bit to the index of its move.
spec fn OldWord.finds(self, live_bits: u32, lane: Lane, index: Int) -> Bool {
  lane.is_aligned()
    and @top_bits == lane.width.top_bits
    and has_bit32(@live_tops, top_of(lane))
    and @first_move + (@live_tops & bits_below(top_of(lane))).count_ones() == index
    and live_bits & lane.mask() == lane.mask()
}

spec fn have_tables(plan: Plan, words: [OldWord], live_bits: [u32], from: Int) -> Bool {
  every index, move in plan.moves {
    index < from
      or words.get(offset_of(plan, move)) is some(word)
        and live_bits.get(offset_of(plan, move)) is some(bits)
        and word.finds(bits, move.from, index)
  }
}

// The tables are filled backward, so nothing is in them before the lane of the move at `from`.
spec fn have_tables_from(plan: Plan, words: [OldWord], live_bits: [u32], from: Int) -> Bool {
  words.size == live_bits.size
    and have_tables(plan, words, live_bits, from)
    and every at, word in words {
      if plan.moves.get(from) is some(move) and at >= offset_of(plan, move) {
        at > offset_of(plan, move)
          or word.first_move == from and word.live_tops & bits_below(top_of(move.from)) == 0
      } else {
        word.live_tops == 0
      }
    }
}

spec fn Translator.is_listed(self, index: Int) -> Bool {
  any place in 0..@changed_count { @changed.get(place) is some(listed) and listed == index }
}

// Whether each lane whose rank is out of date is listed, or is among some in one word that are
// about to be.
spec fn Translator.lists_changes_but(self, plan: Plan, at: Int, tops: u32) -> Bool {
  @ranks.size == plan.moves.size
    and have_tables(plan, @words, @live_bits, 0)
    and every index, move in plan.moves {
      @ranks[index] == plan.rank_of(move, @source_tick(plan, move))
        or @is_listed(index)
        or offset_of(plan, move) == at and has_bit32(tops, top_of(move.from))
    }
}

spec fn Translator.lists_changes(self, plan: Plan) -> Bool { @lists_changes_but(plan, -1, 0) }

spec fn Translator.has_only_read(self, earlier: Translator) -> Bool {
  @source.size == earlier.source.size
    and self
      == Translator { ..earlier, source: @source, changed: @changed, changed_count: @changed_count }
}

spec fn Translator.has_only_summed(self, earlier: Translator) -> Bool {
  @ranks.size == earlier.ranks.size
    and self == Translator {
      ..earlier,
      ranks: @ranks,
      packed: @packed,
      first: @first,
      end: @end,
      changed_count: @changed_count,
    }
}

// Whether the source has the first few of some words at an offset, and is otherwise as it was.
spec fn Translator.has_read(
  self,
  earlier: Translator,
  plan: Plan,
  offset: Int,
  words: [u32],
  count: Int,
) -> Bool {
  @lists_changes(plan) and every move in plan.moves {
    at = offset_of(plan, move) - offset
    @source_tick(plan, move)
      == if at < count and words.get(at) is some(word) {
        move.from.tick_in(word)
      } else {
        earlier.source_tick(plan, move)
      }
  }
}

// The same for a batch, apart from the words that have a bit in `unread`.
spec fn Translator.has_read_batch(
  self,
  earlier: Translator,
  plan: Plan,
  offset: Int,
  batch: [u32],
  unread: u32,
) -> Bool {
  @lists_changes(plan) and every move in plan.moves {
    at = offset_of(plan, move) - offset
    if batch.get(at) is some(word) {
      has_bit32(unread, at) or @source_tick(plan, move) == move.from.tick_in(word)
    } else {
      @source_tick(plan, move) == earlier.source_tick(plan, move)
    }
  }
}

// Whether the packed words are complete before `first`, and zero from `end` on.
spec fn Translator.has_packed_ends(self) -> Bool {
  every word: u32 {
    (word >= @first or @packed_word(word) == @new_layout.latest_of(word))
      and (word < @end or @packed_word(word) == 0)
  }
}

// Whether each new lane has the sum of the ranks that go to it.
spec fn Translator.has_sums(self, plan: Plan) -> Bool {
  plan.is_sound() and plan.allows(@ranks) and @has_packed_ends() and every lane: Lane {
    if plan.new_layout.is_lane(lane) {
      lane.tick_in(@packed_word(lane.word)) == plan.sum_in(@ranks, lane, plan.moves.size)
    }
  }
}

spec fn Translator.has_possible_source(self, plan: Plan) -> Bool {
  every move in plan.moves {
    @source_tick(plan, move) <= plan.columns.layout.last_tick(move.from)
  }
}

spec fn Translator.has_source_ends(self, plan: Plan, end: Int) -> Bool {
  every move in plan.moves {
    (move.from.word >= @source_first
        or @source_tick(plan, move) == plan.columns.layout.last_tick(move.from))
      and (move.from.word < end or @source_tick(plan, move) == 0)
  }
}

// Whether it's ready for a row that ends at a word or after it.
spec fn Translator.is_in_step(self, plan: Plan, end: Int) -> Bool {
  @new_layout.has_only_closed(plan.new_layout)
    and @lists_changes(plan)
    and @has_sums(plan)
    and @has_source_ends(plan, end)
}

// Whether the last row that it stored still has the packed words.
spec fn Translator.has_stored(self, rows: Rows) -> Bool {
  @stored.patch_count() == 0 and every word: u32 {
    rows.full_word(@new_layout, @stored, word) == @packed_word(word)
  }
}

proof fn sums_are_a_translation(translator: Translator, plan: Plan, rows: Rows, row: Row) {
  spec was = plan.columns.layout
  spec now = plan.new_layout

  require can_translate(plan, rows, row),
    translator.has_sums(plan),
    translator.lists_changes(plan),
    translator.changed_count == 0
  require every move in plan.moves {
    translator.source_tick(plan, move) == row_tick(rows, was, row, move.from)
  }

  claim every event: Counter {
    moved = plan.destination(was, event)
    if plan.roots.holds(event) {
      (now.lane_for(moved).tick_in(translator.packed_word(moved.word())) >= now.tick_of(moved))
        == (row_tick(rows, was, row, was.lane_for(event)) >= was.tick_of(event))
    }
  } by {
    sum_keeps_order(
      plan,
      plan.moves.map(move => row_tick(rows, was, row, move.from)),
      translator.ranks,
      event,
    )
  }

  claim every lane: Lane {
    if now.is_lane(lane) and not now.is_in_use(lane) {
      lane.tick_in(translator.packed_word(lane.word)) == 0
    }
  } by {
    sum_stays_level(plan, translator.ranks, lane, 0, plan.moves.size)
  }
}

proof fn clearing_lowest_bit(bits: u32) {
  claim every bit in 0..32 {
    has_bit32(bits & (bits -% 1), bit) == (has_bit32(bits, bit) and bit != bits.trailing_zeros())
  }

  claim bits == 0
    or bits.trailing_zeros() < 32 and (bits -% 1) & ~bits == bits_below(bits.trailing_zeros())
}

proof fn changed_lane_sets_top(lane: Lane, a: u32, b: u32, live_tops: u32) {
  require lane.is_aligned(), has_bit32(live_tops, top_of(lane)), lane.tick_in(a) != lane.tick_in(b)

  spec rest = ~lane.width.top_bits
  claim has_bit32(((((a ^ b) & rest) +% rest) | (a ^ b)) & live_tops, top_of(lane)) by {
    cases lane.width
  }
}

proof fn unflagged_words_are_read(
  translator: Translator,
  plan: Plan,
  start: Int,
  batch: [u32],
  differing: u32,
) {
  require translator.lists_changes(plan), batch.size == batch_size
  require 0 <= start, start + batch_size <= min(translator.source.size, translator.live_bits.size)
  require every k in 0..batch_size {
    has_bit32(differing, k)
      or (batch[k] ^ translator.source[start + k]) & translator.live_bits[start + k] == 0
  }

  claim translator.has_read_batch(translator, plan, start, batch, differing)

  prove every move in plan.moves {
    at = offset_of(plan, move)
    if start <= at < start + batch_size and not has_bit32(differing, at - start) {
      translator.source_tick(plan, move) == move.from.tick_in(batch[at - start])
    }
  } by {
    spec at = offset_of(plan, move)
    if start <= at < start + batch_size and not has_bit32(differing, at - start) {
      same_live_bits_have_same_tick(
        move.from,
        batch[at - start],
        translator.source[at],
        translator.live_bits[at],
      )
    }
  }
}

proof fn same_live_bits_have_same_tick(lane: Lane, a: u32, b: u32, live_bits: u32) {
  require (a ^ b) & live_bits == 0, live_bits & lane.mask() == lane.mask()

  claim lane.tick_in(a) == lane.tick_in(b)

  tick_is_under_mask(lane, a, b)
}

proof fn lane_has_one_top(lane: Lane) {
  require lane.is_aligned()

  claim top_of(lane) < 32 and lane.mask() & lane.width.top_bits == u32(1) << top_of(lane)
}

// A bit that's set below all the others adds one to the count below each of them.
proof fn setting_a_lower_bit(bits: u32, low: Int, high: Int) {
  require 0 <= low < high < 32, not has_bit32(bits, low)

  claim ((bits | (u32(1) << low)) & bits_below(high)).count_ones()
    == (bits & bits_below(high)).count_ones() + 1

  claim has_bit32(bits | (u32(1) << low), high) == has_bit32(bits, high)
}

proof fn setting_the_lowest_bit(bits: u32, low: Int, high: Int) {
  require 0 <= low < 32, bits == 0 or low < high < 32 and bits & bits_below(high) == 0

  claim not has_bit32(bits, low)
    and has_bit32(bits | (u32(1) << low), low)
    and (bits | (u32(1) << low)) & bits_below(low) == 0
}

proof fn adding_bits_keeps_a_mask(bits: u32, added: u32, mask: u32) {
  claim (bits | added) & added == added and (bits & mask != mask or (bits | added) & mask == mask)
}

proof fn tabulating_one_more(plan: Plan, words: [OldWord], live_bits: [u32], index: Int) {
  require plan.is_sound(),
    0 <= index < plan.moves.size,
    have_tables_from(plan, words, live_bits, index + 1)

  spec lane = plan.moves[index].from
  spec at = offset_of(plan, plan.moves[index])
  claim if 0 <= at < words.size and index < 1 << 32 {
    word = OldWord {
      top_bits: lane.width.top_bits,
      live_tops: words[at].live_tops | (lane.mask() & lane.width.top_bits),
      first_move: u32(index),
    }

    have_tables_from(
      plan,
      words.with_item_at(at, word),
      live_bits.with_item_at(at, live_bits[at] | lane.mask()),
      index,
    )
  }

  moves_are_in_order(plan)
  lane_has_one_top(lane)
  if 0 <= at < words.size {
    spec tops = words[at].live_tops
    prove every mask: u32 {
      (live_bits[at] & mask != mask or (live_bits[at] | lane.mask()) & mask == mask)
        and (live_bits[at] | lane.mask()) & lane.mask() == lane.mask()
    } by {
      adding_bits_keeps_a_mask(live_bits[at], lane.mask(), mask)
    }

    spec next = plan.moves.get(index + 1)?.from else lane
    lane_has_one_top(next)
    setting_the_lowest_bit(tops, top_of(lane), top_of(next))
    prove every later, move in plan.moves {
      if later > index and offset_of(plan, move) == at {
        raised = tops | (u32(1) << top_of(lane))
        words[at].first_move == index + 1
          and move.from.width == lane.width
          and has_bit32(raised, top_of(move.from))
          and (raised & bits_below(top_of(move.from))).count_ones()
            == (tops & bits_below(top_of(move.from))).count_ones() + 1
      }
    } by {
      lane_has_one_top(move.from)
      setting_a_lower_bit(tops, top_of(lane), top_of(move.from))
    }
  }
}

proof fn one_rank_updates_sums(
  earlier: Translator,
  now: Translator,
  plan: Plan,
  index: Int,
  rank: u32,
) {
  require earlier.has_sums(plan), earlier.has_possible_source(plan), 0 <= index < plan.moves.size
  require rank == plan.rank_of(plan.moves[index], earlier.source_tick(plan, plan.moves[index]))
  require now.new_layout == earlier.new_layout, now.ranks == earlier.ranks.with_item_at(index, rank)

  spec to = plan.moves[index].to

  require to.word < earlier.packed.size
  require now.packed == earlier.packed.with_item_at(
    to.word,
    earlier.packed[to.word] +% ((rank -% earlier.ranks[index]) <<% to.shift),
  )
  require now.first == min(earlier.first, to.word), now.end == max(earlier.end, to.word + 1)

  claim now.has_sums(plan)

  moves_are_in_order(plan)
  prove every lane: Lane {
    plan.sum_in(now.ranks, lane, plan.moves.size)
      == plan.sum_in(earlier.ranks, lane, plan.moves.size)
        + if lane == to { rank - earlier.ranks[index] } else { 0 }
  } by {
    changing_one_rank(plan, earlier.ranks, index, rank, lane, plan.moves.size)
  }

  sum_fits(plan, now.ranks, index)
  adding_to_a_lane(earlier.packed[to.word], to, earlier.ranks[index], rank)
}
