// Shrinks the clocks to what can still be compared.
import ./columns { Columns }
import ./layout { Layout }
import ./plan { LiveLanes, Plan }
import ./rows { RowId }
import ./store { Roots, Store, VectorClock }

pub fn collect(edit store: Store, edit roots: Roots) {
  live = LiveLanes.trace(store.columns.layout, roots)
  store.columns.retire(live.count(), lane => live.has(lane))
  (plan, layout) = Plan.new(store.columns, live, roots)

  old_layout = store.columns.layout
  var translator = Translator.new(old_layout, plan, layout)
  new_rows = store.rows.translate((previous, row, edit packed) => {
    translator.update(plan, previous, row, edit packed)
  })

  roots.tasks.edit_each((edit task) => {
    task.row = new_rows[u32(task.row)]
    if task.cursor.has_lane() {
      counter = plan.moved(old_layout, task.cursor.counter)
      lane = layout.lane_of(counter)
      task.cursor.move_to(lane, lane.tick_in(counter.value()))
    }
  })

  roots.messages.edit_each((edit clock) => {
    clock = moved_clock(clock, old_layout, plan, new_rows)
  })

  roots.events.edit_each((edit clock) => { clock = moved_clock(clock, old_layout, plan, new_rows) })
  roots.trim()
  store.columns = Columns.new(layout, store.columns.count)
}

fn moved_clock(
  clock: VectorClock,
  old_layout: Layout,
  plan: Plan,
  new_rows: [RowId],
) -> VectorClock {
  VectorClock { row: new_rows[u32(clock.row)], counter: plan.moved(old_layout, clock.counter) }
}

// Rewrites rows in the new layout. Only the counters that differ from the previous row's are
// translated, which is usually a small part of them.
type Translator {
  words: List<OldWord>,

  // For each live lane, its rank in the previous row.
  ranks: List<u32>,

  // These are scratch space.
  changed_words: List<u32>,
  changed_lanes: List<u32>,
  new_size: Size,
}

// live_tops has the top bit of each of a word's live lanes, whose moves start at first_move.
type OldWord { top_bits: u32 = 0, live_tops: u32 = 0, first_move: u32 = 0 }

// Returns the top bit of each live lane that isn't zero in `bits`.
inline fn OldWord.live_lanes_in(self, bits: u32) -> u32 {
  (((bits & ~@top_bits) +% ~@top_bits) | bits) & @live_tops
}

fn Translator.new(old_layout: Layout, plan: Plan, new_layout: Layout) -> Translator {
  var words = List.filled(old_layout.word_count(), OldWord {})
  for index, move in reverse plan.moves {
    edit word = words[move.from.word]
    word.top_bits = move.from.width.top_bits
    word.live_tops |= move.from.mask() & word.top_bits
    word.first_move = u32(index)
  }

  Translator {
    words,
    ranks: List.filled(plan.moves.size, u32(0)),
    changed_words: List.filled(words.size, u32(0)),
    changed_lanes: List.filled(plan.moves.size + 1, u32(0)),
    new_size: new_layout.word_count(),
  }
}

// Turns previous's translation into row's.
fn Translator.update(edit self, plan: Plan, previous: [u32], row: [u32], edit packed: List<u32>) {
  // Which words and lanes differ is hard to predict, so they're listed first, with few branches.
  var word_count = 0, lane_count = 0
  for at in 0..max(previous.size, row.size) {
    @changed_words[word_count] = u32(at)
    word_count += Int(@words[at].live_lanes_in(word_at(previous, at) ^ word_at(row, at)) != 0)
  }

  for at in @changed_words[..word_count] {
    word = @words[at]
    var changed = word.live_lanes_in(word_at(previous, at) ^ word_at(row, at))
    while changed != 0 {
      for _ in 0..4 {
        below = (changed -% 1) & ~changed
        @changed_lanes[lane_count] = word.first_move + u32((word.live_tops & below).count_ones())
        lane_count += Int(changed != 0)
        changed &= changed -% 1
      }
    }
  }

  // A column's new counter is the sum of its lanes' ranks, and a rank may fall.
  packed.grow_to(@new_size, 0)
  for index in @changed_lanes[..lane_count] {
    move = plan.moves[index]
    rank = plan.rank(move, word_at(row, move.from.word))
    packed[move.to.word] +%= (rank -% replace(edit @ranks[index], rank)) <<% move.to.shift
  }
}

// A row's words past its end are zero.
fn word_at(row: [u32], at: Size) -> u32 {
  if at < row.size { row[at] } else { 0 }
}
