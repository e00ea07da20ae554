// Works out where each counter goes in a collection, and what its new value is.
//
// A comparison only asks whether a clock has reached the tick of a held event, and a running task
// counts on from its last tick. Those ticks are the needed ones. A lane is live if it has any, and
// a counter matters only for how many of its column's it has reached. That count is its new value.
import ./columns { Columns, width_after_collection }
import ./lanes { Counter, Lane, no_counter }
import ./layout { Layout }
import ./ranks { Ranks, blank_bitmap, is_marked, mark }
import ./store { Roots, tracing_finds_what_is_needed }

// A mark at the lowest bit of each live lane, counting from the layout's first word.
pub type LiveLanes { marks: Ranks, first_word: u32 }

pub spec fn LiveLanes.position_of(self, lane: Lane) -> Int {
  32 * (lane.word - @first_word) + lane.shift
}

pub spec fn LiveLanes.has_mark(self, lane: Lane) -> Bool {
  is_marked(@marks.words, @position_of(lane))
}

// Whether the marks are at just those lanes that have a held event or a running task, and the
// layout has them all.
pub spec fn LiveLanes.is_exact(self, layout: Layout, roots: Roots) -> Bool {
  (every lane: Lane {
    if lane.width == layout.width_of(lane.word) {
      @has_mark(lane) == (layout.is_lane(lane) and roots.needs_lane(lane))
    }
  })
    and every counter: Counter {
      if roots.needs(counter) { counter.word() >= layout.first and counter.value() != 0 }
    }
}

pub fn LiveLanes.trace(layout: Layout, roots: Roots) -> LiveLanes {
  claim result.is_exact(layout, roots)

  proof tracing_finds_what_is_needed(roots)
  var bitmap = blank_bitmap(32 * layout.word_count())
  for slot in 0..roots.traced_slots() {
    invariant every lane: Lane {
      if lane.width == layout.width_of(lane.word) {
        is_marked(bitmap, 32 * (lane.word - layout.first) + lane.shift)
          == (layout.is_lane(lane) and any done in 0..slot {
            roots.needed_at(done) is some(counter) and lane.has(counter)
          })
      }
    }

    invariant every done in 0..slot {
      if roots.needed_at(done) is some(counter) {
        counter.word() >= layout.first and counter.value() != 0
      }
    }

    counter = roots.needed_at(slot) else continue
    mark(edit bitmap, position(layout.lane_of(counter), layout.first))
  }

  LiveLanes { marks: Ranks.of(bitmap), first_word: layout.first }
}

inline fn position(lane: Lane, first_word: u32) -> Size {
  32 * Int(lane.word - first_word) + Int(lane.shift)
}

pub fn LiveLanes.count(self) -> Int { @marks.below(64 * @marks.words.size - 1) }

pub fn LiveLanes.has(self, lane: Lane) -> Bool {
  claim result == @has_mark(lane)

  is_marked(@marks.words, position(lane, @first_word))
}

// Returns the number of live lanes before this one.
inline fn LiveLanes.index_of(self, lane: Lane) -> Int { @marks.below(position(lane, @first_word)) }

// Returns the first word that has a live lane.
pub fn LiveLanes.oldest_word(self) -> u32? {
  claim every lane: Lane {
    if @has_mark(lane) { result is some(word) and word <= lane.word }
  }

  at = try @marks.words.find_where(marks => marks != 0)
  @first_word + u32((64 * at + @marks.words[at].trailing_zeros()) / 32)
}

fn LiveLanes.list(self, layout: Layout) -> List<Lane> {
  var lanes = List<Lane>()
  for at, marks in @marks.words {
    var rest = marks
    while rest != 0 {
      bit = 64 * at + rest.trailing_zeros()
      lanes.push(layout.lane_at(@first_word + u32(bit / 32), u8(bit % 32)))
      rest &= rest - 1
    }
  }

  lanes
}

// Where a live lane goes. Its tick t is at position first_tick + t - 1 of the bitmap of needed
// ticks, and needed_before counts the marks there that belong to other lanes. `earlier` is the
// number of needed ticks in its column's earlier lanes.
pub data Move { from: Lane, to: Lane, first_tick: Size, needed_before: Int = 0, earlier: u32 = 0 }

pub type Plan {
  live: LiveLanes,

  // There's one for each live lane.
  pub readonly moves: List<Move>,
  needed_ticks: Ranks,
}

// Returns a plan, and the layout that it leads to. The columns' links have to join live lanes only.
pub fn Plan.new(columns: Columns, take live: LiveLanes, roots: Roots) -> (Plan, Layout) {
  layout = columns.layout
  var moves = List<Move>(), tick_count: Size = 0
  for from in live.list(layout) {
    moves.push(Move { from, to: from, first_tick: tick_count })
    tick_count += Int(from.tick_in(layout.latest_word(from.word)))
  }

  var bitmap = blank_bitmap(tick_count)
  for slot in 0..roots.traced_slots() {
    counter = roots.needed_at(slot) else continue
    lane = layout.lane_of(counter)
    mark(
      edit bitmap,
      moves[live.index_of(lane)].first_tick + Int(lane.tick_in(counter.value())) - 1,
    )
  }

  var plan = Plan { live, moves, needed_ticks: Ranks.of(bitmap) }
  new_layout = plan.place_columns(columns, roots)
  (plan, new_layout)
}

// Gives each column one new lane, in the order of their last lanes.
fn Plan.place_columns(edit self, columns: Columns, roots: Roots) -> Layout {
  var next = List<Int?>.filled(@moves.size, none), is_running = List.filled(@moves.size, false)
  for link in columns.links { next[@live.index_of(link.from)] = @live.index_of(link.to) }
  roots.each_running_counter(counter => {
    is_running[@live.index_of(columns.layout.lane_of(counter))] = true
  })

  var layout = Layout.new()
  for index in 0..@moves.size {
    @moves[index].needed_before = @needed_ticks.below(@moves[index].first_tick)
    move = @moves[index]
    ticks = move.earlier + @rank(move, columns.layout.latest_word(move.from.word))
    if next[index] is some(later) {
      @moves[later].earlier = ticks
    } else {
      lane = layout.add_lane(width_after_collection(is_running[index], ticks))
      layout.count_events(lane.counter(ticks))
      @moves[index].to = lane
    }
  }

  for index in reverse 0..@moves.size {
    if next[index] is some(later) { @moves[index].to = @moves[later].to }
  }

  layout
}

// Returns how many of a lane's needed ticks a word has reached.
pub inline fn Plan.rank(self, move: Move, word: u32) -> u32 {
  u32(@needed_ticks.below(move.first_tick + Int(move.from.tick_in(word))) - move.needed_before)
}

// Returns what a counter becomes, which is no_counter if it has nothing left to say.
pub fn Plan.moved(self, old_layout: Layout, counter: Counter) -> Counter {
  if counter.end() <= old_layout.first { return no_counter }
  lane = old_layout.lane_of(counter)
  if not @live.has(lane) { return no_counter }
  move = @moves[@live.index_of(lane)]
  tick = move.earlier + @rank(move, counter.value())
  if tick == 0 { no_counter } else { move.to.counter(tick) }
}
