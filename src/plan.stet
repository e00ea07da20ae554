// Works out where each counter goes in a collection, and what its new value is.
//
// A comparison only asks whether a clock has reached the tick of a held event, and a running task
// counts on from its last tick. Those ticks are the needed ones. A lane is live if it has any, and
// a counter matters only for how many of its column's it has reached. That count is its new value.
import ./columns { Columns, Link, width_after_collection }
import ./lanes { Counter, Lane, no_counter }
import ./layout { Layout }
import ./live { LiveLanes }
import ./ranks { Ranks, blank_bitmap, mark }
import ./store { Roots }

// Where a live lane goes. Its tick t is at position first_tick + t - 1 of the bitmap of needed
// ticks, and needed_before counts the marks there that belong to other lanes. `earlier` is the
// number of needed ticks in its column's earlier lanes.
pub data Move { from: Lane, to: Lane, first_tick: Size, needed_before: Int = 0, earlier: u32 = 0 }

pub type Plan {
  live: LiveLanes,

  // There's one for each live lane.
  pub readonly moves: List<Move>,
  needed_ticks: Ranks,
}

// A column's needed ticks, and the index of its last move.
type Tally { ticks: u32 = 0, last: Size = 0 }

// Returns a plan, and the layout that it leads to. The columns' links have to join live lanes only.
pub fn Plan.new(columns: Columns, take live: LiveLanes, roots: Roots) -> (Plan, Layout) {
  var (moves, tick_count) = line_up_ticks(columns.layout, live.list(columns.layout))
  needed_ticks = mark_needed_ticks(columns.layout, live, moves, tick_count, roots)
  names = name_columns(columns.links, live, moves.size)
  tallies = add_up_ticks(edit moves, columns.layout, needed_ticks, names)
  is_running = find_running(columns.layout, live, moves.size, roots)
  new_layout = place_columns(edit moves, names, tallies, is_running)
  (Plan { live, moves, needed_ticks }, new_layout)
}

// Starts a move for each lane, with room for all of its ticks. Also returns how many those are.
fn line_up_ticks(layout: Layout, lanes: [Lane]) -> (List<Move>, Size) {
  var moves = List<Move>(), tick_count: Size = 0
  for from in lanes {
    moves.push(Move { from, to: from, first_tick: tick_count })
    tick_count += Int(from.tick_in(layout.latest_word(from.word)))
  }

  (moves, tick_count)
}

fn mark_needed_ticks(
  layout: Layout,
  live: LiveLanes,
  moves: [Move],
  tick_count: Size,
  roots: Roots,
) -> Ranks {
  var bitmap = blank_bitmap(tick_count)
  for slot in 0..roots.traced_slots() {
    counter = roots.needed_at(slot) else continue
    lane = layout.lane_of(counter)
    tick = lane.tick_in(counter.value())

    // Its mark would be among another lane's.
    if tick > lane.tick_in(layout.latest_word(lane.word)) { panic("an event wasn't counted") }
    mark(edit bitmap, moves[live.index_of(lane)].first_tick + Int(tick) - 1)
  }

  Ranks.of(bitmap)
}

// Returns, for each live lane, the index of the first one in its column.
fn name_columns(links: [Link], live: LiveLanes, count: Size) -> List<Size> {
  var names = List<Size>.filled_by(count, index => index)
  for link in links {
    names[live.index_of(link.to)] = names[live.index_of(link.from)]
  }

  names
}

// Tells each move how many needed ticks come before its own. Returns a tally for each name.
fn add_up_ticks(
  edit moves: [Move],
  layout: Layout,
  needed_ticks: Ranks,
  names: [Size],
) -> List<Tally> {
  var tallies = List.filled(moves.size, Tally {})
  for index, edit move in moves {
    edit tally = tallies[names[index]]
    move.needed_before = needed_ticks.below(move.first_tick)
    move.earlier = tally.ticks
    tally.ticks += move.rank(needed_ticks, layout.latest_word(move.from.word))
    tally.last = index
  }

  tallies
}

fn find_running(layout: Layout, live: LiveLanes, count: Size, roots: Roots) -> List<Bool> {
  var is_running = List.filled(count, false)
  roots.each_running_counter(counter => {
    is_running[live.index_of(layout.lane_of(counter))] = true
  })

  is_running
}

// Gives each column one new lane, in the order of their last lanes.
fn place_columns(
  edit moves: [Move],
  names: [Size],
  tallies: [Tally],
  is_running: [Bool],
) -> Layout {
  var layout = Layout.new()
  for index, name in names {
    tally = tallies[name]
    if tally.last != index { continue }
    lane = layout.add_lane(width_after_collection(is_running[index], tally.ticks))
    layout.set_last_tick(lane, tally.ticks)
    moves[index].to = lane
  }

  for index, name in names { moves[index].to = moves[tallies[name].last].to }
  layout
}

inline fn Move.rank(self, needed_ticks: Ranks, word: u32) -> u32 {
  u32(needed_ticks.below(@first_tick + Int(@from.tick_in(word))) - @needed_before)
}

// Returns how many of a lane's needed ticks a word has reached.
pub inline fn Plan.rank(self, move: Move, word: u32) -> u32 { move.rank(@needed_ticks, word) }

// Returns what a counter becomes, which is no_counter if it has nothing left to say.
pub fn Plan.moved(self, old_layout: Layout, counter: Counter) -> Counter {
  if counter.end() <= old_layout.first { return no_counter }
  lane = old_layout.lane_of(counter)
  if not @live.has(lane) { return no_counter }
  move = @moves[@live.index_of(lane)]
  tick = move.earlier + @rank(move, counter.value())
  if tick == 0 { no_counter } else { move.to.counter(tick) }
}
