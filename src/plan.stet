// Works out where each counter goes in a collection, and what its new value is.
//
// A comparison only asks whether a clock has reached the tick of a held event. So a lane is live if
// it has any held ticks, and a counter matters only for how many of its column's it has reached.
// That count is its new value, and a running task counts on from there.
//
// A plan packs the live lanes in one of the three ways that `Packing` lists. The first joins each
// column's lanes into one. The other two keep them apart, so they count each lane as if it were a
// column, and the links move with the lanes.
part proofs/plan, proofs/order, proofs/sums

import ./columns {
  Columns, Link, are_chains, are_pieces, unlinked_lane_is_alone, column_of, has_reached,
  share_column, width_after_collection,
}
import ./lanes { Counter, Lane, Width, counter_fits_lane, counter_has_a_tick, no_counter }
import ./layout { Layout }
import ./live { LiveLanes, places_keep_order }
import ./ranks { Ranks, blank_bitmap, is_marked, mark, marks_below }
import ./rows { shortest_window }
import ./store { Roots, slots_have_every_held_event }

// With `joined`, each column becomes one lane, as narrow as it can be, where its last lane was.
// With `narrowed`, the lanes stay apart, and all but the running tasks' are narrowed. With
// `unchanged`, they keep their widths and their neighbors, so no row can get longer.
pub type Packing = joined | narrowed | unchanged

// Where a live lane goes. Its tick t is at position first_tick + t - 1 of the bitmap of held
// ticks, and held_before counts the marks there that belong to other lanes. `earlier` is the
// number of held ticks in its column's earlier lanes.
pub data Move { from: Lane, to: Lane, first_tick: Size, held_before: Int = 0, earlier: u32 = 0 }

pub type Plan {
  pub readonly live: LiveLanes,
  pub readonly lanes: ProofOnly<List<Lane>>,

  // There's one for each live lane.
  pub readonly moves: List<Move>,
  held_ticks: Ranks,

  // The links between the new lanes.
  pub readonly new_links: List<Link>,

  // What it was made from, with just the links that it joins, and the layout that it leads to.
  pub readonly columns: ProofOnly<Columns>,
  pub readonly roots: ProofOnly<Roots>,
  pub readonly new_layout: ProofOnly<Layout>,

  // All the links that there were, whether it joins them or keeps them.
  pub readonly old_links: ProofOnly<List<Link>>,
}

// Returns how many ticks are held in those of the first `end` lanes that belong to a column.
pub spec fn column_ticks(
  columns: Columns,
  roots: Roots,
  lanes: [Lane],
  column: Lane,
  end: Int,
) -> Int {
  claim result >= 0

  lane = lanes.get(end - 1) else return 0
  own = if column_of(columns.links, lane) == column {
    roots.held_ticks(lane, columns.layout.last_tick(lane))
  } else {
    0
  }

  column_ticks(columns, roots, lanes, column, end - 1) + own
}

// Whether the plan has a move for just the live lanes, and takes each column to a new
// lane of its own. A column's last tick there is its count of held ticks.
pub spec fn Plan.is_right(self, columns: Columns, roots: Roots, new_layout: Layout) -> Bool {
  @live.are_held(columns.layout, roots)
    and @live.lists(columns.layout, @lanes)
    and @moves.size == @lanes.size
    and has_counted(columns.layout, roots)
    and new_layout.first == 0
    and counts_only_in(new_layout, @moves)
    and every at, move in @moves {
      column = column_of(columns.links, move.from)
      move.from == @lanes[at]
        and move.has_marks(@held_ticks, columns.layout, roots)
        and move.held_before == marks_below(@held_ticks.words, move.first_tick)
        and move.earlier == column_ticks(columns, roots, @lanes, column, at)
        and new_layout.is_in_use(move.to)
        and new_layout.last_tick(move.to)
          == column_ticks(columns, roots, @lanes, column, @lanes.size)
        and every other in @moves {
          (other.to == move.to) == (column_of(columns.links, other.from) == column)
        }
    }
}

// Returns where a live lane goes.
pub spec fn Plan.new_lane(self, lane: Lane) -> Lane {
  @moves.get(@live.place_of(lane))?.to else lane
}

// Whether the links have moved with their lanes, and each column's lanes are still in order.
pub spec fn Plan.keeps_links(self, links: [Link]) -> Bool {
  @new_links.size == links.size
    and (every at, link in links {
      @live.is_listed(@lanes, link.from)
        and @live.is_listed(@lanes, link.to)
        and @new_links[at] == Link { from: @new_lane(link.from), to: @new_lane(link.to) }
    })
    and every j, later in @moves {
      every i in 0..j {
        if column_of(links, @moves[i].from) == column_of(links, later.from) {
          @moves[i].to.precedes(later.to)
        }
      }
    }
}

// Whether it either joins all of the old links or keeps them all.
pub spec fn Plan.follows_links(self) -> Bool {
  opaque

  @columns.links == @old_links and @new_links.is_empty()
    or @columns.links.is_empty() and @keeps_links(@old_links)
}

// Whether it's a right plan for some columns, whichever way it treats their links.
pub spec fn Plan.is_for(self, columns: Columns, roots: Roots, new_layout: Layout) -> Bool {
  @is_right(@columns, roots, new_layout)
    and @roots == roots
    and @new_layout == new_layout
    and @old_links == columns.links
    and @follows_links()
    and (@columns == columns and @new_links.is_empty()
      or @columns == columns.without_links() and @keeps_links(columns.links))
}

spec fn has_counted(layout: Layout, roots: Roots) -> Bool {
  every counter: Counter {
    if roots.holds(counter) { layout.has_counted(counter) }
  }
}

spec fn counts_only_in(new_layout: Layout, moves: [Move]) -> Bool {
  every lane: Lane {
    if new_layout.is_lane(lane) and new_layout.last_tick(lane) > 0 {
      any move in moves { move.to == lane }
    }
  }
}

// Whether a lane's marks are those of its held ticks.
spec fn Move.has_marks(self, marks: Ranks, layout: Layout, roots: Roots) -> Bool {
  every tick in 1..=layout.last_tick(@from) {
    is_marked(marks.words, @first_tick + tick - 1) == roots.holds_tick(@from, tick)
  }
}

// A column's held ticks, and the index of its last move.
type Tally { ticks: u32 = 0, last: Size = 0 }

// Returns a plan, and the layout that it leads to.
pub fn Plan.new(
  columns: Columns,
  take live: LiveLanes,
  roots: Roots,
  packing: Packing,
) -> (Plan, Layout) {
  proved require live.are_held(columns.layout, roots)

  spec counted = if packing is :joined { columns } else { columns.without_links() }
  claim result.0.is_right(counted, roots, result.1)
  claim result.0.columns == counted and result.0.roots == roots and result.0.new_layout == result.1
  claim if packing is :joined {
    result.0.new_links.is_empty()
  } else {
    result.0.keeps_links(columns.links)
  }

  claim result.0.old_links == columns.links and result.0.follows_links()

  (joined_links, kept_links) = packing.split_links(columns.links)
  lanes = live.list(columns.layout)
  var (moves, tick_count) = line_up_ticks(columns.layout, lanes)
  held_ticks = mark_held_ticks(columns.layout, live, proof_only(lanes), moves, tick_count, roots)
  names = name_columns(joined_links, live, lanes)
  prove every at, name in names {
    every end in 0..=lanes.size {
      ticks_named(moves, columns.layout, held_ticks, names, name, end)
        == column_ticks(counted, roots, lanes, lanes[name], end)
    }
  } by {
    names_add_up(counted, roots, lanes, moves, held_ticks, names, at, lanes.size)
  }

  tallies = add_up_ticks(edit moves, columns.layout, held_ticks, names)
  is_running = find_running(columns.layout, live, moves.size, roots)
  chains = name_columns(kept_links, live, lanes)
  new_layout = place_columns(edit moves, names, tallies, is_running, chains, packing)
  prove every at, name in names {
    packing is :joined or name == at and is_last_lane(names, tallies, at)
  }

  prove every j, later in moves {
    every i in 0..j {
      if packing is not :joined
          and column_of(kept_links, moves[i].from) == column_of(kept_links, later.from) {
        chains[i] == chains[j] and moves[i].to.precedes(later.to)
      }
    }
  }

  new_links = kept_links.map(link => Link {
    from: moves[live.index_of(link.from)].to,
    to: moves[live.index_of(link.to)].to,
  })

  (
    Plan {
      live,
      lanes: proof_only(lanes),
      moves,
      held_ticks,
      new_links,
      columns: proof_only(counted),
      roots: proof_only(roots),
      new_layout: proof_only(new_layout),
      old_links: proof_only(columns.links),
    },
    new_layout,
  )
}

// Starts a move for each lane, with room for all of its ticks. Also returns how many those are.
fn line_up_ticks(layout: Layout, lanes: [Lane]) -> (List<Move>, Size) {
  claim are_lined_up(layout, lanes, result.0)

  var moves = List<Move>(), tick_count: Size = 0
  for from in lanes {
    moves.push(Move { from, to: from, first_tick: tick_count })
    tick_count += Int(from.tick_in(layout.latest_word(from.word)))
  }

  (moves, tick_count)
}

fn mark_held_ticks(
  layout: Layout,
  live: LiveLanes,
  lanes: ProofOnly<List<Lane>>,
  moves: [Move],
  tick_count: Size,
  roots: Roots,
) -> Ranks {
  proved require live.are_held(layout, roots)
    and live.lists(layout, lanes)
    and are_lined_up(layout, lanes, moves)

  claim every move in moves { move.has_marks(result, layout, roots) }
  claim has_counted(layout, roots)

  proof slots_have_every_held_event(roots)
  var bitmap = blank_bitmap(tick_count)
  for slot in 0..roots.events.capacity() {
    invariant every move in moves {
      every tick in 1..=layout.last_tick(move.from) {
        is_marked(bitmap, move.first_tick + tick - 1) == any done in 0..slot {
          roots.events.value_at(done)?.counter is some(counter)
            and move.from.has(counter)
            and move.from.tick_in(counter.value()) == tick
        }
      }
    }

    invariant every done in 0..slot {
      if roots.events.value_at(done)?.counter is some(counter) { layout.has_counted(counter) }
    }

    counter = roots.events.value_at(slot)?.counter else continue
    lane = layout.lane_of(counter)
    tick = lane.tick_in(counter.value())
    prove roots.holds(counter) and live.has_mark(lane) and lane == layout.lane_for(counter)
    proof counter_has_a_tick(lane, counter)

    // Its mark would be among another lane's.
    if tick > lane.tick_in(layout.latest_word(lane.word)) { panic("an event wasn't counted") }
    mark(edit bitmap, moves[live.index_of(lane)].first_tick + Int(tick) - 1)
  }

  Ranks.of(bitmap)
}

// Returns, for each live lane, the index of the first one in its column.
fn name_columns(links: [Link], live: LiveLanes, lanes: [Lane]) -> List<Size> {
  proved require every at, lane in lanes { live.place_of(lane) == at }

  claim result.size == lanes.size
    and every at, name in result { lanes.get(name) == column_of(links, lanes[at]) }
  claim every link in links {
    live.is_listed(lanes, link.from) and live.is_listed(lanes, link.to)
  }

  var names = List<Size>.filled_by(lanes.size, index => index)
  for done, link in links {
    // The names are those that the links so far would give.
    invariant names.size == lanes.size
      and every at, name in names { lanes.get(name) == column_of(links[..done], lanes[at]) }

    (from, to) = (live.index_of(link.from), live.index_of(link.to))
    if lanes[from] != link.from or lanes[to] != link.to { panic("a link isn't between live lanes") }
    names[to] = names[from]
  }

  names
}

// Tells each move how many held ticks come before its own. Returns a tally for each name.
fn add_up_ticks(
  edit moves: [Move],
  layout: Layout,
  held_ticks: Ranks,
  names: [Size],
) -> List<Tally> {
  proved require names.size == moves.size

  claim have_added_up(old moves, moves, layout, held_ticks, names, result, moves.size)

  var tallies = List.filled(moves.size, Tally {})
  for index, edit move in moves {
    invariant have_added_up(old moves, moves, layout, held_ticks, names, tallies, index)

    edit tally = tallies[names[index]]
    move.held_before = held_ticks.below(move.first_tick)
    move.earlier = tally.ticks
    tally.ticks += move.rank(held_ticks, layout.latest_word(move.from.word))
    tally.last = index
  }

  tallies
}

fn find_running(layout: Layout, live: LiveLanes, count: Size, roots: Roots) -> List<Bool> {
  var is_running = List.filled(count, false)
  roots.each_running_counter(counter => {
    is_running[live.index_of(layout.lane_of(counter))] = true
  })

  is_running
}

// Gives each column one new lane, in the order of their last lanes. Those that have the same name
// in `chains` will be linked, so they keep their order even if their widths differ.
fn place_columns(
  edit moves: [Move],
  names: [Size],
  tallies: [Tally],
  is_running: [Bool],
  chains: [Size],
  packing: Packing,
) -> Layout {
  proved require names.size == moves.size and have_last_lanes(names, tallies, names.size)
  proved require chains.size == moves.size

  claim result.first == 0 and counts_only_in(result, moves)
  claim every at, move in moves {
    move == Move { ..(old moves)[at], to: move.to }
      and result.is_in_use(move.to)
      and result.last_tick(move.to) == tallies[names[at]].ticks
      and every other_at, other in moves { (other.to == move.to) == (names[other_at] == names[at]) }
  }

  claim keep_chains_in_order(moves, names, tallies, chains, moves.size)

  var layout = Layout.new(), last_words = List.filled(moves.size, u32(0))
  for index, name in names {
    invariant keep_chains_in_order(moves, names, tallies, chains, index)
    invariant every at in 0..index {
      if tallies[names[at]].last == at {
        last_words.get(chains[at]) is some(word) and moves[at].to.word <= word
      }
    }

    invariant every word: u32 {
      if layout.latest_of(word) != 0 {
        any at in 0..index { tallies[names[at]].last == at and moves[at].to.word == word }
      }
    }

    invariant every lane: Lane {
      if layout.is_lane(lane) and layout.last_tick(lane) > 0 {
        any at in 0..index { tallies[names[at]].last == at and moves[at].to == lane }
      }
    }

    invariant every at in 0..index {
      if tallies[names[at]].last == at {
        layout.is_in_use(moves[at].to)
          and layout.last_tick(moves[at].to) == tallies[names[at]].ticks
          and every other in 0..at {
            tallies[names[other]].last != other or moves[other].to != moves[at].to
          }
      }
    }

    tally = tallies[name]
    if tally.last != index { continue }

    from = moves[index].from
    starts_word = moves.get(index - 1)?.from.word != from.word
    width = packing.new_width(from.width, is_running[index], tally.ticks)
    lowest_word = layout.end().saturating_sub(packing.words_to_fill(starts_word))
    lane = layout.add_lane(width, max(lowest_word, last_words[chains[index]]))
    last_words[chains[index]] = lane.word
    layout.set_last_tick(lane, tally.ticks)
    moves[index].to = lane
  }

  for index, name in names { moves[index].to = moves[tallies[name].last].to }

  layout
}

// Returns the links that it joins, and those that it keeps.
fn Packing.split_links(self, links: [Link]) -> ([Link], [Link]) {
  match self {
    :joined => (links, [])
    :narrowed | :unchanged => ([], links)
  }
}

// If a running task's piece were narrowed, it would soon fill, and each collection would add
// another.
fn Packing.new_width(self, was: Width, is_running: Bool, ticks: u32) -> Width {
  match self {
    :joined => width_after_collection(is_running, ticks)
    :narrowed => if is_running { was } else { width_after_collection(false, ticks) }
    :unchanged => was
  }
}

// Returns how many of the newest words a lane may go in. No row can leave a word out until it has
// all of its lanes, so they have to be of one age.
fn Packing.words_to_fill(self, starts_old_word: Bool) -> u32 {
  match self {
    :joined | :narrowed => shortest_window
    :unchanged => if starts_old_word { 0 } else { 1 }
  }
}

inline fn Move.rank(self, held_ticks: Ranks, word: u32) -> u32 {
  u32(held_ticks.below(@first_tick + Int(@from.tick_in(word))) - @held_before)
}

pub spec fn Plan.rank_of(self, move: Move, tick: Int) -> Int {
  marks_below(@held_ticks.words, move.first_tick + tick) - move.held_before
}

// Returns how many of a lane's held ticks a word has reached.
pub inline fn Plan.rank(self, move: Move, word: u32) -> u32 {
  claim result == @rank_of(move, move.from.tick_in(word))

  move.rank(@held_ticks, word)
}

pub spec fn Plan.destination(self, old_layout: Layout, counter: Counter) -> Counter {
  lane = old_layout.lane_for(counter)
  if counter.word() < old_layout.first or counter.value() == 0 or not @live.has_mark(lane) {
    return no_counter
  }

  move = @moves.get(@live.place_of(lane)) else return no_counter
  tick = move.earlier
    + marks_below(@held_ticks.words, move.first_tick + move.from.tick_in(counter.value()))
    - move.held_before
  if 0 < tick <= move.to.width.largest { move.to.counter(u32(tick)) } else { no_counter }
}

// Returns what a counter becomes, which is no_counter if it has nothing left to say.
pub fn Plan.moved(self, old_layout: Layout, counter: Counter) -> Counter {
  claim result == @destination(old_layout, counter)

  if counter.end() <= old_layout.first { return no_counter }
  lane = old_layout.lane_of(counter)
  if not @live.has(lane) { return no_counter }
  move = @moves[@live.index_of(lane)]
  tick = move.earlier + @rank(move, counter.value())
  if tick == 0 { no_counter } else { move.to.counter(tick) }
}

// Returns the old words of a clock that has reached each lane's last held tick, and no more.
pub fn Plan.held_words(self, old_layout: Layout) -> List<u32> {
  var words = List.filled(old_layout.word_count(), u32(0))
  for move in @moves {
    var tick = move.from.tick_in(old_layout.latest_word(move.from.word))
    while not is_marked(@held_ticks.words, move.first_tick + tick - 1) { tick -= 1 }
    words[old_layout.offset(move.from.word)] |= move.from.counter(tick).value()
  }

  words
}

// Returns, for each old word and for their end, the first new word that has a lane from there on.
pub fn Plan.new_firsts(self, old_layout: Layout, new_layout: Layout) -> List<u32> {
  var firsts = List.filled(old_layout.word_count() + 1, new_layout.end())
  for move in @moves {
    edit first = firsts[old_layout.offset(move.from.word)]
    first = min(first, move.to.word)
  }

  for at in reverse 1..firsts.size { firsts[at - 1] = min(firsts[at - 1], firsts[at]) }
  firsts
}

// Returns, for each old word and for their end, where the new words that have the earlier lanes
// end.
pub fn Plan.new_ends(self, old_layout: Layout) -> List<u32> {
  var ends = List.filled(old_layout.word_count() + 1, u32(0))
  for move in @moves {
    edit end = ends[old_layout.offset(move.from.word) + 1]
    end = max(end, move.to.word + 1)
  }

  for at in 1..ends.size { ends[at] = max(ends[at], ends[at - 1]) }
  ends
}
