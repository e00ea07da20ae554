// Shrinks the clocks to what can still be compared.
//
// A comparison only asks whether a clock has reached the tick of a held event. So a column matters
// only while it has a held event or its task can record one, and a counter matters only for how
// many of its column's held events it has reached. That count becomes the counter's new value.
import ./columns { Column, Counter }
import ./lanes { Lane, Layout, Shift }
import ./ranks { Ranks, blank_bitmap, mark }
import ./rows { RowId }
import ./store { Roots, Store, VectorClock }

// Where a kept column goes. Its tick t is at position first_tick + t - 1 of the bitmap of held
// ticks, and held_before counts the marks that belong to earlier columns.
type Move { column: u32, lane: Lane, first_tick: Size, held_before: Int }

// The new layout and columns, and the way to them from the old. A retired column has no move.
type Plan { layout: Layout, columns: List<Column>, moves: List<Move?>, held_ticks: Ranks }

pub fn collect(edit store: Store, edit roots: Roots) {
  plan = trace_roots(store.columns, roots)
  new_rows = repack_rows(edit store, plan)

  roots.tasks.edit_each((edit clock) => { clock = plan.moved_clock(clock, new_rows) })
  roots.messages.edit_each((edit clock) => { clock = plan.moved_clock(clock, new_rows) })
  roots.events.edit_each((edit stamp) => {
    stamp.row = new_rows[u32(stamp.row)]
    stamp.own = plan.moved_counter(stamp.own) else panic("a held event keeps its column")
  })

  roots.tasks.trim()
  roots.messages.trim()
  roots.events.trim()

  Plan { layout, columns, .. } = take plan
  store.layout = layout
  store.columns = columns
}

// Finds the ticks and columns that are still needed, and gives each such column a new lane.
fn trace_roots(old_columns: [Column], roots: Roots) -> Plan {
  var first_ticks = List<Size>(), tick_count: Size = 0
  for column in old_columns {
    first_ticks.push(tick_count)
    tick_count += Int(column.last_tick)
  }

  var bitmap = blank_bitmap(tick_count), is_running = List.filled(old_columns.size, false)
  roots.events.each(stamp => {
    mark(edit bitmap, first_ticks[stamp.own.column] + Int(stamp.own.tick) - 1)
  })

  roots.tasks.each(clock => if clock.own is some(own) { is_running[own.column] = true })
  held_ticks = Ranks.of(bitmap)

  var layout = Layout.new(), columns = List<Column>(), moves = List<Move?>()
  for index, old_column in old_columns {
    first_tick = first_ticks[index]
    held_before = held_ticks.below(first_tick)
    held = u64(held_ticks.below(first_tick + Int(old_column.last_tick)) - held_before)
    column = Column.after_collection(edit layout, is_running[index], held) else {
      moves.push(none)
      continue
    }

    moves.push(Move { column: u32(columns.size), lane: column.lane, first_tick, held_before })
    columns.push(column)
  }

  Plan { layout, columns, moves, held_ticks }
}

fn Plan.new_tick(self, move: Move, old_tick: u64) -> u64 {
  u64(@held_ticks.below(move.first_tick + Int(old_tick)) - move.held_before)
}

// Returns none if the counter's column is retired.
fn Plan.moved_counter(self, counter: Counter) -> Counter? {
  move = try @moves[counter.column]
  Counter { column: move.column, tick: @new_tick(move, counter.tick) }
}

fn Plan.moved_clock(self, clock: VectorClock, new_rows: [RowId]) -> VectorClock {
  own = if clock.own is some(counter) { @moved_counter(counter) } else { none }
  VectorClock { row: new_rows[u32(clock.row)], own }
}

// Describes a word of the old layout. kept_bits covers the lanes of the kept columns. The word's
// lanes are 2^width_log bits wide, and their routes are in order from first_route.
type OldWord { kept_bits: u64, lowest_lane: u64, width_log: Shift, first_route: u32 }

// Says where a lane of the old layout goes. A column that outgrew a lane has several, which have to
// be read together.
type Route { move: Move, old_column: u32, is_only_lane: Bool }

// The plan, arranged to be looked up by a bit of an old row.
type Routes { words: List<OldWord>, lanes: List<Route?> }

fn Routes.new(store: Store, plan: Plan) -> Routes {
  var routes = Routes { words: [], lanes: [] }
  for at in 0..store.layout.word_count() {
    width = store.layout.width_of(at)
    routes.words.push(OldWord {
      kept_bits: 0,
      lowest_lane: width.largest,
      width_log: u8(width.bits.trailing_zeros()),
      first_route: u32(routes.lanes.size),
    })

    routes.lanes.grow_by(64 / width.bits, none)
  }

  for index, column in store.columns {
    move = plan.moves[index] else continue
    route = Route { move, old_column: u32(index), is_only_lane: column.outgrown.is_empty() }
    routes.add(column.lane, route)
    for lane in column.outgrown { routes.add(lane, route) }
  }

  routes
}

fn Routes.add(edit self, lane: Lane, route: Route) {
  edit word = @words[lane.word]
  word.kept_bits |= lane.mask()
  @lanes[word.first_route + (lane.shift >> word.width_log)] = route
}

// Rewrites the rows in the new layout, and returns the new id for each old one. Only the counters
// that differ from the previous row's are translated, which is usually a small part of them.
fn repack_rows(edit store: Store, plan: Plan) -> List<RowId> {
  routes = Routes.new(store, plan)
  var changed_words = List.filled(routes.words.size, u32(0))
  store.rows.translate((previous, row, edit packed) => {
    // Which words differ is hard to predict, so they're listed first, without a branch.
    var count = 0
    for at in 0..max(previous.size, row.size) {
      changed_words[count] = u32(at)
      count += Int((word_at(previous, at) ^ word_at(row, at)) & routes.words[at].kept_bits != 0)
    }

    for at in changed_words[..count] {
      word = routes.words[at]
      bits = word_at(row, at)
      var changed = (word_at(previous, at) ^ bits) & word.kept_bits
      while changed != 0 {
        number = changed.trailing_zeros() >> word.width_log
        shift = number << word.width_log
        changed &= ~(word.lowest_lane <<% shift)

        route = routes.lanes[word.first_route + number] else panic("a kept lane has a route")
        old_tick = if route.is_only_lane {
          (bits >> shift) & word.lowest_lane
        } else {
          store.columns[route.old_column].get(row)
        }

        packed.grow_to(Int(route.move.lane.word) + 1, 0)
        route.move.lane.set(edit packed, plan.new_tick(route.move, old_tick))
      }
    }
  })
}

// A row's words past its end are zero.
fn word_at(row: [u64], at: Size) -> u64 {
  if at < row.size { row[at] } else { 0 }
}
