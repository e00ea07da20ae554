// A column belongs to one task, and counts the events that the task has recorded.
import ./lanes { Lane, Layout, Width }

// A running task's column has room for at least this count, which is enough for most short tasks.
const starting_room = 15

// Says that the first `tick` events of a column have happened.
pub data Counter { column: u32, tick: u64 }

// A column that outgrows its lane moves on to a wider one. Rewriting every clock then would be too
// slow, so older clocks keep their counter in an outgrown lane until the next collection.
pub type Column {
  pub readonly lane: Lane,
  pub readonly outgrown: List<Lane> = [],
  pub readonly last_tick: u64,
}

// Returns a column for a task that may still record events.
pub fn Column.running(edit layout: Layout, last_tick: u64) -> Column {
  Column { lane: layout.add_lane(Width.holding(max(last_tick + 1, starting_room))), last_tick }
}

// Returns what takes a column's place once its held events are numbered from 1, or none if the
// column is retired. A finished task's column will never count higher, so it needs no spare room.
pub fn Column.after_collection(edit layout: Layout, is_running: Bool, held: u64) -> Column? {
  claim (result is none) == (not is_running and held == 0)
  claim if result is some(column) {
    column.last_tick == held and held <= column.lane.width.largest
  }

  if is_running { return Column.running(edit layout, held) }
  if held == 0 { return none }
  Column { lane: layout.add_lane(Width.holding(held)), last_tick: held }
}

// Returns the column's counter in a row.
pub fn Column.get(self, row: [u64]) -> u64 {
  var tick = @lane.get(row)
  for lane in @outgrown { tick = max(tick, lane.get(row)) }
  tick
}

// Counts one more event, and returns its tick.
pub fn Column.advance(edit self, edit layout: Layout) -> u64 {
  @last_tick += 1
  if @last_tick > @lane.width.largest {
    @outgrown.push(@lane)
    @lane = layout.add_lane(Width.holding(@last_tick))
  }

  @last_tick
}
