import random
import ./lanes { Lane, Width }
import ./pages { expect_page_users }

const blank_clock = VectorClock { row: empty_row, counter: no_counter }

// A lane, with its counter in each of two rows.
data Column { width: Width, a: u32, b: u32 }

// Returns the words of a clock that has these ticks in the first few lanes.
fn packed(lanes: [Lane], ticks: [u32]) -> List<u32> {
  var words = List<u32>()
  for i, tick in ticks {
    words.grow_to(Int(lanes[i].word) + 1, 0)
    words[lanes[i].word] |= lanes[i].counter(tick).value()
  }

  words
}

fn Rows.expect_tick(self, layout: Layout, row: Row, lane: Lane, tick: u32) {
  clock = VectorClock { row, counter: no_counter }
  if tick > 0 { expect @reaches(layout, clock, lane.counter(tick)) }
  if tick < lane.width.largest { expect not @reaches(layout, clock, lane.counter(tick + 1)) }
}

test "a merge has the larger of each counter, and changes neither row" (
  columns: List<Column>,
  rounds: u8,
  b_size: u16,
  all_short: Bool,
) {
  var layout = Layout.new(), rows = Rows.new()
  var lanes = List<Lane>(), a = List<u32>(), b = List<u32>()
  for column in columns.repeat(1 + rounds % 40) {
    width = if all_short { Width.bits4 } else { column.width }
    lanes.push(layout.add_lane(width))
    a.push(column.a & width.largest)
    b.push(column.b & width.largest)
  }

  // No row has the last event of any lane, unless its counter there is full.
  for lane in lanes { layout.count_events(lane.counter(lane.width.largest)) }
  b.truncate(Int(b_size) % (b.size + 1))
  a_row = rows.add(layout, 0, packed(lanes, a))
  b_row = rows.add(layout, 0, packed(lanes, b))

  // Each clock also has a counter beside its row, in a lane that neither row has.
  beside = [layout.add_short_lane(), layout.add_short_lane()]
  a_clock = VectorClock { row: a_row, counter: beside[0].counter(3) }
  b_clock = VectorClock { row: b_row, counter: beside[1].counter(15) }
  merged = [rows.merge(edit layout, a_clock, b_clock), rows.merge(edit layout, b_clock, a_clock)]

  b.grow_to(a.size, 0)
  for row in merged {
    rows.expect_tick(layout, row, beside[0], 3)
    rows.expect_tick(layout, row, beside[1], 15)
    for i, lane in lanes { rows.expect_tick(layout, row, lane, max(a[i], b[i])) }
  }

  for i, lane in lanes {
    rows.expect_tick(layout, a_row, lane, a[i])
    rows.expect_tick(layout, b_row, lane, b[i])
  }
}

test "a row is freed with its last user" {
  var rows = Rows.new()
  row = rows.add(Layout.new(), 0, [1, 1, 1])
  rows.release(rows.share(row))
  expect rows.word_count() == 3 + header_size
  rows.release(row)
  expect rows.word_count() == 0
}

test "a row leaves out the words that it has every event of, up to the first that it doesn't" {
  var layout = Layout.new(), rows = Rows.new()
  lanes = List.filled_by(8 * 40, _ => layout.add_short_lane())
  for lane in lanes { layout.count_events(lane.counter(2)) }

  behind = each(0, 7, 8, 100, 319)
  var ticks = List.filled(lanes.size, u32(2))
  ticks[behind] = 1
  var row = rows.add(layout, 0, packed(lanes, ticks))
  for _ in 0..3 {
    row = rows.merge(edit layout, VectorClock { row, counter: no_counter }, blank_clock)
  }

  expect rows.first(row) == min(behind / 8, 40 - shortest_window) and rows.end(row) == 40
  expect layout.first_open == rows.first(row)
  for i, lane in lanes {
    expect rows.reaches(layout, VectorClock { row, counter: no_counter }, lane.counter(2))
      == (i != behind)
  }
}

test "windows on either side of the fast path's limit merge alike" (seed: u32) {
  var rng = random.new(seed)
  for size in [1, 15, 16, 17, reach - 1, reach, reach + 1] {
    var layout = Layout.new(), rows = Rows.new()
    lanes = List.filled_by(8 * size, _ => layout.add_short_lane())
    a = List.filled_by(lanes.size, _ => u32(rng.below(16)))
    b = List.filled_by(rng.below(lanes.size), _ => u32(rng.below(16)))
    for lane in lanes { layout.count_events(lane.counter(15)) }

    // b's row comes first, so that it's a's words that lie past its end.
    b_clock = VectorClock { row: rows.add(layout, 0, packed(lanes, b)), counter: no_counter }
    a_clock = VectorClock { row: rows.add(layout, 0, packed(lanes, a)), counter: no_counter }
    merged = rows.merge(edit layout, a_clock, b_clock)
    for i, lane in lanes {
      rows.expect_tick(layout, merged, lane, max(a[i], b.get(i) else 0))
    }
  }
}

test "a patch isn't seen by the row's earlier users, and is kept by a merge" {
  var layout = Layout.new(), rows = Rows.new()
  width = each(Width.bits4, :bits16)
  lanes = List.filled_by(most_patches, _ => layout.add_lane(width))
  for lane in lanes { layout.count_events(lane.counter(9)) }

  var versions: List<Row> = [rows.merge(edit layout, blank_clock, blank_clock, most_patches)]
  for i, lane in lanes { versions.push(rows.patch(versions[i], lane.counter(7))) }
  for count, row in versions {
    merged = rows.merge(edit layout, blank_clock, VectorClock { row, counter: no_counter })
    for i, lane in lanes {
      rows.expect_tick(layout, row, lane, if i < count { 7 } else { 0 })
      rows.expect_tick(layout, merged, lane, if i < count { 7 } else { 0 })
    }
  }
}

// Expects that these are the only users of any row.
pub fn expect_row_users(rows: Rows, used: [Row]) {
  runs = used.map(row => (row.header() - rows.window(row).size, Int(rows.size_of(row))))
  expect_page_users(rows.pages, runs)
}
