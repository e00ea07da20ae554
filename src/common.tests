import random
import ./lanes { Lane, Width, no_counter }
import ./rows { empty_row, most_patches }

// Returns a tick that's usually the last or near it, so that several clocks have some in common.
fn draw_tick(edit rng: random.Rng, lane: Lane) -> u32 {
  lane.width.largest
    - if rng.below(3) == 0 { u32(rng.below(min(lane.width.largest, 3) + 1)) } else { 0 }
}

fn draw_counter(edit rng: random.Rng, lanes: [Lane]) -> Counter {
  lane = lanes[rng.below(lanes.size)]
  tick = draw_tick(edit rng, lane)
  if tick == 0 { no_counter } else { lane.counter(tick) }
}

// Returns a row with a drawn window and a full set of patches.
fn draw_row(edit rng: random.Rng, edit rows: Rows, layout: Layout, lanes: [Lane]) -> Row {
  var words = List.filled(layout.end(), u32(0))
  for lane in lanes {
    words[lane.word] |= lane.counter(draw_tick(edit rng, lane)).value()
  }

  first = rng.below(Int(layout.first_open) + 1)
  var row = rows.add(layout, u32(first), words[first..rng.between(first, words.size)], most_patches)
  for _ in 0..most_patches { row = rows.patch(row, draw_counter(edit rng, lanes)) }
  row
}

test "the common past has just the events that every clock has reached" (seed: u32) {
  var rng = random.new(seed), layout = Layout.new(), rows = Rows.new()
  lanes = List.filled_by(1 << rng.below(9), _ => layout.add_lane(Width.all[rng.below(6)]))
  layout.close_before(layout.end())

  // Clocks share rows, each with its own number of the patches.
  shared = List.filled_by(rng.between(1, 3), _ => draw_row(edit rng, edit rows, layout, lanes))
  var clocks = List.filled_by(rng.below(7), _ => {
    patched = Row { bits: shared[rng.below(shared.size)].bits - u64(rng.below(most_patches + 1)) }
    row = if rng.below(20) == 0 { empty_row } else { patched }
    VectorClock { row, counter: draw_counter(edit rng, lanes) }
  })

  if rng.below(2) == 0 { layout.drop_before(u32(rng.below(layout.end()))) }
  unsorted_past = CommonPast.of(rows, layout, clocks)
  sort_by_row(edit clocks, rows)
  past = CommonPast.of(rows, layout, clocks)
  var words = CommonWords.new()
  for lane in lanes.filter(lane => lane.word >= layout.first) {
    for below in 0..min(lane.width.largest, 4) {
      event = lane.counter(lane.width.largest - below)
      is_common = clocks.all(clock => rows.reaches(layout, clock, event))
      expect past.has(layout, event) == is_common and unsorted_past.has(layout, event) == is_common
      expect words.has(rows, layout, clocks, event) == is_common
    }
  }
}
