// Counts an event, and returns its lane and tick.
fn Columns.record(edit self, edit cursor: Cursor) -> (Lane, u32) {
  if @is_blocked(cursor) { @renew(edit cursor) }
  @advance(edit cursor)
  lane = @layout.lane_of(cursor.counter)
  expect lane.tick_in(@layout.latest_word(lane.word)) == lane.tick_in(cursor.counter.value())
  (lane, lane.tick_in(cursor.counter.value()))
}

test "a column widens as it counts, and links its lanes in order" {
  var columns = Columns.new(), cursor = Cursor.new(), lanes = List<Lane>()
  for width in [Width.bits4, :bits4, :bits4, :bits8, :bits16, :bits32] {
    for expected in 1..=min(width.largest, 65_536) {
      (lane, tick) = columns.record(edit cursor)
      expect tick == expected and lane.width == width
      lanes.push_unique(lane)
    }
  }

  expect columns.count == 1 and lanes.size == 6
  expect columns.links == List.filled_by(5, i => Link { from: lanes[i], to: lanes[i + 1] })
}

test "a column counts past 32 bits" {
  var layout = Layout.new(), cursor = Cursor.new()
  first = layout.add_lane(:bits32)
  layout.count_events(first.counter(0xffff_fffe))
  cursor.move_to(first, 0xffff_fffe)

  var columns = Columns.new(layout, 1)
  expect columns.record(edit cursor) == (first, 0xffff_ffff)
  (second, tick) = columns.record(edit cursor)
  expect tick == 1 and columns.links == [Link { from: first, to: second }] and columns.count == 1
}

test "a column stays while any of its lanes is live" (is_live: [Bool; 4]) {
  var columns = Columns.new(), cursor = Cursor.new(), lanes = List<Lane>()
  for _ in 0..50 { lanes.push_unique(columns.record(edit cursor).0) }
  live = [0, 1, 2, 3].filter(i => is_live[i]).map(i => lanes[i])

  (live_links, _) = skip_dead_lanes(columns.links, lane => live.has(lane))
  laneless_tasks = each(0, 2)
  columns.retire(live_links, live.size, laneless_tasks)
  expect columns.count == Int(not live.is_empty()) + laneless_tasks
  expect columns.links
    == List.filled_by(max(live.size - 1, 0), i => Link { from: live[i], to: live[i + 1] })
}

test "a column leaves a closed lane as it was, and goes on in an open one" {
  var columns = Columns.new(), cursor = Cursor.new()
  (closed, _) = columns.record(edit cursor)
  for _ in 0..8 { _ = columns.layout.add_short_lane() }
  columns.layout.close_before(1)

  (open, tick) = columns.record(edit cursor)
  expect open.word == 1 and tick == 1 and columns.layout.latest_word(0) == 1
  expect columns.links == [Link { from: closed, to: open }] and columns.count == 1
}
