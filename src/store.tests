// Checks the rules that tie the roots, the rows and the layout together. A broken one may take a
// rare trace to change an answer, but shows here at once.
import ./lanes { Lane }
import ./layout { Layout }
import ./rows { expect_row_users }

pub fn expect_sound_store(store: Store, roots: Roots) {
  layout = store.columns.layout
  var clocks = List<VectorClock>(), running_lanes = Set<Lane>()
  roots.messages.each(sent => clocks.push(sent.clock))
  roots.events.each(event => {
    expect event.counter.end() > layout.first
    clocks.push(event)
  })

  roots.tasks.each(task => {
    clocks.push(VectorClock { row: task.row, counter: task.cursor.counter })
    store.expect_stored_for_children(task)

    // A running task has a lane to itself, and has recorded its last event.
    if task.cursor.has_lane() {
      lane = layout.lane_of(task.cursor.counter)
      expect not running_lanes.has(lane) and task.cursor.counter == last_event(layout, lane)
      running_lanes.add(lane)
    }
  })

  var lagging = 0
  roots.tasks.each(task => { lagging += Int(task.lag.is_lagging) })
  expect store.laggards.count == lagging

  store.expect_links_in_order(running_lanes)
  expect_row_users(store.rows, clocks.map(clock => clock.row))
  for clock in clocks {
    // Otherwise an event could be counted in a word that the row has left out as complete.
    expect store.rows.first(clock.row) <= layout.first_open
    expect store.rows.first(clock.row) <= max(store.first_kept_word(), layout.first)

    store.expect_no_future_event(clock)
    store.expect_earlier_lanes(clock)
  }
}

fn last_event(layout: Layout, lane: Lane) -> Counter {
  lane.counter(lane.tick_in(layout.latest_word(lane.word)))
}

// A child is given no counter if its parent's row is said to have it already.
fn Store.expect_stored_for_children(self, task: TaskClock) {
  if task.stored_for_children.end() <= @columns.layout.first { return }
  expect @reaches(VectorClock { row: task.row, counter: no_counter }, task.stored_for_children)
}

// Each column is a chain of lanes that goes forward, and only its last lane is counted in.
fn Store.expect_links_in_order(self, running_lanes: Set<Lane>) {
  var sources = Set<Lane>(), targets = Set<Lane>()
  for link in @columns.links {
    expect @columns.layout.first <= link.from.word
    expect link.from.counter(1).bits < link.to.counter(1).bits
    expect not sources.has(link.from) and not sources.has(link.to) and not targets.has(link.to)
    expect not running_lanes.has(link.from)
    sources.add(link.from)
    targets.add(link.to)
  }
}

// No clock has reached an event that's still to be recorded. So it's zero in a new task's lane.
fn Store.expect_no_future_event(self, clock: VectorClock) {
  layout = @columns.layout
  for at, value in @rows.window(clock.row) {
    word = @rows.first(clock.row) + u32(at)
    if word < layout.first { continue }
    expect layout.raised(layout.latest_word(word), Counter.of(word, value))
      == layout.latest_word(word)
  }

  patches = List.filled_by(clock.row.patch_count(), n => @rows.patch_at(clock.row, u8(n)))
  for counter in patches + [clock.counter] {
    if counter.end() <= layout.first { continue }
    lane = layout.lane_of(counter)
    expect counter.value() & ~lane.mask() == 0 and counter.bits <= last_event(layout, lane).bits
  }
}

// A clock that has reached any event of a lane has all of its column's earlier ones in its row, and
// in the row's words if the later one is there. Repacking relies on that when it adds up a column's
// lanes, or drops a counter or a patch.
fn Store.expect_earlier_lanes(self, clock: VectorClock) {
  row = VectorClock { row: clock.row, counter: no_counter }
  words = VectorClock { row: Row { bits: clock.row.bits & ~0xff }, counter: no_counter }
  for link in @columns.links {
    (earlier, later) = (last_event(@columns.layout, link.from), link.to.counter(1))
    if @reaches(clock, later) { expect @reaches(row, earlier) }
    if @reaches(words, later) { expect @reaches(words, earlier) }
  }
}
