// Shrinks the clocks to what can still be compared.
import ./columns { Columns, Cursor }
import ./lanes { no_counter }
import ./layout { Layout }
import ./plan { LiveLanes, Plan }
import ./rows { Row, Rows, empty_row }
import ./store { Roots, Store }
import ./translator { Translator }

// Retires the columns that aren't needed. No row is rewritten, so their lanes only leave the layout
// if they're older than every live one. The others keep their room until the next repacking.
pub fn retire(edit store: Store, roots: Roots) -> ignorable LiveLanes {
  live = LiveLanes.trace(store.columns.layout, roots)
  store.columns.retire(live.count(), lane => live.has(lane))
  store.columns.layout.drop_before(live.oldest_word())
  live
}

// Retires columns, renumbers the ticks of the others, and rewrites every clock to match.
pub fn repack(edit store: Store, edit roots: Roots) {
  live = retire(edit store, roots)
  (plan, layout) = Plan.new(store.columns, live, roots)
  move_counters(edit roots, plan, store.columns.layout, layout)
  repack_rows(edit store, edit roots, plan, layout)
  roots.trim()
}

fn repack_rows(edit store: Store, edit roots: Roots, plan: Plan, take new_layout: Layout) {
  var rows = rows_in_use(store.rows, roots)
  var translator = Translator.new(plan, store.columns.layout, new_layout)
  for edit row in rows {
    translation = translator.translate(plan, store.columns.layout, store.rows, row)
    store.rows.forward(row, translation)
    row = translation
  }

  roots.edit_each_row((edit row) => {
    row = translator.new_rows.share(store.rows.replacement(row))
  })

  for row in rows { translator.new_rows.release(row) }
  store = Store {
    columns: Columns.new(take translator.new_layout, store.columns.count),
    rows: take translator.new_rows,
  }
}

// Returns each row once, with the most patches that any user has. They are in order of their ends,
// and otherwise as they lie in their pages. That's roughly their order of age.
fn rows_in_use(stored: Rows, roots: Roots) -> List<Row> {
  var rows = List<Row>()
  roots.each_row(row => if row != empty_row { rows.push(row) })
  rows.sort_by_int(row => Int(row.bits ^ 0xff))
  rows.dedup_by(row => row.header())
  rows.sort_by_int(row => stored.end(row))
  rows
}

fn move_counters(edit roots: Roots, plan: Plan, old_layout: Layout, new_layout: Layout) {
  roots.messages.edit_each((edit sent) => {
    sent.clock.counter = plan.moved(old_layout, sent.clock.counter)
  })

  roots.events.edit_each((edit event) => { event.counter = plan.moved(old_layout, event.counter) })
  roots.tasks.edit_each((edit task) => {
    task.stored_for_children = no_counter
    task.patch_room = 0
    counter = plan.moved(old_layout, task.cursor.counter)
    if task.cursor.has_lane() {
      lane = new_layout.lane_of(counter)
      task.cursor.move_to(lane, lane.tick_in(counter.value()))
    } else {
      task.cursor = Cursor.new(counter)
    }
  })
}
