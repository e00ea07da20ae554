// Puts a translated row together with the counters that have moved, to make a whole clock.
part of translator

proof fn translation_keeps_clock(
  plan: Plan,
  old_rows: Rows,
  old_clock: VectorClock,
  rows: Rows,
  row: Row,
) {
  spec was = plan.columns.layout
  spec now = plan.new_layout
  spec clock = VectorClock { row, counter: plan.destination(was, old_clock.counter) }

  require plan.is_sound(),
    is_real_clock(plan, old_rows, old_clock),
    is_translation(plan, old_rows, old_clock.row, rows, row)

  claim keeps_clock(plan, old_rows, old_clock, rows, row)

  prove every event: Counter {
    if plan.roots.needs(event) {
      rows.knows_event(now, clock, plan.destination(was, event))
        == old_rows.knows_event(was, old_clock, event)
    }
  } by {
    translation_keeps_event(plan, old_rows, old_clock, rows, row, event)
  }

  // The clock had reached the later piece's first needed event, so its old row had the earlier
  // piece's last, and the new row still does.
  prove every earlier: Lane {
    every later: Lane {
      if are_pieces(now, plan.new_links, earlier, later) and rows.knows(clock, later, 1) {
        row_tick(rows, now, row, earlier) >= now.last_tick(earlier)
      }
    }
  } by {
    pieces_have_needed_ends(plan, earlier, later)
    prove every last: Counter {
      every first: Counter {
        if plan.takes(last, earlier, now.last_tick(earlier)) and plan.takes(first, later, 1) {
          row_tick(rows, now, row, earlier) >= now.last_tick(earlier)
        }
      }
    } by {
      needed_tick_stays(plan, plan.columns, plan.roots, now, last)
      needed_tick_stays(plan, plan.columns, plan.roots, now, first)
      prove now.lane_for(plan.destination(was, first)) == later
        and now.lane_for(plan.destination(was, last)) == earlier
      prove old_rows.knows_event(was, old_clock, first)
      prove old_rows.knows(old_clock, was.lane_for(first), 1)
      prove row_tick(old_rows, was, old_clock.row, was.lane_for(last)) >= was.tick_of(last)
    }
  }
}

// No counter loses an event of its own lane, and any that it gains were in the row already.
proof fn translation_keeps_event(
  plan: Plan,
  old_rows: Rows,
  old_clock: VectorClock,
  rows: Rows,
  row: Row,
  event: Counter,
) {
  spec was = plan.columns.layout
  spec now = plan.new_layout
  spec clock = VectorClock { row, counter: plan.destination(was, old_clock.counter) }
  spec moved = plan.destination(was, event)

  require plan.is_sound(),
    is_real_clock(plan, old_rows, old_clock),
    is_translation(plan, old_rows, old_clock.row, rows, row),
    plan.roots.needs(event)

  claim rows.knows_event(now, clock, moved) == old_rows.knows_event(was, old_clock, event)

  needed_tick_stays(plan, plan.columns, plan.roots, now, event)
  spec in_row = row_tick(old_rows, was, old_clock.row, was.lane_for(event)) >= was.tick_of(event)
  prove in_row == (row_tick(rows, now, row, now.lane_for(moved)) >= now.tick_of(moved))
  if not in_row {
    prove every number in 0..row.patch_count() {
      now.lane_for(moved).is_reached_by(rows.patch_of(row, number), now.tick_of(moved))
        == was.lane_for(event)
          .is_reached_by(old_rows.patch_of(old_clock.row, number), was.tick_of(event))
    } by {
      spec patch = old_rows.patch_of(old_clock.row, number)
      counter_keeps_order(plan, patch, event)
      prove if was.lane_for(patch).is_reached_by(patch, 1) {
        old_rows.knows(old_clock, was.lane_for(patch), 1)
      }
    }

    counter_keeps_order(plan, old_clock.counter, event)
    prove now.lane_for(moved).is_reached_by(clock.counter, now.tick_of(moved))
      == was.lane_for(event).is_reached_by(old_clock.counter, was.tick_of(event))
  }
}
