// Puts a translated row together with the counters that have moved, to make a whole clock.
part of translator

proof fn translation_keeps_clock(
  plan: Plan,
  old_rows: Rows,
  old_clock: VectorClock,
  rows: Rows,
  row: Row,
) {
  spec was = plan.columns.layout
  spec now = plan.new_layout
  spec clock = VectorClock { row, counter: plan.destination(was, old_clock.counter) }

  require plan.is_sound(),
    is_real_clock(plan, old_rows, old_clock),
    is_translation(plan, old_rows, old_clock.row, rows, row)

  claim keeps_clock(plan, old_rows, old_clock, rows, row)

  prove every event: Counter {
    if plan.roots.holds(event) {
      rows.knows_event(now, clock, plan.destination(was, event))
        == old_rows.knows_event(was, old_clock, event)
    }
  } by {
    translation_keeps_event(plan, old_rows, old_clock, rows, row, event)
  }

  prove every earlier: Lane {
    every later: Lane {
      if are_pieces(now, plan.new_links, earlier, later) and rows.knows(clock, later, 1) {
        has_earlier_lane(now, rows, row, earlier, later)
      }
    }
  } by {
    pieces_have_held_ends(plan, earlier, later)
    prove every last: Counter {
      every first: Counter {
        if plan.takes(last, earlier, now.last_tick(earlier)) and plan.takes(first, later, 1) {
          has_earlier_lane(now, rows, row, earlier, later)
        }
      }
    } by {
      held_tick_stays(plan, plan.columns, plan.roots, now, last)
      held_tick_stays(plan, plan.columns, plan.roots, now, first)
      prove now.lane_for(plan.destination(was, first)) == later
        and now.lane_for(plan.destination(was, last)) == earlier
      prove old_rows.knows_event(was, old_clock, first)
      prove old_rows.knows(old_clock, was.lane_for(first), 1)
      translation_keeps_earlier_lane(plan, old_rows, old_clock, rows, row, last, first)
    }
  }
}

// The old row had the earlier piece's last held event, in its words or in a patch, and the new
// row has it in the same place.
proof fn translation_keeps_earlier_lane(
  plan: Plan,
  old_rows: Rows,
  old_clock: VectorClock,
  rows: Rows,
  row: Row,
  last: Counter,
  first: Counter,
) {
  spec was = plan.columns.layout
  spec now = plan.new_layout
  spec earlier = now.lane_for(plan.destination(was, last))
  spec later = now.lane_for(plan.destination(was, first))

  require plan.is_sound(),
    is_real_clock(plan, old_rows, old_clock),
    is_translation(plan, old_rows, old_clock.row, rows, row)
  require plan.takes(last, earlier, now.last_tick(earlier)), plan.takes(first, later, 1)
  require has_earlier_lane(was, old_rows, old_clock.row, was.lane_for(last), was.lane_for(first))

  claim has_earlier_lane(now, rows, row, earlier, later)

  held_tick_stays(plan, plan.columns, plan.roots, now, last)
  held_tick_stays(plan, plan.columns, plan.roots, now, first)
  prove every number in 0..row.patch_count() {
    if was.lane_for(last)
        .is_reached_by(old_rows.patch_of(old_clock.row, number), was.tick_of(last)) {
      earlier.is_reached_by(rows.patch_of(row, number), now.last_tick(earlier))
    }
  } by {
    counter_keeps_order(plan, old_rows.patch_of(old_clock.row, number), last)
  }
}

// No counter loses an event of its own lane, and any that it gains were in the row already.
proof fn translation_keeps_event(
  plan: Plan,
  old_rows: Rows,
  old_clock: VectorClock,
  rows: Rows,
  row: Row,
  event: Counter,
) {
  spec was = plan.columns.layout
  spec now = plan.new_layout
  spec clock = VectorClock { row, counter: plan.destination(was, old_clock.counter) }
  spec moved = plan.destination(was, event)

  require plan.is_sound(),
    is_real_clock(plan, old_rows, old_clock),
    is_translation(plan, old_rows, old_clock.row, rows, row),
    plan.roots.holds(event)

  spec knew = old_rows.knows_event(was, old_clock, event)
  claim rows.knows_event(now, clock, moved) == knew

  held_tick_stays(plan, plan.columns, plan.roots, now, event)
  spec in_row = row_tick(old_rows, was, old_clock.row, was.lane_for(event)) >= was.tick_of(event)
  prove in_row == (row_tick(rows, now, row, now.lane_for(moved)) >= now.tick_of(moved))
  prove every later: Lane {
    if are_pieces(was, plan.old_links, was.lane_for(event), later)
        and old_rows.knows(old_clock, later, 1) {
      knew
    }
  }

  if not in_row {
    prove every number in 0..row.patch_count() {
      has = now.lane_for(moved).is_reached_by(rows.patch_of(row, number), now.tick_of(moved))
      had = was.lane_for(event)
        .is_reached_by(old_rows.patch_of(old_clock.row, number), was.tick_of(event))
      if had { has } else { knew or not has }
    } by {
      spec patch = old_rows.patch_of(old_clock.row, number)
      counter_keeps_order(plan, patch, event)
      prove if was.lane_for(patch).is_reached_by(patch, 1) {
        old_rows.knows(old_clock, was.lane_for(patch), 1)
      }
    }

    counter_keeps_order(plan, old_clock.counter, event)
    prove if now.lane_for(moved).is_reached_by(clock.counter, now.tick_of(moved)) { knew }
  }
}
