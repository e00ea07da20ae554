// Puts together what tracing, retiring and planning have each been proved to do.
part of collector

// Whether any two of the chosen lanes share a column just if they did before.
spec fn keeps_grouping(was: [Link], now: [Link], is_chosen: fn(Lane) -> Bool) -> Bool {
  every a: Lane {
    every b: Lane {
      if is_chosen(a) and is_chosen(b) {
        (column_of(now, a) == column_of(now, b)) == (column_of(was, a) == column_of(was, b))
      }
    }
  }
}

// Whether the held events' lanes, and their columns, are as they were.
spec fn keeps_columns(was: Columns, now: Columns, roots: Roots) -> Bool {
  every counter: Counter {
    if was.layout.has_counted(counter) and roots.holds_lane(was.layout.lane_for(counter)) {
      now.layout.has_counted(counter)
        and now.layout.lane_for(counter) == was.layout.lane_for(counter)
        and every event: Counter {
          if roots.holds(event) {
            now.layout.lane_for(event) == was.layout.lane_for(event)
              and share_column(now.layout, now.links, counter, event)
                == share_column(was.layout, was.links, counter, event)
          }
        }
    }
  }
}

// Whether the same events are held, and no counter that was in one of their lanes has changed.
spec fn keeps_held_counters(layout: Layout, old_roots: Roots, roots: Roots) -> Bool {
  identical(roots.events, old_roots.events) and every root: Root {
    if old_roots.counter_of(root) is some(counter)
        and layout.has_counted(counter)
        and old_roots.holds_lane(layout.lane_for(counter)) {
      roots.counter_of(root) == counter
    }
  }
}

spec fn have_moved(plan: Plan, old_layout: Layout, old_roots: Roots, roots: Roots) -> Bool {
  every root: Root {
    roots.is_held(root) == old_roots.is_held(root)
      and if old_roots.counter_of(root) is some(counter) {
        roots.counter_of(root) == plan.destination(old_layout, counter)
      } else {
        roots.counter_of(root) is none
      }
  }
}

proof fn held_roots_have_the_held_counters(roots: Roots) {
  claim every root: Root {
    if roots.is_held(root) {
      roots.counter_of(root) is some(counter) and roots.holds(counter)
    }
  }

  claim every counter: Counter {
    if roots.holds(counter) {
      any root: Root { roots.is_held(root) and roots.counter_of(root) == counter }
    }
  }

  prove every handle: Handle {
    if roots.events.get(handle) is some(event) {
      roots.is_held(:event(handle)) and roots.counter_of(:event(handle)) == event.counter
    }
  }
}

proof fn both_keep_order(
  was: Columns,
  retired: Columns,
  now: Columns,
  old_roots: Roots,
  taken_back: Roots,
  roots: Roots,
) {
  require keeps_columns(was, retired, old_roots),
    keeps_held_counters(was.layout, old_roots, taken_back)
  require keeps_order(retired, taken_back, now, roots)

  claim keeps_order(was, old_roots, now, roots)
}

proof fn moving_keeps_the_rules(
  plan: Plan,
  was: Columns,
  old_roots: Roots,
  planned: Layout,
  now: Columns,
  roots: Roots,
) {
  require plan.is_right(plan.columns, old_roots, planned),
    have_moved(plan, was.layout, old_roots, roots)
  require now.layout.has_only_closed(planned), now.links == plan.new_links
  require plan.columns == was and now.links.is_empty()
    or plan.columns == was.without_links() and plan.keeps_links(was.links)

  claim keeps_order(was, old_roots, now, roots)
  claim counts_just_held_ticks(now, roots)
  claim leaves_new_lanes_blank(now, roots)
  claim if are_chains(was.links) { are_chains(now.links) }

  if not now.links.is_empty() { links_stay_chains(plan, was.links, old_roots, planned) }
  held_roots_have_the_held_counters(old_roots)
  held_roots_have_the_held_counters(roots)
  closing_keeps_plan(plan, plan.columns, old_roots, planned, now.layout)
  prove every counter: Counter { now.layout.is_whole(plan.destination(was.layout, counter)) } by {
    destination_is_in_use(plan, plan.columns, old_roots, now.layout, counter)
  }

  prove every event: Counter {
    if old_roots.holds(event) {
      now.layout.has_counted(plan.destination(was.layout, event))
        and roots.holds(plan.destination(was.layout, event))
    }
  } by {
    held_tick_stays(plan, plan.columns, old_roots, now.layout, event)
  }

  prove every lane: Lane {
    every tick in 1..=now.layout.last_tick(lane) {
      if now.layout.is_lane(lane) { roots.holds_tick(lane, tick) }
    }
  } by {
    new_tick_is_held(plan, plan.columns, old_roots, now.layout, lane, tick)
  }

  prove every counter: Counter {
    every event: Counter {
      if old_roots.holds(event)
          and was.layout.has_counted(counter)
          and old_roots.holds_lane(was.layout.lane_for(counter)) {
        is_same_order(
          was,
          counter,
          event,
          now,
          plan.destination(was.layout, counter),
          plan.destination(was.layout, event),
        )
      }
    }
  } by {
    moving_keeps_order(plan, was, old_roots, now, counter, event)
  }
}

proof fn moving_keeps_order(
  plan: Plan,
  was: Columns,
  roots: Roots,
  now: Columns,
  counter: Counter,
  event: Counter,
) {
  require plan.is_right(plan.columns, roots, now.layout), now.links == plan.new_links
  require plan.columns == was and now.links.is_empty()
    or plan.columns == was.without_links() and plan.keeps_links(was.links)
  require roots.holds(event),
    was.layout.has_counted(counter),
    roots.holds_lane(was.layout.lane_for(counter))

  claim is_same_order(
    was,
    counter,
    event,
    now,
    plan.destination(was.layout, counter),
    plan.destination(was.layout, event),
  )

  plan_keeps_order(plan, plan.columns, roots, now.layout, counter, event)
  if plan.columns != was or not now.links.is_empty() {
    links_keep_order(plan, was.links, roots, now.layout, counter, event)
  }
}

proof fn closing_keeps_plan(
  plan: Plan,
  columns: Columns,
  roots: Roots,
  planned: Layout,
  closed: Layout,
) {
  require plan.is_right(columns, roots, planned), closed.has_only_closed(planned)

  claim plan.is_right(columns, roots, closed)
}
