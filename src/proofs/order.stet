// Why a plan keeps the order of events.
part of plan

// A counter in a live lane has reached a held event after the move exactly when it had before.
// The two also share a column exactly when they did, unless the counter has nothing left to say.
pub proof fn plan_keeps_order(
  plan: Plan,
  columns: Columns,
  roots: Roots,
  new_layout: Layout,
  counter: Counter,
  event: Counter,
) {
  require plan.is_right(columns, roots, new_layout), roots.holds(event)
  require columns.layout.has_counted(counter), roots.holds_lane(columns.layout.lane_for(counter))

  spec new_counter = plan.destination(columns.layout, counter)
  spec new_event = plan.destination(columns.layout, event)
  claim has_reached(new_layout, [], new_counter, new_event)
    == has_reached(columns.layout, columns.links, counter, event)
  claim new_counter == no_counter
    or share_column(new_layout, [], new_counter, new_event)
      == share_column(columns.layout, columns.links, counter, event)

  spec layout = columns.layout
  spec lane = layout.lane_for(counter)
  spec event_lane = layout.lane_for(event)
  spec column = column_of(columns.links, event_lane)
  spec at = plan.live.place_of(lane)
  spec event_at = plan.live.place_of(event_lane)
  held_tick_stays(plan, columns, roots, new_layout, event)
  new_tick_is_a_count(plan, columns, roots, new_layout, counter)
  new_tick_is_a_count(plan, columns, roots, new_layout, event)
  places_keep_order(plan.live, event_lane, lane)
  prove (plan.moves[at].to == plan.moves[event_at].to) == (column_of(columns.links, lane) == column)
  if column_of(columns.links, lane) == column {
    counts_keep_order(
      columns,
      roots,
      plan.lanes,
      at,
      layout.tick_of(counter),
      event_at,
      layout.tick_of(event),
    )
  }
}

// The same holds across the lanes of a column that's kept apart, unless the counter is dropped.
pub proof fn links_keep_order(
  plan: Plan,
  links: [Link],
  roots: Roots,
  new_layout: Layout,
  counter: Counter,
  event: Counter,
) {
  spec layout = plan.columns.layout

  require plan.is_right(plan.columns, roots, new_layout),
    plan.columns.links.is_empty(),
    plan.keeps_links(links)
  require roots.holds(event),
    layout.has_counted(counter),
    roots.holds_lane(layout.lane_for(counter))

  spec new_counter = plan.destination(layout, counter)
  spec new_event = plan.destination(layout, event)
  claim new_counter == no_counter
    or has_reached(new_layout, plan.new_links, new_counter, new_event)
        == has_reached(layout, links, counter, event)
      and share_column(new_layout, plan.new_links, new_counter, new_event)
        == share_column(layout, links, counter, event)

  spec lane = layout.lane_for(counter)
  spec event_lane = layout.lane_for(event)
  plan_keeps_order(plan, plan.columns, roots, new_layout, counter, event)
  held_tick_stays(plan, plan.columns, roots, new_layout, event)
  new_tick_is_a_count(plan, plan.columns, roots, new_layout, counter)
  new_tick_is_a_count(plan, plan.columns, roots, new_layout, event)
  places_keep_order(plan.live, event_lane, lane)
  lanes_stay_apart(plan, roots, new_layout)
  columns_move_whole(plan, links, links.size, lane)
  columns_move_whole(plan, links, links.size, event_lane)
}

// This reads a counter as a comparison does, in the event's own lane. It loses no event, and only
// gains those of its column's earlier lanes, when they're joined to its own.
pub proof fn counter_keeps_order(plan: Plan, counter: Counter, event: Counter) {
  spec was = plan.columns.layout
  spec now = plan.new_layout

  require plan.is_sound(), plan.roots.holds(event), was.is_recorded(counter)

  spec moved = plan.destination(was, event)
  spec had = was.lane_for(event).is_reached_by(counter, was.tick_of(event))
  spec has = now.lane_for(moved).is_reached_by(plan.destination(was, counter), now.tick_of(moved))
  claim if had { has }
  claim if has and not had {
    are_pieces(was, plan.old_links, was.lane_for(event), was.lane_for(counter))
      and was.lane_for(counter).is_reached_by(counter, 1)
  }

  held_tick_stays(plan, plan.columns, plan.roots, now, event)
  if was.has_counted(counter) and plan.roots.holds_lane(was.lane_for(counter)) {
    plan_keeps_order(plan, plan.columns, plan.roots, now, counter, event)
    counter_has_a_tick(was.lane_for(counter), counter)
  }
}

// Two pieces of a column were its pieces before too, in the same order. The last tick of the one
// and the first of the other are those of held events.
pub proof fn pieces_have_held_ends(plan: Plan, earlier: Lane, later: Lane) {
  spec was = plan.columns.layout
  spec now = plan.new_layout

  require plan.is_sound(), are_pieces(now, plan.new_links, earlier, later)

  claim any last: Counter { plan.takes(last, earlier, now.last_tick(earlier)) }
  claim any first: Counter { plan.takes(first, later, 1) }
  claim every last: Counter {
    every first: Counter {
      if plan.takes(last, earlier, now.last_tick(earlier)) and plan.takes(first, later, 1) {
        are_pieces(was, plan.old_links, was.lane_for(last), was.lane_for(first))
      }
    }
  } by {
    pieces_were_pieces(plan, last, first)
  }

  linked_lane_has_a_tick(plan, earlier, later)
  linked_lane_has_a_tick(plan, later, earlier)
  new_tick_is_held(plan, plan.columns, plan.roots, now, earlier, now.last_tick(earlier))
  new_tick_is_held(plan, plan.columns, plan.roots, now, later, 1)
}

// Whether an event is held, and goes to a tick of a new lane.
pub spec fn Plan.takes(self, event: Counter, lane: Lane, tick: Int) -> Bool {
  moved = @destination(@columns.layout, event)
  @roots.holds(event) and lane.has(moved) and lane.tick_in(moved.value()) == tick
}

proof fn linked_lane_has_a_tick(plan: Plan, lane: Lane, other: Lane) {
  require plan.is_sound(),
    lane != other,
    column_of(plan.new_links, lane) == column_of(plan.new_links, other)

  claim plan.new_layout.last_tick(lane) >= 1

  if plan.new_links.find_where(link => link.from == lane or link.to == lane) is some(at) {
    spec link = plan.old_links[at]
    spec source = if plan.new_links[at].from == lane { link.from } else { link.to }
    prove plan.live.is_listed(plan.lanes, source) and plan.new_lane(source) == lane
    prove plan.roots.holds_lane(source)
    prove every event: Counter {
      if plan.roots.holds(event) and source.has(event) { plan.new_layout.last_tick(lane) >= 1 }
    } by {
      held_tick_stays(plan, plan.columns, plan.roots, plan.new_layout, event)
      new_tick_is_a_count(plan, plan.columns, plan.roots, plan.new_layout, event)
    }
  } else {
    unlinked_lane_is_alone(plan.new_links, lane, lane)
    unlinked_lane_is_alone(plan.new_links, lane, other)
  }
}

proof fn pieces_were_pieces(plan: Plan, a: Counter, b: Counter) {
  spec was = plan.columns.layout
  spec now = plan.new_layout

  require plan.is_sound(), plan.roots.holds(a), plan.roots.holds(b)
  require are_pieces(
    now,
    plan.new_links,
    now.lane_for(plan.destination(was, a)),
    now.lane_for(plan.destination(was, b)),
  )

  claim are_pieces(was, plan.old_links, was.lane_for(a), was.lane_for(b))

  held_tick_stays(plan, plan.columns, plan.roots, now, a)
  held_tick_stays(plan, plan.columns, plan.roots, now, b)
  links_keep_order(plan, plan.old_links, plan.roots, now, b, a)
  plan_keeps_order(plan, plan.columns, plan.roots, now, b, a)
}

// The links that are kept are as sound as they were, so the next collection can follow them too.
pub proof fn links_stay_chains(plan: Plan, links: [Link], roots: Roots, new_layout: Layout) {
  require plan.is_right(plan.columns, roots, new_layout),
    plan.columns.links.is_empty(),
    plan.keeps_links(links)

  claim if are_chains(links) { are_chains(plan.new_links) }
  claim every link in plan.new_links {
    new_layout.is_in_use(link.from) and new_layout.is_in_use(link.to)
  }

  lanes_stay_apart(plan, roots, new_layout)
}

spec fn Plan.keeps_lanes_apart(self) -> Bool {
  every a: Lane {
    every b: Lane {
      if @live.is_listed(@lanes, a) and @live.is_listed(@lanes, b) {
        (@new_lane(a) == @new_lane(b)) == (a == b)
      }
    }
  }
}

proof fn lanes_stay_apart(plan: Plan, roots: Roots, new_layout: Layout) {
  require plan.is_right(plan.columns, roots, new_layout), plan.columns.links.is_empty()

  claim plan.keeps_lanes_apart()
}

// A moved lane's column is named by the place where its old column's first lane went.
proof fn columns_move_whole(plan: Plan, links: [Link], count: Int, lane: Lane) {
  require plan.keeps_lanes_apart(),
    plan.keeps_links(links),
    0 <= count <= links.size,
    plan.live.is_listed(plan.lanes, lane)

  spec column = column_of(links[..count], lane)
  claim plan.live.is_listed(plan.lanes, column)
    and column_of(plan.new_links[..count], plan.new_lane(lane)) == plan.new_lane(column)

  if count > 0 {
    spec link = links[count - 1]
    columns_move_whole(plan, links, count - 1, if lane == link.to { link.from } else { lane })
  }
}

// Returns how many of its column's held ticks a counter has reached.
spec fn Plan.new_tick(self, columns: Columns, roots: Roots, counter: Counter) -> Int {
  lane = columns.layout.lane_for(counter)
  column_ticks(columns, roots, @lanes, column_of(columns.links, lane), @live.place_of(lane))
    + roots.held_ticks(lane, columns.layout.tick_of(counter))
}

proof fn new_tick_is_a_count(
  plan: Plan,
  columns: Columns,
  roots: Roots,
  new_layout: Layout,
  counter: Counter,
) {
  require plan.is_right(columns, roots, new_layout)
  require columns.layout.has_counted(counter), roots.holds_lane(columns.layout.lane_for(counter))

  spec lane = columns.layout.lane_for(counter)
  spec at = plan.live.place_of(lane)
  spec tick = plan.new_tick(columns, roots, counter)
  spec moved = plan.destination(columns.layout, counter)
  claim plan.live.has_mark(lane)
    and 0 <= at < plan.moves.size
    and plan.lanes[at] == lane
    and plan.moves[at].from == lane
  claim if tick == 0 {
    moved == no_counter
  } else {
    new_layout.has_counted(moved)
      and new_layout.lane_for(moved) == plan.moves[at].to
      and new_layout.tick_of(moved) == tick
  }

  prove plan.live.has_mark(lane) and plan.lanes.get(at) == lane
  spec move = plan.moves[at]
  ranks_count_held_ticks(
    move,
    plan.held_ticks,
    columns.layout,
    roots,
    columns.layout.tick_of(counter),
  )
  held_ticks_rise(roots, lane, columns.layout.tick_of(counter), columns.layout.last_tick(lane))
  column_ticks_rise(
    columns,
    roots,
    plan.lanes,
    column_of(columns.links, lane),
    at + 1,
    plan.lanes.size,
  )
  prove tick <= new_layout.last_tick(move.to) <= move.to.width.largest
  counter_fits_lane(move.to, u32(tick))
}

// A held event is still there after the move.
pub proof fn held_tick_stays(
  plan: Plan,
  columns: Columns,
  roots: Roots,
  new_layout: Layout,
  event: Counter,
) {
  require plan.is_right(columns, roots, new_layout), roots.holds(event)

  spec lane = columns.layout.lane_for(event)
  claim columns.layout.has_counted(event) and roots.holds_lane(lane)
  claim columns.layout.tick_of(event) >= 1 and roots.holds_tick(lane, columns.layout.tick_of(event))
  claim new_layout.has_counted(plan.destination(columns.layout, event))

  counter_has_a_tick(lane, event)
  new_tick_is_a_count(plan, columns, roots, new_layout, event)
}

// Whatever a counter was, it ends up in no lane that could be given to a new task.
pub proof fn destination_is_in_use(
  plan: Plan,
  columns: Columns,
  roots: Roots,
  new_layout: Layout,
  counter: Counter,
) {
  require plan.is_right(columns, roots, new_layout)

  claim new_layout.is_whole(plan.destination(columns.layout, counter))

  if plan.moves.get(plan.live.place_of(columns.layout.lane_for(counter))) is some(move) {
    prove every tick: u32 {
      if 0 < tick <= move.to.width.largest {
        new_layout.lane_for(move.to.counter(tick)) == move.to
          and new_layout.tick_of(move.to.counter(tick)) == tick
          and move.to.counter(tick).value() != 0
      }
    } by {
      counter_fits_lane(move.to, tick)
    }
  }
}

// Each tick of the new layout is that of some held event.
pub proof fn new_tick_is_held(
  plan: Plan,
  columns: Columns,
  roots: Roots,
  new_layout: Layout,
  lane: Lane,
  tick: Int,
) {
  require plan.is_right(columns, roots, new_layout),
    new_layout.is_lane(lane),
    1 <= tick <= new_layout.last_tick(lane)

  claim any event: Counter {
    moved = plan.destination(columns.layout, event)
    roots.holds(event) and lane.has(moved) and lane.tick_in(moved.value()) == tick
  }

  if plan.moves.first_where(move => move.to == lane) is some(move) {
    spec column = column_of(columns.links, move.from)
    some_event_has_count(plan, columns, roots, column, plan.lanes.size, tick)
    prove every event: Counter {
      if roots.holds(event)
          and column_of(columns.links, columns.layout.lane_for(event)) == column
          and plan.new_tick(columns, roots, event) == tick {
        lane.has(plan.destination(columns.layout, event))
          and lane.tick_in(plan.destination(columns.layout, event).value()) == tick
      }
    } by {
      new_tick_is_a_count(plan, columns, roots, new_layout, event)
    }
  }
}

proof fn some_event_has_count(
  plan: Plan,
  columns: Columns,
  roots: Roots,
  column: Lane,
  end: Int,
  count: Int,
) {
  require plan.live.lists(columns.layout, plan.lanes), 0 <= end <= plan.lanes.size
  require 1 <= count <= column_ticks(columns, roots, plan.lanes, column, end)

  claim any event: Counter {
    roots.holds(event)
      and column_of(columns.links, columns.layout.lane_for(event)) == column
      and plan.new_tick(columns, roots, event) == count
  }

  spec earlier = column_ticks(columns, roots, plan.lanes, column, end - 1)
  if count <= earlier {
    some_event_has_count(plan, columns, roots, column, end - 1, count)
  } else {
    spec lane = plan.lanes[end - 1]
    some_tick_has_count(roots, lane, columns.layout.last_tick(lane), count - earlier)
  }
}

proof fn some_tick_has_count(roots: Roots, lane: Lane, last: Int, count: Int) {
  require 1 <= count <= roots.held_ticks(lane, last)

  claim any event: Counter {
    roots.holds(event)
      and lane.has(event)
      and roots.held_ticks(lane, lane.tick_in(event.value())) == count
  }

  if count <= roots.held_ticks(lane, last - 1) { some_tick_has_count(roots, lane, last - 1, count) }
}

// The event's own tick is counted, so a counter that fell short of it gets a smaller count.
proof fn counts_keep_order(
  columns: Columns,
  roots: Roots,
  lanes: [Lane],
  at: Int,
  tick: Int,
  event_at: Int,
  event_tick: Int,
) {
  require 0 <= at < lanes.size, 0 <= event_at < lanes.size
  require 0 <= tick <= columns.layout.last_tick(lanes[at]),
    1 <= event_tick <= columns.layout.last_tick(lanes[event_at])
  require roots.holds_tick(lanes[event_at], event_tick)
  require column_of(columns.links, lanes[at]) == column_of(columns.links, lanes[event_at])

  spec column = column_of(columns.links, lanes[at])
  spec count = column_ticks(columns, roots, lanes, column, at) + roots.held_ticks(lanes[at], tick)
  spec event_count = column_ticks(columns, roots, lanes, column, event_at)
    + roots.held_ticks(lanes[event_at], event_tick)
  claim (count >= event_count) == (at > event_at or at == event_at and tick >= event_tick)

  if at > event_at {
    held_ticks_rise(roots, lanes[event_at], event_tick, columns.layout.last_tick(lanes[event_at]))
    column_ticks_rise(columns, roots, lanes, column, event_at + 1, at)
  } else if at < event_at {
    held_ticks_rise(roots, lanes[at], tick, columns.layout.last_tick(lanes[at]))
    column_ticks_rise(columns, roots, lanes, column, at + 1, event_at)
  } else if tick < event_tick {
    held_ticks_rise(roots, lanes[at], tick, event_tick - 1)
  }
}

proof fn held_ticks_rise(roots: Roots, lane: Lane, low: Int, high: Int) {
  require 0 <= low <= high

  claim roots.held_ticks(lane, low) <= roots.held_ticks(lane, high)

  if low < high { held_ticks_rise(roots, lane, low, high - 1) }
}

proof fn column_ticks_rise(
  columns: Columns,
  roots: Roots,
  lanes: [Lane],
  column: Lane,
  low: Int,
  high: Int,
) {
  require 0 <= low <= high <= lanes.size

  claim column_ticks(columns, roots, lanes, column, low)
    <= column_ticks(columns, roots, lanes, column, high)

  if low < high {
    column_ticks_rise(columns, roots, lanes, column, low, high - 1)
  }
}
