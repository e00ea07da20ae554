// A column belongs to one task, and counts the events that the task has recorded.
//
// Most columns are one short lane, and nothing else is stored about them. A column that fills its
// lane, or finds it closed, goes on in a later one, which counts from zero again. A collection may
// join them. So a clock that has reached any event of a lane has reached the column's
// earlier lanes.
part proofs/columns

import ./lanes { Counter, Lane, Width, no_counter }
import ./layout { Layout, short_width }

// A column only moves on to wider lanes once it has filled this many.
const lanes_before_widening = 3

// Where a task counts its events. It has no lane until the first one, and meanwhile its counter may
// be one that it inherited. It has none again after a repacking, if none of its events is held.
pub type Cursor {
  pub readonly counter: Counter,

  // The counter at which the lane is full, or no_counter if there's no lane.
  last: Counter,

  // What an event adds to the counter, or zero if there's no lane.
  step: u32,
  lanes_filled: u8 = 0,

  // Whether the task has ever recorded.
  pub readonly has_column: Bool = false,
}
  claim @step != 0 or @last == no_counter

pub inline fn Cursor.new(inherited: Counter = no_counter) -> Cursor {
  Cursor { counter: inherited, last: no_counter, step: 0 }
}

pub inline fn Cursor.has_lane(self) -> Bool { @step != 0 }

pub spec fn Cursor.is_in(self, lane: Lane) -> Bool { @has_lane() and lane.has(@counter) }

pub fn Cursor.is_full(self) -> Bool { @counter == @last }

// Whether a counter is one that the cursor has passed in its present lane.
pub inline fn Cursor.has_counted(self, counter: Counter) -> Bool {
  @has_lane() and Counter.of(@counter.word(), @step).bits <= counter.bits <= @counter.bits
}

// Drops the counter unless it's the task's own. That's too hard to predict for a branch.
pub inline fn Cursor.drop_inherited(edit self) { @counter.bits &= u64(0) -% u64(@has_lane()) }

pub fn Cursor.move_to(edit self, lane: Lane, tick: u32) {
  @counter = lane.counter(tick)
  @last = lane.counter(lane.width.largest)
  @step = lane.counter(1).value()
  @has_column = true
}

// Leaves the cursor with a counter but no lane. Its task keeps its column, if it has one.
pub fn Cursor.leave_lane(edit self, counter: Counter) {
  self = Cursor { ..Cursor.new(counter), has_column: @has_column }
}

// Says that two lanes are in the same column. The second is always the later in the layout.
pub data Link { from: Lane, to: Lane }

// Names a lane's column by its first lane.
pub spec fn column_of(links: [Link], lane: Lane) -> Lane {
  link = links.last() else return lane
  column_of(links[..links.size - 1], if lane == link.to { link.from } else { lane })
}

// Whether a counter and an event are in the same column.
pub spec fn share_column(layout: Layout, links: [Link], counter: Counter, event: Counter) -> Bool {
  counter.word() >= layout.first
    and counter.value() != 0
    and column_of(links, layout.lane_for(counter)) == column_of(links, layout.lane_for(event))
}

// Whether a counter has reached an event: it's in the same column, at the event or after it.
pub spec fn has_reached(layout: Layout, links: [Link], counter: Counter, event: Counter) -> Bool {
  (lane, event_lane) = (layout.lane_for(counter), layout.lane_for(event))
  share_column(layout, links, counter, event)
    and (event_lane.precedes(lane)
      or event_lane == lane and layout.tick_of(event) <= layout.tick_of(counter))
}

// Whether two lanes are in the same column, in this order.
pub spec fn are_pieces(layout: Layout, links: [Link], earlier: Lane, later: Lane) -> Bool {
  layout.is_lane(earlier)
    and layout.is_lane(later)
    and earlier.precedes(later)
    and column_of(links, earlier) == column_of(links, later)
}

// Whether the links make chains, each in order, that never fork or join.
pub spec fn are_chains(links: [Link]) -> Bool {
  every j, later in links {
    later.from != later.to and every i in 0..j {
      links[i].from != later.from and links[i].from != later.to and links[i].to != later.to
    }
  }
}

pub type Columns {
  pub layout: Layout,
  pub readonly count: Int = 0,

  // Each column's links are in order.
  pub readonly links: List<Link> = [],
}

pub fn Columns.new(
  take layout: Layout = Layout.new(),
  count: Int = 0,
  take links: List<Link> = [],
) -> Columns {
  Columns { layout, count, links }
}

// Returns the same lanes, each as a column of its own.
pub spec fn Columns.without_links(self) -> Columns { Columns { ..self, links: [] } }

// Returns how wide a column has to be once its ticks are numbered from 1. A finished task's column
// will never count higher, so it needs no spare room.
pub fn width_after_collection(is_running: Bool, ticks: u32) -> Width {
  claim ticks <= result.largest
  claim every width: Width {
    if not is_running and ticks <= width.largest { result.bits <= width.bits }
  }

  Width.holding(if is_running { max(ticks.saturating_add(1), short_width.largest) } else { ticks })
}

// Whether the cursor has to be renewed, or drop an inherited counter, before it can advance.
pub inline fn Columns.is_blocked(self, cursor: Cursor) -> Bool {
  // For no_counter the subtraction wraps to the largest number.
  next = cursor.counter.bits + u64(cursor.step)
  next > cursor.last.bits or next -% 1 < Counter.of(@layout.first_open, 0).bits
}

// Counts one more event. A task's first one adds a column, and that's too hard to predict for a
// branch.
pub inline fn Columns.advance(edit self, edit cursor: Cursor) {
  proved require not @is_blocked(cursor)

  // A new task's first event is the first tick of a lane that nobody has had.
  claim if not (old cursor).has_lane() {
    any lane: Lane {
      @layout.has_added(old @layout, lane) and cursor.counter == lane.counter(1)
    }
  }

  is_first = not cursor.has_lane()
  first = @layout.take_short_lane(is_first)
  @count += Int(not cursor.has_column)
  cursor.has_column = true
  cursor.counter.bits = (cursor.counter.bits + u64(cursor.step)) | first.bits
  cursor.last.bits |= first.bits | (u64(first.value()) * short_width.largest)
  cursor.step |= first.value()
  @layout.count_events(Counter.of(cursor.counter.word(), cursor.step))
}

// Moves a cursor on to a new lane. Its task's clock has to keep the old counter somewhere else. A
// column that's known to be long widens as soon as it fills a lane.
pub fn Columns.renew(edit self, edit cursor: Cursor, is_long: Bool = false) {
  claim not @is_blocked(cursor)

  // The new link leads from the task's old lane to one that nobody has had.
  claim @links.last() is some(link)
    and @links == old @links + [link]
    and link.from.has(old cursor.counter)
    and @layout.has_added(old @layout, link.to)
    and cursor.counter == link.to.counter(0)

  from = @layout.lane_of(cursor.counter)
  is_full = cursor.is_full()
  cursor.lanes_filled = min(cursor.lanes_filled + u8(is_full), lanes_before_widening)

  // The new lane has room for as many events as the old one counted.
  widens = is_full and (is_long or cursor.lanes_filled == lanes_before_widening)
  room = from.tick_in(cursor.counter.value()).saturating_add(u32(widens))
  width = Width.holding(max(room, short_width.largest))
  to = if width == short_width {
    @layout.add_short_lane()
  } else {
    @layout.add_lane(width, from.word + 1)
  }

  @links.push(Link { from, to })
  cursor.move_to(to, 0)
}

// Retires every column but those that have a live lane, and those of running tasks that have no
// lane at all. `live_links` are the links between the live lanes.
pub fn Columns.retire(
  edit self,
  take live_links: List<Link>,
  live_lanes: Int,
  laneless_tasks: Int,
) {
  @count = live_lanes - live_links.size + laneless_tasks
  @links = live_links
}

// Returns links that join just the live lanes of each column. It also returns, for each dead lane,
// the nearest live one before it in its column, if there is one.
pub fn skip_dead_lanes(links: [Link], is_live: fn(Lane) -> Bool) -> (List<Link>, Map<Lane, Lane>) {
  claim every link in result.0 { is_live(link.from) and is_live(link.to) }
  claim if are_chains(links) { are_chains(result.0) }

  // No column is split, and no two are joined.
  claim if are_chains(links) {
    every a: Lane {
      every b: Lane {
        if is_live(a) and is_live(b) {
          (column_of(result.0, a) == column_of(result.0, b))
            == (column_of(links, a) == column_of(links, b))
        }
      }
    }
  }

  var live_links = List<Link>(), live_before = Map<Lane, Lane>()
  for done, link in links {
    spec before = links[..done]

    invariant every kept in live_links { is_live(kept.from) and is_live(kept.to) }
    invariant every _, live in live_before { is_live(live) }
    invariant if are_chains(links) {
      every dead, live in live_before {
        column_of(before, dead) == column_of(before, live)
          and any i in 0..done { links[i].to == dead }
      }
    }

    invariant if are_chains(links) {
      every a: Lane {
        every b: Lane {
          if is_live(a) and is_live(b) {
            (column_of(live_links, a) == column_of(live_links, b))
              == (column_of(before, a) == column_of(before, b))
          }
        }
      }
    }

    // If a column so far ends in a dead lane with no live one before it, it has none at all.
    invariant if are_chains(links) {
      every end: Lane {
        every live: Lane {
          if not is_live(end)
              and not live_before.has(end)
              and is_live(live)
              and ends_column(links, done, end) {
            column_of(before, end) != column_of(before, live)
          }
        }
      }
    }

    // The links that are kept are chains too, since each leads on from its column's last live lane.
    invariant if are_chains(links) { are_chains(live_links) }
    invariant every kept in live_links {
      not ends_column(links, done, kept.from) and any i in 0..done { links[i].to == kept.to }
    }

    invariant every _, live in live_before { not ends_column(links, done, live) }
    invariant if are_chains(links) {
      every dead, live in live_before {
        if ends_column(links, done, dead) {
          every kept in live_links { kept.from != live }
        }
      }
    }

    proof {
      if are_chains(links) {
        link_adds_one_lane(links, done)
        column_has_one_end(links, done)
      }
    }

    spec kept = live_links
    from = if is_live(link.from) { link.from } else { live_before.get(link.from) else continue }
    if is_live(link.to) {
      live_links.push(Link { from, to: link.to })
      prove every lane: Lane {
        column_of(live_links, lane) == column_of(kept, if lane == link.to { from } else { lane })
      }
    } else {
      live_before[link.to] = from
    }
  }

  (live_links, live_before)
}
