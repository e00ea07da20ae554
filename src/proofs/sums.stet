// Why a column's new counter in a row is the sum of its lanes' ranks.
part of plan

pub spec fn Plan.is_sound(self) -> Bool {
  @is_right(@columns, @roots, @new_layout) and @follows_links()
}

// Adds up the ranks of those of the first `end` moves that go to a lane.
pub spec fn Plan.sum_in(self, ranks: [u32], lane: Lane, end: Int) -> Int {
  claim result >= 0

  move = @moves.get(end - 1) else return 0
  @sum_in(ranks, lane, end - 1) + if move.to == lane { Int(ranks.get(end - 1) else 0) } else { 0 }
}

// Whether there's a rank for each move, and none is more than its lane's number of held ticks.
pub spec fn Plan.allows(self, ranks: [u32]) -> Bool {
  ranks.size == @moves.size and every at, move in @moves {
    ranks[at] <= @rank_of(move, @columns.layout.last_tick(move.from))
  }
}

// The moves are in the order of their lanes, and rank their ticks by the held ones.
pub proof fn moves_are_in_order(plan: Plan) {
  require plan.is_sound()

  claim every j, move in plan.moves {
    plan.columns.layout.is_lane(move.from)
      and plan.new_layout.is_in_use(move.to)
      and plan.rank_of(move, 0) == 0
      and every i in 0..j { plan.moves[i].from.precedes(move.from) }
  }

  prove every j, move in plan.moves {
    every i in 0..j { plan.moves[i].from.precedes(move.from) }
  } by {
    places_keep_order(plan.live, plan.moves[i].from, move.from)
  }
}

pub proof fn rank_is_a_count(plan: Plan, at: Int, tick: Int) {
  require plan.is_sound(),
    0 <= at < plan.moves.size,
    0 <= tick <= plan.columns.layout.last_tick(plan.moves[at].from)

  spec move = plan.moves[at]
  spec last = plan.columns.layout.last_tick(move.from)
  claim plan.rank_of(move, tick) == plan.roots.held_ticks(move.from, tick)
  claim plan.rank_of(move, tick) <= plan.rank_of(move, last)
}

pub proof fn changing_one_rank(plan: Plan, ranks: [u32], at: Int, rank: u32, lane: Lane, end: Int) {
  require 0 <= at < ranks.size, ranks.size == plan.moves.size, 0 <= end <= ranks.size

  claim plan.sum_in(ranks.with_item_at(at, rank), lane, end)
    == plan.sum_in(ranks, lane, end)
      + if at < end and plan.moves[at].to == lane { rank - ranks[at] } else { 0 }

  if end > 0 { changing_one_rank(plan, ranks, at, rank, lane, end - 1) }
}

// A sum over moves that add nothing is zero.
pub proof fn sum_stays_level(plan: Plan, ranks: [u32], lane: Lane, low: Int, high: Int) {
  require 0 <= low <= high <= plan.moves.size, ranks.size == plan.moves.size

  claim plan.sum_in(ranks, lane, high) >= plan.sum_in(ranks, lane, low)
  claim if every at in low..high { plan.moves[at].to != lane or ranks[at] == 0 } {
    plan.sum_in(ranks, lane, high) == plan.sum_in(ranks, lane, low)
  }

  if low < high { sum_stays_level(plan, ranks, lane, low, high - 1) }
}

// A sum is at most the column's count of held ticks, and is all of it if each lane is complete.
proof fn sum_is_within_column(plan: Plan, ranks: [u32], at: Int, end: Int) {
  require plan.is_sound(),
    plan.allows(ranks),
    0 <= at < plan.moves.size,
    0 <= end <= plan.moves.size

  spec lane = plan.moves[at].to
  spec all = column_ticks(
    plan.columns,
    plan.roots,
    plan.lanes,
    column_of(plan.columns.links, plan.lanes[at]),
    end,
  )
  claim plan.sum_in(ranks, lane, end) <= all
  claim if every i in 0..end {
    plan.moves[i].to != lane
      or ranks[i] == plan.rank_of(plan.moves[i], plan.columns.layout.last_tick(plan.lanes[i]))
  } {
    plan.sum_in(ranks, lane, end) == all
  }

  if end > 0 {
    sum_is_within_column(plan, ranks, at, end - 1)
    rank_is_a_count(plan, end - 1, plan.columns.layout.last_tick(plan.lanes[end - 1]))
  }
}

// So a sum never carries into the next lane.
pub proof fn sum_fits(plan: Plan, ranks: [u32], at: Int) {
  require plan.is_sound(), plan.allows(ranks), 0 <= at < plan.moves.size

  claim plan.sum_in(ranks, plan.moves[at].to, plan.moves.size)
    <= plan.new_layout.last_tick(plan.moves[at].to)

  sum_is_within_column(plan, ranks, at, plan.moves.size)
}

// Whether a clock's ticks in the live lanes have all been counted, and it has all of a column's
// earlier lanes wherever it has any of a later one.
pub spec fn Plan.is_possible(self, ticks: [u32]) -> Bool {
  ticks.size == @moves.size and every j, move in @moves {
    ticks[j] <= @columns.layout.last_tick(move.from) and every i in 0..j {
      if ticks[j] > 0
          and column_of(@columns.links, @moves[i].from) == column_of(@columns.links, move.from) {
        ticks[i] == @columns.layout.last_tick(@moves[i].from)
      }
    }
  }
}

// The sum has reached a held event's new tick exactly when the clock had reached the event.
pub proof fn sum_keeps_order(plan: Plan, ticks: [u32], ranks: [u32], event: Counter) {
  require plan.is_sound(), plan.is_possible(ticks), plan.roots.holds(event)
  require ranks.size == ticks.size,
    every at, move in plan.moves { ranks[at] == plan.rank_of(move, ticks[at]) }

  spec layout = plan.columns.layout
  spec at = plan.live.place_of(layout.lane_for(event))
  spec moved = plan.destination(layout, event)
  claim 0 <= at < ticks.size
    and plan.moves[at].from == layout.lane_for(event)
    and plan.moves[at].to == plan.new_layout.lane_for(moved)
  claim plan.new_layout.has_counted(moved)
    and layout.tick_of(event) >= 1
    and plan.new_layout.tick_of(moved) >= 1
  claim (plan.sum_in(ranks, plan.moves[at].to, ticks.size) >= plan.new_layout.tick_of(moved))
    == (ticks[at] >= layout.tick_of(event))

  held_tick_stays(plan, plan.columns, plan.roots, plan.new_layout, event)
  new_tick_is_a_count(plan, plan.columns, plan.roots, plan.new_layout, event)
  prove plan.allows(ranks) by {
    prove every i, move in plan.moves {
      ranks[i] <= plan.rank_of(move, layout.last_tick(move.from))
    }
  }

  rank_is_a_count(plan, at, ticks[at])
  sum_is_within_column(plan, ranks, at, at)
  sum_stays_level(plan, ranks, plan.moves[at].to, at + 1, ticks.size)
  counts_keep_order(plan.columns, plan.roots, plan.lanes, at, ticks[at], at, layout.tick_of(event))

  // A clock that fell short of the event has nothing in the column's later lanes to add.
  prove if ticks[at] < layout.tick_of(event) {
    every later in at + 1..ticks.size {
      plan.moves[later].to != plan.moves[at].to or ticks[later] == 0
    }
  }
}
