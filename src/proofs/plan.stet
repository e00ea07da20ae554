// What each stage of planning has done.
part of plan

// Whether there's a move for each lane, and no two share a place in the bitmap of ticks.
spec fn are_lined_up(layout: Layout, lanes: [Lane], moves: [Move]) -> Bool {
  moves.size == lanes.size and every j, move in moves {
    move.from == lanes[j] and every i in 0..j {
      moves[i].first_tick + layout.last_tick(moves[i].from) <= move.first_tick
    }
  }
}

// Returns how many ticks are marked in those of the first `end` moves that have a name.
spec fn ticks_named(
  moves: [Move],
  layout: Layout,
  marks: Ranks,
  names: [Size],
  name: Int,
  end: Int,
) -> Int {
  move = moves.get(end - 1) else return 0
  own = marks_below(marks.words, move.first_tick + layout.last_tick(move.from))
    - marks_below(marks.words, move.first_tick)
  ticks_named(moves, layout, marks, names, name, end - 1)
    + if names.get(end - 1) is some(its) and its == name { own } else { 0 }
}

// Whether the tally of each name before `end` points to a move that has that name.
spec fn have_last_lanes(names: [Size], tallies: [Tally], end: Int) -> Bool {
  every at, name in names {
    at >= end or tallies.get(name) is some(tally) and names.get(tally.last) == name
  }
}

// Whether those of the first `end` moves that were given new lanes are in order within each chain.
spec fn keep_chains_in_order(
  moves: [Move],
  names: [Size],
  tallies: [Tally],
  chains: [Size],
  end: Int,
) -> Bool {
  every j, later in moves {
    every i in 0..j {
      if j < end
          and chains.get(i) == chains.get(j)
          and is_last_lane(names, tallies, i)
          and is_last_lane(names, tallies, j) {
        moves[i].to.precedes(later.to)
      }
    }
  }
}

spec fn is_last_lane(names: [Size], tallies: [Tally], at: Int) -> Bool {
  names.get(at) is some(name) and tallies.get(name) is some(tally) and tally.last == at
}

spec fn have_added_up(
  before: [Move],
  moves: [Move],
  layout: Layout,
  marks: Ranks,
  names: [Size],
  tallies: [Tally],
  end: Int,
) -> Bool {
  moves.size == before.size
    and names.size == before.size
    and tallies.size == before.size
    and have_last_lanes(names, tallies, end)
    and (every name, tally in tallies {
      tally.ticks == ticks_named(before, layout, marks, names, name, end)
    })
    and every at, move in moves {
      move.from == before[at].from
        and move.first_tick == before[at].first_tick
        and (at >= end
          or move.held_before == marks_below(marks.words, move.first_tick)
            and move.earlier == ticks_named(before, layout, marks, names, names[at], at))
    }
}

// This ties the ranks in the bitmap to the roots.
proof fn ranks_count_held_ticks(move: Move, marks: Ranks, layout: Layout, roots: Roots, tick: Int) {
  require move.has_marks(marks, layout, roots), 0 <= tick <= layout.last_tick(move.from)

  claim marks_below(marks.words, move.first_tick + tick) - marks_below(marks.words, move.first_tick)
    == roots.held_ticks(move.from, tick)

  if tick > 0 { ranks_count_held_ticks(move, marks, layout, roots, tick - 1) }
}

proof fn names_add_up(
  columns: Columns,
  roots: Roots,
  lanes: [Lane],
  moves: [Move],
  marks: Ranks,
  names: [Size],
  at: Int,
  count: Int,
) {
  require moves.size == lanes.size,
    names.size == lanes.size,
    0 <= at < lanes.size,
    0 <= count <= lanes.size
  require every i, move in moves {
    move.from == lanes[i] and move.has_marks(marks, columns.layout, roots)
  }

  require every i, name in names { lanes.get(name) == column_of(columns.links, lanes[i]) }
  require every j, lane in lanes {
    every i in 0..j { lanes[i] != lane }
  }

  claim every end in 0..=count {
    ticks_named(moves, columns.layout, marks, names, names[at], end)
      == column_ticks(columns, roots, lanes, lanes[names[at]], end)
  }

  if count > 0 {
    names_add_up(columns, roots, lanes, moves, marks, names, at, count - 1)
    ranks_count_held_ticks(
      moves[count - 1],
      marks,
      columns.layout,
      roots,
      columns.layout.last_tick(lanes[count - 1]),
    )
  }
}
