// Lemmas about the chains of lanes that make up columns.
part of columns

// A link's later lane was a column of its own, and is the only one whose column it changes.
proof fn link_adds_one_lane(links: [Link], at: Int) {
  require are_chains(links), 0 <= at < links.size

  spec link = links[at]
  claim every lane: Lane {
    column_of(links[..at + 1], lane)
      == column_of(links[..at], if lane == link.to { link.from } else { lane })
  }

  claim every lane: Lane {
    (column_of(links[..at], lane) == link.to) == (lane == link.to)
  }

  prove every lane: Lane {
    (column_of(links[..at], lane) == link.to) == (lane == link.to)
  } by {
    unlinked_lane_is_alone(links[..at], link.to, lane)
  }
}

pub proof fn unlinked_lane_is_alone(links: [Link], alone: Lane, lane: Lane) {
  require every link in links { link.from != alone and link.to != alone }

  claim (column_of(links, lane) == alone) == (lane == alone)

  if links.last() is some(link) {
    unlinked_lane_is_alone(
      links[..links.size - 1],
      alone,
      if lane == link.to { link.from } else { lane },
    )
  }
}

// Whether none of the first few links leads on from a lane.
spec fn ends_column(links: [Link], count: Int, lane: Lane) -> Bool {
  every i, link in links { i >= count or link.from != lane }
}

proof fn column_has_one_end(links: [Link], count: Int) {
  require are_chains(links), 0 <= count <= links.size

  claim every a: Lane {
    every b: Lane {
      if a != b and ends_column(links, count, a) and ends_column(links, count, b) {
        column_of(links[..count], a) != column_of(links[..count], b)
      }
    }
  }

  if count > 0 { column_has_one_end(links, count - 1) }
}
