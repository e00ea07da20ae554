// Finds the lanes that have a held event.
part proofs/live

import ./lanes { Counter, Lane }
import ./layout { Layout }
import ./ranks { Ranks, blank_bitmap, is_marked, mark, marks_below }
import ./store { Roots, slots_have_every_held_event }

// A mark at the lowest bit of each live lane, counting from the layout's first word.
pub type LiveLanes { marks: Ranks, first_word: u32 }

pub spec fn LiveLanes.position_of(self, lane: Lane) -> Int {
  32 * (lane.word - @first_word) + lane.shift
}

pub spec fn LiveLanes.has_mark(self, lane: Lane) -> Bool {
  is_marked(@marks.words, @position_of(lane))
}

// Returns the number of live lanes before this one.
pub spec fn LiveLanes.place_of(self, lane: Lane) -> Int {
  marks_below(@marks.words, @position_of(lane))
}

pub spec fn LiveLanes.is_listed(self, lanes: [Lane], lane: Lane) -> Bool {
  lanes.get(@place_of(lane)) == lane
}

// Whether a list has each live lane, in order.
pub spec fn LiveLanes.lists(self, layout: Layout, lanes: [Lane]) -> Bool {
  (every at, lane in lanes {
    @has_mark(lane) and layout.is_lane(lane) and @place_of(lane) == at
  })
    and every lane: Lane {
      if @has_mark(lane) and layout.is_lane(lane) { lanes.get(@place_of(lane)) == lane }
    }
}

// Whether every mark is at the start of a lane.
pub spec fn LiveLanes.fits(self, layout: Layout) -> Bool {
  every lane: Lane {
    if lane.width == layout.width_of(lane.word) and @has_mark(lane) { layout.is_lane(lane) }
  }
}

// Whether the marks are at just those lanes that have a held event, and the layout has them all.
pub spec fn LiveLanes.is_exact(self, layout: Layout, roots: Roots) -> Bool {
  (every lane: Lane {
    if lane.width == layout.width_of(lane.word) {
      @has_mark(lane) == (layout.is_lane(lane) and roots.holds_lane(lane))
    }
  })
    and every counter: Counter {
      if roots.holds(counter) { counter.word() >= layout.first and counter.value() != 0 }
    }
}

// Like `is_exact`, but other lanes may be marked too.
pub spec fn LiveLanes.covers(self, layout: Layout, roots: Roots) -> Bool {
  (every lane: Lane {
    if layout.is_lane(lane) and roots.holds_lane(lane) { @has_mark(lane) }
  })
    and every counter: Counter {
      if roots.holds(counter) { counter.word() >= layout.first and counter.value() != 0 }
    }
}

pub fn LiveLanes.trace(layout: Layout, roots: Roots) -> LiveLanes {
  claim result.is_exact(layout, roots)

  proof slots_have_every_held_event(roots)
  var bitmap = blank_bitmap(32 * layout.word_count())
  for slot in 0..roots.events.capacity() {
    invariant every lane: Lane {
      if lane.width == layout.width_of(lane.word) {
        is_marked(bitmap, 32 * (lane.word - layout.first) + lane.shift)
          == (layout.is_lane(lane) and any done in 0..slot {
            roots.events.value_at(done)?.counter is some(counter) and lane.has(counter)
          })
      }
    }

    invariant every done in 0..slot {
      if roots.events.value_at(done)?.counter is some(counter) {
        counter.word() >= layout.first and counter.value() != 0
      }
    }

    counter = roots.events.value_at(slot)?.counter else continue
    mark(edit bitmap, position(layout.lane_of(counter), layout.first))
  }

  LiveLanes { marks: Ranks.of(bitmap), first_word: layout.first }
}

// Marks the running tasks' lanes as well.
pub fn LiveLanes.add_running(edit self, layout: Layout, roots: Roots) {
  claim every lane: Lane {
    if (old self).has_mark(lane) { @has_mark(lane) }
  }

  var bitmap = @marks.words
  roots.each_running_counter(counter => {
    invariant bitmap.size == @marks.words.size and every at in 0..64 * bitmap.size {
      if is_marked(@marks.words, at) { is_marked(bitmap, at) }
    }

    mark(edit bitmap, position(layout.lane_of(counter), @first_word))
  })

  @marks = Ranks.of(bitmap)
}

inline fn position(lane: Lane, first_word: u32) -> Size {
  32 * Int(lane.word - first_word) + Int(lane.shift)
}

pub fn LiveLanes.count(self) -> Int { @marks.below(64 * @marks.words.size - 1) }

pub fn LiveLanes.has(self, lane: Lane) -> Bool {
  claim result == @has_mark(lane)

  is_marked(@marks.words, position(lane, @first_word))
}

pub inline fn LiveLanes.index_of(self, lane: Lane) -> Int {
  claim result == @place_of(lane)

  @marks.below(position(lane, @first_word))
}

// Returns the first word that has a live lane.
pub fn LiveLanes.oldest_word(self) -> u32? {
  claim every lane: Lane {
    if @has_mark(lane) { result is some(word) and word <= lane.word }
  }

  at = try @marks.words.find_where(marks => marks != 0)
  @first_word + u32((64 * at + @marks.words[at].trailing_zeros()) / 32)
}

pub fn LiveLanes.list(self, layout: Layout) -> List<Lane> {
  proved require @fits(layout)

  claim @lists(layout, result)

  var lanes = List<Lane>()
  for at, marks in @marks.words {
    invariant @lists_below(layout, lanes, 64 * at)

    var rest = marks
    spec var done: Int = 0
    while rest != 0 {
      invariant 0 <= done <= 64 and rest == bits_from(marks, done)
      invariant @lists_below(layout, lanes, 64 * at + done)

      bit = 64 * at + rest.trailing_zeros()
      proof skip_to_next_mark(self, layout, lanes, at, done)
      spec earlier = lanes
      lanes.push(layout.lane_at(@first_word + u32(bit / 32), u8(bit % 32)))
      prove @has_mark(Lane { ..lanes[earlier.size], shift: u8(bit % 32) })
      spec done = rest.trailing_zeros() + 1
      rest &= rest - 1
    }

    proof skip_to_next_mark(self, layout, lanes, at, done)
  }

  lanes
}
