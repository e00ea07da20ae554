// Finds the lanes that a collection keeps, which are called live. The others are dead.
part proofs/live

import ./lanes { Counter, Lane }
import ./layout { Layout }
import ./ranks { Ranks, blank_bitmap, is_marked, mark, marks_below }
import ./slots { Handle }
import ./store { Roots, slots_have_every_held_event }

// A mark at the lowest bit of each live lane, counting from the layout's first word.
pub type LiveLanes { marks: Ranks, first_word: u32 }

pub spec fn LiveLanes.position_of(self, lane: Lane) -> Int {
  32 * (lane.word - @first_word) + lane.shift
}

pub spec fn LiveLanes.has_mark(self, lane: Lane) -> Bool {
  is_marked(@marks.words, @position_of(lane))
}

// Returns the number of live lanes before this one.
pub spec fn LiveLanes.place_of(self, lane: Lane) -> Int {
  marks_below(@marks.words, @position_of(lane))
}

pub spec fn LiveLanes.is_listed(self, lanes: [Lane], lane: Lane) -> Bool {
  lanes.get(@place_of(lane)) == lane
}

// Whether a list has each live lane, in order.
pub spec fn LiveLanes.lists(self, layout: Layout, lanes: [Lane]) -> Bool {
  (every at, lane in lanes {
    @has_mark(lane) and layout.is_lane(lane) and @place_of(lane) == at
  })
    and every lane: Lane {
      if @has_mark(lane) and layout.is_lane(lane) { lanes.get(@place_of(lane)) == lane }
    }
}

// Whether every mark is at the start of a lane.
pub spec fn LiveLanes.fits(self, layout: Layout) -> Bool {
  every lane: Lane {
    if lane.width == layout.width_of(lane.word) and @has_mark(lane) { layout.is_lane(lane) }
  }
}

// Whether the marks are at just those lanes that have a held event, and the layout has them all.
pub spec fn LiveLanes.are_held(self, layout: Layout, roots: Roots) -> Bool {
  has_held_events(layout, roots) and every lane: Lane {
    if lane.width == layout.width_of(lane.word) {
      @has_mark(lane) == (layout.is_lane(lane) and roots.holds_lane(lane))
    }
  }
}

// Like `are_held`, for the lanes that have a held event or a running task.
pub spec fn LiveLanes.are_held_or_running(self, layout: Layout, roots: Roots) -> Bool {
  has_held_events(layout, roots) and every lane: Lane {
    if lane.width == layout.width_of(lane.word) {
      @has_mark(lane) == is_held_or_running(layout, roots, lane)
    }
  }
}

pub spec fn is_held_or_running(layout: Layout, roots: Roots, lane: Lane) -> Bool {
  layout.is_lane(lane) and (roots.holds_lane(lane) or roots.runs_in(lane))
}

// Whether each held event is in one of the layout's lanes.
spec fn has_held_events(layout: Layout, roots: Roots) -> Bool {
  every counter: Counter {
    if roots.holds(counter) { counter.word() >= layout.first and counter.value() != 0 }
  }
}

// Returns the lanes that a repacking keeps.
pub fn LiveLanes.held(layout: Layout, roots: Roots) -> LiveLanes {
  claim result.are_held(layout, roots)

  LiveLanes { marks: Ranks.of(mark_held_lanes(layout, roots)), first_word: layout.first }
}

// Returns the lanes that any other collection keeps.
pub fn LiveLanes.held_or_running(layout: Layout, roots: Roots) -> LiveLanes {
  claim result.are_held_or_running(layout, roots)

  var bitmap = mark_held_lanes(layout, roots)
  for place in 0..roots.tasks.count {
    invariant marks_just(bitmap, layout, lane => {
      roots.holds_lane(lane) or any handle: Handle {
        roots.tasks.get(handle) is some(task)
          and roots.tasks.place_of(handle) < place
          and task.cursor.is_in(lane)
      }
    })

    (_, task) = roots.tasks.entry_at(place)
    if task.cursor.has_lane() {
      mark(edit bitmap, position(layout.lane_of(task.cursor.counter), layout.first))
    }
  }

  LiveLanes { marks: Ranks.of(bitmap), first_word: layout.first }
}

fn mark_held_lanes(layout: Layout, roots: Roots) -> List<u64> {
  claim marks_just(result, layout, lane => roots.holds_lane(lane))
  claim has_held_events(layout, roots)

  proof slots_have_every_held_event(roots)
  var bitmap = blank_bitmap(32 * layout.word_count())
  for slot in 0..roots.events.capacity() {
    invariant marks_just(bitmap, layout, lane => any done in 0..slot {
      roots.events.value_at(done) is some(event) and lane.has(event.counter)
    })

    invariant every done in 0..slot {
      if roots.events.value_at(done) is some(event) {
        event.counter.word() >= layout.first and event.counter.value() != 0
      }
    }

    event = roots.events.value_at(slot) else continue
    mark(edit bitmap, position(layout.lane_of(event.counter), layout.first))
  }

  bitmap
}

// Whether a bitmap has a mark for just those of the layout's lanes that pass a test.
spec fn marks_just(bitmap: [u64], layout: Layout, is_live: fn(Lane) -> Bool) -> Bool {
  every lane: Lane {
    if lane.width == layout.width_of(lane.word) {
      is_marked(bitmap, 32 * (lane.word - layout.first) + lane.shift)
        == (layout.is_lane(lane) and is_live(lane))
    }
  }
}

// It's negative for a lane that has been dropped from the layout.
inline fn position(lane: Lane, first_word: u32) -> Int {
  32 * (Int(lane.word) - Int(first_word)) + Int(lane.shift)
}

pub fn LiveLanes.count(self) -> Int { @marks.below(64 * @marks.words.size - 1) }

pub fn LiveLanes.has(self, lane: Lane) -> Bool {
  claim result == @has_mark(lane)

  is_marked(@marks.words, position(lane, @first_word))
}

pub inline fn LiveLanes.index_of(self, lane: Lane) -> Int {
  claim result == @place_of(lane)

  @marks.below(position(lane, @first_word))
}

// Returns the first word that has a live lane.
pub fn LiveLanes.oldest_word(self) -> u32? {
  claim every lane: Lane {
    if @has_mark(lane) { result is some(word) and word <= lane.word }
  }

  at = try @marks.words.find_where(marks => marks != 0)
  @first_word + u32((64 * at + @marks.words[at].trailing_zeros()) / 32)
}

pub fn LiveLanes.list(self, layout: Layout) -> List<Lane> {
  proved require @fits(layout)

  claim @lists(layout, result)

  var lanes = List<Lane>()
  for at, marks in @marks.words {
    invariant @lists_below(layout, lanes, 64 * at)

    var rest = marks
    spec var done: Int = 0
    while rest != 0 {
      invariant 0 <= done <= 64 and rest == bits_from(marks, done)
      invariant @lists_below(layout, lanes, 64 * at + done)

      bit = 64 * at + rest.trailing_zeros()
      proof skip_to_next_mark(self, layout, lanes, at, done)
      spec earlier = lanes
      lanes.push(layout.lane_at(@first_word + u32(bit / 32), u8(bit % 32)))
      prove @has_mark(Lane { ..lanes[earlier.size], shift: u8(bit % 32) })
      spec done = rest.trailing_zeros() + 1
      rest &= rest - 1
    }

    proof skip_to_next_mark(self, layout, lanes, at, done)
  }

  lanes
}
