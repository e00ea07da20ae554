// Vector clocks, stored as packed rows.
import hint
import ./columns { Columns, Cursor }
import ./lanes { Counter, no_counter }
import ./rows { Row, Rows, VectorClock, blank_clock, empty_row }
import ./slots { Slots }

// What a task knows. The counter beside its row is the cursor's.
pub data TaskClock {
  row: Row,
  cursor: Cursor,

  // Whether a child has inherited a counter from it, and the last one that it put in its row
  // instead.
  has_heir: Bool = false,
  stored_for_children: Counter = no_counter,
}

// All the clocks that are still in use. Each is one user of its row.
pub data Roots { tasks: Slots<TaskClock>, messages: Slots<VectorClock>, events: Slots<VectorClock> }

pub fn Roots.new() -> Roots {
  Roots { tasks: Slots.new(), messages: Slots.new(), events: Slots.new() }
}

pub fn Roots.count(self) -> Int {
  Int(@tasks.count) + Int(@messages.count) + Int(@events.count)
}

pub fn Roots.capacity(self) -> Int {
  @tasks.capacity() + @messages.capacity() + @events.capacity()
}

// Visits the last event of each running task that has recorded any.
pub fn Roots.each_running_counter(self, visit: fn(Counter)) {
  @tasks.each(task => if task.cursor.has_lane() { visit(task.cursor.counter) })
}

// Visits the counters that a collection has to keep.
pub fn Roots.each_needed_counter(self, visit: fn(Counter)) {
  @events.each(event => visit(event.counter))
  @each_running_counter(visit)
}

pub fn Roots.each_row(self, visit: fn(Row)) {
  @tasks.each(task => visit(task.row))
  @messages.each(sent => visit(sent.row))
  @events.each(event => visit(event.row))
}

pub fn Roots.edit_each_row(edit self, change: fn(edit Row)) {
  @tasks.edit_each((edit task) => change(edit task.row))
  @messages.edit_each((edit sent) => change(edit sent.row))
  @events.edit_each((edit event) => change(edit event.row))
}

pub fn Roots.trim(edit self) {
  @tasks.trim()
  @messages.trim()
  @events.trim()
}

pub data Store { columns: Columns, rows: Rows }

pub fn Store.new() -> Store { Store { columns: Columns.new(), rows: Rows.new() } }

// Returns roughly how many words the store takes.
pub fn Store.size(self) -> Int {
  @rows.word_count() + 3 * (@columns.layout.word_count() + @columns.links.size)
}

// Returns a clock that knows nothing.
pub fn Store.blank(edit self) -> TaskClock {
  TaskClock { row: @rows.share(empty_row), cursor: Cursor.new() }
}

// Returns a clock for a new task that knows all that its parent does. The first child inherits the
// parent's counter, since a task that hands over has no other. For later ones it goes into the
// parent's row, so that any number of them can share that row.
pub inline fn Store.fork(edit self, edit parent: TaskClock) -> TaskClock {
  var inherited = no_counter
  if parent.cursor.counter != parent.stored_for_children {
    if parent.has_heir {
      parent.stored_for_children = parent.cursor.counter
      @merge(edit parent, blank_clock)
    } else {
      parent.has_heir = true
      inherited = parent.cursor.counter
    }
  }

  TaskClock { row: @rows.share(parent.row), cursor: Cursor.new(inherited) }
}

// Returns a copy of what a task knows.
pub inline fn Store.snapshot(edit self, task: TaskClock) -> VectorClock {
  VectorClock { row: @rows.share(task.row), counter: task.cursor.counter }
}

// Counts an event on a task's clock.
pub inline fn Store.advance(edit self, edit task: TaskClock) -> VectorClock {
  if @columns.is_blocked(task.cursor) { @unblock(edit task) }
  @columns.advance(edit task.cursor)
  @snapshot(task)
}

fn Store.unblock(edit self, edit task: TaskClock) {
  hint.no_inline()
  @merge(edit task, blank_clock)
  if task.cursor.has_lane() { @columns.renew(edit task.cursor) }
}

// Teaches a task all that another clock knows. Its new row also has its cursor's counter.
pub simd fn Store.merge(edit self, edit task: TaskClock, other: VectorClock) {
  own = VectorClock { row: task.row, counter: task.cursor.counter }
  task.row = @rows.merge(edit @columns.layout, own, other)
  task.cursor.drop_inherited()
  @rows.release(own.row)
}

pub inline fn Store.reaches(self, clock: VectorClock, event: Counter) -> Bool {
  @rows.reaches(@columns.layout, clock, event)
}
