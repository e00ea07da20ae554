// Vector clocks, stored as packed rows.
import ./columns { Columns, Cursor }
import ./lanes { Counter }
import ./rows { RowId, Rows, empty_row }
import ./slots { Slots }

// What a message or an event knows. One counter is kept beside the row, which may lag behind it, so
// that recording an event doesn't copy the row. An event's counter names the event.
pub data VectorClock { row: RowId, counter: Counter }

// What a task knows. The counter beside its row is the cursor's.
pub data TaskClock { row: RowId, cursor: Cursor }

// All the clocks that are still in use. Each is one user of its row.
pub data Roots { tasks: Slots<TaskClock>, messages: Slots<VectorClock>, events: Slots<VectorClock> }

pub fn Roots.new() -> Roots {
  Roots { tasks: Slots.new(), messages: Slots.new(), events: Slots.new() }
}

// Returns roughly how many words the roots take.
pub fn Roots.size(self) -> Int {
  6 * (@tasks.capacity() + @messages.capacity() + @events.capacity())
}

// Visits the last event of each running task that has recorded any.
pub fn Roots.each_running_counter(self, visit: fn(Counter)) {
  @tasks.each(task => if task.cursor.has_lane() { visit(task.cursor.counter) })
}

// Visits the counters that a collection has to keep.
pub fn Roots.each_needed_counter(self, visit: fn(Counter)) {
  @events.each(event => visit(event.counter))
  @each_running_counter(visit)
}

pub fn Roots.trim(edit self) {
  @tasks.trim()
  @messages.trim()
  @events.trim()
}

pub data Store { columns: Columns, rows: Rows }

pub fn Store.new() -> Store { Store { columns: Columns.new(), rows: Rows.new() } }

// Returns roughly how many words the store takes.
pub fn Store.size(self) -> Int {
  @rows.word_count + 12 * (@columns.count + @columns.links.size)
}

// Returns a clock that knows nothing.
pub fn Store.blank(edit self) -> TaskClock {
  TaskClock { row: @rows.share(empty_row), cursor: Cursor.new() }
}

// Returns a clock for a new task that knows all that its parent does. The parent's counter goes
// into the parent's row, so that any number of children can share that row.
pub fn Store.fork(edit self, edit parent: TaskClock) -> TaskClock {
  parent.row = @raise(parent.row, parent.cursor.counter)
  TaskClock { row: @rows.share(parent.row), cursor: Cursor.new() }
}

// Returns a copy of what a task knows.
pub inline fn Store.snapshot(edit self, task: TaskClock) -> VectorClock {
  VectorClock { row: @rows.share(task.row), counter: task.cursor.counter }
}

// Counts an event on a task's clock.
pub inline fn Store.advance(edit self, edit task: TaskClock) -> VectorClock {
  if @columns.is_blocked(task.cursor) {
    task.row = @raise(task.row, task.cursor.counter)
    @columns.renew(edit task.cursor)
  }

  @columns.advance(edit task.cursor)
  @snapshot(task)
}

// Teaches a task all that another clock knows.
pub fn Store.merge(edit self, edit task: TaskClock, other: VectorClock) {
  if task.row == empty_row {
    @rows.release(task.row)
    task.row = @rows.share(other.row)
  } else if other.row != empty_row and other.row != task.row {
    size = @rows.words(other.row).size
    task.row = @rows.write_from(task.row, size, other.row, (edit words, other_words) => {
      @columns.layout.merge(edit words, other_words)
    })
  }

  task.row = @raise(task.row, other.counter)
}

// Makes one user's row reach a counter, and returns the row that the user has afterward.
fn Store.raise(edit self, row: RowId, counter: Counter) -> RowId {
  if counter.value() == 0 or @row_reaches(row, counter) { return row }
  @rows.write(row, Int(counter.word()) + 1, (edit words) => {
    words[counter.word()] = @columns.layout.raised(words[counter.word()], counter)
  })
}

fn Store.row_reaches(self, row: RowId, counter: Counter) -> Bool {
  word = @rows.words(row).get(counter.word()) else return false
  @columns.layout.raised(word, counter) == word
}

// Whether a clock has reached an event. It reads just one lane, the event's.
pub fn Store.reaches(self, clock: VectorClock, event: Counter) -> Bool {
  last = event.bits | u64(@columns.layout.lane_of(event).mask())
  event.bits <= clock.counter.bits <= last or @row_reaches(clock.row, event)
}
