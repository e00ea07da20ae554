// Vector clocks, stored as packed rows.
import ./columns { Column, Counter }
import ./lanes { Layout }
import ./rows { RowId, Rows, empty_row }
import ./slots { Slots }

// What a task or a message knows. The task's own counter is kept beside the row, which may lag
// behind it, so that recording an event doesn't copy the row. A task has no column, and so no
// counter, until it records an event.
pub data VectorClock { row: RowId, own: Counter? }

// The clock of an event. Its own counter names the event.
pub data Stamp { row: RowId, own: Counter }

// All the clocks that are still in use. Each is one user of its row.
pub data Roots { tasks: Slots<VectorClock>, messages: Slots<VectorClock>, events: Slots<Stamp> }

pub fn Roots.new() -> Roots {
  Roots { tasks: Slots.new(), messages: Slots.new(), events: Slots.new() }
}

// Returns roughly how many words the roots take.
pub fn Roots.size(self) -> Int {
  4 * (@tasks.capacity() + @messages.capacity() + @events.capacity())
}

pub data Store { layout: Layout, columns: List<Column>, rows: Rows }

pub fn Store.new() -> Store {
  Store { layout: Layout.new(), columns: [], rows: Rows.new() }
}

// Returns roughly how many words the store takes.
pub fn Store.size(self) -> Int { @rows.word_count + 6 * @columns.size }

// Returns a clock that knows nothing.
pub fn Store.blank(edit self) -> VectorClock {
  VectorClock { row: @rows.share(empty_row), own: none }
}

// Returns a clock for a new task that knows all that its parent does. The parent's counter goes
// into the parent's row, so that any number of children can share that row.
pub fn Store.fork(edit self, edit parent: VectorClock) -> VectorClock {
  if parent.own is some(counter) { parent.row = @raise(parent.row, counter) }
  VectorClock { row: @rows.share(parent.row), own: none }
}

// Counts an event on a task's clock.
pub fn Store.advance(edit self, edit task: VectorClock) -> Stamp {
  column = task.own?.column else @add_column()
  own = Counter { column, tick: @columns[column].advance(edit @layout) }
  task.own = own
  Stamp { row: @rows.share(task.row), own }
}

fn Store.add_column(edit self) -> u32 {
  @columns.push(Column.running(edit @layout, 0))
  u32(@columns.size - 1)
}

// Teaches a task all that another clock knows.
pub fn Store.merge(edit self, edit task: VectorClock, other: VectorClock) {
  if task.row == empty_row {
    @rows.release(task.row)
    task.row = @rows.share(other.row)
  } else if other.row != empty_row and other.row != task.row {
    size = @rows.words(other.row).size
    task.row = @rows.write_from(task.row, size, other.row, (edit words, other_words) => {
      @layout.merge(edit words, other_words)
    })
  }

  if other.own is some(counter) { task.row = @raise(task.row, counter) }
}

// Makes one user's row reach a counter, and returns the row that the user has afterward.
fn Store.raise(edit self, row: RowId, counter: Counter) -> RowId {
  if @reaches(row, counter) { return row }
  lane = @columns[counter.column].lane
  @rows.write(row, Int(lane.word) + 1, (edit words) => lane.set(edit words, counter.tick))
}

fn Store.reaches(self, row: RowId, counter: Counter) -> Bool {
  @columns[counter.column].get(@rows.words(row)) >= counter.tick
}

// Whether one event happened before another. It reads just one column, the earlier event's.
pub fn Store.is_before(self, earlier: Stamp, later: Stamp) -> Bool {
  if earlier.own.column == later.own.column { return earlier.own.tick < later.own.tick }
  @reaches(later.row, earlier.own)
}
