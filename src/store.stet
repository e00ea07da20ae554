// Vector clocks, stored as packed rows.
import ./columns { Columns, Cursor }
import ./laggards { Lag, Laggards, Renewal }
import ./lanes { Counter, Lane, no_counter }
import ./rows { Row, Rows, VectorClock, empty_row, is_event, most_patches }
import ./slots { Handle, Slots, no_handle }

// A new row starts with no more patches than this, so that it has room for several others.
const most_carried_patches = most_patches * 3 / 4

// What a task knows. The counter beside its row is the cursor's.
pub data TaskClock {
  row: Row,
  cursor: Cursor,

  // The task that made the row. Only it may add patches, so it knows all that the row's users do.
  author: Handle,
  patch_room: u8 = 0,

  // Whether a child has inherited a counter from it, and the last one that it put in its row
  // instead.
  has_heir: Bool = false,
  stored_for_children: Counter = no_counter,

  // Whether the task has said that it will record no more events.
  is_quiet: Bool = false,

  // Whether its window keeps up as it moves from lane to lane.
  lag: Lag = Lag.new(),
}

pub inline fn TaskClock.vector(self) -> VectorClock {
  VectorClock { row: @row, counter: @cursor.counter }
}

// What a message knows, and the task that made its row.
pub data SentClock { clock: VectorClock, author: Handle }

// All the clocks that are still in use. Each is one user of its row.
pub data Roots { tasks: Slots<TaskClock>, messages: Slots<SentClock>, events: Slots<VectorClock> }

pub fn Roots.new() -> Roots {
  Roots { tasks: Slots.new(), messages: Slots.new(), events: Slots.new() }
}

// Whether just the same handles are in use as before, and none has been revived.
pub spec fn Roots.keeps_handles(self, earlier: Roots) -> Bool {
  @tasks.keeps_handles(earlier.tasks)
    and @messages.keeps_handles(earlier.messages)
    and @events.keeps_handles(earlier.events)
}

// Whether each task is quiet just if it was before.
pub spec fn Roots.keeps_quiet_tasks(self, earlier: Roots) -> Bool {
  every handle: Handle { @is_quiet(handle) == earlier.is_quiet(handle) }
}

pub spec fn Roots.is_quiet(self, handle: Handle) -> Bool {
  @tasks.get(handle) is some(task) and task.is_quiet
}

pub fn Roots.count(self) -> Int {
  Int(@tasks.count) + Int(@messages.count) + Int(@events.count)
}

pub fn Roots.capacity(self) -> Int {
  @tasks.capacity() + @messages.capacity() + @events.capacity()
}

// Visits the counter of each running task that has a lane.
pub fn Roots.each_running_counter(self, visit: fn(Counter)) {
  @tasks.each(task => if task.cursor.has_lane() { visit(task.cursor.counter) })
}

// Returns how many running tasks have a column, but no lane for it.
pub fn Roots.count_laneless_tasks(self) -> Int {
  var count = 0
  for place in 0..@tasks.count {
    (_, task) = @tasks.entry_at(place)
    count += Int(task.cursor.has_column and not task.cursor.has_lane())
  }

  count
}

// Whether a list has just the clocks of the recorders, which are the running tasks that aren't
// quiet.
pub spec fn Roots.lists_recorders(self, clocks: [VectorClock]) -> Bool {
  (every handle: Handle {
    if @tasks.get(handle) is some(task) and not task.is_quiet { clocks.has(task.vector()) }
  })
    and every clock in clocks {
      any handle: Handle {
        @tasks.get(handle) is some(task) and not task.is_quiet and task.vector() == clock
      }
    }
}

pub fn Roots.recorder_clocks(self) -> List<VectorClock> {
  claim @lists_recorders(result)

  var clocks = List<VectorClock>()
  for place in 0..@tasks.count {
    (_, task) = @tasks.entry_at(place)
    if not task.is_quiet { clocks.push(task.vector()) }
  }

  clocks
}

pub spec type Root = task(Handle) | message(Handle) | event(Handle)

// Returns the counter that's beside a root's row.
pub spec fn Roots.counter_of(self, root: Root) -> Counter? {
  match root {
    :task(handle) => @tasks.get(handle)?.cursor.counter
    :message(handle) => @messages.get(handle)?.clock.counter
    :event(handle) => @events.get(handle)?.counter
  }
}

pub spec fn Roots.is_held(self, root: Root) -> Bool {
  root is :event(handle) and @events.has(handle)
}

// Whether nothing about the roots has changed but their rows.
pub spec fn Roots.keeps_counters(self, earlier: Roots) -> Bool {
  every root: Root {
    @counter_of(root) == earlier.counter_of(root) and @is_held(root) == earlier.is_held(root)
  }
}

// Whether a counter is that of a held event. No comparison can ask about any other.
pub spec fn Roots.holds(self, counter: Counter) -> Bool {
  any handle: Handle {
    @events.get(handle) is some(event) and event.counter == counter
  }
}

// Whether any held event is in a lane.
pub spec fn Roots.holds_lane(self, lane: Lane) -> Bool {
  any counter: Counter { @holds(counter) and lane.has(counter) }
}

// Whether a running task counts its events in a lane.
pub spec fn Roots.runs_in(self, lane: Lane) -> Bool {
  any handle: Handle { @tasks.get(handle) is some(task) and task.cursor.is_in(lane) }
}

pub spec fn Roots.holds_tick(self, lane: Lane, tick: Int) -> Bool {
  any counter: Counter {
    @holds(counter) and lane.has(counter) and lane.tick_in(counter.value()) == tick
  }
}

// Returns how many of a lane's ticks are held, up to and including `last`.
pub spec fn Roots.held_ticks(self, lane: Lane, last: Int) -> Int {
  claim result >= 0

  if last <= 0 { 0 } else { @held_ticks(lane, last - 1) + Int(@holds_tick(lane, last)) }
}

pub proof fn slots_have_every_held_event(roots: Roots) {
  claim every counter: Counter {
    roots.holds(counter)
      == any slot in 0..roots.events.capacity() { roots.events.value_at(slot)?.counter == counter }
  }
}

pub fn Roots.each_row(self, visit: fn(Row)) {
  @tasks.each(task => visit(task.row))
  @messages.each(sent => visit(sent.clock.row))
  @events.each(event => visit(event.row))
}

pub fn Roots.edit_each_row(edit self, change: fn(edit Row)) {
  claim @keeps_handles(old self) and @keeps_counters(old self) and @keeps_quiet_tasks(old self)

  @tasks.edit_each((edit task) => change(edit task.row))
  @messages.edit_each((edit sent) => change(edit sent.clock.row))
  @events.edit_each((edit event) => change(edit event.row))
}

pub fn Roots.trim(edit self) {
  claim @keeps_handles(old self) and @keeps_counters(old self) and @keeps_quiet_tasks(old self)

  @tasks.trim()
  @messages.trim()
  @events.trim()
}

pub data Store { columns: Columns, rows: Rows, laggards: Laggards = Laggards.new() }

pub fn Store.new() -> Store { Store { columns: Columns.new(), rows: Rows.new() } }

// Returns roughly how many words the store takes.
pub fn Store.size(self) -> Int {
  @rows.word_count() + 3 * (@columns.layout.word_count() + @columns.links.size)
}

// Returns the first word that no new row may leave out.
pub inline fn Store.first_kept_word(self) -> u32 {
  @laggards.first_kept_word(@columns.layout.end())
}

// Returns a clock that knows nothing.
pub fn Store.blank(edit self) -> TaskClock {
  TaskClock { row: @rows.share(empty_row), cursor: Cursor.new(), author: no_handle }
}

// Returns a clock for a new task that knows all that its parent does. The first child inherits the
// parent's counter, since a task that hands over has no other. For later ones it goes into the
// parent's row, so that any number of them can share that row.
pub inline fn Store.fork(edit self, edit parent: TaskClock, handle: Handle) -> TaskClock {
  var inherited = no_counter
  if parent.cursor.counter != parent.stored_for_children {
    if parent.has_heir {
      parent.stored_for_children = parent.cursor.counter
      @patch(edit parent, handle, parent.cursor.counter)
    } else {
      parent.has_heir = true
      inherited = parent.cursor.counter
    }
  }

  TaskClock { row: @rows.share(parent.row), cursor: Cursor.new(inherited), author: parent.author }
}

pub inline fn Store.finish(edit self, task: TaskClock) {
  @rows.release(task.row)
  @laggards.forget(task.lag)
}

// Returns a copy of what a task knows.
pub inline fn Store.snapshot(edit self, task: TaskClock) -> VectorClock {
  VectorClock { row: @rows.share(task.row), counter: task.cursor.counter }
}

// Counts an event on a task's clock.
pub inline fn Store.advance(edit self, edit task: TaskClock, handle: Handle) -> VectorClock {
  if @columns.is_blocked(task.cursor) { @unblock(edit task, handle) }

  @columns.advance(edit task.cursor)
  @snapshot(task)
}

fn Store.unblock(edit self, edit task: TaskClock, handle: Handle) {
  claim not @columns.is_blocked(task.cursor)

  @extend(edit task, handle, task.cursor.counter, 0)
  task.cursor.drop_inherited()
  if not task.cursor.has_lane() { return }

  left = task.cursor
  @columns.renew(edit task.cursor, is_long: task.lag.is_lagging)
  renewal = Renewal {
    from: left.counter.word(),
    to: task.cursor.counter.word(),
    was_closed: not left.is_full(),
    window_first: @rows.first(task.row),
    row_size: @rows.size_of(task.row),
  }

  @laggards.note_renewal(edit task.lag, renewal, @columns.layout.end())
}

// Teaches a task all that another clock knows. If the task already has that clock's row, as when it
// hears back from its own child, only the counter is news.
pub inline fn Store.learn(edit self, edit task: TaskClock, handle: Handle, other: SentClock) {
  if other.author == handle or other.clock.row == task.row or other.clock.row == empty_row {
    counter = other.clock.counter
    if not task.cursor.has_counted(counter) { @patch(edit task, handle, counter) }
  } else {
    @merge(edit task, handle, other.clock, 0)
  }
}

// Makes a task's row reach a counter. It only takes a new row once in a while.
inline fn Store.patch(edit self, edit task: TaskClock, handle: Handle, counter: Counter) {
  if counter == no_counter { return }
  if task.patch_room == 0 {
    @extend(edit task, handle, counter, most_patches)
  } else {
    task.patch_room -= 1
    task.row = @rows.patch(task.row, counter)
  }
}

// Gives a task a new row, which also reaches a counter. If that's the task's own, and far beyond
// the window, it stays a patch, or the window would have to store a zero for every task in between.
fn Store.extend(edit self, edit task: TaskClock, handle: Handle, counter: Counter, patch_room: u8) {
  if task.cursor.has_counted(counter) and @rows.is_far_from(@columns.layout, task.row, counter) {
    patches = @rows.patches_with(@columns.layout, task.row, counter)
    if patches.size <= most_carried_patches {
      task.author = handle
      task.patch_room = patch_room.saturating_sub(u8(patches.size))
      copied = @rows.with_patches(task.row, patches, task.patch_room)
      @rows.release(replace(edit task.row, copied))
      return
    }
  }

  @merge(edit task, handle, VectorClock { row: empty_row, counter }, patch_room)
}

// Gives a task a new row, which has all that it and another clock know.
simd fn Store.merge(
  edit self,
  edit task: TaskClock,
  handle: Handle,
  other: VectorClock,
  patch_room: u8,
) {
  spec layout = old @columns.layout
  spec was = VectorClock { row: old task.row, counter: old task.cursor.counter }
  claim if (old @rows).can_merge(layout, was) and (old @rows).can_merge(layout, other) {
    @rows.knows_both(
      layout,
      VectorClock { row: task.row, counter: task.cursor.counter },
      old @rows,
      was,
      other,
    ) and @rows.keeps_rows(old @rows)
  }

  claim task.cursor.has_lane() or task.cursor.counter == no_counter

  own = VectorClock { row: task.row, counter: task.cursor.counter }
  task.author = handle
  task.patch_room = patch_room
  task.cursor.drop_inherited()
  task.row = @rows.merge(edit @columns.layout, own, other, patch_room, @first_kept_word())
  @rows.release(own.row)
}

pub inline fn Store.reaches(self, clock: VectorClock, event: Counter) -> Bool {
  @rows.reaches(@columns.layout, clock, event)
}

// Whether a task's next event would come after an event.
pub fn Store.has_seen(self, task: TaskClock, event: VectorClock) -> Bool {
  claim if @rows.is_well_formed(@columns.layout, task.vector()) and @can_compare(event) {
    result == @is_after(task.vector(), event)
  }

  @reaches(task.vector(), event.counter)
}

pub spec fn Store.can_compare(self, event: VectorClock) -> Bool {
  @rows.is_well_formed(@columns.layout, event) and is_event(@columns.layout, event.counter)
}

// Whether one event's clock has reached another event.
pub spec fn Store.is_after(self, later: VectorClock, earlier: VectorClock) -> Bool {
  opaque

  @rows.knows_event(@columns.layout, later, earlier.counter)
}
