// Vector clocks for programs with many short tasks. Tell a Clocks when tasks start, finish and
// exchange messages, and it says whether one recorded event happened before another.

pub module

import ./src/collector
import ./src/pacer { Chore, Load, Pacer }
import ./src/rows { VectorClock }
import ./src/slots { Handle, no_handle }
import ./src/store { Roots, SentClock, Store }

// Roughly what a task, a message or an event takes, apart from its row.
const words_per_slot = 6

// A handle stays valid across collections. Use it only with the Clocks that it came from.
pub type Task { handle: Handle }
pub type Message { handle: Handle }
pub type Event { handle: Handle }

Task is Equal
Message is Equal
Event is Equal

// How the first of two events relates to the second. An event is the `same` only as itself.
pub type Order = before | after | concurrent | same

// A call was given a handle whose life is over. Such a call changes nothing.
pub type Stale = finished_task | spent_message | released_event

Stale is Shown {
  fn text(self) -> Text {
    match self {
      :finished_task => "the task has finished"
      :spent_message => "the message has been received or discarded"
      :released_event => "the event has been released"
    }
  }
}

// What a Clocks holds at one moment.
pub data Usage {
  running_tasks: Int,
  undelivered_messages: Int,
  held_events: Int,

  // This includes the columns that the next collection will retire.
  columns: Int,

  // The size of a clock that has a counter in every column, rounded up to a multiple of 8.
  bytes_per_clock: Int,

  // The size of all the stored clocks. One that's shared is counted once. They're kept in pages,
  // and a page counts until all of its clocks are gone.
  clock_bytes: Int,
}

// With `automatic`, `record`, `receive` and `observe` may also collect. With `manual`, only
// `collect` does, which lets you choose when to pause.
pub type Collection = automatic | manual

pub type Clocks { store: Store, roots: Roots, collection: Collection, pacer: Pacer }

pub fn Clocks.new(collection: Collection = :automatic) -> Clocks {
  Clocks { store: Store.new(), roots: Roots.new(), collection, pacer: Pacer.new() }
}

// Starts a task that comes after nothing.
pub fn Clocks.start(edit self) -> Task { Task { handle: @roots.tasks.insert(@store.blank()) } }

// Starts a task that comes after all that its parent has done or learned so far.
pub fn Clocks.spawn(edit self, parent: Task) -> Task fails Stale {
  edit clock = @roots.tasks.get(parent.handle) else fail :finished_task
  child = @store.fork(edit clock, parent.handle)
  Task { handle: @roots.tasks.insert(child) }
}

// Ends a task. Its held events can still be compared, and its messages can still be received.
pub fn Clocks.finish(edit self, task: Task) fails Stale {
  clock = @roots.tasks.remove(task.handle) else fail :finished_task
  @store.rows.release(clock.row)
}

// Records a task's next event, and holds it until it's released.
pub inline fn Clocks.record(edit self, task: Task) -> Event fails Stale {
  edit clock = @roots.tasks.get(task.handle) else fail :finished_task
  handle = @roots.events.insert(@store.advance(edit clock, task.handle))
  @collect_if_due()
  Event { handle }
}

// Forgets an event. Any order that passed through it still holds between the others.
pub fn Clocks.release(edit self, event: Event) fails Stale {
  stamp = @roots.events.remove(event.handle) else fail :released_event
  @store.rows.release(stamp.row)
}

// Makes a message that carries all that a task has done or learned so far.
pub fn Clocks.send(edit self, sender: Task) -> Message fails Stale {
  clock = @roots.tasks.get(sender.handle) else fail :finished_task
  sent = SentClock { clock: @store.snapshot(clock), author: clock.author }
  Message { handle: @roots.messages.insert(sent) }
}

// Delivers a message, which spends it. The task's later events come after all that it carried.
pub inline fn Clocks.receive(edit self, receiver: Task, message: Message) fails Stale {
  edit clock = @roots.tasks.get(receiver.handle) else fail :finished_task
  sent = @roots.messages.remove(message.handle) else fail :spent_message
  @store.learn(edit clock, receiver.handle, sent)
  @store.rows.release(sent.clock.row)
  @collect_if_due()
}

// Spends a message that will never be delivered.
pub fn Clocks.discard(edit self, message: Message) fails Stale {
  sent = @roots.messages.remove(message.handle) else fail :spent_message
  @store.rows.release(sent.clock.row)
}

// Puts a task's later events after a held event, as when it takes a lock that the event released.
// Unlike a message, an event can be observed any number of times.
pub fn Clocks.observe(edit self, task: Task, event: Event) fails Stale {
  edit clock = @roots.tasks.get(task.handle) else fail :finished_task
  stamp = @roots.events.get(event.handle) else fail :released_event
  @store.learn(edit clock, task.handle, SentClock { clock: stamp, author: no_handle })
  @collect_if_due()
}

// Says whether the first event happened before the second, after it, or concurrently with it.
pub fn Clocks.compare(self, first: Event, second: Event) -> Order fails Stale {
  a = @roots.events.get(first.handle) else fail :released_event
  b = @roots.events.get(second.handle) else fail :released_event

  // Most events that are held are far apart, and the later one's window has moved past the other.
  if a.counter.bits < b.counter.bits {
    if @store.rows.has_completed(b.row, a.counter) { return :before }
  } else if @store.rows.has_completed(a.row, b.counter) {
    return :after
  }

  order_of(@store, a, b)
}

// Which of two events that are close together came first is hard to predict, so this doesn't
// branch.
simd fn order_of(store: Store, a: VectorClock, b: VectorClock) -> Order {
  orders = [Order.concurrent, :before, :after, :same]
  orders[Int(store.reaches(b, a.counter)) + 2 * Int(store.reaches(a, b.counter))]
}

// Retires the columns of finished tasks that have no held event, renumbers the ticks that are left,
// and repacks every clock. No handle and no answer changes.
pub fn Clocks.collect(edit self) { @carry_out(:repack) }

pub fn Clocks.usage(self) -> Usage {
  Usage {
    running_tasks: @roots.tasks.count,
    undelivered_messages: @roots.messages.count,
    held_events: @roots.events.count,
    columns: @store.columns.count,
    bytes_per_clock: (4 * @store.columns.layout.word_count()).round_up(8),
    clock_bytes: 4 * @store.rows.word_count(),
  }
}

// Ends each call that adds lanes or rows. A collection may move them all, so it has to wait until
// the call has put all of its clocks back in the roots.
inline fn Clocks.collect_if_due(edit self) {
  if @pacer.count_call() { @check_pacer() }
}

fn Clocks.check_pacer(edit self) {
  if @pacer.check(@load()) is some(chore) and @collection is :automatic { @carry_out(chore) }
}

fn Clocks.carry_out(edit self, chore: Chore) {
  done = collector.carry_out(chore, edit @store, edit @roots, @load())
  @pacer.note_done(done, @load())
}

fn Clocks.load(self) -> Load {
  Load {
    size: @store.size() + words_per_slot * @roots.capacity(),
    clocks: @roots.count(),
    slots: @roots.capacity(),
    columns: @store.columns.count + @store.columns.links.size,
    layout_end: @store.columns.layout.end(),
    words_merged: @store.rows.words_merged,
  }
}
