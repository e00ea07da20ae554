// Vector clocks for programs with many short tasks. Tell a Clocks when tasks start, finish and
// exchange messages, and it says whether one recorded event happened before another.

pub module

part src/settled, src/proofs/calls

import ./src/collector
import ./src/columns { are_chains }
import ./src/common { CommonPast, CommonWords, sort_by_row, words_to_read }
import ./src/pacer { Chore, Load, Pacer }
import ./src/rows { VectorClock }
import ./src/slots { Handle, no_handle }
import ./src/store { Roots, SentClock, Store }

// Roughly what a task, a message or an event takes, apart from its row.
const words_per_slot = 6

// A handle stays valid across collections. Use it only with the Clocks that it came from.
pub type Task { handle: Handle }
pub type Message { handle: Handle }
pub type Event { handle: Handle }

Task is Equal
Message is Equal
Event is Equal

// How the first of two events relates to the second. An event is the `same` only as itself.
pub type Order = before | after | concurrent | same

// A call was given a handle whose life is over. Such a call changes nothing.
pub type Stale = finished_task | spent_message | released_event

Stale is Shown {
  fn text(self) -> Text {
    match self {
      :finished_task => "the task has finished"
      :spent_message => "the message has been received or discarded"
      :released_event => "the event has been released"
    }
  }
}

// A task with no parent was refused, since the clocks are sealed. Such a call changes nothing.
pub data Sealed {}

Sealed is Shown {
  fn text(self) -> Text { "the clocks are sealed, so a new task needs a parent" }
}

// A quiet task was asked to record, or to spawn after sealing. Such a call changes nothing.
pub data Quiet {}

Quiet is Shown {
  fn text(self) -> Text {
    "the task is quiet, so it can't record, or spawn after sealing"
  }
}

// What a Clocks holds at one moment.
pub data Usage {
  running_tasks: Int,
  undelivered_messages: Int,
  held_events: Int,

  // This includes the columns that the next collection will retire.
  columns: Int,

  // The size of a clock that has a counter in every column, rounded up to a multiple of 8.
  bytes_per_clock: Int,

  // The size of all the stored clocks. One that's shared is counted once. They're kept in pages,
  // and a page counts until all of its clocks are gone.
  clock_bytes: Int,
}

// With `automatic`, `record`, `receive` and `observe` may also collect. With `manual`, only
// `collect` does, which lets you choose when to pause.
pub type Collection = automatic | manual

pub type Clocks {
  store: Store,
  roots: Roots,
  collection: Collection,
  pacer: Pacer,
  is_sealed: Bool = false,
}
  // A handle whose life is over never comes back, so it can't be mistaken for a newer one.
  claim every pub method {
    (every task: Task {
      if (old self).has_finished(task) { @has_finished(task) }
    })
      and (every message: Message {
        if (old self).has_spent(message) { @has_spent(message) }
      })
      and (every event: Event {
        if (old self).has_released(event) { @has_released(event) }
      })
  }

  // A call that's refused changes nothing.
  claim every pub method {
    if fails { identical(self, old self) }
  }

  // Sealing can't be undone, and nothing else seals the clocks.
  claim every pub method except [seal] { @is_sealed == old @is_sealed }

  // A quiet task stays quiet until it finishes, and only marking makes one quiet. That goes for the
  // calls that collect too.
  claim every pub method except [mark_quiet] {
    every task: Task {
      @is_quiet(task) == (@is_running(task) and (old self).is_quiet(task))
    }
  }

pub fn Clocks.new(collection: Collection = :automatic) -> Clocks {
  claim not result.is_sealed

  Clocks { store: Store.new(), roots: Roots.new(), collection, pacer: Pacer.new() }
}

// Starts a task that comes after nothing.
pub fn Clocks.start(edit self) -> Task fails Sealed {
  claim fails == old @is_sealed
  claim if succeeds { @is_running(result) and not (old self).is_running(result) }
  claim if succeeds { @keeps_handles(old self, :task(result)) }

  if @is_sealed { fail Sealed {} }
  Task { handle: @roots.tasks.insert(@store.blank()) }
}

// Refuses `start` from now on, for good. A task that comes after nothing could race with anything,
// so no event is settled until then.
pub fn Clocks.seal(edit self) {
  claim identical(self, Clocks { ..old self, is_sealed: true })

  @is_sealed = true
}

// Starts a task that comes after all that its parent has done or learned so far. Once the clocks
// are sealed, a quiet parent is refused. It may have missed a settled event, and its child could
// race with that.
pub inline fn Clocks.spawn(edit self, parent: Task) -> Task fails Stale | Quiet {
  claim if not (old self).is_running(parent) {
    fails :finished_task
  } else if (old self).is_quiet(parent) and old @is_sealed {
    fails Quiet
  } else {
    succeeds
  }

  claim if succeeds { @is_running(result) and not (old self).is_running(result) }
  claim if succeeds { @keeps_handles(old self, :task(result)) }

  edit clock = @roots.tasks.get(parent.handle) else fail :finished_task
  if clock.is_quiet and @is_sealed { fail Quiet {} }
  child = @store.fork(edit clock, parent.handle)
  Task { handle: @roots.tasks.insert(child) }
}

// Says that a task will never record again, so that events can settle without its seeing them. It
// can still send, receive and observe.
pub fn Clocks.mark_quiet(edit self, task: Task) fails Stale {
  claim if (old self).is_running(task) { succeeds } else { fails :finished_task }
  claim if succeeds {
    @keeps_handles(old self, :nothing) and every other: Task {
      @is_quiet(other) == (other == task or (old self).is_quiet(other))
    }
  }

  claim if (old self).is_quiet(task) { identical(self, old self) }

  // No clock changes, so no comparison does, and nor does what any task has seen.
  claim @keeps_clocks(old self)
  claim every event: Event {
    if (old self).has_settled(event) { @has_settled(event) }
  }

  edit clock = @roots.tasks.get(task.handle) else fail :finished_task
  clock.is_quiet = true
}

// Ends a task. Its held events can still be compared, and its messages can still be received.
pub inline fn Clocks.finish(edit self, task: Task) fails Stale {
  claim if (old self).is_running(task) { succeeds } else { fails :finished_task }
  claim if succeeds {
    @has_finished(task) and @keeps_handles(old self, :task(task))
  }

  clock = @roots.tasks.remove(task.handle) else fail :finished_task
  @store.finish(clock)
}

// Records a task's next event, and holds it until it's released.
pub inline fn Clocks.record(edit self, task: Task) -> Event fails Stale | Quiet {
  claim if not (old self).is_running(task) {
    fails :finished_task
  } else if (old self).is_quiet(task) {
    fails Quiet
  } else {
    succeeds
  }

  claim if succeeds { @is_held(result) and not (old self).is_held(result) }
  claim if succeeds { @keeps_handles(old self, :event(result)) }

  edit clock = @roots.tasks.get(task.handle) else fail :finished_task
  if clock.is_quiet { fail Quiet {} }
  handle = @roots.events.insert(@store.advance(edit clock, task.handle))
  @collect_if_due()
  Event { handle }
}

// Forgets an event. Any order that passed through it still holds between the others.
pub inline fn Clocks.release(edit self, event: Event) fails Stale {
  claim if (old self).is_held(event) { succeeds } else { fails :released_event }
  claim if succeeds {
    @has_released(event) and @keeps_handles(old self, :event(event))
  }

  stamp = @roots.events.remove(event.handle) else fail :released_event
  @store.rows.release(stamp.row)
}

// Makes a message that carries all that a task has done or learned so far.
pub inline fn Clocks.send(edit self, sender: Task) -> Message fails Stale {
  claim if (old self).is_running(sender) { succeeds } else { fails :finished_task }
  claim if succeeds {
    @is_undelivered(result) and not (old self).is_undelivered(result)
  }

  claim if succeeds { @keeps_handles(old self, :message(result)) }

  clock = @roots.tasks.get(sender.handle) else fail :finished_task
  sent = SentClock { clock: @store.snapshot(clock), author: clock.author }
  Message { handle: @roots.messages.insert(sent) }
}

// Delivers a message, which spends it. The task's later events come after all that it carried.
pub inline fn Clocks.receive(edit self, receiver: Task, message: Message) fails Stale {
  claim if not (old self).is_running(receiver) {
    fails :finished_task
  } else if (old self).is_undelivered(message) {
    succeeds
  } else {
    fails :spent_message
  }

  claim if succeeds {
    @has_spent(message) and @keeps_handles(old self, :message(message))
  }

  edit clock = @roots.tasks.get(receiver.handle) else fail :finished_task
  sent = @roots.messages.remove(message.handle) else fail :spent_message
  @store.learn(edit clock, receiver.handle, sent)
  @store.rows.release(sent.clock.row)
  @collect_if_due()
}

// Spends a message that will never be delivered.
pub fn Clocks.discard(edit self, message: Message) fails Stale {
  claim if (old self).is_undelivered(message) { succeeds } else { fails :spent_message }
  claim if succeeds {
    @has_spent(message) and @keeps_handles(old self, :message(message))
  }

  sent = @roots.messages.remove(message.handle) else fail :spent_message
  @store.rows.release(sent.clock.row)
}

// Puts a task's later events after a held event, as when it takes a lock that the event released.
// Unlike a message, an event can be observed any number of times.
pub fn Clocks.observe(edit self, task: Task, event: Event) fails Stale {
  claim if not (old self).is_running(task) {
    fails :finished_task
  } else if (old self).is_held(event) {
    succeeds
  } else {
    fails :released_event
  }

  claim @keeps_handles(old self, :nothing)

  edit clock = @roots.tasks.get(task.handle) else fail :finished_task
  stamp = @roots.events.get(event.handle) else fail :released_event
  @store.learn(edit clock, task.handle, SentClock { clock: stamp, author: no_handle })
  @collect_if_due()
}

// Says whether the first event happened before the second, after it, or concurrently with it.
pub inline fn Clocks.compare(self, first: Event, second: Event) -> Order fails Stale {
  claim if @is_held(first) and @is_held(second) { succeeds } else { fails :released_event }

  // The answer is what the two clocks say, if they're well formed.
  claim if succeeds
      and @roots.events.get(first.handle) is some(a)
      and @roots.events.get(second.handle) is some(b)
      and @store.can_compare(a)
      and @store.can_compare(b) {
    match (@store.is_after(b, a), @store.is_after(a, b)) {
      (false, false) => result == :concurrent
      (true, false) => result == :before
      (false, true) => result == :after
      (true, true) => result != :concurrent
    }
  }

  a = @roots.events.get(first.handle) else fail :released_event
  b = @roots.events.get(second.handle) else fail :released_event

  // Most events that are held are far apart, and the later one's window has moved past the other.
  if a.counter.bits < b.counter.bits {
    if @store.rows.has_completed(b.row, a.counter) { return :before }
  } else if @store.rows.has_completed(a.row, b.counter) {
    return :after
  }

  order_of(@store, a, b)
}

// Says whether a task's next event would come after a held event, in constant time. A task has seen
// its own events.
pub fn Clocks.has_seen(self, task: Task, event: Event) -> Bool fails Stale {
  claim if not @is_running(task) {
    fails :finished_task
  } else if @is_held(event) {
    succeeds
  } else {
    fails :released_event
  }

  claim if succeeds and @is_well_formed() { result == @has_reached(task, event) }

  clock = @roots.tasks.get(task.handle) else fail :finished_task
  stamp = @roots.events.get(event.handle) else fail :released_event
  @store.has_seen(clock, stamp)
}

// Lists the running tasks that aren't quiet and haven't seen a held event, each once, in any order.
pub fn Clocks.tasks_yet_to_see(self, event: Event) -> List<Task> fails Stale {
  claim if @is_held(event) { succeeds } else { fails :released_event }
  claim if succeeds { has_no_repeats(result) }
  claim if succeeds and @is_well_formed() {
    every task: Task {
      result.has(task) == (@may_record(task) and not @has_reached(task, event))
    }
  }

  stamp = @roots.events.get(event.handle) else fail :released_event
  var tasks = List<Task>()
  for place in 0..@roots.tasks.count {
    invariant has_no_repeats(tasks)
      and every task in tasks { @roots.tasks.place_of(task.handle) < place }
    invariant if @is_well_formed() {
      every task: Task {
        tasks.has(task)
          == (@roots.tasks.place_of(task.handle) < place
            and @may_record(task)
            and not @has_reached(task, event))
      }
    }

    (handle, clock) = @roots.tasks.entry_at(place)
    if not clock.is_quiet and not @store.has_seen(clock, stamp) { tasks.push(Task { handle }) }
  }

  tasks
}

// Says whether the clocks are sealed and every running task that isn't quiet has seen a held event.
// It's then before every event that's still to be recorded, so releasing it hides no race with
// those.
pub fn Clocks.is_settled(self, event: Event) -> Bool fails Stale {
  claim if @is_held(event) { succeeds } else { fails :released_event }
  claim if succeeds and @is_well_formed() { result == @has_settled(event) }

  stamp = @roots.events.get(event.handle) else fail :released_event
  if not @is_sealed { return false }
  for place in 0..@roots.tasks.count {
    (_handle, clock) = @roots.tasks.entry_at(place)
    prove @is_running(Task { handle: _handle })
    if not clock.is_quiet and not @store.has_seen(clock, stamp) { return false }
  }

  true
}

// Lists the settled events, each once, in any order. It takes no longer than a few collections,
// which is far less than asking about each event.
pub fn Clocks.settled_events(self) -> List<Event> {
  claim has_no_repeats(result)
  claim if @is_well_formed() {
    every event: Event { result.has(event) == @has_settled(event) }
  }

  if @is_sealed { @events_seen_by_recorders() } else { [] }
}

// Retires the columns of finished tasks that have no held event, renumbers the ticks that are left,
// and repacks every clock. No handle and no answer changes.
pub fn Clocks.collect(edit self) {
  claim @keeps_handles(old self, :nothing)
  claim collector.counts_just_held_ticks(@store.columns, @roots)
  claim collector.leaves_new_lanes_blank(@store.columns, @roots)
  claim if are_chains(old @store.columns.links) {
    collector.keeps_order(old @store.columns, old @roots, @store.columns, @roots)
      and are_chains(@store.columns.links)
  }

  @carry_out(:repack)
}

pub fn Clocks.usage(self) -> Usage {
  Usage {
    running_tasks: @roots.tasks.count,
    undelivered_messages: @roots.messages.count,
    held_events: @roots.events.count,
    columns: @store.columns.count,
    bytes_per_clock: (4 * @store.columns.layout.word_count()).round_up(8),
    clock_bytes: 4 * @store.rows.word_count(),
  }
}

// Which of two events that are close together came first is hard to predict, so this doesn't
// branch.
simd fn order_of(store: Store, a: VectorClock, b: VectorClock) -> Order {
  orders = [Order.concurrent, :before, :after, :same]
  orders[Int(store.reaches(b, a.counter)) + 2 * Int(store.reaches(a, b.counter))]
}

// Ends each call that adds lanes or rows. A collection may move them all, so it has to wait until
// the call has put all of its clocks back in the roots.
inline fn Clocks.collect_if_due(edit self) {
  if @pacer.count_call() { @check_pacer() }
}

fn Clocks.check_pacer(edit self) {
  claim @roots.keeps_handles(old @roots) and @roots.keeps_quiet_tasks(old @roots)

  // Whichever chores are done, they leave the size within its limit.
  claim if @collection is :automatic { not @pacer.is_over_limit(@load()) }

  chore = @pacer.check(@load()) else return
  if @collection is :manual { return }
  @carry_out(chore)

  // Compacting isn't enough if the live clocks alone are over the limit.
  if @pacer.has_grown(@load()) { @carry_out(:repack) }
}

fn Clocks.carry_out(edit self, chore: Chore) {
  done = collector.carry_out(chore, edit @store, edit @roots, @load())
  @pacer.note_done(done, @load())
}

fn Clocks.load(self) -> Load {
  Load {
    size: @store.size() + words_per_slot * @roots.capacity(),
    clocks: @roots.count(),
    slots: @roots.capacity(),
    columns: @store.columns.count + @store.columns.links.size,
    layout_end: @store.columns.layout.end(),
    words_merged: @store.rows.words_merged,
  }
}
