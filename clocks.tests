import random
import ./src/lanes { Counter, no_counter }
import ./src/mover { rows_in_use }
import ./src/store { expect_sound_store }
import ./test/trace { Trace }

// These let the model's tests look inside, and do any of the collector's chores at any time.
pub fn expect_sound(clocks: Clocks) { expect_sound_store(clocks.store, clocks.roots) }

pub fn force(edit clocks: Clocks, chore: Chore) { clocks.carry_out(chore) }

// Unlike `usage`, this counts the vacant pages, the tables of handles and the layout.
pub fn bytes_kept(clocks: Clocks) -> Int {
  4 * (clocks.load().size - clocks.store.rows.word_count() + clocks.store.rows.capacity())
}

// Unlike `usage`, this leaves out the rest of the pages that hold the rows.
pub fn words_in_rows(clocks: Clocks) -> Int {
  rows_in_use(clocks.roots).sum(row => clocks.store.rows.size_of(row))
}

test "a task's own events are in order, and separate tasks' are concurrent" {
  var clocks = Clocks.new()
  task = clocks.start()
  first = clocks.record(task)
  second = clocks.record(task)
  other = clocks.record(clocks.start())
  expect clocks.compare(first, second) == :before and clocks.compare(second, first) == :after
  expect clocks.compare(first, other) == :concurrent and clocks.compare(first, first) == :same
}

test "a message orders what came before its sending and what comes after its delivery" {
  var clocks = Clocks.new()
  sender = clocks.start()
  receiver = clocks.start()
  before_send = clocks.record(sender)
  message = clocks.send(sender)
  after_send = clocks.record(sender)
  before_delivery = clocks.record(receiver)
  clocks.receive(receiver, message)
  after_delivery = clocks.record(receiver)

  expect clocks.compare(before_send, after_delivery) == :before
  expect clocks.compare(before_send, before_delivery) == :concurrent
  expect clocks.compare(after_send, after_delivery) == :concurrent
}

test "a child comes after its parent's past, but not its future or its siblings" {
  var clocks = Clocks.new()
  parent = clocks.start()
  past = clocks.record(parent)
  child = clocks.record(clocks.spawn(parent))
  sibling = clocks.record(clocks.spawn(parent))
  future = clocks.record(parent)
  expect clocks.compare(past, child) == :before and clocks.compare(past, sibling) == :before
  expect clocks.compare(child, sibling) == :concurrent
  expect clocks.compare(child, future) == :concurrent
}

test "several tasks can observe one event" {
  var clocks = Clocks.new()
  signal = clocks.record(clocks.start())
  for _ in 0..3 {
    task = clocks.start()
    clocks.observe(task, signal)
    expect clocks.compare(signal, clocks.record(task)) == :before
  }
}

test "stale handles are refused, and change nothing" {
  var clocks = Clocks.new()
  finished = clocks.start()
  released = clocks.record(finished)
  spent = clocks.send(finished)
  clocks.finish(finished)
  clocks.release(released)
  clocks.discard(spent)

  // These take over the stale handles' slots.
  task = clocks.start()
  event = clocks.record(task)
  message = clocks.send(task)
  untouched = copy clocks

  expect clocks.spawn(finished) fails :finished_task
  expect clocks.finish(finished) fails :finished_task
  expect clocks.mark_quiet(finished) fails :finished_task
  expect clocks.record(finished) fails :finished_task
  expect clocks.send(finished) fails :finished_task
  expect clocks.receive(finished, message) fails :finished_task
  expect clocks.observe(finished, event) fails :finished_task
  expect clocks.receive(task, spent) fails :spent_message
  expect clocks.discard(spent) fails :spent_message
  expect clocks.release(released) fails :released_event
  expect clocks.observe(task, released) fails :released_event
  expect clocks.compare(event, released) fails :released_event
  expect clocks.compare(released, event) fails :released_event
  expect clocks.compare(released, released) fails :released_event
  expect clocks.has_seen(finished, event) fails :finished_task
  expect clocks.has_seen(finished, released) fails :finished_task
  expect clocks.has_seen(task, released) fails :released_event
  expect clocks.tasks_yet_to_see(released) fails :released_event
  expect clocks.is_settled(released) fails :released_event
  expect clocks == untouched
}

test "sealed clocks refuse a task with no parent, and neither that nor sealing again changes them" {
  var clocks = Clocks.new()
  parent = clocks.start()
  cause = clocks.record(parent)
  clocks.seal()
  untouched = copy clocks
  clocks.seal()
  expect clocks.start() fails Sealed {}
  expect clocks == untouched

  child = clocks.spawn(parent)
  expect clocks.compare(cause, clocks.record(child)) == :before
  for task in [parent, child] { clocks.finish(task) }
  clocks.collect()
  expect clocks.start() fails Sealed {}
}

test "a quiet task can't record, and neither trying to nor marking it again changes anything" {
  var clocks = Clocks.new()
  task = clocks.start()
  if each(false, true) { _ = clocks.record(task) }
  clocks.mark_quiet(task)
  if each(none, some(Chore.retire), some(Chore.compact), some(Chore.repack)) is some(chore) {
    clocks.carry_out(chore)
  }

  untouched = copy clocks
  clocks.mark_quiet(task)
  expect clocks.record(task) fails Quiet {}
  expect clocks == untouched
}

test "a quiet task can spawn a child that records, but only until the clocks are sealed" {
  var clocks = Clocks.new()
  parent = clocks.start()
  cause = clocks.record(parent)
  clocks.mark_quiet(parent)
  child = clocks.spawn(parent)
  clocks.seal()
  expect clocks.compare(cause, clocks.record(child)) == :before

  untouched = copy clocks
  expect clocks.spawn(parent) fails Quiet {}
  expect clocks == untouched

  clocks.finish(parent)
  expect clocks.spawn(parent) fails :finished_task
}

test "a task that takes over a quiet one's slot isn't quiet" {
  var clocks = Clocks.new()
  quiet = clocks.start()
  clocks.mark_quiet(quiet)
  clocks.finish(quiet)

  task = clocks.start()
  expect task.handle.slot() == quiet.handle.slot()
  expect clocks.has_seen(task, clocks.record(task))
  expect clocks.record(quiet) fails :finished_task
}

test "a finished task's column lasts exactly as long as one of its events is held" {
  var clocks = Clocks.new()
  task = clocks.start()
  event = clocks.record(task)
  clocks.finish(task)
  clocks.collect()
  expect clocks.usage().columns == 1
  clocks.release(event)
  clocks.collect()
  expect clocks.usage().columns == 0
}

test "a running task keeps its column, even with no held event" {
  var clocks = Clocks.new()
  task = clocks.start()
  forgotten = clocks.record(task)
  watcher = clocks.start()
  clocks.observe(watcher, forgotten)
  clocks.release(forgotten)
  clocks.collect()
  expect clocks.usage().columns == 1

  // This is the column's tick 1 again, and the watcher only saw the earlier one.
  expect clocks.compare(clocks.record(task), clocks.record(watcher)) == :concurrent
}

// Forty tasks' lanes take five words.
test "retiring or compacting keeps each running task's lane, however far along the layout it is" {
  var clocks = Clocks.new(:manual)
  tasks = List.filled_by(40, _ => clocks.start())
  for task in tasks { clocks.release(clocks.record(task)) }
  for task in tasks[..each(0, 20)] { clocks.finish(task) }

  // A held event keeps a page that's otherwise dead, so that compacting is worth doing.
  (left, right) = (clocks.start(), clocks.start())
  for _ in 0..20 {
    _ = clocks.record(left)
    for _ in 0..300 {
      clocks.receive(left, clocks.send(right))
      clocks.receive(right, clocks.send(left))
    }
  }

  chore = each(Chore.retire, Chore.compact)
  var before = List<Counter>(), after = List<Counter>()
  clocks.roots.each_running_counter(counter => before.push(counter))
  expect collector.carry_out(chore, edit clocks.store, edit clocks.roots, clocks.load()) == chore
  clocks.roots.each_running_counter(counter => after.push(counter))
  expect after == before and clocks.usage().columns == before.size
  expect_sound(clocks)
}

test "a running task whose latest events are released goes on from the last that's held" {
  var clocks = Clocks.new(:manual)
  (task, watcher) = (clocks.start(), clocks.start())
  held = clocks.record(task)
  for _ in 0..each(1, 14, 15, 100) { clocks.release(clocks.record(task)) }
  clocks.receive(watcher, clocks.send(task))
  for _ in 0..each(1, 2) { clocks.collect() }

  next = clocks.record(task)
  expect_sound(clocks)
  expect clocks.usage().columns == 1 and clocks.compare(held, next) == :before
  expect clocks.has_seen(watcher, held) and not clocks.has_seen(watcher, next)
}

test "a new task doesn't inherit the ordering of its column's previous owner" {
  var clocks = Clocks.new()
  old_owner = clocks.start()
  old_event = clocks.record(old_owner)
  late_message = clocks.send(old_owner)
  watcher = clocks.start()
  clocks.observe(watcher, old_event)
  clocks.release(old_event)
  clocks.finish(old_owner)
  clocks.collect()

  new_event = clocks.record(clocks.start())
  expect clocks.usage().columns == 1
  if each(false, true) { clocks.receive(watcher, late_message) }
  expect clocks.compare(new_event, clocks.record(watcher)) == :concurrent
}

test "order survives in a message whose sender's column is retired" {
  var clocks = Clocks.new()
  cause = clocks.record(clocks.start())
  relay = clocks.start()
  clocks.observe(relay, cause)
  clocks.release(clocks.record(relay))
  message = clocks.send(relay)
  clocks.finish(relay)
  clocks.collect()
  expect clocks.usage().columns == 1

  receiver = clocks.start()
  clocks.receive(receiver, message)
  expect clocks.compare(cause, clocks.record(receiver)) == :before
}

test "a column is as narrow as its number of held events allows" {
  (held_each, bits) = each((1, 1), (2, 2), (3, 2), (4, 4), (15, 4), (16, 8), (255, 8), (256, 16))
  var clocks = Clocks.new(:manual)
  for _ in 0..64 {
    task = clocks.start()
    for _ in 0..300 { clocks.release(clocks.record(task)) }
    for _ in 0..held_each { _ = clocks.record(task) }
    clocks.finish(task)
  }

  clocks.collect()
  expect clocks.usage().bytes_per_clock * 8 == 64 * bits
}

test "a long task's lanes are kept apart among short clocks, and joined when those are gone" {
  var run = Trace.new(:manual), own = List<Event>()
  bench = run.clocks.start()
  for round in 0..30 {
    // The lanes get different widths, which mustn't change their order.
    for _ in 0..[4, 1, 2][round % 3] { own.push(run.clocks.record(bench)) }
    run.run_children(bench, 100)
  }

  run.collect()
  expect run.clocks.store.columns.links.size > 20 and run.clocks.usage().columns == 3001
  expect_sound(run.clocks)

  run.release_all()
  run.collect()
  expect run.clocks.store.columns.links.is_empty() and run.clocks.usage().columns == 1
  for i in 1..own.size { expect run.clocks.compare(own[i - 1], own[i]) == :before }
}

// The message's counter and the child's patch are in the bench's second lane, short of the one
// event that's held there. So both are dropped, and only their rows have the first lane's event.
test "a counter that's dropped from a column in pieces loses no order, even once they're joined" {
  var run = Trace.new(:manual)
  bench = run.clocks.start()
  early = run.clocks.record(bench)
  run.run_children(bench, 3000)

  run.clocks.release(run.clocks.record(bench))
  (message, child) = (run.clocks.send(bench), run.clocks.spawn(bench))
  late = run.clocks.record(bench)
  expect run.clocks.roots.messages.get(message.handle)?.clock.counter != no_counter
  run.collect()
  expect run.clocks.roots.messages.get(message.handle)?.clock.counter == no_counter
  expect run.clocks.store.columns.links.size == 1
  expect_sound(run.clocks)

  if each(false, true) {
    // The first of these collections brings the pieces into the rows' windows, so the second joins.
    run.release_all()
    for _ in 0..2 { run.collect() }
    expect run.clocks.store.columns.links.is_empty()
  }

  receiver = run.clocks.start()
  run.clocks.receive(receiver, message)
  for task in [receiver, child] {
    expect run.clocks.has_seen(task, early) and not run.clocks.has_seen(task, late)
    next = run.clocks.record(task)
    expect run.clocks.compare(early, next) == :before
      and run.clocks.compare(late, next) == :concurrent
  }
}

// Runs tasks one after another, and returns an event from each.
fn run_chain(edit clocks: Clocks, length: Int) -> List<Event> {
  var events = List<Event>(), task = clocks.start()
  for _ in 0..length {
    events.push(clocks.record(task))
    next = clocks.spawn(task)
    clocks.finish(task)
    task = next
  }

  clocks.finish(task)
  events
}

test "short tasks don't pile up, unless collection is manual" {
  collection = each(Collection.all)
  var clocks = Clocks.new(collection), most_columns = 0
  for _ in 0..500 {
    events = run_chain(edit clocks, 10)
    expect clocks.compare(events[0], events[9]) == :before
    for event in events { clocks.release(event) }
    most_columns = max(most_columns, clocks.usage().columns)
  }

  expect if collection is :manual { most_columns == 5000 } else { most_columns < 1000 }
}

test "the clocks narrow by themselves after a large history is released" {
  var clocks = Clocks.new()
  for event in run_chain(edit clocks, 500) { clocks.release(event) }

  // These calls add nothing, so it isn't growth that starts the collection.
  task = clocks.start()
  for _ in 0..200_000 { clocks.release(clocks.record(task)) }
  expect clocks.usage().columns == 1
}

test "what a collection leaves doesn't depend on how much has been forgotten" {
  var usages = List<Usage>()
  for forgotten in [0, 1000] {
    var clocks = Clocks.new(:manual)
    for event in run_chain(edit clocks, forgotten) { clocks.release(event) }
    _ = run_chain(edit clocks, 100)
    clocks.collect()
    usages.push(clocks.usage())
  }

  expect usages[0] == usages[1]
  expect usages[0].columns == 100 and usages[0].bytes_per_clock == 16
}

test "clocks that have heard of every finished task stay short, however many events are held" {
  var clocks = Clocks.new(each(Collection.all))
  events = run_chain(edit clocks, 5000)
  expect clocks.usage().clock_bytes < 5000 * 64
  clocks.collect()
  expect clocks.usage().clock_bytes < 5000 * 64 and clocks.usage().columns == 5000
  expect clocks.compare(events[0], events[4999]) == :before
}

test "order survives in a task and a message that sit idle while their columns are retired" {
  var clocks = Clocks.new()
  idle = clocks.start()
  sender = clocks.start()
  clocks.release(clocks.record(sender))
  clocks.receive(idle, clocks.send(sender))
  message = clocks.send(sender)
  clocks.finish(sender)

  for _ in 0..300 {
    for event in run_chain(edit clocks, 10) { clocks.release(event) }
  }

  expect clocks.usage().bytes_per_clock < 500
  unrelated = run_chain(edit clocks, 100)
  if each(false, true) { clocks.collect() }
  clocks.receive(idle, message)
  last = clocks.record(idle)
  expect unrelated.all(event => clocks.compare(event, last) == :concurrent)
}

test "each of many children comes after just what its parent had recorded, and they share a clock" {
  var clocks = Clocks.new(:manual), causes = List<Event>(), effects = List<Event>()
  parent = clocks.start()
  collects = each(false, true)
  for _ in 0..3 {
    causes.push(clocks.record(parent))
    children = List.filled_by(100, _ => clocks.spawn(parent))
    if collects { clocks.collect() }
    for child in children { effects.push(clocks.record(clocks.spawn(child))) }
  }

  expect clocks.usage().clock_bytes < 1000
  for round, cause in causes {
    for number, effect in effects {
      expect clocks.compare(cause, effect)
        == if number / 100 >= round { :before } else { :concurrent }
    }
  }
}

test "a task that waits for its children doesn't take a new clock for each" {
  var run = Trace.new(:manual)
  _ = run.clocks.record(run.clocks.start())
  run.run_children(run.clocks.start(), 1600)

  // The first event is never heard of, so each clock has a counter for every task before it.
  expect run.clocks.usage().clock_bytes < 1600 * run.clocks.usage().bytes_per_clock / 16
  if each(false, true) { run.collect() }
  for i in 1..1600 {
    expect run.clocks.compare(run.held[i - 1], run.held[i]) == :before
  }
}

test "a few held events don't keep the pages of many dead clocks" {
  var clocks = Clocks.new(), pings = List<Event>(), pongs = List<Event>()
  (left, right) = (clocks.start(), clocks.start())
  for _ in 0..100 {
    for _ in 0..300 {
      clocks.receive(left, clocks.send(right))
      clocks.receive(right, clocks.send(left))
      clocks.release(clocks.record(right))
    }

    pings.push(clocks.record(left))
    pongs.push(clocks.record(right))
    expect clocks.usage().clock_bytes < 150_000
  }

  for i in 1..100 {
    expect clocks.compare(pings[i], pongs[i]) == :concurrent
    expect clocks.compare(pings[i - 1], pongs[i]) == :before
  }
}

test "the clocks' bytes are still counted after one long clock makes the pages larger" {
  var clocks = Clocks.new(:manual)
  _ = run_chain(edit clocks, 1000)
  before = clocks.usage().clock_bytes

  for _ in 0..20_000 { _ = clocks.record(clocks.start()) }
  parent = clocks.start()
  _ = clocks.record(parent)
  _ = clocks.record(clocks.spawn(parent))
  expect clocks.usage().clock_bytes >= before > 30_000
}

test "compacting doesn't forget the work that's been done toward the next repacking" {
  var clocks = Clocks.new(:manual), events = List<Event>()
  for _ in 0..1000 { _ = clocks.record(clocks.start()) }
  (left, right) = (clocks.start(), clocks.start())
  for _ in 0..2000 {
    events.push(clocks.record(left))
    clocks.receive(right, clocks.send(left))
    clocks.receive(left, clocks.send(right))
  }

  for number, event in events {
    if number % 100 != 0 { clocks.release(event) }
  }

  before = clocks.load()
  clocks.carry_out(:compact)
  expect clocks.load().size < before.size / 2
  expect before.words_merged > 0 and clocks.load().words_merged == before.words_merged
}

// The second event has tick 2, which goes into the parent's row for its children. The collection
// renumbers it to 1, so the cause has tick 2 as well, and mustn't be taken as stored already.
test "a child comes after an event whose tick was used before a collection" {
  var clocks = Clocks.new(:manual)
  parent = clocks.start()
  clocks.release(clocks.record(parent))
  _ = clocks.record(parent)
  for _ in 0..2 { _ = clocks.spawn(parent) }
  clocks.collect()

  cause = clocks.record(parent)
  effect = clocks.record(clocks.spawn(parent))
  expect clocks.compare(cause, effect) == :before
}

// The later clocks have all of the idle task's events, so a merge or a repacking leaves its word
// out of their rows.
test "an idle task's next event isn't before the clocks that had all of its earlier ones" {
  var clocks = Clocks.new(each(Collection.all)), events = List<Event>()
  idle = clocks.start()
  first = clocks.record(idle)
  var task = clocks.spawn(idle)
  for _ in 0..400 {
    events.push(clocks.record(task))
    next = clocks.spawn(task)
    clocks.finish(task)
    task = next
  }

  if each(false, true) { clocks.collect() }
  late = clocks.record(idle)
  for event in events {
    expect clocks.compare(first, event) == :before and clocks.compare(late, event) == :concurrent
  }
}

// The claims about merging, comparing and collecting suppose these, and they aren't proved.
fn check_premises(store: Store, event: VectorClock) {
  tested claim store.rows.can_merge(store.columns.layout, event) and store.can_compare(event)
  tested claim store.columns.layout.has_counted(event.counter) and are_chains(store.columns.links)
}

fn check_task_premises(store: Store, task: VectorClock) {
  tested claim store.rows.can_merge(store.columns.layout, task)
}

test "real clocks meet the conditions of the claims" (seed: u32) {
  var clocks = Clocks.new(), rng = random.new(seed), events = List<Event>()
  var tasks = List.filled_by(4, _ => clocks.start())
  for _ in 0..300 {
    edit task = tasks[rng.below(4)]
    child = clocks.spawn(task)
    events.push(clocks.record(child))
    if rng.below(2) == 0 { clocks.receive(task, clocks.send(child)) }
    clocks.finish(if rng.below(20) == 0 { replace(edit task, child) } else { child })
    if rng.below(4) == 0 { clocks.observe(task, events[rng.below(events.size)]) }
    events.push(clocks.record(task))
    if events.size > 20 { clocks.release(events.swap_remove(rng.below(events.size))) }
    if rng.below(50) == 0 { clocks.carry_out(Chore.all[rng.below(Chore.all.size)]) }
  }

  clocks.roots.events.each(event => check_premises(clocks.store, event))
  clocks.roots.tasks.each(task => check_task_premises(clocks.store, task.vector()))
}
