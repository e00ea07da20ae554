// Which tasks have seen an event, and when it can no longer race.
import clocks { Clocks, Event, Message, Quiet, Sealed, Task }
import ./helpers { Run }

test "a task has seen its own events, and those that it's told of, inherits or observes" {
  var run = Run { collects: each(false, true) }
  (a, b) = (run.start(), run.start())
  e = run.record(a)
  m = run.send(a)
  expect run.clocks.has_seen(a, e) and not run.clocks.has_seen(b, e)
  run.receive(b, m)
  expect run.clocks.has_seen(b, e)

  f = run.record(a)
  c = run.spawn(b)
  expect run.clocks.has_seen(c, e) and not run.clocks.has_seen(c, f)
  run.observe(c, f)
  expect run.clocks.has_seen(c, f) and not run.clocks.has_seen(b, f)
  expect run.clocks.usage().held_events == 2 and run.clocks.usage().columns == 1
}

test "no event is settled until the clocks are sealed" {
  var run = Run { collects: each(false, true) }
  a = run.start()
  e = run.record(a)
  expect run.clocks.tasks_yet_to_see(e).is_empty()
  expect not run.clocks.is_settled(e) and run.clocks.settled_events().is_empty()

  for _ in 0..2 { run.seal() }
  expect run.clocks.is_settled(e)
  expect run.start() fails Sealed {}
  expect run.clocks.usage().running_tasks == 1

  f = run.record(run.spawn(a))
  expect run.clocks.settled_events() == [e] and run.clocks.compare(e, f) == :before
  expect run.clocks.tasks_yet_to_see(f) == [a]
}

test "a finish can settle an event, and an undelivered message doesn't hold it back" {
  var run = Run { collects: each(false, true) }
  a = run.start()
  (b, c) = (run.spawn(a), run.spawn(a))
  run.seal()
  (m, e, n) = (run.send(a), run.record(a), run.send(a))
  expect run.clocks.tasks_yet_to_see(e).size == 2
  expect Set.of(run.clocks.tasks_yet_to_see(e)) == Set.of([b, c])

  run.receive(b, n)
  expect run.clocks.tasks_yet_to_see(e) == [c] and not run.clocks.is_settled(e)
  run.finish(c)
  expect run.clocks.is_settled(e)
  run.receive(b, m)
  expect run.clocks.is_settled(e)
}

// Spawns a child that records an event, sends a message and finishes.
fn Run.run_child(edit self, parent: Task) -> (Task, Event, Message) {
  child = @spawn(parent)
  (event, message) = (@record(child), @send(child))
  @finish(child)
  (child, event, message)
}

test "an undelivered message doesn't count as seen, and all is settled when no task is running" {
  var run = Run { collects: each(false, true) }
  a = run.start()
  run.seal()
  (_, x, m) = run.run_child(a)
  (_, y, n) = run.run_child(a)
  run.receive(a, n)
  expect run.clocks.settled_events() == [y] and run.clocks.tasks_yet_to_see(x) == [a]
  run.discard(m)
  expect run.clocks.settled_events() == [y]

  run.finish(a)
  settled = run.clocks.settled_events()
  expect settled.size == 2 and Set.of(settled) == Set.of([x, y])
  expect run.clocks.compare(x, y) == :concurrent
}

test "a new task's event isn't seen in place of a released one, and stale handles are refused" {
  var run = Run { collects: each(false, true) }
  a = run.start()
  run.seal()
  (finished, b, m) = run.run_child(a)
  run.receive(a, m)
  expect run.clocks.is_settled(b)
  run.release(b)
  run.clocks.collect()
  expect run.clocks.usage().columns == 0

  c = run.record(run.spawn(a))
  expect not run.clocks.has_seen(a, c) and run.clocks.settled_events().is_empty()

  expect run.clocks.has_seen(finished, c) fails :finished_task
  expect run.clocks.has_seen(finished, b) fails :finished_task
  expect run.clocks.has_seen(a, b) fails :released_event
  expect run.clocks.is_settled(b) fails :released_event
  expect run.clocks.tasks_yet_to_see(b) fails :released_event
}

test "marking the last task that has yet to see an event settles it, and the task runs on" {
  var run = Run { collects: each(false, true) }
  (a, w) = (run.start(), run.start())
  run.seal()
  e = run.record(a)
  expect not run.clocks.is_settled(e) and run.clocks.tasks_yet_to_see(e) == [w]
  run.mark_quiet(w)
  run.expect_settled([e])
  expect run.clocks.tasks_yet_to_see(e).is_empty()
  expect not run.clocks.has_seen(w, e) and run.clocks.usage().running_tasks == 2

  run.mark_quiet(w)
  expect run.record(w) fails Quiet {}
  run.after_call()
  expect run.clocks.usage().held_events == 1 and run.clocks.usage().columns == 1
  run.finish(w)
  expect run.record(w) fails :finished_task
  expect run.mark_quiet(w) fails :finished_task

  f = run.record(run.spawn(a))
  expect run.clocks.compare(e, f) == :before and run.clocks.tasks_yet_to_see(f) == [a]
}

test "order passes through a quiet task" {
  var run = Run { collects: each(false, true) }
  (a, r, b) = (run.start(), run.start(), run.start())
  run.mark_quiet(r)
  (first, m) = (run.record(a), run.send(a))
  expect run.clocks.tasks_yet_to_see(first) == [b]

  run.seal()
  run.receive(r, m)
  expect run.clocks.has_seen(r, first) and not run.clocks.is_settled(first)
  run.receive(b, run.send(r))
  expect run.clocks.is_settled(first)

  second = run.record(b)
  expect run.clocks.compare(second, first) == :after and run.clocks.tasks_yet_to_see(second) == [a]
}

test "a quiet task's earlier events stay held, and settle like any others" {
  var run = Run { collects: each(false, true) }
  (a, q) = (run.start(), run.start())
  run.seal()
  earlier = run.record(q)
  run.mark_quiet(q)
  other = run.record(a)
  expect run.clocks.compare(other, earlier) == :concurrent
  run.expect_settled([other])
  expect run.clocks.tasks_yet_to_see(earlier) == [a]

  run.observe(a, earlier)
  run.expect_settled([earlier, other])
  run.observe(q, other)
  expect run.clocks.has_seen(q, other)
}

test "when every task is quiet, sealing settles every event" {
  var run = Run { collects: each(false, true) }
  (a, b) = (run.start(), run.start())
  (x, y) = (run.record(a), run.record(b))
  for task in [a, b] { run.mark_quiet(task) }
  expect run.clocks.tasks_yet_to_see(x).is_empty() and run.clocks.settled_events().is_empty()

  run.seal()
  run.expect_settled([x, y])
  expect run.clocks.compare(x, y) == :concurrent
  expect not run.clocks.has_seen(a, y) and not run.clocks.has_seen(b, x)
}

test "a quiet task can't spawn a child that would race with a settled event, held or released" {
  var run = Run { collects: each(false, true) }
  (a, w) = (run.start(), run.start())
  run.seal()
  run.mark_quiet(w)
  e = run.record(a)
  run.expect_settled([e])
  if each(false, true) { run.release(e) }
  expect run.spawn(w) fails Quiet {}
}

// Until a collection, the peak's lanes make it quicker to work out just the held events' words.
test "just the right events are settled after a peak that hasn't been collected" {
  var run = Run { clocks: Clocks.new(:manual), collects: false }
  a = run.start()
  run.seal()
  for _ in 0..each(0, 5000) {
    (_, forgotten, unheard) = run.run_child(a)
    run.release(forgotten)
    run.discard(unheard)
  }

  (b, q) = (run.spawn(a), run.spawn(a))
  run.mark_quiet(q)
  (e, f, _) = (run.record(a), run.record(b), run.record(b))
  run.expect_settled([])
  run.observe(b, e)
  run.expect_settled([e])
  run.observe(a, f)
  run.expect_settled([e, f])
}
