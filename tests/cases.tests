// Worked examples of what the package answers, with each kind of collection.
import clocks { Clocks, Collection, Event, Sealed, Usage }
import /test/trace { Trace }
import ./helpers { Run }

fn each_kind_of_run() -> Run {
  Run { clocks: Clocks.new(each(Collection.all)), collects: each(false, true) }
}

fn expect_refusal<E: Shown>(reason: Str, call: fn() fails E) {
  call() catch e {
    expect "{e}" == reason
    return
  }

  panic("the call wasn't refused")
}

test "each refusal says what was wrong" {
  var run = each_kind_of_run()
  (a, q) = (run.start(), run.start())
  (e, m) = (run.record(a), run.send(a))
  run.finish(a)
  run.release(e)
  run.discard(m)
  run.mark_quiet(q)
  run.seal()

  expect_refusal("the task has finished", () => run.receive(a, m))
  expect_refusal("the task has finished", () => run.observe(a, e))
  expect_refusal("the message has been received or discarded", () => run.receive(q, m))
  expect_refusal("the event has been released", () => run.observe(q, e))
  expect_refusal("the task is quiet, so it can't record, or spawn after sealing", () => {
    _ = run.record(q)
  })

  expect_refusal("the clocks are sealed, so a new task needs a parent", () => { _ = run.start() })
}

const no_usage = Usage {
  running_tasks: 0,
  undelivered_messages: 0,
  held_events: 0,
  columns: 0,
  bytes_per_clock: 0,
  clock_bytes: 0,
}

test "clocks that are sealed before any task has started stay empty" {
  var run = each_kind_of_run()
  run.seal()
  expect run.start() fails Sealed {}
  run.expect_settled([])
  run.clocks.collect()
  expect run.clocks.usage() == no_usage
}

test "messages may arrive out of order, or at their own sender" {
  var run = each_kind_of_run()
  (a, b) = (run.start(), run.start())
  (x, m) = (run.record(a), run.send(a))
  (y, n, p) = (run.record(a), run.send(a), run.send(a))
  z = run.record(a)
  run.receive(b, n)
  run.receive(b, m)
  run.receive(a, p)
  run.observe(a, x)
  (u, v) = (run.record(b), run.record(a))

  expect run.clocks.compare(y, u) == :before and run.clocks.compare(z, v) == :before
  expect run.clocks.compare(u, z) == :concurrent and run.clocks.compare(u, v) == :concurrent
}

test "a running task with no held event keeps a column that takes no room, and its message doesn't" {
  var run = each_kind_of_run()
  a = run.start()
  run.release(run.record(a))
  run.mark_quiet(a)
  _ = run.send(a)
  for _ in 0..2 {
    run.clocks.collect()
    expect run.clocks.usage()
      == Usage { ..no_usage, running_tasks: 1, undelivered_messages: 1, columns: 1 }
  }

  run.finish(a)
  run.clocks.collect()
  expect run.clocks.usage() == Usage { ..no_usage, undelivered_messages: 1 }
}

test "workers' reports settle once the bench has told every other worker of them" {
  var run = Run { clocks: Clocks.new(each(Collection.all)), collects: false }
  bench = run.start()
  run.seal()
  workers = List.filled_by(100, _ => run.spawn(bench))
  events = List.filled_by(30_000, step => {
    event = run.record(workers[step % 100])
    run.receive(bench, run.send(workers[step % 100]))
    event
  })

  run.expect_settled([])
  for worker in workers[..99] { run.receive(worker, run.send(bench)) }
  run.expect_settled(List.filled_by(300, round => events[100 * round + 99]))
  expect run.clocks.tasks_yet_to_see(events[0]) == [workers[99]]

  run.receive(workers[99], run.send(bench))
  run.expect_settled(events)
  for event in events { run.release(event) }
  run.clocks.collect()
  expect run.clocks.usage().running_tasks == 101 and run.clocks.usage().columns == 100
}

test "a late task that hears nothing is before its own children, and concurrent with the rest" {
  var run = Trace.new(each(Collection.all)), own = List<Event>(), children = List<Event>()
  run.run_children(run.clocks.start(), 3000)
  task = run.clocks.start()
  for _ in 0..40 {
    own.push(run.clocks.record(task))
    children.push(run.clocks.record(run.clocks.spawn(task)))
  }

  for _ in ["before collecting", "after"] {
    for i, cause in own {
      for j, effect in children {
        expect run.clocks.compare(cause, effect) == if i <= j { :before } else { :concurrent }
      }
    }

    for event in own + children {
      expect run.held.all(earlier => run.clocks.compare(earlier, event) == :concurrent)
    }

    run.collect()
    expect run.clocks.usage().columns == 3041
  }
}
