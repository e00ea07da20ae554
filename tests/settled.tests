// Which tasks have seen an event, and when it can no longer race.
import clocks { Clocks, Event, Message, Task }

// Makes calls, with a collection after each or with none.
type Run { clocks: Clocks = Clocks.new(), collects: Bool }

fn Run.after_call(edit self) {
  if @collects { @clocks.collect() }
}

fn Run.start(edit self) -> Task {
  task = @clocks.start()
  @after_call()
  task
}

fn Run.spawn(edit self, parent: Task) -> Task {
  task = @clocks.spawn(parent)
  @after_call()
  task
}

fn Run.seal(edit self) {
  @clocks.seal()
  @after_call()
}

fn Run.finish(edit self, task: Task) {
  @clocks.finish(task)
  @after_call()
}

fn Run.record(edit self, task: Task) -> Event {
  event = @clocks.record(task)
  @after_call()
  event
}

fn Run.send(edit self, task: Task) -> Message {
  message = @clocks.send(task)
  @after_call()
  message
}

fn Run.receive(edit self, task: Task, message: Message) {
  @clocks.receive(task, message)
  @after_call()
}

fn Run.observe(edit self, task: Task, event: Event) {
  @clocks.observe(task, event)
  @after_call()
}

test "a task has seen its own events, and those that it's told of, inherits or observes" {
  var run = Run { collects: each(false, true) }
  (a, b) = (run.start(), run.start())
  e = run.record(a)
  m = run.send(a)
  expect run.clocks.has_seen(a, e) and not run.clocks.has_seen(b, e)
  run.receive(b, m)
  expect run.clocks.has_seen(b, e)

  f = run.record(a)
  c = run.spawn(b)
  expect run.clocks.has_seen(c, e) and not run.clocks.has_seen(c, f)
  run.observe(c, f)
  expect run.clocks.has_seen(c, f) and not run.clocks.has_seen(b, f)
  expect run.clocks.usage().held_events == 2 and run.clocks.usage().columns == 1
}

test "a finish can settle an event, and an undelivered message doesn't hold it back" {
  var run = Run { collects: each(false, true) }
  a = run.start()
  (b, c) = (run.spawn(a), run.spawn(a))
  run.seal()
  (m, e, n) = (run.send(a), run.record(a), run.send(a))
  expect run.clocks.tasks_yet_to_see(e).size == 2
  expect Set.of(run.clocks.tasks_yet_to_see(e)) == Set.of([b, c])

  run.receive(b, n)
  expect run.clocks.tasks_yet_to_see(e) == [c] and not run.clocks.is_settled(e)
  run.finish(c)
  expect run.clocks.is_settled(e)
  run.receive(b, m)
  expect run.clocks.is_settled(e)
}
