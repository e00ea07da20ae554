// Which tasks have seen an event, and when it can no longer race.
import clocks { Clocks, Event, Message, Task }

// Makes calls, with a collection after each or with none.
type Run { clocks: Clocks = Clocks.new(), collects: Bool }

fn Run.after_call(edit self) {
  if @collects { @clocks.collect() }
}

fn Run.start(edit self) -> Task {
  task = @clocks.start()
  @after_call()
  task
}

fn Run.spawn(edit self, parent: Task) -> Task {
  task = @clocks.spawn(parent)
  @after_call()
  task
}

fn Run.record(edit self, task: Task) -> Event {
  event = @clocks.record(task)
  @after_call()
  event
}

fn Run.send(edit self, task: Task) -> Message {
  message = @clocks.send(task)
  @after_call()
  message
}

fn Run.receive(edit self, task: Task, message: Message) {
  @clocks.receive(task, message)
  @after_call()
}

fn Run.observe(edit self, task: Task, event: Event) {
  @clocks.observe(task, event)
  @after_call()
}

test "a task has seen its own events, and those that it's told of, inherits or observes" {
  var run = Run { collects: each(false, true) }
  (a, b) = (run.start(), run.start())
  e = run.record(a)
  m = run.send(a)
  expect run.clocks.has_seen(a, e) and not run.clocks.has_seen(b, e)
  run.receive(b, m)
  expect run.clocks.has_seen(b, e)

  f = run.record(a)
  c = run.spawn(b)
  expect run.clocks.has_seen(c, e) and not run.clocks.has_seen(c, f)
  run.observe(c, f)
  expect run.clocks.has_seen(c, f) and not run.clocks.has_seen(b, f)
  expect run.clocks.usage().held_events == 2 and run.clocks.usage().columns == 1
}
