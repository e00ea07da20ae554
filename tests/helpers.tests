// Helpers that the other tests in this folder share.
import clocks { Clocks, Event, Message, Task, force, words_in_rows }
import /src/pacer { Chore }
import /test/trace { Trace }

// The first bound is on the clocks themselves, and the second on the pages that hold them.
pub fn expect_no_stretch(edit run: Trace, chore: Chore = :repack) {
  (words, bytes) = (words_in_rows(run.clocks), run.clocks.usage().clock_bytes)
  force(edit run.clocks, chore)
  expect words_in_rows(run.clocks) <= words
  expect run.clocks.usage().clock_bytes <= bytes + bytes / 7 + 8192
}

// Makes calls, with a collection after each or with none.
pub data Run { clocks: Clocks = Clocks.new(), collects: Bool }

pub fn Run.after_call(edit self) {
  if @collects { @clocks.collect() }
}

pub fn Run.start(edit self) -> Task {
  task = @clocks.start()
  @after_call()
  task
}

pub fn Run.spawn(edit self, parent: Task) -> Task {
  task = @clocks.spawn(parent)
  @after_call()
  task
}

pub fn Run.seal(edit self) {
  @clocks.seal()
  @after_call()
}

pub fn Run.mark_quiet(edit self, task: Task) {
  @clocks.mark_quiet(task)
  @after_call()
}

pub fn Run.finish(edit self, task: Task) {
  @clocks.finish(task)
  @after_call()
}

pub fn Run.record(edit self, task: Task) -> Event {
  event = @clocks.record(task)
  @after_call()
  event
}

pub fn Run.release(edit self, event: Event) {
  @clocks.release(event)
  @after_call()
}

pub fn Run.send(edit self, task: Task) -> Message {
  message = @clocks.send(task)
  @after_call()
  message
}

pub fn Run.receive(edit self, task: Task, message: Message) {
  @clocks.receive(task, message)
  @after_call()
}

pub fn Run.discard(edit self, message: Message) {
  @clocks.discard(message)
  @after_call()
}

pub fn Run.observe(edit self, task: Task, event: Event) {
  @clocks.observe(task, event)
  @after_call()
}

pub fn Run.expect_settled(self, events: [Event]) {
  settled = @clocks.settled_events()
  expect settled.size == events.size and Set.of(settled) == Set.of(events)
  expect events.all(event => @clocks.is_settled(event))
}
