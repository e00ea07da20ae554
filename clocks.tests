test "a task's own events are in order, and separate tasks' are concurrent" {
  var clocks = Clocks.new()
  task = clocks.start()
  first = clocks.record(task)
  second = clocks.record(task)
  other = clocks.record(clocks.start())
  expect clocks.compare(first, second) == :before and clocks.compare(second, first) == :after
  expect clocks.compare(first, other) == :concurrent and clocks.compare(first, first) == :same
}

test "a message orders what came before its sending and what comes after its delivery" {
  var clocks = Clocks.new()
  sender = clocks.start()
  receiver = clocks.start()
  before_send = clocks.record(sender)
  message = clocks.send(sender)
  after_send = clocks.record(sender)
  before_delivery = clocks.record(receiver)
  clocks.receive(receiver, message)
  after_delivery = clocks.record(receiver)

  expect clocks.compare(before_send, after_delivery) == :before
  expect clocks.compare(before_send, before_delivery) == :concurrent
  expect clocks.compare(after_send, after_delivery) == :concurrent
}

test "a child comes after its parent's past, but not its future or its siblings" {
  var clocks = Clocks.new()
  parent = clocks.start()
  past = clocks.record(parent)
  child = clocks.record(clocks.spawn(parent))
  sibling = clocks.record(clocks.spawn(parent))
  future = clocks.record(parent)
  expect clocks.compare(past, child) == :before and clocks.compare(past, sibling) == :before
  expect clocks.compare(child, sibling) == :concurrent
  expect clocks.compare(child, future) == :concurrent
}

test "several tasks can observe one event" {
  var clocks = Clocks.new()
  signal = clocks.record(clocks.start())
  for _ in 0..3 {
    task = clocks.start()
    clocks.observe(task, signal)
    expect clocks.compare(signal, clocks.record(task)) == :before
  }
}

test "stale handles are refused, and change nothing" {
  var clocks = Clocks.new()
  finished = clocks.start()
  released = clocks.record(finished)
  spent = clocks.send(finished)
  clocks.finish(finished)
  clocks.release(released)
  clocks.discard(spent)

  // These take over the stale handles' slots.
  task = clocks.start()
  event = clocks.record(task)
  message = clocks.send(task)
  untouched = copy clocks

  expect clocks.spawn(finished) fails :finished_task
  expect clocks.finish(finished) fails :finished_task
  expect clocks.record(finished) fails :finished_task
  expect clocks.send(finished) fails :finished_task
  expect clocks.receive(finished, message) fails :finished_task
  expect clocks.observe(finished, event) fails :finished_task
  expect clocks.receive(task, spent) fails :spent_message
  expect clocks.discard(spent) fails :spent_message
  expect clocks.release(released) fails :released_event
  expect clocks.observe(task, released) fails :released_event
  expect clocks.compare(event, released) fails :released_event
  expect clocks.compare(released, event) fails :released_event
  expect clocks.compare(released, released) fails :released_event
  expect clocks == untouched
}
