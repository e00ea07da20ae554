// Times the list of settled events against a collection, with 2,000 tasks running and up to 100,000
// events held. It also checks the list against asking about some of the events one by one.
import clocks { Clocks, Event, Task }
import random

const running_count = 2000

// How the running tasks' clocks relate. They share one long row, or each has a long row of its own,
// or they pass messages at random. With `one_column` a collection has the least to do, and with
// `dead_columns` their shared row is mostly columns that it will retire.
type Shape = shared_row | own_rows | gossip | one_column | dead_columns

fn wait_for_children(edit clocks: Clocks, bench: Task, count: Int) -> List<Event> {
  List.filled_by(count, _ => {
    child = clocks.spawn(bench)
    event = clocks.record(child)
    clocks.receive(bench, clocks.send(child))
    clocks.finish(child)
    event
  })
}

// Returns sealed clocks, and the events that they hold.
fn build(shape: Shape, held_count: Int) -> (Clocks, List<Event>) {
  var clocks = Clocks.new(:manual), rng = random.new(1), bench = clocks.start()
  (stranger, peer) = (clocks.start(), clocks.start())
  clocks.seal()

  // No row can leave out the words after an event that it hasn't heard of.
  var events: List<Event> = [clocks.record(stranger)]
  if shape is :gossip { clocks.observe(bench, events[0]) }
  clocks.finish(stranger)
  if shape is :dead_columns {
    for event in wait_for_children(edit clocks, bench, held_count) { clocks.release(event) }
  }

  events += match shape {
    :shared_row | :own_rows => wait_for_children(edit clocks, bench, held_count)
    :one_column | :dead_columns => List.filled_by(held_count, _ => clocks.record(bench))
    :gossip => wait_for_children(edit clocks, bench, held_count * 4 / 5)
  }

  tasks = List.filled_by(running_count, _ => clocks.spawn(bench))
  if shape is :own_rows {
    clocks.collect()
    for task in tasks {
      events.push(clocks.record(peer))
      clocks.receive(peer, clocks.send(task))
      clocks.receive(task, clocks.send(peer))
    }
  }

  for task in [bench, peer] { clocks.finish(task) }
  while events.size < held_count {
    task = tasks[rng.below(running_count)]
    clocks.receive(task, clocks.send(tasks[rng.below(running_count)]))
    events.push(clocks.record(task))
  }

  (clocks, events)
}

// Each time is the least of several, so that a busy machine doesn't decide the result.
fn check(label: Str, clocks: Clocks, events: [Event], rounds: Int) {
  var listing = 1h, collecting = 1h, settled = List<Event>()
  for _ in 0..rounds {
    var collected = copy clocks
    started = Clock.monotonic()
    settled = collected.settled_events()
    listed = Clock.monotonic()
    collected.collect()
    collecting = min(collecting, Clock.monotonic() - listed)
    listing = min(listing, listed - started)
  }

  Console.print("{label}: listed {settled.size} in {listing}, and collected in {collecting}")
  if listing > collecting * 3 { panic("listing took longer than three collections") }

  distinct = Set.of(settled)
  if settled.is_empty() or distinct.size != settled.size { panic("the list is empty or repeats") }
  for at in 0..events.size by 37 {
    if distinct.has(events[at]) != clocks.is_settled(events[at]) {
      panic("event {at} is misplaced")
    }
  }
}

fn main() {
  for (held_count, rounds) in [(100, 200), (100_000, 5)] {
    for shape in Shape.all {
      var (clocks, events) = build(shape, held_count)
      check(shape.name, clocks, events, rounds)
      clocks.collect()
      check("{shape.name}, collected", clocks, events, rounds)
    }
  }
}
