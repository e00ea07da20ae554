// Times the list of settled events against a collection, with 2,000 tasks running and up to 100,000
// events held. It also checks the list against asking about some of the events one by one.
import clocks { Event }
import random
import ./trace { Trace }

const running_count = 2000

// How the running tasks' clocks relate. They share one long row, or each has a long row of its own,
// or they pass messages at random. With `one_column` a collection has the least to do, and with
// `dead_columns` their shared row is mostly columns that it will retire.
type Shape = shared_row | own_rows | gossip | one_column | dead_columns

// Returns a trace whose clocks are sealed.
fn build(shape: Shape, held_count: Int) -> Trace {
  var run = Trace.new(:manual), rng = random.new(1)
  (bench, stranger, peer) = (run.clocks.start(), run.clocks.start(), run.clocks.start())
  run.clocks.seal()

  // No row can leave out the words after an event that it hasn't heard of.
  oldest = run.clocks.record(stranger)
  if shape is :gossip { run.clocks.observe(bench, oldest) }
  run.clocks.finish(stranger)
  if shape is :dead_columns {
    run.run_children(bench, held_count)
    run.release_all()
  }

  run.held.push_back(oldest)
  match shape {
    :shared_row | :own_rows => run.run_children(bench, held_count)
    :one_column | :dead_columns => {
      for _ in 0..held_count { run.record(bench) }
    }
    :gossip => run.run_children(bench, held_count * 4 / 5)
  }

  tasks = List.filled_by(running_count, _ => run.clocks.spawn(bench))
  if shape is :own_rows {
    run.collect()
    for task in tasks {
      run.record(peer)
      run.tell(task, peer)
      run.tell(peer, task)
    }
  }

  for task in [bench, peer] { run.clocks.finish(task) }
  while run.held.size < held_count {
    task = tasks[rng.below(running_count)]
    run.tell(tasks[rng.below(running_count)], task)
    run.record(task)
  }

  run
}

// Each time is the least of several, so that a busy machine doesn't decide the result.
fn check(label: Str, run: Trace, rounds: Int) {
  var listing = 1h, collecting = 1h, settled = List<Event>()
  for _ in 0..rounds {
    var collected = copy run.clocks
    started = Clock.monotonic()
    settled = collected.settled_events()
    listed = Clock.monotonic()
    collected.collect()
    collecting = min(collecting, Clock.monotonic() - listed)
    listing = min(listing, listed - started)
  }

  Console.print("{label}: listed {settled.size} in {listing}, and collected in {collecting}")
  if listing > collecting * 3 { panic("listing took longer than three collections") }

  distinct = Set.of(settled)
  if settled.is_empty() or distinct.size != settled.size { panic("the list is empty or repeats") }
  for at in 0..run.held.size by 37 {
    if distinct.has(run.held[at]) != run.clocks.is_settled(run.held[at]) {
      panic("event {at} is misplaced")
    }
  }
}

fn main() {
  for (held_count, rounds) in [(100, 200), (100_000, 5)] {
    for shape in Shape.all {
      var run = build(shape, held_count)
      check(shape.name, run, rounds)
      run.collect()
      check("{shape.name}, collected", run, rounds)
    }
  }
}
