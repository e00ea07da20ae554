// Runs 100 workers that never hear back. They report to a bench, or each to the next.
import clocks { Collection, Event, Order, Task }
import ./trace { Trace, take_steps }

const worker_count = 100
const child_count = 100_000

// Returns the bench and the workers.
fn start_workers(edit run: Trace, children: Int) -> (Task, List<Task>) {
  bench = run.clocks.start()
  run.run_children(bench, children)
  (bench, List.filled_by(worker_count, _ => run.clocks.spawn(bench)))
}

fn report(edit run: Trace, bench: Task, workers: [Task], steps: Int) {
  take_steps("reports", steps, 5s, step => {
    run.record(workers[step % worker_count])
    run.tell(workers[step % worker_count], bench)
  })

  Console.print("  {run.peak_bytes} bytes of clocks at the peak")
}

// The events are given by their positions among those that are held.
fn expect_order(run: Trace, first: Int, second: Int, order: Order) {
  if run.clocks.compare(run.held[first], run.held[second]) != order { panic("an order is wrong") }
}

fn check_reports() {
  var run = Trace.new(most_bytes: 130_000_000)
  (bench, workers) = start_workers(edit run, child_count)
  run.clocks.seal()
  report(edit run, bench, workers, 300_000)

  expect_order(run, child_count, child_count - 1, :after)
  expect_order(run, child_count, child_count + worker_count, :before)
  for at in child_count..run.held.size {
    if at % worker_count != 0 { expect_order(run, child_count, at, :concurrent) }
  }

  settled = run.clocks.settled_events()
  children = Set<Event>.of(List.filled_by(child_count, at => run.held[at]))
  if settled.size != child_count or Set.of(settled) != children {
    panic("the settled events aren't just the children's")
  }
}

fn check_pipeline(collection: Collection) {
  var run = Trace.new(collection, most_bytes: 260_000_000)
  (_, workers) = start_workers(edit run, child_count)
  run.clocks.seal()
  take_steps("pipeline", 300_000, 5s, step => {
    at = step % worker_count
    run.record(workers[at])
    if workers.get(at + 1) is some(next) { run.tell(workers[at], next) }
  })

  Console.print("  {run.peak_bytes} bytes of clocks at the peak")
  last_workers_first = child_count + worker_count - 1
  expect_order(run, child_count, last_workers_first, :before)
  expect_order(run, last_workers_first, child_count + worker_count, :concurrent)
}

fn check_long_reports(take run: Trace, steps: Int) {
  (bench, workers) = start_workers(edit run, 0)
  report(edit run, bench, workers, steps)
}

fn main() {
  check_reports()
  for collection in Collection.all { check_pipeline(collection) }
  check_long_reports(Trace.new(most_held: 100_000), 10_000_000)
  check_long_reports(Trace.new(:manual, most_bytes: 40_000_000, most_held: 1000), 2_000_000)
  check_long_reports(Trace.new(:manual, most_bytes: 50_000_000), 100_000)
}
