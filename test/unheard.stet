// Runs thousands of parentless tasks in turn, each of which outgrows its first lane without hearing
// of another task.
import ./trace { Trace }

fn check(task_count: Int, events_each: Int, most_bytes: Int) {
  var run = Trace.new(:automatic, most_bytes)
  bench = run.clocks.start()
  for _ in 0..task_count {
    task = run.clocks.start()
    for _ in 0..events_each { run.record(task) }
    run.tell(task, bench)
    run.clocks.finish(task)
  }

  run.collect()
  Console.print("{events_each} events each: {run.peak_bytes} bytes of clocks at the peak")
  if run.clocks.usage().columns != task_count { panic("there isn't a column for each task") }
  for at in 0..run.held.size by events_each {
    (first, last) = (run.held[at], run.held[at + events_each - 1])
    if run.clocks.compare(first, last) != :before { panic("a task's events are out of order") }
    next_last = run.held.get(at + 2 * events_each - 1) else continue
    if run.clocks.compare(first, next_last) != :concurrent {
      panic("two tasks' events are in order")
    }
  }
}

fn main() {
  check(50_000, 16, 40_000_000)
  check(5000, 300, 10_000_000)
}
