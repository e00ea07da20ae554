// Times the package on traces of short tasks that pass messages at random.
import clocks { Clocks, Event, Order, Task }
import random

// In each step a task hears from another and records an event. After steps_per_task steps on
// average, it hands over to a child. Only the newest `held` events are kept.
data Load { name: Str, tasks: Int, running: Int, steps_per_task: Int, held: Int }

const comparisons = 2_000_000

fn run(load: Load) {
  var clocks = Clocks.new(), rng = random.new(1), running = List<Task>(), held = Deque<Event>()
  for _ in 0..load.running { running.push(clocks.start()) }

  steps = load.tasks * load.steps_per_task
  var peak_bytes = 0
  started = Clock.monotonic()
  for step in 1..=steps {
    at = rng.below(running.size)
    task = running[at]
    clocks.receive(task, clocks.send(running[rng.below(running.size)]))
    held.push_back(clocks.record(task))
    if held.size > load.held and held.pop_front() is some(oldest) { clocks.release(oldest) }
    if step % load.steps_per_task == 0 {
      running[at] = clocks.spawn(task)
      clocks.finish(task)
    }

    peak_bytes = max(peak_bytes, clocks.usage().clock_bytes)
  }

  traced = Clock.monotonic()
  clocks.collect()
  collected = Clock.monotonic()
  var ordered = 0
  for _ in 0..comparisons {
    order = clocks.compare(held[rng.below(held.size)], held[rng.below(held.size)])
    ordered += Int(order is Order.before)
  }

  compared = Clock.monotonic()
  usage = clocks.usage()
  Console.print("{load.name}: {load.tasks} tasks, {load.running} at once, {held.size} events held")
  Console.print(
    "  {nanoseconds_each(traced - started, steps)} ns a step, {traced - started} in all"
  )
  Console.print(
    "  {nanoseconds_each(compared - collected, comparisons)} ns a comparison, {ordered} before"
  )
  Console.print("  {collected - traced} for a last collection, which left {usage.columns} columns")
  Console.print("  {usage.clock_bytes / 1000} kB of clocks, and {peak_bytes / 1000} kB at the peak")
}

fn nanoseconds_each(time: Duration, count: Int) -> Int { time.micros() * 1000 / count }

fn main() {
  run(Load { name: "small window", tasks: 1_000_000, running: 16, steps_per_task: 4, held: 256 })
  run(Load { name: "large window", tasks: 1_000_000, running: 64, steps_per_task: 4, held: 10_000 })
  run(Load { name: "crowded", tasks: 100_000, running: 2000, steps_per_task: 4, held: 10_000 })
  run(Load { name: "all held", tasks: 20_000, running: 64, steps_per_task: 1, held: 20_000 })
  run(Load { name: "long tasks", tasks: 40, running: 8, steps_per_task: 100_000, held: 1_000_000 })
}
