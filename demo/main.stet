// A small trace checker. Thousands of short tasks each write to one of a device's registers, and
// it reports any write that isn't ordered after the last write to the same register.
import clocks { Clocks, Event, Usage }

const task_count = 5000
const register_count = 8

// The bench forgets to wait for this task, so its write doesn't settle.
const unawaited_task = 4321

// After this many tasks, the writes that can no longer race are released.
const tasks_between_releases = 25

data Write { task_number: Int, event: Event }

fn print_usage(label: Str, usage: Usage) {
  Console.print("{label}: {usage.columns} columns, {usage.bytes_per_clock} bytes a clock")
}

// A settled write is before every write that's still to come, so there's no need to compare them.
fn release_settled(edit clocks: Clocks, edit last_writes: Map<Int, Write>) {
  settled = Set.of(clocks.settled_events())
  last_writes.retain((_, write) => not settled.has(write.event))
  for event in settled { clocks.release(event) }
}

fn main() {
  // Collection is manual here only to show what it does. Clocks.new() collects by itself.
  var clocks = Clocks.new(:manual), last_writes = Map<Int, Write>()
  bench = clocks.start()

  // Every other task is spawned, and nothing is settled until the clocks know that.
  clocks.seal()

  for task_number in 1..=task_count {
    task = clocks.spawn(bench)
    register = task_number % register_count
    event = clocks.record(task)

    // Only a register's last write is needed, so the one before it is released.
    if last_writes.get(register) is some(last) {
      if clocks.compare(last.event, event) is :concurrent {
        Console.print("tasks {last.task_number} and {task_number} race on register {register}")
      }

      clocks.release(last.event)
    }

    last_writes[register] = Write { task_number, event }

    // To wait for a task is to receive a message from its end.
    if task_number != unawaited_task { clocks.receive(bench, clocks.send(task)) }
    clocks.finish(task)
    if task_number % tasks_between_releases == 0 { release_settled(edit clocks, edit last_writes) }
  }

  Console.print("{clocks.usage().held_events} writes are still held")
  print_usage("before collection", clocks.usage())
  clocks.collect()
  print_usage("after collection", clocks.usage())
}
