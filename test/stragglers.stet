// A bench runs 400,000 children beside one task that's out of touch. Holding every event could take
// hundreds of megabytes of clocks, and releasing the settled ones keeps them under one.
import clocks { Clocks, Event, Task }

const child_count = 400_000
const running_count = 64

// Either the bench forgets to wait for its first child, or a watchdog hears nothing until the end.
type Straggler = forgotten_child | quiet_watchdog

data Child { number: Int, task: Task }

fn check(straggler: Straggler) {
  var clocks = Clocks.new(), running = Deque<Child>(), held = Map<Event, Int>(), peak_bytes = 0
  bench = clocks.start()
  watchdogs: List<Task> = if straggler is :quiet_watchdog { [clocks.start()] } else { [] }
  forgotten: List<Int> = if straggler is :forgotten_child { [1] } else { [] }
  clocks.seal()
  for watchdog in watchdogs { clocks.mark_quiet(watchdog) }

  for number in 1..=child_count {
    task = clocks.spawn(bench)
    held[clocks.record(task)] = number
    running.push_back(Child { number, task })
    peak_bytes = max(peak_bytes, clocks.usage().clock_bytes)
    if running.size > running_count and running.pop_front() is some(oldest) {
      if not forgotten.has(oldest.number) { clocks.receive(bench, clocks.send(oldest.task)) }
      clocks.finish(oldest.task)
    }

    peak_bytes = max(peak_bytes, clocks.usage().clock_bytes)
    if number % 1000 != 0 { continue }
    for event in clocks.settled_events() {
      clocks.release(event)
      held.swap_remove(event)
    }

    var expected = List.filled_by(128, n => number - 127 + n)
    expected.extend(forgotten)
    if held.values().sorted() != expected.sorted() or clocks.usage().held_events != expected.size {
      panic("the wrong events are held after {number} children")
    }
  }

  for watchdog in watchdogs { clocks.receive(watchdog, clocks.send(bench)) }
  listeners = watchdogs + [bench]
  for event, number in held {
    was_awaited = number <= child_count - running_count and not forgotten.has(number)
    if listeners.any(task => clocks.has_seen(task, event) != was_awaited) {
      panic("a task is wrong about child {number}")
    }
  }

  peak_bytes = max(peak_bytes, clocks.usage().clock_bytes)
  Console.print("{straggler}: {peak_bytes} bytes of clocks at the peak")
  if peak_bytes >= 1_000_000 { panic("the clocks didn't stay small") }
}

fn main() {
  for straggler in Straggler.all { check(straggler) }
}
