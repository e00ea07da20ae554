// A bench forgets to wait for the first of 400,000 children. Holding every event would take
// hundreds of megabytes of clocks, and releasing the settled ones keeps them under one.
import clocks { Clocks, Event, Task }

const child_count = 400_000
const running_count = 64

data Child { number: Int, task: Task }

fn main() {
  var clocks = Clocks.new(), running = Deque<Child>(), held = Map<Event, Int>(), peak_bytes = 0
  bench = clocks.start()
  clocks.seal()

  for number in 1..=child_count {
    task = clocks.spawn(bench)
    held[clocks.record(task)] = number
    running.push_back(Child { number, task })
    if running.size > running_count and running.pop_front() is some(oldest) {
      if oldest.number != 1 { clocks.receive(bench, clocks.send(oldest.task)) }
      clocks.finish(oldest.task)
    }

    peak_bytes = max(peak_bytes, clocks.usage().clock_bytes)
    if number % 1000 != 0 { continue }
    for event in clocks.settled_events() {
      clocks.release(event)
      held.swap_remove(event)
    }

    expected = [1] + List.filled_by(128, n => number - 127 + n)
    if held.values().sorted() != expected or clocks.usage().held_events != 129 {
      panic("the wrong events are held after {number} children")
    }
  }

  Console.print("{peak_bytes} bytes of clocks at the peak")
  if peak_bytes >= 1_000_000 { panic("the clocks didn't stay small") }
}
