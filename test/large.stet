// Runs thousands of tasks through the package and through plain vector clocks, which have a counter
// for every task ever started, and checks that their answers agree.
import clocks { Clocks, Event, Order, Task }
import random

const task_count = 20_000
const running_count = 100
const held_count = 2000

data Running { handle: Task, number: Int, clock: List<u16> }
data Held { handle: Event, clock: List<u16> }

fn plain_order(a: [u16], b: [u16]) -> Order {
  var a_is_ahead = false, b_is_ahead = false
  for i in 0..task_count {
    a_is_ahead |= a[i] > b[i]
    b_is_ahead |= b[i] > a[i]
  }

  if a_is_ahead {
    if b_is_ahead { :concurrent } else { :after }
  } else if b_is_ahead {
    :before
  } else {
    :same
  }
}

fn main() {
  var clocks = Clocks.new(), rng = random.new(1), running = List<Running>(), held = List<Held>()
  for number in 0..running_count {
    running.push(Running { handle: clocks.start(), number, clock: List.filled(task_count, u16(0)) })
  }

  var started = running_count, peak_bytes = 0, answers = Map<Order, Int>()
  while started < task_count {
    sender = copy running[rng.below(running_count)]
    message = clocks.send(sender.handle)

    // A task either hands over to a child, or hears from another and records an event.
    edit task = running[rng.below(running_count)]
    if rng.below(4) == 0 {
      child = clocks.spawn(task.handle)
      clocks.finish(task.handle)
      clocks.discard(message)
      task.handle = child
      task.number = started
      started += 1
      continue
    }

    clocks.receive(task.handle, message)
    for i in 0..task_count { task.clock[i] = max(task.clock[i], sender.clock[i]) }
    task.clock[task.number] += 1
    held.push(Held { handle: clocks.record(task.handle), clock: task.clock })
    if held.size > held_count {
      clocks.release(held.swap_remove(rng.below(held.size)).handle)
    }

    a = held[rng.below(held.size)]
    b = held[rng.below(held.size)]
    order = clocks.compare(a.handle, b.handle)
    if order != plain_order(a.clock, b.clock) { panic("the answers differ after {started} tasks") }
    answers.increment(order)
    peak_bytes = max(peak_bytes, clocks.usage().clock_bytes)
  }

  plain_bytes = held_count * task_count * 2
  Console.print("{answers}, in {peak_bytes} bytes at the peak, against {plain_bytes}")
  if answers.size < 4 { panic("some answer never came up") }
  if peak_bytes > plain_bytes / 50 { panic("the clocks didn't stay small") }
}
