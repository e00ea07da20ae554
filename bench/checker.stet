// Times a trace checker's run over two traces of short tasks, with automatic collection. Name one
// of them, `joins` or `gossip`, to run just that one.
import clocks { Clocks, Event, Message, Order, Task }
import random

const task_count = 1_000_000
const running_count = 64
const events_per_task = 4

const address_count = 16_384
const messages_in_flight = 100
const held_count = 10_000

// One bench task spawns every task and waits for it. Each event is a write to a random address,
// and is compared with the last write there. Returns the number of races.
fn check_joins() -> Int {
  var clocks = Clocks.new(), rng = random.new(1), running = List<Task>()
  var last_writes = List<Event?>.filled(address_count, none)
  bench = clocks.start()
  for _ in 0..running_count { running.push(clocks.spawn(bench)) }

  var started = running_count, races = 0
  while started < task_count {
    at = rng.below(running_count)
    task = running[at]
    write = clocks.record(task)
    address = rng.below(address_count)
    if last_writes[address] is some(last) {
      races += Int(clocks.compare(last, write) is Order.concurrent)
      clocks.release(last)
    }

    last_writes[address] = write
    if rng.below(events_per_task) == 0 {
      end = clocks.send(task)
      clocks.finish(task)
      clocks.receive(bench, end)
      running[at] = clocks.spawn(bench)
      started += 1
    }
  }

  races
}

// Tasks pass messages at random, and each ends by handing over to a child. Each event is compared
// with one of the newest. Returns the number of those that were concurrent.
fn check_gossip() -> Int {
  var clocks = Clocks.new(), rng = random.new(2), running = List<Task>()
  var in_flight = List<Message>(), held = Deque<Event>()
  for _ in 0..running_count { running.push(clocks.start()) }
  for _ in 0..messages_in_flight {
    in_flight.push(clocks.send(running[rng.below(running_count)]))
  }

  var started = running_count, concurrent = 0
  while started < task_count {
    in_flight.push(clocks.send(running[rng.below(running_count)]))
    at = rng.below(running_count)
    task = running[at]
    clocks.receive(task, in_flight.swap_remove(rng.below(in_flight.size)))

    event = clocks.record(task)
    held.push_back(event)
    concurrent += Int(clocks.compare(held[rng.below(held.size)], event) is Order.concurrent)
    if held.size > held_count and held.pop_front() is some(oldest) { clocks.release(oldest) }

    if rng.below(events_per_task) == 0 {
      running[at] = clocks.spawn(task)
      clocks.finish(task)
      started += 1
    }
  }

  concurrent
}

fn main() {
  wanted = Env.args().first() else "both"
  if wanted != "gossip" {
    started = Clock.monotonic()
    Console.print("joins: {check_joins()} races")
    Log.line("joins took {Clock.monotonic() - started}")
  }

  if wanted != "joins" {
    started = Clock.monotonic()
    Console.print("gossip: {check_gossip()} concurrent")
    Log.line("gossip took {Clock.monotonic() - started}")
  }
}
