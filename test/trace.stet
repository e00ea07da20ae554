// Makes the calls that the longer tests have in common, and watches the size of the clocks.
import clocks { Clocks, Collection, Event, Task }

pub data TooLarge { clock_bytes: Int, held_events: Int }
pub data TooSlow { steps_taken: Int, limit: Duration }

pub type Trace {
  pub clocks: Clocks,

  // The newest `most_held` events, oldest first.
  pub held: Deque<Event> = Deque(),
  most_held: Int,

  most_bytes: Int,
  pub readonly peak_bytes: Int = 0,
}

// The trace fails as soon as its clocks reach `most_bytes`, before they can fill the memory.
pub fn Trace.new(
  collection: Collection = :automatic,
  most_bytes: Int = Int.max_value(),
  most_held: Int = Int.max_value(),
) -> Trace {
  Trace { clocks: Clocks.new(collection), most_held, most_bytes }
}

pub fn Trace.record(edit self, task: Task) {
  @held.push_back(@clocks.record(task))
  @check_size()
  if @held.size > @most_held and @held.pop_front() is some(oldest) { @clocks.release(oldest) }
}

// Releases the event at a position in `held`, whose newest event takes its place.
pub fn Trace.release(edit self, at: Int) {
  @clocks.release(@held[at])
  newest = @held.pop_back() else panic("an event was just released")
  if at < @held.size { @held[at] = newest }
}

pub fn Trace.release_all(edit self) {
  while @held.pop_front() is some(oldest) { @clocks.release(oldest) }
}

pub fn Trace.tell(edit self, sender: Task, receiver: Task) {
  @clocks.receive(receiver, @clocks.send(sender))
  @check_size()
}

// Each child in turn records, tells the bench and finishes.
pub fn Trace.run_children(edit self, bench: Task, count: Int, events_each: Int = 1) {
  for _ in 0..count {
    child = @clocks.spawn(bench)
    for _ in 0..events_each { @record(child) }
    @tell(child, bench)
    @clocks.finish(child)
  }
}

pub fn Trace.collect(edit self) {
  @clocks.collect()
  @check_size()
}

fn Trace.check_size(edit self) {
  @peak_bytes = max(@peak_bytes, @clocks.usage().clock_bytes)
  if @peak_bytes >= @most_bytes {
    fail TooLarge { clock_bytes: @peak_bytes, held_events: @held.size }
  }
}

// Takes numbered steps, and fails as soon as they've run out of time.
pub fn take_steps<E>(label: Str, count: Int, limit: Duration, step: fn(Int) fails E) {
  started = Clock.monotonic()
  for number in 0..count {
    step(number)
    if (count - 1 - number) % 1024 == 0 and Clock.monotonic() - started >= limit {
      fail TooSlow { steps_taken: number, limit }
    }
  }

  Console.print("{label}: {count} steps in {Clock.monotonic() - started}")
}
