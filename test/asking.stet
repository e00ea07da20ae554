// Times each question about settling after each kind of peak, collected or not. It has to be about
// as quick as in clocks that have the same tasks and events now, and never had the peak.
import clocks { Clocks, Collection, Event, Task }

const peak_size = 200_000

// The tasks of a `heard` peak tell the bench of their events. In a `half_heard` one just every
// other does, which leaves the bench, and so its later children, with a long row.
type Peak = idle_tasks | events | heard | half_heard | messages
type Question = is_settled | tasks_yet_to_see | settled_events

data Present { clocks: Clocks, events: List<Event> }

// Returns clocks with some workers and some events, whose handles were taken at the top of a peak.
fn build(collection: Collection, peak: Peak, size: Int, worker_count: Int, held: Int) -> Present {
  var clocks = Clocks.new(collection)
  bench = clocks.start()
  clocks.seal()

  tasks =
    List.filled_by(if peak is :events | :messages { 0 } else { size }, _ => clocks.spawn(bench))
  messages = List.filled_by(if peak is :messages { size } else { 0 }, _ => clocks.send(bench))
  forgotten: List<Event> = match peak {
    :events => List.filled_by(size, _ => clocks.record(bench))
    :heard | :half_heard => tasks.map(task => clocks.record(task))
    :idle_tasks | :messages => []
  }

  for number, task in tasks {
    if peak is :heard or peak is :half_heard and number % 2 == 1 {
      clocks.receive(bench, clocks.send(task))
    }
  }

  // Every task sees all of these events, so no question can stop early.
  workers = List.filled_by(worker_count, _ => clocks.spawn(bench))
  events = List.filled_by(held, number => clocks.record(workers[number % worker_count]))
  for worker in workers { clocks.receive(bench, clocks.send(worker)) }
  for worker in workers { clocks.receive(worker, clocks.send(bench)) }

  for task in tasks { clocks.finish(task) }
  for message in messages { clocks.discard(message) }
  for event in forgotten { clocks.release(event) }
  Present { clocks, events }
}

// It's the least of several times, so that a busy machine doesn't decide the result.
fn Present.time_to_ask(self, question: Question) -> Duration {
  var least = 1h
  for _ in 0..10 {
    started = Clock.monotonic()
    for number in 0..100 {
      event = @events[number % @events.size]
      is_right = match question {
        :is_settled => @clocks.is_settled(event)
        :tasks_yet_to_see => @clocks.tasks_yet_to_see(event).is_empty()
        :settled_events => @clocks.settled_events().size == @events.size
      }

      if not is_right { panic("{question} gave the wrong answer") }
    }

    least = min(least, Clock.monotonic() - started)
  }

  least
}

fn check(collection: Collection, peak: Peak, worker_count: Int, held: Int) {
  calm = build(collection, peak, 0, worker_count, held)
  var after = build(collection, peak, peak_size, worker_count, held)
  for state in ["not collected", "collected"] {
    for question in Question.all {
      (usual, time) = (calm.time_to_ask(question), after.time_to_ask(question))
      if time > usual * 10 + 20us {
        Log.line("after {peak} ({collection}, {state}), {question} took {time} and not {usual}")
        panic("a peak that has passed slowed a question")
      }
    }

    after.clocks.collect()
  }
}

fn main() {
  for collection in Collection.all {
    for peak in Peak.all {
      for (worker_count, held) in [(1, 1), (2, 200), (200, 2), (30, 30)] {
        check(collection, peak, worker_count, held)
      }
    }
  }
}
