// Asks what's settled, over and over, after a peak of events or of tasks has passed.
import ./trace { Trace, take_steps }

// With `keeps_one`, a late event stays held, and so a collection can't shorten the table of events.
fn check_after_events(keeps_one: Bool) {
  var run = Trace.new()
  (bench, watchdog) = (run.clocks.start(), run.clocks.start())
  run.clocks.seal()
  run.run_children(bench, 1_000_000)
  run.clocks.mark_quiet(watchdog)
  for event in run.clocks.settled_events() { run.clocks.release(event) }
  if run.clocks.usage().held_events != 0 { panic("some of the children's events didn't settle") }

  if keeps_one {
    child = run.clocks.spawn(bench)
    run.record(child)
    run.clocks.finish(child)
    run.collect()
  }

  take_steps("after events", 4_000_000 / 25, 5s, _ => {
    run.held.clear()
    run.run_children(bench, 25)
    settled = run.clocks.settled_events()
    if settled.size != 25 or not run.held.all(event => settled.has(event)) {
      panic("the wrong events are settled")
    }

    for event in settled { run.clocks.release(event) }
  })

  if run.clocks.usage().held_events != Int(keeps_one) { panic("the wrong events are held") }
}

fn check_after_tasks() {
  var run = Trace.new()
  bench = run.clocks.start()
  run.clocks.seal()
  for child in List.filled_by(200_000, _ => run.clocks.spawn(bench)) { run.clocks.finish(child) }
  run.clocks.mark_quiet(run.clocks.spawn(bench))
  run.collect()

  take_steps("after tasks", 1_000_000, 2s, _ => {
    run.run_children(bench, 1)
    event = run.held.pop_front() else panic("the child has recorded one")
    if not run.clocks.is_settled(event) or not run.clocks.tasks_yet_to_see(event).is_empty() {
      panic("a child's event isn't settled")
    }

    run.clocks.release(event)
  })
}

fn main() {
  for keeps_one in [true, false] { check_after_events(keeps_one) }
  check_after_tasks()
}
