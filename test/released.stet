// A watchdog's only event is released, and nobody ever hears of it. It mustn't enlarge the clocks
// of the million events that follow.
import ./trace { Trace }

fn check(is_marked: Bool) {
  var run = Trace.new(most_bytes: 50_000_000)
  (bench, watchdog) = (run.clocks.start(), run.clocks.start())
  run.clocks.release(run.clocks.record(watchdog))
  if is_marked { run.clocks.mark_quiet(watchdog) }
  run.run_children(bench, 1_000_000)
  run.collect()
  Console.print("{run.peak_bytes} bytes of clocks at the peak")
  if run.clocks.usage().columns != 1_000_001 { panic("the watchdog has lost its column") }
  if is_marked { return }

  late = run.clocks.record(watchdog)
  if run.clocks.usage().columns != 1_000_001 { panic("the watchdog has a second column") }
  if run.held.any(event => run.clocks.compare(late, event) != :concurrent) {
    panic("the watchdog's event isn't concurrent with every child's")
  }
}

fn main() {
  for is_marked in [true, false] { check(is_marked) }
}
