// A long run in which the bench only listens. It would keep every event from settling, but it's
// marked quiet, so few events are held and the clocks stay small.
import clocks { Clocks, Event }
import random

const running_count = 64
const write_count = 1_000_000
const address_count = 65_536

// A bench launches workers that pass messages at random, and holds the last write to each address
// until it settles. Returns the number of races, and the most writes and bytes that were held.
fn run_workers(marks_bench: Bool) -> (Int, Int, Int) {
  var clocks = Clocks.new(), rng = random.new(1), last_writes = Map<Int, Event>()
  bench = clocks.start()
  clocks.seal()
  workers = List.filled_by(running_count, _ => clocks.spawn(bench))
  if marks_bench { clocks.mark_quiet(bench) }

  var races = 0, peak_held = 0, peak_bytes = 0
  for number in 1..=write_count {
    worker = workers[rng.below(running_count)]
    clocks.receive(worker, clocks.send(workers[rng.below(running_count)]))
    (address, write) = (rng.below(address_count), clocks.record(worker))
    if last_writes.get(address) is some(last) {
      races += Int(clocks.compare(last, write) is :concurrent)
      clocks.release(last)
    }

    last_writes[address] = write
    peak_held = max(peak_held, clocks.usage().held_events)
    peak_bytes = max(peak_bytes, clocks.usage().clock_bytes)
    if number % 4000 != 0 { continue }
    settled = Set.of(clocks.settled_events())
    last_writes.retain((_, event) => not settled.has(event))
    for event in settled { clocks.release(event) }
  }

  Console.print("workers: {races} races, {peak_held} writes and {peak_bytes} bytes at the peak")
  (races, peak_held, peak_bytes)
}

fn main() {
  (all_races, all_held, _) = run_workers(marks_bench: false)
  (races, held, bytes) = run_workers(marks_bench: true)
  if all_held != address_count { panic("writes settled though the bench wasn't quiet") }
  if races == 0 or races != all_races { panic("marking the bench hid a race, or there were none") }
  if held >= 5000 or bytes >= 2_000_000 { panic("the quiet bench held writes back") }
}
