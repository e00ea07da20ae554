// Holds collection to rule 5 of NOTES.md: the size depends on what is retained, and not on how many
// tasks and events there have been.
import clocks { Clocks, Collection, Event, Message, Task, bytes_kept }
import random
import /test/trace as traces { Trace }
import ./helpers { expect_no_stretch }

// How each short task starts and ends. An `unjoined` child ends without telling its parent.
type Work = handover | joined | unjoined | gossip | unrelated

// Something from the start of the run that stays for ever, and so keeps the oldest word.
type Straggler = nothing | known_event | unknown_event | idle_task | undelivered_message

// One event in `hold_every` is held, until there are `held_count` newer ones.
data Scale { running_count: Int = 8, held_count: Int = 50, hold_every: Int = 1 }

type Run {
  scale: Scale,
  clocks: Clocks,
  rng: random.Rng,
  parent: Task,
  running: List<Task>,
  held: Deque<Event> = Deque(),
  replaced: Int = 0,
}

fn Run.new(straggler: Straggler, scale: Scale = Scale {}) -> Run {
  var clocks = Clocks.new()
  (early, parent) = (clocks.start(), clocks.start())
  event = clocks.record(early)
  if straggler is :known_event { clocks.observe(parent, event) }
  if straggler is :undelivered_message { _ = clocks.send(early) }
  if straggler is not :known_event | :unknown_event { clocks.release(event) }
  if straggler is not :idle_task { clocks.finish(early) }

  running = List.filled_by(scale.running_count, _ => clocks.spawn(parent))
  Run { scale, clocks, rng: random.new(1), parent, running }
}

// Has a task record an event and end, and starts another in its place.
fn Run.replace_task(edit self, work: Work) {
  at = @rng.below(@running.size)
  task = @running[at]
  if work is :gossip {
    @clocks.receive(task, @clocks.send(@running[@rng.below(@running.size)]))
  }

  event = @clocks.record(task)
  @replaced += 1
  if @replaced % @scale.hold_every == 0 { @held.push_back(event) } else { @clocks.release(event) }
  if @held.size > @scale.held_count and @held.pop_front() is some(oldest) {
    @clocks.release(oldest)
  }

  if work is :joined { @clocks.receive(@parent, @clocks.send(task)) }
  if work is :unjoined { @clocks.release(@clocks.record(@parent)) }
  @running[at] = match work {
    :handover | :gossip => @clocks.spawn(task)
    :joined | :unjoined => @clocks.spawn(@parent)
    :unrelated => @clocks.start()
  }

  @clocks.finish(task)
}

// Runs more tasks, and returns the most bytes and columns that were kept meanwhile.
fn Run.peaks(edit self, work: Work, task_count: Int) -> (Int, Int) {
  var bytes = 0, columns = 0
  for _ in 0..task_count / 16 {
    for _ in 0..16 { @replace_task(work) }
    bytes = max(bytes, bytes_kept(@clocks))
    columns = max(columns, @clocks.usage().columns)
  }

  (bytes, columns)
}

// The size levels off within the first 40,000 tasks. One that grew with each task would double.
test "automatic collection keeps the size level as the tasks go by" {
  work = each(Work.all)
  var run = Run.new(each(Straggler.all))
  (early_bytes, _) = run.peaks(work, 40_000)
  (late_bytes, late_columns) = run.peaks(work, 60_000)

  // Memory is taken a page at a time, and one is over a quarter of the smallest runs' size.
  expect late_bytes <= max(early_bytes * 5 / 4, early_bytes + 8192) and late_bytes < 256_000
  expect late_columns < 1000
}

// NOTES.md allows four new columns for each handle, plus 256, and they're checked once in 256
// calls.
test "the columns stay in proportion to the handles, at any scale" (
  work: Work,
  straggler: Straggler,
  seed: u32,
) {
  var rng = random.new(seed)
  scale = Scale {
    running_count: 1 << rng.below(5),
    held_count: 1 << rng.below(7),
    hold_every: 1 << rng.below(7),
  }

  trace(scale)
  var run = Run.new(straggler, scale)
  (_, columns) = run.peaks(work, 4000)

  // The parent, the straggler and the calls in progress have a few more.
  handles = scale.running_count + scale.held_count + 6
  expect columns <= handles + 4 * handles + 256 + 256
}

// The calls that may collect.
type Call = record | receive | observe

// Makes a call that leaves nothing more to be retained.
fn make_call(edit clocks: Clocks, call: Call, task: Task, event: Event) {
  match call {
    :record => clocks.release(clocks.record(task))
    :receive => clocks.receive(task, clocks.send(task))
    :observe => clocks.observe(task, event)
  }
}

test "any one kind of call is enough to retire the columns of a released history" {
  call = each(Call.all)
  var clocks = Clocks.new()
  task = clocks.start()
  event = clocks.record(task)
  forget_history(edit clocks, 100)
  expect clocks.usage().columns == 101

  for _ in 0..100_000 { make_call(edit clocks, call, task, event) }
  expect clocks.usage().columns == 1
}

// Starts tasks that each have an event, a message and a clock of their own, and then ends them all.
fn forget_history(edit clocks: Clocks, task_count: Int) {
  var tasks = List<Task>(), events = List<Event>(), messages = List<Message>()
  for number in 0..task_count {
    tasks.push(clocks.start())
    if number >= 2 { clocks.observe(tasks[number], events[number - 2]) }
    events.push(clocks.record(tasks[number]))
    messages.push(clocks.send(tasks[number]))
  }

  for task in tasks { clocks.finish(task) }
  for event in events { clocks.release(event) }
  for message in messages { clocks.discard(message) }
}

test "collect gives back the pages and the slots of a released history" {
  collection = each(Collection.all)
  var kept = List<Int>()
  for task_count in [1000, 3000] {
    var clocks = Clocks.new(collection)
    task = clocks.start()
    clocks.observe(task, clocks.record(clocks.start()))
    forget_history(edit clocks, task_count)
    expect bytes_kept(clocks) > 100_000
    clocks.collect()
    kept.push(bytes_kept(clocks))
  }

  expect kept[0] == kept[1] and kept[0] < 20_000
}

test "automatic collection gives them back too" {
  var clocks = Clocks.new()
  task = clocks.start()
  event = clocks.record(task)
  forget_history(edit clocks, 1000)
  expect bytes_kept(clocks) > 100_000

  for _ in 0..1_000_000 { make_call(edit clocks, :observe, task, event) }
  expect bytes_kept(clocks) < 20_000
}

// With 40,000 events held, 320 bytes for each would be 12.8 MB.
test "dead clocks are allowed 8 MB at most, however many events are held" {
  var clocks = Clocks.new()
  for _ in 0..400 { _ = clocks.record(clocks.start()) }
  (left, right) = (clocks.start(), clocks.start())
  for _ in 0..40_000 { _ = clocks.record(left) }

  // Each of these events keeps a page that's otherwise full of dead clocks.
  var peak = 0
  for _ in 0..1500 {
    for _ in 0..20 {
      clocks.receive(left, clocks.send(right))
      clocks.receive(right, clocks.send(left))
    }

    _ = clocks.record(right)
    peak = max(peak, clocks.usage().clock_bytes)
  }

  expect 4_000_000 < peak < 8 << 20
}

// Two tasks hear from each other and hand over at every step, and one event in 16 is held for a
// while. Each of those keeps a page of dead clocks, so there's always something to compact.
test "columns are retired even while there are always dead clocks to clear" {
  var clocks = Clocks.new(), rng = random.new(1), held = Deque<Event>()
  unheard = clocks.start()
  clocks.release(clocks.record(unheard))
  clocks.finish(unheard)

  var running = [clocks.start(), clocks.start()]
  for step in 0..30_000 {
    at = rng.below(2)
    task = running[at]
    clocks.receive(task, clocks.send(running[rng.below(2)]))
    event = clocks.record(task)
    if step % 16 == 0 { held.push_back(event) } else { clocks.release(event) }
    if held.size > 16 and held.pop_front() is some(oldest) { clocks.release(oldest) }
    running[at] = clocks.spawn(task)
    clocks.finish(task)
  }

  expect clocks.usage().columns < 1000 and bytes_kept(clocks) < 256_000
}

test "clocks stay short when the first task and the last have columns of one width" {
  var run = Trace.new()
  bench = run.clocks.start()
  run.run_children(bench, 1, events_each: 2)
  run.run_children(bench, 20_000)
  run.run_children(bench, 1, events_each: 2)
  expect_no_stretch(edit run)
}

test "clocks stay short when a long task has an event at each end of the history" {
  var run = Trace.new()
  bench = run.clocks.start()
  run.record(bench)
  run.run_children(bench, 20_000)
  run.record(bench)
  expect_no_stretch(edit run)
}

// Runs a history in which every task soon hears of every event, and returns the size of its clocks.
// A few long tasks take turns to wait for a child, and they and the children record at drawn rates.
fn size_of_known_history(seed: u32, collect_every: Int?) -> Int {
  var run = Trace.new(:manual), rng = random.new(seed)
  benches = List.filled_by(rng.between(1, 3), _ => run.clocks.start())
  (bench_odds, busy_child_odds) = (1 << rng.below(13), 1 << rng.below(13))
  for turn in 1..=6000 {
    bench = benches[turn % benches.size]
    run.tell(benches[(turn - 1) % benches.size], bench)
    if rng.below(bench_odds) == 0 { run.record(bench) }
    events_each = if rng.below(busy_child_odds) == 0 { [2, 4, 20][rng.below(3)] } else { 1 }
    run.run_children(bench, 1, events_each)
    if collect_every is some(period) and turn % period == 0 { run.collect() }
  }

  run.clocks.usage().clock_bytes
}

// Collecting often matters too, since a little stretching each time would add up.
test "collecting never makes the clocks much larger than they'd be without it" (seed: u32) {
  period = [300, 2000, 6000][seed % 3]
  expect size_of_known_history(seed, period) < 2 * size_of_known_history(seed, none)
}
