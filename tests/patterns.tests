// Holds the size of the clocks to NOTES.md, for long tasks that talk in regular patterns at drawn
// scales.
import clocks { Collection, Task, words_in_rows }
import random
import /src/pacer { Chore }
import /test/trace { Trace }
import ./helpers { expect_no_stretch }

// Whom a worker talks to after it has recorded. In a `tree` and a `pipeline` that's one other
// worker, who never answers. At a `barrier` the bench answers them all, once in a few rounds.
type Pattern = silent | reports | pipeline | tree | ring | server | barrier | gossip

type Team { pattern: Pattern, bench: Task, workers: List<Task>, rng: random.Rng, steps: Int = 0 }

fn Team.new(edit run: Trace, pattern: Pattern, bench: Task, size: Int, seed: u32) -> Team {
  workers = List.filled_by(size, _ => run.clocks.spawn(bench))
  Team { pattern, bench, workers, rng: random.new(seed) }
}

// The next worker in turn records an event, and talks.
fn Team.step(edit self, edit run: Trace) {
  (at, size) = (@steps % @workers.size, @workers.size)
  worker = @workers[at]
  @steps += 1
  run.record(worker)
  match @pattern {
    :silent => {}
    :reports => run.tell(worker, @bench)
    :pipeline => if at + 1 < size { run.tell(worker, @workers[at + 1]) }
    :tree => run.tell(worker, if at == 0 { @bench } else { @workers[(at - 1) / 4] })
    :ring => run.tell(worker, @workers[(at + 1) % size])
    :server => {
      run.tell(worker, @bench)
      run.record(@bench)
      run.tell(@bench, worker)
    }
    :barrier => {
      run.tell(worker, @bench)
      if @steps % (3 * size) == 0 {
        for waiting in @workers { run.tell(@bench, waiting) }
      }
    }
    :gossip => run.tell(worker, @workers[@rng.below(size)])
  }
}

test "no collection stretches the clocks, whatever the tasks have done" (
  seed: u32,
  collection: Collection,
) {
  var rng = random.new(seed), run = Trace.new(collection)
  bench = run.clocks.start()
  for _ in 0..3 {
    run.run_children(bench, rng.below(2) * rng.below(500))
    size = rng.between(2, 4 << rng.below(7))
    var team = Team.new(edit run, Pattern.all[rng.below(Pattern.all.size)], bench, size, seed)
    for _ in 0..rng.between(1, 3) {
      for _ in 0..rng.below(3000) { team.step(edit run) }

      // Uneven gaps give a column's lanes different widths.
      for _ in 0..rng.below(2) * rng.below(run.held.size + 1) {
        run.release(rng.below(run.held.size))
      }

      for _ in 0..rng.below(3) { expect_no_stretch(edit run) }
      expect_no_stretch(edit run, Chore.all[rng.below(Chore.all.size)])
    }

    for worker in team.workers { run.clocks.finish(worker) }
  }
}

// A column's lanes keep their order, so each of these would start a new word if it were narrowed.
test "lanes that would narrow to alternate widths don't stretch the clocks" {
  var run = Trace.new(:manual)
  (bench, unheard) = (run.clocks.start(), run.clocks.start())

  // The bench's column can't be joined across these children, and the later rows are long.
  run.record(bench)
  run.run_children(bench, 20_000)
  run.record(bench)
  run.record(unheard)
  for _ in 0..300 {
    child = run.clocks.spawn(bench)
    for number in 0..45 {
      if number is 0 | 15 | 16 | 30 {
        run.record(child)
      } else {
        run.clocks.release(run.clocks.record(child))
      }
    }

    run.tell(child, bench)
    run.clocks.finish(child)
  }

  for _ in 0..2 { expect_no_stretch(edit run) }
}

// Each task may take a new row for each lane that it fills, and one for every few children.
test "a task that has heard nothing costs little, however many came before it" (
  seed: u32,
  collection: Collection,
) {
  var rng = random.new(seed), run = Trace.new(collection)
  bench = run.clocks.start()
  run.run_children(bench, 5000 << rng.below(3))
  earlier_words = words_in_rows(run.clocks)

  (at_once, events_each) = (1 << rng.below(6), rng.between(1, 8 << rng.below(7)))
  (spawns, collects) = (rng.below(2) == 0, rng.below(2) == 0)
  for batch in 1..=3 {
    tasks = List.filled_by(at_once, _ => run.clocks.start())
    for _ in 0..events_each {
      for task in tasks {
        run.record(task)
        if spawns { _ = run.clocks.spawn(task) }
      }
    }

    for task in tasks {
      run.tell(task, bench)
      run.clocks.finish(task)
    }

    if collects { run.collect() }
    words_each = 50 + if spawns { 4 * events_each } else { 0 }
    expect words_in_rows(run.clocks) <= earlier_words + 200 + batch * at_once * words_each
  }
}

// A plain vector clock has a word for each worker, and each event has its own.
test "long tasks never cost much more than plain vector clocks, however they talk" (
  seed: u32,
  pattern: Pattern,
  collection: Collection,
) {
  var rng = random.new(seed), run = Trace.new(collection)
  bench = run.clocks.start()
  run.run_children(bench, rng.below(2) * rng.below(3000))
  (earlier_words, earlier_events) = (words_in_rows(run.clocks), run.held.size)

  size = rng.between(10, 150)
  var team = Team.new(edit run, pattern, bench, size, seed)
  collect_every = [1000, 3, 20][rng.below(3)]
  for round in 1..=100 {
    for _ in 0..size { team.step(edit run) }
    if round % collect_every == 0 { run.collect() }
  }

  plain_words = (run.held.size - earlier_events) * (size + 10)
  words = words_in_rows(run.clocks) - earlier_words
  expect words <= 2 * plain_words

  // These workers learn nothing, so most of their events share a clock.
  if pattern is :silent | :reports { expect words <= plain_words / 20 }
}

// Returns the words in the rows after a bench has run its children beside some watchdogs. The bench
// hears of each event that a watchdog holds, and of none that it releases.
fn words_beside_watchdogs(seed: u32, collection: Collection, has_released: Bool) -> Int {
  var rng = random.new(seed), run = Trace.new(collection)
  bench = run.clocks.start()
  watchdogs = List.filled_by(rng.between(1, 20), _ => run.clocks.start())
  for _ in 0..4 {
    // Without this a held event could share an old lane with released ones, a limit in NOTES.md.
    may_hold = rng.below(2) == 0
    if may_hold { run.collect() }
    for watchdog in watchdogs {
      if may_hold and rng.below(3) == 0 {
        run.record(watchdog)
        run.tell(watchdog, bench)
      }

      released_count = [0, 1, 1, 20][rng.below(4)]
      for _ in 0..released_count * Int(has_released) {
        run.clocks.release(run.clocks.record(watchdog))
      }
    }

    run.run_children(bench, 2500)
  }

  run.collect()
  words_in_rows(run.clocks)
}

test "released events don't enlarge the clocks that a collection leaves" (
  seed: u32,
  collection: Collection,
) {
  expect words_beside_watchdogs(seed, collection, true)
    <= words_beside_watchdogs(seed, collection, false) * 3 / 2
}
