// Compares the package with a model that has no clocks and never forgets. In the model, each task,
// message and event just has the set of all the events that came before it.
import bitset { BitSet }
import clocks { Clocks, Collection, Event, Message, Order, Quiet, Task, expect_sound, force }
import random
import /src/pacer { Chore }

// A task is named by its first event, so one that has recorded nothing has no name.
data RunningTask { handle: Task, past: BitSet, name: Size? = none, is_quiet: Bool = false }
data SentMessage { handle: Message, past: BitSet }
data HeldEvent { handle: Event, number: Size, past: BitSet, task_name: Size }

type World {
  clocks: Clocks,
  tasks: List<RunningTask> = [],
  messages: List<SentMessage> = [],
  events: List<HeldEvent> = [],
  events_recorded: Size = 0,
  is_sealed: Bool = false,
}

// A step's numbers pick from the tasks, messages or events that there are. If there are none to
// pick from, it does nothing. A burst records many events, so that a column outgrows its lane, and
// holds only the last. A chore is one that automatic collection might have chosen. A crowd
// of tasks comes and goes unheard, so that the next lanes are far from the last ones.
type Step =
  | start
  | spawn(u8)
  | mark_quiet(u8)
  | finish(u8)
  | record(u8)
  | burst(u8, u8)
  | release(u8)
  | send(u8)
  | receive(u8, u8)
  | discard(u8)
  | observe(u8, u8)
  | crowd
  | collect
  | chore(Chore)

const crowd_size = 300

fn pick(choice: u8, size: Size) -> Int? {
  if size > 0 { Int(choice) % size } else { none }
}

fn World.apply(edit self, step: Step) {
  match step {
    :start => @tasks.push(RunningTask { handle: @clocks.start(), past: BitSet.new() })
    :spawn(task) => {
      parent = @tasks[pick(task, @tasks.size) else return]
      if parent.is_quiet and @is_sealed {
        expect @clocks.spawn(parent.handle) fails Quiet {}
        return
      }

      @tasks.push(RunningTask { handle: @clocks.spawn(parent.handle), past: parent.past })
    }
    :mark_quiet(task) => {
      edit marked = @tasks[pick(task, @tasks.size) else return]
      @clocks.mark_quiet(marked.handle)
      marked.is_quiet = true
    }
    :finish(task) => @clocks.finish(@tasks.remove(pick(task, @tasks.size) else return).handle)
    :record(task) => @record(pick(task, @tasks.size) else return)
    :burst(task, count) => {
      at = pick(task, @tasks.size) else return
      if not @tasks[at].is_quiet {
        for _ in 0..count { @clocks.release(@clocks.record(@tasks[at].handle)) }
      }

      @record(at)
    }
    :release(event) => {
      @clocks.release(@events.remove(pick(event, @events.size) else return).handle)
    }
    :send(task) => {
      sender = @tasks[pick(task, @tasks.size) else return]
      @messages.push(SentMessage { handle: @clocks.send(sender.handle), past: sender.past })
    }
    :receive(task, message) => {
      edit receiver = @tasks[pick(task, @tasks.size) else return]
      sent = @messages.remove(pick(message, @messages.size) else return)
      @clocks.receive(receiver.handle, sent.handle)
      receiver.past.add_all(sent.past)
    }
    :discard(message) => {
      @clocks.discard(@messages.remove(pick(message, @messages.size) else return).handle)
    }
    :observe(task, event) => {
      edit observer = @tasks[pick(task, @tasks.size) else return]
      held = @events[pick(event, @events.size) else return]
      @clocks.observe(observer.handle, held.handle)
      observer.past.add_all(held.past)
      observer.past.add(held.number)
    }
    :crowd => {
      for _ in 0..crowd_size {
        task = @clocks.start()
        @clocks.release(@clocks.record(task))
        @clocks.finish(task)
      }
    }
    :collect => {
      @clocks.collect()
      @expect_only_needed_columns()
    }
    :chore(chore) => {
      force(edit @clocks, chore)
      @expect_only_needed_columns()
    }
  }
}

fn World.record(edit self, at: Int) {
  edit task = @tasks[at]
  if task.is_quiet {
    expect @clocks.record(task.handle) fails Quiet {}
    return
  }

  number = @events_recorded
  @events_recorded += 1
  task_name = task.name else number
  task.name = task_name
  @events.push(HeldEvent {
    handle: @clocks.record(task.handle),
    number,
    past: task.past,
    task_name,
  })

  task.past.add(number)
}

fn true_order(a: HeldEvent, b: HeldEvent) -> Order {
  if a.number == b.number { return :same }
  if b.past.has(a.number) { return :before }
  if a.past.has(b.number) { :after } else { :concurrent }
}

fn World.expect_true_orders(self) {
  expect_sound(@clocks)
  for a in @events {
    for b in @events {
      expect @clocks.compare(a.handle, b.handle) == true_order(a, b)
    }
  }

  @expect_true_sightings()
}

// A task's past is the one that its next event would be given. This also seals a copy of the
// clocks, so that runs which go on starting tasks can ask what's settled.
fn World.expect_true_sightings(self) {
  var sealed = copy @clocks
  sealed.seal()
  recorders = @recorders()
  for event in @events {
    for task in @tasks {
      expect @clocks.has_seen(task.handle, event.handle) == task.past.has(event.number)
    }

    unaware = recorders.filter(task => not task.past.has(event.number)).map(task => task.handle)
    expect_same_handles(@clocks.tasks_yet_to_see(event.handle), unaware)
    expect not @clocks.is_settled(event.handle)
    expect sealed.is_settled(event.handle) == unaware.is_empty()
  }

  expect @clocks.settled_events().is_empty()
  expect_same_handles(sealed.settled_events(), @seen_by_recorders().map(event => event.handle))
}

fn World.recorders(self) -> List<RunningTask> { @tasks.filter(task => not task.is_quiet) }

fn World.seen_by_recorders(self) -> List<HeldEvent> {
  @events.filter(event => @tasks.all(task => task.is_quiet or task.past.has(event.number)))
}

fn expect_same_handles<T: Key + Copy + Owned>(listed: [T], expected: [T]) {
  expect listed.size == expected.size and Set.of(listed) == Set.of(expected)
}

fn World.expect_true_order(self, a: HeldEvent, b: HeldEvent) {
  expect @clocks.compare(a.handle, b.handle) == true_order(a, b)
  expect @clocks.compare(b.handle, a.handle) == true_order(b, a)
}

fn World.expect_only_needed_columns(self) {
  var needed = Set.of(@events.map(event => event.task_name))
  needed.extend(@tasks.filter_map(task => task.name))
  expect @clocks.usage().columns == needed.size
}

// A row that lost count of its users would be left over here.
fn World.expect_to_end_empty(edit self) {
  while not @tasks.is_empty() { @apply(:finish(0)) }
  while not @messages.is_empty() { @apply(:discard(0)) }
  while not @events.is_empty() { @apply(:release(0)) }
  expect @clocks.usage().clock_bytes == 0
  @apply(:collect)
  expect @clocks.usage() == Clocks.new().usage()
}

// Turns all that the tasks and messages know into events, where a comparison can see it. A quiet
// task's knowledge goes by way of a message.
fn World.expose_knowledge(edit self) {
  for task in @tasks {
    if task.is_quiet {
      @messages.push(SentMessage { handle: @clocks.send(task.handle), past: task.past })
    }
  }

  for at in 0..@tasks.size { @record(at) }
  while @messages.pop() is some(sent) {
    receiver = @clocks.start()
    @clocks.receive(receiver, sent.handle)
    @tasks.push(RunningTask { handle: receiver, past: sent.past })
    @record(@tasks.size - 1)
  }
}

fn expect_model_answers(steps: [Step]) {
  var world = World { clocks: Clocks.new() }
  for _ in 0..2 { world.apply(:start) }
  for step in steps {
    world.apply(step)
    world.expect_true_orders()
  }

  world.expose_knowledge()
  world.expect_true_orders()
  world.expect_to_end_empty()
}

test "any steps give the model's answers" (steps: List<Step>) { expect_model_answers(steps) }

test "more tasks than a step can pick from give the model's answers" {
  expect_model_answers(List.filled(254, Step.start) + [Step.send(0)])
}

// Returns a step that keeps the world near a number of tasks, with a few events for each.
fn World.busy_step(self, edit rng: random.Rng, task_count: Int) -> Step {
  a = u8(rng.below(256))
  b = u8(rng.below(256))
  if @tasks.size > task_count { return :finish(a) }
  if @events.size > 3 * task_count { return :release(a) }
  if @messages.size > task_count { return :discard(a) }
  match rng.below(20) {
    0 => :start
    1..=2 => :spawn(a)
    3..=7 => :record(a)
    8 => :burst(a, b % 40)
    9..=13 => :send(a)
    14..=18 => :receive(a, b)
    else => :observe(a, b)
  }
}

test "a long, busy run gives the model's answers" (seed: u32, collection: Collection) {
  var rng = random.new(seed), world = World { clocks: Clocks.new(collection) }
  (task_count, marks) = (rng.between(2, 24), each(false, true))
  for _ in 0..10 {
    for _ in 0..400 {
      world.apply(world.busy_step(edit rng, task_count))
      if marks and rng.below(20) == 0 { world.apply(:mark_quiet(u8(rng.below(256)))) }
      if collection is :manual and rng.below(100) == 0 { world.apply(:collect) }
      if collection is :manual and rng.below(100) == 0 {
        world.apply(:chore(Chore.all[rng.below(Chore.all.size)]))
      }
    }

    world.expect_true_orders()
  }

  world.expose_knowledge()
  world.expect_true_orders()
  world.expect_to_end_empty()
}

// Tasks seldom talk here, so their rows stay short, and what they add to them is far away.
test "a run among crowds gives the model's answers" (seed: u32) {
  var rng = random.new(seed), world = World { clocks: Clocks.new(:manual) }
  (task_count, talk_odds) = (rng.between(2, 12), 1 << rng.below(6))
  for _ in 0..12 {
    world.apply(:crowd)
    for _ in 0..rng.below(120) {
      step = world.busy_step(edit rng, task_count)
      if step is not :receive(_, _) | :observe(_, _) or rng.below(talk_odds) == 0 {
        world.apply(step)
      }
    }

    world.expect_true_orders()
    if rng.below(2) == 0 { world.apply(:chore(Chore.all[rng.below(Chore.all.size)])) }
    world.expect_true_orders()
  }

  world.expose_knowledge()
  world.expect_true_orders()
  world.expect_to_end_empty()
}

// How tasks learn from each other. With `joins` they only report to the first task as they end.
// With `reports` they do so at every step, and with `lock` each one observes the newest event.
type Pattern = joins | reports | gossip | lock

// Unlike a busy run, a shaped one tells every event to every task in the end, except where a stray
// step gets in the way.
data Shape {
  pattern: Pattern,
  task_count: u8,
  events_per_task: Int,
  held_count: Int,
  strays_per_thousand: Int,
}

fn World.shaped_step(edit self, edit rng: random.Rng, shape: Shape) {
  while @tasks.size <= shape.task_count {
    @apply(if @tasks.is_empty() { :start } else { :spawn(0) })
  }

  task = u8(rng.between(1, shape.task_count))
  match shape.pattern {
    :joins => {}
    :reports => {
      @apply(:send(task))
      @apply(:receive(0, u8(@messages.size - 1)))
    }
    :gossip => {
      @apply(:send(u8(rng.below(256))))
      if @messages.size > shape.task_count { @apply(:receive(task, u8(rng.below(256)))) }
    }
    :lock => @apply(:observe(task, u8(max(@events.size - 1, 0))))
  }

  @record(task)
  @expect_true_order(@events[@events.size - 1], @events[rng.below(@events.size)])
  while @events.size > shape.held_count { @apply(:release(u8(rng.below(256)))) }

  if rng.below(shape.events_per_task) == 0 {
    if shape.pattern is :joins {
      @apply(:send(task))
      @apply(:receive(0, u8(@messages.size - 1)))
    } else {
      @apply(:spawn(task))
    }

    @apply(:finish(task))
  }

  if rng.below(1000) < shape.strays_per_thousand {
    @apply(@busy_step(edit rng, 2 * Int(shape.task_count)))
  }
}

test "a shaped run gives the model's answers" (
  seed: u32,
  pattern: Pattern,
  collection: Collection,
) {
  var rng = random.new(seed), world = World { clocks: Clocks.new(collection) }
  shape = Shape {
    pattern,
    task_count: u8(1 << rng.below(7)),
    events_per_task: [1, 4, 4, 30, 300][rng.below(5)],
    held_count: [4, 40, 120][rng.below(3)],
    strays_per_thousand: [0, 2, 50][rng.below(3)],
  }

  trace(shape)
  for _ in 0..4 {
    for _ in 0..1000 { world.shaped_step(edit rng, shape) }
    expect_sound(world.clocks)
    if rng.below(2) == 0 { world.apply(:collect) }
    world.expect_true_orders()
  }

  world.expose_knowledge()
  world.expect_true_orders()
  world.expect_to_end_empty()
}

// One task hands over to the next, and each keeps an event, so that repacked clocks are long enough
// to leave words out. Meanwhile a few others mostly sit idle, and the chain soon hears from them.
test "handovers among idle tasks give the model's answers, whenever each chore is done" (
  seed: u32,
) {
  var rng = random.new(seed), world = World { clocks: Clocks.new(:manual) }
  idle_count = u8(rng.between(1, 4))
  for _ in 0..=idle_count { world.apply(:start) }
  for _ in 0..500 {
    world.apply(:burst(idle_count, [u8(0), 0, 0, 3, 20][rng.below(5)]))
    world.apply(:spawn(idle_count))
    world.apply(:finish(idle_count))
    if rng.below(8) == 0 { world.apply(:release(u8(rng.below(256)))) }
    if rng.below(100) == 0 { world.wake(u8(rng.below(idle_count)), idle_count) }
    if rng.below(40) == 0 {
      world.apply(:chore(Chore.all[rng.below(Chore.all.size)]))
      expect_sound(world.clocks)
      world.expect_true_sightings()
    }
  }

  world.apply(:collect)
  for idle in 0..idle_count { world.wake(idle, idle_count) }
  expect_sound(world.clocks)
  world.expect_to_end_empty()
}

// Has an idle task record an event, spawn some children and tell another task.
fn World.wake(edit self, idle: u8, listener: u8) {
  @record(idle)
  for _ in 0..3 {
    @apply(:spawn(idle))
    @record(@tasks.size - 1)
    @apply(:finish(u8(@tasks.size - 1)))
  }

  for newest in @events.last_items(4) {
    for held in @events { @expect_true_order(newest, held) }
  }

  @apply(:send(idle))
  @apply(:receive(listener, 0))
}

// Lists the settled events, checks that no earlier one has left the list, and releases some.
// `settled` has the number of each that has ever been listed.
fn World.release_some_settled(edit self, edit rng: random.Rng, edit settled: BitSet) {
  listed = Set.of(@clocks.settled_events())
  expect listed == Set.of(@seen_by_recorders().map(event => event.handle))
  for event in @events {
    if settled.has(event.number) { expect listed.has(event.handle) }
    if listed.has(event.handle) { settled.add(event.number) }
  }

  released = listed.filter(_ => rng.below(4) == 0)
  for event in released { @clocks.release(event) }
  @events.retain(event => not released.has(event.handle))
}

// Has every task try to record an event, and checks that none of those races with a settled one.
fn World.expect_no_hidden_race(edit self, settled: BitSet) {
  for at in 0..@tasks.size {
    @record(at)
    if @tasks[at].is_quiet { continue }
    newest = @events[@events.size - 1]
    expect newest.past.has_all(settled)
    for event in @events {
      if settled.has(event.number) {
        expect @clocks.compare(event.handle, newest.handle) == :before
      }
    }
  }
}

test "a settled event stays settled, and is before every later event" (
  seed: u32,
  collection: Collection,
) {
  var rng = random.new(seed), world = World { clocks: Clocks.new(collection) }
  var settled = BitSet.new()
  (task_count, marks) = (rng.between(2, 8), each(false, true))
  for _ in 0..task_count { world.apply(:start) }
  world.clocks.seal()
  world.is_sealed = true

  for round in 0..100 {
    // If every task were quiet, nothing more could happen. One may be just about to finish.
    if marks and world.recorders().size > 1 + world.tasks.size - task_count {
      world.apply(:mark_quiet(u8(rng.below(256))))
    }

    // Among many tasks few events would settle by chance, so now and then all those that aren't
    // quiet observe one.
    if round % 10 == 0 {
      world.record(world.tasks.find_where(task => not task.is_quiet) else panic("all are quiet"))
      for task in 0..world.tasks.size {
        if world.tasks[task].is_quiet { continue }
        world.apply(:observe(u8(task), u8(world.events.size - 1)))
      }

      world.release_some_settled(edit rng, edit settled)
    }

    for _ in 0..rng.below(60) {
      step = world.busy_step(edit rng, task_count)
      world.apply(if step is :start { :spawn(0) } else { step })
    }

    if rng.below(8) == 0 { world.apply(:chore(Chore.all[rng.below(Chore.all.size)])) }
    if rng.below(2) == 0 { world.expect_no_hidden_race(settled) }
    world.release_some_settled(edit rng, edit settled)
  }

  expect settled.count() >= 10
  world.expect_to_end_empty()
}
