# Reviews

## 2027-01-09, at 62d63a8
One bug, about time. No wrong answer, panic or lost event was found.

### Bug: asking what's settled stays slow after a peak has passed
Both inputs use `Clocks.new()`. To *run a child* is to spawn it from the bench, record one event in it, have the bench receive a message from it, and finish it.

**After many events.**
1. Start a bench and a watchdog, and seal. Run 1,000,000 children, and hold their events.
2. Mark the watchdog quiet, and release all of `settled_events()`, so that nothing is held.
3. Spawn one child that records an event and finishes without telling the bench. Call `collect()`.
4. Run 4,000,000 children. After each 25, release all of `settled_events()`, as the demo does.

Step 4 has at most 26 events held and 3 tasks running. It should take about 0.3 s, as it does if step 1 runs no children, since the spec ties the clocks to "the history actually retained". **It took 105 s.** Without step 3, it takes 25 s for each 1,000,000 children, and a `collect()` cures it.

**After many tasks.**
1. Start a bench, and seal. Spawn 200,000 children, and then finish them all, oldest first.
2. Spawn a watchdog, mark it quiet, and call `collect()`.
3. Run 1,000,000 children. After each, ask `is_settled` of its event, and release it.

README.md says that `is_settled` goes through the running tasks, and there are 2. So step 3 should take about 0.03 s, as it does if step 1 spawns none. **It took 152 s.** After a peak of 5,000 tasks it took 2.2 s.

The answers were right in both. NOTES.md warns that memory and `collect` can stay costly after a peak, but not that each question does.

### For the owner to decide
README.md or NOTES.md names each of these gaps, or one like it. Each could hurt a user.
1. **A quiet task that once recorded can make the clocks huge.** A watchdog records one event, which is released at once, and is marked quiet. The bench runs 1,000,000 children and holds their events. After `collect()` the clocks take **3.8 GB, against 10 MB** if the watchdog never recorded. With 200,000 it's 151 MB against 2 MB, and it's 2 MB again if the watchdog finishes, or the bench hears from it once. NOTES.md warns of this only for a *held* event that's never heard of, and README.md says that a quiet task "holds nothing back".
2. **Two benches that never talk are over 1,000 times slower than one.** They take turns to run 1,000,000 children, and the newest 100,000 events are held. That takes **45 s, against 0.04 s** for one bench, and a `collect()` takes 1.6 s. If a bench also records and releases an event for each child, it takes 93 s. README.md says only that "a step can take microseconds".
3. **A handle from another `Clocks` gives a wrong answer with no warning.** Two concurrent events of one `Clocks` compared as `before` in another, which hides a race. Releasing one of them there released an unrelated event.
4. **A quiet bench can't spawn after sealing,** even if there has been no event for it to miss. If no other task is running, no task can ever start again. This is the open question in NOTES.md.

### What was tried
- 51,000 random traces, with 320 million events in all, against a new model that keeps each event's whole past. Each changed its mix of calls as it went, with up to 513 tasks running, 4,096 events held and bursts of 270,000 events, and collected by hand or automatically. They checked `compare`, `has_seen`, the three questions about settling, that a settled event stays so and races with no later one, quiet tasks, stale handles, the count of columns, and that nothing is left at the end.
- 1,690 longer traces, for time and size. No `collect()` enlarged big clocks, and `settled_events` took at most about as long as a collection.
- 4.4 billion events in one task, with each kind of collection. The orders were right, and a released handle didn't come back.
- README.md's three examples from another project, and the demo.
- Three slips in a scratch copy, each of which left its function's claims proved: `observe` missing the event that it's given, a repacking that forgets which words it closed, and a wrong `usage().columns`.

## 2027-01-09, at 5dfa995
A second look at the same code, mostly at long tasks that talk in a regular pattern. Three bugs, all about size or time. No wrong answer, panic or lost event was found. Sizes are `usage().clock_bytes`, and the process's own memory bore out the large ones.

### Bug 1: workers that report to a bench can take gigabytes and minutes
Start a bench, and spawn 100 workers from it. In each *step*, the next worker in turn records an event, and sends a message that the bench receives. The bench never answers or records.

| Collection | Steps | Events held | It took | Without the messages |
|-|-:|-|-|-|
| Automatic, after 100,000 children (see below) | 300,000 | All | **27 s, 4.5 GB at the peak** | 0.03 s, 1.1 MB |
| Automatic | 20,000,000 | The newest 100,000 | **71 s**, 25 MB | 0.5 s, 60 kB |
| Manual, never called | 100,000 | All | 0.8 s, **2.6 GB** | 0.003 s, 47 kB |
| Manual, never called | 2,000,000 | The newest 1,000 | **126 s, 1.1 GB** | 0.05 s, 39 kB |
| Manual, never called | 1,000,000 | None | **19 s, 56 MB** | 0.02 s, 28 kB |

In the first row, the bench runs 100,000 children before it spawns the workers, as in the last review, and their events are held too.

The right cost is near that in the last column, since the messages teach the workers nothing, and no event is recorded in the bench. With 16 workers it is: the first row takes 0.05 s and 1.1 MB, and the second 0.8 s. In the last four rows only 100 tasks ever record, so plain vector clocks would be 400 bytes each. That's 40 MB for the third row and under 1 MB for the fourth. NOTES.md says that with manual collection, memory grows with each event "by up to 16 bytes". The last row grows by 56, with no event held, and the fourth by over 500.

README.md warns that a step can take microseconds, and of n² bits for an event from each of n tasks. But here the tasks are few, and the cost grows with the square of the *events* between repackings.

A pipeline of 100 workers, where each sends to the next, does much the same: 2.4 GB in the first row's setting.

### Bug 2: `collect()` can make the clocks ten times larger
Both inputs use `Clocks.new()`, start their tasks with `start()`, and hold every event.

- **A server and 200 clients.** 500,000 times, the next client in turn records and sends to the server, which receives, records and sends a reply that the client receives. The clocks are 44 MB. **After one `collect()` they're 431 MB,** and the process has gone from 117 MB to 500 MB.
- **A ring of 250 tasks.** 1,000,000 times, the next task in turn records, and sends a message that the task after it receives. The clocks are 55 MB, and 42 MB after `collect()`. **A second `collect()`, with no call between, makes them 512 MB.**

They should stay about as small as they were. The spec's collector is there to shrink them, README.md promises that "a collection doesn't stretch them", and rule 5 of NOTES.md ties their size after `collect` to what's retained, which is the same after both calls. A further `collect()` doesn't undo it. A ring of 64 doubles, and one of 400 doesn't grow.

### Bug 3, minor: after 2^31 messages, `collect()` stops recovering from a peak
1. With `Clocks.new()`, start A and B. 2,200,000,000 times, A sends a message that B receives.
2. A sends 100,000 messages. 5,000 times over, B receives each of them, and A sends another in its place.
3. B receives them all. Call `collect()`.

Nothing is held or undelivered, so each further `collect()` should take 0.3 µs, as it does without step 1's messages. **It took 0.8 ms,** and hadn't recovered after 1,000 calls. NOTES.md lets a table of handles stay large only for a slot that's in use or "has been reused about 2^31 times". All but one of these were reused about 5,000 times.

### For the owner to decide
The last review's bug and its four points still stand, since no code has changed. These two come near README.md's warning about n² bits, but a user may not expect them, as the bench waits for every task. Every event is held, and the sizes are after `collect()`.
1. **A 16th event in each parentless task takes the clocks from under 1 kB to 1.3 GB.** 50,000 tasks are started in turn, and each records, tells the bench and finishes. With 15 events each, the clocks are under 1 kB. With 16 they're 1.3 GB, or 4 MB if the bench spawns the tasks.
2. **A producer that never hears back takes 1.2 GB for 600,000 events.** It records and sends 300,000 times. For each message, the bench spawns a child that receives it, records, tells the bench and finishes.

### What was tried
- 7,000 traces, with 2.6 billion events in all, against plain vector clocks. Each went through eight phases drawn from 12 regular patterns, such as pipelines, rings, barriers, queues and handovers. They had up to 250 tasks running, bursts around 16 events, quiet tasks, sealing partway, and both kinds of collection. They checked `settled_events`, and samples of `compare` and `has_seen`, also after two collections in a row, and after going back to a copy of the `Clocks`.
- 50 of those in a development build, which keeps every guard, and 10 as JavaScript.
- 19 patterns for time and size, with each kind of collection, and with all or only the newest events held. Some were run again with 16 to 1,000 long tasks, or after a history of short ones.
- 2,000,000 handles of each kind as keys of a Set or a Map, and catching and printing failures from another project.
- Both benchmarks, whose sizes match README.md's table for bench/main.stet. Their times were within a factor of two of README.md's.
