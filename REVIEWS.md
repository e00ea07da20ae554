# Reviews

## 2027-01-09, at 62d63a8
One bug, about time. No wrong answer, panic or lost event was found.

### Bug: asking what's settled stays slow after a peak has passed
Both inputs use `Clocks.new()`. To *run a child* is to spawn it from the bench, record one event in it, have the bench receive a message from it, and finish it.

**After many events.**
1. Start a bench and a watchdog, and seal. Run 1,000,000 children, and hold their events.
2. Mark the watchdog quiet, and release all of `settled_events()`, so that nothing is held.
3. Spawn one child that records an event and finishes without telling the bench. Call `collect()`.
4. Run 4,000,000 children. After each 25, release all of `settled_events()`, as the demo does.

Step 4 has at most 26 events held and 3 tasks running. It should take about 0.3 s, as it does if step 1 runs no children, since the spec ties the clocks to "the history actually retained". **It took 105 s.** Without step 3, it takes 25 s for each 1,000,000 children, and a `collect()` cures it.

**After many tasks.**
1. Start a bench, and seal. Spawn 200,000 children, and then finish them all, oldest first.
2. Spawn a watchdog, mark it quiet, and call `collect()`.
3. Run 1,000,000 children. After each, ask `is_settled` of its event, and release it.

README.md says that `is_settled` goes through the running tasks, and there are 2. So step 3 should take about 0.03 s, as it does if step 1 spawns none. **It took 152 s.** After a peak of 5,000 tasks it took 2.2 s.

The answers were right in both. NOTES.md warns that memory and `collect` can stay costly after a peak, but not that each question does.

### For the owner to decide
README.md or NOTES.md names each of these gaps, or one like it. Each could hurt a user.
1. **A quiet task that once recorded can make the clocks huge.** A watchdog records one event, which is released at once, and is marked quiet. The bench runs 1,000,000 children and holds their events. After `collect()` the clocks take **3.8 GB, against 10 MB** if the watchdog never recorded. With 200,000 it's 151 MB against 2 MB, and it's 2 MB again if the watchdog finishes, or the bench hears from it once. NOTES.md warns of this only for a *held* event that's never heard of, and README.md says that a quiet task "holds nothing back".
2. **Two benches that never talk are over 1,000 times slower than one.** They take turns to run 1,000,000 children, and the newest 100,000 events are held. That takes **45 s, against 0.04 s** for one bench, and a `collect()` takes 1.6 s. If a bench also records and releases an event for each child, it takes 93 s. README.md says only that "a step can take microseconds".
3. **A handle from another `Clocks` gives a wrong answer with no warning.** Two concurrent events of one `Clocks` compared as `before` in another, which hides a race. Releasing one of them there released an unrelated event.
4. **A quiet bench can't spawn after sealing,** even if there has been no event for it to miss. If no other task is running, no task can ever start again. This is the open question in NOTES.md.

### What was tried
- 51,000 random traces, with 320 million events in all, against a new model that keeps each event's whole past. Each changed its mix of calls as it went, with up to 513 tasks running, 4,096 events held and bursts of 270,000 events, and collected by hand or automatically. They checked `compare`, `has_seen`, the three questions about settling, that a settled event stays so and races with no later one, quiet tasks, stale handles, the count of columns, and that nothing is left at the end.
- 1,690 longer traces, for time and size. No `collect()` enlarged big clocks, and `settled_events` took at most about as long as a collection.
- 4.4 billion events in one task, with each kind of collection. The orders were right, and a released handle didn't come back.
- README.md's three examples from another project, and the demo.
- Three slips in a scratch copy, each of which left its function's claims proved: `observe` missing the event that it's given, a repacking that forgets which words it closed, and a wrong `usage().columns`.
