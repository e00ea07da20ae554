# Notes
README.md says what a column and a tick are, and under "How it works", what lanes, windows and repacking are.

## Rules that must always hold
1. One event is before another exactly when a chain of steps within tasks, spawns and deliveries leads from the first to the second.
2. No collection changes how two held events compare, what a task has seen, which events are settled or which tasks are quiet. That includes events that are recorded later, and order that was still in an undelivered message when it ran.
3. A task takes a column with its first event, and the column is reused only when the task has ended and none of its events is held. So a running task keeps its column even if it's quiet or has no held event, though a repacking keeps no tick for a released event, even that task's last. A finished task's column isn't kept by an event that merely came after it, or by an undelivered message from it.
4. A new task never inherits the ordering of a column's previous owner.
5. After `collect`, the clocks' size depends on what is retained, and not on how many tasks or events there have been. Automatic collection keeps it within a bound that depends on the same. The tables of handles are the exception, as the limits below say.
6. A finished task, a spent message or a released event is refused, and never mistaken for a newer one. A refused call changes nothing.
7. No event is ever counted in a word that some clock has left out as complete, or that clock would seem to come after it. So the layout is closed before a row's window by the time that the row is made, and a task whose lane is closed goes on in a new one.
8. A running task has seen a held event exactly when its next event would come after it. For a quiet task, that's the event that it would record if it could.
9. A task is quiet from when it's marked until it finishes, and never records in that time. Marking it changes no comparison and nothing that any task has seen, and marking it again does nothing. It's never listed as yet to see an event, sealed or not. Before the clocks are sealed it can spawn, and its child isn't quiet. Once they're sealed they stay sealed, and a new task needs a parent that isn't quiet.
10. A held event is settled exactly when the clocks are sealed and every running task that isn't quiet has seen it, even one that has never recorded. If there's no such task, sealing is enough. Quiet tasks, finished tasks and undelivered messages don't count. The list of settled events has each of them once, and no other.
11. A settled event is before every event that's recorded afterward, and stays settled until it's released. So releasing it never hides a race with a later event.
12. Asking what's seen or settled records no event, takes no column and starts no collection. It costs according to what's running and held now, so a peak that has passed doesn't slow it, collected or not.
13. Collecting doesn't stretch the clocks. Together, the stored clocks are never longer after a collection than before it.
14. A task that has heard nothing costs little, however many came before it, up to the limit on its lanes below.
15. Long tasks that never hear back, such as workers that report to a bench, cost about what plain vector clocks would at most. So a task that lags isn't moved to a new lane over and over.

## Other rules that a user would notice
- A task may receive its own message, and messages may be received in any order.
- If both of a call's handles are stale, the failure names the first.
- Only `record`, `receive` and `observe` collect automatically, and they check once in 256 calls.
- An automatic collection retires columns when there are four new ones for each slot in the tables of handles, plus 256. A retired column's bits stay in `usage().bytes_per_clock` until no older column is left, or until the next repacking.
- It also repacks when the stored size has doubled since it last did, plus 32 kB, or when the calls since then have done 64 times as much work as that size. Growth is ignored below 320 bytes for each task, message and event, or 8 MB if that's less. If over a quarter of the size is dead clocks in pages that are still in use, it first moves the live ones together, and only repacks if that isn't enough. Either way it retires columns too.
- Repacking briefly needs up to four bits for each event that was recorded since the last time, held or not, by the tasks whose columns stay. That only matters if collection is manual and rare.
- If collection is manual, memory can grow with each event as well as each task, by up to 16 bytes, since a long task's counter may move on to a new place. `collect` gives that back.
- `usage().bytes_per_clock` counts each lane that has a held event, though no stored clock need have them all.
- `usage().clock_bytes` includes dead clocks that share a page with a live one. It leaves out the handles, which take a few words each. Four bytes of those are all that a checker pays for the questions about settling, if it never asks them.

## Limits
- Held events are costly where two benches never talk, or a producer runs ahead of its consumers. Each clock then has a counter for every task since, and a step can take microseconds. So can a step among thousands of tasks at once.
- n held events can take n² bits when one of them is never heard of, as when a child isn't waited for.
- Until the next repacking, a released event that's never heard of costs as much as a held one. If its task records an event by then that stays held, the clocks in between stay long until that one is released.
- A task that has heard from a much newer task stores a zero for each task in between that it hasn't heard of. So does one that has heard nothing, once its own column is in more than 12 lanes, as when it reports for a long time to a bench that keeps running children. That's slow too. If a bench runs 1,000,000 children, and after each 1,000 a watchdog records and tells it, then with every event held the run takes about 11 s, and each `collect` about 7 s.
- After 2^31 messages, a collection may not recover from a peak of them. Their table then stays as large as it was, and each `collect` goes through it.
- A table of handles only shrinks as far as its last slot in use, or one that has been reused about 2^31 times. So one late handle keeps every slot before it. After a million events are released but the last, that's 28 MB, and each `collect` takes 15 ms.
- Slots are numbered in 32 bits, so 2^32 tasks, messages or events at one time panic. So may more than 2^32 columns, or moves of a counter, between two manual collections. There's no practical limit on how many there are over time.
