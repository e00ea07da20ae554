# Notes

## Open questions about the spec
- **When does a remembered event "need" a column?** Here, when it was recorded in that column, since comparing two events reads only their own two columns. So an event that merely came after a finished task doesn't keep that task's column, and neither does an undelivered message from it.
- **Who starts a collection?** The spec doesn't say. Here the package does, as the clocks grow, unless the caller turns that off. The caller can also collect at any time.

## Rules that must always hold
1. One event is before another exactly when a chain of steps within tasks, spawns and deliveries leads from the first to the second.
2. Collection never changes the answer for two held events. That includes events that are recorded later, and order that was still in an undelivered message when it ran.
3. A column is reused only when its task has ended and none of its events is held.
4. A new task never inherits the ordering of a column's previous owner.
5. After a collection, the clocks' size depends on what is retained, and not on how many tasks or events there have been.
6. A finished task, a spent message or a released event is refused, and never mistaken for a newer one. A refused call changes nothing.

## Other rules that a user would notice
- A task takes no column until it records an event. It then keeps that column while it runs, even if none of its events is held.
- Sending, receiving and spawning aren't events. To compare one, record an event beside it.
- A task may receive its own message, and messages may be received in any order.
- If both of a call's handles are stale, the failure names the first.
- An automatic collection starts when the stored size has doubled since the last one, plus 32 kB, or when the calls since then have done 64 times as much work as that size.
- A collection briefly needs two bits for each event that was recorded since the last one, held or not. That only matters if collection is manual and rare.
- `usage().clock_bytes` counts just the packed counters. Each handle, column and stored clock also takes a few words, and a table of handles only shrinks as far as its last slot in use.
- Handles are numbered in 32 bits, so more than 2^32 tasks, messages or events at one time panic, as do more than 2^32 columns. There's no limit on how many there are over time.
