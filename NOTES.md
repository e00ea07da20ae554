# Notes

## Open questions about the spec
- **When does a remembered event "need" a column?** Here, when it was recorded in that column, since comparing two events reads only their own two columns. So an event that merely came after a finished task doesn't keep that task's column, and neither does an undelivered message from it.
- **Who starts a collection?** The spec doesn't say. Here the package does, as the clocks grow, unless the caller turns that off. The caller can also collect at any time.

## Rules that must always hold
1. One event is before another exactly when a chain of steps within tasks, spawns and deliveries leads from the first to the second.
2. Collection never changes the answer for two held events. That includes events that are recorded later, and order that was still in an undelivered message when it ran.
3. A column is reused only when its task has ended and none of its events is held.
4. A new task never inherits the ordering of a column's previous owner.
5. After a collection, the clocks' size depends on what is retained, and not on how many tasks or events there have been.
6. A finished task, a spent message or a released event is refused, and never mistaken for a newer one. A refused call changes nothing.
