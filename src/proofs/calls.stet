// The terms that the claims on the public calls use.
part of clocks

// A handle that's in use is never one whose life is over.
spec fn Clocks.is_running(self, task: Task) -> Bool { @roots.tasks.has(task.handle) }

spec fn Clocks.is_undelivered(self, message: Message) -> Bool {
  @roots.messages.has(message.handle)
}

spec fn Clocks.is_held(self, event: Event) -> Bool { @roots.events.has(event.handle) }

spec fn Clocks.is_quiet(self, task: Task) -> Bool { @roots.is_quiet(task.handle) }

spec fn Clocks.may_record(self, task: Task) -> Bool { @is_running(task) and not @is_quiet(task) }

spec fn Clocks.has_finished(self, task: Task) -> Bool {
  claim if result { not @is_running(task) }

  @roots.tasks.has_expired(task.handle)
}

spec fn Clocks.has_spent(self, message: Message) -> Bool {
  claim if result { not @is_undelivered(message) }

  @roots.messages.has_expired(message.handle)
}

spec fn Clocks.has_released(self, event: Event) -> Bool {
  claim if result { not @is_held(event) }

  @roots.events.has_expired(event.handle)
}

// Whether each running task's clock is well formed, and each held event's is too.
spec fn Clocks.is_well_formed(self) -> Bool {
  (every handle: Handle {
    if @roots.tasks.get(handle) is some(clock) {
      @store.rows.is_well_formed(@store.columns.layout, clock.vector())
    }
  })
    and every handle: Handle {
      if @roots.events.get(handle) is some(stamp) { @store.can_compare(stamp) }
    }
}

// Whether a running task's clock has reached a held event.
spec fn Clocks.has_reached(self, task: Task, event: Event) -> Bool {
  @roots.tasks.get(task.handle) is some(clock)
    and @roots.events.get(event.handle) is some(stamp)
    and @store.is_after(clock.vector(), stamp)
}

spec fn Clocks.has_settled(self, event: Event) -> Bool {
  @is_sealed and @is_held(event) and every task: Task {
    if @may_record(task) { @has_reached(task, event) }
  }
}

spec fn has_no_repeats<T: Exact>(handles: [T]) -> Bool {
  every j, later in handles {
    every i in 0..j { not identical(handles[i], later) }
  }
}

spec type Changed = nothing | task(Task) | message(Message) | event(Event)

// Whether the same handles are in use as before, apart from the one that's named.
spec fn Clocks.keeps_handles(self, earlier: Clocks, changed: Changed) -> Bool {
  (every task: Task {
    changed == :task(task) or @is_running(task) == earlier.is_running(task)
  })
    and (every message: Message {
      changed == :message(message) or @is_undelivered(message) == earlier.is_undelivered(message)
    })
    and (every event: Event {
      changed == :event(event) or @is_held(event) == earlier.is_held(event)
    })
}

// Whether each task, message and event has just the clock that it had before.
spec fn Clocks.keeps_clocks(self, earlier: Clocks) -> Bool {
  identical(@store, earlier.store)
    and identical(@roots.messages, earlier.roots.messages)
    and identical(@roots.events, earlier.roots.events)
    and every handle: Handle {
      @roots.tasks.get(handle)?.vector() == earlier.roots.tasks.get(handle)?.vector()
    }
}
