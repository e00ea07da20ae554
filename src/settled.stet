// Lists the held events that every recorder has seen. The recorders are the running tasks that
// aren't quiet, so once the clocks are sealed, those are the settled events.
part of clocks

// Looking up one event's word in one task's clock takes about as long as reading this many words of
// rows.
const words_per_lookup = 32

fn Clocks.events_seen_by_recorders(self) -> List<Event> {
  proved require @is_sealed

  claim @lists_settled(result, @roots.events.count)

  var recorders = @roots.recorder_clocks()
  sort_by_row(edit recorders, @store.rows)

  // Reading whole rows is usually quicker, but they and the layout may still be long from a peak.
  lookups = recorders.size * Int(@roots.events.count)
  if words_to_read(@store.rows, @store.columns.layout, recorders) <= words_per_lookup * lookups {
    @list_by_reading_rows(recorders)
  } else {
    @list_by_looking_up_words(recorders)
  }
}

fn Clocks.list_by_reading_rows(self, recorders: [VectorClock]) -> List<Event> {
  proved require @is_sealed and @roots.lists_recorders(recorders)

  claim @lists_settled(result, @roots.events.count)

  layout = @store.columns.layout
  past = CommonPast.of(@store.rows, layout, recorders)

  // Often most events are settled, and growing the list would then be a tenth of the time.
  var events = List<Event>()
  events.reserve(@roots.events.count)
  for place in 0..@roots.events.count {
    // The list is right for the events so far.
    invariant @lists_settled(events, place)

    (handle, stamp) = @roots.events.entry_at(place)
    proof recorders_decide_what_is_settled(self, recorders, Event { handle }, stamp)
    if past.has(layout, stamp.counter) { events.push(Event { handle }) }
  }

  events
}

fn Clocks.list_by_looking_up_words(self, recorders: [VectorClock]) -> List<Event> {
  proved require @is_sealed and @roots.lists_recorders(recorders)

  claim @lists_settled(result, @roots.events.count)

  layout = @store.columns.layout
  var words = CommonWords.new(), events = List<Event>()
  for place in 0..@roots.events.count {
    invariant @lists_settled(events, place)
    invariant if @is_well_formed() { words.are_common_to(@store.rows, layout, recorders) }

    (handle, stamp) = @roots.events.entry_at(place)
    proof recorders_decide_what_is_settled(self, recorders, Event { handle }, stamp)
    if words.has(@store.rows, layout, recorders, stamp.counter) { events.push(Event { handle }) }
  }

  events
}

// Whether a list has just the settled ones among the first `end` held events, each once.
spec fn Clocks.lists_settled(self, events: [Event], end: Int) -> Bool {
  has_no_repeats(events)
    and (every listed in events { @roots.events.place_of(listed.handle) < end })
    and (not @is_well_formed() or every event: Event {
      events.has(event) == (@roots.events.place_of(event.handle) < end and @has_settled(event))
    })
}

proof fn recorders_decide_what_is_settled(
  clocks: Clocks,
  recorders: [VectorClock],
  event: Event,
  stamp: VectorClock,
) {
  spec layout = clocks.store.columns.layout

  require clocks.is_sealed, clocks.roots.events.get(event.handle) == stamp
  require clocks.roots.lists_recorders(recorders)

  claim clocks.has_settled(event)
    == every clock in recorders { clocks.store.rows.knows_event(layout, clock, stamp.counter) }
  claim every past: CommonPast {
    if past.is_common_to(clocks.store.rows, layout, recorders)
        and past.can_tell(layout, stamp.counter) {
      past.has_event(layout, stamp.counter) == clocks.has_settled(event)
    }
  }

  prove every handle: Handle {
    if clocks.roots.tasks.get(handle) is some(task) {
      clocks.is_running(Task { handle })
        and clocks.has_reached(Task { handle }, event)
          == clocks.store.is_after(task.vector(), stamp)
    }
  }

  prove clocks.has_settled(event)
    == every clock in recorders { clocks.store.is_after(clock, stamp) }
}
