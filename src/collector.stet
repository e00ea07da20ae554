// Shrinks the clocks to what can still be compared.
part proofs/collector

import ./choice { choose_plan }
import ./columns {
  Columns, Link, are_chains, column_of, has_reached, share_column, skip_dead_lanes,
}
import ./laggards { Laggards }
import ./lanes { Counter, Lane, no_counter }
import ./layout { Layout }
import ./live { LiveLanes, is_held_or_running }
import ./mover { move_rows, rows_in_use }
import ./pacer { Chore, Load }
import ./plan {
  Plan, destination_is_in_use, links_keep_order, links_stay_chains, held_tick_stays,
  new_tick_is_held, plan_keeps_order,
}
import ./rows { Row, Rows }
import ./slots { Handle, Slots }
import ./store { Root, Roots, Store, TaskClock }
import ./translator { Translator }

// Whether the layout counts just the ticks of the held events. Any other would be one that a row
// might never reach, and so could never leave out.
pub spec fn counts_just_held_ticks(columns: Columns, roots: Roots) -> Bool {
  (every counter: Counter {
    if roots.holds(counter) { columns.layout.has_counted(counter) }
  })
    and every lane: Lane {
      if columns.layout.is_lane(lane) {
        every tick in 1..=columns.layout.last_tick(lane) { roots.holds_tick(lane, tick) }
      }
    }
}

// Whether no root's counter, and no link, is in a lane that a new task could be given.
pub spec fn leaves_new_lanes_blank(columns: Columns, roots: Roots) -> Bool {
  (every root: Root {
    if roots.counter_of(root) is some(counter) { columns.layout.is_whole(counter) }
  })
    and every link in columns.links {
      columns.layout.is_in_use(link.from) and columns.layout.is_in_use(link.to)
    }
}

// Whether each root's counter has reached just the held events that it had before, and is in the
// same column as just those that it was. That leaves out counters whose lanes had no held event.
//
// A comparison only reads a counter for the events in its own lane, so it has to go on reaching
// each of those with no help from the links. If there are none, it may be dropped. Its column's
// earlier lanes are read from the row, and `translator.keeps_clock` covers the two together.
pub spec fn keeps_order(was: Columns, old_roots: Roots, now: Columns, roots: Roots) -> Bool {
  every root: Root {
    every held: Root {
      if old_roots.is_held(held)
          and old_roots.counter_of(held) is some(event)
          and old_roots.counter_of(root) is some(counter)
          and was.layout.has_counted(counter)
          and old_roots.holds_lane(was.layout.lane_for(counter)) {
        roots.counter_of(held) is some(new_event)
          and roots.counter_of(root) is some(new_counter)
          and is_same_order(was, counter, event, now, new_counter, new_event)
      }
    }
  }
}

spec fn is_same_order(
  was: Columns,
  counter: Counter,
  event: Counter,
  now: Columns,
  new_counter: Counter,
  new_event: Counter,
) -> Bool {
  if has_reached(was.layout, [], counter, event)
      and not has_reached(now.layout, [], new_counter, new_event) {
    return false
  }

  if new_counter == no_counter { return true }
  has_reached(now.layout, now.links, new_counter, new_event)
      == has_reached(was.layout, was.links, counter, event)
    and share_column(now.layout, now.links, new_counter, new_event)
      == share_column(was.layout, was.links, counter, event)
}

// Whether the lanes of held events and running tasks are all still there, each in the column that
// it was, and no other lane is still linked into a column.
spec fn keeps_held_and_running_lanes(was: Columns, now: Columns, roots: Roots) -> Bool {
  (every lane: Lane {
    if is_held_or_running(was.layout, roots, lane) { now.layout.is_lane(lane) }
  })
    and (every link in now.links {
      every lane in [link.from, link.to] {
        if was.layout.is_lane(lane) { is_held_or_running(was.layout, roots, lane) }
      }
    })
    and (not are_chains(was.links)
      or keeps_grouping(was.links, now.links, lane => is_held_or_running(was.layout, roots, lane)))
}

// Returns the chore that it did, since repacking takes the place of compacting if that frees too
// little.
pub fn carry_out(chore: Chore, edit store: Store, edit roots: Roots, load: Load) -> Chore {
  claim roots.keeps_handles(old roots)
    and (result == chore or chore is :compact and result is :repack)
  claim roots.keeps_quiet_tasks(old roots)
  claim if are_chains(old store.columns.links) {
    keeps_order(old store.columns, old roots, store.columns, roots)
      and are_chains(store.columns.links)
  }

  claim if result is :repack {
    counts_just_held_ticks(store.columns, roots) and leaves_new_lanes_blank(store.columns, roots)
  }

  claim if result is not :repack {
    keeps_held_and_running_lanes(old store.columns, store.columns, old roots)
      and roots.keeps_counters(old roots)
  }

  match chore {
    :retire => retire(edit store.columns, roots)
    :compact => {
      rows = rows_in_use(roots)
      if dead_words(store.rows, rows) <= load.worth_compacting() {
        repack(edit store, edit roots, rows, load.allowance())
        return :repack
      }

      compact(edit store, edit roots, rows, load.allowance())
    }
    :repack => repack(edit store, edit roots, rows_in_use(roots), load.allowance())
  }

  chore
}

// Returns how many words of the pages belong to no row that's in use.
fn dead_words(stored: Rows, in_use: [Row]) -> Int {
  stored.word_count() - in_use.sum(row => stored.size_of(row))
}

// Retires the columns of finished tasks that have no held event, and changes no clock. The rows
// still wait for a running task's released events, so it has to keep its lane and pass them on.
fn retire(edit columns: Columns, roots: Roots) {
  claim keeps_held_and_running_lanes(old columns, columns, roots)
  claim if are_chains(old columns.links) {
    keeps_columns(old columns, columns, roots) and are_chains(columns.links)
  }

  live = LiveLanes.held_or_running(columns.layout, roots)
  (live_links, _) = skip_dead_lanes(columns.links, lane => live.has(lane))
  drop_dead_lanes(edit columns, roots, live, live_links)
}

// Retires columns, and copies the rows together as they are.
fn compact(edit store: Store, edit roots: Roots, take rows: List<Row>, spare_words: Int) {
  retire(edit store.columns, roots)
  move_rows(
    edit store.rows,
    edit roots,
    rows,
    spare_words,
    (edit stored, row) => stored.duplicate(row),
  )
}

// Keeps just the lanes and the ticks of the held events, and rewrites every clock to match.
fn repack(edit store: Store, edit roots: Roots, take rows: List<Row>, spare_words: Int) {
  claim roots.keeps_handles(old roots) and roots.keeps_quiet_tasks(old roots)
  claim counts_just_held_ticks(store.columns, roots)
    and leaves_new_lanes_blank(store.columns, roots)
  claim if are_chains(old store.columns.links) {
    keeps_order(old store.columns, old roots, store.columns, roots)
      and are_chains(store.columns.links)
  }

  live = LiveLanes.held(store.columns.layout, roots)
  (live_links, live_before) = skip_dead_lanes(store.columns.links, lane => live.has(lane))
  take_tasks_back(edit roots.tasks, store.columns.layout, live, live_before)
  drop_dead_lanes(edit store.columns, roots, live, live_links)

  spec taken_back = roots
  spec retired = store.columns
  renumber(edit store, edit roots, live, rows, spare_words)
  proof {
    if are_chains(old store.columns.links) {
      both_keep_order(old store.columns, retired, store.columns, old roots, taken_back, roots)
    }
  }
}

// Takes the dead lanes out of their columns. No row is rewritten, so they only leave the layout if
// they're older than every live one. The others keep their room until they're renumbered.
fn drop_dead_lanes(
  edit columns: Columns,
  roots: Roots,
  live: LiveLanes,
  take live_links: List<Link>,
) {
  proved require live.are_held(columns.layout, roots)
    or live.are_held_or_running(columns.layout, roots)

  claim columns.links == old live_links

  // No live lane is dropped or changed.
  claim every lane: Lane {
    if live.has_mark(lane) { lane.word >= columns.layout.first }
  }

  claim if live.are_held(old columns.layout, roots) { live.are_held(columns.layout, roots) }
  claim every word: u32 {
    if word >= columns.layout.first {
      columns.layout.width_of(word) == (old columns.layout).width_of(word)
        and columns.layout.latest_of(word) == (old columns.layout).latest_of(word)
    }
  }

  claim if keeps_grouping(old columns.links, columns.links, lane => live.has_mark(lane)) {
    keeps_columns(old columns, columns, roots)
  }

  columns.retire(live_links, live.count(), roots.count_laneless_tasks())
  columns.layout.drop_before(live.oldest_word())
  prove every counter: Counter {
    lane = (old columns.layout).lane_for(counter)
    if (old columns.layout).has_counted(counter) and roots.holds_lane(lane)
        or roots.holds(counter) {
      live.has_mark(lane)
        and counter.word() >= columns.layout.first
        and columns.layout.lane_for(counter) == lane
    }
  }
}

// Takes each task whose lane is dead back to the end of its column's last live one, which its row
// already has, or else leaves it with no lane.
fn take_tasks_back(
  edit tasks: Slots<TaskClock>,
  layout: Layout,
  live: LiveLanes,
  live_before: Map<Lane, Lane>,
) {
  claim tasks.keeps_handles(old tasks)
  claim every handle: Handle {
    if (old tasks).get(handle) is some(was) {
      tasks.get(handle) is some(now)
        and now.is_quiet == was.is_quiet
        and (now == was or not live.has_mark(layout.lane_for(was.cursor.counter)))
    }
  }

  tasks.edit_each((edit task) => {
    if not task.cursor.has_lane() { return }
    lane = layout.lane_of(task.cursor.counter)
    if live.has(lane) { return }
    if live_before.get(lane) is some(earlier) {
      task.cursor.move_to(earlier, earlier.tick_in(layout.latest_word(earlier.word)))
    } else {
      task.cursor.leave_lane(no_counter)
    }
  })
}

// Renumbers the ticks of the live lanes, and rewrites every clock to match.
fn renumber(
  edit store: Store,
  edit roots: Roots,
  live: LiveLanes,
  take rows: List<Row>,
  spare_words: Int,
) {
  proved require live.are_held(store.columns.layout, roots)

  claim roots.keeps_handles(old roots)
    and keeps_order(old store.columns, old roots, store.columns, roots)
  claim roots.keeps_quiet_tasks(old roots)
  claim counts_just_held_ticks(store.columns, roots)
    and leaves_new_lanes_blank(store.columns, roots)

  claim if are_chains(old store.columns.links) { are_chains(store.columns.links) }

  (plan, layout) = choose_plan(store, live, roots, rows)
  prove every counter: Counter {
    layout.is_whole(plan.destination(store.columns.layout, counter))
  } by {
    destination_is_in_use(plan, plan.columns, roots, layout, counter)
  }

  move_counters(edit roots, plan, store.columns.layout, layout)
  renumber_lags(edit store.laggards, edit roots, plan, store.columns.layout, layout)
  spec planned = layout

  // This is roughly their order of age.
  rows.sort_by_int(row => store.rows.end(row))
  first_kept = store.laggards.first_kept_word(layout.end())
  var translator = Translator.new(plan, store.columns.layout, layout, first_kept)
  move_rows(edit store.rows, edit roots, rows, spare_words, (edit stored, row) => {
    invariant translator.new_layout.has_only_closed(planned)

    translator.translate(plan, store.columns.layout, edit stored, row)
  })

  store.columns = Columns.new(take translator.new_layout, store.columns.count, copy plan.new_links)
  store.rows.words_merged = 0
  roots.trim()
  proof moving_keeps_the_rules(plan, old store.columns, old roots, planned, store.columns, roots)
}

fn renumber_lags(
  edit laggards: Laggards,
  edit roots: Roots,
  plan: Plan,
  old_layout: Layout,
  new_layout: Layout,
) {
  claim roots.keeps_handles(old roots)
    and roots.keeps_counters(old roots)
    and roots.keeps_quiet_tasks(old roots)

  firsts = plan.new_firsts(old_layout, new_layout)
  laggards.renumber(old_layout.end(), word => firsts[word.saturating_sub(old_layout.first)])
  roots.tasks.edit_each((edit task) => {
    task.lag.renumber(word => firsts[word.saturating_sub(old_layout.first)])
  })
}

fn move_counters(edit roots: Roots, plan: Plan, old_layout: Layout, new_layout: Layout) {
  proved require every counter: Counter {
    new_layout.is_whole(plan.destination(old_layout, counter))
  }

  claim roots.keeps_handles(old roots) and roots.keeps_quiet_tasks(old roots)
  claim have_moved(plan, old_layout, old roots, roots)

  // No task remembers a counter in the old numbering.
  claim every handle: Handle {
    if roots.tasks.get(handle) is some(task) { task.stored_for_children == no_counter }
  }

  for slot in 0..roots.messages.capacity() {
    invariant roots.messages.keeps_handles(old roots.messages)
      and roots.messages.capacity() == (old roots.messages).capacity()
    invariant every handle: Handle {
      if (old roots.messages).get(handle) is some(was) {
        roots.messages.get(handle) is some(now)
          and if handle.slot() < slot {
            now.clock.counter == plan.destination(old_layout, was.clock.counter)
          } else {
            now == was
          }
      }
    }

    var sent = roots.messages.value_at(slot) else continue
    sent.clock.counter = plan.moved(old_layout, sent.clock.counter)
    roots.messages.set_at(slot, sent)
  }

  for slot in 0..roots.events.capacity() {
    invariant roots.events.keeps_handles(old roots.events)
      and roots.events.capacity() == (old roots.events).capacity()
    invariant every handle: Handle {
      if (old roots.events).get(handle) is some(was) {
        roots.events.get(handle) is some(now)
          and if handle.slot() < slot {
            now.counter == plan.destination(old_layout, was.counter)
          } else {
            now == was
          }
      }
    }

    var event = roots.events.value_at(slot) else continue
    event.counter = plan.moved(old_layout, event.counter)
    roots.events.set_at(slot, event)
  }

  for slot in 0..roots.tasks.capacity() {
    invariant roots.tasks.keeps_handles(old roots.tasks)
      and roots.tasks.capacity() == (old roots.tasks).capacity()
    invariant every handle: Handle {
      if (old roots.tasks).get(handle) is some(was) {
        roots.tasks.get(handle) is some(now)
          and if handle.slot() < slot {
            now.stored_for_children == no_counter
              and now.is_quiet == was.is_quiet
              and now.cursor.has_lane() == was.cursor.has_lane()
              and now.cursor.counter == plan.destination(old_layout, was.cursor.counter)
          } else {
            now == was
          }
      }
    }

    var task = roots.tasks.value_at(slot) else continue
    task.stored_for_children = no_counter
    counter = plan.moved(old_layout, task.cursor.counter)
    if task.cursor.has_lane() {
      lane = new_layout.lane_of(counter)
      task.cursor.move_to(lane, lane.tick_in(counter.value()))
    } else {
      task.cursor.leave_lane(counter)
    }

    roots.tasks.set_at(slot, task)
  }
}
