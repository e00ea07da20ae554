// Chooses the plan that leaves the rows shortest.
//
// Joining or narrowing lanes can lengthen a row. A joined column is wider than its pieces, and each
// row that has any of its events has to reach as far as its last piece. Lanes that were in one word
// may narrow to several widths, which take a word each. So each plan is measured before it's used.
import ./layout { Layout }
import ./live { LiveLanes }
import ./plan { Packing, Plan }
import ./rows { Row, shortest_window }
import ./store { Roots, Store }

// A row may leave out the words before `first`, and has no event from `end` on. Both count from the
// layout's first word. `size` is how many words it stores now.
data Span { first: u32, end: u32, size: u32 }

// Returns a plan that doesn't lengthen the rows in all, and the layout that it leads to.
pub fn shortest_plan(store: Store, live: LiveLanes, roots: Roots, rows: [Row]) -> (Plan, Layout) {
  proved require live.are_held(store.columns.layout, roots)

  claim result.0.is_for(store.columns, roots, result.1)

  layout = store.columns.layout

  // The likelier of the two goes first. That's joining, unless just a few columns are in pieces.
  link_count = store.columns.links.size
  (first, second) = if 0 < 8 * link_count < store.columns.count {
    (Packing.narrowed, Packing.joined)
  } else {
    (Packing.joined, Packing.narrowed)
  }

  var best = Plan.new(store.columns, live, roots, first)
  held = best.0.held_words(layout)
  spans = rows.map(row => span_of(store, held, row))
  words_now = spans.sum(span => Int(span.size))
  var least = most_words_after(best.0, layout, best.1, spans)
  for packing in [second, :unchanged] {
    // The second gains little if there's nothing to join, or the rows are short already.
    gains_little = link_count == 0 or least <= shortest_window * rows.size
    if least <= words_now and (gains_little or packing is :unchanged) { break }
    other = Plan.new(store.columns, live, roots, packing)
    words = most_words_after(other.0, layout, other.1, spans)
    if words < least { (best, least) = (other, words) }
  }

  best
}

fn span_of(store: Store, held: [u32], row: Row) -> Span {
  (rows, layout) = (store.rows, store.columns.layout)
  first = max(rows.first(row), layout.first)
  window = rows.window(row).last_items(rows.end(row).saturating_sub(first))
  droppable = window.first_items(store.first_kept_word().saturating_sub(first))
  start = layout.offset(first)
  complete = layout.words_covering(first, droppable, held[start..start + droppable.size])
  Span { first: u32(start + complete), end: u32(start + window.size), size: u32(window.size) }
}

// Returns a bound on the words in the rows' windows, once a plan has been carried out.
fn most_words_after(plan: Plan, old_layout: Layout, new_layout: Layout, spans: [Span]) -> Int {
  (firsts, ends) = (plan.new_firsts(old_layout, new_layout), plan.new_ends(old_layout))
  spans.sum(span => {
    end = Int(ends[span.end])
    max(end - Int(firsts[span.first]), min(end, shortest_window))
  })
}
