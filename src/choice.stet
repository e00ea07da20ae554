// Chooses a plan that doesn't lengthen the rows.
//
// Joining or narrowing lanes can lengthen a row. A joined column is wider than its pieces, and each
// row that has any of its events has to reach as far as its last piece. Lanes that were in one word
// may narrow to several widths, which take a word each. So each plan is measured before it's used.
import ./columns { Columns }
import ./layout { Layout }
import ./live { LiveLanes }
import ./plan { Packing, Plan }
import ./rows { Row, shortest_window }
import ./store { Roots, Store }

// With fewer links than one for this many columns, the columns that are in pieces are probably a
// few long tasks among many short ones. Joining those would stretch the rows between their pieces.
// It's only a rule of thumb for what to try first, and a wrong guess costs a second plan.
const columns_per_rare_link = 8

// A row may leave out the words before `first`, and has no event from `end` on. Both count from the
// layout's first word. `size` is how many words it stores now.
data Span { first: u32, end: u32, size: u32 }

// A plan, the layout that it leads to, and a bound on the words in the rows' windows afterward.
data Candidate { plan: Plan, layout: Layout, words: Int }

// Returns a plan that doesn't lengthen the rows in all, and the layout that it leads to. Planning
// is much of a collection's time, so this stops at one that will do, which may not be the shortest.
pub fn choose_plan(store: Store, live: LiveLanes, roots: Roots, rows: [Row]) -> (Plan, Layout) {
  proved require live.are_held(store.columns.layout, roots)

  claim result.0.is_for(store.columns, roots, result.1)

  columns = store.columns
  (likelier, other) = packings_to_try(columns)
  (plan, layout) = Plan.new(columns, live, roots, likelier)

  // Every plan has the same held ticks, so these spans serve for them all.
  held = plan.held_words(columns.layout)
  spans = rows.map(row => span_of(store, held, row))
  words_now = spans.sum(span => Int(span.size))
  words = most_words_after(plan, columns.layout, layout, spans)
  var best = Candidate { plan, layout, words }

  // The other packing gains little if there's nothing to join, or the rows are short already.
  may_gain = not columns.links.is_empty() and best.words > shortest_window * rows.size
  if best.words > words_now or may_gain { best.try_packing(other, columns, live, roots, spans) }

  // This is the last resort, since it narrows nothing.
  if best.words > words_now { best.try_packing(:unchanged, columns, live, roots, spans) }
  (take best.plan, take best.layout)
}

// Returns the two packings that can shorten the rows, with the likelier one first.
fn packings_to_try(columns: Columns) -> (Packing, Packing) {
  are_links_rare = 0 < columns_per_rare_link * columns.links.size < columns.count
  if are_links_rare { (:narrowed, :joined) } else { (:joined, :narrowed) }
}

// Changes to the plan for another packing, if that leaves the rows shorter.
fn Candidate.try_packing(
  edit self,
  packing: Packing,
  columns: Columns,
  live: LiveLanes,
  roots: Roots,
  spans: [Span],
) {
  proved require live.are_held(columns.layout, roots)

  claim identical(self, old self) or @plan.is_for(columns, roots, @layout)

  (plan, layout) = Plan.new(columns, live, roots, packing)
  words = most_words_after(plan, columns.layout, layout, spans)
  if words < @words { self = Candidate { plan, layout, words } }
}

fn span_of(store: Store, held: [u32], row: Row) -> Span {
  layout = store.columns.layout
  (first, window) = store.rows.window_within(layout, row)
  droppable = window.first_items(store.first_kept_word().saturating_sub(first))
  start = layout.offset(first)
  complete = layout.words_covering(first, droppable, held[start..start + droppable.size])
  Span { first: u32(start + complete), end: u32(start + window.size), size: u32(window.size) }
}

// Returns a bound on the words in the rows' windows, once a plan has been carried out.
fn most_words_after(plan: Plan, old_layout: Layout, new_layout: Layout, spans: [Span]) -> Int {
  (firsts, ends) = (plan.new_firsts(old_layout, new_layout), plan.new_ends(old_layout))
  spans.sum(span => {
    end = Int(ends[span.end])
    max(end - Int(firsts[span.first]), min(end, shortest_window))
  })
}
