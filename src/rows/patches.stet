// Adds patches to a row and reads them, so that learning one counter doesn't copy the window.
part of rows

// Returns a row with one more patch, for the same user. The row has to have room that's still
// unused.
pub inline fn Rows.patch(edit self, row: Row, counter: Counter) -> Row {
  claim if row.patch_count() < most_patches {
    result.header() == row.header() and result.patch_count() == row.patch_count() + 1
  }

  claim @patch_of(row, row.patch_count()) == counter
    and @pages.has_only_written(old @pages, row.limit(), row.limit() + 2)

  at = row.patch_address(row.patch_count())
  @pages.words[at + 1] = counter.word()
  @pages.words[at] = counter.value()
  Row { bits: row.bits + 1 }
}

pub inline fn Rows.patch_at(self, row: Row, number: u8) -> Counter {
  at = row.patch_address(number)
  Counter.of(@pages.words[at + 1], @pages.words[at])
}

// Whether bringing a counter into a row's window would more than double it, and take more words
// than a full set of patches.
pub inline fn Rows.is_far_from(self, layout: Layout, row: Row, counter: Counter) -> Bool {
  gap = Int(counter.word()) - Int(max(@end(row), layout.first))
  gap > Int(@end(row) - @first(row)) + 2 * most_patches
}

// Returns the latest of a row's patches, and of one more counter, in each lane that's still there.
pub fn Rows.patches_with(self, layout: Layout, row: Row, counter: Counter) -> List<Counter> {
  var counters = @counters_of(VectorClock { row, counter })
  counters.retain(patch => patch.end() > layout.first)
  counters.sort_by(patch => ~patch.bits)
  counters.dedup_by(patch => layout.lane_of(patch))
  counters
}

// Returns a clock's patches, and the counter beside its row.
pub fn Rows.counters_of(self, clock: VectorClock) -> List<Counter> {
  claim result.has(clock.counter)
    and every number in 0..clock.row.patch_count() { result.has(@patch_of(clock.row, number)) }

  List.filled_by(clock.row.patch_count(), n => @patch_at(clock.row, u8(n))) + [clock.counter]
}

// Returns a new row that has another's window, these patches and room for more, and one user.
pub fn Rows.with_patches(edit self, row: Row, patches: [Counter], patch_room: u8) -> Row {
  require patches.size + patch_room <= most_patches

  size = @window(row).size
  start = @pages.allocate(size + header_size + 2 * (patches.size + Int(patch_room)))
  @pages.words.copy_items(row.header() - size, start, size + header_size)
  var patched = empty_row.at(start + size)
  for counter in patches { patched = @patch(patched, counter) }
  patched
}
