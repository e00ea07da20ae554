// Stores the words of every clock. A task shares its row with the events and messages that it
// makes, and only gets a copy when it learns something new. A row is freed with its last user.

pub type RowId = distinct u32

// The row whose counters are all zero. It's never written or freed.
pub const empty_row = RowId(0)

// copied_at orders the rows by age.
type Row { words: List<u32>, users: Int, copied_at: Int }

pub type Rows {
  rows: List<Row>,
  vacant: List<RowId> = [],
  copies_made: Int = 0,

  // The total size of the rows.
  pub readonly word_count: Int = 0,

  // How many words have been copied or merged since the rows were last translated.
  pub readonly words_written: Int = 0,
}

// The empty row starts with one user, who never lets go.
pub fn Rows.new() -> Rows { Rows { rows: [Row { words: [], users: 1, copied_at: 0 }] } }

pub fn Rows.words(self, id: RowId) -> [u32] { @rows[u32(id)].words }

// Adds a user to a row.
pub fn Rows.share(edit self, id: RowId) -> RowId {
  @rows[u32(id)].users += 1
  id
}

// Takes a user from a row.
pub fn Rows.release(edit self, id: RowId) {
  edit row = @rows[u32(id)]
  row.users -= 1
  if row.users == 0 {
    @word_count -= row.words.size
    row.words = []
    @vacant.push(id)
  }
}

// Lets one user change its row, which first grows to at least `size` words. Returns the row that
// the user has afterward, which is a new one if the old one had other users.
pub fn Rows.write(edit self, id: RowId, size: Size, change: fn(edit [u32])) -> RowId {
  own = @unshare(id, size)
  change(edit @rows[u32(own)].words)
  own
}

// Like `write`, for a change that reads a different row.
pub fn Rows.write_from(
  edit self,
  id: RowId,
  size: Size,
  source: RowId,
  change: fn(edit [u32], [u32]),
) -> RowId {
  require id != source

  own = @unshare(id, size)
  @words_written += size
  @rows.edit_two(
    u32(own),
    u32(source),
    (edit row, edit other) => change(edit row.words, other.words),
  )
  own
}

fn Rows.unshare(edit self, id: RowId, size: Size) -> RowId {
  row = @rows[u32(id)]
  if row.users == 1 and row.words.size >= size { return id }

  var words = List<u32>()
  words.reserve_exact(max(size, row.words.size))
  words.extend(row.words)
  words.grow_to(size, 0)
  @words_written += words.size
  @release(id)
  @add(words, 1)
}

fn Rows.add(edit self, take words: List<u32>, users: Int) -> RowId {
  @copies_made += 1
  @word_count += words.size
  row = Row { words, users, copied_at: @copies_made }
  if @vacant.pop() is some(id) {
    @rows[u32(id)] = row
    return id
  }

  @rows.push(row)
  RowId(u32(@rows.size - 1))
}

// Replaces every row with a translation, and returns a table of the new id for each old one.
//
// Rows of about the same age mostly agree, so they're translated in order of age, each from the
// last. `update(previous, row, edit translation)` turns previous's translation into row's, starting
// from two empty rows. Neighbors whose translations are equal become one row.
pub fn Rows.translate(edit self, update: fn([u32], [u32], edit List<u32>)) -> List<RowId> {
  var old_rows = replace(edit self, Rows.new()).rows
  var by_age = List<Int>()
  for index in 1..old_rows.size {
    if old_rows[index].users > 0 { by_age.push(index) }
  }

  by_age.sort_by_int(index => old_rows[index].copied_at)
  @rows[u32(empty_row)].users = old_rows[u32(empty_row)].users

  var new_ids = List.filled(old_rows.size, empty_row), last_id = empty_row
  var previous = List<u32>(), translation = List<u32>()
  for index in by_age {
    // Each old row is freed as soon as it's done with, so there are never two full sets.
    edit row = old_rows[index]
    update(previous, row.words, edit translation)
    previous = row.words.take()

    while translation.last() == 0 { translation.pop() }
    if translation.is_empty() { last_id = empty_row }
    if translation == @words(last_id) {
      @rows[u32(last_id)].users += row.users
    } else {
      last_id = @add(copy translation, row.users)
    }

    new_ids[index] = last_id
  }

  new_ids
}
