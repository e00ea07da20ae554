// Stores the words of every clock. A task shares its row with the events and messages that it
// makes, and only gets a copy when it learns something new. A row is freed with its last user.

pub type RowId = distinct u32

// The row whose counters are all zero. It's never written or freed.
pub const empty_row = RowId(0)

type Row { words: List<u64>, users: Int }

pub type Rows {
  rows: List<Row>,
  vacant: List<RowId> = [],

  // The total size of the rows.
  pub readonly word_count: Int = 0,
}

// The empty row starts with one user, who never lets go.
pub fn Rows.new() -> Rows { Rows { rows: [Row { words: [], users: 1 }] } }

pub fn Rows.words(self, id: RowId) -> [u64] { @rows[u32(id)].words }

// Adds a user to a row.
pub fn Rows.share(edit self, id: RowId) -> RowId {
  @rows[u32(id)].users += 1
  id
}

// Takes a user from a row.
pub fn Rows.release(edit self, id: RowId) {
  edit row = @rows[u32(id)]
  row.users -= 1
  if row.users == 0 {
    @word_count -= row.words.size
    row.words = []
    @vacant.push(id)
  }
}

// Lets one user change its row, which first grows to at least `size` words. Returns the row that
// the user has afterward, which is a new one if the old one had other users.
pub fn Rows.write(edit self, id: RowId, size: Size, change: fn(edit [u64])) -> RowId {
  own = @unshare(id, size)
  change(edit @rows[u32(own)].words)
  own
}

// Like `write`, for a change that reads a different row.
pub fn Rows.write_from(
  edit self,
  id: RowId,
  size: Size,
  source: RowId,
  change: fn(edit [u64], [u64]),
) -> RowId {
  require id != source

  own = @unshare(id, size)
  @rows.edit_two(
    u32(own),
    u32(source),
    (edit row, edit other) => change(edit row.words, other.words),
  )
  own
}

fn Rows.unshare(edit self, id: RowId, size: Size) -> RowId {
  row = @rows[u32(id)]
  if row.users == 1 and row.words.size >= size { return id }

  var words = List<u64>()
  words.reserve_exact(max(size, row.words.size))
  words.extend(row.words)
  words.grow_to(size, 0)
  @release(id)
  @add(words)
}

// Stores a row that has one user.
fn Rows.add(edit self, take words: List<u64>) -> RowId {
  @word_count += words.size
  row = Row { words, users: 1 }
  if @vacant.pop() is some(id) {
    @rows[u32(id)] = row
    return id
  }

  @rows.push(row)
  RowId(u32(@rows.size - 1))
}
