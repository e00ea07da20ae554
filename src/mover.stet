// Replaces every row with another in the same pages. Each old row is released as soon as it's done
// with, so its page can take the new ones, and there are never two full sets.
import ./pages { most_words_to_hold }
import ./rows { Row, Rows, empty_row }
import ./store { Roots }

// Each row that's in use, with the most patches that any user has. They're as they lie in their
// pages.
pub fn rows_in_use(roots: Roots) -> List<Row> {
  var list = List<Row>()
  roots.each_row(row => if row != empty_row { list.push(row) })
  list.sort_by_int(row => Int(row.bits ^ 0xff))
  list.dedup_by(row => row.header())
  list
}

// `list` has the rows in use, in the order to rewrite them. `rewrite` returns a row with as many
// patches, and a user for it. If the pages end up mostly empty, and have over `spare_words` to
// spare, they're given back. So are any that a long new row has left part empty, by enlarging them.
pub fn move_rows(
  edit rows: Rows,
  edit roots: Roots,
  take list: List<Row>,
  spare_words: Int,
  rewrite: fn(edit Rows, Row) -> Row,
) {
  claim roots.keeps_handles(old roots) and roots.keeps_counters(old roots)
  claim roots.keeps_quiet_tasks(old roots)

  // While the rows move, the list is their only user, and a root has a row's place in the list,
  // counting from 1. The empty row's header already says 0.
  var headers = List<u64>()
  for index, row in list {
    headers.push(rows.swap_header(rows.share(row), u64(index + 1)))
  }

  roots.edit_each_row((edit row) => {
    rows.release(row)
    row = row.at(Int(rows.header_bits(row)))
  })

  // The new rows are no longer than the old, so only pages that were enlarged can take more.
  most_words = most_words_to_hold(rows.word_count())
  rows.close_page()
  for index, edit row in list {
    _ = rows.swap_header(row, headers[index])
    rows.release(replace(edit row, rewrite(edit rows, row)))
  }

  if rows.word_count() > most_words or rows.capacity() > 4 * rows.word_count() + spare_words {
    rows = copy_out(rows, edit list)
  }

  roots.edit_each_row((edit row) => {
    row = rows.share(if row == empty_row { row } else { row.at(list[row.header() - 1].header()) })
  })

  for row in list { rows.release(row) }
  roots.tasks.edit_each((edit task) => { task.patch_room = 0 })
}

// Returns new pages that have just the listed rows. One that's listed several times running is
// stored once.
fn copy_out(rows: Rows, edit list: [Row]) -> Rows {
  var copies = Rows.new(), last = empty_row, last_copy = empty_row
  copies.words_merged = rows.words_merged
  for edit row in list {
    if row.header() == last.header() {
      row = copies.share(last_copy)
    } else {
      (last, last_copy) = (row, copies.copy_of(rows, row))
      row = last_copy
    }
  }

  copies
}
