test "a write isn't seen by the row's other users" {
  var rows = Rows.new()
  first = rows.write(rows.share(empty_row), 1, (edit words) => { words[0] = 7 })
  second = rows.write(rows.share(first), 2, (edit words) => { words[1] = 8 })
  expect rows.words(empty_row).is_empty()
  expect rows.words(first) == [7] and rows.words(second) == [7, 8]
}

test "a row's only user writes in place" {
  var rows = Rows.new()
  id = rows.write(rows.share(empty_row), 2, (edit words) => { words[1] = 7 })
  expect rows.write(id, 1, (edit words) => { words[0] = 8 }) == id
  expect rows.words(id) == [8, 7]
}

test "a row is freed with its last user" {
  var rows = Rows.new()
  id = rows.write(rows.share(empty_row), 3, (edit words) => words.fill(1))
  rows.release(rows.share(id))
  expect rows.word_count == 3
  rows.release(id)
  expect rows.word_count == 0

  reused = rows.write(rows.share(empty_row), 2, (edit words) => { words[0] = 5 })
  expect reused == id and rows.words(reused) == [5, 0]
}

test "translated rows keep their users, and equal ones are stored once" {
  var rows = Rows.new(), ids = List<RowId>()
  for word in [u32(1), 4, 5, 6] {
    ids.push(rows.write(rows.share(empty_row), 2, (edit words) => { words[0] = word }))
  }

  new_ids = rows.translate((_, row, edit translation) => { translation = [row[0] / 2, 0] })
  moved = ids.map(id => new_ids[u32(id)])
  expect moved[0] == empty_row and moved[1] == moved[2]
  expect rows.words(moved[1]) == [2] and rows.words(moved[3]) == [3] and rows.word_count == 2

  rows.release(moved[1])
  expect rows.words(moved[2]) == [2]
  for id in [moved[0], moved[2], moved[3]] { rows.release(id) }
  expect rows.word_count == 0 and rows.rows[0].users == 1
}
