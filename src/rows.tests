test "a write isn't seen by the row's other users" {
  var rows = Rows.new()
  first = rows.write(rows.share(empty_row), 1, (edit words) => { words[0] = 7 })
  second = rows.write(rows.share(first), 2, (edit words) => { words[1] = 8 })
  expect rows.words(empty_row).is_empty()
  expect rows.words(first) == [7] and rows.words(second) == [7, 8]
}

test "a row's only user writes in place" {
  var rows = Rows.new()
  id = rows.write(rows.share(empty_row), 2, (edit words) => { words[1] = 7 })
  expect rows.write(id, 1, (edit words) => { words[0] = 8 }) == id
  expect rows.words(id) == [8, 7]
}

test "a row is freed with its last user" {
  var rows = Rows.new()
  id = rows.write(rows.share(empty_row), 3, (edit words) => words.fill(1))
  rows.release(rows.share(id))
  expect rows.word_count == 3
  rows.release(id)
  expect rows.word_count == 0

  reused = rows.write(rows.share(empty_row), 2, (edit words) => { words[0] = 5 })
  expect reused == id and rows.words(reused) == [5, 0]
}
