test "a rank counts the marks below a position" (positions: List<u8>) {
  var bitmap = blank_bitmap(256)
  for position in positions { mark(edit bitmap, position) }
  ranks = Ranks.of(bitmap)
  marked = Set.of(positions)
  for position in 0..=256 {
    expect ranks.below(position) == marked.count(at => at < position)
  }
}

test "full words are counted" {
  ranks = Ranks.of([u64.max_value(), u64.max_value(), 0])
  position = each(0, 1, 63, 64, 65, 127, 128)
  expect ranks.below(position) == position
}
