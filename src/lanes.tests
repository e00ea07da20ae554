test "a counter gets the narrowest width that holds it" {
  width = each(Width.all)
  expect Width.holding(width.largest) == width
  if width != :bits64 {
    expect Width.holding(width.largest + 1).bits == 2 * width.bits
  }
}

test "lanes of one width fill a word before they start another" {
  width = each(Width.all)
  var layout = Layout.new()
  for _ in 0..64 { _ = layout.add_lane(width) }
  expect layout.word_count() == width.bits
}

test "a counter past the end of a row is zero" {
  expect Lane { word: 1, shift: 0, width: :bits8 }.get([u64.max_value()]) == 0
}

data Pair { width: Width, ours: u64, theirs: u64 }

test "merging takes the larger counter in every lane" (pairs: List<Pair>, rounds: u8) {
  // Repeating the pairs fills whole words, and makes rows that are long enough for vectors.
  counters = pairs.repeat(1 + rounds % 40).map(pair => Pair {
    ..pair,
    ours: pair.ours & pair.width.largest,
    theirs: pair.theirs & pair.width.largest,
  })

  var layout = Layout.new(), lanes = List<Lane>()
  for pair in counters { lanes.push(layout.add_lane(pair.width)) }

  var ours = List.filled(layout.word_count(), u64(0))
  var theirs = List.filled(layout.word_count(), u64(0))
  for i, lane in lanes {
    lane.set(edit ours, counters[i].ours)
    lane.set(edit theirs, counters[i].theirs)
  }

  expect lanes.map(lane => lane.get(ours)) == counters.map(pair => pair.ours)
  layout.merge(edit ours, theirs)
  expect lanes.map(lane => lane.get(ours)) == counters.map(pair => max(pair.ours, pair.theirs))
}
