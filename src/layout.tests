test "lanes of one width fill a word before they start another" {
  width = each(Width.all)
  var layout = Layout.new()
  for _ in 0..32 { _ = layout.add_lane(width) }
  expect layout.word_count() == width.bits
}

test "no two lanes overlap, and a counter leads back to its lane" (widths: List<Width?>) {
  var layout = Layout.new(), used = Map<u32, u32>()
  for wanted in widths {
    lane = if wanted is some(width) { layout.add_lane(width) } else { layout.add_short_lane() }
    edit bits = used.get_or_insert(lane.word, 0)
    expect bits & lane.mask() == 0
    bits |= lane.mask()
    expect layout.lane_of(lane.counter(1)) == lane
    expect layout.lane_of(lane.counter(lane.width.largest / 2 + 1)) == lane
  }
}

data Pair { width: Width, ours: u32, theirs: u32 }

test "merging takes the larger counter in every lane" (pairs: List<Pair>, rounds: u8) {
  // Repeating the pairs fills whole words, and makes rows that are long enough for vectors.
  counters = pairs.repeat(1 + rounds % 40).map(pair => Pair {
    ..pair,
    ours: pair.ours & pair.width.largest,
    theirs: pair.theirs & pair.width.largest,
  })

  var layout = Layout.new(), lanes = List<Lane>()
  for pair in counters { lanes.push(layout.add_lane(pair.width)) }

  var ours = List.filled(layout.word_count(), u32(0))
  var theirs = List.filled(layout.word_count(), u32(0))
  for i, lane in lanes {
    ours[lane.word] = layout.raised(ours[lane.word], lane.counter(counters[i].ours))
    theirs[lane.word] = layout.raised(theirs[lane.word], lane.counter(counters[i].theirs))
  }

  expect lanes.map(lane => lane.tick_in(ours[lane.word])) == counters.map(pair => pair.ours)
  layout.merge(0, edit ours, theirs)
  expect lanes.map(lane => lane.tick_in(ours[lane.word]))
    == counters.map(pair => max(pair.ours, pair.theirs))
}

test "a closed word's spare lanes aren't used" {
  var layout = Layout.new()
  _ = layout.add_lane(:bits8)
  layout.close_before(1)
  expect layout.add_lane(:bits8).word == 1
}

test "dropping old words leaves the others where they were" {
  var layout = Layout.new()
  lanes = List.filled_by(100, i => layout.add_lane(if i % 2 == 0 { :bits16 } else { :bits32 }))
  for i, lane in lanes { layout.count_events(lane.counter(u32(i))) }
  layout.drop_before(lanes[60].word)
  expect layout.word_count() == 30 and layout.end() == 75
  for i in 60..100 {
    expect layout.lane_of(lanes[i].counter(1)) == lanes[i]
    expect lanes[i].tick_in(layout.latest_word(lanes[i].word)) == i
  }

  layout.drop_before(none)
  expect layout.word_count() == 0 and layout.add_short_lane().word == 75
}
