test "a column widens as it counts, and still reads the clocks from before" {
  var layout = Layout.new(), rows = List<(u64, List<u64>)>()
  var column = Column.running(edit layout, 0)
  for expected in 1..=65_536 {
    tick = column.advance(edit layout)
    expect tick == expected
    if tick is 1 | 15 | 16 | 255 | 256 | 65_535 | 65_536 {
      var row = List.filled(layout.word_count(), u64(0))
      column.lane.set(edit row, tick)
      rows.push((tick, row))
    }
  }

  expect column.lane.width == :bits32
  expect rows.all(((tick, row)) => column.get(row) == tick)
}

test "a column counts past 32 bits" {
  var layout = Layout.new()
  var column = Column.running(edit layout, 0xffff_fffe)
  expect column.advance(edit layout) == 0xffff_ffff and column.lane.width == :bits32
  expect column.advance(edit layout) == 0x1_0000_0000 and column.lane.width == :bits64
}
