const calm = Load {
  size: 50_000,
  clocks: 1000,
  slots: 1000,
  columns: 0,
  layout_end: 0,
  words_merged: 0,
}

test "many new columns are only retired, while the clocks stay short" {
  var pacer = Pacer.new()
  expect pacer.check(calm) is none
  expect pacer.check(Load { ..calm, columns: 5000 }) == :retire
  pacer.note_done(:retire, Load { ..calm, columns: 1000 })
  expect pacer.check(Load { ..calm, columns: 5000 }) is none
}

test "long clocks are shrunk each time that they double" {
  var pacer = Pacer.new()
  long = Load { ..calm, size: 100_000 }
  expect pacer.check(long) == :compact
  pacer.note_done(:repack, long)
  expect pacer.check(Load { ..long, size: 200_000 }) is none
  expect pacer.check(Load { ..long, size: 220_000 }) == :compact

  // Only repacking finds out what's needed, so compacting doesn't raise the limit.
  pacer.note_done(:compact, Load { ..long, size: 150_000 })
  expect pacer.check(Load { ..long, size: 220_000 }) == :compact
}

test "clocks are repacked after much merging, and before the words' numbers run out" {
  var pacer = Pacer.new()
  expect pacer.check(Load { ..calm, words_merged: 4_000_000 }) == :repack
  expect pacer.check(Load { ..calm, layout_end: 3_000_000_000 }) == :repack
}
