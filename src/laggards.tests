const none_kept = u32.max_value()

// Moves a task on by ten words at a time, and returns the layout's end.
fn Laggards.move(edit self, edit lag: Lag, times: u32, was_closed: Bool, window_step: u32) -> u32 {
  for n in 0..times {
    (from, to) = (10 * n, 10 * n + 10)
    renewal = Renewal { from, to, was_closed, window_first: window_step * n, row_size: 10 }
    @note_renewal(edit lag, renewal, to + 1)
  }

  10 * times + 1
}

test "no words are kept for a task whose window follows it, or whose lanes just fill" {
  var laggards = Laggards.new(), lag = Lag.new()
  (was_closed, window_step) = each((true, u32(9)), (false, u32(0)))
  end = laggards.move(edit lag, 20, was_closed, window_step)
  expect not lag.is_lagging and laggards.first_kept_word(end) == none_kept
}

test "a laggard's new word is kept until the layout has grown, or the task has gone" {
  var laggards = Laggards.new(), lag = Lag.new()
  end = laggards.move(edit lag, 4, true, 0)
  expect laggards.first_kept_word(end) == 40 and laggards.first_kept_word(44) == none_kept
  laggards.forget(lag)
  expect laggards.first_kept_word(end) == none_kept
}

test "a repacking moves the words that are kept, and doesn't bring back those that were let go" {
  var laggards = Laggards.new(), lag = Lag.new()
  _ = laggards.move(edit lag, 4, true, 0)
  (old_end, first_kept) = each((u32(41), u32(4)), (u32(44), none_kept))
  laggards.renumber(old_end, word => word / 10)
  expect laggards.first_kept_word(5) == first_kept
}
