// Stops well-informed clocks from closing, over and over, the lanes of tasks that hear little.
//
// Closing a lane lets a window move on, and makes the lane's task go on in a new one. That pays if
// the task's own window soon follows, as in a ring. But a worker that only reports has to keep
// every lane that it has left, and its next report would close the new one. So while tasks lag like
// that, rows keep the newest words in their windows, and the lanes there stay open.

// A task lags if its lane is closed once it has left this many others, without its window passing
// the first.
const moves_before_lagging = 3

// A column takes just over two words by the time that it has widened to 32 bits. This leaves as
// many again for the lanes of other tasks.
const least_words_each = 4

// How many lanes a task has left, from the one in `first_word` on.
pub type Lag { moves: u8 = 0, first_word: u32 = 0, pub readonly is_lagging: Bool = false }

pub inline fn Lag.new() -> Lag { Lag {} }

// `new_word` says where a repacking has put the lanes from an old word on.
pub fn Lag.renumber(edit self, new_word: fn(u32) -> u32) { @first_word = new_word(@first_word) }

// The words from `first_kept` on are kept until there are `words_each` for each task that lags.
pub type Laggards { pub readonly count: Int = 0, first_kept: u32 = 0, words_each: Int = 0 }

pub fn Laggards.new() -> Laggards { Laggards {} }

inline fn Laggards.are_keeping(self, layout_end: u32) -> Bool {
  layout_end < @first_kept + @count * @words_each
}

// Returns the first word that no row may leave out, which is past them all if none is being kept.
pub inline fn Laggards.first_kept_word(self, layout_end: u32) -> u32 {
  if @are_keeping(layout_end) { @first_kept } else { u32.max_value() }
}

// A task has left a lane in the word `from` for one in `to`, with a new row.
pub data Renewal { from: u32, to: u32, was_closed: Bool, window_first: u32, row_size: Size }

pub fn Laggards.note_renewal(edit self, edit lag: Lag, renewal: Renewal, layout_end: u32) {
  // A task has caught up once its window passes the first lane that it left.
  if lag.moves == 0 or lag.first_word < renewal.window_first {
    @forget(replace(edit lag, Lag { first_word: renewal.from }))
  }

  if lag.moves < moves_before_lagging {
    lag.moves += 1
  } else if renewal.was_closed {
    @keep_words_for(edit lag, renewal, layout_end)
  }
}

fn Laggards.keep_words_for(edit self, edit lag: Lag, renewal: Renewal, layout_end: u32) {
  if not @are_keeping(layout_end) { @first_kept = renewal.to }
  @count += Int(not lag.is_lagging)
  lag.is_lagging = true

  // If new tasks keep coming, the laggards will have to move again, and copy their rows. Keeping n
  // words costs the other rows about n², so this spends as much on the one as on the other.
  @words_each = max(least_words_each, (renewal.row_size / @count).isqrt())
}

pub inline fn Laggards.forget(edit self, lag: Lag) { @count -= Int(lag.is_lagging) }

// Words that were let go aren't kept again just because a repacking has shortened the layout.
pub fn Laggards.renumber(edit self, old_layout_end: u32, new_word: fn(u32) -> u32) {
  if not @are_keeping(old_layout_end) { @words_each = 0 }
  @first_kept = new_word(@first_kept)
}
