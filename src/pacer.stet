// Decides when to collect. A collection takes time in proportion to the size of what is stored, so
// each one waits until the calls since the last have done enough to pay for it.
//
// Sizes and work are both counted in words, and a call counts as two.

// Less than this isn't worth a collection.
const slack = 8192

const work_per_stored_word = 64

pub type Pacer { size_after_last: Int = 0, calls: Int = 0 }

pub fn Pacer.new() -> Pacer { Pacer {} }

pub fn Pacer.count_call(edit self) { @calls += 1 }

pub fn Pacer.note_collection(edit self, size: Int) {
  @size_after_last = size
  @calls = 0
}

// Growth keeps memory within twice what was last needed. Work catches the clocks that are wider
// than they need be but take little memory, as after most of the history has been released.
pub fn Pacer.is_due(self, size: Int, words_written: Int) -> Bool {
  work = 2 * @calls + words_written
  size > 2 * @size_after_last + slack or work > work_per_stored_word * size + slack
}
