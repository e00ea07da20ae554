// Decides when to collect, and how much of a collection to do. It takes time in proportion to the
// size of what is stored, so each one waits until the calls since the last have paid for it.
//
// Sizes and work are both counted in words, and a call counts as two.
import ./pages { reach }

const calls_between_checks = 256

// Less than this isn't worth repacking.
const slack = 8192

// Nor are clocks that are already short enough to merge without a loop, unless there are very many.
const words_allowed_per_clock = reach
const most_words_allowed = 1 << 21

const work_per_stored_word = 64
const columns_per_slot = 4
const column_slack = 256

// Words are numbered in 32 bits, and only repacking starts their numbers again.
const last_comfortable_word = 1 << 31

// Every chore retires columns, which only reads the roots. Repacking then translates every row.
// Compacting just copies the rows, which frees the pages that few of them were keeping.
pub type Chore = retire | compact | repack

pub data Load {
  size: Int,

  // The number of tasks, messages and events, and of the slots for them.
  clocks: Int,
  slots: Int,

  // Each lane after a column's first counts as a column here.
  columns: Int,
  layout_end: Int,

  // How many words of long clocks have been merged since the last repacking.
  words_merged: Int,
}

// Returns the size that the clocks may always grow to.
pub fn Load.allowance(self) -> Int {
  min(words_allowed_per_clock * @clocks, most_words_allowed) + slack
}

// Compacting has to free more words than this, or it gives way to repacking.
pub fn Load.worth_compacting(self) -> Int { @size / 4 }

pub type Pacer {
  calls_until_check: Int = calls_between_checks,
  calls_since_repacking: Int = 0,
  size_after_repacking: Int = 0,
  columns_after_retiring: Int = 0,
}

pub fn Pacer.new() -> Pacer { Pacer {} }

// Returns whether it's time to check.
pub inline fn Pacer.count_call(edit self) -> Bool {
  @calls_until_check -= 1
  @calls_until_check == 0
}

// Whether the size is over the limit in NOTES.md, whose figures are in bytes.
pub spec fn Pacer.is_over_limit(self, load: Load) -> Bool {
  doubled = 2 * 4 * @size_after_repacking
  4 * load.size > max(doubled, min(320 * load.clocks, 8 << 20)) + (32 << 10)
}

pub fn Pacer.has_grown(self, load: Load) -> Bool {
  load.size > max(2 * @size_after_repacking + slack, load.allowance())
}

// Growth keeps memory within twice what was last needed. Work catches the clocks that are wider
// than they need be but take little memory, as after most of the history has been released.
pub fn Pacer.check(edit self, load: Load) -> Chore? {
  claim if (old self).is_over_limit(load) { result is some(:compact | :repack) }
  claim if load.columns > old @columns_after_retiring + 4 * load.slots + 256 { result is not none }

  @calls_until_check = calls_between_checks
  @calls_since_repacking += calls_between_checks

  work = 2 * @calls_since_repacking + load.words_merged
  has_worked = work > work_per_stored_word * load.size + slack
  if has_worked or load.layout_end > last_comfortable_word { return :repack }
  if @has_grown(load) { return :compact }

  new_columns = load.columns - @columns_after_retiring
  if new_columns > columns_per_slot * load.slots + column_slack { :retire } else { none }
}

pub fn Pacer.note_done(edit self, chore: Chore, load: Load) {
  @columns_after_retiring = load.columns
  if chore is :repack {
    @size_after_repacking = load.size
    @calls_since_repacking = 0
  }
}
