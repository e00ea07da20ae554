// Hands out runs of words from pages. A run is never freed by itself. Each page counts the users of
// all its runs, and is reused when the last one leaves. So runs that are made together are written
// in order, and sharing one only touches a small table.

// A page starts at 2^11 words, and doubles until it can hold this many of the longest run.
const first_page_bits = 11
const runs_per_page = 8

// So that a short run can be handled without a loop, this many words can be written from the start
// of a new one, and read from anywhere in any.
pub const reach = 80

// This many words from address 0 are always zero, and can be shared like any run.
const zero_words = 2

type PageBits = u8 where first_page_bits <= it < 48

pub type Pages {
  pub words: List<u32>,
  page_bits: PageBits = first_page_bits,

  // The first page is just the zero words, however large the others are. It and the open page each
  // have an extra user.
  users: List<Int> = [1],
  vacant: List<u32> = [],

  // The room that's left in the open page. Both are zero if there isn't one.
  next: Size = 0,
  limit: Size = 0,
}

// Whether no page has been released too often, the vacant ones have no user and the open one has.
pub spec fn Pages.is_sound(self) -> Bool {
  (every users in @users { users >= 0 })
    and (every page in @vacant { @users.get(page) == 0 })
    and (@limit == 0 or @users.get(@page_of(@limit - 1)) is some(users) and users > 0)
}

// Whether a word is outside the room that's left, in a page that has a user of some run.
pub spec fn Pages.is_kept(self, address: Int) -> Bool {
  0 <= address < @words.size
    and not (@next <= address < @limit)
    and @users.get(@page_of(address)) is some(users)
    and users > Int(@limit != 0 and @page_of(address) == @page_of(@limit - 1))
}

// Whether the words that an earlier Pages was keeping are as they were, and none is in a range.
pub spec fn Pages.spares_kept_words(self, earlier: Pages, start: Int, end: Int) -> Bool {
  every address in 0..earlier.words.size {
    if earlier.is_kept(address) {
      not (start <= address < end) and @words.get(address) == earlier.words[address]
    }
  }
}

// Whether no word has changed outside a range.
pub spec fn Pages.has_only_written(self, earlier: Pages, start: Int, end: Int) -> Bool {
  @words.size == earlier.words.size
    and every address, word in @words { start <= address < end or word == earlier.words[address] }
}

pub fn Pages.new() -> Pages { Pages { words: List.filled(zero_words + reach, u32(0)) } }

fn Pages.page_size(self) -> Size { 1 << @page_bits }

inline fn Pages.page_of(self, address: Int) -> Int { ((address - zero_words) >> @page_bits) + 1 }

fn Pages.start_of(self, page: Int) -> Size { zero_words + (page - 1) * @page_size() }

// Returns how many words are kept from reuse, which includes dead runs beside live ones.
pub fn Pages.words_in_use(self) -> Int {
  whole = (@users.size - 1 - @vacant.size) * @page_size()
  if @limit == 0 { return whole }
  is_used = @users[@page_of(@limit - 1)] > 1
  whole - if is_used { @limit - @next } else { @page_size() }
}

// Returns the most words that whole pages take to hold some words of runs. A page is only left when
// the next run doesn't fit, so it loses less than one of the `runs_per_page` that it has room for.
pub fn most_words_to_hold(words: Int) -> Int { words * runs_per_page / (runs_per_page - 1) }

// Returns the address of a new run, which has one user. Its words may hold anything.
pub inline fn Pages.allocate(edit self, size: Size) -> Size {
  claim if (old self).is_sound() {
    @spares_kept_words(old self, result, result + max(size, reach))
  }

  if @next + max(size, reach) > @limit { @open_page(size) }

  address = @next
  @next = address + size
  @share(address)
  address
}

// Adds a user to the run that has this address in it.
pub inline fn Pages.share(edit self, address: Size) { @users[@page_of(address)] += 1 }

pub inline fn Pages.release(edit self, address: Size) {
  page = @page_of(address)
  @users[page] -= 1
  if @users[page] == 0 { @vacate(page) }
}

fn Pages.vacate(edit self, page: Size) { @vacant.push(u32(page)) }

// Makes the next run start a page.
pub fn Pages.close_page(edit self) {
  if @limit != 0 { @release(@limit - 1) }
  (@next, @limit) = (0, 0)
}

fn Pages.open_page(edit self, run_size: Size) {
  claim @next + max(run_size, reach) <= @limit
  claim if (old self).is_sound() { @spares_kept_words(old self, @next, @limit) }

  @close_page()
  while @page_size() < runs_per_page * run_size {
    invariant if (old self).is_sound() {
      @is_sound() and every address in 0..@words.size {
        if (old self).is_kept(address) { @is_kept(address) }
      }
    }

    @double_page_size()
  }

  page = @vacant.pop() else u32(@users.size)
  @users.grow_to(Int(page) + 1, 0)
  @users[page] = 1
  @next = @start_of(page)
  @limit = @next + @page_size()
  @words.grow_to(@start_of(@users.size) + reach, 0)
}

// Joins the pages after the first in pairs, which moves no run.
fn Pages.double_page_size(edit self) {
  claim @words == old @words
    and @limit == old @limit
    and @next == old @next
    and @page_bits == old @page_bits + 1
  claim if (old self).is_sound() and @limit == 0 {
    @is_sound() and every address in 0..@words.size {
      if (old self).is_kept(address) { @is_kept(address) }
    }
  }

  @page_bits += 1
  @users = List.filled_by(
    @users.size / 2 + 1,
    page => (@users.get(2 * page - 1) else 0) + (@users.get(2 * page) else 0),
  )
  @vacant.clear()
  for page, users in reverse @users {
    if users == 0 { @vacant.push(u32(page)) }
  }
}
