// Hands out runs of words from pages. A run is never freed by itself. Each page counts the users of
// all its runs, and is reused when the last one leaves. So runs that are made together are written
// in order, and sharing one only touches a small table.

// A page starts at 2^11 words, and doubles until it can hold this many of the longest run.
const first_page_bits = 11
const runs_per_page = 8

// So that a short run can be handled without a loop, this many words can be written from the start
// of a new one, and read from anywhere in any.
pub const reach = 80

// This many words from address 0 are always zero, and can be shared like any run.
const zero_words = 2

type PageBits = u8 where it < 48

pub type Pages {
  pub words: List<u32>,
  page_bits: PageBits = first_page_bits,

  // The first page has the zero words, and is never opened. It and the open page each have an extra
  // user.
  users: List<Int> = [1],
  vacant: List<u32> = [],

  // The room that's left in the open page. Both are zero if there isn't one.
  next: Size = 0,
  limit: Size = 0,
}

pub fn Pages.new() -> Pages { Pages { words: List.filled(zero_words + reach, u32(0)) } }

fn Pages.page_size(self) -> Size { 1 << @page_bits }

// Returns how many words are kept from reuse, which includes dead runs beside live ones.
pub fn Pages.words_in_use(self) -> Int {
  whole = (@users.size - 1 - @vacant.size) * @page_size()
  if @limit == 0 { return whole }
  is_used = @users[(@limit - 1) >> @page_bits] > 1
  whole - if is_used { @limit - @next } else { @page_size() }
}

// Returns the address of a new run, which has one user. Its words may hold anything.
pub inline fn Pages.allocate(edit self, size: Size) -> Size {
  if @next + max(size, reach) > @limit { @open_page(size) }

  address = @next
  @next = address + size
  @share(address)
  address
}

// Adds a user to the run that has this address in it.
pub inline fn Pages.share(edit self, address: Size) { @users[address >> @page_bits] += 1 }

pub inline fn Pages.release(edit self, address: Size) {
  page = address >> @page_bits
  @users[page] -= 1
  if @users[page] == 0 { @vacate(page) }
}

fn Pages.vacate(edit self, page: Size) { @vacant.push(u32(page)) }

// Makes the next run start a page.
pub fn Pages.close_page(edit self) {
  if @limit != 0 { @release(@limit - 1) }
  (@next, @limit) = (0, 0)
}

fn Pages.open_page(edit self, run_size: Size) {
  @close_page()
  while @page_size() < runs_per_page * run_size { @double_page_size() }

  page = @vacant.pop() else u32(@users.size)
  @users.grow_to(Int(page) + 1, 0)
  @users[page] = 1
  @next = Int(page) * @page_size()
  @limit = @next + @page_size()
  @words.grow_to(@users.size * @page_size() + reach, 0)
}

// Joins the pages in pairs, which moves no run.
fn Pages.double_page_size(edit self) {
  @page_bits += 1
  @users = @users.chunks(2).map(pair => pair.sum())
  @vacant.clear()
  for page, users in reverse @users {
    if users == 0 { @vacant.push(u32(page)) }
  }
}
