test "a page is reused once its last run is released" {
  var pages = Pages.new()
  first = pages.allocate(100)
  pages.share(first + 99)
  for _ in 0..1000 { pages.release(pages.allocate(100)) }
  pages.release(first)
  expect pages.words_in_use() == pages.page_size() and pages.users.size == 3

  pages.release(first + 99)
  expect pages.words_in_use() == 0
}

data Run { address: Size, size: Size, users: Int, filling: u32 }

// A step's number picks one of the live runs. A huge run makes the pages double.
type Step = allocate(u8) | allocate_huge(u8) | share(u8) | release(u8)

test "a run is counted, and isn't overwritten, while it has a user" (steps: List<Step>) {
  var pages = Pages.new(), runs = List<Run>()
  for number, step in steps {
    match step {
      :allocate(n) | :allocate_huge(n) => {
        size = 1 + Int(n) * if step is :allocate(_) { 1 } else { 9 }
        address = pages.allocate(size)
        pages.words[address..address + max(size, reach)].fill(u32(number + 1))
        runs.push(Run { address, size, users: 1, filling: u32(number + 1) })
      }
      :share(pick) => if not runs.is_empty() {
        edit run = runs[Int(pick) % runs.size]
        pages.share(run.address)
        run.users += 1
      }
      :release(pick) => if not runs.is_empty() {
        edit run = runs[Int(pick) % runs.size]
        pages.release(run.address + run.size - 1)
        run.users -= 1
        runs.retain(other => other.users > 0)
      }
    }

    expect pages.words_in_use() >= runs.sum(run => run.size)
  }

  expect pages.words[..zero_words].all(word => word == 0)
  for run in runs {
    expect run.address + run.size + reach <= pages.words.size
    expect pages.words[run.address..run.address + run.size].all(word => word == run.filling)
    for _ in 0..run.users { pages.release(run.address) }
  }

  expect pages.words_in_use() == 0
}

// Expects that the pages have just these users. Each is the start and the size of a run.
pub fn expect_page_users(pages: Pages, runs: [(Int, Int)]) {
  var users = List.filled(pages.users.size, 0)
  users[0] += 1
  if pages.limit != 0 { users[pages.page_of(pages.limit - 1)] += 1 }
  for (start, size) in runs {
    users[pages.page_of(start)] += 1
    expect pages.page_of(start) == pages.page_of(start + size - 1)
    expect start + size <= pages.next or start >= pages.limit
  }

  stored_sizes = Map.of_pairs(runs.filter(((start, _)) => start >= zero_words))
  expect pages.words_in_use() >= stored_sizes.values().sum()
  expect pages.users == users
  expect pages.vacant.sorted()
    == List.filled_by(users.size, page => u32(page)).filter(page => users[page] == 0)
}
