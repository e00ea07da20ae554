// Copies rows for the mover, and lends it their headers to note where each one is going.
part of rows

// Returns a copy of a row, which has one user.
pub fn Rows.duplicate(edit self, row: Row) -> Row {
  (size, window_size) = (@size_of(row), @window(row).size)
  start = @pages.allocate(size)
  @pages.words.copy_items(row.header() - window_size, start, size)
  row.at(start + window_size)
}

// Like `duplicate`, for a row that's stored elsewhere.
pub fn Rows.copy_of(edit self, source: Rows, row: Row) -> Row {
  if row == empty_row { return @share(row) }
  (size, window_size) = (source.size_of(row), source.window(row).size)
  (start, from) = (@pages.allocate(size), row.header() - window_size)
  @pages.words[start..start + size].copy_from(source.pages.words[from..from + size])
  row.at(start + window_size)
}

pub fn Rows.header_bits(self, row: Row) -> u64 {
  u64(@pages.words[row.header()]) | (u64(@pages.words[row.header() + 1]) << 32)
}

// Stores a number in a row's header, and returns what was there. The row can't be read until that's
// put back.
pub fn Rows.swap_header(edit self, row: Row, bits: u64) -> u64 {
  previous = @header_bits(row)
  @pages.words[row.header()] = u32.wrap(bits)
  @pages.words[row.header() + 1] = u32(bits >> 32)
  previous
}
