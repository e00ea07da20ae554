test "a counter gets the narrowest width that holds it" {
  width = each(Width.all)
  expect Width.holding(width.largest) == width
  if width != :bits32 {
    expect Width.holding(width.largest + 1).bits == 2 * width.bits
  }
}
