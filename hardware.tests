fn bytes(start: Address, end: MemorySize) -> Range { Range { start, end } }

test "ranges overlap if they share one byte, and not if they only touch" {
  expect bytes(0, 5).overlaps(bytes(4, 9)) and bytes(4, 9).overlaps(bytes(0, 5))
  expect not bytes(0, 4).overlaps(bytes(4, 9)) and not bytes(4, 9).overlaps(bytes(0, 4))
  expect bytes(0, 5).intersection(bytes(4, 9)) == bytes(4, 5)
  expect bytes(0, 9).intersection(bytes(2, 4)) == bytes(2, 4)
}

test "a range that ends on a page's edge stays off the next page" {
  expect bytes(4090, 4096).first_page() == 0 and bytes(4090, 4096).last_page() == 0
  expect bytes(4090, 4097).last_page() == 1
}

test "a span is a power of two up to 8 bytes, and is aligned to its size" {
  sizes_at = [8, 9, 10, 12].map(start => {
    List.filled_by(16, i => i + 1).filter(size => Span.of(bytes(start, start + size)) is not none)
  })

  expect sizes_at == [[1, 2, 4, 8], [1], [1, 2], [1, 2, 4]]
}

expect "{bytes(16, 255)}" == "0x10..0xff"
