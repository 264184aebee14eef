type Change { start: u8, extra_bytes: u8, is_watched: Bool }

// The changes fall around the edge between the first two pages.
const base = 4096 - 128

fn Change.range(self) -> Range {
  Range { start: base + Int(@start), end: base + Int(@start) + 1 + Int(@extra_bytes) }
}

// Returns a Coverage of two pages, and a plain list that says the same.
fn after_changes(changes: [Change]) -> (Coverage, List<Bool>) {
  var coverage = Coverage.new(8192), plain = List.filled(8192, false)
  for change in changes {
    range = change.range()
    coverage.set(range, change.is_watched)
    plain[range.start..range.end].fill(change.is_watched)
  }

  (coverage, plain)
}

test "has_any agrees with a plain list" (changes: List<Change>) {
  (coverage, plain) = after_changes(changes)
  for start in base - 8..base + 520 {
    for end in start + 1..=start + 8 {
      expect coverage.has_any(Range { start, end }) == plain[start..end].has(true)
    }
  }
}

test "the last byte of memory can be watched" {
  var coverage = Coverage.new(4096)
  coverage.set(Range { start: 4095, end: 4096 }, true)
  expect coverage.has_any(Range { start: 4095, end: 4096 })
  expect not coverage.has_any(Range { start: 4087, end: 4095 })
}

fn Coverage.spans(self, page: PageNumber) -> List<(Int, Int)> {
  var spans = List<Span>()
  @add_spans(page, edit spans)
  spans.map(span => (span.start, span.size()))
}

// Takes the largest span that fits at each watched byte.
fn plain_spans(plain: [Bool], page: PageNumber) -> List<(Int, Int)> {
  var spans = List<(Int, Int)>(), at = page * 4096
  while at < (page + 1) * 4096 {
    if not plain[at] {
      at += 1
      continue
    }

    var size = 8
    while at % size != 0 or plain[at..at + size].has(false) { size /= 2 }
    spans.push((at, size))
    at += size
  }

  spans
}

test "a page's spans and their count agree with a plain split" (changes: List<Change>) {
  (coverage, plain) = after_changes(changes)
  for page in 0..2 {
    expect coverage.spans(page) == plain_spans(plain, page)
    expect coverage.span_count(page) == coverage.spans(page).size
  }
}

test "an unaligned range is split, and ranges that touch are joined" {
  var coverage = Coverage.new(4096)
  coverage.set(Range { start: 1, end: 19 }, true)
  expect coverage.spans(0) == [(1, 1), (2, 2), (4, 4), (8, 8), (16, 2), (18, 1)]
  coverage.set(Range { start: 0, end: 1 }, true)
  expect coverage.spans(0) == [(0, 8), (8, 8), (16, 2), (18, 1)]
}
