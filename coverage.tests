type Change { start: u8, extra_bytes: u8, is_watched: Bool }

// The changes fall around the edge between the first two pages.
const base = 4096 - 128

fn Change.range(self) -> Range {
  Range { start: base + Int(@start), end: base + Int(@start) + 1 + Int(@extra_bytes) }
}

// Returns a Coverage of two pages, and a plain list that says the same.
fn after_changes(changes: [Change]) -> (Coverage, List<Bool>) {
  var coverage = Coverage.new(8192), plain = List.filled(8192, false)
  for change in changes {
    range = change.range()
    coverage.set(range, change.is_watched)
    plain[range.start..range.end].fill(change.is_watched)
  }

  (coverage, plain)
}

test "has_any agrees with a plain list" (changes: List<Change>) {
  (coverage, plain) = after_changes(changes)
  for start in base - 8..base + 520 {
    for end in start + 1..=start + 8 {
      expect coverage.has_any(Range { start, end }) == plain[start..end].has(true)
    }
  }
}

test "the last byte of memory can be watched" {
  var coverage = Coverage.new(4096)
  coverage.set(Range { start: 4095, end: 4096 }, true)
  expect coverage.has_any(Range { start: 4095, end: 4096 })
  expect not coverage.has_any(Range { start: 4087, end: 4095 })
}
