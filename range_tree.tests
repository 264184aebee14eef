import random

fn random_range(edit rng: random.Rng) -> Range {
  start = rng.below(200)
  Range { start, end: start + 1 + rng.below(if rng.chance(0.1) { 60 } else { 5 }) }
}

// Returns a subtree's height, and expects each of its nodes to be balanced.
fn Forest.checked_height(self, top: Link) -> Int {
  if top == nil { return 0 }
  (left, right) = (@checked_height(@nodes[top].left), @checked_height(@nodes[top].right))
  expect (left - right).abs() <= 1 and @nodes[top].height == max(left, right) + 1
  max(left, right) + 1
}

fn RangeTree.gaps(self, range: Range) -> List<Range> {
  gap = @first_gap(range) else return []
  if gap.end == range.end { [gap] } else { [gap] + @gaps(Range { start: gap.end, end: range.end }) }
}

fn plain_gaps(entries: [Entry], range: Range) -> List<Range> {
  var gaps = List<Range>()
  for at in range.start..range.end {
    if entries.any(entry => entry.range.start <= at < entry.range.end) { continue }
    if gaps.last() is some(last) and last.end == at {
      gaps[gaps.size - 1] = Range { start: last.start, end: at + 1 }
    } else {
      gaps.push(Range { start: at, end: at + 1 })
    }
  }

  gaps
}

test "the tree stays balanced, and finds what a search of a plain list finds" (seed: u32) {
  var rng = random.new(seed), tree = RangeTree.new(), entries = List<Entry>()
  for id in 0..150 {
    // The tree grows at first, and then shrinks.
    if entries.is_empty() or rng.below(150) >= id {
      entry = Entry { id, range: random_range(edit rng) }
      tree.insert(entry)
      entries.push(entry)
    } else {
      tree.remove(entries.remove(rng.below(entries.size)))
    }

    _ = tree.forest.checked_height(tree.root)
    range = random_range(edit rng)
    var found = List<Entry>()
    tree.add_overlapping(range, edit found)
    expected =
      entries.filter(entry => entry.range.start < range.end and range.start < entry.range.end)
    expect found == expected.sorted_by(entry => entry.range.start)
    expect tree.gaps(range) == plain_gaps(entries, range)
  }
}

test "entries that come in order, or all at one address, make a shallow tree" {
  stride = each(0, 1)
  var tree = RangeTree.new()
  for id in 0..1023 {
    tree.insert(Entry { id, range: Range { start: id * stride, end: 2000 } })
  }

  expect tree.forest.checked_height(tree.root) == 10
}

test "a steady turnover of entries needs no more memory" {
  var tree = RangeTree.new()
  for id in 0..100 {
    entry = Entry { id, range: Range { start: id, end: 200 } }
    tree.insert(entry)
    tree.remove(entry)
  }

  expect tree.forest.nodes.size == 2
}
