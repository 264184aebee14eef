// Ranges that may overlap, each with an id, in an interval tree: an AVL tree that's ordered by
// start, in which each node knows the highest end below it.

import ./hardware { MemorySize, Range }

pub data Entry { id: Int, range: Range }

// A node's place in the list.
type Link = u32

// The first node stands for every empty subtree, so that heights and ends can be read with no test.
const nil: Link = 0

type Node { entry: Entry, highest_end: MemorySize, left: Link = nil, right: Link = nil, height: u8 }

pub type RangeTree { nodes: List<Node>, vacant: List<Link> = [], root: Link = nil }

pub fn RangeTree.new() -> RangeTree {
  unused = Entry { id: 0, range: Range { start: 0, end: 1 } }
  RangeTree { nodes: [Node { entry: unused, highest_end: 0, height: 0 }] }
}

// Adds an entry, whose id mustn't be in the tree.
pub fn RangeTree.insert(edit self, entry: Entry) {
  node = Node { entry, highest_end: entry.range.end, height: 1 }
  leaf = @vacant.pop() else Link(@nodes.size)
  if leaf == @nodes.size { @nodes.push(node) } else { @nodes[leaf] = node }
  @root = @insert_below(@root, leaf)
}

// Removes an entry, which has to be in the tree.
pub fn RangeTree.remove(edit self, entry: Entry) { @root = @remove_below(@root, entry) }

// Visits each entry that shares a byte with the range, in order of their starts.
pub fn RangeTree.each_overlapping(self, range: Range, visit: fn(Entry)) {
  @visit_below(@root, range, visit)
}

// Visits each longest part of the range that no entry covers, in order.
pub fn RangeTree.each_gap(self, range: Range, visit: fn(Range)) {
  var at: MemorySize = range.start
  while at < range.end {
    // One descent finds how far the entries that have started reach, and where the next one starts.
    var reach = at, next_start = range.end, link = @root
    while link != nil {
      node = @nodes[link]
      if node.entry.range.start <= at {
        reach = max(reach, max(node.entry.range.end, @nodes[node.left].highest_end))
        link = node.right
      } else {
        next_start = min(next_start, node.entry.range.start)
        link = node.left
      }
    }

    if reach > at {
      at = reach
    } else {
      visit(Range { start: at, end: next_start })
      at = next_start
    }
  }
}

// allow(may-not-terminate): each call goes one level down a balanced tree.
fn RangeTree.visit_below(self, top: Link, range: Range, visit: fn(Entry)) {
  var link = top
  while @nodes[link].highest_end > range.start {
    node = @nodes[link]
    if node.entry.range.start >= range.end {
      link = node.left
      continue
    }

    if @nodes[node.left].highest_end > range.start { @visit_below(node.left, range, visit) }
    if node.entry.range.end > range.start { visit(node.entry) }
    link = node.right
  }
}

fn Entry.is_before(self, other: Entry) -> Bool {
  (@range.start, @id) < (other.range.start, other.id)
}

// This and the functions below return the new top of the subtree that they change.
// allow(may-not-terminate): each call goes one level down a balanced tree.
fn RangeTree.insert_below(edit self, top: Link, leaf: Link) -> Link {
  if top == nil { return leaf }
  node = @nodes[top]
  if @nodes[leaf].entry.is_before(node.entry) {
    @join(@insert_below(node.left, leaf), top, node.right)
  } else {
    @join(node.left, top, @insert_below(node.right, leaf))
  }
}

// allow(may-not-terminate): each call goes one level down a balanced tree.
fn RangeTree.remove_below(edit self, top: Link, entry: Entry) -> Link {
  if top == nil { panic("only an entry that's in the tree is removed") }
  node = @nodes[top]
  if entry.is_before(node.entry) {
    return @join(@remove_below(node.left, entry), top, node.right)
  }

  if node.entry.is_before(entry) {
    return @join(node.left, top, @remove_below(node.right, entry))
  }

  @vacant.push(top)
  if node.right == nil { return node.left }
  (successor, rest) = @detach_first(node.right)
  @join(node.left, successor, rest)
}

// Returns a subtree's first node, and the top of what's left without it.
// allow(may-not-terminate): each call goes one level down a balanced tree.
fn RangeTree.detach_first(edit self, top: Link) -> (Link, Link) {
  node = @nodes[top]
  if node.left == nil { return (top, node.right) }
  (first, rest) = @detach_first(node.left)
  (first, @join(rest, top, node.right))
}

// Makes a balanced tree from a node and two subtrees whose heights differ by at most two.
fn RangeTree.join(edit self, left: Link, middle: Link, right: Link) -> Link {
  if @height(left) > @height(right) + 1 {
    (outer, inner) = (@nodes[left].left, @nodes[left].right)
    if @height(outer) >= @height(inner) {
      return @attach(outer, left, @attach(inner, middle, right))
    }

    split = @nodes[inner]
    @attach(@attach(outer, left, split.left), inner, @attach(split.right, middle, right))
  } else if @height(right) > @height(left) + 1 {
    (inner, outer) = (@nodes[right].left, @nodes[right].right)
    if @height(outer) >= @height(inner) {
      return @attach(@attach(left, middle, inner), right, outer)
    }

    split = @nodes[inner]
    @attach(@attach(left, middle, split.left), inner, @attach(split.right, right, outer))
  } else {
    @attach(left, middle, right)
  }
}

fn RangeTree.attach(edit self, left: Link, middle: Link, right: Link) -> Link {
  height = max(@height(left), @height(right)) + 1
  highest_below = max(@nodes[left].highest_end, @nodes[right].highest_end)
  entry = @nodes[middle].entry
  @nodes[middle] = Node {
    entry,
    highest_end: max(entry.range.end, highest_below),
    left,
    right,
    height,
  }

  middle
}

fn RangeTree.height(self, link: Link) -> u8 { @nodes[link].height }
