// Ranges that may overlap, each with an id, in an interval tree: an AVL tree that's ordered by
// start, in which each node knows the highest end below it.

part proofs/range_tree

import ./hardware { Address, MemorySize, Range }

pub data Entry { id: Int, range: Range }

// A node's place in the list.
type Link = u32

// The first node stands for every empty subtree, so that heights and ends can be read with no test.
const nil: Link = 0

type Node {
  entry: Entry,
  highest_end: MemorySize,
  left: Link = nil,
  right: Link = nil,
  height: u8,

  // What's in the subtree that this node is the top of.
  entries: ProofOnly<SpecSet<Entry>> = proof_only(SpecSet<Entry>()),
  links: ProofOnly<SpecSet<Link>> = proof_only(SpecSet<Link>()),
}

// The nodes. While the tree is being changed, they make up several subtrees.
type Forest { nodes: List<Node>, vacant: List<Link> = [] }

pub type RangeTree { forest: Forest, root: Link = nil }
  claim is_tree(@forest.nodes, @root)
  claim every i, link in @forest.vacant {
    nil < link < @forest.nodes.size
      and not has_link(@forest.nodes, @root, link)
      and every j in 0..i { @forest.vacant[j] != link }
  }

pub spec fn RangeTree.has(self, entry: Entry) -> Bool { has_entry(@forest.nodes, @root, entry) }

// Whether any entry has this byte.
pub spec fn RangeTree.covers(self, address: Int) -> Bool {
  any entry: Entry { @has(entry) and entry.range.has(address) }
}

pub fn RangeTree.new() -> RangeTree {
  claim every entry: Entry { not result.has(entry) }

  unused = Entry { id: 0, range: Range { start: 0, end: 1 } }
  RangeTree { forest: Forest { nodes: [Node { entry: unused, highest_end: 0, height: 0 }] } }
}

// Adds an entry, whose id mustn't be in the tree.
pub fn RangeTree.insert(edit self, entry: Entry) {
  proved require every other: Entry {
    if @has(other) { other.id != entry.id }
  }

  claim every other: Entry { @has(other) == (other == entry or (old self).has(other)) }

  node = Node { entry, highest_end: entry.range.end, height: 1 }
  leaf = @forest.vacant.pop() else Link(@forest.nodes.size)
  if leaf == @forest.nodes.size { @forest.nodes.push(node) } else { @forest.nodes[leaf] = node }
  proof is_untouched(old @forest.nodes, @forest.nodes, @root)
  @root = @forest.insert_below(@root, leaf)
}

// Removes an entry, which has to be in the tree.
pub fn RangeTree.remove(edit self, entry: Entry) {
  proved require @has(entry)
  claim every other: Entry { @has(other) == (other != entry and (old self).has(other)) }

  @root = @forest.remove_below(@root, entry)
}

// Adds each entry that shares a byte with the range to a list, in order of their starts.
pub fn RangeTree.add_overlapping(self, range: Range, edit found: List<Entry>) {
  claim every entry: Entry {
    found.count_of(entry)
      == (old found).count_of(entry) + Int(@has(entry) and entry.range.overlaps(range))
  }

  @forest.search_below(@root, range, edit found)
}

// Returns the first run of the range's bytes that no entry covers.
pub fn RangeTree.first_gap(self, range: Range) -> Range? {
  claim if result is some(gap) {
    range.start <= gap.start
      and gap.end <= range.end
      and every address in range.start..gap.end { @covers(address) == (address < gap.start) }
  } else {
    every address in range.start..range.end { @covers(address) }
  }

  var at: MemorySize = range.start
  while at < range.end {
    invariant at >= range.start and every address in range.start..at { @covers(address) }

    (reach, next_start) = @look_around(at, range.end)
    if reach == at { return Range { start: at, end: next_start } }
    at = reach
  }

  none
}

// Returns how far the entries that have started by `at` reach, and where the next one starts, or
// `limit` if that's sooner.
fn RangeTree.look_around(self, at: Address, limit: MemorySize) -> (MemorySize, MemorySize) {
  claim result.0 >= at and result.1 <= limit
  claim every address in at..result.0 { @covers(address) }
  claim every entry: Entry {
    if @has(entry) {
      if entry.range.start <= at {
        entry.range.end <= result.0
      } else {
        entry.range.start >= result.1
      }
    }
  }

  var reach: MemorySize = at, next_start = limit, link = @root
  while link != nil {
    invariant every entry: Entry {
      if has_entry(@forest.nodes, link, entry) { @has(entry) }
    }

    invariant every entry: Entry {
      if @has(entry) and not has_entry(@forest.nodes, link, entry) {
        if entry.range.start <= at {
          entry.range.end <= reach
        } else {
          entry.range.start >= next_start
        }
      }
    }

    node = @forest.nodes[link]
    proof ends_are_known(@forest.nodes, node.left)
    if node.entry.range.start <= at {
      reach = max(reach, max(node.entry.range.end, @forest.nodes[node.left].highest_end))
      link = node.right
    } else {
      next_start = min(next_start, node.entry.range.start)
      link = node.left
    }
  }

  (reach, next_start)
}

// allow(may-not-terminate): each call goes one level down a balanced tree.
fn Forest.search_below(self, top: Link, range: Range, edit found: List<Entry>) {
  proved require is_tree(@nodes, top)
  claim every entry: Entry {
    found.count_of(entry) == (old found).count_of(entry) + Int(is_match(@nodes, top, range, entry))
  }

  var link = top
  while @nodes[link].highest_end > range.start {
    invariant every entry: Entry {
      found.count_of(entry) + Int(is_match(@nodes, link, range, entry))
        == (old found).count_of(entry) + Int(is_match(@nodes, top, range, entry))
    }

    node = @nodes[link]
    proof ends_are_known(@nodes, node.left)
    if node.entry.range.start >= range.end {
      link = node.left
      continue
    }

    if @nodes[node.left].highest_end > range.start { @search_below(node.left, range, edit found) }
    if node.entry.range.end > range.start { found.push(node.entry) }
    link = node.right
  }

  proof ends_are_known(@nodes, link)
}

fn Entry.is_before(self, other: Entry) -> Bool {
  (@range.start, @id) < (other.range.start, other.id)
}

// This and the functions below return the new top of the subtree that they change.
// allow(may-not-terminate): each call goes one level down a balanced tree.
fn Forest.insert_below(edit self, top: Link, leaf: Link) -> Link {
  proved require is_tree(@nodes, top), nil < leaf < @nodes.size, not has_link(@nodes, top, leaf)
  proved require every entry: Entry {
    if has_entry(@nodes, top, entry) { entry.id != @nodes[leaf].entry.id }
  }

  claim is_tree(@nodes, result), @nodes.size == old @nodes.size, @vacant == old @vacant
  claim every entry: Entry {
    has_entry(@nodes, result, entry)
      == (entry == (old @nodes)[leaf].entry or has_entry(old @nodes, top, entry))
  }

  claim every link: Link {
    has_link(@nodes, result, link) == (link == leaf or has_link(old @nodes, top, link))
  }

  claim every link: Link {
    has_link(@nodes, result, link) or is_same(old @nodes, @nodes, link)
  }

  if top == nil { return @attach(nil, leaf, nil) }
  node = @nodes[top]
  if @nodes[leaf].entry.is_before(node.entry) {
    left = @insert_below(node.left, leaf)
    proof is_untouched(old @nodes, @nodes, node.right)
    @join(left, top, node.right)
  } else {
    right = @insert_below(node.right, leaf)
    proof is_untouched(old @nodes, @nodes, node.left)
    @join(node.left, top, right)
  }
}

// allow(may-not-terminate): each call goes one level down a balanced tree.
fn Forest.remove_below(edit self, top: Link, entry: Entry) -> Link {
  proved require is_tree(@nodes, top), has_entry(@nodes, top, entry)
  claim is_tree(@nodes, result), @nodes.size == old @nodes.size
  claim every other: Entry {
    has_entry(@nodes, result, other) == (other != entry and has_entry(old @nodes, top, other))
  }

  claim @vacant.size == old @vacant.size + 1, @vacant[..old @vacant.size] == old @vacant
  claim has_link(old @nodes, top, @vacant[old @vacant.size])
  claim every link: Link {
    has_link(@nodes, result, link)
      == (link != @vacant[old @vacant.size] and has_link(old @nodes, top, link))
  }

  claim every link: Link {
    has_link(old @nodes, top, link) or is_same(old @nodes, @nodes, link)
  }

  if top == nil { panic("only an entry that's in the tree is removed") }
  node = @nodes[top]
  if entry.is_before(node.entry) {
    left = @remove_below(node.left, entry)
    proof is_untouched(old @nodes, @nodes, node.right)
    return @join(left, top, node.right)
  }

  if node.entry.is_before(entry) {
    right = @remove_below(node.right, entry)
    proof is_untouched(old @nodes, @nodes, node.left)
    return @join(node.left, top, right)
  }

  @vacant.push(top)
  if node.right == nil { return node.left }
  (successor, rest) = @detach_first(node.right)
  proof is_untouched(old @nodes, @nodes, node.left)
  @join(node.left, successor, rest)
}

// Returns a subtree's first node, and the top of what's left without it.
// allow(may-not-terminate): each call goes one level down a balanced tree.
fn Forest.detach_first(edit self, top: Link) -> (Link, Link) {
  proved require is_tree(@nodes, top), top != nil
  claim can_join(@nodes, nil, result.0, result.1),
    @nodes.size == old @nodes.size,
    @vacant == old @vacant
  claim holds_all(old @nodes, top, @nodes, nil, result.0, result.1)
  claim every link: Link {
    has_link(old @nodes, top, link) or is_same(old @nodes, @nodes, link)
  }

  node = @nodes[top]
  if node.left == nil { return (top, node.right) }
  (first, rest) = @detach_first(node.left)
  proof is_untouched(old @nodes, @nodes, node.right)
  (first, @join(rest, top, node.right))
}

// Makes a balanced tree from a node and two subtrees whose heights differ by at most two.
fn Forest.join(edit self, left: Link, middle: Link, right: Link) -> Link {
  proved require can_join(@nodes, left, middle, right)
  claim is_joined(old self, left, middle, right, self, result)

  if @height(left) > @height(right) + 1 {
    is_straight = @height(@nodes[left].left) >= @height(@nodes[left].right)
    if is_straight {
      @rotate_right(left, middle, right)
    } else {
      @rotate_left_right(left, middle, right)
    }
  } else if @height(right) > @height(left) + 1 {
    is_straight = @height(@nodes[right].right) >= @height(@nodes[right].left)
    if is_straight {
      @rotate_left(left, middle, right)
    } else {
      @rotate_right_left(left, middle, right)
    }
  } else {
    @attach(left, middle, right)
  }
}

// Joins the three with the left subtree's right child as the new top.
fn Forest.rotate_left_right(edit self, left: Link, middle: Link, right: Link) -> Link {
  proved require can_join(@nodes, left, middle, right), left != nil, @nodes[left].right != nil
  claim is_joined(old self, left, middle, right, self, result)

  proof take_apart(@nodes, left)
  turned = @rotate_left(@nodes[left].left, left, @nodes[left].right)
  proof can_replace(old self, self, left, turned, middle, right)
  @rotate_right(turned, middle, right)
}

// Joins the three with the right subtree's left child as the new top.
fn Forest.rotate_right_left(edit self, left: Link, middle: Link, right: Link) -> Link {
  proved require can_join(@nodes, left, middle, right), right != nil, @nodes[right].left != nil
  claim is_joined(old self, left, middle, right, self, result)

  proof take_apart(@nodes, right)
  turned = @rotate_right(@nodes[right].left, right, @nodes[right].right)
  proof can_replace(old self, self, right, turned, middle, left)
  @rotate_left(left, middle, turned)
}

// Joins the three with the left subtree's top as the new top.
fn Forest.rotate_right(edit self, left: Link, middle: Link, right: Link) -> Link {
  proved require can_join(@nodes, left, middle, right), left != nil
  claim is_joined(old self, left, middle, right, self, result), result != nil

  (outer, inner) = (@nodes[left].left, @nodes[left].right)
  proof take_apart(@nodes, left)
  @attach(outer, left, @attach(inner, middle, right))
}

// Joins the three with the right subtree's top as the new top.
fn Forest.rotate_left(edit self, left: Link, middle: Link, right: Link) -> Link {
  proved require can_join(@nodes, left, middle, right), right != nil
  claim is_joined(old self, left, middle, right, self, result), result != nil

  (inner, outer) = (@nodes[right].left, @nodes[right].right)
  proof take_apart(@nodes, right)
  lower = @attach(left, middle, inner)

  // These steps make the proof much quicker, which every project that imports this has to repeat.
  proof {
    is_untouched(old @nodes, @nodes, outer)
    prove @nodes[right] == (old @nodes)[right] and not has_link(@nodes, lower, right)
    prove every link: Link {
      not (has_link(@nodes, lower, link) and has_link(@nodes, outer, link))
    }

    prove every entry: Entry {
      if has_entry(old @nodes, left, entry) { entry.is_before(@nodes[right].entry) }
    }

    prove can_join(@nodes, lower, right, outer)
  }

  @attach(lower, right, outer)
}

fn Forest.attach(edit self, left: Link, middle: Link, right: Link) -> Link {
  proved require can_join(@nodes, left, middle, right)
  claim is_joined(old self, left, middle, right, self, result), result == middle
  claim every link: Link { link == middle or is_same(old @nodes, @nodes, link) }
  claim every top: Link {
    if is_tree(old @nodes, top) and not has_link(old @nodes, top, middle) { is_tree(@nodes, top) }
  }

  height = max(@height(left), @height(right)) + 1
  highest_below = max(@nodes[left].highest_end, @nodes[right].highest_end)
  entry = @nodes[middle].entry
  @nodes[middle] = Node {
    entry,
    highest_end: max(entry.range.end, highest_below),
    left,
    right,
    height,
    entries: proof_only(@nodes[left].entries.union(@nodes[right].entries).with_key(entry)),
    links: proof_only(@nodes[left].links.union(@nodes[right].links).with_key(middle)),
  }

  prove every top: Link {
    if is_tree(old @nodes, top) and not has_link(old @nodes, top, middle) { is_tree(@nodes, top) }
  } by {
    is_untouched(old @nodes, @nodes, top)
  }

  middle
}

fn Forest.height(self, link: Link) -> u8 { @nodes[link].height }
