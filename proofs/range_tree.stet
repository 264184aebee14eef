// What it means for some nodes to form an interval tree, and some facts about one.

part of range_tree

spec fn has_entry(nodes: [Node], top: Link, entry: Entry) -> Bool {
  top < nodes.size and nodes[top].entries.has(entry)
}

spec fn has_link(nodes: [Node], top: Link, link: Link) -> Bool {
  top < nodes.size and nodes[top].links.has(link)
}

spec fn is_match(nodes: [Node], top: Link, range: Range, entry: Entry) -> Bool {
  has_entry(nodes, top, entry) and entry.range.start < range.end and range.start < entry.range.end
}

spec fn is_same(before: [Node], after: [Node], link: Link) -> Bool {
  link >= before.size or (link < after.size and after[link] == before[link])
}

// The entries are in order, each node knows the highest end below it, and no node is used twice.
spec fn is_tree(nodes: [Node], top: Link) -> Bool {
  opaque

  decreases if top < nodes.size { Int(nodes[top].height) } else { 0 }
  claim if result { top < nodes.size and is_nil_empty(nodes) }
  claim if result {
    every link: Link {
      if has_link(nodes, top, link) { nil < link < nodes.size }
    }
  }

  if top >= nodes.size or not is_nil_empty(nodes) { return false }
  if top == nil { return true }
  node = nodes[top]
  node.left < nodes.size
    and node.right < nodes.size
    and nodes[node.left].height < node.height
    and nodes[node.right].height < node.height
    and is_tree(nodes, node.left)
    and is_tree(nodes, node.right)
    and are_in_order(nodes, node.left, top, node.right)
    and holds_all(nodes, top, nodes, node.left, top, node.right)
    and node.highest_end
      == max(node.entry.range.end, max(nodes[node.left].highest_end, nodes[node.right].highest_end))
}

spec fn is_nil_empty(nodes: [Node]) -> Bool {
  nodes.size > 0
    and nodes[nil].height == 0
    and nodes[nil].highest_end == 0
    and (every entry: Entry { not has_entry(nodes, nil, entry) })
    and (every link: Link { not has_link(nodes, nil, link) })
}

// Whether a node comes between two subtrees, and the three have no node in common.
spec fn are_in_order(nodes: [Node], left: Link, middle: Link, right: Link) -> Bool {
  nil < middle < nodes.size
    and (every entry: Entry {
      if has_entry(nodes, left, entry) { entry.is_before(nodes[middle].entry) }
    })
    and (every entry: Entry {
      if has_entry(nodes, right, entry) { nodes[middle].entry.is_before(entry) }
    })
    and not has_link(nodes, left, middle)
    and not has_link(nodes, right, middle)
    and (every link: Link {
      not (has_link(nodes, left, link) and has_link(nodes, right, link))
    })
}

spec fn can_join(nodes: [Node], left: Link, middle: Link, right: Link) -> Bool {
  is_tree(nodes, left) and is_tree(nodes, right) and are_in_order(nodes, left, middle, right)
}

// Whether a subtree of `whole` holds just what a node and two subtrees of `parts` do.
spec fn holds_all(
  whole: [Node],
  top: Link,
  parts: [Node],
  left: Link,
  middle: Link,
  right: Link,
) -> Bool {
  middle < parts.size
    and (every entry: Entry {
      has_entry(whole, top, entry)
        == (entry == parts[middle].entry
          or has_entry(parts, left, entry)
          or has_entry(parts, right, entry))
    })
    and (every link: Link {
      has_link(whole, top, link)
        == (link == middle or has_link(parts, left, link) or has_link(parts, right, link))
    })
}

// Whether a node and two subtrees became the subtree at `top`, and nothing else changed.
spec fn is_joined(
  before: Forest,
  left: Link,
  middle: Link,
  right: Link,
  after: Forest,
  top: Link,
) -> Bool {
  is_tree(after.nodes, top)
    and after.nodes.size == before.nodes.size
    and after.vacant == before.vacant
    and holds_all(after.nodes, top, before.nodes, left, middle, right)
    and every link: Link {
      has_link(after.nodes, top, link) or is_same(before.nodes, after.nodes, link)
    }
}

// A subtree survives changes to other nodes.
proof fn is_untouched(before: [Node], after: [Node], top: Link) {
  require is_tree(before, top), is_same(before, after, nil)
  require every link: Link {
    if has_link(before, top, link) { is_same(before, after, link) }
  }

  decreases before[top].height
  claim is_tree(after, top), after[top] == before[top]

  if top != nil {
    is_untouched(before, after, before[top].left)
    is_untouched(before, after, before[top].right)
  }
}

proof fn ends_are_known(nodes: [Node], top: Link) {
  require is_tree(nodes, top)
  decreases nodes[top].height
  claim every entry: Entry {
    if has_entry(nodes, top, entry) { entry.range.end <= nodes[top].highest_end }
  }

  claim top == nil or any entry: Entry {
    has_entry(nodes, top, entry) and entry.range.end == nodes[top].highest_end
  }

  if top != nil {
    ends_are_known(nodes, nodes[top].left)
    ends_are_known(nodes, nodes[top].right)
  }
}

proof fn take_apart(nodes: [Node], top: Link) {
  require is_tree(nodes, top), top != nil
  claim can_join(nodes, nodes[top].left, top, nodes[top].right)
  claim holds_all(nodes, top, nodes, nodes[top].left, top, nodes[top].right)
}

// A subtree that's rearranged has what it had, and its parent and sibling are as they were.
proof fn can_replace(
  before: Forest,
  after: Forest,
  top: Link,
  new_top: Link,
  parent: Link,
  sibling: Link,
) {
  require is_tree(before.nodes, top), top != nil, is_tree(before.nodes, sibling)
  require is_joined(before, before.nodes[top].left, top, before.nodes[top].right, after, new_top)
  require not has_link(before.nodes, top, parent), parent < before.nodes.size
  require every link: Link {
    not (has_link(before.nodes, top, link) and has_link(before.nodes, sibling, link))
  }

  claim every entry: Entry {
    has_entry(after.nodes, new_top, entry) == has_entry(before.nodes, top, entry)
  }

  claim every link: Link {
    has_link(after.nodes, new_top, link) == has_link(before.nodes, top, link)
  }

  claim is_tree(after.nodes, sibling), after.nodes[sibling] == before.nodes[sibling]
  claim after.nodes[parent] == before.nodes[parent]

  take_apart(before.nodes, top)
  is_untouched(before.nodes, after.nodes, sibling)
}
