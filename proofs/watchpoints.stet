// The terms and lemmas that the watcher's claims need only among themselves.

part of watchpoints

spec fn Watcher.is_bitmap_right(self) -> Bool {
  every address: Int { @coverage.is_watched(address) == @tree.covers(address) }
}

spec fn knows_need(planner: Planner, coverage: Coverage, page: PageNumber) -> Bool {
  planner.need_of(page)
    == if coverage.spans_on(page) <= hardware.register_count { coverage.spans_on(page) } else { 0 }
}

// Whether every marked byte traps, and no page that has won registers is still trapped.
spec fn Watcher.is_trapping(self) -> Bool {
  @can_install()
    and (every page in @planner.holders { @installed.has(page) })
    and (every page in @installed { not @target.traps_page(page) })
    and every address: Int {
      if @coverage.is_watched(address) { @target.traps_byte(address) }
    }
}

// Whether the only watched pages that aren't trapped are those that install_plan will see to.
spec fn Watcher.can_install(self) -> Bool {
  every address: Int {
    if @coverage.is_watched(address) { @is_seen_to(address / page_size) }
  }
}

spec fn Watcher.is_seen_to(self, page: Int) -> Bool {
  @target.traps_page(page) or @installed.any(each => each == page)
}

spec fn Watcher.has_same_watches(self, other: Watcher<T>) -> Bool {
  identical(@states, other.states) and identical(@tree, other.tree) and @last_id == other.last_id
}

spec fn Watcher.has_set_gaps(
  self,
  before: Watcher<T>,
  start: Int,
  end: Int,
  is_watched: Bool,
) -> Bool {
  every address: Int {
    @coverage.is_watched(address)
      == if start <= address < end and not before.tree.covers(address) {
        is_watched
      } else {
        before.coverage.is_watched(address)
      }
  }
}

spec fn Watcher.is_quiet_since(self, before: T) -> Bool {
  before.writes().is_prefix_of(@target.writes()) and every address: Int {
    if @tree.covers(address) { @target.has_left_alone(address, before) }
  }
}

proof fn tree_has_the_watches<T: Target + Owned>(watcher: Watcher<T>) {
  claim every address: Int { watcher.watches(address) == watcher.tree.covers(address) }

  prove every id: WatchId {
    if watcher.range_of(id) is some(range) { watcher.tree.has(Entry { id: Int(id), range }) }
  }
}

proof fn holds_part<T: Target + Owned>(
  target: T,
  whole: SmallRange,
  value: u64,
  part: SmallRange,
  part_value: u64,
) {
  require target.holds(whole, value), whole.start <= part.start, part.end <= whole.end
  require every i in 0..8 {
    u8.wrap(part_value >> (8 * i))
      == if i < part.size() { u8.wrap(value >> (8 * (part.start - whole.start + i))) } else { 0 }
  }

  claim target.holds(part, part_value)
}
