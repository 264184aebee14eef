// The terms that the traps' claims need only among themselves.

part of traps

spec fn Traps.is_bitmap_right(self) -> Bool {
  every address: Int { @coverage.is_watched(address) == @tree.covers(address) }
}

spec fn knows_need(planner: Planner, coverage: Coverage, page: PageNumber) -> Bool {
  planner.need_of(page)
    == if coverage.spans_on(page) <= hardware.register_count { coverage.spans_on(page) } else { 0 }
}

// Whether every marked byte traps, and no page that has won registers is still trapped.
spec fn Traps.is_trapping<T: Target + Owned>(self, target: T) -> Bool {
  @can_install(target)
    and (every page in @planner.holders { @installed.has(page) })
    and (every page in @installed { not target.traps_page(page) })
    and every address: Int {
      if @coverage.is_watched(address) { target.traps_byte(address) }
    }
}

// Whether the only watched pages that aren't trapped are those that install_plan will see to.
spec fn Traps.can_install<T: Target + Owned>(self, target: T) -> Bool {
  every address: Int {
    if @coverage.is_watched(address) { @is_seen_to(target, address / page_size) }
  }
}

spec fn Traps.is_seen_to<T: Target + Owned>(self, target: T, page: Int) -> Bool {
  target.traps_page(page) or @installed.any(each => each == page)
}

// Whether a step has left the program's data alone, and install_plan can still finish the job.
spec fn Traps.stays_installable<T: Target + Owned>(
  self,
  target: T,
  before: Traps,
  target_before: T,
) -> Bool {
  if T.is_proved and before.can_install(target_before) {
    @can_install(target) and target.has_same_data(target_before)
  }
}

// Whether the bytes of a range that are neither kept nor in the tree have been set, and no others.
spec fn Traps.has_set_gaps(
  self,
  before: Traps,
  range: Range,
  kept: Range?,
  is_watched: Bool,
) -> Bool {
  every address: Int {
    @coverage.is_watched(address)
      == if range.has(address)
          and not (kept is some(middle) and middle.has(address))
          and not before.tree.covers(address) {
            is_watched
          } else {
            before.coverage.is_watched(address)
          }
  }
}
