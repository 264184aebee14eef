// Keeps a machine's page traps and watch registers in step with the watches that are on.
//
// Between the public calls here, each watched byte is in a register's span or on a trapped page.
// During one, a page that changes is trapped at once if it has a watched byte, and the registers
// only change hands in the planner. install_plan then gives the machine the outcome.

part proofs/traps

import ./coverage { Coverage }
import ./hardware { MemorySize, PageNumber, Range, SmallRange, Span, Target, page_size }
import ./planner { Planner }
import ./range_tree { Entry, RangeTree }

pub type Traps {
  // The watches that are on, and the bytes that they have between them.
  pub readonly tree: RangeTree,
  pub readonly coverage: Coverage,
  planner: Planner,

  // The pages that the machine's registers cover now, and whose traps are lifted.
  installed: List<PageNumber> = [],

  // What those registers hold.
  spans: List<Span> = [],
}
  // The planner knows how many registers each page would take.
  claim every page: PageNumber { knows_need(@planner, @coverage, page) }

// Whether `coverage` has just the tree's bytes, and a write to any of them traps on this machine.
pub spec fn Traps.is_armed<T: Target + Owned>(self, target: T) -> Bool {
  T.is_proved and @is_bitmap_right() and @is_trapping(target)
}

// Starts with no watches, and clears the machine's watch registers and page traps.
pub fn Traps.new<T: Target + Owned>(edit target: T) -> Traps {
  claim every entry: Entry { not result.tree.has(entry) }
  claim if T.is_proved {
    result.is_armed(target)
      and target.has_same_data(old target)
      and every address in 0..(old target).memory_size() { not target.traps_byte(address) }
  }

  size = target.memory_size()
  clear_traps(edit target, size)
  Traps { tree: RangeTree.new(), coverage: Coverage.new(size), planner: Planner.new(size) }
}

fn clear_traps<T: Target + Owned>(edit target: T, memory_size: MemorySize) {
  claim if T.is_proved {
    target.has_same_data(old target)
      and every address in 0..memory_size { not target.traps_byte(address) }
  }

  for page in 0..hardware.page_count(memory_size) {
    invariant if T.is_proved {
      target.has_same_data(old target) and every done in 0..page { not target.traps_page(done) }
    }

    target.set_page_trap(page, false)
  }

  load_registers(edit target, [])
}

// Changes the bytes that trap for one watch. `from` is none if it's being added or switched on, and
// `to` is none if it's being removed or switched off. It's inline so that each caller only pays for
// its own case.
pub inline fn Traps.change_watch<T: Target + Owned>(
  edit self,
  edit target: T,
  id: Int,
  from: Range?,
  to: Range?,
) {
  proved require if from is some(range) { @tree.has(Entry { id, range }) }
  proved require every entry: Entry {
    if @tree.has(entry) and entry.id == id { from == entry.range }
  }

  claim every entry: Entry {
    @tree.has(entry) == if entry.id == id { to == entry.range } else { (old @tree).has(entry) }
  }

  claim if (old self).is_armed(old target) {
    @is_armed(target) and target.has_same_data(old target)
  }

  // The watch is out of the tree meanwhile, so the tree's gaps are the bytes that no other one has.
  // A move starts just as a removal does, so the pages that it leaves get the same registers.
  var kept: Range? = none
  if from is some(range) {
    @tree.remove(Entry { id, range })
    kept = @uncover_old_bytes(edit target, range, to)
  }

  if to is some(range) {
    freed = from.map(was => @holders_left_behind(was, range))
    @cover_new_bytes(edit target, range, kept)
    if freed is some(pages) { @return_registers(pages) }
    @tree.insert(Entry { id, range })
  }

  @install_plan(edit target)
}

// Stops covering a watch's old bytes. It works from both ends inward, in steps that double, and
// gives out the idle registers after each. So what a page gets never depends on those much further
// in, and a move can stop once the rest is within its new bytes. Returns that rest, which is kept.
fn Traps.uncover_old_bytes<T: Target + Owned>(
  edit self,
  edit target: T,
  from: Range,
  to: Range?,
) -> Range? {
  claim identical(@tree, old @tree), @has_set_gaps(old self, from, result, false)
  claim if result is some(kept) {
    from.contains(kept) and to is some(bytes) and bytes.contains(kept)
  }

  claim @stays_installable(target, old self, old target)

  // This saves a removal all of the steps. A move mustn't search the bytes that it keeps.
  if to is none and @tree.first_gap(from) is none { return none }

  var rest = from, pages = 1
  while without_ends(rest, pages) is some(middle) {
    invariant from.contains(rest), identical(@tree, old @tree)
    invariant @has_set_gaps(old self, from, rest, false)

    @set_gaps_watched(edit target, rest.start, middle.start, false)
    @set_gaps_watched(edit target, middle.end, rest.end, false)
    @give_out_registers()
    if to is some(bytes) and bytes.contains(middle) { return middle }
    (rest, pages) = (middle, 2 * pages)
  }

  @set_gaps_watched(edit target, rest.start, rest.end, false)
  @give_out_registers()
  none
}

// Returns what's left of a range without its first and last so many pages.
fn without_ends(range: Range, pages: Int) -> Range? {
  (first, last) = (range.first_page() + pages, range.last_page() - pages)
  if first > last { return none }
  Range { start: first * page_size, end: (last + 1) * page_size }
}

// Covers a watch's new bytes, without visiting those that it has kept.
fn Traps.cover_new_bytes<T: Target + Owned>(edit self, edit target: T, to: Range, kept: Range?) {
  proved require if kept is some(middle) { to.contains(middle) }
  claim identical(@tree, old @tree), @has_set_gaps(old self, to, kept, true)
  claim @stays_installable(target, old self, old target)

  if kept is some(middle) {
    @set_gaps_watched(edit target, to.start, middle.start, true)
    @set_gaps_watched(edit target, middle.end, to.end, true)
  } else {
    @set_gaps_watched(edit target, to.start, to.end, true)
  }

  @give_out_registers()
}

// Calls set_watched on each run of the bytes from start up to end that no watch in the tree has.
fn Traps.set_gaps_watched<T: Target + Owned>(
  edit self,
  edit target: T,
  start: MemorySize,
  end: MemorySize,
  is_watched: Bool,
) {
  claim identical(@tree, old @tree), @stays_installable(target, old self, old target)
  claim every address: Int {
    @coverage.is_watched(address)
      == if start <= address < end and not (old @tree).covers(address) {
        is_watched
      } else {
        (old @coverage).is_watched(address)
      }
  }

  var at = start
  while at < end {
    gap = @tree.first_gap(Range { start: at, end }) else break
    @set_watched(edit target, gap, is_watched)
    at = gap.end
  }
}

// Marks some bytes as watched or not. Each of their pages gives up any registers, and is trapped if
// it now has a watched byte.
fn Traps.set_watched<T: Target + Owned>(edit self, edit target: T, range: Range, is_watched: Bool) {
  claim identical(@tree, old @tree), @stays_installable(target, old self, old target)
  claim every address: Int {
    @coverage.is_watched(address)
      == if range.has(address) { is_watched } else { (old @coverage).is_watched(address) }
  }

  @coverage.set(range, is_watched)
  for page in range.first_page()..range.last_page() + 1 {
    invariant every other: PageNumber {
      knows_need(@planner, @coverage, other) or page <= other <= range.last_page()
    }

    invariant if T.is_proved and (old self).can_install(old target) {
      target.has_same_data(old target) and every address: Int {
        if @coverage.is_watched(address) {
          @is_seen_to(target, address / page_size)
            or (range.has(address) and address / page_size >= page)
        }
      }
    }

    span_count = @coverage.span_count(page)
    @planner.set_span_count(page, span_count)
    target.set_page_trap(page, span_count > 0)
  }
}

// Gives the idle registers to pages that fit, starting with those that had some before this change.
fn Traps.give_out_registers(edit self) {
  claim identical(self, Traps { ..old self, planner: @planner })

  @planner.give_back(@installed)
  @planner.give_out_spares()
}

// Returns the pages with registers that have some of a watch's old bytes, and none of its new ones.
fn Traps.holders_left_behind(self, from: Range, to: Range) -> List<PageNumber> {
  @planner.holders.filter(page => is_on_page(from, page) and not is_on_page(to, page))
}

fn is_on_page(range: Range, page: PageNumber) -> Bool {
  range.first_page() <= page <= range.last_page()
}

// Partway through a move, any waiting page may get registers that their holders still need at the
// end. This returns them. But the pages that the watch has freed keep what removing it gave them.
fn Traps.return_registers(edit self, freed: [PageNumber]) {
  claim identical(self, Traps { ..old self, planner: @planner })

  for page in copy @planner.holders {
    if not freed.has(page) and not @installed.has(page) { @planner.take_back(page) }
  }

  @give_out_registers()
}

// Counts a needless trap once against each of its pages, if registers could have prevented it.
pub fn Traps.blame_pages(edit self, range: SmallRange) {
  spec is_avoidable = range.first_page() == range.last_page()
    or (old @coverage).spans_on(range.first_page()) + (old @coverage).spans_on(range.last_page())
      <= hardware.register_count
  claim identical(self, Traps { ..old self, planner: @planner }),
    @planner.holders == old @planner.holders
  claim every page: PageNumber {
    @planner.traps_of(page)
      == (old @planner).traps_of(page)
        + Int(is_avoidable and range.reaches(page) and (old @planner).is_waiting(page))
  }

  (first, last) = (range.first_page(), range.last_page())
  if first == last {
    @planner.blame(first)
  } else if @coverage.span_count(first) + @coverage.span_count(last) <= hardware.register_count {
    // Unless the registers can cover both pages at once, this write traps wherever they are.
    @planner.blame(first)
    @planner.blame(last)
  }
}

// Ends a round of `steps` instructions, and returns how many pages have won registers by it.
pub fn Traps.reassign_registers<T: Target + Owned>(edit self, edit target: T, steps: Int) -> Int {
  proved require steps > 0
  claim identical(@tree, old @tree)
  claim if (old self).is_armed(old target) {
    @is_armed(target) and target.has_same_data(old target)
  }

  @planner.end_round(steps)

  // A page only loses its registers if another page wins them.
  winners = @planner.holders.count(page => not @installed.has(page))
  if winners > 0 { @install_plan(edit target) }
  winners
}

// Sets every watch register and page trap of a machine, whatever they were before.
pub fn Traps.arm<T: Target + Owned>(edit self, edit target: T) {
  claim identical(@tree, old @tree), identical(@coverage, old @coverage)
  claim if T.is_proved { @is_trapping(target) and target.has_same_data(old target) }

  trap_watched_pages(edit target, @coverage)
  @install_plan(edit target)
}

// Traps each page that has a watched byte, and no other.
fn trap_watched_pages<T: Target + Owned>(edit target: T, marks: Coverage) {
  claim if T.is_proved {
    target.has_same_data(old target) and every address: Int {
      if marks.is_watched(address) { target.traps_page(address / page_size) }
    }
  }

  for page in 0..marks.page_count() {
    // The pages so far are trapped if they need to be.
    invariant if T.is_proved {
      target.has_same_data(old target) and every address: Int {
        if marks.is_watched(address) and address / page_size < page {
          target.traps_page(address / page_size)
        }
      }
    }

    target.set_page_trap(page, marks.span_count(page) > 0)
  }
}

// Sets the machine's registers to the spans of the planner's pages, and traps the pages they leave.
fn Traps.install_plan<T: Target + Owned>(edit self, edit target: T) {
  spec is_sound = T.is_proved and (old self).can_install(old target)
  claim identical(@tree, old @tree), identical(@coverage, old @coverage)
  claim if is_sound { @is_trapping(target) and target.has_same_data(old target) }

  for done, page in @installed {
    invariant if is_sound {
      target.has_same_data(old target) and every address: Int {
        if @coverage.is_watched(address) {
          target.traps_page(address / page_size)
            or @planner.holders.any(each => each == address / page_size)
            or any i in done..@installed.size { @installed[i] == address / page_size }
        }
      }
    }

    if not @planner.holders.has(page) { target.set_page_trap(page, @coverage.span_count(page) > 0) }
  }

  @installed.clear()
  @spans.clear()
  for done, page in @planner.holders {
    invariant @installed == @planner.holders[..done]
    invariant @spans.size == @planner.holders[..done].sum(each => @planner.need_of(each))
    invariant if T.is_proved {
      every each in @installed { not target.traps_page(each) }
    }

    invariant if is_sound {
      target.has_same_data(old target) and every address: Int {
        if @coverage.is_watched(address) {
          target.traps_page(address / page_size)
            or @planner.holders.any(each => each == address / page_size)
        }
      }
    }

    invariant every address: Int {
      if @coverage.is_watched(address) and @installed.any(each => each == address / page_size) {
        coverage.times_covered(@spans, address) > 0
      }
    }

    @coverage.add_spans(page, edit @spans)
    target.set_page_trap(page, false)
    @installed.push(page)
  }

  load_registers(edit target, @spans)
}

fn load_registers<T: Target + Owned>(edit target: T, spans: [Span]) {
  proved require spans.size <= hardware.register_count
  claim if T.is_proved {
    every i in 0..hardware.register_count { target.watch_register(i) == spans.get(i) }
  }

  claim if T.is_proved {
    target.has_same_data(old target) and target.has_same_pages(old target) and every address: Int {
      if coverage.times_covered(spans, address) > 0 { target.traps_byte(address) }
    }
  }

  for index in 0..hardware.register_count { target.set_watch_register(index, spans.get(index)) }
}
