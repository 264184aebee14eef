// Keeps the machine's page traps and watch registers in step with the watches that are on.

part of watchpoints

fn is_on_page(range: Range, page: PageNumber) -> Bool {
  range.first_page() <= page <= range.last_page()
}

// Partway through a move, any waiting page may get registers that their holders still need at the
// end. This returns them. But the pages that the watch has freed keep what removing it gave them.
fn Watcher.return_registers(edit self, freed: [PageNumber]) {
  claim @has_same_watches(old self), @stats == old @stats
  claim identical(@coverage, old @coverage)
  claim if T.is_proved and (old self).can_install() {
    @is_trapping() and @target.has_same_data(old @target)
  }

  for page in copy @planner.holders {
    if not freed.has(page) and not @installed.has(page) { @planner.take_back(page) }
  }

  @planner.give_back(@installed)
  @planner.give_out_spares()
  @install_plan()
}

// Traps each page that has a watched byte, and no other.
fn trap_watched_pages<T: Target + Owned>(edit target: T, marks: Coverage) {
  claim if T.is_proved {
    target.has_same_data(old target) and every address: Int {
      if marks.is_watched(address) { target.traps_page(address / page_size) }
    }
  }

  for page in 0..marks.page_count() {
    // The pages so far are trapped if they need to be.
    invariant if T.is_proved {
      target.has_same_data(old target) and every address: Int {
        if marks.is_watched(address) and address / page_size < page {
          target.traps_page(address / page_size)
        }
      }
    }

    target.set_page_trap(page, marks.span_count(page) > 0)
  }
}

fn clear_traps<T: Target + Owned>(edit target: T, memory_size: MemorySize) {
  claim if T.is_proved {
    target.has_same_data(old target)
      and every address in 0..memory_size { not target.traps_byte(address) }
  }

  for page in 0..hardware.page_count(memory_size) {
    invariant if T.is_proved {
      target.has_same_data(old target) and every done in 0..page { not target.traps_page(done) }
    }

    target.set_page_trap(page, false)
  }

  load_registers(edit target, [])
}

// Stops covering the bytes of a range that no watch in the tree has. It works from both ends
// inward, in steps that double, and gives out the idle registers after each. So what a page gets
// never depends on those much further in, and a move can stop once all that's left is within its
// new bytes. Returns what's left then. Call install_plan afterward.
fn Watcher.uncover_inward(edit self, range: Range, until_within: Range? = none) -> Range? {
  claim @has_same_watches(old self), @stats == old @stats
  claim @has_set_gaps(old self, range.start, range.end, false, except: result)
  claim if result is some(rest) {
    range.contains(rest) and until_within is some(bytes) and bytes.contains(rest)
  }

  claim if T.is_proved and (old self).can_install() {
    @can_install() and @target.has_same_data(old @target)
  }

  // This saves a removal all of the steps. A move mustn't search the bytes that it keeps.
  if until_within is none and @tree.first_gap(range) is none { return none }

  var rest = range, pages = 1
  loop {
    invariant range.contains(rest), @has_same_watches(old self)
    invariant @has_set_gaps(old self, range.start, range.end, false, except: rest)

    inner = without_ends(rest, pages)
    @cover_gaps(rest, is_watched: false, except: inner)
    rest = try inner
    if until_within is some(bytes) and bytes.contains(rest) { return rest }
    pages *= 2
  }
}

// Returns what's left of a range without its first and last so many pages.
fn without_ends(range: Range, pages: Int) -> Range? {
  (first, last) = (range.first_page() + pages, range.last_page() - pages)
  if first > last { return none }
  Range { start: first * page_size, end: (last + 1) * page_size }
}

// Starts or stops covering the bytes of a range that no watch in the tree has, except for a part of
// it, and gives out the idle registers. Call install_plan afterward.
fn Watcher.cover_gaps(edit self, range: Range, is_watched: Bool, except: Range? = none) {
  require if except is some(part) { range.contains(part) }
  claim @has_same_watches(old self), @stats == old @stats
  claim @has_set_gaps(old self, range.start, range.end, is_watched, except)
  claim if T.is_proved and (old self).can_install() {
    @can_install() and @target.has_same_data(old @target)
  }

  if except is some(part) {
    @cover_between(range.start, part.start, is_watched)
    @cover_between(part.end, range.end, is_watched)
  } else {
    @cover_between(range.start, range.end, is_watched)
  }

  @planner.give_back(@installed)
  @planner.give_out_spares()
}

// Marks or clears the bytes from start up to end that no watch in the tree has.
fn Watcher.cover_between(edit self, start: MemorySize, end: MemorySize, is_watched: Bool) {
  claim @has_same_watches(old self), @stats == old @stats
  claim @has_set_gaps(old self, start, end, is_watched, except: none)
  claim if T.is_proved and (old self).can_install() {
    @can_install() and @target.has_same_data(old @target)
  }

  var at = start
  while at < end {
    gap = @tree.first_gap(Range { start: at, end }) else break
    @cover(gap, is_watched)
    at = gap.end
  }
}

// Marks or clears some bytes, and traps each of their pages that still has a watched byte.
fn Watcher.cover(edit self, gap: Range, is_watched: Bool) {
  claim @has_same_watches(old self)
  claim every address: Int {
    @coverage.is_watched(address)
      == if gap.has(address) { is_watched } else { (old @coverage).is_watched(address) }
  }

  claim if T.is_proved and (old self).can_install() {
    @can_install() and @target.has_same_data(old @target)
  }

  @coverage.set(gap, is_watched)
  for page in gap.first_page()..gap.last_page() + 1 {
    invariant every other: PageNumber {
      knows_need(@planner, @coverage, other) or page <= other <= gap.last_page()
    }

    invariant if T.is_proved and (old self).can_install() {
      @target.has_same_data(old @target) and every address: Int {
        if @coverage.is_watched(address) {
          @is_seen_to(address / page_size) or (gap.has(address) and address / page_size >= page)
        }
      }
    }

    span_count = @coverage.span_count(page)
    @planner.set_span_count(page, span_count)
    @target.set_page_trap(page, span_count > 0)
  }
}

// Sets the machine's registers to the spans of the planner's pages, and traps the pages they leave.
fn Watcher.install_plan(edit self) {
  spec is_sound = T.is_proved and (old self).can_install()
  claim @has_same_watches(old self), identical(@coverage, old @coverage)
  claim if is_sound { @is_trapping() and @target.has_same_data(old @target) }

  for done, page in @installed {
    invariant if is_sound {
      @target.has_same_data(old @target) and every address: Int {
        if @coverage.is_watched(address) {
          @target.traps_page(address / page_size)
            or @planner.holders.any(each => each == address / page_size)
            or any i in done..@installed.size { @installed[i] == address / page_size }
        }
      }
    }

    if not @planner.holders.has(page) {
      @target.set_page_trap(page, @coverage.span_count(page) > 0)
    }
  }

  @installed.clear()
  @spans.clear()
  for done, page in @planner.holders {
    invariant @installed == @planner.holders[..done]
    invariant @spans.size == @planner.holders[..done].sum(each => @planner.need_of(each))
    invariant if T.is_proved {
      every each in @installed { not @target.traps_page(each) }
    }

    invariant if is_sound {
      @target.has_same_data(old @target) and every address: Int {
        if @coverage.is_watched(address) {
          @target.traps_page(address / page_size)
            or @planner.holders.any(each => each == address / page_size)
        }
      }
    }

    invariant every address: Int {
      if @coverage.is_watched(address) and @installed.any(each => each == address / page_size) {
        coverage.times_covered(@spans, address) > 0
      }
    }

    @coverage.add_spans(page, edit @spans)
    @target.set_page_trap(page, false)
    @installed.push(page)
  }

  load_registers(edit @target, @spans)
}

fn load_registers<T: Target + Owned>(edit target: T, spans: [Span]) {
  proved require spans.size <= hardware.register_count
  claim if T.is_proved {
    every i in 0..hardware.register_count { target.watch_register(i) == spans.get(i) }
  }

  claim if T.is_proved {
    target.has_same_data(old target) and target.has_same_pages(old target) and every address: Int {
      if coverage.times_covered(spans, address) > 0 { target.traps_byte(address) }
    }
  }

  for index in 0..hardware.register_count { target.set_watch_register(index, spans.get(index)) }
}
