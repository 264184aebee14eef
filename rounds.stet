// Scores needless traps, and has the planner reconsider the registers after each round of them.

part of watchpoints

fn Watcher.count_needless_trap(edit self, range: SmallRange) {
  claim @has_same_watches(old self)
  claim if (old self).is_armed() { @is_armed() and @target.has_same_data(old @target) }

  @stats.needless_traps += 1
  @blame_pages(range)
  @traps_this_round += 1
  if @traps_this_round == @traps_per_round { @end_round() }
}

// Counts a needless trap once against each of its pages, if registers could have prevented it.
fn Watcher.blame_pages(edit self, range: SmallRange) {
  spec is_avoidable = range.first_page() == range.last_page()
    or (old @coverage).spans_on(range.first_page()) + (old @coverage).spans_on(range.last_page())
      <= hardware.register_count
  claim identical(self, Watcher { ..old self, planner: @planner }),
    @planner.holders == old @planner.holders
  claim every page: PageNumber {
    @planner.traps_of(page)
      == (old @planner).traps_of(page)
        + Int(is_avoidable and range.reaches(page) and (old @planner).is_waiting(page))
  }

  (first, last) = (range.first_page(), range.last_page())
  if first == last {
    @planner.blame(first)
  } else if @coverage.span_count(first) + @coverage.span_count(last) <= hardware.register_count {
    // Unless the registers can cover both pages at once, this write traps wherever they are.
    @planner.blame(first)
    @planner.blame(last)
  }
}

fn Watcher.end_round(edit self) {
  claim @has_same_watches(old self)
  claim if (old self).is_armed() { @is_armed() and @target.has_same_data(old @target) }

  // A whole round may pass within one instruction, which then counts as its one step.
  @planner.end_round(max(@steps_this_round(), 1))
  (@traps_this_round, @round_start_step) = (0, @target.step_count())

  // A page only loses its registers if another page wins them.
  moves = @planner.holders.count(page => not @installed.has(page))
  @stats.moves += moves
  if moves > 0 { @install_plan() }
}

// An idle emulator may skip to the largest step count, and be taken back to go on with its round.
// The round is then longer than an Int can hold, and the longest that it can is as good.
fn Watcher.steps_this_round(self) -> Int { @target.step_count().saturating_sub(@round_start_step) }
