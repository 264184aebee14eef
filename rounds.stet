// Counts needless traps in rounds, after each of which the registers may go to other pages.

part of watchpoints

fn Watcher.count_needless_trap(edit self, range: SmallRange) {
  claim @has_same_watches(old self)
  claim if (old self).is_armed() { @is_armed() and @target.has_same_data(old @target) }

  @stats.needless_traps += 1
  @traps.blame_pages(range)
  @traps_this_round += 1
  if @traps_this_round == @traps_per_round { @end_round() }
}

fn Watcher.end_round(edit self) {
  claim @has_same_watches(old self)
  claim if (old self).is_armed() { @is_armed() and @target.has_same_data(old @target) }

  // A whole round may pass within one instruction, which then counts as its one step.
  steps = max(@steps_this_round(), 1)
  @stats.moves += @traps.reassign_registers(edit @target, steps)
  (@traps_this_round, @round_start_step) = (0, @target.step_count())
}

// An idle emulator may skip to the largest step count, and be taken back to go on with its round.
// The round is then longer than an Int can hold, and the longest that it can is as good.
fn Watcher.steps_this_round(self) -> Int { @target.step_count().saturating_sub(@round_start_step) }
