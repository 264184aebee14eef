// Tests that a move's work goes by the bytes that it gains and loses. Tests have no real clock, so
// this counts the pages whose traps are set, which the watcher does for each page that it works on.

import random
import watchpoints { Watcher }
import watchpoints/hardware {
  Event, MemorySize, PageNumber, SmallRange, Span, Target, WatchRegister,
}

const pages = 512

// A machine that has no program.
type Counter { traps_set: Int = 0 }

Counter is Target {
  fn memory_size(self) -> MemorySize { pages * 4096 }
  fn step_count(self) -> Int { 0 }
  fn peek(self, _range: SmallRange) -> u64 { 0 }
  fn set_watch_register(edit self, _index: WatchRegister, _span: Span?) {}
  fn set_page_trap(edit self, _page: PageNumber, _is_trapped: Bool) { @traps_set += 1 }
  fn resume(edit self, _step_limit: Int) -> Event { :halted }
  fn step_over(edit self) {}
}

// Leaves an end of a watch alone, or moves it either way by anything from a byte to all of memory.
fn shifted(edit rng: random.Rng, end: Int) -> Int {
  if rng.chance(0.3) { return end }
  reach = 1 << rng.below(22)
  (end + rng.below(2 * reach + 1) - reach).clamp(0, pages * 4096)
}

test "a move's work goes by the bytes that it gains and loses, whatever it keeps" (seed: u32) {
  var rng = random.new(seed), watcher = Watcher.new(Counter {})
  id = watcher.watch(100 * 4096, 300 * 4096)

  // No page, a few or all of them have a small watch too, and want registers when they're left.
  chance = [0.0, 0.02, 1.0][rng.below(3)]
  for page in 0..pages {
    if rng.chance(chance) { _ = watcher.watch(page * 4096 + 2000, 8 + 8 * rng.below(5)) }
  }

  for _ in 0..40 {
    was = watcher.state_of(id).range
    (start, end) = (shifted(edit rng, was.start), shifted(edit rng, was.end))
    if start >= end { continue }

    kept = max(min(end, was.end) - max(start, was.start), 0)
    changed_pages = (was.size() - kept + end - start - kept) / 4096
    before = watcher.target.traps_set
    watcher.move_watch(id, start, end - start)
    expect watcher.target.traps_set - before <= 64 + 16 * changed_pages
  }
}
