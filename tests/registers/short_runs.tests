// Tests where the registers go when short runs of stores, at any pace, come between long slow ones.

import random
import watchpoints/hardware {
  Event, MemorySize, PageNumber, Range, SmallRange, Span, Target, WatchRegister, Write,
}
import ../support/scenes { Scene, expect_near_best, two_rounds, writes_to }

const pages = 3
const repeats = 20

// Stores to an unwatched byte of a page, each of which takes `pace` steps.
data Run { page: Int, stores: Int, pace: Int }

// An emulator that goes through its runs `repeats` times. It counts steps without taking them, so a
// slow program is cheap to test. It has no use for a step limit.
type Paced {
  runs: List<Run>,
  runs_done: Int = 0,
  stores_done: Int = 0,
  steps: Int = 0,
  trapped_pages: [Bool; pages] = [false; pages],
}

Paced is Target {
  fn memory_size(self) -> MemorySize { pages * 4096 }
  fn step_count(self) -> Int { @steps }
  fn peek(self, _range: SmallRange) -> u64 { 0 }
  fn set_watch_register(edit self, _index: WatchRegister, _span: Span?) {}

  fn set_page_trap(edit self, page: PageNumber, is_trapped: Bool) {
    @trapped_pages[page] = is_trapped
  }

  fn resume(edit self, _step_limit: Int) -> Event {
    while @runs_done < repeats * @runs.size {
      run = @current()
      if @trapped_pages[run.page] {
        start = run.page * 4096 + 2000
        return :trapped(Write { instruction: 0, range: Range { start, end: start + 1 } })
      }

      @store(run.stores - @stores_done)
    }

    :halted
  }

  fn step_over(edit self) { @store(1) }
}

fn Paced.current(self) -> Run { @runs[@runs_done % @runs.size] }

fn Paced.store(edit self, count: Int) {
  @steps += count * @current().pace
  @stores_done += count
  if @stores_done == @current().stores { (@runs_done, @stores_done) = (@runs_done + 1, 0) }
}

// A few short runs of a round or two, on any pages, and then one or two long runs on the same page.
// Each page needs all four registers.
fn random_scene(seed: Int) -> Scene<Paced> {
  var rng = random.new(seed), runs = List<Run>()
  busy = rng.below(pages)
  for _ in 0..2 + rng.below(4) {
    pace = 1 << rng.below(12)
    runs.push(Run { page: rng.below(pages), stores: 200 + rng.below(400), pace })
  }

  for _ in 0..1 + rng.below(2) {
    runs.push(Run { page: busy, stores: 2000 + rng.below(6000), pace: 64 << rng.below(6) })
  }

  Scene {
    target: Paced { runs },
    needs: List.filled(pages, 4),
    writes: runs.map(run => writes_to(run.page, repeats * run.stores)),
  }
}

test "short runs never cost over three times the best fixed placement's traps in drawn programs" {
  set_time_limit(120s)
  scenes = List.filled_by(1000, seed => random_scene(seed))
  expect_near_best(scenes, each_within: 200, extra_traps: two_rounds)
}
