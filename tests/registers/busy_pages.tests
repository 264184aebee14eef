// Tests that the registers end up where they save the most traps, and that this changes no hit.

import random
import watchpoints { Watcher }
import watchpoints/machine { Instruction, Machine, Operand }
import ../support/drawn_programs { random_machine, random_range }
import ../support/programs { watching_pages }

// Part of a program's loop: it stores to an unwatched byte of a page, this many times.
data Burst { page: Int, stores: Int }

// Makes a program with an endless loop for each phase, and returns where each loop starts. Page n
// gets needs[n] watches, each of one span.
fn looping(needs: [Int], phases: [List<Burst>]) -> (Watcher<Machine>, List<Size>) {
  var program = List<Instruction>(), starts = List<Size>()
  for phase in phases {
    start = program.size
    for burst in phase {
      operand = Operand { width: :one, base: 0, offset: i32(burst.page * 4096 + 2000) }
      program.grow_by(burst.stores, :store(operand, 0))
    }

    program.push(:jump(start))
    starts.push(start)
  }

  // The last page has no watches, so stores to it only pass the time.
  (watching_pages(Machine.new(program, (needs.size + 1) * 4096), needs), starts)
}

fn bursts(pairs: [(Int, Int)]) -> List<Burst> {
  pairs.map(((page, stores)) => Burst { page, stores })
}

fn pages_with_registers(watcher: Watcher<Machine>) -> List<Int> {
  var pages =
    watcher.target.watch_registers.filter_map(span => Int((try span).first_page())).sorted()
  pages.dedup()
  pages
}

test "the registers move to the four busy pages, and the needless traps end" {
  var watcher = looping(List.filled(100, 1), [bursts([(90, 1), (70, 1), (50, 1), (30, 1)])]).0
  expect pages_with_registers(watcher) == [0, 1, 2, 3]
  expect watcher.run(10_000) == :out_of_steps
  expect pages_with_registers(watcher) == [30, 50, 70, 90]
  expect watcher.stats.needless_traps == 256 and watcher.stats.moves == 4
}

test "two pages that need two registers each beat a busier one that needs all four" {
  var watcher = looping([4, 4, 2, 2], [bursts([(1, 6), (2, 5), (3, 5)])]).0
  _ = watcher.run(300)
  expect pages_with_registers(watcher) == [2, 3]
}

test "a page with more spans than there are registers doesn't waste any" {
  var watcher = looping([4, 5, 4], [bursts([(1, 30), (2, 1)])]).0
  _ = watcher.run(10_000)
  expect pages_with_registers(watcher) == [2] and watcher.stats.moves == 1
}

test "the registers follow a program into its next phase" {
  var (watcher, starts) = looping([4, 4, 4], [bursts([(1, 9)]), bursts([(2, 9)])])
  _ = watcher.run(10_000)
  expect pages_with_registers(watcher) == [1]
  watchpoints.set_pc(edit watcher, starts[1])
  _ = watcher.run(10_000)
  expect pages_with_registers(watcher) == [2] and watcher.stats.needless_traps <= 3 * 256
}

test "a page that was once very busy doesn't keep its registers from one that's a little busy" {
  var (watcher, starts) = looping([4, 4, 4], [bursts([(1, 9)]), bursts([(2, 1), (3, 18)])])
  _ = watcher.run(10_000)
  watchpoints.set_pc(edit watcher, starts[1])
  _ = watcher.run(200_000)
  expect pages_with_registers(watcher) == [2]
}

test "a page wins the registers even if the machine is taken back many times in each round" {
  var watcher = looping([4, 4, 4], [bursts([(1, 1), (2, 8)])]).0
  saved = watcher.target
  for _ in 0..1000 {
    expect watcher.run(10) == :out_of_steps
    watcher.restore(saved)
  }

  // It's just as if the program had gone round its loop that often.
  var unbroken = looping([4, 4, 4], [bursts([(1, 1), (2, 8)])]).0
  expect unbroken.run(10_000) == :out_of_steps
  expect watcher.stats == unbroken.stats and pages_with_registers(watcher) == [2]
}

test "a busy page is seldom given up for a quieter one" {
  var watcher = looping([4, 4], [bursts([(0, 1), (1, 18)])]).0
  _ = watcher.run(400_000)

  // With the registers always on page 1, one step in 20 would trap.
  expect watcher.stats.needless_traps <= 400_000 / 20 * 11 / 10
}

test "hits don't earn a page registers, since they'd stop the program anyway" {
  var watcher = looping([4, 0, 4], [bursts([(1, 9), (2, 1)])]).0
  _ = watcher.watch(4096 + 2000, 1)
  for _ in 0..3000 { expect watcher.run() is :hits([_]) }
  expect pages_with_registers(watcher) == [2]
}

test "a write across two pages counts against both" {
  operand = Operand { width: :two, base: 0, offset: 3 * 4096 - 1 }
  var watcher = Watcher.new(Machine.new([:store(operand, 0), :jump(0)], 4 * 4096))
  for page in 0..4 { _ = watcher.watch(page * 4096 + 64, 16) }
  _ = watcher.run(10_000)
  expect pages_with_registers(watcher) == [2, 3] and watcher.stats.needless_traps == 256
}

test "a busy page keeps its registers when a watch fills the gaps between its others" {
  var watcher = looping([1, 1, 1, 1, 0], [bursts([(4, 1)])]).0
  for offset in [6, 14, 22, 30] { _ = watcher.watch(4 * 4096 + offset, 1) }
  _ = watcher.run(10_000)
  expect pages_with_registers(watcher) == [4]

  // The page needs four registers both with and without this.
  id = watcher.watch(4 * 4096, 32)
  expect pages_with_registers(watcher) == [4]
  watcher.unwatch(id)
  expect pages_with_registers(watcher) == [4]
}

test "reassigning registers never changes the list of hits" {
  var total_moves = 0
  for seed in 0..20 {
    var rng = random.new(seed)
    machine = random_machine(edit rng)
    var restless = Watcher.new(machine, 1), settled = Watcher.new(machine, 0xffff_ffff)
    for _ in 0..10 {
      (start, size) = random_range(edit rng)
      expect restless.watch(start, size) == settled.watch(start, size)
    }

    for _ in 0..100 { expect restless.run(50) == settled.run(50) }
    expect settled.stats.moves == 0
    total_moves += restless.stats.moves
  }

  expect total_moves > 1000
}
