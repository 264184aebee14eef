// Times a watch that follows a large buffer as it grows, shrinks and slides, a little at a time.

import watchpoints { WatchId, Watcher }
import watchpoints/machine { Machine }
import ../tests/support/programs { storing }

const memory_size = 64 << 20
const pages = memory_size / 4096

// Moves a watch to each start and size in turn, and gives up as soon as that has taken too long.
fn follow(edit watcher: Watcher<Machine>, id: WatchId, moves: [(Int, Int)], limit: Duration) {
  began = Clock.monotonic()
  for (start, size) in moves {
    watcher.move_watch(id, start, size)
    if Clock.monotonic() - began >= limit { panic("the moves take too long") }
  }

  Console.print("{moves.size} moves took {Clock.monotonic() - began}")
}

// Runs the program from its start, and returns the address of each hit.
fn hit_addresses(edit watcher: Watcher<Machine>) -> List<Int> {
  var addresses = List<Int>()
  watchpoints.set_pc(edit watcher, 0)
  while watcher.run() is :hits(hits) {
    for hit in hits {
      if hit.old_value != 0 or hit.new_value != 7 { panic("a hit has the wrong values") }
      addresses.push(hit.range.start)
    }
  }

  addresses
}

fn grow_and_shrink() {
  var watcher = storing(:one, [(memory_size - 1, 7)], memory_size)
  id = watcher.watch(0, 4096)
  follow(edit watcher, id, List.filled_by(pages - 1, i => (0, (i + 2) * 4096)), 2s)
  if hit_addresses(edit watcher) != [memory_size - 1] { panic("the last byte isn't watched") }

  follow(edit watcher, id, List.filled_by(pages - 1, i => (0, (pages - 1 - i) * 4096)), 2s)
  if not hit_addresses(edit watcher).is_empty() or watcher.stats.traps != 1 {
    panic("the last byte still traps")
  }
}

// A stack keeps its end, and grows toward address 0.
fn grow_downward() {
  var watcher = storing(:one, [(4095, 7), (4096, 7)], memory_size)
  id = watcher.watch(memory_size - 4096, 4096)
  sizes = List.filled_by(pages - 2, i => (i + 2) * 4096)
  follow(edit watcher, id, sizes.map(size => (memory_size - size, size)), 2s)
  if hit_addresses(edit watcher) != [4096] or watcher.stats.traps != 1 {
    panic("the stack's watch starts in the wrong place")
  }
}

fn slide() {
  var watcher = storing(:one, [(7999, 7), (8000, 7), (33_562_431, 7), (33_562_432, 7)], memory_size)
  id = watcher.watch(0, 33_554_432)
  follow(edit watcher, id, List.filled_by(1000, i => (8 * (i + 1), 33_554_432)), 1s)
  if hit_addresses(edit watcher) != [8000, 33_562_431] { panic("the wrong bytes are watched") }
}

fn main() {
  grow_and_shrink()
  grow_downward()
  slide()
}
