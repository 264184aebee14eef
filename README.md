# watchpoints

A Stet package that watches any number of memory ranges on a machine with four watch registers, and
covers the rest with page traps. A write that overlaps a watch is reported once for that watch, with
the instruction, the old value and the new value. Writes to neighboring bytes never stop the
program.

## Using it
Add this folder to your project with `stet add DIR debug/watchpoints`, and then:

```stet
import debug/watchpoints { Watcher }
import debug/watchpoints/machine { Machine, Operand }

fn main() {
  machine = Machine.new([
    :set(1, 42),
    :store(Operand { width: :four, base: 0, offset: 96 }, 1),   // This is next to the watch.
    :store(Operand { width: :four, base: 0, offset: 100 }, 1),  // This hits it.
    :halt,
  ], 65_536)

  var watcher = Watcher.new(machine)
  _ = watcher.watch(100, 50)
  loop {
    match watcher.run() {
      :hits(hits) => for hit in hits {
        Console.print("instruction {hit.instruction}: {hit.old_value} -> {hit.new_value}")
      }
      :faulted(fault) => fail fault
      :halted | :out_of_steps => break
    }
  }
}
```

That prints `instruction 2: 0 -> 42`. In demo/, a thousand watches catch a buffer overflow. Build it
with `stet build demo/main.stet -o tmp/demo`, and run `tmp/demo`.

| Call | What it does |
|-|-|
| `Watcher.new(machine)` | Takes over a machine. A second argument sets how many needless traps make a round (256). |
| `watch(start, size)` | Watches bytes at any alignment, and returns an id. It fails if they're empty or not all in memory. |
| `unwatch(id)` | Ends a watch, and says whether there was one. |
| `range_of(id)` | Returns a watch's bytes. |
| `run(max_steps)` | Runs until a write hits, or the program halts, faults or uses up its steps. By default there's no limit. |
| `target` | The machine. Between runs, you can use its `peek`, `poke`, `registers` and `pc`. |
| `stats` | Counts the traps, the needless traps and the registers' moves. |

A hit's `range` is the bytes that the write and the watch share, and its values are the
little-endian numbers in those bytes.

## The machine
It has up to 4 GiB of memory in pages of 4,096 bytes, and a store writes 1, 2, 4 or 8 bytes at any
alignment. A watch register covers an aligned span of 1, 2, 4 or 8 bytes. machine.stet lists the
instructions. To watch an emulator of your own, implement hardware.stet's `Target`, as
tests/own_target.tests does.

## How it works
- Each page's watched bytes are split into the fewest spans that cover exactly them. A page either
  has a register for every span, or is trapped. So one with more than four spans is always trapped.
- On a trap, a bitmap says whether the write touches a watched byte. If not, the trap was needless,
  and the program goes on. Otherwise an interval tree finds the watches.
- After each round of needless traps, the registers go to the set of pages that fits and has lately
  caused the most of them per instruction. A page that holds registers can't be seen to go quiet, so
  its score fades, and now and then it's trapped for a round to measure it again.

## Speed
These are from bench/, on one core. Each time is for a store and five other emulated instructions,
in 64 MiB of memory.

| The program stores to | No watches | 16,384 watches |
|-|-:|-:|
| 4 pages, which win the registers | 11 ns | 15 ns |
| 256 pages, so nearly every store traps | | 40 ns |
| every page | 45 ns | 130 ns |
| only watched bytes, so every store is a hit | | 210 ns |

Adding or removing a small watch takes about 1 µs among 10,000 and 3 µs among a million. Watching
all 4 GiB at once takes under a second. The bitmap takes up to an eighth of the machine's memory.

## What's proved, and what's tested
These parts are proved, for every call that returns:
- Two ranges are found to overlap exactly when they share a byte, and their intersection is exactly
  the bytes that they share.
- Marking or clearing a range in the bitmap changes those bytes and no others, and the bitmap flags
  a write exactly when one of its bytes is marked.
- The arithmetic that splits a 64-byte block makes aligned spans of 1, 2, 4 or 8 bytes, which cover
  each watched byte once and no other byte.
- The machine's test for a trap says yes exactly when a store overlaps a watch register or reaches a
  trapped page.
- Cutting some bytes out of a written value gives just those bytes.

That these add up to the right hits is only tested. So are the interval tree, the choice of pages,
the loading of the registers and the machine's instructions. The tests compare every stop with a
plain version that checks each store against each watch, while watches come and go and the registers
move. One runs 100,000 watches and 2,000,000 stores. Indexes and sums that the compiler can't prove
safe are checked at run time.
