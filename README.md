# watchpoints

This Stet package lets a debugger stop a program whenever certain bytes of memory are written. The
machine has only four watch registers, but you can watch any number of ranges, since the package
covers the rest with page traps.

A write that overlaps a watch is reported once for that watch, as a hit with the instruction, the old
value and the new value. Writes to neighboring bytes never stop the program. A watch can also have a
condition, skip some writes, be switched off, or be moved.

## Using it
Make a project with `stet new NAME tool empty`. In that project, run
`stet add DIR debug/watchpoints`, where DIR is this folder, and put this in src/main.stet:

```stet
import debug/watchpoints { Watcher }
import debug/watchpoints/machine { Machine, Operand }

fn main() {
  machine = Machine.new([
    :set(1, 42),
    :store(Operand { width: :four, base: 0, offset: 96 }, 1),   // This is next to the watch.
    :store(Operand { width: :four, base: 0, offset: 100 }, 1),  // This hits it.
    :halt,
  ], 65_536)

  var watcher = Watcher.new(machine)
  _ = watcher.watch(100, 50)
  loop {
    match watcher.run() {
      :hits(hits) => for hit in hits {
        Console.print("instruction {hit.instruction}: {hit.old_value} -> {hit.new_value}")
      }
      :faulted(fault) => fail fault
      :halted | :out_of_steps => break
    }
  }
}
```

Then `stet run` prints `instruction 2: 0 -> 42`. For a larger example, run `stet run demo/main.stet`
in this folder. There a thousand watches catch a buffer overflow.

| Call | What it does |
|-|-|
| `Watcher.new(machine)` | Takes over a machine, and clears its watch registers and page traps. A second argument sets how many needless traps make a round (256). |
| `watch(start, size)` | Watches bytes at any alignment, and returns an id that has never been used. It fails if they're empty or not all in memory. |
| `unwatch(id)` | Ends a watch, and says whether there was one. |
| `move_watch(id, start, size)` | Gives a watch other bytes, and keeps its id, settings and count. See "Following an object" below. |
| `range_of(id)` | Returns a watch's bytes. |
| `set_condition(id, condition)` | Replaces a watch's condition, and leaves its count and skips alone. `Condition {}` clears it. |
| `set_skips(id, skips)` | Has a watch count that many writes without reporting them. This replaces any skips left, and fails if the number is negative. |
| `set_on(id, is_on)` | Switches a watch on or off. One that's off reports and counts nothing, and traps and registers treat it as removed. It keeps its id, its settings and its place in the order of hits. |
| `state_of(id)` | Returns a watch's `range`, `is_on`, `condition`, `skips` left and `count`. |
| `run(max_steps)` | Runs until a watch reports a write, or the program halts, faults or uses up its steps. By default there's no limit. |
| `restore(saved)` | Goes back, or forward, to a saved machine, such as an earlier copy of `target`. The watches, with their bytes, settings and counts, and `stats` stay as they are, and the saved machine's watch registers and page traps don't matter. This is never a hit. It fails, and changes nothing, if the memory is of another size. |
| `target` | The machine, which you can read, as with `peek`, `registers` and `pc`, and copy, as in `saved = watcher.target`. |
| `stats` | Counts the `traps`, the `needless_traps`, which touched no watched byte, and the `moves`. |

`stats.moves` has nothing to do with `move_watch`. It counts the times that needless traps made a
page win registers.

A run stops just after a write that some watch reports. It returns that write's hits, in the order
that their watches were added. A hit's `range` is the bytes that the write and the watch share, and
its values are the little-endian numbers in those bytes. A write of the same value is a hit too. If
the watch has at most 8 bytes, the hit's `whole` has the number in all of them, before and after the
write. That's unsigned, even if the watch's comparison is signed.

Running `target`, stepping it, setting its traps or assigning to it doesn't compile. To take one
step, call `run(1)`. Between runs, these functions of the module change the package's Machine:

| Call | What it does |
|-|-|
| `watchpoints.poke(edit watcher, start, size, value)` | Stores a value's low bytes. This is never a hit, and isn't counted. It fails with `BadPoke.bad_size` if the size isn't 1 to 8, and otherwise with `outside_memory` if the bytes aren't all in memory. It then writes nothing. |
| `watchpoints.set_register(edit watcher, register, value)` | Sets a general register. |
| `watchpoints.set_pc(edit watcher, pc)` | Sets the address of the next instruction. |

You can pass `poke` whatever your user typed. But `target.peek` panics on bytes outside memory,
`set_register` on a register that isn't 0 to 15, and `set_pc` on a negative pc, so check those first.

## Stopping only when it matters
A watch counts each write that overlaps it and meets its condition. A counted write uses up a skip
if there's one left, and is otherwise a hit. A new watch is on, with no condition and no skips.

```stet
import debug/watchpoints/condition { Comparison, Condition }

// Stop when a balance changes and is then negative.
is_negative = Comparison { relation: :less, number: :signed(0) }
watcher.set_condition(balance, Condition { changes_only: true, comparison: is_negative })

// Stop at the last write before a crash, by counting the writes and going back.
saved = watcher.target
pointer = watcher.watch(64, 8)
watcher.set_skips(pointer, Int.max_value())
_ = watcher.run()
watcher.restore(saved)
watcher.set_skips(pointer, watcher.state_of(pointer).count - 1)
_ = watcher.run()
```

A condition has either or both of these parts, and a write has to meet all that it has.
- `changes_only`: the write changed at least one of the watch's bytes. This works at any size.
- `comparison`: the whole value after the write is `:equal` to, `:not_equal` to, `:less` than or
  `:greater` than a number. That's `:unsigned(n)`, or `:signed(n)` for two's complement at the
  watch's own size. It's refused if the watch has over 8 bytes, or can't hold the number.

`set_condition`, `set_skips`, `set_on` and `state_of` refuse an unknown or removed id. Each fails
with a `Refusal` that says why, and changes nothing.

## Following an object
When the program reallocates a buffer, move its watch between runs:

```stet
watcher.move_watch(buffer, new_start, new_size) catch e { Console.print("not moved: {e}") }
```

It's still the same watch, with its id, its place in the order of hits, its condition, its count, its
skips left and its switch. It has the new bytes and no others, and those that it leaves cost no more
than if it had been removed. A move is never a hit, isn't counted and copies no memory. Going to a
saved machine doesn't undo it. Moving a watch to the bytes that it has does nothing.

A move that's refused changes nothing, and fails with the first of these that applies:

| Failure | Why |
|-|-|
| `Refusal.no_such_watch` | The id is unknown or removed. |
| `BadRange.empty` or `outside_memory` | `watch` would refuse those bytes too. |
| `Refusal.too_large_to_compare` | The watch has a comparison, and would have over 8 bytes. |
| `Refusal.number_does_not_fit` | The new size can't hold its comparison's number. |

The last two apply even to a watch that's off, so change or clear the condition first. After a move,
a signed comparison goes by the new size.

## The machine
It has up to 4 GiB of memory in pages of 4,096 bytes, and a store writes 1, 2, 4 or 8 bytes at any
alignment. A watch register covers an aligned span of 1, 2, 4 or 8 bytes. machine.stet lists the
instructions. To watch an emulator of your own, implement hardware.stet's `Target`, as
tests/own_target.tests does.

One of its instructions may make any number of writes, each of 1 to 8 bytes, as in
tests/support/blocks.tests. Trap each separately, and have `step_over` make just the one that
trapped. Each is judged on memory as it is then. A run stops just after a hit, even partway through
the instruction, and the next goes on from there. `max_steps` counts the emulator's own steps, and
its step count must never go down during a run.

To change your emulator's state between runs, call
`watcher.edit_target_bypassing_watcher(emulator => …)`. **That can go around the watcher.** If the
closure runs or steps the emulator, sets its watch registers or page traps, resizes its memory or
replaces it, hits can be lost without warning. To replace the emulator with a saved or a fresh one,
call `restore` instead, which sets its traps again. The package's Machine never needs the bypass.

## How it works
- A byte is watched if it's in a watch that's on.
- Each page's watched bytes are split into the fewest spans that cover exactly them. A page either
  has a register for every span, or is trapped. So one with more than four spans is always trapped.
- On a trap, a bitmap says whether the write touches a watched byte. If not, the trap was needless,
  and the program goes on. Otherwise an interval tree finds the watches, and each judges the write.
  If none reports it, the program goes on too, but that trap wasn't needless and earns no registers.
- After each round of needless traps, the registers go to the set of pages that fits and has lately
  caused the most of them per instruction. A page that holds registers can't be seen to go quiet, so
  its score fades, and now and then it's trapped for a round to measure it again. That happens soon
  at first, in case it won with a short burst, and less often each time that it's still busy. If it's
  then over twice as busy as when it last trapped, that's a new burst, and it's soon measured again.

## How many traps are needless
The choice of pages is approximate, though that never affects the hits. These are the needless traps
of drawn programs, as a multiple of what the best fixed placement of the registers gives. They're
measurements, and another program could do worse.

| Programs | In total | 99 in 100 are within | The worst drawn |
|-|-:|-:|-:|
| Steady loops | 1.05 | 1.25 | 1.6 |
| Steady loops whose writes may cross pages, and so count against both | 1.04 | 1.25 | 1.5 |
| Fast and slow loops in turn | 0.8 | 1.6 | 2.3 |
| Short runs of stores between long, slow ones | 1.0 | 1.8 | 2.4 |
| Steady loops with up to 32 writes to an instruction | 1.08 | 1.4 | 2.2 |
| Steady loops with up to 2,048 writes to an instruction | 1.1 | 2.4 | 3.6 |

Where a fixed placement would have had none at all, the most seen was 512, which is two rounds.

**The worst that's been seen is 20 times the best,** in a search for bad programs. That one has three
pages, which need 3, 2 and 2 registers. It keeps making 260 quick stores to the first and 256 to the
second, and then 20,000 slow ones to the first and 579 to the third. The search also found 11.5 times
with just two pages, and 8.5 times in loops that never change their pace.

**If a program does badly, another round size may help.** Give it to `Watcher.new`. Each of those
three has a run of stores that lasts just one round, and with rounds of 64 or 1,024 traps, none has
over 2.2 times the best.

**A program that fills a few pages in turn can gain nothing from the registers,** since they reach
each page just as it leaves. With 8 pages that each need one register and get 256 stores in turn,
over 99 in 100 stores trap.

## Speed
These are from bench/, on one core. Each time is for a store and five other emulated instructions,
in 64 MiB of memory.

| The program stores to | No watches | 16,384 watches |
|-|-:|-:|
| 4 pages, which win the registers | 11 ns | 15 ns |
| 256 pages, so nearly every store traps | | 40 ns |
| every page | 45 ns | 130 ns |
| only watched bytes, so every store is a hit | | 250 ns |
| only watched bytes, whose conditions it never meets | | 230 ns |

Adding or removing a small watch takes about 1 µs among 10,000 and 3 µs among a million. Watching
all 4 GiB at once takes under a second. The bitmap takes up to an eighth of the machine's memory.
`restore` visits every page, and takes about 15 ms for 64 MiB, including the copy of the machine.

A move's time goes by the bytes that it gains and loses, however many it keeps. Growing or shrinking
a watch of 64 MiB by a page takes about 4 µs, so following a buffer a page at a time up to that size
takes under 0.1 s in all. A move to other bytes altogether is like removing and adding.

Switching a watch visits all of its bytes, as adding or removing it does. Switching one of 64 MiB off
and on takes about 15 ms.

## What's proved, and what's tested
These rules are proved for the package's Machine, after any series of the calls in the two tables
under "Using it":
- **No write is lost.** A watch that's on and has no condition or skips reports every write to it.
- **Hits are right.** Each watch's hits, count and skips left are just what you'd get by stopping at
  every write to it, and applying its own settings by hand. Each hit has the true instruction, bytes
  and values. Other watches, and where the registers are, make no difference.
- **A run stops at the first reported write,** with its hits in order. Otherwise it stops only for a
  halt, a fault or the end of its steps.
- **A call on a watch changes just what you asked for.** A new watch has your bytes and an unused id,
  a removed one is gone, and a moved one keeps its id, settings and count. The other watches and the
  program's memory stay as they were.
- **`poke` and `restore` put the right bytes in memory,** and change no watch.
- **A call is refused just when this page says,** and then changes nothing. `poke` also gives the
  right reason, and never panics.
- **Every watched byte is covered** by a register or a trapped page. At the end of a round, the
  registers go to the best-scoring set of pages that fits, among those that held registers or had a
  needless trap that registers could have prevented.

The proofs don't show that a call ends, or that one other than `poke` never panics. They don't hold
after `edit_target_bypassing_watcher`. For your own Target, they hold only if it sets `is_proved` and
proves the claims in hardware.stet.

These are only tested:
- The machine's instructions work, watching doesn't change what a program computes, and instructions
  may make several writes. Drawn sessions compare every stop with a plain model.
- Calls other than `poke` give the right reason for a refusal, a run takes no more steps than it's
  given, the `stats` count correctly, and `restore` brings back the rest of the saved machine.
- The busiest pages get the best scores, and only needless traps earn any. No page is trapped or
  register set without need, even for a watch that's off or has moved away. A change of watches only
  takes a page's registers as NOTES.md allows.
- A move's time goes by the bytes that it gains and loses, the package copes with 100,000 watches in
  4 GiB, and changing `target` directly doesn't compile.

A project that imports this package proves its internal preconditions again. The first `stet prove`
there takes up to a minute longer for that.

## Working on the package
Check a change with `stet prove` and `stet test --scripts`. NOTES.md has the rules that it must keep.

| To find | Look in |
|-|-|
| The calls and their claims | watchpoints.stet |
| How a write becomes hits | judging.stet |
| How the traps and registers follow the watches | traps.stet |
| Which pages win the registers | rounds.stet, planner.stet and auction.stet |
| What a run promises | by_hand.stet and lost_writes.stet |
| Tests of the calls | watchpoints.tests and tests/ |
| Tests of who gets the registers, with their limits | tests/registers/ |
| The plain model, and other helpers that tests share | tests/support/ |
| Scripts that run at full size, or are timed | test/ |
